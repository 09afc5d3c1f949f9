import test_tabs { css, role, wait }
import ./steps { start_race }

with test_tabs

test "holding Escape pauses the race, and doesn't ride on" {
  tab = start_race()
  tab.key_down("escape")
  tab.key_repeat("escape")
  tab.key_up("escape")
  expect tab.is_visible(role(:dialog, "Paused"))
}

test "a Space that's still held from the race doesn't end a pause" {
  tab = start_race()
  tab.key_down("space")
  tab.click("Pause")
  tab.key_repeat("space")
  tab.key_up("space")
  expect tab.is_visible(role(:dialog, "Paused"))
}

test "a Space that's still held from the sprint doesn't scroll the result out of sight" {
  set_time_limit(5m)
  tab = start_race(width: 200, height: 150)
  tab.key_down("down")
  tab.key_down("space")
  while tab.count(css(".finish")) == 0 { wait(2s) }
  wait(1500ms)
  for _ in 0..5 {
    tab.key_repeat("space")
    wait(250ms)
  }

  expect tab.bounding_box(css(".finish h2")).y > 0.0
}

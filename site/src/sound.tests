import test_tabs { wait }
import ./steps { start_race }

with test_tabs

test "M and the button each switch the sound, and the choice outlasts a reload" {
  tab = start_race()
  expect tab.attribute("Sound", "aria-pressed") == "true"
  tab.press("m")
  expect tab.attribute("Sound", "aria-pressed") == "false"
  tab.reload()
  tab.click("Start the race")
  expect tab.attribute("Sound", "aria-pressed") == "false"
  tab.click("Sound")
  wait(1s)
  expect tab.attribute("Sound", "aria-pressed") == "true"
}

test "sprinting doesn't press the sound button, though it has the focus" {
  tab = start_race()
  tab.click("Sound")
  tab.press("space")
  expect tab.attribute("Sound", "aria-pressed") == "false"
}

import test_tabs { BrowserTab, css, wait }
import ./steps {
  figure, hold_for, is_paused, is_sound_on, open_page, readings, start_race, tiny, untouched_race,
  wait_for_results,
}

with test_tabs

test "holding Escape pauses the race, and doesn't ride on" {
  tab = start_race()
  tab.key_down("escape")
  tab.key_repeat("escape")
  tab.key_up("escape")
  expect is_paused(tab)
}

test "a Space that's still held from the race doesn't end a pause" {
  tab = start_race()
  tab.key_down("space")
  tab.click("Pause")
  tab.key_repeat("space")
  tab.key_up("space")
  expect is_paused(tab)
}

test "a Space that's still held from the sprint doesn't scroll the result out of sight" {
  set_time_limit(5m)
  tab = start_race(size: tiny)
  tab.key_down("down")
  tab.key_down("space")
  wait_for_results(tab)
  for _ in 0..5 {
    tab.key_repeat("space")
    wait(250ms)
  }

  expect tab.bounding_box(css(".finish h2")).y > 0.0
}

// All that a press can change, when no time passes.
fn state_of(tab: BrowserTab) -> Text {
  sound = tab.stored_keys(:local).map(key => tab.stored(:local, key) else "").join(" ")
  "{tab.address()} {sound} {tab.screen()}"
}

// A new browser, on the screen that has this button.
fn with_focus_on(button: Str, browser: Str) -> BrowserTab {
  tab = open_page("/?road=7", size: (400, 300), browser: browser)
  if button != "Start the race" { tab.click("Start the race") }
  if button is "Ride on" | "Start again" | "Give up" { tab.click("Pause") }
  tab.focus(button)
  tab
}

test "a key that's held does just what it does when it's tapped" {
  set_time_limit(5m)
  button = each("Start the race", "Sound", "Pause", "Ride on", "Start again", "Give up")
  key = each("enter", "space", "escape", "p", "m")
  tapped = with_focus_on(button, "tapping")
  tapped.press(key)
  expected = state_of(tapped)
  tapped.close()

  holding = with_focus_on(button, "holding")
  holding.key_down(key)
  for _ in 0..3 { holding.key_repeat(key) }
  holding.key_up(key)
  expect state_of(holding) == expected
}

const riding_keys: List<Text> = ["left", "right", "up", "down", "space", "a", "d", "w", "s"]

fn expect_nothing_from_held_keys(tab: BrowserTab, heading: Str) {
  (state, place) = (state_of(tab), tab.bounding_box(css(heading)))
  for key in riding_keys {
    for _ in 0..3 { tab.key_repeat(key) }
    tab.key_up(key)
    wait(500ms)
    expect (key, state_of(tab), tab.bounding_box(css(heading))) == (key, state, place)
  }
}

test "keys that are still held from riding do nothing in a pause, or to the results" {
  set_time_limit(5m)
  tab = start_race(size: tiny)
  for key in riding_keys { tab.key_down(key) }
  if each(true, false) {
    tab.hide()
    tab.show()
    wait(500ms)
    expect_nothing_from_held_keys(tab, ".paused h2")
  } else {
    wait_for_results(tab)
    expect_nothing_from_held_keys(tab, ".finish h2")
  }
}

test "in a pause, M switches the sound and P rides on from where the race stopped" {
  tab = start_race(size: (400, 300))
  wait(2s)
  tab.press("p")
  tab.press("m")
  wait(5s)
  expect is_paused(tab) and not is_sound_on(tab)
  expect figure(tab, ".to-go") == untouched_race(2).meters_to_go(:you).ceil()

  tab.press("p")
  expect not is_paused(tab) and not is_sound_on(tab)
  wait(1s)
  expect figure(tab, ".to-go") == untouched_race(3).meters_to_go(:you).ceil()
}

test "holding P for two seconds pauses a race, or ends a pause, just once" {
  tab = start_race(size: (400, 300))
  for should_pause in [true, false] {
    tab.key_down("p")
    for _ in 0..8 {
      wait(250ms)
      tab.key_repeat("p")
      expect is_paused(tab) == should_pause
    }

    tab.key_up("p")
  }
}

test "each shortcut does its job throughout a ride, whichever button has the focus" {
  set_time_limit(5m)
  tab = with_focus_on(each("Sound", "Pause", "Ride on", "Start again", "Give up"), "tab")
  var paused = is_paused(tab), has_sound = true
  for key in ["m", "ctrl+p", "p", "m", "alt+m", "escape", "p", "m", "escape", "m"] {
    tab.press(key)
    if key is "p" | "escape" { paused = not paused }
    if key == "m" { has_sound = not has_sound }
    expect (key, is_paused(tab), is_sound_on(tab)) == (key, paused, has_sound)
  }
}

// The readings after 10 seconds on road 42 with `keys` held, and `brief` for the first quarter
// second.
fn after_ten_seconds(keys: [Text], brief: Str? = none) -> (F64, F64, F64) {
  tab = start_race(road: 42, size: tiny)
  for key in keys { tab.key_down(key) }
  if brief is some(key) { hold_for(tab, key, 250ms) } else { wait(250ms) }
  wait(9750ms)
  shown = readings(tab)
  tab.close()
  shown
}

test "Left and Right cancel out, and two keys for Left are let go separately" {
  set_time_limit(2m)
  expect after_ten_seconds([]) == (1487.0, 5.0, 97.0)
  expect after_ten_seconds(["left", "right"]) == (1487.0, 5.0, 97.0)
  expect after_ten_seconds(["left"]) == (1489.0, 0.0, 86.0)
  expect after_ten_seconds(["left"], brief: "a") == (1489.0, 0.0, 86.0)
}

fn expect_same_effort(keys: [Text], alone: Str, to_go: F64, legs: F64) {
  shown = after_ten_seconds(keys)
  expect shown == after_ten_seconds([alone]) and (shown.0, shown.2) == (to_go, legs)
}

test "W is Up, a sprint outranks pedaling harder, and easing off outranks both" {
  set_time_limit(2m)
  expect_same_effort(["w"], "up", 1480.0, 76.0)
  expect_same_effort(["up", "space"], "space", 1468.0, 50.0)
  expect_same_effort(["s", "up", "space"], "down", 1501.0, 95.0)
}

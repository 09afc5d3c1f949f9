// Tapping a button while other fingers are on the screen.
import test_tabs { BrowserTab, css, wait }
import ./steps { is_paused, is_sound_on, shelter, start_race }

with test_tabs

fn tap_with_spare_finger(tab: BrowserTab, button: Str) {
  tab.finger_down(button, 20.0, 20.0, finger: 3)
  tab.finger_up(finger: 3)
}

test "a second finger switches the sound, and pauses, while a thumb holds Left" {
  tab = start_race(size: (390, 800), has_touch: true)
  tab.finger_down("Left", 20.0, 20.0)
  tap_with_spare_finger(tab, "Sound")
  wait(1s)
  expect not is_sound_on(tab) and tab.texts(css(".held")) == ["Left"]
  expect shelter(tab) == 0.0
  tap_with_spare_finger(tab, "Sound")
  expect is_sound_on(tab)

  tap_with_spare_finger(tab, "Pause")
  expect is_paused(tab)
  tab.finger_up()
  wait(1s)
  expect is_paused(tab)
  tab.tap("Ride on")
  expect not is_paused(tab) and tab.count(css(".held")) == 0
}

test "with no finger on a pad, a tap, a click or Enter switches the sound just once" {
  tab = start_race(size: (390, 800), has_touch: true)
  var should_sound = true
  for way in ["tap", "tap", "click", "tap", "enter", "click", "enter", "tap"] {
    match way {
      "tap" => tab.tap("Sound")
      "click" => tab.click("Sound")
      else => tab.press_in("Sound", "enter")
    }

    wait(500ms)
    should_sound = not should_sound
    expect (way, is_sound_on(tab)) == (way, should_sound)
  }
}

const places: List<Text> = ["Left", "Right", "Ease", "Harder", "Sprint", css(".coach")]

// Where the other fingers rest: nowhere, on each place in turn, and on two pads.
const grips: List<List<Text>> = [[]] + places.map(place => [place]) + [["Right", "Sprint"]]

// All that a button can change, when no time passes.
fn state_of(tab: BrowserTab) -> Text {
  "{is_sound_on(tab)} {tab.count(css(".held"))} {tab.screen()}"
}

// The other fingers go down a second into the race, and are lifted at the end.
fn after_pressing(tab: BrowserTab, button: Str, grip: [Text], press: fn()) -> Text {
  tab.visit("/?road=7")
  wait(500ms)
  tab.click("Start the race")
  if not is_sound_on(tab) { tab.press("m") }
  wait(4s)
  for i, place in grip { tab.finger_down(place, 20.0, 10.0, finger: i + 1) }
  if button is not "Sound" | "Pause" { tab.press("p") }
  press()
  for i, _ in grip { tab.finger_up(finger: i + 1) }
  state_of(tab)
}

test "a tap on any button of a ride does just what one click does, whatever else is held" {
  set_time_limit(5m)
  tab = start_race(size: (568, 320), has_touch: true)
  button = each("Sound", "Pause", "Ride on", "Start again", "Give up")
  clicked = after_pressing(tab, button, [], () => tab.click(button))
  for grip in grips {
    tapped = after_pressing(tab, button, grip, () => tap_with_spare_finger(tab, button))
    expect (grip, tapped) == (grip, clicked)
  }
}

test "a finger that slides off a button, or that the browser takes back, hasn't tapped it" {
  tab = start_race(size: (390, 800), has_touch: true)
  if each(true, false) { tab.finger_down("Left", 20.0, 20.0) }
  for button in ["Sound", "Pause"] {
    tab.finger_down(button, 20.0, 20.0, finger: 3)
    tab.finger_move(button, 20.0, 200.0, finger: 3)
    tab.finger_up(finger: 3)
  }

  tab.finger_down("Pause", 20.0, 20.0, finger: 3)
  tab.cancel_touch()
  expect is_sound_on(tab) and not is_paused(tab)
}

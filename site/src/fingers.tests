// Tapping a button while other fingers are on the screen.
import test_tabs { BrowserTab, css, role, wait }
import ./steps { figure, open_phone }

with test_tabs

fn is_paused(tab: BrowserTab) -> Bool { tab.is_visible(role(:dialog, "Paused")) }
fn is_sound_on(tab: BrowserTab) -> Bool { tab.count(css(".buttons [aria-pressed=true]")) == 1 }

fn tap_with_spare_finger(tab: BrowserTab, button: Str) {
  tab.finger_down(button, 20.0, 20.0, finger: 3)
  tab.finger_up(finger: 3)
}

test "a second finger switches the sound, and pauses, while a thumb holds Left" {
  tab = open_phone(390, 800)
  tab.finger_down("Left", 20.0, 20.0)
  tap_with_spare_finger(tab, "Sound")
  wait(1s)
  expect not is_sound_on(tab) and tab.texts(css(".held")) == ["Left"]
  expect figure(tab, ".Shelter strong") == 0.0
  tap_with_spare_finger(tab, "Sound")
  expect is_sound_on(tab)

  tap_with_spare_finger(tab, "Pause")
  expect is_paused(tab)
  tab.finger_up()
  wait(1s)
  expect is_paused(tab)
  tab.tap("Ride on")
  expect not is_paused(tab) and tab.count(css(".held")) == 0
}

test "with no finger on a pad, a tap, a click or Enter switches the sound just once" {
  tab = open_phone(390, 800)
  var should_sound = true
  for way in ["tap", "tap", "click", "tap", "enter", "click", "enter", "tap"] {
    match way {
      "tap" => tab.tap("Sound")
      "click" => tab.click("Sound")
      else => tab.press_in("Sound", "enter")
    }

    wait(500ms)
    should_sound = not should_sound
    expect (way, is_sound_on(tab)) == (way, should_sound)
  }
}

// Steps that the page tests share.
import json
import test_tabs { BrowserTab, TestColor, css, open_blank_tab, role, wait }
import ./rules/race { Race }
import ./rules/ride { Ride }
import ./rules/riding { ridden_for }
import ./rules/road { Seed }
import ./rules/tour { Tour }
import ./scene/camera { Camera }
import ./scene/director { Director, Shot }

// A window's width and height.
pub type WindowSize = (Int, Int)

pub const desktop: WindowSize = (1200, 800)

// A race is much quicker to draw in this, so it suits any test that doesn't look at the layout.
pub const tiny: WindowSize = (200, 150)

pub fn resize(tab: BrowserTab, size: WindowSize) { tab.resize(size.0, size.1) }

// The menu, in a new tab. `kept` is a tour that the browser has from before.
pub fn open_page(
  address: Str,
  size: WindowSize = desktop,
  has_touch: Bool = false,
  kept: Tour? = none,
  browser: Str = "tab",
) -> BrowserTab {
  tab = open_blank_tab(browser: browser)
  if has_touch { tab.add_touch_screen() }
  resize(tab, size)

  // Four frames a second is the fewest at which the race keeps real time.
  tab.set_frame_rate(4)
  if kept is some(tour) { tab.store(:local, "tour", json.encode(tour)) }
  tab.visit(address)
  wait(500ms)
  tab
}

// Opens the page, starts a race, and waits out the countdown.
pub fn start_race(
  road: Seed = 7,
  size: WindowSize = desktop,
  has_touch: Bool = false,
) -> BrowserTab {
  tab = open_page("/?road={road}", size: size, has_touch: has_touch)
  if has_touch { tab.tap("Start the race") } else { tab.click("Start the race") }
  wait(3s)
  tab
}

// Presses a button, and waits for the panel that it opens to arrive.
pub fn open_panel(tab: BrowserTab, button: Str) {
  tab.click(button)
  wait(750ms)
}

// Waits for the player's race to end, and then for its results to arrive.
pub fn wait_for_results(tab: BrowserTab) {
  while tab.count(css(".finish")) == 0 { wait(2s) }
  wait(1500ms)
}

// Sits up, which soon ends a race.
pub fn get_caught(tab: BrowserTab) {
  tab.key_down("down")
  wait_for_results(tab)
  tab.key_up("down")
}

pub fn is_paused(tab: BrowserTab) -> Bool { tab.is_visible(role(:dialog, "Paused")) }
pub fn is_sound_on(tab: BrowserTab) -> Bool { tab.count(css(".buttons [aria-pressed=true]")) == 1 }

// These read the results or the standings, whichever is showing.
pub fn heading(tab: BrowserTab) -> List<Text> { tab.texts(css(".finish h2")) }
pub fn rows(tab: BrowserTab) -> List<Text> { tab.texts(css(".finish tbody tr")) }

// The first number in the text of the one element that `selector` matches.
pub fn figure(tab: BrowserTab, selector: Str) -> F64 {
  [text] = tab.texts(css(selector)) else panic("{selector} should match one element")
  number = text
    .replace(",", "")
    .replace("%", "")
    .words()
    .list()
    .filter_map(word => word.to_float())
    .first()
  number else panic("there's no number in {text}")
}

pub fn shelter(tab: BrowserTab) -> F64 { figure(tab, ".Shelter strong") }
pub fn legs(tab: BrowserTab) -> F64 { figure(tab, ".Legs strong") }

// The meters to go, and the percentages of shelter and legs.
pub fn readings(tab: BrowserTab) -> (F64, F64, F64) {
  (figure(tab, ".to-go"), shelter(tab), legs(tab))
}

pub fn hold_for(tab: BrowserTab, key: Str, time: Duration) {
  tab.key_down(key)
  wait(time)
  tab.key_up(key)
}

// The race after so many seconds with no key held, worked out without the page.
pub fn untouched_race(seconds: Int, road: Seed = 7) -> Race {
  ridden_for(Ride(road), 1s * seconds).race
}

table keys_for(advice: Str) -> List<Text> {
  "The shelter is to your left."           => ["left"]
  "The shelter is to your right."          => ["right"]
  "Pedal harder to close up to the wheel." => ["up"]
  "You've lost the wheel. Pedal harder to get back." => ["up"]
  "That's a fair turn. Move aside and ease off." => ["left", "down"]
  "Ease down the line, then tuck in behind the last wheel." => ["down"]
  "Pull out and sprint!"                   => ["space"]
  else                                     => []
}

// Does as the coach says until the player's race is over.
pub fn ride_as_coached(tab: BrowserTab) {
  while tab.texts(css(".coach")).first() is some(advice) {
    for key in keys_for(advice) { tab.key_down(key) }
    wait(250ms)
    for key in keys_for(advice) { tab.key_up(key) }
  }
}

// Presses one of a panel's buttons, by the keyboard alone, with Tab pressed at most `tabs` times.
pub fn go_on(tab: BrowserTab, button: Str, tabs: Int = 3) {
  for _ in 0..tabs {
    if not tab.is_focused(button) { tab.press("tab") }
  }

  tab.press("enter")
}

// The page's camera, once it has glided to this shot.
pub fn camera_at_rest(race: Race, shot: Shot, size: WindowSize) -> Camera {
  var director = Director()
  director.cut_to(race, shot, F64(size.0))
  director.on_player(race, 0.0, F64(size.0), F64(size.1))
}

// Whether the picture has the player's color there.
pub fn is_yellow_at(tab: BrowserTab, x: F64, y: F64) -> Bool {
  y >= 0.0 and tab.color_at(css("#race"), x, y) == TestColor { r: 255, g: 210, b: 31, a: 255 }
}

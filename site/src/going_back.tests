// Riding the finish again, on the page.
import test_tabs { BrowserTab, css, role, wait }
import ./steps { get_caught, start_race }

with test_tabs

const again = "Ride the finish again"

// A small window makes a whole race much quicker to draw.
fn start_road_42() -> BrowserTab { start_race(width: 200, height: 150, road: 42) }

fn see_results(tab: BrowserTab) {
  while tab.count(css(".finish")) == 0 { wait(2s) }
  wait(1500ms)
}

fn kicker(tab: BrowserTab) -> List<Text> { tab.texts(css(".finish .kicker")) }
fn players_row(tab: BrowserTab) -> List<Text> { tab.texts(css("tr:has(.you)")) }
fn results(tab: BrowserTab) -> List<Text> { tab.texts(css(".finish :is(h2, .verdict, tr, li)")) }

fn expect_untouched_results(tab: BrowserTab) {
  expect tab.texts(css("tbody tr"))[0] == "1st Bram 2:15.40"
  expect players_row(tab) == ["5th You Caught at 1,458 m"]
  expect tab.texts(css(".work .name")) == ["You", "Dawit", "Anouk", "Chiara", "Bram"]
  expect tab.texts(css(".work .seconds")) == ["67.4 s", "17.6 s", "17.2 s", "16.9 s", "16.3 s"]
}

fn expect_countdown_at_400_m(tab: BrowserTab) {
  for count in ["3", "2", "1"] {
    expect tab.texts(css(".countdown")) == [count] and tab.texts(css(".to-go")) == ["400 m to go"]
    expect tab.texts(css(".Legs strong")) == ["0%"]
    expect tab.texts(css(".mood")) == ["Happy", "Happy", "Happy", "Happy"]
    expect tab.texts(css(".turns .name")) == ["You", "Anouk", "Bram", "Chiara", "Dawit"]
    expect tab.texts(css(".turns .seconds")) == ["67 s", "17 s", "4 s", "9 s", "7 s"]
    wait(1s)
  }

  expect tab.count(css(".countdown")) == 0
}

test "the finish of road 42 can be ridden again and again, until the race is begun afresh" {
  set_time_limit(5m)
  tab = start_road_42()
  see_results(tab)
  expect_untouched_results(tab)
  expect kicker(tab) == ["Road 42"]
  first = results(tab)

  tab.click(again)
  expect_countdown_at_400_m(tab)
  see_results(tab)
  expect results(tab) == first and kicker(tab) == ["Road 42 · Try 2 at the finish"]

  tab.click(again)
  get_caught(tab)
  expect players_row(tab) == ["5th You Caught at 1,445 m"]
  expect kicker(tab) == ["Road 42 · Try 3 at the finish"]

  tab.click(again)
  see_results(tab)
  expect results(tab) == first and kicker(tab) == ["Road 42 · Try 4 at the finish"]

  tab.click("Ride it again")
  get_caught(tab)
  expect players_row(tab) == ["5th You Caught at 552 m"] and kicker(tab) == ["Road 42"]
  expect tab.texts(css("footer button")) == ["Ride it again", "Try another road", "Menu"]
}

// Pauses, and stays paused.
fn is_offered_in_pause(tab: BrowserTab) -> Bool {
  tab.press("p")
  expect tab.is_visible(role(:dialog, "Paused"))
  tab.is_visible(again)
}

test "the pause offers it from 400 m on, and a try that's left from there counts" {
  set_time_limit(5m)
  tab = start_road_42()
  wait(105s)
  expect not is_offered_in_pause(tab)
  tab.click("Ride on")
  wait(3s)
  expect is_offered_in_pause(tab)
  expect tab.texts(css(".paused button")) == ["Ride on", "Start again", "Give up", again]

  tab.click(again)
  wait(1s)
  expect is_offered_in_pause(tab)
  tab.click(again)
  expect_countdown_at_400_m(tab)
  see_results(tab)
  expect_untouched_results(tab)
  expect kicker(tab) == ["Road 42 · Try 3 at the finish"]
}

test "starting again, the menu and a reload each forget the moment and the number" {
  set_time_limit(5m)
  tab = start_road_42()
  wait(108s)
  for button in ["Pause", again, "Pause"] { tab.click(button) }
  way_out = each("Start again", "Give up", "reload")
  if way_out == "reload" { tab.reload() } else { tab.click(way_out) }
  if way_out != "Start again" { tab.click("Start the race") }
  expect not is_offered_in_pause(tab)
  tab.click("Ride on")
  get_caught(tab)
  expect kicker(tab) == ["Road 42"] and not tab.is_visible(again)
}

// Riding the finish again, on the page.
import json
import test_tabs { BrowserTab, css, wait }
import ./fitting { expect_on_screen, expect_readable, usual_sizes }
import ./rules/fixtures { after_dawits_sprint, after_stage }
import ./rules/riders { Rider }
import ./rules/riding { results_of, ridden_to_400_m, sitting_up }
import ./rules/tour { Tour }
import ./steps {
  figure, get_caught, go_on, heading, is_paused, open_page, open_panel, resize, start_race, tiny,
  wait_for_results,
}

with test_tabs

const again = "Ride the finish again"

fn kicker(tab: BrowserTab) -> List<Text> { tab.texts(css(".finish .kicker")) }
fn players_row(tab: BrowserTab) -> List<Text> { tab.texts(css("tr:has(.you)")) }
fn results(tab: BrowserTab) -> List<Text> { tab.texts(css(".finish :is(h2, .verdict, tr, li)")) }

fn expect_untouched_results(tab: BrowserTab) {
  expect tab.texts(css("tbody tr"))[0] == "1st Bram 2:15.40"
  expect players_row(tab) == ["5th You Caught at 1,458 m"]
  expect tab.texts(css(".verdict"))
    == ["Until then, you did more than your share. Nobody did more."]
  expect tab.texts(css(".work .name")) == ["You", "Dawit", "Anouk", "Chiara", "Bram"]
  expect tab.texts(css(".work .seconds")) == ["67.4 s", "17.6 s", "17.2 s", "16.9 s", "16.3 s"]
}

fn expect_countdown_at_400_m(tab: BrowserTab) {
  for count in ["3", "2", "1"] {
    expect tab.texts(css(".countdown")) == [count] and tab.texts(css(".to-go")) == ["400 m to go"]
    expect tab.texts(css(".Legs strong")) == ["0%"]
    expect tab.texts(css(".mood")) == ["Happy", "Happy", "Happy", "Happy"]
    expect tab.texts(css(".turns .name")) == ["You", "Anouk", "Bram", "Chiara", "Dawit"]
    expect tab.texts(css(".turns .seconds")) == ["67 s", "17 s", "4 s", "9 s", "7 s"]
    wait(1s)
  }

  expect tab.count(css(".countdown")) == 0
}

test "the finish of road 42 can be ridden again and again, until the race is begun afresh" {
  set_time_limit(5m)
  tab = start_race(road: 42, size: tiny)
  wait_for_results(tab)
  expect_untouched_results(tab)
  expect kicker(tab) == ["Road 42"]
  first = results(tab)

  tab.click(again)
  expect_countdown_at_400_m(tab)
  wait_for_results(tab)
  expect results(tab) == first and kicker(tab) == ["Road 42 · Try 2 at the finish"]

  tab.click(again)
  get_caught(tab)
  expect players_row(tab) == ["5th You Caught at 1,445 m"]
  expect kicker(tab) == ["Road 42 · Try 3 at the finish"]

  tab.click(again)
  wait_for_results(tab)
  expect results(tab) == first and kicker(tab) == ["Road 42 · Try 4 at the finish"]

  tab.click("Ride it again")
  get_caught(tab)
  expect players_row(tab) == ["5th You Caught at 552 m"] and kicker(tab) == ["Road 42"]
  expect tab.texts(css("footer button")) == ["Ride it again", "Try another road", "Menu"]
}

// Pauses, and stays paused.
fn is_offered_in_pause(tab: BrowserTab) -> Bool {
  tab.press("p")
  expect is_paused(tab)
  tab.is_visible(again)
}

test "the pause offers it from 400 m on, and a try that's left from there counts" {
  set_time_limit(5m)
  tab = start_race(road: 42, size: tiny)
  wait(105s)
  expect not is_offered_in_pause(tab)
  tab.click("Ride on")
  wait(3s)
  expect is_offered_in_pause(tab)
  expect tab.texts(css(".paused button")) == ["Ride on", "Start again", "Give up", again]

  tab.click(again)
  wait(1s)
  expect is_offered_in_pause(tab)
  tab.click(again)
  expect_countdown_at_400_m(tab)
  wait_for_results(tab)
  expect_untouched_results(tab)
  expect kicker(tab) == ["Road 42 · Try 3 at the finish"]
}

test "starting again, the menu and a reload each forget the moment and the number" {
  set_time_limit(5m)
  tab = start_race(road: 42, size: tiny)
  wait(108s)
  for button in ["Pause", again, "Pause"] { tab.click(button) }
  way_out = each("Start again", "Give up", "reload")
  if way_out == "reload" { tab.reload() } else { tab.click(way_out) }
  if way_out != "Start again" { tab.click("Start the race") }
  expect not is_offered_in_pause(tab)
  tab.click("Ride on")
  get_caught(tab)
  expect kicker(tab) == ["Road 42"] and not tab.is_visible(again)
}

fn expect_nothing_from_held_space(tab: BrowserTab) {
  before = tab.screen()
  for _ in 0..3 { tab.key_repeat("space") }
  tab.key_up("space")
  expect tab.screen() == before and tab.is_visible(again)
}

test "the pause and the results fit each screen, work by keyboard, and ignore a held Space" {
  set_time_limit(5m)
  tab = start_race(road: 42, size: tiny)
  wait(108s)
  tab.key_down("space")
  tab.press("p")
  expect_nothing_from_held_space(tab)
  for size in usual_sizes {
    resize(tab, size)
    expect not tab.overflows_horizontally(css("html, .paused, .paused button"))
    expect_on_screen(tab, ".paused, .paused :is(h2, p, button)", size)
  }

  resize(tab, tiny)
  go_on(tab, again, tabs: 5)
  tab.key_down("space")
  wait_for_results(tab)
  expect_nothing_from_held_space(tab)

  // The keys ride the bike again at once, though the button that had the focus has gone.
  go_on(tab, again, tabs: 5)
  get_caught(tab)
  expect players_row(tab) == ["5th You Caught at 1,445 m"]
  expect kicker(tab) == ["Road 42 · Try 3 at the finish"]
  for size in usual_sizes {
    expect_readable(tab, size)
    expect not tab.overflows_horizontally(css(".panel button"))

    // A tall screen shows the top of the results and their last button at once.
    if size.1 >= 750 {
      expect tab.bounding_box(css(".try")).y > tab.bounding_box(css(".panel")).y
    }
  }
}

fn pause_stage_2_at_350_m(tour: Tour) -> BrowserTab {
  tab = open_page("/?road=7", size: tiny, kept: tour)
  open_panel(tab, "Continue the tour")
  tab.click("Start stage 2")
  wait(100s)
  while figure(tab, ".to-go") > 350.0 { wait(250ms) }
  tab.press("p")
  tab
}

// The stage's results, its standings, and the start of the next.
fn screens_to_stage_3(tab: BrowserTab) -> List<Text> {
  wait_for_results(tab)
  var shown = results(tab)
  open_panel(tab, "Standings")
  shown.push(tab.screen())
  tab.click("Start stage 3")
  shown + [tab.screen()]
}

test "a stage goes back with its carried time, and the same keys leave the tour as it would be" {
  set_time_limit(5m)
  tour = after_dawits_sprint(42)
  straight = pause_stage_2_at_350_m(tour)
  straight.click("Ride on")
  (expected, kept) = (screens_to_stage_3(straight), straight.stored(:local, "tour"))
  straight.close()

  model = ridden_to_400_m(tour.next_ride())
  tab = pause_stage_2_at_350_m(tour)
  tab.click(again)
  expect tab.is_visible("Stage 2 of 3") and tab.is_visible("Carried time + this stage")
  expect tab.texts(css(".turns .seconds")) == Rider.all.map(
    rider => "{(tour.carried()[Int(rider)] + model.race.ledger.ticks_led(rider)) / 50} s"
  )

  expect screens_to_stage_3(tab) == expected and tab.stored(:local, "tour") == kept
  expect not is_offered_in_pause(tab)
}

test "the try that reaches a stage's results is the one that counts, and there's no going back" {
  set_time_limit(5m)
  tour = after_dawits_sprint(42)
  tab = pause_stage_2_at_350_m(tour)
  tab.click(again)
  get_caught(tab)
  expect kicker(tab) == ["Road 43 · Try 2 at the finish"]
  expect tab.texts(css("footer button")) == ["Standings"]

  model = results_of(ridden_to_400_m(tour.next_ride()), sitting_up)
  expect tab.stored(:local, "tour") == json.encode(tour.after(model))
}

test "nor can the finish be ridden again once another tab has counted the stage" {
  set_time_limit(5m)
  tour = after_dawits_sprint(42)
  tab = pause_stage_2_at_350_m(tour)
  other = json.encode(after_stage(tour))
  tab.store(:local, "tour", other, is_heard: false)
  tab.click(again)
  wait(1500ms)
  expect heading(tab) == ["This ride didn't count"] and not tab.is_visible(again)
  expect tab.stored(:local, "tour") == other
}

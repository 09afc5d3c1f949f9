import test_tabs { BrowserTab, css, wait }
import ./rules/fixtures { after_dawits_sprint, close_stages, tour_of }
import ./steps {
  get_caught, heading, is_paused, open_page, open_panel, ride_as_coached, rows, tiny,
}

with test_tabs

fn can_continue(tab: BrowserTab) -> Bool { tab.is_visible("Continue the tour") }

fn give_up(tab: BrowserTab) {
  tab.press("p")
  tab.click("Give up")
}

fn continue_with(tab: BrowserTab, button: Str) {
  open_panel(tab, "Continue the tour")
  tab.click(button)
}

test "a tour outlasts reloads, giving up and a single race, until its last stage has counted" {
  set_time_limit(5m)
  tab = open_page("/?road=42", size: tiny)
  tab.click("Start a tour")
  get_caught(tab)
  winner = tab.texts(css("tbody .name"))[0]
  tab.reload()
  open_panel(tab, "Continue the tour")
  standings = rows(tab)
  expect standings[0] == "1st {winner} 10 – – 10 Fed up" and standings[4] == "5th You 0 – – 0"

  tab.click("Start stage 2")
  start = tab.screen()
  expect tab.address() == "/?road=43"
  wait(33s)
  give_up(tab)

  tab.type("Road", "7")
  tab.click("Start the race")
  get_caught(tab)
  tab.reload()
  open_panel(tab, "Continue the tour")
  expect rows(tab) == standings
  tab.click("Start stage 2")
  expect tab.screen() == start

  give_up(tab)
  tab.click("Start a tour")
  tab.click("Keep my tour")
  continue_with(tab, "Start stage 2")
  get_caught(tab)
  open_panel(tab, "Standings")
  tab.click("Start stage 3")
  wait(5s)
  tab.reload()
  continue_with(tab, "Start stage 3")
  get_caught(tab)
  expect tab.stored(:local, "tour") is none
  open_panel(tab, "Standings")
  tab.click("Menu")
  expect tab.is_visible("Start a tour") and not can_continue(tab)
}

test "nothing is kept until the first stage has counted" {
  tab = open_page("/?road=42", size: tiny)
  tab.click("Start a tour")
  wait(5s)
  if each(true, false) { give_up(tab) } else { tab.reload() }
  expect tab.is_visible("Start a tour") and not can_continue(tab)
}

test "the standings of a kept tour have its points, and each companion's face" {
  tab = open_page("/?road=7", size: tiny, kept: tour_of(close_stages()[..2]))
  open_panel(tab, "Continue the tour")
  expect rows(tab) == [
    "1st Dawit 6 10 – 16 Happy",
    "2nd Chiara 4 10 – 14 Happy",
    "3rd You 10 0 – 10",
    "4th Anouk 1 4 – 5 Happy",
    "5th Bram 2 2 – 4 Happy",
  ]
}

test "stage 2 shows the carried time without Dawit's sprint, and Anouk comes round" {
  tab = open_page("/?road=7", size: tiny, kept: after_dawits_sprint(42))
  open_panel(tab, "Continue the tour")
  expect tab.texts(css(".mood")) == ["Wary", "Happy", "Happy", "Happy"]
  tab.click("Start stage 2")
  expect tab.texts(css(".turns .seconds")) == ["20 s", "30 s", "20 s", "26 s", "22 s"]
  expect tab.count(css(".turns li:nth-child(2) .wary")) == 1 and tab.count(css(".content")) == 3
  wait(4s)
  expect tab.count(css(".content")) == 4
}

// This is the very text that an earlier version of the page kept, after a stage on road 42 with
// Down held. Players' browsers have text like it, so don't write it afresh to make a test pass.
const kept_earlier: Str = embed "kept_tour.json"

test "a tour that an earlier version of the page kept still continues" {
  tab = open_page("/?road=7", size: tiny)
  tab.store(:local, "tour", kept_earlier)
  tab.reload()
  open_panel(tab, "Continue the tour")
  expect rows(tab) == [
    "1st Chiara 10 – – 10 Fed up",
    "2nd Dawit 6 – – 6 Fed up",
    "3rd Anouk 4 – – 4 Fed up",
    "4th Bram 2 – – 2 Fed up",
    "5th You 0 – – 0",
  ]

  tab.click("Start stage 2")
  expect tab.texts(css(".leading .name")) == ["You"]
  expect tab.texts(css(".turns .seconds")) == ["0 s", "31 s", "22 s", "31 s", "29 s"]
}

fn is_asking(tab: BrowserTab) -> Bool { tab.is_visible("Keep my tour") }

test "another tour discards the kept one only when that's accepted" {
  tab = open_page("/?road=7", size: tiny, kept: after_dawits_sprint(42))
  for key in ["escape", "enter", "space"] {
    tab.click("Start a tour")
    expect is_asking(tab)
    tab.press(key)
    expect not is_asking(tab) and can_continue(tab)
  }

  tab.click("Start a tour")
  tab.click("Discard it and start")
  expect tab.is_visible("Stage 1 of 3") and tab.address() == "/?road=7"
  tab.press("p")
  expect is_paused(tab)
  tab.reload()
  expect not can_continue(tab)
}

test "an Enter that's still held from \"Start a tour\" doesn't answer the question" {
  tab = open_page("/?road=7", size: tiny, kept: after_dawits_sprint(42))
  tab.focus("Start a tour")
  tab.key_down("enter")
  for _ in 0..3 { tab.key_repeat("enter") }
  expect is_asking(tab)
}

test "with nonsense in place of the kept tour, there's none, and a new one can be ridden" {
  set_time_limit(2m)
  tab = open_page("/?road=7", size: tiny, kept: after_dawits_sprint(42))
  expect can_continue(tab)
  tab.store(:local, "tour", "cobbles")
  tab.reload()
  expect not can_continue(tab)
  tab.click("Start a tour")
  get_caught(tab)
  tab.reload()
  continue_with(tab, "Start stage 2")
  expect tab.address() == "/?road=8"
}

// Starts a stage, and goes to another tab, which pauses it.
fn start_and_leave(tab: BrowserTab, button: Str) {
  tab.click(button)
  tab.hide()
}

fn come_back(tab: BrowserTab) {
  tab.show()
  tab.click("Ride on")
}

test "of two tabs on one stage, the first to end it counts, and the other says so" {
  set_time_limit(10m)
  first = open_page("/?road=7", size: tiny, kept: after_dawits_sprint(42))
  second = open_page("/?road=42", size: tiny)
  for tab in [first, second] {
    open_panel(tab, "Continue the tour")
    start_and_leave(tab, "Start stage 2")
  }

  come_back(first)
  get_caught(first)
  first.hide()
  come_back(second)
  ride_as_coached(second)
  wait(1500ms)
  expect heading(second) == ["This ride didn't count"]
  second.click("Menu")
  expect can_continue(second)
  for tab in [second, first] {
    tab.show()
    tab.reload()
    open_panel(tab, "Continue the tour")
    expect tab.texts(css("tr:has(.you) td"))[2..6] == ["10", "0", "–", "10"]
    expect tab.is_visible("Start stage 3")
  }
}

test "a ride doesn't count toward a tour that has replaced its own, however alike they are" {
  set_time_limit(5m)
  first = open_page("/?road=42", size: tiny)
  first.click("Start a tour")
  get_caught(first)
  open_panel(first, "Standings")
  start_and_leave(first, "Start stage 2")

  second = open_page("/?road=42", size: tiny)
  second.click("Start a tour")
  second.click("Discard it and start")
  get_caught(second)
  kept = second.stored(:local, "tour")
  second.close()
  come_back(first)
  get_caught(first)
  expect heading(first) == ["This ride didn't count"] and first.stored(:local, "tour") == kept
}

test "a first stage doesn't replace a tour that another tab has begun, even unheard" {
  set_time_limit(2m)
  tab = open_page("/?road=42", size: tiny)
  tab.click("Start a tour")
  other = json.encode(after_dawits_sprint(9))
  tab.store(:local, "tour", other, is_heard: false)
  get_caught(tab)
  expect heading(tab) == ["This ride didn't count"] and tab.stored(:local, "tour") == other
}

test "a stage that has counted elsewhere can't be started, or started again" {
  tab = open_page("/?road=7", size: tiny, kept: tour_of(close_stages()[..1]))
  open_panel(tab, "Continue the tour")
  is_riding = each(true, false)
  if is_riding {
    for button in ["Start stage 2", "Pause"] { tab.click(button) }
  }

  tab.store(:local, "tour", json.encode(tour_of(close_stages()[..2])), is_heard: false)
  tab.click(if is_riding { "Start again" } else { "Start stage 2" })
  wait(1500ms)
  expect heading(tab)
    == [if is_riding { "This ride didn't count" } else { "The tour has moved on" }]
  tab.press("tab")
  tab.press("enter")
  continue_with(tab, "Start stage 3")
}

test "the menu follows another tab, and asks before discarding a tour that it hasn't heard of" {
  tab = open_page("/?road=42", size: tiny)
  text = json.encode(after_dawits_sprint(9))
  tab.store(:local, "tour", text)
  expect can_continue(tab)
  tab.store(:local, "tour", none)
  expect not can_continue(tab)
  tab.store(:local, "tour", text, is_heard: false)
  tab.click("Start a tour")
  expect is_asking(tab)
}

// Rides the stage that has begun, and opens its standings.
fn is_unsaved_after_stage(tab: BrowserTab) -> Bool {
  get_caught(tab)
  open_panel(tab, "Standings")
  tab.has_text(css(".standings"), "This tour isn't being saved")
}

test "with the storage full, the whole tour can be ridden, and the standings say it isn't saved" {
  set_time_limit(5m)
  tab = open_page("/?road=42", size: tiny)
  tab.set_storage_full(true)
  tab.click("Start a tour")
  expect is_unsaved_after_stage(tab)
  tab.click("Menu")
  continue_with(tab, "Start stage 2")
  expect is_unsaved_after_stage(tab)
  tab.click("Start stage 3")
  expect is_unsaved_after_stage(tab) and heading(tab) == ["5th in the tour"]
}

test "a stage that couldn't be saved isn't offered again after a reload" {
  set_time_limit(2m)
  tab = open_page("/?road=7", size: tiny, kept: after_dawits_sprint(42))
  tab.set_storage_full(true)
  continue_with(tab, "Start stage 2")
  expect is_unsaved_after_stage(tab) and tab.is_visible("Start stage 3")
  tab.reload()
  expect not can_continue(tab)
}

test "once there's room again, the next stage saves the whole tour" {
  set_time_limit(2m)
  tab = open_page("/?road=42", size: tiny)
  tab.set_storage_full(true)
  tab.click("Start a tour")
  expect is_unsaved_after_stage(tab)
  tab.set_storage_full(false)
  tab.click("Start stage 2")
  expect not is_unsaved_after_stage(tab)
  tab.reload()
  continue_with(tab, "Start stage 3")
}

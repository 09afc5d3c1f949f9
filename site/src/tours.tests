// A tour, as it's ridden on the page.
import json
import test_tabs { BrowserTab, css, wait }
import ./fitting { expect_on_screen, expect_readable, usual_sizes }
import ./rules/fixtures { after_dawits_sprint, close_stages, tour_of }
import ./rules/race { Race }
import ./rules/results { place_of }
import ./rules/riders { Rider }
import ./rules/riding { results_of, sitting_up }
import ./rules/tour { Tour }
import ./steps { get_caught, go_on, heading, open_page, open_panel, rows, tiny }

with test_tabs

fn chart(tab: BrowserTab) -> List<Text> { tab.texts(css(".work li")) }
fn buttons(tab: BrowserTab) -> List<Text> { tab.texts(css(".finish footer button")) }

fn expect_chart(tab: BrowserTab, races: [Race]) {
  for i, name in tab.texts(css(".work .name")) {
    turns = races.flat_map(race => race.ledger.turns).filter(turn => turn.rider.label == name)
    expect tab.texts(css(".work .seconds"))[i]
      == "{(F64(turns.sum(turn => turn.ticks)) / 50.0).to_fixed(1)} s"
  }

  expect chart(tab).size == 5
}

// Every companion finishes these races, and the player doesn't.
fn expect_points(tab: BrowserTab, races: [Race]) {
  for rider in Rider.all {
    scored =
      races.map(race => if rider == :you { 0 } else { [10, 6, 4, 2][place_of(race, rider) - 1] })
    cells = scored.map(it => "{it}") + List.filled(3 - races.size, "–") + ["{scored.sum()}"]
    expect tab.texts(css("tbody tr:has(.{rider.name}) td"))[2..6] == cells
  }

  expect tab.texts(css("tbody td:first-child")) == ["1st", "2nd", "3rd", "4th", "5th"]
  totals = tab.texts(css("tbody strong")).filter_map(total => total.to_int())
  expect totals == totals.sorted().reversed()
}

test "a whole tour from road 99998 can be ridden by keyboard, and each screen has its figures" {
  set_time_limit(5m)
  tab = open_page("/?road=99998", size: tiny)
  go_on(tab, "Start a tour")
  var tour = Tour("", 99_998), races = List<Race>()
  for stage, road in [99_998, 99_999, 1] {
    expect tab.address() == "/?road={road}" and tab.is_visible("Stage {stage + 1} of 3")
    expect tab.is_visible("Carried time + this stage") == (stage > 0)
    expect tab.texts(css(".turns .seconds"))
      == Rider.all.map(rider => "{races.sum(race => race.ledger.ticks_judged(rider)) / 50} s")

    get_caught(tab)
    race = results_of(tour.next_ride(), sitting_up)
    tour = tour.after(race)
    races.push(race)
    expect buttons(tab) == ["Standings"]
    expect_chart(tab, races[stage..])

    go_on(tab, "Standings")
    expect_points(tab, races)
    expect tab.texts(css("tbody .mood")) == ["Fed up", "Fed up", "Fed up", "Fed up"]
    if stage < 2 {
      expect buttons(tab) == ["Start stage {stage + 2}", "Menu"] and chart(tab).is_empty()
      go_on(tab, "Start stage {stage + 2}")
    }
  }

  expect heading(tab) == ["5th in the tour"] and buttons(tab) == ["Another tour", "Menu"]
  expect_chart(tab, races)
  go_on(tab, "Another tour")
  expect tab.is_visible("Stage 1 of 3") and tab.address() != "/?road=1"
  expect tab.texts(css(".turns .seconds")) == ["0 s", "0 s", "0 s", "0 s", "0 s"]
}

test "stage 1 has the same results as a single race, which speaks of no stage" {
  set_time_limit(5m)
  results = ["Start the race", "Start a tour"].map(button => {
    tab = open_page("/?road=99998", size: tiny)
    tab.click(button)
    expect tab.is_visible("Stage 1 of 3") == (button == "Start a tour")
    get_caught(tab)
    shown = tab.texts(css(".finish header")) + rows(tab) + chart(tab)
    tab.close()
    shown
  })

  expect results[0] == results[1] and results[0].size == 11
}

test "stage 2 begins with the shirker in front, and starting again begins it just the same" {
  set_time_limit(5m)
  tab = open_page("/?road=42", size: tiny)
  tab.click("Start a tour")
  get_caught(tab)
  open_panel(tab, "Standings")
  tab.click("Start stage 2")
  start = tab.screen()
  expect tab.texts(css(".leading .name")) == ["You"]
  expect tab.texts(css(".coach")) == ["Your turn in front. Hold this pace."]

  wait(10s)
  expect tab.texts(css(".turns .seconds"))[0] == "7 s"
  tab.press("p")
  tab.click("Start again")
  expect tab.screen() == start
}

test "a tour can't be started on a road that doesn't exist" {
  tab = open_page("/?road=42", size: tiny)
  tab.type("Road", "0")
  expect tab.is_disabled("Start a tour")
  tab.type("Road", "99999")
  tab.click("Start a tour")
  expect tab.address() == "/?road=99999"
}

test "the menu with a tour to continue fits each screen" {
  set_time_limit(2m)
  tab = open_page(
    "/?road=7",
    size: tiny,
    has_touch: each(true, false),
    kept: after_dawits_sprint(42),
  )
  for size in usual_sizes {
    expect_readable(tab, size)
    expect not tab.overflows_horizontally(css(".panel button"))

    // It opens with the tour's buttons in sight.
    tab.reload()
    expect_on_screen(tab, ".tours button", size)
  }
}

test "so do the last standings, where a Space that's still held presses nothing" {
  set_time_limit(5m)
  tab = open_page(
    "/?road=7",
    size: tiny,
    has_touch: each(true, false),
    kept: tour_of(close_stages()[..2]),
  )
  open_panel(tab, "Continue the tour")
  tab.click("Start stage 3")
  tab.key_down("space")
  get_caught(tab)
  tab.key_repeat("space")
  expect buttons(tab) == ["Standings"]
  open_panel(tab, "Standings")
  tab.key_repeat("space")
  tab.key_up("space")
  expect buttons(tab) == ["Another tour", "Menu"]
  for size in usual_sizes {
    expect_readable(tab, size)
    panel = tab.bounding_box(css(".panel"))
    for box in tab.bounding_boxes(css(".points th, .points td, .mood > span, .work li")) {
      expect panel.x + 16.0 <= box.x and box.x + box.width <= panel.x + panel.width - 16.0
    }
  }

  // Another tab has begun a tour since.
  tab.store(:local, "tour", json.encode(after_dawits_sprint(9)))
  tab.click("Another tour")
  tab.click("Keep my tour")
  expect buttons(tab) == ["Another tour", "Menu"]
}

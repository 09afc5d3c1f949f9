import test_tabs { BrowserTab, css, wait }
import ./rules/player { Input }
import ./rules/ride { Ride }
import ./rules/riders { companions }
import ./rules/riding { is_race_over, ridden_until }
import ./steps {
  desktop, get_caught, heading, open_page, resize, ride_as_coached, rows, start_race, tiny,
  wait_for_results,
}

with test_tabs

fn finish_time(race: Race, rider: Rider) -> Int {
  :finished(time) = race.fate(rider) else panic("every companion finishes this race")
  time
}

fn expect_placings(tab: BrowserTab, race: Race) {
  times = companions.map(rider => (finish_time(race, rider), rider)).sorted_by(((time, _)) => time)
  expect tab.texts(css("tbody td:nth-child(1)")) == ["1st", "2nd", "3rd", "4th", "5th"]
  expect tab.texts(css("tbody .name")) == times.map(((_, rider)) => "{rider.label}") + ["You"]
  shown = tab.texts(css("tbody td:nth-child(3)"))
  expect shown[0] == "2:{(F64(times[0].0 / 10) / 100.0 - 120.0).to_fixed(2)}"
  for i in 1..4 {
    gap = shown[i].replace("+", "").replace(" s", "").to_float() else panic("that isn't a gap")
    expect gap.is_near(F64(times[i].0 - times[0].0) / 1000.0, 0.01)
  }

  :caught(meters, _) = race.fate(:you) else panic("a player who does nothing is caught")
  expect shown[4] == "Caught at 1,{meters - 1000} m"
}

fn expect_bars(tab: BrowserTab, race: Race) {
  names = tab.texts(css(".work .name"))
  expect names[0] == "You" and Set.of(names).size == 5
  (bars, lines) = (tab.bounding_boxes(css(".led")), tab.bounding_boxes(css(".equal")))
  pixels_per_tick = bars.sum(bar => bar.width) / F64(race.ledger.ticks)
  for i, name in names {
    ticks = F64(race.ledger.turns.filter(turn => turn.rider.label == name).sum(turn => turn.ticks))
    expect tab.texts(css(".work .seconds"))[i] == "{(ticks / 50.0).to_fixed(1)} s"
    expect tab.texts(css(".percent"))[i]
      == "{(ticks * 100.0 / F64(race.ledger.ticks)).to_fixed(0)}%"
    expect bars[i].width.is_near(ticks * pixels_per_tick, 1.0)
    expect (lines[i].x + 1.0 - bars[i].x).is_near(bars.sum(bar => bar.width) / 5.0, 1.0)
  }
}

fn expect_timeline(tab: BrowserTab, race: Race) {
  (whole, blocks) = (tab.bounding_box(css(".timeline")), tab.bounding_boxes(css(".timeline rect")))
  expect blocks.size == race.ledger.turns.size
  var left = whole.x
  for i, turn in race.ledger.turns {
    width = whole.width * F64(turn.ticks) / F64(race.ledger.ticks)
    expect blocks[i].x.is_near(left, 1.0) and blocks[i].width.is_near(width, 1.0)
    expect tab.attribute(css(".timeline rect:nth-of-type({i + 1})"), "fill") == "{turn.rider.color}"
    left += width
  }
}

test "the finish gives the placings and the work of the race that was ridden" {
  set_time_limit(5m)
  tab = start_race(size: tiny)
  wait_for_results(tab)
  resize(tab, desktop)
  race = ridden_until(Ride(7), is_race_over, _ => Input {}).race
  expect heading(tab) == ["Caught by the pack"]
  expect tab.texts(css(".verdict"))
    == ["Until then, you did more than your share. Nobody did more."]
  expect_placings(tab, race)
  expect_bars(tab, race)
  expect_timeline(tab, race)

  tab.click("Ride it again")
  expect tab.address() == "/?road=7" and tab.texts(css(".to-go")) == ["1,605 m to go"]
}

test "a player who sits up is caught, and a Space that's still held doesn't skip the results" {
  set_time_limit(5m)
  tab = start_race(size: tiny)
  tab.key_down("down")
  tab.key_down("space")
  wait_for_results(tab)
  resize(tab, desktop)
  tab.key_repeat("space")
  tab.key_up("space")
  expect heading(tab) == ["Caught by the pack"]
  expect tab.has_text(css(".verdict"), "You never took a turn.")
  expect tab.texts(css("tbody .name"))[4] == "You"
  expect tab.has_text(css("tbody tr:last-child"), "Caught at")

  tab.click("Try another road")
  expect tab.address() != "/?road=7" and tab.texts(css(".countdown")) == ["3"]
}

test "a player who does as the coach says reaches the line, with a share of the work" {
  set_time_limit(5m)
  tab = start_race(size: tiny)
  ride_as_coached(tab)
  wait_for_results(tab)
  resize(tab, desktop)
  [place] = tab.texts(css("tr:has(.you) td:first-child")) else panic("the player has one row")
  expect heading(tab) == [if place == "1st" { "You win!" } else { "{place} place" }]
  expect tab.has_text(css(".verdict"), "You did your share.")
  expect tab.is_visible("Ride the finish again")

  tab.click("Menu")
  expect tab.value("Road") == "7"
}

test "the example in README.md runs as it's shown" {
  set_time_limit(2m)
  tab = open_page("/?road=42", size: tiny)
  tab.press("enter")
  wait(1s)
  get_caught(tab)
  expect heading(tab) == ["Caught by the pack"]
  expect tab.texts(css(".verdict")) == ["You never took a turn. Chiara did the most."]
  expect rows(tab) == [
    "1st Chiara 2:17.79",
    "2nd Dawit +0.09 s",
    "3rd Anouk +0.67 s",
    "4th Bram +0.89 s",
    "5th You Caught at 552 m",
  ]
  expect tab.is_visible("Ride it again")
}

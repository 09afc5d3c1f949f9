import test_tabs { BrowserTab, css, wait }
import ./rules/player { Input }
import ./rules/race { Race }
import ./rules/ride { Ride }
import ./rules/riders { companions }
import ./rules/riding { ridden_for }
import ./steps { figure, hold_for, legs, open_page, shelter, start_race, tiny, untouched_race }

with test_tabs

test "the player starts third, 4.2 m behind the start, fresh and sheltered" {
  tab = start_race()
  expect tab.texts(css(".to-go")) == ["1,605 m to go"]
  expect shelter(tab) == 100.0 and legs(tab) == 100.0
  expect tab.texts(css(".turns .seconds")) == ["0 s", "0 s", "0 s", "0 s", "0 s"]
  expect tab.texts(css(".leading .name")) == ["Anouk"]
}

test "the figures are the player's own, 24 seconds in" {
  tab = start_race()
  wait(24s)
  race = untouched_race(24)
  bike = race.bike(:you)
  expect figure(tab, ".to-go").is_near(1600.0 - bike.along, 1.5)
  expect figure(tab, ".gap").is_near((bike.along - race.pack.along) / race.pack.speed, 0.07)
  expect legs(tab).is_near(bike.legs * 100.0, 0.7) and shelter(tab) == 0.0
  expect figure(tab, ".speed span:first-child").is_near(bike.speed * 3.6, 0.6)
  expect figure(tab, ".speed span:last-child").is_near(bike.watts, 10.0)
  expect tab.texts(css(".leading .name")) == ["You"]
  expect tab.texts(css(".turns .seconds"))
    == Rider.all.map(rider => "{race.ledger.ticks_led(rider) / 50} s")

  route = tab.bounding_box(css(".route"))
  marker = tab.bounding_box(css(".route .you"))
  expect ((marker.x + 6.0 - route.x) / route.width).is_near(bike.along / 1600.0, 0.005)
  expect (tab.bounding_box(css(".route .pack")).width / route.width).is_near(
    race.pack.along / 1600.0,
    0.005,
  )
}

// How full each bar that `selector` matches is, from 0 to 1.
fn fullness(tab: BrowserTab, selector: Str) -> List<F64> {
  bars = tab.bounding_boxes(css("{selector} .bar"))
  List.filled_by(
    bars.size,
    i => tab.bounding_boxes(css("{selector} .bar > span"))[i].width / bars[i].width,
  )
}

test "the bars are as long as their figures say" {
  tab = start_race(size: (900, 530))
  wait(40s)
  race = untouched_race(40)
  expect fullness(tab, ".Legs")[0].is_near(race.bike(:you).legs, 0.02)
  for i, share in fullness(tab, ".turns") {
    led = F64(race.ledger.ticks_led(Rider.all[i])) / F64(race.ledger.ticks_led(:you))
    expect share.is_near(led, 0.02)
  }
}

test "the dial shows a wind that blows to the left as coming from the right" {
  tab = start_race()
  felt = untouched_race(0).felt_wind(:you)
  degrees = (F64(-felt.cross) / F64(felt.head)).atan().to_degrees().to_fixed(0)
  expect felt.cross < 0 and tab.name_of(css(".dial svg")) == "The wind is {degrees}° from the right"
  expect tab.attribute(css(".dial .arrow"), "transform") == "rotate({degrees})"
}

test "the shelter and the dial follow the air that the player is in, as the road bends" {
  tab = start_race()

  // At 9 seconds nobody else has the player's shelter, and at 18 nobody else has their wind.
  wait(9s)
  air = untouched_race(9).air(:you)
  expect 20 < air.shelter < 80 and shelter(tab).is_near(F64(air.shelter), 1.0)

  wait(9s)
  felt = untouched_race(18).felt_wind(:you)
  degrees = (F64(felt.cross) / F64(felt.head)).atan().to_degrees().to_fixed(0)
  expect felt.cross > 0 and tab.name_of(css(".dial svg")) == "The wind is {degrees}° from the left"
  expect tab.attribute(css(".dial .arrow"), "transform") == "rotate(-{degrees})"
}

test "steering out of the wake loses the shelter, and steering back finds it" {
  (out, back) = each(("left", "right"), ("a", "d"))
  tab = start_race()
  hold_for(tab, out, 500ms)
  wait(500ms)
  expect shelter(tab) < 10.0
  hold_for(tab, back, 500ms)
  wait(250ms)
  expect shelter(tab) > 50.0
}

// The meters to go and the legs left, after pulling out of the line and holding a key for 4
// seconds.
fn after_holding(key: Str) -> (F64, F64) {
  tab = start_race()
  hold_for(tab, "right", 1500ms)
  hold_for(tab, key, 4s)
  reading = (figure(tab, ".to-go"), legs(tab))
  tab.close()
  reading
}

test "each harder gear goes further, and costs more" {
  set_time_limit(2m)
  efforts = ["down", "x", "up", "space"].map(key => after_holding(key))
  for i in 1..4 {
    expect efforts[i].0 < efforts[i - 1].0 and efforts[i].1 < efforts[i - 1].1
  }
}

test "a pause stops the race and lets go of the keys" {
  tab = start_race()
  tab.key_down("space")
  tab.click("Pause")
  to_go = figure(tab, ".to-go")
  wait(10s)
  expect figure(tab, ".to-go") == to_go
  tab.click("Ride on")
  wait(3s)
  expect figure(tab, ".to-go") < to_go - 20.0 and legs(tab) > 97.0
}

test "starting again wipes the ledger" {
  tab = start_race()
  wait(5s)
  tab.press("p")
  tab.click("Start again")
  expect tab.texts(css(".to-go")) == ["1,605 m to go"] and tab.texts(css(".countdown")) == ["3"]
  expect tab.texts(css(".turns .seconds")).all(text => text == "0 s")
}

test "the coach points the way to the shelter" {
  (key, said) =
    each(("left", "The shelter is to your right."), ("right", "The shelter is to your left."))
  tab = start_race()
  hold_for(tab, key, 750ms)
  wait(500ms)
  expect tab.texts(css(".coach")) == [said]
}

test "the coach calls the player's turn, and says when it's been long enough" {
  tab = start_race()
  wait(20s)
  expect tab.texts(css(".coach")) == ["Your turn in front. Hold this pace."]
  wait(6s)
  expect tab.texts(css(".coach")) == ["That's a fair turn. Move aside and ease off."]
}

// The player last leads at 26.8 seconds. The coach is asked at 36.8, and isn't due again until
// 37.2.
test "the order to ease down the line doesn't stay up for more than 10 seconds after leading" {
  tab = start_race(road: 42, size: tiny)
  wait(25s)
  hold_for(tab, "down", 2s)
  wait(6s)
  tab.key_down("down")
  wait(3750ms)
  expect tab.has_text(css(".coach"), "Ease down the line")
  wait(250ms)
  expect not tab.has_text(css(".coach"), "Ease down the line")
}

test "on road 934, the coach says to hold the wheel, and then calls the player's turn" {
  tab = start_race(road: 934, size: tiny)
  wait(9500ms)
  tab.set_frame_rate(50)
  wait(100ms)
  hold_for(tab, "left", 400ms)
  wait(4900ms)
  expect tab.texts(css(".coach")) == ["Hold that wheel. You're close enough."]
  tab.set_frame_rate(4)
  wait(5s)
  expect tab.texts(css(".leading .name")) == ["You"]
  expect tab.texts(css(".coach")) == ["Your turn in front. Hold this pace."]
}

test "the companions sour on a player who won't lead, each by their own count" {
  set_time_limit(2m)
  tab = start_race(size: (900, 530))
  expect tab.texts(css(".mood")) == ["Happy", "Happy", "Happy", "Happy"]
  while figure(tab, ".turns li:nth-child(2) .seconds") < 18.0 {
    if tab.has_text(css(".coach"), "Your turn") { hold_for(tab, "down", 6s) } else { wait(500ms) }
  }

  // Anouk is more than 14 seconds ahead of the player, Bram less than 13, Chiara between 11 and 15,
  // and Dawit just over 12.
  expect tab.texts(css(".turns .seconds")) == ["3 s", "18 s", "13 s", "17 s", "15 s"]
  expect tab.texts(css(".mood")) == ["Fed up", "Happy", "Wary", "Wary"]
  expect tab.texts(css(".coach")) == ["You've sat in for too long. Ride up and take a turn."]
}

test "the second camera has the road below the pack, and the sky above" {
  tab = start_race()
  wait(1s)
  expect tab.color_at(css("#pack"), 230.0, 1.0).b > 200
  expect (tab.color_at(css("#pack"), 120.0, 136.0).r - 86).abs() < 40
}

// Chiara is Anouk's shirker from 60 to 63 seconds into road 81, if the player sprints all the way.
test "a companion who's fed up with another says so, beside what they think of the player" {
  set_time_limit(2m)
  tab = start_race(road: 81, size: tiny)
  tab.key_down("space")
  wait(61s)
  tab.resize(1200, 750)
  expect tab.has_text(css(".turns li:nth-child(2)"), "Fed up with Chiara")
  expect tab.texts(css(".mood")) == ["Happy", "Happy", "Happy", "Happy"]
}

// The first other companion whom `judge` is shutting out, from the README's words.
fn modeled_grudge(race: Race, judge: Rider) -> Rider? {
  limit_seconds = [14, 17, 15, 16][Int(judge) - 1]
  companions.first_where(
    other => race.is_racing(other)
      and (race.bike(other).along - race.bike(judge).along).abs() < 16.0
      and race.ledger.ticks_judged(judge) - race.ledger.ticks_judged(other) > limit_seconds * 50
  )
}

fn modeled_grudges(race: Race) -> List<Text> {
  [""] + companions.map(judge => modeled_grudge(race, judge).map(it => "{it.label}") else "")
}

// Whom each row is fed up with, by name.
fn grudges(tab: BrowserTab) -> List<Text> {
  tab.texts(css(".turns li")).map(row => "{row.cut_text("Fed up with ").1 else ""}")
}

// A player who sprints in the gutter splits the others up. On road 46 Bram comes to have three
// shirkers, and on 149 two companions have the same one.
test "all through a race, each row names the companion whom its rider is shutting out" {
  set_time_limit(5m)
  (road, keys, input) = each(
    (46, ["right", "space"], Input { steer: 1.0, pedaling: :sprinting }),
    (149, ["left", "up"], Input { steer: -1.0, pedaling: :pushing }),
  )
  tab = open_page("/?road={road}", size: tiny)
  tab.click("Start the race")
  for key in keys { tab.key_down(key) }
  wait(3s)

  var ride = Ride(road)
  for _ in 0..110 {
    wait(1s)
    ride = ridden_for(ride, 1s, input: input)
    expect grudges(tab) == modeled_grudges(ride.race)
  }

  expect grudges(tab).any(name => name != "")
}

test "the Legs bar turns red below 20%, and the pack's gap below 2 seconds" {
  set_time_limit(2m)
  tab = start_race(road: 42, size: tiny)
  wait(68s)
  expect legs(tab) == 21.0 and tab.count(css(".Legs.low")) == 0
  wait(2s)
  expect legs(tab) == 19.0 and tab.count(css(".Legs.low")) == 1
  wait(49s)
  expect figure(tab, ".gap") == 2.2 and tab.count(css(".gap.close")) == 0
  wait(3s)
  expect figure(tab, ".gap") == 1.7 and tab.count(css(".gap.close")) == 1
}

test "with no touch screen, the pack's view and the extra words show only where there's room" {
  (width, height, has_pack, has_words) = each(
    (639, 600, false, false),
    (640, 600, true, false),
    (899, 600, true, false),
    (900, 520, true, false),
    (900, 521, true, true),
  )
  tab = start_race(size: (width, height))

  // A word that's hidden has no width, since it's kept for screen readers.
  expect (tab.bounding_box(css(".turns li:last-child .mood")).width > 50.0) == has_words
  expect tab.is_visible(css(".turns h3")) == has_words
    and tab.is_visible(css(".speed")) == has_words
  expect tab.is_visible(css("#pack")) == has_pack and not tab.is_visible(css(".pad"))
}

import ./fixtures { ended, race_with, ride_of }
import ./ledger { Ledger }
import ./player { Input, Pedaling }
import ./players { Player }
import ./race { Race }
import ./report { outcome }
import ./results { place_of, workers }
import ./riders { seconds_of }
import ./riding { results_of, sitting_up }
import ./road { Seed }

// This is `results_of`, but `tries` watches every tick, as it does on the page.
fn ridden(edit tries: Tries, take start: Ride, keys: fn(Ride) -> Input) -> Race {
  var ride = start
  while ride.race.is_racing(:you) {
    ride.tick(keys(ride))
    tries.watch(ride)
  }

  ride.played_out()
}

fn ridden_again(edit tries: Tries, pedaling: Pedaling, steer: F64 = 0.0) -> Race {
  start = tries.go_back()
  ridden(edit tries, start, _ => Input { steer, pedaling })
}

fn chart(race: Race) -> Text {
  workers(race.ledger)
    .map(rider => "{rider.label} {seconds_of(race.ledger.ticks_led(rider)).to_fixed(1)}")
    .join(", ")
}

test "on road 42, each try starts from the same moment, whatever came of the last" {
  var tries = Tries()
  first = ridden(edit tries, Ride(42), _ => Input {})
  expect outcome(first, :you) == "Caught at 1,458 m" and outcome(first, :bram) == "2:15.40"
  expect chart(first) == "You 67.4, Dawit 17.6, Anouk 17.2, Chiara 16.9, Bram 16.3"
  expect ridden_again(edit tries, :steady) == first and tries.number == 2
  expect outcome(ridden_again(edit tries, :easing), :you) == "Caught at 1,445 m"
  expect ridden_again(edit tries, :steady) == first and tries.number == 4
}

test "a fair player's second finish takes the place of their first, chart and all" {
  var tries = Tries(), player = Player(:fair)
  first = ridden(edit tries, Ride(42), ride => if ride.race.meters_to_go(:you) > 400.0 {
    player.input(ride)
  } else {
    Input {}
  })

  expect tries.moment.map(ride => ride.race.seconds()) == 106.62
  expect place_of(first, :you) == 5
  expect outcome(first, :you) == "+0.55 s" and outcome(first, :bram) == "2:17.35"
  expect chart(first) == "Anouk 34.2, Chiara 32.5, You 24.7, Bram 23.2, Dawit 22.8"

  second = ridden_again(edit tries, :easing)
  expect outcome(second, :you) == "Caught at 1,463 m" and outcome(second, :bram) == "2:17.07"
  expect chart(second) == "Anouk 35.4, Bram 29.1, Chiara 25.2, You 24.7, Dawit 22.6"
}

test "a player who's caught early has no moment to go back to" {
  var tries = Tries()
  race = ridden(edit tries, Ride(42), sitting_up)
  expect outcome(race, :you) == "Caught at 552 m" and tries.moment is none
}

fn is_kept(race: Race) -> Bool {
  var tries = Tries()
  tries.watch(ride_of(race))
  tries.moment is not none
}

test "exactly 400 m to go is near enough, unless the player was caught on that very tick" {
  at_the_mark = race_with([(1200.0, 0.0); 5], Ledger())
  expect is_kept(at_the_mark) and not is_kept(race_with([(1199.99, 0.0); 5], Ledger()))
  expect not is_kept(
    ended(at_the_mark, [:caught(1200, 0), :racing, :racing, :racing, :racing], Ledger())
  )
}

// The model never goes back. It rides from the start line, and changes its keys at 400 m.
test "a try ends as a whole race with the same keys would, whatever was tried before it" (
  seed: Seed,
  earlier: Pedaling,
  latest: Pedaling,
  is_left: Bool,
) {
  set_time_limit(2m)
  steer = if is_left { -1.0 } else { 1.0 }
  var player = Player(:fair)
  at_400_m = player.ride(Ride(seed), now => now.race.bike(:you).along >= 1200.0)
  model = results_of(at_400_m, _ => Input { steer, pedaling: latest })

  var tries = Tries()
  player = Player(:fair)
  _ = ridden(edit tries, Ride(seed), ride => player.input(ride))
  _ = ridden_again(edit tries, earlier)
  expect ridden_again(edit tries, latest, steer: steer) == model
}

// Riding a race without a page. A test needs a loop of its own only to look at each tick.
import ./bike { Controls }
import ./player { Input, Pedaling }
import ./race { Race }
import ./ride { Ride }

// `keys` is asked before every tick.
pub fn ridden_until(take start: Ride, is_done: fn(Ride) -> Bool, keys: fn(Ride) -> Input) -> Ride {
  var ride = start
  while not is_done(ride) { ride.tick(keys(ride)) }
  ride
}

// The player has finished or been caught, though others may still be racing.
pub fn is_player_done(ride: Ride) -> Bool { not ride.race.is_racing(:you) }

pub fn is_race_over(ride: Ride) -> Bool { ride.race.is_over() }

// Holds `input` for this much longer.
pub fn ridden_for(take start: Ride, time: Duration, input: Input = Input {}) -> Ride {
  last_tick = start.race.ticks + time.ms() / 20
  ridden_until(start, now => now.race.ticks == last_tick or is_race_over(now), _ => input)
}

// Holds no key until the player has 400 m or less to go.
pub fn ridden_to_400_m(take start: Ride) -> Ride {
  ridden_until(start, now => now.race.meters_to_go(:you) <= 400.0, _ => Input {})
}

// As on the page, the keys last until the player is done, and the others then ride on unseen.
pub fn results_of(take start: Ride, keys: fn(Ride) -> Input) -> Race {
  ridden_until(start, is_player_done, keys).played_out()
}

// The keys of a player who holds Down.
pub fn sitting_up(_: Ride) -> Input { Input { pedaling: :easing } }

// The same from so many seconds into the race, and `before` until then.
pub fn sitting_up_from(seconds: Int, ride: Ride, before: Pedaling = :steady) -> Input {
  Input { pedaling: if ride.race.ticks < seconds * 50 { before } else { :easing } }
}

// Runs the race to its end, with each bike ridden straight ahead at its own speed.
pub fn ride_out(edit race: Race, speeds: [F64]) {
  while not race.is_over() {
    race.advance(speeds.map(speed => Controls { steer: 0.0, speed }))
  }
}

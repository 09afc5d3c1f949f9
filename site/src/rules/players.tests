// Pretend players for the tests, who have only the keys that a person has.
import ./line { lead_over, place_behind, wheel_for }
import ./player { Input, Pedaling }
import ./ride { Ride }
import ./riders { Rider, companions, seconds_of }
import ./riding { is_race_over, ridden_until }
import ./road { Seed }

// How long each stays in front before easing to the back. A penitent also rides up there at once.
pub table Style | turn_seconds: F64 {
  fair          | 6.5
  shirker       | 0.0
  martyr        | 1000.0
  penitent      | 1000.0
}

pub type Player { style: Style, is_dropping: Bool = false }

pub fn Player.new(style: Style) -> Player { Player { style } }

pub fn Player.input(edit self, ride: Ride) -> Input {
  race = ride.race
  if race.meters_to_go(:you) < 90.0 {
    return Input { steer: pulling_out(ride), pedaling: :sprinting }
  }

  others = ride.companions_in_line()
  wheel = wheel_for(race, others, :you)
  turn = race.ledger.turns.last()
  led = if turn?.rider == Rider.you { seconds_of(turn?.ticks else 0) } else { 0.0 }
  if wheel is none and led >= @style.turn_seconds { @is_dropping = true }
  if @style == :shirker and is_about_to_be_passed(ride) { return Input { pedaling: :easing } }
  if not others.any(other => -1.5 < lead_over(race, :you, other) < 12.0) { @is_dropping = false }
  if @is_dropping { return Input { steer: pulling_out(ride), pedaling: :easing } }

  if @style == :penitent and race.leader() != Rider.you {
    return Input { steer: -race.wind(:you).cross.sign(), pedaling: :pushing }
  }

  (along, across) = place_behind(race, wheel else return Input {}, :you)
  bike = race.bike(:you)
  pedaling: Pedaling = if along - bike.along > 0.6 { :pushing } else { :steady }
  Input { steer: key_toward(across - bike.across), pedaling }
}

// Rides on from `start`. The player remembers whether they were dropping back, for the next call.
pub fn Player.ride(edit self, take start: Ride, is_done: fn(Ride) -> Bool) -> Ride {
  ridden_until(start, is_done, now => @input(now))
}

fn key_toward(distance: F64) -> F64 {
  if distance.abs() < 0.2 { 0.0 } else { distance.sign() }
}

// A shirker stays last by leaving a gap for each rider who drops back.
fn is_about_to_be_passed(ride: Ride) -> Bool {
  companions.any(
    other => ride.role(other) is :dropping_back and 0.0 < lead_over(ride.race, other, :you) < 2.6
  )
}

// Moves into the wind while anyone is close.
fn pulling_out(ride: Ride) -> F64 {
  race = ride.race
  is_crowded = companions.any(other => {
    lead_over(race, other, :you).abs() < 2.6
      and (race.bike(other).across - race.bike(:you).across).abs() < 0.8
  })

  if is_crowded { -race.wind(:you).cross.sign() } else { 0.0 }
}

// Rides until the race is over, or for so many seconds.
pub fn ridden_by(style: Style, seed: Seed, seconds: F64 = 1000.0) -> Ride {
  ridden_on(Ride(seed), style, seconds)
}

pub fn ridden_on(take start: Ride, style: Style, seconds: F64 = 1000.0) -> Ride {
  var player = Player(style)
  player.ride(start, now => is_race_over(now) or now.race.seconds() >= seconds)
}

import ./players { ridden_by }
import ./riders { seconds_of }

fn seconds_led(ride: Ride, rider: Rider) -> F64 { seconds_of(ride.race.ledger.ticks_led(rider)) }

test "five who share the work take turns in order and stay away" (seed: Seed) {
  ride = ridden_by(:fair, seed)
  first_turns = ride.race.ledger.turns[..5].map(turn => turn.rider)
  expect first_turns == [:anouk, :chiara, :you, :dawit, :bram]
  expect ride.race.fates.all(fate => fate is :finished(_))
  expect Rider.all.all(rider => 15.0 < seconds_led(ride, rider) < 45.0)
}

test "left to themselves, the riders are in shelter for most of the way" (seed: Seed) {
  var ride = Ride(seed), sheltered = 0
  for _ in 0..5000 {
    ride.tick(none)
    sheltered += Rider.all.count(rider => ride.race.air(rider).shelter > 70)
  }

  // At any moment one of the five is leading, and often another is dropping back.
  expect sheltered > 5000 * 5 / 2
}

test "a player who never swings off does the most work, and ends with empty legs" (seed: Seed) {
  ride = ridden_by(:martyr, seed)
  expect companions.all(rider => seconds_led(ride, rider) < seconds_led(ride, :you))
  expect ride.race.bike(:you).legs < 0.1
}

test "the same road and the same keys make the same race" {
  expect ridden_by(:fair, 5) == ridden_by(:fair, 5)
}

type Presses = List<(i8, player.Pedaling)> where 1 <= it.size <= 30

test "whatever the player does, the race ends and every tick is credited" (
  seed: Seed,
  presses: Presses,
) {
  var ride = Ride(seed), contested_ticks = 0
  while not ride.race.is_over() {
    (steer, pedaling) = presses[ride.race.ticks / 40 % presses.size]
    if not ride.race.is_won() { contested_ticks += 1 }
    ride.tick(Input { steer: F64(steer), pedaling })
    expect ride.race.seconds() < 240.0
    expect ride.race.bikes.all(bike => bike.across.abs() <= 3.1 and 0.0 <= bike.legs <= 1.0)
  }

  expect Rider.all.sum(rider => ride.race.ledger.ticks_led(rider)) == contested_ticks
}

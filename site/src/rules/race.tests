import ./fixtures { abreast, race_with }
import ./riders { companions }
import ./riding { ride_out }

// Only this file can fill in a Race, so it does that for fixtures.tests.
pub fn race_from_parts(
  take road: Frozen<Road>,
  take bikes: List<Bike>,
  take fates: List<Fate>,
  pack: Pack,
  take ledger: Ledger,
) -> Race {
  require bikes.size == rider_count, fates.size == rider_count

  Race { road, bikes, fates, pack, ticks: ledger.ticks, ledger }
}

test "the riders start on the road, each in the shelter of the one in front" (seed: Seed) {
  race = Race(seed)
  expect race.leader() == Rider.anouk and race.air(:anouk).shelter == 0
  expect Rider.all.count(rider => race.air(rider).shelter >= 98) == 4
  expect race.bikes.all(bike => bike.across.abs() < 3.0)
}

test "a rider who draws level hasn't taken the lead" {
  var ledger = Ledger()
  ledger.credit(:chiara, true)
  places = [(50.0, -2.0), (50.0, -1.0), (40.0, 0.0), (50.0, 1.0), (50.0, 2.0)]
  expect race_with(places, ledger).leader() == Rider.chiara
  expect abreast([50.0, 50.0, 50.01, 50.0, 50.0]).leader() == Rider.bram
}

test "five riders in a dead heat are credited with each tick once between them" {
  var race = abreast([1590.0; 5])
  ride_out(edit race, [10.0; 5])
  expect Rider.all.sum(rider => race.ledger.ticks_led(rider)) == race.ticks
}

test "leading ends when the winner crosses the line, and each rider is timed to it" {
  var race = abreast([1589.9, 1570.0, 1579.95, 1560.0, 1550.0])
  ride_out(edit race, [10.0; 5])
  expect race.fate(:you) == :finished(1010) and race.fate(:bram) == :finished(2005)
  expect race.ledger.ticks_led(:you) == 51
  expect companions.all(rider => race.ledger.ticks_led(rider) == 0)
}

test "touching a slower wheel on the line doesn't win a photo finish" {
  // Bram and the player both do 10 m/s, and Bram is 2 cm ahead. The player is held to Anouk's 7.
  places = [(1599.94, 0.0), (1599.99, 0.0), (1599.96, 2.0), (1500.0, 0.0), (1510.0, 0.0)]
  var race = race_with(places, Ledger())
  race.bikes[Int(Rider.anouk)].speed = 7.0
  race.advance([Controls { steer: 0.0, speed: 10.0 }; 5])
  expect race.bike(:you).speed == 7.0
  expect (race.fate(:bram), race.fate(:you)) == (:finished(4), :finished(6))
}

test "the pack catches riders who dawdle, and then nothing more happens" {
  var race = abreast([10.0, 20.0, 30.0, 40.0, 50.0], pack_along: 0.0)
  ride_out(edit race, [5.0; 5])
  expect race.fates.all(fate => fate is :caught(_, _))
  expect race.ledger.ticks_led(:dawit) == race.ticks

  at_the_end = copy race
  race.advance([Controls { steer: 0.0, speed: 9.0 }; 5])
  expect race == at_the_end
}

test "the gap is the pack's time to reach a rider" {
  expect abreast([20.0, 0.0, 0.0, 0.0, 0.0]).seconds_clear(:you) == 10.0
}

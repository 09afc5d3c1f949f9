import ./riders { companions }

// A race that has got this far, with the riders at these places in the order of `Rider.all`.
pub fn race_with(places: [(F64, F64)], take ledger: Ledger, pack_along: F64 = -100.0) -> Race {
  require places.size == rider_count

  Race {
    road: Frozen.of(Road(1)),
    bikes: places.map(((along, across)) => Bike { along, across, speed: 10.0 }),
    fates: List.filled(rider_count, Fate.racing),
    pack: Pack { along: pack_along, speed: 12.0 },
    ticks: ledger.ticks,
    ledger,
  }
}

// Five abreast, at these distances along the road.
pub fn abreast(alongs: [F64], pack_along: F64 = -100.0) -> Race {
  places = List.filled_by(rider_count, i => (alongs[i], F64(i) - 2.0))
  race_with(places, Ledger(), pack_along: pack_along)
}

// Road 97, with these bikes. Those that are past the line have finished.
pub fn finale_with(take bikes: List<Bike>) -> Race {
  require bikes.size == rider_count

  fates: List<Fate> = bikes.map(bike => if bike.along >= 1600.0 { :finished(0) } else { :racing })
  Race { ..Race(97), bikes, fates }
}

// `race` as it ended, with these fates and this ledger.
pub fn ended(race: Race, take fates: List<Fate>, take ledger: Ledger) -> Race {
  require fates.size == rider_count

  Race { ..race, fates, ticks: ledger.ticks, ledger }
}

pub fn ride_out(edit race: Race, speeds: [F64]) {
  while not race.is_over() {
    race.advance(speeds.map(speed => Controls { steer: 0.0, speed }))
  }
}

test "the riders start on the road, each in the shelter of the one in front" (seed: Seed) {
  race = Race(seed)
  expect race.leader() == Rider.anouk and race.air(:anouk).shelter == 0
  expect Rider.all.count(rider => race.air(rider).shelter >= 98) == 4
  expect race.bikes.all(bike => bike.across.abs() < 3.0)
}

test "a rider who draws level hasn't taken the lead" {
  var ledger = Ledger()
  ledger.credit(:chiara, true)
  places = [(50.0, -2.0), (50.0, -1.0), (40.0, 0.0), (50.0, 1.0), (50.0, 2.0)]
  expect race_with(places, ledger).leader() == Rider.chiara
  expect abreast([50.0, 50.0, 50.01, 50.0, 50.0]).leader() == Rider.bram
}

test "five riders in a dead heat are credited with each tick once between them" {
  var race = abreast([1590.0; 5])
  ride_out(edit race, [10.0; 5])
  expect Rider.all.sum(rider => race.ledger.ticks_led(rider)) == race.ticks
}

test "leading ends when the winner crosses the line, and each rider is timed to it" {
  var race = abreast([1589.9, 1570.0, 1579.95, 1560.0, 1550.0])
  ride_out(edit race, [10.0; 5])
  expect race.fate(:you) == :finished(1010) and race.fate(:bram) == :finished(2005)
  expect race.ledger.ticks_led(:you) == 51
  expect companions.all(rider => race.ledger.ticks_led(rider) == 0)
}

test "touching a slower wheel on the line doesn't win a photo finish" {
  // Bram and the player both do 10 m/s, and Bram is 2 cm ahead. The player is held to Anouk's 7.
  places = [(1599.94, 0.0), (1599.99, 0.0), (1599.96, 2.0), (1500.0, 0.0), (1510.0, 0.0)]
  var race = race_with(places, Ledger())
  race.bikes[Int(Rider.anouk)].speed = 7.0
  race.advance([Controls { steer: 0.0, speed: 10.0 }; 5])
  expect race.bike(:you).speed == 7.0
  expect (race.fate(:bram), race.fate(:you)) == (:finished(4), :finished(6))
}

test "the pack catches riders who dawdle, and then nothing more happens" {
  var race = abreast([10.0, 20.0, 30.0, 40.0, 50.0], pack_along: 0.0)
  ride_out(edit race, [5.0; 5])
  expect race.fates.all(fate => fate is :caught(_, _))
  expect race.ledger.ticks_led(:dawit) == race.ticks

  at_the_end = copy race
  race.advance([Controls { steer: 0.0, speed: 9.0 }; 5])
  expect race == at_the_end
}

test "the pack settles at the speed that 415 watts holds" {
  var pack = Pack { along: 0.0, speed: 10.0 }
  for _ in 0..1500 { pack = chased(pack, Wind { head: 0.0, cross: 0.0 }) }
  expect ((3.0 + 0.135 * pack.speed * pack.speed) * pack.speed).is_near(415.0, 0.1)
}

test "the gap is the pack's time to reach a rider" {
  expect abreast([20.0, 0.0, 0.0, 0.0, 0.0]).seconds_clear(:you) == 10.0
}

// The riders, from the front to the back.
pub fn line_up(race: Race) -> List<Rider> { Rider.all.sorted_by(rider => -race.bike(rider).along) }

test "whoever carries least starts in front, and equals keep the usual order" {
  expect line_up(Race(7, carried: [9, 9, 9, 9, 9])) == [:anouk, :chiara, :you, :dawit, :bram]
  expect line_up(Race(7, carried: [5, 4, 3, 2, 1])) == [:dawit, :chiara, :bram, :anouk, :you]
  expect line_up(Race(7, carried: [1, 2, 1, 2, 1])) == [:you, :dawit, :bram, :anouk, :chiara]
}

test "whatever is carried, the same five bikes start" (seed: Seed, ticks: [u8; 5]) {
  (stage, single) = (Race(seed, carried: ticks.map(it => Int(it))), Race(seed))
  expect line_up(stage).map(it => stage.bike(it)) == line_up(single).map(it => single.bike(it))
}

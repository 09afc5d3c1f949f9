fn ride_together(start: List<Bike>, controls: [Controls], ticks: Int) -> List<Bike> {
  road = Road(1)
  var bikes = start
  for _ in 0..ticks {
    bikes = List.filled_by(bikes.size, i => moved(bikes[i], controls[i], bikes, bikes, road, 0.0))
  }

  bikes
}

test "a rider can't go through the wheel in front" {
  start: List<Bike> = [
    Bike { along: 4.0, across: 0.0, speed: 9.0 },
    Bike { along: 0.0, across: 0.0, speed: 9.0 },
  ]
  controls = [Controls { steer: 0.0, speed: 9.0 }, Controls { steer: 0.0, speed: 11.0 }]
  bikes = ride_together(start, controls, 200)
  expect 1.6 < bikes[0].along - bikes[1].along < 1.8
}

test "a rider who leans on another moves them over, and doesn't overlap them" {
  start: List<Bike> = [
    Bike { along: 0.0, across: 0.0, speed: 9.0 },
    Bike { along: 0.0, across: -1.0, speed: 9.0 },
  ]
  controls = [Controls { steer: 0.0, speed: 9.0 }, Controls { steer: 1.0, speed: 9.0 }]
  bikes = ride_together(start, controls, 100)
  expect bikes[0].across > 1.0 and bikes[0].across - bikes[1].across > 0.45
}

test "of two riders who rub shoulders, the one who's behind gives ground" {
  start: List<Bike> = [
    Bike { along: 0.3, across: 0.0, speed: 9.0 },
    Bike { along: 0.0, across: 0.4, speed: 9.0 },
  ]

  // The one behind aims 0.6 m/s lower, and makes up 6% of that in a tick.
  bikes = ride_together(start, [Controls { steer: 0.0, speed: 9.0 }; 2], 1)
  expect bikes[0].speed.is_near(9.0, 1e-9) and bikes[1].speed.is_near(8.964, 1e-9)
}

type Place = Int where -30 <= it <= 30
type Places = List<(Place, Place)> where it.size <= 5

test "a bike moves the same whatever order the bikes are listed in" (places: Places) {
  road = Road(3)
  bikes = places.map(((x, y)) => Bike { along: F64(y) / 7.0, across: F64(x) / 20.0, speed: 10.0 })
  controls = Controls { steer: 0.5, speed: 11.0 }
  for bike in bikes {
    forward = moved(bike, controls, bikes, bikes, road, 0.0)
    backward = moved(bike, controls, bikes.reversed(), bikes.reversed(), road, 0.0)
    expect forward.across.is_near(backward.across, 1e-9)
    expect Bike { ..forward, across: 0.0 } == Bike { ..backward, across: 0.0 }
  }
}

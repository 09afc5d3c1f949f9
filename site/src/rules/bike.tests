const still_air = Wind { head: 0.0, cross: 0.0 }
const fresh = Bike { along: 0.0, across: 0.0, speed: 12.0 }

fn after_riding(start: Bike, seconds: Int, controls: Controls, shelter: Shelter) -> Bike {
  var bike = start
  for _ in 0..seconds * ticks_per_second {
    bike = bike.ridden(controls, Air { felt: bike.feels(still_air), shelter })
  }

  bike
}

test "12 m/s takes 269 watts in the open, and 148 in full shelter" {
  // The air's drag is 0.135 × 12² = 19.44 newtons, or 48% of that, and the tires add 3.
  steady = Controls { steer: 0.0, speed: 12.0 }
  expect after_riding(fresh, 10, steady, 0).watts.is_near(269.3, 0.1)
  expect after_riding(fresh, 10, steady, 100).watts.is_near(148.0, 0.1)
  expect after_riding(fresh, 10, steady, 100).along.is_near(120.0, 0.01)
  expect cruising_speed(269.3, still_air).is_near(12.0, 0.01)
}

test "a rider feels their own speed on top of the wind" {
  expect fresh.feels(Wind { head: 3.0, cross: -4.5 }) == FeltWind { head: 1500, cross: -450 }
}

test "a crosswind adds to the drag, and blows a rider downwind unless they're sheltered" {
  // A headwind of 12 and a crosswind of 5 make 13 m/s, so the drag is 0.135 × 12 × 13 = 21.06
  // newtons, and the tires add 3.
  side = each(-1, 1)
  felt = FeltWind { head: 1200, cross: side * 500 }
  steady = Controls { steer: 0.0, speed: 12.0 }
  exposed = fresh.ridden(steady, Air { felt, shelter: 0 })
  expect exposed.watts.is_near(288.72, 0.01) and exposed.across * F64(side) > 0.0
  expect fresh.ridden(steady, Air { felt, shelter: 100 }).across == 0.0
}

// These cover what a race has: in meters a second, a wind of up to 9 and a bike at 4 to 20.
type Gust = Int where -9 <= it <= 9
type Speed = Int where 4 <= it <= 20

test "more shelter always makes the same speed cheaper" (
  head: Gust,
  cross: Gust,
  speed: Speed,
  shelter: Shelter,
) {
  bike = Bike { ..fresh, speed: F64(speed), legs: 0.99 }
  felt = bike.feels(Wind { head: F64(head), cross: F64(cross) })
  if felt.head <= 0 or shelter == 100 { return }
  steady = Controls { steer: 0.0, speed: F64(speed) }
  less = bike.ridden(steady, Air { felt, shelter })
  more = bike.ridden(steady, Air { felt, shelter: shelter + 1 })

  // A rider who's flat out either way pays the same, and loses less speed.
  expect more.legs >= less.legs and more.speed >= less.speed
  expect more.watts < less.watts or more.speed > less.speed
}

test "a cruising speed takes the watts that it was worked out for" (head: Gust, cross: Gust) {
  (watts, wind) = (each(345.0, 400.0, 450.0), Wind { head: F64(head), cross: F64(cross) })
  bike = Bike { ..fresh, speed: cruising_speed(watts, wind) }
  air = Air { felt: bike.feels(wind), shelter: 0 }
  expect bike.ridden(Controls { steer: 0.0, speed: bike.speed }, air).watts.is_near(watts, 0.5)
}

test "sprinting empties the legs, and sitting in shelter slowly fills them" {
  spent = after_riding(fresh, 90, Controls { steer: 0.0, speed: 30.0 }, 0)
  expect spent.legs < 0.01 and spent.speed < 12.2
  rested = after_riding(spent, 30, Controls { steer: 0.0, speed: 12.0 }, 100)
  expect 0.1 < rested.legs < 0.2
}

test "however it's ridden, a bike stays on the road and keeps rolling" (steer: i8, speed: i8) {
  bike = after_riding(fresh, 20, Controls { steer: F64(steer), speed: F64(speed) }, 0)
  expect bike.across.abs() <= edge and bike.speed >= 4.0 and 0.0 <= bike.legs <= 1.0
  expect bike.across.sign() == F64(steer).sign()
}

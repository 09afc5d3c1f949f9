const still_air = Wind { head: 0.0, cross: 0.0 }
const fresh = Bike { along: 0.0, across: 0.0, speed: 12.0 }

fn after_riding(start: Bike, seconds: Int, controls: Controls, shelter: Shelter) -> Bike {
  var bike = start
  for _ in 0..seconds * ticks_per_second {
    bike = bike.ridden(controls, Air { felt: bike.feels(still_air), shelter })
  }

  bike
}

test "12 m/s takes 269 watts in the open, and 148 in full shelter" {
  // The air's drag is 0.135 × 12² = 19.44 newtons, or 48% of that, and the tires add 3.
  steady = Controls { steer: 0.0, speed: 12.0 }
  expect after_riding(fresh, 10, steady, 0).watts.is_near(269.3, 0.1)
  expect after_riding(fresh, 10, steady, 100).watts.is_near(148.0, 0.1)
  expect after_riding(fresh, 10, steady, 100).along.is_near(120.0, 0.01)
  expect cruising_speed(269.3, still_air).is_near(12.0, 0.01)
}

test "a rider feels their own speed on top of the wind" {
  expect fresh.feels(Wind { head: 3.0, cross: -4.5 }) == FeltWind { head: 1500, cross: -450 }
}

test "sprinting empties the legs, and sitting in shelter slowly fills them" {
  spent = after_riding(fresh, 90, Controls { steer: 0.0, speed: 30.0 }, 0)
  expect spent.legs < 0.01 and spent.speed < 12.2
  rested = after_riding(spent, 30, Controls { steer: 0.0, speed: 12.0 }, 100)
  expect 0.1 < rested.legs < 0.2
}

test "however it's ridden, a bike stays on the road and keeps rolling" (steer: i8, speed: i8) {
  bike = after_riding(fresh, 20, Controls { steer: F64(steer), speed: F64(speed) }, 0)
  expect bike.across.abs() <= edge and bike.speed >= 4.0 and 0.0 <= bike.legs <= 1.0
  expect bike.across.sign() == F64(steer).sign()
}

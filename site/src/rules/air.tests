// Checks the air in whole races against a plain model, which works on the map and in meters, and
// shares none of the code that turns the breeze into shelter.
import ./race { Race }
import ./ride { Ride }
import ./riders { Rider }
import ./road { Seed }

// The breeze less the rider's own motion, as (into the face, toward the right).
fn modeled_wind(race: Race, rider: Rider) -> (F64, F64) {
  bike = race.bikes[Int(rider)]
  step = race.road.point_at(bike.along + 2.0, 0.0) - race.road.point_at(bike.along, 0.0)
  forward = step * (1.0 / step.length())
  felt = race.road.breeze(F64(race.ticks) / 50.0) - forward * bike.speed
  (-felt.x * forward.x - felt.y * forward.y, felt.x * forward.y - felt.y * forward.x)
}

// 0 at `none_at`, rising evenly to 1 at `full_at`.
fn ramp(distance: F64, none_at: F64, full_at: F64) -> F64 {
  ((distance - none_at) / (full_at - none_at)).clamp(0.0, 1.0)
}

// `slope` is how far the felt wind blows to the right for each meter that it blows back.
fn modeled_shelter(race: Race, rider: Rider, slope: F64) -> F64 {
  bike = race.bikes[Int(rider)]
  wakes = race.bikes.map(other => {
    behind = other.along.round_to(2) - bike.along.round_to(2)
    miss = (bike.across.round_to(2) - other.across.round_to(2) - behind * slope).abs()
    100.0 * ramp(behind, 0.6, 1.5) * ramp(behind, 7.0, 2.3) * ramp(miss, 0.85, 0.15)
  })

  wakes.max() else 0.0
}

test "every rider feels the breeze at their own place, and has the shelter that it gives" (
  seed: Seed,
) {
  var ride = Ride(seed)
  while not ride.race.is_over() {
    for rider in Rider.all {
      air = ride.race.air(rider)
      (head, cross) = modeled_wind(ride.race, rider)
      expect F64(air.felt.head).is_near(head * 100.0, 0.6)
      expect F64(air.felt.cross).is_near(cross * 100.0, 0.6)

      // The race drops up to a centimeter of drift, which is 1.5%, and up to 1% in three places.
      slope = F64(air.felt.cross) / F64(air.felt.head)
      expect F64(air.shelter).is_near(modeled_shelter(ride.race, rider, slope), 4.5)
    }

    for _ in 0..25 { ride.tick(none) }
  }
}

// Several bikes on one road: how they shelter each other, and get in each other's way. A bike
// doesn't say whose it is, so the player's can't be treated differently.
import ./bike { Air, Bike, Controls, edge, tick_seconds }
import ./road { Road }
import ./shelter { shelter_at }

pub const bike_length = 1.7
pub const bike_width = 0.56
const giving_ground = 0.6

// The air that `bike` is riding in, when `bikes` are on the road.
pub fn air_around(bike: Bike, bikes: [Bike], road: Road, seconds: F64) -> Air {
  claim result.felt == bike.feels(road.wind_at(bike.along, seconds))
  claim result.shelter == shelter_at(bike.spot(), result.felt, bikes.map(other => other.spot()))

  felt = bike.feels(road.wind_at(bike.along, seconds))
  Air { felt, shelter: shelter_at(bike.spot(), felt, bikes.map(other => other.spot())) }
}

// One bike's tick, which depends on where the others were and not on who moves first. Nobody
// crashes: a rider who touches one who's further ahead has to give ground, and shoulders are pushed
// apart. All of `bikes` give shelter, but only those that are `in_the_way` can be touched.
pub fn moved(
  bike: Bike,
  controls: Controls,
  bikes: [Bike],
  in_the_way: [Bike],
  road: Road,
  seconds: F64,
) -> Bike {
  claim is_ridden_in(air_around(bike, bikes, road, seconds), result, bike, controls, in_the_way)

  // Whoever it touches, it stays on the road and gets further along it.
  claim not (result.across.abs() > 3.1)
  claim if bike.along.abs() <= 100_000.0 { not (result.along < bike.along + 0.079) }

  touching = in_the_way.filter(other => are_touching(bike, other))
  allowed = held_back(bike, controls, touching)
  var next = bike.ridden(allowed, air_around(bike, bikes, road, seconds))
  for other in touching {
    if is_on_back_wheel(bike, other) {
      next.speed = min(next.speed, other.speed)
    } else if not is_on_back_wheel(other, bike) {
      next.across = (next.across + shove(bike, other) * tick_seconds).clamp(-edge, edge)
    }
  }

  next
}

// Whether `after` is `before`, ridden for a tick in `air`. Touching another bike can hold it back
// and push it aside, but never speeds it up, and it still pays for that air.
pub spec fn is_ridden_in(
  air: Air,
  after: Bike,
  before: Bike,
  controls: Controls,
  bikes: [Bike],
) -> Bool {
  touching = bikes.filter(other => are_touching(before, other))
  if touching.is_empty() { return identical(after, before.ridden(controls, air)) }
  free = before.ridden(held_back(before, controls, touching), air)
  identical(after, Bike { ..free, speed: after.speed, across: after.across })
    and not (after.speed > free.speed)
}

// What's left of `controls` for a rider who's touching these bikes.
fn held_back(bike: Bike, controls: Controls, touching: [Bike]) -> Controls {
  claim identical(result.steer, controls.steer)
  claim if touching.is_empty() { identical(result, controls) }

  var allowed = controls
  if touching.any(other => other.along > bike.along) { allowed.speed -= giving_ground }
  for other in touching {
    if is_on_back_wheel(bike, other) { allowed.speed = min(allowed.speed, other.speed - 0.1) }
  }

  allowed
}

// A bike is in exactly its own place, and doesn't touch itself.
pub fn are_touching(a: Bike, b: Bike) -> Bool {
  claim if result {
    (a.along - b.along).abs() < 1.7 and (a.across - b.across).abs() < 0.56
  }

  claim if a.along == b.along and a.across == b.across { not result }

  (a.along, a.across) != (b.along, b.across)
    and (a.along - b.along).abs() < bike_length
    and (a.across - b.across).abs() < bike_width
}

// Whether `bike` is touching `other` from behind, and not from the side.
fn is_on_back_wheel(bike: Bike, other: Bike) -> Bool {
  (other.along - bike.along) / bike_length > (other.across - bike.across).abs() / bike_width
}

// How fast `bike` is pushed to the right, which is faster the more that the two overlap.
fn shove(bike: Bike, other: Bike) -> F64 {
  apart = bike.across - other.across
  apart.sign() * min((bike_width - apart.abs()) * 25.0, 3.0)
}

// Several bikes on one road: how they shelter each other, and get in each other's way. A bike
// doesn't say whose it is, so the player's can't be treated differently.
import ./bike { Air, Bike, Controls, edge, tick_seconds }
import ./road { Road }
import ./shelter { shelter_at }

pub const bike_length = 1.7
pub const bike_width = 0.56

// The air that `bike` is riding in, when `bikes` are on the road.
pub fn air_around(bike: Bike, bikes: [Bike], road: Road, seconds: F64) -> Air {
  claim result.felt == bike.feels(road.wind_at(bike.along, seconds))
  claim result.shelter == shelter_at(bike.spot(), result.felt, bikes.map(other => other.spot()))

  felt = bike.feels(road.wind_at(bike.along, seconds))
  Air { felt, shelter: shelter_at(bike.spot(), felt, bikes.map(other => other.spot())) }
}

// One bike's tick, which depends on where the others were and not on who moves first.
pub fn moved(bike: Bike, controls: Controls, bikes: [Bike], road: Road, seconds: F64) -> Bike {
  var next = bike.ridden(controls, air_around(bike, bikes, road, seconds))
  for other in bikes {
    if are_touching(bike, other) { give_way(edit next, bike, other) }
  }

  next
}

// A bike is in exactly its own place, and doesn't touch itself.
fn are_touching(a: Bike, b: Bike) -> Bool {
  (a.along, a.across) != (b.along, b.across)
    and (a.along - b.along).abs() < bike_length
    and (a.across - b.across).abs() < bike_width
}

// Nobody crashes. A rider who runs into a back wheel is held up, and two who rub shoulders are
// pushed apart.
fn give_way(edit next: Bike, bike: Bike, other: Bike) {
  lengthwise = (bike_length - (bike.along - other.along).abs()) / bike_length
  sideways = (bike_width - (bike.across - other.across).abs()) / bike_width
  if lengthwise < sideways {
    if bike.along < other.along { next.speed = min(next.speed, other.speed - 0.1) }
  } else {
    push = (bike.across - other.across).sign() * min(sideways * 14.0, 3.0)
    next.across = (next.across + push * tick_seconds).clamp(-edge, edge)
  }
}

// The line of riders who are working together, and how to hold a place in it.
import ./bike { Bike, Controls, edge, meters }
import ./race { Race }
import ./riders { Rider }
import ./shelter { sweet_spot }

// A rider who's nearer than this is alongside, and one who's further than that is out of reach.
pub const alongside = 1.2
pub const within_reach = 8.0

// How many meters `other` is ahead of `rider`.
pub fn lead_over(race: Race, other: Rider, rider: Rider) -> F64 {
  claim identical(result, race.bikes[Int(other)].along - race.bikes[Int(rider)].along)

  race.bike(other).along - race.bike(rider).along
}

// The nearest of `line` who is more than `clear` meters ahead of `rider`.
pub fn next_ahead(race: Race, line: [Rider], rider: Rider, clear: F64 = 0.0) -> Rider? {
  line
    .filter(other => lead_over(race, other, rider) > clear)
    .min_by(other => lead_over(race, other, rider))
}

// The same, if they're near enough to follow.
pub fn wheel_for(race: Race, line: [Rider], rider: Rider, clear: F64 = 0.0) -> Rider? {
  claim (result is none)
    == every other in line { not (clear < lead_over(race, other, rider) < 8.0) }
  claim if result is some(wheel) {
    line.has(wheel) and clear < lead_over(race, wheel, rider) < 8.0 and every other in line {
      if lead_over(race, other, rider) > clear {
        lead_over(race, wheel, rider) <= lead_over(race, other, rider)
      }
    }
  }

  wheel = try next_ahead(race, line, rider, clear: clear)
  if lead_over(race, wheel, rider) < within_reach { wheel } else { none }
}

// Where a rider wants to be, and how fast they want to go.
pub data Aim { across: F64, speed: F64 }

// Where `rider` would be best sheltered by `wheel`, as (along, across). It may be off the road.
pub fn place_behind(race: Race, wheel: Rider, rider: Rider) -> (F64, F64) {
  spec best = sweet_spot(race.bike(wheel).spot(), race.felt_wind(rider))
  claim result == (meters(best.along), meters(best.across))

  spot = sweet_spot(race.bike(wheel).spot(), race.felt_wind(rider))
  (meters(spot.along), meters(spot.across))
}

pub fn following(race: Race, wheel: Rider, rider: Rider) -> Aim {
  claim result.across == place_behind(race, wheel, rider).1

  (along, across) = place_behind(race, wheel, rider)
  closing = ((along - race.bike(rider).along) * 0.8).clamp(-1.0, 1.0)
  Aim { across, speed: race.bike(wheel).speed + closing }
}

// Steers for `aim`, going round any of `others` who is in the way.
pub fn controls_for(race: Race, rider: Rider, aim: Aim, others: [Rider]) -> Controls {
  claim identical(result.speed, aim.speed)
  claim if others.all(other => not is_just_ahead(race, other, rider)) {
    steers_for(result, race.bike(rider), aim.across)
  }

  bike = race.bike(rider)
  obstacle = others
    .filter(other => not race.has_finished(other) and is_in_the_way(race.bike(other), bike, aim))
    .min_by(other => race.bike(other).along)
  across = if obstacle is some(other) { way_round(race.bike(other), bike) } else { aim.across }
  Controls { steer: (across.clamp(-edge, edge) - bike.across) * 1.6, speed: aim.speed }
}

// Nobody is steered round unless they're this close, and haven't finished.
pub spec fn is_just_ahead(race: Race, other: Rider, rider: Rider) -> Bool {
  0.0 < lead_over(race, other, rider) < 3.5 and race.fate(other) is not :finished(_)
}

// Whether `controls` steer toward `across`, or as near to it as the road goes.
pub spec fn steers_for(controls: Controls, bike: Bike, across: F64) -> Bool {
  identical(controls.steer, (across.clamp(-3.1, 3.1) - bike.across) * 1.6)
}

const elbow_room = 0.8

fn is_in_the_way(other: Bike, bike: Bike, aim: Aim) -> Bool {
  leftmost = min(bike.across, aim.across) - elbow_room
  rightmost = max(bike.across, aim.across) + elbow_room
  looks_ahead = if other.speed < aim.speed - 0.2 { 3.5 } else { 1.8 }
  0.0 < other.along - bike.along < looks_ahead and leftmost < other.across < rightmost
}

// Passes on the nearer side, unless there's no road there.
fn way_round(other: Bike, bike: Bike) -> F64 {
  side = if bike.across >= other.across { 1.0 } else { -1.0 }
  has_room = (other.across + side * elbow_room).abs() <= edge
  other.across + (if has_room { side } else { -side }) * elbow_room
}

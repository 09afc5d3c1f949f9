// A winding road and the wind that blows over it, both made from one number.
import math { pi }
import random
import ./vector { Vector, mix }

pub type Seed = Int where 1 <= it <= 99_999, "Pick a road from 1 to 99999."

// In meters. The race starts at 0, and the road runs on past both ends of it.
pub const race_length = 1600.0
pub const half_width = 3.4
pub const first_meter = -300.0
pub const last_meter: F64 = race_length + 500.0

// The road is stored as a point every so many meters.
const spacing = 2.0

data Waypoint { position: Vector, heading: F64 }

pub type Road {
  pub readonly seed: Seed,
  // In meters a second, between gusts.
  pub readonly wind_speed: F64,
  // Where the wind blows to, in radians clockwise from north.
  pub readonly wind_heading: F64,
  waypoints: List<Waypoint>,
}

// The wind over the ground, in meters a second. `head` blows against the race, and `cross` blows
// toward the right of the road.
pub data Wind { head: F64, cross: F64 }

// The road tacks northward into a northerly wind, so each big bend moves the wind to the other
// side.
pub fn Road.new(seed: Seed) -> Road {
  var rng = random.new(seed)
  wind_speed = mix(5.5, 7.5, rng.float())
  wind_heading = pi + mix(-0.2, 0.2, rng.float())

  var position = Vector {}, waypoints = List<Waypoint>()
  for heading in winding_headings(edit rng) {
    waypoints.push(Waypoint { position, heading })
    position += Vector.toward(heading) * spacing
  }

  Road { seed, wind_speed, wind_heading, waypoints }
}

// The heading at each waypoint. None is as much as a right angle from north, so the road never
// crosses itself.
fn winding_headings(edit rng: random.Rng) -> List<F64> {
  var side = if rng.chance(0.5) { 1.0 } else { -1.0 }
  var heading = side * mix(0.4, 0.7, rng.float())
  var headings = List.filled(waypoints_in(20.0 - first_meter), heading)
  while headings.size <= waypoints_in(last_meter - first_meter) {
    if rng.chance(0.55) { side = -side }
    next = side * mix(0.6, 1.45, rng.float())
    bend = waypoints_in(30.0 + (next - heading).abs() * mix(45.0, 65.0, rng.float()))
    for i in 0..bend {
      headings.push(mix(heading, next, 0.5 - 0.5 * (pi * F64(i) / F64(bend)).cos()))
    }

    heading = next
    headings.grow_by(waypoints_in(mix(15.0, 80.0, rng.float())), heading)
  }

  headings
}

fn waypoints_in(meters: F64) -> Size { (meters / spacing).to_int_clamped(0, 10_000) }

// Beyond either end, the road carries straight on.
fn Road.waypoint_at(self, along: F64) -> Waypoint {
  steps = (along - first_meter) / spacing
  index = steps.to_int_clamped(0, @waypoints.size - 2)
  (before, after) = (@waypoints[index], @waypoints[index + 1])
  share = steps - F64(index)
  Waypoint {
    position: before.position + (after.position - before.position) * share,
    heading: mix(before.heading, after.heading, share.clamp(0.0, 1.0)),
  }
}

pub fn Road.heading_at(self, along: F64) -> F64 { @waypoint_at(along).heading }

// The point on the map that's `across` meters to the right of the center line.
pub fn Road.point_at(self, along: F64, across: F64) -> Vector {
  waypoint = @waypoint_at(along)
  waypoint.position + Vector.toward(waypoint.heading).to_right() * across
}

// The wind on the map. Its gusts reach everyone at once.
pub fn Road.breeze(self, seconds: F64) -> Vector {
  time = seconds + F64(@seed)
  gust = 1.0 + 0.12 * (time * 0.55).sin() + 0.07 * (time * 1.3).sin()
  Vector.toward(@wind_heading + 0.1 * (time * 0.31).sin()) * (@wind_speed * gust)
}

pub fn Road.wind_at(self, along: F64, seconds: F64) -> Wind {
  forward = Vector.toward(@heading_at(along))
  breeze = @breeze(seconds)
  Wind { head: -breeze.dot(forward), cross: breeze.dot(forward.to_right()) }
}

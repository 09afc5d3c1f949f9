// How a bicycle answers to its rider and to the air. There's one kind of bike, and one kind of
// legs. Units are meters, seconds, watts and joules.
import ./echelon { gutter }
import ./riders { ticks_per_second }
import ./road { Wind }
import ./shelter { FeltWind, Shelter, Spot }
import ./vector { mix }

pub const tick_seconds: F64 = 1.0 / F64(ticks_per_second)

// The furthest from the center line that a bike can ride.
pub const edge: F64 = meters(gutter)

// A real rider takes many seconds to change speed, which feels dead under the keys. This one is
// light.
const mass = 24.0
const rolling_resistance = 3.0
const drag_factor = 0.135
const best_drag_saving = 0.52

// Legs tire above this power, and recover below it.
pub const easy_watts = 280.0
const reserve_joules = 9000.0
const recovery_rate = 0.4
const sprint_watts = 1150.0

const slowest_speed = 4.0
const hardest_braking = 2.2
const steering_speed = 1.9

pub data Bike {
  along: F64,
  across: F64,
  speed: F64,
  sideways_speed: F64 = 0.0,
  // How much is left in the rider's legs, from 0 to 1.
  legs: F64 = 1.0,
  watts: F64 = 0.0,
}

// What a rider asks of the bike: to steer from -1 (left) to 1, and to go at some speed.
pub data Controls { steer: F64, speed: F64 }

pub data Air { felt: FeltWind, shelter: Shelter }

pub fn centimeters(meters: F64) -> Int {
  claim if meters.abs() <= 100_000.0 { is_in_centimeters(result, meters) }

  (meters * 100.0).round().to_int_clamped(-100_000_000, 100_000_000)
}

pub fn meters(length: Int) -> F64 {
  claim if length.abs() <= 10_000_000 { (result * 100.0 - F64(length)).abs() <= 0.001 }

  F64(length) / 100.0
}

// Whether `rounded` is `exact` meters to the nearest centimeter.
spec fn is_in_centimeters(rounded: Int, exact: F64) -> Bool {
  (F64(rounded) - exact * 100.0).abs() <= 0.501
}

pub fn Bike.spot(self) -> Spot {
  claim if @along.abs() <= 100_000.0 { is_in_centimeters(result.along, @along) }
  claim if @across.abs() <= 100_000.0 { is_in_centimeters(result.across, @across) }

  Spot { along: centimeters(@along), across: centimeters(@across) }
}

// The wind that a rider feels is the real one, plus the one that they make by moving.
pub fn Bike.feels(self, wind: Wind) -> FeltWind {
  claim if @speed.abs() <= 1000.0 and wind.head.abs() <= 1000.0 {
    is_in_centimeters(result.head, @speed + wind.head)
  }

  claim if wind.cross.abs() <= 1000.0 { is_in_centimeters(result.cross, wind.cross) }

  FeltWind { head: centimeters(@speed + wind.head), cross: centimeters(wind.cross) }
}

// The air's drag on a rider who has no shelter, in newtons.
fn open_drag(head: F64, cross: F64) -> F64 { drag_factor * head * head.hypot(cross) }

fn resistance(head: F64, cross: F64, shelter: Shelter) -> F64 {
  spec in_the_open = open_drag(head, cross)

  // Each percent of shelter takes 0.52% off the air's drag, and nothing off the tires'.
  claim if 0.0 <= in_the_open <= 1000.0 {
    (result - 3.0 - in_the_open * (1.0 - 0.0052 * F64(shelter))).abs() <= 1e-9
  }

  exposure = 1.0 - best_drag_saving * F64(shelter) / 100.0
  rolling_resistance + open_drag(head, cross) * exposure
}

// The speed that `watts` will hold in the open.
pub fn cruising_speed(watts: F64, wind: Wind) -> F64 {
  var too_slow = 0.0, too_fast = 30.0
  for _ in 0..16 {
    speed = (too_slow + too_fast) / 2.0
    needed = resistance(speed + wind.head, wind.cross, 0) * speed
    if needed < watts { too_slow = speed } else { too_fast = speed }
  }

  too_slow
}

// Empty legs can only ride easy. They pick up quickly at first, so that a tired rider can still
// take a turn.
pub fn Bike.most_watts(self) -> F64 { mix(easy_watts, sprint_watts, @legs.pow(0.7)) }

// The bike one tick later.
pub fn Bike.ridden(self, controls: Controls, air: Air) -> Bike {
  spec needed = resistance(meters(air.felt.head), meters(air.felt.cross), air.shelter)

  // A rider who holds their speed, and has the legs for it, pays for just the air that they're in.
  claim if controls.speed == @speed
      and 4.0 <= @speed <= 100.0
      and 0.0 < needed < @most_watts() / @speed {
    result.watts == needed * @speed
  }

  // However hard it's braked, it keeps rolling. The `not` lets off a NaN, which only tests rule
  // out.
  claim if @along.abs() <= 100_000.0 { not (result.along < @along + 0.079) }

  cross = meters(air.felt.cross)
  drag = resistance(meters(air.felt.head), cross, air.shelter)
  wanted = ((controls.speed - @speed) * 3.0).clamp(-hardest_braking, 3.0)
  force = min(drag + mass * wanted, @most_watts() / @speed)
  speed = max(@speed + (force - drag) / mass * tick_seconds, slowest_speed)
  watts = max(force, 0.0) * @speed
  prove not (speed * tick_seconds < 0.0799)

  blown = cross * 0.02 * (1.0 - F64(air.shelter) / 100.0)
  steered = controls.steer.clamp(-1.0, 1.0) * steering_speed
  sideways_speed = mix(@sideways_speed, steered + blown, 9.0 * tick_seconds)

  Bike {
    along: @along + speed * tick_seconds,
    across: (@across + sideways_speed * tick_seconds).clamp(-edge, edge),
    speed,
    sideways_speed,
    legs: legs_after(@legs, watts),
    watts,
  }
}

fn legs_after(legs: F64, watts: F64) -> F64 {
  strain = watts - easy_watts
  rate = if strain > 0.0 { 1.0 } else { recovery_rate }
  (legs - strain * rate * tick_seconds / reserve_joules).clamp(0.0, 1.0)
}

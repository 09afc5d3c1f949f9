// Where the wind is broken. Each rider leaves a wake that trails off down the wind as it's felt
// from the saddle, so a crosswind swings it out to one side. Nothing here knows who a rider is.
//
// Lengths are whole centimeters, so that the rules can be proved exactly.

// A place on the road. `across` is measured from the center line, and is positive to the right.
pub data Spot { along: Int, across: Int }

// The wind that a moving rider feels, in centimeters a second. `head` blows into the face, and
// `cross` blows toward the rider's right.
pub data FeltWind { head: Int, cross: Int }

// How much of the best possible shelter a rider has.
pub type Shelter = Int where 0 <= it <= 100

// A rider who has this much is well enough placed to stay there.
pub const good_shelter = 60

// The distance from one rider to the next in a tight line.
pub const wheel_spacing = 210

// At these distances behind its rider, a wake begins, reaches its full strength, starts to fade and
// is gone.
const wake_start = 60
const wake_peak_start = 150
const wake_peak_end = 230
pub const wake_length = 700

// It's at its strongest this close to its middle, and is gone this far from it.
const wake_core = 15
const wake_reach = 85

// How far to the right the middle of a wake has blown, at this distance behind its rider.
pub fn wake_drift(behind: Int, wind: FeltWind) -> Int {
  claim if behind >= 0 and wind.cross >= 0 { result >= 0 }
  claim if behind >= 0 and wind.cross <= 0 { result <= 0 }

  // The wake points straight down the felt wind, to within a centimeter.
  claim if wind.head > 0 { (result * wind.head - behind * wind.cross).abs() < wind.head }

  if wind.head <= 0 { return 0 }
  behind * wind.cross / wind.head
}

// The best place to follow the rider at `wheel`.
pub fn sweet_spot(wheel: Spot, wind: FeltWind) -> Spot {
  claim if wind.head > 0 { shelter_from(wheel, result, wind) == 100 }

  // It's 2.1 m back, and straight down the felt wind from the wheel.
  claim result.along == wheel.along - 210
  claim if wind.head > 0 {
    ((result.across - wheel.across) * wind.head - 210 * wind.cross).abs() < wind.head
  }

  Spot {
    along: wheel.along - wheel_spacing,
    across: wheel.across + wake_drift(wheel_spacing, wind),
  }
}

// 100 up to `full`, and then falling evenly to 0 at `gone`.
fn fade(distance: Int, full: Int, gone: Int) -> Shelter {
  require full < gone

  if distance <= full { return 100 }
  if distance >= gone { return 0 }
  100 * (gone - distance) / (gone - full)
}

// The shelter that a rider at `other` gives to one at `spot`, who feels `wind`.
pub fn shelter_from(other: Spot, spot: Spot, wind: FeltWind) -> Shelter {
  spec gap = other.along - spot.along

  // How far the spot is from the line of the wind through `other`, times `wind.head`.
  spec off_line = ((spot.across - other.across) * wind.head - gap * wind.cross).abs()

  claim if other.along <= spot.along or other.along - spot.along >= 700 { result == 0 }

  // The shelter lies along that line, and nowhere else.
  claim if off_line >= 86 * wind.head { result == 0 }
  claim if wind.head > 0 and 150 <= gap <= 230 and off_line <= 14 * wind.head { result == 100 }
  claim if wind.head > 0 and 70 <= gap <= 600 and off_line <= 60 * wind.head { result > 0 }

  behind = other.along - spot.along
  if behind < wake_start or wind.head <= 0 { return 0 }
  miss = (spot.across - other.across - wake_drift(behind, wind)).abs()
  strength_at(behind) * fade(miss, wake_core, wake_reach) / 100
}

fn strength_at(behind: Int) -> Shelter {
  min(100 - fade(behind, wake_start, wake_peak_start), fade(behind, wake_peak_end, wake_length))
}

// A rider has the shelter of the best wake that they're in. `riders` may include the rider's own
// spot, which gives none.
pub fn shelter_at(spot: Spot, wind: FeltWind, riders: [Spot]) -> Shelter {
  claim every other in riders { result >= shelter_from(other, spot, wind) }
  claim result == 0 or any other in riders { result == shelter_from(other, spot, wind) }
  claim if riders.all(other => other.along <= spot.along) { result == 0 }

  var best: Shelter = 0
  for other in riders { best = max(best, shelter_from(other, spot, wind)) }
  best
}

// In a wind from the left, a place to the right of a wheel is at least as sheltered as its mirror
// image on the left.
pub proof fn lee_side_is_better(wheel: Spot, right: Spot, left: Spot, wind: FeltWind) {
  require are_mirrored(wheel, right, left), right.across >= left.across, wind.cross >= 0

  claim shelter_from(wheel, right, wind) >= shelter_from(wheel, left, wind)
}

// Sitting straight behind a wheel is no use in a crosswind that's half as strong as the headwind.
pub proof fn crosswind_uncovers_the_wheel(wheel: Spot, spot: Spot, wind: FeltWind) {
  require spot.across == wheel.across, wheel.along - spot.along >= 210
  require 2 * wind.cross.abs() >= wind.head

  claim shelter_from(wheel, spot, wind) == 0
}

// A wind from the right does just what one from the left does, on the other side.
pub proof fn sides_are_alike(wheel: Spot, a: Spot, b: Spot, wind: FeltWind, opposite: FeltWind) {
  require are_mirrored(wheel, a, b), opposite.head == wind.head, opposite.cross == -wind.cross

  claim shelter_from(wheel, a, wind) == shelter_from(wheel, b, opposite)
}

spec fn are_mirrored(wheel: Spot, a: Spot, b: Spot) -> Bool {
  a.along == b.along and a.across - wheel.across == wheel.across - b.across
}

// Where the leader rides decides how many can shelter behind. In a crosswind each follower sits
// further to the lee side, until there's no road left. Lengths are in centimeters.
import ./shelter { FeltWind, wake_drift, wheel_spacing }

// The furthest from the center line that a bike can ride.
pub const gutter = 310

pub type Followers = Int where 0 <= it <= 4

// How far to the right of a wheel the next rider sits.
pub fn stagger(wind: FeltWind) -> Int { wake_drift(wheel_spacing, wind) }

// 1 if the wind blows toward the right of the road, and -1 if toward the left.
pub fn lee_side(wind: FeltWind) -> Int {
  if wind.cross >= 0 { 1 } else { -1 }
}

// A helpful leader rides far enough into the wind to leave room for all four followers.
pub fn helpful_line(wind: FeltWind) -> Int {
  claim result.abs() <= gutter
  claim if 4 * stagger(wind).abs() <= 2 * gutter { (result + 4 * stagger(wind)).abs() <= gutter }

  (-2 * stagger(wind)).clamp(-gutter, gutter)
}

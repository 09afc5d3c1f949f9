// Where the leader rides decides how many can shelter behind. In a crosswind each follower sits
// further to the lee side, until there's no road left. Lengths are in centimeters.
import ./shelter { FeltWind, Spot, sweet_spot, wake_drift, wheel_spacing }

// The furthest from the center line that a bike can ride.
pub const gutter = 310

pub type Followers = Int where 0 <= it <= 4

// How far to the right of a wheel the next rider sits.
pub fn stagger(wind: FeltWind) -> Int {
  claim result == sweet_spot(Spot { along: 0, across: 0 }, wind).across

  wake_drift(wheel_spacing, wind)
}

// 1 if the wind blows toward the right of the road, and -1 if toward the left.
pub fn lee_side(wind: FeltWind) -> Int {
  claim result.abs() == 1 and result * wind.cross >= 0

  if wind.cross >= 0 { 1 } else { -1 }
}

// A helpful leader rides far enough into the wind to leave room for all four followers.
pub fn helpful_line(wind: FeltWind) -> Int {
  claim result.abs() <= gutter
  claim if 4 * stagger(wind).abs() <= 2 * gutter { (result + 4 * stagger(wind)).abs() <= gutter }

  (-2 * stagger(wind)).clamp(-gutter, gutter)
}

// A leader who has had enough leaves room for just `welcome` followers. The last of them rides in
// the gutter, so the shelter behind that rider falls beyond the edge of the road.
pub fn squeezing_line(wind: FeltWind, welcome: Followers) -> Int {
  claim result.abs() <= gutter
  claim if welcome * stagger(wind).abs() <= 2 * gutter {
    result + welcome * stagger(wind) == lee_side(wind) * gutter
  }

  claim stagger(wind) == 0 or (result + (welcome + 1) * stagger(wind)).abs() > gutter

  (lee_side(wind) * gutter - welcome * stagger(wind)).clamp(-gutter, gutter)
}

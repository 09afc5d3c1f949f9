import ../rules/fixtures { race_with }
import ../rules/ledger { Ledger }
import ../rules/player { Input, Pedaling }
import ../rules/players { Player }
import ../rules/ride { Ride }
import ../rules/road { Seed }
import ./cast { breakaway_cyclist }
import ./cyclist { cyclist_area }

// On a screen that's any shorter, the results take up nearly all of it.
type Height = Int where 521 <= it <= 1600
type Width = Int where 320 <= it <= 2560

// In meters and in decimeters.
type Along = Int where 0 <= it <= 1601
type Across = Int where -31 <= it <= 31

// The right and bottom edges of what finish.css leaves uncovered, when its panel is at its largest.
pub fn beside_results(width: Int, height: Int) -> (F64, F64) {
  if width >= 900 {
    (0.97 * F64(width) - 528.0, F64(height))
  } else {
    (F64(width), 0.2 * F64(height))
  }
}

fn expect_player_clear(width: Int, height: Int, along: F64, across: F64) {
  race = race_with([(along, across); 5], Ledger())
  var director = Director()
  director.follow(race, :photo_finish, F64(width), 60.0)
  camera = director.camera(race, along, F64(width), F64(height))
  (right, bottom) = beside_results(width, height)
  for (ahead, aside) in [(-0.8, 0.0), (0.9, 0.0), (0.3, -0.35), (0.3, 0.35)] {
    for up in [0.0, 1.5] {
      pixel = camera.project(race.road.point_at(along + ahead, across + aside), up: up)
      expect 0.0 < pixel.x < right and 0.0 < pixel.y < bottom
    }
  }
}

test "wherever the player's race ends, they're in the picture and clear of the results" (
  width: Width,
  height: Height,
  along: Along,
  across: Across,
) {
  expect_player_clear(width, height, F64(along), F64(across) / 10.0)
}

test "that holds in either gutter, on the screens with the least room" {
  (width, height) =
    each((320, 521), (390, 800), (899, 521), (900, 521), (900, 1600), (1024, 768), (1200, 750))
  expect_player_clear(width, height, 1600.0, each(-3.1, 3.1))
}

// Follows a race as the page does, from the menu's picture on, with a frame for every other tick.
fn expect_whole_rider(seed: Seed, width: F64, height: F64, keys: fn(Ride) -> Input) {
  var ride = Ride(seed), director = Director()
  director.follow(ride.race, :portrait, width, 60.0)
  while ride.race.is_racing(:you) {
    for _ in 0..2 { ride.tick(keys(ride)) }
    director.follow(ride.race, :chase, width, 0.04)
    camera = director.on_player(ride.race, 0.01, width, height)
    area = cyclist_area(camera, breakaway_cyclist(ride.race, :you, 0.01))
    expect 0.0 < area.left and area.right < width and 0.0 < area.top and area.bottom < height
  }
}

test "a phone shows all of a player who holds Right, or Left, all through road 46" {
  steer = each(1.0, -1.0)
  expect_whole_rider(46, 390.0, 800.0, _ => Input { steer })
}

test "it shows all of a shirker who's at the back and in the gutter on road 42" {
  var player = Player(:shirker)
  expect_whole_rider(42, 390.0, 800.0, ride => player.input(ride))
}

test "no screen's edge cuts the player, in either gutter and at any effort" (
  seed: Seed,
  width: Width,
  height: Height,
  is_left: Bool,
  pedaling: Pedaling,
) {
  set_time_limit(2m)
  steer = if is_left { -1.0 } else { 1.0 }
  expect_whole_rider(seed, F64(width), F64(height), _ => Input { steer, pedaling })
}

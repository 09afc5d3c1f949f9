import ../rules/ledger { Ledger }
import ../rules/race { race_with }

// On a screen that's any shorter, the results take up nearly all of it.
type Height = Int where 521 <= it <= 1600
type Width = Int where 320 <= it <= 2560

// In meters and in decimeters.
type Along = Int where 0 <= it <= 1601
type Across = Int where -31 <= it <= 31

// The right and bottom edges of what finish.css leaves uncovered, when its panel is at its largest.
pub fn beside_results(width: Int, height: Int) -> (F64, F64) {
  if width >= 900 {
    (0.97 * F64(width) - 528.0, F64(height))
  } else {
    (F64(width), 0.2 * F64(height))
  }
}

fn expect_player_clear(width: Int, height: Int, along: F64, across: F64) {
  race = race_with([(along, across); 5], Ledger())
  var director = Director()
  director.follow(race, :photo_finish, F64(width), 60.0)
  camera = director.camera(race, along, F64(width), F64(height))
  (right, bottom) = beside_results(width, height)
  for (ahead, aside) in [(-0.8, 0.0), (0.9, 0.0), (0.3, -0.35), (0.3, 0.35)] {
    for up in [0.0, 1.5] {
      pixel = camera.project(race.road.point_at(along + ahead, across + aside), up: up)
      expect 0.0 < pixel.x < right and 0.0 < pixel.y < bottom
    }
  }
}

test "wherever the player's race ends, they're in the picture and clear of the results" (
  width: Width,
  height: Height,
  along: Along,
  across: Across,
) {
  expect_player_clear(width, height, F64(along), F64(across) / 10.0)
}

test "that holds in either gutter, on the screens with the least room" {
  (width, height) =
    each((320, 521), (390, 800), (899, 521), (900, 521), (900, 1600), (1024, 768), (1200, 750))
  expect_player_clear(width, height, 1600.0, each(-3.1, 3.1))
}

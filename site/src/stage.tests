import test_tabs { BrowserTab, TestColor, css, wait }
import ./rules/line { place_behind }
import ./rules/player { Input }
import ./rules/race { Race }
import ./rules/ride { Ride }
import ./rules/riders { Rider, companions }
import ./rules/vector { Vector }
import ./scene/camera { Camera }
import ./steps { ride_as_coached, start_race, untouched_race }

with test_tabs

// The race paused after so many seconds, once the camera has come to rest.
fn paused_at(seconds: Int) -> (BrowserTab, Race, Camera) {
  tab = start_race()
  wait(1s * seconds)
  tab.press("p")
  wait(4s)

  race = untouched_race(seconds)
  (tab, race, camera_at_rest(race, :chase, 1200, 800))
}

fn camera_at_rest(race: Race, shot: Shot, width: Int, height: Int) -> Camera {
  var director = Director()
  director.follow(race, shot, width >= 900, 60.0)
  director.camera(race, race.bike(:you).along + director.offset, F64(width), F64(height))
}

fn color_over(tab: BrowserTab, camera: Camera, point: Vector, up: F64) -> TestColor {
  pixel = camera.project(point, up: up)
  tab.color_at(css("#stage"), pixel.x, pixel.y)
}

test "each rider is drawn where they are, in their own jersey" {
  (tab, race, camera) = paused_at(each(0, 3))
  for rider in Rider.all {
    bike = race.bike(rider)
    seen = color_over(tab, camera, race.road.point_at(bike.along + 0.05, bike.across), 1.18)
    expect "#{seen.r.hex(2)}{seen.g.hex(2)}{seen.b.hex(2)}" == "{rider.color}"
  }
}

test "the shelter is painted on the lee side of the last wheel, and not on the windward side" {
  (tab, race, camera) = paused_at(0)
  last = race.bike(:bram)
  expect race.wind(:you).cross < -3.0
  lee = color_over(tab, camera, race.road.point_at(last.along - 2.1, last.across - 0.55), 0.0)
  windward = color_over(tab, camera, race.road.point_at(last.along - 2.1, last.across + 0.55), 0.0)
  expect lee.b > 160 and windward.b < 120
}

test "the painted shelter swings over when a bend puts the wind on the other side" {
  (tab, race, camera) = paused_at(24)
  last = race.bike(companions.min_by(rider => race.bike(rider).along) else panic("there are four"))
  expect race.wind(:you).cross > 3.0
  lee = color_over(tab, camera, race.road.point_at(last.along - 2.1, last.across + 0.65), 0.0)
  windward = color_over(tab, camera, race.road.point_at(last.along - 2.1, last.across - 0.65), 0.0)
  expect lee.b > 160 and windward.b < 120
}

test "the ring is around the player, who starts on the sweet spot" {
  (tab, race, camera) = paused_at(0)
  bike = race.bike(:you)
  rim = color_over(tab, camera, race.road.point_at(bike.along, bike.across + 0.42), 0.0)
  outside = color_over(tab, camera, race.road.point_at(bike.along, bike.across + 0.6), 0.0)
  expect rim.r > 170 and outside.r < 130
}

fn is_ring_behind(tab: BrowserTab, race: Race, wheel: Rider) -> Bool {
  (along, across) = place_behind(race, wheel, :you)
  camera = camera_at_rest(race, :chase, 1200, 800)
  [-0.42, 0.42].all(side => {
    rim = color_over(tab, camera, race.road.point_at(along, across + side), 0.0)
    min(rim.r, rim.b) > 170
  })
}

// The player has pulled up beside Chiara, and so is in the wake of Anouk, who's ahead of her.
test "the ring is behind the rider who shelters the player, though another is nearer" {
  tab = start_race(road: 17)
  tab.key_down("up")
  wait(2s)
  tab.press("p")
  wait(4s)

  var ride = Ride(17)
  for _ in 0..100 { ride.tick(Input { pedaling: :pushing }) }
  expect is_ring_behind(tab, ride.race, :anouk) and not is_ring_behind(tab, ride.race, :chiara)
}

fn is_yellow(color: TestColor) -> Bool { (color.r, color.g, color.b) == (255, 210, 31) }

// Lets a frame pass, and keeps `director` in step with the page's own.
fn next_frame_at_finish(edit director: Director, race: Race, width: Int, height: Int) -> Camera {
  wait(250ms)
  director.follow(race, :photo_finish, width >= 900, 0.25)

  // A rider's last tick ends up to 30 cm past the line.
  director.camera(race, 1600.15, F64(width), F64(height))
}

// Where there's yellow paint across the picture, level with the middle of the banner.
fn lettering_seen(tab: BrowserTab, race: Race, camera: Camera) -> List<F64> {
  y = camera.project(race.road.point_at(1600.0, 0.0), up: 4.25).y
  if y < 0.0 { return [] }
  List
    .filled_by((camera.width / 4.0).to_int_clamped(), i => F64(i) * 4.0)
    .filter(x => is_yellow(tab.color_at(css("#stage"), x, y)))
}

fn expect_word_on_banner(tab: BrowserTab, race: Race, camera: Camera) {
  posts = [-4.0, 4.0].map(across => camera.project(race.road.point_at(1600.0, across)).x).sorted()
  for x in lettering_seen(tab, race, camera) { expect posts[0] <= x <= posts[1] }
}

test "FINISH stays on its banner as the camera swings round, at the end of road 42" {
  set_time_limit(5m)
  tab = start_race(width: 200, height: 150, road: 42)
  ride_as_coached(tab)
  race = Race(42)
  tab.resize(1200, 750)
  wait(5s)
  var director = Director()
  director.follow(race, :photo_finish, true, 60.0)

  tab.resize(390, 800)
  expect_word_on_banner(tab, race, next_frame_at_finish(edit director, race, 390, 800))
}

import test_tabs { BrowserTab, TestColor, css, wait }
import ./fitting { areas, expect_uncovered }
import ./rules/line { place_behind }
import ./rules/player { Input }
import ./rules/race { Race }
import ./rules/ride { Ride }
import ./rules/riders { Rider, companions }
import ./rules/riding { ridden_for, ridden_to_400_m }
import ./rules/road { Seed }
import ./rules/vector { Vector, mix }
import ./scene/camera { Camera }
import ./scene/cast { breakaway_cyclist }
import ./scene/cyclist { cyclist_area }
import ./scene/director { beside_results }
import ./steps {
  WindowSize, camera_at_rest, desktop, is_yellow_at, resize, ride_as_coached, start_race, tiny,
  untouched_race, wait_for_results,
}

with test_tabs

// The race paused after so many seconds, once the camera has come to rest.
fn paused_at(seconds: Int, road: Seed = 7, width: Int = 1200) -> (BrowserTab, Race, Camera) {
  tab = start_race(road: road, size: (width, 800))
  wait(1s * seconds)
  tab.press("p")
  wait(4s)

  race = untouched_race(seconds, road: road)
  (tab, race, camera_at_rest(race, :chase, (width, 800)))
}

fn color_over(tab: BrowserTab, camera: Camera, point: Vector, up: F64) -> TestColor {
  pixel = camera.project(point, up: up)
  tab.color_at(css("#race"), pixel.x, pixel.y)
}

test "each rider is drawn where they are, in their own jersey" {
  (tab, race, camera) = paused_at(each(0, 3))
  for rider in Rider.all {
    bike = race.bike(rider)
    seen = color_over(tab, camera, race.road.point_at(bike.along + 0.05, bike.across), 1.18)
    expect "#{seen.r.hex(2)}{seen.g.hex(2)}{seen.b.hex(2)}" == "{rider.color}"
  }
}

test "the shelter is painted on the lee side of the last wheel, and not on the windward side" {
  (tab, race, camera) = paused_at(0)
  last = race.bike(:bram)
  expect race.wind(:you).cross < -3.0
  lee = color_over(tab, camera, race.road.point_at(last.along - 2.1, last.across - 0.55), 0.0)
  windward = color_over(tab, camera, race.road.point_at(last.along - 2.1, last.across + 0.55), 0.0)
  expect lee.b > 160 and windward.b < 120
}

test "the painted shelter swings over when a bend puts the wind on the other side" {
  (tab, race, camera) = paused_at(24)
  last = race.bike(companions.min_by(rider => race.bike(rider).along) else panic("there are four"))
  expect race.wind(:you).cross > 3.0
  lee = color_over(tab, camera, race.road.point_at(last.along - 2.1, last.across + 0.65), 0.0)
  windward = color_over(tab, camera, race.road.point_at(last.along - 2.1, last.across - 0.65), 0.0)
  expect lee.b > 160 and windward.b < 120
}

test "the ring is around the player, who starts on the sweet spot" {
  (tab, race, camera) = paused_at(0)
  bike = race.bike(:you)
  rim = color_over(tab, camera, race.road.point_at(bike.along, bike.across + 0.42), 0.0)
  outside = color_over(tab, camera, race.road.point_at(bike.along, bike.across + 0.6), 0.0)
  expect rim.r > 170 and outside.r < 130
}

fn is_ring_behind(tab: BrowserTab, race: Race, wheel: Rider) -> Bool {
  (along, across) = place_behind(race, wheel, :you)
  camera = camera_at_rest(race, :chase, desktop)
  [-0.42, 0.42].all(side => {
    rim = color_over(tab, camera, race.road.point_at(along, across + side), 0.0)
    min(rim.r, rim.b) > 170
  })
}

// The player has pulled up beside Chiara, and so is in the wake of Anouk, who's ahead of her.
test "the ring is behind the rider who shelters the player, though another is nearer" {
  tab = start_race(road: 17)
  tab.key_down("up")
  wait(2s)
  tab.press("p")
  wait(4s)

  ride = ridden_for(Ride(17), 2s, input: Input { pedaling: :pushing })
  expect is_ring_behind(tab, ride.race, :anouk) and not is_ring_behind(tab, ride.race, :chiara)
}

test "the ring is red where it's off the road, and the coach says so" {
  set_time_limit(2m)
  tab = start_race(road: 30, size: tiny)
  wait(88_500ms)
  expect tab.texts(css(".to-go")) == ["585 m to go"]
  expect tab.texts(css(".coach")) == ["The shelter is off the edge of the road."]
  tab.press("p")
  resize(tab, desktop)
  wait(4s)

  ride = ridden_for(Ride(30), 88_500ms)
  wheel = ride.wheel_for_player() else panic("there's a wheel to follow")
  (along, across) = place_behind(ride.race, wheel, :you)
  camera = camera_at_rest(ride.race, :chase, desktop)
  rim = color_over(tab, camera, ride.race.road.point_at(along, across + across.sign() * 0.42), 0.0)
  expect rim.r > 200 and max(rim.g, rim.b) < 130
}

test "a phone's picture slides over for a player who's at the back and in the gutter" {
  (key, steer) = each(("right", 1.0), ("left", -1.0))
  tab = start_race(road: 46, size: (390, 800))
  tab.key_down(key)
  wait(8s)
  tab.press("p")
  wait(4s)

  ride = ridden_for(Ride(46), 8s, input: Input { steer })
  (camera, bike) = (camera_at_rest(ride.race, :chase, (390, 800)), ride.race.bike(:you))
  back = camera.project(ride.race.road.point_at(bike.along + 0.05, bike.across), up: 1.18)
  expect (camera.center - 195.0).abs() > 20.0 and is_yellow_at(tab, back.x + steer * 8.0, back.y)
}

// Lets a frame pass, and keeps `director` in step with the page's own.
fn next_frame_at_finish(edit director: Director, race: Race, width: Int, height: Int) -> Camera {
  wait(250ms)
  director.follow(race, :photo_finish, F64(width), 0.25)

  // A rider's last tick ends up to 30 cm past the line.
  director.camera(race, 1600.15, F64(width), F64(height))
}

// Looks for the letters' paint all along the middle of the banner and beyond its ends, and just
// over and under it. Returns how many spots of it were on the banner.
fn expect_word_on_banner(tab: BrowserTab, race: Race, camera: Camera) -> Int {
  ends = [-4.0, 4.0].map(across => camera.project(race.road.point_at(1600.0, across), up: 4.25))
  middle = camera.project(race.road.point_at(1600.0, 0.0), up: 4.25)
  var spots = 0
  for column in -60..=60 {
    x = middle.x + F64(column) * 0.11 * middle.scale
    if not (0.0 <= x < camera.width) { continue }
    share = (x - ends[0].x) / (ends[1].x - ends[0].x)
    if 0.0 <= share <= 1.0 {
      (y, half) =
        (mix(ends[0].y, ends[1].y, share), 0.55 * mix(ends[0].scale, ends[1].scale, share))
      expect not is_yellow_at(tab, x, y - half - 2.0) and not is_yellow_at(tab, x, y + half + 2.0)
      if is_yellow_at(tab, x, y) { spots += 1 }
    } else {
      expect not is_yellow_at(tab, x, middle.y)
    }
  }

  spots
}

// Finds the player's jersey somewhere across the line, and checks where their wheels are.
fn expect_player_in_view(tab: BrowserTab, race: Race, camera: Camera) {
  found = List.filled_by(63, i => F64(i - 31) / 10.0).first_where(across => {
    backs = [1600.0, 1600.2, 1600.4].map(along => race.road.point_at(along, across))
    backs.map(back => camera.project(back, up: 1.18)).any(it => is_yellow_at(tab, it.x, it.y))
  })

  across = found else panic("the player can't be seen")
  panel = tab.bounding_box(css(".finish"))
  (right, bottom) = beside_results(camera.width.to_int_clamped(), camera.height.to_int_clamped())
  expect panel.x > right - 1.0 or panel.y > bottom - 1.0
  for along in [1599.3, 1601.1] {
    wheel = camera.project(race.road.point_at(along, across))
    expect wheel.y < panel.y or wheel.x < panel.x
  }
}

// A wide screen sees the arch from the front and a narrow one from behind, so going from one to the
// other takes the camera past every angle in between.
test "the finish of road 42 is a good picture, on each screen and on the way to it" {
  set_time_limit(10m)
  tab = start_race(road: 42, size: tiny)
  ride_as_coached(tab)
  wait(5s)
  race = Race(42)
  var director = Director()
  director.follow(race, :photo_finish, F64(tiny.0), 60.0)
  for (width, height) in [(1200, 750), (390, 800), (800, 380)] {
    // On the shortest, the letters are too thin to fill a pixel unless the screen is a sharp one.
    tab.resize(width, height, pixel_ratio: if height < 400 { 2.0 } else { 1.0 })
    var spots = 0
    for _ in 0..6 {
      spots += expect_word_on_banner(
        tab,
        race,
        next_frame_at_finish(edit director, race, width, height),
      )
    }

    expect spots > 0
  }

  for (width, height) in [(1200, 750), (390, 800)] {
    tab.resize(width, height)
    wait(3s)
    director.follow(race, :photo_finish, F64(width), 3.0)
    expect_player_in_view(tab, race, next_frame_at_finish(edit director, race, width, height))
  }
}

const chiaras_green = TestColor { r: 63, g: 214, b: 176, a: 255 }

// Chiara says it from 18.5 to 21.5 seconds, while she drifts back behind the player.
test "the first \"Your turn!\" on road 42 shows, and covers none of the player" {
  set_time_limit(5m)
  (seconds, width) = each((20, 390), (21, 390), (20, 1200))
  (tab, race, camera) = paused_at(seconds, road: 42, width: width)
  bike = race.bike(:you)
  for (ahead, up) in [(0.5, 1.4), (0.05, 1.18), (-0.2, 1.0), (-0.45, 0.65), (-0.76, 0.34)] {
    expect color_over(tab, camera, race.road.point_at(bike.along + ahead, bike.across), up)
      != chiaras_green
  }

  // The bubble is somewhere along this line over her head, and is over 100 pixels wide.
  speaker = race.bike(:chiara)
  head = camera.project(race.road.point_at(speaker.along, speaker.across), up: 1.8)
  xs = List.filled_by(31, i => head.x + F64(i - 15) * 10.0).filter(x => x >= 0.0)
  expect xs.count(x => tab.color_at(css("#race"), x, head.y - 34.0) == chiaras_green) >= 8
}

// The rider's back is where the racing camera has it, and no figure or edge cuts into the rider.
fn expect_rider_from_behind(tab: BrowserTab, race: Race, size: WindowSize) {
  (camera, bike) = (camera_at_rest(race, :chase, size), race.bike(:you))
  back = camera.project(race.road.point_at(bike.along + 0.05, bike.across), up: 1.18)
  expect is_yellow_at(tab, back.x, back.y)

  rider = cyclist_area(camera, breakaway_cyclist(race, :you, 0.0))
  expect 0.0 < rider.left and rider.right < camera.width and rider.bottom < camera.height
  expect_uncovered([rider], areas(tab, ".plate, .rear, .countdown"))
}

test "on going back, every frame of the countdown shows the player's whole rider from behind" {
  set_time_limit(10m)
  ride = ridden_to_400_m(Ride(42))
  tab = start_race(road: 42, size: tiny)
  for size in [(1200, 750), (390, 800), (800, 380)] {
    resize(tab, tiny)
    wait_for_results(tab)
    resize(tab, size)
    wait(2s)
    tab.click("Ride the finish again")
    for _ in 0..11 {
      wait(250ms)
      expect_rider_from_behind(tab, ride.race, size)
    }
  }
}

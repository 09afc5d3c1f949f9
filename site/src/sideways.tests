// What covers what, while racing on a touch screen that's held sideways.
import math { tau }
import random
import test_tabs { BrowserTab, css, wait }
import ./fitting {
  areas, expect_apart_and_inside, expect_hud_fits, expect_inside, expect_uncovered, hud_areas,
  window_area,
}
import ./rules/coach { Advice }
import ./rules/fixtures { after_stage, front_to_back }
import ./rules/line { place_behind }
import ./rules/player { Input, Pedaling }
import ./rules/players { Player, Style }
import ./rules/race { Race }
import ./rules/ride { Ride }
import ./rules/riders { Rider }
import ./rules/riding { ridden_for }
import ./rules/road { Seed }
import ./rules/tour { Tour }
import ./rules/vector { Vector }
import ./scene/camera { Area, Camera, Pixel }
import ./scene/cast { breakaway_cyclist, position_now }
import ./scene/cyclist { cyclist_area }
import ./scene/director { Director, Shot }
import ./steps {
  WindowSize, camera_at_rest, is_yellow_at, open_page, open_panel, resize, start_race, tiny,
}

with test_tabs

const sideways_phones: List<WindowSize> = [
  (568, 320), (568, 280), (639, 360), (740, 280), (800, 300),
]

fn chase(tab: BrowserTab) -> Shot { :chase_in(tab.bounding_box(css(".clearing")).width) }

fn marker_tip(camera: Camera, race: Race) -> Pixel {
  camera.project(position_now(race, :you, 0.0), up: 1.8)
}

// The player's rider and its marker, and the wheel ahead and the ring if they have any shelter.
fn sights(camera: Camera, ride: Ride) -> List<Area> {
  race = ride.race
  tip = marker_tip(camera, race)
  player: List<Area> = [
    cyclist_area(camera, breakaway_cyclist(race, :you, 0.0)),
    Area { left: tip.x - 11.0, top: tip.y - 12.0, right: tip.x + 11.0, bottom: tip.y + 3.0 },
  ]
  wheel = ride.wheel_for_player() else return player
  if race.air(:you).shelter == 0 { return player }

  (along, across) = place_behind(race, wheel, :you)
  ring = List.filled_by(12, i => {
    out = Vector.toward(F64(i) * tau / 12.0)
    rim = camera.project(race.road.point_at(along + out.y * 0.75, across + out.x * 0.42))
    Area { left: rim.x - 1.0, top: rim.y - 1.0, right: rim.x + 1.0, bottom: rim.y + 1.0 }
  })

  player + ring + [cyclist_area(camera, breakaway_cyclist(race, wheel, 0.0))]
}

fn expect_in_view(seen: [Area], covers: [Area], size: WindowSize) {
  expect_inside(seen, window_area(size))
  expect_uncovered(seen, covers)
}

// The marker's paint shows that the page's camera is at rest on this shot.
fn expect_camera(tab: BrowserTab, race: Race, shot: Shot, size: WindowSize) -> Camera {
  camera = camera_at_rest(race, shot, size)
  tip = marker_tip(camera, race)
  expect is_yellow_at(tab, tip.x, tip.y - 7.0)
  camera
}

// `ride` is where the page's race has got to. A pause lets the camera come to rest.
fn expect_race_in_view(tab: BrowserTab, ride: Ride, size: WindowSize) {
  tab.press("p")
  resize(tab, size)
  wait(3s)
  tab.press("p")

  camera = expect_camera(tab, ride.race, chase(tab), size)
  expect_in_view(sights(camera, ride), hud_areas(tab), size)
  expect_hud_fits(tab, size)
}

// Rides on in the page and in `ride` alike.
fn ride_on(tab: BrowserTab, edit ride: Ride, seconds: Int, input: Input = Input {}) {
  resize(tab, tiny)
  wait(1s * seconds)
  ride = ridden_for(ride, 1s * seconds, input: input)
}

test "road 42 is in view after 5, 30 and 70 seconds, with Chiara and the ring at first" {
  set_time_limit(5m)
  tab = start_race(road: 42, size: (568, 320), has_touch: true)
  var ride = Ride(42)
  for seconds in [5, 25, 40] {
    ride_on(tab, edit ride, seconds)
    if seconds == 5 {
      expect ride.wheel_for_player() == Rider.chiara and ride.race.air(:you).shelter >= 60
    }

    for size in sideways_phones { expect_race_in_view(tab, ride, size) }
  }
}

// The player carries most, and so starts last. Bram carries so little that three are fed up with
// him.
fn lopsided_tour() -> Tour {
  after_stage(Tour("a", 41), turns: [
    (:you, 5000), (:anouk, 1900), (:chiara, 1500), (:dawit, 1500), (:bram, 500),
  ])
}

fn start_stage_2(size: WindowSize) -> BrowserTab {
  tab = open_page("/?road=7", size: size, has_touch: true, kept: lopsided_tour())
  open_panel(tab, "Continue the tour")
  tab.tap("Start stage 2")
  wait(3s)
  tab
}

test "so is a player who's last in line in stage 2, beside rows that say \"Fed up with Bram\"" {
  set_time_limit(5m)
  (tab, ride) = (start_stage_2((568, 320)), lopsided_tour().next_ride())
  expect front_to_back(ride.race).last() == Rider.you
  for size in sideways_phones {
    expect_race_in_view(tab, ride, size)
    expect tab.is_visible("Stage 2 of 3") and tab.is_visible("Carried time + this stage")
    expect tab.texts(css(".grudge > span")) == List.filled(3, "Fed up with Bram")
    expect_apart_and_inside(
      areas(tab, ".carried, .turns :is(.name, .seconds, .bar, .mood svg), .grudge > span"),
      areas(tab, ".turns")[0],
    )
  }
}

test "so is one whom Left or Right has taken to the road's edge" {
  set_time_limit(5m)
  (key, steer) = each(("left", -1.0), ("right", 1.0))
  tab = start_stage_2((568, 320))
  var ride = lopsided_tour().next_ride()
  tab.key_down(key)
  ride_on(tab, edit ride, 4, input: Input { steer })
  expect ride.race.bike(:you).across == steer * 3.1
  for size in sideways_phones { expect_race_in_view(tab, ride, size) }
}

test "when the screen is turned in mid-race, the very next frame fits it" {
  (tab, race) = (start_stage_2((690, 700)), lopsided_tour().next_ride().race)
  tab.press("p")
  tab.resize(700, 690)
  wait(250ms)
  _ = expect_camera(tab, race, chase(tab), (700, 690))
  tab.resize(690, 700)
  wait(250ms)
  _ = expect_camera(tab, race, :chase, (690, 700))
}

// Stage 2 begins with every line that the panels can show, and with the longest of the coach's.
fn open_largest_panels() -> BrowserTab {
  tab = start_stage_2(tiny)
  expect Advice.all.all(advice => advice.words.size <= tab.texts(css(".coach"))[0].size)
  tab
}

// A whole race, a second at a time. `keys` is asked on every tick.
fn moments_of(seed: Seed, keys: fn(Ride) -> Input) -> List<Ride> {
  var ride = Ride(seed), moments = List<Ride>()
  while ride.race.is_racing(:you) {
    for _ in 0..50 { ride.tick(keys(ride)) }
    moments.push(ride)
  }

  moments
}

fn expect_nothing_covered(tab: BrowserTab, size: WindowSize, moments: [Ride]) {
  resize(tab, size)
  expect_hud_fits(tab, size)
  (covers, shot) = (hud_areas(tab), chase(tab))
  (width, height) = (F64(size.0), F64(size.1))
  var director = Director()
  for moment in moments {
    director.follow(moment.race, shot, width, 1.0)
    camera = director.on_player(moment.race, 0.0, width, height)
    expect_in_view(sights(camera, moment), covers, size)
  }
}

// A scripted player rides, but for 20 seconds of each minute, when any keys at all are held.
fn drawn_race(edit rng: random.Rng) -> List<Ride> {
  var player = Player(Style.all[rng.below(4)])
  seed = Seed(1 + rng.below(99_999))
  moves = List.filled_by(20, _ => Input {
    steer: F64(rng.below(3) - 1),
    pedaling: Pedaling.all[rng.below(4)],
  })

  moments_of(seed, ride => moves.get(ride.race.ticks / 50 % 60) else player.input(ride))
}

// It draws its own cases, since parameters would open a browser for each of them.
test "on any sideways touch screen, however the race is ridden, nothing covers it" {
  set_time_limit(5m)
  tab = open_largest_panels()
  var rng = random.new(each(1, 2))
  for _ in 0..15 {
    moments = drawn_race(edit rng)
    for (widest, tallest) in [(700, 400), (1000, 520), (1400, 1000), (2560, 1600)] {
      width = 568 + rng.below(widest - 567)
      expect_nothing_covered(tab, (width, 280 + rng.below(min(width, tallest) - 280)), moments)
    }
  }
}

// These are on each side of every size at which the layout changes, and as near square as can be.
test "nor on the screens with the least room, for a shirker who's at the back and in the gutter" {
  set_time_limit(5m)
  tab = open_largest_panels()
  var player = Player(:shirker)
  moments = moments_of(42, ride => player.input(ride))
  for width in [568, 639, 640, 899, 900, 2560] {
    for height in [280, 340, 341, 380, 381, 520, 521, min(width - 1, 1600)] {
      expect_nothing_covered(tab, (width, height), moments)
    }
  }
}

import test_tabs { BrowserTab, css, wait }
import ./fitting { area_of, areas, expect_hud_fits, expect_inside, expect_uncovered }
import ./rules/fixtures { after_dawits_sprint }
import ./scene/camera { Area }
import ./steps { WindowSize, legs, open_page, open_panel, resize, shelter, start_race, tiny }

with test_tabs

test "two thumbs steer and sprint at once, and each lets go by itself" {
  tab = start_race(size: (390, 800), has_touch: true)
  tab.finger_down("Right", 20.0, 20.0, finger: 1)
  tab.finger_down("Sprint", 20.0, 20.0, finger: 2)
  wait(1500ms)
  expect shelter(tab) == 0.0 and legs(tab) < 95.0
  tab.finger_up(finger: 1)
  expect tab.texts(css(".held")) == ["Sprint"]
  tab.finger_move(css("#race"), 100.0, 300.0, finger: 2)
  tab.finger_up(finger: 2)
  expect tab.count(css(".held")) == 0
}

test "a touch that the browser takes back is let go" {
  tab = start_race(size: (390, 800), has_touch: true)
  tab.finger_down("Left", 20.0, 20.0)
  expect tab.texts(css(".held")) == ["Left"]
  tab.cancel_touch()
  expect tab.count(css(".held")) == 0
}

test "everything fits on a phone, held either way, without overlapping" {
  size = each((340, 640), (390, 800), (800, 360))
  expect_hud_fits(start_race(size: size, has_touch: true), size)
}

test "so does a later stage of a tour, with its name and the word that time is carried" {
  size = each((340, 640), (390, 800), (568, 320), (800, 360))
  tab = open_page("/?road=7", size: size, has_touch: true, kept: after_dawits_sprint(42))
  open_panel(tab, "Continue the tour")
  tab.tap("Start stage 2")
  expect tab.is_visible("Stage 2 of 3") and tab.is_visible("Carried time + this stage")
  expect_hud_fits(tab, size)
}

// The rows of "Time in front" have least room on a sideways phone, so this has three of those.
const sizes_for_rows: List<WindowSize> = [
  (340, 640), (390, 800), (568, 320), (640, 360), (800, 360), (1200, 750),
]

// Where the panel and its rows are on each of those.
fn layouts(tab: BrowserTab) -> List<Area> {
  sizes_for_rows.flat_map(size => {
    resize(tab, size)
    areas(tab, ".turns, .turns li, .turns .bar")
  })
}

// Chiara, whose name is the longest, is Anouk's shirker from 60 to 63 seconds into this race.
test "a row's \"Fed up with\" fits inside it on every screen, and moves nothing" {
  set_time_limit(2m)
  tab = start_race(road: 81, size: tiny, has_touch: true)
  tab.key_down("space")
  wait(58s)
  expect not tab.has_text(css(".turns"), "Fed up with")
  without = layouts(tab)

  wait(3s)
  expect layouts(tab) == without
  for size in sizes_for_rows {
    resize(tab, size)
    words = area_of(tab.bounding_box(css(".grudge > span", text: "Fed up with Chiara")))
    expect words.bottom - words.top >= 12.0
    expect_inside([words], areas(tab, ".turns li:nth-child(2)")[0])
    expect_uncovered([words], areas(tab, ".turns .bar, .mood, .pad"))
  }
}

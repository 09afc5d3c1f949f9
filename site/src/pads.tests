import test_tabs { BoundingBox, BrowserTab, css, wait }
import ./rules/tour { after_dawits_sprint }
import ./steps { legs, open_page, open_panel, shelter, start_race, tiny }

with test_tabs

test "two thumbs steer and sprint at once, and each lets go by itself" {
  tab = start_race(size: (390, 800), has_touch: true)
  tab.finger_down("Right", 20.0, 20.0, finger: 1)
  tab.finger_down("Sprint", 20.0, 20.0, finger: 2)
  wait(1500ms)
  expect shelter(tab) == 0.0 and legs(tab) < 95.0
  tab.finger_up(finger: 1)
  expect tab.texts(css(".held")) == ["Sprint"]
  tab.finger_move(css("#stage"), 100.0, 300.0, finger: 2)
  tab.finger_up(finger: 2)
  expect tab.count(css(".held")) == 0
}

test "a touch that the browser takes back is let go" {
  tab = start_race(size: (390, 800), has_touch: true)
  tab.finger_down("Left", 20.0, 20.0)
  expect tab.texts(css(".held")) == ["Left"]
  tab.cancel_touch()
  expect tab.count(css(".held")) == 0
}

test "everything fits on a phone, held either way, without overlapping" {
  (width, height) = each((340, 640), (390, 800), (800, 360))
  expect_fit(start_race(size: (width, height), has_touch: true), width, height)
}

test "so does a later stage of a tour, with its name and the word that time is carried" {
  (width, height) = each((340, 640), (390, 800), (568, 320), (800, 360))
  tab = open_page("/?road=7", size: (width, height), has_touch: true, kept: after_dawits_sprint(42))
  open_panel(tab, "Continue the tour")
  tab.tap("Start stage 2")
  expect tab.is_visible("Stage 2 of 3") and tab.is_visible("Carried time + this stage")
  expect_fit(tab, width, height)
}

fn expect_fit(tab: BrowserTab, width: Int, height: Int) {
  boxes = tab.bounding_boxes(css(".plate, .pad, .buttons button"))
  for i, box in boxes {
    expect box.x >= 0.0 and box.x + box.width <= F64(width) and box.y + box.height <= F64(height)
    expect boxes[..i].all(other => not other.overlaps(box))
  }
}

const screens: List<(Int, Int)> = [
  (340, 640), (390, 800), (568, 320), (640, 360), (800, 360), (1200, 750),
]

// Where the panel and its rows are on each of those.
fn layouts(tab: BrowserTab) -> List<BoundingBox> {
  screens.flat_map(((width, height)) => {
    tab.resize(width, height)
    tab.bounding_boxes(css(".turns, .turns li, .turns .bar"))
  })
}

// Chiara, whose name is the longest, is Anouk's shirker from 60 to 63 seconds into this race.
test "a row's \"Fed up with\" fits inside it on every screen, and moves nothing" {
  set_time_limit(2m)
  tab = start_race(road: 81, size: tiny, has_touch: true)
  tab.key_down("space")
  wait(58s)
  expect not tab.has_text(css(".turns"), "Fed up with")
  without = layouts(tab)

  wait(3s)
  expect layouts(tab) == without
  for (width, height) in screens {
    tab.resize(width, height)
    words = tab.bounding_box(css(".grudge > span", text: "Fed up with Chiara"))
    row = tab.bounding_box(css(".turns li:nth-child(2)"))
    expect words.x >= row.x and words.x + words.width <= row.x + row.width
    expect words.height >= 12.0 and words.y + words.height <= row.y + row.height
    expect tab.bounding_boxes(css(".turns .bar, .mood, .pad")).all(it => not it.overlaps(words))
  }
}

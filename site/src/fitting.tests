// What the page tests mean by fitting. A thing fits when all four of its edges are inside the
// window or its panel, and several fit when none of them overlaps another, too.
import test_tabs { BoundingBox, BrowserTab, css }
import ./scene/camera { Area }
import ./steps { WindowSize, resize }

// A narrow phone, a usual one, one that's held sideways, and a laptop.
pub const usual_sizes: List<WindowSize> = [(340, 640), (390, 800), (800, 380), (1200, 750)]

pub fn area_of(box: BoundingBox) -> Area {
  Area { left: box.x, top: box.y, right: box.x + box.width, bottom: box.y + box.height }
}

// Where each visible match is. The test fails if there's none.
pub fn areas(tab: BrowserTab, selector: Str) -> List<Area> {
  tab.bounding_boxes(css(selector)).map(area_of)
}

pub fn window_area(size: WindowSize) -> Area {
  Area { left: 0.0, top: 0.0, right: F64(size.0), bottom: F64(size.1) }
}

pub fn expect_inside(parts: [Area], outer: Area) {
  for part in parts {
    expect outer.left <= part.left and part.right <= outer.right
    expect outer.top <= part.top and part.bottom <= outer.bottom
  }
}

pub fn expect_uncovered(parts: [Area], covers: [Area]) {
  for part in parts { expect covers.filter(cover => cover.overlaps(part)) == [] }
}

pub fn expect_apart_and_inside(parts: [Area], outer: Area) {
  expect_inside(parts, outer)
  for i, part in parts { expect_uncovered([part], parts[..i]) }
}

pub fn expect_on_screen(tab: BrowserTab, selector: Str, size: WindowSize) {
  expect_inside(areas(tab, selector), window_area(size))
}

// All that lies over the picture during a ride.
pub fn hud_areas(tab: BrowserTab) -> List<Area> {
  areas(tab, ".plate, .rear, .pad, .buttons button")
}

// During a ride on a touch screen, the picture fills the window. Every figure and control is there,
// whole, on the screen, and clear of the others.
pub fn expect_hud_fits(tab: BrowserTab, size: WindowSize) {
  expect areas(tab, "#race") == [window_area(size)]
  expect_apart_and_inside(hud_areas(tab), window_area(size))
  for (panel, parts, count) in [
    (".turns", ".turns li", 5),
    (".turns", ".turns :is(.name, .seconds, .bar, .mood svg)", 19),
    (".progress", ".gap, .to-go, .route", 3),
    (".gauges", ".dial, .gauge > *", 7),
  ] {
    expect tab.count(css(parts)) == count
    expect_apart_and_inside(areas(tab, parts), areas(tab, panel)[0])
  }

  expect tab.count(css(".coach")) == 1 and not tab.overflows_horizontally(css(".plate, .pad"))
  controls = tab.bounding_boxes(css(".pad, .buttons button"))
  expect controls.size == 7 and controls.all(box => box.width >= 44.0 and box.height >= 44.0)
}

// The menu, the results and the standings needn't fit all at once. They may scroll up and down,
// from their heading to their buttons, but nothing scrolls sideways.
pub fn expect_readable(tab: BrowserTab, size: WindowSize) {
  resize(tab, size)
  expect not tab.overflows_horizontally(css("html, .panel"))
  tab.scroll_by(css(".panel"), 0.0, -2000.0)
  expect_on_screen(tab, ".panel .kicker", size)
  tab.scroll_by(css(".panel"), 0.0, 2000.0)
  expect_on_screen(tab, ".panel button", size)
}

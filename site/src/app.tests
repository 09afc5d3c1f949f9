import test_tabs { css, open_tab, wait }

with test_tabs

test "the picture has sky at the top and road at the bottom" {
  tab = open_tab("/")
  tab.resize(1200, 800)
  wait(100ms)
  sky = tab.color_at(css("#stage"), 600.0, 1.0)
  expect sky.b > 200 and sky.r < 150
  road = tab.color_at(css("#stage"), 750.0, 790.0)
  expect (road.r - 86).abs() < 12 and (road.b - 102).abs() < 12
}

import test_tabs { BrowserTab, css, wait }
import ./rules/road { Seed }
import ./steps { is_paused, open_page, readings, start_race, tiny }

with test_tabs

test "the picture has sky at the top and road at the bottom" {
  tab = start_race()
  sky = tab.color_at(css("#race"), 600.0, 1.0)
  expect sky.b > 200 and sky.r < 150
  road = tab.color_at(css("#race"), 840.0, 790.0)
  expect (road.r - 86).abs() < 12 and (road.b - 102).abs() < 12
}

test "Enter starts the race, after a countdown" {
  tab = open_page("/")
  tab.press("enter")
  expect tab.texts(css(".countdown")) == ["3"]
  wait(2s)
  expect tab.texts(css(".countdown")) == ["1"]
  wait(1s)
  expect tab.count(css(".countdown")) == 0 and not tab.is_visible("Start the race")
}

test "a link chooses the road, and starting puts the road in the address" {
  tab = open_page("/?road=42")
  expect tab.value("Road") == "42"
  tab.type("Road", "99999")
  tab.click("Start the race")
  expect tab.address() == "/?road=99999"
}

test "picking another road doesn't leave the old one in the address" {
  tab = open_page("/?road=42")
  tab.click("Another road")
  expect tab.address() == "/?road={tab.value("Road")}"
}

type RoadChange = roll | enter(Seed) | ride_and_give_up | reload

fn change_road(tab: BrowserTab, change: RoadChange) {
  match change {
    :roll => tab.click("Another road")
    :enter(seed) => {
      tab.type("Road", "{seed}")
      tab.press("tab")
    }
    :ride_and_give_up => for button in ["Start the race", "Pause", "Give up"] { tab.click(button) }
    :reload => tab.reload()
  }
}

const road_changes: List<RoadChange> = [:roll, :enter(99_999), :ride_and_give_up, :reload]

test "however a road was come by, the address is a link to it" {
  set_time_limit(5m)
  tab = open_page(each("/", "/?road=42", "/?road=cobbles"), size: (400, 600))
  expect tab.address() == "/?road={tab.value("Road")}"
  for change in road_changes + road_changes.reversed() {
    change_road(tab, change)
    expect tab.address() == "/?road={tab.value("Road")}"
  }
}

test "a link to a road that doesn't exist gets one that does" {
  tab = open_page(each("/?road=0", "/?road=100000", "/?road=cobbles"))
  expect 1 <= (tab.value("Road").to_int() else 0) <= 9999
}

test "a road that doesn't exist can't be started, until another is picked" {
  tab = open_page("/?road=42")
  tab.type("Road", each("", "0", "100000", "x"))
  expect tab.is_disabled("Start the race") and tab.is_visible("Pick a road from 1 to 99999.")
  tab.click("Another road")
  expect tab.is_enabled("Start the race") and tab.value("Road") != "42"
}

test "a pause holds the countdown, and Escape ends the pause" {
  tab = open_page("/")
  tab.click("Start the race")
  tab.press(each("p", "escape"))
  wait(5s)
  expect is_paused(tab) and tab.texts(css(".countdown")) == ["3"]
  tab.press("escape")
  wait(1s)
  expect not is_paused(tab) and tab.texts(css(".countdown")) == ["2"]
}

test "giving up goes back to the menu, on the same road" {
  tab = start_race()
  tab.press("p")
  tab.click("Give up")
  expect tab.value("Road") == "7" and not is_paused(tab)
}

test "going to another tab pauses the race" {
  tab = start_race()
  tab.hide()
  wait(10s)
  tab.show()
  expect is_paused(tab)
}

test "going to another tab from the menu doesn't" {
  tab = open_page("/")
  tab.hide()
  tab.show()
  expect tab.is_visible("Start the race") and not is_paused(tab)
}

test "at two frames a second, the race slows down and doesn't jump" {
  tab = start_race(road: 42, size: tiny)
  tab.set_frame_rate(2)
  wait(20s)
  expect tab.texts(css(".to-go")) == ["1,487 m to go"]
}

test "the race behind the menu never ends, and leaves no mark on the player's" {
  set_time_limit(2m)
  tab = open_page("/?road=42", size: tiny)
  wait(200s)
  expect tab.count(css(".finish")) == 0
  tab.click("Start the race")
  wait(3s)
  expect readings(tab) == (1605.0, 100.0, 100.0)
  wait(10s)
  expect readings(tab) == (1487.0, 5.0, 97.0)
}

test "random clicks and keys don't break the page" {
  set_time_limit(2m)
  tab = open_page("/", size: (700, 600))
  tab.run_random_steps(60)
  expect tab.count(css("#race")) == 1
}

fn every_ten_meters() -> List<F64> { List.filled_by(161, i => F64(i) * 10.0) }

test "a seed always makes the same road, and the next seed another" {
  expect Road(7) == Road(7)
  expect Road(7).point_at(800.0, 0.0) != Road(8).point_at(800.0, 0.0)
}

test "a road is as long as it says, bends gently and never doubles back" (seed: Seed) {
  road = Road(seed)
  for along in every_ten_meters() {
    step = road.point_at(along + 10.0, 0.0) - road.point_at(along, 0.0)
    expect 9.9 < step.length() < 10.001
    expect step.y > 0.0
    expect (road.heading_at(along + 10.0) - road.heading_at(along)).abs() < 0.35
  }
}

test "a northerly wind blows toward the right of a road that runs east" (seed: Seed) {
  road = Road(seed)
  for along in every_ten_meters() {
    (heading, wind) = (road.heading_at(along), road.wind_at(along, along / 11.0))
    if heading > 0.35 { expect wind.cross > 0.0 }
    if heading < -0.35 { expect wind.cross < 0.0 }
    if heading.abs() < 1.0 { expect wind.head > 0.0 }
  }
}

test "the right of the road is to the east when it runs north" (seed: Seed) {
  road = Road(seed)
  across = road.point_at(500.0, 3.0) - road.point_at(500.0, 0.0)
  expect across.x > 0.0 and across.length().is_near(3.0, 0.001)
}

test "the wind gusts and veers, but stays near its usual strength and direction" (seed: Seed) {
  road = Road(seed)
  breezes = List.filled_by(150, second => road.breeze(F64(second)))
  strengths = breezes.map(breeze => breeze.length() / road.wind_speed).sorted()
  expect 0.8 < strengths[0] < 0.9 and 1.1 < strengths[149] < 1.2

  // How far each has swung to the right, in radians.
  right = Vector.toward(road.wind_heading).to_right()
  swings = breezes.map(breeze => (breeze.dot(right) / breeze.length()).asin()).sorted()
  expect swings[0].is_near(-0.1, 0.01) and swings[149].is_near(0.1, 0.01)
}

test "each sign stands as far from the line as it says" {
  road = Road(1)
  signs = props_around(road, 1400.0).filter_map(prop => if prop.kind is :sign(meters) {
    some((meters, prop.position))
  } else {
    none
  })

  expect signs == [
    (300, road.point_at(1300.0, 4.9)), (200, road.point_at(1400.0, 4.9)),
    (100, road.point_at(1500.0, 4.9)),
  ]
}

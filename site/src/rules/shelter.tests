const wheel = Spot { along: 1000, across: 0 }

// The shelter at this distance behind a wheel and to its right, in a headwind of 15 m/s.
fn shelter_behind(behind: Int, right: Int, cross: Int) -> Shelter {
  shelter_from(wheel, Spot { along: 1000 - behind, across: right }, FeltWind { head: 1500, cross })
}

test shelter_behind {
  210, 0, 0      => 100
  465, 0, 0      => 50
  700, 0, 0      => 0
  210, 50, 0     => 50
  465, -50, 0    => 25
  210, 85, 0     => 0
  105, 0, 0      => 50
  50, 0, 0       => 0
  -210, 0, 0     => 0
  210, 84, 600   => 100
  210, 0, 600    => 1
  210, -84, 600  => 0
  210, -84, -600 => 100
}

test "a faster rider feels the same crosswind from further ahead, and so shelters closer in" {
  expect sweet_spot(wheel, FeltWind { head: 1000, cross: 500 }) == Spot { along: 790, across: 105 }
  expect sweet_spot(wheel, FeltWind { head: 1500, cross: 500 }) == Spot { along: 790, across: 70 }
}

test "two wakes are no better than the better of them" {
  riders = [Spot { along: 465, across: 0 }, Spot { along: 210, across: 43 }]
  expect shelter_at(Spot { along: 0, across: 0 }, FeltWind { head: 1500, cross: 0 }, riders) == 60
}

test "there's no shelter behind a wheel when the wind is felt from behind" {
  expect shelter_from(wheel, Spot { along: 790, across: 0 }, FeltWind { head: -100, cross: 0 }) == 0
}

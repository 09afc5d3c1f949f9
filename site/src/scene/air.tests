type Crosswind = Int where -900 <= it <= 900

test "each outline of a wake runs along the edge of the shelter that it stands for" (
  cross: Crosswind,
) {
  (wheel, wind) = (Spot { along: 0, across: 0 }, FeltWind { head: 1400, cross })
  for (ribs, level) in [(contours[0], 8), (contours[1], 40), (contours[2], 75)] {
    expect ribs.size > 5
    for spot in wake_outline(ribs, wind) {
      sides =
        [-1, 1].map(step => shelter_from(wheel, Spot { ..spot, across: spot.across + step }, wind))
      expect shelter_from(wheel, spot, wind) >= level and sides.any(shelter => shelter < level)
    }
  }
}

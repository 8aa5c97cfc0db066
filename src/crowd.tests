import ./geometry { Rectangle }

const corral = Rectangle { left: 100, top: 100, right: 1100, bottom: 1100 }

test "a crowd spreads out inside its fences, if it fits" {
  spots = spread(vec2(2.0, 2.0), 20, 2, corral.sides()) else panic("no room")
  expect spots.size == 20
  for i, spot in spots {
    expect corral.contains(meters.nearest_point(spot))
    expect spots[..i].all(other => meters.distance(spot, other) > 1.99)
  }

  expect spread(vec2(2.0, 2.0), 40, 2, corral.sides()) is none
}

test "the neighbors are those that comparing every pair finds" (places: List<(u8, u8)>) {
  spots = places.map(((x, y)) => vec2(F64(x), F64(y)) / 10)
  found = neighbors(spots, 4, corral.sides())
  for i, spot in spots {
    for j, other in spots {
      is_near =
        meters.distance(spot, other) <= 4 and meters.is_in_sight(spot, other, corral.sides())
      expect found[i].count(each => each == j) == if is_near and i != j { 1 } else { 0 }
    }
  }
}

import ./fixtures { Degrees }
import ./geometry { Point, Rectangle }

const corral = Rectangle { left: 100, top: 100, right: 1100, bottom: 1100 }

test "a crowd spreads out inside its fences, if it fits" {
  spots = spread(vec2(2.0, 2.0), 20, 2, corral.sides()) else panic("no room")
  expect spots.size == 20
  for i, spot in spots {
    expect corral.contains(meters.nearest_point(spot))
    expect spots[..i].all(other => meters.distance(spot, other) > 1.99)
  }

  expect spread(vec2(2.0, 2.0), 40, 2, corral.sides()) is none
}

type Width = Int where 2 <= it <= 8

// The alley is 20 m long, and is shut at the end where the crowd starts.
test "a crowd has room in an alley that opens onto a field, whichever way it runs" (
  degrees: Degrees,
  width: Width,
  is_on_horseback: Bool,
) {
  start = vec2(50.0, 50.0)
  side = F64(width) / 2
  corners = [vec2(19.0, -side), vec2(-1.0, -side), vec2(-1.0, side), vec2(19.0, side)]
  posts = corners[..].map(at => meters.nearest_point(start + meters.turned(at, F64(degrees))))
  alley = List.filled_by(3, i => geometry.segment(posts[i], posts[i + 1]))
  spacing = if is_on_horseback { 4.0 } else { 3.0 }
  spots = spread(start, 24, spacing, alley) else panic("no room")
  for i, spot in spots {
    expect meters.has_room(spot, clearance, alley)
    expect spots[..i].all(other => meters.distance(spot, other) > spacing - 0.01)
  }
}

test "the neighbors are those that comparing every pair finds" (places: List<(u8, u8)>) {
  spots = places.map(((x, y)) => vec2(F64(x), F64(y)) / 10)
  found = neighbors(spots, 4, corral.sides())
  for i, spot in spots {
    for j, other in spots {
      is_near =
        meters.distance(spot, other) <= 4 and meters.is_in_sight(spot, other, corral.sides())
      expect found[i].count(each => each == j) == if is_near and i != j { 1 } else { 0 }
    }
  }
}

test "a crowd goes around a corner only if it doesn't fit in sight of its start" {
  walls = corral.sides() + [geometry.segment(Point { x: 400, y: 100 }, Point { x: 400, y: 900 })]
  [few, many] = [5, 16].map(count => spread(vec2(2.0, 2.0), count, 2, walls) else panic("no room"))
    else panic("there are two")
  expect few.all(spot => spot.x < 4) and many.any(spot => spot.x > 4)
}

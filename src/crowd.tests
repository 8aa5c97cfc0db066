import random
import ./drive { Settings }
import ./fixtures { Degrees, Few, Head, defaults, drive_of, two_paddocks, usual, written }
import ./geometry { Point, Rectangle }
import ./own_geometry { way_over }
import ./plan
import ./sketches { between }

const corral = Rectangle { left: 100, top: 100, right: 1100, bottom: 1100 }

type Width = Int where 2 <= it <= 8

// Where a crew of six starts, if it's drawn at that point.
fn crew_drawn_at(point: Str) -> List<Point> {
  text = two_paddocks.replace("riders 4,25", "riders {point}")
  drive_of(text, Settings { ..defaults, rider_count: 6, time_limit: 0s }).now().riders
}

fn is_in_the_pen(at: Point) -> Bool { 7500 < at.x < 9500 and 1500 < at.y < 3500 }

// A spot that's from 50 cm to 5 m away from one of those points, and 50 cm from every line.
fn beside(edit rng: random.Rng, points: [Vec], lines: [Segment]) -> Vec {
  loop {
    offset = meters.turned(vec2(between(edit rng, 0.5, 5), 0.0), 360 * rng.float())
    spot = points[rng.below(points.size)] + offset
    if meters.has_room(spot, 0.5, lines) { return spot }
  }
}

test "a crowd spreads out inside its fences, if it fits" {
  spots = spread(vec2(2.0, 2.0), 20, 2, corral.sides()) else panic("no room")
  expect spots.size == 20
  for i, spot in spots {
    expect corral.contains(meters.nearest_point(spot))
    expect spots[..i].all(other => meters.distance(spot, other) > 1.99)
  }

  expect spread(vec2(2.0, 2.0), 40, 2, corral.sides()) is none
}

// The alley is 20 m long, and is shut at the end where the crowd starts.
test "a crowd has room in an alley that opens onto a field, whichever way it runs" (
  degrees: Degrees,
  width: Width,
  is_on_horseback: Bool,
) {
  start = vec2(50.0, 50.0)
  side = F64(width) / 2
  corners = [vec2(19.0, -side), vec2(-1.0, -side), vec2(-1.0, side), vec2(19.0, side)]
  posts = corners[..].map(at => meters.nearest_point(start + meters.turned(at, F64(degrees))))
  alley = List.filled_by(3, i => geometry.segment(posts[i], posts[i + 1]))
  spacing = if is_on_horseback { 4.0 } else { 3.0 }
  spots = spread(start, 24, spacing, alley) else panic("no room")
  for i, spot in spots {
    expect meters.has_room(spot, clearance, alley)
    expect spots[..i].all(other => meters.distance(spot, other) > spacing - 0.01)
  }
}

test "the neighbors are those that comparing every pair finds" (places: List<(u8, u8)>) {
  spots = places.map(((x, y)) => vec2(F64(x), F64(y)) / 10)
  found = neighbors(spots, 4, corral.sides())
  for i, spot in spots {
    for j, other in spots {
      is_near =
        meters.distance(spot, other) <= 4 and meters.is_in_sight(spot, other, corral.sides())
      expect found[i].count(each => each == j) == if is_near and i != j { 1 } else { 0 }
    }
  }
}

test "a crowd goes around a corner only if it doesn't fit in sight of its start" {
  barriers = corral.sides() + [geometry.segment(Point { x: 400, y: 100 }, Point { x: 400, y: 900 })]
  [few, many] = [5, 16].map(
    count => spread(vec2(2.0, 2.0), count, 2, barriers) else panic("no room")
  ) else panic("there are two")
  expect few.all(spot => spot.x < 4) and many.any(spot => spot.x > 4)
}

test "riders may start in an alley that runs north and south" {
  in_an_alley = two_paddocks.replace("riders 4,25", "riders 2,10\nfence 4,0 4,30")
  expect drive_of(in_an_alley, usual).is_finished()
}

test "a crew that's drawn beside a gate starts on that side of it" {
  expect crew_drawn_at("72,25").all(at => at.x > 4000 and not is_in_the_pen(at))
  expect crew_drawn_at("38,25").all(at => at.x < 4000)
  expect crew_drawn_at("76,25").all(is_in_the_pen)
}

// The fences are judged as they were drawn, with no gates cut in them. One of them has loose ends,
// which a crowd could spread around.
test "nobody starts across a fence, or a gate in one, from where they were drawn" (
  herd_size: Head,
  rider_count: Few,
  seed: Int,
) {
  var rng = random.new(seed)
  text = "{two_paddocks}\nfence 20,15 20,35"
  drawing = plan.parse(text)
  fences = drawing.fences + drawing.pen.sides()
  west: List<Vec> = [vec2(20.0, 15.0), vec2(20.0, 35.0), vec2(34.0, 25.0)]
  herd = meters.nearest_point(beside(edit rng, west, fences))
  crew = meters.nearest_point(beside(edit rng, west + [vec2(40.0, 25.0), vec2(75.0, 25.0)], fences))

  starts = "herd {written(meters.of(herd))}\nriders {written(meters.of(crew))}"
  settings = Settings { ..usual, herd_size, rider_count, time_limit: 0s, seed }
  start = drive_of(text.replace("herd 22,25\nriders 4,25", starts), settings).now()
  for fence in fences {
    expect start.riders.all(at => way_over(fence, crew, at) is none)
    expect start.cattle.all(at => way_over(fence, herd, at) is none)
  }
}

import random
import vectors { vec2 }
import ./fixtures { Degrees, drive_of, two_paddocks, usual, written }
import ./geometry { Rectangle }

// A field that's 40 m square, with a fence down its middle from the top.
fn divided_field(fence_centimeters: Int) -> Routes {
  field = Rectangle { left: 0, top: 0, right: 4000, bottom: 4000 }
  fences =
    field.sides() + [segment(Point { x: 2000, y: 0 }, Point { x: 2000, y: fence_centimeters })]
  Routes(fences, gaps.closed(fences, []))
}

test "a spot in plain sight is approached directly" {
  expect divided_field(3000).find(vec2(2.0, 2.0), vec2(5.0, 6.0))
    == Route { next: vec2(5.0, 6.0), length: 5 }
}

test "a route goes around the end of a fence" {
  route = divided_field(3000).find(vec2(10.0, 5.0), vec2(30.0, 5.0)) else panic("no route")
  expect route.next.x < 20 and 30 < route.next.y < 32
  expect 53.8 < route.length < 57
}

test "a trail has each bend of the route" {
  (routes, from, to) = (divided_field(3000), vec2(10.0, 5.0), vec2(30.0, 5.0))
  trail = routes.trail(from, to) else panic("no trail")
  expect trail.map(meters.nearest_point).map(at => (at.x, at.y))
    == [(1000, 500), (1915, 3085), (2085, 3085), (3000, 500)]
  expect divided_field(4000).trail(from, to) is none
}

test "there's no route through a whole fence, or around the outside of the field" {
  expect divided_field(4000).find(vec2(10.0, 5.0), vec2(30.0, 5.0)) is none
}

test "following a route leads through the narrowest gap" {
  routes = divided_field(3800)
  goal = vec2(30.0, 5.0)
  var at = vec2(each(1.0, 10.0, 19.5), each(1.0, 39.0))
  for _ in 0..100 {
    route = routes.find(at, goal) else panic("no route")
    at = routes.walk(at, meters.direction(at, route.next) * min(1.0, route.length))
  }

  expect meters.distance(at, goal) < 0.01
}

test "a stride toward a fence veers along it" {
  to = divided_field(3000).walk(vec2(19.5, 10.0), vec2(1.0, 0.5))
  expect to.x <= 19.55 and to.y > 10.1
}

// In centimeters. The longest stride is a galloping horse's.
type Distance = Int where 46 <= it <= 100
type Stride = Int where 10 <= it <= 125

test "all of a stride keeps clear of a fence's end" (
  bearing: Degrees,
  distance: Distance,
  stride: Stride,
) {
  routes = divided_field(3000)
  end = vec2(20.0, 30.0)
  from = end + meters.turned(vec2(F64(distance) / 100, 0.0), F64(bearing))
  if not meters.has_room(from, clearance, routes.barriers) { return }
  for heading in 0..360 {
    to = routes.walk(from, meters.turned(vec2(F64(stride) / 100, 0.0), F64(heading)))
    step = segment(meters.nearest_point(from), meters.nearest_point(to))
    expect meters.has_room(end, 0.25, [step])
  }
}

test "a widened route doesn't graze the end of a fence" {
  (routes, from, to) = (divided_field(3000), vec2(10.0, 30.1), vec2(30.0, 30.1))
  expect routes.trail(from, to) == [from, to]
  trail = routes.widened().trail(from, to) else panic("no trail")
  expect meters.distance_to_trail(trail, vec2(20.0, 30.0)) > 0.4
    and meters.trail_length(trail) < 20.1
}

// The fences are crowded into 12 m, so that many of the gaps are barely wide enough.
test "widening a route doesn't lose it, or send it the long way around" (seed: Int) {
  var rng = random.new(seed)
  var fences = Rectangle { left: 0, top: 0, right: 2000, bottom: 2000 }.sides()
  for _ in 0..=rng.below(5) {
    ends = List.filled_by(2, _ => Point { x: 400 + rng.below(1200), y: rng.below(1600) })
    if ends[0] != ends[1] { fences.push(segment(ends[0], ends[1])) }
  }

  routes = Routes(fences, gaps.closed(fences, []))
  wide = routes.widened()
  spots = List
    .filled_by(8, _ => vec2(F64(rng.below(2000)), F64(rng.below(2000))) / 100)
    .filter(spot => meters.has_room(spot, clearance, routes.barriers))
  for from in spots {
    for to in spots {
      route = routes.find(from, to) else continue
      expect wide.find(from, to) is some(widened) and widened.length < route.length + 4
    }
  }
}

test "the herd is taken past a round fence of a hundred points" {
  points = List.filled_by(101, i => vec2(58.0, 9.0) + meters.turned(vec2(6.0, 0.0), F64(i) * 3.6))
  expect drive_of("{two_paddocks}\nfence {points.map(written).join(" ")}", usual).is_finished()
}

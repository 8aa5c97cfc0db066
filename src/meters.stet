// Positions and directions in meters, for steering. Unlike src/geometry.stet, this may round.
import vectors { Vec2, vec2 }
import ./geometry { Point, Rectangle, Segment, max_coordinate, segment }

pub type Vec = Vec2<F64>

pub const zero: Vec = vec2(0.0, 0.0)

// A spot that's this far past a line is still past it when it's rounded to a point.
pub const just_past = 0.02

pub fn of(point: Point) -> Vec { vec2(F64(point.x), F64(point.y)) / 100 }

pub fn nearest_point(spot: Vec) -> Point {
  Point {
    x: (spot.x * 100).round().to_int_clamped(0, max_coordinate),
    y: (spot.y * 100).round().to_int_clamped(0, max_coordinate),
  }
}

pub fn distance(a: Vec, b: Vec) -> F64 { (b - a).length() }

// A unit vector, or zero if the two spots are the same.
pub fn direction(from: Vec, to: Vec) -> Vec { (to - from).normalize_or_zero() }

// A positive angle turns to the right.
pub fn turned(heading: Vec, degrees: F64) -> Vec {
  heading.rotate(vec2(degrees.to_radians().cos(), degrees.to_radians().sin()))
}

pub fn length(line: Segment) -> F64 { distance(of(line.from), of(line.to)) }

pub fn middle(line: Segment) -> Vec { (of(line.from) + of(line.to)) / 2 }

pub fn center(area: Rectangle) -> Vec {
  vec2(F64(area.left + area.right), F64(area.top + area.bottom)) / 200
}

pub fn nearest_on(line: Segment, spot: Vec) -> Vec {
  nearest_between(of(line.from), of(line.to), spot)
}

pub fn distance_to(line: Segment, spot: Vec) -> F64 { distance(spot, nearest_on(line, spot)) }

fn nearest_between(start: Vec, end: Vec, spot: Vec) -> Vec {
  if start == end { return start }
  along = end - start
  start + along * ((spot - start).dot(along) / along.length_squared()).clamp(0, 1)
}

// A trail runs straight from each of its spots to the next.
pub fn distance_to_trail(trail: [Vec], spot: Vec) -> F64 {
  var least = distance(trail[0], spot)
  for i in 1..trail.size {
    least = min(least, distance(spot, nearest_between(trail[i - 1], trail[i], spot)))
  }

  least
}

pub fn trail_length(trail: [Vec]) -> F64 {
  var total = 0.0
  for i in 1..trail.size { total += distance(trail[i - 1], trail[i]) }
  total
}

// Whether every barrier is at least `room` away.
pub fn has_room(spot: Vec, room: F64, barriers: [Segment]) -> Bool {
  barriers.all(barrier => distance_to(barrier, spot) >= room)
}

pub fn is_in_sight(from: Vec, to: Vec, barriers: [Segment]) -> Bool {
  segment(nearest_point(from), nearest_point(to)).is_clear_of(barriers)
}

pub fn mean(all: [Vec]) -> Vec {
  require all.size > 0

  var total = zero
  for each in all { total += each }
  total / F64(all.size)
}

// Shortens a vector, if it's longer than the limit.
pub fn capped(vector: Vec, limit: F64) -> Vec {
  if vector.length() > limit { vector.normalize_or_zero() * limit } else { vector }
}

// Points away from `from`. Its length grows from nothing at `reach` to 1 on contact.
pub fn shying(at: Vec, from: Vec, reach: F64) -> Vec {
  gap = distance(from, at)
  if gap < reach { direction(from, at) * (1 - gap / reach) } else { zero }
}

// Degrees to the right of east.
pub fn angle(heading: Vec) -> F64 { heading.y.atan2(heading.x).to_degrees() }

// Finds the gaps that are too narrow to be a way, so that they can be closed.
import ./geometry { Point, Segment, segment }
import ./meters { Vec }

// Any narrower, and an animal can't keep its distance from both sides of a gate or a gap.
pub const min_way_meters = 2.0

// A width is taken to the nearest centimeter, as a plan's points are.
pub fn is_too_narrow(width: F64) -> Bool { width.round_to(2) < min_way_meters }

// A gate or a mouth needs this many meters clear of fences on both sides.
pub const opening_approach = 1.0

// A line across each gap that's too narrow. Two fences that don't cross are nearest at an end of
// one of them. The open part of a blocked gate ends at a post, even if no fence does.
pub fn closed(fences: [Segment], gateways: [Segment]) -> List<Segment> {
  var found = Set<Segment>()
  for fence in fences {
    blocked = gateways.filter(gateway => blocks(fence, gateway))
    for end in ends_of(fences) + ends_of(blocked) {
      line = closing_line(end, fence, fences) else continue
      if not found.has(line.reversed()) { found.add(line) }
    }
  }

  // Rounding may have left a 2 m gate a centimeter short.
  found.keys().filter(each => not gateways.has(each) and not gateways.has(each.reversed()))
}

// Whether a spot leads anywhere that's as wide as a way. It floods outward, on a 10 cm grid
// that's square to `onward`, which is a unit vector.
pub fn opens_out(start: Vec, onward: Vec, barriers: [Segment]) -> Bool {
  var cells: List<(Int, Int)> = [(0, 0)], seen = Set.of(cells), done = 0
  while cells.get(done) is some(cell) {
    done += 1
    spot = start + offset(cell, onward)
    if barriers.all(line => not is_too_narrow(2 * meters.distance_to(line, spot))) { return true }
    for (ahead, aside) in [(0, -1), (0, 1), (-1, 0), (1, 0)] {
      next = (cell.0 + ahead, cell.1 + aside)
      if seen.has(next) or not meters.is_in_sight(spot, start + offset(next, onward), barriers) {
        continue
      }

      seen.add(next)
      cells.push(next)
    }
  }

  false
}

fn offset(cell: (Int, Int), onward: Vec) -> Vec {
  (onward * F64(cell.0) + onward.perpendicular() * F64(cell.1)) / 10
}

pub fn ends_of(lines: [Segment]) -> List<Point> { lines.flat_map(line => [line.from, line.to]) }

fn blocks(fence: Segment, gateway: Segment) -> Bool {
  fence.touches(gateway) or has_an_end_by(fence, gateway) or has_an_end_by(gateway, fence)
}

fn has_an_end_by(line: Segment, other: Segment) -> Bool {
  ends_of([line])
    .any(end => meters.distance_to(other, meters.of(end)).round_to(2) < opening_approach)
}

fn closing_line(end: Point, fence: Segment, fences: [Segment]) -> Segment? {
  from = meters.of(end)
  across = meters.nearest_on(fence, from)
  width = meters.distance(from, across)
  if not is_too_narrow(width) or segment(end, end).touches(fence) { return none }

  // A fence that runs through the middle leaves two narrower gaps at most, which are closed in
  // their turn. Without this, a curve would have a line between every two of its nearby points.
  if not meters.has_room(from.mix(across, 0.5), width / 10, fences) { return none }

  // Rounding may leave the line short of the fence.
  line = segment(end, meters.nearest_point(across))
  if line.touches(fence) { return line }
  segment(end, meters.nearest_point(across + meters.direction(from, across) * meters.just_past))
}

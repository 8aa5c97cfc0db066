// Finds the way around fences. The shortest way only bends at a fence's end, so the search runs
// over a few turning points beside each end.
import graph
import ./gaps
import ./geometry { Point, Segment, segment }
import ./meters { Vec }

// How far a turning point is from the end of its fence. It has to fit in the narrowest gate.
const berth = 1.2

// The same, where that leaves no room, as between a gateway and a fence that's near it.
const tight_berth = 0.6

// Each bend costs a little, so that someone who has reached a turning point aims for the next.
const bend_meters = 0.1

// How close anyone walks to a fence.
pub const clearance = 0.45

// The middle of a stride may pass this close to a fence's end.
const passing_clearance = 0.3

// A wide route keeps this far from the ends of fences. The tightest turn leaves 42 cm.
const wide_clearance = 0.4

pub type Routes {
  pub readonly barriers: List<Segment>,
  pub readonly turns: List<Vec>,
  paths_from: List<graph.ShortestPaths>,
  is_wide: Bool,
}

// `next` is the spot to head for now.
pub data Route { next: Vec, length: F64 }

// The routes go around the ends of the lines, and cross neither those nor the closed gaps between
// them.
pub fn Routes.new(lines: List<Segment>, closed_gaps: List<Segment>) -> Routes {
  barriers = lines + closed_gaps

  // A closed gap may start at a gate's post that stands alone, which is an end to go around too.
  ends = Set.of(gaps.ends_of(lines))
  from_posts = closed_gaps.filter(gap => not ends.has(gap.from))
  joining(turning_points(lines + from_posts, barriers), barriers, is_wide: false)
}

// Routes that can be followed to the letter. The others may graze a fence's end, and leave it to
// `walk` to veer.
pub fn Routes.widened(self) -> Routes { joining(@turns, @barriers, is_wide: true) }

fn joining(take turns: List<Vec>, take barriers: List<Segment>, is_wide: Bool) -> Routes {
  var edges = List<(Int, Int)>(), costs = List<u32>()
  for i, turn in turns {
    for j in 0..i {
      if not is_open(turn, turns[j], barriers, is_wide) { continue }
      centimeters = ((meters.distance(turn, turns[j]) + bend_meters) * 100).round()
      edges.push((i, j))
      costs.push(u32(centimeters.to_int() else panic("a field's distances are finite")))
    }
  }

  network = graph.Network.undirected(turns.size, edges) else panic("every edge joins two turns")
  paths_from = List.filled_by(turns.size, i => network.shortest_paths([i], costs))
  Routes { barriers, turns, paths_from, is_wide }
}

fn is_open(from: Vec, to: Vec, barriers: [Segment], is_wide: Bool) -> Bool {
  leg = segment(meters.nearest_point(from), meters.nearest_point(to))
  leg.is_clear_of(barriers)
    and not (is_wide and barriers.any(line => grazes(leg, line.from) or grazes(leg, line.to)))
}

// A leg that only starts or stops near the end doesn't count, so there's a way out from beside one.
fn grazes(leg: Segment, end: Point) -> Bool {
  0 < leg.progress(end) < leg.end() and meters.distance_to(leg, meters.of(end)) < wide_clearance
}

fn turning_points(lines: [Segment], barriers: [Segment]) -> List<Vec> {
  var turns = List<Vec>()
  for each in lines {
    for line in [each, each.reversed()] {
      end = meters.of(line.to)
      onward = meters.direction(meters.of(line.from), end)
      for degrees in [-45.0, 45.0] {
        heading = meters.turned(onward, degrees)
        if meters.has_room(end + heading * berth, clearance, barriers) {
          turns.push(end + heading * berth)
        } else if meters.has_room(end + heading * tight_berth, tight_berth / 2, barriers) {
          turns.push(end + heading * tight_berth)
        }
      }
    }
  }

  turns
}

pub fn Routes.is_in_sight(self, from: Vec, to: Vec) -> Bool {
  is_open(from, to, @barriers, @is_wide)
}

// The shortest way, or none if the barriers leave no way through.
pub fn Routes.find(self, from: Vec, to: Vec) -> Route? {
  if @is_in_sight(from, to) { return Route { next: to, length: meters.distance(from, to) } }

  detour = try @detour(from, to)
  Route { next: @turns[detour.first], length: detour.length }
}

// The same way, as its start, each of its bends and its end.
pub fn Routes.trail(self, from: Vec, to: Vec) -> List<Vec>? {
  if @is_in_sight(from, to) { return [from, to] }
  detour = try @detour(from, to)
  path = @paths_from[detour.first].path(detour.last) else panic("a detour's turns are joined")
  [from] + path.nodes.map(turn => @turns[turn]) + [to]
}

// A way by the turning points, with the indexes of its first and last.
data Detour { first: Size, last: Size, length: F64 }

fn Routes.detour(self, from: Vec, to: Vec) -> Detour? {
  var best: Detour? = none
  last_turns = @turns_in_sight(to)
  for (first, lead_in) in @turns_in_sight(from) {
    for (last, lead_out) in last_turns {
      centimeters = @paths_from[first].cost(last) else continue
      length = lead_in + F64(centimeters) / 100 + lead_out
      if length < (best?.length else F64.infinity()) { best = Detour { first, last, length } }
    }
  }

  best
}

// Each one's index, and its distance from the spot.
fn Routes.turns_in_sight(self, spot: Vec) -> List<(Size, F64)> {
  var found = List<(Size, F64)>()
  for i, turn in @turns {
    if @is_in_sight(spot, turn) { found.push((i, meters.distance(spot, turn))) }
  }

  found
}

// Where a stride ends. If a fence is in the way, the stride veers along it.
pub fn Routes.walk(self, from: Vec, stride: Vec) -> Vec {
  for degrees in [0.0, 25, -25, 50, -50, 75, -75, 95, -95] {
    for share in [1.0, 0.4] {
      to = from + meters.turned(stride, degrees) * share * (1 - degrees.abs() / 150)
      if @has_room_for_stride(from, to) { return to }
    }
  }

  from
}

pub fn Routes.has_room_for_stride(self, from: Vec, to: Vec) -> Bool {
  step = segment(meters.nearest_point(from), meters.nearest_point(to))
  step.is_clear_of(@barriers)
    and meters.has_room(to, clearance, @barriers)
    and @barriers.all(line => is_wide_of(step, line.from) and is_wide_of(step, line.to))
}

fn is_wide_of(step: Segment, end: Point) -> Bool {
  meters.has_room(meters.of(end), passing_clearance, [step])
}

// Finds the mouths, which are the ways under 8 m that have no gate, such as each end of an alley.
// Cattle shy from both sides of one, and would balk there if they didn't make for it as they do for
// a gate.
import ./gaps
import ./geometry { Segment, segment }
import ./meters { Vec }
import ./openings { Passage }
import ./routes { Routes, clearance }

// A herd that's pushed toward a way of this many meters goes through without being drawn to it.
const mouth_limit_meters = 8.0

// The line runs across the way, so that its forward side is the nearer to the cattle's next gate.
pub data Mouth { line: Segment, passage: Passage }

pub fn Mouth.is_ahead_of(self, at: Vec) -> Bool {
  (@passage.spot - at).dot(openings.forward(@line)) >= 0
}

// For each gate, the mouths that lead toward it. It takes each gate's passages, and the routes that
// pass through no gate.
pub fn find(fences: [Segment], gates: [List<Passage>], routes: Routes) -> List<List<Mouth>> {
  open = lines_across(fences).map(across).filter(mouth => {
    meters.has_room(mouth.passage.spot, clearance, routes.barriers)
      and routes.is_in_sight(mouth.passage.before, mouth.passage.after)
  })

  gates.map(gate => open.filter_map(mouth => mouth.facing(gate, routes)))
}

// A line across each gap that's a way, but is under the limit for a mouth.
fn lines_across(fences: [Segment]) -> List<Segment> {
  var found = Set<Segment>()
  for fence in fences {
    for end in gaps.ends_of(fences) {
      nearest = meters.nearest_on(fence, meters.of(end))
      width = meters.distance(meters.of(end), nearest)
      if gaps.is_too_narrow(width) or width >= mouth_limit_meters { continue }

      // A line that slants across a gap, or runs along a fence, has less room at its middle.
      if not meters.has_room(meters.of(end).mix(nearest, 0.5), width * 0.4, fences) { continue }
      line = segment(end, meters.nearest_point(nearest))
      if not found.has(line.reversed()) { found.add(line) }
    }
  }

  found.keys()
}

fn across(line: Segment) -> Mouth {
  (spot, onward) = (meters.middle(line), openings.forward(line) * gaps.opening_approach)
  Mouth { line, passage: Passage { before: spot - onward, spot, after: spot + onward } }
}

// It's none if going through, either way, hardly shortens the walk to the gate.
fn Mouth.facing(self, gate: [Passage], routes: Routes) -> Mouth? {
  saved = (try walk_to(gate, @passage.before, routes)) - (try walk_to(gate, @passage.after, routes))
  if saved.abs() <= gaps.opening_approach { return none }
  if saved > 0 { self } else { across(@line.reversed()) }
}

fn walk_to(gate: [Passage], from: Vec, routes: Routes) -> F64? {
  gate.filter_map(passage => routes.find(from, passage.before)?.length).min()
}

// Whether the way between two spots goes backward through any of those mouths.
pub fn is_back_through_one(mouths: [Mouth], routes: Routes, from: Vec, to: Vec) -> Bool {
  if mouths.is_empty() { return false }
  trail = routes.trail(from, to) else return false
  for i in 1..trail.size {
    leg = segment(meters.nearest_point(trail[i - 1]), meters.nearest_point(trail[i]))
    if mouths.any(mouth => mouth.line.crossing(leg) == :backward) { return true }
  }

  false
}

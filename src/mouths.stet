// Finds the narrow ways that have no gate, such as each end of an alley. Cattle shy from both sides
// of one, and would balk there if they didn't make for it as they do for a gate.
import ./gaps
import ./geometry { Segment, segment }
import ./meters { Vec }
import ./ranch as ranches { Passage, Ranch }
import ./routes { clearance }

// A herd that's pushed toward a way of this many meters goes through without being drawn to it.
const wide_meters = 8.0

// The line runs across the way, so that its forward side is the nearer to the cattle's next gate.
pub data Mouth { line: Segment, passage: Passage }

pub fn Mouth.is_ahead_of(self, at: Vec) -> Bool {
  (@passage.spot - at).dot(ranches.forward(@line)) >= 0
}

// For each gate, the mouths that lead toward it.
pub fn find(ranch: Ranch) -> List<List<Mouth>> {
  open = gaps.narrows(ranch.fences, wide_meters).map(across).filter(mouth => {
    meters.has_room(mouth.passage.spot, clearance, ranch.shut_routes.barriers)
      and ranch.shut_routes.is_in_sight(mouth.passage.before, mouth.passage.after)
  })

  List.filled_by(ranch.gates.size, gate => open.filter_map(mouth => mouth.facing(gate, ranch)))
}

fn across(line: Segment) -> Mouth {
  (spot, onward) = (meters.middle(line), ranches.forward(line) * gaps.gate_approach)
  Mouth { line, passage: Passage { before: spot - onward, spot, after: spot + onward } }
}

// It's none if going through, either way, hardly shortens the walk to the gate.
fn Mouth.facing(self, gate: Size, ranch: Ranch) -> Mouth? {
  saved = (try walk_to(gate, @passage.before, ranch)) - (try walk_to(gate, @passage.after, ranch))
  if saved.abs() <= gaps.gate_approach { return none }
  if saved > 0 { self } else { across(@line.reversed()) }
}

fn walk_to(gate: Size, from: Vec, ranch: Ranch) -> F64? {
  ranch.passages[gate].filter_map(each => ranch.shut_routes.find(from, each.before)?.length).min()
}

// Whether the way between two spots goes backward through a mouth that leads toward that gate.
pub fn is_back_through_one(ranch: Ranch, gate: Size, from: Vec, to: Vec) -> Bool {
  if ranch.mouths[gate].is_empty() { return false }
  trail = ranch.shut_routes.trail(from, to) else return false
  for i in 1..trail.size {
    leg = segment(meters.nearest_point(trail[i - 1]), meters.nearest_point(trail[i]))
    if ranch.mouths[gate].any(mouth => mouth.line.crossing(leg) == :backward) { return true }
  }

  false
}

// An opening is a line that the herd goes through: a gateway, or the line across a mouth. It runs
// so that its forward side is on its right.
import ./gaps
import ./geometry { Rectangle, Segment }
import ./meters { Vec }
import ./routes { Routes, clearance }

// The unit vector that points forward through it.
pub fn forward(opening: Segment) -> Vec {
  meters.direction(meters.of(opening.from), meters.of(opening.to)).perpendicular()
}

// A straight walk through one part of an opening.
pub data Passage { before: Vec, spot: Vec, after: Vec }

pub fn Passage.enters(self, pen: Rectangle) -> Bool { pen.contains(meters.nearest_point(@after)) }

// Whether the routes lead from a spot to any of those passages.
pub fn can_reach(targets: [Passage], from: Vec, routes: Routes) -> Bool {
  targets.any(passage => routes.find(from, passage.before) is not none)
}

// One passage for each part of the gateway where an animal fits, and has a meter that's clear of
// the barriers on both sides. It works from the middle outward, by 5 cm at most in a gate that's up
// to 500 m wide.
pub fn passages(gateway: Segment, barriers: [Segment], routes: Routes) -> List<Passage> {
  onward = forward(gateway)
  approach = onward * gaps.opening_approach
  notches = (meters.length(gateway) * 10).ceil().to_int_clamped(50, 5000)
  notch = (meters.of(gateway.to) - meters.middle(gateway)) / F64(notches)
  var found = List<Passage>()
  for offset in List.filled_by(2 * notches - 1, i => i + 1 - notches).sorted_by(i => i.abs()) {
    spot = meters.middle(gateway) + notch * F64(offset)
    if not meters.has_room(spot, clearance, barriers) { continue }
    if not meters.is_in_sight(spot - approach, spot + approach, barriers) { continue }
    (before, after) = (step_off(spot, -onward, routes), step_off(spot, onward, routes))
    is_known = found.any(
      known => routes.is_in_sight(known.before, before) and routes.is_in_sight(known.after, after)
    )
    if not is_known { found.push(Passage { before, spot, after }) }
  }

  found
}

// A meter from a spot in a gateway, or just off its line if another gate is that near.
fn step_off(spot: Vec, heading: Vec, routes: Routes) -> Vec {
  near = spot + heading * meters.just_past
  if routes.is_in_sight(near, spot + heading) { spot + heading } else { near }
}

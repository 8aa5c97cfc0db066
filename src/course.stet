// Walks the course from the herd's start to the pen. That settles which way is forward through each
// gate, and which parts of it lead on. A course that can't be walked is refused.
import ./fencing
import ./gaps
import ./geometry { Rectangle, Segment, is_same_line }
import ./ground { Ground }
import ./meters { Vec }
import ./openings { Passage }
import ./plan { Gate, PlanError, gate_mistake, with_the_limit }
import ./routes { Routes }

// Each gate faces forward, and has the passages that are on a way from the herd to the pen.
pub data Course { gates: List<Gate>, passages: List<List<Passage>> }

// It enters each gate from whichever side is the shorter way from the last. A fence may divide a
// gateway, so the walk goes on from each part that the herd can reach.
pub fn Course.new(hung: [Gate], ground: Ground, herd: Vec) -> Course {
  claim if succeeds { are_turned(result.gates, hung) }

  var gates = List<Gate>(), passages = List<List<Passage>>()
  var places: List<Vec> = [herd]

  // The gate before, if a fence kept the herd from its middle. It's to blame for a dead end.
  var obstructed: Gate? = none
  for i, gate in hung {
    is_last = i == hung.size - 1
    reached = entries(gate, is_last, places, ground)
    if reached.is_empty() { fail out_of_reach(gate, obstructed) }
    usable = if is_last { into_the_pen(gate, reached, ground) } else { reached }
    nearest = usable.min_by(entry => entry.distance) else fail no_way_through(gate)
    gateway = nearest.facing.turn(gate.gateway)
    taken = usable.filter(entry => entry.facing == nearest.facing).map(entry => entry.passage)

    places = taken.map(passage => passage.after)
    obstructed = if taken[0].spot == meters.middle(gateway) { none } else { gate }
    gates.push(Gate { ..gate, gateway })
    passages.push(taken)
  }

  drop_dead_ends(edit passages, ground.shut_routes)
  Course { gates, passages }
}

type Facing = as_drawn | reversed

fn Facing.turn(self, gateway: Segment) -> Segment {
  match self {
    :as_drawn => gateway
    :reversed => gateway.reversed()
  }
}

// One way for the herd to take a gate. `distance` is the walk to it, in meters.
data Entry { facing: Facing, passage: Passage, distance: F64 }

// Each passage of the gate, from either side, that can be reached from one of those places.
fn entries(gate: Gate, is_last: Bool, places: [Vec], ground: Ground) -> List<Entry> {
  var found = List<Entry>()
  for facing in Facing.all {
    gateway = facing.turn(gate.gateway)
    open = openings.passages(gateway, ground.open_routes.barriers, ground.shut_routes)
    check_passages(gate, is_last, open, ground.pen)
    for passage in open {
      route =
        places.filter_map(at => ground.shut_routes.find(at, passage.before)).first() else continue
      found.push(Entry { facing, passage, distance: route.length })
    }
  }

  found
}

fn check_passages(gate: Gate, is_last: Bool, open: [Passage], pen: Rectangle) {
  if open.is_empty() { fail no_way_through(gate) }
  if not is_last and open.any(passage => passage.enters(pen)) {
    fail gate_mistake(gate, "leads into the pen, so it has to be last")
  }
}

// The last gate's entries that lead to room in the pen. A fence behind it may leave only a sliver.
fn into_the_pen(gate: Gate, reached: [Entry], ground: Ground) -> List<Entry> {
  entering = reached.filter(entry => entry.passage.enters(ground.pen))
  if entering.is_empty() { fail misses_the_pen(gate, ground.pen) }
  entering.filter(entry => {
    onward = openings.forward(entry.facing.turn(gate.gateway))
    gaps.opens_out(entry.passage.after, onward, ground.shut_routes.barriers)
  })
}

// A part of a gate may lead only into a pocket behind it.
fn drop_dead_ends(edit passages: List<List<Passage>>, routes: Routes) {
  for next in reverse 1..passages.size {
    passages[next - 1] =
      passages[next - 1].filter(each => openings.can_reach(passages[next], each.after, routes))
  }
}

fn no_way_through(gate: Gate) -> PlanError {
  gate_mistake(
    gate,
    with_the_limit("has no way through it: a fence is across it or too close to it"),
  )
}

fn out_of_reach(gate: Gate, obstructed: Gate?) -> PlanError {
  if obstructed is some(earlier) { return no_way_through(earlier) }
  gate_mistake(
    gate,
    with_the_limit("can't be reached in its turn: a fence or another gate is in the way"),
  )
}

fn misses_the_pen(last: Gate, pen: Rectangle) -> PlanError {
  complaint = "is last, so it has to lead into the pen"
  opens_the_pen = pen.sides().any(side => fencing.opens(last.gateway, side))
  gate_mistake(last, if opens_the_pen { with_the_limit(complaint) } else { complaint })
}

// Whether they're the same gates, apart from which way each one faces.
spec fn are_turned(gates: [Gate], before: [Gate]) -> Bool {
  gates.size == before.size and every i, gate in gates {
    gate.name == before[i].name and is_same_line(gate.gateway, before[i].gateway)
  }
}

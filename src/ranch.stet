// Builds the ground from a plan: cuts an opening for each gate, works out which way is forward
// through it, and refuses a plan that can't be driven.
import ./fencing { is_where_drawn, opens_only_at_gates }
import ./gaps { is_too_narrow, min_way_meters }
import ./geometry { Rectangle, Segment, is_same_line, segment }
import ./ground { Ground }
import ./meters { Vec }
import ./mouths { Mouth }
import ./openings { Passage }
import ./plan { Gate, Plan, PlanError, gate_mistake, with_the_limit }
import ./routes { Routes }

pub data Ranch {
  field: Rectangle,
  pen: Rectangle,
  // These include the sides of the field and of the pen, and leave out the gateways.
  fences: List<Segment>,
  // A line across each gap between the fences that's too narrow to be a way. Nobody crosses
  // one, and both sets of routes have them as barriers.
  slits: List<Segment>,
  // These are in driving order, and each gateway runs so that its forward side comes second.
  gates: List<Gate>,
  // For each gate, the parts of it that are on a way from the herd to the pen.
  passages: List<List<Passage>> = [],
  // For each gate, the narrow ways that lead toward it.
  mouths: List<List<Mouth>> = [],
  open_routes: Routes,
  // The routes that pass through no gate.
  shut_routes: Routes,
}

pub fn Ranch.new(drawing: Plan) -> Ranch {
  claim if succeeds { result.field == drawing.field and result.pen == drawing.pen }

  // A fence opens only where a gate was drawn: it opens only at the ranch's gates, and each of
  // those is where it was drawn. The field's own fence never opens.
  claim if succeeds {
    every fence in drawing.pen.sides() + drawing.fences {
      opens_only_at_gates(fence, result.fences, result.gates.map(gate => gate.gateway))
    }
  }

  claim if succeeds {
    result.gates.size == drawing.gates.size and every i, gate in drawing.gates {
      result.gates[i].name == gate.name
        and is_where_drawn(
          result.gates[i].gateway,
          gate.gateway,
          drawing.pen.sides() + drawing.fences,
        )
    }
  }

  claim if succeeds {
    every side in drawing.field.sides() { result.fences.has(side) }
  }

  drawn = drawing.pen.sides() + drawing.fences
  gates = hang_gates(drawing.gates, drawn, drawing.field)
  gateways = gates.map(gate => gate.gateway)
  rails = fencing.all_rails(drawn, gateways)
  spec (cut_rails, cut_for) = (rails, gateways)
  ground = Ground(drawing.pen, rails + drawing.field.sides(), gateways)
  ground.check_starts(drawing)

  var ranch = Ranch {
    field: drawing.field,
    pen: drawing.pen,
    fences: ground.fences,
    slits: ground.slits,
    gates,
    open_routes: ground.open_routes,
    shut_routes: ground.shut_routes,
  }

  ranch.orient_gates(meters.of(drawing.herd))
  ranch.drop_dead_ends()
  ranch.mouths = mouths.find(ranch.fences, ranch.passages, ranch.shut_routes)
  for order in drawing.orders { ground.check_points(order, drawing.herd) }

  spec turned = ranch.gates.map(gate => gate.gateway)
  prove every fence in drawn { opens_only_at_gates(fence, ranch.fences, turned) } by {
    fencing.turning_gates_opens_nothing(fence, cut_rails, cut_for, turned)
    fencing.more_rails_open_nothing(fence, cut_rails, drawing.field.sides(), turned)
  }

  prove every i, gate in drawing.gates { is_where_drawn(turned[i], gate.gateway, drawn) } by {
    fencing.turning_a_gate_moves_nothing(cut_for[i], turned[i], gate.gateway, drawn)
  }

  ranch
}

// The spot to make for: beyond the gate if there's a clear run through it, or else just before it.
pub data Aim { passage: Passage, is_lined_up: Bool }

pub fn Aim.spot(self) -> Vec {
  if @is_lined_up { @passage.after } else { @passage.before }
}

// Of a gate's passages, it takes the one that's the shortest walk away.
pub fn Ranch.aim_at_gate(self, from: Vec, gate: Size) -> Aim {
  passage = if @passages[gate] is [only] {
    only
  } else {
    @passages[gate].min_by(each => @shut_routes.find(from, each.before)?.length else F64.infinity())
      else panic("a gate has a passage")
  }

  @aim_through(from, @gates[gate].gateway, passage)
}

// The opening is a gateway, or the line across a mouth.
pub fn Ranch.aim_through(self, from: Vec, opening: Segment, passage: Passage) -> Aim {
  run = segment(meters.nearest_point(from), meters.nearest_point(passage.after))
  is_lined_up = opening.crossing(run) == :forward and run.is_clear_of(@open_routes.barriers)
  Aim { passage, is_lined_up }
}

// Whether there's a way to the gate that passes through no other.
pub fn Ranch.can_reach_gate(self, from: Vec, gate: Size) -> Bool {
  @passages[gate].any(passage => @shut_routes.find(from, passage.before) is not none)
}

pub fn Ranch.pen_gateway(self) -> Segment { @gates[@gates.size - 1].gateway }

// Hay toward the back of the pen keeps the cattle from standing in its gateway.
pub fn Ranch.feed(self) -> Vec {
  center = meters.center(@pen)
  center + (center - meters.middle(@pen_gateway())) * 0.25
}

fn hang_gates(drawn: [Gate], fences: [Segment], field: Rectangle) -> List<Gate> {
  claim if succeeds {
    result.size == drawn.size and every i, gate in drawn {
      result[i].name == gate.name and is_where_drawn(result[i].gateway, gate.gateway, fences)
    }
  }

  drawn.map(gate => {
    gateway = fencing.hung(gate.gateway, fences, field)
    if is_too_narrow(hung_width(gate.gateway, gateway)) {
      fail gate_mistake(gate, "is under {min_way_meters} m wide once it's moved onto its fence")
    }

    Gate { ..gate, gateway }
  })
}

// Rounding both posts onto a slanting fence can cost a gate 1.5 cm, which isn't held against it.
fn hung_width(drawn: Segment, hung: Segment) -> F64 {
  along = meters.direction(meters.of(hung.from), meters.of(hung.to))
  unrounded = along.dot(meters.of(drawn.to) - meters.of(drawn.from))
  unrounded.clamp(meters.length(hung), meters.length(hung) + 0.015)
}

// Walks the course, entering each gate from whichever side is the shorter way from the last. A
// fence may divide a gateway, so the walk goes on from each part that the herd can reach.
fn Ranch.orient_gates(edit self, herd: Vec) {
  claim @field == old @field and @pen == old @pen and @fences == old @fences
  claim are_turned(@gates, old @gates)

  var places: List<Vec> = [herd]

  // The gate before, if a fence kept the herd from its middle. It's to blame for a dead end.
  var obstructed: Gate? = none
  for i in 0..@gates.size {
    gate = @gates[i]
    is_last = i == @gates.size - 1
    var ways = List<(Segment, Passage, F64)>()
    for gateway in [gate.gateway, gate.gateway.reversed()] {
      // A way is this gate, facing one way or the other. Saying so saves the prover a long search.
      invariant every way in ways { is_same_line(way.0, gate.gateway) }

      open = openings.passages(gateway, @open_routes.barriers, @shut_routes)
      if open.is_empty() { fail no_way_through(gate) }
      if not is_last and open.any(passage => passage.enters(@pen)) {
        fail gate_mistake(gate, "leads into the pen, so it has to be last")
      }

      for passage in open {
        // The same holds here.
        invariant every way in ways { is_same_line(way.0, gate.gateway) }

        route = places.filter_map(at => @shut_routes.find(at, passage.before)).first() else continue
        ways.push((gateway, passage, route.length))
      }
    }

    if ways.is_empty() {
      if obstructed is some(earlier) { fail no_way_through(earlier) }
      fail gate_mistake(
        gate,
        with_the_limit("can't be reached in its turn: a fence or another gate is in the way"),
      )
    }

    if is_last and not ways.any(way => way.1.enters(@pen)) {
      complaint = "is last, so it has to lead into the pen"
      opens_the_pen = @pen.sides().any(side => fencing.opens(gate.gateway, side))
      fail gate_mistake(gate, if opens_the_pen { with_the_limit(complaint) } else { complaint })
    }

    usable = ways.filter(way => not is_last or @has_room_in_the_pen(way.1, way.0))
    (gateway, _, _) = usable.min_by(way => way.2) else fail no_way_through(gate)
    taken = usable.filter(way => way.0 == gateway).map(way => way.1)
    places = taken.map(passage => passage.after)
    obstructed = if taken[0].spot == meters.middle(gateway) { none } else { gate }
    @gates[i].gateway = gateway
    @passages.push(taken)
  }
}

// A fence behind the last gate may leave the herd only a sliver of the pen.
fn Ranch.has_room_in_the_pen(self, passage: Passage, gateway: Segment) -> Bool {
  passage.enters(@pen)
    and gaps.opens_out(passage.after, openings.forward(gateway), @shut_routes.barriers)
}

// A part of a gate may lead only into a pocket behind it.
fn Ranch.drop_dead_ends(edit self) {
  for next in reverse 1..@passages.size {
    @passages[next - 1] = @passages[next - 1].filter(each => @can_reach_gate(each.after, next))
  }
}

// Whether they're the same gates, apart from which way each one faces.
spec fn are_turned(gates: [Gate], before: [Gate]) -> Bool {
  gates.size == before.size and every i, gate in gates {
    gate.name == before[i].name and is_same_line(gate.gateway, before[i].gateway)
  }
}

fn no_way_through(gate: Gate) -> PlanError {
  gate_mistake(
    gate,
    with_the_limit("has no way through it: a fence is across it or too close to it"),
  )
}

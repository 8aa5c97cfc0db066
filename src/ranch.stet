// Builds a ranch from a plan: hangs the gates and cuts the fences for them, and then has the ground
// and the course checked, so that a plan that can't be driven is refused.
import ./course { Course }
import ./fencing { is_where_drawn, opens_only_at_gates }
import ./gaps { is_too_narrow, min_way_meters }
import ./geometry { Rectangle, Segment, segment }
import ./ground { Ground }
import ./meters { Vec }
import ./mouths { Mouth }
import ./openings { Passage }
import ./plan { Gate, Plan, gate_mistake }
import ./routes { Routes }

pub data Ranch {
  field: Rectangle,
  pen: Rectangle,
  // These include the sides of the field and of the pen, and leave out the gateways.
  fences: List<Segment>,
  // A line across each gap between the fences that's too narrow to be a way. Nobody crosses
  // one, and both sets of routes have them as barriers.
  closed_gaps: List<Segment>,
  // These are in driving order, and each gateway runs so that its forward side comes second.
  gates: List<Gate>,
  // For each gate, the parts of it that are on a way from the herd to the pen.
  passages: List<List<Passage>>,
  // For each gate, the mouths that lead toward it.
  mouths: List<List<Mouth>>,
  open_routes: Routes,
  // The routes that pass through no gate.
  shut_routes: Routes,
}

pub fn Ranch.new(drawing: Plan) -> Ranch {
  claim if succeeds { result.field == drawing.field and result.pen == drawing.pen }

  // A fence opens only where a gate was drawn: it opens only at the ranch's gates, and each of
  // those is where it was drawn. The field's own fence never opens.
  claim if succeeds {
    every fence in drawing.pen.sides() + drawing.fences {
      opens_only_at_gates(fence, result.fences, result.gates.map(gate => gate.gateway))
    }
  }

  claim if succeeds {
    result.gates.size == drawing.gates.size and every i, gate in drawing.gates {
      result.gates[i].name == gate.name
        and is_where_drawn(
          result.gates[i].gateway,
          gate.gateway,
          drawing.pen.sides() + drawing.fences,
        )
    }
  }

  claim if succeeds {
    every side in drawing.field.sides() { result.fences.has(side) }
  }

  drawn = drawing.pen.sides() + drawing.fences
  hung = hang_gates(drawing.gates, drawn, drawing.field)
  gateways = hung.map(gate => gate.gateway)
  rails = fencing.all_rails(drawn, gateways)
  spec (cut_rails, cut_for) = (rails, gateways)
  ground = Ground(drawing.pen, rails + drawing.field.sides(), gateways)

  // A plan with several mistakes is refused for the first, in this order.
  ground.check_starts(drawing)
  Course { gates, passages } = Course(hung, ground, meters.of(drawing.herd))
  for order in drawing.orders { ground.check_points(order, drawing.herd) }

  ranch = Ranch {
    field: drawing.field,
    pen: drawing.pen,
    mouths: mouths.find(ground.fences, passages, ground.shut_routes),
    fences: ground.fences,
    closed_gaps: ground.closed_gaps,
    gates,
    passages,
    open_routes: ground.open_routes,
    shut_routes: ground.shut_routes,
  }

  spec turned = ranch.gates.map(gate => gate.gateway)
  prove every fence in drawn { opens_only_at_gates(fence, ranch.fences, turned) } by {
    fencing.turning_gates_opens_nothing(fence, cut_rails, cut_for, turned)
    fencing.more_rails_open_nothing(fence, cut_rails, drawing.field.sides(), turned)
  }

  prove every i, gate in drawing.gates { is_where_drawn(turned[i], gate.gateway, drawn) } by {
    fencing.turning_a_gate_moves_nothing(cut_for[i], turned[i], gate.gateway, drawn)
  }

  ranch
}

// What nobody crosses.
pub fn Ranch.barriers(self) -> List<Segment> { @fences + @closed_gaps }

// The spot to make for: beyond the gate if there's a clear run through it, or else just before it.
pub data Aim { passage: Passage, is_lined_up: Bool }

pub fn Aim.spot(self) -> Vec {
  if @is_lined_up { @passage.after } else { @passage.before }
}

// Of a gate's passages, it takes the one that's the shortest walk away.
pub fn Ranch.aim_at_gate(self, from: Vec, gate: Size) -> Aim {
  passage = if @passages[gate] is [only] {
    only
  } else {
    @passages[gate].min_by(each => @shut_routes.find(from, each.before)?.length else F64.infinity())
      else panic("a gate has a passage")
  }

  @aim_through(from, @gates[gate].gateway, passage)
}

// The opening is a gateway, or the line across a mouth.
pub fn Ranch.aim_through(self, from: Vec, opening: Segment, passage: Passage) -> Aim {
  run = segment(meters.nearest_point(from), meters.nearest_point(passage.after))
  is_lined_up = opening.crossing(run) == :forward and run.is_clear_of(@open_routes.barriers)
  Aim { passage, is_lined_up }
}

// Whether there's a way to the gate that passes through no other.
pub fn Ranch.can_reach_gate(self, from: Vec, gate: Size) -> Bool {
  openings.can_reach(@passages[gate], from, @shut_routes)
}

pub fn Ranch.pen_gateway(self) -> Segment { @gates[@gates.size - 1].gateway }

// Hay toward the back of the pen keeps the cattle from standing in its gateway.
pub fn Ranch.feed(self) -> Vec {
  center = meters.center(@pen)
  center + (center - meters.middle(@pen_gateway())) * 0.25
}

fn hang_gates(drawn: [Gate], fences: [Segment], field: Rectangle) -> List<Gate> {
  claim if succeeds {
    result.size == drawn.size and every i, gate in drawn {
      result[i].name == gate.name and is_where_drawn(result[i].gateway, gate.gateway, fences)
    }
  }

  drawn.map(gate => {
    gateway = fencing.hung(gate.gateway, fences, field)
    if is_too_narrow(hung_width(gate.gateway, gateway)) {
      fail gate_mistake(gate, "is under {min_way_meters} m wide once it's moved onto its fence")
    }

    Gate { ..gate, gateway }
  })
}

// Rounding both posts onto a slanting fence can cost a gate 1.5 cm, which isn't held against it.
fn hung_width(drawn: Segment, hung: Segment) -> F64 {
  along = meters.direction(meters.of(hung.from), meters.of(hung.to))
  unrounded = along.dot(meters.of(drawn.to) - meters.of(drawn.from))
  unrounded.clamp(meters.length(hung), meters.length(hung) + 0.015)
}

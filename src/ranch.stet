// Builds the ground from a plan: cuts an opening for each gate, works out which way is forward
// through it, and refuses a plan that can't be driven.
import ./geometry { Point, Rectangle, Segment, segment }
import ./meters { Vec }
import ./plan { Gate, Plan, PlanError, mistake }
import ./routes { Routes, clearance }

// A gate post that's drawn this close to a fence is taken to be on it.
const drawing_tolerance = 0.25

pub data Ranch {
  field: Rectangle,
  pen: Rectangle,
  // These include the sides of the field and of the pen, and leave out the gateways.
  fences: List<Segment>,
  // These are in driving order, and each gateway runs so that its forward side comes second.
  gates: List<Gate>,
  open_routes: Routes,
  // The routes that pass through no gate.
  shut_routes: Routes,
}

pub fn Ranch.new(drawing: Plan) -> Ranch {
  var fences = drawing.pen.sides() + drawing.fences, gates = drawing.gates
  for edit gate in gates { gate.gateway = hung(gate.gateway, fences) }
  for gate in gates { fences = fences.flat_map(fence => cut(fence, gate.gateway)) }
  fences += drawing.field.sides()

  var ranch = Ranch {
    field: drawing.field,
    pen: drawing.pen,
    open_routes: Routes(fences),
    shut_routes: Routes(fences + gates.map(gate => gate.gateway)),
    fences,
    gates,
  }

  ranch.check_start("the herd", drawing.herd, drawing.herd)
  ranch.check_start("the riders", drawing.riders, drawing.herd)
  for i, stray in drawing.strays { ranch.check_start("stray {i + 1}", stray, drawing.herd) }
  if ranch.pen.contains(drawing.herd) { fail mistake("the herd can't start in the pen") }
  ranch.orient_gates(meters.of(drawing.herd))
  ranch
}

// The unit vector that points forward through a gateway.
pub fn forward(gateway: Segment) -> Vec {
  meters.direction(meters.of(gateway.from), meters.of(gateway.to)).perpendicular()
}

pub fn entrance(gateway: Segment) -> Vec { meters.middle(gateway) - forward(gateway) }

pub fn exit(gateway: Segment) -> Vec { meters.middle(gateway) + forward(gateway) }

// The spot to make for: beyond the gate if there's a clear run through it, or else just before it.
pub fn Ranch.aim_at_gate(self, from: Vec, gateway: Segment) -> Vec {
  run = segment(meters.nearest_point(from), meters.nearest_point(exit(gateway)))
  is_lined_up = gateway.crossing(run) == :forward and run.is_clear_of(@fences)
  if is_lined_up { exit(gateway) } else { entrance(gateway) }
}

// Hay toward the back of the pen keeps the cattle from standing in its gateway.
pub fn Ranch.feed(self) -> Vec {
  center = meters.center(@pen)
  center + (center - meters.middle(@gates[@gates.size - 1].gateway)) * 0.25
}

// Moves a gate that was drawn along a fence exactly onto it.
fn hung(gateway: Segment, fences: [Segment]) -> Segment {
  fence = fences.first_where(each => opening(each, gateway) is not none) else return gateway
  segment(
    point_along(fence, along(fence, gateway.from)),
    point_along(fence, along(fence, gateway.to)),
  )
}

// What's left of a fence beside a gate.
fn cut(fence: Segment, gateway: Segment) -> List<Segment> {
  gap = opening(fence, gateway) else return [fence]
  var parts = List<Segment>()
  if along(fence, gap.from) > 0 { parts.push(segment(fence.from, gap.from)) }
  if along(fence.reversed(), gap.to) > 0 { parts.push(segment(gap.to, fence.to)) }
  parts
}

// The gateway, turned to run the way that the fence does, if it takes up some of that fence.
fn opening(fence: Segment, gateway: Segment) -> Segment? {
  for post in [gateway.from, gateway.to] {
    off_line = (meters.of(post) - meters.of(fence.from)).dot(forward(fence))
    if off_line.abs() > drawing_tolerance { return none }
  }

  gap = if along(fence, gateway.from) < along(fence, gateway.to) {
    gateway
  } else {
    gateway.reversed()
  }

  if along(fence, gap.to) > 0 and along(fence.reversed(), gap.from) > 0 { gap } else { none }
}

// How many meters along the fence's line the point is.
fn along(fence: Segment, point: Point) -> F64 {
  start = meters.of(fence.from)
  (meters.of(point) - start).dot(meters.direction(start, meters.of(fence.to)))
}

fn point_along(fence: Segment, distance: F64) -> Point {
  start = meters.of(fence.from)
  meters.nearest_point(start + meters.direction(start, meters.of(fence.to)) * distance)
}

fn Ranch.check_start(self, who: Str, start: Point, herd: Point) {
  if not meters.has_room(meters.of(start), clearance, @shut_routes.barriers) {
    fail mistake("{who} can't start on a fence or in a gateway")
  }

  if @open_routes.find(meters.of(start), meters.of(herd)) is none {
    fail mistake("fences cut {who} off from the herd")
  }
}

// Walks the course, entering each gate from whichever side is the shorter way from the last.
fn Ranch.orient_gates(edit self, herd: Vec) {
  var at = herd
  for i in 0..@gates.size {
    gate = @gates[i]
    ways = [gate.gateway, gate.gateway.reversed()].filter_map(gateway => {
      (gateway, (try @shut_routes.find(at, entrance(gateway))).length)
    })

    (gateway, _) = ways.min_by(way => way.1) else fail gate_mistake(
      gate,
      "can't be reached in its turn: a fence or another gate is in the way",
    )

    at = exit(gateway)
    enters_pen = @pen.contains(meters.nearest_point(at))
    is_last = i == @gates.size - 1
    if is_last and not enters_pen {
      fail gate_mistake(gate, "is last, so it has to lead into the pen")
    }

    if enters_pen and not is_last {
      fail gate_mistake(gate, "leads into the pen, so it has to be last")
    }

    @gates[i].gateway = gateway
  }
}

fn gate_mistake(gate: Gate, complaint: Str) -> PlanError {
  PlanError { line_number: gate.line_number, message: "{gate.name} {complaint}" }
}

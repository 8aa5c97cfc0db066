// The land once the gates are cut, before it's known which way the herd takes them. It says where
// anyone can stand.
import ./gaps
import ./geometry { Point, Rectangle, Segment }
import ./meters { Vec }
import ./orders { Order }
import ./plan { Plan, mistake, order_mistake, with_the_limit }
import ./routes { Routes, clearance }

// A ranch is built from this, and describes the fields that it takes over.
pub data Ground {
  pen: Rectangle,
  fences: List<Segment>,
  closed_gaps: List<Segment>,
  // Each still runs the way that it was drawn.
  gateways: List<Segment>,
  open_routes: Routes,
  shut_routes: Routes,
}

pub fn Ground.new(
  pen: Rectangle,
  take fences: List<Segment>,
  take gateways: List<Segment>,
) -> Ground {
  closed_gaps = gaps.closed(fences, gateways)
  open_routes = Routes(fences, closed_gaps)
  shut_routes = Routes(fences + gateways, closed_gaps)
  Ground { pen, fences, closed_gaps, gateways, open_routes, shut_routes }
}

// Why nobody can stand at a spot.
type Flaw = by_a_fence | by_a_closed_gap | cut_off

fn Ground.flaw_at(self, spot: Vec, room: F64, herd: Point) -> Flaw? {
  if not meters.has_room(spot, room, @fences) { return :by_a_fence }
  if not meters.has_room(spot, room, @closed_gaps) { return :by_a_closed_gap }
  if @open_routes.find(spot, meters.of(herd)) is none { :cut_off } else { none }
}

pub fn Ground.check_starts(self, drawing: Plan) {
  @check_start("the herd", drawing.herd, drawing.herd)
  @check_start("the riders", drawing.riders, drawing.herd)
  for i, stray in drawing.strays { @check_start("stray {i + 1}", stray, drawing.herd) }

  if @pen.contains(drawing.herd) { fail mistake("the herd can't start in the pen") }
}

// Unlike an order's point, a start has to be on one side of each gate, so gateways count as fences.
fn Ground.check_start(self, who: Str, start: Point, herd: Point) {
  spot = meters.of(start)
  is_in_a_gateway = not meters.has_room(spot, clearance, @gateways)
  flaw: Flaw = if is_in_a_gateway {
    :by_a_fence
  } else {
    @flaw_at(spot, clearance, herd) else return
  }

  fail mistake(match flaw {
    :by_a_fence => "{who} can't start on a fence or in a gateway"
    :by_a_closed_gap => with_the_limit("{who} can't start in a narrow gap")
    :cut_off => with_the_limit("fences cut {who} off from the herd")
  })
}

pub fn Ground.check_points(self, order: Order, herd: Point) {
  // A point that's exactly at the limit may measure a hair under it.
  room = clearance - 0.000_001
  for spot in order.points.map(meters.of) {
    flaw = @flaw_at(spot, room, herd) else continue
    name = "{spot.x},{spot.y}"
    fail order_mistake(order, match flaw {
      :by_a_fence => "{name} is under {clearance * 100} cm from a fence"
      :by_a_closed_gap => with_the_limit("{name} is under {clearance * 100} cm from a narrow gap")
      :cut_off => with_the_limit("fences cut {name} off from the herd")
    })
  }
}

// Carries out orders. A rider under one heeds nobody, so their whole trail is laid as they set off,
// and they follow it at an even pace.
import ./geometry { Point }
import ./meters { Vec }
import ./orders { Order }
import ./recording { frame_seconds }
import ./routes { Routes }

pub type Rides {
  orders: [Order],
  routes: read Routes,
  // These are slow to work out, so that waits until an order begins.
  wide_routes: Routes? = none,
  // By the order's index.
  begun: Map<Size, Ride> = Map(),
}

pub fn Rides.new(orders: [Order], routes: Routes) -> Rides { Rides { orders, routes } }

// Where the rider under that order wants to be in the next frame.
pub fn Rides.next_step(edit self, order: Size, at: Vec) -> Point {
  if not @begun.has(order) {
    trail = @trail_through(at, @orders[order].points)
    @begun[order] = Ride { trail, at }
  }

  @begun[order].advance(@orders[order].pace.speed * frame_seconds, @routes)
  meters.nearest_point(@begun[order].at)
}

// A rider who has no way to a point goes no farther, though each had one to the herd's start.
fn Rides.trail_through(edit self, start: Vec, points: [Point]) -> List<Vec> {
  if @wide_routes is none { @wide_routes = @routes.widened() }
  var trail: List<Vec> = [start]
  for to in points.map(meters.of) {
    from = trail[trail.size - 1]
    bends = @wide_routes?.trail(from, to) else @routes.trail(from, to) else break
    trail.extend(bends[1..])
  }

  trail
}

// `at` isn't rounded to a point, which would change the pace. `passed` counts the trail's spots.
type Ride { trail: List<Vec>, at: Vec, passed: Size = 0 }

// A stride carries on around a bend, unless cutting that corner would come too near a fence.
fn Ride.advance(edit self, stride: F64, routes: Routes) {
  from = @at
  var left = stride
  while @trail.get(@passed) is some(bend) {
    gap = meters.distance(@at, bend)
    to = if gap <= left { bend } else { @at.mix(bend, left / gap) }
    if @at != from and not routes.has_room_for_stride(from, to) { return }
    @at = to
    if gap > left { return }
    left -= gap
    @passed += 1
  }
}

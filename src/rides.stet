// Carries out orders. A rider under one heeds nobody, so their whole trail is laid as they set off,
// and they follow it at an even pace. So does a rider who's getting free of a fence.
import ./geometry { Point }
import ./meters { Vec }
import ./orders { Order }
import ./recording { frame_seconds }
import ./routes { Routes, clearance }

pub type Rides {
  orders: [Order],
  routes: read Routes,
  // These are slow to work out, so that waits until a trail is laid.
  wide_routes: Routes? = none,
  // By the order's index.
  begun: Map<Size, Ride> = Map(),
}

pub fn Rides.new(orders: [Order], routes: Routes) -> Rides { Rides { orders, routes } }

// Where the rider under that order wants to be in the next frame.
pub fn Rides.next_step(edit self, order: Size, at: Vec) -> Point {
  if not @begun.has(order) {
    trail = @trail_through(at, @orders[order].points)
    @begun[order] = Ride { trail, at }
  }

  @begun[order].advance(@orders[order].pace.speed, @routes)
}

// Unlike an order's point, a job's target may be right against a fence, so this may stop short.
pub fn Rides.toward(edit self, at: Vec, target: Vec) -> Ride {
  var trail = @trail_through(at, [meters.nearest_point(target)])
  end = trail.pop() else panic("a trail has a start")
  bend = trail.last() else end
  stops = List.filled_by(10, tenths => end.mix(bend, F64(tenths) / 10))
  if stops.first_where(spot => meters.has_room(spot, clearance, @routes.barriers)) is some(stop) {
    trail.push(stop)
  }

  Ride { trail, at }
}

// A rider who has no way to a point goes no farther, though each had one to the herd's start.
fn Rides.trail_through(edit self, start: Vec, points: [Point]) -> List<Vec> {
  if @wide_routes is none { @wide_routes = @routes.widened() }
  var trail: List<Vec> = [start]
  for to in points.map(meters.of) {
    from = trail[trail.size - 1]
    bends = @wide_routes?.trail(from, to) else @routes.trail(from, to) else break
    trail.extend(bends[1..])
  }

  trail
}

// `at` isn't rounded to a point, which would change the pace. `passed` counts the trail's spots.
pub type Ride { trail: List<Vec>, at: Vec, passed: Size = 0 }

// Whether there's more of it, and the rider is still where it left them.
pub fn Ride.goes_on_from(self, at: Vec) -> Bool {
  @passed < @trail.size and meters.nearest_point(@at) == meters.nearest_point(at)
}

// A stride carries on around a bend, unless cutting that corner would come too near a fence.
pub fn Ride.advance(edit self, speed: F64, routes: Routes) -> Point {
  from = @at
  var left = speed * frame_seconds
  while @trail.get(@passed) is some(bend) {
    gap = meters.distance(@at, bend)
    to = if gap <= left { bend } else { @at.mix(bend, left / gap) }
    if @at != from and not routes.has_room_for_stride(from, to) { break }
    @at = to
    if gap > left { break }
    left -= gap
    @passed += 1
  }

  meters.nearest_point(@at)
}

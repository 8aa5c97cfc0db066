// A ride follows a trail that's laid once, as the rider sets off, at an even pace and giving way to
// nobody. Riders take one to carry out an order, or to get free of a fence.
import ./geometry { Point }
import ./meters { Vec }
import ./recording { frame_seconds }
import ./routes { Routes, clearance }

// Lays the trails.
pub type Scout {
  routes: read Routes,
  // These are slow to work out, so that waits until a trail is laid.
  wide_routes: Routes? = none,
}

pub fn Scout.new(routes: Routes) -> Scout { Scout { routes } }

pub fn Scout.through(edit self, at: Vec, points: [Point]) -> Ride {
  Ride { trail: @trail_through(at, points), at }
}

// Unlike an order's point, a job's target may be right against a fence, so this may stop short.
pub fn Scout.toward(edit self, at: Vec, target: Vec) -> Ride {
  var trail = @trail_through(at, [meters.nearest_point(target)])
  end = trail.pop() else panic("a trail has a start")
  bend = trail.last() else end
  stops = List.filled_by(10, tenths => end.mix(bend, F64(tenths) / 10))
  if stops.first_where(spot => meters.has_room(spot, clearance, @routes.barriers)) is some(stop) {
    trail.push(stop)
  }

  Ride { trail, at }
}

// A rider who has no way to a point goes no farther, though each had one to the herd's start.
fn Scout.trail_through(edit self, start: Vec, points: [Point]) -> List<Vec> {
  if @wide_routes is none { @wide_routes = @routes.widened() }
  var trail: List<Vec> = [start]
  for to in points.map(meters.of) {
    from = trail[trail.size - 1]
    bends = @wide_routes?.trail(from, to) else @routes.trail(from, to) else break
    trail.extend(bends[1..])
  }

  trail
}

// `at` isn't rounded to a point, which would change the pace. `passed` counts the trail's spots.
pub type Ride { trail: List<Vec>, at: Vec, passed: Size = 0 }

// Whether there's more of it, and the rider is still where it left them.
pub fn Ride.goes_on_from(self, at: Vec) -> Bool {
  @passed < @trail.size and meters.nearest_point(@at) == meters.nearest_point(at)
}

// A stride carries on around a bend, unless cutting that corner would come too near a fence.
pub fn Ride.advance(edit self, speed: F64, routes: Routes) -> Point {
  from = @at
  var left = speed * frame_seconds
  while @trail.get(@passed) is some(bend) {
    gap = meters.distance(@at, bend)
    to = if gap <= left { bend } else { @at.mix(bend, left / gap) }
    if @at != from and not routes.has_room_for_stride(from, to) { break }
    @at = to
    if gap > left { break }
    left -= gap
    @passed += 1
  }

  meters.nearest_point(@at)
}

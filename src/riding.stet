// How riders move. One with a job steers for their work afresh with each stride. One who's under
// orders, or getting free of a fence, keeps to a ride.
import ./geometry { Point }
import ./headway { Headway }
import ./herd { Herd }
import ./meters { Vec }
import ./orders { Order }
import ./ranch { Ranch }
import ./recording { frame_seconds }
import ./rides { Ride, Scout }
import ./roster { Job }
import ./routes { Routes }
import ./survey { Survey }
import ./work

// In meters a second. A horse has to be able to overtake a running animal.
const top_speed = 5.0

// Meters between horses.
const personal_space = 3.0

type Rider {
  at: Vec,
  velocity: Vec = meters.zero,
  headway: Headway = :free,
  // The index of the last order that they set off on, and their ride for it.
  under_orders: (Size, Ride)? = none,
}

pub type Riders { all: List<Rider>, orders: [Order], scout: Scout }

pub fn Riders.new(ranch: Ranch, starts: [Point], orders: [Order]) -> Riders {
  all = starts.map(point => Rider { at: meters.of(point) })
  Riders { all, orders, scout: Scout(ranch.open_routes) }
}

pub fn Riders.spots(self) -> List<Vec> { @all.map(rider => rider.at) }

// Where each rider wants to be in the next frame.
pub fn Riders.next_steps(
  edit self,
  ranch: Ranch,
  herd: Herd,
  survey: Survey,
  jobs: [Job],
) -> List<Point> {
  // A small flight zone leaves less room, and riders who kept apart would end up around the animal.
  spacing = min(personal_space, herd.flight_zone / 2)
  routes = ranch.open_routes
  List.filled_by(@all.size, i => {
    if jobs[i] is :ordered(order) { return @step_under_orders(i, order, routes) }
    target = work.target(ranch, herd, survey, jobs, i, @all[i].at)
    @step_to_get_free(i, jobs[i], target, routes) else @step_to_work(i, target, spacing, routes)
  })
}

// Takes in where the riders really got to.
pub fn Riders.arrive(edit self, points: [Point]) {
  for i, edit rider in @all {
    rider.velocity = (meters.of(points[i]) - rider.at) / frame_seconds
    rider.at = meters.of(points[i])
  }
}

fn Riders.step_under_orders(edit self, i: Size, order: Size, routes: Routes) -> Point {
  edit rider = @all[i]
  speed = @orders[order].pace.speed
  if edit rider.under_orders is some((begun, ride)) and begun == order {
    return ride.advance(speed, routes)
  }

  var ride = @scout.through(rider.at, @orders[order].points)
  step = ride.advance(speed, routes)
  rider.under_orders = (order, ride)
  step
}

// It's none unless the rider has been caught on a fence.
fn Riders.step_to_get_free(edit self, i: Size, job: Job, target: Vec, routes: Routes) -> Point? {
  edit rider = @all[i]
  rider.headway.update(job, rider.at, target, routes, edit @scout)
  if edit rider.headway is :escaping(_, escape) { escape.advance(top_speed, routes) } else { none }
}

// A rider who has no way to the target waits for the cattle to move.
fn Riders.step_to_work(self, i: Size, target: Vec, spacing: F64, routes: Routes) -> Point {
  rider = @all[i]
  var wish = meters.zero
  if routes.find(rider.at, target) is some(route) {
    wish = meters.direction(rider.at, route.next) * min(route.length * 1.8, top_speed)
  }

  for other in @all { wish += meters.shying(rider.at, other.at, spacing) * 3 }

  stride = rider.velocity.mix(meters.capped(wish, top_speed), 0.45) * frame_seconds
  meters.nearest_point(routes.walk(rider.at, stride))
}

// How riders move.
import ./geometry { Point }
import ./headway { Headway }
import ./herd { Herd }
import ./meters { Vec }
import ./ranch { Ranch }
import ./recording { frame_seconds }
import ./rides { Rides }
import ./roster { Job }
import ./routes { Routes }
import ./survey { Survey }
import ./work

// In meters a second. A horse has to be able to overtake a running animal.
const top_speed = 5.0

// Meters between horses.
const personal_space = 3.0

pub data Rider { at: Vec, velocity: Vec, headway: Headway = :free }

// Where each rider wants to be in the next frame.
pub fn next_steps(
  ranch: Ranch,
  herd: Herd,
  survey: Survey,
  jobs: [Job],
  edit riders: [Rider],
  edit rides: Rides,
) -> List<Point> {
  // A small flight zone leaves less room, and riders who kept apart would end up around the animal.
  spacing = min(personal_space, herd.flight_zone / 2)
  List.filled_by(riders.size, i => {
    at = riders[i].at
    if jobs[i] is :ordered(order) { return rides.next_step(order, at) }
    spot = work.target(ranch, herd, survey, jobs, i, at)
    riders[i].headway.update(jobs[i], at, spot, ranch.open_routes, edit rides)
    if edit riders[i].headway is :escaping(_, escape) {
      return escape.advance(top_speed, ranch.open_routes)
    }

    ride(ranch.open_routes, riders[i], spot, riders, spacing)
  })
}

// A rider who has no way to the target waits for the cattle to move.
fn ride(routes: Routes, rider: Rider, target: Vec, crew: [Rider], spacing: F64) -> Point {
  var wish = meters.zero
  if routes.find(rider.at, target) is some(route) {
    wish = meters.direction(rider.at, route.next) * min(route.length * 1.8, top_speed)
  }

  for other in crew { wish += meters.shying(rider.at, other.at, spacing) * 3 }

  stride = rider.velocity.mix(meters.capped(wish, top_speed), 0.45) * frame_seconds
  meters.nearest_point(routes.walk(rider.at, stride))
}

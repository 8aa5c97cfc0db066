// Frees a rider who's caught on a fence. A rider with a job chooses their way afresh for each
// stride, and beside a fence's end, one stride can change that choice and the next change it back.
// So one who's getting nowhere lays a trail to their work, and follows it as they would an order's.
import ./meters { Vec }
import ./recording { frames_per_second }
import ./rides { Ride, Scout }
import ./roster { Job }
import ./routes { Routes }

// A rider is caught once fences have been in their way for this long, while they stayed within this
// many meters of one spot.
const caught_frames = 2 * frames_per_second
const caught_meters = 2.5

// `near` has the spot that a rider has stayed by, and how many frames they've been hindered there.
pub type Headway = free | near(Vec, Int) | escaping(Job, Ride)

// Takes in where the rider is, and where their job has them make for.
pub fn Headway.update(
  edit self,
  job: Job,
  at: Vec,
  target: Vec,
  routes: Routes,
  edit scout: Scout,
) {
  if self is :escaping(laid_for, ride) and is_same_work(job, laid_for) and ride.goes_on_from(at) {
    return
  }

  if self is :near(spot, frames) and meters.distance(spot, at) <= caught_meters {
    if not is_hindered(at, target, routes) { return }
    self = if frames < caught_frames {
      :near(spot, frames + 1)
    } else {
      :escaping(job, scout.toward(at, target))
    }
  } else {
    self = :near(at, 0)
  }
}

// Two riders who are caught together may trade jobs, and the bunch is still the same way.
fn is_same_work(job: Job, other: Job) -> Bool {
  job == other or (job.is_with_the_bunch() and other.is_with_the_bunch())
}

// Whether they have a way to go, and can't ride straight there.
fn is_hindered(at: Vec, target: Vec, routes: Routes) -> Bool {
  not routes.has_room_for_stride(at, target)
    and routes.find(at, target) is some(route)
    and route.length > caught_meters
}

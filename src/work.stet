// Where each job puts a rider, and the way around to it that doesn't scatter the cattle.
import ./herd { Herd }
import ./meters { Vec }
import ./pushes { Push }
import ./ranch { Ranch }
import ./roster { Job, Side }
import ./routes { Routes, clearance }
import ./survey { Survey }
import ./waiting

// How near a rider comes to the cattle, as a share of the flight zone.
const pushing_share = 0.62
const guarding_share = 0.8
const circling_share = 1.15

// Degrees around the cattle, from straight behind them.
const flank_bearing = 66.0
const circling_step = 35.0

// The spot that a rider's job has them make for.
pub fn target(ranch: Ranch, herd: Herd, survey: Survey, jobs: [Job], rider: Size, at: Vec) -> Vec {
  push = match jobs[rider] {
    :wait => return waiting.post(ranch, herd, at)
    :fetch(stray) => survey.push_for(ranch, herd.animals[stray])
    :drive | :flank(_) => survey.bunch?.push else panic("these jobs need a bunch")
    :ordered(_) => panic("a rider under orders has no job")
  }

  work = Work { routes: ranch.open_routes, push, flight_zone: herd.flight_zone }
  post = match jobs[rider] {
    :drive =>
      work.driving_post(jobs[..rider].count(job => job is :drive), jobs.count(job => job is :drive))
    :flank(side) => work.flank_post(side)
    else => work.behind(push.center)
  }

  work.approach(at, post)
}

type Work { routes: read Routes, push: read Push, flight_zone: F64 }

// Drivers split the bunch into lanes, and each gets behind the last animal in their own. That makes
// them weave back and forth behind the herd.
fn Work.driving_post(self, lane: Int, lanes: Int) -> Vec {
  across = @push.heading().perpendicular()
  spots = @push.spots.sorted_by(spot => spot.dot(across))
  own = spots[lane * spots.size / lanes..((lane + 1) * spots.size).ceil_div(lanes)]
  @behind(own.max_by(spot => @lag(spot)) else panic("every lane has an animal"))
}

// Being wide of the bunch counts too, since such an animal is the next to be left behind.
fn Work.lag(self, spot: Vec) -> F64 {
  meters.distance(spot, @push.center) * 0.5 - (spot - @push.center).dot(@push.heading())
}

fn Work.behind(self, animal: Vec) -> Vec {
  @reach(animal, meters.direction(@push.goal, animal), @flight_zone * pushing_share)
}

// Just inside the flight zone, off the bunch's hip. Where a fence guards that side already, the
// rider drops back toward the rear.
fn Work.flank_post(self, side: Side) -> Vec {
  rear = -@push.heading()
  for share in [1.0, 0.8, 0.6, 0.4, 0.2] {
    bearing = meters.turned(
      rear,
      flank_bearing * share * match side {
        :left => 1.0
        :right => -1.0
      },
    )
    post = @push.center + bearing * @standoff(bearing, guarding_share)
    if @routes.is_in_sight(@push.center, post + bearing) { return post }
  }

  @reach(@push.center, rear, @standoff(rear, guarding_share))
}

// A rider whose post is around the other side of the cattle circles them outside the flight zone.
fn Work.approach(self, from: Vec, post: Vec) -> Vec {
  bearing = meters.direction(@push.center, from)
  wanted = meters.direction(@push.center, post)
  degrees = bearing.cross(wanted).atan2(bearing.dot(wanted)).to_degrees()

  // From farther out, they ride along the tangent to that circle.
  radius = @standoff(bearing, circling_share)
  tangent = (radius / max(meters.distance(@push.center, from), radius)).acos().to_degrees()
  step = max(circling_step, tangent)
  if degrees.abs() <= step or not @routes.is_in_sight(from, @push.center) { return post }

  next = meters.turned(bearing, step.copysign(degrees))
  @reach(@push.center, next, @standoff(next, circling_share))
}

// How far from the center, along a bearing, no animal is nearer than that share of the flight zone.
fn Work.standoff(self, bearing: Vec, share: F64) -> F64 {
  gap = @flight_zone * share
  var distance = gap
  for spot in @push.spots {
    offset = spot - @push.center
    aside = min(offset.cross(bearing).abs(), gap)
    distance = max(distance, offset.dot(bearing) + (gap * gap - aside * aside).sqrt())
  }

  distance
}

// The spot that far along a bearing, or just short of the first fence on the way.
fn Work.reach(self, from: Vec, bearing: Vec, distance: F64) -> Vec {
  var left = distance
  while left > 0.1 and not @routes.is_in_sight(from, from + bearing * (left + clearance)) {
    left *= 0.9
  }

  from + bearing * left
}

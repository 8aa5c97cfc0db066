// Which way to move some cattle.
import ./meters { Vec }
import ./ranch { Ranch }

// Animals to move together, and the spot to move them toward.
pub data Push { spots: List<Vec>, center: Vec, goal: Vec }

// The shortest way grazes the ends of fences, which would split the cattle, so this swings wide of
// them. The two posts of a gate cancel out when the cattle are headed between them.
pub fn Push.new(take spots: List<Vec>, center: Vec, waypoint: Vec, ranch: Ranch) -> Push {
  heading = meters.direction(center, waypoint)
  distance = meters.distance(center, waypoint)
  half_width = 1.5 + 1.2 * F64(spots.size).sqrt()
  var left = 0.0, right = 0.0
  for post in ranch.fences.flat_map(fence => [meters.of(fence.from), meters.of(fence.to)]) {
    ahead = heading.dot(post - center)
    aside = heading.cross(post - center)
    if not (0 < ahead < distance + 2) or aside.abs() >= half_width { continue }
    if not ranch.open_routes.is_in_sight(center, post - heading * 0.2) { continue }
    swing = (half_width - aside.abs()).atan2(max(ahead, half_width)).to_degrees()
    if aside > 0 { left = max(left, swing) } else { right = max(right, swing) }
  }

  Push {
    spots,
    center,
    goal: center + meters.turned(heading, right - left) * max(distance, half_width),
  }
}

pub fn Push.heading(self) -> Vec { meters.direction(@center, @goal) }

// For cattle whose next gate is `leg`.
pub fn toward_gate(take spots: List<Vec>, leg: Size, ranch: Ranch) -> Push {
  // The mean of their places may be across a fence from all of them, so steer by a real animal.
  mean = meters.mean(spots)
  middlemost = spots.min_by(spot => meters.distance(spot, mean)) else panic("the bunch isn't empty")
  center = if ranch.open_routes.is_in_sight(middlemost, mean) { mean } else { middlemost }
  Push(spots, center, way_to_gate(ranch, center, leg), ranch)
}

// The way leads through another gate only for cattle that have no other.
pub fn way_to_gate(ranch: Ranch, from: Vec, leg: Size) -> Vec {
  aim = ranch.aim_at_gate(from, leg)
  if aim.is_lined_up { return aim.spot() }
  route = ranch.shut_routes.find(from, aim.spot()) else ranch.open_routes.find(from, aim.spot())
  route?.next else aim.spot()
}

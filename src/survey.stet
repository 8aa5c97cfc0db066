// What the riders see when they look over the herd: a main bunch, and the strays.
import graph
import ./herd { Animal }
import ./meters { Vec }
import ./mouths
import ./ranch { Ranch }
import ./roster { Job }

// An animal isn't worth a rider of its own until it's this many meters from the bunch, or from the
// pen's gate if the bunch has gone in.
const straying_distance = 12.0

// One rider is enough for this many animals.
const few = 3

// Animals to move together, and the spot to move them toward.
pub data Push { spots: List<Vec>, center: Vec, goal: Vec }

// The shortest way grazes the ends of fences, which would split the cattle, so this swings wide of
// them. The two posts of a gate cancel out when the cattle are headed between them.
fn Push.new(take spots: List<Vec>, center: Vec, waypoint: Vec, ranch: Ranch) -> Push {
  heading = meters.direction(center, waypoint)
  distance = meters.distance(center, waypoint)
  half_width = 1.5 + 1.2 * F64(spots.size).sqrt()
  var left = 0.0, right = 0.0
  for post in ranch.fences.flat_map(fence => [meters.of(fence.from), meters.of(fence.to)]) {
    ahead = heading.dot(post - center)
    aside = heading.cross(post - center)
    if not (0 < ahead < distance + 2) or aside.abs() >= half_width { continue }
    if not ranch.open_routes.is_in_sight(center, post - heading * 0.2) { continue }
    swing = (half_width - aside.abs()).atan2(max(ahead, half_width)).to_degrees()
    if aside > 0 { left = max(left, swing) } else { right = max(right, swing) }
  }

  Push {
    spots,
    center,
    goal: center + meters.turned(heading, right - left) * max(distance, half_width),
  }
}

pub fn Push.heading(self) -> Vec { meters.direction(@center, @goal) }

// Each animal is one of these. A straggler is pushed along with the bunch. One that a rider is
// bringing in stays a stray until it has joined the bunch, so that nobody else goes after it. One
// that's ahead has passed the bunch's next gate, and is left to wait.
pub type Standing = bunched | straggling | stray | ahead

// `leg` is the index of its next gate.
pub data Bunch { push: Push, leg: Size }

pub data Survey {
  // There's none once only strays are left.
  bunch: Bunch?,
  standings: List<Standing>,
  // Animals that keep company with each other have the same number here.
  groups: List<Size>,
}

// The jobs and the `earlier` standings are the last frame's. The first frame has no standings.
pub fn Survey.new(
  ranch: Ranch,
  animals: [Animal],
  jobs: [Job],
  earlier: [Standing] = [],
) -> Survey {
  groups = find_groups(animals)
  var unpenned = List.filled(animals.size, 0), has_the_tail = List.filled(animals.size, false)
  for i, animal in animals {
    if animal.is_penned(ranch) { continue }
    unpenned[groups[i]] += 1
    if is_at_the_pen(ranch, animal.at) and earlier.get(i) != :stray {
      has_the_tail[groups[i]] = true
    }
  }

  // Once any animal is in the pen, a few that are still out are the bunch only if they're its tail.
  is_penning = animals.any(animal => animal.is_penned(ranch))
  are_few = unpenned.map(count => is_penning and 0 < count <= few)
  are_fetched =
    List.filled_by(animals.size, group => are_few[group] and has_a_rider(group, groups, jobs))
  eligible = List.filled_by(animals.size, group => {
    is_astray = are_fetched[group] or (are_few[group] and not has_the_tail[group])
    if is_astray { 0 } else { unpenned[group] }
  })

  main_group = eligible.find_max_by(count => count) else panic("the herd isn't empty")
  if eligible[main_group] == 0 {
    standings = animals.map(animal => if animal.is_penned(ranch) { Standing.ahead } else { :stray })
    return Survey { bunch: none, standings, groups }
  }

  // While the main group files through a gate, the bunch is the part that's still behind it.
  var leg = ranch.gates.size, core = List<Vec>()
  for i, animal in animals {
    if groups[i] == main_group { leg = min(leg, animal.leg) }
  }

  for i, animal in animals {
    if groups[i] == main_group and animal.leg == leg { core.push(animal.at) }
  }

  var standings = List<Standing>(), spots = List<Vec>()
  for i, animal in animals {
    standing: Standing = if are_fetched[groups[i]] and not animal.is_penned(ranch) {
      :stray
    } else if animal.leg > leg {
      :ahead
    } else if groups[i] == main_group {
      :bunched
    } else if animal.leg == leg
        and not has_a_rider(groups[i], groups, jobs)
        and is_close(ranch, animal.at, core) {
      :straggling
    } else {
      :stray
    }

    standings.push(standing)
    if standing is :bunched | :straggling { spots.push(animal.at) }
  }

  // The mean of their places may be across a fence from all of them, so steer by a real animal.
  mean = meters.mean(spots)
  middlemost = spots.min_by(spot => meters.distance(spot, mean)) else panic("the bunch isn't empty")
  center = if ranch.open_routes.is_in_sight(middlemost, mean) { mean } else { middlemost }
  push = Push(spots, center, way_to_gate(ranch, center, leg), ranch)
  Survey { bunch: Bunch { push, leg }, standings, groups }
}

// A stray is taken to the bunch, or straight to its next gate if that's nearer or comes first. It
// isn't taken back through a mouth, any more than through a gate.
pub fn Survey.push_for(self, ranch: Ranch, stray: Animal) -> Push {
  var goal = way_to_gate(ranch, stray.at, stray.leg)
  if @bunch is some(bunch)
      and stray.leg == bunch.leg
      and ranch.shut_routes.find(stray.at, bunch.push.center) is some(route) {
    gate = meters.middle(ranch.gates[bunch.leg].gateway)
    if route.length < meters.distance(stray.at, gate)
        and not mouths.is_back_through_one(
          ranch.mouths[stray.leg],
          ranch.shut_routes,
          stray.at,
          bunch.push.center,
        ) {
      goal = route.next
    }
  }

  Push([stray.at], stray.at, goal, ranch)
}

fn is_at_the_pen(ranch: Ranch, at: Vec) -> Bool {
  meters.distance_to(ranch.pen_gateway(), at) <= straying_distance
}

fn find_groups(animals: [Animal]) -> List<Size> {
  var groups = graph.UnionFind.new()
  for i, animal in animals {
    for neighbor in animal.neighbors { _ = groups.union(i, neighbor) }
  }

  groups.labels(animals.size)
}

// Whether a rider is fetching any animal of the group.
pub fn has_a_rider(group: Size, groups: [Size], jobs: [Job]) -> Bool {
  claim every job in jobs {
    if not result and job is :fetch(stray) { stray < groups.size and groups[stray] != group }
  }

  jobs.any(job => job is :fetch(stray) and groups[stray] == group)
}

fn is_close(ranch: Ranch, at: Vec, bunch: [Vec]) -> Bool {
  bunch.any(
    spot => meters.distance(at, spot) < straying_distance
      and ranch.open_routes.is_in_sight(at, spot)
  )
}

// The way leads through another gate only for cattle that have no other.
fn way_to_gate(ranch: Ranch, from: Vec, leg: Size) -> Vec {
  aim = ranch.aim_at_gate(from, leg)
  if aim.is_lined_up { return aim.spot() }
  route = ranch.shut_routes.find(from, aim.spot()) else ranch.open_routes.find(from, aim.spot())
  route?.next else aim.spot()
}

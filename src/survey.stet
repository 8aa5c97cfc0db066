// What the riders see when they look over the herd: a main bunch, and the strays.
import graph
import ./herd { Animal }
import ./meters { Vec }
import ./mouths
import ./pushes { Push }
import ./ranch { Ranch }
import ./roster { Job }

// An animal isn't worth a rider of its own until it's this many meters from the bunch, or from the
// pen's gate if the bunch has gone in.
const straying_distance = 12.0

// One rider is enough for this many animals.
const few = 3

// Each animal is one of these. A straggler is pushed along with the bunch. One that a rider is
// bringing in stays a stray until it has joined the bunch, so that nobody else goes after it. One
// that's ahead has passed the bunch's next gate, and is left to wait.
pub type Standing = bunched | straggling | stray | ahead

// `leg` is the index of its next gate.
pub data Bunch { push: Push, leg: Size }

pub data Survey {
  // There's none once only strays are left.
  bunch: Bunch?,
  standings: List<Standing>,
  // Animals that keep company with each other have the same number here.
  groups: List<Size>,
}

// The jobs and the `earlier` standings are the last frame's. The first frame has no standings.
pub fn Survey.new(
  ranch: Ranch,
  animals: [Animal],
  jobs: [Job],
  earlier: [Standing] = [],
) -> Survey {
  groups = find_groups(animals)
  by_number = size_up(ranch, animals, groups, jobs, earlier)
  core = find_core(animals, groups, by_number) else {
    standings = animals.map(animal => if animal.is_penned(ranch) { Standing.ahead } else { :stray })
    return Survey { bunch: none, standings, groups }
  }

  standings =
    List.filled_by(animals.size, i => judge(ranch, animals[i], by_number[groups[i]], core))
  Survey { bunch: gather(ranch, animals, standings, core.leg), standings, groups }
}

// A stray is taken to the bunch, or straight to its next gate if that's nearer or comes first. It
// isn't taken back through a mouth, any more than through a gate.
pub fn Survey.push_for(self, ranch: Ranch, stray: Animal) -> Push {
  var goal = pushes.way_to_gate(ranch, stray.at, stray.leg)
  if @bunch is some(bunch)
      and stray.leg == bunch.leg
      and ranch.shut_routes.find(stray.at, bunch.push.center) is some(route) {
    gate = meters.middle(ranch.gates[bunch.leg].gateway)
    if route.length < meters.distance(stray.at, gate)
        and not mouths.is_back_through_one(
          ranch.mouths[stray.leg],
          ranch.shut_routes,
          stray.at,
          bunch.push.center,
        ) {
      goal = route.next
    }
  }

  Push([stray.at], stray.at, goal, ranch)
}

// The number of each animal's group. They count from 0, with none skipped.
fn find_groups(animals: [Animal]) -> List<Size> {
  var joined = graph.UnionFind.new()
  for i, animal in animals {
    for neighbor in animal.neighbors { _ = joined.union(i, neighbor) }
  }

  // Each group is known by one of its animals, and they're numbered in that order.
  roots = joined.labels(animals.size)
  var numbers = List<Size>.filled(animals.size, 0), count = 0
  for i, root in roots {
    if root != i { continue }
    numbers[i] = count
    count += 1
  }

  roots.map(root => numbers[root])
}

// Animals that keep company with each other.
data Group {
  number: Size,
  // How many are outside the pen.
  unpenned: Int = 0,
  // Whether any of those is at the pen's gate, and didn't come there as a stray.
  has_the_tail: Bool = false,
  has_a_rider: Bool = false,
  // Whether they're only a few, and some of the herd is in the pen already.
  is_remnant: Bool = false,
}

fn Group.is_fetched_remnant(self) -> Bool { @is_remnant and @has_a_rider }

// A remnant is the bunch only if it's the bunch's tail, and has no rider.
fn Group.may_be_the_bunch(self) -> Bool {
  if @is_remnant { @has_the_tail and not @has_a_rider } else { @unpenned > 0 }
}

// Each group, in order of their numbers.
fn size_up(
  ranch: Ranch,
  animals: [Animal],
  groups: [Size],
  jobs: [Job],
  earlier: [Standing],
) -> List<Group> {
  last = groups.max() else panic("the herd isn't empty")
  var found = List.filled_by(last + 1, number => Group { number })
  for i, animal in animals {
    if animal.is_penned(ranch) { continue }
    edit group = found[groups[i]]
    group.unpenned += 1
    if is_at_the_pen(ranch, animal.at) and earlier.get(i) != :stray { group.has_the_tail = true }
  }

  for job in jobs {
    if job is :fetch(stray) { found[groups[stray]].has_a_rider = true }
  }

  is_penning = animals.any(animal => animal.is_penned(ranch))
  for edit group in found { group.is_remnant = is_penning and 0 < group.unpenned <= few }
  found
}

// The heart of the bunch: the main group's number, its next gate, and where its animals stand.
data Core { group: Size, leg: Size, spots: List<Vec> }

// It's the largest group that may be the bunch. While that files through a gate, it's the part
// that's still behind it.
fn find_core(animals: [Animal], groups: [Size], by_number: [Group]) -> Core? {
  main = try by_number.filter(group => group.may_be_the_bunch()).max_by(group => group.unpenned)
  var members = List<Size>()
  for i, group in groups {
    if group == main.number { members.push(i) }
  }

  leg = members.map(i => animals[i].leg).min() else panic("a group isn't empty")
  spots = members.filter(i => animals[i].leg == leg).map(i => animals[i].at)
  Core { group: main.number, leg, spots }
}

fn judge(ranch: Ranch, animal: Animal, group: Group, core: Core) -> Standing {
  if group.is_fetched_remnant() and not animal.is_penned(ranch) { return :stray }
  if animal.leg > core.leg { return :ahead }
  if group.number == core.group { return :bunched }
  is_near =
    animal.leg == core.leg and not group.has_a_rider and is_close(ranch, animal.at, core.spots)
  if is_near { :straggling } else { :stray }
}

// The bunch is its core and the stragglers.
fn gather(ranch: Ranch, animals: [Animal], standings: [Standing], leg: Size) -> Bunch {
  var spots = List<Vec>()
  for i, standing in standings {
    if standing is :bunched | :straggling { spots.push(animals[i].at) }
  }

  Bunch { push: pushes.toward_gate(spots, leg, ranch), leg }
}

fn is_at_the_pen(ranch: Ranch, at: Vec) -> Bool {
  meters.distance_to(ranch.pen_gateway(), at) <= straying_distance
}

fn is_close(ranch: Ranch, at: Vec, bunch: [Vec]) -> Bool {
  bunch.any(
    spot => meters.distance(at, spot) < straying_distance
      and ranch.open_routes.is_in_sight(at, spot)
  )
}

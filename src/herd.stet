// How cattle behave. Each urge is a velocity in meters a second, and an animal follows their sum.
// They don't know the way to the pen, so they only graze until a rider moves them.
import random
import vectors { vec2 }
import ./crowd
import ./geometry { Point, Segment, segment }
import ./meters { Vec }
import ./openings
import ./ranch { Aim, Ranch }
import ./recording { frame_seconds, frames_per_second }

const walking_speed = 1.7
const top_speed = 2.6
const grazing_speed = 0.12

// These are in meters.
const company_reach = 7.0
const personal_space = 2.6
const barrier_shyness = 2.2

// How near an opening is when an animal makes for it, and how far it walks on from one, in
// meters. An opening is a gate or a mouth.
const opening_notice = 14.0
const opening_clearing = 8.0

// How often an animal is picked to break away, which it does if it's being pushed just then.
const breakaways_per_second = 0.05
const breakaway_frames = 13 * frames_per_second

// An animal that's pinned against the fences for this long dashes out, past the riders.
const patience_frames = 3 * frames_per_second
const dash_frames = 5 * frames_per_second

// Cattle count as driven for this long after a rider last moved them, or any of their company.
const driven_frames = 10 * frames_per_second

type Dash { heading: Vec, frames_left: Int }

// An animal breaks away once at most, so that a drive can end.
type Temper = restless | bolting(Vec, Int) | settled

pub type Animal {
  pub readonly at: Vec,
  // How many of the gates it has behind it, which is also the index of its next one.
  pub readonly leg: Size,
  // The animals that it keeps company with.
  pub readonly neighbors: List<Size> = [],
  velocity: Vec = meters.zero,
  grazing_heading: Vec,
  temper: Temper = :restless,
  frames_left_driven: Int = 0,
  frames_pinned: Int = 0,
  dash: Dash? = none,
}

pub fn Animal.is_penned(self, ranch: Ranch) -> Bool { @leg == ranch.gates.size }

pub type Herd { pub readonly animals: List<Animal>, pub readonly flight_zone: F64, rng: random.Rng }

pub fn Herd.new(ranch: Ranch, cattle: [Point], flight_zone: F64, seed: Int) -> Herd {
  var rng = random.new(seed)
  animals = cattle.map(point => Animal {
    at: meters.of(point),
    leg: starting_leg(ranch, point),
    grazing_heading: meters.turned(vec2(1.0, 0.0), rng.float() * 360),
  })

  var herd = Herd { animals, flight_zone, rng }
  herd.find_neighbors(ranch)
  herd
}

// A stray may start in a later paddock than the herd does.
fn starting_leg(ranch: Ranch, point: Point) -> Size {
  if ranch.pen.contains(point) { return ranch.gates.size }
  for gate in 0..ranch.gates.size {
    if ranch.can_reach_gate(meters.of(point), gate) { return gate }
  }

  // It's off the course, such as in a pocket behind a gate.
  0
}

// Where each animal wants to be in the next frame.
pub fn Herd.next_steps(edit self, ranch: Ranch, riders: [Vec]) -> List<Point> {
  @change_moods(ranch, riders)
  driven = @animals.map(animal => animal.frames_left_driven)
  for edit animal in @animals {
    fleeing = flight(animal.at, ranch, riders, @flight_zone)
    animal.escape_corners(ranch, fleeing)
    animal.frames_left_driven = if fleeing == meters.zero {
      in_company = animal.neighbors.map(i => driven[i]).max() else 0
      max(max(animal.frames_left_driven, in_company) - 1, 0)
    } else {
      driven_frames
    }
  }

  @animals.map(animal => {
    wish = meters.capped(@urges(animal, ranch, riders), top_speed)
    stride = animal.velocity.mix(wish, 0.35) * frame_seconds
    meters.nearest_point(ranch.open_routes.walk(animal.at, stride))
  })
}

// Takes in where the animals really got to.
pub fn Herd.arrive(edit self, ranch: Ranch, cattle: [Point]) {
  for i, edit animal in @animals {
    animal.leg = leg_after(ranch, animal.leg, segment(meters.nearest_point(animal.at), cattle[i]))
    animal.velocity = (meters.of(cattle[i]) - animal.at) / frame_seconds
    animal.at = meters.of(cattle[i])
  }

  @find_neighbors(ranch)
}

fn leg_after(ranch: Ranch, leg: Size, step: Segment) -> Size {
  if ranch.pen.contains(step.to) { return ranch.gates.size }
  last = ranch.gates.size - 1
  before = min(leg, last)

  // A stride can pass several gates.
  var next = before
  while next < last and ranch.gates[next].gateway.crossing(step) == :forward { next += 1 }
  if next > before { return next }
  ranch.gates[..before].find_where(gate => gate.gateway.crossing(step) == :backward) else before
}

fn Herd.find_neighbors(edit self, ranch: Ranch) {
  found =
    crowd.neighbors(@animals.map(animal => animal.at), company_reach, ranch.open_routes.barriers)
  for i, neighbors in take found { @animals[i].neighbors = neighbors }
}

fn Herd.change_moods(edit self, ranch: Ranch, riders: [Vec]) {
  for edit animal in @animals {
    animal.grazing_heading = meters.turned(animal.grazing_heading, @rng.normal() * 12)
    if animal.temper is :bolting(heading, frames) {
      animal.temper = if frames > 0 { :bolting(heading, frames - 1) } else { :settled }
    }
  }

  if not @rng.chance(breakaways_per_second * frame_seconds) { return }
  swerve = if @rng.chance(0.5) { 100.0 } else { -100.0 }
  edit animal = @animals[@rng.below(@animals.size)]
  away = flight(animal.at, ranch, riders, @flight_zone).normalize() else return
  if animal.temper is :restless and not animal.is_penned(ranch) {
    animal.temper = :bolting(meters.turned(away, swerve), breakaway_frames)
  }
}

// Nobody can get behind an animal that's deep in a corner, so without this it would stay there.
fn Animal.escape_corners(edit self, ranch: Ranch, fleeing: Vec) {
  if @dash is some(dash) {
    @dash = if dash.frames_left > 0 {
      Dash { ..dash, frames_left: dash.frames_left - 1 }
    } else {
      none
    }

    return
  }

  outward = off_the_barriers(@at, ranch.open_routes.barriers)
  is_pinned = not @is_penned(ranch) and fleeing.dot(outward) < -0.3 and @velocity.length() < 0.35
  @frames_pinned = if is_pinned { @frames_pinned + 1 } else { max(@frames_pinned - 1, 0) }
  if @frames_pinned < patience_frames { return }

  @frames_pinned = 0
  for degrees in [0.0, 15, -15, 30, -30, 50, -50, 70, -70, 90, -90] {
    heading = meters.turned(outward.normalize_or_zero(), degrees)
    if ranch.open_routes.is_in_sight(@at, @at + heading * company_reach) {
      @dash = Dash { heading, frames_left: dash_frames }
      return
    }
  }
}

fn Herd.urges(self, animal: Animal, ranch: Ranch, riders: [Vec]) -> Vec {
  fleeing = flight(animal.at, ranch, riders, @flight_zone)
  spacing = @elbow_room(animal) + off_the_barriers(animal.at, ranch.open_routes.barriers)
  if animal.dash is some(dash) { return spacing + dash.heading * top_speed }
  if animal.is_penned(ranch) { return spacing + fleeing + to_the_feed(animal.at, ranch) }
  if animal.temper is :bolting(heading, _) { return spacing + fleeing + heading * top_speed }

  moving = fleeing + @company(animal, alarm: min(fleeing.length(), 1.0))
  urge = spacing + moving + animal.grazing_heading * grazing_speed

  // If gates drew grazing cattle too, they'd follow each other all the way to the pen.
  if animal.frames_left_driven == 0 { return urge }
  urge
    + through_the_gate(animal, ranch, moving)
    + out_of_the_gateway(animal, ranch)
    + through_the_mouths(animal, ranch, moving)
}

// Away from each rider in the flight zone, and faster the deeper in they are. A rider who's across
// a fence is less alarming.
fn flight(at: Vec, ranch: Ranch, riders: [Vec], flight_zone: F64) -> Vec {
  var urge = meters.zero
  for rider in riders {
    depth = 1 - meters.distance(rider, at) / flight_zone
    if depth <= 0 { continue }
    exposure = if ranch.open_routes.is_in_sight(rider, at) { 1.0 } else { 0.3 }
    urge += meters.direction(rider, at) * walking_speed * (0.35 + depth) * exposure
  }

  urge
}

// Cattle follow their neighbors, and close up when they're alarmed. They follow at less than their
// neighbors' speed, so a herd that's left alone comes to a stop.
fn Herd.company(self, animal: Animal, alarm: F64) -> Vec {
  if animal.neighbors.is_empty() { return meters.zero }
  center = meters.mean(animal.neighbors.map(i => @animals[i].at))
  drift =
    meters.mean(animal.neighbors.map(i => @animals[i].velocity * @animals[i].velocity.length()))
  pace = max(drift.length().sqrt() * 0.97 - 0.1, 0.0) * (1 - 0.6 * alarm)
  drift.normalize_or_zero() * pace
    + meters.capped((center - animal.at) / 4, 1) * (0.08 + 0.5 * alarm)
}

fn Herd.elbow_room(self, animal: Animal) -> Vec {
  var urge = meters.zero
  for i in animal.neighbors {
    urge += meters.shying(animal.at, @animals[i].at, personal_space) * 2.4
  }

  urge
}

fn off_the_barriers(at: Vec, barriers: [Segment]) -> Vec {
  var urge = meters.zero
  for barrier in barriers {
    urge += meters.shying(at, meters.nearest_on(barrier, at), barrier_shyness)
  }

  meters.capped(urge, 1) * 1.5
}

fn through_the_gate(animal: Animal, ranch: Ranch, moving: Vec) -> Vec {
  gateway = ranch.gates[animal.leg].gateway
  if meters.has_room(animal.at, opening_notice, [gateway]) { return meters.zero }
  aim = ranch.aim_at_gate(animal.at, animal.leg)
  into_the_opening(animal.at, ranch, aim, moving, eagerness: min(moving.length(), 1.5))
}

fn out_of_the_gateway(animal: Animal, ranch: Ranch) -> Vec {
  if animal.leg == 0 { return meters.zero }
  out_of_the_opening(animal.at, ranch.gates[animal.leg - 1].gateway)
}

// Into the nearest mouth ahead, and on from the nearest behind. An animal that's pushed past an
// alley's mouth may end up alongside the alley, so the pull grows with the push, however hard.
fn through_the_mouths(animal: Animal, ranch: Ranch, moving: Vec) -> Vec {
  (at, routes) = (animal.at, ranch.shut_routes)
  near = ranch.mouths[animal.leg]
    .filter(mouth => meters.distance(at, mouth.passage.spot) <= opening_notice)
    .sorted_by(mouth => meters.distance(at, mouth.passage.spot))
  ahead =
    near.first_where(each => each.is_ahead_of(at) and routes.is_in_sight(at, each.passage.before))
  behind =
    near.first_where(each => not each.is_ahead_of(at) and routes.is_in_sight(at, each.passage.spot))

  var urge = meters.zero
  if ahead is some(mouth) {
    aim = ranch.aim_through(at, mouth.line, mouth.passage)
    urge += into_the_opening(at, ranch, aim, moving, eagerness: moving.length() * 1.5)
  }

  if behind is some(mouth) { urge += out_of_the_opening(at, mouth.line) }
  urge
}

// An animal that's already on the move makes for an opening that it sees ahead.
fn into_the_opening(at: Vec, ranch: Ranch, aim: Aim, moving: Vec, eagerness: F64) -> Vec {
  distance = meters.distance(at, aim.passage.spot)
  if distance > opening_notice { return meters.zero }
  heading = meters.direction(at, aim.spot())
  if not ranch.open_routes.is_in_sight(at, aim.spot()) { return meters.zero }
  willingness = (1 + heading.dot(moving.normalize_or_zero())) / 2

  // Right at the opening, the pull has to overcome the animal's shyness of both posts.
  pull = if distance < 3 { 2.0 } else { 0.6 }
  heading * eagerness * pull * willingness
}

// One that has just come through an opening walks on, to make way for those behind.
fn out_of_the_opening(at: Vec, opening: Segment) -> Vec {
  openings.forward(opening) * max(1 - meters.distance_to(opening, at) / opening_clearing, 0.0)
}

fn to_the_feed(at: Vec, ranch: Ranch) -> Vec { meters.capped((ranch.feed() - at) / 9, 1.1) }

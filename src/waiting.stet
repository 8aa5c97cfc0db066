// Where a rider waits while others bring in the last strays. The fences may leave no perfect spot,
// so each one has a cost, and the rider makes for the cheapest.
import vectors { vec2 }
import ./herd { Animal, Herd }
import ./meters { Vec }
import ./ranch { Ranch }
import ./routes { clearance }

// Cattle wander, so a rider likes to give them this many meters more than the flight zone.
const leeway = 5.0

// What each of these costs at its worst, as a ride of so many berths. A rider who stays in a
// stray's way holds it up for good, so they'd rather ride past it, and they'd do either sooner than
// oust an animal from the pen.
const passing_cost = 25.0
const blocking_cost = 100.0
const ousting_cost = 1000.0

// Every animal that's outside the pen is taken to be a stray.
pub fn post(ranch: Ranch, herd: Herd, from: Vec) -> Vec {
  outlook = Outlook(ranch, herd)
  var best = from, least = outlook.cost_of_staying(from)
  if least == 0 { return from }

  // Finding a trail is slow, so the spots are tried in order of the least that they could cost.
  offers = outlook.spots(from)
    .map(spot => (spot, outlook.cost_of_staying(spot) + meters.distance(from, spot)))
  for (spot, at_least) in offers.sorted_by(offer => offer.1) {
    if at_least >= least { break }
    trail = ranch.open_routes.trail(from, spot) else continue
    cost = outlook.cost_of_staying(spot) + outlook.cost_of_riding(trail)
    if cost < least {
      best = spot
      least = cost
    }
  }

  best
}

data Circle { center: Vec, radius: F64 }

type Outlook {
  ranch: read Ranch,
  // The trail that each stray is likely to be taken along, from where it stands.
  ways: List<List<Vec>>,
  // A rider in one of these is behind a penned animal, and near enough to the gate to push it out.
  behind_the_penned: List<Circle>,
  // How many meters a rider would like to keep from the strays' ways.
  berth: F64,
  // How near the pen's gate a rider has to be to push an animal out of it.
  ousting_reach: F64,
}

fn Outlook.new(ranch: Ranch, herd: Herd) -> Outlook {
  ousting_reach = herd.flight_zone + leeway / 2
  var ways = List<List<Vec>>(), behind_the_penned = List<Circle>()
  for animal in herd.animals {
    if not animal.is_penned(ranch) {
      ways.push(way_to_the_pen(ranch, animal))
      continue
    }

    exit = meters.nearest_on(ranch.pen_gateway(), animal.at)
    radius = (ousting_reach - meters.distance(exit, animal.at)) / 2
    center = animal.at + meters.direction(exit, animal.at) * radius
    if radius > 0 { behind_the_penned.push(Circle { center, radius }) }
  }

  Outlook { ranch, ways, behind_the_penned, berth: herd.flight_zone + leeway, ousting_reach }
}

fn way_to_the_pen(ranch: Ranch, stray: Animal) -> List<Vec> {
  var way: List<Vec> = [stray.at]
  for gate in stray.leg..ranch.gates.size {
    at = way[way.size - 1]
    passage = ranch.aim_at_gate(at, gate).passage
    trail =
      ranch.shut_routes.trail(at, passage.before) else ranch.open_routes.trail(at, passage.before)
    if trail is some(bends) { way.extend(bends[1..]) }
    way.push(passage.after)
  }

  way
}

// The spots that are worth a look: around the rider, beside each way, at the fences' ends and in
// the pen's corners. None of them moves with the rider, who would then dither between two.
fn Outlook.spots(self, from: Vec) -> List<Vec> {
  var spots = copy @ranch.open_routes.turns
  spots += grid_around(from, @berth / 4)
  for way in @ways { spots += way.flat_map(bend => ring(bend, @berth * 1.1)) }
  for side in @ranch.pen.sides() {
    onward = meters.direction(meters.of(side.from), meters.of(side.to))
    spots.push(meters.of(side.from) + onward + onward.perpendicular())
  }

  spots.filter(spot => meters.has_room(spot, clearance, @ranch.open_routes.barriers))
}

fn grid_around(center: Vec, spacing: F64) -> List<Vec> {
  nearest = vec2((center.x / spacing).round(), (center.y / spacing).round())
  List.filled_by(11 * 11, i => (nearest + vec2(F64(i % 11 - 5), F64(i / 11 - 5))) * spacing)
}

fn ring(center: Vec, radius: F64) -> List<Vec> {
  List.filled_by(12, hour => center + meters.turned(vec2(radius, 0.0), F64(hour * 30)))
}

// Costs are in meters of riding. The penned cattle shift about a rider who stays among them, so
// it doesn't matter where they stand now.
fn Outlook.cost_of_staying(self, spot: Vec) -> F64 {
  blocking = @ways.map(way => @crowding(meters.distance_to_trail(way, spot))).max() else 0
  from_the_gate = meters.distance_to(@ranch.pen_gateway(), spot)
  is_in_the_pen = @ranch.pen.contains(meters.nearest_point(spot))
  ousting = if is_in_the_pen { max(1 - from_the_gate / @ousting_reach, 0.0) } else { 0.0 }
  (blocking * blocking_cost + ousting * ousting_cost) * @berth
}

// No trail can help where it starts, so only the harm that it adds counts.
fn Outlook.cost_of_riding(self, trail: [Vec]) -> F64 {
  meters.trail_length(trail) + @harm(trail) - @harm(trail[..1])
}

fn Outlook.harm(self, trail: [Vec]) -> F64 {
  passing = @ways.sum(way => @crowding(meters.distance_to_trail(trail, way[0])))
  var deepest = 0.0
  for circle in @behind_the_penned {
    deepest = max(deepest, circle.radius - meters.distance_to_trail(trail, circle.center))
  }

  (passing * passing_cost + deepest / @ousting_reach * ousting_cost) * @berth
}

// It grows from nothing at a berth away to 1 on contact, and slowly at first.
fn Outlook.crowding(self, distance: F64) -> F64 { max(1 - distance / @berth, 0.0).powi(2) }

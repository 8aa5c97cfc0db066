// Where a rider waits while others bring in the last strays. The fences may leave no perfect spot,
// so each one has a cost, and the rider makes for the cheapest.
import vectors { vec2 }
import ./herd { Animal, Herd }
import ./meters { Vec }
import ./ranch { Ranch }

// A stray wanders, so a rider likes to be this many meters farther from its way than the flight
// zone asks.
const leeway = 5.0

// A rider waits at least this many meters from a fence.
const elbow_room = 1.0

// What each of these costs at its worst, as a ride of so many berths. Any of them is worth a long
// detour. A rider who stays in a stray's way holds it up for good, so they'd rather ride past it.
const blocking_cost = 100.0
const passing_cost = 25.0

// Every animal that's outside the pen is taken to be a stray.
pub fn post(ranch: Ranch, herd: Herd, from: Vec) -> Vec {
  strays = herd.animals.filter(animal => not animal.is_penned(ranch))
  outlook = Outlook {
    ways: strays.map(stray => way_to_the_pen(ranch, stray)),
    berth: herd.flight_zone + leeway,
  }

  var best = from, least = outlook.cost_of_staying(from)
  if least == 0 { return from }

  // Finding a trail is slow, so the spots are tried in order of the least that they could cost.
  offers = outlook.spots(ranch, from).map(spot => (spot, outlook.cost_of_staying(spot)))
  for (spot, staying) in offers.sorted_by(
    ((spot, staying)) => staying + meters.distance(from, spot)
  ) {
    if staying + meters.distance(from, spot) >= least { break }
    trail = ranch.open_routes.trail(from, spot) else continue
    cost = staying + outlook.cost_of_riding(trail)
    if cost < least {
      best = spot
      least = cost
    }
  }

  best
}

// The trail that a stray is likely to be taken along, from where it stands.
fn way_to_the_pen(ranch: Ranch, stray: Animal) -> List<Vec> {
  var way: List<Vec> = [stray.at]
  for gate in stray.leg..ranch.gates.size {
    at = way[way.size - 1]
    passage = ranch.aim_at_gate(at, gate).passage
    trail =
      ranch.shut_routes.trail(at, passage.before) else ranch.open_routes.trail(at, passage.before)
    if trail is some(bends) { way.extend(bends[1..]) }
    way.push(passage.after)
  }

  way
}

// `berth` is how many meters a rider would like to keep from the strays' ways.
type Outlook { ways: List<List<Vec>>, berth: F64 }

// The spots that are worth a look: around the rider, beside each way, at the fences' ends and in
// the pen's corners.
fn Outlook.spots(self, ranch: Ranch, from: Vec) -> List<Vec> {
  var spots = copy ranch.open_routes.turns
  for share in [0.2, 0.5, 1.0, 2.0] { spots += ring(from, @berth * share) }
  for way in @ways { spots += way.flat_map(bend => ring(bend, @berth * 1.1)) }
  for side in ranch.pen.sides() {
    onward = meters.direction(meters.of(side.from), meters.of(side.to))
    spots.push(meters.of(side.from) + (onward + onward.perpendicular()) * 1.1 * elbow_room)
  }

  spots.filter(spot => meters.has_room(spot, 0.8, ranch.open_routes.barriers))
}

fn ring(center: Vec, radius: F64) -> List<Vec> {
  List.filled_by(12, hour => center + meters.turned(vec2(radius, 0.0), F64(hour * 30)))
}

// Costs are in meters of riding.
fn Outlook.cost_of_staying(self, spot: Vec) -> F64 {
  blocking = @ways.map(way => @crowding(meters.distance_to_trail(way, spot))).max() else 0
  blocking * blocking_cost * @berth
}

// Only coming nearer to a stray counts, since no trail can help where it starts.
fn Outlook.cost_of_riding(self, trail: [Vec]) -> F64 {
  passing = @ways.sum(way => {
    @crowding(meters.distance_to_trail(trail, way[0]))
      - @crowding(meters.distance(trail[0], way[0]))
  })

  meters.trail_length(trail) + passing * passing_cost * @berth
}

// It grows from nothing at a berth away to 1 on contact, and slowly at first.
fn Outlook.crowding(self, distance: F64) -> F64 { max(1 - distance / @berth, 0.0).powi(2) }

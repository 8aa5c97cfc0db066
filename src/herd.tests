import ./drive { Settings }
import ./fixtures {
  Driven, Few, Head, Zone, drive_of, driven, herd_at, ranch_of, three_gates, two_paddocks, usual,
}

// Lets time pass, while the riders stand still.
fn Herd.wait(edit self, ranch: Ranch, riders: [Vec], seconds: Int) {
  for _ in 0..seconds * frames_per_second {
    steps = @next_steps(ranch, riders)
    @arrive(ranch, steps)
  }
}

// In meters from the middle gate. The pen is left out, since its hay does draw cattle.
type Approach = Int where 2 <= it <= 12

// In centimeters. A stride is often longer than the space between two of the fences.
type Spacing = Int where 26 <= it <= 120

type Easting = Int where 3900 <= it <= 4400

test "an animal walks away from a rider inside its flight zone" {
  ranch = ranch_of(two_paddocks)
  start = vec2(18.0, 25.0)
  zone = each(2.0, 8.0, 15.0)
  away = meters.turned(vec2(1.0, 0.0), F64(each(0..8)) * 45)
  var herd = herd_at(ranch, [(start.x, start.y)], zone, each(1..4))
  herd.wait(ranch, [start - away * zone * 0.7], 1)
  expect (herd.animals[0].at - start).dot(away) > 0.3
}

test "a rider outside the flight zone makes no difference" {
  ranch = ranch_of(two_paddocks)
  zone = each(2.0, 8.0, 15.0)
  var watched = herd_at(ranch, [(20, 25)], zone, each(1..4)), alone = copy watched
  watched.wait(ranch, [vec2(19.5 - zone, 25.0)], 3)
  alone.wait(ranch, [], 3)
  expect watched.animals[0].at == alone.animals[0].at
}

test "a herd with no riders stays in its paddock" {
  ranch = ranch_of(two_paddocks)
  spots = crowd.spread(vec2(18.0, 25.0), 10, 3, ranch.fences) else panic("no room")
  var herd = herd_at(ranch, spots.map(spot => (spot.x, spot.y)), seed: each(1..4))
  herd.wait(ranch, [], 120)
  expect herd.animals.all(animal => animal.leg == 0 and animal.at.x < 30)
}

test "a herd that's left near a gate doesn't pen itself" {
  ranch = ranch_of(two_paddocks)
  spots = crowd.spread(vec2(30.0, 25.0), 24, 3, ranch.shut_routes.barriers) else panic("no room")
  var herd = herd_at(ranch, spots.map(spot => (spot.x, spot.y)), seed: each(1..4))
  herd.wait(ranch, [], 180)
  expect herd.animals.all(animal => animal.at.x < 75)
}

// Two minutes of grazing in a straight line would be 14.4 m.
test "a herd with no riders gets no farther than it could graze" (
  approach: Approach,
  head: Head,
  seed: Int,
) {
  ranch = ranch_of(two_paddocks)
  start = vec2(F64(40 + each(-approach, approach)), 25.0)
  spots = crowd.spread(start, head, 3, ranch.shut_routes.barriers) else panic("no room")
  var herd = herd_at(ranch, spots.map(spot => (spot.x, spot.y)), seed: seed)
  herd.wait(ranch, [], 120)
  expect meters.distance(meters.mean(herd.animals.map(animal => animal.at)), meters.mean(spots))
    < 14.4
}

test "an animal that slips back through a gate has to go through it again" {
  ranch = ranch_of(two_paddocks)
  var herd = herd_at(ranch, [(45, 25)])
  expect herd.animals[0].leg == 1
  for (x, leg) in [(3900, 0), (4100, 1), (7600, 2), (7400, 1)] {
    herd.arrive(ranch, [Point { x, y: 2500 }])
    expect herd.animals[0].leg == leg
  }
}

test "an animal has as many gates behind it as it has passed, whatever its strides" (
  spacing: Spacing,
  walk: List<Easting>,
) {
  lines = List.filled_by(3, i => 4000 + i * spacing)
  more = lines[1..]
    .map(x => (F64(x) / 100).to_fixed(2))
    .map(x => "fence {x},0 {x},50\ngate {x},21 {x},29\n")
  ranch = ranch_of(two_paddocks.replace("gate 75", "{more.join("")}gate 75"))
  var herd = herd_at(ranch, [(30, 25)])
  for x in walk {
    herd.arrive(ranch, [Point { x, y: 2500 }])
    expect herd.animals[0].leg == lines.count(line => x > line)
  }
}

test "cattle that pass two gates in one stride aren't brought back for the second" {
  drive = drive_of(
    two_paddocks.replace("gate 75", "fence 40.3,0 40.3,50\ngate 40.3,21 40.3,29\ngate 75"),
    usual,
  )
  expect drive.now().tallies.all(tally => tally == recording.Tally { forward: 12, backward: 0 })
}

test "a stray isn't taken back a paddock because a fence meets the middle of its next gate" {
  drive = drive_of("{two_paddocks}\nfence 65,25 75,25\nstray 60,5", usual)
  expect drive.now().tallies[0] == recording.Tally { forward: 11, backward: 0 }
}

// The herd's own tests set its flight zone and place its riders by hand. This covers a real drive.
test "cattle do as they would with no riders, until one comes inside the flight zone" (
  zone: Zone,
  rider_count: Few,
  seed: Int,
) {
  text = two_paddocks.replace("herd 22,25", "herd 34,40").replace("4,25", "3,3")
  settings = Settings { herd_size: 4, rider_count, flight_zone: F64(zone), time_limit: 30s, seed }
  Driven { ranch, recording: drive, .. } = driven(text, settings)
  frames = drive.frames
  var alone = Herd(ranch, frames[0].cattle, F64(zone), seed)
  for t in 1..frames.size {
    undisturbed = alone.next_steps(ranch, [])
    alone.arrive(ranch, undisturbed)
    is_pressed = frames[t - 1].riders.map(meters.of).any(rider => {
      frames[t - 1].cattle.any(animal => meters.distance(rider, meters.of(animal)) < F64(zone))
    })

    expect (frames[t].cattle == undisturbed) == not is_pressed
    if is_pressed { return }
  }

  panic("no rider reached the herd")
}

test "a stray is worked out of a corner, even a sharp one" {
  corner = each("151,49", "1,1", "179,99", "63,1")
  expect drive_of("{three_gates}stray {corner}", usual).is_finished()
}

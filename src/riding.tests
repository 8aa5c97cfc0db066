import random
import vectors { vec2 }
import ./drive { Settings }
import ./fixtures {
  Degrees, defaults, drive_of, herd_at, ranch_of, three_gates, two_paddocks, usual, written,
}
import ./gaps
import ./geometry { Segment, segment }
import ./jobs
import ./roster { Roster }
import ./routes { clearance }

// This bunch heads east.
const bunch: List<(F64, F64)> = [(25, 23), (25, 25), (25, 27)]

// Where the driver and the flank riders step, while a fourth rider fetches the first of the strays.
fn steps_with_the_bunch(strays: [(F64, F64)]) -> List<Point> {
  ranch = ranch_of(two_paddocks)
  herd = herd_at(ranch, bunch + strays)
  spots = [vec2(19.0, 25.0), vec2(22.0, 16.0), vec2(22.0, 34.0), vec2(5.0, 25.0)]
  var roster = Roster(4)
  roster.assign(3, :fetch(3))
  survey = Survey(ranch, herd.animals, roster.jobs)
  jobs.choose(edit roster, ranch, herd.animals, survey, spots)
  expect roster.jobs == [:drive, :flank(:left), :flank(:right), :fetch(3)]
  var riders = Riders(ranch, spots.map(meters.nearest_point), orders: [])
  riders.next_steps(ranch, herd, survey, roster.jobs)[..3]
}

// In meters from the bunch's middle. Any nearer, and the stray could have joined it.
type Distance = Int where 10 <= it <= 14

// Odd bits of fence stand between the herd and the pen, and leave a way along each edge.
fn tangle(edit rng: random.Rng) -> Ranch {
  var text = "field 100 40\npen 75,10 95,30\ngate 75,16 75,24\nherd 12,20\nriders 4,20"
  for _ in 0..2 + rng.below(3) {
    bends = List.filled_by(3, _ => vec2(20 + 25 * rng.float(), 10 + 20 * rng.float()))
    text.add("\nfence {bends.map(written).join(" ")}")
  }

  ranch_of(text)
}

fn expect_clear_stride(stride: Segment, ranch: Ranch) {
  expect stride.is_clear_of(ranch.fences + ranch.closed_gaps)
  expect meters.length(stride) < top_speed * frame_seconds + 0.015
  expect gaps.ends_of(ranch.fences).all(end => meters.distance_to(stride, meters.of(end)) > 0.25)
}

test "the driver doesn't turn back for a stray that another rider is bringing in" {
  expect steps_with_the_bunch([(15, 25)]) == steps_with_the_bunch([(3, 47)])
}

test "the riders with the bunch pay no heed to a stray that's being fetched, or to its company" (
  degrees: Degrees,
  distance: Distance,
  has_company: Bool,
) {
  spot = vec2(25.0, 25.0) + meters.turned(vec2(F64(distance), 0.0), F64(degrees))
  var strays: List<(F64, F64)> = [(spot.x, spot.y)]
  if has_company { strays.push((spot.x, spot.y + 0.5)) }
  expect steps_with_the_bunch(strays) == steps_with_the_bunch([(3, 47)])
}

// The cattle stand still, and each rider starts just beyond a fence's end. The time allowed is for
// a ride at full speed, and then around the bunch. A rider who has stayed within 2 m for five
// seconds is caught.
test "a rider who has a way to their work rides it, whatever their job" (seed: Int) {
  set_time_limit(120s)
  var rng = random.new(seed)
  ranch = tangle(edit rng)
  herd = herd_at(ranch, [(12, 19), (12, 21), (10, 35)])
  survey = Survey(ranch, herd.animals, [])
  ends = gaps.ends_of(ranch.fences).filter(end => 0 < end.x < 7500)
  for _ in 0..100 {
    end = meters.of(ends[rng.below(ends.size)])
    start = meters.of(meters.nearest_point(end + vec2(3 * rng.float(), 2 * rng.float() - 1)))
    if not meters.has_room(start, clearance, ranch.open_routes.barriers) { continue }
    way = ranch.open_routes.find(start, vec2(12.0, 20.0)) else continue
    job = [Job.drive, :flank(:left), :flank(:right), :fetch(2), :wait][rng.below(5)]
    var riders = Riders(ranch, [meters.nearest_point(start)], orders: [])
    var track: List<Vec> = [start]
    loop {
      from = riders.spots()[0]
      if meters.distance(from, work.target(ranch, herd, survey, [job], 0, from)) <= 1 { break }
      expect F64(track.size) * frame_seconds < way.length / top_speed + 20
      expect track.size < 20 or track.last_items(20).any(at => meters.distance(at, from) > 2)

      to = riders.next_steps(ranch, herd, survey, [job])[0]
      expect_clear_stride(segment(meters.nearest_point(from), to), ranch)
      track.push(meters.of(to))
      riders.arrive([to])
    }
  }
}

test "a rider rounds a fence's end, and rides up a bent alley to the herd" {
  drive = drive_of(
    """
      field 60 24
      fence 12,0 12,10.69 12.86,10.69 17.25,6.12 20.18,11.62
      fence 12,24 12,13.31 13.97,13.31 16.63,10.55 17.86,12.85
      pen 46,6 58,18
      gate 46,9 46,15
      herd 6,12
      riders 30,14
      """,
    Settings { ..defaults, rider_count: 1, time_limit: 30s },
  )
  expect drive.frames[..=4 * 20].any(frame => frame.riders[0].x < 1200)
  expect not drive.is_finished()
}

test "a rider whose way grazes the end of a lone fence gets past it" {
  drive = drive_of(
    """
      field 100 40
      fence 30,22 33,30 53,21
      pen 75,10 95,30
      gate 75,16 75,24
      herd 12,20
      riders 69,14
      """,
    Settings { ..defaults, herd_size: 4, rider_count: 1 },
  )
  expect drive.frames[4 * 20].riders[0].x < 3000 and drive.is_finished()
}

test "no rider cuts a corner over a gate's post" {
  drive = drive_of(three_gates, Settings { ..usual, seed: 4 })
  posts = drive.gateways.map(gate => gate.from) + drive.gateways.map(gate => gate.to)
  for t in 1..drive.frames.size {
    for i, to in drive.frames[t].riders {
      stride = segment(drive.frames[t - 1].riders[i], to)
      expect posts.all(post => meters.has_room(meters.of(post), 0.25, [stride]))
    }
  }
}

import vectors { vec2 }
import ./fixtures { herd_at, ranch_of, two_paddocks }
import ./jobs
import ./roster { Roster }

// This bunch heads east.
const bunch: List<(F64, F64)> = [(25, 23), (25, 25), (25, 27)]

// Where the driver and the flank riders step, while a fourth rider fetches the first of the strays.
fn steps_with_the_bunch(strays: [(F64, F64)]) -> List<Point> {
  ranch = ranch_of(two_paddocks)
  herd = herd_at(ranch, bunch + strays)
  spots = [vec2(19.0, 25.0), vec2(22.0, 16.0), vec2(22.0, 34.0), vec2(5.0, 25.0)]
  var roster = Roster(4)
  roster.assign(3, :fetch(3))
  survey = Survey(ranch, herd.animals, roster.jobs)
  jobs.choose(edit roster, ranch, herd.animals, survey, spots)
  expect roster.jobs == [:drive, :flank(:left), :flank(:right), :fetch(3)]
  riders = spots.map(at => Rider { at, velocity: meters.zero })
  var rides = Rides([], ranch.open_routes)
  next_steps(ranch, herd, survey, roster.jobs, riders, edit rides)[..3]
}

test "the driver doesn't turn back for a stray that another rider is bringing in" {
  expect steps_with_the_bunch([(15, 25)]) == steps_with_the_bunch([(3, 47)])
}

type Degrees = Int where 0 <= it < 360

// In meters from the bunch's middle. Any nearer, and the stray could have joined it.
type Distance = Int where 10 <= it <= 14

test "the riders with the bunch pay no heed to a stray that's being fetched, or to its company" (
  degrees: Degrees,
  distance: Distance,
  has_company: Bool,
) {
  spot = vec2(25.0, 25.0) + meters.turned(vec2(F64(distance), 0.0), F64(degrees))
  var strays: List<(F64, F64)> = [(spot.x, spot.y)]
  if has_company { strays.push((spot.x, spot.y + 0.5)) }
  expect steps_with_the_bunch(strays) == steps_with_the_bunch([(3, 47)])
}

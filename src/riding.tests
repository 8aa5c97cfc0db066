import vectors { vec2 }
import ./fixtures { herd_at, ranch_of, two_paddocks }
import ./jobs
import ./roster { Roster }

// This bunch heads east.
const bunch: List<(F64, F64)> = [(25, 23), (25, 25), (25, 27)]

// Where a driver who's behind the bunch steps, while a second rider fetches the fourth animal.
fn drivers_step(places: [(F64, F64)]) -> Point {
  ranch = ranch_of(two_paddocks)
  herd = herd_at(ranch, places)
  spots = [vec2(19.0, 25.0), vec2(5.0, 25.0)]
  var roster = Roster(2)
  roster.assign(1, :fetch(3))
  survey = Survey(ranch, herd.animals)
  jobs.choose(edit roster, ranch, herd.animals, survey, spots)
  expect roster.jobs == [:drive, :fetch(3)]
  next_steps(ranch, herd, survey, roster.jobs, spots.map(at => Rider {
    at,
    velocity: meters.zero,
  }))[0]
}

test "the driver doesn't turn back for a stray that another rider is bringing in" {
  expect drivers_step(bunch + [(15, 25)]) == drivers_step(bunch + [(3, 47)])
}

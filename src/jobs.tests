import vectors { vec2 }
import ./fixtures { herd_at, ranch_of, two_paddocks }
import ./survey { Standing }

// This bunch heads east, so its left is the top of the picture.
const bunch: List<(F64, F64)> = [(20, 23), (20, 25), (20, 27)]
const crew: List<(F64, F64)> = [(10, 15), (8, 25), (10, 35)]

// The jobs after the riders have seen each of these herds in turn.
fn jobs_after(herds: [List<(F64, F64)>], riders: [(F64, F64)]) -> List<Job> {
  ranch = ranch_of(two_paddocks)
  var roster = Roster(riders.size), standings = List<Standing>()
  for places in herds {
    animals = herd_at(ranch, places).animals
    survey = Survey(ranch, animals, roster.jobs, standings)
    standings = survey.standings
    choose(edit roster, ranch, animals, survey, riders.map(((x, y)) => vec2(x, y)))
  }

  roster.jobs
}

test "with no strays, one rider drives and the next two guard the flanks" {
  expect jobs_after([bunch], crew[..1]) == [:drive]
  expect jobs_after([bunch], crew[1..]) == [:drive, :flank(:right)]
  expect jobs_after([bunch], crew) == [:flank(:left), :drive, :flank(:right)]
  expect jobs_after([bunch], crew + [(8, 27)]) == [:flank(:left), :drive, :flank(:right), :drive]
}

test "the nearest rider fetches a stray, and comes back once it has joined the bunch" {
  strayed = bunch + [(5, 47)]
  fetching: List<Job> = [:flank(:left), :drive, :fetch(3)]
  expect jobs_after([strayed, strayed], crew) == fetching
  expect jobs_after([strayed, bunch + [(20, 36)]], crew) == fetching
  expect jobs_after([strayed, bunch + [(20, 30)]], crew) == [:flank(:left), :drive, :flank(:right)]
}

test "of two riders who are equally near a stray, only one goes" {
  jobs = jobs_after([bunch + [(5, 47)]], [(10, 35), (10, 35), (10, 35)])
  expect jobs.count(job => job is :fetch(_)) == 1
}

test "strays that stand together get one rider" {
  expect jobs_after([bunch + [(5, 47), (7, 47)]], crew) == [:flank(:left), :drive, :fetch(3)]
}

test "when two strays meet, one of their riders goes back to the bunch" {
  expect jobs_after([bunch + [(5, 47), (3, 3)], bunch + [(3, 25), (5, 25)]], crew)
      .count(job => job is :fetch(_))
    == 1
}

test "somebody stays with the bunch, however many strays there are" {
  expect jobs_after([bunch, bunch + [(3, 47), (3, 3), (30, 45)]], crew)
    == [:fetch(4), :drive, :fetch(3)]
}

test "a lone rider goes after a stray, unless the bunch is at its gate" {
  expect jobs_after([bunch + [(5, 47)]], crew[..1]) == [:fetch(3)]
  expect jobs_after([[(35, 24), (35, 26), (5, 47)]], crew[..1]) == [:drive]
}

const penned: List<(F64, F64)> = [(90, 23), (90, 25), (90, 27)]

test "once the bunch is penned, the last stray keeps its rider, and the others wait" {
  expect jobs_after([bunch + [(5, 47)], penned + [(5, 47)], penned + [(73, 25)]], crew)
    == [:wait, :wait, :fetch(3)]
}

test "with no bunch left, every rider may fetch, one to a group" {
  expect jobs_after([penned + [(3, 47), (3, 3), (15, 25), (30, 45)]], crew)
    == [:fetch(4), :fetch(5), :fetch(3)]
  expect jobs_after([penned + [(3, 47), (5, 47), (4, 3)]], crew) == [:fetch(5), :wait, :fetch(3)]
}

test "when the last strays meet, the rider who's nearer keeps them" {
  (apart, met) = (penned + [(5, 47), (5, 37)], penned + [(5, 45), (5, 40)])
  expect jobs_after([apart, met], [(5, 49), (30, 5)]) == [:fetch(3), :wait]
  expect jobs_after([apart, met], [(30, 5), (5, 49)]) == [:wait, :fetch(3)]
}

test "a waiting rider goes back to work for a bunch, or for a stray with no rider" {
  (together, apart) = (penned + [(3, 47), (5, 47)], penned + [(3, 47), (5, 3)])
  expect jobs_after([together], crew) == [:wait, :wait, :fetch(3)]
  expect jobs_after([together, apart], crew) == [:fetch(4), :wait, :fetch(3)]
  expect jobs_after([together, [(73, 25)] + together[1..]], crew)
    == [:flank(:left), :drive, :fetch(3)]
}

// The jobs that are chosen next, if those were the last and those riders are still settling.
fn jobs_from(last: [Job], places: [(F64, F64)], still_settling: [Size]) -> List<Job> {
  ranch = ranch_of(two_paddocks)
  animals = herd_at(ranch, places).animals
  var roster = Roster(crew.size)
  for rider, job in last {
    if job is :flank(_) { roster.assign(rider, job) }
  }

  survey = Survey(ranch, animals, roster.jobs)
  choose(edit roster, ranch, animals, survey, crew.map(((x, y)) => vec2(x, y)), still_settling)
  roster.jobs
}

test "flank riders who are on the wrong sides swap, unless their jobs are too new" {
  crossed: List<Job> = [:flank(:right), :drive, :flank(:left)]
  expect jobs_from(crossed, bunch, []) == [:flank(:left), :drive, :flank(:right)]
  expect jobs_from(crossed, bunch, [0, 1, 2]) == crossed
}

test "however new their jobs, a driver leaves for a stray at once, and another rider takes over" {
  expect jobs_from([:flank(:left), :drive, :flank(:right)], bunch + [(2, 25)], [0, 1, 2])
    == [:drive, :fetch(3), :flank(:right)]
}

import random
import vectors { vec2 }
import ./drive { Settings }
import ./fixtures {
  Few, Head, Zone, alley, defaults, drive_of, herd_at, ranch_of, three_gates, two_far_strays,
  two_paddocks, usual, written,
}
import ./geometry { Point }
import ./recording { Recording }
import ./sketches { bent_sketch, between, random_orders }
import ./survey { Standing }

// This bunch heads east, so its left is the top of the picture.
const bunch: List<(F64, F64)> = [(20, 23), (20, 25), (20, 27)]
const crew: List<(F64, F64)> = [(10, 15), (8, 25), (10, 35)]

// The jobs after the riders have seen each of these herds in turn.
fn jobs_after(herds: [List<(F64, F64)>], riders: [(F64, F64)]) -> List<Job> {
  ranch = ranch_of(two_paddocks)
  var roster = Roster(riders.size), standings = List<Standing>()
  for places in herds {
    animals = herd_at(ranch, places).animals
    survey = Survey(ranch, animals, roster.jobs, standings)
    standings = survey.standings
    choose(edit roster, ranch, animals, survey, riders.map(((x, y)) => vec2(x, y)))
  }

  roster.jobs
}

const penned: List<(F64, F64)> = [(90, 23), (90, 25), (90, 27)]

// The jobs that are chosen next, if those were the last and those riders are still settling.
fn jobs_from(last: [Job], places: [(F64, F64)], still_settling: [Size]) -> List<Job> {
  ranch = ranch_of(two_paddocks)
  animals = herd_at(ranch, places).animals
  var roster = Roster(crew.size)
  for rider, job in last {
    if job is :flank(_) { roster.assign(rider, job) }
  }

  survey = Survey(ranch, animals, roster.jobs)
  choose(edit roster, ranch, animals, survey, crew.map(((x, y)) => vec2(x, y)), still_settling)
  roster.jobs
}

// In meters from the pen's gate.
fn from_the_pen(drive: Recording, animal: Point) -> F64 {
  gateway = drive.gateways[drive.gateways.size - 1]
  meters.distance(meters.of(animal), meters.nearest_on(gateway, meters.of(animal)))
}

// Three seconds is twelve frames. The job that's taken at the first step isn't a change.
fn expect_steady_jobs(drive: Recording) {
  var last_change = List<Int?>.filled(drive.now().riders.size, none)
  for t in 2..drive.frames.size {
    (before, jobs) = (drive.frames[t - 1].roster.jobs, drive.frames[t].roster.jobs)
    is_same_crew =
      before.map(job => job is :drive | :flank(_)) == jobs.map(job => job is :drive | :flank(_))
    for rider, job in jobs {
      if job == before[rider] { continue }
      if is_same_crew and job is :drive | :flank(_) and last_change[rider] is some(earlier) {
        expect t - earlier > 12
      }

      last_change[rider] = t
    }
  }
}

// Holding still mustn't leave the bunch with no driver, or a flank open for good.
fn expect_the_bunch_is_tended(drive: Recording) {
  var frames_open = 0
  for t in 1..drive.frames.size {
    jobs = drive.frames[t].roster.jobs
    (drivers, flanks) = (jobs.count(job => job is :drive), jobs.count(job => job is :flank(_)))
    expect drivers > 0 or flanks == 0
    frames_open = if drivers > 1 and flanks < 2 { frames_open + 1 } else { 0 }
    expect frames_open <= 12
  }
}

test "with no strays, one rider drives and the next two guard the flanks" {
  expect jobs_after([bunch], crew[..1]) == [:drive]
  expect jobs_after([bunch], crew[1..]) == [:drive, :flank(:right)]
  expect jobs_after([bunch], crew) == [:flank(:left), :drive, :flank(:right)]
  expect jobs_after([bunch], crew + [(8, 27)]) == [:flank(:left), :drive, :flank(:right), :drive]
}

test "the nearest rider fetches a stray, and comes back once it has joined the bunch" {
  strayed = bunch + [(5, 47)]
  fetching: List<Job> = [:flank(:left), :drive, :fetch(3)]
  expect jobs_after([strayed, strayed], crew) == fetching
  expect jobs_after([strayed, bunch + [(20, 36)]], crew) == fetching
  expect jobs_after([strayed, bunch + [(20, 30)]], crew) == [:flank(:left), :drive, :flank(:right)]
}

test "of two riders who are equally near a stray, only one goes" {
  jobs = jobs_after([bunch + [(5, 47)]], [(10, 35), (10, 35), (10, 35)])
  expect jobs.count(job => job is :fetch(_)) == 1
}

test "strays that stand together get one rider" {
  expect jobs_after([bunch + [(5, 47), (7, 47)]], crew) == [:flank(:left), :drive, :fetch(3)]
}

test "when two strays meet, one of their riders goes back to the bunch" {
  expect jobs_after([bunch + [(5, 47), (3, 3)], bunch + [(3, 25), (5, 25)]], crew)
      .count(job => job is :fetch(_))
    == 1
}

test "somebody stays with the bunch, however many strays there are" {
  expect jobs_after([bunch, bunch + [(3, 47), (3, 3), (30, 45)]], crew)
    == [:fetch(4), :drive, :fetch(3)]
}

test "a lone rider goes after a stray, unless the bunch is at its gate" {
  expect jobs_after([bunch + [(5, 47)]], crew[..1]) == [:fetch(3)]
  expect jobs_after([[(35, 24), (35, 26), (5, 47)]], crew[..1]) == [:drive]
}

test "once the bunch is penned, the last stray keeps its rider, and the others wait" {
  expect jobs_after([bunch + [(5, 47)], penned + [(5, 47)], penned + [(73, 25)]], crew)
    == [:wait, :wait, :fetch(3)]
}

test "with no bunch left, every rider may fetch, one to a group" {
  expect jobs_after([penned + [(3, 47), (3, 3), (15, 25), (30, 45)]], crew)
    == [:fetch(4), :fetch(5), :fetch(3)]
  expect jobs_after([penned + [(3, 47), (5, 47), (4, 3)]], crew) == [:fetch(5), :wait, :fetch(3)]
}

test "when the last strays meet, the rider who's nearer keeps them" {
  (apart, met) = (penned + [(5, 47), (5, 37)], penned + [(5, 45), (5, 40)])
  expect jobs_after([apart, met], [(5, 49), (30, 5)]) == [:fetch(3), :wait]
  expect jobs_after([apart, met], [(30, 5), (5, 49)]) == [:wait, :fetch(3)]
}

test "a waiting rider goes back to work for a bunch, or for a stray with no rider" {
  (together, apart) = (penned + [(3, 47), (5, 47)], penned + [(3, 47), (5, 3)])
  expect jobs_after([together], crew) == [:wait, :wait, :fetch(3)]
  expect jobs_after([together, apart], crew) == [:fetch(4), :wait, :fetch(3)]
  expect jobs_after([together, [(73, 25)] + together[1..]], crew)
    == [:flank(:left), :drive, :fetch(3)]
}

test "flank riders who are on the wrong sides swap, unless their jobs are too new" {
  crossed: List<Job> = [:flank(:right), :drive, :flank(:left)]
  expect jobs_from(crossed, bunch, []) == [:flank(:left), :drive, :flank(:right)]
  expect jobs_from(crossed, bunch, [0, 1, 2]) == crossed
}

test "however new their jobs, a driver leaves for a stray at once, and another rider takes over" {
  expect jobs_from([:flank(:left), :drive, :flank(:right)], bunch + [(2, 25)], [0, 1, 2])
    == [:drive, :fetch(3), :flank(:right)]
}

test "two riders who come at the bunch side by side don't keep trading jobs" {
  drive = drive_of(
    """
      field 160 120
      fence 40,0 40,120
      gate 40,88 40,96
      pen 130,84 160,104
      gate 130,90 130,98
      herd 34,8
      riders 27,109
      """,
    defaults,
  )
  expect_steady_jobs(drive)
  expect drive.is_finished()
}

test "nobody with the bunch changes job twice in three seconds, as others come and go" (
  herd_size: Head,
  rider_count: Few,
  zone: Zone,
  has_orders: Bool,
  seed: Int,
) {
  var rng = random.new(seed)
  sketch = bent_sketch(edit rng, has_open_gate: false)
  start = written(vec2(between(edit rng, 52, 76), between(edit rng, 2, 58)))
  text = sketch.text.replace("riders 3,30", "riders {start}")
  given = if has_orders { random_orders(edit rng, rider_count).join("\n") } else { "" }
  drive = drive_of("{text}\n{given}", Settings {
    ..usual,
    herd_size,
    rider_count,
    flight_zone: F64(zone),
    seed,
  })

  expect_steady_jobs(drive)
  expect_the_bunch_is_tended(drive)
}

test "a drive uses every job, and fetches each of the plan's strays" {
  drive = drive_of(three_gates, usual)
  wanted: List<Job> = [:drive, :flank(:left), :flank(:right), :fetch(10), :fetch(11)]
  expect wanted.all(job => drive.frames.any(frame => frame.roster.jobs.has(job)))
}

test "the last stray down the alley keeps its rider, and the others don't join in" {
  drive = drive_of(alley, defaults)
  one_out = drive.frames.filter(frame => drive.penned_count(frame) == 23)
  stray = one_out[0].cattle.find_where(at => not drive.pen.contains(at)) else panic("one is out")
  expect one_out[1..].all(frame => frame.roster.jobs == [:wait, :wait, :fetch(stray)])
  expect drive.is_finished()
}

test "once the bunch is penned, two far strays have a rider each until they meet" {
  drive = drive_of(two_far_strays, Settings { ..defaults, herd_size: 12, rider_count: 2 })
  two_out = drive.frames.filter(frame => drive.penned_count(frame) == 10)
  for frame in two_out[1..] {
    if meters.distance(meters.of(frame.cattle[10]), meters.of(frame.cattle[11])) < 7 { break }
    expect frame.roster.is_fetching(10) and frame.roster.is_fetching(11)
  }

  expect drive.is_finished()
}

// This judges who is a stray from the positions alone. Each frame's jobs were chosen by the frame
// before it.
test "the last few animals, once they're far out, have a rider each at most until they're in" (
  herd_size: Few,
  rider_count: Few,
  zone: Zone,
  seed: Int,
) {
  var rng = random.new(seed)
  sketch = bent_sketch(edit rng, has_open_gate: false)
  drive = drive_of("{sketch.text}\nstray 90,30\nstray 118,2", Settings {
    ..usual,
    herd_size: herd_size + 2,
    rider_count,
    flight_zone: F64(zone),
    seed,
  })

  var are_strays = false, last_count = 0
  for t in 1..drive.frames.size {
    out = drive.frames[t - 1].cattle.filter(at => not drive.pen.contains(at))
    if out.size > last_count { are_strays = false }
    last_count = out.size
    if out.size < herd_size + 2 and out.size <= 3 and out.all(at => from_the_pen(drive, at) > 12) {
      are_strays = true
    }

    if not are_strays { continue }
    jobs = drive.frames[t].roster.jobs
    expect jobs.all(job => job is not :drive | :flank(_))
    expect 1 <= jobs.count(job => job is :fetch(_)) <= out.size
  }

  expect drive.is_finished()
}

// How the riders choose their jobs. Each keeps the one they have for as long as it makes sense, so
// that the labels in a clip hold still long enough to read. Riders under orders are left out.
import ./herd { Animal }
import ./meters { Vec }
import ./pushes { Push }
import ./ranch { Ranch }
import ./recording { Frame, frames_per_second }
import ./roster { Job, Roster, Side, has_same_orders }
import ./survey { Survey }

// A lone rider doesn't leave a bunch that's this many meters from its gate.
const committed_distance = 15.0

// A flank rider has changed sides once they're this many meters over.
const side_margin = 3.0

// A rider keeps a new job with the bunch for more than three seconds, so that it can be read.
const settling_frames = 3 * frames_per_second + 1

// The riders whose jobs with the bunch are too new to change. The job of the first step doesn't
// count as new, and the first frame's is only a placeholder.
pub fn settling(frames: [Frame]) -> List<Size> {
  recent = frames[1..].last_items(settling_frames)
  var found = List<Size>()
  for rider, job in frames[frames.size - 1].roster.jobs {
    if job.is_with_the_bunch() and recent.any(frame => frame.roster.jobs[rider] != job) {
      found.push(rider)
    }
  }

  found
}

// Those who are `still_settling` change jobs only to leave the bunch, or to replace its driver.
pub fn choose(
  edit roster: Roster,
  ranch: Ranch,
  animals: [Animal],
  survey: Survey,
  riders: [Vec],
  still_settling: [Size] = [],
) {
  proved require roster.fits(riders.size, animals.size)
  claim roster.fits(riders.size, animals.size)

  // A rider under orders is never given a job.
  claim has_same_orders(roster.jobs, old roster.jobs)

  // Nobody fetches an animal that's pushed along with the bunch, or is a gate ahead of it.
  claim fetches_only_strays(roster.jobs, survey)
  claim has_one_rider_to_a_group(roster.jobs, survey)

  // Nobody waits while there's a bunch to drive, or a stray with no rider.
  claim if roster.jobs.has(:wait) {
    survey.bunch is none and has_a_rider_for_every_stray(roster.jobs, survey)
  }

  // With no bunch, whoever isn't fetching waits, so nobody else is after a stray.
  claim if survey.bunch is none {
    every job in roster.jobs { job is :fetch(_) | :wait | :ordered(_) }
  }

  if survey.bunch is none { leave_to_the_nearest(edit roster, animals, survey, riders) }
  for rider in 0..riders.size {
    invariant fetches_only_strays(roster.jobs[..rider], survey)
    invariant has_one_rider_to_a_group(roster.jobs[..rider], survey)

    :fetch(stray) = roster.jobs[rider] else continue
    if survey.standings[stray] is not :stray
        or has_a_rider(survey.groups[stray], survey.groups, roster.jobs[..rider]) {
      roster.assign(rider, :drive)
    }
  }

  send_after_strays(edit roster, ranch, animals, survey, riders)
  if survey.bunch is some(bunch) {
    for rider in 0..riders.size {
      invariant not roster.jobs[..rider].has(:wait)

      if roster.jobs[rider] is :wait { roster.assign(rider, :drive) }
    }

    keep_a_driver(edit roster, bunch.push, riders)
    guard_flanks(edit roster, bunch.push, riders, still_settling)
  } else {
    wait_if_free(edit roster)
  }
}

// An order may take the last rider from the bunch, or leave it too few. The farthest strays keep
// their riders.
pub fn call_back_to_the_bunch(edit roster: Roster, animals: [Animal], survey: Survey) {
  claim has_same_orders(roster.jobs, old roster.jobs)
  claim if (old roster).fits(roster.jobs.size, animals.size) {
    roster.fits(roster.jobs.size, animals.size)
  }

  bunch = survey.bunch else return
  farthest_first = errands(roster.jobs)
    .sorted_by(((_, stray)) => -meters.distance(animals[stray].at, bunch.push.center))
  spared = half_of(roster.crew_size())
  for rank, (rider, _) in farthest_first {
    if rank >= spared { roster.assign(rider, :drive) }
  }
}

// Each rider who's fetching, with their stray.
fn errands(jobs: [Job]) -> List<(Size, Size)> {
  claim every errand in result { errand.0 < jobs.size and jobs[errand.0] == :fetch(errand.1) }

  var found = List<(Size, Size)>()
  for rider, job in jobs {
    if job is :fetch(stray) { found.push((rider, stray)) }
  }

  found
}

// When the last strays meet, a rider who's with them shouldn't go off to wait for one who isn't.
fn leave_to_the_nearest(edit roster: Roster, animals: [Animal], survey: Survey, riders: [Vec]) {
  claim has_same_orders(roster.jobs, old roster.jobs)
  claim if (old roster).fits(riders.size, animals.size) { roster.fits(riders.size, animals.size) }

  var kept = List<Job>()
  for (rider, stray) in errands(roster.jobs)
      .sorted_by(((rider, stray)) => meters.distance(riders[rider], animals[stray].at)) {
    invariant has_same_orders(roster.jobs, old roster.jobs)

    if has_a_rider(survey.groups[stray], survey.groups, kept) {
      roster.assign(rider, :wait)
    } else if survey.standings[stray] is :stray {
      kept.push(:fetch(stray))
    }
  }
}

fn wait_if_free(edit roster: Roster) {
  claim roster.jobs.size == old roster.jobs.size
  claim every rider, job in old roster.jobs {
    roster.jobs[rider] == if not is_free(job) { job } else { :wait }
  }

  for rider in 0..roster.jobs.size {
    if is_free(roster.jobs[rider]) { roster.assign(rider, :wait) }
  }
}

// Whether a rider is fetching any animal of the group.
fn has_a_rider(group: Size, groups: [Size], jobs: [Job]) -> Bool {
  claim every job in jobs {
    if not result and job is :fetch(stray) { stray < groups.size and groups[stray] != group }
  }

  jobs.any(job => job is :fetch(stray) and groups[stray] == group)
}

fn is_free(job: Job) -> Bool { job is not :fetch(_) | :ordered(_) }

// Up to half of the crew may be away from a bunch, or a lone rider who can leave it for a while.
fn riders_to_spare(ranch: Ranch, survey: Survey, crew_size: Int) -> Int {
  bunch = survey.bunch else return crew_size
  gate = meters.middle(ranch.gates[bunch.leg].gateway)
  is_committed = meters.distance(bunch.push.center, gate) < committed_distance
  if crew_size == 1 and is_committed { 0 } else { half_of(crew_size) }
}

fn half_of(crew_size: Int) -> Int { crew_size.ceil_div(2) }

// The farthest strays come first, and each gets the nearest rider. Strays that keep each other
// company get one rider between them.
fn send_after_strays(
  edit roster: Roster,
  ranch: Ranch,
  animals: [Animal],
  survey: Survey,
  riders: [Vec],
) {
  claim if fetches_only_strays(old roster.jobs, survey) { fetches_only_strays(roster.jobs, survey) }
  claim if has_one_rider_to_a_group(old roster.jobs, survey) {
    has_one_rider_to_a_group(roster.jobs, survey)
  }

  claim if survey.bunch is none and any job in roster.jobs { is_free(job) } {
    has_a_rider_for_every_stray(roster.jobs, survey)
  }

  strays = indexes_where(survey.standings, standing => standing is :stray)
  home = survey.bunch?.push.center else meters.middle(ranch.pen_gateway())
  farthest_first = strays.sorted_by(i => -meters.distance(animals[i].at, home))
  for done, stray in farthest_first {
    invariant every animal in farthest_first[..done] { is_attended(animal, roster.jobs, survey) }

    (free, crew_size) = (indexes_where(roster.jobs, is_free), roster.crew_size())
    if crew_size - free.size >= riders_to_spare(ranch, survey, crew_size) { return }
    if has_a_rider(survey.groups[stray], survey.groups, roster.jobs) { continue }

    nearest = free.min_by(rider => meters.distance(riders[rider], animals[stray].at))
      else panic("a rider can be spared")
    roster.assign(nearest, :fetch(stray))
  }
}

// If the driver has left, the rearmost flank rider takes over.
fn keep_a_driver(edit roster: Roster, bunch: Push, riders: [Vec]) {
  if roster.jobs.has(:drive) { return }
  flankers = indexes_where(roster.jobs, job => job is :flank(_))
  if flankers.min_by(rider => riders[rider].dot(bunch.heading())) is some(rearmost) {
    roster.assign(rearmost, :drive)
  }
}

// Spare drivers go to the flanks, one to each. When the bunch turns so far that a flank rider is on
// its other side, they're free to take that side and save the ride around.
fn guard_flanks(edit roster: Roster, bunch: Push, riders: [Vec], still_settling: [Size]) {
  claim every rider, job in roster.jobs {
    if job is :fetch(_) { (old roster.jobs).get(rider) == job }
  }

  claim if roster.jobs.has(:wait) { (old roster.jobs).has(:wait) }

  for rider, at in riders {
    if still_settling.has(rider) { continue }
    if roster.jobs[rider] is :flank(side) and reach_to(side, bunch, at) < -side_margin {
      roster.assign(rider, :drive)
    }
  }

  loop {
    drivers = indexes_where(roster.jobs, job => job is :drive)
    if drivers.size < 2 { return }
    open_sides = Side.all.filter(side => not roster.jobs.has(:flank(side)))
    settled = drivers.filter(rider => not still_settling.has(rider))
    offers = open_sides.flat_map(side => settled.map(rider => (rider, side)))
    (rider, side) = offers.max_by(offer => reach_to(offer.1, bunch, riders[offer.0])) else return
    roster.assign(rider, :flank(side))
  }
}

// How far a spot is out to one side of the bunch.
fn reach_to(side: Side, bunch: Push, at: Vec) -> F64 {
  rightward = (at - bunch.center).dot(bunch.heading().perpendicular())
  match side {
    :left => -rightward
    :right => rightward
  }
}

fn indexes_where<T>(items: [T], is_wanted: fn(T) -> Bool) -> List<Size> {
  claim every i in result { i < items.size and is_wanted(items[i]) }
  claim every i, item in items {
    if is_wanted(item) { result.has(i) }
  }

  var found = List<Size>()
  for i, item in items {
    if is_wanted(item) { found.push(i) }
  }

  found
}

spec fn fetches_only_strays(jobs: [Job], survey: Survey) -> Bool {
  every job in jobs {
    if job is :fetch(animal) {
      animal < survey.standings.size and survey.standings[animal] is :stray
    }
  }
}

// Strays that keep each other company have one rider between them.
spec fn has_one_rider_to_a_group(jobs: [Job], survey: Survey) -> Bool {
  every i, job in jobs {
    every j, other in jobs {
      if i != j and job is :fetch(a) and other is :fetch(b) {
        survey.groups.get(a) != survey.groups.get(b)
      }
    }
  }
}

spec fn has_a_rider_for_every_stray(jobs: [Job], survey: Survey) -> Bool {
  every animal, standing in survey.standings {
    if standing is :stray { is_attended(animal, jobs, survey) }
  }
}

// Whether a rider is fetching the animal, or one of its company.
spec fn is_attended(animal: Int, jobs: [Job], survey: Survey) -> Bool {
  any job in jobs {
    job is :fetch(stray) and survey.groups.get(stray) == survey.groups.get(animal)
  }
}

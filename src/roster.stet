// Who does what. Riders and animals are known by their places in a frame's lists.

// As seen from behind the bunch.
pub type Side = left | right

// A rider who's `ordered` has no job, but follows the plan's order of that index.
pub type Job = drive | flank(Side) | fetch(Size) | wait | ordered(Size)

pub fn Job.order(self) -> Size? {
  if self is :ordered(order) { order } else { none }
}

pub fn Job.is_with_the_bunch(self) -> Bool { self is :drive | :flank(_) }

pub type Roster { pub readonly jobs: List<Job> }
  // Two riders are never sent after the same stray.
  claim every i in 0..@jobs.size {
    every j in 0..@jobs.size {
      if i != j and @jobs[i] is :fetch(stray) { @jobs[j] != :fetch(stray) }
    }
  }

pub fn Roster.new(rider_count: Size) -> Roster {
  claim result.jobs.size == rider_count and every job in result.jobs { job is :drive }

  Roster { jobs: List.filled(rider_count, Job.drive) }
}

pub fn Roster.is_fetching(self, stray: Size) -> Bool { @jobs.has(:fetch(stray)) }

// Those who aren't under orders.
pub fn Roster.crew_size(self) -> Int { @jobs.count(job => job is not :ordered(_)) }

// Takes each rider's order, if they have one. A rider whose orders are over starts out driving.
pub fn Roster.set_orders(edit self, orders: [Size?]) {
  require orders.size == @jobs.size
  claim @jobs.size == old @jobs.size
  claim every rider, job in @jobs { job == job_after((old @jobs)[rider], orders[rider]) }
  claim every herd_size: Int {
    if (old self).fits(@jobs.size, herd_size) { @fits(@jobs.size, herd_size) }
  }

  for rider, order in orders {
    if order is some(index) {
      @jobs[rider] = :ordered(index)
    } else if @jobs[rider] is :ordered(_) {
      @jobs[rider] = :drive
    }
  }
}

spec fn job_after(job: Job, order: Size?) -> Job {
  if order is some(index) { :ordered(index) } else if job is :ordered(_) { :drive } else { job }
}

pub fn Roster.assign(edit self, rider: Size, job: Job) {
  require rider < @jobs.size
  proved require if job is :fetch(stray) { not @is_fetching(stray) }

  // A rider under orders is never given a job, and orders come only from `set_orders`.
  proved require @jobs[rider] is not :ordered(_) and job is not :ordered(_)
  claim @jobs == (old @jobs).with_item_at(rider, job)

  @jobs[rider] = job
}

// Whether the same riders are under the same orders.
pub spec fn has_same_orders(jobs: [Job], before: [Job]) -> Bool {
  jobs.size == before.size and every rider, job in jobs { job.order() == before[rider].order() }
}

// Whether it has a job for each of the riders, and each stray in it is one of the herd.
pub spec fn Roster.fits(self, rider_count: Int, herd_size: Int) -> Bool {
  @jobs.size == rider_count and every job in @jobs {
    if job is :fetch(stray) { stray < herd_size }
  }
}

test "a stray is free again once its rider has another job" {
  var roster = Roster(2)
  roster.assign(1, :fetch(7))
  expect roster.is_fetching(7) and not roster.is_fetching(1)
  roster.assign(1, :flank(:left))
  expect roster.jobs == [:drive, :flank(:left)] and not roster.is_fetching(7)
}

test "an order frees its rider's stray, and leaves the others' jobs alone" {
  var roster = Roster(3)
  roster.assign(0, :fetch(7))
  roster.assign(1, :fetch(8))
  roster.set_orders([4, none, 5])
  expect roster.jobs == [:ordered(4), :fetch(8), :ordered(5)] and not roster.is_fetching(7)
  roster.set_orders([none, none, 6])
  expect roster.jobs == [:drive, :fetch(8), :ordered(6)] and roster.crew_size() == 2
}

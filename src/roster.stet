// Who does what. Riders and animals are known by their places in a frame's lists.

// As seen from behind the bunch.
pub type Side = left | right

pub type Job = drive | flank(Side) | fetch(Size) | wait

pub type Roster { pub readonly jobs: List<Job> }
  // Two riders are never sent after the same stray.
  claim every i in 0..@jobs.size {
    every j in 0..@jobs.size {
      if i != j and @jobs[i] is :fetch(stray) { @jobs[j] != :fetch(stray) }
    }
  }

pub fn Roster.new(rider_count: Size) -> Roster {
  claim result.jobs.size == rider_count and every job in result.jobs { job is :drive }

  Roster { jobs: List.filled(rider_count, Job.drive) }
}

pub fn Roster.is_fetching(self, stray: Size) -> Bool { @jobs.has(:fetch(stray)) }

pub fn Roster.assign(edit self, rider: Size, job: Job) {
  require rider < @jobs.size
  proved require if job is :fetch(stray) { not @is_fetching(stray) }
  claim @jobs == (old @jobs).with_item_at(rider, job)

  @jobs[rider] = job
}

// Whether it has a job for each of the riders, and each stray in it is one of the herd.
pub spec fn Roster.fits(self, rider_count: Int, herd_size: Int) -> Bool {
  @jobs.size == rider_count and every job in @jobs {
    if job is :fetch(stray) { stray < herd_size }
  }
}

test "a stray is free again once its rider has another job" {
  var roster = Roster(2)
  roster.assign(1, :fetch(7))
  expect roster.is_fetching(7) and not roster.is_fetching(1)
  roster.assign(1, :flank(:left))
  expect roster.jobs == [:drive, :flank(:left)] and not roster.is_fetching(7)
}

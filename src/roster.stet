// Who does what. Riders and animals are known by their places in a frame's lists.

// As seen from behind the bunch.
pub type Side = left | right

pub type Job = drive | flank(Side) | fetch(Size)

pub type Roster { pub readonly jobs: List<Job> }
  // Two riders are never sent after the same stray.
  claim every i in 0..@jobs.size {
    every j in 0..@jobs.size {
      if i != j and @jobs[i] is :fetch(stray) { @jobs[j] != :fetch(stray) }
    }
  }

pub fn Roster.new(rider_count: Size) -> Roster {
  claim result.jobs.size == rider_count

  Roster { jobs: List.filled(rider_count, Job.drive) }
}

pub fn Roster.is_fetching(self, stray: Size) -> Bool { @jobs.has(:fetch(stray)) }

pub fn Roster.assign(edit self, rider: Size, job: Job) {
  require rider < @jobs.size
  proved require if job is :fetch(stray) { not @is_fetching(stray) }
  claim @jobs.size == old @jobs.size and @jobs[rider] == job

  @jobs[rider] = job
}

test "a stray is free again once its rider has another job" {
  var roster = Roster(2)
  roster.assign(1, :fetch(7))
  expect roster.is_fetching(7) and not roster.is_fetching(1)
  roster.assign(1, :flank(:left))
  expect roster.jobs == [:drive, :flank(:left)] and not roster.is_fetching(7)
}

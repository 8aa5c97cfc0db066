// Gives out the work for each step: first the orders that are in force, and then the jobs.
import ./herd { Animal }
import ./jobs
import ./meters
import ./orders { Order, obeys }
import ./ranch { Ranch }
import ./recording { Recording, frames_per_second }
import ./roster { Roster }
import ./survey { Standing, Survey }

// It remembers how each animal stood at the last step.
pub type Foreman { standings: List<Standing> }

pub fn Foreman.new() -> Foreman { Foreman { standings: [] } }

// The roster for the drive's next step, and the survey that it was chosen by.
pub fn Foreman.next_roster(
  edit self,
  drive: Recording,
  given: [Order],
  ranch: Ranch,
  animals: [Animal],
) -> (Roster, Survey) {
  proved require animals.size == drive.now().cattle.size
  claim result.0.fits(drive.now().riders.size, animals.size)
  claim obeys(result.0.jobs, given, (drive.frames.size - 1) / frames_per_second)

  now = drive.now()
  var roster = now.roster
  second = (drive.frames.size - 1) / frames_per_second
  roster.set_orders(orders.in_force(given, now.riders.size, second))
  survey = Survey(ranch, animals, roster.jobs, @standings)
  @standings = survey.standings
  if roster.crew_size() < now.roster.crew_size() {
    jobs.call_back_to_the_bunch(edit roster, animals, survey)
  }

  riders = now.riders.map(meters.of)
  jobs.choose(edit roster, ranch, animals, survey, riders, jobs.settling(drive.frames))
  (roster, survey)
}

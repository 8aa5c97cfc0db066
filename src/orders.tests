import random
import vectors { vec2 }
import ./drive { Settings }
import ./fixtures {
  Driven, Few, alley, defaults, drive_of, driven, three_gates, two_far_strays, two_paddocks, usual,
}
import ./geometry { segment }
import ./herd { Herd }
import ./meters
import ./own_geometry { expect_nobody_crosses, way_over }
import ./recording { Recording }
import ./sketches { bent_sketch, random_orders }

// Frame 4t is at t seconds, and has the jobs that led up to it.
fn jobs_of(drive: Recording, rider: Int, from: Int, until: Int) -> List<Job> {
  drive.frames[4 * from + 1..=4 * until].map(frame => frame.roster.jobs[rider])
}

test "a rider blocks the gate from the first frame until 0:40, and the others work as a crew of two" {
  drive = drive_of("{two_paddocks}\norder 2 0:00 0:40 walk 40,25 blocking the gate", defaults)
  usual_start = drive_of(two_paddocks, Settings { ..defaults, time_limit: 0s }).now()
  expect [0, 2].all(rider => drive.frames[0].riders[rider] == usual_start.riders[rider])
  for t, frame in drive.frames[..=160] {
    expect frame.riders[1] == Point { x: 4000, y: 2500 } and frame.roster.jobs[1] == :ordered(0)
    expect t == 0 or frame.roster.jobs.count(job => job is :drive) == 1
  }

  expect drive.frames[161..].all(frame => frame.roster.jobs[1] is not :ordered(_))
  expect drive.frames[161].riders[1] != drive.frames[160].riders[1] and drive.is_finished()
}

test "a rider is ordered off the stray in the alley, and another takes it" {
  drive = drive_of(
    """
      {alley}
      order 3 0:50 1:00 lope 10,10
      order 3 0:20 0:50 trot 10,80 10,50 leaving the stray
      order 1 25:00 end walk 113,80
      """,
    defaults,
  )
  expect drive.frames[..=80] == drive_of(alley, Settings { ..defaults, time_limit: 20s }).frames
  expect drive.frames[80].roster.jobs[2] == :fetch(23) and drive.frames[81].roster.is_fetching(23)
  expect jobs_of(drive, 2, 20, 50).all(job => job == :ordered(1))
  expect jobs_of(drive, 2, 50, 60).all(job => job == :ordered(0))
  expect drive.frames[241..].all(frame => frame.roster.crew_size() == 3) and drive.is_finished()
}

test "a rider is ordered through a gate, and is still there when the drive finishes" {
  drive = drive_of("{two_paddocks}\norder 1 0:05 end trot 60,5", defaults)
  track = drive.frames.map(frame => frame.riders[0])
  expect any t in 1..track.size {
    way_over(drive.gateways[0], track[t - 1], track[t]) == :forward
  }

  expect track[4 * 25..].all(at => at == Point { x: 6000, y: 500 }) and drive.is_finished()
}

test "riders under orders give way to nobody, and cattle walk away from them" {
  drive = drive_of(
    "{two_paddocks}\norder 1 0:00 end walk 7,25 22,25\norder 2 0:00 end walk 10,25",
    Settings { ..usual, rider_count: 2, time_limit: 20s },
  )
  for t, frame in drive.frames {
    expect (F64(frame.riders[0].x) - min(700 + 37.5 * F64(t), 2200.0)).abs() <= 0.5
    expect frame.riders[0].y == 2500 and frame.riders[1] == Point { x: 1000, y: 2500 }
  }

  expect drive.now().cattle.all(at => meters.distance(meters.of(at), vec2(22.0, 25.0)) > 7)
}

test "with the whole crew under orders, nobody has a job, and the herd only grazes" {
  settings = Settings { ..usual, rider_count: 1, time_limit: 2m }
  text = "{two_paddocks}\norder 1 0:00 end walk 4,4 too far off"
  Driven { ranch, recording: drive, .. } = driven(text, settings)
  frames = drive.frames
  var alone = Herd(ranch, frames[0].cattle, 10, 1)
  for frame in frames[1..] {
    expect frame.cattle == alone.next_steps(ranch, []) and frame.roster.jobs == [:ordered(0)]
    alone.arrive(ranch, frame.cattle)
  }

  expect frames.size == 481
}

test "the rest of the crew drive just as they would if they were all of it" (
  rider_count: Few,
  seed: Int,
) {
  text = "{two_far_strays}\nstray 200,100"
  settings = Settings { ..usual, herd_size: 8, rider_count, time_limit: 1m, seed }
  alone = drive_of(text, settings)
  drive = drive_of("{text}\norder {rider_count + 1} 0:00 end walk 299,1", Settings {
    ..settings,
    rider_count: rider_count + 1,
  })

  expect drive.frames.size == alone.frames.size
  for t, frame in drive.frames {
    expect frame.cattle == alone.frames[t].cattle
    expect frame.riders[..rider_count] == alone.frames[t].riders
    expect frame.roster.jobs[..rider_count] == alone.frames[t].roster.jobs
  }
}

test "when the only driver is ordered away, the rider with the nearer stray comes back to drive" {
  settings = Settings { ..usual, time_limit: 3s }
  before = drive_of(three_gates, settings).frames[8].roster.jobs
  expect before == [:drive, :fetch(11), :fetch(10)]
  drive = drive_of("{three_gates}order 1 0:02 end walk 5,95", settings)
  expect drive.frames[9].roster.jobs == [:ordered(0), :drive, :fetch(10)]
}

test "the rules hold as orders begin and end" (herd_size: Few, rider_count: Few, seed: Int) {
  var rng = random.new(seed)
  sketch = bent_sketch(edit rng, has_open_gate: false)
  text = "{sketch.text}\nstray 70,3\nstray 2,2"
  settings = Settings { ..usual, herd_size: herd_size + 3, rider_count, seed }
  lines = random_orders(edit rng, rider_count).join("\n")
  Driven { drawing, recording: drive, .. } = driven("{text}\n{lines}", settings)
  expect drive.is_finished()

  if drawing.orders.map(order => order.from).min() is some(first) and first > 0 {
    without = drive_of(text, Settings { ..settings, time_limit: Duration.from_seconds(first) })
    expect drive.frames.starts_with(without.frames)
  }

  for rail in sketch.rails() { expect_nobody_crosses(rail, drive) }
  for t in 1..drive.frames.size {
    frame = drive.frames[t]
    for rider, job in frame.roster.jobs {
      order = drawing.orders.find_where(each => {
        each.rider == rider and 4 * each.from < t <= 4 * (each.until else panic("they all end"))
      })

      expect job.order() == order
      expect job is not :fetch(_) or frame.roster.jobs.count(other => other == job) == 1
      if order is some(index) {
        given = drawing.orders[index]
        stride = meters.length(segment(drive.frames[t - 1].riders[rider], frame.riders[rider]))
        expect stride < given.pace.speed / 4 + 0.015
      }
    }
  }
}

import ./fixtures { two_paddocks }
import ./roster { Job }

const three_gates: Str = embed "../plans/three-gates.txt"
const alley: Str = embed "../plans/alley.txt"
const trial: Str = embed "../plans/trial.txt"

const usual = Settings { herd_size: 12, rider_count: 3, flight_zone: 10, time_limit: 20m, seed: 1 }

fn drive_of(text: Str, settings: Settings) -> Recording {
  drawing = plan.parse(text)
  run(drawing, Ranch(drawing), settings)
}

test "any crew takes the whole herd through every gate of each sample plan" {
  drive =
    drive_of(each(three_gates, alley, trial), Settings { ..usual, rider_count: each(1, 2, 3, 5) })
  expect drive.is_finished()
  expect drive.now().tallies.all(tally => tally.net() == 12)
}

test "a drive uses every job, and fetches each of the plan's strays" {
  drive = drive_of(three_gates, usual)
  wanted: List<Job> = [:drive, :flank(:left), :flank(:right), :fetch(10), :fetch(11)]
  expect wanted.all(job => drive.frames.any(frame => frame.roster.jobs.has(job)))
}

test "a stray is worked out of a corner, even a sharp one" {
  corner = each("151,49", "1,1", "179,99", "63,1")
  expect drive_of("{three_gates}stray {corner}", usual).is_finished()
}

test "a lone rider gets the herd through the narrowest gates" {
  narrow = two_paddocks.replace(",29", ",23")
  expect drive_of(narrow, Settings { ..usual, rider_count: 1, flight_zone: each(5.0, 20.0) })
    .is_finished()
}

test "the herd is penned through a double fence, or a gate that a fence divides" {
  extra = each("fence 40.6,0 40.6,50\ngate 40.6,21 40.6,29", "fence 40,25 60,25")
  drive = drive_of(two_paddocks.replace("gate 75", "{extra}\ngate 75"), usual)
  expect drive.is_finished()
  expect drive.now().tallies.all(tally => tally.net() == 12)
}

// In centimeters.
type Slit = Int where 2 <= it < 90

test "no animal starts beyond a gap that it can't get through" (slit: Slit) {
  south = (24.99 + F64(slit) / 100).to_fixed(2)
  text =
    two_paddocks.replace("riders 4,25", "riders 20,5\nfence 17,0 17,24.99\nfence 17,{south} 17,50")
  at_rest = Settings { ..usual, herd_size: 24, time_limit: 0s }
  expect drive_of(text, at_rest).now().cattle.all(at => at.x > 1700)
  expect drive_of("{text}\nstray 5,25", at_rest) fails plan.PlanError {
    message: "fences cut stray 1 off from the herd",
    ..,
  }
}

test "a drive stops unfinished at its time limit" {
  drive = drive_of(two_paddocks, Settings { ..usual, time_limit: 10s })
  expect drive.frames.size == 41 and not drive.is_finished()
}

test "the seed decides the drive" {
  ends = [1, 1, 2].map(seed => drive_of(two_paddocks, Settings { ..usual, seed }).now().cattle)
  expect ends[0] == ends[1] and ends[0] != ends[2]
}

type Row = Int where 1 <= it <= 44
type Few = Int where 1 <= it <= 6
type Zone = Int where 5 <= it <= 25

// This judges the rules from the positions alone, with none of the program's geometry.
test "the rules hold on a generated ranch" (
  gate_y: Row,
  stray_y: Row,
  herd_size: Few,
  rider_count: Few,
  zone: Zone,
  seed: Int,
) {
  text = two_paddocks.replace("40,21 40,29", "40,{gate_y} 40,{gate_y + 5}") + "\nstray 36,{stray_y}"
  drive = drive_of(text, Settings { ..usual, herd_size, rider_count, flight_zone: F64(zone), seed })
  var before = drive.frames[0].cattle + drive.frames[0].riders
  for t, frame in drive.frames {
    penned = frame.cattle.count(at => 7500 < at.x < 9500 and 1500 < at.y < 3500)
    expect frame.tallies[0].net() == frame.cattle.count(at => at.x > 4000)
    expect frame.tallies[1].net() == penned
    expect (penned == herd_size) == (t == drive.frames.size - 1)
    for stray in 0..herd_size {
      expect frame.roster.jobs.count(job => job == :fetch(stray)) <= 1
    }

    everyone = frame.cattle + frame.riders
    for i, to in everyone {
      from = before[i]
      expect 0 < to.x < 10000 and 0 < to.y < 5000
      if (from.x > 4000) == (to.x > 4000) { continue }
      y = F64(from.y) + F64((to.y - from.y) * (4000 - from.x)) / F64(to.x - from.x)
      expect F64(gate_y) < y / 100 < F64(gate_y + 5)
    }

    before = everyone
  }
}

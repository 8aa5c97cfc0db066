import ./fixtures { Few, Zone, alley, drive_of, three_gates, trial, two_paddocks, usual }
import ./own_geometry { way_over }
import ./sketches { bent_sketch }

type Row = Int where 1 <= it <= 44

test "any crew takes the whole herd through every gate of each sample plan" {
  drive =
    drive_of(each(three_gates, alley, trial), Settings { ..usual, rider_count: each(1, 2, 3, 5) })
  expect drive.is_finished()
  expect drive.now().tallies.all(tally => tally.net() == 12)
}

test "a drive stops unfinished at its time limit" {
  drive = drive_of(two_paddocks, Settings { ..usual, time_limit: 10s })
  expect drive.frames.size == 41 and not drive.is_finished()
}

test "the seed decides the drive" {
  ends = [1, 1, 2].map(seed => drive_of(two_paddocks, Settings { ..usual, seed }).now().cattle)
  expect ends[0] == ends[1] and ends[0] != ends[2]
}

// This judges the rules from the positions alone, with none of the program's geometry.
test "the rules hold on a generated ranch" (
  gate_y: Row,
  stray_y: Row,
  herd_size: Few,
  rider_count: Few,
  zone: Zone,
  seed: Int,
) {
  text = two_paddocks.replace("40,21 40,29", "40,{gate_y} 40,{gate_y + 5}") + "\nstray 36,{stray_y}"
  drive = drive_of(text, Settings { ..usual, herd_size, rider_count, flight_zone: F64(zone), seed })
  var before = drive.frames[0].cattle + drive.frames[0].riders
  for t, frame in drive.frames {
    penned = frame.cattle.count(at => 7500 < at.x < 9500 and 1500 < at.y < 3500)
    expect frame.tallies[0].net() == frame.cattle.count(at => at.x > 4000)
    expect frame.tallies[1].net() == penned
    expect (penned == herd_size) == (t == drive.frames.size - 1)
    for stray in 0..herd_size {
      expect frame.roster.jobs.count(job => job == :fetch(stray)) <= 1
    }

    everyone = frame.cattle + frame.riders
    for i, to in everyone {
      from = before[i]
      expect 0 < to.x < 10000 and 0 < to.y < 5000
      if (from.x > 4000) == (to.x > 4000) { continue }
      y = F64(from.y) + F64((to.y - from.y) * (4000 - from.x)) / F64(to.x - from.x)
      expect F64(gate_y) < y / 100 < F64(gate_y + 5)
    }

    before = everyone
  }
}

// This judges each step against the drawing, and not against the fences that the program cut from
// it.
test "the rules hold with a bent fence, moved gates and a gate in the open" (
  has_open_gate: Bool,
  herd_size: Few,
  rider_count: Few,
  zone: Zone,
  seed: Int,
) {
  var rng = random.new(seed)
  sketch = bent_sketch(edit rng, has_open_gate)
  drive = drive_of(sketch.text, Settings {
    ..usual,
    herd_size,
    rider_count,
    flight_zone: F64(zone),
    seed,
  })

  expect drive.gateways.size == sketch.gates.size
  for i, posts in sketch.gates {
    expect meters.distance(meters.of(drive.gateways[i].from), posts[0]) < 0.02
    expect meters.distance(meters.of(drive.gateways[i].to), posts[1]) < 0.02
  }

  rails = sketch.rails()
  var tallies = List.filled(sketch.gates.size, recording.Tally {})
  for t in 1..drive.frames.size {
    (before, frame) = (drive.frames[t - 1], drive.frames[t])
    starts = before.cattle + before.riders
    for i, to in frame.cattle + frame.riders {
      expect rails.all(rail => way_over(rail, starts[i], to) is none)
    }

    for gate, gateway in drive.gateways {
      ways = List.filled_by(herd_size, i => way_over(gateway, before.cattle[i], frame.cattle[i]))
      tallies[gate].forward += ways.count(way => way == :forward)
      tallies[gate].backward += ways.count(way => way == :backward)
    }

    penned = frame.cattle.count(at => 8000 < at.x < 10000 and 2000 < at.y < 4000)
    expect frame.tallies == tallies and tallies[tallies.size - 1].net() == penned
    expect (penned == herd_size) == (t == drive.frames.size - 1)
  }

  expect drive.is_finished() and tallies[0].net() == herd_size
}

// Nearly any change to how cattle or riders move will change these figures, which are in frames and
// centimeters.
test "each sample plan's drive takes a known time, and ends in known places" {
  (text, frame_count, rider, animal) = each(
    (three_gates, 648, (13392, 3280), (16869, 3517)),
    (alley, 498, (9774, 6716), (11387, 7736)),
    (trial, 590, (5408, 6111), (3817, 7834)),
  )
  drive = drive_of(text, usual)
  expect drive.frames.size == frame_count
  expect [drive.now().riders[0], drive.now().cattle[0]].map(at => (at.x, at.y)) == [rider, animal]
}

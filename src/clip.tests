// These tests play a clip back from its text, and compare each frame with the recording.
import ./drive
import ./fixtures { two_paddocks }
import ./geometry { Point }
import ./plan

// At a quarter speed, the clip rests for four frames.
const resting_frames = 4

fn filmed(seed: Int) -> (Recording, Text) {
  drawing = plan.parse("{two_paddocks}\nstray 30,46")
  ranch = Ranch(drawing)
  settings = Settings { herd_size: 6, rider_count: 3, flight_zone: 8, time_limit: 10m, seed }
  recording = drive.run(drawing, ranch, settings)
  (recording, draw("Test", settings, ranch, recording, speed: 0.25))
}

fn between(text: Str, start: Str, end: Str) -> Str {
  (text.cut_text(start).1 else panic("the clip lacks a part")).cut_text(end).0
}

// The text of each group with that class, up to the next group that has any.
fn groups(svg: Str, class: Str) -> List<Text> {
  svg.split_text("<g class=").filter(part => part.starts_with("'{class}'")).map(part => "{part}")
}

fn expect_track(group: Str, track: [Point]) {
  rest = List.filled(resting_frames, track[track.size - 1])
  expect between(group, "values='", "'") == (track + rest).map(at => "{at.x},{at.y}").join(";")
}

// The one part of a group that's displayed just after frame t.
fn shown(group: Str, t: Int, recording: Recording) -> Text {
  now = (F64(t) + 0.01) / F64(recording.frames.size - 1 + resting_frames)
  visible = group.split_text("<g display=").list()[1..].filter(spell => {
    times = between(spell, "keyTimes='", "'").split(';').filter_map(time => time.to_float())
    between(spell, "values='", "'").split(';').get(times.count(time => time <= now) - 1) == "inline"
  })

  expect visible.size == 1
  visible[0]
}

test "the clip has every fence, and every step of every animal and rider" {
  (recording, svg) = filmed(each(1..=3))
  (animals, riders) = (groups(svg, "animal"), groups(svg, "rider"))
  expect animals.size == 6 and riders.size == 3
  for i, group in animals {
    expect_track(group, recording.frames.map(frame => frame.cattle[i]))
  }

  for i, group in riders {
    expect_track(group, recording.frames.map(frame => frame.riders[i]))
  }

  rails = between(svg, "class='fences' d='", "'")
  expect rails.count("M") == 11 and rails.contains("M4000,0L4000,2100M4000,2900L4000,5000")
}

test "each frame shows its own jobs, tallies and status" {
  (recording, svg) = filmed(each(1..=3))
  (jobs, cards, signs) = (groups(svg, "job"), groups(svg, "tally"), groups(svg, "sign"))
  [banner] = groups(svg, "status") else panic("there's one banner")
  for t, frame in recording.frames {
    for rider, job in frame.roster.jobs {
      name = match job {
        :drive => "driving"
        :flank(side) => "{side.name} flank"
        :fetch(_) => "fetching stray"
      }

      expect shown(jobs[rider], t, recording).contains(">{rider + 1} {name}<")
    }

    for gate, tally in frame.tallies {
      card = shown(cards[gate], t, recording)
      net = ">{tally.forward - tally.backward}<"
      expect card.contains(">{tally.forward} forward − {tally.backward} back<")
      expect card.contains(net) and shown(signs[gate], t, recording).contains(net)
    }

    penned = frame.cattle.count(at => 7500 < at.x < 9500 and 1500 < at.y < 3500)
    status = shown(banner, t, recording)
    expect status.contains("{penned} of 6 in the pen")
      and status.contains("finished") == (penned == 6)
  }
}

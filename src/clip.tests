// These tests play a clip back from its text, and compare each frame with the recording.
import ./fixtures { two_paddocks, usual }
import ./geometry { Point }
import ./meters { Vec }
import ./own_geometry { centimeters }
import ./player { Mark }
import ./screening { Scene, clock_of, five_head, is_at, job_words, screened }

const with_a_stray = "{two_paddocks}\nstray 30,46"
const six_head = Settings { ..five_head, herd_size: 6, flight_zone: 8 }

// At a quarter speed, a clip rests for four frames.
fn with_the_rest(track: [Point]) -> List<Vec> {
  (track + List.filled(4, track[track.size - 1])).map(centimeters)
}

fn expect_side(marks: [Mark], recording: Recording, t: Int) {
  last = recording.frames.size - 1
  scene = Scene(marks, recording, t, t + 1)
  frame = scene.frame
  expect scene.cattle.all(at => scene.all("animal", "rect").any(body => is_at(body, at)))
  expect is_at(scene.all("rider", "circle")[0], scene.riders[0])

  job = frame.roster.jobs[0]
  label = if job is :ordered(_) { "1 too far off" } else { "1 {job_words(job)}" }
  expect scene.words("job") == [label]
  expect scene.words("sign") == frame.tallies.map(each => "{each.net()}")

  [status] = scene.all("status", "text") else panic("there's one status")
  penned = recording.penned_count(frame)
  expect status.text.ends_with("{penned} of 2 in the pen")
  expect status.text.starts_with("Drive finished") == (penned == 2)
  expect status.text.starts_with("Out of time at 2:00") == (penned < 2 and t >= last)
}

test "the clip has every fence, and every step of every animal and rider" {
  clip = screened(with_a_stray, Settings { ..six_head, seed: each(1..=3) }, speed: 0.25)
  frames = clip.recording.frames
  expect clip.player.tracks("animal")
    == List.filled_by(6, i => with_the_rest(frames.map(frame => frame.cattle[i])))
  expect clip.player.tracks("rider")
    == List.filled_by(3, i => with_the_rest(frames.map(frame => frame.riders[i])))

  rails = clip.rails()
  expect rails.count("M") == 11 and rails.contains("M4000,0L4000,2100M4000,2900L4000,5000")
}

test "each frame shows its own jobs, tallies and status" {
  clip = screened(with_a_stray, Settings { ..six_head, seed: each(1..=3) }, speed: 0.25)
  for t, frame in clip.recording.frames {
    scene = clip.at_frame(t)
    expect scene.words("job") == List.filled_by(3, i => "{i + 1} {job_words(frame.roster.jobs[i])}")
    expect scene.words("sign") == frame.tallies.map(tally => "{tally.forward - tally.backward}")
    expect scene.words("tally") == frame.tallies.flat_map(tally => {
      ["{tally.forward} forward − {tally.backward} back", "{tally.forward - tally.backward}"]
    })

    penned = frame.cattle.count(at => 7500 < at.x < 9500 and 1500 < at.y < 3500)
    [status] = scene.words("status") else panic("there's one status")
    expect status.contains("{penned} of 6 in the pen")
      and status.contains("finished") == (penned == 6)
  }
}

test "each side of a comparison plays its own drive, and holds its last frame while the clock runs" {
  // The first leaves the herd to graze, and the second is a head start.
  order = each("order 1 0:00 end walk 4,4 too far off", "order 1 0:00 0:01 walk 15,25 too far off")
  settings = Settings { ..usual, herd_size: 2, rider_count: 1, time_limit: 2m }
  clip = screened("{two_paddocks}\n{order}", settings, compare: true)
  drives = clip.drives()
  expect drives[0].frames.size != drives[1].frames.size
  for t in 0..max(drives[0].frames.size, drives[1].frames.size) {
    marks = clip.after_frame(t).marks
    expect clock_of(marks) == "{t / 240}:{(t / 4 % 60).zero_pad(2)}"
    for side, heading in ["With orders", "Without orders"] {
      own = marks.filter(mark => (mark.at.x >= 800) == (side == 1))
      expect own.any(mark => mark.text == heading)
      expect_side(own, drives[side], t)
    }
  }
}

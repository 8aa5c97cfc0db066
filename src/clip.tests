// These tests play a clip back from its text, and compare each frame with the recording.
import vectors { vec2 }
import ./fixtures { three_gates, two_paddocks, usual }
import ./geometry { Point, Segment }
import ./meters { Vec }
import ./own_geometry { centimeters }
import ./player { Mark }
import ./screening {
  Scene, Screening, clock_of, five_head, is_at, job_words, on_page, screened, some_orders,
}

const with_a_stray = "{two_paddocks}\nstray 30,46"
const six_head = Settings { ..five_head, herd_size: 6, flight_zone: 8 }

// At a quarter speed, a clip rests for four frames.
fn with_the_rest(track: [Point]) -> List<Vec> {
  (track + List.filled(4, track[track.size - 1])).map(centimeters)
}

fn Screening.rails(self) -> Text { @player.attribute(@still().map, "d") }

test "the clip has every fence, and every step of every animal and rider" {
  clip = screened(with_a_stray, Settings { ..six_head, seed: each(1..=3) }, speed: 0.25)
  frames = clip.recording.frames
  expect clip.player.tracks("animal")
    == List.filled_by(6, i => with_the_rest(frames.map(frame => frame.cattle[i])))
  expect clip.player.tracks("rider")
    == List.filled_by(3, i => with_the_rest(frames.map(frame => frame.riders[i])))

  rails = clip.rails()
  expect rails.count("M") == 11 and rails.contains("M4000,0L4000,2100M4000,2900L4000,5000")
}

test "the clip draws no fence across a closed gap" {
  gapped = "{two_paddocks}\nfence 58,10 58,25\nfence 58,26 58,50"
  rails = screened(gapped, Settings { ..six_head, time_limit: 0s }).rails()
  expect rails.count("M") == 13 and rails.contains("M5800,1000L5800,2500M5800,2600L5800,5000")
}

test "each frame shows its own jobs, tallies and status" {
  clip = screened(with_a_stray, Settings { ..six_head, seed: each(1..=3) }, speed: 0.25)
  for t, frame in clip.recording.frames {
    scene = clip.at_frame(t)
    expect scene.words("job") == List.filled_by(3, i => "{i + 1} {job_words(frame.roster.jobs[i])}")
    expect scene.words("sign") == frame.tallies.map(tally => "{tally.forward - tally.backward}")
    expect scene.words("tally") == frame.tallies.flat_map(tally => {
      ["{tally.forward} forward − {tally.backward} back", "{tally.forward - tally.backward}"]
    })

    penned = frame.cattle.count(at => 7500 < at.x < 9500 and 1500 < at.y < 3500)
    [status] = scene.words("status") else panic("there's one status")
    expect status.contains("{penned} of 6 in the pen")
      and status.contains("finished") == (penned == 6)
  }
}

test "just the strays that are being fetched have rings, each in its rider's color" {
  clip = screened(three_gates, Settings { ..five_head, rider_count: each(1, 3, 5) })
  var ringed = Set<Int>()
  clip.watch(scene => {
    (bodies, rings) = (scene.all("animal", "rect"), scene.all("stray", "circle"))
    expect bodies.size == 5 and rings.size == scene.frame.roster.jobs.count(job => job is :fetch(_))
    for animal, body in bodies { expect is_at(body, scene.cattle[animal]) }
    for rider, color in scene.colors(clip.player) {
      :fetch(stray) = scene.frame.roster.jobs[rider] else continue
      ringed.add(stray)
      expect rings.any(ring => {
        is_at(ring, scene.cattle[stray])
          and clip.player.attribute(ring, "stroke") == color
          and clip.player.radius(ring) > 11.9
      })
    }
  })

  expect ringed.has(3) and ringed.has(4)
}

test "each rider is at the center of a flight zone of the true size, in their color" {
  flight_zone = each(6.25, 15.0)
  clip = screened(three_gates, Settings { ..five_head, flight_zone })
  clip.watch(scene => {
    zones = scene.all("zone", "circle")
    expect zones.size == 3
    for rider, color in scene.colors(clip.player) {
      expect is_at(zones[rider], scene.riders[rider])
      expect clip.player.attribute(zones[rider], "stroke") == color
      pixels_in_a_meter = scene.map.axis.length() * 100
      expect (clip.player.radius(zones[rider]) / pixels_in_a_meter - flight_zone).abs() < 0.001
    }
  })
}

test "each rider's label stays beside them, with their number, job and color" {
  clip = screened(three_gates, Settings { ..five_head, rider_count: each(1, 3, 5) })
  clip.watch(scene => {
    (words, pills) = (scene.all("job", "text"), scene.all("job", "rect"))
    expect words.size == scene.riders.size and pills.size == scene.riders.size
    for rider, color in scene.colors(clip.player) {
      expect words[rider].text == "{rider + 1} {job_words(scene.frame.roster.jobs[rider])}"
      expect clip.player.attribute(pills[rider], "fill") == color
      expect is_at(pills[rider], words[rider].at)

      // The farthest perch is 72 pixels away. The words are upright, and at their own size.
      expect (words[rider].at - scene.riders[rider]).length() < 72.1
      expect (words[rider].axis - vec2(1.0, 0.0)).length() < 0.001
    }
  })
}

// Only its color says whose a ring is.
test "no two riders have the same color, even in a large crew" {
  clip = screened(three_gates, Settings { ..five_head, rider_count: 40 })
  colors = clip.still().colors(clip.player)
  expect Set.of(colors).size == colors.size
}

test "the map has just the fences and gateways of the drive, with each arrow pointing forward" {
  clip = screened(three_gates, five_head)
  scene = clip.still()
  expect clip.player.attribute(scene.map, "d") == clip.recording.fences.map(path_of).join("")
  lines = scene.all("gateway", "path")
  expect lines.map(line => clip.player.attribute(line, "d")) == clip.recording.gateways.map(path_of)

  // The herd takes all of this plan's gates from west to east.
  arrows = scene.marks.filter(mark => clip.player.attribute(mark, "d").starts_with("M7-7"))
  expect arrows.size == 3
  for i, gateway in clip.recording.gateways {
    middle = (on_page(scene.map, gateway.from) + on_page(scene.map, gateway.to)) / 2
    expect (arrows[i].at - middle).length() < 0.1
    expect arrows[i].axis.x > 0.99
  }
}

fn path_of(line: Segment) -> Text { "M{line.from.x},{line.from.y}L{line.to.x},{line.to.y}" }

test "an order's label and points show in its rider's color, and only while it lasts" {
  clip = screened("{three_gates}{some_orders}", five_head)
  wordings = ["2 blocking the gate", "2 under orders", "3 Über den Zaun? No, never"]
  points: List<List<(Int, Int)>> = [[(64, 30)], [(80, 30), (80, 10)], [(1, 99)]]
  var seen = Set<Int>()
  clip.watch(scene => {
    (words, pills) = (scene.all("job", "text"), scene.all("job", "rect"))
    var diamonds = scene.all("order-points", "path")
    for rider, color in scene.colors(clip.player) {
      fill = clip.player.attribute(pills[rider], "fill")
      :ordered(order) = scene.frame.roster.jobs[rider] else {
        expect fill == color
        continue
      }

      seen.add(order)
      expect words[rider].text == wordings[order]
      expect fill == "#fff" and clip.player.attribute(pills[rider], "stroke") == color
      expect (words[rider].at - scene.riders[rider]).length() < 72.1
      for (x, y) in points[order] {
        diamond = diamonds.remove(0)
        expect is_at(diamond, on_page(scene.map, Point { x: 100 * x, y: 100 * y }))
        expect clip.player.attribute(diamond, "stroke") == color
      }
    }

    expect diamonds.is_empty()
  })

  expect seen == Set.of([0, 1, 2])
}

test "the clock runs with the drive, and stops with it" {
  clip = screened(three_gates, five_head)
  last = clip.recording.frames.size - 1
  expect last > 4 * 61 and clock_of(clip.player.marks(none)) == "0:00"
  for (seconds, time) in [
    (0.19, "0:00"),
    (0.21, "0:01"),
    (7.5, "0:37"),
    (11.99, "0:59"),
    (12.01, "1:00"),
  ] {
    expect clock_of(clip.player.marks(seconds)) == time
  }

  resting = clip.player.marks(clip.seconds_at(F64(last)) + 3.99)
  expect resting.any(mark => mark.text.starts_with("Drive finished in {clock_of(resting)} "))
}

test "each side of a comparison plays its own drive, and holds its last frame while the clock runs" {
  // The first leaves the herd to graze, and the second is a head start.
  order = each("order 1 0:00 end walk 4,4 too far off", "order 1 0:00 0:01 walk 15,25 too far off")
  settings = Settings { ..usual, herd_size: 2, rider_count: 1, time_limit: 2m }
  clip = screened("{two_paddocks}\n{order}", settings, compare: true)
  drives = clip.drives()
  expect drives[0].frames.size != drives[1].frames.size
  for t in 0..max(drives[0].frames.size, drives[1].frames.size) {
    marks = clip.after_frame(t).marks
    expect clock_of(marks) == "{t / 240}:{(t / 4 % 60).zero_pad(2)}"
    for side, heading in ["With orders", "Without orders"] {
      own = marks.filter(mark => (mark.at.x >= 800) == (side == 1))
      expect own.any(mark => mark.text == heading)
      expect_side(own, drives[side], t)
    }
  }
}

fn expect_side(marks: [Mark], recording: Recording, t: Int) {
  last = recording.frames.size - 1
  scene = Scene(marks, recording, t, t + 1)
  frame = scene.frame
  expect scene.cattle.all(at => scene.all("animal", "rect").any(body => is_at(body, at)))
  expect is_at(scene.all("rider", "circle")[0], scene.riders[0])

  job = frame.roster.jobs[0]
  label = if job is :ordered(_) { "1 too far off" } else { "1 {job_words(job)}" }
  expect scene.words("job") == [label]
  expect scene.words("sign") == frame.tallies.map(each => "{each.net()}")

  [status] = scene.all("status", "text") else panic("there's one status")
  penned = recording.penned_count(frame)
  expect status.text.ends_with("{penned} of 2 in the pen")
  expect status.text.starts_with("Drive finished") == (penned == 2)
  expect status.text.starts_with("Out of time at 2:00") == (penned < 2 and t >= last)
}

test "no label hides a gate's sign, even when its rider stands on that sign" {
  orders = each("", "order 1 0:00 0:30 walk 63,41.5 standing on the sign")
  clip = screened("{three_gates}{orders}", Settings { ..five_head, rider_count: each(1, 3, 5) })
  for t in 0..clip.recording.frames.size { clip.expect_signs_clear(clip.at_frame(t)) }
}

test "no label glides over a gate's sign in a light clip" {
  orders = each("", "order 1 0:00 0:30 lope 62,20 62,60 62,20 62,60 riding past the sign")
  clip = screened("{three_gates}{orders}", five_head, speed: 0.25, detail: :light)
  for t in 0..clip.recording.frames.size { clip.expect_signs_clear(clip.at_frame(t)) }
}

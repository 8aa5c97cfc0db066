// Plays light clips, and compares them with full ones and with the drive.
import ./drive { Settings }
import ./fixtures { alley, defaults, three_gates, trial, two_paddocks }
import ./geometry { Point, Segment, segment }
import ./meters
import ./player { Player }
import ./recording { Tally }
import ./screening { Scene, five_head, is_at, screened, some_orders }

// Rider 1 lopes back and forth around a fence's end, and rider 2 around a closed gap's.
const hairpins = """
  fence 10,0 10,9
  fence 20,50 20,45
  fence 20,44 20,43.8
  order 1 0:00 0:20 lope 9,6 11,5 9,7 11,6 9,4 11,7 9,6
  order 2 0:00 0:20 lope 19,46 21,45 19,45 21,46 19,47 21,45
  """

// Every shape and word on the page is the same, to a hundredth of a pixel.
fn expect_same(full: Player, light: Player, seconds: F64?) {
  expected = full.marks(seconds).filter(mark => mark.name != "g")
  actual = light.marks(seconds).filter(mark => mark.name != "g")
  expect actual.size == expected.size
  for i, mark in expected {
    expect actual[i].text == mark.text and actual[i].class == mark.class
    expect (actual[i].at - mark.at).length() < 0.01
    expect (actual[i].axis - mark.axis).length() < 0.001 * mark.axis.length()
    for name in ["d", "r", "fill", "stroke"] {
      expect light.attribute(actual[i], name) == full.attribute(mark, name)
    }
  }
}

// Where the marks are on the map, in quarters of a centimeter, so that a glide's are whole.
fn Scene.quarters(self, class: Str, name: Str) -> List<Point> {
  @all(class, name).map(mark => {
    meters.nearest_point((mark.at - @map.at) / @map.axis.length() * 4 / 100)
  })
}

fn in_quarters(line: Segment) -> Segment {
  segment(
    Point { x: 4 * line.from.x, y: 4 * line.from.y },
    Point { x: 4 * line.to.x, y: 4 * line.to.y },
  )
}

test "a light clip shows what the full one does at each whole second, at the end and as it loops" {
  (text, time_limit, speed, compare) = each(
    ("{three_gates}{some_orders}", 10m, 5.0, false),
    ("{two_paddocks}\nstray 30,46\norder 2 0:00 0:40 walk 40,25 in the gate", 10m, 3.0, true),
    ("{two_paddocks}", 10.5s, 1.0, false),
    ("{two_paddocks}", 10s, 0.1, false),
    ("{two_paddocks}", 7.25s, 100.0, false),
    ("{two_paddocks}", 0.75s, 5.0, false),
    ("{two_paddocks}", 0s, 5.0, false),
  )
  settings = Settings { ..five_head, time_limit }
  clip = screened(text, settings, speed, :full, compare)
  (full, light) = (clip.player, screened(text, settings, speed, :light, compare).player)
  last = clip.drives().map(each => each.frames.size - 1).max() else panic("there's a drive")
  expect light.length() == full.length()
  frame_length = full.length() / (F64(last) + (16 * speed).ceil())

  expect_same(full, light, none)
  for loops in [0.0, 2.0] {
    // A full clip's times are rounded, so this looks just after each.
    start = loops * full.length() + 0.000001
    for t in 0..last by 4 { expect_same(full, light, start + F64(t) * frame_length) }
    for resting in [0.0, 2.0, 3.99] {
      expect_same(full, light, start + F64(last) * frame_length + resting)
    }
  }
}

test "nobody in a light clip crosses a fence, and its tallies count the crossings that it shows" {
  text = each("{trial}", "{three_gates}", "{two_paddocks}\n{hairpins}")
  clip = screened(text, five_head, speed: 0.25, detail: :light)
  (barriers, gateways) =
    (clip.recording.barriers.map(in_quarters), clip.recording.gateways.map(in_quarters))
  var before = clip.at_frame(0), seen = List.filled(gateways.size, Tally {})
  for t in 1..clip.recording.frames.size {
    scene = clip.at_frame(t)
    for (class, name) in [("animal", "rect"), ("rider", "circle")] {
      from = before.quarters(class, name)
      for i, to in scene.quarters(class, name) {
        step = segment(from[i], to)
        expect step.is_clear_of(barriers)
        if class == "rider" { continue }
        for gate, gateway in gateways {
          if gateway.crossing(step) == :forward { seen[gate].forward += 1 }
          if gateway.crossing(step) == :backward { seen[gate].backward += 1 }
        }
      }
    }

    expect scene.words("tally")
      == seen.flat_map(each => ["{each.forward} forward − {each.backward} back", "{each.net()}"])
    before = scene
  }

  expect seen[seen.size - 1].net() == 5
}

test "a light clip's zones, rings and labels go with their figures between whole seconds" {
  text = each("{three_gates}{some_orders}", "{two_paddocks}\n{hairpins}")
  clip = screened(text, five_head, speed: 0.25, detail: :light)
  for t in 0..clip.recording.frames.size {
    scene = clip.after_frame(t)
    (zones, words) = (scene.all("zone", "circle"), scene.all("job", "text"))
    (bodies, rings) = (scene.all("animal", "rect"), scene.all("stray", "circle"))
    expect rings.size == scene.frame.roster.jobs.count(job => job is :fetch(_))
    for rider, body in scene.all("rider", "circle") {
      expect is_at(zones[rider], body.at) and (words[rider].at - body.at).length() < 72.1
      :fetch(stray) = scene.frame.roster.jobs[rider] else continue
      expect rings.any(ring => is_at(ring, bodies[stray].at))
    }
  }
}

test "a light comparison labels an order while it lasts, and holds the side that ends first" {
  text = "{alley}order 3 0:20 0:50 trot 10,80 10,50 leaving the stray"
  player = screened(text, defaults, speed: 1, detail: :light, compare: true).player
  for second in 19..=52 {
    labels = player.marks(F64(second)).filter(mark => mark.text == "3 leaving the stray")
    expect labels.map(mark => mark.at.x < 800) == if 21 <= second <= 50 { [true] } else { [] }
  }

  right_side = List.filled_by(11, i => {
    player.marks(F64(128 + i)).filter(mark => mark.at.x >= 800 and mark.class != "clock")
  })

  expect right_side.all(marks => marks == right_side[0])
  expect right_side[0].any(mark => mark.text.starts_with("Drive finished in 2:07"))
  for (second, count) in [(136.0, 0), (138.0, 1)] {
    expect player.marks(second).count(mark => mark.text.starts_with("Drive finished in 2:17"))
      == count
  }
}

// These tests play a clip back from its text, and compare each frame with the recording.
import random
import vectors { vec2 }
import ./fixtures { alley, defaults, three_gates, trial, two_paddocks, usual, written }
import ./geometry { Point, Segment, segment }
import ./meters { Vec }
import ./own_geometry { centimeters }
import ./player { Mark, Player }
import ./recording { Tally }
import ./screening {
  Scene, Screening, clock_of, five_head, is_at, job_words, on_page, screened, some_orders,
}

const with_a_stray = "{two_paddocks}\nstray 30,46"
const six_head = Settings { ..five_head, herd_size: 6, flight_zone: 8 }

// At a quarter speed, a clip rests for four frames.
fn with_the_rest(track: [Point]) -> List<Vec> {
  (track + List.filled(4, track[track.size - 1])).map(centimeters)
}

fn Screening.rails(self) -> Text { @player.attribute(@still().map, "d") }

test "the clip has every fence, and every step of every animal and rider" {
  clip = screened(with_a_stray, Settings { ..six_head, seed: each(1..=3) }, speed: 0.25)
  frames = clip.recording.frames
  expect clip.player.tracks("animal")
    == List.filled_by(6, i => with_the_rest(frames.map(frame => frame.cattle[i])))
  expect clip.player.tracks("rider")
    == List.filled_by(3, i => with_the_rest(frames.map(frame => frame.riders[i])))

  rails = clip.rails()
  expect rails.count("M") == 11 and rails.contains("M4000,0L4000,2100M4000,2900L4000,5000")
}

test "the clip draws no fence across a closed gap" {
  gapped = "{two_paddocks}\nfence 58,10 58,25\nfence 58,26 58,50"
  rails = screened(gapped, Settings { ..six_head, time_limit: 0s }).rails()
  expect rails.count("M") == 13 and rails.contains("M5800,1000L5800,2500M5800,2600L5800,5000")
}

test "each frame shows its own jobs, tallies and status" {
  clip = screened(with_a_stray, Settings { ..six_head, seed: each(1..=3) }, speed: 0.25)
  for t, frame in clip.recording.frames {
    scene = clip.at_frame(t)
    expect scene.words("job") == List.filled_by(3, i => "{i + 1} {job_words(frame.roster.jobs[i])}")
    expect scene.words("sign") == frame.tallies.map(tally => "{tally.forward - tally.backward}")
    expect scene.words("tally") == frame.tallies.flat_map(tally => {
      ["{tally.forward} forward − {tally.backward} back", "{tally.forward - tally.backward}"]
    })

    penned = frame.cattle.count(at => 7500 < at.x < 9500 and 1500 < at.y < 3500)
    [status] = scene.words("status") else panic("there's one status")
    expect status.contains("{penned} of 6 in the pen")
      and status.contains("finished") == (penned == 6)
  }
}

test "just the strays that are being fetched have rings, each in its rider's color" {
  clip = screened(three_gates, Settings { ..five_head, rider_count: each(1, 3, 5) })
  var ringed = Set<Int>()
  clip.watch(scene => {
    (bodies, rings) = (scene.all("animal", "rect"), scene.all("stray", "circle"))
    expect bodies.size == 5 and rings.size == scene.frame.roster.jobs.count(job => job is :fetch(_))
    for animal, body in bodies { expect is_at(body, scene.cattle[animal]) }
    for rider, color in scene.colors(clip.player) {
      :fetch(stray) = scene.frame.roster.jobs[rider] else continue
      ringed.add(stray)
      expect rings.any(ring => {
        is_at(ring, scene.cattle[stray])
          and clip.player.attribute(ring, "stroke") == color
          and clip.player.radius(ring) > 11.9
      })
    }
  })

  expect ringed.has(3) and ringed.has(4)
}

test "each rider is at the center of a flight zone of the true size, in their color" {
  flight_zone = each(6.25, 15.0)
  clip = screened(three_gates, Settings { ..five_head, flight_zone })
  clip.watch(scene => {
    zones = scene.all("zone", "circle")
    expect zones.size == 3
    for rider, color in scene.colors(clip.player) {
      expect is_at(zones[rider], scene.riders[rider])
      expect clip.player.attribute(zones[rider], "stroke") == color
      pixels_in_a_meter = scene.map.axis.length() * 100
      expect (clip.player.radius(zones[rider]) / pixels_in_a_meter - flight_zone).abs() < 0.001
    }
  })
}

test "each rider's label stays beside them, with their number, job and color" {
  clip = screened(three_gates, Settings { ..five_head, rider_count: each(1, 3, 5) })
  clip.watch(scene => {
    (words, pills) = (scene.all("job", "text"), scene.all("job", "rect"))
    expect words.size == scene.riders.size and pills.size == scene.riders.size
    for rider, color in scene.colors(clip.player) {
      expect words[rider].text == "{rider + 1} {job_words(scene.frame.roster.jobs[rider])}"
      expect clip.player.attribute(pills[rider], "fill") == color
      expect is_at(pills[rider], words[rider].at)

      // The farthest perch is 72 pixels away. The words are upright, and at their own size.
      expect (words[rider].at - scene.riders[rider]).length() < 72.1
      expect (words[rider].axis - vec2(1.0, 0.0)).length() < 0.001
    }
  })
}

// Only its color says whose a ring is.
test "no two riders have the same color, even in a large crew" {
  clip = screened(three_gates, Settings { ..five_head, rider_count: 40 })
  colors = clip.still().colors(clip.player)
  expect Set.of(colors).size == colors.size
}

test "the map has just the fences and gateways of the drive, with each arrow pointing forward" {
  clip = screened(three_gates, five_head)
  scene = clip.still()
  expect clip.player.attribute(scene.map, "d") == clip.recording.fences.map(path_of).join("")
  lines = scene.all("gateway", "path")
  expect lines.map(line => clip.player.attribute(line, "d")) == clip.recording.gateways.map(path_of)

  // The herd takes all of this plan's gates from west to east.
  arrows = scene.marks.filter(mark => clip.player.attribute(mark, "d").starts_with("M7-7"))
  expect arrows.size == 3
  for i, gateway in clip.recording.gateways {
    middle = (on_page(scene.map, gateway.from) + on_page(scene.map, gateway.to)) / 2
    expect (arrows[i].at - middle).length() < 0.1
    expect arrows[i].axis.x > 0.99
  }
}

fn path_of(line: Segment) -> Text { "M{line.from.x},{line.from.y}L{line.to.x},{line.to.y}" }

test "each tally is shown with its own gate's name, on a card and on a sign by that gate" {
  clip = screened(three_gates, five_head)
  clip.watch(scene => {
    (signs, cards) = (scene.all("sign", "text"), scene.all("tally", "text"))
    expect signs.size == 3 and cards.size == 6
    for i, name in ["Creek gate", "Ridge gate", "Corral gate"] {
      [on_sign, on_card] = scene.marks.filter(mark => mark.text == name) else panic("two names")
      net = "{scene.frame.tallies[i].forward - scene.frame.tallies[i].backward}"
      expect signs[i].text == net and is_at(signs[i], on_sign.at)
      expect cards[2 * i + 1].text == net and is_at(cards[2 * i + 1], on_card.at)

      gateway = clip.recording.gateways[i]
      posts = [on_page(scene.map, gateway.from), on_page(scene.map, gateway.to)]
      expect posts.any(post => (on_sign.at - post).length() < 43)
    }
  })
}

test "an order's label and points show in its rider's color, and only while it lasts" {
  clip = screened("{three_gates}{some_orders}", five_head)
  wordings = ["2 blocking the gate", "2 under orders", "3 Über den Zaun? No, never"]
  points: List<List<(Int, Int)>> = [[(64, 30)], [(80, 30), (80, 10)], [(1, 99)]]
  var seen = Set<Int>()
  clip.watch(scene => {
    (words, pills) = (scene.all("job", "text"), scene.all("job", "rect"))
    var diamonds = scene.all("order-points", "path")
    for rider, color in scene.colors(clip.player) {
      fill = clip.player.attribute(pills[rider], "fill")
      :ordered(order) = scene.frame.roster.jobs[rider] else {
        expect fill == color
        continue
      }

      seen.add(order)
      expect words[rider].text == wordings[order]
      expect fill == "#fff" and clip.player.attribute(pills[rider], "stroke") == color
      expect (words[rider].at - scene.riders[rider]).length() < 72.1
      for (x, y) in points[order] {
        diamond = diamonds.remove(0)
        expect is_at(diamond, on_page(scene.map, Point { x: 100 * x, y: 100 * y }))
        expect clip.player.attribute(diamond, "stroke") == color
      }
    }

    expect diamonds.is_empty()
  })

  expect seen == Set.of([0, 1, 2])
}

test "the clock runs with the drive, and stops with it" {
  clip = screened(three_gates, five_head)
  last = clip.recording.frames.size - 1
  expect last > 4 * 61 and clock_of(clip.player.marks(none)) == "0:00"
  for (seconds, time) in [
    (0.19, "0:00"),
    (0.21, "0:01"),
    (7.5, "0:37"),
    (11.99, "0:59"),
    (12.01, "1:00"),
  ] {
    expect clock_of(clip.player.marks(seconds)) == time
  }

  resting = clip.player.marks(clip.seconds_at(F64(last)) + 3.99)
  expect resting.any(mark => mark.text.starts_with("Drive finished in {clock_of(resting)} "))
}

test "each side of a comparison plays its own drive, and holds its last frame while the clock runs" {
  // The first leaves the herd to graze, and the second is a head start.
  order = each("order 1 0:00 end walk 4,4 too far off", "order 1 0:00 0:01 walk 15,25 too far off")
  settings = Settings { ..usual, herd_size: 2, rider_count: 1, time_limit: 2m }
  clip = screened("{two_paddocks}\n{order}", settings, compare: true)
  drives = clip.drives()
  expect drives[0].frames.size != drives[1].frames.size
  for t in 0..max(drives[0].frames.size, drives[1].frames.size) {
    marks = clip.after_frame(t).marks
    expect clock_of(marks) == "{t / 240}:{(t / 4 % 60).zero_pad(2)}"
    for side, heading in ["With orders", "Without orders"] {
      own = marks.filter(mark => (mark.at.x >= 800) == (side == 1))
      expect own.any(mark => mark.text == heading)
      expect_side(own, drives[side], t)
    }
  }
}

fn expect_side(marks: [Mark], recording: Recording, t: Int) {
  last = recording.frames.size - 1
  scene = Scene(marks, recording, t, t + 1)
  frame = scene.frame
  expect scene.cattle.all(at => scene.all("animal", "rect").any(body => is_at(body, at)))
  expect is_at(scene.all("rider", "circle")[0], scene.riders[0])

  job = frame.roster.jobs[0]
  label = if job is :ordered(_) { "1 too far off" } else { "1 {job_words(job)}" }
  expect scene.words("job") == [label]
  expect scene.words("sign") == frame.tallies.map(each => "{each.net()}")

  [status] = scene.all("status", "text") else panic("there's one status")
  penned = recording.penned_count(frame)
  expect status.text.ends_with("{penned} of 2 in the pen")
  expect status.text.starts_with("Drive finished") == (penned == 2)
  expect status.text.starts_with("Out of time at 2:00") == (penned < 2 and t >= last)
}

test "no label hides a gate's sign, even when its rider stands on that sign" {
  orders = each("", "order 1 0:00 0:30 walk 63,41.5 standing on the sign")
  clip = screened("{three_gates}{orders}", Settings { ..five_head, rider_count: each(1, 3, 5) })
  for t in 0..clip.recording.frames.size { clip.expect_signs_clear(clip.at_frame(t)) }
}

// Every shape and word on the page is the same, to a hundredth of a pixel.
fn expect_same(full: Player, light: Player, seconds: F64?) {
  expected = full.marks(seconds).filter(mark => mark.name != "g")
  actual = light.marks(seconds).filter(mark => mark.name != "g")
  expect actual.size == expected.size
  for i, mark in expected {
    expect actual[i].text == mark.text and actual[i].class == mark.class
    expect (actual[i].at - mark.at).length() < 0.01
    expect (actual[i].axis - mark.axis).length() < 0.001 * mark.axis.length()
    for name in ["d", "r", "fill", "stroke"] {
      expect light.attribute(actual[i], name) == full.attribute(mark, name)
    }
  }
}

test "a light clip shows what the full one does at each whole second, at the end and as it loops" {
  (text, time_limit, speed, compare) = each(
    ("{three_gates}{some_orders}", 10m, 5.0, false),
    ("{two_paddocks}\nstray 30,46\norder 2 0:00 0:40 walk 40,25 in the gate", 10m, 3.0, true),
    ("{two_paddocks}", 10.5s, 1.0, false),
    ("{two_paddocks}", 10s, 0.1, false),
    ("{two_paddocks}", 7.25s, 100.0, false),
    ("{two_paddocks}", 0.75s, 5.0, false),
    ("{two_paddocks}", 0s, 5.0, false),
  )
  settings = Settings { ..five_head, time_limit }
  clip = screened(text, settings, speed, :full, compare)
  (full, light) = (clip.player, screened(text, settings, speed, :light, compare).player)
  last = clip.drives().map(each => each.frames.size - 1).max() else panic("there's a drive")
  expect light.length() == full.length()
  frame_length = full.length() / (F64(last) + (16 * speed).ceil())

  expect_same(full, light, none)
  for loops in [0.0, 2.0] {
    // A full clip's times are rounded, so this looks just after each.
    start = loops * full.length() + 0.000001
    for t in 0..last by 4 { expect_same(full, light, start + F64(t) * frame_length) }
    for resting in [0.0, 2.0, 3.99] {
      expect_same(full, light, start + F64(last) * frame_length + resting)
    }
  }
}

// Where the marks are on the map, in quarters of a centimeter, so that a glide's are whole.
fn Scene.quarters(self, class: Str, name: Str) -> List<Point> {
  @all(class, name).map(mark => {
    meters.nearest_point((mark.at - @map.at) / @map.axis.length() * 4 / 100)
  })
}

fn in_quarters(line: Segment) -> Segment {
  segment(
    Point { x: 4 * line.from.x, y: 4 * line.from.y },
    Point { x: 4 * line.to.x, y: 4 * line.to.y },
  )
}

// Rider 1 lopes back and forth around a fence's end, and rider 2 around a closed gap's.
const hairpins = """
  fence 10,0 10,9
  fence 20,50 20,45
  fence 20,44 20,43.8
  order 1 0:00 0:20 lope 9,6 11,5 9,7 11,6 9,4 11,7 9,6
  order 2 0:00 0:20 lope 19,46 21,45 19,45 21,46 19,47 21,45
  """

test "nobody in a light clip crosses a fence, and its tallies count the crossings that it shows" {
  text = each("{trial}", "{three_gates}", "{two_paddocks}\n{hairpins}")
  clip = screened(text, five_head, speed: 0.25, detail: :light)
  (fences, gateways) =
    (clip.recording.fences.map(in_quarters), clip.recording.gateways.map(in_quarters))
  var before = clip.at_frame(0), seen = List.filled(gateways.size, Tally {})
  for t in 1..clip.recording.frames.size {
    scene = clip.at_frame(t)
    for (class, name) in [("animal", "rect"), ("rider", "circle")] {
      from = before.quarters(class, name)
      for i, to in scene.quarters(class, name) {
        step = segment(from[i], to)
        expect step.is_clear_of(fences)
        if class == "rider" { continue }
        for gate, gateway in gateways {
          if gateway.crossing(step) == :forward { seen[gate].forward += 1 }
          if gateway.crossing(step) == :backward { seen[gate].backward += 1 }
        }
      }
    }

    expect scene.words("tally")
      == seen.flat_map(each => ["{each.forward} forward − {each.backward} back", "{each.net()}"])
    before = scene
  }

  expect seen[seen.size - 1].net() == 5
}

test "a light clip's zones, rings and labels go with their figures between whole seconds" {
  text = each("{three_gates}{some_orders}", "{two_paddocks}\n{hairpins}")
  clip = screened(text, five_head, speed: 0.25, detail: :light)
  for t in 0..clip.recording.frames.size {
    scene = clip.after_frame(t)
    (zones, words) = (scene.all("zone", "circle"), scene.all("job", "text"))
    (bodies, rings) = (scene.all("animal", "rect"), scene.all("stray", "circle"))
    expect rings.size == scene.frame.roster.jobs.count(job => job is :fetch(_))
    for rider, body in scene.all("rider", "circle") {
      expect is_at(zones[rider], body.at) and (words[rider].at - body.at).length() < 72.1
      :fetch(stray) = scene.frame.roster.jobs[rider] else continue
      expect rings.any(ring => is_at(ring, bodies[stray].at))
    }
  }
}

test "no label glides over a gate's sign in a light clip" {
  orders = each("", "order 1 0:00 0:30 lope 62,20 62,60 62,20 62,60 riding past the sign")
  clip = screened("{three_gates}{orders}", five_head, speed: 0.25, detail: :light)
  for t in 0..clip.recording.frames.size { clip.expect_signs_clear(clip.at_frame(t)) }
}

test "a light comparison labels an order while it lasts, and holds the side that ends first" {
  text = "{alley}order 3 0:20 0:50 trot 10,80 10,50 leaving the stray"
  player = screened(text, defaults, speed: 1, detail: :light, compare: true).player
  for second in 19..=52 {
    labels = player.marks(F64(second)).filter(mark => mark.text == "3 leaving the stray")
    expect labels.map(mark => mark.at.x < 800) == if 21 <= second <= 50 { [true] } else { [] }
  }

  right_side = List.filled_by(11, i => {
    player.marks(F64(128 + i)).filter(mark => mark.at.x >= 800 and mark.class != "clock")
  })

  expect right_side.all(marks => marks == right_side[0])
  expect right_side[0].any(mark => mark.text.starts_with("Drive finished in 2:07"))
  for (second, count) in [(136.0, 0), (138.0, 1)] {
    expect player.marks(second).count(mark => mark.text.starts_with("Drive finished in 2:17"))
      == count
  }
}

// A box on the page, by its top left corner and its bottom right.
data Patch { from: Vec, to: Vec }

fn Patch.overlaps(self, other: Patch) -> Bool {
  @from.x < other.to.x and other.from.x < @to.x and @from.y < other.to.y and other.from.y < @to.y
}

fn number_of(player: Player, mark: Mark, name: Str) -> F64 {
  text = player.attribute(mark, name)
  if text.is_empty() { 0 } else { text.to_float() else panic("not a number") }
}

fn rect_patch(player: Player, rect: Mark) -> Patch {
  [x, y, width, height] = ["x", "y", "width", "height"].map(name => number_of(player, rect, name))
    else panic("there are four")
  Patch { from: rect.at + vec2(x, y), to: rect.at + vec2(x + width, y + height) }
}

// What a centered text covers. Unless it's fitted to a length, a digit is taken to be 0.6 of the
// font's size wide, and any other character all of it, as a W nearly is.
fn text_patch(player: Player, text: Mark) -> Patch {
  (size, fitted) = (number_of(player, text, "font-size"), number_of(player, text, "textLength"))
  natural = size * text.text.char_list().sum(each => if each.is_digit() { 0.6 } else { 1.0 })
  half_width = (if fitted > 0 { fitted } else { natural }) / 2
  base = text.at + vec2(0.0, number_of(player, text, "y"))
  Patch { from: base - vec2(half_width, size * 0.8), to: base + vec2(half_width, size * 0.2) }
}

// A sign's name and its tally, and what they cover together.
data Reading { name: Mark, tally: Mark, patch: Patch }

// The signs among those marks. Each is on the page, between the heading and the legend, and no
// other sign, card or label is over it.
fn read_signs(player: Player, marks: [Mark]) -> List<Reading> {
  [page, heading] = ["", "status"].map(class => {
    rect = marks.first_where(mark => mark.class == class and mark.name == "rect")
    rect_patch(player, rect else panic("the page lacks a part"))
  }) else panic("there are two")

  signs = marks.filter(mark => mark.class == "sign" and mark.name == "text").map(tally => {
    name = marks.last_where(mark => mark.name == "text" and mark.index < tally.index)
      else panic("no name")
    (above, below) = (text_patch(player, name), text_patch(player, tally))
    half_width = max(above.to.x - tally.at.x, 20.0)
    expect is_at(name, tally.at) and below.to.x - below.from.x <= 40
    patch = Patch {
      from: vec2(tally.at.x - half_width, above.from.y),
      to: tally.at + vec2(half_width, 19.0),
    }

    Reading { name, tally, patch }
  })

  cards = marks.filter(mark => mark.name == "rect" and player.attribute(mark, "height") == "56")
  labels = marks.filter(mark => mark.class == "job" and mark.name == "rect")
  expect cards.size == signs.size
  for i, sign in signs {
    expect 0 <= sign.patch.from.x and sign.patch.to.x <= page.to.x
    expect heading.to.y + 10 <= sign.patch.from.y and sign.patch.to.y <= page.to.y - 30
    expect signs[..i].all(other => not sign.patch.overlaps(other.patch))
    for rect in cards + labels.filter(label => label.index > sign.name.index) {
      expect not sign.patch.overlaps(rect_patch(player, rect))
    }
  }

  signs
}

const close_gates = """
  field 800 800
  fence 720,715 740,715
  fence 720,720 740,720
  gate 720,715 720,720 Alley gate
  pen 740,700 780,740
  gate 740,715 740,720 Pen gate
  herd 650,700
  riders 620,700
  """

const lane = """
  field 400 20
  fence 150,0 150,20
  gate 150,6 150,14 Lane gate
  pen 370,0 400,20
  gate 370,6 370,14 Pen gate
  herd 30,10
  riders 5,10
  """

fn expect_both_signs_whole(text: Str, first_name: Str) {
  Screening { recording, player, .. } = screened(text, defaults, 0.25, each(Detail.all))
  for t, frame in recording.frames {
    signs = read_signs(player, player.marks(F64(t) + 0.01))
    expect signs.map(sign => sign.name.text) == [first_name, "Pen gate"]
    expect signs.map(sign => sign.tally.text) == frame.tallies.map(tally => "{tally.net()}")
  }

  expect recording.now().tallies.all(tally => tally.net() == 24)
}

test "the signs of two gates that are close together can each be read whole" {
  expect_both_signs_whole(close_gates, "Alley gate")
}

test "both signs can be read in every frame of a drive down a narrow lane" {
  expect_both_signs_whole(lane, "Lane gate")
}

// Cross fences stand a few meters apart or many, in a field of any shape, and the course runs east
// or south. The gates are often in line, and often at the field's edge.
fn crossed_field(edit rng: random.Rng, gate_count: Int, longest_name: Int) -> Text {
  spacing = [3, 12, 60][rng.below(3)]
  first = [12, 60, 900][rng.below(3)]
  pen = first + spacing * (gate_count - 1)
  (length, breadth) = (pen + [10, 100, 900][rng.below(3)], [10, 40, 200, 900][rng.below(4)])
  is_southward = rng.chance(0.5)

  var text = "field {place(length, breadth, is_southward).replace(",", " ")}\n"
  text.add("pen {place(pen, 0, is_southward)} {place(pen + 10, breadth, is_southward)}\n")
  for along in first..=pen by spacing {
    across = [1, breadth / 2 - 2, breadth - 5][rng.below(3)]
    [edge, far_edge, post, far_post] = [0, breadth, across, across + 4].map(
      at => place(along, at, is_southward)
    ) else panic("there are four")
    name = ["W", "i", "g", "門"][rng.below(4)].repeat(1 + rng.below(longest_name))
    if along < pen { text.add("fence {edge} {far_edge}\n") }
    text.add("gate {post} {far_post} {name}\n")
  }

  start = place(first - 4, 5, is_southward)
  "{text}herd {start}\nriders {start}\norder 1 0:01 end walk {start}"
}

fn place(along: Int, across: Int, is_southward: Bool) -> Text {
  written(if is_southward { vec2(F64(across), F64(along)) } else { vec2(F64(along), F64(across)) })
}

fn along_line(from: Vec, to: Vec) -> List<Vec> {
  List.filled_by(201, i => from.mix(to, F64(i) / 200))
}

fn Patch.distance_to(self, spots: [Vec]) -> F64 {
  spots
      .map(
        spot => (spot - vec2(spot.x.clamp(@from.x, @to.x), spot.y.clamp(@from.y, @to.y))).length()
      )
      .min()
    else panic("there are spots")
}

// A pointer's tip is its origin, and its path goes on to the two corners of its base.
fn pointer_base(player: Player, pointer: Mark) -> Vec {
  [_, _, x, y, other_x, other_y] = player.attribute(pointer, "d")
      .replace("L", ",")
      .trim_chars(ascii_set("Mz"))
      .split(',')
      .filter_map(each => each.to_float())
    else panic("a pointer has three corners")
  pointer.at + pointer.axis.rotate(vec2(x + other_x, y + other_y) / 2)
}

// One panel's signs are over all of its figures, and hide no gateway. Each either has a pointer to
// its gate, or is beside that gate and well away from the others.
fn expect_signs_by_their_gates(
  player: Player,
  marks: [Mark],
  signs: [Reading],
  gateways: [Segment],
  is_crowded: Bool,
) {
  map = marks.first_where(mark => mark.class == "fences") else panic("there are no fences")
  lines = gateways.map(line => along_line(on_page(map, line.from), on_page(map, line.to)))
  pointers = marks.filter(mark => mark.class == "pointer" and mark.name == "path")
  figures = marks.filter(
    mark => ["animal", "stray", "rider", "zone", "order-points", "job", "pointer"].has(mark.class)
  )
  for i, sign in signs {
    expect figures.all(figure => figure.index < sign.name.index)
    distances = lines.map(line => sign.patch.distance_to(line))
    expect distances.all(distance => distance > 0)
    pointer = pointers.first_where(
      each => (pointer_base(player, each) - sign.tally.at).length() < 10
    ) else {
      expect distances[i] < 40 and distances.count(distance => distance < distances[i] + 10) == 1
      continue
    }

    expect lines[i].any(spot => (spot - pointer.at).length() < 1)
    shaft = along_line(pointer.at, pointer_base(player, pointer))
    expect is_crowded or signs.all(other => other == sign or other.patch.distance_to(shaft) > 0)
  }
}

type GateCount = Int where 1 <= it <= 30

// README.md gives the limits within which no pointer passes behind another sign.
test "each sign is whole, clear and plainly its gate's, in any field" (
  gate_count: GateCount,
  has_long_names: Bool,
  detail: Detail,
  compare: Bool,
  seed: Int,
) {
  var rng = random.new(seed)
  text = crossed_field(edit rng, gate_count, if has_long_names { 300 } else { 12 })
  settings = Settings { ..usual, herd_size: 2, rider_count: 2, time_limit: 2s, seed }
  Screening { ranch, recording, player, .. } = screened(text, settings, 1, detail, compare)

  marks = player.marks(1.6)
  signs = read_signs(player, marks)
  expect signs.size == gate_count * if compare { 2 } else { 1 }
  maps = marks.filter(mark => mark.class == "fences")
  for side, own in signs.chunks(gate_count) {
    expect own.map(sign => sign.name.text) == ranch.gates.map(gate => gate.name)
    expect not compare
      or own.all(
        sign => F64(800 * side) <= sign.patch.from.x and sign.patch.to.x <= F64(800 * side + 800)
      )
    panel = marks.filter(
      mark => maps[side].index <= mark.index < (maps.get(side + 1)?.index else Int.max_value())
    )
    expect_signs_by_their_gates(
      player,
      panel,
      own,
      recording.gateways,
      is_crowded: has_long_names or gate_count > 4,
    )
  }
}

import random
import vectors { vec2 }
import ./fixtures { Degrees, blocked, complaint, ranch_of, the_limit, two_paddocks, written }

fn step(x1: Int, y1: Int, x2: Int, y2: Int) -> Segment {
  segment(Point { x: x1 * 100, y: y1 * 100 }, Point { x: x2 * 100, y: y2 * 100 })
}

// The two paddocks, with another middle fence and gate.
fn ranch_with(fence: Str, gate: Str) -> Ranch {
  ranch_of(two_paddocks.replace("40,0 40,50\ngate 40,21 40,29", "{fence}\ngate {gate}"))
}

test "a gate opens its fence between the posts, and nowhere else" {
  fence = each("40,0 40,50", "40,50 40,25 40,0", "40,0 40,21\nfence 40,29 40,50")
  ranch = ranch_of(two_paddocks.replace("40,0 40,50", fence))
  for y in 1..50 {
    expect step(39, y, 41, y).is_clear_of(ranch.fences) == (21 < y < 29)
    expect step(74, y, 76, y).is_clear_of(ranch.fences) == (y < 15 or 21 < y < 29 or y > 35)
  }
}

test "a gate that's drawn a little off a slanted fence is hung on it" {
  ranch = ranch_of(two_paddocks.replace("40,0 40,50", "39,0 41,50"))
  expect step(38, 25, 42, 25).is_clear_of(ranch.fences)
  expect ranch.gates[0].gateway == segment(Point { x: 4016, y: 2899 }, Point { x: 3984, y: 2101 })
}

type Width = Int where 3 <= it <= 12

// In centimeters. It stays within a meter when the plan's points are rounded.
type Slip = Int where -98 <= it <= 98

test "a gate near a fence of any slant opens it just between the posts" (
  degrees: Degrees,
  width: Width,
  first_slip: Slip,
  second_slip: Slip,
) {
  start = vec2(45.0, 25.0)
  onward = meters.turned(vec2(1.0, 0.0), F64(degrees))
  aside = onward.perpendicular() / 100
  ranch = ranch_with(
    "{written(start - onward * 15)} {written(start + onward * 15)}",
    [start + aside * F64(first_slip), start + onward * F64(width) + aside * F64(second_slip)].map(
      written
    ).join(" "),
  )
  for meter in -15..15 {
    for share in [0.05, 0.95] {
      spot = start + onward * (F64(meter) + share)
      across =
        segment(meters.nearest_point(spot - aside * 5), meters.nearest_point(spot + aside * 5))
      expect across.is_clear_of(ranch.fences) == (0 <= meter < width)
      expect across.touches(ranch.gates[0].gateway) == (0 <= meter < width)
    }
  }
}

// Quarters of a meter east of x = 40. With so few, ties and the exact limits come up often.
type Quarters = Int where -5 <= it <= 5
type FenceLines = List<Quarters> where 1 <= it.size <= 4

fn easting(quarters: Quarters) -> F64 { 40 + F64(quarters) / 4 }

// The fences only reach a little past the first post, so there's always a way through.
test "a gate moves to the nearest fence within 1 m, and opens those within 25 cm of it" (
  lines: FenceLines,
  first: Quarters,
  second: Quarters,
) {
  ranch = ranch_with(
    lines.map(line => "{easting(line)},10 {easting(line)},22").join("\nfence "),
    "{easting(first)},21 {easting(second)},29",
  )

  var chosen: Quarters? = none, least = 5
  for line in lines {
    farther = max((first - line).abs(), (second - line).abs())
    if farther < least {
      chosen = line
      least = farther
    }
  }

  moved = segment(
    Point { x: 4000 + 25 * (chosen else first), y: 2100 },
    Point { x: 4000 + 25 * (chosen else second), y: 2900 },
  )
  expect ranch.gates[0].gateway == moved.reversed()
  for line in lines {
    is_open = meters.has_room(vec2(easting(line), 21.5), 0.01, ranch.fences)
    expect is_open == (chosen is some(nearest) and (line - nearest).abs() <= 1)
  }
}

test "opening a second fence beside a gate leaves no gap where a third one joins it" {
  ranch = ranch_of("{two_paddocks}\nfence 40.25,0 40.25,50\nfence 40.25,18 60,18")
  at_the_joint = segment(Point { x: 4024, y: 1800 }, Point { x: 4026, y: 1790 })
  expect not at_the_joint.is_clear_of(ranch.fences)
}

test "away from its gates, a fence stands where it was drawn" (top: Slip, bottom: Slip) {
  (from, to) = (vec2(40 + F64(top) / 200, 1.0), vec2(40 + F64(bottom) / 200, 24.0))
  ends = each([from, to], [to, from]).map(written).join(" ")
  ranch = ranch_of("{two_paddocks}\nfence {ends}")
  for percent in 0..=100 {
    spot = from.mix(to, F64(percent) / 100)
    is_at_the_gate = spot.y > 20.98 and (spot.x - 40).abs() <= 0.26
    expect is_at_the_gate or not meters.has_room(spot, 0.03, ranch.fences)
  }
}

test "the limit of 1 m is exact on a slant" {
  fence = each("30,5 60,45", "60,45 30,5", "33,9 57,41")
  expect ranch_with(fence, "42.8,20.4 47.2,29.6").gates[0].gateway == step(48, 29, 42, 21)
  expect ranch_with(fence, "41.2,21.6 47.2,29.61").gates[0].gateway.from
    == Point { x: 4720, y: 2961 }
}

test "a tie goes to the pen's side, or else to the fence that's listed first" {
  by_the_pen = two_paddocks.replace("gate 75,29 75,21", "fence 74,10 74,22\ngate 74.5,29 74.5,21")
  expect ranch_of(by_the_pen).gates[1].gateway == step(75, 29, 75, 21)

  (west, east) = ("30,10 41,21", "38,16 42,20")
  expect ranch_with("{west}\nfence {east}", "40.5,19.5 47.5,26.5").gates[0].gateway
    == step(47, 27, 40, 20)
  expect ranch_with("{east}\nfence {west}", "40.5,19.5 47.5,26.5").gates[0].gateway
    == step(48, 26, 41, 19)
}

test "a gate beyond a fence's end stays where it was drawn" {
  expect ranch_with("40,0 40,21", "41,21 41,29").gates[0].gateway == step(41, 29, 41, 21)
}

test "a post that would be moved out of the field stops where its fence meets the edge" {
  expect ranch_with("40,0 60,20", "39,0 46,6").gates[0].gateway == step(46, 6, 40, 0)
  expect ranch_with("40,50 60,30", "39,50 46,44").gates[0].gateway == step(40, 50, 46, 44)
}

test "a gate has to be 2 m wide after it's moved" {
  expect complaint("40,21 40,29", "39,24 41,26") == "accepted"
  expect complaint("40,21 40,29", each("39,24 41,25.99", "39,24.5 41,25.5", "39,25 41,25"))
    == "Middle gate is under 2 m wide once it's moved onto its fence"
}

// Thirds of a meter that the fence leans by, across the field.
type Lean = Int where 0 <= it <= 120

// The fence reaches the field's edges, so the gate is the only way.
test "a 2 m gate is a way however its fence slants, though rounding moves its posts" (
  lean: Lean,
  slip: Slip,
) {
  (top, bottom) = (vec2(30.0, 0.0), vec2(30 + F64(lean) / 3, 50.0))
  onward = meters.direction(top, bottom)
  first =
    meters.of(meters.nearest_point(top + onward * 24 + onward.perpendicular() * F64(slip) / 102))
  second = [2.0, 2.003, 2.006]
      .map(width => meters.of(meters.nearest_point(first + onward * width)))
      .first_where(post => meters.distance(first, post) >= 1.996)
    else panic("one is 2 m away")
  expect ranch_with(
    "{written(top)} {written(bottom)}",
    "{written(first)} {written(second)}",
  ) succeeds
}

test "forward is toward the pen, whichever way a gate was drawn" {
  ranch = ranch_of(two_paddocks)
  expect ranch.gates[0].gateway.crossing(step(39, 25, 41, 25)) == :forward
  expect ranch.gates[1].gateway.crossing(step(74, 25, 76, 25)) == :forward
}

test "a gate is refused if a fence blocks all of it" {
  panel = each("39.4,20 39.4,30", "40.26,20 40.26,30", "40.6,21.5 40.6,28.5", "41,0 41,50")
  expect complaint("herd", "fence {panel}\nherd") == "Middle gate {blocked}"
  expect complaint("herd", "fence 75.5,15 75.5,35\nherd") == "Pen gate {blocked}"
  expect complaint("75,29 75,21", "75,29 73.99,21") == "Pen gate {blocked}"
}

test "a gate is accepted if a fence leaves a way through part of it" {
  panel = each("40.6,24 40.6,26", "39.4,0 39.4,26", "40,25 60,26", "39,24 41,26")
  expect complaint("herd", "fence {panel}\nherd") == "accepted"
}

test "no short fence near the middle of a wide gate gets it refused" (x: Quarters, y: Quarters) {
  (east, south) = each((0.0, 1.0), (1.0, 0.0), (1.0, 1.0), (1.0, -1.0))
  middle = vec2(easting(x), 25 + F64(y) / 4)
  panel = "{written(middle - vec2(east, south))} {written(middle + vec2(east, south))}"
  expect complaint("herd", "fence {panel}\nherd") == "accepted"
}

test "a gate that a fence divides is accepted, whichever part leads on" (y: Quarters) {
  divider = "40,{25 + F64(y) / 4} {each("74,0", "74,50")}"
  expect complaint("herd", "fence {divider}\nherd") == "accepted"
}

// In centimeters.
type Spacing = Int where 26 <= it <= 250

test "the gates of a double fence are taken in order, at any spacing" (spacing: Spacing) {
  x = (40 + F64(spacing) / 100).to_fixed(2)
  second = "fence {x},0 {x},50\ngate {x},21 {x},29 Second"
  ranch = ranch_of(two_paddocks.replace("gate 75", "{second}\ngate 75"))
  expect ranch.gates.all(gate => gate.gateway.crossing(step(30, 25, 80, 25)) == :forward)
  expect complaint("gate 40,21", "{second}\ngate 40,21").starts_with("Second can't be reached")
}

test "the field's own fence never opens" {
  gate = each("50,0 58,0", "50,0.5 58,0.5", "50,49.5 58,49.5", "50,50 58,50")
  expect complaint("gate 75,29", "gate {gate} Edge\ngate 75,29") == "Edge {blocked}"
}

test "a fence behind the pen's gate has to leave a way of 2 m into the pen" {
  panel = each("76.2,15 76.2,28", "76.99,15 76.99,32", "74.8,22.7 76.56,30.41")
  expect complaint("herd", "fence {panel}\nherd") == "Pen gate {blocked}"
  expect complaint("herd", "fence {each("76.2,15 76.2,27.4", "77,15 77,32")}\nherd") == "accepted"
}

test "a plan that can't be driven is refused" {
  expect complaint("herd 22,25", "herd 80,25") == "the herd can't start in the pen"
  expect complaint("herd 22,25", "herd 40,5") == "the herd can't start on a fence or in a gateway"
  expect complaint("herd", "fence 9,0 9,5\nfence 9,6.5 9,9\nstray 9,5.75\nherd")
    == "stray 1 can't start in a narrow gap {the_limit}"
  expect complaint("herd", "fence 9,0 9,50\nherd")
    == "fences cut the riders off from the herd {the_limit}"
  expect complaint("herd", "fence 0,9 9,0\nstray 2,2\nherd")
    == "fences cut stray 1 off from the herd {the_limit}"
  expect complaint("gate 40,21", "# 40,21")
    == "Pen gate can't be reached in its turn: a fence or another gate is in the way {the_limit}"
  expect complaint("gate 75,29", "fence 30,0 30,50\ngate 30,1 30,9 Late\ngate 75,29")
    == "Middle gate can't be reached in its turn: a fence or another gate is in the way {the_limit}"
  expect complaint("gate 75,29", "# 75,29") == "Middle gate is last, so it has to lead into the pen"
  expect complaint("herd", "gate 80,15 85,15\nherd")
    == "Pen gate leads into the pen, so it has to be last"
}

test "a gate that runs past the pen's corner leads into the pen, wherever its middle is" {
  expect complaint("75,29 75,21", "75,8 75,21") == "accepted"
  expect complaint("75,29 75,21", "75,14 75,16") == "Pen gate {blocked}"
  expect complaint("gate 75,29 75,21", "gate 75,10 75,19 Side\ngate 76,15 80,15")
    == "Side leads into the pen, so it has to be last"
}

// In meters. The pen's west side runs from 15 to 35, and 0 and 50 are the field's edges.
type Southing = Int where 3 <= it <= 47

test "just the last gate may open the pen, and it has to" (first: Southing, second: Southing) {
  (north, south) = (min(first, second), max(first, second))
  overlap = min(south, 35) - max(north, 15)
  if south - north < 2 { return }

  // The herd comes from the west, or from behind the pen.
  start = each("22,25", "98,2", "98,48")
  open_ground = "field 100 50\npen 75,15 95,35\nherd {start}\nriders 4,25"
  side = "{open_ground}\ngate 75,{north} 75,{south} Side"
  if overlap == 1 and south - north == 2 {
    // The pen's corner divides it into two parts of a meter.
    expect ranch_of(side) fails PlanError { message: "Side {blocked}", line_number: 5 }
  } else if overlap >= 2 {
    expect ranch_of(side).gates[0].gateway == step(75, south, 75, north)
    expect ranch_of("{side}\ngate 80,15 86,15") fails PlanError {
      message: "Side leads into the pen, so it has to be last",
      ..,
    }
  } else {
    limit = if overlap == 1 { " {the_limit}" } else { "" }
    expect ranch_of(side) fails PlanError {
      message: "Side is last, so it has to lead into the pen{limit}",
      ..,
    }

    expect ranch_of("{side}\ngate 80,15 86,15") succeeds
  }
}

// A slow model of where cattle can go, which shares nothing with the search for routes. It floods
// squares of 25 cm from the herd's start, counting the gates that are passed in order. Along the
// middle of a way that's 2 m wide, the center of each square is over 80 cm from every fence.
fn can_flood_to_pen(ranch: Ranch, herd: Point) -> Bool {
  var waiting: List<(Point, Int)> = [(herd, 0)], seen = Set.of(waiting)
  while waiting.pop() is some((at, passed)) {
    if passed == ranch.gates.size and ranch.pen.contains(at) { return true }
    for (east, south) in [(-25, 0), (0, -25), (0, 25), (25, 0)] {
      to = Point { x: at.x + east, y: at.y + south }
      is_through =
        ranch.gates.get(passed) is some(gate) and gate.gateway.crossing(segment(at, to)) == :forward
      next = (to, if is_through { passed + 1 } else { passed })
      if seen.has(next) { continue }
      seen.add(next)
      if meters.has_room(meters.of(to), 0.8, ranch.fences) { waiting.push(next) }
    }
  }

  false
}

// A line from north to south, with each end up to `slip` meters astray each way.
fn sketched(edit rng: random.Rng, x: F64, north: F64, south: F64, slip: F64) -> Text {
  [north, south]
    .map(y => {
      spot = vec2(x, y) + (vec2(rng.float(), rng.float()) * 2 - 1) * slip
      written(vec2(spot.x, spot.y.clamp(0, 8)))
    })
    .join(" ")
}

test "an accepted plan has a way through every gate, in order, into the pen" (seed: Int) {
  var rng = random.new(seed)
  for _ in 0..8 {
    drawing = """
      field 20 8
      pen 14,1 19,7
      fence {sketched(edit rng, 7, 0, 8, 1)}
      fence {sketched(edit rng, 5 + rng.float() * 11, -1, 4 + rng.float() * 6, 0.5)}
      gate {sketched(edit rng, 7, 2, 6, 1.2)}
      gate {sketched(edit rng, 14, 2, 6, 1.2)}
      herd 2,4
      riders 1,4
      """
    ranch = ranch_of(drawing) catch e {
      expect e.line_number is some(5 | 6)
      continue
    }

    expect can_flood_to_pen(ranch, Point { x: 200, y: 400 })
  }
}

import vectors { vec2 }
import ./fixtures {
  Degrees, Quarters, blocked, complaint, easting, ranch_of, step, the_limit, two_paddocks, written,
}
import ./geometry { Point }

// The two paddocks, with another middle fence and gate.
fn ranch_with(fence: Str, gate: Str) -> Ranch {
  ranch_of(two_paddocks.replace("40,0 40,50\ngate 40,21 40,29", "{fence}\ngate {gate}"))
}

type Width = Int where 3 <= it <= 12

// In centimeters. It stays within a meter when the plan's points are rounded.
type Slip = Int where -98 <= it <= 98

type FenceLines = List<Quarters> where 1 <= it.size <= 4

// Thirds of a meter that the fence leans by, across the field.
type Lean = Int where 0 <= it <= 120

test "a gate opens its fence between the posts, and nowhere else" {
  fence = each("40,0 40,50", "40,50 40,25 40,0", "40,0 40,21\nfence 40,29 40,50")
  ranch = ranch_of(two_paddocks.replace("40,0 40,50", fence))
  for y in 1..50 {
    expect step(39, y, 41, y).is_clear_of(ranch.fences) == (21 < y < 29)
    expect step(74, y, 76, y).is_clear_of(ranch.fences) == (y < 15 or 21 < y < 29 or y > 35)
  }
}

test "a gate that's drawn a little off a slanted fence is hung on it" {
  ranch = ranch_of(two_paddocks.replace("40,0 40,50", "39,0 41,50"))
  expect step(38, 25, 42, 25).is_clear_of(ranch.fences)
  expect ranch.gates[0].gateway == segment(Point { x: 4016, y: 2899 }, Point { x: 3984, y: 2101 })
}

test "a gate near a fence of any slant opens it just between the posts" (
  degrees: Degrees,
  width: Width,
  first_slip: Slip,
  second_slip: Slip,
) {
  start = vec2(45.0, 25.0)
  onward = meters.turned(vec2(1.0, 0.0), F64(degrees))
  aside = onward.perpendicular() / 100
  ranch = ranch_with(
    "{written(start - onward * 15)} {written(start + onward * 15)}",
    [start + aside * F64(first_slip), start + onward * F64(width) + aside * F64(second_slip)].map(
      written
    ).join(" "),
  )
  for meter in -15..15 {
    for share in [0.05, 0.95] {
      spot = start + onward * (F64(meter) + share)
      across =
        segment(meters.nearest_point(spot - aside * 5), meters.nearest_point(spot + aside * 5))
      expect across.is_clear_of(ranch.fences) == (0 <= meter < width)
      expect across.touches(ranch.gates[0].gateway) == (0 <= meter < width)
    }
  }
}

// The fences only reach a little past the first post, so there's always a way through.
test "a gate moves to the nearest fence within 1 m, and opens those within 25 cm of it" (
  lines: FenceLines,
  first: Quarters,
  second: Quarters,
) {
  ranch = ranch_with(
    lines.map(line => "{easting(line)},10 {easting(line)},22").join("\nfence "),
    "{easting(first)},21 {easting(second)},29",
  )

  var chosen: Quarters? = none, least = 5
  for line in lines {
    farther = max((first - line).abs(), (second - line).abs())
    if farther < least {
      chosen = line
      least = farther
    }
  }

  moved = segment(
    Point { x: 4000 + 25 * (chosen else first), y: 2100 },
    Point { x: 4000 + 25 * (chosen else second), y: 2900 },
  )
  expect ranch.gates[0].gateway == moved.reversed()
  for line in lines {
    is_open = meters.has_room(vec2(easting(line), 21.5), 0.01, ranch.fences)
    expect is_open == (chosen is some(nearest) and (line - nearest).abs() <= 1)
  }
}

test "opening a second fence beside a gate leaves no gap where a third one joins it" {
  ranch = ranch_of("{two_paddocks}\nfence 40.25,0 40.25,50\nfence 40.25,18 60,18")
  at_the_joint = segment(Point { x: 4024, y: 1800 }, Point { x: 4026, y: 1790 })
  expect not at_the_joint.is_clear_of(ranch.fences)
}

test "away from its gates, a fence stands where it was drawn" (top: Slip, bottom: Slip) {
  (from, to) = (vec2(40 + F64(top) / 200, 1.0), vec2(40 + F64(bottom) / 200, 24.0))
  ends = each([from, to], [to, from]).map(written).join(" ")
  ranch = ranch_of("{two_paddocks}\nfence {ends}")
  for percent in 0..=100 {
    spot = from.mix(to, F64(percent) / 100)
    is_at_the_gate = spot.y > 20.98 and (spot.x - 40).abs() <= 0.26
    expect is_at_the_gate or not meters.has_room(spot, 0.03, ranch.fences)
  }
}

test "the limit of 1 m is exact on a slant" {
  fence = each("30,5 60,45", "60,45 30,5", "33,9 57,41")
  expect ranch_with(fence, "42.8,20.4 47.2,29.6").gates[0].gateway == step(48, 29, 42, 21)
  expect ranch_with(fence, "41.2,21.6 47.2,29.61").gates[0].gateway.from
    == Point { x: 4720, y: 2961 }
}

test "a tie goes to the pen's side, or else to the fence that's listed first" {
  by_the_pen = two_paddocks.replace("gate 75,29 75,21", "fence 74,10 74,22\ngate 74.5,29 74.5,21")
  expect ranch_of(by_the_pen).gates[1].gateway == step(75, 29, 75, 21)

  (west, east) = ("30,10 41,21", "38,16 42,20")
  expect ranch_with("{west}\nfence {east}", "40.5,19.5 47.5,26.5").gates[0].gateway
    == step(47, 27, 40, 20)
  expect ranch_with("{east}\nfence {west}", "40.5,19.5 47.5,26.5").gates[0].gateway
    == step(48, 26, 41, 19)
}

test "a gate beyond a fence's end stays where it was drawn" {
  expect ranch_with("40,0 40,21", "41,21 41,29").gates[0].gateway == step(41, 29, 41, 21)
}

test "a post that would be moved out of the field stops where its fence meets the edge" {
  expect ranch_with("40,0 60,20", "39,0 46,6").gates[0].gateway == step(46, 6, 40, 0)
  expect ranch_with("40,50 60,30", "39,50 46,44").gates[0].gateway == step(40, 50, 46, 44)
}

test "a gate has to be 2 m wide after it's moved" {
  expect complaint("40,21 40,29", "39,24 41,26") == "accepted"
  expect complaint("40,21 40,29", each("39,24 41,25.99", "39,24.5 41,25.5", "39,25 41,25"))
    == "Middle gate is under 2 m wide once it's moved onto its fence"
}

// The fence reaches the field's edges, so the gate is the only way.
test "a 2 m gate is a way however its fence slants, though rounding moves its posts" (
  lean: Lean,
  slip: Slip,
) {
  (top, bottom) = (vec2(30.0, 0.0), vec2(30 + F64(lean) / 3, 50.0))
  onward = meters.direction(top, bottom)
  first =
    meters.of(meters.nearest_point(top + onward * 24 + onward.perpendicular() * F64(slip) / 102))
  second = [2.0, 2.003, 2.006]
      .map(width => meters.of(meters.nearest_point(first + onward * width)))
      .first_where(post => meters.distance(first, post) >= 1.996)
    else panic("one is 2 m away")
  expect ranch_with(
    "{written(top)} {written(bottom)}",
    "{written(first)} {written(second)}",
  ) succeeds
}

test "the field's own fence never opens" {
  gate = each("50,0 58,0", "50,0.5 58,0.5", "50,49.5 58,49.5", "50,50 58,50")
  expect complaint("gate 75,29", "gate {gate} Edge\ngate 75,29") == "Edge {blocked}"
}

test "a plan that can't be driven is refused" {
  expect complaint("herd 22,25", "herd 80,25") == "the herd can't start in the pen"
  expect complaint("herd 22,25", "herd 40,5") == "the herd can't start on a fence or in a gateway"
  expect complaint("herd", "fence 9,0 9,5\nfence 9,6.5 9,9\nstray 9,5.75\nherd")
    == "stray 1 can't start in a narrow gap {the_limit}"
  expect complaint("herd", "fence 9,0 9,50\nherd")
    == "fences cut the riders off from the herd {the_limit}"
  expect complaint("herd", "fence 0,9 9,0\nstray 2,2\nherd")
    == "fences cut stray 1 off from the herd {the_limit}"
  expect complaint("gate 40,21", "# 40,21")
    == "Pen gate can't be reached in its turn: a fence or another gate is in the way {the_limit}"
  expect complaint("gate 75,29", "fence 30,0 30,50\ngate 30,1 30,9 Late\ngate 75,29")
    == "Middle gate can't be reached in its turn: a fence or another gate is in the way {the_limit}"
  expect complaint("gate 75,29", "# 75,29") == "Middle gate is last, so it has to lead into the pen"
  expect complaint("herd", "gate 80,15 85,15\nherd")
    == "Pen gate leads into the pen, so it has to be last"
}

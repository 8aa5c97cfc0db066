import ./fixtures { ranch_of, two_paddocks }

fn step(x1: Int, y1: Int, x2: Int, y2: Int) -> Segment {
  segment(Point { x: x1 * 100, y: y1 * 100 }, Point { x: x2 * 100, y: y2 * 100 })
}

fn complaint(before: Str, after: Str) -> Text {
  _ = ranch_of(two_paddocks.replace(before, after)) catch e { return e.message }
  "accepted"
}

test "a gate opens its fence between the posts, and nowhere else" {
  fence = each("40,0 40,50", "40,50 40,25 40,0", "40,0 40,21\nfence 40,29 40,50")
  ranch = ranch_of(two_paddocks.replace("40,0 40,50", fence))
  for y in 1..50 {
    expect step(39, y, 41, y).is_clear_of(ranch.fences) == (21 < y < 29)
    expect step(74, y, 76, y).is_clear_of(ranch.fences) == (y < 15 or 21 < y < 29 or y > 35)
  }
}

test "a gate that's drawn a little off a slanted fence is hung on it" {
  ranch = ranch_of(two_paddocks.replace("40,0 40,50", "39,0 41,50"))
  expect step(38, 25, 42, 25).is_clear_of(ranch.fences)
  expect ranch.gates[0].gateway == segment(Point { x: 4016, y: 2899 }, Point { x: 3984, y: 2101 })
}

test "forward is toward the pen, whichever way a gate was drawn" {
  ranch = ranch_of(two_paddocks)
  expect ranch.gates[0].gateway.crossing(step(39, 25, 41, 25)) == :forward
  expect ranch.gates[1].gateway.crossing(step(74, 25, 76, 25)) == :forward
}

test "a plan that can't be driven is refused" {
  expect complaint("herd 22,25", "herd 80,25") == "the herd can't start in the pen"
  expect complaint("herd 22,25", "herd 40,5") == "the herd can't start on a fence or in a gateway"
  expect complaint("herd", "fence 9,0 9,50\nherd") == "fences cut the riders off from the herd"
  expect complaint("herd", "fence 0,9 9,0\nstray 2,2\nherd")
    == "fences cut stray 1 off from the herd"
  expect complaint("gate 40,21", "# 40,21")
    == "Pen gate can't be reached in its turn: a fence or another gate is in the way"
  expect complaint("gate 75,29", "fence 30,0 30,50\ngate 30,1 30,9 Late\ngate 75,29")
    == "Middle gate can't be reached in its turn: a fence or another gate is in the way"
  expect complaint("gate 75,29", "# 75,29") == "Middle gate is last, so it has to lead into the pen"
  expect complaint("herd", "gate 80,15 85,15\nherd")
    == "Pen gate leads into the pen, so it has to be last"
}

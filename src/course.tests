import random
import vectors { vec2 }
import ./drive { Settings }
import ./fixtures {
  Few, Quarters, blocked, complaint, defaults, drive_of, easting, ranch_of, step, the_limit,
  two_paddocks, usual, written,
}
import ./geometry { Point, segment }
import ./ranch { Ranch }

const wide_gate = two_paddocks.replace("40,21 40,29", "40,15 40,35")

type Obstacle = panel_before | panel_behind | dead_end | divider

// How far an obstacle reaches from the field's edge, in meters. The gate runs from 15 to 35.
type Reach = Int where 18 <= it <= 30

// In centimeters.
type Spacing = Int where 26 <= it <= 250

// A slow model of where cattle can go, which shares nothing with the search for routes. It floods
// squares of 25 cm from the herd's start, counting the gates that are passed in order. Along the
// middle of a way that's 2 m wide, the center of each square is over 80 cm from every fence.
fn can_flood_to_pen(ranch: Ranch, herd: Point) -> Bool {
  var waiting: List<(Point, Int)> = [(herd, 0)], seen = Set.of(waiting)
  while waiting.pop() is some((at, passed)) {
    if passed == ranch.gates.size and ranch.pen.contains(at) { return true }
    for (east, south) in [(-25, 0), (0, -25), (0, 25), (25, 0)] {
      to = Point { x: at.x + east, y: at.y + south }
      is_through =
        ranch.gates.get(passed) is some(gate) and gate.gateway.crossing(segment(at, to)) == :forward
      next = (to, if is_through { passed + 1 } else { passed })
      if seen.has(next) { continue }
      seen.add(next)
      if meters.has_room(meters.of(to), 0.8, ranch.fences) { waiting.push(next) }
    }
  }

  false
}

// A line from north to south, with each end up to `slip` meters astray each way.
fn sketched(edit rng: random.Rng, x: F64, north: F64, south: F64, slip: F64) -> Text {
  [north, south]
    .map(y => {
      spot = vec2(x, y) + (vec2(rng.float(), rng.float()) * 2 - 1) * slip
      written(vec2(spot.x, spot.y.clamp(0, 8)))
    })
    .join(" ")
}

test "forward is toward the pen, whichever way a gate was drawn" {
  ranch = ranch_of(two_paddocks)
  expect ranch.gates[0].gateway.crossing(step(39, 25, 41, 25)) == :forward
  expect ranch.gates[1].gateway.crossing(step(74, 25, 76, 25)) == :forward
}

test "a gate is refused if a fence blocks all of it" {
  panel = each("39.4,20 39.4,30", "40.26,20 40.26,30", "40.6,21.5 40.6,28.5", "41,0 41,50")
  expect complaint("herd", "fence {panel}\nherd") == "Middle gate {blocked}"
  expect complaint("herd", "fence 75.5,15 75.5,35\nherd") == "Pen gate {blocked}"
  expect complaint("75,29 75,21", "75,29 73.99,21") == "Pen gate {blocked}"
}

test "a gate is accepted if a fence leaves a way through part of it" {
  panel = each("40.6,24 40.6,26", "39.4,0 39.4,26", "40,25 60,26", "39,24 41,26")
  expect complaint("herd", "fence {panel}\nherd") == "accepted"
}

test "no short fence near the middle of a wide gate gets it refused" (x: Quarters, y: Quarters) {
  (east, south) = each((0.0, 1.0), (1.0, 0.0), (1.0, 1.0), (1.0, -1.0))
  middle = vec2(easting(x), 25 + F64(y) / 4)
  panel = "{written(middle - vec2(east, south))} {written(middle + vec2(east, south))}"
  expect complaint("herd", "fence {panel}\nherd") == "accepted"
}

test "a gate that a fence divides is accepted, whichever part leads on" (y: Quarters) {
  divider = "40,{25 + F64(y) / 4} {each("74,0", "74,50")}"
  expect complaint("herd", "fence {divider}\nherd") == "accepted"
}

test "the gates of a double fence are taken in order, at any spacing" (spacing: Spacing) {
  x = (40 + F64(spacing) / 100).to_fixed(2)
  second = "fence {x},0 {x},50\ngate {x},21 {x},29 Second"
  ranch = ranch_of(two_paddocks.replace("gate 75", "{second}\ngate 75"))
  expect ranch.gates.all(gate => gate.gateway.crossing(step(30, 25, 80, 25)) == :forward)
  expect complaint("gate 40,21", "{second}\ngate 40,21").starts_with("Second can't be reached")
}

test "a fence behind the pen's gate has to leave a way of 2 m into the pen" {
  panel = each("76.2,15 76.2,28", "76.99,15 76.99,32", "74.8,22.7 76.56,30.41")
  expect complaint("herd", "fence {panel}\nherd") == "Pen gate {blocked}"
  expect complaint("herd", "fence {each("76.2,15 76.2,27.4", "77,15 77,32")}\nherd") == "accepted"
}

test "a gate that runs past the pen's corner leads into the pen, wherever its middle is" {
  expect complaint("75,29 75,21", "75,8 75,21") == "accepted"
  expect complaint("75,29 75,21", "75,14 75,16") == "Pen gate {blocked}"
  expect complaint("gate 75,29 75,21", "gate 75,10 75,19 Side\ngate 76,15 80,15")
    == "Side leads into the pen, so it has to be last"
}

// It tries every gate on the line of the pen's west side, in whole meters. That side runs from 15
// to 35, and 0 and 50 are the field's edges.
test "just the last gate may open the pen, and it has to" {
  north = each(3..=45)
  south = each(north + 2..=47)
  overlap = min(south, 35) - max(north, 15)

  // The herd comes from the west, or from behind the pen.
  start = each("22,25", "98,2", "98,48")
  open_ground = "field 100 50\npen 75,15 95,35\nherd {start}\nriders 4,25"
  side = "{open_ground}\ngate 75,{north} 75,{south} Side"
  if overlap == 1 and south - north == 2 {
    // The pen's corner divides it into two parts of a meter.
    expect ranch_of(side) fails PlanError { message: "Side {blocked}", line_number: 5 }
  } else if overlap >= 2 {
    expect ranch_of(side).gates[0].gateway == step(75, south, 75, north)
    expect ranch_of("{side}\ngate 80,15 86,15") fails PlanError {
      message: "Side leads into the pen, so it has to be last",
      ..,
    }
  } else {
    limit = if overlap == 1 { " {the_limit}" } else { "" }
    expect ranch_of(side) fails PlanError {
      message: "Side is last, so it has to lead into the pen{limit}",
      ..,
    }

    expect ranch_of("{side}\ngate 80,15 86,15") succeeds
  }
}

test "an accepted plan has a way through every gate, in order, into the pen" (seed: Int) {
  var rng = random.new(seed)
  for _ in 0..8 {
    drawing = """
      field 20 8
      pen 14,1 19,7
      fence {sketched(edit rng, 7, 0, 8, 1)}
      fence {sketched(edit rng, 5 + rng.float() * 11, -1, 4 + rng.float() * 6, 0.5)}
      gate {sketched(edit rng, 7, 2, 6, 1.2)}
      gate {sketched(edit rng, 14, 2, 6, 1.2)}
      herd 2,4
      riders 1,4
      """
    ranch = ranch_of(drawing) catch e {
      expect e.line_number is some(5 | 6)
      continue
    }

    expect can_flood_to_pen(ranch, Point { x: 200, y: 400 })
  }
}

test "a lone rider gets the herd through the narrowest gates" {
  narrow = two_paddocks.replace(",29", ",23")
  expect drive_of(narrow, Settings { ..usual, rider_count: 1, flight_zone: each(5.0, 20.0) })
    .is_finished()
}

test "the herd is penned through a 2 m gate in a slanting fence" {
  slanting =
    two_paddocks.replace("40,0 40,50\ngate 40,21 40,29", "40,0 70,40 70,50\ngate 52,16 53.2,17.6")
  expect drive_of(slanting, Settings { ..defaults, herd_size: 6 }).is_finished()
}

test "the herd is penned through a double fence, or a gate that a fence divides" {
  extra = each("fence 40.6,0 40.6,50\ngate 40.6,21 40.6,29", "fence 40,25 60,25")
  drive = drive_of(two_paddocks.replace("gate 75", "{extra}\ngate 75"), usual)
  expect drive.is_finished()
  expect drive.now().tallies.all(tally => tally.net() == 12)
}

test "the herd is taken to the open end of a gate whose middle is blocked" {
  fence = each("39.4,0 39.4,28", "42,0 42,28 40,28")
  expect drive_of("{wide_gate}\nfence {fence}", usual).is_finished()
}

test "the herd is penned through whatever part of a gate leads on" (
  obstacle: Obstacle,
  reach: Reach,
  is_from_the_north: Bool,
  herd_size: Few,
  rider_count: Few,
  seed: Int,
) {
  (edge, end) = if is_from_the_north { (0, reach) } else { (50, 50 - reach) }
  fence = match obstacle {
    :panel_before => "39.4,{edge} 39.4,{end}"
    :panel_behind => "40.6,{edge} 40.6,{end}"
    :dead_end => "55,{edge} 40,{end}"
    :divider => "30,{end} 50,{end}"
  }

  drive = drive_of("{wide_gate}\nfence {fence}", Settings { ..usual, herd_size, rider_count, seed })
  expect drive.is_finished()
}

test "a course may go out through a gate and back through the same one" {
  drive = drive_of(
    """
      field 100 60
      fence 40,0 40,60
      gate 40,11 40,19 Out
      gate 40,11 40,19 Back
      pen 0,40 24,60
      gate 8,40 16,40
      herd 22,15
      riders 4,15
      """,
    usual,
  )
  expect drive.is_finished()
}

import vectors { vec2 }
import ./drive { Settings }
import ./fixtures { Few, Head, Zone, defaults, drive_of, ranch_of, two_paddocks, usual, written }

// Where each mouth on the way to a gate leads, in whole meters.
fn ways_on(text: Str, gate: Size) -> List<(Int, Int)> {
  ranch_of(text).mouths[gate]
    .map(mouth => meters.nearest_point(mouth.passage.after))
    .map(at => (at.x / 100, at.y / 100))
    .sorted()
}

// This pen is far from the field's edge, so there's no alley behind it.
const roomy = two_paddocks.replace("field 100 50", "field 120 50")

// An alley runs east from x = 40, and has no gate.
fn ungated_alley(width: F64) -> Text {
  """
    field 100 50
    fence 40,0 40,24 60,24
    fence 40,50 {written(vec2(40.0, 24 + width))} {written(vec2(60.0, 24 + width))}
    pen 75,15 95,35
    gate 75,21 75,29 Pen gate
    herd 22,25
    riders 4,25
    """
}

// A `staggered` alley has one side longer than the other, and a `jutting` one stands out into the
// paddock. A `traced` one is flush, but is drawn with many short pieces.
type Entrance = flush | funneled | staggered | jutting | traced

// In centimeters. Rounding may take two of them off an alley that slants.
type AlleyWidth = Int where 202 <= it <= 400

// In meters.
type AlleyLength = Int where 3 <= it <= 35

type Slant = Int where -40 <= it <= 40

// The fence on one side of a straight alley, from the field's edge. `side` is -1 or 1.
fn alley_fence(entrance: Entrance, width: F64, length: F64, slant: F64, side: F64) -> Text {
  // How far each point is along the alley, and out from its side.
  points: List<(F64, F64)> = match entrance {
    :flush => [(0, 0), (length, 0)]
    :funneled => [(-5, 4), (0, 0), (length, 0)]
    :staggered => [(side, 0), (length, 0)]
    :jutting => [(length, 0), (0, 0)]
    :traced => [(0, 1), (0, 0.5), (0, 0), (0.5, 0), (1, 0), (length, 0)]
  }

  spots = points.map(((along, out)) => {
    vec2(40.0, 30.0) + meters.turned(vec2(along, side * (width / 2 + out)), slant)
  })

  "fence {written(vec2(spots[0].x, 30 + 30 * side))} {spots.map(written).join(" ")}"
}

test "each end of an alley is a mouth, which faces the gate that it leads to" {
  text = "{roomy}\nfence 50,0 50,24 60,24\nfence 50,50 50,26 60,26"
  expect ways_on(text, 0).is_empty()
  expect ways_on(text, 1) == [(51, 25), (61, 25)]
}

test "the mouth of a dead end faces out of it" {
  expect ways_on("{roomy}\nfence 40,10 30,10\nfence 30,12 40,12", 0) == [(29, 11)]
}

test "a gate, a closed gap and a wide way aren't mouths" {
  gap = each("fence 58,26.99 58,50", "fence 58,33 58,50")
  text = "{roomy.replace("40,29", "40,23")}\nfence 58,10 58,25\n{gap}"
  expect ways_on(text, each(0, 1)).is_empty()
}

// With a gate across its mouth, these drives take about two minutes at most.
test "the whole herd goes down a tight alley that has no gate" {
  text = ungated_alley(each(2.0, 2.1, 2.2, 2.4))
  expect drive_of(text, Settings { ..defaults, seed: each(1..=20), time_limit: 3m }).is_finished()
}

test "one rider takes one animal down a tight alley that has no gate" {
  settings = Settings { ..usual, herd_size: 1, rider_count: 1, seed: each(1..=10) }
  expect drive_of(ungated_alley(2.2), settings).is_finished()
}

test "any crew takes any herd down a straight alley of 2 m or more, gate or no gate" (
  entrance: Entrance,
  width: AlleyWidth,
  length: AlleyLength,
  slant: Slant,
  has_gate: Bool,
  herd_size: Head,
  rider_count: Few,
  zone: Zone,
  seed: Int,
) {
  set_time_limit(120s)
  sides = [-1.0, 1.0]
  fences = sides.map(side => alley_fence(entrance, F64(width) / 100, F64(length), F64(slant), side))
  posts = sides.map(side => {
    vec2(40.0, 30.0) + meters.turned(vec2(2.0, side * F64(width) / 200), F64(slant))
  })

  text = """
    field 130 60
    {fences.join("\n")}
    {if has_gate { "gate {posts.map(written).join(" ")}" } else { "" }}
    pen 100,20 120,40
    gate 100,26 100,34
    herd 18,{12 + seed.floor_mod(37)}
    riders 3,30
    """
  settings = Settings { ..defaults, herd_size, rider_count, flight_zone: F64(zone), seed }
  expect drive_of(text, settings).is_finished()
}

test "a rider who stands in an alley's mouth keeps the herd out of it" {
  text = "{ungated_alley(2)}\norder 2 0:00 end walk 40,25 blocking the alley"
  drive = drive_of(text, Settings { ..usual, rider_count: 2, time_limit: 1m, seed: each(1..=3) })
  expect drive.frames.all(frame => frame.cattle.all(at => at.x < 4000))
}

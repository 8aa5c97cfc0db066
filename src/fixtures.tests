// The plans, settings and generated numbers that several modules' tests use.
import vectors { vec2 }
import ./drive { Settings }
import ./geometry { Point, Segment, segment }
import ./herd { Herd }
import ./meters { Vec }
import ./plan { Plan }
import ./ranch { Ranch }
import ./recording { Recording }

pub const three_gates: Str = embed "../plans/three-gates.txt"
pub const alley: Str = embed "../plans/alley.txt"
pub const trial: Str = embed "../plans/trial.txt"

// A fence splits the field at x = 40, and the pen is east of it.
pub const two_paddocks = """
  field 100 50
  fence 40,0 40,50
  gate 40,21 40,29 Middle gate
  gate 75,29 75,21 Pen gate
  pen 75,15 95,35
  herd 22,25
  riders 4,25
  """

// The herd is at the pen, and each stray is in a far corner of the field.
pub const two_far_strays = """
  field 300 120
  pen 270,45 295,75
  gate 270,56 270,64 Pen gate
  herd 245,60
  stray 20,15
  stray 20,105
  riders 228,60
  """

// The end of each refusal for having no way.
pub const the_limit = "(a gap under 2 m counts as closed)"

// What a refusal says of a gate that a fence blocks.
pub const blocked = "has no way through it: a fence is across it or too close to it {the_limit}"

// The command's own defaults, and a smaller drive that's quicker to test.
pub const defaults = Settings {
  herd_size: 24,
  rider_count: 3,
  flight_zone: 10,
  time_limit: 30m,
  seed: 1,
}

pub const usual = Settings { ..defaults, herd_size: 12, time_limit: 20m }

pub type Degrees = Int where 0 <= it < 360

// How many riders or animals there are, and how many animals in a larger herd.
pub type Few = Int where 1 <= it <= 6
pub type Head = Int where 1 <= it <= 24

// A flight zone, in meters.
pub type Zone = Int where 5 <= it <= 25

// Quarters of a meter east of x = 40. With so few, ties and the exact limits come up often.
pub type Quarters = Int where -5 <= it <= 5

pub fn easting(quarters: Quarters) -> F64 { 40 + F64(quarters) / 4 }

pub fn ranch_of(text: Str) -> Ranch { Ranch(plan.parse(text)) }

// Why the two paddocks are refused once a part of their plan is replaced, or else "accepted".
pub fn complaint(before: Str, after: Str) -> Text {
  _ = ranch_of(two_paddocks.replace(before, after)) catch e { return e.message }
  "accepted"
}

pub fn herd_at(ranch: Ranch, places: [(F64, F64)], flight_zone: F64 = 10, seed: Int = 1) -> Herd {
  Herd(ranch, places.map(((x, y)) => meters.nearest_point(vec2(x, y))), flight_zone, seed)
}

// A plan, with the ranch and the drive that come of it.
pub data Driven { drawing: Plan, ranch: Ranch, recording: Recording }

pub fn driven(text: Str, settings: Settings) -> Driven {
  drawing = plan.parse(text)
  ranch = Ranch(drawing)
  recording = drive.run(drawing, ranch, settings)
  Driven { drawing, ranch, recording }
}

pub fn drive_of(text: Str, settings: Settings) -> Recording { driven(text, settings).recording }

// A spot as a plan gives it.
pub fn written(spot: Vec) -> Text { "{spot.x.to_fixed(2)},{spot.y.to_fixed(2)}" }

// A line between two points that are in whole meters.
pub fn step(x1: Int, y1: Int, x2: Int, y2: Int) -> Segment {
  segment(Point { x: x1 * 100, y: y1 * 100 }, Point { x: x2 * 100, y: y2 * 100 })
}

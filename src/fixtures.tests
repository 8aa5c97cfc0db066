// Plans that several modules' tests use.
import vectors { vec2 }
import ./herd { Herd }
import ./meters { Vec }
import ./plan
import ./ranch { Ranch }

// A fence splits the field at x = 40, and the pen is east of it.
pub const two_paddocks = """
  field 100 50
  fence 40,0 40,50
  gate 40,21 40,29 Middle gate
  gate 75,29 75,21 Pen gate
  pen 75,15 95,35
  herd 22,25
  riders 4,25
  """

// The end of each refusal for having no way.
pub const the_limit = "(a gap under 2 m counts as closed)"

pub fn ranch_of(text: Str) -> Ranch { Ranch(plan.parse(text)) }

pub fn herd_at(ranch: Ranch, places: [(F64, F64)]) -> Herd {
  Herd(ranch, places.map(((x, y)) => meters.nearest_point(vec2(x, y))), flight_zone: 10, seed: 1)
}

// A spot as a plan gives it.
pub fn written(spot: Vec) -> Text { "{spot.x.to_fixed(2)},{spot.y.to_fixed(2)}" }

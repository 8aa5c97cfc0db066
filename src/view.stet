// Where the map is on the page. The map's own units are the simulation's centimeters, so no
// position is rounded on its way into the picture.
import markup
import vectors { vec2 }
import ./geometry { Point, Rectangle }
import ./meters { Vec }

pub const margin = 40
const header_height = 100
const max_map_height = 700

// How wide a drive's panel is, and where the map is in it, in pixels. `scale` is the pixels in a
// centimeter.
pub data View { width: Int, left: F64, top: F64, bottom: Int, scale: F64 }

pub fn View.new(field: Rectangle, width: Int) -> View {
  scale = min(F64(width - 2 * margin) / F64(field.right), F64(max_map_height) / F64(field.bottom))
  View {
    width,
    left: (F64(width) - F64(field.right) * scale) / 2,
    top: F64(header_height),
    bottom: header_height + (F64(field.bottom) * scale).ceil().to_int_clamped(0, max_map_height),
    scale,
  }
}

// A length in pixels, in the map's units.
pub fn View.px(self, pixels: F64) -> Text { (pixels / @scale).to_fixed(2) }

// A point of the drive, in pixels from the map's corner.
pub fn View.point_on_page(self, point: Point) -> Vec { vec2(F64(point.x), F64(point.y)) * @scale }

// The same for a spot in meters. A point that's passed through meters may come out a hair
// different, which is enough to break a tie between two places for a label or a sign.
pub fn View.spot_on_page(self, spot: Vec) -> Vec { spot * 100 * @scale }

// The way back, from pixels to meters.
pub fn View.spot_at(self, pixels: Vec) -> Vec { pixels / @scale / 100 }

pub fn View.map(self, layers: [Html]) -> Html {
  "<g transform='translate({@left.to_fixed(1)} {@top.to_fixed(1)}) scale({@scale.without_exponent()})'>\n{layers}</g>\n"
}

// A spot in meters, as the SVG gives it.
pub fn in_map_units(spot: Vec) -> Text {
  "{(spot.x * 100).to_fixed(0)},{(spot.y * 100).to_fixed(0)}"
}

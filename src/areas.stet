// Boxes on the page, for keeping signs and labels clear of things.
import vectors { vec2 }
import ./meters { Vec }

// A box on the map, in pixels from the map's corner.
pub data Area { center: Vec, half_size: Vec }

pub fn Area.overlaps(self, other: Area) -> Bool {
  (offset, reach) = (other.center - @center, @half_size + other.half_size)
  offset.x.abs() < reach.x and offset.y.abs() < reach.y
}

// Whether any of the straight line between two spots is inside it.
pub fn Area.is_crossed(self, from: Vec, to: Vec) -> Bool {
  line = to - from
  @overlaps(Area { center: (from + to) / 2, half_size: line.abs() / 2 })
    and line.cross(@center - from).abs() <= line.perpendicular().abs().dot(@half_size)
}

pub fn Area.grown(self, pixels: F64) -> Area {
  Area { ..self, half_size: @half_size + vec2(pixels, pixels) }
}

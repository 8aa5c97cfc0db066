// Fits the gates to the fences that were drawn. It measures in places along each drawn fence (see
// `Segment.progress`), which are exact.
import ./geometry { Coordinate, Point, Rectangle, Segment, is_near, segment }

// A gate that's drawn with both posts this close to a fence's line is moved onto it.
const hanging_centimeters = 100

// Moves a gate that was drawn along a fence exactly onto it. Of several fences, it takes the
// nearest, and on a tie the first.
pub fn hung(drawn: Segment, fences: [Segment], field: Rectangle) -> Segment {
  claim is_where_drawn(result, drawn, fences)

  near = fences.filter(each => runs_along(each, drawn, hanging_centimeters))
  fence = near.min_by(each => farther_post_offset(each, drawn)) else return drawn
  moved = segment(moved_onto(fence, drawn.from, field), moved_onto(fence, drawn.to, field))
  prove fences.has(fence) and is_along(drawn, fence, 100)
  prove is_hung_on(fence, moved, drawn)
  moved
}

// The nearest point of the fence's line that's in the field.
fn moved_onto(fence: Segment, post: Point, field: Rectangle) -> Point {
  claim is_near(result, fence, 1)

  // If it isn't level with the post, it has moved toward the fence.
  claim min(fence.progress(post), fence.end()) - fence.rounding() <= fence.progress(result)
  claim fence.progress(result) <= max(fence.progress(post), 0) + fence.rounding()

  var place = fence.progress(post)
  place = kept_within(field.right, fence.from.x, fence.to.x, place, fence.end())
  place = kept_within(field.bottom, fence.from.y, fence.to.y, place, fence.end())
  fence.point_at(place)
}

// The nearest place at which a coordinate is from 0 to `edge`, if it's `from` at place 0 and `to`
// at place `end`.
fn kept_within(edge: Coordinate, from: Coordinate, to: Coordinate, place: Int, end: Int) -> Int {
  require from <= edge, to <= edge, end > 0
  claim min(place, end) <= result <= max(place, 0)

  if from == to { return place }
  (behind, ahead) = if from < to { (from, edge - from) } else { (edge - from, from) }
  run = (to - from).abs()
  Int(i128(place).clamp(-(i128(behind) * end / run), i128(ahead) * end / run))
}

// Whether the gateway takes up some of the fence, with both posts that close to its line.
pub fn runs_along(fence: Segment, gateway: Segment, centimeters: u8) -> Bool {
  claim result == is_along(gateway, fence, centimeters)

  fence.is_alongside(gateway)
    and farther_post_offset(fence, gateway) <= 100 * Int(centimeters) * centimeters
}

// In square millimeters.
fn farther_post_offset(fence: Segment, gateway: Segment) -> i128 {
  max(fence.squared_offset(gateway.from), fence.squared_offset(gateway.to))
}

// A gate stays where it was drawn, or else it's on a fence that it was drawn within 1 m of, and
// level with the drawing.
pub spec fn is_where_drawn(gateway: Segment, drawn: Segment, fences: [Segment]) -> Bool {
  gateway == drawn or any fence in fences { is_hung_on(fence, gateway, drawn) }
}

spec fn is_hung_on(fence: Segment, gateway: Segment, drawn: Segment) -> Bool {
  opaque
  is_along(drawn, fence, 100)
    and is_near(gateway.from, fence, 1)
    and is_near(gateway.to, fence, 1)
    and first_place(drawn, fence) - fence.rounding() <= first_place(gateway, fence)
    and last_place(gateway, fence) <= last_place(drawn, fence) + fence.rounding()
}

// Whether both ends of the line are that close to the fence's line, and some of it is level with
// the fence.
spec fn is_along(line: Segment, fence: Segment, centimeters: Int) -> Bool {
  is_near(line.from, fence, centimeters)
    and is_near(line.to, fence, centimeters)
    and first_place(line, fence) < fence.end()
    and last_place(line, fence) > 0
}

spec fn first_place(line: Segment, fence: Segment) -> Int {
  min(fence.progress(line.from), fence.progress(line.to))
}

spec fn last_place(line: Segment, fence: Segment) -> Int {
  max(fence.progress(line.from), fence.progress(line.to))
}

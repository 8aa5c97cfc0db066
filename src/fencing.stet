// Fits the gates to the fences that were drawn. It measures in places along each drawn fence (see
// `Segment.progress`), which are exact.
import ./geometry { Coordinate, Point, Rectangle, Segment, is_near, is_same_line, segment }

part proofs/fencing

// A gate that's drawn with both posts this close to a fence's line is moved onto it.
const hanging_centimeters = 100

// Once it's hung, a gate opens each fence that's this close, such as one drawn over the pen's side.
const cutting_centimeters = 25

// A post that's this close to a fence's line is only off it by rounding.
const rounding_centimeters = 2

// Moves a gate that was drawn along a fence exactly onto it. Of several fences, it takes the
// nearest, and on a tie the first.
pub fn hung(drawn: Segment, fences: [Segment], field: Rectangle) -> Segment {
  claim is_where_drawn(result, drawn, fences)

  near = fences.filter(each => runs_along(each, drawn, hanging_centimeters))
  fence = near.min_by(each => farther_post_offset(each, drawn)) else return drawn
  moved = segment(moved_onto(fence, drawn.from, field), moved_onto(fence, drawn.to, field))
  prove fences.has(fence) and is_along(drawn, fence, 100)
  prove is_hung_on(fence, moved, drawn)
  moved
}

// The nearest point of the fence's line that's in the field.
fn moved_onto(fence: Segment, post: Point, field: Rectangle) -> Point {
  claim is_near(result, fence, 1)

  // If it isn't level with the post, it has moved toward the fence.
  claim min(fence.progress(post), fence.end()) - fence.rounding() <= fence.progress(result)
  claim fence.progress(result) <= max(fence.progress(post), 0) + fence.rounding()

  var place = fence.progress(post)
  place = kept_within(field.right, fence.from.x, fence.to.x, place, fence.end())
  place = kept_within(field.bottom, fence.from.y, fence.to.y, place, fence.end())
  fence.point_at(place)
}

// The nearest place at which a coordinate is from 0 to `edge`, if it's `from` at place 0 and `to`
// at place `end`.
fn kept_within(edge: Coordinate, from: Coordinate, to: Coordinate, place: Int, end: Int) -> Int {
  require from <= edge, to <= edge, end > 0
  claim min(place, end) <= result <= max(place, 0)

  if from == to { return place }
  (behind, ahead) = if from < to { (from, edge - from) } else { (edge - from, from) }
  run = (to - from).abs()
  Int(i128(place).clamp(-(i128(behind) * end / run), i128(ahead) * end / run))
}

pub fn all_rails(fences: [Segment], gateways: [Segment]) -> List<Segment> {
  claim every fence in fences { opens_only_at_gates(fence, result, gateways) }

  var all = List<Segment>()
  for i, fence in fences {
    invariant every done in fences[..i] { opens_only_at_gates(done, all, gateways) }

    all += rails(fence, gateways)
  }

  all
}

// What's left of a fence beside its gates. If a post is off its line by more than rounding, the
// fence stays where it was drawn, and a short rail joins the two.
fn rails(fence: Segment, gateways: [Segment]) -> List<Segment> {
  claim opens_only_at_gates(fence, result, gateways)
  claim if not any gateway in gateways { is_along(gateway, fence, 25) } { result == [fence] }

  var standing: List<Segment> = [fence], joints = List<Segment>()
  for gateway in gateways {
    invariant opens_only_at_gates(fence, standing, gateways)

    if not opens(gateway, fence) { continue }
    gap = segment(foot(fence, gateway.from), foot(fence, gateway.to))
    standing = cut(fence, standing, gap)
    joints += [segment(gap.from, gateway.from), segment(gap.to, gateway.to)]
  }

  standing + joints.filter(joint => {
    joint.from != joint.to
      and standing.any(rail => rail.from == joint.from or rail.to == joint.from)
  })
}

pub fn opens(gateway: Segment, fence: Segment) -> Bool {
  runs_along(fence, gateway, cutting_centimeters)
}

// Where the fence stops for a post.
fn foot(fence: Segment, post: Point) -> Point {
  require fence.from != fence.to
  claim is_near(result, fence, 2)
  claim min(fence.progress(post), fence.end()) - fence.rounding() <= fence.progress(result)
  claim fence.progress(result) <= max(fence.progress(post), 0) + fence.rounding()

  if fence.squared_offset(post) <= 100 * rounding_centimeters * rounding_centimeters { return post }
  fence.point_at(fence.progress(post).clamp(0, fence.end()))
}

// Takes the gap out of the rails, which run the way that the fence does.
fn cut(fence: Segment, standing: [Segment], gap: Segment) -> List<Segment> {
  proved require is_on(gap, fence) and every rail in standing { is_on(rail, fence) }
  claim every rail in result { is_on(rail, fence) }
  claim every place in 0..fence.end() {
    if stands_at(place, fence, standing) {
      stands_at(place, fence, result) or first_place(gap, fence) <= place < last_place(gap, fence)
    }
  }

  (start, end) = if is_before(fence, gap.from, gap.to) {
    (gap.from, gap.to)
  } else {
    (gap.to, gap.from)
  }

  var left = List<Segment>()
  for i, rail in standing {
    invariant every place in 0..fence.end() {
      if stands_at(place, fence, standing[..i]) {
        stands_at(place, fence, left) or first_place(gap, fence) <= place < last_place(gap, fence)
      }
    }

    if is_before(fence, rail.from, start) {
      left.push(if is_before(fence, start, rail.to) { segment(rail.from, start) } else { rail })
    }

    if is_before(fence, end, rail.to) {
      left.push(if is_before(fence, rail.from, end) { segment(end, rail.to) } else { rail })
    }
  }

  left
}

fn is_before(fence: Segment, a: Point, b: Point) -> Bool { fence.progress(a) < fence.progress(b) }

// Whether the gateway takes up some of the fence, with both posts that close to its line.
fn runs_along(fence: Segment, gateway: Segment, centimeters: u8) -> Bool {
  claim result == is_along(gateway, fence, centimeters)

  fence.is_alongside(gateway)
    and farther_post_offset(fence, gateway) <= 100 * Int(centimeters) * centimeters
}

// In square millimeters.
fn farther_post_offset(fence: Segment, gateway: Segment) -> i128 {
  max(fence.squared_offset(gateway.from), fence.squared_offset(gateway.to))
}

// A gate stays where it was drawn, or else it's on a fence that it was drawn within 1 m of, and
// level with the drawing.
pub spec fn is_where_drawn(gateway: Segment, drawn: Segment, fences: [Segment]) -> Bool {
  opaque
  is_same_line(gateway, drawn) or any fence in fences { is_hung_on(fence, gateway, drawn) }
}

spec fn is_hung_on(fence: Segment, gateway: Segment, drawn: Segment) -> Bool {
  opaque
  is_along(drawn, fence, 100)
    and is_near(gateway.from, fence, 1)
    and is_near(gateway.to, fence, 1)
    and first_place(drawn, fence) - fence.rounding() <= first_place(gateway, fence)
    and last_place(gateway, fence) <= last_place(drawn, fence) + fence.rounding()
}

// All along a drawn fence, there's a rail on it or a gateway within 25 cm of it.
pub spec fn opens_only_at_gates(fence: Segment, rails: [Segment], gateways: [Segment]) -> Bool {
  opaque
  every place in 0..fence.end() {
    stands_at(place, fence, rails) or any gateway in gateways { opens_at(place, fence, gateway) }
  }
}

// Whether a rail covers the fence from this place to the next.
spec fn stands_at(place: Int, fence: Segment, rails: [Segment]) -> Bool {
  any rail in rails {
    is_on(rail, fence) and fence.progress(rail.from) <= place < fence.progress(rail.to)
  }
}

spec fn is_on(rail: Segment, fence: Segment) -> Bool {
  is_near(rail.from, fence, 2) and is_near(rail.to, fence, 2)
}

spec fn opens_at(place: Int, fence: Segment, gateway: Segment) -> Bool {
  is_along(gateway, fence, 25)
    and first_place(gateway, fence) - fence.rounding() <= place
    and place < last_place(gateway, fence) + fence.rounding()
}

// Whether both ends of the line are that close to the fence's line, and some of it is level with
// the fence.
spec fn is_along(line: Segment, fence: Segment, centimeters: Int) -> Bool {
  is_near(line.from, fence, centimeters)
    and is_near(line.to, fence, centimeters)
    and first_place(line, fence) < fence.end()
    and last_place(line, fence) > 0
}

spec fn first_place(line: Segment, fence: Segment) -> Int {
  min(fence.progress(line.from), fence.progress(line.to))
}

spec fn last_place(line: Segment, fence: Segment) -> Int {
  max(fence.progress(line.from), fence.progress(line.to))
}

// Exact geometry on whole centimeters. The rules about fences, gates and the pen are all decided
// here, so that rounding can't let anything slip through.
part proofs/geometry

// 1,000 km, which keeps the product of any two lengths inside an Int.
pub const max_coordinate = 100_000_000

pub type Coordinate = Int where 0 <= it <= max_coordinate

// x runs to the right and y runs down, as they do in the picture.
pub data Point { x: Coordinate, y: Coordinate }

// A stretch of fence, a gateway or one step. It includes both of its ends.
pub data Segment { from: Point, to: Point }

pub data Rectangle { left: Coordinate, top: Coordinate, right: Coordinate, bottom: Coordinate }

pub type Crossing = forward | backward

pub fn segment(from: Point, to: Point) -> Segment { Segment { from, to } }

pub fn Segment.reversed(self) -> Segment { segment(@to, @from) }

// Positive on the right of someone who walks along the segment, and 0 on its line.
fn Segment.side(self, point: Point) -> Int {
  (@to.x - @from.x) * (point.y - @from.y) - (@to.y - @from.y) * (point.x - @from.x)
}

// The square of the point's distance from this segment's line, in square millimeters, rounded up.
// Equal distances give equal answers on any slant, which floats wouldn't.
pub fn Segment.squared_offset(self, point: Point) -> i128 {
  require @from != @to
  claim every centimeters: u8 {
    (result <= 100 * Int(centimeters) * centimeters) == is_near(point, self, centimeters)
  }

  side = i128(@side(point))
  squared_length = @end()
  (side * side * 100 + squared_length - 1) / squared_length
}

// Whether some of the other segment is level with this one, between its ends.
pub fn Segment.is_alongside(self, other: Segment) -> Bool {
  first = @progress(other.from)
  second = @progress(other.to)
  max(first, second) > 0 and min(first, second) < @end()
}

// The place on the segment's line that the point is level with. A place is a distance along that
// line times the segment's length, which makes it a whole number on any slant.
pub fn Segment.progress(self, point: Point) -> Int {
  (@to.x - @from.x) * (point.x - @from.x) + (@to.y - @from.y) * (point.y - @from.y)
}

// The segment's own places run from 0 to this.
pub fn Segment.end(self) -> Int { @progress(@to) }

// The point that's nearest to a place on the segment's line. It has to have coordinates.
pub fn Segment.point_at(self, place: Int) -> Point {
  require @from != @to
  claim (@progress(result) - place).abs() <= @rounding() and is_near(result, self, 1)

  east = nearest_whole(i128(@to.x - @from.x) * place, @end())
  south = nearest_whole(i128(@to.y - @from.y) * place, @end())
  point = Point { x: @from.x + east, y: @from.y + south }
  proof rounding_is_slight(self, place, point)
  point
}

fn nearest_whole(numerator: i128, denominator: Int) -> Int {
  require denominator > 0
  claim 2 * (result * denominator - numerator).abs() <= denominator

  Int((2 * numerator + denominator).floor_div(2 * denominator))
}

fn Segment.has_on_one_side(self, other: Segment) -> Bool {
  first = @side(other.from)
  second = @side(other.to)
  (first > 0 and second > 0) or (first < 0 and second < 0)
}

fn Segment.is_left_of(self, other: Segment) -> Bool {
  max(@from.x, @to.x) < min(other.from.x, other.to.x)
}

fn Segment.is_above(self, other: Segment) -> Bool {
  max(@from.y, @to.y) < min(other.from.y, other.to.y)
}

// Whether the two have any point in common, even just an end.
pub fn Segment.touches(self, other: Segment) -> Bool {
  claim result == meet(self, other) by { boxes_and_sides_decide(self, other) }

  if @is_left_of(other) or other.is_left_of(self) { return false }
  if @is_above(other) or other.is_above(self) { return false }
  not @has_on_one_side(other) and not other.has_on_one_side(self)
}

pub fn Segment.is_clear_of(self, barriers: [Segment]) -> Bool {
  claim result == every barrier in barriers { not meet(self, barrier) }

  barriers.all(barrier => not @touches(barrier))
}

// How a step passes through this gateway. Forward is toward its right. A point on the line itself
// hasn't passed yet, so an animal that pauses there is counted once.
pub fn Segment.crossing(self, step: Segment) -> Crossing? {
  claim (result == :forward) == passes(step, self, :forward)
  claim (result == :backward) == passes(step, self, :backward)

  proof side_tells_the_right(self, step.from)
  proof side_tells_the_right(self, step.to)
  was_past = @side(step.from) > 0
  is_past = @side(step.to) > 0
  if was_past == is_past or not step.touches(self) { return none }
  if is_past { :forward } else { :backward }
}

// A point on the edge is outside.
pub fn Rectangle.contains(self, point: Point) -> Bool {
  @left < point.x < @right and @top < point.y < @bottom
}

pub fn Rectangle.sides(self) -> List<Segment> {
  corners = [
    Point { x: @left, y: @top },
    Point { x: @right, y: @top },
    Point { x: @right, y: @bottom },
    Point { x: @left, y: @bottom },
  ]
  List.filled_by(4, i => segment(corners[i], corners[(i + 1) % 4]))
}

// The point s/n of the way along one segment, and the point t/n of the way along another.
spec data Shares { s: Int, t: Int, n: Int }

// Whether the two have a point in common, which needn't be on a whole centimeter.
pub spec fn meet(a: Segment, b: Segment) -> Bool {
  opaque
  any at: Shares { meet_at(a, b, at) }
}

spec fn meet_at(a: Segment, b: Segment, at: Shares) -> Bool {
  at.n > 0
    and 0 <= at.s <= at.n
    and 0 <= at.t <= at.n
    and (at.n - at.s) * a.from.x + at.s * a.to.x == (at.n - at.t) * b.from.x + at.t * b.to.x
    and (at.n - at.s) * a.from.y + at.s * a.to.y == (at.n - at.t) * b.from.y + at.t * b.to.y
}

pub spec fn is_same_line(a: Segment, b: Segment) -> Bool {
  a == b or (a.from == b.to and a.to == b.from)
}

// Whether the point is at most that far from the segment's line.
pub spec fn is_near(point: Point, line: Segment, centimeters: Int) -> Bool {
  opaque
  line.side(point) * line.side(point) <= centimeters * centimeters * line.end()
}

// The most places that rounding to whole centimeters can move a point by. It's under 1 cm's worth.
pub spec fn Segment.rounding(self) -> Int {
  ((@to.x - @from.x).abs() + (@to.y - @from.y).abs()) / 2
}

// Whether the step goes that way between the posts, or over one of them.
pub spec fn passes(step: Segment, gateway: Segment, way: Crossing) -> Bool {
  opaque
  meet(step, gateway) and match way {
    :forward => not is_right_of(step.from, gateway) and is_right_of(step.to, gateway)
    :backward => is_right_of(step.from, gateway) and not is_right_of(step.to, gateway)
  }
}

// From a segment's start, go ahead/n of its length along it, turn right, and go aside/n of it.
spec data Walk { ahead: Int, aside: Int, n: Int }

spec fn is_right_of(point: Point, line: Segment) -> Bool {
  opaque
  line.from != line.to and any walk: Walk { walk.aside > 0 and leads_to(walk, line, point) }
}

// With y running down, a right turn takes east to south, and south to west.
spec fn leads_to(walk: Walk, line: Segment, point: Point) -> Bool {
  (east, south) = (line.to.x - line.from.x, line.to.y - line.from.y)
  walk.n > 0
    and walk.n * (point.x - line.from.x) == walk.ahead * east - walk.aside * south
    and walk.n * (point.y - line.from.y) == walk.ahead * south + walk.aside * east
}

// The pen and the field are fenced by their `sides`, so this says that those leave no way in or
// out.
pub proof fn sides_enclose(area: Rectangle, inside: Point, outside: Point) {
  require area.contains(inside), not area.contains(outside)
  claim any side in area.sides() {
    meet(segment(inside, outside), side) and meet(segment(outside, inside), side)
  }

  a_side_is_straddled(area, inside, outside)
  prove every side in area.sides() {
    if straddle(segment(inside, outside), side) {
      meet(segment(inside, outside), side) and meet(segment(outside, inside), side)
    }
  } by {
    boxes_and_sides_decide(segment(outside, inside), side)
  }
}

// Claims measure with `progress` and `side`, so this says that they do locate a point.
pub proof fn progress_and_side_lead_to(point: Point, line: Segment) {
  require line.from != line.to
  claim leads_to(
    Walk { ahead: line.progress(point), aside: line.side(point), n: line.end() },
    line,
    point,
  )
}

// An animal that steps through a gate and back again leaves the tally as it was.
pub proof fn stepping_back_undoes_a_crossing(gateway: Segment, step: Segment) {
  claim (gateway.crossing(step) == :forward) == (gateway.crossing(step.reversed()) == :backward)
  claim (gateway.crossing(step) is none) == (gateway.crossing(step.reversed()) is none)
}

// The tests' own geometry. It shares no code with src/geometry.stet, so that one slip can't be in
// both the program and its judge.
import vectors { vec2 }
import ./geometry { Crossing, Point, Segment }
import ./meters { Vec }
import ./recording { Recording }

pub fn centimeters(point: Point) -> Vec { vec2(F64(point.x), F64(point.y)) }

// Which way a step goes over a line, by where it meets it. In centimeters, these floats are exact.
pub fn way_over(line: Segment, from: Point, to: Point) -> Crossing? {
  (post, start, end) = (centimeters(line.from), centimeters(from), centimeters(to))
  span = centimeters(line.to) - post
  (before, after) = (span.cross(start - post), span.cross(end - post))
  if (before > 0) == (after > 0) { return none }
  share = span.dot(start.mix(end, before / (before - after)) - post) / span.dot(span)
  if not (0 <= share <= 1) { return none }
  if after > 0 { :forward } else { :backward }
}

pub fn expect_nobody_crosses(line: Segment, drive: Recording) {
  for t in 1..drive.frames.size {
    starts = drive.frames[t - 1].cattle + drive.frames[t - 1].riders
    for i, to in drive.frames[t].cattle + drive.frames[t].riders {
      expect way_over(line, starts[i], to) is none
    }
  }
}

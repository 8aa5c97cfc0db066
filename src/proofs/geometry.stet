// Why the quick tests in src/geometry.stet mean what they claim.
part of geometry

// Their boxes overlap, and neither is wholly to one side of the other's line.
spec fn straddle(a: Segment, b: Segment) -> Bool {
  not (a.is_left_of(b) or b.is_left_of(a) or a.is_above(b) or b.is_above(a))
    and not (a.has_on_one_side(b) or b.has_on_one_side(a))
}

proof fn boxes_and_sides_decide(a: Segment, b: Segment) {
  claim straddle(a, b) == meet(a, b)

  prove every at: Shares {
    if meet_at(a, b, at) { straddle(a, b) }
  } by {
    no_meeting_is_missed(a, b, at)
  }

  if straddle(a, b) { no_meeting_is_made_up(a, b) }
}

proof fn no_meeting_is_missed(a: Segment, b: Segment, at: Shares) {
  require meet_at(a, b, at)
  claim straddle(a, b)

  // The meeting point is on a's line.
  meeting_straddles(a, b, at)

  // It's on b's line too.
  meeting_straddles(b, a, Shares { s: at.t, t: at.s, n: at.n })

  // It's inside both boxes, so they overlap.
  mean_is_between(a.from.x, a.to.x, at.s, at.n)
  mean_is_between(b.from.x, b.to.x, at.t, at.n)  // This is the other box.

  // The same goes from north to south.
  mean_is_between(a.from.y, a.to.y, at.s, at.n)
  mean_is_between(b.from.y, b.to.y, at.t, at.n)
}

proof fn mean_is_between(first: Int, second: Int, t: Int, n: Int) {
  require 0 <= t <= n
  claim n * min(first, second) <= (n - t) * first + t * second <= n * max(first, second)
}

// The meeting point is on a's line, and its `side` is a weighted mean of those of b's ends.
proof fn meeting_straddles(a: Segment, b: Segment, at: Shares) {
  require meet_at(a, b, at)
  claim not a.has_on_one_side(b)

  zero_mean_has_both_signs(a.side(b.from), a.side(b.to), at.t, at.n)
}

proof fn zero_mean_has_both_signs(first: Int, second: Int, t: Int, n: Int) {
  require n > 0, 0 <= t <= n, (n - t) * first + t * second == 0
  claim not (first > 0 and second > 0) and not (first < 0 and second < 0)
}

proof fn no_meeting_is_made_up(a: Segment, b: Segment) {
  require straddle(a, b)
  claim meet(a, b)

  // This is 0 if the two are parallel, or if either is a single point.
  turn = a.side(b.to) - a.side(b.from)
  prove turn == b.side(a.from) - b.side(a.to)
  if turn > 0 {
    met_at(a, b, Shares { s: b.side(a.from), t: -a.side(b.from), n: turn })
  } else if turn < 0 {
    met_at(a, b, Shares { s: -b.side(a.from), t: a.side(b.from), n: -turn })
  } else {
    // They're on one line, so an end of one is on the other.
    end_meets(a, b, 0)
    end_meets(a, b, 1)
    end_meets(b, a, 0)
    end_meets(b, a, 1)
    if a.from == b.from { met_at(a, b, Shares { s: 0, t: 0, n: 1 }) }
  }
}

// `t` is 0 for b's start, and 1 for its end.
proof fn end_meets(a: Segment, b: Segment, t: Int) {
  require 0 <= t <= 1

  spec end = if t == 0 { b.from } else { b.to }

  require a.side(end) == 0

  claim if is_between(a.from.x, end.x, a.to.x) or is_between(a.from.y, end.y, a.to.y) {
    meet(a, b) and meet(b, a)
  }

  if is_between(a.from.x, end.x, a.to.x) {
    n = (a.to.x - a.from.x).abs()
    met_at(a, b, Shares { s: (end.x - a.from.x).abs(), t: t * n, n })
  } else if is_between(a.from.y, end.y, a.to.y) {
    n = (a.to.y - a.from.y).abs()
    met_at(a, b, Shares { s: (end.y - a.from.y).abs(), t: t * n, n })
  }
}

spec fn is_between(from: Int, at: Int, to: Int) -> Bool {
  from != to and min(from, to) <= at <= max(from, to)
}

proof fn met_at(a: Segment, b: Segment, at: Shares) {
  require meet_at(a, b, at)
  claim meet(a, b) and meet(b, a)

  prove meet_at(b, a, Shares { s: at.t, t: at.s, n: at.n })
}

proof fn side_tells_the_right(line: Segment, point: Point) {
  claim is_right_of(point, line) == (line.side(point) > 0)

  n = line.end()
  if line.from != line.to {
    progress_and_side_lead_to(point, line)
    prove every walk: Walk {
      if walk.aside > 0 and leads_to(walk, line, point) { line.side(point) > 0 }
    } by {
      prove walk.n * line.side(point) == walk.aside * n
    }
  }
}

// The point is within half a centimeter of the place, both across and down.
proof fn rounding_is_slight(line: Segment, place: Int, point: Point) {
  spec (east, south, n) = (line.to.x - line.from.x, line.to.y - line.from.y, line.end())
  spec across = (point.x - line.from.x) * n - east * place
  spec down = (point.y - line.from.y) * n - south * place

  require n > 0, 2 * across.abs() <= n, 2 * down.abs() <= n

  claim (line.progress(point) - place).abs() <= line.rounding() and is_near(point, line, 1)

  halves_add_up(line.progress(point) - place, east, across, south, down, n)
  halves_add_up(line.side(point), east, down, south, -across, n)
  mean_is_under_the_diagonal(line.side(point), east, south)
}

proof fn halves_add_up(total: Int, a: Int, a_share: Int, b: Int, b_share: Int, n: Int) {
  require n > 0, 2 * a_share.abs() <= n, 2 * b_share.abs() <= n
  require n * total == a * a_share + b * b_share
  claim 2 * total.abs() <= a.abs() + b.abs()

  // Each term is bounded by itself.
  prove 2 * (a * a_share).abs() <= a.abs() * n and 2 * (b * b_share).abs() <= b.abs() * n
}

proof fn mean_is_under_the_diagonal(mean: Int, a: Int, b: Int) {
  require 2 * mean.abs() <= a.abs() + b.abs()
  claim mean * mean <= a * a + b * b
}

proof fn a_side_is_straddled(area: Rectangle, inside: Point, outside: Point) {
  require area.contains(inside), not area.contains(outside)
  claim any side in area.sides() { straddle(segment(inside, outside), side) }

  step = segment(inside, outside)
  sides = area.sides()
  (east, south) = (outside.x - inside.x, outside.y - inside.y)
  room_across = if east > 0 { area.right - inside.x } else { inside.x - area.left }
  room_down = if south > 0 { area.bottom - inside.y } else { inside.y - area.top }

  // The step runs out of room one way before it does the other.
  one_runs_out_first(east.abs(), south.abs(), room_across, room_down)
  if east.abs() >= room_across and room_across * south.abs() <= room_down * east.abs() {
    side = if east > 0 { sides[1] } else { sides[3] }
    aims_between(east, south, side.from.x - inside.x, inside.y - area.top, area.bottom - inside.y)

    // It leaves by the east or the west side.
    prove straddle(step, side)
  } else {
    side = if south > 0 { sides[2] } else { sides[0] }
    aims_between(south, east, side.from.y - inside.y, inside.x - area.left, area.right - inside.x)

    // It leaves by the north or the south side.
    prove straddle(step, side)
  }
}

// A step goes `onward` toward a side that's `gap` away, and `aside` along it. The side's corners
// are `before` and `after` the step's start, and so they're on opposite sides of the step's line.
proof fn aims_between(onward: Int, aside: Int, gap: Int, before: Int, after: Int) {
  require before > 0, after > 0, (onward > 0 and gap > 0) or (onward < 0 and gap < 0)
  require gap.abs() * aside.abs() <= (if aside > 0 { after } else { before }) * onward.abs()
  claim min(-before * onward, after * onward)
    <= aside * gap
    <= max(-before * onward, after * onward)
}

proof fn one_runs_out_first(across: Int, down: Int, room_across: Int, room_down: Int) {
  require across >= 0, down >= 0, room_across > 0, room_down > 0
  require across >= room_across or down >= room_down
  claim (across >= room_across and room_across * down <= room_down * across)
    or (down >= room_down and room_down * across <= room_across * down)
}

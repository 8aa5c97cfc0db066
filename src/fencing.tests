import ./geometry { max_coordinate }

type Across = Int where 0 <= it <= 12
type Down = Int where 0 <= it <= 5
data Spot { x: Across, y: Down }

fn Spot.scaled(self, scale: Int) -> Point { Point { x: @x * scale, y: @y * scale } }

// The field is small, so most posts are near its edge.
test "a post is moved to the nearest point of its fence's line that's in the field" (
  from: Spot,
  to: Spot,
  post: Spot,
) {
  if from == to { return }
  scale = each(1, 37, max_coordinate / 12)
  field = Rectangle { left: 0, top: 0, right: 12 * scale, bottom: 5 * scale }
  moved = moved_onto(segment(from.scaled(scale), to.scaled(scale)), post.scaled(scale), field)
  expect moved.x <= field.right and moved.y <= field.bottom

  // The model tries every hundredth of the fence's length, far past both of its ends.
  gap = F64(moved.x - post.x * scale).hypot(F64(moved.y - post.y * scale))
  for hundredths in -1200..=1200 {
    x = F64(from.x) + F64((to.x - from.x) * hundredths) / 100
    y = F64(from.y) + F64((to.y - from.y) * hundredths) / 100
    if 0 <= x <= 12 and 0 <= y <= 5 {
      expect gap <= (x - F64(post.x)).hypot(y - F64(post.y)) * F64(scale) + 1
    }
  }
}

fn upright(x: Int, from: Int, to: Int) -> Segment {
  segment(Point { x, y: from }, Point { x, y: to })
}

// In meters. The fence runs from 2 to 10, so gates often overlap each other and its ends.
type Post = Int where 0 <= it <= 12

test "several gates in one fence each open it, even if they overlap" (gates: List<(Post, Post)>) {
  fence = each(upright(500, 200, 1000), upright(500, 1000, 200))
  x = each(475, 500, 501)
  left = rails(fence, gates.map(((from, to)) => upright(x, from * 100, to * 100)))
  for meter in 0..12 {
    y = meter * 100 + 50
    is_gate = gates.any(((from, to)) => min(from, to) <= meter < max(from, to))
    expect segment(Point { x: 400, y }, Point { x: 600, y }).is_clear_of(left)
      == (is_gate or not (2 <= meter < 10))
  }
}

test "a short rail joins a fence to each post that's beside it, and not to one past its end" {
  fence = upright(500, 0, 1000)
  expect rails(fence, [upright(520, 800, 1200)])
    == [upright(500, 0, 800), segment(Point { x: 500, y: 800 }, Point { x: 520, y: 800 })]
  left = rails(fence, [upright(520, 600, 300)])
  expect left.size == 4 and not upright(510, 0, 450).is_clear_of(left)
  expect not upright(510, 450, 1000).is_clear_of(left)
}

import ./geometry { max_coordinate }

type Across = Int where 0 <= it <= 12
type Down = Int where 0 <= it <= 5
data Spot { x: Across, y: Down }

fn Spot.scaled(self, scale: Int) -> Point { Point { x: @x * scale, y: @y * scale } }

// The field is small, so most posts are near its edge.
test "a post is moved to the nearest point of its fence's line that's in the field" (
  from: Spot,
  to: Spot,
  post: Spot,
) {
  if from == to { return }
  scale = each(1, 37, max_coordinate / 12)
  field = Rectangle { left: 0, top: 0, right: 12 * scale, bottom: 5 * scale }
  moved = moved_onto(segment(from.scaled(scale), to.scaled(scale)), post.scaled(scale), field)
  expect moved.x <= field.right and moved.y <= field.bottom

  // The model tries every hundredth of the fence's length, far past both of its ends.
  gap = F64(moved.x - post.x * scale).hypot(F64(moved.y - post.y * scale))
  for hundredths in -1200..=1200 {
    x = F64(from.x) + F64((to.x - from.x) * hundredths) / 100
    y = F64(from.y) + F64((to.y - from.y) * hundredths) / 100
    if 0 <= x <= 12 and 0 <= y <= 5 {
      expect gap <= (x - F64(post.x)).hypot(y - F64(post.y)) * F64(scale) + 1
    }
  }
}

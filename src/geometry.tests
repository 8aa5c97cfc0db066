fn line(x1: Coordinate, y1: Coordinate, x2: Coordinate, y2: Coordinate) -> Segment {
  segment(Point { x: x1, y: y1 }, Point { x: x2, y: y2 })
}

test "a step touches a fence that it crosses, lands on, grazes or runs along" {
  fence = line(10, 0, 10, 10)
  expect line(5, 5, 15, 5).touches(fence)
  expect line(5, 5, 10, 5).touches(fence)
  expect line(5, 5, 15, 15).touches(fence)
  expect line(10, 8, 10, 20).touches(fence)
  expect line(10, 5, 10, 5).touches(fence)
}

test "a step doesn't touch a fence that it stops short of, or passes by" {
  expect not line(5, 5, 9, 5).touches(line(10, 0, 10, 10))
  expect not line(5, 6, 15, 16).touches(line(10, 0, 10, 10))
  expect not line(10, 11, 10, 20).touches(line(10, 0, 10, 10))
  expect not line(1, 0, 10, 9).touches(line(0, 0, 10, 10))
}

test "the longest segments don't overflow" {
  far = max_coordinate
  expect line(0, 0, far, far).touches(line(0, far, far, 0))
}

test "only a step between the posts is a crossing" {
  gateway = line(10, 10, 10, 0)
  expect gateway.crossing(line(5, 5, 15, 5)) == :forward
  expect gateway.crossing(line(15, 5, 5, 5)) == :backward
  expect gateway.crossing(line(5, 11, 15, 11)) is none
}

test "a pause in the gateway is counted once" {
  gateway = line(10, 10, 10, 0)
  expect gateway.crossing(line(5, 5, 10, 5)) is none
  expect gateway.crossing(line(10, 5, 5, 5)) is none
  expect gateway.crossing(line(10, 5, 15, 5)) == :forward
}

test "a rectangle doesn't contain its edge" {
  pen = Rectangle { left: 1, top: 2, right: 3, bottom: 4 }
  point = Point { x: each(0..6), y: each(0..6) }
  expect pen.contains(point) == (point == Point { x: 2, y: 3 })
}

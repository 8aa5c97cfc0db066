fn at(x: Int, y: Int) -> Point { Point { x, y } }

// A fence at x = 4 has a gateway from y = 2 to y = 6, and all that's east of it is the pen.
fn yard(cattle: List<Point>, riders: List<Point>) -> Recording {
  Recording(
    [segment(at(4, 0), at(4, 2)), segment(at(4, 6), at(4, 8))],
    [segment(at(4, 6), at(4, 2))],
    Rectangle { left: 4, top: 0, right: 8, bottom: 8 },
    cattle,
    riders,
    Roster(riders.size),
  )
}

test "a fence stops an animal and a rider, and a gateway doesn't" {
  var drive = yard([at(3, 1), at(3, 4)], [at(3, 7), at(3, 3)])
  drive.advance([at(5, 1), at(5, 4)], [at(5, 7), at(5, 3)], Roster(2))
  expect drive.now().cattle == [at(3, 1), at(5, 4)]
  expect drive.now().riders == [at(3, 7), at(5, 3)]
  expect drive.now().tallies == [Tally { forward: 1 }]
}

test "an animal that turns back comes off the tally, and holds up the finish" {
  var drive = yard([at(3, 3), at(3, 5)], [])
  drive.advance([at(5, 3), at(3, 5)], [], Roster(0))
  drive.advance([at(3, 3), at(5, 5)], [], Roster(0))
  expect drive.now().tallies == [Tally { forward: 2, backward: 1 }] and not drive.is_finished()
  drive.advance([at(4, 3), at(5, 5)], [], Roster(0))
  expect drive.now().tallies[0].net() == 1 and not drive.is_finished()
  drive.advance([at(5, 3), at(5, 5)], [], Roster(0))
  expect drive.now().tallies[0].net() == 2 and drive.is_finished()
}

type Inside = Int where 1 <= it <= 7

test "however they wander, the tally is the number of animals past the gate" (
  steps: List<(Inside, Inside, Inside, Inside)>,
) {
  var drive = yard([at(1, 1), at(3, 4)], [])
  for (x1, y1, x2, y2) in steps {
    drive.advance([at(x1, y1), at(x2, y2)], [], Roster(0))
    past = drive.now().cattle.count(animal => animal.x > 4)
    expect drive.now().tallies[0].net() == past and drive.penned_count(drive.now()) == past
  }
}

import ./geometry { Point, Rectangle }
import ./roster { Roster }

fn at(x: Int, y: Int) -> Point { Point { x: 100 * x, y: 100 * y } }

// An animal and a rider stand for a second, and then both take these steps. A fence ends at 10,10,
// and a gate stands in the open from 30,10 to 30,20.
fn walked(places: [(Int, Int)]) -> Recording {
  track = places.map(((x, y)) => at(x, y))
  (fence, gateway) = (segment(at(10, 0), at(10, 10)), segment(at(30, 20), at(30, 10)))
  pen = Rectangle { left: 5000, top: 0, right: 6000, bottom: 1000 }
  var drive = Recording([fence], [gateway], pen, [track[0]], [track[0]], Roster(1))
  for point in List.filled(3, track[0]) + track { drive.advance([point], [point], Roster(1)) }
  expect drive.now().cattle == [track[4]]
  drive
}

test "nobody glides into a fence, and no animal glides past a gate" {
  (places, for_animal, for_rider) = each(
    ([(8, 11), (9, 12), (10, 13), (11, 12), (12, 11)], true, true),     // Wide of the fence's end
    ([(8, 10), (9, 11), (10, 12), (11, 11), (12, 10)], false, false),   // It would touch that end
    ([(8, 9), (9, 11), (10, 12), (11, 11), (12, 9)], false, false),     // It would cut the corner
    ([(28, 15), (29, 15), (30, 15), (31, 15), (32, 15)], false, true),  // Through the gate
    ([(29, 15), (31, 15), (31, 16), (29, 16), (28, 16)], false, true),  // Through it and back
    ([(29, 11), (29, 9), (30, 8), (31, 9), (31, 11)], false, true),     // Around its post
    ([(29, 8), (29, 11), (31, 11), (31, 9), (31, 8)], false, true),     // It would miss the gate
    ([(28, 15), (29, 15), (30, 15), (30, 16), (30, 17)], true, true),   // Only up to its line
  )
  drive = walked(places)
  expect suits_animal(drive, 0, 0) and suits_rider(drive, 0, 0)
  expect suits_animal(drive, 0, 1) == for_animal and suits_rider(drive, 0, 1) == for_rider
}

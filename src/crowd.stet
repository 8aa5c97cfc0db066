// Where a crowd stands at the start, and who is near whom.
import vectors { vec2 }
import ./geometry { Segment }
import ./meters { Vec }
import ./routes { clearance }

const honeycomb_steps = [(1, 0), (0, 1), (-1, 1), (-1, 0), (0, -1), (1, -1)]

// The honeycomb is finer than the crowd, so that it leads along an alley that runs any way.
const cells_apart = 4

// Places a crowd in sight of `start`, so that no barrier is between it and any of them. Only one
// that doesn't fit there goes on around corners. Returns none if it still runs out of room.
pub fn spread(start: Vec, count: Int, spacing: F64, barriers: [Segment]) -> List<Vec>? {
  claim if result is some(spots) { spots.size == count }

  fill(start, count, spacing, barriers, stays_in_sight: true)
    else fill(start, count, spacing, barriers, stays_in_sight: false)
}

// Fills a honeycomb outward from `start`, without passing a barrier.
fn fill(
  start: Vec,
  count: Int,
  spacing: F64,
  barriers: [Segment],
  stays_in_sight: Bool,
) -> List<Vec>? {
  claim if result is some(spots) { spots.size == count }

  step = spacing / F64(cells_apart)
  var cells: List<(Int, Int)> = [(0, 0)], seen = Set.of(cells), next = 0
  var taken: List<Vec> = [start]
  while taken.size < count {
    from = try cells.get(next)
    next += 1
    for (across, down) in honeycomb_steps {
      cell = (from.0 + across, from.1 + down)
      spot = start + offset(cell) * step
      if seen.has(cell) or not meters.has_room(spot, clearance, barriers) { continue }
      if not meters.is_in_sight(start + offset(from) * step, spot, barriers) { continue }
      if stays_in_sight and not meters.is_in_sight(start, spot, barriers) { continue }
      seen.add(cell)
      cells.push(cell)
      if cell.0 % cells_apart == 0 and cell.1 % cells_apart == 0 { taken.push(spot) }
    }
  }

  taken[..count].list()
}

fn offset(cell: (Int, Int)) -> Vec { vec2(F64(cell.0) + F64(cell.1) / 2, F64(cell.1) * 0.866) }

// For each spot, the others that are within `reach`, with no barrier between.
pub fn neighbors(spots: [Vec], reach: F64, barriers: [Segment]) -> List<List<Size>> {
  var found = List.filled(spots.size, List<Size>())
  west_to_east = List.filled_by(spots.size, i => i).sorted_by(i => spots[i].x)
  for rank, i in west_to_east {
    is_in_the_open = meters.has_room(spots[i], reach + 0.1, barriers)
    for j in west_to_east[rank + 1..] {
      if spots[j].x - spots[i].x > reach { break }
      if meters.distance(spots[i], spots[j]) > reach { continue }
      if is_in_the_open or meters.is_in_sight(spots[i], spots[j], barriers) {
        found[i].push(j)
        found[j].push(i)
      }
    }
  }

  found
}

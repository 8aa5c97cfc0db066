import random
import vectors { vec2 }
import ./fixtures { two_paddocks, written }
import ./geometry { segment }
import ./orders { Pace }
import ./plan
import ./ranch { Ranch }

// Where a rider is in each frame of the plan's first order, until they stand still.
fn track_of(drawing: plan.Plan, ranch: Ranch) -> List<Vec> {
  (order, start) = (drawing.orders[0], meters.of(drawing.riders))
  var scout = Scout(ranch.open_routes)
  var ride = scout.through(start, order.points)
  var track: List<Vec> = [start]
  while track.size < 3 or track.last_items(3).any(at => at != track[track.size - 1]) {
    track.push(meters.of(ride.advance(order.pace.speed, ranch.open_routes)))
  }

  track[..track.size - 2].list()
}

// The rider sets off from 4,25.
fn ridden(order: Str) -> List<Vec> {
  drawing = plan.parse("{two_paddocks}\norder 1 0:01 end {order}")
  track_of(drawing, Ranch(drawing))
}

test "a rider keeps the pace from the first stride, however close the points are" {
  (pace, speed) = each(("walk", 1.5), ("trot", 3.5), ("lope", 5.0))
  points =
    each("34,25", List.filled_by(100, i => written(vec2(4.3 + 0.3 * F64(i), 25.0))).join(" "))
  track = ridden("{pace} {points}")
  expect track[track.size - 1] == vec2(34.0, 25.0)
  for t, at in track {
    expect meters.distance(at, vec2(min(4 + speed * F64(t) / 4, 34.0), 25.0)) < 0.006
  }
}

test "a rider takes the points in turn, even one that's given twice" {
  track = ridden("walk 4,10 4,10 19,10 4,10 4,25")
  expect track.size == 161
  expect [40, 80, 120, 160].map(t => track[t])
    == [vec2(4.0, 10.0), vec2(19.0, 10.0), vec2(4.0, 10.0), vec2(4.0, 25.0)]
}

// A string that's pulled tight over the post at 40,21 is 61.8 m long.
test "a rider takes the shortest way through a gate" {
  track = ridden("{each("walk", "trot", "lope")} 60,5")
  expect track[track.size - 1] == vec2(60.0, 5.0)
  expect 61.8 < meters.trail_length(track) < 63
}

fn anywhere(edit rng: random.Rng) -> Vec { vec2(42 + 30 * rng.float(), 50 * rng.float()) }

// Odd bits of fence leave gaps of every width, and the points are picked to be near their ends.
test "a rider gets to any point that's accepted, and keeps off fences and closed gaps" (
  pace: Pace,
  seed: Int,
) {
  var rng = random.new(seed), text = copy two_paddocks, points = List<Text>()
  for _ in 0..4 {
    bends = List.filled_by(2 + rng.below(2), _ => anywhere(edit rng))
    text.add("\nfence {bends.map(written).join(" ")}")
    points.push(written(bends[0] + meters.turned(vec2(0.5 + rng.float(), 0.0), 360 * rng.float())))
  }

  accepted = points.filter(point => is_accepted("{text}\norder 1 0:01 end walk {point}"))
  if accepted.is_empty() { return }
  drawing = plan.parse("{text}\norder 1 0:01 end {pace.name} {accepted.join(" ")}")
  ranch = Ranch(drawing)
  track = track_of(drawing, ranch)
  wanted = drawing.orders[0].points.map(meters.of)
  expect track[track.size - 1] == wanted[wanted.size - 1]
  expect wanted.all(point => meters.distance_to_trail(track, point) < pace.speed / 8 + 0.01)
  for t in 1..track.size {
    step = segment(meters.nearest_point(track[t - 1]), meters.nearest_point(track[t]))
    expect meters.length(step) < pace.speed / 4 + 0.015
    expect step.is_clear_of(ranch.fences + ranch.closed_gaps)
    expect ranch.fences.all(rail => {
      [rail.from, rail.to].all(end => meters.distance_to(step, meters.of(end)) > 0.25)
    })
  }
}

fn is_accepted(text: Str) -> Bool {
  _ = Ranch(plan.parse(text)) catch _ { return false }
  true
}

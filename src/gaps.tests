import vectors { vec2 }
import ./drive { Settings }
import ./fixtures {
  Few, blocked, complaint, defaults, drive_of, ranch_of, the_limit, two_paddocks, usual, written,
}
import ./own_geometry { centimeters, expect_nobody_crosses }
import ./plan

// In centimeters.
type TooNarrow = Int where 2 <= it < 200

type Place = in_the_middle | at_the_edge | at_a_junction

type Shape = at_the_edge | between_ends | around_a_corner

// Fences that divide the second paddock, but for a gap that's out of sight of both gates.
fn with_gap(shape: Shape, gap: F64) -> Text {
  match shape {
    :at_the_edge => "fence {written(vec2(58.0, gap))} 58,50"
    :between_ends => "fence 58,0 58,5\nfence {written(vec2(58.0, 5 + gap))} 58,50"
    :around_a_corner => {
      (start, bend) = (written(vec2(50.0, 10 - gap)), written(vec2(58 + gap, 10 - gap)))
      "fence 50,10 58,10 58,50\nfence 50,0 {start} {bend} {written(vec2(58 + gap, 20.0))}"
    }
  }
}

test "a gap under 2 m is no way to a gate" {
  unreachable =
    "Pen gate can't be reached in its turn: a fence or another gate is in the way {the_limit}"
  expect complaint("herd", "fence 58,0 58,25\nfence 58,{each("25.89", "26.99")} 58,50\nherd")
    == unreachable
  expect complaint("herd", "fence 58,1 58,50\nherd") == unreachable
  expect complaint("herd", "fence 58,0 58,25\nfence 58,27 58,50\nherd") == "accepted"
}

test "a gap is a way just when it's 2 m or more" (shape: Shape) {
  accepted = List.filled_by(270, i => i + 1).filter(centimeters => {
    complaint("herd", "{with_gap(shape, F64(centimeters) / 100)}\nherd") == "accepted"
  })

  expect accepted == List.filled_by(71, i => i + 200)
}

// The gate ends at y = 29, and a box shuts off its north end. It's in a fence, or in the open.
test "the open part of a partly blocked gate is a way just when it's 2 m or more" {
  ground = each(two_paddocks, two_paddocks.replace("fence 40,0 40,50", ""))
  accepted = List.filled_by(270, i => i + 1).filter(centimeters => {
    y = (29 - F64(centimeters) / 100).to_fixed(2)
    _ = ranch_of("{ground}\nfence 35,{y} 45,{y} 45,15 35,15 35,{y}") catch _ { return false }
    true
  })

  expect accepted == List.filled_by(71, i => i + 200)
  expect complaint("herd", "fence 39.4,0 39.4,27.5\nherd") == "Middle gate {blocked}"
}

test "nobody may start in a dead end whose mouth is under 2 m" {
  expect complaint("herd", "fence 20,5 10,5 20,6.9\nstray 18,5.75\nherd")
    == "fences cut stray 1 off from the herd {the_limit}"
  expect complaint("herd", "fence 20,5 10,5 20,7.1\nstray 18,5.75\nherd") == "accepted"
}

test "riders who could only reach the herd through a crack are cut off from it" {
  cracked = "{two_paddocks}\nfence 10,0 10,24.99\nfence 10,25.01 10,50"
  expect drive_of(cracked, usual) fails plan.PlanError {
    message: "fences cut the riders off from the herd {the_limit}",
    ..,
  }
}

test "no animal starts beyond a gap that it can't get through" (centimeters: TooNarrow) {
  south = (24.99 + F64(centimeters) / 100).to_fixed(2)
  text =
    two_paddocks.replace("riders 4,25", "riders 20,5\nfence 17,0 17,24.99\nfence 17,{south} 17,50")
  at_rest = Settings { ..usual, herd_size: 24, time_limit: 0s }
  expect drive_of(text, at_rest).now().cattle.all(at => at.x > 1700)
  expect drive_of("{text}\nstray 5,25", at_rest) fails plan.PlanError {
    message: "fences cut stray 1 off from the herd {the_limit}",
    ..,
  }
}

test "the herd is taken around a fence, and not pressed against a crack in it" {
  cracked = "{two_paddocks}\nfence 58,10 58,25\nfence 58,25.1 58,50"
  expect drive_of(cracked, usual).is_finished()
}

test "everyone goes around a fence's north end, and not through a gap of a meter in it" {
  gapped = "{two_paddocks}\nfence 58,10 58,25\nfence 58,26 58,50"
  drive = drive_of(gapped, Settings { ..defaults, seed: 2, time_limit: 8m })
  expect drive.is_finished()
  expect_nobody_crosses(segment(Point { x: 5800, y: 1000 }, Point { x: 5800, y: 5000 }), drive)
}

test "the herd is penned through a gap of exactly 2 m" {
  gapped = "{two_paddocks}\nfence 58,0 58,25\nfence 58,27 58,50"
  expect drive_of(gapped, Settings { ..defaults, seed: each(1, 2) }).is_finished()
}

// A fence stands between the two gates, with a wide way around its north end. Its gap is judged
// as part of it.
test "nobody tries or takes a gap under 2 m" (
  place: Place,
  centimeters: TooNarrow,
  herd_size: Few,
  rider_count: Few,
  seed: Int,
) {
  width = F64(centimeters) / 100
  beyond = written(vec2(58.0, 25 + width))
  fences = match place {
    :in_the_middle => "fence 58,10 58,25\nfence {beyond} 58,50"
    :at_the_edge => "fence 58,10 {written(vec2(58.0, 50 - width))}"
    :at_a_junction => "fence 58,10 58,25\nfence 56,{(25 + width).to_fixed(2)} {beyond} 58,50"
  }

  text = "{two_paddocks}\n{fences}\nstray 54,47"
  drive = drive_of(text, Settings { ..usual, herd_size, rider_count, seed })
  expect_nobody_crosses(segment(Point { x: 5800, y: 1000 }, Point { x: 5800, y: 5000 }), drive)
  expect drive.is_finished()
}

// Decides when a light clip may show a straight glide in place of a second's steps. A glide cuts
// corners, so it could go through a barrier, or take another way past a gate than the one counted.
import ./geometry { Segment, meet, passes, segment }
import ./recording { Recording, frames_per_second }

pub fn suits_animal(drive: Recording, animal: Size, second: Size) -> Bool {
  require animal < drive.frames[0].cattle.size
  require (second + 1) * frames_per_second < drive.frames.size

  // No glide touches a barrier, adds a crossing or hides one. Nothing else rules one out.
  spec start = second * frames_per_second
  spec end = start + frames_per_second
  spec line = segment(drive.frames[start].cattle[animal], drive.frames[end].cattle[animal])
  claim result
    == (misses_barriers(line, drive) and misses_gates(line, drive) and every t in start..end {
      misses_gates(
        segment(drive.frames[t].cattle[animal], drive.frames[t + 1].cattle[animal]),
        drive,
      )
    })

  first = second * frames_per_second
  last = first + frames_per_second
  glide = segment(drive.frames[first].cattle[animal], drive.frames[last].cattle[animal])
  for t in first..last {
    step = segment(drive.frames[t].cattle[animal], drive.frames[t + 1].cattle[animal])
    if is_counted(step, drive.gateways) { return false }
  }

  glide.is_clear_of(drive.barriers) and not is_counted(glide, drive.gateways)
}

// Riders aren't counted, so only barriers matter.
pub fn suits_rider(drive: Recording, rider: Size, second: Size) -> Bool {
  require rider < drive.frames[0].riders.size
  require (second + 1) * frames_per_second < drive.frames.size
  claim result == misses_barriers(
    segment(
      drive.frames[second * frames_per_second].riders[rider],
      drive.frames[(second + 1) * frames_per_second].riders[rider],
    ),
    drive,
  )

  first = second * frames_per_second
  last = first + frames_per_second
  segment(drive.frames[first].riders[rider], drive.frames[last].riders[rider])
    .is_clear_of(drive.barriers)
}

fn is_counted(step: Segment, gateways: [Segment]) -> Bool {
  gateways.any(gateway => gateway.crossing(step) is not none)
}

spec fn misses_barriers(line: Segment, drive: Recording) -> Bool {
  every barrier in drive.barriers { not meet(line, barrier) }
}

spec fn misses_gates(line: Segment, drive: Recording) -> Bool {
  every gateway in drive.gateways {
    not passes(line, gateway, :forward) and not passes(line, gateway, :backward)
  }
}

import ./fixtures { three_gates }
import ./screening { clock_of, five_head, screened }

test "a card takes the backward crossings off the tally" {
  card = tally_text(Tally { forward: 2, backward: 5 }, 364).xml()
  expect card.contains(">2 forward − 5 back<") and card.contains(">-3<")
}

test "the clock runs with the drive, and stops with it" {
  clip = screened(three_gates, five_head)
  last = clip.recording.frames.size - 1
  expect last > 4 * 61 and clock_of(clip.player.marks(none)) == "0:00"
  for (seconds, time) in [
    (0.19, "0:00"),
    (0.21, "0:01"),
    (7.5, "0:37"),
    (11.99, "0:59"),
    (12.01, "1:00"),
  ] {
    expect clock_of(clip.player.marks(seconds)) == time
  }

  resting = clip.player.marks(clip.seconds_at(F64(last)) + 3.99)
  expect resting.any(mark => mark.text.starts_with("Drive finished in {clock_of(resting)} "))
}

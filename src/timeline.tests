// At this speed a frame lasts a second, so five frames and the rest make eight seconds.
fn five_frames() -> Timeline { Timeline(5, 0.25) }

test "a track is played in full, and then rests at its end" {
  svg = five_frames().moving("cow", List.filled_by(5, i => Point { x: i, y: 9 }), "").xml()
  expect svg.contains("transform='translate(0,9)'") and svg.contains("dur='8.000s'")
  expect svg.contains("values='0,9;1,9;2,9;3,9;4,9;4,9;4,9;4,9;4,9'")
}

test "each state is shown from its first frame until the next state's" {
  svg = five_frames().switching("count", [7, 7, 8, 7, 7], count => "<text>{count}</text>").xml()
  spells = svg.replace("\n", " ").split_text("<g display=").list()
  expect spells.size == 4
  expect spells[1].starts_with("'inline'") and spells[1].contains("'inline;none' keyTimes='0;0.25'")
  expect spells[2].contains("'none;inline;none' keyTimes='0;0.25;0.375'")
    and spells[2].contains(">8<")
  expect spells[3].starts_with("'none'") and spells[3].contains("'none;inline' keyTimes='0;0.375'")
}

test "a track or a state that runs out early holds its last value" {
  track = List.filled_by(2, i => Point { x: i, y: 9 })
  expect five_frames().moving("cow", track, "").xml()
    == five_frames().moving("cow", track + List.filled(3, track[1]), "").xml()
  expect five_frames().switching("count", [7, 8], count => "{count}").xml()
    == five_frames().switching("count", [7, 8, 8, 8, 8], count => "{count}").xml()
}

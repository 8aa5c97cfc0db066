import ./meters
import ./player { Player }

// At this speed a frame lasts a second, so five frames and the rest make eight seconds.
fn five_frames() -> Timeline { Timeline(5, 0.25) }

test "a track is played in full, and then rests at its end" {
  svg = five_frames()
    .moving("cow", List.filled_by(5, i => Point { x: i, y: 9 }), "", _ => true)
    .xml()
  expect svg.contains("transform='translate(0,9)'") and svg.contains("dur='8.000s'")
  expect svg.contains("values='0,9;1,9;2,9;3,9;4,9;4,9;4,9;4,9;4,9'")
}

test "each state is shown from its first frame until the next state's" {
  svg = five_frames().switching("count", [7, 7, 8, 7, 7], count => "<text>{count}</text>").xml()
  spells = svg.replace("\n", " ").split_text("<g display=").list()
  expect spells.size == 4
  expect spells[1].starts_with("'inline'") and spells[1].contains("'inline;none' keyTimes='0;0.25'")
  expect spells[2].contains("'none;inline;none' keyTimes='0;0.25;0.375'")
    and spells[2].contains(">8<")
  expect spells[3].starts_with("'none'") and spells[3].contains("'none;inline' keyTimes='0;0.375'")
}

test "a track or a state that runs out early holds its last value" {
  track = List.filled_by(2, i => Point { x: i, y: 9 })
  expect five_frames().moving("cow", track, "", _ => true).xml()
    == five_frames().moving("cow", track + List.filled(3, track[1]), "", _ => true).xml()
  expect five_frames().switching("count", [7, 8], count => "{count}").xml()
    == five_frames().switching("count", [7, 8, 8, 8, 8], count => "{count}").xml()
}

fn played(timeline: Timeline, drawing: Html) -> Player {
  page: Html = "<svg>{timeline.loop_timer()}{drawing}</svg>"
  Player(page.xml())
}

// In seconds of playing time.
fn Timeline.frame_length(self) -> F64 {
  (@loop_seconds().to_float() else panic("a number")) / F64(@steps())
}

fn words_at(player: Player, seconds: F64?) -> List<Text> {
  player.marks(seconds).filter(mark => mark.name == "text").map(mark => mark.text)
}

test "a light clip switches when a full one does, at any speed and in every loop" {
  speed: Speed = each(0.1, 1.0, 3.0, 4.0, 77.7, 100.0)
  states = each(List<Int>() + [7], [7, 8], [7, 7, 8, 7, 7, 7, 9], [1, 1, 1, 2, 3, 3, 3, 3, 4])
  (full, light) = (Timeline(9, speed), Timeline(9, speed, :light))
  [expected, actual] = [full, light].map(timeline => {
    played(timeline, timeline.switching("count", states, count => "<text>{count}</text>"))
  }) else panic("there are two")

  expect words_at(actual, none) == ["{states[0]}"]
  frame_length = full.frame_length()
  for t in 0..3 * full.steps() {
    // A light clip may be up to a millisecond early.
    for seconds in [F64(t) * frame_length + 0.00001, F64(t + 1) * frame_length - 0.00101] {
      expect words_at(actual, seconds) == words_at(expected, seconds)
    }
  }
}

test "a light clip's states meet on whole milliseconds" {
  svg = Timeline(4, 3, :light).switching("count", [6, 7, 8, 9], count => "{count}").xml()
  expect svg.contains("begin='t.begin+0.083s' dur='4.167s' to='none'/>6<")
  expect svg.contains("begin='t.begin+0.083s' dur='0.083s' to='inline'/>7<")
  expect svg.contains("begin='t.begin+0.166s' dur='0.084s' to='inline'/>8<")
  expect svg.contains("begin='t.begin+0.25s' dur='4s' to='inline'/>9<")
}

// A track that's nowhere straight, so that a glide differs from its steps.
fn zigzag(size: Int) -> List<Point> {
  List.filled_by(size, t => Point { x: t * t, y: 100 + t % 3 * 50 })
}

type Choices = List<Bool> where it.size <= 4

test "a light track glides through just the seconds that it may, and then holds its end" (
  refusals: Choices,
  extra_steps: u8,
  spare_frames: u8,
) {
  track = zigzag(4 * refusals.size + Int(extra_steps % 4) + 1)
  last = track.size - 1
  timeline = Timeline(track.size + Int(spare_frames % 7), each(0.1, 1.0, 3.0), :light)
  player =
    played(timeline, timeline.moving("cow", track, "<circle/>", second => not refusals[second]))
  for t in 0..2 * timeline.steps() {
    now = t % timeline.steps()
    start = now - now % 4
    (from, to) = if refusals.get(now / 4) == false { (start, start + 4) } else { (now, now + 1) }
    share = (F64(now - from) + 0.5) / F64(to - from)
    expected = meters.of(track[min(from, last)]).mix(meters.of(track[min(to, last)]), share) * 100
    marks = player.marks((F64(t) + 0.5) * timeline.frame_length())
    expect (marks[marks.size - 1].at - expected).length() < 0.01
  }
}

test "a light track has a point for each second, and the steps that it keeps" {
  timeline = Timeline(19, 1, :light)
  svg = timeline.moving("cow", zigzag(19), "", second => second is 0 | 3).xml()
  expect svg.count("<animateTransform") == 3
  for part in [
    "+0s' dur='4s' type='translate' values='0,100;16,150;64,200;144,100;256,150' fill='freeze'/>",
    "+1s' dur='2s' type='translate' values='16,150;25,200;36,100;49,150;64,200;81,100;100,150;121,200;144,100'/>",
    "+4s' dur='0.5s' type='translate' values='256,150;289,200;324,100' fill='freeze'/>",
  ] {
    expect svg.contains(part)
  }
}

// Turns a value for each frame into SVG animation. The clip rests on its last frame, and then
// loops. Values that run out early hold their last.
import markup
import ./geometry { Point }
import ./recording { frame_seconds, frames_per_second }

const resting_seconds = 4.0

// Seconds of the drive in each second of the clip.
pub type Speed = F64 where 0.1 <= it <= 100, "must be from 0.1 to 100"

// In a full clip, each animation spans the whole loop and repeats by itself. In a light one, each
// covers only the frames that it has to, and is cued by the clip's one `loop_timer`.
pub type Detail = full | light

pub type Timeline {
  pub readonly frame_count: Int,
  resting_frames: Int,
  pub readonly speed: Speed,
  detail: Detail,
}

pub fn Timeline.new(frame_count: Int, speed: Speed, detail: Detail = :full) -> Timeline {
  resting_frames =
    (resting_seconds * speed / frame_seconds).ceil().to_int() else panic("a speed is finite")
  Timeline { frame_count, resting_frames, speed, detail }
}

// A page has this once. It draws nothing, and starts again whenever it ends. Its id is short
// because every cue names it.
pub fn Timeline.loop_timer(self) -> Html {
  if @detail is :full { return "" }
  markup.any_html(
    "<g><set id='t' attributeName='display' to='inline' begin='0s;t.end' dur='{@loop_seconds()}s'/></g>"
  )
}

// Carries a drawing along a track, in a straight line from each point to the next. A light clip
// leaves out the points within each second that `may_glide` allows.
pub fn Timeline.moving(
  self,
  class: Str,
  track: [Point],
  drawing: Html,
  may_glide: fn(Size) -> Bool,
) -> Html {
  places = track.map(point => "{point.x},{point.y}")
  "<g class='{class}' transform='translate({places[0]})'>{@transform("translate", places, may_glide)}{drawing}</g>\n"
}

pub fn Timeline.turning(self, degrees: [F64], drawing: Html) -> Html {
  angles = degrees.map(angle => angle.to_fixed(0))
  "<g transform='rotate({angles[0]})'>{@transform("rotate", angles, _ => true)}{drawing}</g>"
}

// Shows the drawing of each frame's state, from that frame until the state changes.
pub fn Timeline.switching<T: Equal>(self, class: Str, states: [T], draw: fn(T) -> Html) -> Html {
  require states.size <= @frame_count

  var spells = List<Html>(), start = 0
  for next in 1..=states.size {
    if next < states.size and states[next] == states[start] { continue }
    end = if next < states.size { next } else { @frame_count }
    spells.push(match @detail {
      :full => @showing(start, end, draw(states[start]))
      :light => @showing_on_cue(start, end, draw(states[start]))
    })

    start = next
  }

  "<g class='{class}'>\n{spells}</g>"
}

fn Timeline.showing(self, start: Int, end: Int, drawing: Html) -> Html {
  var changes: List<(Int, Literal)> = [(start, "inline")]
  if start > 0 { changes.insert(0, (0, "none")) }
  if end < @frame_count { changes.push((end, "none")) }
  values = changes.map(change => "{change.1}").join(";")
  times =
    changes.map(change => (F64(change.0) / F64(@steps())).round_to(9).without_exponent()).join(";")
  switch =
    @animation("animate", "display", "calcMode='discrete' values='{values}' keyTimes='{times}'")
  "<g display='{changes[0].1}'>{switch}{drawing}</g>\n"
}

// Some browsers round each time to a millisecond. With whole ones, a state still ends just as the
// next begins.
fn Timeline.showing_on_cue(self, start: Int, end: Int, drawing: Html) -> Html {
  loop_end = @micros_at(@steps())
  from = @micros_at(start) / 1000 * 1000
  until = if end < @frame_count { @micros_at(end) / 1000 * 1000 } else { loop_end }
  if start > 0 {
    return "<g display='none'>{cued("set", "display", from, until, "to='inline'")}{drawing}</g>\n"
  }

  // The first state shows unless it's hidden, so that a viewer that can't animate has it.
  if end == @frame_count { return "<g>{drawing}</g>\n" }
  "<g>{cued("set", "display", until, loop_end, "to='none'")}{drawing}</g>\n"
}

fn Timeline.transform(self, kind: Literal, values: [Text], may_glide: fn(Size) -> Bool) -> Html {
  require values.size <= @frame_count

  if @detail is :light { return @gliding(kind, values, may_glide) }
  rest = ";{values[values.size - 1]}".repeat(@frame_count - values.size + @resting_frames)
  @animation("animateTransform", "transform", "type='{kind}' values='{values.join(";")}{rest}'")
}

// One animation has the value at each whole second. Shorter ones override it where steps are kept,
// since the last to begin wins. Giving each value its own time would take twice the bytes.
fn Timeline.gliding(self, kind: Literal, values: [Text], may_glide: fn(Size) -> Bool) -> Html {
  last = values.size - 1
  var parts = List<Html>()
  if last >= frames_per_second {
    whole = last - last % frames_per_second
    parts.push(@stretch(kind, values, 0, whole, stride: frames_per_second, holds: true))
  }

  for (start, end) in kept_steps(last, may_glide) {
    parts.push(@stretch(kind, values, start, end, stride: 1, holds: end == last))
  }

  "{parts}"
}

// The first and last frame of each run of seconds that isn't a glide. Part of a second never is.
fn kept_steps(last: Int, may_glide: fn(Size) -> Bool) -> List<(Int, Int)> {
  var runs = List<(Int, Int)>()
  for start in 0..last by frames_per_second {
    end = start + frames_per_second
    if end <= last and may_glide(start / frames_per_second) { continue }
    if runs.is_empty() or runs[runs.size - 1].1 < start { runs.push((start, start)) }
    runs[runs.size - 1].1 = min(end, last)
  }

  runs
}

// Plays the values from one frame to another. If it `holds`, the last of them stays.
fn Timeline.stretch(
  self,
  kind: Literal,
  values: [Text],
  start: Int,
  end: Int,
  stride: Int,
  holds: Bool,
) -> Html {
  shown = List.filled_by((end - start) / stride + 1, i => values[start + i * stride]).join(";")
  details = "type='{kind}' values='{shown}'{if holds { " fill='freeze'" } else { "" }}"
  cued("animateTransform", "transform", @micros_at(start), @micros_at(end), details)
}

fn Timeline.steps(self) -> Int { @frame_count - 1 + @resting_frames }

fn Timeline.loop_seconds(self) -> Text { (F64(@steps()) * frame_seconds / @speed).to_fixed(3) }

// When a full clip reaches that frame. It goes by the loop's length as that's written.
fn Timeline.micros_at(self, frame: Int) -> Int {
  millis = @loop_seconds().replace(".", "").to_int() else panic("a loop's length is a number")
  Int(i128(millis) * 1000 * frame / @steps())
}

// Html takes no data in an animation's attributes, so this doesn't escape `details`. They have to
// be made of numbers and literals, and never of text from a plan.
fn Timeline.animation(self, element: Literal, attribute: Literal, details: Str) -> Html {
  markup.any_html(
    "<{element} attributeName='{attribute}' dur='{@loop_seconds()}s' repeatCount='indefinite' {details}/>"
  )
}

// Runs between two times in each loop, which are in microseconds. It doesn't escape `details`
// either.
fn cued(element: Literal, attribute: Literal, from: Int, until: Int, details: Str) -> Html {
  markup.any_html(
    "<{element} attributeName='{attribute}' begin='t.begin+{offset(from)}' dur='{offset(until - from)}' {details}/>"
  )
}

fn offset(micros: Int) -> Text { "{(F64(micros) / 1e6).without_exponent()}s" }

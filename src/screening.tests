// Plays a drive's clip, so that tests can compare what's on the page with the recording.
import ./clip
import ./drive { Settings }
import ./fixtures { Driven, driven, usual }
import ./geometry { Point }
import ./meters { Vec }
import ./own_geometry { centimeters }
import ./plan { Plan }
import ./player { Mark, Player }
import ./ranch { Ranch }
import ./recording { Frame, Recording }
import ./roster { Job }
import ./timeline { Detail, Speed }

// A herd that's quick to draw and to play.
pub const five_head = Settings { ..usual, herd_size: 5, time_limit: 10m }

// For `three_gates`. The last one never begins.
pub const some_orders = """
  order 2 0:00 0:10 walk 64,30 blocking the gate
  order 2 0:10 0:20 lope 80,30 80,10
  order 3 0:05 0:15 trot 1,99 Über den Zaun? No, never
  order 1 25:00 end walk 9,9 too late
  """

// Only a comparison has a drive `without_orders`.
pub data Screening {
  ranch: Ranch,
  recording: Recording,
  without_orders: Recording?,
  player: Player,
  speed: Speed,
}

pub fn screened(
  text: Str,
  settings: Settings,
  speed: Speed = 5,
  detail: Detail = :full,
  compare: Bool = false,
) -> Screening {
  Driven { drawing, ranch, recording } = driven(text, settings)
  without_orders = if compare {
    drive.run(Plan { ..drawing, orders: [] }, ranch, settings)
  } else {
    none
  }

  svg = if without_orders is some(other) {
    clip.draw_both(drawing, settings, ranch, recording, other, speed, detail)
  } else {
    clip.draw(drawing, settings, ranch, recording, speed, detail)
  }

  Screening { ranch, recording, without_orders, player: Player(svg), speed }
}

// From left to right.
pub fn Screening.drives(self) -> List<Recording> {
  if @without_orders is some(other) { [@recording, other] } else { [@recording] }
}

// The page where nothing animates.
pub fn Screening.still(self) -> Scene { Scene(@player.marks(none), @recording, 0, 0) }

// The page just after frame t.
pub fn Screening.at_frame(self, t: Int) -> Scene {
  Scene(@player.marks(@seconds_at(F64(t)) + 0.000001), @recording, t, t)
}

// The page halfway from frame t to the next.
pub fn Screening.after_frame(self, t: Int) -> Scene {
  Scene(@player.marks(@seconds_at(F64(t) + 0.5)), @recording, t, t + 1)
}

// Looks at the still picture, then halfway through each frame, then at the rest and the next loop.
pub fn Screening.watch(self, look: fn(Scene)) {
  last = @recording.frames.size - 1
  look(@still())
  for t in 0..=last { look(@after_frame(t)) }
  look(Scene(@player.marks(@seconds_at(F64(last)) + 3.99), @recording, last, last))
  look(Scene(@player.marks(@seconds_at(F64(last) + 0.5) + 4), @recording, 0, 1))
}

// In playing time.
pub fn Screening.seconds_at(self, frame: F64) -> F64 { frame / 4 / @speed }

// The path that the map's fences are drawn by.
pub fn Screening.rails(self) -> Text { @player.attribute(@still().map, "d") }

// What's on the page at one moment, and where everyone should be on it. `map` is the fences' mark.
pub data Scene { marks: List<Mark>, map: Mark, frame: Frame, cattle: List<Vec>, riders: List<Vec> }

// Everyone should be halfway between two frames. A drive that has ended holds its last one.
pub fn Scene.new(take marks: List<Mark>, recording: Recording, t: Int, next: Int) -> Scene {
  map = marks.first_where(mark => mark.class == "fences") else panic("there are no fences")
  last = recording.frames.size - 1
  (frame, after) = (recording.frames[min(t, last)], recording.frames[min(next, last)])
  Scene {
    cattle: halfway(map, frame.cattle, after.cattle),
    riders: halfway(map, frame.riders, after.riders),
    map,
    marks,
    frame,
  }
}

fn halfway(map: Mark, from: [Point], to: [Point]) -> List<Vec> {
  List.filled_by(from.size, i => (on_page(map, from[i]) + on_page(map, to[i])) / 2)
}

pub fn on_page(map: Mark, point: Point) -> Vec { map.at + map.axis.rotate(centimeters(point)) }

pub fn Scene.all(self, class: Str, name: Str) -> List<Mark> {
  @marks.filter(mark => mark.class == class and mark.name == name)
}

pub fn Scene.words(self, class: Str) -> List<Text> { @all(class, "text").map(mark => mark.text) }

// The color of the circle on each rider's horse.
pub fn Scene.colors(self, player: Player) -> List<Text> {
  circles = @all("rider", "circle")
  expect circles.size == @riders.size
  for rider, circle in circles { expect is_at(circle, @riders[rider]) }
  circles.map(circle => player.attribute(circle, "fill"))
}

pub fn is_at(mark: Mark, spot: Vec) -> Bool { (mark.at - spot).length() < 0.001 }

pub fn job_words(job: Job) -> Text {
  match job {
    :drive => "driving"
    :flank(side) => "{side.name} flank"
    :fetch(_) => "fetching stray"
    :wait => "waiting"
    :ordered(_) => "under orders"
  }
}

pub fn clock_of(marks: [Mark]) -> Text {
  [face] = marks.filter(mark => mark.class == "clock" and mark.name == "text")
    else panic("there's one clock")
  face.text
}

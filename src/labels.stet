// Labels each rider with their job or order. A label floats to wherever it hides the least, since
// riders work close to each other and to the cattle. All lengths here are in pixels.
import markup
import vectors { vec2 }
import ./figures
import ./geometry { Point, Rectangle }
import ./meters { Vec }
import ./orders { Order }
import ./recording { Recording }
import ./roster { Job }
import ./scenery { View }
import ./timeline { Timeline }

const half_job_size: Vec = vec2(58.0, 10.0)

// How far a label may stick out into the page's margin.
const overhang = 38.0

// Where a label may be from its rider, best first.
const perches: List<Vec> =
  [(0, -26), (0, 26), (-72, 0), (72, 0), (0, -48), (0, 48)].map(((x, y)) => vec2(F64(x), F64(y)))

// A label's middle, and half of its width and height.
data Area { center: Vec, half_size: Vec }

fn Area.overlaps(self, other: Area) -> Bool {
  is_within(other.center - @center, @half_size + other.half_size)
}

pub fn draw(
  drive: Recording,
  orders: [Order],
  field: Rectangle,
  view: View,
  timeline: Timeline,
) -> Html {
  var drawn = List<Html>()
  for rider, track in tracks(drive, orders, field, view) {
    jobs = drive.frames.map(frame => frame.roster.jobs[rider])
    pills = timeline.switching("job", jobs, job => {
      text = wording(rider, job, orders)
      if job is :ordered(_) { tag(rider, text) } else { pill(rider, text) }
    })

    drawn.push(timeline.moving("label", track, "<g transform='scale({view.px(1)})'>{pills}</g>"))
  }

  "{drawn}"
}

fn wording(rider: Int, job: Job, orders: [Order]) -> Text {
  words = if job is :ordered(order) { orders[order].words[..] } else { "" }
  "{rider + 1} {if words.is_empty() { job_name(job) } else { words }}"
}

table job_name(job: Job) -> Str {
  :drive         => "driving"
  :flank(:left)  => "left flank"
  :flank(:right) => "right flank"
  :fetch(_)      => "fetching stray"
  :wait          => "waiting"
  :ordered(_)    => "under orders"
}

fn pill(rider: Int, text: Str) -> Html {
  half_width = text.size * 3 + 9
  """
    <rect x='{-half_width}' y='-9' width='{half_width * 2}' height='18' rx='9'
    fill='{figures.color(rider)}'/>
    <text y='4' text-anchor='middle' font-size='12' font-weight='bold' fill='#fff'>{text}</text>
    """
}

// An order's label is white with square corners. Its letters could be of any width, so they're
// fitted to it.
fn tag(rider: Int, text: Str) -> Html {
  (half_width, color) = (half_tag_width(text), figures.color(rider))
  """
    <rect x='{-half_width}' y='-9' width='{half_width * 2}' height='18' fill='#fff' stroke='{color}' stroke-width='2'/>
    <text y='4' text-anchor='middle' font-size='12' font-weight='bold' fill='{color}'
    textLength='{half_width * 2 - 14}' lengthAdjust='spacingAndGlyphs'>{text}</text>
    """
}

fn half_tag_width(text: Str) -> Int { text.char_count() * 3 + 7 }

// With a little room around it. Every job counts as the widest, so a new one doesn't move a label.
fn half_size_of(rider: Int, job: Job, orders: [Order]) -> Vec {
  if job is not :ordered(_) { return half_job_size }
  vec2(F64(half_tag_width(wording(rider, job, orders)) + 2), half_job_size.y)
}

// Where each rider's label is in each frame, in the map's units.
fn tracks(drive: Recording, orders: [Order], field: Rectangle, view: View) -> List<List<Point>> {
  crew_size = drive.now().riders.size
  corner = on_page(Point { x: field.right, y: field.bottom }, view)
  var found = List.filled(crew_size, List<Point>())
  var chosen = List.filled(crew_size, perches[0]), offsets = List.filled(crew_size, perches[0])
  for t, frame in drive.frames {
    bodies = (frame.riders + frame.cattle).map(point => on_page(point, view))
    var placed = List<Area>()
    for rider, at in bodies[..crew_size] {
      half_size = half_size_of(rider, frame.roster.jobs[rider], orders)
      chosen[rider] = best_perch(at, half_size, chosen[rider], bodies, placed, corner)
      placed.push(Area { center: at + chosen[rider], half_size })
      offsets[rider] = if t == 0 { chosen[rider] } else { offsets[rider].mix(chosen[rider], 0.25) }
      found[rider].push(meters.nearest_point((at + offsets[rider]) / view.scale / 100))
    }
  }

  found
}

// Moving has a cost too, so that a label doesn't flit about.
fn best_perch(
  rider: Vec,
  half_size: Vec,
  current: Vec,
  bodies: [Vec],
  labels: [Area],
  corner: Vec,
) -> Vec {
  perches.min_by(perch => {
    at = rider + perch
    inset = half_size.x - overhang
    is_on_map = inset < at.x < corner.x - inset and 0 < at.y < corner.y
    20 * labels.count(label => label.overlaps(Area { center: at, half_size }))
      + 2 * bodies.count(body => is_within(body - at, half_size + 4))
      + (if is_on_map { 0 } else { 100 })
      + (if perch == current { 0 } else { 1 })
  }) else panic("there are perches")
}

fn is_within(offset: Vec, reach: Vec) -> Bool {
  offset.x.abs() < reach.x and offset.y.abs() < reach.y
}

fn on_page(point: Point, view: View) -> Vec { vec2(F64(point.x), F64(point.y)) * view.scale }

test "a label keeps its place, unless it would hide something or leave the map" {
  (above, below, corner) = (perches[0], perches[1], vec2(500.0, 500.0))
  (rider, size) = (vec2(200.0, 200.0), half_job_size)
  neighbor = Area { center: rider + above + vec2(90.0, 0.0), half_size: size }
  expect best_perch(rider, size, below, [rider], [], corner) == below
  expect best_perch(rider, size, above, [rider, rider + above], [], corner) == below
  expect best_perch(rider, size, above, [rider], [neighbor], corner) == below
  expect best_perch(vec2(200.0, 5.0), size, above, [], [], corner) == below
}

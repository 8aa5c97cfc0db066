// Labels each rider with their job. A label floats to wherever it hides the least, since riders
// work close to each other and to the cattle. All lengths here are in pixels.
import markup
import vectors { vec2 }
import ./figures
import ./geometry { Point, Rectangle }
import ./meters { Vec }
import ./recording { Recording }
import ./roster { Job }
import ./scenery { View }
import ./timeline { Timeline }

// Half of the widest label, with a little room around it.
const half_size: Vec = vec2(58.0, 10.0)

// Where a label may be from its rider, best first.
const perches: List<Vec> =
  [(0, -26), (0, 26), (-72, 0), (72, 0), (0, -48), (0, 48)].map(((x, y)) => vec2(F64(x), F64(y)))

pub fn draw(drive: Recording, field: Rectangle, view: View, timeline: Timeline) -> Html {
  var drawn = List<Html>()
  for rider, track in tracks(drive, field, view) {
    jobs = drive.frames.map(frame => frame.roster.jobs[rider])
    pills = timeline.switching("job", jobs, job => pill(rider, job))
    drawn.push(timeline.moving("label", track, "<g transform='scale({view.px(1)})'>{pills}</g>"))
  }

  "{drawn}"
}

table job_name(job: Job) -> Str {
  :drive         => "driving"
  :flank(:left)  => "left flank"
  :flank(:right) => "right flank"
  :fetch(_)      => "fetching stray"
  :wait          => "waiting"
  :ordered(_)    => "under orders"
}

fn pill(rider: Int, job: Job) -> Html {
  text = "{rider + 1} {job_name(job)}"
  half_width = text.size * 3 + 9
  """
    <rect x='{-half_width}' y='-9' width='{half_width * 2}' height='18' rx='9'
    fill='{figures.color(rider)}'/>
    <text y='4' text-anchor='middle' font-size='12' font-weight='bold' fill='#fff'>{text}</text>
    """
}

// Where each rider's label is in each frame, in the map's units.
fn tracks(drive: Recording, field: Rectangle, view: View) -> List<List<Point>> {
  crew_size = drive.now().riders.size
  corner = on_page(Point { x: field.right, y: field.bottom }, view)
  var found = List.filled(crew_size, List<Point>())
  var chosen = List.filled(crew_size, perches[0]), offsets = List.filled(crew_size, perches[0])
  for t, frame in drive.frames {
    bodies = (frame.riders + frame.cattle).map(point => on_page(point, view))
    var placed = List<Vec>()
    for rider, at in bodies[..crew_size] {
      chosen[rider] = best_perch(at, chosen[rider], bodies, placed, corner)
      placed.push(at + chosen[rider])
      offsets[rider] = if t == 0 { chosen[rider] } else { offsets[rider].mix(chosen[rider], 0.25) }
      found[rider].push(meters.nearest_point((at + offsets[rider]) / view.scale / 100))
    }
  }

  found
}

// Moving has a cost too, so that a label doesn't flit about.
fn best_perch(rider: Vec, current: Vec, bodies: [Vec], labels: [Vec], corner: Vec) -> Vec {
  perches.min_by(perch => {
    at = rider + perch
    is_on_map = 20 < at.x < corner.x - 20 and 0 < at.y < corner.y
    20 * labels.count(label => is_within(label - at, half_size * 2))
      + 2 * bodies.count(body => is_within(body - at, half_size + 4))
      + (if is_on_map { 0 } else { 100 })
      + (if perch == current { 0 } else { 1 })
  }) else panic("there are perches")
}

fn is_within(offset: Vec, reach: Vec) -> Bool {
  offset.x.abs() < reach.x and offset.y.abs() < reach.y
}

fn on_page(point: Point, view: View) -> Vec { vec2(F64(point.x), F64(point.y)) * view.scale }

test "a label keeps its place, unless it would hide something or leave the map" {
  (above, below, corner) = (perches[0], perches[1], vec2(500.0, 500.0))
  rider = vec2(200.0, 200.0)
  expect best_perch(rider, below, [rider], [], corner) == below
  expect best_perch(rider, above, [rider, rider + above], [], corner) == below
  expect best_perch(rider, above, [rider], [rider + above + vec2(90.0, 0.0)], corner) == below
  expect best_perch(vec2(200.0, 5.0), above, [], [], corner) == below
}

// Labels each rider with their job or order. A label floats to wherever it can be read and hides
// the least, since riders work close to each other and to the cattle. All lengths here are in
// pixels.
import markup
import vectors { vec2 }
import ./areas { Area }
import ./figures
import ./geometry { Point }
import ./lettering
import ./meters { Vec }
import ./orders { Order }
import ./ranch { Ranch }
import ./recording { Recording, frames_per_second }
import ./roster { Job }
import ./timeline { Timeline }
import ./view { View }

const half_job_size: Vec = vec2(58.0, 10.0)

// How far a label may stick out into the page's margin.
const overhang = 38.0

// Where a label may be from its rider, best first.
const perches: List<Vec> = [
  (0, -26),
  (0, 26),
  (-72, 0),
  (72, 0),
  (0, -48),
  (0, 48),
  (-52, -26),
  (52, -26),
  (-52, 26),
  (52, 26),
  (0, -70),
  (0, 70),
].map(((x, y)) => vec2(F64(x), F64(y)))

// One drive's labels, with their places chosen.
pub type Labels {
  drive: read Recording,
  orders: [Order],
  view: View,
  signs: List<Area>,
  tracks: List<List<Point>>,
}

pub fn Labels.new(
  drive: Recording,
  orders: [Order],
  ranch: Ranch,
  signs: [Area],
  view: View,
) -> Labels {
  Labels {
    drive,
    orders,
    view,
    signs: signs.list(),
    tracks: tracks(drive, orders, ranch, signs, view),
  }
}

pub fn Labels.draw(self, timeline: Timeline, may_glide: fn(Size, Size) -> Bool) -> Html {
  var drawn = List<Html>()
  for rider, track in @tracks {
    jobs = @drive.frames.map(frame => frame.roster.jobs[rider])
    pills = timeline.switching("job", jobs, job => {
      text = wording(rider, job, @orders)
      if job is :ordered(_) { tag(rider, text) } else { pill(rider, text) }
    })

    label: Html = "<g transform='scale({@view.px(1)})'>{pills}</g>"
    drawn.push(timeline.moving("label", track, label, second => may_glide(rider, second)))
  }

  "{drawn}"
}

// Whether a glide through that second could take the label behind a sign, unless it's behind that
// sign at both ends anyway.
pub fn Labels.would_glide_behind_a_sign(self, rider: Size, second: Size) -> Bool {
  areas = List.filled_by(frames_per_second + 1, step => {
    t = second * frames_per_second + step
    half_size = half_size_of(rider, @drive.frames[t].roster.jobs[rider], @orders)
    Area { center: @view.point_on_page(@tracks[rider][t]), half_size }
  })

  (from, to) = (areas[0], areas[frames_per_second])
  widest = areas.max_by(area => area.half_size.x) else panic("a second has frames")
  swept = Area {
    center: (from.center + to.center) / 2,
    half_size: widest.half_size + (to.center - from.center).abs() / 2,
  }

  @signs.any(sign => swept.overlaps(sign) and not (from.overlaps(sign) and to.overlaps(sign)))
}

fn wording(rider: Int, job: Job, orders: [Order]) -> Text {
  words = if job is :ordered(order) { orders[order].words[..] } else { "" }
  "{rider + 1} {if words.is_empty() { job_name(job) } else { words }}"
}

table job_name(job: Job) -> Str {
  :drive         => "driving"
  :flank(:left)  => "left flank"
  :flank(:right) => "right flank"
  :fetch(_)      => "fetching stray"
  :wait          => "waiting"
  :ordered(_)    => "under orders"
}

fn pill(rider: Int, text: Str) -> Html {
  half_width = lettering.label_width(text) / 2 + 9
  """
    <rect x='{-half_width}' y='-9' width='{half_width * 2}' height='18' rx='9'
    fill='{figures.color(rider)}'/>
    <text y='4' text-anchor='middle' font-size='12' font-weight='bold' fill='#fff'>{text}</text>
    """
}

// An order's label is white with square corners. Its letters could be of any width, so they're
// fitted to it.
fn tag(rider: Int, text: Str) -> Html {
  (half_width, color) = (half_tag_width(text), figures.color(rider))
  """
    <rect x='{-half_width}' y='-9' width='{half_width * 2}' height='18' fill='#fff' stroke='{color}' stroke-width='2'/>
    <text y='4' text-anchor='middle' font-size='12' font-weight='bold' fill='{color}'
    textLength='{lettering.label_width(text)}' lengthAdjust='spacingAndGlyphs'>{text}</text>
    """
}

fn half_tag_width(text: Str) -> Int { lettering.label_width(text) / 2 + 7 }

// With a little room around it. Every job counts as the widest, so a new one doesn't move a label.
fn half_size_of(rider: Int, job: Job, orders: [Order]) -> Vec {
  if job is not :ordered(_) { return half_job_size }
  vec2(F64(half_tag_width(wording(rider, job, orders)) + 2), half_job_size.y)
}

// Where each rider's label is in each frame, in the map's units.
fn tracks(
  drive: Recording,
  orders: [Order],
  ranch: Ranch,
  signs: [Area],
  view: View,
) -> List<List<Point>> {
  crew_size = drive.now().riders.size
  corner = view.point_on_page(Point { x: ranch.field.right, y: ranch.field.bottom })
  var around = Surroundings { corner, signs: signs.list() }
  var found = List.filled(crew_size, List<Point>())
  var chosen = List.filled(crew_size, perches[0]), offsets = List.filled(crew_size, perches[0])
  for t, frame in drive.frames {
    around.bodies = (frame.riders + frame.cattle).map(point => view.point_on_page(point))
    around.labels.clear()
    for rider, at in frame.riders.map(point => view.point_on_page(point)) {
      half_size = half_size_of(rider, frame.roster.jobs[rider], orders)
      chosen[rider] = around.best_perch(at, half_size, chosen[rider])
      around.labels.push(Area { center: at + chosen[rider], half_size })

      // A label glides to its perch, but hops past a sign, which would hide it.
      gliding = offsets[rider].mix(chosen[rider], 0.25)
      must_hop = t == 0 or around.is_behind_a_sign(Area { center: at + gliding, half_size })
      offsets[rider] = if must_hop { chosen[rider] } else { gliding }
      found[rider].push(meters.nearest_point(view.spot_at(at + offsets[rider])))
    }
  }

  found
}

// What's on the map in one frame, with the labels that have been placed so far.
data Surroundings {
  corner: Vec,
  signs: List<Area> = [],
  bodies: List<Vec> = [],
  labels: List<Area> = [],
}

fn Surroundings.is_behind_a_sign(self, label: Area) -> Bool {
  @signs.any(sign => label.overlaps(sign))
}

// Staying on the map comes first, and then keeping out from behind the signs, which are drawn over
// labels. Moving has a cost too, so that a label doesn't flit about.
fn Surroundings.best_perch(self, rider: Vec, half_size: Vec, current: Vec) -> Vec {
  perches.min_by(perch => {
    label = Area { center: rider + perch, half_size }
    inset = half_size.x - overhang
    is_on_map = inset < label.center.x < @corner.x - inset and 0 < label.center.y < @corner.y
    cost = 20 * @labels.count(other => label.overlaps(other))
      + 2 * @bodies.count(body => label.overlaps(Area { center: body, half_size: vec2(4.0, 4.0) }))
      + (if label.overlaps(Area { center: rider, half_size: vec2(14.0, 14.0) }) { 10 } else { 0 })
      + (if perch == current { 0 } else { 1 })
    (not is_on_map, @is_behind_a_sign(label), cost)
  }) else panic("there are perches")
}

// Lays out the whole SVG.
import markup
import ./drive { Settings }
import ./figures
import ./glides
import ./labels { Labels }
import ./lettering
import ./plan { Plan }
import ./ranch { Ranch }
import ./recording { Recording }
import ./scoreboard
import ./scenery
import ./signs { Sign }
import ./timeline { Detail, Speed, Timeline }
import ./view { View, margin }

const page_width = 1200

// Each side of a comparison is narrower than a page, so that its words stay large enough to read.
const side_width = 800
const side_top = 60

const legend = "Cattle inside a rider's dashed circle walk away. A ringed animal is a stray, and the rider of that color is fetching it."
const orders_legend = "A white label is an order, and diamonds mark its points."

pub fn draw(
  drawing: Plan,
  settings: Settings,
  ranch: Ranch,
  recording: Recording,
  speed: Speed,
  detail: Detail = :full,
) -> Text {
  timeline = Timeline(recording.frames.size, speed, detail)
  clip = Clip(drawing, settings, ranch, page_width, timeline)

  // The title and the clock share the top of the panel with its status.
  clip.page(page_width, clip.panel_height(), clock_right: 760, panels: clip.panel(recording))
}

// Two drives side by side, on one clock.
pub fn draw_both(
  drawing: Plan,
  settings: Settings,
  ranch: Ranch,
  with_orders: Recording,
  without_orders: Recording,
  speed: Speed,
  detail: Detail = :full,
) -> Text {
  timeline = Timeline(max(with_orders.frames.size, without_orders.frames.size), speed, detail)
  clip = Clip(drawing, settings, ranch, side_width, timeline)
  left = clip.side(0, "With orders", with_orders)
  right = clip.side(side_width, "Without orders", without_orders)
  width = 2 * side_width
  clip.page(
    width,
    side_top + clip.panel_height(),
    clock_right: width - margin,
    panels: "{left}{right}",
  )
}

type Clip {
  drawing: read Plan,
  settings: Settings,
  ranch: read Ranch,
  view: View,
  signs: List<Sign>,
  timeline: Timeline,
}

fn Clip.new(
  drawing: Plan,
  settings: Settings,
  ranch: Ranch,
  panel_width: Int,
  timeline: Timeline,
) -> Clip {
  view = View(ranch.field, panel_width)
  Clip { drawing, settings, ranch, view, signs: signs.place(ranch, view), timeline }
}

// One drive: its status, its map and its tallies.
fn Clip.panel(self, recording: Recording) -> Html {
  var layers: List<Html> = [
    scenery.ground(@ranch, @view),
    scenery.fences(@ranch, @view),
    signs.pointers(@signs, @view),
  ]
  placed = Labels(recording, @drawing.orders, @ranch, @signs.map(sign => sign.room()), @view)
  layers += figures.layers(
    recording,
    @drawing.orders,
    @settings.flight_zone,
    @view,
    @timeline,
    (rider, second) => may_glide(recording, placed, rider, second),
  )
  layers.push(
    placed.draw(@timeline, (rider, second) => may_glide(recording, placed, rider, second))
  )
  """
    {@view.map(layers)}
    {signs.draw(@signs, @ranch.gates, recording, @view, @timeline)}
    {scoreboard.banner(recording, @view, @timeline)}
    {scoreboard.cards(@ranch, recording, @map_bottom(), @view, @timeline)}
    """
}

// A rider, their zone and their label glide together, or not at all.
fn may_glide(recording: Recording, placed: Labels, rider: Size, second: Size) -> Bool {
  glides.suits_rider(recording, rider, second)
    and not placed.would_glide_behind_a_sign(rider, second)
}

fn Clip.side(self, left: Int, heading: Str, recording: Recording) -> Html {
  """
    <g transform='translate({left} {side_top})'>
    <text x='{margin}' y='49' font-size='21' font-weight='bold'>{heading}</text>
    {@panel(recording)}</g>

    """
}

// The cards make way for any signs that are below the map.
fn Clip.map_bottom(self) -> Int {
  (@view.top + signs.bottom(@signs, @view)).ceil().to_int() else panic("a page's height is finite")
}

fn Clip.panel_height(self) -> Int { @map_bottom() + scoreboard.cards_height(@ranch, @view) }

// The panels end at `bottom`. Lengths are in pixels.
fn Clip.page(self, width: Int, bottom: Int, clock_right: Int, panels: Html) -> Text {
  (title, height) = (@drawing.title, bottom + margin)
  title_size = lettering.font_size(title, clock_right - 130, 24)
  key = if @drawing.orders.is_empty() { "{legend}" } else { "{legend} {orders_legend}" }
  page: Html = """
    <svg xmlns='http://www.w3.org/2000/svg' viewBox='0 0 {width} {height}'
    font-family='Helvetica, Arial, sans-serif' fill='#33291f'>
    <title>{title}</title>
    {scenery.field_outline(@ranch.field)}
    <rect width='{width}' height='{height}' fill='#f8f3e7'/>
    <text x='{margin}' y='40' font-size='{title_size}' font-weight='bold'>{title}</text>
    <text x='{margin}' y='64' font-size='15' fill='#6d6253'>{summary(@settings, @timeline.speed)}</text>
    {@timeline.loop_timer()}{scoreboard.clock(clock_right, @timeline)}
    {panels}
    <text x='{margin}' y='{height - 15}' font-size='13' fill='#6d6253'>{key}</text>
    </svg>

    """
  page.xml()
}

fn summary(settings: Settings, speed: Speed) -> Text {
  riders = settings.rider_count.with_noun("rider", "riders")
  "{settings.herd_size} head · {riders} · flight zone {settings.flight_zone} m · shown at {speed}× speed"
}

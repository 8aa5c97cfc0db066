// Lays out the whole SVG.
import markup
import ./drive { Settings }
import ./figures
import ./labels
import ./plan { Plan }
import ./ranch { Ranch }
import ./recording { Recording }
import ./scoreboard
import ./scenery { View, margin, page_width }
import ./timeline { Speed, Timeline }

const legend = "Cattle inside a rider's dashed circle walk away. A ringed animal is a stray, and the rider of that color is fetching it."
const orders_legend = "A white label is an order, and diamonds mark its points."

pub fn draw(
  drawing: Plan,
  settings: Settings,
  ranch: Ranch,
  recording: Recording,
  speed: Speed,
) -> Text {
  (title, orders) = (drawing.title, drawing.orders)
  view = View(ranch.field)
  timeline = Timeline(recording.frames.size, speed)
  height = view.bottom + scoreboard.cards_height(ranch) + margin
  var layers: List<Html> = [
    scenery.ground(ranch, view),
    scenery.fences(ranch, view),
    scoreboard.signs(ranch, recording, view, timeline),
  ]
  layers += figures.layers(recording, orders, settings.flight_zone, view, timeline)
  layers.push(labels.draw(recording, orders, ranch.field, view, timeline))
  key = if orders.is_empty() { "{legend}" } else { "{legend} {orders_legend}" }
  page: Html = """
    <svg xmlns='http://www.w3.org/2000/svg' viewBox='0 0 {page_width} {height}'
    font-family='Helvetica, Arial, sans-serif' fill='#33291f'>
    <title>{title}</title>
    <rect width='{page_width}' height='{height}' fill='#f8f3e7'/>
    <text x='{margin}' y='40' font-size='{scenery.font_size(title, 630, 24)}' font-weight='bold'>{title}</text>
    <text x='{margin}' y='64' font-size='15' fill='#6d6253'>{summary(settings, speed)}</text>
    {view.map(layers)}
    {scoreboard.clock(760, timeline)}
    {scoreboard.banner(recording, timeline)}
    {scoreboard.cards(ranch, recording, view, timeline)}
    <text x='{margin}' y='{height - 15}' font-size='13' fill='#6d6253'>{key}</text>
    </svg>

    """
  page.xml()
}

fn summary(settings: Settings, speed: Speed) -> Text {
  riders = settings.rider_count.with_noun("rider", "riders")
  "{settings.herd_size} head · {riders} · flight zone {settings.flight_zone} m · shown at {speed}× speed"
}

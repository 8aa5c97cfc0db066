// Draws what moves: the cattle, and the riders with their flight zones and their orders' points.
import colors
import markup
import ./geometry { Point }
import ./glides
import ./meters { Vec }
import ./orders { Order }
import ./recording { Recording }
import ./timeline { Timeline }
import ./view { View }

const rider_colors: List<Text> = ["#1f62b4", "#c2362b", "#7a3fa8", "#0c7a70", "#b35c00", "#b02a78"]

// The colors of a body and its face.
const coats: List<(Text, Text)> = [
  ("#8a4524", "#f7f0e2"),
  ("#2f2a28", "#2f2a28"),
  ("#a5602f", "#a5602f"),
  ("#3a302b", "#f7f0e2"),
  ("#7a3a20", "#f7f0e2"),
]

// The bottom layer comes first.
pub fn layers(
  drive: Recording,
  orders: [Order],
  flight_zone: F64,
  view: View,
  timeline: Timeline,
  rider_may_glide: fn(Size, Size) -> Bool,
) -> List<Html> {
  // Figures are life-size, unless that would be too small to make out.
  size = max(1.0, 0.068 / view.scale).to_fixed(2)
  var zones = List<Html>(), marks = List<Html>(), bodies = List<Html>()
  for animal in 0..drive.now().cattle.size {
    track = drive.frames.map(frame => frame.cattle[animal])
    body = timeline.turning(facings(track, F64(animal * 137 % 360)), cow(animal, size))
    bodies.push(
      timeline.moving(
        "animal",
        track,
        "{stray_ring(drive, animal, view, timeline)}{body}",
        second => glides.suits_animal(drive, animal, second),
      )
    )
  }

  for rider in 0..drive.now().riders.size {
    track = drive.frames.map(frame => frame.riders[rider])
    to_herd = meters.angle(meters.of(drive.frames[0].cattle[0]) - meters.of(track[0]))
    zones.push(
      timeline.moving(
        "zone",
        track,
        zone(rider, flight_zone, view),
        second => rider_may_glide(rider, second),
      )
    )
    marks.push(order_marks(drive, orders, rider, view, timeline))
    bodies.push(
      timeline.moving(
        "rider",
        track,
        timeline.turning(facings(track, to_herd), horse(rider, size)),
        second => rider_may_glide(rider, second),
      )
    )
  }

  ["<g clip-path='url(#field)'>{zones}</g>", "{marks}", "{bodies}"]
}

// A body swings toward the way that it walks, and hardly at all when it shuffles. The angles run on
// past 360, so that the animation never spins the long way around.
fn facings(track: [Point], first: F64) -> List<F64> {
  var angles: List<F64> = [first]
  for t in 1..track.size {
    step = meters.of(track[t]) - meters.of(track[t - 1])
    turn = (meters.angle(step) - angles[t - 1] + 180).floor_mod(360) - 180
    angles.push(angles[t - 1] + turn * min(step.length(), 0.45))
  }

  angles
}

// Only its color says whose a stray's ring is, so a large crew gets more: darker and lighter by
// turns, with hues that are a golden angle apart.
pub fn color(rider: Int) -> Text {
  if rider_colors.get(rider) is some(chosen) { return chosen }
  hue = (F64(rider) * 137.508).to_radians()
  lightness = if rider % 2 == 0 { 0.36 } else { 0.63 }
  "{colors.oklab(lightness, 0.11 * hue.cos(), 0.11 * hue.sin())}"
}

// Cattle inside this circle are walking away from the rider.
fn zone(rider: Int, flight_zone: F64, view: View) -> Html {
  """
    <circle r='{(flight_zone * 100).to_fixed(0)}' fill='{color(rider)}' fill-opacity='.09' stroke='{color(rider)}'
    stroke-opacity='.5' stroke-width='{view.px(1)}' stroke-dasharray='{view.px(4)}'/>
    """
}

// While a rider is after an animal, it has a ring of their color.
fn stray_ring(drive: Recording, animal: Size, view: View, timeline: Timeline) -> Html {
  fetchers = drive.frames.map(frame => frame.roster.jobs.find(:fetch(animal)))
  if fetchers.all(fetcher => fetcher is none) { return "" }
  timeline.switching("stray", fetchers, fetcher => {
    rider = fetcher else return ""
    "<circle r='{view.px(max(12.0, 190 * view.scale))}' fill='#fff8' stroke='{color(rider)}' stroke-width='{view.px(2)}'/>"
  })
}

// While a rider is under an order, each of its points has a diamond of their color. It's large
// enough to show around a rider who stands on it.
fn order_marks(
  drive: Recording,
  orders: [Order],
  rider: Size,
  view: View,
  timeline: Timeline,
) -> Html {
  given = drive.frames.map(frame => frame.roster.jobs[rider].order())
  if given.all(order => order is none) { return "" }
  reach = view.px(max(14.0, 190 * view.scale))
  timeline.switching("order-points", given, order => {
    var diamonds = List<Html>()
    for point in orders[order else return ""].points {
      diamonds.push("""
        <path transform='translate({point.x},{point.y})' d='M-{reach},0L0,-{reach} {reach},0 0,{reach}z'
        fill='#fff8' stroke='{color(rider)}' stroke-width='{view.px(2)}'/>
        """)
    }

    "{diamonds}"
  })
}

// Figures are seen from above, face east, and are measured in centimeters.
fn cow(animal: Int, size: Str) -> Html {
  (body, face) = coats[animal % coats.size]
  """
    <g transform='scale({size})'><path d='M78-40V40M-95 0q-25 4-38 20' fill='none' stroke='{body}'
    stroke-width='14' stroke-linecap='round'/><rect x='-105' y='-46' width='175' height='92' rx='44' fill='{body}'/>
    <ellipse cx='92' rx='36' ry='25' fill='{face}' stroke='{body}' stroke-width='7'/></g>
    """
}

fn horse(rider: Int, size: Str) -> Html {
  """
    <g transform='scale({size})' stroke-linecap='round'><path d='M-120 0h-55' stroke='#2b2018' stroke-width='24'/>
    <path d='M60 0H175' stroke='#6b4a2c' stroke-width='44'/><ellipse rx='130' ry='52' fill='#6b4a2c'/>
    <circle r='85' fill='{color(rider)}' stroke='#fff' stroke-width='14'/><ellipse rx='42' ry='33' fill='#fff9'/></g>
    """
}

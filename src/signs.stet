// Shows each gate's name and tally on a sign by that gate. All lengths here are in pixels, from the
// map's corner.
import markup
import vectors { vec2 }
import ./areas { Area }
import ./lettering
import ./meters { Vec }
import ./plan { Gate }
import ./ranch { Ranch }
import ./recording { Recording }
import ./timeline { Timeline }
import ./view { View, in_map_units, margin }

// A sign has a plate for its name above one for its tally. Their tops are from the sign's center.
const half_height = 22.0
const name_top = 1 - half_height
const name_height = 17.0
const name_padding = 4.0
const name_font_size = 12.0
const tally_top = name_top + name_height + 1
const tally_height = 22.0
const half_tally_width = 20.0
const tally_font_size = 15

// This many characters of a tally fit its plate at their full size.
const tally_characters = 4

// Between a sign and its post, where nothing is in the way.
const usual_gap = 20.0

// Between a sign and anything else.
const elbow_room = 3.0

// `spot` is the part of its gate that it's nearest, and that its pointer touches.
pub data Sign { area: Area, spot: Vec, has_pointer: Bool = false }

// What has to be clear of anything else.
pub fn Sign.room(self) -> Area { @area.grown(elbow_room) }

// One for each gate. A sign that's close to a knot of gates can shut the others in, so then they
// all stand back, if that keeps their pointers clear.
pub fn place(ranch: Ranch, view: View) -> List<Sign> {
  for least_gaps in [1, 3, 6, 10] {
    signs = arrange(ranch, view, least_gaps)
    if are_untangled(signs) { return signs }
  }

  arrange(ranch, view, least_gaps: 1)
}

fn are_untangled(signs: [Sign]) -> Bool {
  for i, sign in signs {
    if signs[..i].any(other => sign.is_tangled_with(other)) { return false }
  }

  true
}

// Each in turn takes the best place that's left. There's always one below the map.
fn arrange(ranch: Ranch, view: View, least_gaps: Int) -> List<Sign> {
  gateways = ranch.gates.map(gate => {
    (view.spot_on_page(meters.of(gate.gateway.from)), view.spot_on_page(meters.of(gate.gateway.to)))
  })

  map_center = view.spot_on_page(meters.center(ranch.field))
  hay = Area { center: view.spot_on_page(ranch.feed()), half_size: vec2(9.0, 9.0) }
  var signs = List<Sign>()
  for i, gate in ranch.gates {
    half_size =
      vec2(max(fitted_width(gate.name, view) / 2 + name_padding, half_tally_width), half_height)
    offers = choices(gateways[i], half_size, least_gaps, map_center, view)
    free = offers.filter(offer => {
      room = offer.room()
      room.center.y > room.half_size.y
        and not room.overlaps(hay)
        and not gateways.any(((from, to)) => room.is_crossed(from, to))
        and not signs.any(other => room.overlaps(other.area))
    })

    var sign = free.first_where(offer => not signs.any(other => offer.is_tangled_with(other)))
      else free.first()
      else offers[0].moved_below(bottom(signs, view))
    sign.has_pointer = not sign.is_plainly_by(gateways[i], gateways)
    signs.push(sign)
  }

  signs
}

// Where the map and its signs end, down the page.
pub fn bottom(signs: [Sign], view: View) -> F64 {
  lowest = signs.map(sign => sign.area.center.y + half_height).max() else 0
  max(lowest, F64(view.bottom) - view.top)
}

// Places around each post, best first. The best is straight beyond one, clear of the cattle's way.
fn choices(
  gateway: (Vec, Vec),
  half_size: Vec,
  least_gaps: Int,
  map_center: Vec,
  view: View,
) -> List<Sign> {
  inset = half_size.x + elbow_room
  var found = List<(F64, Sign)>()
  for (post, other) in [gateway, (gateway.1, gateway.0)] {
    outward = meters.direction(other, post)
    spot = post + meters.capped((other - post) / 2, 6)
    for degrees in -165..=180 by 15 {
      heading = meters.turned(outward, F64(degrees))
      to_the_edge = min(half_size.x / heading.x.abs(), half_size.y / heading.y.abs())
      for gaps in least_gaps..least_gaps + 10 {
        wanted = post + heading * (to_the_edge + usual_gap * F64(gaps))
        center =
          vec2(wanted.x.clamp(inset - view.left, F64(view.width) - view.left - inset), wanted.y)
        cost = F64(gaps * 30 + degrees.abs()) + 3 * meters.distance(wanted, center)
        found.push((cost, Sign { area: Area { center, half_size }, spot }))
      }
    }
  }

  found
    .sorted_by(((cost, sign)) => (cost, meters.distance(sign.area.center, map_center)))
    .map(each => each.1)
}

// Whether it's at its usual distance from its own gateway, and well away from the others.
fn Sign.is_plainly_by(self, own: (Vec, Vec), gateways: [(Vec, Vec)]) -> Bool {
  @area.grown(usual_gap + 5).is_crossed(own.0, own.1)
    and gateways.count(((from, to)) => @area.grown(2.5 * usual_gap).is_crossed(from, to)) == 1
}

// Whether either one's pointer would pass behind the other.
fn Sign.is_tangled_with(self, other: Sign) -> Bool {
  @room().is_crossed(other.spot, other.area.center) or other.room().is_crossed(@spot, @area.center)
}

fn Sign.moved_below(self, y: F64) -> Sign {
  Sign {
    ..self,
    area: Area { ..@area, center: vec2(@area.center.x, y + elbow_room + half_height) },
  }
}

// A font's letters could be of any width, so they're fitted to this, and it fits the page.
fn fitted_width(name: Str, view: View) -> F64 {
  min(lettering.name_width(name), F64(view.width - 2 * margin))
}

// These go under the figures.
pub fn pointers(signs: [Sign], view: View) -> Html {
  drawn: List<Html> = signs.filter(sign => sign.has_pointer).map(sign => {
    shaft = sign.area.center - sign.spot
    aside = shaft.normalize_or_zero().perpendicular() * 5
    "<path transform='translate({in_map_units(view.spot_at(sign.spot))}) scale({view.px(1)})' d='M0,0L{pixels(shaft + aside)}L{pixels(shaft - aside)}z'/>"
  })

  "<g class='pointer' fill='#f8f3e7' stroke='#5d4430'>{drawn}</g>\n"
}

// These go over everything else on the map, so that nothing hides a part of a tally.
pub fn draw(
  signs: [Sign],
  gates: [Gate],
  drive: Recording,
  view: View,
  timeline: Timeline,
) -> Html {
  var drawn = List<Html>()
  for i, sign in signs {
    tallies = drive.frames.map(frame => frame.tallies[i].net())
    drawn.push("""
      <g transform='translate({pixels(vec2(view.left, view.top) + sign.area.center)})' text-anchor='middle' font-weight='bold'>
      {name_plate(gates[i].name, sign.area.half_size.x, view)}
      {tally_plate()}{timeline.switching("sign", tallies, tally_text)}</g>

      """)
  }

  "{drawn}"
}

fn name_plate(name: Str, half_width: F64, view: View) -> Html {
  width = fitted_width(name, view)
  size = name_font_size * width / lettering.name_width(name)
  """
    <rect x='{(-half_width).to_fixed(1)}' y='{name_top}' width='{(2 * half_width).to_fixed(1)}' height='{name_height}' rx='5' fill='#f8f3e7'/>
    <text y='{name_top + name_font_size}' font-size='{size.to_fixed(1)}' textLength='{width.to_fixed(1)}' lengthAdjust='spacingAndGlyphs'>{name}</text>
    """
}

fn tally_plate() -> Html {
  "<rect x='{-half_tally_width}' y='{tally_top}' width='{2 * half_tally_width}' height='{tally_height}' rx='5' fill='#5d4430'/>"
}

// Digits are all of one width, so a tally is just counted, and needs no guess.
fn tally_text(net: Int) -> Html {
  size = min(tally_font_size, tally_font_size * tally_characters / "{net}".size)
  "<text y='{tally_top + F64(tally_font_size) + 1}' font-size='{size}' fill='#fff'>{net}</text>"
}

fn pixels(spot: Vec) -> Text { "{spot.x.to_fixed(1)},{spot.y.to_fixed(1)}" }

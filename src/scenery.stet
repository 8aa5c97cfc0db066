// Draws what stands still.
import markup
import random
import ./geometry { Rectangle, Segment }
import ./meters
import ./openings
import ./ranch { Ranch }
import ./view { View, in_map_units }

// A page has this once, however many maps use it.
pub fn field_outline(field: Rectangle) -> Html {
  "<clipPath id='field'>{area(field, "#000")}</clipPath>"
}

pub fn ground(ranch: Ranch, view: View) -> Html {
  """
    {area(ranch.field, "#cfdda4")}
    <path d='{tufts(ranch.field, view)}' fill='none' stroke='#b1c482' stroke-width='{view.px(1.2)}'/>
    {area(ranch.pen, "#e3cda1")}
    <g transform='translate({in_map_units(ranch.feed())}) scale({view.px(1)})' fill='#eed674' stroke='#b8963c'>
    <circle r='9'/><circle r='5.5'/><circle r='2'/></g>
    {rulers(ranch.field, view)}
    {List.filled_by(ranch.gates.size, i => gateway(ranch.gates[i].gateway, view))}

    """
}

pub fn fences(ranch: Ranch, view: View) -> Html {
  rails = ranch.fences.map(line).join("")
  gate_posts = ranch.gates.flat_map(gate => [gate.gateway.from, gate.gateway.to])
  """
    <g fill='none' stroke='#5d4430' stroke-linecap='round'>
    <path class='fences' d='{rails}' stroke-width='{view.px(2)}'/>
    <path d='{rails}' stroke-width='{view.px(5)}' stroke-dasharray='0 {view.px(24)}'/>
    <path d='{gate_posts.map(post => "M{post.x},{post.y}h0").join("")}' stroke-width='{view.px(9)}'/>
    </g>

    """
}

fn line(between: Segment) -> Text {
  "M{between.from.x},{between.from.y}L{between.to.x},{between.to.y}"
}

fn area(shape: Rectangle, color: Str) -> Html {
  "<path d='M{shape.left},{shape.top}H{shape.right}V{shape.bottom}H{shape.left}z' fill='{color}'/>"
}

// The line where cattle are counted, and an arrow that points forward through it.
fn gateway(between: Segment, view: View) -> Html {
  degrees = meters.angle(openings.forward(between)).to_fixed(0)
  """
    <g fill='none' stroke='#fff' stroke-linecap='round' stroke-linejoin='round'>
    <path class='gateway' d='{line(between)}' stroke-width='{view.px(2)}' stroke-dasharray='{view.px(4)}'/>
    <path transform='translate({in_map_units(meters.middle(between))}) rotate({degrees}) scale({view.px(1)})'
    d='M7-7l7 7-7 7M16-7l7 7-7 7' stroke-width='3'/></g>
    """
}

fn tufts(field: Rectangle, view: View) -> Text {
  var rng = random.new(0), path = ""
  pixels = F64(field.right) * F64(field.bottom) * view.scale * view.scale
  blades = "m-{view.px(3)},-{view.px(4)}l{view.px(3)},{view.px(4)} {view.px(2)},-{view.px(5)}"
  for _ in 0..(pixels / 3000).to_int_clamped() {
    x = F64(field.right) * (0.02 + 0.96 * rng.float())
    y = F64(field.bottom) * (0.02 + 0.96 * rng.float())
    path.add("M{x.to_fixed(0)},{y.to_fixed(0)}{blades}")
  }

  path
}

// Meters along the top and the left, to help with drawing the next plan.
fn rulers(field: Rectangle, view: View) -> Html {
  var decade = 100
  while F64(decade * 5) * view.scale < 70 { decade *= 10 }
  step = [decade, decade * 2].first_where(each => F64(each) * view.scale >= 70) else decade * 5

  var labels = List<Html>()
  for x in 0..=field.right by step {
    labels.push(
      "<text x='{(F64(x) * view.scale).to_fixed(0)}' y='-8' text-anchor='middle'>{x / 100} m</text>"
    )
  }

  for y in step..=field.bottom by step {
    labels.push(
      "<text x='-8' y='{(F64(y) * view.scale + 4).to_fixed(0)}' text-anchor='end'>{y / 100}</text>"
    )
  }

  "<g transform='scale({view.px(1)})' font-size='11' fill='#85796a'>{labels}</g>"
}

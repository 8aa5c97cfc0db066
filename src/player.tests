// Plays a clip as a browser would, so that tests can ask what's on the page and where. It knows
// only the parts of SVG that clips use.
import vectors { vec2 }
import ./meters { Vec }

// A light clip has a timer, which cues its animations and starts again after `loop_seconds`.
pub type Player { elements: List<Element>, loop_seconds: F64? }

type Element {
  name: Text,
  parent: Int?,
  attributes: Map<Text, Text>,
  text: Text,
  placement: Placement,
  animations: List<Animation> = [],
}

// One with a `cue` starts that long after the timer does, and any other repeats by itself. One
// that `holds` keeps its last value once it has ended.
type Animation { seconds: F64, change: Change, cue: F64?, holds: Bool = false }
type Change = translate(List<Vec>) | rotate(List<F64>) | display(List<(F64, Bool)>)

// Where an element's origin is, and where its x axis points, with its scale as the length.
data Placement { at: Vec = meters.zero, axis: Vec = vec2(1.0, 0.0) }

fn Placement.then(self, inner: Placement) -> Placement {
  Placement { at: @at + @axis.rotate(inner.at), axis: @axis.rotate(inner.axis) }
}

// An element that's showing. `class` is its own, or that of the nearest group around it with one.
pub data Mark { index: Int, name: Text, class: Text, text: Text, at: Vec, axis: Vec }

pub fn Player.new(svg: Str) -> Player {
  var elements = List<Element>(), open = List<Int>()
  var loop_seconds: F64? = none
  for piece in svg.split('<').list()[1..] {
    (tag, some(text)) = piece.cut('>') else panic("a tag isn't closed")
    if tag.strip_prefix("/") is some(name) {
      expect elements[open.pop() else panic("too many end tags")].name == name
      continue
    }

    name = tag.words().first() else panic("a tag has no name")
    parts = tag[name.size..].split('\'').list()
    var attributes = Map<Text, Text>()
    for i in 1..parts.size by 2 { attributes[parts[i - 1].trim().trim_suffix("=")] = parts[i] }
    if attributes.get("id") == "t" {
      expect loop_seconds is none and attributes["begin"] == "0s;t.end"
      loop_seconds = seconds_of(attributes["dur"])
      continue
    }

    if name.starts_with("animate") or name == "set" {
      elements[open[open.size - 1]].animations.push(read_animation(attributes))
      continue
    }

    placement = read_transform(attributes.get("transform") else "")
    elements.push(Element { name, parent: open.last(), attributes, text, placement })
    if not tag.ends_with("/") { open.push(elements.size - 1) }
  }

  expect open.is_empty()
  Player { elements, loop_seconds }
}

// What shows that many seconds into the clip. With none, it's what shows where nothing animates.
pub fn Player.marks(self, seconds: F64?) -> List<Mark> {
  var marks = List<Mark>(), positions = List<Int?>()
  for index, element in @elements {
    var placement = element.placement, is_shown = element.attributes.get("display") != "none"
    if seconds is some(now) and @in_effect(element.animations, now) is some((chosen, share)) {
      match element.animations[chosen].change {
        :translate(spots) => {
          (i, part) = key_frame(share, spots.size)
          placement = Placement { at: spots[i].mix(spots[i + 1], part) }
        }
        :rotate(angles) => {
          (i, part) = key_frame(share, angles.size)
          placement = turn(angles[i] + (angles[i + 1] - angles[i]) * part)
        }
        :display(changes) => is_shown = changes[changes.count(each => each.0 <= share) - 1].1
      }
    }

    var class = ""
    if element.parent is some(parent) {
      if positions[parent] is some(position) {
        around = marks[position]
        placement = Placement { at: around.at, axis: around.axis }.then(placement)
        class = around.class
      } else {
        is_shown = false
      }
    }

    positions.push(if is_shown { marks.size } else { none })
    if not is_shown { continue }
    marks.push(Mark {
      index,
      name: element.name,
      class: element.attributes.get("class") else class,
      text: element.text,
      at: placement.at,
      axis: placement.axis,
    })
  }

  marks
}

// Which animation is in effect, and the share of it that has played. The last to begin wins.
fn Player.in_effect(self, animations: [Animation], now: F64) -> (Int, F64)? {
  var winner: (Int, F64)? = none
  var least_age = F64.infinity()
  for i, animation in animations {
    period = if animation.cue is none { animation.seconds } else { @loop_seconds else continue }
    since_first = now - (animation.cue else 0.0)
    age = since_first.floor_mod(period)
    if since_first < 0 or age > least_age { continue }
    if age >= animation.seconds and not animation.holds { continue }
    winner = (i, min(age / animation.seconds, 1.0))
    least_age = age
  }

  winner
}

// Seconds until the clip starts again.
pub fn Player.length(self) -> F64 {
  @loop_seconds else @elements.flat_map(element => element.animations)[0].seconds
}

pub fn Player.attribute(self, mark: Mark, name: Str) -> Text {
  @elements[mark.index].attributes.get(name) else ""
}

// For each group of that class in a full clip, the places that it's carried through.
pub fn Player.tracks(self, class: Str) -> List<List<Vec>> {
  @elements.filter(element => element.attributes.get("class") == class).map(element => {
    [only] = element.animations else panic("it has one animation")
    :translate(places) = only.change else panic("it moves")
    places
  })
}

// In pixels.
pub fn Player.radius(self, circle: Mark) -> F64 {
  number(@attribute(circle, "r")) * circle.axis.length()
}

// Evenly spaced values: the last that has been reached, and how far it is to the next.
fn key_frame(share: F64, count: Int) -> (Int, F64) {
  position = share * F64(count - 1)
  reached = min(position.floor().to_int() else panic("a time is finite"), count - 2)
  (reached, position - F64(reached))
}

fn read_animation(attributes: Map<Text, Text>) -> Animation {
  cue = attributes.get("begin").map(begin => {
    seconds_of(begin.strip_prefix("t.begin+") else panic("an unknown cue"))
  })

  expect (attributes.get("repeatCount") == "indefinite") == (cue is none)
  seconds = seconds_of(attributes["dur"])
  expect seconds > 0
  if attributes.get("to") is some(value) {
    expect attributes["attributeName"] == "display"
    return Animation { seconds, change: :display([(0.0, value != "none")]), cue }
  }

  values = attributes["values"].split(';').list()
  change: Change = match (attributes["attributeName"][..], attributes.get("type") else "") {
    ("transform", "translate") => :translate(values.map(pair))
    ("transform", "rotate") => :rotate(values.map(number))
    ("display", "") => {
      times = attributes["keyTimes"].split(';').map(number)
      expect attributes["calcMode"] == "discrete" and times.size == values.size
      :display(List.filled_by(values.size, i => (times[i], values[i] != "none")))
    }
    else => panic("an unknown animation")
  }

  Animation { seconds, change, cue, holds: attributes.get("fill") == "freeze" }
}

fn seconds_of(text: Str) -> F64 { number(text.trim_suffix("s")) }

fn read_transform(text: Str) -> Placement {
  var placement = Placement {}
  for step in text.split(')') {
    (kind, some(value)) = step.trim().cut('(') else continue
    placement = placement.then(match kind {
      "translate" => Placement { at: pair(value) }
      "scale" => Placement { axis: vec2(number(value), 0.0) }
      "rotate" => turn(number(value))
      else => panic("an unknown transform")
    })
  }

  placement
}

fn turn(degrees: F64) -> Placement {
  Placement { axis: vec2(degrees.to_radians().cos(), degrees.to_radians().sin()) }
}

fn pair(text: Str) -> Vec {
  [x, y] = text.replace(",", " ").words().map(number) else panic("not a pair")
  vec2(x, y)
}

fn number(text: Str) -> F64 { text.to_float() else panic("not a number") }

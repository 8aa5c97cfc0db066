// Draws plans and orders at random, and says where their fences and gates belong.
import random
import vectors { vec2 }
import ./fixtures { written }
import ./geometry { Segment, segment }
import ./meters { Vec }
import ./orders

pub fn between(edit rng: random.Rng, low: F64, high: F64) -> F64 {
  (low + rng.float() * (high - low)).round_to(2)
}

// A fence as it was drawn, and the stretch of it that a gate should open, in meters from its start.
pub data DrawnFence { from: Vec, to: Vec, gap: (F64, F64)? = none }

fn DrawnFence.onward(self) -> Vec { (@to - @from).normalize_or_zero() }

// Where the gate's posts belong. Cattle go forward through it toward the fence's right.
fn DrawnFence.posts(self) -> List<Vec> {
  (start, end) = @gap else panic("the fence has a gate")
  [start, end].map(along => @from + @onward() * along)
}

// The same posts, drawn up to 95 cm off the fence, in either order.
fn DrawnFence.sketched_gate(self, edit rng: random.Rng) -> Text {
  var posts = List<Vec>()
  for post in @posts() {
    posts.push(post + @onward().perpendicular() * between(edit rng, -0.95, 0.95))
  }

  rng.shuffle(edit posts)
  "gate {posts.map(written).join(" ")}"
}

fn DrawnFence.with_gap(self, edit rng: random.Rng) -> DrawnFence {
  width = between(edit rng, 4, 8)
  start = between(edit rng, 2, (@to - @from).length() - width - 2)
  DrawnFence { ..self, gap: (start, start + width) }
}

// Clockwise from the top left.
fn box(left: F64, top: F64, right: F64, bottom: F64) -> List<DrawnFence> {
  corners = [vec2(left, top), vec2(right, top), vec2(right, bottom), vec2(left, bottom)]
  List.filled_by(4, i => DrawnFence { from: corners[i], to: corners[(i + 1) % 4] })
}

// A plan's text, with its fences, and the posts of each gate in driving order.
pub data Sketch { text: Text, fences: List<DrawnFence>, gates: List<List<Vec>> }

// The fences, each up to its gate's posts.
pub fn Sketch.rails(self) -> List<Segment> {
  var rails = List<Segment>()
  for fence in @fences {
    (from, to) = (meters.nearest_point(fence.from), meters.nearest_point(fence.to))
    if fence.gap is none {
      rails.push(segment(from, to))
    } else {
      posts = fence.posts().map(meters.nearest_point)
      rails += [segment(from, posts[0]), segment(posts[1], to)]
    }
  }

  rails
}

// A bent fence divides the field, with a gate in either leg. The pen's gate is in any of its sides,
// and there may be a gate in the open on the way to it.
pub fn bent_sketch(edit rng: random.Rng, has_open_gate: Bool) -> Sketch {
  bends = [
    vec2(between(edit rng, 30, 48), 60.0),
    vec2(between(edit rng, 30, 48), between(edit rng, 20, 40)),
    vec2(between(edit rng, 30, 48), 0.0),
  ]
  var divider = List.filled_by(2, i => DrawnFence { from: bends[i], to: bends[i + 1] })
  var pen = box(80, 20, 100, 40)
  (leg, side) = (rng.below(2), rng.below(4))
  divider[leg] = divider[leg].with_gap(edit rng)
  pen[side] = pen[side].with_gap(edit rng)

  var gate_lines: List<Text> = [
    divider[leg].sketched_gate(edit rng),
    pen[side].sketched_gate(edit rng),
  ]
  var gates: List<List<Vec>> = [divider[leg].posts(), pen[side].posts()]
  if has_open_gate {
    posts: List<Vec> = [
      vec2(between(edit rng, 62, 64), 35.0),
      vec2(between(edit rng, 62, 64), 25.0),
    ]
    gate_lines.insert(1, "gate {written(posts[1])} {written(posts[0])}")
    gates.insert(1, posts)
  }

  text = """
    field 120 60
    fence {bends[..].map(written).join(" ")}
    pen 80,20 100,40
    {gate_lines.join("\n")}
    herd 15,30
    stray {between(edit rng, 2, 28)},{between(edit rng, 2, 58)}
    riders 3,30
    """
  Sketch { text, fences: divider + pen + box(0, 0, 120, 60), gates }
}

// Each rider gets up to three orders, which often meet end to end, and the lines are shuffled.
pub fn random_orders(edit rng: random.Rng, rider_count: Int) -> List<Text> {
  var lines = List<Text>()
  for rider in 1..=rider_count {
    var from = 5 * rng.below(6)
    for _ in 0..rng.below(4) {
      until = from + 1 + rng.below(15)
      pace = orders.Pace.all[rng.below(3)]
      points = List.filled_by(1 + rng.below(2), _ => {
        "{[3, 25, 55, 90, 110][rng.below(5)]},{[2, 25, 35, 58][rng.below(4)]}"
      })

      lines.push("order {rider} {clock(from)} {clock(until)} {pace.name} {points.join(" ")}")
      from = until + 5 * rng.below(2)
    }
  }

  rng.shuffle(edit lines)
  lines
}

fn clock(seconds: Int) -> Text { "{seconds / 60}:{(seconds % 60).zero_pad(2)}" }

import random
import ./drive { Settings }
import ./fixtures { defaults, three_gates, usual, written }
import ./geometry { Segment }
import ./player { Mark, Player }
import ./screening { Screening, five_head, is_at, on_page, screened }
import ./timeline { Detail }

const close_gates = """
  field 800 800
  fence 720,715 740,715
  fence 720,720 740,720
  gate 720,715 720,720 Alley gate
  pen 740,700 780,740
  gate 740,715 740,720 Pen gate
  herd 650,700
  riders 620,700
  """

const lane = """
  field 400 20
  fence 150,0 150,20
  gate 150,6 150,14 Lane gate
  pen 370,0 400,20
  gate 370,6 370,14 Pen gate
  herd 30,10
  riders 5,10
  """

type GateCount = Int where 1 <= it <= 30

// Cross fences stand a few meters apart or many, in a field of any shape, and the course runs east
// or south. The gates are often in line, and often at the field's edge.
fn crossed_field(edit rng: random.Rng, gate_count: Int, longest_name: Int) -> Text {
  spacing = [3, 12, 60][rng.below(3)]
  first = [12, 60, 900][rng.below(3)]
  pen = first + spacing * (gate_count - 1)
  (length, breadth) = (pen + [10, 100, 900][rng.below(3)], [10, 40, 200, 900][rng.below(4)])
  is_southward = rng.chance(0.5)

  var text = "field {plan_point(length, breadth, is_southward).replace(",", " ")}\n"
  text.add("pen {plan_point(pen, 0, is_southward)} {plan_point(pen + 10, breadth, is_southward)}\n")
  for along in first..=pen by spacing {
    across = [1, breadth / 2 - 2, breadth - 5][rng.below(3)]
    [edge, far_edge, post, far_post] = [0, breadth, across, across + 4].map(
      at => plan_point(along, at, is_southward)
    ) else panic("there are four")
    name = ["W", "i", "g", "門"][rng.below(4)].repeat(1 + rng.below(longest_name))
    if along < pen { text.add("fence {edge} {far_edge}\n") }
    text.add("gate {post} {far_post} {name}\n")
  }

  start = plan_point(first - 4, 5, is_southward)
  "{text}herd {start}\nriders {start}\norder 1 0:01 end walk {start}"
}

fn plan_point(along: Int, across: Int, is_southward: Bool) -> Text {
  written(if is_southward { vec2(F64(across), F64(along)) } else { vec2(F64(along), F64(across)) })
}

// A box on the page, by its top left corner and its bottom right.
data Patch { from: Vec, to: Vec }

fn Patch.overlaps(self, other: Patch) -> Bool {
  @from.x < other.to.x and other.from.x < @to.x and @from.y < other.to.y and other.from.y < @to.y
}

fn Patch.distance_to(self, spots: [Vec]) -> F64 {
  spots
      .map(
        spot => (spot - vec2(spot.x.clamp(@from.x, @to.x), spot.y.clamp(@from.y, @to.y))).length()
      )
      .min()
    else panic("there are spots")
}

fn along_line(from: Vec, to: Vec) -> List<Vec> {
  List.filled_by(201, i => from.mix(to, F64(i) / 200))
}

fn number_of(player: Player, mark: Mark, name: Str) -> F64 {
  text = player.attribute(mark, name)
  if text.is_empty() { 0 } else { text.to_float() else panic("not a number") }
}

fn rect_patch(player: Player, rect: Mark) -> Patch {
  [x, y, width, height] = ["x", "y", "width", "height"].map(name => number_of(player, rect, name))
    else panic("there are four")
  Patch { from: rect.at + vec2(x, y), to: rect.at + vec2(x + width, y + height) }
}

// What a centered text covers. Unless it's fitted to a length, a digit is taken to be 0.6 of the
// font's size wide, and any other character all of it, as a W nearly is.
fn text_patch(player: Player, text: Mark) -> Patch {
  (size, fitted) = (number_of(player, text, "font-size"), number_of(player, text, "textLength"))
  natural = size * text.text.char_list().sum(each => if each.is_digit() { 0.6 } else { 1.0 })
  half_width = (if fitted > 0 { fitted } else { natural }) / 2
  base = text.at + vec2(0.0, number_of(player, text, "y"))
  Patch { from: base - vec2(half_width, size * 0.8), to: base + vec2(half_width, size * 0.2) }
}

// A pointer's tip is its origin, and its path goes on to the two corners of its base.
fn pointer_base(player: Player, pointer: Mark) -> Vec {
  [_, _, x, y, other_x, other_y] = player.attribute(pointer, "d")
      .replace("L", ",")
      .trim_chars(ascii_set("Mz"))
      .split(',')
      .filter_map(each => each.to_float())
    else panic("a pointer has three corners")
  pointer.at + pointer.axis.rotate(vec2(x + other_x, y + other_y) / 2)
}

// A sign's name and its tally, and what they cover together.
data Reading { name: Mark, tally: Mark, patch: Patch }

// The signs among those marks. Each is on the page, between the heading and the legend, and no
// other sign, card or label is over it.
fn read_signs(player: Player, marks: [Mark]) -> List<Reading> {
  [page, heading] = ["", "status"].map(class => {
    rect = marks.first_where(mark => mark.class == class and mark.name == "rect")
    rect_patch(player, rect else panic("the page lacks a part"))
  }) else panic("there are two")

  signs = marks.filter(mark => mark.class == "sign" and mark.name == "text").map(tally => {
    name = marks.last_where(mark => mark.name == "text" and mark.index < tally.index)
      else panic("no name")
    (above, below) = (text_patch(player, name), text_patch(player, tally))
    half_width = max(above.to.x - tally.at.x, 20.0)
    expect is_at(name, tally.at) and below.to.x - below.from.x <= 40
    patch = Patch {
      from: vec2(tally.at.x - half_width, above.from.y),
      to: tally.at + vec2(half_width, 19.0),
    }

    Reading { name, tally, patch }
  })

  cards = marks.filter(mark => mark.name == "rect" and player.attribute(mark, "height") == "56")
  labels = marks.filter(mark => mark.class == "job" and mark.name == "rect")
  expect cards.size == signs.size
  for i, sign in signs {
    expect 0 <= sign.patch.from.x and sign.patch.to.x <= page.to.x
    expect heading.to.y + 10 <= sign.patch.from.y and sign.patch.to.y <= page.to.y - 30
    expect signs[..i].all(other => not sign.patch.overlaps(other.patch))
    for rect in cards + labels.filter(label => label.index > sign.name.index) {
      expect not sign.patch.overlaps(rect_patch(player, rect))
    }
  }

  signs
}

fn expect_both_signs_whole(text: Str, first_name: Str) {
  Screening { recording, player, .. } = screened(text, defaults, 0.25, each(Detail.all))
  for t, frame in recording.frames {
    signs = read_signs(player, player.marks(F64(t) + 0.01))
    expect signs.map(sign => sign.name.text) == [first_name, "Pen gate"]
    expect signs.map(sign => sign.tally.text) == frame.tallies.map(tally => "{tally.net()}")
  }

  expect recording.now().tallies.all(tally => tally.net() == 24)
}

// One panel's signs are over all of its figures, and hide no gateway. Each either has a pointer to
// its gate, or is beside that gate and well away from the others.
fn expect_signs_by_their_gates(
  player: Player,
  marks: [Mark],
  signs: [Reading],
  gateways: [Segment],
  is_crowded: Bool,
) {
  map = marks.first_where(mark => mark.class == "fences") else panic("there are no fences")
  lines = gateways.map(line => along_line(on_page(map, line.from), on_page(map, line.to)))
  pointers = marks.filter(mark => mark.class == "pointer" and mark.name == "path")
  figures = marks.filter(
    mark => ["animal", "stray", "rider", "zone", "order-points", "job", "pointer"].has(mark.class)
  )
  for i, sign in signs {
    expect figures.all(figure => figure.index < sign.name.index)
    distances = lines.map(line => sign.patch.distance_to(line))
    expect distances.all(distance => distance > 0)
    pointer = pointers.first_where(
      each => (pointer_base(player, each) - sign.tally.at).length() < 10
    ) else {
      expect distances[i] < 40 and distances.count(distance => distance < distances[i] + 10) == 1
      continue
    }

    expect lines[i].any(spot => (spot - pointer.at).length() < 1)
    shaft = along_line(pointer.at, pointer_base(player, pointer))
    expect is_crowded or signs.all(other => other == sign or other.patch.distance_to(shaft) > 0)
  }
}

test "each tally is shown with its own gate's name, on a card and on a sign by that gate" {
  clip = screened(three_gates, five_head)
  clip.watch(scene => {
    (signs, cards) = (scene.all("sign", "text"), scene.all("tally", "text"))
    expect signs.size == 3 and cards.size == 6
    for i, name in ["Creek gate", "Ridge gate", "Corral gate"] {
      [on_sign, on_card] = scene.marks.filter(mark => mark.text == name) else panic("two names")
      net = "{scene.frame.tallies[i].forward - scene.frame.tallies[i].backward}"
      expect signs[i].text == net and is_at(signs[i], on_sign.at)
      expect cards[2 * i + 1].text == net and is_at(cards[2 * i + 1], on_card.at)

      gateway = clip.recording.gateways[i]
      posts = [on_page(scene.map, gateway.from), on_page(scene.map, gateway.to)]
      expect posts.any(post => (on_sign.at - post).length() < 43)
    }
  })
}

test "the signs of two gates that are close together can each be read whole" {
  expect_both_signs_whole(close_gates, "Alley gate")
}

test "both signs can be read in every frame of a drive down a narrow lane" {
  expect_both_signs_whole(lane, "Lane gate")
}

// README.md gives the limits within which no pointer passes behind another sign.
test "each sign is whole, clear and plainly its gate's, in any field" (
  gate_count: GateCount,
  has_long_names: Bool,
  detail: Detail,
  compare: Bool,
  seed: Int,
) {
  var rng = random.new(seed)
  text = crossed_field(edit rng, gate_count, if has_long_names { 300 } else { 12 })
  settings = Settings { ..usual, herd_size: 2, rider_count: 2, time_limit: 2s, seed }
  Screening { ranch, recording, player, .. } = screened(text, settings, 1, detail, compare)

  marks = player.marks(1.6)
  signs = read_signs(player, marks)
  expect signs.size == gate_count * if compare { 2 } else { 1 }
  maps = marks.filter(mark => mark.class == "fences")
  for side, own in signs.chunks(gate_count) {
    expect own.map(sign => sign.name.text) == ranch.gates.map(gate => gate.name)
    expect not compare
      or own.all(
        sign => F64(800 * side) <= sign.patch.from.x and sign.patch.to.x <= F64(800 * side + 800)
      )
    panel = marks.filter(
      mark => maps[side].index <= mark.index < (maps.get(side + 1)?.index else Int.max_value())
    )
    expect_signs_by_their_gates(
      player,
      panel,
      own,
      recording.gateways,
      is_crowded: has_long_names or gate_count > 4,
    )
  }
}

test "a long tally shrinks to fit its sign" {
  expect tally_text(1000).xml().contains("font-size='15'")
  expect tally_text(-12345).xml().contains("font-size='10'")
}

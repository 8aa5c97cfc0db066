// Reads the instructor's drawing. README.md describes the format.
import unicode
import ./geometry { Coordinate, Point, Rectangle, Segment, segment }
import ./gaps { is_too_narrow, min_way_meters }
import ./meters
import ./orders { Order, Pace }

const max_order_characters = 24

pub data Gate { name: Text, gateway: Segment, line_number: Int }

// The drawing as she wrote it, with no openings cut for the gates yet.
pub data Plan {
  title: Text,
  field: Rectangle,
  pen: Rectangle,
  fences: List<Segment>,
  gates: List<Gate>,
  herd: Point,
  strays: List<Point>,
  riders: Point,
  orders: List<Order>,
}

pub data PlanError { line_number: Int? = none, message: Text }

pub fn parse(text: Str) -> Plan {
  var draft = Draft {}
  for index, line in text.trim_prefix("\u{feff}").lines() {
    words = line.words().list()
    if words.is_empty() or words[0].starts_with("#") { continue }
    draft.add(words, index + 1) catch e {
      fail PlanError { line_number: index + 1, message: e.message }
    }
  }

  Plan {
    title: draft.title else "Herding through the gates",
    field: draft.field else fail missing("field"),
    pen: draft.pen else fail missing("pen"),
    fences: draft.fences,
    gates: if draft.gates.is_empty() { fail missing("gate") } else { draft.gates },
    herd: draft.herd else fail missing("herd"),
    strays: draft.strays,
    riders: draft.riders else fail missing("riders"),
    orders: draft.orders,
  }
}

table Keyword | operands: Str {
  title       | "TEXT"
  field       | "WIDTH HEIGHT"
  fence       | "X,Y X,Y ..."
  gate        | "X,Y X,Y [NAME]"
  pen         | "X,Y X,Y"
  herd        | "X,Y"
  stray       | "X,Y"
  riders      | "X,Y"
  order       | "RIDER FROM UNTIL PACE X,Y ... [WORDS]"
}

type Draft {
  title: Text? = none,
  field: Rectangle? = none,
  pen: Rectangle? = none,
  fences: List<Segment> = [],
  gates: List<Gate> = [],
  herd: Point? = none,
  strays: List<Point> = [],
  riders: Point? = none,
  orders: List<Order> = [],
}

fn Draft.add(edit self, words: [Str], line_number: Int) {
  keyword = Keyword.from_name(words[0]) else fail mistake(
    "a line begins with one of: {Keyword.all.map(known => known.name).join(", ")}"
  )

  match (keyword, words[1..]) {
    (:title, [_, ..]) => set_once(edit @title, words[1..].join(" "), keyword)
    (:field, [width, height]) => {
      corner = Point { x: parse_length(width), y: parse_length(height) }
      set_once(edit @field, rectangle(Point { x: 0, y: 0 }, corner), keyword)
    }
    (:fence, [_, _, ..]) => for i in 2..words.size { @fences.push(@line(words[i - 1], words[i])) }
    (:gate, [from, to, ..]) => {
      gateway = @line(from, to)
      if is_too_narrow(meters.length(gateway)) {
        fail mistake("a gate has to be at least {min_way_meters} m wide")
      }

      name = if words.size > 3 { words[3..].join(" ") } else { "Gate {@gates.size + 1}" }
      @gates.push(Gate { name, gateway, line_number })
    }
    (:pen, [a, b]) => set_once(edit @pen, rectangle(@point(a), @point(b)), keyword)
    (:herd, [at]) => set_once(edit @herd, @point(at), keyword)
    (:stray, [at]) => @strays.push(@point(at))
    (:riders, [at]) => set_once(edit @riders, @point(at), keyword)
    (:order, [rider, from, until, pace, first, ..]) if not begins_with_a_letter(first) => {
      rest = words[5..]
      point_count = rest.find_where(begins_with_a_letter) else rest.size
      @add_order(Order {
        rider: parse_rider(rider),
        from: parse_time(from),
        until: if until == "end" { none } else { parse_time(until) },
        pace: Pace.from_name(pace) else fail mistake("'{pace}' isn't a pace: walk, trot or lope"),
        points: rest[..point_count].map(word => @point(word)),
        words: rest[point_count..].join(" "),
        line_number,
      })
    }
    else => fail mistake("expected: {keyword.name} {keyword.operands}")
  }
}

fn Draft.add_order(edit self, take order: Order) {
  if order.is_over_at(order.from) { fail mistake("an order's UNTIL has to be after its FROM") }
  if order.words.char_count() > max_order_characters {
    fail mistake("an order's words can have {max_order_characters} characters at most")
  }

  if @orders.first_where(earlier => earlier.overlaps(order)) is some(other) {
    fail mistake(
      "this order for rider {order.rider + 1} overlaps the one on line {other.line_number}"
    )
  }

  @orders.push(order)
}

fn begins_with_a_letter(word: Str) -> Bool {
  word.char_list().first() is some(first) and unicode.is_letter(first)
}

fn parse_rider(word: Str) -> Size {
  if word.parse_digits(10) is some(number) and Size.of(number - 1) is some(rider) { return rider }
  fail mistake("'{word}' isn't a rider's number, from 1 to --riders")
}

// In seconds.
fn parse_time(word: Str) -> Int {
  read_time(word) else fail mistake("'{word}' isn't a time in minutes and seconds, such as 1:05")
}

fn read_time(word: Str) -> Int? {
  (minutes, some(digits)) = word.cut(':') else return none
  seconds = try digits.parse_digits(10)
  if digits.size != 2 or seconds >= 60 { return none }
  whole_minutes = try minutes.parse_digits(10)
  (try whole_minutes.checked_mul(60)).checked_add(seconds)
}

fn Draft.line(self, from: Str, to: Str) -> Segment {
  line = segment(@point(from), @point(to))
  if line.from == line.to { fail mistake("{from} and {to} are the same point") }
  line
}

fn Draft.point(self, word: Str) -> Point {
  field = @field else fail mistake("the field has to come before anything that's in it")
  (x, some(y)) = word.cut(',') else fail mistake("{word} isn't a point, such as 40,12.5")
  point = Point { x: parse_length(x), y: parse_length(y) }
  if point.x > field.right or point.y > field.bottom { fail mistake("{word} is outside the field") }
  point
}

type Meters = Decimal(2)

fn parse_length(word: Str) -> Coordinate {
  if Meters.read(word) is some(length) and Coordinate.of(length.units) is some(centimeters) {
    return centimeters
  }

  fail mistake("'{word}' isn't a number of meters from 0 to 1000000, with two decimals at most")
}

fn rectangle(a: Point, b: Point) -> Rectangle {
  if a.x == b.x or a.y == b.y { fail mistake("it needs both a width and a height") }
  Rectangle { left: min(a.x, b.x), top: min(a.y, b.y), right: max(a.x, b.x), bottom: max(a.y, b.y) }
}

fn set_once<T>(edit slot: T?, take value: T, keyword: Keyword) {
  if slot is not none { fail mistake("there's already a {keyword.name} line") }
  slot = value
}

pub fn mistake(message: Str) -> PlanError { PlanError { message } }

pub fn order_mistake(order: Order, message: Str) -> PlanError {
  PlanError { line_number: order.line_number, message }
}

pub fn gate_mistake(gate: Gate, complaint: Str) -> PlanError {
  PlanError { line_number: gate.line_number, message: "{gate.name} {complaint}" }
}

// A drawing may seem to have a way, so a refusal for having none says what counts as one.
pub fn with_the_limit(complaint: Str) -> Text {
  "{complaint} (a gap under {min_way_meters} m counts as closed)"
}

fn missing(keyword: Str) -> PlanError { mistake("the plan has no {keyword} line") }

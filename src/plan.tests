const small = """
  # A comment, and then a blank line.

  field 60 40
  fence 20,0 20,30.25 25,40
  gate 20,10 20,16 Creek  gate #2
  gate 40,15 40,25
  pen 55,30 40,10
  herd 10,20
  stray 5,5
  riders 2,20
  """

fn complaint(text: Str) -> Text {
  _ = parse(text) catch e { return "{e.line_number else 0}: {e.message}" }
  "accepted"
}

test "a plan is read in centimeters" {
  plan = parse(each("", "\u{feff}") + small.replace("\n", each("\n", "\r\n")))
  expect plan.field == Rectangle { left: 0, top: 0, right: 6000, bottom: 4000 }
  expect plan.pen == Rectangle { left: 4000, top: 1000, right: 5500, bottom: 3000 }
  expect plan.fences.size == 2
  expect plan.fences[1] == segment(Point { x: 2000, y: 3025 }, Point { x: 2500, y: 4000 })
  expect plan.gates.map(gate => gate.name) == ["Creek gate #2", "Gate 2"]
  expect plan.herd == Point { x: 1000, y: 2000 } and plan.riders == Point { x: 200, y: 2000 }
  expect plan.strays == [Point { x: 500, y: 500 }]
}

test "a mistake names its line" {
  expect complaint("herd 1,1") == "1: the field has to come before anything that's in it"
  expect complaint("field 9 0") == "1: it needs both a width and a height"
  expect complaint("{small}\nherd 1,1") == "11: there's already a herd line"
  expect complaint("{small}\nfence 1,1") == "11: expected: fence X,Y X,Y ..."
  expect complaint("{small}\nfence 1,1 1,1.0") == "11: 1,1 and 1,1.0 are the same point"
  expect complaint("{small}\nstray 60.01,1") == "11: 60.01,1 is outside the field"
  expect complaint("{small}\nstray 7") == "11: 7 isn't a point, such as 40,12.5"
  expect complaint("{small}\ngate 1,1 1,2.99") == "11: a gate has to be at least 2 m wide"
  expect complaint("{small}\ngate 1,0.3 1,2.3") == "accepted"
  expect complaint("barn 1,1").starts_with("1: a line begins with one of: title, field, fence")
}

test "a length has to be in range" {
  length = each("-1", "1000000.01", "1.234", "nan", "99999999999999999999")
  expect complaint("field 9 {length}").starts_with("1: '{length}' isn't a number of meters")
}

test "a plan needs each of its parts" {
  keyword = each("pen", "gate", "herd", "riders")
  expect complaint(small.replace("\n{keyword}", "\n#")) == "0: the plan has no {keyword} line"
  expect complaint("") == "0: the plan has no field line"
}

test "a damaged plan is read or refused, without a panic" (position: u16, byte: u8) {
  var damaged = "{small}\norder 2 0:05 1:00 trot 4,25 6,7 too near".into_bytes()
  damaged[Int(position) % damaged.size] = byte
  _ = complaint(damaged.utf8_lossy())
}

test "an order is read with its rider, times, pace, points and words" {
  lines = "order 2 0:05 12:59 trot 4,25 6.5,7 go  to 9,9\norder 1 100:00 end lope 1,2"
  [first, second] = parse("{small}\n{lines}").orders else panic("there are two")
  expect first == Order {
    rider: 1,
    from: 5,
    until: 779,
    pace: :trot,
    points: [Point { x: 400, y: 2500 }, Point { x: 650, y: 700 }],
    words: "go to 9,9",
    line_number: 11,
  }

  expect (second.rider, second.from, second.until, second.words) == (0, 6000, none, "")
}

test "a malformed order is refused with its line" {
  expected = "expected: order RIDER FROM UNTIL PACE X,Y ... [WORDS]"
  (operands, message) = each(
    ("1 0:00 0:10 walk", expected),
    ("1 0:00 0:10 walk to the gate", expected),
    ("0 0:00 0:10 walk 1,1", "'0' isn't a rider's number, from 1 to --riders"),
    ("one 0:00 0:10 walk 1,1", "'one' isn't a rider's number, from 1 to --riders"),
    ("1 0:00 0:10 run 1,1", "'run' isn't a pace: walk, trot or lope"),
    ("1 0:00 0:10 walk 1,1 61,1", "61,1 is outside the field"),
    ("1 0:00 0:10 walk 1,1 2nd try", "2nd isn't a point, such as 40,12.5"),
    ("1 0:10 0:10 walk 1,1", "an order's UNTIL has to be after its FROM"),
    ("1 1:00 0:59 walk 1,1", "an order's UNTIL has to be after its FROM"),
  )
  expect complaint("{small}\norder {operands}") == "11: {message}"
}

test "a time has minutes, and two digits of seconds" {
  time =
    each("5", "0:5", "0:60", "0:005", ":05", "-0:05", "0:+5", "0:00:05", "999999999999999999:00")
  times = each("{time} end", "0:00 {time}")
  expect complaint("{small}\norder 1 {times} walk 1,1")
    == "11: '{time}' isn't a time in minutes and seconds, such as 1:05"
  expect complaint("{small}\norder 1 end end walk 1,1").starts_with("11: 'end' isn't a time")
}

test "an order's words have 24 characters at most, in any alphabet" {
  letter = each("a", "é", "牛")
  line = "{small}\norder 1 0:00 end walk 1,1 {letter.repeat(24)}"
  expect complaint(line) == "accepted"
  expect complaint("{line}!") == "11: an order's words can have 24 characters at most"
}

test "two orders are refused just when they have a rider and a second in common" {
  (from, until) = (each(0..5), each(1..=6))
  if until <= from { return }
  (rider, last) = (each(1, 2), if until == 6 { "end" } else { "0:0{until}" })
  var lines = ["order 1 0:02 0:04 walk 1,1", "order {rider} 0:0{from} {last} walk 2,2"]
  if each(false, true) { lines.reverse() }
  do_overlap = rider == 1 and [2, 3].any(second => from <= second < until)
  expect complaint("{small}\n{lines.join("\n")}")
    == if do_overlap {
      "12: this order for rider 1 overlaps the one on line 11"
    } else {
      "accepted"
    }
}

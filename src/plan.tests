const small = """
  # A comment, and then a blank line.

  field 60 40
  fence 20,0 20,30.25 25,40
  gate 20,10 20,16 Creek  gate #2
  gate 40,15 40,25
  pen 55,30 40,10
  herd 10,20
  stray 5,5
  riders 2,20
  """

fn complaint(text: Str) -> Text {
  _ = parse(text) catch e { return "{e.line_number else 0}: {e.message}" }
  "accepted"
}

test "a plan is read in centimeters" {
  plan = parse(each("", "\u{feff}") + small.replace("\n", each("\n", "\r\n")))
  expect plan.field == Rectangle { left: 0, top: 0, right: 6000, bottom: 4000 }
  expect plan.pen == Rectangle { left: 4000, top: 1000, right: 5500, bottom: 3000 }
  expect plan.fences.size == 2
  expect plan.fences[1] == segment(Point { x: 2000, y: 3025 }, Point { x: 2500, y: 4000 })
  expect plan.gates.map(gate => gate.name) == ["Creek gate #2", "Gate 2"]
  expect plan.herd == Point { x: 1000, y: 2000 } and plan.riders == Point { x: 200, y: 2000 }
  expect plan.strays == [Point { x: 500, y: 500 }]
}

test "a mistake names its line" {
  expect complaint("herd 1,1") == "1: the field has to come before anything that's in it"
  expect complaint("field 9 0") == "1: it needs both a width and a height"
  expect complaint("{small}\nherd 1,1") == "11: there's already a herd line"
  expect complaint("{small}\nfence 1,1") == "11: expected: fence X,Y X,Y ..."
  expect complaint("{small}\nfence 1,1 1,1.0") == "11: 1,1 and 1,1.0 are the same point"
  expect complaint("{small}\nstray 60.01,1") == "11: 60.01,1 is outside the field"
  expect complaint("{small}\nstray 7") == "11: 7 isn't a point, such as 40,12.5"
  expect complaint("{small}\ngate 1,1 1,2.99") == "11: a gate has to be at least 2 m wide"
  expect complaint("{small}\ngate 1,0.3 1,2.3") == "accepted"
  expect complaint("barn 1,1").starts_with("1: a line begins with one of: title, field, fence")
}

test "a length has to be in range" {
  length = each("-1", "1000000.01", "1.234", "nan", "99999999999999999999")
  expect complaint("field 9 {length}").starts_with("1: '{length}' isn't a number of meters")
}

test "a plan needs each of its parts" {
  keyword = each("pen", "gate", "herd", "riders")
  expect complaint(small.replace("\n{keyword}", "\n#")) == "0: the plan has no {keyword} line"
  expect complaint("") == "0: the plan has no field line"
}

test "a damaged plan is read or refused, without a panic" (position: u16, byte: u8) {
  var damaged = copy small.bytes
  damaged[Int(position) % small.size] = byte
  _ = complaint(damaged.utf8_lossy())
}

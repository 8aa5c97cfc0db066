import ./fixtures { ranch_of, two_paddocks }

// Where each mouth on the way to a gate leads, in whole meters.
fn ways_on(text: Str, gate: Size) -> List<(Int, Int)> {
  ranch_of(text).mouths[gate]
    .map(mouth => meters.nearest_point(mouth.passage.after))
    .map(at => (at.x / 100, at.y / 100))
    .sorted()
}

// This pen is far from the field's edge, so there's no alley behind it.
const roomy = two_paddocks.replace("field 100 50", "field 120 50")

test "each end of an alley is a mouth, which faces the gate that it leads to" {
  text = "{roomy}\nfence 50,0 50,24 60,24\nfence 50,50 50,26 60,26"
  expect ways_on(text, 0).is_empty()
  expect ways_on(text, 1) == [(51, 25), (61, 25)]
}

test "the mouth of a dead end faces out of it" {
  expect ways_on("{roomy}\nfence 40,10 30,10\nfence 30,12 40,12", 0) == [(29, 11)]
}

test "a gate, a closed gap and a wide way aren't mouths" {
  gap = each("fence 58,26.99 58,50", "fence 58,33 58,50")
  text = "{roomy.replace("40,29", "40,23")}\nfence 58,10 58,25\n{gap}"
  expect ways_on(text, each(0, 1)).is_empty()
}

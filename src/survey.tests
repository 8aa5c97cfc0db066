import vectors { vec2 }
import ./fixtures { herd_at, ranch_of, two_paddocks }

test "the largest group is the bunch, and the rest are judged by where they are" {
  ranch = ranch_of(two_paddocks)
  herd = herd_at(ranch, [(5, 5), (20, 24), (20, 27), (20, 36), (60, 25), (70, 45)])
  survey = Survey(ranch, herd.animals, [])
  expect survey.standings == [:stray, :bunched, :bunched, :straggling, :ahead, :ahead]
  bunch = survey.bunch?.push else panic("no bunch")
  expect bunch.center == vec2(20.0, 29.0) and bunch.goal == vec2(41.0, 25.0)
  expect survey.push_for(ranch, herd.animals[0]).goal == bunch.center
}

test "an animal just across a fence from the bunch is a stray, and is taken to the gate" {
  ranch = ranch_of(two_paddocks)
  herd = herd_at(ranch, [(38, 5), (42, 5), (44, 5)])
  survey = Survey(ranch, herd.animals, [])
  expect survey.standings == [:stray, :bunched, :bunched]

  // The gate's entrance is at 39,25, and the push swings wide of the post at 40,21.
  goal = meters.nearest_point(survey.push_for(ranch, herd.animals[0]).goal)
  expect (goal.x, goal.y) == (3714, 2501)
}

// The standings of the animals at those places, while one more is in the pen.
fn with_one_penned(
  places: [(F64, F64)],
  jobs: [Job] = [],
  earlier: [Standing] = [],
) -> List<Standing> {
  ranch = ranch_of(two_paddocks)
  Survey(ranch, herd_at(ranch, places + [(90, 25)]).animals, jobs, earlier).standings[..places.size]
}

test "once any animal is in the pen, up to three that are far out are strays, and four are a bunch" {
  far_out: List<(F64, F64)> = [(10, 10), (12, 10), (14, 10), (16, 10)]
  count = each(1, 2, 3)
  expect with_one_penned(far_out[..count]) == List.filled(count, Standing.stray)
  expect with_one_penned(far_out, each([], [:fetch(0)])) == List.filled(4, Standing.bunched)
}

test "until any animal is in the pen, even one alone is the bunch" {
  ranch = ranch_of(two_paddocks)
  expect Survey(ranch, herd_at(ranch, [(10, 10)]).animals, []).standings == [:bunched]
}

test "the bunch's tail is the bunch while any of it is within 12 m of the pen's gateway" {
  expect with_one_penned([(63, 21), (60, 21)]) == [:bunched, :bunched]
  expect with_one_penned([(62.99, 21), (60, 21)]) == [:stray, :stray]
  expect with_one_penned([(70, 25), (45, 5), (47, 5)]) == [:bunched, :stray, :stray]
}

test "strays don't become the bunch at the pen's gate, even if they part there" {
  expect with_one_penned([(70, 25), (72, 25)], [:fetch(0)]) == [:stray, :stray]
  expect with_one_penned([(70, 20), (70, 30)], [:fetch(0)], [:stray, :stray]) == [:stray, :stray]
}

test "a stray keeps its rider when the only bunch that's left is a gate behind it" {
  behind: List<(F64, F64)> = [(10, 10), (12, 10), (14, 10), (16, 10)]
  expect with_one_penned(behind + [(50, 10)], [:fetch(4)])[4] == :stray
}

test "a stray that has gone down an alley is taken on to the gate, and not back to the bunch" {
  ranch = ranch_of("{two_paddocks}\nfence 15,0 15,24 18,24\nfence 15,50 15,26 18,26")
  herd = herd_at(ranch, [(8, 24), (8, 26), (21, 25)])
  survey = Survey(ranch, herd.animals, [])
  expect survey.standings[2] == :stray
  expect survey.push_for(ranch, herd.animals[2]).heading() == vec2(1.0, 0.0)
}

import vectors { vec2 }
import ./fixtures { herd_at, ranch_of, two_paddocks }

test "the largest group is the bunch, and the rest are judged by where they are" {
  ranch = ranch_of(two_paddocks)
  herd = herd_at(ranch, [(5, 5), (20, 24), (20, 27), (20, 36), (60, 25), (85, 25)])
  survey = Survey(ranch, herd.animals, [])
  expect survey.standings == [:stray, :bunched, :bunched, :straggling, :ahead, :ahead]
  expect survey.bunch.center == vec2(20.0, 29.0) and survey.bunch.goal == vec2(41.0, 25.0)
  expect survey.push_for(ranch, herd.animals[0]).goal == survey.bunch.center
}

test "an animal just across a fence from the bunch is a stray, and is taken to the gate" {
  ranch = ranch_of(two_paddocks)
  herd = herd_at(ranch, [(38, 5), (42, 5), (44, 5)])
  survey = Survey(ranch, herd.animals, [])
  expect survey.standings == [:stray, :bunched, :bunched]

  // The gate's entrance is at 39,25, and the push swings wide of the post at 40,21.
  goal = meters.nearest_point(survey.push_for(ranch, herd.animals[0]).goal)
  expect (goal.x, goal.y) == (3714, 2501)
}

test "the last animal outside the pen is the bunch" {
  ranch = ranch_of(two_paddocks)
  survey = Survey(ranch, herd_at(ranch, [(85, 25), (87, 25), (10, 10)]).animals, [])
  expect survey.standings == [:ahead, :ahead, :bunched] and survey.leg == 0
}

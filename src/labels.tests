import ./drive { Settings }
import ./fixtures { three_gates }
import ./screening { Scene, Screening, five_head, is_at, job_words, screened }

// A name's letters are taken to be 7 pixels wide. It's above the tally, which is 40 pixels wide.
fn Screening.expect_signs_clear(self, scene: Scene) {
  for pill in scene.all("job", "rect") {
    half_width = (@player.attribute(pill, "width").to_float() else panic("no width")) / 2
    for i, sign in scene.all("sign", "text") {
      offset = pill.at - sign.at
      half_name = F64(@ranch.gates[i].name.size) * 3.5
      expect offset.x.abs() >= half_width + half_name or offset.y.abs() >= 9 + 20
    }
  }
}

test "a label keeps its place, unless it would hide something, be hidden or leave the map" {
  (above, below, empty) = (perches[0], perches[1], Surroundings { corner: vec2(500.0, 500.0) })
  (rider, size) = (vec2(200.0, 200.0), half_job_size)
  neighbor = Area { center: rider + above + vec2(90.0, 0.0), half_size: size }
  expect Surroundings { ..empty, bodies: [rider] }.best_perch(rider, size, below) == below
  expect Surroundings { ..empty, bodies: [rider, rider + above] }.best_perch(rider, size, above)
    == below
  expect Surroundings { ..empty, labels: [neighbor] }.best_perch(rider, size, above) == below
  expect Surroundings { ..empty, signs: [neighbor] }.best_perch(rider, size, above) == below
  expect empty.best_perch(vec2(200.0, 5.0), size, above) == below
}

test "the widest label stays on the page and off its rider, even in a corner" {
  empty = Surroundings { corner: vec2(500.0, 500.0) }
  expect empty.best_perch(vec2(3.0, 3.0), vec2(90.0, 10.0), perches[0]) == vec2(52.0, 26.0)
}

test "each rider's label stays beside them, with their number, job and color" {
  clip = screened(three_gates, Settings { ..five_head, rider_count: each(1, 3, 5) })
  clip.watch(scene => {
    (words, pills) = (scene.all("job", "text"), scene.all("job", "rect"))
    expect words.size == scene.riders.size and pills.size == scene.riders.size
    for rider, color in scene.colors(clip.player) {
      expect words[rider].text == "{rider + 1} {job_words(scene.frame.roster.jobs[rider])}"
      expect clip.player.attribute(pills[rider], "fill") == color
      expect is_at(pills[rider], words[rider].at)

      // The farthest perch is 72 pixels away. The words are upright, and at their own size.
      expect (words[rider].at - scene.riders[rider]).length() < 72.1
      expect (words[rider].axis - vec2(1.0, 0.0)).length() < 0.001
    }
  })
}

test "no label goes behind a gate's sign, even when its rider stands on that sign" {
  orders = each("", "order 1 0:00 0:30 walk 63,41.5 standing on the sign")
  clip = screened("{three_gates}{orders}", Settings { ..five_head, rider_count: each(1, 3, 5) })
  for t in 0..clip.recording.frames.size { clip.expect_signs_clear(clip.at_frame(t)) }
}

test "no label glides behind a gate's sign in a light clip" {
  orders = each("", "order 1 0:00 0:30 lope 62,20 62,60 62,20 62,60 riding past the sign")
  clip = screened("{three_gates}{orders}", five_head, speed: 0.25, detail: :light)
  for t in 0..clip.recording.frames.size { clip.expect_signs_clear(clip.at_frame(t)) }
}

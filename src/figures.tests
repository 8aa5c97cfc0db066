import ./drive { Settings }
import ./fixtures { three_gates }
import ./screening { five_head, is_at, on_page, screened, some_orders }

test "just the strays that are being fetched have rings, each in its rider's color" {
  clip = screened(three_gates, Settings { ..five_head, rider_count: each(1, 3, 5) })
  var ringed = Set<Int>()
  clip.watch(scene => {
    (bodies, rings) = (scene.all("animal", "rect"), scene.all("stray", "circle"))
    expect bodies.size == 5 and rings.size == scene.frame.roster.jobs.count(job => job is :fetch(_))
    for animal, body in bodies { expect is_at(body, scene.cattle[animal]) }
    for rider, color in scene.colors(clip.player) {
      :fetch(stray) = scene.frame.roster.jobs[rider] else continue
      ringed.add(stray)
      expect rings.any(ring => {
        is_at(ring, scene.cattle[stray])
          and clip.player.attribute(ring, "stroke") == color
          and clip.player.radius(ring) > 11.9
      })
    }
  })

  expect ringed.has(3) and ringed.has(4)
}

test "each rider is at the center of a flight zone of the true size, in their color" {
  flight_zone = each(6.25, 15.0)
  clip = screened(three_gates, Settings { ..five_head, flight_zone })
  clip.watch(scene => {
    zones = scene.all("zone", "circle")
    expect zones.size == 3
    for rider, color in scene.colors(clip.player) {
      expect is_at(zones[rider], scene.riders[rider])
      expect clip.player.attribute(zones[rider], "stroke") == color
      pixels_in_a_meter = scene.map.axis.length() * 100
      expect (clip.player.radius(zones[rider]) / pixels_in_a_meter - flight_zone).abs() < 0.001
    }
  })
}

// Only its color says whose a ring is.
test "no two riders have the same color, even in a large crew" {
  clip = screened(three_gates, Settings { ..five_head, rider_count: 40 })
  colors = clip.still().colors(clip.player)
  expect Set.of(colors).size == colors.size
}

test "an order's label and points show in its rider's color, and only while it lasts" {
  clip = screened("{three_gates}{some_orders}", five_head)
  wordings = ["2 blocking the gate", "2 under orders", "3 Über den Zaun? No, never"]
  points: List<List<(Int, Int)>> = [[(64, 30)], [(80, 30), (80, 10)], [(1, 99)]]
  var seen = Set<Int>()
  clip.watch(scene => {
    (words, pills) = (scene.all("job", "text"), scene.all("job", "rect"))
    var diamonds = scene.all("order-points", "path")
    for rider, color in scene.colors(clip.player) {
      fill = clip.player.attribute(pills[rider], "fill")
      :ordered(order) = scene.frame.roster.jobs[rider] else {
        expect fill == color
        continue
      }

      seen.add(order)
      expect words[rider].text == wordings[order]
      expect fill == "#fff" and clip.player.attribute(pills[rider], "stroke") == color
      expect (words[rider].at - scene.riders[rider]).length() < 72.1
      for (x, y) in points[order] {
        diamond = diamonds.remove(0)
        expect is_at(diamond, on_page(scene.map, Point { x: 100 * x, y: 100 * y }))
        expect clip.player.attribute(diamond, "stroke") == color
      }
    }

    expect diamonds.is_empty()
  })

  expect seen == Set.of([0, 1, 2])
}

test "a body turns the short way through due west" {
  track = List.filled_by(20, t => Point { x: 2000 - 100 * t, y: 500 + t % 2 })
  expect facings(track, 175).all(angle => 175 <= angle < 181)
}

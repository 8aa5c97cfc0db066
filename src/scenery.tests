import ./drive { Settings }
import ./fixtures { three_gates, two_paddocks }
import ./screening { five_head, on_page, screened }

fn path_of(line: Segment) -> Text { "M{line.from.x},{line.from.y}L{line.to.x},{line.to.y}" }

test "the map has just the fences and gateways of the drive, with each arrow pointing forward" {
  clip = screened(three_gates, five_head)
  scene = clip.still()
  expect clip.player.attribute(scene.map, "d") == clip.ranch.fences.map(path_of).join("")
  lines = scene.all("gateway", "path")
  expect lines.map(line => clip.player.attribute(line, "d")) == clip.recording.gateways.map(path_of)

  // The herd takes all of this plan's gates from west to east.
  arrows = scene.marks.filter(mark => clip.player.attribute(mark, "d").starts_with("M7-7"))
  expect arrows.size == 3
  for i, gateway in clip.recording.gateways {
    middle = (on_page(scene.map, gateway.from) + on_page(scene.map, gateway.to)) / 2
    expect (arrows[i].at - middle).length() < 0.1
    expect arrows[i].axis.x > 0.99
  }
}

test "the clip draws no fence across a closed gap" {
  gapped = "{two_paddocks}\nfence 58,10 58,25\nfence 58,26 58,50"
  rails = screened(gapped, Settings { ..five_head, time_limit: 0s }).rails()
  expect rails.count("M") == 13 and rails.contains("M5800,1000L5800,2500M5800,2600L5800,5000")
}

// These tests run the real main on a simulated machine.
import server/scenarios { CommandResult, read_file, run_command, write_file }
import ./fixtures { blocked, the_limit, two_paddocks }
import ./meters { Vec }
import ./player { Player }

fn with_tool(scene: fn()) {
  scenarios.run(main, autostart: false, files: [("plan", two_paddocks)], scene)
}

fn refusal(message: Str) -> CommandResult {
  CommandResult { exit_code: 2, stderr: "herding: {message}\n" }
}

test "a clip is the same whether it's printed or saved" with scenarios {
  with_tool(() => {
    printed = run_command("- --herd 3", input: two_paddocks)
    expect printed.exit_code == 0 and printed.stdout.starts_with("<svg ")
    expect run_command("plan --herd 3 -o clip.svg")
      == CommandResult { stderr: "herding: drive finished: 3 of 3 in the pen\n" }
    expect read_file("clip.svg") == printed.stdout
  })
}

test "a drive that runs out of time is still drawn, and exits with 1" with scenarios {
  with_tool(() => {
    run = run_command("plan --time-limit 2s")
    expect run.exit_code == 1 and run.stdout.ends_with("</svg>\n")
    expect run.stdout.contains("Out of time at 0:02 · 0 of 24 in the pen")
    expect not run.stdout.contains("finished")
    expect run.stderr.starts_with("herding: out of time: 0 of 24 in the pen.")
  })
}

test "a clip has the jobs, the tallies and the finish" with scenarios {
  with_tool(() => {
    svg = run_command("plan --herd 3").stdout
    for text in [
      "driving<",
      "left flank<",
      ">Middle gate<",
      ">3 forward − 0 back<",
      ">Drive finished in ",
    ] {
      expect svg.contains(text)
    }
  })
}

test "a rider with no bunch and no stray is labeled as waiting" with scenarios {
  with_tool(() => {
    svg = run_command("- --herd 2 --riders 2", input: "{two_paddocks}\nstray 85,20").stdout
    expect svg.contains(">1 waiting<") and svg.contains(">2 fetching stray<")
  })
}

test "a title, a gate's name or an order's words can't add markup to the clip" with scenarios {
  with_tool(() => {
    drawing = "title <script>\n" + two_paddocks.replace("Pen gate", "<script> & co")
    order = "order 1 0:00 end walk 9,9 a<script>"
    svg = run_command("- --time-limit 0s", input: "{drawing}\n{order}").stdout
    expect svg.contains(">1 a&lt;script&gt;<")
    expect svg.contains("&lt;script&gt; &amp; co") and not svg.contains("<script")
  })
}

test "a plan that can't be used is refused" with scenarios {
  with_tool(() => {
    expect run_command("nowhere") == refusal("\"nowhere\": no such file or folder")
    expect run_command("-", input: "\nfield 9") == refusal("line 2: expected: field WIDTH HEIGHT")
    expect run_command("plan -o ./plan") == refusal("--out would overwrite the plan")
    expect run_command("plan --herd 900")
      == refusal("there's no room for 900 animals where the herd starts")
    expect run_command("plan --riders 900") == refusal("there's no room for 900 riders")
    expect run_command("- --herd 1", input: "{two_paddocks}\nstray 5,5\nstray 9,9")
      == refusal("the plan has 2 strays, but the whole herd is only 1")
    write_file("binary", [u8(255)])
    expect run_command("binary") == refusal("the plan isn't UTF-8 text")
  })
}

test "a gate that's drawn up to a meter off its fence lets the herd through" with scenarios {
  drawing = each(
    two_paddocks.replace("40,0 40,50", "40,0 50,50").replace("40,21 40,29", "44,22 46,28"),
    two_paddocks.replace("75,29 75,21", "74.5,21 74.5,29"),
    two_paddocks.replace("40,21 40,29", "41,21 41,29"),
  )
  with_tool(() => {
    expect run_command("- -o clip.svg", input: drawing)
      == CommandResult { stderr: "herding: drive finished: 24 of 24 in the pen\n" }
  })
}

test "a gate that the herd can't use is refused by line and name, with no clip" with scenarios {
  (drawing, complaint) = each(
    (two_paddocks.replace("40,21 40,29", "40,21 41.01,29"), blocked),
    (
      two_paddocks.replace("40,21 40,29", "43,21 43,29"),
      "can't be reached in its turn: a fence or another gate is in the way {the_limit}",
    ),
    (two_paddocks.replace("40,21 40,29", "38,21 42,29"), blocked),
    ("{two_paddocks}\nfence 40.6,0 40.6,50", blocked),
    (
      two_paddocks.replace("40,21 40,29", "39,24.5 41,25.5"),
      "is under 2 m wide once it's moved onto its fence",
    ),
  )
  limit = each("", " --time-limit 0s")
  with_tool(() => {
    expect run_command("- -o clip.svg{limit}", input: drawing)
      == refusal("line 3: Middle gate {complaint}")
    expect read_file("clip.svg") is none
  })
}

test "a setting that's out of range is refused" with scenarios {
  (option, value) = each(
    ("--herd", "0"),
    ("--riders", "0"),
    ("--flight-zone", "0"),
    ("--flight-zone", "nan"),
    ("--flight-zone", "1e300"),
    ("--time-limit", "-1s"),
    ("--speed", "0"),
  )
  with_tool(() => {
    run = run_command("plan {option}={value}")
    expect run.exit_code == 2 and run.stdout == "" and run.stderr.contains(option)
  })
}

test "a clip that can't be saved exits with 3" with scenarios {
  with_tool(() => {
    expect run_command("plan --herd 1 -o nowhere/clip.svg").exit_code == 3
  })
}

test "each option reaches the clip" with scenarios {
  with_tool(() => {
    options = "plan --herd 7 --riders 4 --flight-zone 12.5 --speed 2 --time-limit 3s"
    svg = run_command(options).stdout
    expect svg.count("class='animal'") == 7 and svg.count("class='rider'") == 4
    expect svg.count("<circle r='1250'") == 4
    expect svg.contains(">7 head · 4 riders · flight zone 12.5 m · shown at 2× speed<")

    // Three seconds at twice the speed, and then four at rest.
    expect svg.count("dur='5.500s'") == svg.count("<animate")
    expect run_command("{options} --seed 1").stdout == svg
    expect run_command("{options} --seed 2").stdout != svg
  })
}

test "a drive isn't declared finished while one animal is out, though the rest are in"
    with scenarios {
  with_tool(() => {
    drawing = "{two_paddocks}\nstray 85,20\nstray 85,30"
    run = run_command("- --herd 3 --time-limit 1s", input: drawing)
    expect run.exit_code == 1 and run.stderr.starts_with("herding: out of time: 2 of 3 in the pen.")
    expect run.stdout.contains("2 of 3 in the pen") and not run.stdout.contains("finished")
  })
}

test "an order that can't be carried out is refused by its line, however late it is"
    with scenarios {
  pocket = "fence 50,0 50,10 60,10 60,1.5"
  (lines, message) = each(
    (
      "order 2 0:10 0:30 walk 30,5\norder 1 0:10 0:30 walk 30,45\norder 2 0:29 end walk 10,5",
      "line 10: this order for rider 2 overlaps the one on line 8",
    ),
    ("order 3 0:10 0:30 walk 30,5", "line 8: there's no rider 3, as --riders is 2"),
    ("order 1 20:00 end walk 9,9 40.44,5", "line 8: 40.44,5 is under 45 cm from a fence"),
    ("order 1 0:00 end walk 0,9", "line 8: 0,9 is under 45 cm from a fence"),
    (
      "order 1 20:00 end walk 60.44,0.75\n{pocket}",
      "line 8: 60.44,0.75 is under 45 cm from a narrow gap {the_limit}",
    ),
    (
      "{pocket}\norder 1 20:00 end lope 45,25 55,5",
      "line 9: fences cut 55,5 off from the herd {the_limit}",
    ),
  )
  limit = each("", " --time-limit 0s")
  with_tool(() => {
    expect run_command("- -o clip.svg --riders 2{limit}", input: "{two_paddocks}\n{lines}")
      == refusal(message)
    expect read_file("clip.svg") is none
  })
}

test "an order's point may be in a gateway, in the pen or just 45 cm from a fence" with scenarios {
  point = each("40,25", "75,21.45", "85,25", "10.45,5", "9.55,5", "0.45,49.55")
  drawing = "{two_paddocks}\nfence 10,0 10,9\norder 1 0:00 end walk {point}"
  with_tool(() => {
    expect run_command("- --time-limit 0s", input: drawing).exit_code == 1
  })
}

test "a comparison gives both outcomes, and exits by the one with orders" with scenarios {
  with_tool(() => {
    too_far = "{two_paddocks}\norder 1 0:00 end walk 4,4 too far off"
    expect run_command("- -o clip.svg --riders 1 --time-limit 2m --compare", input: too_far)
      == CommandResult {
        exit_code: 1,
        stderr: "herding: out of time: 0 of 24 in the pen; without orders: drive finished: 24 of 24 in the pen\n",
      }

    // This order saves the rider a long ride.
    head_start = "{two_paddocks}\nstray 72,25\norder 1 0:00 0:01 walk 66,25"
    expect run_command(
      "- -o clip.svg --riders 1 --herd 1 --time-limit 8s --compare",
      input: head_start,
    )
      == CommandResult {
        stderr: "herding: drive finished: 1 of 1 in the pen; without orders: out of time: 0 of 1 in the pen\n",
      }
  })
}

// Each animal's places in a clip, without the frames where it rests at the end.
fn cattle_tracks(svg: Str) -> List<List<Vec>> {
  var tracks = Player(svg).tracks("animal")
  for edit track in tracks {
    while track.size > 1 and track[track.size - 2] == track[track.size - 1] { _ = track.pop() }
  }

  tracks
}

test "each side of a comparison is the drive of its own run" with scenarios {
  with_tool(() => {
    write_file("orders", "{two_paddocks}\norder 2 0:00 0:40 walk 40,25 blocking the gate")
    [both, left, right] = ["orders --compare", "orders", "plan"].map(
      arguments => cattle_tracks(run_command("{arguments} --herd 3 --seed 7").stdout)
    ) else panic("there are three")
    expect both == left + right and left != right
  })
}

test "a plan with no orders can't be compared" with scenarios {
  with_tool(() => {
    expect run_command("plan -o clip.svg --compare")
      == refusal("--compare needs orders, and the plan has none")
    expect read_file("clip.svg") is none
  })
}

test "--light changes the clip, and not the exit code, the message or a refusal" with scenarios {
  (arguments, exit_code) = each(
    ("plan --herd 3", 0),
    ("orders --herd 3 --compare", 0),
    ("plan --time-limit 10.5s --speed 1", 1),
    ("plan --time-limit 0s", 1),
    ("plan --compare", 2),
    ("plan --herd 900", 2),
    ("plan --herd 1 -o nowhere/clip.svg", 3),
  )
  with_tool(() => {
    write_file("orders", "{two_paddocks}\norder 2 0:00 0:40 walk 40,25 blocking the gate")
    (full, light) = (run_command(arguments), run_command("{arguments} --light"))
    expect Int(light.exit_code) == exit_code and light.exit_code == full.exit_code
    expect light.stderr == full.stderr
    expect if exit_code < 2 { 0 < light.stdout.size < full.stdout.size } else { light.stdout == "" }
  })
}

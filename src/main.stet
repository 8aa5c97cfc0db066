import cli
import io
import system
import ./clip
import ./drive { Settings }
import ./plan { Plan, PlanError }
import ./ranch { Ranch }
import ./recording { Recording }
import ./timeline { Detail, Speed }

type Count = Int where it >= 1, "must be at least 1"
type FlightZone = F64 where 0 < it <= 1_000_000, "must be more than 0 meters, and at most 1000000"
type TimeLimit = Duration where it >= 0s, "can't be negative"

// Simulates riders driving a herd through the gates of a plan, and draws it as an animated SVG.
data Options {
  plan: cli.FileOrDash,          // the fences, gates and pen, or - to read standard input
  out: cli.File?,                // save the SVG here, and don't print it
  herd: Count = 24,              // how many animals, counting the plan's strays
  flight_zone: FlightZone = 10,  // how close a rider can come before animals walk away
  riders: Count = 3,             // how many riders
  seed: Int = 1,                 // another seed gives another drive
  time_limit: TimeLimit = 30m,   // how long the riders keep trying
  speed: Speed = 5,              // how many times faster than life the clip plays
  compare: Bool,                 // show the drive with the plan's orders beside the one without
  light: Bool,                   // write a smaller clip, which glides from second to second
}

Options is cli.Cli {
  plan as "PLAN", out as "-o --out", flight_zone as "--flight-zone METERS"
}

const unfinished_code: u8 = 1
const bad_input_code: u8 = 2
const lost_output_code: u8 = 3

fn main() -> u8 {
  options = cli.read<Options>("herding") catch e { return cli.report(e) }
  make_clip(options) catch e {
    match e {
      PlanError(mistake) => {
        line = if mistake.line_number is some(number) { "line {number}: " } else { "" }
        report(bad_input_code, "{line}{mistake.message}")
      }
      io.Error(reason) => report(bad_input_code, "{reason}")
    }
  }
}

fn make_clip(options: Options) -> u8 {
  bytes = read_plan(options)
  drawing = plan.parse(bytes.utf8() else fail plan.mistake("the plan isn't UTF-8 text"))
  if options.compare and drawing.orders.is_empty() {
    fail plan.mistake("--compare needs orders, and the plan has none")
  }

  ranch = Ranch(drawing)
  settings = Settings {
    herd_size: options.herd,
    rider_count: options.riders,
    flight_zone: options.flight_zone,
    time_limit: options.time_limit,
    seed: options.seed,
  }

  recording = drive.run(drawing, ranch, settings)
  detail: Detail = if options.light { :light } else { :full }
  (svg, message) = if options.compare {
    other = drive.run(Plan { ..drawing, orders: [] }, ranch, settings)
    (
      clip.draw_both(drawing, settings, ranch, recording, other, options.speed, detail),
      "{outcome(recording)}; without orders: {outcome(other)}",
    )
  } else {
    advice = if recording.is_finished() {
      ""
    } else {
      ". Try more --riders, or a longer --time-limit"
    }

    (
      clip.draw(drawing, settings, ranch, recording, options.speed, detail),
      "{outcome(recording)}{advice}",
    )
  }

  io.save_or_print(options.out?.path(), add => add(svg)) catch e {
    return report(lost_output_code, "the clip wasn't written: {e}")
  }

  report(if recording.is_finished() { 0 } else { unfinished_code }, message)
}

fn outcome(recording: Recording) -> Text {
  ending = if recording.is_finished() { "drive finished" } else { "out of time" }
  last = recording.now()
  "{ending}: {recording.penned_count(last)} of {last.cattle.size} in the pen"
}

fn read_plan(options: Options) -> List<u8> {
  if options.plan.path() is some(path) {
    refuse_to_overwrite(io.stat(path), options.out)
    return io.reader(path).read_all()
  }

  redirected = io.open_stdin() else return io.read_stdin()
  refuse_to_overwrite(redirected.stat(), options.out)
  redirected.read_all()
}

fn refuse_to_overwrite(plan_file: io.Stat?, out: cli.File?) {
  (some(source), some(target)) = (plan_file, out) else return
  if io.stat(target.path()) is some(existing) and existing.is_same_file(source) {
    fail plan.mistake("--out would overwrite the plan")
  }
}

fn report(exit_code: u8, message: Str) -> u8 {
  io.report(exit_code, "herding: {system.unquoted_line(message)}")
}

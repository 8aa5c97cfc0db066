// Runs a drive from its start until the herd is penned or time is up.
import random
import vectors { vec2 }
import ./crowd
import ./foreman { Foreman }
import ./geometry { Point }
import ./herd { Herd }
import ./meters
import ./orders { obeys }
import ./plan { Plan, mistake, order_mistake }
import ./ranch { Ranch }
import ./recording { Recording, frame_seconds, frames_per_second }
import ./riding { Riders }
import ./roster { Roster }

// Meters between neighbors at the start.
const cattle_spacing = 3.0
const rider_spacing = 4.0

// The herd's size includes the plan's strays.
pub data Settings {
  herd_size: Int,
  rider_count: Int,
  flight_zone: F64,
  time_limit: Duration,
  seed: Int,
} where herd_size >= 1, rider_count >= 1, flight_zone > 0

pub fn run(drawing: Plan, ranch: Ranch, settings: Settings) -> Recording {
  // A recording lets nobody cross its barriers, which are the fences and the closed gaps.
  claim if succeeds {
    result.barriers == ranch.fences + ranch.closed_gaps
      and result.pen == ranch.pen
      and result.gateways == ranch.gates.map(gate => gate.gateway)
  }

  // It has the herd and the crew that were asked for, with the strays where they were drawn.
  claim if succeeds {
    every frame in result.frames {
      frame.cattle.size == settings.herd_size and frame.riders.size == settings.rider_count
    }
  }

  claim if succeeds { result.frames[0].cattle.ends_with(drawing.strays) }

  // A rider is under orders, and so has no job, for just the steps that begin while one of theirs
  // is in force. The first frame goes with the first step.
  claim if succeeds {
    every t, frame in result.frames {
      obeys(frame.roster.jobs, drawing.orders, max(t - 1, 0) / frames_per_second)
    }
  }

  // The riders don't give up early, and don't go on once the herd is in.
  claim if succeeds {
    result.is_finished()
      or F64(result.frames.size) * frame_seconds > settings.time_limit.float_seconds()
  }

  claim if succeeds {
    every frame in result.frames[..result.frames.size - 1] {
      any animal in frame.cattle { not ranch.pen.contains(animal) }
    }
  }

  if drawing.orders.first_where(order => order.rider >= settings.rider_count) is some(order) {
    fail order_mistake(
      order,
      "there's no rider {order.rider + 1}, as --riders is {settings.rider_count}",
    )
  }

  cattle = place_cattle(drawing, ranch, settings)
  (starts, first_roster) = place_riders(drawing, ranch, settings.rider_count)
  gateways = ranch.gates.map(gate => gate.gateway)
  var drive = Recording(ranch.barriers(), gateways, ranch.pen, cattle, starts, first_roster)
  var herd = Herd(ranch, cattle, settings.flight_zone, settings.seed)
  var riders = Riders(ranch, starts, drawing.orders)
  var foreman = Foreman()

  while not drive.is_finished()
      and F64(drive.frames.size) * frame_seconds <= settings.time_limit.float_seconds() {
    invariant every t, frame in drive.frames {
      obeys(frame.roster.jobs, drawing.orders, max(t - 1, 0) / frames_per_second)
    }

    (roster, survey) = foreman.next_roster(drive, drawing.orders, ranch, herd.animals)
    riders_to = riders.next_steps(ranch, herd, survey, roster.jobs)
    drive.advance(herd.next_steps(ranch, riders.spots()), riders_to, roster)
    herd.arrive(ranch, drive.now().cattle)
    riders.arrive(drive.now().riders)
  }

  drive
}

// A rider with an order from 0:00 starts at its first point, and leaves their usual place empty.
fn place_riders(drawing: Plan, ranch: Ranch, count: Int) -> (List<Point>, Roster) {
  claim if succeeds { result.0.size == count and result.1.fits(count, 0) }
  claim if succeeds { obeys(result.1.jobs, drawing.orders, 0) }

  spots = crowd.spread(meters.of(drawing.riders), count, rider_spacing, ranch.shut_routes.barriers)
    else fail mistake("there's no room for {count} riders")
  var roster = Roster(count)
  roster.set_orders(orders.in_force(drawing.orders, count, second: 0))
  starts = List.filled_by(count, rider => match roster.jobs[rider] {
    :ordered(order) => drawing.orders[order].points[0]
    else => meters.nearest_point(spots[rider])
  })

  (starts, roster)
}

fn place_cattle(drawing: Plan, ranch: Ranch, settings: Settings) -> List<Point> {
  claim if succeeds {
    result.size == settings.herd_size and result.ends_with(drawing.strays)
  }

  bunched = settings.herd_size - drawing.strays.size
  if bunched < 0 {
    fail mistake(
      "the plan has {drawing.strays.size} strays, but the whole herd is only {settings.herd_size}"
    )
  }

  barriers = ranch.shut_routes.barriers
  spots = crowd.spread(meters.of(drawing.herd), bunched, cattle_spacing, barriers)
    else fail mistake("there's no room for {bunched} animals where the herd starts")

  // A step each, so that they don't stand in rows, unless it would take one behind a fence's end.
  var rng = random.stream(settings.seed, 1)
  spots.map(spot => {
    moved = ranch.shut_routes.walk(spot, vec2(rng.float(), rng.float()) - 0.5)
    is_in_sight = ranch.shut_routes.is_in_sight(meters.of(drawing.herd), moved)
    meters.nearest_point(if is_in_sight { moved } else { spot })
  }) + drawing.strays
}

// The history of a drive, and the only place where anything moves. The herd and the crew say where
// they'd like to step, and this module lets them or not, and counts them through the gates.
import ./geometry { Crossing, Point, Rectangle, Segment, meet, passes, segment }
import ./roster { Roster }

pub const frames_per_second = 4
pub const frame_seconds = 1 / F64(frames_per_second)

// Only cattle are counted.
pub data Tally { forward: Int = 0, backward: Int = 0 }

pub fn Tally.net(self) -> Int { @forward - @backward }

// One instant. Between two frames, everyone moves in a straight line.
pub data Frame { cattle: List<Point>, riders: List<Point>, roster: Roster, tallies: List<Tally> }

pub type Recording {
  // The fences, and a line across each closed gap.
  pub readonly barriers: List<Segment>,
  pub readonly gateways: List<Segment>,
  pub readonly pen: Rectangle,
  pub readonly frames: List<Frame>,
}
  claim @frames.size > 0

  // Nobody appears or vanishes.
  claim every frame in @frames {
    frame.cattle.size == @frames[0].cattle.size
      and frame.riders.size == @frames[0].riders.size
      and frame.tallies.size == @gateways.size
  }

  // Each rider has one job or order, and nobody is after an animal that isn't there.
  claim every frame in @frames { frame.roster.fits(frame.riders.size, frame.cattle.size) }

  // No animal or rider crosses a fence, or goes through a closed gap.
  claim every t in 1..@frames.size {
    touches_no_barrier(@frames[t - 1].cattle, @frames[t].cattle, @barriers)
      and touches_no_barrier(@frames[t - 1].riders, @frames[t].riders, @barriers)
  }

  // At every moment, each gate's tally has all the crossings so far.
  claim every t in 0..@frames.size { is_tallied(@frames, t, @gateways) }

pub fn Recording.new(
  take barriers: List<Segment>,
  take gateways: List<Segment>,
  pen: Rectangle,
  take cattle: List<Point>,
  take riders: List<Point>,
  take roster: Roster,
) -> Recording {
  proved require roster.fits(riders.size, cattle.size)
  claim result.barriers == old barriers and result.gateways == old gateways and result.pen == pen
  claim result.frames.size == 1
  claim result.frames[0].cattle == old cattle and result.frames[0].riders == old riders
  claim result.frames[0].roster == old roster

  tallies = List.filled(gateways.size, Tally {})
  Recording { barriers, gateways, pen, frames: [Frame { cattle, riders, roster, tallies }] }
}

pub fn Recording.now(self) -> read Frame { @frames[@frames.size - 1] }

// Adds a frame, in which everyone has stepped to where they asked, unless a barrier is in the way.
pub fn Recording.advance(edit self, cattle_to: [Point], riders_to: [Point], take roster: Roster) {
  require cattle_to.size == @now().cattle.size, riders_to.size == @now().riders.size
  proved require roster.fits(riders_to.size, cattle_to.size)
  claim @frames.size == old @frames.size + 1
  claim @barriers == old @barriers and @gateways == old @gateways and @pen == old @pen

  // The past stays as it was.
  claim @frames[..old @frames.size] == old @frames

  claim @now().roster == old roster
  claim moved_as_asked(old @now().cattle, cattle_to, @now().cattle, @barriers)
  claim moved_as_asked(old @now().riders, riders_to, @now().riders, @barriers)

  before = @now()
  cattle = stepped(before.cattle, cattle_to, @barriers)
  riders = stepped(before.riders, riders_to, @barriers)
  tallies = List.filled_by(@gateways.size, gate => {
    before.tallies[gate].after_steps(@gateways[gate], before.cattle, cattle)
  })

  @frames.push(Frame { cattle, riders, roster, tallies })
}

pub fn Recording.penned_count(self, frame: Frame) -> Int {
  claim result == frame.cattle.count(animal => {
    @pen.left < animal.x < @pen.right and @pen.top < animal.y < @pen.bottom
  })

  frame.cattle.count(animal => @pen.contains(animal))
}

pub fn Recording.is_finished(self) -> Bool {
  claim result == every animal in @frames[@frames.size - 1].cattle {
    @pen.left < animal.x < @pen.right and @pen.top < animal.y < @pen.bottom
  }

  @now().cattle.all(animal => @pen.contains(animal))
}

fn stepped(from: [Point], to: [Point], barriers: [Segment]) -> List<Point> {
  require from.size == to.size
  claim result.size == from.size and touches_no_barrier(from, result, barriers)
  claim moved_as_asked(from, to, result, barriers)

  List.filled_by(from.size, i => if segment(from[i], to[i]).is_clear_of(barriers) {
    to[i]
  } else {
    from[i]
  })
}

fn Tally.after_steps(self, gateway: Segment, from: [Point], to: [Point]) -> Tally {
  require from.size == to.size
  claim result.forward == @forward + crossings(gateway, :forward, from, to)
  claim result.backward == @backward + crossings(gateway, :backward, from, to)

  var tally = self
  for i in 0..from.size {
    match gateway.crossing(segment(from[i], to[i])) {
      some(:forward) => tally.forward += 1
      some(:backward) => tally.backward += 1
      none => {}
    }
  }

  tally
}

spec fn touches_no_barrier(from: [Point], to: [Point], barriers: [Segment]) -> Bool {
  from.size == to.size and every i in 0..from.size {
    from[i] == to[i] or every barrier in barriers { not meet(segment(from[i], to[i]), barrier) }
  }
}

// Only a barrier holds anyone back, and then they stay where they were.
spec fn moved_as_asked(from: [Point], asked: [Point], now: [Point], barriers: [Segment]) -> Bool {
  from.size == asked.size == now.size and every i in 0..from.size {
    if any barrier in barriers { meet(segment(from[i], asked[i]), barrier) } {
      now[i] == from[i]
    } else {
      now[i] == asked[i]
    }
  }
}

// How many animals go through the gateway that way between two frames.
spec fn crossings(gateway: Segment, way: Crossing, from: [Point], to: [Point]) -> Int {
  if from.size != to.size { return 0 }
  range_list(0, from.size)
    .sum(i => if passes(segment(from[i], to[i]), gateway, way) { 1 } else { 0 })
}

spec fn crossings_until(frames: [Frame], t: Int, gateway: Segment, way: Crossing) -> Int {
  if t <= 0 or t >= frames.size { return 0 }
  crossings_until(frames, t - 1, gateway, way)
    + crossings(gateway, way, frames[t - 1].cattle, frames[t].cattle)
}

spec fn is_tallied(frames: [Frame], t: Int, gateways: [Segment]) -> Bool {
  0 <= t < frames.size
    and frames[t].tallies.size == gateways.size
    and every gate, gateway in gateways {
      frames[t].tallies[gate].forward == crossings_until(frames, t, gateway, :forward)
        and frames[t].tallies[gate].backward == crossings_until(frames, t, gateway, :backward)
    }
}

// Each gate's tally equals forward crossings minus backward ones.
pub proof fn tally_is_forward_minus_backward(drive: Recording, t: Size, gate: Size) {
  require t < drive.frames.size, gate < drive.gateways.size
  claim drive.frames[t].tallies[gate].net()
    == crossings_until(drive.frames, t, drive.gateways[gate], :forward)
      - crossings_until(drive.frames, t, drive.gateways[gate], :backward)
}

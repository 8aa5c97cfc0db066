import ./drive { Settings }
import ./fixtures { Degrees, Few, Zone, alley, defaults, drive_of, two_far_strays, usual, written }
import ./recording { Recording }

// The only place to get out of a stray's way, short of riding back up the chute, is a small pen.
const chute = """
  field 200 60
  fence 110,0 130,27 170,27
  fence 110,60 130,33 170,33
  pen 170,23 184,37
  gate 170,27 170,33
  herd 100,30
  stray 5,5
  riders 80,30
  """

// In meters.
type Depth = Int where 10 <= it <= 29

// Gives each waiting rider ten seconds to get out of the way.
fn expect_waiting_riders_keep_off(drive: Recording, flight_zone: F64) {
  for t in 40..drive.frames.size {
    frame = drive.frames[t]
    strays = frame.cattle.filter(at => not drive.pen.contains(at))
    for rider, at in frame.riders {
      if drive.frames[t - 40..t].any(earlier => earlier.roster.jobs[rider] != :wait) { continue }
      expect strays.all(stray => meters.distance(meters.of(at), meters.of(stray)) >= flight_zone)
    }
  }
}

fn expect_no_waiting_rider_ousts_an_animal(drive: Recording, flight_zone: F64) {
  for t in 1..drive.frames.size {
    before = drive.frames[t - 1]
    for animal, from in before.cattle {
      if not drive.pen.contains(from) or drive.pen.contains(drive.frames[t].cattle[animal]) {
        continue
      }

      for rider, at in before.riders {
        expect before.roster.jobs[rider] != :wait
          or meters.distance(meters.of(at), meters.of(from)) >= flight_zone
      }
    }
  }
}

test "waiting riders keep the last stray outside their flight zones, even in an alley" {
  drive = drive_of(each(alley, two_far_strays), Settings { ..defaults, seed: each(1..=3) })
  expect drive.frames.count(frame => frame.roster.jobs.has(:wait)) > 40
  expect_waiting_riders_keep_off(drive, 10)
}

// The fences leave room all around the pen, even for the largest flight zone.
test "waiting riders keep out of a stray's way, wherever it comes from" (
  degrees: Degrees,
  herd_size: Few,
  rider_count: Few,
  zone: Zone,
  seed: Int,
) {
  text = """
    field 400 400
    pen 190,190 210,210
    gate 190,196 190,204
    herd 178,200
    stray {written(vec2(200.0, 200.0) + meters.turned(vec2(90.0, 0.0), F64(degrees)))}
    riders 160,200
    """
  drive = drive_of(text, Settings {
    ..usual,
    herd_size: herd_size + 1,
    rider_count,
    flight_zone: F64(zone),
    seed,
  })

  expect_waiting_riders_keep_off(drive, F64(zone))
  expect drive.is_finished()
}

test "waiting riders don't crowd into a small pen and push the cattle out" {
  drive =
    drive_of(chute, Settings { ..defaults, rider_count: 4, flight_zone: 20, seed: each(17, 24) })
  expect_no_waiting_rider_ousts_an_animal(drive, 20)
  expect drive.is_finished()
}

test "waiting riders neither block a chute nor push cattle out of the pen at its end" (
  depth: Depth,
  herd_size: Few,
  rider_count: Few,
  zone: Zone,
  seed: Int,
) {
  drive = drive_of(chute.replace("184,37", "{170 + depth},37"), Settings {
    ..usual,
    herd_size: 2 * herd_size,
    rider_count,
    flight_zone: F64(zone),
    seed,
  })

  expect_no_waiting_rider_ousts_an_animal(drive, F64(zone))
  expect drive.is_finished()
}

import vectors { vec2 }
import ./debrief
import ./faults { Turn, displaced, frozen, good_log, with_burst, without }
import ./pilot { Pilot, circle_through }
import ./wild { remove }

type Count = Int where 1 <= it <= 100
type Altimeter = working | stuck | zero

test "a freeze costs just its repeats, wherever it is and whatever their altitudes" (
  counts: (Count, Count, Count),
  turn: Turn,
  altimeter: Altimeter,
) {
  (before, repeats, after) = counts
  seconds = each(1, 4, 12)

  // In this wind, even circles never take the glider back to where it froze.
  var pilot = Pilot { log_every_ms: seconds * 1000, wind: vec2(36.0, 0.0) }
  pilot.fly((before + 1 + repeats + after) * seconds, F64(turn), climb: 2.0)
  var log = frozen(pilot.readings, before, repeats)
  for at in before + 1..=before + repeats {
    match altimeter {
      :working => {}
      :stuck => log[at].altitude_cm = log[before].altitude_cm
      :zero => log[at].altitude_cm = 0
    }
  }

  expect remove(log) == without(pilot.readings, before + 1, repeats)
}

test "a receiver that freezes again and again keeps each new position" (repeats: [Count; 5]) {
  var pilot = Pilot {}
  pilot.fly(repeats.sum() + 7)
  var log = copy pilot.readings, first = 1
  for count in repeats {
    log = frozen(log, first, count)
    first += count + 1
  }

  expect remove(log) == log.filter(reading => pilot.readings.has(reading))
}

test "it's a freeze only if the steps in and out each cover 10 m, at 10 m/s" {
  steps = [(10.01, 1000, true), (9.99, 500, false), (20.01, 2000, true), (19.99, 2000, false)]
  (meters_in, ms_in, is_fast_in) = each(steps)
  (meters_out, ms_out, is_fast_out) = each(steps)
  var log: List<Reading> = [Reading { ms: 0, latitude: 47.0, longitude: 8.0, altitude_cm: 0 }]
  for (north, ms) in [(meters_in, ms_in), (0.0, 1000), (meters_out, ms_out)] {
    last = log[log.size - 1]
    log.push(Reading { ..displaced(last, north), ms: last.ms + ms })
  }

  expect remove(log) == if is_fast_in and is_fast_out { without(log, 2, 1) } else { log }
}

test "a position that changes at all isn't frozen" {
  var log = frozen(good_log(), first: 100, count: 1)
  if each(true, false) { log[101].latitude += 1e-9 } else { log[101].longitude += 1e-9 }
  expect remove(log) == log
}

test "a spike or a burst in a freeze goes with it" {
  good = good_log()
  (first, count, north) = (each(100, 200), each(1, 3), each(400.0, 5000.0))
  log = with_burst(frozen(good, first, 35), first + 15, count, north, 0.0)
  expect remove(log) == without(good, first + 1, 35)
}

test "a distant position goes, even if it's repeated for most of the log" {
  good = good_log()
  log = frozen(with_burst(good, 70, 1, 500_000.0, 0.0), first: 70, count: 159)
  expect remove(log) == without(good, 70, 160)
}

type BurstSize = Int where 0 <= it <= 4

test "a glider that's standing still keeps its readings between wild ones" (
  bursts: [BurstSize; 6],
) {
  seconds = each(1, 4)
  var pilot = Pilot { log_every_ms: seconds * 1000 }
  for airspeed in [0.0, 25.0, 0.0] {
    pilot.airspeed = airspeed
    pilot.fly(100 * seconds, climb: 0.0)
  }

  var log = copy pilot.readings
  for k, first in [0, 30, 60, 230, 260, 300 - bursts[5]] {
    log = with_burst(log, first, bursts[k], north: F64(k + 1) * 500_000.0, up: 0.0)
  }

  expect remove(log) == log.filter(reading => pilot.readings.has(reading))
}

test "a glider that's standing still keeps its readings between two small spikes" {
  var pilot = Pilot { airspeed: 0.0 }
  pilot.fly(300, climb: 0.0)
  log = with_burst(with_burst(pilot.readings, 100, 1, 60.0, 0.0), 200, 1, 60.0, 0.0)
  expect remove(log) == without(without(pilot.readings, 200, 1), 100, 1)
}

test "a receiver that freezes in a thermal leaves a gap" {
  var pilot = circle_through([(208, 1.5)])
  pilot.readings = frozen(pilot.readings, first: 74, count: 20)
  expect debrief.text(pilot.flight()) == """
      Start     Time  What     Height   m/s  Notes
    0:00:00  0:01:02  Glide 1   -62 m  -1.0  distance 1.5 km, glide ratio 25:1
    0:01:02  0:01:26  Climb 1  +129 m  +1.5  circles 3, strongest side none, wind calm
    0:02:28  0:00:42  Gap 1                  +63 m that isn't counted
    0:03:10  0:01:28  Climb 2  +112 m  +1.3  circles 3, strongest side none, wind calm
    0:04:38  0:01:02  Glide 2   -62 m  -1.0  distance 1.5 km, glide ratio 25:1

    Climbed         +241 m
    Glides          -124 m
    Wasted circles  0 m
    Best climb      Climb 1, at +1.5 m/s
    Steepest glide  Glide 1, at 25:1
    Gaps            1, lasting 0:00:42
    Wind            calm

    151 readings kept, and 20 removed as wild or repeated.

    """
}

import ./faults { Interval, displaced, good_log, sparse_log, with_burst, with_errors, without }
import ./pilot { Pilot }
import ./wild { remove }

test "a burst of wild readings goes, at the start, in the middle or at the end" {
  good = good_log()
  count = each(1, 2, 3, 20)
  first = each(0, 100, 200, good.size - count)
  (north, up) = each((5000.0, 0.0), (-2_000_000.0, 0.0), (0.0, 900.0))
  expect remove(with_burst(good, first, count, north, up)) == without(good, first, count)
}

test "in a sparse log, a burst goes, at the start, in the middle or at the end" {
  good = sparse_log()
  count = each(1, 2, 3, 14)
  (north, up) = each((800.0, 0.0), (5000.0, 0.0), (-2_000_000.0, 0.0), (0.0, 150.0), (0.0, -900.0))
  for first in [0, 20, 100, good.size - count] {
    expect remove(with_burst(good, first, count, north, up)) == without(good, first, count)
  }
}

test "a burst goes even if the glider could have flown one of its two jumps" {
  good = sparse_log(heading: each(0.0, 180.0))
  count = each(2, 3, 10)
  (north, up) = each((600.0, 0.0), (700.0, 0.0), (0.0, 130.0), (0.0, -130.0))
  for first in [12, 40] {
    expect remove(with_burst(good, first, count, north, up)) == without(good, first, count)
  }
}

test "a burst in a sparse log of tight circles doesn't take the reading beside it" {
  good = sparse_log(turn: 24.0)
  (count, north) = (each(2, 3), each(800.0, -800.0, 1000.0))
  for first in 100..115 {
    expect remove(with_burst(good, first, count, north, 0.0)) == without(good, first, count)
  }

  // A smaller one may be flown, and so may stay, but the good readings still do.
  for first in 100..115 {
    kept = remove(with_burst(good, first, count, north.sign() * 550.0, 0.0))
    expect without(good, first, count).all(reading => kept.has(reading))
  }
}

test "a burst that follows a silence goes, and the good readings after it stay" {
  good = without(good_log()[..200], 100, 30)
  expect remove(with_burst(good, 100, 5, 0.0, 200.0)) == without(good, 100, 5)
}

test "a distant burst goes, and nothing else, however often the log is written" (
  seconds: Interval,
) {
  var pilot = Pilot { log_every_ms: seconds * 1000 }
  pilot.fly(20 * seconds)
  (good, count) = (pilot.readings, each(1, 2, 5))
  for first in [0, 8, 20 - count] {
    expect remove(with_burst(good, first, count, 500_000.0, 0.0)) == without(good, first, count)
  }
}

test "a long spell of scattered readings doesn't cut the flight in two" {
  good = good_log(each(1000, 4000))
  third = good.size / 3
  north = List.filled_by(third, k => F64((third + k) % 7 + 1) * 50_000.0)
  expect remove(with_errors(good, third, north)) == without(good, third, third)
}

test "an altimeter that's reset costs no readings" {
  log = good_log(each(1000, 4000))
    .map(reading => displaced(reading, up: if reading.ms < 200_000 { 0.0 } else { 300.0 }))
  expect remove(log) == log
}

test "of a jump that lasts, both sides are kept up to 10 km, and beyond that only the longer" {
  good = good_log()
  near = with_burst(good, 0, 100, north: -9900.0, up: 0.0)
  expect remove(near) == near
  expect remove(with_burst(good, 0, 100, north: -10_100.0, up: 0.0)) == good[100..]
}

test "under a minute of readings goes if it's over an hour from the rest" {
  (seconds, silence, is_kept) = each((50, 3590, true), (50, 3610, false), (70, 3610, true))
  var pilot = Pilot { airspeed: 0.0 }
  pilot.fly(seconds, climb: 0.0)
  pilot.ms += silence * 1000
  pilot.fly(300, climb: 0.0)
  expect remove(pilot.readings) == pilot.readings[(if is_kept { 0 } else { seconds })..]
}

test "a log of a reading every 12 seconds keeps a second flight of 10 minutes" {
  var pilot = Pilot { log_every_ms: 12_000 }
  pilot.fly(1200)
  pilot.ms += 7_200_000
  pilot.fly(600, climb: 1.0)
  expect remove(pilot.readings).size == 150
}

test "a log of a reading every 12 seconds keeps both sides of a reset altimeter" {
  var pilot = Pilot { log_every_ms: 12_000 }
  pilot.fly(1200)
  pilot.altitude += 500.0
  pilot.fly(1200)
  expect remove(pilot.readings).size == 200
}

type Minutes = Int where 3 <= it <= 10

test "minutes of flying are kept beyond a jump or a silence, however often they're logged" (
  seconds: Interval,
  before: Minutes,
  after: Minutes,
) {
  (north, up, silence_ms) = each((0.0, 500.0, 0), (2000.0, 0.0, 0), (0.0, 0.0, 7_200_000))
  var pilot = Pilot { log_every_ms: seconds * 1000 }
  pilot.fly(before * 60)
  pilot.position.y += north
  pilot.altitude += up
  pilot.ms += silence_ms
  pilot.fly(after * 60)
  expect remove(pilot.readings).size == pilot.readings.size
}

test "a reading that's dated years away goes" {
  good = good_log(each(1000, 4000))
  var log = copy good
  log[50].ms = each(-1_000_000_000_000, 1_000_000_000_000)
  expect remove(log) == without(good, 50, 1)
}

test "a few readings that are hours from each other and from the flight all go" {
  good = good_log()
  strays = List.filled_by(4, k => Reading { ..good[k], ms: (k + 1) * 7_200_000 })
  expect remove(good + strays) == good
}

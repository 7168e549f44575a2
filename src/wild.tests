import vectors { vec2 }
import ./faults { displaced, frozen, with_burst, with_errors, without }
import ./pilot { Pilot }

fn good_log(log_every_ms: Int = 1000) -> List<Reading> {
  var pilot = Pilot { log_every_ms }
  pilot.fly(150)
  pilot.fly(150, turn: 24.0, climb: 6.0)
  pilot.readings
}

test "a good log loses nothing, however often it's written" {
  good = good_log(each(100, 1000, 4000, 12_000, 60_000))
  expect remove(good) == good
}

test "a hard pull-up or a sudden turn costs no readings" {
  var pilot = Pilot { log_every_ms: each(1000, 4000), airspeed: 35.0 }
  pilot.fly(40)
  pilot.fly(4, climb: 15.0)
  pilot.fly(4, climb: -17.0)
  pilot.fly(40)

  // Out to one side and back, as a spike would be.
  for heading in [50.0, -50.0] {
    pilot.heading = heading
    pilot.fly(4)
  }

  pilot.heading = 0.0
  pilot.fly(40)
  expect remove(pilot.readings) == pilot.readings
}

test "a small spike goes, and its neighbors stay" {
  good = good_log()
  at = each(1, 2, 100, 200, 298)
  (north, up) = each((60.0, 0.0), (-100.0, 0.0), (0.0, 20.0), (0.0, -27.0))
  expect remove(with_burst(good, at, 1, north, up)) == without(good, at, 1)
}

test "a small spike goes from a fast glider's log, however often it's written" {
  (log_every_ms, north) = each((200, 30.0), (1000, 60.0), (4000, 200.0))
  var pilot = Pilot { log_every_ms, airspeed: 65.0, heading: each(0.0, 90.0, 180.0) }
  pilot.fly(100)
  expect remove(with_burst(pilot.readings, 12, 1, north, 0.0)) == without(pilot.readings, 12, 1)
}

test "a burst of wild readings goes, at the start, in the middle or at the end" {
  good = good_log()
  count = each(1, 2, 3, 20)
  first = each(0, 100, 200, good.size - count)
  (north, up) = each((5000.0, 0.0), (-2_000_000.0, 0.0), (0.0, 900.0))
  expect remove(with_burst(good, first, count, north, up)) == without(good, first, count)
}

// Five minutes of straight flight, and five of circles, with a reading every 4 seconds.
fn sparse_log(turn: F64 = 15.0, heading: F64 = 0.0) -> List<Reading> {
  var pilot = Pilot { log_every_ms: 4000, wind: vec2(6.0, 0.0), heading }
  pilot.fly(300)
  pilot.fly(300, turn, climb: 2.0)
  pilot.readings
}

test "in a sparse log, a spike goes, and its neighbors stay" {
  good = sparse_log(turn: each(15.0, -24.0))
  (north, up) = each((400.0, 0.0), (-550.0, 0.0), (3000.0, 0.0), (0.0, 100.0), (0.0, -130.0))
  for at in [1, 2, 40, 74, 75, 100, 101, 102, 103, 104, 105, 147, 148] {
    expect remove(with_burst(good, at, 1, north, up)) == without(good, at, 1)
  }
}

test "in a sparse log, a burst goes, at the start, in the middle or at the end" {
  good = sparse_log()
  count = each(1, 2, 3, 14)
  (north, up) = each((800.0, 0.0), (5000.0, 0.0), (-2_000_000.0, 0.0), (0.0, 150.0), (0.0, -900.0))
  for first in [0, 20, 100, good.size - count] {
    expect remove(with_burst(good, first, count, north, up)) == without(good, first, count)
  }
}

test "a burst goes even if the glider could have flown one of its two jumps" {
  good = sparse_log(heading: each(0.0, 180.0))
  count = each(2, 3, 10)
  (north, up) = each((600.0, 0.0), (700.0, 0.0), (0.0, 130.0), (0.0, -130.0))
  for first in [12, 40] {
    expect remove(with_burst(good, first, count, north, up)) == without(good, first, count)
  }
}

test "a burst in a sparse log of tight circles doesn't take the reading beside it" {
  good = sparse_log(turn: 24.0)
  (count, north) = (each(2, 3), each(800.0, -800.0, 1000.0))
  for first in 100..115 {
    expect remove(with_burst(good, first, count, north, 0.0)) == without(good, first, count)
  }

  // A smaller one may be flown, and so may stay, but the good readings still do.
  for first in 100..115 {
    kept = remove(with_burst(good, first, count, north.sign() * 550.0, 0.0))
    expect without(good, first, count).all(reading => kept.has(reading))
  }
}

// In fortieths of 7 m north, or of 3 m up.
type Noise = Int where -40 <= it <= 40

test "noise costs no readings, even near a reset altimeter" (noise: [(Noise, Noise); 30]) {
  good = good_log(each(100, 1000, 4000))
  middle = good.size / 2
  reset = with_burst(good, middle, good.size - middle, north: 0.0, up: each(0.0, 300.0))
  north = noise.map(((fortieths, _)) => F64(fortieths) / 40.0 * 7.0)
  up = noise.map(((_, fortieths)) => F64(fortieths) / 40.0 * 3.0)
  log = with_errors(reset, middle - 15, north, up)
  expect remove(log) == log
}

test "a long spell of scattered readings doesn't cut the flight in two" {
  good = good_log(each(1000, 4000))
  third = good.size / 3
  north = List.filled_by(third, k => F64((third + k) % 7 + 1) * 50_000.0)
  expect remove(with_errors(good, third, north)) == without(good, third, third)
}

test "an altimeter that's reset costs no readings" {
  log = good_log(each(1000, 4000))
    .map(reading => displaced(reading, up: if reading.ms < 200_000 { 0.0 } else { 300.0 }))
  expect remove(log) == log
}

test "of a jump that lasts, both sides are kept up to 10 km, and beyond that only the longer" {
  good = good_log()
  near = with_burst(good, 0, 100, north: -9900.0, up: 0.0)
  expect remove(near) == near
  expect remove(with_burst(good, 0, 100, north: -10_100.0, up: 0.0)) == good[100..]
}

test "under a minute of readings goes if it's over an hour from the rest" {
  (seconds, silence, is_kept) = each((50, 3590, true), (50, 3610, false), (70, 3610, true))
  var pilot = Pilot { airspeed: 0.0 }
  pilot.fly(seconds, climb: 0.0)
  pilot.ms += silence * 1000
  pilot.fly(300, climb: 0.0)
  expect remove(pilot.readings) == pilot.readings[(if is_kept { 0 } else { seconds })..]
}

test "a log of a reading every 12 seconds keeps a second flight of 10 minutes" {
  var pilot = Pilot { log_every_ms: 12_000 }
  pilot.fly(1200)
  pilot.ms += 7_200_000
  pilot.fly(600, climb: 1.0)
  expect remove(pilot.readings).size == 150
}

test "a log of a reading every 12 seconds keeps both sides of a reset altimeter" {
  var pilot = Pilot { log_every_ms: 12_000 }
  pilot.fly(1200)
  pilot.altitude += 500.0
  pilot.fly(1200)
  expect remove(pilot.readings).size == 200
}

type Interval = Int where 1 <= it <= 60
type Minutes = Int where 3 <= it <= 10

test "minutes of flying are kept beyond a jump or a silence, however often they're logged" (
  seconds: Interval,
  before: Minutes,
  after: Minutes,
) {
  (north, up, silence_ms) = each((0.0, 500.0, 0), (2000.0, 0.0, 0), (0.0, 0.0, 7_200_000))
  var pilot = Pilot { log_every_ms: seconds * 1000 }
  pilot.fly(before * 60)
  pilot.position.y += north
  pilot.altitude += up
  pilot.ms += silence_ms
  pilot.fly(after * 60)
  expect remove(pilot.readings).size == pilot.readings.size
}

test "a distant burst goes, and nothing else, however often the log is written" (
  seconds: Interval,
) {
  var pilot = Pilot { log_every_ms: seconds * 1000 }
  pilot.fly(20 * seconds)
  (good, count) = (pilot.readings, each(1, 2, 5))
  for first in [0, 8, 20 - count] {
    expect remove(with_burst(good, first, count, 500_000.0, 0.0)) == without(good, first, count)
  }
}

test "of two readings with one time and one position, the first is kept" {
  good = good_log()
  expect remove(good + with_burst(good, 0, good.size, north: 0.0, up: each(1.0, -1.0))) == good
}

test "a reading on the equator or at Greenwich has a fix" {
  (latitude, longitude) = each((0.0, 8.0), (51.0, 0.0))
  log = [Reading { ms: 0, latitude, longitude, altitude_cm: 0 }]
  expect remove(log) == log
}

test "readings are sorted, and a repeated time is kept once" {
  good = good_log(each(1000, 4000))
  expect remove(good.reversed() + good) == good
}

test "a reading that's dated years away goes" {
  good = good_log(each(1000, 4000))
  var log = copy good
  log[50].ms = each(-1_000_000_000_000, 1_000_000_000_000)
  expect remove(log) == without(good, 50, 1)
}

test "a burst that follows a silence goes, and the good readings after it stay" {
  good = without(good_log()[..200], 100, 30)
  expect remove(with_burst(good, 100, 5, 0.0, 200.0)) == without(good, 100, 5)
}

test "a few readings that are hours from each other and from the flight all go" {
  good = good_log()
  strays = List.filled_by(4, k => Reading { ..good[k], ms: (k + 1) * 7_200_000 })
  expect remove(good + strays) == good
}

test "a receiver with no fix gives no readings" {
  expect remove(good_log().map(reading => Reading { ..reading, latitude: 0.0, longitude: 0.0 }))
    == []
}

test "any log with a fix keeps a reading" (log: List<Reading>) {
  expect remove(log).is_empty() == not log.any(reading => has_fix(reading))
}

type Count = Int where 1 <= it <= 100
type Turn = Int where -24 <= it <= 24
type Altimeter = working | stuck | zero

test "a freeze costs just its repeats, wherever it is and whatever their altitudes" (
  counts: (Count, Count, Count),
  turn: Turn,
  altimeter: Altimeter,
) {
  (before, repeats, after) = counts
  seconds = each(1, 4, 12)

  // In this wind, even circles never take the glider back to where it froze.
  var pilot = Pilot { log_every_ms: seconds * 1000, wind: vec2(36.0, 0.0) }
  pilot.fly((before + 1 + repeats + after) * seconds, F64(turn), climb: 2.0)
  var log = frozen(pilot.readings, before, repeats)
  for at in before + 1..=before + repeats {
    match altimeter {
      :working => {}
      :stuck => log[at].altitude_cm = log[before].altitude_cm
      :zero => log[at].altitude_cm = 0
    }
  }

  expect remove(log) == without(pilot.readings, before + 1, repeats)
}

test "a receiver that freezes again and again keeps each new position" (repeats: [Count; 5]) {
  var pilot = Pilot {}
  pilot.fly(repeats.sum() + 7)
  var log = copy pilot.readings, first = 1
  for count in repeats {
    log = frozen(log, first, count)
    first += count + 1
  }

  expect remove(log) == log.filter(reading => pilot.readings.has(reading))
}

test "it's a freeze only if the steps in and out each cover 10 m, at 10 m/s" {
  steps = [(10.01, 1000, true), (9.99, 500, false), (20.01, 2000, true), (19.99, 2000, false)]
  (meters_in, ms_in, is_fast_in) = each(steps)
  (meters_out, ms_out, is_fast_out) = each(steps)
  var log: List<Reading> = [Reading { ms: 0, latitude: 47.0, longitude: 8.0, altitude_cm: 0 }]
  for (north, ms) in [(meters_in, ms_in), (0.0, 1000), (meters_out, ms_out)] {
    last = log[log.size - 1]
    log.push(Reading { ..displaced(last, north), ms: last.ms + ms })
  }

  expect remove(log) == if is_fast_in and is_fast_out { without(log, 2, 1) } else { log }
}

test "a position that changes at all isn't frozen" {
  var log = frozen(good_log(), first: 100, count: 1)
  if each(true, false) { log[101].latitude += 1e-9 } else { log[101].longitude += 1e-9 }
  expect remove(log) == log
}

test "a spike or a burst in a freeze goes with it" {
  good = good_log()
  (first, count, north) = (each(100, 200), each(1, 3), each(400.0, 5000.0))
  log = with_burst(frozen(good, first, 35), first + 15, count, north, 0.0)
  expect remove(log) == without(good, first + 1, 35)
}

test "a distant position goes, even if it's repeated for most of the log" {
  good = good_log()
  log = frozen(with_burst(good, 70, 1, 500_000.0, 0.0), first: 70, count: 159)
  expect remove(log) == without(good, 70, 160)
}

type BurstSize = Int where 0 <= it <= 4

test "a glider that's standing still keeps its readings between wild ones" (
  bursts: [BurstSize; 6],
) {
  seconds = each(1, 4)
  var pilot = Pilot { log_every_ms: seconds * 1000 }
  for airspeed in [0.0, 25.0, 0.0] {
    pilot.airspeed = airspeed
    pilot.fly(100 * seconds, climb: 0.0)
  }

  var log = copy pilot.readings
  for k, first in [0, 30, 60, 230, 260, 300 - bursts[5]] {
    log = with_burst(log, first, bursts[k], north: F64(k + 1) * 500_000.0, up: 0.0)
  }

  expect remove(log) == log.filter(reading => pilot.readings.has(reading))
}

test "a glider that's standing still keeps its readings between two small spikes" {
  var pilot = Pilot { airspeed: 0.0 }
  pilot.fly(300, climb: 0.0)
  log = with_burst(with_burst(pilot.readings, 100, 1, 60.0, 0.0), 200, 1, 60.0, 0.0)
  expect remove(log) == without(without(pilot.readings, 200, 1), 100, 1)
}

type Place = Int where 0 <= it < 60

test "a reading that has another's time goes alone, wherever the two are" (
  wrong: Place,
  right: Place,
  seconds: Interval,
) {
  // Either of the two readings before the right one may be the nearer, and so be the one that's
  // kept.
  if right - 2 <= wrong <= right { return }
  var pilot = Pilot { log_every_ms: seconds * 1000 }
  pilot.fly(60 * seconds, climb: -0.5)
  var log = copy pilot.readings
  log[wrong].ms = log[right].ms
  expect remove(log) == without(pilot.readings, wrong, 1)
}

type Meters = Int where 0 <= it <= 5

test "of readings that share a time, the first of the nearest over the ground is kept" (
  errors: [(Meters, Meters); 4],
) {
  good = good_log()[..20]
  at = each(0, 1, 10, 19)
  rivals = errors.map(((north, up)) => displaced(good[at], F64(north), F64(up)))
  nearest = errors.find_min_by(error => error.0) else panic("there are four")
  expect remove(good[..at] + rivals + good[at + 1..])
    == good[..at] + [rivals[if at == 0 { 0 } else { nearest }]] + good[at + 1..]
}

test "a wild reading doesn't cost the good one that shares its time, even if it's nearer" {
  good = good_log()
  wild = displaced(good[100], north: -10.0, up: 900.0)
  expect remove(if each(true, false) { good + [wild] } else { [wild] + good }) == good
}

test "a wild reading doesn't decide between the two that follow it" {
  good = good_log()
  log = with_burst(good, 99, 1, 5000.0, 0.0) + [displaced(good[100], north: each(5.0, 5000.0))]
  expect remove(log) == without(good, 99, 1)
}

type Step = Int where 1 <= it <= 4
type Error = Int where 200 <= it <= 500
type Repeats = Int where 1 <= it <= 20

// In tenths of a meter a second.
type Rate = Int where -50 <= it <= 60

data Level { meters: Error, is_low: Bool, repeats: Repeats }

// At least 60 errors in altitude. Each lasts for its `repeats`, or else for one reading.
fn errors_of(levels: [Level; 60], are_held: Bool) -> List<F64> {
  levels.flat_map(level => {
    up = F64(if level.is_low { -level.meters } else { level.meters })
    List.filled(if are_held { level.repeats } else { 1 }, up)
  })
}

fn steady_flight(step: Step, turn: F64, rate: Rate) -> List<Reading> {
  var pilot = Pilot { log_every_ms: step * 1000, wind: vec2(6.0, 0.0) }
  pilot.fly(300, turn, climb: F64(rate) / 10.0)
  pilot.readings
}

test "any burst of up to a minute, 200 to 500 m too high or low, leaves just the good readings" (
  levels: [Level; 60],
  step: Step,
  seconds: Interval,
  rate: Rate,
) {
  good = steady_flight(step, 0.0, rate)
  (first, count) = (120 / step, each(seconds, 60) / step)
  errors = errors_of(levels, are_held: each(true, false))
  expect remove(with_errors(good, first, up: errors[..count])) == without(good, first, count)
}

type WildCount = Int where 1 <= it <= 12
type GoodCount = Int where 1 <= it <= 3

test "any minute of close bursts leaves just the good readings, in a thermal too" (
  levels: [Level; 60],
  counts: [(WildCount, GoodCount); 30],
  step: Step,
  turn: Turn,
  rate: Rate,
) {
  good = steady_flight(step, F64(turn), rate)
  are_wild = counts.flat_map(((wild, tame)) => List.filled(wild, true) + List.filled(tame, false))
  (errors, is_even, is_sideways) = (errors_of(levels, false), each(true, false), each(true, false))
  meters = List.filled_by(60 / step, k => {
    if not are_wild[k] { 0.0 } else if is_even { errors[0] } else { errors[k] }
  })

  log = if is_sideways {
    with_errors(good, 120 / step, north: meters.map(error => error * 10.0))
  } else {
    with_errors(good, 120 / step, up: meters)
  }

  expect remove(log) == log.filter(reading => good.has(reading))
}

test "a lone good reading isn't lost with a wild one that's nearly level with it" {
  good = steady_flight(4, 0.0, 40)
  errors = [400, 500, 500, 0, 400, 400, 400, 400, 400, 200, 500, 500, 400, 500]
  log = with_errors(good, 30, up: errors.map(down => F64(-down)))
  expect remove(log) == without(without(good, 34, 10), 30, 3)
}

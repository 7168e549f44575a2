import ./pilot { Pilot, displaced }

fn good_log(log_every_ms: Int = 1000) -> List<Reading> {
  var pilot = Pilot { log_every_ms }
  pilot.fly(150)
  pilot.fly(150, turn: 24.0, climb: 6.0)
  pilot.readings
}

fn without(readings: [Reading], first: Int, count: Int) -> List<Reading> {
  readings[..first] + readings[first + count..]
}

test "a good log loses nothing, however often it's written" {
  good = good_log(each(100, 1000, 4000, 12_000, 60_000))
  expect remove(good) == good
}

test "a small spike goes, and its neighbors stay" {
  good = good_log()
  at = each(1, 2, 100, 200, 298)
  (north, up) = each((60.0, 0.0), (-100.0, 0.0), (0.0, 20.0), (0.0, -27.0))
  var log = copy good
  log[at] = displaced(log[at], north, up)
  expect remove(log) == without(good, at, 1)
}

test "a burst of wild readings goes, at the start, in the middle or at the end" {
  good = good_log()
  count = each(1, 2, 3, 20)
  first = each(0, 100, 200, good.size - count)
  (north, up) = each((5000.0, 0.0), (-2_000_000.0, 0.0), (0.0, 900.0))
  var log = copy good
  for at in first..first + count { log[at] = displaced(log[at], north, up) }
  expect remove(log) == without(good, first, count)
}

test "a long spell of scattered readings doesn't cut the flight in two" {
  good = good_log()
  var log = copy good
  for at in 100..200 {
    log[at] = displaced(log[at], north: F64(at % 7 + 1) * 50_000.0)
  }

  expect remove(log) == without(good, 100, 100)
}

test "an altimeter that's reset costs no readings" {
  log = good_log()
    .map(reading => displaced(reading, up: if reading.ms < 200_000 { 0.0 } else { 300.0 }))
  expect remove(log) == log
}

test "readings are sorted, and a repeated time is kept once" {
  good = good_log()
  expect remove(good.reversed() + good) == good
}

test "a reading that's dated years away goes" {
  good = good_log()
  var log = copy good
  log[50].ms = each(-1_000_000_000_000, 1_000_000_000_000)
  expect remove(log) == without(good, 50, 1)
}

test "a receiver with no fix gives no readings" {
  expect remove(good_log().map(reading => Reading { ..reading, latitude: 0.0, longitude: 0.0 }))
    == []
}

test "any log with a fix keeps a reading" (log: List<Reading>) {
  expect remove(log).is_empty() == not log.any(reading => has_fix(reading))
}

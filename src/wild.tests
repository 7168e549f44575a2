// What holds of the whole search. Each kind of fault is tested beside the module that finds it.
import ./faults { good_log, with_burst, with_errors }
import ./pilot { Pilot }

test "a good log loses nothing, however often it's written" {
  good = good_log(each(100, 1000, 4000, 12_000, 60_000))
  expect remove(good) == good
}

test "a hard pull-up or a sudden turn costs no readings" {
  var pilot = Pilot { log_every_ms: each(1000, 4000), airspeed: 35.0 }
  pilot.fly(40)
  pilot.fly(4, climb: 15.0)
  pilot.fly(4, climb: -17.0)
  pilot.fly(40)

  // Out to one side and back, as a spike would be.
  for heading in [50.0, -50.0] {
    pilot.heading = heading
    pilot.fly(4)
  }

  pilot.heading = 0.0
  pilot.fly(40)
  expect remove(pilot.readings) == pilot.readings
}

// In fortieths of 7 m north, or of 3 m up.
type Noise = Int where -40 <= it <= 40

test "noise costs no readings, even near a reset altimeter" (noise: [(Noise, Noise); 30]) {
  good = good_log(each(100, 1000, 4000))
  middle = good.size / 2
  reset = with_burst(good, middle, good.size - middle, north: 0.0, up: each(0.0, 300.0))
  north = noise.map(((fortieths, _)) => F64(fortieths) / 40.0 * 7.0)
  up = noise.map(((_, fortieths)) => F64(fortieths) / 40.0 * 3.0)
  log = with_errors(reset, middle - 15, north, up)
  expect remove(log) == log
}

test "a reading on the equator or at Greenwich has a fix" {
  (latitude, longitude) = each((0.0, 8.0), (51.0, 0.0))
  log = [Reading { ms: 0, latitude, longitude, altitude_cm: 0 }]
  expect remove(log) == log
}

test "a receiver with no fix gives no readings" {
  expect remove(good_log().map(reading => Reading { ..reading, latitude: 0.0, longitude: 0.0 }))
    == []
}

test "any log with a fix keeps a reading" (log: List<Reading>) {
  expect remove(log).is_empty() == not log.any(reading => has_fix(reading))
}

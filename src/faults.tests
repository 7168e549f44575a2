// Good logs, and ways to put a receiver's faults into them.
import vectors { vec2 }
import ./pilot { Pilot }
import ./reading { Reading }

// The seconds between readings, and the degrees a second of a turn, for a test to draw.
pub type Interval = Int where 1 <= it <= 60
pub type Turn = Int where -24 <= it <= 24

pub fn good_log(log_every_ms: Int = 1000) -> List<Reading> {
  var pilot = Pilot { log_every_ms }
  pilot.fly(150)
  pilot.fly(150, turn: 24.0, climb: 6.0)
  pilot.readings
}

// Five minutes of straight flight, and five of circles, with a reading every 4 seconds.
pub fn sparse_log(turn: F64 = 15.0, heading: F64 = 0.0) -> List<Reading> {
  var pilot = Pilot { log_every_ms: 4000, wind: vec2(6.0, 0.0), heading }
  pilot.fly(300)
  pilot.fly(300, turn, climb: 2.0)
  pilot.readings
}

// Moves a reading by some meters.
pub fn displaced(reading: Reading, north: F64 = 0.0, up: F64 = 0.0) -> Reading {
  latitude = reading.latitude + north / 111_195.0
  Reading.of(reading.ms, latitude, reading.longitude, reading.altitude() + up)
    else panic("a test flight stays in range")
}

// Moves the readings from `first` on, each by the next of these errors in meters.
pub fn with_errors(
  good: [Reading],
  first: Int,
  north: [F64] = [],
  up: [F64] = [],
) -> List<Reading> {
  var log = copy good
  for k in 0..max(north.size, up.size) {
    log[first + k] = displaced(log[first + k], north.get(k) else 0.0, up.get(k) else 0.0)
  }

  log
}

// Moves `count` readings alike.
pub fn with_burst(good: [Reading], first: Int, count: Int, north: F64, up: F64) -> List<Reading> {
  with_errors(good, first, List.filled(count, north), List.filled(count, up))
}

// Has the `count` readings after `first` repeat its position.
pub fn frozen(readings: [Reading], first: Int, count: Int) -> List<Reading> {
  var log = copy readings
  for at in first + 1..=first + count {
    log[at].latitude = readings[first].latitude
    log[at].longitude = readings[first].longitude
  }

  log
}

pub fn without(readings: [Reading], first: Int, count: Int) -> List<Reading> {
  readings[..first] + readings[first + count..]
}

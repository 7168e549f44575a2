// Puts a receiver's faults into a good log.
import ./reading { Reading }

// Moves a reading by some meters.
pub fn displaced(reading: Reading, north: F64 = 0.0, up: F64 = 0.0) -> Reading {
  latitude = reading.latitude + north / 111_195.0
  Reading.of(reading.ms, latitude, reading.longitude, reading.altitude() + up)
    else panic("a test flight stays in range")
}

// Moves the readings from `first` on, each by the next of these errors in meters.
pub fn with_errors(
  good: [Reading],
  first: Int,
  north: [F64] = [],
  up: [F64] = [],
) -> List<Reading> {
  var log = copy good
  for k in 0..max(north.size, up.size) {
    log[first + k] = displaced(log[first + k], north.get(k) else 0.0, up.get(k) else 0.0)
  }

  log
}

// Moves `count` readings alike.
pub fn with_burst(good: [Reading], first: Int, count: Int, north: F64, up: F64) -> List<Reading> {
  with_errors(good, first, List.filled(count, north), List.filled(count, up))
}

// Has the `count` readings after `first` repeat its position.
pub fn frozen(readings: [Reading], first: Int, count: Int) -> List<Reading> {
  var log = copy readings
  for at in first + 1..=first + count {
    log[at].latitude = readings[first].latitude
    log[at].longitude = readings[first].longitude
  }

  log
}

pub fn without(readings: [Reading], first: Int, count: Int) -> List<Reading> {
  readings[..first] + readings[first + count..]
}

// What the searches for wild readings share, for a list of readings in order of time.
import ./reading { Reading }

pub spec fn is_in_time_order(readings: [Reading]) -> Bool {
  every i in 0..readings.size {
    every j in 0..i { readings[j].ms < readings[i].ms }
  }
}

pub fn select(readings: [Reading], keeps: [Bool]) -> List<Reading> {
  require keeps.size == readings.size
  claim if is_in_time_order(readings) { is_in_time_order(result) }
  claim every reading in result { readings.has(reading) }

  var kept = List<Reading>()
  for at, reading in readings {
    if keeps[at] { kept.push(reading) }
  }

  kept
}

// Over the ground, in meters a second, from this reading to the next.
pub fn speed_after(readings: [Reading], at: Int) -> F64? {
  (from, to) = (try readings.get(at), try readings.get(at + 1))
  from.offset_to(to).length() / from.seconds_to(to)
}

pub fn seconds_after(readings: [Reading], at: Int) -> F64? {
  (try readings.get(at)).seconds_to(try readings.get(at + 1))
}

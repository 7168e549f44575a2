// Removes the readings of a frozen receiver, which repeats a position while the glider flies on.
import ./flyable { can_fly }
import ./reading { Reading }
import ./series { is_in_time_order, select, speed_after }

// In meters and seconds.
const shortest_flying_step = 10.0
const slowest_flying_speed = 10.0

// Readings that a jump cuts off at an end of the log may be a burst if they last less than this.
const end_burst_seconds = 60.0

// Two or more readings in a row that have exactly the same position. `previous` is the first
// reading of the position before that, or else the start of the log.
data Hold { previous: Int, first: Int, last: Int }

// Takes readings that have no bursts left among them.
pub fn remove_all(take readings: List<Reading>) -> List<Reading> {
  claim if is_in_time_order(old readings) { is_in_time_order(result) }
  claim every reading in result { (old readings).has(reading) }

  holds = find_holds(readings)
  without_freezes(readings, holds)
}

// Leaves any that may really be the glider standing still beside a burst.
pub fn remove_clear_of_bursts(take readings: List<Reading>) -> List<Reading> {
  claim if is_in_time_order(old readings) { is_in_time_order(result) }
  claim every reading in result { (old readings).has(reading) }

  holds = holds_clear_of_bursts(readings)
  without_freezes(readings, holds)
}

fn find_holds(readings: [Reading]) -> List<Hold> {
  var holds = List<Hold>(), previous = 0, first = 0
  for same in readings.chunks_by(reading => (reading.latitude, reading.longitude)) {
    if same.size > 1 {
      holds.push(Hold { previous, first, last: first + same.size - 1 })
    }

    previous = first
    first += same.size
  }

  holds
}

// A glider can't stop dead and then start again at flying speed, so there the receiver was frozen.
fn without_freezes(take readings: List<Reading>, holds: [Hold]) -> List<Reading> {
  if holds.is_empty() { return readings }
  var keeps = List.filled(readings.size, true)
  for hold in holds {
    if flies_after(readings, hold.first - 1) and flies_after(readings, hold.last) {
      for at in hold.first + 1..=hold.last { keeps[at] = false }
    }
  }

  select(readings, keeps)
}

fn flies_after(readings: [Reading], at: Int) -> Bool {
  speed_after(readings, at) is some(speed)
    and speed >= slowest_flying_speed
    and readings[at].offset_to(readings[at + 1]).length() >= shortest_flying_step
}

// A burst makes fast steps even for a glider that's standing still. But then the position is held
// on both sides of the burst, unless that's at an end of the log.
fn holds_clear_of_bursts(readings: [Reading]) -> List<Hold> {
  holds = find_holds(readings)
  var times_held = Map<(u64, u64), Int>()
  for hold in holds { times_held.increment(position_key(readings[hold.first])) }
  holds.filter(hold => {
    times_held.get(position_key(readings[hold.first])) == 1
      and not is_beside_end_burst(readings, hold)
  })
}

fn position_key(reading: Reading) -> (u64, u64) {
  (reading.latitude.bits(), reading.longitude.bits())
}

// Whether a jump that no glider could fly parts the hold from a few readings at an end of the log.
fn is_beside_end_burst(readings: [Reading], hold: Hold) -> Bool {
  (start, held, end) = (readings[0], readings[hold.first], readings[readings.size - 1])
  (before, some(after)) = (readings[hold.previous], readings.get(hold.last + 1)) else return false
  (start.seconds_to(before) < end_burst_seconds and not can_fly(before, held))
    or (after.seconds_to(end) < end_burst_seconds and not can_fly(held, after))
}

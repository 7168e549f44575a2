// Chooses among readings that have the same time.
import ./reading { Reading }
import ./series { is_in_time_order }

// Sorts by time. Of readings that share one, it keeps the first of those that are nearest to the
// reading before them. One that's in `known_wild`, by its time, is only kept if it has no rival,
// and nothing is measured from it.
pub fn one_per_moment(readings: [Reading], known_wild: Map<Int, Reading>) -> List<Reading> {
  claim is_in_time_order(result)
  claim every reading in result { readings.has(reading) }

  sorted = readings.sorted_by(reading => reading.ms)
  var kept = List<Reading>(), before: Reading? = none
  for at, reading in sorted {
    invariant is_in_time_order(kept) and kept.last()?.ms == sorted.get(at - 1)?.ms

    if kept.last() is some(rival) and rival.ms == reading.ms {
      if rank(reading, before, known_wild) < rank(rival, before, known_wild) {
        kept[kept.size - 1] = reading
      }
    } else {
      if kept.last() is some(previous) and known_wild.get(previous.ms) != previous {
        before = previous
      }

      kept.push(reading)
    }
  }

  kept
}

// Lower is better.
fn rank(reading: Reading, before: Reading?, known_wild: Map<Int, Reading>) -> (Bool, F64) {
  meters = before.map(from => from.offset_to(reading).length()) else 0.0
  (known_wild.get(reading.ms) == reading, meters)
}

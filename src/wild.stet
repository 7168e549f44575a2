// Removes the readings that can't be where the glider was. Each kind of fault has its own module,
// and this one sets the order in which they're looked for.
import ./flyable { can_fly }
import ./freezes
import ./jumps
import ./main_path
import ./reading { Reading }
import ./series { is_in_time_order, select }
import ./shared_times
import ./spikes

// Returns the believable readings, in order of time.
pub fn remove(logged: [Reading]) -> List<Reading> {
  claim is_in_time_order(result)
  claim every reading in result { logged.has(reading) }

  fixes = logged.filter(reading => has_fix(reading))
  chosen = shared_times.one_per_moment(fixes, known_wild: Map())
  if chosen.size == fixes.size { return believable(chosen) }
  kept = believable(chosen)
  if kept.size == chosen.size { return kept }

  // A wild reading may have been chosen over a good one, or have swayed the choice after it.
  var known_wild = Map.of(chosen, reading => (Int(reading.ms), reading))
  for reading in kept { _ = known_wild.swap_remove(reading.ms) }
  believable(shared_times.one_per_moment(fixes, known_wild))
}

// A receiver that doesn't know where it is often reports zeros.
fn has_fix(reading: Reading) -> Bool { reading.latitude != 0.0 or reading.longitude != 0.0 }

fn believable(take fixes: List<Reading>) -> List<Reading> {
  proved require is_in_time_order(fixes)
  claim is_in_time_order(result)
  claim every reading in result { (old fixes).has(reading) }

  // Freezes go first, or the jump by which the receiver catches up could cost good readings. Those
  // that may be standing still beside a burst wait until the bursts have gone.
  live = freezes.remove_clear_of_bursts(fixes)
  freezes.remove_all(without_spikes_or_bursts(live))
}

fn without_spikes_or_bursts(readings: [Reading]) -> List<Reading> {
  claim if is_in_time_order(readings) { is_in_time_order(result) }
  claim every reading in result { readings.has(reading) }

  jumped = jumps.find(readings)
  are_smooth = List.filled_by(readings.size, at => not spikes.is_spike(readings, at))
  keeps = main_path.mark_among(readings, jumped, are_smooth)

  // A good reading between two bursts looks like a spike, so it gets another try once they've gone.
  tries = List.filled_by(readings.size, at => {
    keeps[at] or (not are_smooth[at] and jumps_from_wild(readings, keeps, at))
  })

  select(
    readings,
    if tries == keeps { keeps } else { main_path.mark_among(readings, jumped, tries) },
  )
}

// Whether a spike was judged against a wild neighbor, and a jump sets it apart from that burst.
fn jumps_from_wild(readings: [Reading], keeps: [Bool], at: Int) -> Bool {
  not (keeps[at - 1] and keeps[at + 1])
    and not (can_fly(readings[at - 1], readings[at]) and can_fly(readings[at], readings[at + 1]))
}

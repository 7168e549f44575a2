// Removes the readings that can't be where the glider was.
import ./flyable { can_fly }
import ./freezes
import ./jumps { Jump }
import ./reading { Reading }
import ./series { is_in_time_order, seconds_after, select, speed_after }
import ./shared_times

// Returns the believable readings, in order of time.
pub fn remove(logged: [Reading]) -> List<Reading> {
  claim is_in_time_order(result)
  claim every reading in result { logged.has(reading) }

  fixes = logged.filter(reading => has_fix(reading))
  chosen = shared_times.one_per_moment(fixes, known_wild: Map())
  if chosen.size == fixes.size { return believable(chosen) }
  kept = believable(chosen)
  if kept.size == chosen.size { return kept }

  // A wild reading may have been chosen over a good one, or have swayed the choice after it.
  var known_wild = Map.of(chosen, reading => (Int(reading.ms), reading))
  for reading in kept { _ = known_wild.swap_remove(reading.ms) }
  believable(shared_times.one_per_moment(fixes, known_wild))
}

fn believable(take fixes: List<Reading>) -> List<Reading> {
  proved require is_in_time_order(fixes)
  claim is_in_time_order(result)
  claim every reading in result { (old fixes).has(reading) }

  // Freezes go first, or the jump by which the receiver catches up could cost good readings. Those
  // that may be standing still beside a burst wait until the bursts have gone.
  live = freezes.remove_clear_of_bursts(fixes)
  freezes.remove_all(without_spikes_or_bursts(live))
}

fn without_spikes_or_bursts(readings: [Reading]) -> List<Reading> {
  claim if is_in_time_order(readings) { is_in_time_order(result) }
  claim every reading in result { readings.has(reading) }

  jumped = jumps.find(readings)
  are_smooth = List.filled_by(readings.size, at => not is_spike(readings, at))
  keeps = mark_path_among(readings, jumped, are_smooth)

  // A good reading between two bursts looks like a spike, so it gets another try once they've gone.
  tries = List.filled_by(readings.size, at => {
    keeps[at] or (not are_smooth[at] and jumps_from_wild(readings, keeps, at))
  })

  select(readings, if tries == keeps { keeps } else { mark_path_among(readings, jumped, tries) })
}

// Whether a spike was judged against a wild neighbor, and a jump sets it apart from that burst.
fn jumps_from_wild(readings: [Reading], keeps: [Bool], at: Int) -> Bool {
  not (keeps[at - 1] and keeps[at + 1])
    and not (can_fly(readings[at - 1], readings[at]) and can_fly(readings[at], readings[at + 1]))
}

// Of the readings that are marked, unmarks any that are off their main path.
fn mark_path_among(readings: [Reading], jumped: [Jump], take marks: List<Bool>) -> List<Bool> {
  on_path = mark_main_path(select(readings, marks), jumped)
  var next = 0
  for edit is_marked in marks {
    if not is_marked { continue }
    is_marked = on_path[next]
    next += 1
  }

  marks
}

// A receiver that doesn't know where it is often reports zeros.
fn has_fix(reading: Reading) -> Bool { reading.latitude != 0.0 or reading.longitude != 0.0 }

// A spike is one reading that kinks the path too sharply. It kinks it at its good neighbors too, so
// the test is whether the path is much smoother without it. Each axis is judged alone, or the bend
// of a tight turn would excuse a spike in altitude.
fn is_spike(readings: [Reading], at: Int) -> Bool {
  Axis.all.any(axis => {
    sharpness = kink(readings, axis, at - 1, at, at + 1)
    sharpness > 1.0
      and kink(readings, axis, at - 2, at - 1, at + 1) < sharpness / 4.0
      and kink(readings, axis, at - 1, at + 1, at + 2) < sharpness / 4.0
  }) and not hides_jump(readings, at)
}

// The wind can make one step of a circle about this much faster than others, in meters a second.
const speed_spread = 12.0

// In a sparse log of a tight turn, the path can also look smoother without a good reading that's
// beside a wild one. But the step that would take its place is then faster than those around it.
fn hides_jump(readings: [Reading], at: Int) -> Bool {
  around = max(speed_after(readings, at - 2) else 0.0, speed_after(readings, at + 1) else 0.0)
  (from, to) = (readings[at - 1], readings[at + 1])
  from.offset_to(to).length()
    > (around + speed_spread) * from.seconds_to(to) + flyable.position_error
}

type Axis = sideways | vertical

// How far the middle reading is from the line between the others, where 1 is as far as a glider can
// swerve. There's no kink at the ends of the log.
fn kink(readings: [Reading], axis: Axis, before: Int, middle: Int, after: Int) -> F64 {
  if before < 0 or after >= readings.size { return 0.0 }
  (a, b, c) = (readings[before], readings[middle], readings[after])
  share = a.seconds_to(b) / a.seconds_to(c)
  swerve = a.seconds_to(b) * b.seconds_to(c) / 2.0
  match axis {
    :sideways => (a.offset_to(b) - a.offset_to(c).scale(share)).length()
      / (flyable.top_acceleration * swerve + flyable.position_error)
    :vertical => (b.altitude() - a.altitude() - (c.altitude() - a.altitude()) * share).abs()
      / (flyable.top_vertical_acceleration * swerve + flyable.altitude_error)
  }
}

// Readings that agree with each other. `score` is that of the best path that ends with this run,
// and `previous` is the run before it on that path.
data Run { first: Int, last: Int, score: F64, previous: Int? }

const effort_that_stands_out = 0.25

// This reaches back past a minute of readings, a second apart, that all disagree.
const runs_to_look_back = 64

// A path scores the seconds that its runs cover, less this for each doubtful link between them.
// A link across a jump costs the seconds that it lacks for ordinary flight, up to this.
const doubt_seconds = 60.0
const doubtful_silence = 3600.0
const farthest_jump = 10_000.0

// A receiver can be wrong for many readings in a row, even from the first, so no one reading can be
// trusted to judge the next. This finds the path through the runs that explains most of the log.
fn mark_main_path(readings: [Reading], jumped: [Jump]) -> List<Bool> {
  efforts = List.filled_by(readings.size, at => effort_after(readings, at))
  var runs = List<Run>(), best: Int? = none, first = 0
  for last in 0..readings.size {
    if continues_run(readings, jumped, efforts, last) { continue }
    run = link_run(readings, jumped, runs, best, first, last)
    if best is not some(leader) or run.score > runs[leader].score { best = runs.size }
    runs.push(run)
    first = last + 1
  }

  var keeps = List.filled(readings.size, false)
  while best is some(index) {
    for at in runs[index].first..=runs[index].last { keeps[at] = true }
    best = runs[index].previous
  }

  keeps
}

// How much of what a glider can fly it takes to reach the next reading, where 1 is all of it. What
// may be only the receiver's error takes none.
fn effort_after(readings: [Reading], at: Int) -> F64 {
  (from, some(to)) = (readings[at], readings.get(at + 1)) else return F64.infinity()
  sideways = (from.offset_to(to).length() - flyable.position_error) / flyable.top_speed
  vertical =
    ((to.altitude() - from.altitude()).abs() - flyable.altitude_error) / flyable.top_vertical_speed
  max(max(sideways, vertical), 0.0) / from.seconds_to(to)
}

// The glider's own speed adds to the jump at one end of a burst and takes from the other, which may
// then be one that it could fly. So a run also ends at a step that stands out from one beside it.
// Otherwise the burst would share a run with good readings, and they'd stay or go together.
fn continues_run(readings: [Reading], jumped: [Jump], efforts: [F64], at: Int) -> Bool {
  efforts[at] <= 1.0
    and efforts[at] <= min(efforts[max(at - 1, 0)], efforts[at + 1]) + effort_that_stands_out
    and not is_silence_after(readings, at)
    and not crosses_doubtful_jump(jumped, readings[at], readings[at + 1])
}

// A step may take the place of readings that jumped. It's trusted only if it's brief and ordinary.
fn crosses_doubtful_jump(jumped: [Jump], from: Reading, to: Reading) -> Bool {
  jumps.first_between(jumped, from, to) is not none
    and (from.seconds_to(to) > longest_usual_step or jumps.seconds_lacking(jumped, from, to) > 0.0)
}

// In seconds. Between these, a step may just be how often the recorder writes.
const longest_usual_step = 10.0
const longest_sparse_step = 60.0

// A receiver may come back from a silence with a wrong position, so a silence ends a run.
fn is_silence_after(readings: [Reading], at: Int) -> Bool {
  seconds = readings[at].seconds_to(readings[at + 1])
  before = seconds_after(readings, at - 1) else seconds
  after = seconds_after(readings, at + 1) else seconds
  seconds > longest_sparse_step
    or (seconds > longest_usual_step and seconds >= 2.0 * min(before, after))
}

// Joins a new run to whichever gives it the best path: a recent run, the best one so far, or none.
fn link_run(
  readings: [Reading],
  jumped: [Jump],
  runs: [Run],
  best: Int?,
  first: Int,
  last: Int,
) -> Run {
  seconds = readings[first].seconds_to(readings[last]) + 1.0
  var run = Run { first, last, score: seconds, previous: none }
  var candidates = List.filled_by(min(runs.size, runs_to_look_back), back => runs.size - 1 - back)
  if best is some(leader) { candidates.push(leader) }
  for index in candidates {
    if runs[index].score + seconds <= run.score { continue }
    cost = link_cost(jumped, readings[runs[index].last], readings[first]) else continue
    score = runs[index].score + seconds - cost
    if score > run.score { run = Run { first, last, score, previous: index } }
  }

  run
}

// A jump that lasts, as when an altimeter is reset, is doubtful but possible. Returns none if the
// two readings are too far apart to be of one flight.
fn link_cost(jumped: [Jump], from: Reading, to: Reading) -> F64? {
  if can_fly(from, to) {
    if from.seconds_to(to) > doubtful_silence { return doubt_seconds }
    return min(jumps.seconds_lacking(jumped, from, to), doubt_seconds)
  }

  if from.offset_to(to).length() <= farthest_jump { doubt_seconds } else { none }
}

// Tells the flight from bursts of wild readings.
//
// A receiver can be wrong for many readings in a row, even from the first, so no one reading can be
// trusted to judge the next. The log is cut into runs of readings that agree, and the main path is
// the chain of runs that explains most of it. The runs that are left over are bursts.
import ./flyable { can_fly }
import ./jumps { Jump }
import ./reading { Reading }
import ./series { seconds_after, select }

const effort_that_stands_out = 0.25

// In seconds. Between these, a step may just be how often the recorder writes.
const longest_usual_step = 10.0
const longest_sparse_step = 60.0

// This reaches back past a minute of readings, a second apart, that all disagree.
const runs_to_look_back = 64

// A path scores the seconds that its runs cover, less this for each doubtful link between them.
// A link across a jump costs the seconds that it lacks for ordinary flight, up to this.
const doubtful_link_cost = 60.0
const doubtful_silence = 3600.0
const farthest_jump = 10_000.0

// Readings that agree with each other. `score` is that of the best path that ends with this run,
// and `previous` is the run before it on that path.
data Run { first: Int, last: Int, score: F64, previous: Int? }

// Of the readings that are marked, unmarks any that are off their main path.
pub fn mark_among(readings: [Reading], jumped: [Jump], take marks: List<Bool>) -> List<Bool> {
  on_path = mark(select(readings, marks), jumped)
  var next = 0
  for edit is_marked in marks {
    if not is_marked { continue }
    is_marked = on_path[next]
    next += 1
  }

  marks
}

// For each reading, whether it's on the main path.
fn mark(readings: [Reading], jumped: [Jump]) -> List<Bool> {
  efforts = List.filled_by(readings.size, at => effort_after(readings, at))
  var runs = List<Run>(), best: Int? = none, first = 0
  for last in 0..readings.size {
    if continues_run(readings, jumped, efforts, last) { continue }
    run = link_run(readings, jumped, runs, best, first, last)
    if best is not some(leader) or run.score > runs[leader].score { best = runs.size }
    runs.push(run)
    first = last + 1
  }

  var keeps = List.filled(readings.size, false)
  while best is some(index) {
    for at in runs[index].first..=runs[index].last { keeps[at] = true }
    best = runs[index].previous
  }

  keeps
}

// How much of what a glider can fly it takes to reach the next reading, where 1 is all of it. What
// may be only the receiver's error takes none.
fn effort_after(readings: [Reading], at: Int) -> F64 {
  (from, some(to)) = (readings[at], readings.get(at + 1)) else return F64.infinity()
  sideways = (from.offset_to(to).length() - flyable.position_error) / flyable.top_speed
  vertical =
    ((to.altitude() - from.altitude()).abs() - flyable.altitude_error) / flyable.top_vertical_speed
  max(max(sideways, vertical), 0.0) / from.seconds_to(to)
}

// The glider's own speed adds to the jump at one end of a burst and takes from the other, which may
// then be one that it could fly. So a run also ends at a step that stands out from one beside it.
// Otherwise the burst would share a run with good readings, and they'd stay or go together.
fn continues_run(readings: [Reading], jumped: [Jump], efforts: [F64], at: Int) -> Bool {
  efforts[at] <= 1.0
    and efforts[at] <= min(efforts[max(at - 1, 0)], efforts[at + 1]) + effort_that_stands_out
    and not is_silence_after(readings, at)
    and not crosses_doubtful_jump(jumped, readings[at], readings[at + 1])
}

// A step may take the place of readings that jumped. It's trusted only if it's brief and ordinary.
fn crosses_doubtful_jump(jumped: [Jump], from: Reading, to: Reading) -> Bool {
  jumps.first_between(jumped, from, to) is not none
    and (from.seconds_to(to) > longest_usual_step or jumps.seconds_lacking(jumped, from, to) > 0.0)
}

// A receiver may come back from a silence with a wrong position, so a silence ends a run.
fn is_silence_after(readings: [Reading], at: Int) -> Bool {
  seconds = readings[at].seconds_to(readings[at + 1])
  before = seconds_after(readings, at - 1) else seconds
  after = seconds_after(readings, at + 1) else seconds
  seconds > longest_sparse_step
    or (seconds > longest_usual_step and seconds >= 2.0 * min(before, after))
}

// Joins a new run to whichever gives it the best path: a recent run, the best one so far, or none.
fn link_run(
  readings: [Reading],
  jumped: [Jump],
  runs: [Run],
  best: Int?,
  first: Int,
  last: Int,
) -> Run {
  seconds = readings[first].seconds_to(readings[last]) + 1.0
  var run = Run { first, last, score: seconds, previous: none }
  var candidates = List.filled_by(min(runs.size, runs_to_look_back), back => runs.size - 1 - back)
  if best is some(leader) { candidates.push(leader) }
  for index in candidates {
    if runs[index].score + seconds <= run.score { continue }
    cost = link_cost(jumped, readings[runs[index].last], readings[first]) else continue
    score = runs[index].score + seconds - cost
    if score > run.score { run = Run { first, last, score, previous: index } }
  }

  run
}

// A jump that lasts, as when an altimeter is reset, is doubtful but possible. Returns none if the
// two readings are too far apart to be of one flight.
fn link_cost(jumped: [Jump], from: Reading, to: Reading) -> F64? {
  if can_fly(from, to) {
    if from.seconds_to(to) > doubtful_silence { return doubtful_link_cost }
    return min(jumps.seconds_lacking(jumped, from, to), doubtful_link_cost)
  }

  if from.offset_to(to).length() <= farthest_jump { doubtful_link_cost } else { none }
}

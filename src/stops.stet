// Finds where the glider stood still in a whole log.
part of activity

// Standing still is judged over this long on each side of a reading.
const trend_ms = 10_000
const standing_meters = 30.0
const standing_cm = 500

// Beside a gap or an end of the log there's only one side to judge, and `standing_cm` alone would
// then allow a climb of 0.5 m/s. A log that begins with a steady climb on the spot would seem to
// begin on the ground, and that climb would be taken for a launch. In meters a second.
const standing_climb_rate = 0.3

// The log can't say where the ground is, so it's taken to be at most this far above one of its
// ends.
const highest_ground_cm = 10_000

// Finishes the labels, once their circling is settled.
//
// Hovering in weak lift looks like standing still until it adds up to a rise. That can depend on
// the short glides that a stop takes in, so the stops are tried out until none of them hides one.
fn with_stops_and_rises(track: Track, settled: [Activity]) -> List<Activity> {
  proved require settled.size == track.readings.size
  proved require not settled.has(:rising) and not settled.has(:standing)
  claim only_extends_circling(track, settled, result) and never_stands_aloft(track, result)
  claim hides_no_rise(track, result, :gliding, result.size) and climbs_are_real(track, result)
  claim hides_no_rise(track, result, :standing, result.size)
  claim terminates

  var may_stand =
    List.filled_by(settled.size, at => settled[at] is :gliding and looks_still(track, at))
  loop {
    decreases may_stand.count(may => may)

    labels = with_rises(track, with_stops(settled, may_stand))
    hidden = rises_while_standing(track, labels)
    if hidden.is_empty() { return labels }
    prove any at in hidden[0].low..hidden[0].high { may_stand[at] }
    spec tried = may_stand
    rule_out(edit may_stand, hidden)
    proof fewer_may_stand(tried, may_stand)
  }
}

fn with_stops(labels: [Activity], stands: [Bool]) -> List<Activity> {
  List.filled_by(labels.size, at => if stands[at] { Activity.standing } else { labels[at] })
}

fn rule_out(edit may_stand: [Bool], hidden: [Rise]) {
  claim may_stand.size == (old may_stand).size
  claim every at in 0..may_stand.size {
    may_stand[at] == ((old may_stand)[at] and not hidden.any(rise => rise.low <= at < rise.high))
  }

  for rise in hidden {
    for at in rise.low..rise.high { may_stand[at] = false }
  }
}

fn rises_while_standing(track: Track, labels: [Activity]) -> List<Rise> {
  proved require labels.size == track.readings.size
  claim if result.is_empty() { hides_no_rise(track, labels, :standing, labels.size) }
  claim every rise in result {
    0 <= rise.low
      and rise.high < labels.size
      and rises.is_rise(track, rise.low, rise.high)
      and are_steps(track, labels, rise.low, rise.high, :standing)
  }

  spans = divide(track, labels)
  var hidden = List<Rise>()
  for index, span in spans {
    invariant if hidden.is_empty() {
      hides_no_rise(track, labels, :standing, end_before(spans, index))
    }

    if labels[span.first] is not :standing { continue }
    hidden.append(rises.find(track, span.first, span.last))
  }

  hidden
}

fn looks_still(track: Track, at: Int) -> Bool {
  claim if result {
    -500 < track.rise_cm(track.look_back(at, 10_000), track.look_ahead(at, 10_000)) < 500
  }

  if is_aloft(track, at) { return false }
  (from, to) = (track.look_back(at, trend_ms), track.look_ahead(at, trend_ms))
  if track.climb_rate(from, to) is some(rate) and rate >= standing_climb_rate { return false }
  track.seconds(from, to) * 1000.0 >= F64(trend_ms)
    and max(track.offset(from, at).length(), track.offset(at, to).length()) < standing_meters
    and track.rise_cm(from, to).abs() < standing_cm
}

fn is_aloft(track: Track, at: Int) -> Bool {
  min(track.rise_cm(0, at), track.rise_cm(track.readings.size - 1, at)) > highest_ground_cm
}

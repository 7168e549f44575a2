// Tells the height that a tug or a winch gave from what the pilot found for herself.
import ./activity { Activity }
import ./circles { Circle }
import ./track { Track }

const smallest_gain_cm = 8000
const ending_dip_cm = 3000

// A tug is taken to circle no more quickly than this.
const towed_circle_seconds = 40.0

// It holds the readings `first..end`, which may have gaps among them. The release is the reading
// after those, or else the last of them. `let_go` is where it was given or guessed to be, before it
// was moved out of any circle. If a part cuts it short, both are only the part's last reading.
pub data Launch { first: Int, let_go: Int, release: Int, end: Int, is_cut_short: Bool = false }

// Why the release that the pilot gave for this many seconds into the log can't be one.
pub data BadRelease { seconds: Int, reason: Reason }

pub table Reason | message: LogLine {
  past_end       | "is past the end of the log"
  standing       | "is while the glider is standing still"
  at_start       | "is where its launch would start"
  repeated       | "is a second release for one launch"
}

// The launch is in the log, and neither of its ends splits a circle.
pub spec fn is_placed(track: Track, found: [Circle], launch: Launch) -> Bool {
  0 <= launch.first <= launch.let_go <= launch.release < track.readings.size
    and launch.first < launch.end
    and is_moved_from(found, launch.let_go, launch.release)
    and (launch.end == launch.release
      or (launch.end == launch.release + 1 and not track.continues_after(launch.release)))
    and every circle in found {
      not circle.first < launch.first < circle.last
        and not circle.first < launch.release < circle.last
    }
}

// It runs from the latest takeoff, or with none from the start of the log, to the first reading at
// or after this time, or to the end of the circle that that's inside.
pub spec fn is_given(
  track: Track,
  found: [Circle],
  starts: [Int],
  seconds: Int,
  launch: Launch,
) -> Bool {
  launch.first < launch.let_go <= launch.release
    and track.is_first_from(seconds, launch.let_go)
    and (launch.first == 0 or starts.has(launch.first))
    and (every start in starts { not launch.first < start <= launch.let_go })
    and is_moved_from(found, launch.let_go, launch.release)
}

spec fn is_moved_from(found: [Circle], at: Int, release: Int) -> Bool {
  release == at
    or any circle in found { circle.first < at < circle.last and circle.last == release }
}

// Each circle is in the log, and no step of it is standing still.
pub spec fn are_airborne(found: [Circle], labels: [Activity]) -> Bool {
  every circle in found {
    0 <= circle.first
      and circle.last < labels.size
      and every at in circle.first..circle.last { labels.get(at) != some(:standing) }
  }
}

spec fn ends_stop(labels: [Activity], at: Int) -> Bool {
  0 < at < labels.size and labels[at - 1] is :standing and labels[at] is not :standing
}

// The first reading after each spell of standing still, in order.
fn ends_of_stops(labels: [Activity]) -> List<Int> {
  claim result.is_sorted() and every at in result { ends_stop(labels, at) }
  claim every at in 0..labels.size {
    if ends_stop(labels, at) { result.has(at) }
  }

  var starts = List<Int>()
  for at in 1..labels.size {
    if labels[at - 1] is :standing and labels[at] is not :standing { starts.push(at) }
  }

  starts
}

// The takeoffs, in order. One follows each stop, and one comes between any two releases that the
// pilot gave if the log shows that she could have been launched again.
pub fn takeoffs(track: Track, found: [Circle], labels: [Activity], given: [Int]) -> List<Int> {
  proved require are_airborne(found, labels)
  claim are_takeoffs(found, labels, result)
  claim if given.size < 2 {
    every at in result { ends_stop(labels, at) }
  }

  var starts = ends_of_stops(labels)
  releases = given.filter_map(seconds => track.first_from(seconds)).sorted()
  for k in 1..releases.size {
    invariant every at in starts { may_start(found, at) }

    (earlier, later) = (releases[k - 1], releases[k])
    if starts.any(start => earlier < start <= later) { continue }
    if takeoff_between(track, found, earlier, later) is some(start) { starts.push(start) }
  }

  starts.sorted()
}

// They're in order, none is inside a circle, and they include the end of every stop.
spec fn are_takeoffs(found: [Circle], labels: [Activity], starts: [Int]) -> Bool {
  starts.is_sorted()
    and (every at in starts { may_start(found, at) })
    and every at in 0..labels.size {
      if ends_stop(labels, at) { starts.has(at) }
    }
}

spec fn may_start(found: [Circle], at: Int) -> Bool {
  at >= 0 and every circle in found { not circle.first < at < circle.last }
}

// Where a second launch began, if no standing still shows it.
fn takeoff_between(track: Track, found: [Circle], earlier: Int, later: Int) -> Int? {
  require 0 <= earlier <= later < track.readings.size

  // It's the last of the lowest readings, 80 m or more below both releases, and clear of circles.
  claim if result is some(start) {
    earlier < start < later
      and (every at in earlier..start { track.rise_cm(start, at) >= 0 })
      and (every at in start + 1..=later { track.rise_cm(start, at) > 0 })
      and track.rise_cm(start, earlier) >= 8000
      and track.rise_cm(start, later) >= 8000
      and every circle in found { start < circle.first or circle.last < start }
  }

  var lowest = earlier
  for at in earlier..later + 1 {
    invariant every other in earlier..at {
      track.rise_cm(lowest, other) >= if other > lowest { 1 } else { 0 }
    }

    if track.rise_cm(lowest, at) <= 0 { lowest = at }
  }

  if min(track.rise_cm(lowest, earlier), track.rise_cm(lowest, later)) < smallest_gain_cm {
    return none
  }

  if found.any(circle => circle.first <= lowest <= circle.last) { none } else { lowest }
}

// The last of these takeoffs that's at or before a reading.
pub fn latest_takeoff(starts: [Int], at: Int) -> Int? {
  proved require starts.is_sorted()
  claim if result is some(latest) {
    starts.has(latest) and latest <= at and every start in starts { not latest < start <= at }
  } else {
    every start in starts { start > at }
  }

  starts.get(starts.partition_point(start => start <= at) - 1)
}

// Takes the labels that the flight would have with no launches, and the seconds into the log of any
// releases that the pilot gave. Those launches come first, and the guesses for the others follow.
pub fn find(
  track: Track,
  found: [Circle],
  labels: [Activity],
  starts: [Int],
  given: [Int],
) -> List<Launch> {
  proved require labels.size == track.readings.size and are_takeoffs(found, labels, starts)
  proved require circles.is_in_order(found) and are_airborne(found, labels)
  claim if given.is_empty() { succeeds }
  claim if succeeds {
    every launch in result { is_placed(track, found, launch) }
  }

  claim if succeeds {
    given.size <= result.size
      and every k, seconds in given { is_given(track, found, starts, seconds, result[k]) }
  }

  claim if succeeds {
    every k in given.size..result.size { starts.has(result[k].first) }
  }

  var launched = List<Launch>()
  for index, seconds in given {
    invariant every k in 0..index { is_given(track, found, starts, given[k], launched[k]) }

    launch = given_launch(track, found, labels, starts, seconds)
    if launched.any(other => other.first == launch.first) {
      fail BadRelease { seconds, reason: :repeated }
    }

    launched.push(launch)
  }

  launched + guesses(track, found, labels, starts, launched)
}

// The launches from those takeoffs that have none given.
fn guesses(
  track: Track,
  found: [Circle],
  labels: [Activity],
  starts: [Int],
  given: [Launch],
) -> List<Launch> {
  proved require labels.size == track.readings.size and are_takeoffs(found, labels, starts)
  proved require circles.is_in_order(found) and are_airborne(found, labels)
  claim every launch in result { is_placed(track, found, launch) and starts.has(launch.first) }

  var guessed = List<Launch>()
  for first in starts {
    if given.any(launch => launch.first == first) { continue }
    release = guess_release(track, found, labels, first) else continue
    guessed.push(Launch.of(track, found, labels, first, release))
  }

  guessed
}

fn given_launch(
  track: Track,
  found: [Circle],
  labels: [Activity],
  starts: [Int],
  seconds: Int,
) -> Launch {
  proved require labels.size == track.readings.size and are_takeoffs(found, labels, starts)
  proved require circles.is_in_order(found) and are_airborne(found, labels)
  claim if succeeds { is_placed(track, found, result) }
  claim if succeeds { is_given(track, found, starts, seconds, result) }

  release = track.first_from(seconds) else fail BadRelease { seconds, reason: :past_end }
  if labels[release] is :standing { fail BadRelease { seconds, reason: :standing } }
  first = latest_takeoff(starts, release) else 0
  if first == release { fail BadRelease { seconds, reason: :at_start } }
  Launch.of(track, found, labels, first, release)
}

fn Launch.of(track: Track, found: [Circle], labels: [Activity], first: Int, let_go: Int) -> Launch {
  proved require circles.is_in_order(found)

  // A release inside a circle moves to its end, so that the circle belongs to one stretch.
  release = circles.around(found, let_go)?.last else let_go

  // Just before a gap or the end of the log, the release would be left as a glide of one reading.
  is_left_alone = track.continues_after(release - 1)
    and not track.continues_after(release)
    and labels[release] is not :standing
  Launch { first, let_go, release, end: if is_left_alone { release + 1 } else { release } }
}

fn guess_release(track: Track, found: [Circle], labels: [Activity], takeoff: Int) -> Int? {
  claim if result is some(release) { takeoff < release < labels.size }

  var height_cm = 0, highest_cm = 0, highest = takeoff
  for at in takeoff..labels.size {
    if height_cm > highest_cm {
      highest_cm = height_cm
      highest = at
    }

    if highest_cm - height_cm >= ending_dip_cm { break }
    if begins_quick_circle(found, at) or labels[at] is :standing { break }
    if track.continues_after(at) { height_cm += track.rise_cm(at, at + 1) }
  }

  if highest_cm >= smallest_gain_cm { highest } else { none }
}

fn begins_quick_circle(found: [Circle], at: Int) -> Bool {
  circles.starting_in(found, at, at + 1).any(circle => circle.seconds < towed_circle_seconds)
}

pub spec fn holds(launched: [Launch], at: Int) -> Bool {
  launched.any(launch => launch.first <= at < launch.end)
}

pub spec fn is_marked(before: [Activity], after: [Activity], launched: [Launch]) -> Bool {
  before.size == after.size and every at in 0..after.size {
    after[at] == if holds(launched, at) { :launching } else { before[at] }
  }
}

pub fn mark(edit labels: [Activity], launched: [Launch]) {
  claim is_marked(old labels, labels, launched)

  for launch in launched {
    for at in launch.first..launch.end { labels[at] = :launching }
  }
}

pub proof fn circles_stay_whole(
  track: Track,
  found: [Circle],
  before: [Activity],
  after: [Activity],
  launched: [Launch],
) {
  require activity.each_circle_has_one_label(track, before, found)
  require circles.is_in_order(found) and is_marked(before, after, launched)
  require every launch in launched { is_placed(track, found, launch) }
  claim activity.each_circle_has_one_label(track, after, found)

  // No launch splits a circle, so each circle is either all marked or left alone.
  prove every circle in found {
    if holds(launched, circle.first) {
      every at in circle.first..circle.last { holds(launched, at) }
    } else {
      every at in circle.first..circle.last { not holds(launched, at) }
    }
  }
}

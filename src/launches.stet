// Tells the height that a tug or a winch gave from what the pilot found for herself.
import ./activity { Activity }
import ./circles { Circle, around, is_in_order, starting_in }
import ./survey { Survey }
import ./track { Track }

const smallest_gain_cm = 8000
const ending_dip_cm = 3000

// A tug is taken to circle no more quickly than this.
const towed_circle_seconds = 40.0

// It holds the readings `first..end`, which may have gaps among them. The release is the reading
// after those, or else the last of them. If a part cuts the launch short, that's only the part's
// last reading.
pub data Launch { first: Int, release: Int, end: Int, is_cut_short: Bool = false }

// Why the release that the pilot gave for this many seconds into the log can't be one.
pub data BadRelease { seconds: Int, reason: Reason }

pub table Reason | message: LogLine {
  past_end       | "is past the end of the log"
  standing       | "is while the glider is standing still"
  at_start       | "is where its launch would start"
  repeated       | "is a second release for one launch"
}

// The launch is in the log, and neither of its ends splits a circle.
pub spec fn is_placed(track: Track, circles: [Circle], launch: Launch) -> Bool {
  0 <= launch.first <= launch.release < track.readings.size
    and launch.first < launch.end
    and (launch.end == launch.release
      or (launch.end == launch.release + 1 and not track.continues_after(launch.release)))
    and every circle in circles {
      not circle.first < launch.first < circle.last
        and not circle.first < launch.release < circle.last
    }
}

// It runs from the latest takeoff, or with none from the start of the log, to the first reading at
// or after this time, or to the end of the circle that that's inside.
pub spec fn is_given(
  track: Track,
  circles: [Circle],
  takeoffs: [Int],
  seconds: Int,
  launch: Launch,
) -> Bool {
  (launch.first == 0 or takeoffs.has(launch.first))
    and any at in launch.first + 1..=launch.release {
      track.is_first_from(seconds, at)
        and (every takeoff in takeoffs { not launch.first < takeoff <= at })
        and is_moved_from(circles, at, launch.release)
    }
}

spec fn is_moved_from(circles: [Circle], at: Int, release: Int) -> Bool {
  release == at
    or any circle in circles { circle.first < at < circle.last and circle.last == release }
}

// Each circle is in the log, and no step of it is standing still.
pub spec fn are_airborne(circles: [Circle], labels: [Activity]) -> Bool {
  every circle in circles {
    0 <= circle.first
      and circle.last < labels.size
      and every at in circle.first..circle.last { labels.get(at) != some(:standing) }
  }
}

pub spec fn ends_stop(labels: [Activity], at: Int) -> Bool {
  0 < at < labels.size and labels[at - 1] is :standing and labels[at] is not :standing
}

// The first reading after each spell of standing still, in order.
fn ends_of_stops(labels: [Activity]) -> List<Int> {
  claim result.is_sorted() and every at in result { ends_stop(labels, at) }
  claim every at in 0..labels.size {
    if ends_stop(labels, at) { result.has(at) }
  }

  var takeoffs = List<Int>()
  for at in 1..labels.size {
    if labels[at - 1] is :standing and labels[at] is not :standing { takeoffs.push(at) }
  }

  takeoffs
}

// The takeoffs, in order. One follows each stop, and one comes between any two releases that the
// pilot gave if the log shows that she could have been launched again.
pub fn takeoffs(
  track: Track,
  circles: [Circle],
  labels: [Activity],
  release_seconds: [Int],
) -> List<Int> {
  proved require are_airborne(circles, labels)
  claim are_takeoffs(circles, labels, result)
  claim every at in result {
    ends_stop(labels, at) or is_low_point_between_releases(track, circles, release_seconds, at)
  }

  claim if release_seconds.size < 2 {
    every at in result { ends_stop(labels, at) }
  }

  var takeoffs = ends_of_stops(labels)
  releases = release_seconds.filter_map(seconds => track.first_from(seconds)).sorted()
  for k in 1..releases.size {
    invariant every at in takeoffs { may_start(circles, at) }

    (earlier, later) = (releases[k - 1], releases[k])
    if takeoffs.any(takeoff => earlier < takeoff <= later) { continue }
    if takeoff_between(track, circles, earlier, later) is some(takeoff) { takeoffs.push(takeoff) }
  }

  takeoffs.sorted()
}

// They're in order, none is inside a circle, and they include the end of every stop.
spec fn are_takeoffs(circles: [Circle], labels: [Activity], takeoffs: [Int]) -> Bool {
  takeoffs.is_sorted()
    and (every at in takeoffs { may_start(circles, at) })
    and every at in 0..labels.size {
      if ends_stop(labels, at) { takeoffs.has(at) }
    }
}

spec fn may_start(circles: [Circle], at: Int) -> Bool {
  at >= 0 and every circle in circles { not circle.first < at < circle.last }
}

// It's the low point between two of the releases that the pilot gave.
pub spec fn is_low_point_between_releases(
  track: Track,
  circles: [Circle],
  release_seconds: [Int],
  low: Int,
) -> Bool {
  any earlier in 0..low {
    any later in low + 1..track.readings.size {
      (any seconds in release_seconds { track.is_first_from(seconds, earlier) })
        and (any seconds in release_seconds { track.is_first_from(seconds, later) })
        and is_low_point(track, circles, earlier, later, low)
    }
  }
}

// It's the last of the lowest readings between two others, 80 m or more below both, and clear of
// circles.
spec fn is_low_point(track: Track, circles: [Circle], earlier: Int, later: Int, low: Int) -> Bool {
  0 <= earlier < low < later < track.readings.size
    and (every at in earlier..low { track.rise_cm(low, at) >= 0 })
    and (every at in low + 1..=later { track.rise_cm(low, at) > 0 })
    and track.rise_cm(low, earlier) >= 8000
    and track.rise_cm(low, later) >= 8000
    and every circle in circles { low < circle.first or circle.last < low }
}

// Where a second launch began, if no standing still shows it.
fn takeoff_between(track: Track, circles: [Circle], earlier: Int, later: Int) -> Int? {
  require 0 <= earlier <= later < track.readings.size
  claim if result is some(takeoff) { is_low_point(track, circles, earlier, later, takeoff) }

  var lowest = earlier
  for at in earlier..later + 1 {
    if track.rise_cm(lowest, at) <= 0 { lowest = at }
  }

  if min(track.rise_cm(lowest, earlier), track.rise_cm(lowest, later)) < smallest_gain_cm {
    return none
  }

  if circles.any(circle => circle.first <= lowest <= circle.last) { none } else { lowest }
}

// The last of these takeoffs that's at or before a reading.
pub fn latest_takeoff(takeoffs: [Int], at: Int) -> Int? {
  proved require takeoffs.is_sorted()
  claim if result is some(latest) {
    takeoffs.has(latest)
      and latest <= at
      and every takeoff in takeoffs { not latest < takeoff <= at }
  } else {
    every takeoff in takeoffs { takeoff > at }
  }

  takeoffs.get(takeoffs.partition_point(takeoff => takeoff <= at) - 1)
}

spec fn is_consistent(survey: Survey) -> Bool {
  survey.labels.size == survey.track.readings.size
    and is_in_order(survey.circles)
    and are_airborne(survey.circles, survey.labels)
    and are_takeoffs(survey.circles, survey.labels, survey.takeoffs)
}

// Takes a survey of the flight as if it had no launches, and the seconds into the log of any
// releases that the pilot gave. Those launches come first, and the guesses for the others follow.
pub fn find(survey: Survey, release_seconds: [Int]) -> List<Launch> {
  proved require is_consistent(survey)
  claim if release_seconds.is_empty() { succeeds }
  claim if succeeds {
    every launch in result { is_placed(survey.track, survey.circles, launch) }
  }

  claim if succeeds {
    release_seconds.size <= result.size and every k, seconds in release_seconds {
      is_given(survey.track, survey.circles, survey.takeoffs, seconds, result[k])
    }
  }

  claim if succeeds {
    every k in release_seconds.size..result.size { survey.takeoffs.has(result[k].first) }
  }

  var given = List<Launch>()
  for index, seconds in release_seconds {
    invariant every k in 0..index {
      is_given(survey.track, survey.circles, survey.takeoffs, release_seconds[k], given[k])
    }

    launch = given_launch(survey, seconds)
    if given.any(other => other.first == launch.first) {
      fail BadRelease { seconds, reason: :repeated }
    }

    given.push(launch)
  }

  given + guesses(survey, given)
}

// The launches from those takeoffs that have none given.
fn guesses(survey: Survey, given: [Launch]) -> List<Launch> {
  proved require is_consistent(survey)
  claim every launch in result {
    is_placed(survey.track, survey.circles, launch) and survey.takeoffs.has(launch.first)
  }

  var guessed = List<Launch>()
  for first in survey.takeoffs {
    if given.any(launch => launch.first == first) { continue }
    release = guess_release(survey, first) else continue
    guessed.push(Launch.of(survey, first, release))
  }

  guessed
}

fn given_launch(survey: Survey, seconds: Int) -> Launch {
  proved require is_consistent(survey)
  claim if succeeds { is_placed(survey.track, survey.circles, result) }
  claim if succeeds {
    is_given(survey.track, survey.circles, survey.takeoffs, seconds, result)
  }

  release = survey.track.first_from(seconds) else fail BadRelease { seconds, reason: :past_end }
  if survey.labels[release] is :standing { fail BadRelease { seconds, reason: :standing } }
  first = latest_takeoff(survey.takeoffs, release) else 0
  if first == release { fail BadRelease { seconds, reason: :at_start } }
  Launch.of(survey, first, release)
}

// The release was given or guessed to be at the reading `at`.
fn Launch.of(survey: Survey, first: Int, at: Int) -> Launch {
  proved require is_in_order(survey.circles)

  // A release inside a circle moves to its end, so that the circle belongs to one stretch.
  release = around(survey.circles, at)?.last else at

  // Just before a gap or the end of the log, the release would be left as a glide of one reading.
  is_left_alone = survey.track.continues_after(release - 1)
    and not survey.track.continues_after(release)
    and survey.labels[release] is not :standing
  Launch { first, release, end: if is_left_alone { release + 1 } else { release } }
}

fn guess_release(survey: Survey, takeoff: Int) -> Int? {
  claim if result is some(release) { takeoff < release < survey.labels.size }

  var height_cm = 0, highest_cm = 0, highest = takeoff
  for at in takeoff..survey.labels.size {
    if height_cm > highest_cm {
      highest_cm = height_cm
      highest = at
    }

    if highest_cm - height_cm >= ending_dip_cm { break }
    if begins_quick_circle(survey.circles, at) or survey.labels[at] is :standing { break }
    if survey.track.continues_after(at) { height_cm += survey.track.rise_cm(at, at + 1) }
  }

  if highest_cm >= smallest_gain_cm { highest } else { none }
}

fn begins_quick_circle(circles: [Circle], at: Int) -> Bool {
  starting_in(circles, at, at + 1).any(circle => circle.seconds < towed_circle_seconds)
}

pub spec fn holds(launched: [Launch], at: Int) -> Bool {
  launched.any(launch => launch.first <= at < launch.end)
}

pub spec fn is_marked(before: [Activity], after: [Activity], launched: [Launch]) -> Bool {
  before.size == after.size and every at in 0..after.size {
    after[at] == if holds(launched, at) { :launching } else { before[at] }
  }
}

pub fn mark(edit labels: [Activity], launched: [Launch]) {
  claim is_marked(old labels, labels, launched)

  for launch in launched {
    for at in launch.first..launch.end { labels[at] = :launching }
  }
}

pub proof fn circles_stay_whole(
  track: Track,
  circles: [Circle],
  before: [Activity],
  after: [Activity],
  launched: [Launch],
) {
  require activity.each_circle_has_one_label(track, before, circles)
  require is_in_order(circles) and is_marked(before, after, launched)
  require every launch in launched { is_placed(track, circles, launch) }
  claim activity.each_circle_has_one_label(track, after, circles)

  // No launch splits a circle, so each circle is either all marked or left alone.
  prove every circle in circles {
    if holds(launched, circle.first) {
      every at in circle.first..circle.last { holds(launched, at) }
    } else {
      every at in circle.first..circle.last { not holds(launched, at) }
    }
  }
}

// Tells the height that a tug or a winch gave from what the pilot found for herself.
import ./activity { Activity }
import ./circles { Circle }
import ./track { Track }

const smallest_gain_cm = 8000
const ending_dip_cm = 3000

// A tug is taken to circle no more quickly than this.
const towed_circle_seconds = 40.0

// It holds the readings `first..end`, which may have gaps among them. The release is the reading
// after those, or else the last of them.
pub data Launch { first: Int, release: Int, end: Int }

// Why the release that the pilot gave for this many seconds into the log can't be one.
pub data BadRelease { seconds: Int, reason: Reason }

pub table Reason | message: LogLine {
  past_end       | "is past the end of the log"
  standing       | "is while the glider is standing still"
  at_start       | "is where its launch would start"
  repeated       | "is a second release for one launch"
}

// The first reading after each spell of standing still, in order.
pub fn takeoffs(labels: [Activity]) -> List<Int> {
  var starts = List<Int>()
  for at in 1..labels.size {
    if labels[at - 1] is :standing and labels[at] is not :standing { starts.push(at) }
  }

  starts
}

// The last of these takeoffs that's at or before a reading.
pub fn latest_takeoff(starts: [Int], at: Int) -> Int? {
  starts.get(starts.partition_point(start => start <= at) - 1)
}

// Takes the labels that the flight would have with no launches, and the seconds into the log of any
// releases that the pilot gave. Those launches come first, and the guesses for the others follow.
pub fn find(track: Track, found: [Circle], labels: [Activity], given: [Int]) -> List<Launch> {
  starts = takeoffs(labels)
  var launched = List<Launch>()
  for seconds in given {
    launch = given_launch(track, found, labels, starts, seconds)
    if launched.any(other => other.first == launch.first) {
      fail BadRelease { seconds, reason: :repeated }
    }

    launched.push(launch)
  }

  for first in starts {
    if launched[..given.size].any(launch => launch.first == first) { continue }
    release = guess_release(track, found, labels, first) else continue
    launched.push(Launch.of(track, labels, first, outside_circles(found, release)))
  }

  launched
}

fn given_launch(
  track: Track,
  found: [Circle],
  labels: [Activity],
  starts: [Int],
  seconds: Int,
) -> Launch {
  release = track.first_from(seconds) else fail BadRelease { seconds, reason: :past_end }
  if labels[release] is :standing { fail BadRelease { seconds, reason: :standing } }
  first = latest_takeoff(starts, release) else 0
  if first == release { fail BadRelease { seconds, reason: :at_start } }
  Launch.of(track, labels, first, outside_circles(found, release))
}

fn Launch.of(track: Track, labels: [Activity], first: Int, release: Int) -> Launch {
  // Just before a gap or the end of the log, the release would be left as a glide of one reading.
  is_left_alone = track.continues_after(release - 1)
    and not track.continues_after(release)
    and labels[release] is not :standing
  Launch { first, release, end: if is_left_alone { release + 1 } else { release } }
}

fn guess_release(track: Track, found: [Circle], labels: [Activity], takeoff: Int) -> Int? {
  var height_cm = 0, highest_cm = 0, highest = takeoff
  for at in takeoff..labels.size {
    if height_cm > highest_cm {
      highest_cm = height_cm
      highest = at
    }

    if highest_cm - height_cm >= ending_dip_cm { break }
    if begins_quick_circle(found, at) or labels[at] is :standing { break }
    if track.continues_after(at) { height_cm += track.rise_cm(at, at + 1) }
  }

  if highest_cm >= smallest_gain_cm { highest } else { none }
}

fn begins_quick_circle(found: [Circle], at: Int) -> Bool {
  circles.starting_in(found, at, at + 1).any(circle => circle.seconds < towed_circle_seconds)
}

// A release inside a circle moves to its end, so that the circle belongs to one stretch.
fn outside_circles(found: [Circle], release: Int) -> Int {
  latest = found.get(found.partition_point(circle => circle.first < release) - 1)
  max(release, latest?.last else release)
}

pub fn mark(edit labels: [Activity], launched: [Launch]) {
  for launch in launched {
    for at in launch.first..launch.end { labels[at] = :launching }
  }
}

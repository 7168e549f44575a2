// What a part of a log takes from the whole: its standing still, its launches and its landings.
// Here `kept` is the part's own track, and `circles` are its own too.
import ./activity { Activity }
import ./circles { Circle, around, is_in_order }
import ./launches { Launch }
import ./track { Part, Track }

// No stretch begins on a part's last reading, unless that follows a gap.
fn latest_start(kept: Track) -> Int {
  last = kept.readings.size - 1
  if kept.continues_after(last - 1) { last - 1 } else { last }
}

// No circle has a gap in it, or reaches the part's last reading.
pub spec fn are_logged(kept: Track, circles: [Circle]) -> Bool {
  every circle in circles {
    0 <= circle.first
      and circle.last < kept.readings.size - 1
      and every at in circle.first..circle.last { kept.continues_after(at) }
  }
}

// What a part holds of the whole log's launches, widened to split none of its circles.
pub fn cut_launches(
  launched: [Launch],
  part: Part,
  kept: Track,
  circles: [Circle],
) -> List<Launch> {
  proved require is_in_order(circles) and are_logged(kept, circles)
  proved require 0 <= part.first and kept.readings.size == part.last - part.first + 1
  proved require every whole in launched { is_well_formed(whole, part, kept) }
  claim every launch in result {
    launches.is_placed(kept, circles, launch) and ends_in_time(kept, launch)
  }

  claim every at in 0..kept.readings.size - 1 {
    if launches.holds(launched, part.first + at) { launches.holds(result, at) }
  }

  launched.filter_map(whole => cut_launch(whole, part, kept, circles))
}

// Any stretch that follows the launch can begin where that ends.
pub spec fn ends_in_time(kept: Track, launch: Launch) -> Bool {
  launch.end <= latest_start(kept) or launch.end == kept.readings.size
}

// It holds a reading, and holds its release only if no step follows that.
spec fn is_well_formed(whole: Launch, part: Part, kept: Track) -> Bool {
  0 <= part.first
    and 0 <= whole.first <= whole.release
    and whole.first < whole.end
    and (whole.end == whole.release
      or (whole.end == whole.release + 1 and not kept.continues_after(whole.release - part.first)))
}

fn cut_launch(whole: Launch, part: Part, kept: Track, circles: [Circle]) -> Launch? {
  proved require is_in_order(circles) and are_logged(kept, circles)
  proved require 0 <= part.first and kept.readings.size == part.last - part.first + 1
  proved require is_well_formed(whole, part, kept)
  claim if result is some(launch) {
    launches.is_placed(kept, circles, launch) and ends_in_time(kept, launch)
  }

  claim every at in 0..kept.readings.size - 1 {
    if whole.first <= part.first + at < whole.end {
      result is some(launch) and launch.first <= at < launch.end
    }
  }

  (first, end) = (max(whole.first - part.first, 0), whole.end - part.first)
  if end <= 0 or first > latest_start(kept) { return none }
  last = min(whole.release, part.last) - part.first
  release = around(circles, last)?.last else last
  Launch {
    first: around(circles, first)?.first else first,
    release,
    end: if end > latest_start(kept) { kept.readings.size } else { max(end, release) },
    is_cut_short: whole.release > part.last,
  }
}

// A part's labels stand or land only where the whole log's do. Its last reading goes by the one
// before it, unless a gap comes between them.
pub spec fn takes_ground_from(
  whole: [Activity],
  part: Part,
  kept: Track,
  labels: [Activity],
) -> Bool {
  every at, doing in labels {
    if doing is :standing | :landing {
      whole.get(part.first + min(at, latest_start(kept))) == some(doing)
        and labels.get(min(at, latest_start(kept))) == some(doing)
    }
  }
}

// Adds the whole log's standing still and landings to the first draft of a part's labels.
pub fn mark_ground(
  whole: [Activity],
  part: Part,
  kept: Track,
  circles: [Circle],
  edit labels: [Activity],
) {
  proved require is_in_order(circles) and are_logged(kept, circles)
  proved require activity.is_draft(kept, labels, circles) and not labels.has(:launching)
  proved require 0 <= part.first and part.first + kept.readings.size <= whole.size
  claim activity.each_circle_has_one_label(kept, labels, circles)
  claim every at, doing in labels {
    doing is :gliding | :circling
      or (doing is :standing | :landing
        and doing == whole[part.first + min(at, latest_start(kept))])
  }

  claim if labels[labels.size - 1] is :standing | :landing {
    labels[latest_start(kept)] == labels[labels.size - 1]
  }

  latest = latest_start(kept)
  for at in 0..labels.size {
    doing = whole[part.first + min(at, latest)]
    if doing is :standing | :landing { labels[at] = doing }
  }

  give_way(kept, circles, edit labels)
}

// A circle that standing still or a landing would split is all circling.
fn give_way(kept: Track, circles: [Circle], edit labels: [Activity]) {
  proved require is_in_order(circles) and are_logged(kept, circles)
  proved require labels.size == kept.readings.size
  proved require every circle in circles { labels[circle.first] is not :gliding | :rising }
  claim activity.each_circle_has_one_label(kept, labels, circles)
  claim every at, doing in labels {
    doing == (old labels)[at] or (doing is :circling and at < labels.size - 2)
  }

  for index, circle in circles {
    invariant every at, doing in labels {
      doing == (old labels)[at] or (doing is :circling and at < labels.size - 2)
    }

    invariant every k in 0..index {
      every at in circles[k].first..circles[k].last { labels[at] == labels[circles[k].first] }
    }

    if every at in circle.first..circle.last { labels[at] == labels[circle.first] } { continue }
    for at in circle.first..circle.last { labels[at] = :circling }
  }
}

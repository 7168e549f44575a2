// The terms in which the claims about labels are written, grouped by subject. A reading's label is
// that of the step from it to the next reading.
part of activity

// ---- Labels before and after they're finished

// It has only gliding, turns and launches, and each circle is all in a turn or all in a launch.
pub spec fn is_draft(track: Track, labels: [Activity], circles: [Circle]) -> Bool {
  labels.size == track.readings.size
    and each_circle_is_circling_or_launch(track, labels, circles)
    and every doing in labels { doing is :gliding | :circling | :launching }
}

// What holds of the labels once they're finished, both before and after the landings are marked.
pub spec fn is_sound(track: Track, labels: [Activity], circles: [Circle]) -> Bool {
  labels.size == track.readings.size
    and each_circle_has_one_label(track, labels, circles)
    and circling_is_real(track, labels, circles)
    and hides_no_rise(track, labels, :gliding, labels.size)
    and climbs_are_real(track, labels)
    and ground_hides_no_rise(track, labels)
}

// What also holds of a whole log's. A part has other ends, and may find circles of its own.
pub spec fn fits_whole_log(track: Track, labels: [Activity], circles: [Circle]) -> Bool {
  each_circle_is_circling_or_launch(track, labels, circles) and never_stands_aloft(track, labels)
}

// ---- Steps and spans

spec fn is_step(track: Track, labels: [Activity], at: Int, doing: Activity) -> Bool {
  0 <= at < min(labels.size, track.readings.size)
    and track.continues_after(at)
    and labels[at] == doing
}

spec fn are_steps(track: Track, labels: [Activity], from: Int, to: Int, doing: Activity) -> Bool {
  every at in from..to { is_step(track, labels, at, doing) }
}

// A span holds readings, has no gap in it, and is measured to the next span unless a gap
// intervenes.
pub spec fn is_unbroken(track: Track, span: Span) -> Bool {
  0 <= span.first < span.end <= track.readings.size
    and span.last == (if track.continues_after(span.end - 1) { span.end } else { span.end - 1 })
    and every at in span.first..span.last { track.continues_after(at) }
}

// Each span begins where the one before it ended, and together they hold the readings `0..end`.
pub spec fn is_tiling(spans: [Span], end: Int) -> Bool {
  if spans.size == 0 { return end == 0 }
  spans[0].first == 0
    and spans[spans.size - 1].end == end
    and every k in 1..spans.size { spans[k].first == spans[k - 1].end }
}

// The span has one activity, and the readings that adjoin it have others.
spec fn is_whole(track: Track, labels: [Activity], span: Span) -> Bool {
  doing = labels.get(span.first)
  (every at in span.first..span.end { labels.get(at) == doing })
    and (if track.continues_after(span.first - 1) { labels.get(span.first - 1) != doing })
    and (if track.continues_after(span.end - 1) { labels.get(span.end) != doing })
}

spec fn is_glide(track: Track, labels: [Activity], span: Span) -> Bool {
  labels.size == track.readings.size
    and is_unbroken(track, span)
    and is_whole(track, labels, span)
    and labels[span.first] is :gliding
}

spec fn end_before(spans: [Span], index: Int) -> Int { spans.get(index - 1)?.end else 0 }

// ---- How labels change

// The same readings have this label in both.
pub spec fn agree_on(before: [Activity], after: [Activity], doing: Activity) -> Bool {
  before.size == after.size
    and every at in 0..after.size { (after[at] == doing) == (before[at] == doing) }
}

pub spec fn agree_on_launches_and_landings(before: [Activity], after: [Activity]) -> Bool {
  agree_on(before, after, :launching) and agree_on(before, after, :landing)
}

// Every label that changed went from the one activity to the other.
pub spec fn only_relabels(
  before: [Activity],
  after: [Activity],
  from: Activity,
  to: Activity,
) -> Bool {
  before.size == after.size and every at in 0..after.size {
    after[at] == before[at] or (before[at] == from and after[at] == to)
  }
}

// Every label that changed was gliding, and is before `end`.
spec fn changes_only_glides(before: [Activity], after: [Activity], end: Int) -> Bool {
  before.size == after.size and every at in 0..after.size {
    after[at] == before[at] or (at < end and before[at] is :gliding)
  }
}

// A spell of circling may have grown, but none has shrunk, and none is new.
spec fn only_extends_circling(track: Track, before: [Activity], after: [Activity]) -> Bool {
  agree_on_launches_and_landings(before, after)
    and (every at in 0..after.size {
      if before[at] is :circling { after[at] is :circling }
    })
    and every at in 0..after.size {
      if after[at] is :circling {
        any other in 0..after.size {
          before[other] is :circling and circles_between(track, after, at, other)
        }
      }
    }
}

// ---- Rises and straight climbs

// No rise that starts before `end` has this label all the way.
spec fn hides_no_rise(track: Track, labels: [Activity], doing: Activity, end: Int) -> Bool {
  every from in 0..end {
    every to in 0..labels.size {
      not (rises.is_rise(track, from, to) and are_steps(track, labels, from, to, doing))
    }
  }
}

// Here, as in parts.stet, "ground" is short for standing still and landings.
spec fn ground_hides_no_rise(track: Track, labels: [Activity]) -> Bool {
  hides_no_rise(track, labels, :standing, labels.size)
    and hides_no_rise(track, labels, :landing, labels.size)
}

// No reading is rising if a gap or the end of the log comes next.
spec fn only_steps_rise(track: Track, labels: [Activity]) -> Bool {
  every at in 0..labels.size {
    if labels[at] is :rising { is_step(track, labels, at, :rising) }
  }
}

// The steps `first..at`, if there are any, are the start of a straight climb.
spec fn climbs_from(track: Track, labels: [Activity], first: Int, at: Int) -> Bool {
  0 <= first <= at
    and are_steps(track, labels, first, at, :rising)
    and not is_step(track, labels, first - 1, :rising)
}

spec fn is_climb(track: Track, labels: [Activity], first: Int, last: Int) -> Bool {
  first < last
    and climbs_from(track, labels, first, last)
    and not is_step(track, labels, last, :rising)
}

// Each straight climb has a rise in it, and ends higher than it began.
spec fn climbs_are_real(track: Track, labels: [Activity]) -> Bool {
  every first in 0..track.readings.size {
    every last in 0..track.readings.size {
      if is_climb(track, labels, first, last) {
        track.rise_cm(first, last) > 0 and rises.has_rise(track, first, last)
      }
    }
  }
}

// ---- Circles

// All the steps of a circle have one activity, which isn't straight flight.
pub spec fn each_circle_has_one_label(track: Track, labels: [Activity], circles: [Circle]) -> Bool {
  every circle in circles {
    labels.get(circle.first) is some(doing)
      and doing is not :gliding | :rising
      and are_steps(track, labels, circle.first, circle.last, doing)
  }
}

// This says more than `each_circle_has_one_label`, which lets a circle be in a stop or a landing.
spec fn each_circle_is_circling_or_launch(
  track: Track,
  labels: [Activity],
  circles: [Circle],
) -> Bool {
  every circle in circles {
    are_steps(track, labels, circle.first, circle.last, :circling)
      or are_steps(track, labels, circle.first, circle.last, :launching)
  }
}

// The glider is circling at these two readings, in either order, and all the way between them.
spec fn circles_between(track: Track, labels: [Activity], one: Int, other: Int) -> Bool {
  (from, to) = (min(one, other), max(one, other))
  0 <= from
    and to < labels.size
    and (every at in from..=to { labels[at] is :circling })
    and every at in from..to { track.continues_after(at) }
}

// Each spell of circling has a circle in it.
spec fn circling_is_real(track: Track, labels: [Activity], circles: [Circle]) -> Bool {
  every at in 0..labels.size {
    if labels[at] is :circling {
      any circle in circles { circles_between(track, labels, at, circle.first) }
    }
  }
}

// ---- Standing still

// No reading that's labeled as standing is more than 100 m above both the first and the last.
spec fn never_stands_aloft(track: Track, labels: [Activity]) -> Bool {
  labels.size == track.readings.size and every at in 0..labels.size {
    if labels[at] is :standing {
      track.rise_cm(0, at) <= 10_000 or track.rise_cm(labels.size - 1, at) <= 10_000
    }
  }
}

spec fn stands_in(labels: [Activity], from: Int, to: Int) -> Bool {
  any at in from..to { labels.get(at) == some(:standing) }
}

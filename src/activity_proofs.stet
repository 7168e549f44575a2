// The terms and lemmas with which activity.stet proves that each rise ends up in a straight climb,
// and each circle in a spell of circling or a launch.
// A reading's label is that of the step from it to the next reading.
part of activity

// It has only gliding, turns and launches, and each circle is all in a turn or all in a launch.
pub spec fn is_draft(track: Track, labels: [Activity], found: [Circle]) -> Bool {
  labels.size == track.readings.size
    and each_circle_is_circling_or_launch(track, labels, found)
    and every doing in labels { doing is :gliding | :circling | :launching }
}

// A part's draft may also have standing still and landings.
pub spec fn is_draft_of_part(track: Track, labels: [Activity], found: [Circle]) -> Bool {
  track.is_part()
    and labels.size == track.readings.size
    and not labels.has(:rising)
    and each_circle_has_one_label(track, labels, found)
    and ground_hides_no_rise(track, labels)
}

// What holds of the labels once they're finished, both before and after the landings are marked.
pub spec fn is_sound(track: Track, labels: [Activity], found: [Circle]) -> Bool {
  labels.size == track.readings.size
    and each_circle_has_one_label(track, labels, found)
    and circling_is_real(track, labels, found)
    and hides_no_rise(track, labels, :gliding, labels.size)
    and climbs_are_real(track, labels)
    and ground_hides_no_rise(track, labels)
}

// What also holds of a whole log's. A part has other ends, and may find circles of its own.
pub spec fn fits_whole_log(track: Track, labels: [Activity], found: [Circle]) -> Bool {
  each_circle_is_circling_or_launch(track, labels, found) and never_stands_aloft(track, labels)
}

// The span has one activity, and the readings that adjoin it have others.
spec fn is_whole(track: Track, labels: [Activity], span: Span) -> Bool {
  doing = labels.get(span.first)
  (every at in span.first..span.end { labels.get(at) == doing })
    and (if track.continues_after(span.first - 1) { labels.get(span.first - 1) != doing })
    and (if track.continues_after(span.end - 1) { labels.get(span.end) != doing })
}

spec fn is_glide(track: Track, labels: [Activity], span: Span) -> Bool {
  labels.size == track.readings.size
    and is_unbroken(track, span)
    and is_whole(track, labels, span)
    and labels[span.first] is :gliding
}

spec fn end_before(spans: [Span], index: Int) -> Int { spans.get(index - 1)?.end else 0 }

// Every label that changed was gliding, and is before `end`.
spec fn changes_only_glides(before: [Activity], after: [Activity], end: Int) -> Bool {
  before.size == after.size and every at in 0..after.size {
    after[at] == before[at] or (at < end and before[at] is :gliding)
  }
}

spec fn is_step(track: Track, labels: [Activity], at: Int, doing: Activity) -> Bool {
  0 <= at < min(labels.size, track.readings.size)
    and track.continues_after(at)
    and labels[at] == doing
}

spec fn are_steps(track: Track, labels: [Activity], from: Int, to: Int, doing: Activity) -> Bool {
  every at in from..to { is_step(track, labels, at, doing) }
}

// No rise that starts before `end` has this label all the way.
spec fn hides_no_rise(track: Track, labels: [Activity], doing: Activity, end: Int) -> Bool {
  every from in 0..end {
    every to in 0..labels.size {
      not (rises.is_rise(track, from, to) and are_steps(track, labels, from, to, doing))
    }
  }
}

// Here, as in parts.stet, "ground" is short for standing still and landings.
spec fn ground_hides_no_rise(track: Track, labels: [Activity]) -> Bool {
  hides_no_rise(track, labels, :standing, labels.size)
    and hides_no_rise(track, labels, :landing, labels.size)
}

// No reading that's labeled as standing is more than 100 m above both the first and the last.
spec fn never_stands_aloft(track: Track, labels: [Activity]) -> Bool {
  labels.size == track.readings.size and every at in 0..labels.size {
    if labels[at] is :standing {
      track.rise_cm(0, at) <= 10_000 or track.rise_cm(labels.size - 1, at) <= 10_000
    }
  }
}

spec fn stands_in(labels: [Activity], from: Int, to: Int) -> Bool {
  any at in from..to { labels.get(at) == some(:standing) }
}

proof fn fewer_may_stand(before: [Bool], after: [Bool]) {
  require before.size == after.size and every at in 0..after.size {
    if after[at] { before[at] }
  }

  claim after.count(may => may) <= before.count(may => may)
  claim if any at in 0..after.size { before[at] and not after[at] } {
    after.count(may => may) < before.count(may => may)
  }

  if after.size > 0 {
    fewer_may_stand(before[..before.size - 1], after[..after.size - 1])
  }
}

proof fn rises_stay_shown(track: Track, before: [Activity], after: [Activity], end: Int) {
  require hides_no_rise(track, before, :gliding, end)
    and changes_only_glides(before, after, after.size)
  claim hides_no_rise(track, after, :gliding, end)
}

// No reading is rising if a gap or the end of the log comes next.
spec fn only_steps_rise(track: Track, labels: [Activity]) -> Bool {
  every at in 0..labels.size {
    if labels[at] is :rising { is_step(track, labels, at, :rising) }
  }
}

// The steps `first..at`, if there are any, are the start of a straight climb.
spec fn climbs_from(track: Track, labels: [Activity], first: Int, at: Int) -> Bool {
  0 <= first <= at
    and are_steps(track, labels, first, at, :rising)
    and not is_step(track, labels, first - 1, :rising)
}

spec fn is_climb(track: Track, labels: [Activity], first: Int, last: Int) -> Bool {
  first < last
    and climbs_from(track, labels, first, last)
    and not is_step(track, labels, last, :rising)
}

// Each straight climb has a rise in it, and ends higher than it began.
spec fn climbs_are_real(track: Track, labels: [Activity]) -> Bool {
  every first in 0..track.readings.size {
    every last in 0..track.readings.size {
      if is_climb(track, labels, first, last) {
        track.rise_cm(first, last) > 0 and rises.has_rise(track, first, last)
      }
    }
  }
}

// Only the steps `first..last` began or ceased to rise, and if there are any, they're a real climb.
proof fn climbs_stay_real(
  track: Track,
  before: [Activity],
  after: [Activity],
  first: Int,
  last: Int,
) {
  require climbs_are_real(track, before) and 0 <= first <= last < track.readings.size
  require every at in 0..track.readings.size {
    first <= at < last or is_step(track, after, at, :rising) == is_step(track, before, at, :rising)
  }

  require if first < last {
    is_climb(track, after, first, last)
      and track.rise_cm(first, last) > 0
      and rises.has_rise(track, first, last)
  }

  claim climbs_are_real(track, after)
}

// The glider is circling at these two readings, in either order, and all the way between them.
spec fn circles_between(track: Track, labels: [Activity], one: Int, other: Int) -> Bool {
  (from, to) = (min(one, other), max(one, other))
  0 <= from
    and to < labels.size
    and (every at in from..=to { labels[at] is :circling })
    and every at in from..to { track.continues_after(at) }
}

// All the steps of a circle have one activity, which isn't straight flight.
pub spec fn each_circle_has_one_label(track: Track, labels: [Activity], found: [Circle]) -> Bool {
  every circle in found {
    labels.get(circle.first) is some(doing)
      and doing is not :gliding | :rising
      and are_steps(track, labels, circle.first, circle.last, doing)
  }
}

// This says more than `each_circle_has_one_label`, which lets a circle be in a stop or a landing.
spec fn each_circle_is_circling_or_launch(
  track: Track,
  labels: [Activity],
  found: [Circle],
) -> Bool {
  every circle in found {
    are_steps(track, labels, circle.first, circle.last, :circling)
      or are_steps(track, labels, circle.first, circle.last, :launching)
  }
}

// Each spell of circling has a circle in it.
spec fn circling_is_real(track: Track, labels: [Activity], found: [Circle]) -> Bool {
  every at in 0..labels.size {
    if labels[at] is :circling {
      any circle in found { circles_between(track, labels, at, circle.first) }
    }
  }
}

// The same readings have this label in both.
pub spec fn agree_on(before: [Activity], after: [Activity], doing: Activity) -> Bool {
  before.size == after.size
    and every at in 0..after.size { (after[at] == doing) == (before[at] == doing) }
}

pub spec fn agree_on_launches_and_landings(before: [Activity], after: [Activity]) -> Bool {
  agree_on(before, after, :launching) and agree_on(before, after, :landing)
}

// A spell of circling may have grown, but none has shrunk, and none is new.
spec fn only_extends_circling(track: Track, before: [Activity], after: [Activity]) -> Bool {
  agree_on_launches_and_landings(before, after)
    and (every at in 0..after.size {
      if before[at] is :circling { after[at] is :circling }
    })
    and every at in 0..after.size {
      if after[at] is :circling {
        any other in 0..after.size {
          before[other] is :circling and circles_between(track, after, at, other)
        }
      }
    }
}

// Every label that changed went from the one activity to the other.
pub spec fn only_relabels(
  before: [Activity],
  after: [Activity],
  from: Activity,
  to: Activity,
) -> Bool {
  before.size == after.size and every at in 0..after.size {
    after[at] == before[at] or (before[at] == from and after[at] == to)
  }
}

proof fn circling_stays_real(track: Track, before: [Activity], after: [Activity], found: [Circle]) {
  require circling_is_real(track, before, found) and only_extends_circling(track, before, after)
  require each_circle_has_one_label(track, before, found) and agree_on(before, after, :standing)
  claim circling_is_real(track, after, found) and each_circle_has_one_label(track, after, found)
}

proof fn ground_still_hides_no_rise(track: Track, before: [Activity], after: [Activity]) {
  require agree_on_launches_and_landings(before, after) and agree_on(before, after, :standing)
  require ground_hides_no_rise(track, before)
  claim ground_hides_no_rise(track, after)
}

// The part's readings are the whole log's, from `first` on.
pub spec fn is_cut_from(whole: Track, first: Int, kept: Track) -> Bool {
  0 <= first
    and first + kept.readings.size <= whole.readings.size
    and (every at in 0..kept.readings.size {
      kept.readings[at].altitude_cm == whole.readings[first + at].altitude_cm
    })
    and every at in 0..kept.readings.size - 1 {
      kept.continues_after(at) == whole.continues_after(first + at)
    }
}

// A part stands or lands only on steps where the whole log does, so those hide no rise either.
pub proof fn part_hides_no_rise(
  whole: Track,
  all: [Activity],
  first: Int,
  kept: Track,
  labels: [Activity],
) {
  require is_cut_from(whole, first, kept)
  require all.size == whole.readings.size and labels.size == kept.readings.size
  require ground_hides_no_rise(whole, all)
  require every at in 0..labels.size - 1 {
    if labels[at] is :standing | :landing { labels[at] == all[first + at] }
  }

  claim ground_hides_no_rise(kept, labels)

  prove every from in 0..labels.size {
    every to in 0..labels.size {
      if rises.is_rise(kept, from, to) and labels[from] is :standing | :landing {
        not are_steps(kept, labels, from, to, labels[from])
      }
    }
  } by {
    rise_is_in_whole(whole, all, first, kept, labels, from, to)
  }
}

proof fn rise_is_in_whole(
  whole: Track,
  all: [Activity],
  first: Int,
  kept: Track,
  labels: [Activity],
  from: Int,
  to: Int,
) {
  require is_cut_from(whole, first, kept) and 0 <= from < labels.size and 0 <= to < labels.size
  require all.size == whole.readings.size and labels.size == kept.readings.size
  claim if rises.is_rise(kept, from, to) { rises.is_rise(whole, first + from, first + to) }
  claim if are_steps(kept, labels, from, to, labels[from])
      and every at in from..to { labels[at] == all[first + at] } {
    are_steps(whole, all, first + from, first + to, labels[from])
  }
}

pub proof fn landings_stay_sound(
  track: Track,
  before: [Activity],
  after: [Activity],
  found: [Circle],
) {
  require is_sound(track, before, found) and not before.has(:landing)
  require fits_whole_log(track, before, found)
    and only_relabels(before, after, from: :gliding, to: :landing)
  claim is_sound(track, after, found) and fits_whole_log(track, after, found)

  climbs_stay_real(track, before, after, 0, 0)
  rises_stay_shown(track, before, after, after.size)
}

pub proof fn spans_hold_circles(track: Track, labels: [Activity], spans: [Span], found: [Circle]) {
  require labels.size == track.readings.size
  require every span in spans { is_unbroken(track, span) and is_whole(track, labels, span) }
  require each_circle_has_one_label(track, labels, found) and circling_is_real(track, labels, found)
  require circles.is_in_order(found)
  claim every span in spans {
    labels[span.first] is :launching
      or (labels[span.first] is :landing | :standing
        and not each_circle_is_circling_or_launch(track, labels, found))
      or (labels[span.first] is :circling)
        == any circle in found { span.first <= circle.first < span.end }
  }

  claim every span in spans {
    every circle in found {
      if span.first <= circle.first < span.end { circle.last <= span.last }
    }
  }
}

pub proof fn spans_hide_no_rise(track: Track, labels: [Activity], spans: [Span]) {
  require labels.size == track.readings.size
  require every span in spans { is_unbroken(track, span) and is_whole(track, labels, span) }
  require hides_no_rise(track, labels, :gliding, labels.size) and climbs_are_real(track, labels)
  require ground_hides_no_rise(track, labels)
  claim every span in spans {
    if labels[span.first] is :gliding | :landing | :standing {
      not rises.has_rise(track, span.first, span.last)
    }
  }

  claim every span in spans {
    if labels[span.first] is :rising and span.first < span.last {
      track.rise_cm(span.first, span.last) > 0 and rises.has_rise(track, span.first, span.last)
    }
  }
}

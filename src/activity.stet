// Decides what the glider was doing at each reading, and groups the readings into spans.
//
// Circling is settled first, then standing still, and then straight climbs. Whatever is left is
// gliding. Launches and landings are marked by their own modules.
part short_glides, stops, activity_terms, activity_proofs, activity_part_proofs

import ./circles { Circle, is_in_order, starting_in }
import ./rises { Rise }
import ./track { Track }

// `rising` is a climb without circles, as along a ridge.
pub type Activity = gliding | circling | rising | standing | launching | landing

// The readings `first..end`. Its time and height are measured to `last`, which is the first reading
// of the next span, or its own final reading if a gap or the end of the log comes first.
pub data Span { first: Int, end: Int, last: Int }

// The first draft of the labels, in which every steady turn is circling and the rest is gliding.
pub fn first_draft(track: Track) -> List<Activity> {
  claim is_draft(track, result, circles.find(track)) and not result.has(:launching)

  circles.mark_turning(track)
    .map(is_turning => if is_turning { Activity.circling } else { Activity.gliding })
}

// Returns one activity for each reading. Any launches in the draft stay just as they are.
pub fn label(track: Track, circles: [Circle], take draft: List<Activity>) -> List<Activity> {
  proved require is_in_order(circles)
  proved require is_draft(track, draft, circles)
  claim is_sound(track, result, circles) and agree_on_launches_and_landings(old draft, result)
  claim fits_whole_log(track, result, circles)
  claim terminates

  settle_circling(track, edit draft, circles)
  with_stops_and_rises(track, draft)
}

// Labels the rest of a part, whose draft has all its standing still, launches and landings.
pub fn label_part(track: Track, circles: [Circle], take draft: List<Activity>) -> List<Activity> {
  proved require is_in_order(circles) and is_draft_of_part(track, draft, circles)
  claim is_sound(track, result, circles)
  claim agree_on_launches_and_landings(old draft, result) and agree_on(old draft, result, :standing)

  settle_circling(track, edit draft, circles)
  spec settled = draft
  labels = with_rises(track, draft)
  proof circling_stays_real(track, settled, labels, circles)
  proof ground_still_hides_no_rise(track, old draft, labels)
  labels
}

// Turns that have only short glides between them are one spell, which needs a complete circle.
fn settle_circling(track: Track, edit draft: [Activity], circles: [Circle]) {
  proved require draft.size == track.readings.size and not draft.has(:rising)
  proved require is_in_order(circles) and each_circle_has_one_label(track, draft, circles)
  claim each_circle_has_one_label(track, draft, circles) and circling_is_real(track, draft, circles)
  claim agree_on_launches_and_landings(old draft, draft) and not draft.has(:rising)
  claim if track.is_part() or not (old draft).has(:standing) {
    agree_on(old draft, draft, :standing)
  }

  absorb_short_glides(track, edit draft)
  demote_turns(track, edit draft, circles)
}

// Turning with no complete circle goes back to being gliding.
fn demote_turns(track: Track, edit labels: [Activity], circles: [Circle]) {
  proved require labels.size == track.readings.size
  proved require is_in_order(circles) and each_circle_has_one_label(track, labels, circles)
  claim if labels.has(:rising) { (old labels).has(:rising) }
  claim only_relabels(old labels, labels, from: :circling, to: :gliding)
  claim each_circle_has_one_label(track, labels, circles)
    and circling_is_real(track, labels, circles)

  spans = divide(track, labels)
  for index, span in spans {
    invariant every at in 0..labels.size {
      labels[at] == (old labels)[at]
        or (at < end_before(spans, index)
          and (old labels)[at] is :circling
          and labels[at] is :gliding)
    }

    invariant every at in 0..end_before(spans, index) {
      if labels[at] is :circling {
        any circle in circles {
          circle.first < end_before(spans, index)
            and circles_between(track, labels, at, circle.first)
        }
      }
    }

    if labels[span.first] is not :circling { continue }
    if starting_in(circles, span.first, span.end).is_empty() {
      relabel(edit labels, span, :gliding)
    }
  }
}

fn with_rises(track: Track, take labels: List<Activity>) -> List<Activity> {
  proved require labels.size == track.readings.size and not labels.has(:rising)
  claim result.size == track.readings.size
  claim hides_no_rise(track, result, :gliding, result.size) and climbs_are_real(track, result)
  claim only_extends_circling(track, old labels, result)
  claim if never_stands_aloft(track, old labels) { never_stands_aloft(track, result) }
  claim if track.is_part() { agree_on(old labels, result, :standing) }
  claim every from in 0..result.size {
    every to in 0..result.size {
      if rises.is_rise(track, from, to) and are_steps(track, result, from, to, :standing) {
        stands_in(old labels, from, to)
      }
    }
  }

  mark_rises(track, edit labels)
  absorb_short_glides(track, edit labels)
  labels
}

// Each glide is searched on its own, so circling, standing still and a gap all end a rise.
fn mark_rises(track: Track, edit labels: [Activity]) {
  proved require labels.size == track.readings.size and not labels.has(:rising)
  claim only_relabels(old labels, labels, from: :gliding, to: :rising)
  claim hides_no_rise(track, labels, :gliding, labels.size)
  claim climbs_are_real(track, labels) and only_steps_rise(track, labels)

  spans = divide(track, labels)
  for index, span in spans {
    invariant changes_only_glides(old labels, labels, end_before(spans, index))
    invariant hides_no_rise(track, labels, :gliding, end_before(spans, index))

    prove span.first == end_before(spans, index)
    if labels[span.first] is :gliding { mark_rises_in(track, edit labels, span) }
  }
}

fn mark_rises_in(track: Track, edit labels: [Activity], glide: Span) {
  proved require is_glide(track, labels, glide)
    and hides_no_rise(track, labels, :gliding, glide.first)
  proved require not is_step(track, labels, glide.first - 1, :rising)
  proved require not is_step(track, labels, glide.last, :rising)
  proved require climbs_are_real(track, labels) and only_steps_rise(track, labels)
  claim changes_only_glides(old labels, labels, glide.end)
  claim only_relabels(old labels, labels, from: :gliding, to: :rising)
  claim hides_no_rise(track, labels, :gliding, glide.end)
  claim climbs_are_real(track, labels) and only_steps_rise(track, labels)

  found = rises.find(track, glide.first, glide.last)
  for index, rise in found {
    invariant changes_only_glides(old labels, labels, found.get(index - 1)?.high else 0)
    invariant every k in 0..index {
      are_steps(track, labels, found[k].low, found[k].high, :rising)
    }

    invariant not is_step(track, labels, glide.first - 1, :rising)
    invariant climbs_are_real(track, labels) and only_steps_rise(track, labels)

    spec unmarked = labels
    for at in rise.low..rise.high { labels[at] = :rising }
    proof climbs_stay_real(track, unmarked, labels, rise.low, rise.high)
  }

  prove not is_step(track, labels, glide.last, :gliding)
  prove every rise in found {
    every from in 0..rise.high { not is_step(track, labels, max(from, rise.low), :gliding) }
  }

  prove every from in glide.first..glide.end {
    every to in from + 1..labels.size {
      if are_steps(track, labels, from, to, :gliding) {
        to <= glide.last and not rises.overlaps(found, from, to)
      }
    }
  }

  proof rises_stay_shown(track, old labels, labels, glide.first)
}

fn relabel(edit labels: [Activity], span: Span, activity: Activity) {
  for at in span.first..span.end { labels[at] = activity }
}

// Cuts the track at every gap, and wherever the activity changes.
pub fn divide(track: Track, labels: [Activity]) -> List<Span> {
  require labels.size == track.readings.size
  claim is_tiling(result, track.readings.size)
  claim every span in result { is_unbroken(track, span) }
  claim every span in result { is_whole(track, labels, span) }
  claim every at in 0..track.readings.size {
    result.count(span => span.first <= at < span.end) == 1
  }

  var spans = List<Span>(), first = 0
  for at in 0..labels.size {
    invariant 0 <= first <= at and is_tiling(spans, first)
    invariant every step in first..at { track.continues_after(step) }
    invariant every step in first..min(at + 1, labels.size) { labels[step] == labels[first] }
    invariant every other in 0..labels.size {
      spans.count(span => span.first <= other < span.end) == if other < first { 1 } else { 0 }
    }

    continues = track.continues_after(at)
    if continues and labels[at + 1] == labels[at] { continue }
    spans.push(Span { first, end: at + 1, last: if continues { at + 1 } else { at } })
    first = at + 1
  }

  spans
}

// The lemmas that carry the claims about labels from each step of the labeling to the next, and
// then to the spans. Their terms are in activity_terms.stet, and the lemmas that only a part needs
// are in activity_part_proofs.stet.
part of activity

proof fn fewer_may_stand(before: [Bool], after: [Bool]) {
  require before.size == after.size and every at in 0..after.size {
    if after[at] { before[at] }
  }

  claim after.count(may => may) <= before.count(may => may)
  claim if any at in 0..after.size { before[at] and not after[at] } {
    after.count(may => may) < before.count(may => may)
  }

  if after.size > 0 {
    fewer_may_stand(before[..before.size - 1], after[..after.size - 1])
  }
}

proof fn rises_stay_shown(track: Track, before: [Activity], after: [Activity], end: Int) {
  require hides_no_rise(track, before, :gliding, end)
    and changes_only_glides(before, after, after.size)
  claim hides_no_rise(track, after, :gliding, end)
}

// Only the steps `first..last` began or ceased to rise, and if there are any, they're a real climb.
proof fn climbs_stay_real(
  track: Track,
  before: [Activity],
  after: [Activity],
  first: Int,
  last: Int,
) {
  require climbs_are_real(track, before) and 0 <= first <= last < track.readings.size
  require every at in 0..track.readings.size {
    first <= at < last or is_step(track, after, at, :rising) == is_step(track, before, at, :rising)
  }

  require if first < last {
    is_climb(track, after, first, last)
      and track.rise_cm(first, last) > 0
      and rises.has_rise(track, first, last)
  }

  claim climbs_are_real(track, after)
}

pub proof fn landings_stay_sound(
  track: Track,
  before: [Activity],
  after: [Activity],
  circles: [Circle],
) {
  require is_sound(track, before, circles) and not before.has(:landing)
  require fits_whole_log(track, before, circles)
    and only_relabels(before, after, from: :gliding, to: :landing)
  claim is_sound(track, after, circles) and fits_whole_log(track, after, circles)

  climbs_stay_real(track, before, after, 0, 0)
  rises_stay_shown(track, before, after, after.size)
}

pub proof fn spans_hold_circles(
  track: Track,
  labels: [Activity],
  spans: [Span],
  circles: [Circle],
) {
  require labels.size == track.readings.size
  require every span in spans { is_unbroken(track, span) and is_whole(track, labels, span) }
  require each_circle_has_one_label(track, labels, circles)
    and circling_is_real(track, labels, circles)
  require is_in_order(circles)
  claim every span in spans {
    labels[span.first] is :launching
      or (labels[span.first] is :landing | :standing
        and not each_circle_is_circling_or_launch(track, labels, circles))
      or (labels[span.first] is :circling)
        == any circle in circles { span.first <= circle.first < span.end }
  }

  claim every span in spans {
    every circle in circles {
      if span.first <= circle.first < span.end { circle.last <= span.last }
    }
  }
}

pub proof fn spans_hide_no_rise(track: Track, labels: [Activity], spans: [Span]) {
  require labels.size == track.readings.size
  require every span in spans { is_unbroken(track, span) and is_whole(track, labels, span) }
  require hides_no_rise(track, labels, :gliding, labels.size) and climbs_are_real(track, labels)
  require ground_hides_no_rise(track, labels)
  claim every span in spans {
    if labels[span.first] is :gliding | :landing | :standing {
      not rises.has_rise(track, span.first, span.last)
    }
  }

  claim every span in spans {
    if labels[span.first] is :rising and span.first < span.last {
      track.rise_cm(span.first, span.last) > 0 and rises.has_rise(track, span.first, span.last)
    }
  }
}

// The terms and lemmas that show a part's labels to be as sound as a whole log's. A part takes its
// standing still and its landings from the whole log, and with them the proof that they hide no
// rise.
part of activity

// The part's readings are the whole log's, from `first` on.
pub spec fn is_cut_from(whole: Track, first: Int, kept: Track) -> Bool {
  0 <= first
    and first + kept.readings.size <= whole.readings.size
    and (every at in 0..kept.readings.size {
      kept.readings[at].altitude_cm == whole.readings[first + at].altitude_cm
    })
    and every at in 0..kept.readings.size - 1 {
      kept.continues_after(at) == whole.continues_after(first + at)
    }
}

// A part's draft may also have standing still and landings.
pub spec fn is_draft_of_part(track: Track, labels: [Activity], circles: [Circle]) -> Bool {
  track.is_part()
    and labels.size == track.readings.size
    and not labels.has(:rising)
    and each_circle_has_one_label(track, labels, circles)
    and ground_hides_no_rise(track, labels)
}

// A part stands or lands only on steps where the whole log does, so those hide no rise either.
pub proof fn part_hides_no_rise(
  whole: Track,
  all: [Activity],
  first: Int,
  kept: Track,
  labels: [Activity],
) {
  require is_cut_from(whole, first, kept)
  require all.size == whole.readings.size and labels.size == kept.readings.size
  require ground_hides_no_rise(whole, all)
  require every at in 0..labels.size - 1 {
    if labels[at] is :standing | :landing { labels[at] == all[first + at] }
  }

  claim ground_hides_no_rise(kept, labels)

  prove every from in 0..labels.size {
    every to in 0..labels.size {
      if rises.is_rise(kept, from, to) and labels[from] is :standing | :landing {
        not are_steps(kept, labels, from, to, labels[from])
      }
    }
  } by {
    rise_is_in_whole(whole, all, first, kept, labels, from, to)
  }
}

proof fn rise_is_in_whole(
  whole: Track,
  all: [Activity],
  first: Int,
  kept: Track,
  labels: [Activity],
  from: Int,
  to: Int,
) {
  require is_cut_from(whole, first, kept) and 0 <= from < labels.size and 0 <= to < labels.size
  require all.size == whole.readings.size and labels.size == kept.readings.size
  claim if rises.is_rise(kept, from, to) { rises.is_rise(whole, first + from, first + to) }
  claim if are_steps(kept, labels, from, to, labels[from])
      and every at in from..to { labels[at] == all[first + at] } {
    are_steps(whole, all, first + from, first + to, labels[from])
  }
}

proof fn circling_stays_real(
  track: Track,
  before: [Activity],
  after: [Activity],
  circles: [Circle],
) {
  require circling_is_real(track, before, circles) and only_extends_circling(track, before, after)
  require each_circle_has_one_label(track, before, circles) and agree_on(before, after, :standing)
  claim circling_is_real(track, after, circles) and each_circle_has_one_label(track, after, circles)
}

proof fn ground_still_hides_no_rise(track: Track, before: [Activity], after: [Activity]) {
  require agree_on_launches_and_landings(before, after) and agree_on(before, after, :standing)
  require ground_hides_no_rise(track, before)
  claim ground_hides_no_rise(track, after)
}

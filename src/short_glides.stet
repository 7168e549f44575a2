// Decides which stretch takes a glide that's too short to be one of its own.
part of activity

// A pilot who levels her wings for less than this is still working the same lift.
const shortest_glide_seconds = 20.0

// Whether a glide between these readings is too short to be a stretch of its own.
pub fn is_short(track: Track, from: Int, to: Int) -> Bool {
  track.seconds(from, to) < shortest_glide_seconds
}

// A short glide joins the stretch before it, or else the one after it, but never across a gap. If
// neither can take it, it stays a glide. `climb_start` is where the straight climb before the glide
// began, or else where the glide does.
fn taker_of(track: Track, labels: [Activity], glide: Span, climb_start: Int) -> Activity {
  proved require is_glide(track, labels, glide) and 0 <= climb_start <= glide.first

  (before, after) = neighbors_of(track, labels, glide)
  if can_take(before, track, labels, glide, climb_start) { return before }
  if can_take(after, track, labels, glide, climb_start) { return after }
  :gliding
}

fn can_take(
  neighbor: Activity,
  track: Track,
  labels: [Activity],
  glide: Span,
  climb_start: Int,
) -> Bool {
  proved require is_glide(track, labels, glide) and 0 <= climb_start <= glide.first

  match neighbor {
    // The joined climb has to gain height, or its rise would be lost.
    :rising => track.rise_cm(climb_start, climb_end(track, labels, glide.last)) > 0

    // A part's stops are the whole log's, so they don't grow, and there are no more to be found.
    :standing => not track.is_part() and is_never_aloft(track, glide)
    :circling => track.is_part() or not holds_stop_beside_launch(track, labels, glide)
    :gliding | :launching | :landing => false
  }
}

// What comes just before a glide, and just after it. A gap or an end of the log counts as gliding.
fn neighbors_of(track: Track, labels: [Activity], glide: Span) -> (Activity, Activity) {
  before = if track.continues_after(glide.first - 1) { glide.first - 1 } else { glide.first }
  (labels[before], labels[glide.last])
}

// Circling is settled before the stops are found, so it could otherwise swallow this one.
fn holds_stop_beside_launch(track: Track, labels: [Activity], glide: Span) -> Bool {
  (before, after) = neighbors_of(track, labels, glide)
  (before is :launching or after is :launching)
    and any at in glide.first..glide.end { looks_still(track, at) }
}

fn is_never_aloft(track: Track, span: Span) -> Bool {
  proved require 0 <= span.first and span.end <= track.readings.size
  claim if result {
    every at in span.first..span.end {
      track.rise_cm(0, at) <= 10_000 or track.rise_cm(track.readings.size - 1, at) <= 10_000
    }
  }

  every at in span.first..span.end { not is_aloft(track, at) }
}

// Goes forward through the log, so a straight climb is judged with the glides that it already has.
fn absorb_short_glides(track: Track, edit labels: [Activity]) {
  proved require labels.size == track.readings.size and climbs_are_real(track, labels)
  proved require only_steps_rise(track, labels)
  claim changes_only_glides(old labels, labels, labels.size)
  claim climbs_are_real(track, labels) and only_extends_circling(track, old labels, labels)
  claim if labels.has(:rising) { (old labels).has(:rising) }
  claim if labels.has(:standing) { (old labels).has(:standing) }
  claim if never_stands_aloft(track, old labels) { never_stands_aloft(track, labels) }
  claim if track.is_part() { agree_on(old labels, labels, :standing) }

  spans = divide(track, labels)
  var climb_start = 0
  for index, span in spans {
    invariant changes_only_glides(old labels, labels, end_before(spans, index))
    invariant climbs_from(track, labels, climb_start, end_before(spans, index))
    invariant only_extends_circling(track, old labels, labels)

    prove span.first == end_before(spans, index)
    if labels[span.first] is :gliding and is_short(track, span.first, span.last) {
      absorb(track, edit labels, span, climb_start)
    }

    if not rises_after(track, labels, span.end - 1) { climb_start = span.end }
  }
}

fn absorb(track: Track, edit labels: [Activity], glide: Span, climb_start: Int) {
  proved require is_glide(track, labels, glide) and climbs_are_real(track, labels)
  proved require climbs_from(track, labels, climb_start, glide.first)
  proved require if labels[glide.last] is :rising { track.continues_after(glide.last) }
  claim every at in 0..labels.size {
    labels[at] == if glide.first <= at < glide.end { labels[glide.first] } else { (old labels)[at] }
  }

  claim (old labels).has(labels[glide.first]) and labels[glide.first] is not :launching | :landing
  claim if labels[glide.first] is :circling {
    is_step(track, labels, glide.first - 1, :circling) or (old labels)[glide.last] is :circling
  }

  claim climbs_are_real(track, labels)
  claim if never_stands_aloft(track, old labels) { never_stands_aloft(track, labels) }
  claim if track.is_part() { agree_on(old labels, labels, :standing) }

  spec end = climb_end(track, labels, glide.last)
  relabel(edit labels, glide, taker_of(track, labels, glide, climb_start))

  spec is_joined = labels[glide.first] is :rising
  prove if is_joined {
    is_climb(track, old labels, climb_start, glide.first)
      or is_climb(track, old labels, glide.last, end)
  }

  proof climbs_stay_real(track, old labels, labels, if is_joined { climb_start } else { end }, end)
}

// Whether the step from this reading to the next is part of a straight climb.
fn rises_after(track: Track, labels: [Activity], at: Int) -> Bool {
  track.continues_after(at) and labels[at] is :rising
}

// Where the straight climb that goes on from this reading ends, or else the reading itself.
fn climb_end(track: Track, labels: [Activity], from: Int) -> Int {
  proved require labels.size == track.readings.size and 0 <= from < labels.size
  claim from <= result < labels.size and are_steps(track, labels, from, result, :rising)
  claim not is_step(track, labels, result, :rising)

  var at = from
  while rises_after(track, labels, at) { at += 1 }
  at
}

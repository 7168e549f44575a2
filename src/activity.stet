// Decides what the glider was doing at each reading, and groups the readings into spans.
import ./circles { Circle }
import ./rises
import ./track { Track }

// `rising` is a climb without circles, as on tow or along a ridge.
pub type Activity = gliding | circling | rising | standing

// The readings `first..end`. Its time and height are measured to `last`, which is the first reading
// of the next span, or its own final reading if a gap or the end of the log comes first.
pub data Span { first: Int, end: Int, last: Int }

// A pilot who levels her wings for less than this is still working the same lift.
const shortest_glide_seconds = 20.0

// Standing is judged over this long on each side of a reading.
const trend_ms = 10_000
const standing_meters = 30.0
const standing_cm = 500
const standing_climb_rate = 0.3

// Returns one activity for each reading.
pub fn label(track: Track, found: [Circle]) -> List<Activity> {
  var labels: List<Activity> = circles.mark_turning(track)
    .map(is_turning => if is_turning { Activity.circling } else { Activity.gliding })
  absorb_short_glides(track, edit labels)
  demote(track, edit labels, :circling, span => {
    circles.starting_in(found, span.first, span.end).is_empty()
  })

  for at in 0..labels.size {
    if labels[at] is :gliding and is_standing(track, at) { labels[at] = :standing }
  }

  mark_rises(track, edit labels)
  absorb_short_glides(track, edit labels)
  labels
}

// A span holds readings, has no gap in it, and is measured to the next span unless a gap
// intervenes.
pub spec fn is_unbroken(track: Track, span: Span) -> Bool {
  0 <= span.first < span.end <= track.readings.size
    and span.last == (if track.continues_after(span.end - 1) { span.end } else { span.end - 1 })
    and every at in span.first..span.last { track.continues_after(at) }
}

// Each span begins where the one before it ended, and together they hold the readings `0..end`.
pub spec fn is_tiling(spans: [Span], end: Int) -> Bool {
  if spans.size == 0 { return end == 0 }
  spans[0].first == 0
    and spans[spans.size - 1].end == end
    and every k in 1..spans.size { spans[k].first == spans[k - 1].end }
}

// Cuts the track at every gap, and wherever the activity changes.
pub fn divide(track: Track, labels: [Activity]) -> List<Span> {
  require labels.size == track.readings.size
  claim is_tiling(result, track.readings.size)
  claim every span in result { is_unbroken(track, span) }
  claim every at in 0..track.readings.size {
    result.count(span => span.first <= at < span.end) == 1
  }

  var spans = List<Span>(), first = 0
  for at in 0..labels.size {
    invariant 0 <= first <= at and is_tiling(spans, first)
    invariant every step in first..at { track.continues_after(step) }
    invariant every other in 0..labels.size {
      spans.count(span => span.first <= other < span.end) == if other < first { 1 } else { 0 }
    }

    continues = track.continues_after(at)
    if continues and labels[at + 1] == labels[at] { continue }
    spans.push(Span { first, end: at + 1, last: if continues { at + 1 } else { at } })
    first = at + 1
  }

  spans
}

fn is_standing(track: Track, at: Int) -> Bool {
  (from, to) = (track.look_back(at, trend_ms), track.look_ahead(at, trend_ms))
  if track.climb_rate(from, to) is some(rate) and rate >= standing_climb_rate { return false }
  track.seconds(from, to) * 1000.0 >= F64(trend_ms)
    and max(track.offset(from, at).length(), track.offset(at, to).length()) < standing_meters
    and track.rise_cm(from, to).abs() < standing_cm
}

// Each glide is searched on its own, so circling, standing still and a gap all end a rise.
fn mark_rises(track: Track, edit labels: [Activity]) {
  for span in divide(track, labels) {
    if labels[span.first] is not :gliding { continue }
    for rise in rises.find(track, span.first, span.last) {
      for at in rise.low..rise.high { labels[at] = :rising }
    }
  }
}

// Turns the spans of an activity that didn't come to enough back into gliding.
fn demote(
  track: Track,
  edit labels: [Activity],
  activity: Activity,
  falls_short: fn(Span) -> Bool,
) {
  for span in divide(track, labels) {
    if labels[span.first] == activity and falls_short(span) { relabel(edit labels, span, :gliding) }
  }
}

// Gives each short glide to the span before it, or else the one after it, but never across a gap.
// A straight climb doesn't take one that would cancel all that it gained, which would hide its
// rise.
fn absorb_short_glides(track: Track, edit labels: [Activity]) {
  // Where the straight climb that leads up to the span began, or else the span's own first reading.
  var climb_start = 0
  for span in divide(track, labels) {
    if labels[span.first] is :gliding
        and track.seconds(span.first, span.last) < shortest_glide_seconds {
      after = labels[span.last]
      before = if track.continues_after(span.first - 1) { labels[span.first - 1] } else { after }
      still_gains = track.rise_cm(climb_start, climb_end(track, labels, span.last)) > 0
      if before is not :rising or still_gains {
        relabel(edit labels, span, before)
      } else if after is not :rising {
        relabel(edit labels, span, after)
      }
    }

    if not rises_after(track, labels, span.end - 1) { climb_start = span.end }
  }
}

// Whether the step from this reading to the next is part of a straight climb.
fn rises_after(track: Track, labels: [Activity], at: Int) -> Bool {
  track.continues_after(at) and labels[at] is :rising
}

// Where the straight climb that goes on from this reading ends, or else the reading itself.
fn climb_end(track: Track, labels: [Activity], from: Int) -> Int {
  var at = from
  while rises_after(track, labels, at) { at += 1 }
  at
}

fn relabel(edit labels: [Activity], span: Span, activity: Activity) {
  for at in span.first..span.end { labels[at] = activity }
}

// Cuts each spell of circling where the lift died, and where it came back.
import ./activity { Activity, Span }
import ./circles { Circle, is_in_order }
import ./track { Track }

const smallest_swing_cm = 3000

// The marks are the span's start, the start of each of its circles but the first, and its end.
pub spec fn is_mark(circles: [Circle], span: Span, at: Int) -> Bool {
  at == span.first
    or at == span.last
    or (at < span.last
      and (any circle in circles { circle.first == at })
      and any circle in circles { span.first <= circle.first < at })
}

spec fn gain_cm(track: Track, from: Int, to: Int) -> Int {
  (track.readings.get(to)?.altitude_cm else 0) - (track.readings.get(from)?.altitude_cm else 0)
}

// From one mark to a later one, a span that gained height never loses 60 m, and one that didn't
// never gains 60 m.
pub spec fn hides_no_swing(track: Track, circles: [Circle], span: Span) -> Bool {
  every from in span.first..=span.last {
    every to in from..=span.last {
      if is_mark(circles, span, from) and is_mark(circles, span, to) {
        if gain_cm(track, span.first, span.last) > 0 {
          gain_cm(track, from, to) > -6000
        } else {
          gain_cm(track, from, to) < 6000
        }
      }
    }
  }
}

// Up to `last`, no mark that's 30 m from the start's height is followed by one 30 m the other way.
spec fn keeps_its_way(track: Track, circles: [Circle], span: Span, last: Int) -> Bool {
  every from in span.first..=last {
    every to in from..=last {
      if is_mark(circles, span, from) and is_mark(circles, span, to) {
        (if gain_cm(track, span.first, from) >= 3000 { gain_cm(track, from, to) > -3000 })
          and (if gain_cm(track, span.first, from) <= -3000 { gain_cm(track, from, to) < 3000 })
      }
    }
  }
}

pub spec fn has_circle(circles: [Circle], span: Span) -> Bool {
  any circle in circles { span.first <= circle.first < span.end }
}

pub spec fn splits_no_circle(circles: [Circle], span: Span) -> Bool {
  every circle in circles {
    if span.first <= circle.first < span.end { circle.last <= span.last }
  }
}

// It's the whole span, or a piece of it that has a circle of its own.
spec fn is_piece(circles: [Circle], span: Span, piece: Span) -> Bool {
  piece == span
    or (span.first <= piece.first and piece.end <= span.end and has_circle(circles, piece))
}

// Only circling is cut, so a launch stays whole even if it circles.
pub fn divide(track: Track, circles: [Circle], labels: [Activity], spans: [Span]) -> List<Span> {
  proved require is_in_order(circles) and activity.is_tiling(spans, track.readings.size)
  proved require labels.size == track.readings.size
  proved require every span in spans {
    activity.is_unbroken(track, span) and splits_no_circle(circles, span)
  }

  claim activity.is_tiling(result, track.readings.size)
  claim every at in 0..track.readings.size {
    result.count(piece => piece.first <= at < piece.end) == 1
  }

  claim every piece in result { activity.is_unbroken(track, piece) }
  claim every piece in result { splits_no_circle(circles, piece) }
  claim every piece in result {
    if labels[piece.first] is :circling { hides_no_swing(track, circles, piece) }
  }

  claim every piece in result {
    any span in spans { is_piece(circles, span, piece) }
  }

  var pieces = List<Span>()
  for index, span in spans {
    invariant activity.is_tiling(pieces, spans.get(index - 1)?.end else 0)

    var rest = span
    while labels[span.first] is :circling and first_cut(track, circles, rest) is some(cut) {
      pieces.push(Span { first: rest.first, end: cut, last: cut })
      rest.first = cut
    }

    pieces.push(rest)
  }

  proof tiles_hold_each_once(pieces, track.readings.size, track.readings.size)
  pieces
}

proof fn tiles_hold_each_once(spans: [Span], end: Int, size: Int) {
  require activity.is_tiling(spans, end) and every span in spans { span.first < span.end }
  claim every at in 0..size {
    spans.count(span => span.first <= at < span.end) == if at < end { 1 } else { 0 }
  }

  if spans.last() is some(span) {
    tiles_hold_each_once(spans[..spans.size - 1], span.first, size)
  }
}

// Returns the span's first top or bottom.
fn first_cut(track: Track, circles: [Circle], span: Span) -> Int? {
  proved require is_in_order(circles) and activity.is_unbroken(track, span)
  claim if result is some(cut) {
    span.first < cut < span.last
      and is_mark(circles, span, cut)
      and hides_no_swing(track, circles, Span { first: span.first, end: cut, last: cut })
  } else {
    hides_no_swing(track, circles, span)
  }

  var mark = span.first, highest = mark, lowest = mark
  while mark < span.last {
    invariant span.first <= min(highest, lowest) and max(highest, lowest) <= mark <= span.last
    invariant is_mark(circles, span, highest) and is_mark(circles, span, lowest)
    invariant keeps_its_way(track, circles, span, mark)
    invariant every at in span.first..=mark {
      if is_mark(circles, span, at) {
        gain_cm(track, at, highest) >= 0 and gain_cm(track, lowest, at) >= 0
      }
    }

    mark = next_mark(circles, span, mark)
    height = min(track.rise_cm(span.first, highest), track.rise_cm(mark, highest))
    depth = min(track.rise_cm(lowest, span.first), track.rise_cm(lowest, mark))
    if height >= smallest_swing_cm { return highest }
    if depth >= smallest_swing_cm { return lowest }
    if track.rise_cm(highest, mark) > 0 { highest = mark }
    if track.rise_cm(lowest, mark) < 0 { lowest = mark }
  }

  none
}

fn next_mark(circles: [Circle], span: Span, after: Int) -> Int {
  proved require is_in_order(circles) and span.first <= after < span.last
  claim after < result <= span.last and is_mark(circles, span, result)
  claim every at in after + 1..result { not is_mark(circles, span, at) }

  second = circles.partition_point(circle => circle.first < span.first) + 1
  next = max(second, circles.partition_point(circle => circle.first <= after))
  min(circles.get(next)?.first else span.last, span.last)
}

// Tells the height that a pilot throws away to land from the glide before it.
import ./activity { Activity, Span }
import ./track { Track }

const smallest_loss_cm = 3000

// A landing begins about this far above the field.
const circuit_height_cm = 20_000

pub fn mark(track: Track, edit labels: [Activity]) {
  claim activity.only_relabels(old labels, labels, from: :gliding, to: :landing)

  for span in activity.divide(track, labels) {
    if labels[span.first] is not :gliding or labels[span.last] is not :standing { continue }
    if track.rise_cm(span.first, span.last) > -smallest_loss_cm { continue }
    for at in start_in(track, span)..span.end { labels[at] = :landing }
  }
}

fn start_in(track: Track, glide: Span) -> Int {
  claim result >= glide.first

  for at in reverse glide.first..glide.last {
    if activity.is_short(track, glide.first, at) { break }
    if track.rise_cm(glide.last, at) >= circuit_height_cm { return at }
  }

  glide.first
}

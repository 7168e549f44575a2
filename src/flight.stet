// A flight, divided into stretches.
import ./activity { Activity, Span }
import ./circles { Circle, Wind }
import ./cuts
import ./landings
import ./launches { Launch }
import ./rises
import ./track { Track }

pub table Kind   | title: Str       | is_climbing: Bool | is_circling: Bool {
  launch         | "Launch"         | false             | false
  climb          | "Climb"          | true              | true
  wasted_circles | "Wasted circles" | false             | true
  straight_climb | "Straight climb" | true              | false
  glide          | "Glide"          | false             | false
  landing        | "Landing"        | false             | false
  standing       | "Standing still" | false             | false
}

pub data Stretch { kind: Kind, span: Span }

pub type Flight {
  pub readonly track: Track,
  pub readonly circles: List<Circle>,
  pub readonly takeoffs: List<Int>,
  pub readonly launches: List<Launch>,
  pub readonly stretches: List<Stretch>,
}
  // Every retained reading belongs to exactly one stretch.
  claim every at in 0..@track.readings.size {
    @stretches.count(stretch => stretch.span.first <= at < stretch.span.end) == 1
  }

  // The stretches are in order, and none has a gap in it.
  claim activity.is_tiling(@stretches.map(stretch => stretch.span), @track.readings.size)
  claim every stretch in @stretches { activity.is_unbroken(@track, stretch.span) }

  // Nothing is called a climb unless it gained height.
  claim every stretch in @stretches {
    if stretch.kind.is_climbing { @track.rise_cm(stretch.span.first, stretch.span.last) > 0 }
  }

  // Circling that gained height is never called wasted.
  claim every stretch in @stretches {
    if stretch.kind is :wasted_circles {
      @track.rise_cm(stretch.span.first, stretch.span.last) <= 0
    }
  }

  // A stretch is called circling exactly when a circle starts in it, and then it holds all of that
  // circle.
  claim circles.is_in_order(@circles)
  claim every stretch in @stretches {
    stretch.kind.is_circling
      == any circle in @circles { stretch.span.first <= circle.first < stretch.span.end }
  }

  claim every stretch in @stretches {
    every circle in @circles {
      if stretch.span.first <= circle.first < stretch.span.end { circle.last <= stretch.span.last }
    }
  }

  // Every circle belongs to exactly one stretch.
  claim every circle in @circles {
    @stretches.count(stretch => stretch.span.first <= circle.first < stretch.span.end) == 1
  }

  // From one mark to a later one, no wasted circles hide a gain of 60 m or more, and no climb hides
  // a loss of 60 m or more.
  claim every stretch in @stretches { cuts.hides_no_swing(@track, @circles, stretch.span) }

  // No glide hides a rise of 80 m or more that has no dip of 30 m or more in it.
  claim every stretch in @stretches {
    if stretch.kind is :glide {
      not rises.has_rise(@track, stretch.span.first, stretch.span.last)
    }
  }

  // Nor does standing still.
  claim every stretch in @stretches {
    if stretch.kind is :standing {
      not rises.has_rise(@track, stretch.span.first, stretch.span.last)
    }
  }

  // Every straight climb has one. No stretch has a gap in it, so none of the 80 m is from across
  // one.
  claim every stretch in @stretches {
    if stretch.kind is :straight_climb {
      rises.has_rise(@track, stretch.span.first, stretch.span.last)
    }
  }

  // The glider never stands still more than 100 m above both the first and the last reading.
  claim every stretch in @stretches {
    every at in stretch.span.first..stretch.span.end {
      if stretch.kind is :standing {
        @track.rise_cm(0, at) <= 10_000 or @track.rise_cm(@track.readings.size - 1, at) <= 10_000
      }
    }
  }

// `releases` has the seconds into the log of any that the pilot gave.
pub fn Flight.of(take track: Track, releases: [Int] = []) -> Flight {
  claim if releases.is_empty() { succeeds }

  // No release changes the gaps, or the circles that the wind comes from.
  claim if succeeds { identical(result.track, old track) }
  claim if succeeds { identical(result.circles, circles.find(old track)) }
  claim if succeeds {
    every circle in result.circles {
      circles.is_complete(result.track, circles.degrees_turned(result.track), circle)
    }
  }

  found = circles.find(track)
  var draft = activity.first_draft(track)
  var labels = activity.label(track, found, draft)
  takeoffs = launches.takeoffs(labels)
  launched = launches.find(track, found, labels, releases)
  if not launched.is_empty() {
    // A rise or a spell of circling counts only from the release, so the rest is judged again.
    launches.mark(edit draft, launched)
    labels = activity.label(track, found, draft)
  }

  landings.mark(track, edit labels)
  spans = activity.divide(track, labels)
  proof activity.spans_hold_circles(track, labels, spans, found)
  proof activity.spans_hide_no_rise(track, labels, spans)
  pieces = cuts.divide(track, found, labels, spans)
  stretches = pieces.map(span => {
    Stretch { kind: kind_of(labels[span.first], track.rise_cm(span.first, span.last) > 0), span }
  })

  proof circles_belong_once(found, stretches, track.readings.size)
  Flight { track, circles: found, takeoffs, launches: launched, stretches }
}

proof fn circles_belong_once(found: [Circle], stretches: [Stretch], size: Int) {
  require every circle in found { 0 <= circle.first < size }
  require every at in 0..size {
    stretches.count(stretch => stretch.span.first <= at < stretch.span.end) == 1
  }

  claim every circle in found {
    stretches.count(stretch => stretch.span.first <= circle.first < stretch.span.end) == 1
  }
}

table kind_of(doing: Activity, has_gained: Bool) -> Kind {
  :circling  | true  => :climb
  :circling  | false => :wasted_circles
  :rising    | true  => :straight_climb
  :launching | _     => :launch
  :landing   | _     => :landing
  :standing  | _     => :standing
  _          | _     => :glide
}

pub fn Flight.has(self, kind: Kind) -> Bool { @stretches.any(stretch => stretch.kind == kind) }

pub fn Flight.wind(self) -> Wind? {
  claim (result is none) == @circles.is_empty()
  claim identical(result, Wind.of(@circles))

  Wind.of(@circles)
}

pub fn Flight.circles_in(self, stretch: Stretch) -> [Circle] {
  claim identical(
    result,
    @circles.filter(circle => stretch.span.first <= circle.first < stretch.span.end),
  )

  circles.starting_in(@circles, stretch.span.first, stretch.span.end)
}

pub fn Flight.rise_cm(self, stretch: Stretch) -> Int {
  @track.rise_cm(stretch.span.first, stretch.span.last)
}

pub fn Flight.seconds(self, stretch: Stretch) -> F64 {
  @track.seconds(stretch.span.first, stretch.span.last)
}

// Returns the readings on each side of the gap that follows this stretch, if there is one.
pub fn Flight.gap_after(self, stretch: Stretch) -> (Int, Int)? {
  end = stretch.span.end
  if end < @track.readings.size and not @track.continues_after(end - 1) {
    (end - 1, end)
  } else {
    none
  }
}

// What the step from this reading gained, if the log shows it.
spec fn logged_gain_cm(track: Track, at: Int) -> Int {
  if not 0 <= at < track.readings.size - 1 { return 0 }
  (from, to) = (track.readings[at], track.readings[at + 1])
  if to.ms - from.ms > track.gap_seconds * 1000 {
    0
  } else {
    max(to.altitude_cm - from.altitude_cm, 0)
  }
}

// All that the log shows to be gained by the steps from the readings `0..end`.
spec fn gain_before_cm(track: Track, end: Int) -> Int {
  if end <= 0 {
    0
  } else {
    gain_before_cm(track, end - 1) + logged_gain_cm(track, end - 1)
  }
}

proof fn rise_is_logged(track: Track, first: Int, last: Int) {
  require 0 <= first <= last < track.readings.size
  require every at in first..last { track.continues_after(at) }
  claim gain_before_cm(track, last) - gain_before_cm(track, first)
    >= max(track.readings[last].altitude_cm - track.readings[first].altitude_cm, 0)

  if first < last { rise_is_logged(track, first, last - 1) }
}

// The height gained in all climbs.
pub fn Flight.climbed_cm(self) -> Int {
  claim result
    == @stretches.sum(stretch => if stretch.kind.is_climbing { @rise_cm(stretch) } else { 0 })

  // Whatever is called a climb, the pilot is never credited with height that the log doesn't show.
  claim result <= gain_before_cm(@track, @track.readings.size)

  var total = 0
  for index, stretch in @stretches {
    invariant total
      <= gain_before_cm(@track, if index == 0 { 0 } else { @stretches[index - 1].span.end })

    proof rise_is_logged(@track, stretch.span.first, stretch.span.last)
    if stretch.kind.is_climbing { total += @rise_cm(stretch) }
  }

  total
}

// A flight, divided into stretches.
part flight_proofs

import ./activity { Activity, Span }
import ./circles { Circle, Wind, is_in_order, starting_in }
import ./cuts
import ./landings
import ./launches { Launch }
import ./parts
import ./rises
import ./survey { Survey }
import ./track { Part, Track }

pub table Kind   | title: Str       | is_climbing: Bool | is_circling: Bool {
  launch         | "Launch"         | false             | false
  climb          | "Climb"          | true              | true
  wasted_circles | "Wasted circles" | false             | true
  straight_climb | "Straight climb" | true              | false
  glide          | "Glide"          | false             | false
  landing        | "Landing"        | false             | false
  standing       | "Standing still" | false             | false
}

pub data Stretch { kind: Kind, span: Span }

// `is_landing_cut_short` is true of a part that ends before its last landing does.
pub type Flight {
  pub readonly track: Track,
  pub readonly circles: List<Circle>,
  pub readonly takeoffs: List<Int>,
  pub readonly launches: List<Launch>,
  pub readonly stretches: List<Stretch>,
  pub readonly is_landing_cut_short: Bool,
  labels: List<Activity>,
}
  // Every retained reading belongs to exactly one stretch.
  claim every at in 0..@track.readings.size {
    @stretches.count(stretch => stretch.span.first <= at < stretch.span.end) == 1
  }

  // The stretches are in order, and none has a gap in it.
  claim activity.is_tiling(@stretches.map(stretch => stretch.span), @track.readings.size)
  claim every stretch in @stretches { activity.is_unbroken(@track, stretch.span) }

  // Each reading's label is that of its stretch.
  claim activity.is_sound(@track, @labels, @circles)
  claim every stretch in @stretches { matches_labels(@labels, stretch) }

  // Nothing is called a climb unless it gained height.
  claim every stretch in @stretches {
    if stretch.kind.is_climbing { @track.rise_cm(stretch.span.first, stretch.span.last) > 0 }
  }

  // Circling that gained height is never called wasted.
  claim every stretch in @stretches {
    if stretch.kind is :wasted_circles {
      @track.rise_cm(stretch.span.first, stretch.span.last) <= 0
    }
  }

  // A reading is in a stretch that's called a launch exactly when it's in one of the launches.
  claim @takeoffs.is_sorted()
  claim every launch in @launches { launches.is_placed(@track, @circles, launch) }
  claim every stretch in @stretches { matches_launches(@launches, stretch) }

  // No step from a takeoff up to its release is part of a climb of either kind.
  claim every launch in @launches {
    every stretch in @stretches {
      if stretch.kind.is_climbing { is_apart(stretch.span, launch) }
    }
  }

  // A stretch is called circling exactly when a circle starts in it, apart from launches and what a
  // part takes from the whole log. Any stretch holds all of a circle that starts in it.
  claim is_in_order(@circles)
  claim every stretch in @stretches {
    stretch.kind is :launch
      or (@track.is_part() and stretch.kind is :landing | :standing)
      or stretch.kind.is_circling
        == any circle in @circles { stretch.span.first <= circle.first < stretch.span.end }
  }

  claim every stretch in @stretches {
    every circle in @circles {
      if stretch.span.first <= circle.first < stretch.span.end { circle.last <= stretch.span.last }
    }
  }

  // Every circle belongs to exactly one stretch.
  claim every circle in @circles {
    @stretches.count(stretch => stretch.span.first <= circle.first < stretch.span.end) == 1
  }

  // From one mark to a later one, no wasted circles hide a gain of 60 m or more, and no climb hides
  // a loss of 60 m or more.
  claim every stretch in @stretches {
    if stretch.kind.is_circling { cuts.hides_no_swing(@track, @circles, stretch.span) }
  }

  // No glide hides a rise of 80 m or more that has no dip of 30 m or more in it.
  claim every stretch in @stretches {
    if stretch.kind is :glide {
      not rises.has_rise(@track, stretch.span.first, stretch.span.last)
    }
  }

  // Nor does a landing, or standing still.
  claim every stretch in @stretches {
    if stretch.kind is :landing | :standing {
      not rises.has_rise(@track, stretch.span.first, stretch.span.last)
    }
  }

  // Every straight climb has one. No stretch has a gap in it, so none of the 80 m is from across
  // one.
  claim every stretch in @stretches {
    if stretch.kind is :straight_climb {
      rises.has_rise(@track, stretch.span.first, stretch.span.last)
    }
  }

  // The glider never stands still more than 100 m above both the first and the last reading of the
  // whole log. For a part, that follows from what `cut_to` claims.
  claim every stretch in @stretches {
    every at in stretch.span.first..stretch.span.end {
      if stretch.kind is :standing and not @track.is_part() {
        @track.rise_cm(0, at) <= 10_000 or @track.rise_cm(@track.readings.size - 1, at) <= 10_000
      }
    }
  }

spec fn matches_labels(labels: [Activity], stretch: Stretch) -> Bool {
  every at in stretch.span.first..stretch.span.end {
    0 <= at < labels.size and stretch.kind == kind_of(labels[at], stretch.kind.is_climbing)
  }
}

spec fn matches_launches(launched: [Launch], stretch: Stretch) -> Bool {
  every at in stretch.span.first..stretch.span.end {
    (stretch.kind is :launch) == launches.holds(launched, at)
  }
}

spec fn is_apart(span: Span, launch: Launch) -> Bool {
  span.last <= launch.first or launch.release <= span.first
}

spec fn Flight.shows(self, kind: Kind, at: Int) -> Bool {
  any stretch in @stretches {
    stretch.kind == kind and stretch.span.first <= at < stretch.span.end
  }
}

// A stop or a landing that's a single reading isn't just the end of a longer one.
spec fn Flight.splits_off_no_ground(self) -> Bool {
  every stretch in @stretches {
    if stretch.kind is :standing | :landing
        and stretch.span.first == stretch.span.last
        and @track.continues_after(stretch.span.first - 1) {
      @labels[stretch.span.first - 1] != @labels[stretch.span.first]
    }
  }
}

spec fn Flight.is_made_from(self, survey: Survey, launched: [Launch]) -> Bool {
  identical(@track, survey.track)
    and identical(@circles, survey.circles)
    and @takeoffs == survey.takeoffs
    and @launches == launched
}

// `release_seconds` says how far into the log each release is that the pilot gave.
pub fn Flight.of(take track: Track, release_seconds: [Int] = []) -> Flight {
  claim if release_seconds.is_empty() { succeeds }

  // No release changes the gaps, or the circles that the wind comes from.
  claim if succeeds { identical(result.track, old track) }
  claim if succeeds { identical(result.circles, circles.find(old track)) }
  claim if succeeds {
    every circle in result.circles {
      circles.is_complete(result.track, circles.degrees_turned(result.track), circle)
    }
  }

  // Each release that's given has its launch, and any other launch begins at a takeoff.
  claim if succeeds {
    release_seconds.size <= result.launches.size and every k, seconds in release_seconds {
      launches.is_given(result.track, result.circles, result.takeoffs, seconds, result.launches[k])
    }
  }

  claim if succeeds {
    every k in release_seconds.size..result.launches.size {
      result.takeoffs.has(result.launches[k].first)
    }
  }

  // Each takeoff ends a stop, as judged with no launches, or is the low point between two releases.
  spec unlaunched =
    activity.label(old track, circles.find(old track), activity.first_draft(old track))
  claim if succeeds {
    every at in result.takeoffs {
      launches.ends_stop(unlaunched, at)
        or launches.is_low_point_between_releases(result.track, result.circles, release_seconds, at)
    }
  }

  circles = circles.find(track)
  draft = activity.first_draft(track)
  labels = activity.label(track, circles, draft)
  takeoffs = launches.takeoffs(track, circles, labels, release_seconds)
  survey = Survey { track, circles, labels, takeoffs }
  launched = launches.find(survey, release_seconds)
  Flight.around(survey, draft, launched)
}

// Divides the rest of a flight around its launches. The survey and its first draft have none yet.
fn Flight.around(
  take survey: Survey,
  take draft: List<Activity>,
  take launched: List<Launch>,
) -> Flight {
  proved require is_in_order(survey.circles) and survey.takeoffs.is_sorted()
  proved require activity.is_draft(survey.track, draft, survey.circles)
    and not draft.has(:launching)
  proved require activity.is_sound(survey.track, survey.labels, survey.circles)
  proved require activity.fits_whole_log(survey.track, survey.labels, survey.circles)
  proved require not survey.labels.has(:launching) and not survey.labels.has(:landing)
  proved require every launch in launched {
    launches.is_placed(survey.track, survey.circles, launch)
  }

  claim result.is_made_from(old survey, old launched)

  if not launched.is_empty() {
    // A rise or a spell of circling counts only from the release, so the rest is judged again.
    spec unmarked = draft
    launches.mark(edit draft, launched)
    proof launches.circles_stay_whole(survey.track, survey.circles, unmarked, draft, launched)
    survey.labels = activity.label(survey.track, survey.circles, draft)
  }

  spec unlanded = survey.labels
  landings.mark(survey.track, edit survey.labels)
  proof activity.landings_stay_sound(survey.track, unlanded, survey.labels, survey.circles)
  Flight.divided(survey, launched, is_landing_cut_short: false)
}

// A part has the whole log's standing still, launches and landings. The rest is divided afresh.
pub fn Flight.cut_to(self, part: Part) -> Flight {
  require 0 <= part.first <= part.last < @track.readings.size

  // Its totals and its wind have nothing to come from but the part's own readings and circles.
  claim identical(result.track, @track.cut_to(part))
  claim identical(result.circles, circles.find(result.track))

  // No step from one of the whole log's takeoffs up to its release is part of a climb of either
  // kind.
  claim every launch in @launches {
    every stretch in result.stretches {
      if stretch.kind.is_climbing {
        part.first + stretch.span.last <= launch.first
          or launch.release <= part.first + stretch.span.first
      }
    }
  }

  // It never shows standing still or a landing where the whole log doesn't.
  claim every stretch in result.stretches {
    every at in stretch.span.first..max(stretch.span.last, stretch.span.first + 1) {
      if stretch.kind is :standing | :landing { @shows(stretch.kind, part.first + at) }
    }
  }

  kept = @track.cut_to(part)
  circles = circles.find(kept)
  launched = parts.cut_launches(@launches, part, kept, circles)
  labels = @labels_for_part(part, kept, circles, launched)
  takeoffs = @takeoffs.filter(at => part.first <= at <= part.last).map(at => at - part.first)
  survey = Survey { track: kept, circles, labels, takeoffs }
  shown = Flight.divided(survey, launched, is_landing_cut_short: @labels[part.last] is :landing)

  proof part_credits_no_launch(self, part, shown)
  proof part_adds_no_ground(self, part, shown)
  shown
}

// Marks what a part takes from the whole log, and then labels the rest.
fn Flight.labels_for_part(
  self,
  part: Part,
  kept: Track,
  circles: [Circle],
  launched: [Launch],
) -> List<Activity> {
  proved require kept.is_part() and activity.is_cut_from(@track, part.first, kept)
  proved require is_in_order(circles) and parts.are_logged(kept, circles)
  proved require activity.is_draft(kept, activity.first_draft(kept), circles)
  proved require every launch in launched {
    launches.is_placed(kept, circles, launch) and parts.ends_in_time(kept, launch)
  }

  claim activity.is_sound(kept, result, circles)
    and parts.takes_ground_from(@labels, part, kept, result)
  claim every at in 0..result.size { (result[at] is :launching) == launches.holds(launched, at) }

  var draft = activity.first_draft(kept)
  parts.mark_ground(@labels, part, kept, circles, edit draft)
  spec unmarked = draft
  launches.mark(edit draft, launched)
  proof launches.circles_stay_whole(kept, circles, unmarked, draft, launched)
  proof activity.part_hides_no_rise(@track, @labels, part.first, kept, draft)
  activity.label_part(kept, circles, draft)
}

// Groups finished labels into stretches.
fn Flight.divided(
  take survey: Survey,
  take launched: List<Launch>,
  is_landing_cut_short: Bool,
) -> Flight {
  proved require is_in_order(survey.circles) and survey.takeoffs.is_sorted()
  proved require activity.is_sound(survey.track, survey.labels, survey.circles)
  proved require survey.track.is_part()
    or activity.fits_whole_log(survey.track, survey.labels, survey.circles)
  proved require every launch in launched {
    launches.is_placed(survey.track, survey.circles, launch)
  }

  proved require every at in 0..survey.labels.size {
    (survey.labels[at] is :launching) == launches.holds(launched, at)
  }

  claim result.is_made_from(old survey, old launched) and result.labels == (old survey).labels
  claim result.splits_off_no_ground()

  Survey { track, circles, labels, takeoffs } = take survey
  spans = activity.divide(track, labels)
  proof activity.spans_hold_circles(track, labels, spans, circles)
  proof activity.spans_hide_no_rise(track, labels, spans)
  pieces = cuts.divide(track, circles, labels, spans)
  stretches = pieces.map(span => {
    Stretch { kind: kind_of(labels[span.first], track.rise_cm(span.first, span.last) > 0), span }
  })

  proof climbs_miss_launches(track, launched, stretches)
  proof circles_belong_once(circles, stretches, track.readings.size)
  Flight { track, circles, takeoffs, launches: launched, stretches, is_landing_cut_short, labels }
}

table kind_of(doing: Activity, has_gained: Bool) -> Kind {
  :circling  | true  => :climb
  :circling  | false => :wasted_circles
  :rising    | true  => :straight_climb
  :launching | _     => :launch
  :landing   | _     => :landing
  :standing  | _     => :standing
  _          | _     => :glide
}

pub fn Flight.has(self, kind: Kind) -> Bool { @stretches.any(stretch => stretch.kind == kind) }

pub fn Flight.wind(self) -> Wind? {
  claim (result is none) == @circles.is_empty()
  claim identical(result, Wind.of(@circles))

  Wind.of(@circles)
}

pub fn Flight.circles_in(self, stretch: Stretch) -> [Circle] {
  claim identical(
    result,
    @circles.filter(circle => stretch.span.first <= circle.first < stretch.span.end),
  )

  starting_in(@circles, stretch.span.first, stretch.span.end)
}

pub fn Flight.rise_cm(self, stretch: Stretch) -> Int {
  @track.rise_cm(stretch.span.first, stretch.span.last)
}

pub fn Flight.seconds(self, stretch: Stretch) -> F64 {
  @track.seconds(stretch.span.first, stretch.span.last)
}

// From the latest takeoff to the end of this landing, if the track has both.
pub fn Flight.flight_seconds(self, landing: Stretch) -> F64? {
  if @is_landing_cut_short and landing.span.end == @track.readings.size { return none }
  @track.seconds(try launches.latest_takeoff(@takeoffs, landing.span.first), landing.span.last)
}

// Returns the readings on each side of the gap that follows this stretch, if there is one.
pub fn Flight.gap_after(self, stretch: Stretch) -> (Int, Int)? {
  end = stretch.span.end
  if end < @track.readings.size and not @track.continues_after(end - 1) {
    (end - 1, end)
  } else {
    none
  }
}

// What the step from this reading gained, if the log shows it.
spec fn logged_gain_cm(track: Track, at: Int) -> Int {
  if not 0 <= at < track.readings.size - 1 { return 0 }
  (from, to) = (track.readings[at], track.readings[at + 1])
  if to.ms - from.ms > track.gap_seconds * 1000 {
    0
  } else {
    max(to.altitude_cm - from.altitude_cm, 0)
  }
}

// All that the log shows to be gained by the steps from the readings `0..end`.
spec fn gain_before_cm(track: Track, end: Int) -> Int {
  if end <= 0 {
    0
  } else {
    gain_before_cm(track, end - 1) + logged_gain_cm(track, end - 1)
  }
}

// The height gained in all climbs.
pub fn Flight.climbed_cm(self) -> Int {
  claim result
    == @stretches.sum(stretch => if stretch.kind.is_climbing { @rise_cm(stretch) } else { 0 })

  // Whatever is called a climb, the pilot is never credited with height that the log doesn't show.
  claim result <= gain_before_cm(@track, @track.readings.size)

  var total = 0
  for index, stretch in @stretches {
    invariant total
      <= gain_before_cm(@track, if index == 0 { 0 } else { @stretches[index - 1].span.end })

    proof rise_is_logged(@track, stretch.span.first, stretch.span.last)
    if stretch.kind.is_climbing { total += @rise_cm(stretch) }
  }

  total
}

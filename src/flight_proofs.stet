// The lemmas behind the claims in flight.stet.
part of flight

// ---- Any flight

proof fn climbs_miss_launches(track: Track, launched: [Launch], stretches: [Stretch]) {
  require every launch in launched { launch.first < launch.end and launch.release <= launch.end }
  require every stretch in stretches { activity.is_unbroken(track, stretch.span) }
  require every stretch in stretches {
    if stretch.kind.is_climbing { stretch.span.first < stretch.span.last }
  }

  require every stretch in stretches { matches_launches(launched, stretch) }
  claim every launch in launched {
    every stretch in stretches {
      if stretch.kind.is_climbing { is_apart(stretch.span, launch) }
    }
  }

  prove every launch in launched {
    every stretch in stretches {
      if stretch.kind.is_climbing { is_apart(stretch.span, launch) }
    }
  } by {
    climb_misses_launch(launched, launch, stretch, 0)
  }
}

// The launch is the whole log's, and the rest are counted from its reading `skipped`.
proof fn climb_misses_launch(launched: [Launch], launch: Launch, stretch: Stretch, skipped: Int) {
  require matches_launches(launched, stretch) and stretch.span.last <= stretch.span.end

  spec at = max(launch.first - skipped, stretch.span.first)
  claim if stretch.kind.is_climbing and at < stretch.span.last { not launches.holds(launched, at) }
}

proof fn circles_belong_once(circles: [Circle], stretches: [Stretch], size: Int) {
  require every circle in circles { 0 <= circle.first < size }
  require every at in 0..size {
    stretches.count(stretch => stretch.span.first <= at < stretch.span.end) == 1
  }

  claim every circle in circles {
    stretches.count(stretch => stretch.span.first <= circle.first < stretch.span.end) == 1
  }
}

proof fn rise_is_logged(track: Track, first: Int, last: Int) {
  require 0 <= first <= last < track.readings.size
  require every at in first..last { track.continues_after(at) }
  claim gain_before_cm(track, last) - gain_before_cm(track, first)
    >= max(track.readings[last].altitude_cm - track.readings[first].altitude_cm, 0)

  if first < last { rise_is_logged(track, first, last - 1) }
}

// ---- A part, against the whole log

proof fn part_credits_no_launch(whole: Flight, part: Part, shown: Flight) {
  require every at in 0..shown.track.readings.size - 1 {
    if launches.holds(whole.launches, part.first + at) { launches.holds(shown.launches, at) }
  }

  claim every launch in whole.launches {
    every stretch in shown.stretches {
      if stretch.kind.is_climbing {
        part.first + stretch.span.last <= launch.first
          or launch.release <= part.first + stretch.span.first
      }
    }
  } by {
    climb_misses_launch(shown.launches, launch, stretch, part.first)
  }
}

proof fn part_adds_no_ground(whole: Flight, part: Part, shown: Flight) {
  require parts.takes_ground_from(whole.labels, part, shown.track, shown.labels)
  require shown.splits_off_no_ground()
  claim every stretch in shown.stretches {
    every at in stretch.span.first..max(stretch.span.last, stretch.span.first + 1) {
      if stretch.kind is :standing | :landing { whole.shows(stretch.kind, part.first + at) }
    }
  }

  prove every stretch in shown.stretches {
    every at in stretch.span.first..max(stretch.span.last, stretch.span.first + 1) {
      if stretch.kind is :standing | :landing {
        stretch.kind == kind_of(whole.labels[part.first + at], false)
      }
    }
  }

  shows_its_labels(whole)
}

proof fn shows_its_labels(flight: Flight) {
  claim every at, doing in flight.labels {
    (if doing is :standing { flight.shows(:standing, at) })
      and (if doing is :landing { flight.shows(:landing, at) })
  }
}

// Finds which side of her circles gave a pilot the strongest lift.
import vectors { vec2 }
import ./circles { Circle }
import ./reading { Vector, toward }
import ./track { Track }

// In clockwise order.
pub table Side | title: Str {
  north        | "north"
  north_east   | "north-east"
  east         | "east"
  south_east   | "south-east"
  south        | "south"
  south_west   | "south-west"
  west         | "west"
  north_west   | "north-west"
}

pub fn Side.bearing(self) -> F64 { F64(Int(self)) * 45.0 }

// A step from the reading `at`, as the air saw it: in meters from the center of its circle, with
// the drift taken out.
pub data Step { at: Int, from: Vector, to: Vector, seconds: F64, climb_rate: F64 }

pub data SideRate { side: Side, cm_per_second: Int }

// Sides that differ by less than this, in centimeters a second, may differ only by noise.
const clear_difference = 40

pub fn steps_around(track: Track, circle: Circle) -> List<Step> {
  wind = circle.drift.scale(1.0 / circle.seconds)
  var steps = List<Step>(), moment = vec2(0.0, 0.0)
  for at in circle.first..circle.last {
    (start, end) = (track.seconds(circle.first, at), track.seconds(circle.first, at + 1))
    step = Step {
      at,
      from: track.offset(circle.first, at) - wind.scale(start),
      to: track.offset(circle.first, at + 1) - wind.scale(end),
      seconds: min(end, circle.seconds) - start,
      climb_rate: track.climb_rate(at, at + 1) else panic("a step takes time"),
    }

    moment += step.middle().scale(step.seconds)
    steps.push(step)
  }

  center = moment.scale(1.0 / circle.seconds)
  steps.map(step => Step { ..step, from: step.from - center, to: step.to - center })
}

pub fn steps_around_all(track: Track, flown: [Circle]) -> List<Step> {
  flown.flat_map(circle => steps_around(track, circle))
}

// The average distance from the center, in meters.
pub fn radius(steps: [Step]) -> F64 {
  require not steps.is_empty()

  steps.sum(step => step.from.length()) / F64(steps.size)
}

fn Step.middle(self) -> Vector { @from.mix(@to, 0.5) }

// Returns the average climb rate on each side of these circles.
pub fn rates_by_side(track: Track, flown: [Circle]) -> List<SideRate> {
  steps = steps_around_all(track, flown)
  Side.all.filter_map(side => rate_on(side, steps))
}

// Each step counts by how squarely it's on that side, since a sparse log may have none that's
// exactly there.
fn rate_on(side: Side, steps: [Step]) -> SideRate? {
  var climbed = 0.0, seconds = 0.0
  for step in steps {
    squareness = step.middle().normalize_or_zero().dot(toward(side.bearing()))
    if squareness <= 0.0 { continue }
    weight = step.seconds * squareness.powi(4)
    climbed += step.climb_rate * weight
    seconds += weight
  }

  if seconds == 0.0 { return none }
  SideRate {
    side,
    cm_per_second: (climbed / seconds * 100.0).round().to_int() else panic("it's finite"),
  }
}

// Returns none if the lift was about the same all the way around.
pub fn strongest(rates: [SideRate]) -> SideRate? {
  claim if result is some(best) {
    rates.has(best) and every rate in rates { rate.cm_per_second <= best.cm_per_second }
  }

  claim (result is none) == every a in rates {
    every b in rates { a.cm_per_second - b.cm_per_second < 40 }
  }

  best = try rates.max_by(rate => rate.cm_per_second)
  worst = try rates.min_by(rate => rate.cm_per_second)
  if best.cm_per_second - worst.cm_per_second >= clear_difference { best } else { none }
}

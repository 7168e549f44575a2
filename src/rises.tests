// Compares the straight climbs that are found with those of a slow, plain model of the rules, and
// then checks some whole reports.
import ./debrief
import ./flight { Kind }
import ./pilot { Pilot, creeping }
import ./stretches { kinds }

// Some 5-second steps that each change the height alike. The meters lie on and beside the limits.
data Leg { slope: Slope, steps: Steps }
type Steps = Int where 1 <= it <= 5
type Slope = Int where 0 <= it < 12
const step_meters = [0, 1, -1, 10, -10, 30, -29, 40, -30, 79, 80, -80]

// Two of these can't take the pilot from 50 km up to an altitude that a log may not have.
type Legs = List<Leg> where it.size <= 60

// The first and last reading of each run of steps that are climbing, or of those that aren't.
fn runs(is_climbing: [Bool], wanted: Bool) -> List<(Int, Int)> {
  var found = List<(Int, Int)>(), first = 0
  for run in is_climbing.chunks_by(step => step) {
    if run[0] == wanted { found.push((first, first + run.size)) }
    first += run.size
  }

  found
}

// Takes the heights, in meters, of a straight flight with no gap.
fn model_climbs(heights: [Int]) -> List<(Int, Int)> {
  places = List.filled_by(heights.size, at => at)
  var is_climbing = List.filled(heights.size - 1, false), from = 0
  while from < heights.size {
    dip = places[from..].first_where(at => heights[from..at].any(top => top - heights[at] >= 30))
    end = dip else heights.size
    low = places[from..end].min_by(at => (heights[at], -at)) else panic("it isn't empty")
    high = places[low..end].min_by(at => (-heights[at], at)) else panic("it isn't empty")
    for at in low..high { is_climbing[at] = heights[high] - heights[low] >= 80 }
    from = end
  }

  for (first, last) in runs(is_climbing, false) {
    if (last - first) * 5 >= 20 or not is_climbing.has(true) { continue }
    joined = List.filled_by(is_climbing.size, at => is_climbing[at] or first <= at < last)
    if runs(joined, true).all(((start, end)) => heights[end] > heights[start]) {
      is_climbing = joined
    }
  }

  runs(is_climbing, true)
}

test "the straight climbs on each side of a gap are the model's" (sides: [Legs; 2]) {
  var pilot = Pilot { altitude: 50_000.0, log_every_ms: 5000 }, expected = List<(Int, Int)>()
  for legs in sides {
    start = pilot.readings.size
    var heights: List<Int> = [0]
    for leg in legs {
      meters = step_meters[leg.slope]
      pilot.fly(leg.steps * 5, climb: F64(meters) / 5.0)
      for _ in 0..leg.steps { heights.push(heights[heights.size - 1] + meters) }
    }

    pilot.fly(5)
    pilot.fly_unlogged(60, climb: 2.0)
    for (first, last) in model_climbs(heights) { expected.push((start + first, start + last)) }
  }

  climbs = pilot.flight().stretches.filter(stretch => stretch.kind is :straight_climb)
  expect climbs.map(stretch => (stretch.span.first, stretch.span.last)) == expected
}

test "circling and standing still each end a rise" {
  (seconds, kind, after_takeoff) =
    each((100, Kind.glide, Kind.glide), (200, Kind.straight_climb, Kind.launch))
  var pilot = Pilot {}
  pilot.fly(seconds, climb: 0.6)
  pilot.fly(60, turn: 15.0, climb: 0.1)
  pilot.fly(seconds, climb: 0.6)
  pilot.airspeed = creeping
  pilot.fly(60, climb: 0.0)
  pilot.airspeed = 25.0
  pilot.fly(seconds, climb: 0.6)
  expect kinds(pilot.flight()) == [kind, :climb, kind, :standing, after_takeoff]
}

test "beats along a ridge are one straight climb" {
  var pilot = Pilot { log_every_ms: 4000 }
  pilot.fly(60)
  for beat in 0..10 {
    if beat > 0 {
      pilot.fly(16, turn: if beat % 2 == 1 { 11.25 } else { -11.25 }, climb: -0.5)
    }

    pilot.fly(60, climb: 1.0)
  }

  pilot.fly(601)
  expect debrief.text(pilot.flight()) == """
      Start     Time  What              Height   m/s  Notes
    0:00:00  0:01:00  Glide 1            -60 m  -1.0  distance 1.5 km, glide ratio 25:1
    0:01:00  0:12:24  Straight climb 1  +528 m  +0.7  distance 18.5 km
    0:13:24  0:10:00  Glide 2           -600 m  -1.0  distance 15.0 km, glide ratio 25:1

    Climbed         +528 m
    Glides          -660 m
    Wasted circles  0 m
    Steepest glide  Glide 1, at 25:1
    Wind            unknown: no complete circle

    352 readings kept, and 0 removed as wild or repeated.

    """
}

test "a rise is a straight climb, however slow" {
  var pilot = Pilot { log_every_ms: 10_000 }
  pilot.fly(100)
  pilot.fly(1200, climb: 0.2)
  pilot.fly(401)
  expect debrief.text(pilot.flight()) == """
      Start     Time  What              Height   m/s  Notes
    0:00:00  0:01:40  Glide 1           -100 m  -1.0  distance 2.5 km, glide ratio 25:1
    0:01:40  0:20:00  Straight climb 1  +240 m  +0.2  distance 30.0 km
    0:21:40  0:06:40  Glide 2           -400 m  -1.0  distance 10.0 km, glide ratio 25:1

    Climbed         +240 m
    Glides          -500 m
    Wasted circles  0 m
    Steepest glide  Glide 1, at 25:1
    Wind            unknown: no complete circle

    171 readings kept, and 0 removed as wild or repeated.

    """
}

fn rise_between_levels(meters: F64) -> Pilot {
  var pilot = Pilot { log_every_ms: 10_000 }
  pilot.fly(60)
  pilot.fly(40, climb: 0.0)
  pilot.fly(400, climb: meters / 400.0)
  pilot.fly(40, climb: 0.0)
  pilot.fly(61)
  pilot
}

test "a rise of 80 m runs from the last of its lows to the first of its highs" {
  pilot = rise_between_levels(80.0)
  expect debrief.text(pilot.flight()) == """
      Start     Time  What              Height   m/s  Notes
    0:00:00  0:01:40  Glide 1            -60 m  -0.6  distance 2.5 km, glide ratio 42:1
    0:01:40  0:06:40  Straight climb 1   +80 m  +0.2  distance 10.0 km
    0:08:20  0:01:40  Glide 2            -60 m  -0.6  distance 2.5 km, glide ratio 42:1

    Climbed         +80 m
    Glides          -120 m
    Wasted circles  0 m
    Steepest glide  Glide 1, at 42:1
    Wind            unknown: no complete circle

    61 readings kept, and 0 removed as wild or repeated.

    """
}

test "a rise of 79 m stays part of its glide" {
  pilot = rise_between_levels(79.0)
  expect debrief.text(pilot.flight()) == """
      Start     Time  What     Height   m/s  Notes
    0:00:00  0:10:00  Glide 1   -41 m  -0.1  distance 15.0 km, glide ratio 366:1

    Climbed         0 m
    Glides          -41 m
    Wasted circles  0 m
    Wind            unknown: no complete circle

    61 readings kept, and 0 removed as wild or repeated.

    """
}

test "a dip of 30 m ends a rise, and one of 29 m doesn't" {
  var pilot = Pilot { log_every_ms: 10_000 }
  pilot.fly(60)
  pilot.fly(60, climb: 1.0)
  pilot.fly(40, climb: -29.0 / 40.0)
  pilot.fly(60, climb: 1.0)
  pilot.fly(80, climb: -30.0 / 80.0)
  pilot.fly(100, climb: 0.9)
  pilot.fly(61)
  expect debrief.text(pilot.flight()) == """
      Start     Time  What              Height   m/s  Notes
    0:00:00  0:01:00  Glide 1            -60 m  -1.0  distance 1.5 km, glide ratio 25:1
    0:01:00  0:02:40  Straight climb 1   +91 m  +0.6  distance 4.0 km
    0:03:40  0:01:20  Glide 2            -30 m  -0.4  distance 2.0 km, glide ratio 67:1
    0:05:00  0:01:40  Straight climb 2   +90 m  +0.9  distance 2.5 km
    0:06:40  0:01:00  Glide 3            -60 m  -1.0  distance 1.5 km, glide ratio 25:1

    Climbed         +181 m
    Glides          -150 m
    Wasted circles  0 m
    Steepest glide  Glide 1, at 25:1
    Wind            unknown: no complete circle

    47 readings kept, and 0 removed as wild or repeated.

    """
}

test "rises on either side of a gap aren't added up" {
  var pilot = Pilot { log_every_ms: 10_000 }
  for _ in 0..2 {
    pilot.fly(241, climb: 0.2)
    pilot.fly_unlogged(59, climb: 39.8 / 59.0)
  }

  pilot.fly(481, climb: 0.2)
  expect debrief.text(pilot.flight()) == """
      Start     Time  What              Height   m/s  Notes
    0:00:00  0:04:00  Glide 1            +48 m  +0.2  distance 6.0 km
    0:04:00  0:01:00  Gap 1                           +40 m that isn't counted
    0:05:00  0:04:00  Glide 2            +48 m  +0.2  distance 6.0 km
    0:09:00  0:01:00  Gap 2                           +40 m that isn't counted
    0:10:00  0:08:00  Straight climb 1   +96 m  +0.2  distance 12.0 km

    Climbed         +96 m
    Glides          +96 m
    Wasted circles  0 m
    Gaps            2, lasting 0:02:00
    Wind            unknown: no complete circle

    99 readings kept, and 0 removed as wild or repeated.

    """
}

// Compares the straight climbs that are found with those of a slow, plain model of the rules.
import ./flight { Flight }
import ./pilot { Pilot }

// Some 5-second steps that each change the height alike. The meters lie on and beside the limits.
data Leg { slope: Slope, steps: Steps }
type Steps = Int where 1 <= it <= 5
type Slope = Int where 0 <= it < 12
const step_meters = [0, 1, -1, 10, -10, 30, -29, 40, -30, 79, 80, -80]

// Two of these can't take the pilot from 50 km up to an altitude that a log may not have.
type Legs = List<Leg> where it.size <= 60

// The first and last reading of each run of steps that are climbing, or of those that aren't.
fn runs(is_climbing: [Bool], wanted: Bool) -> List<(Int, Int)> {
  var found = List<(Int, Int)>(), first = 0
  for run in is_climbing.chunks_by(step => step) {
    if run[0] == wanted { found.push((first, first + run.size)) }
    first += run.size
  }

  found
}

// Takes the heights, in meters, of a straight flight with no gap.
fn model_climbs(heights: [Int]) -> List<(Int, Int)> {
  places = List.filled_by(heights.size, at => at)
  var is_climbing = List.filled(heights.size - 1, false), from = 0
  while from < heights.size {
    dip = places[from..].first_where(at => heights[from..at].any(top => top - heights[at] >= 30))
    end = dip else heights.size
    low = places[from..end].min_by(at => (heights[at], -at)) else panic("it isn't empty")
    high = places[low..end].min_by(at => (-heights[at], at)) else panic("it isn't empty")
    for at in low..high { is_climbing[at] = heights[high] - heights[low] >= 80 }
    from = end
  }

  for (first, last) in runs(is_climbing, false) {
    if (last - first) * 5 >= 20 or not is_climbing.has(true) { continue }
    joined = List.filled_by(is_climbing.size, at => is_climbing[at] or first <= at < last)
    if runs(joined, true).all(((start, end)) => heights[end] > heights[start]) {
      is_climbing = joined
    }
  }

  runs(is_climbing, true)
}

test "the straight climbs on each side of a gap are the model's" (sides: [Legs; 2]) {
  var pilot = Pilot { altitude: 50_000.0, log_every_ms: 5000 }, expected = List<(Int, Int)>()
  for legs in sides {
    start = pilot.readings.size
    var heights: List<Int> = [0]
    for leg in legs {
      meters = step_meters[leg.slope]
      pilot.fly(leg.steps * 5, climb: F64(meters) / 5.0)
      for _ in 0..leg.steps { heights.push(heights[heights.size - 1] + meters) }
    }

    pilot.fly(5)
    pilot.fly_unlogged(60, climb: 2.0)
    for (first, last) in model_climbs(heights) { expected.push((start + first, start + last)) }
  }

  climbs = Flight.of(pilot.track()).stretches.filter(stretch => stretch.kind is :straight_climb)
  expect climbs.map(stretch => (stretch.span.first, stretch.span.last)) == expected
}

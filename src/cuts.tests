// Compares the pieces of circling with those of a slow, plain model of the rules.
import ./flight { Flight, Kind }
import ./pilot { Pilot }

// What a circle gains. The meters lie on and beside the limit, alone and added up.
type Gain = Int where 0 <= it < 11
const circle_meters = [0, 1, -1, 15, -15, 29, -29, 30, -30, 60, -60]

type Gains = List<Gain> where 1 <= it.size <= 25

// `way` is 1 for a top, and -1 for a bottom.
fn turns_at(heights: [Int], start: Int, at: Int, way: Int) -> Bool {
  ahead = heights[at..].map(height => way * (height - heights[at]))
  way * (heights[at] - heights[start]) >= 3000 and any later in 1..ahead.size {
    ahead[later] <= -3000 and ahead[..later].all(between => between <= 0)
  }
}

// Takes the marks' heights, and returns the first and last mark of each piece.
fn model_pieces(heights: [Int]) -> List<(Int, Int)> {
  var pieces = List<(Int, Int)>(), start = 0
  for at in 0..heights.size {
    if turns_at(heights, start, at, 1) or turns_at(heights, start, at, -1) {
      pieces.push((start, at))
      start = at
    }
  }

  pieces + [(start, heights.size - 1)]
}

test "the pieces of circling on each side of a gap are the model's" (sides: [Gains; 2]) {
  var pilot = Pilot { altitude: 5000.0, log_every_ms: 2000 }, spells = List<(Int, Int)>()
  for gains in sides {
    start = pilot.readings.size

    // The short glides at each end are part of the spell. Each circle is counted as 26 seconds.
    pilot.fly(10, climb: F64(circle_meters[gains[gains.size - 1]]) / 10.0)
    pilot.fly(2, turn: 14.0, climb: 0.0)
    for gain in gains {
      pilot.fly(26, turn: 14.0, climb: F64(circle_meters[gain]) / 26.0)
    }

    pilot.fly(6, turn: 14.0, climb: 0.0)
    pilot.fly(12, climb: F64(circle_meters[gains[0]]) / 10.0)
    spells.push((start, pilot.readings.size - 1))
    pilot.fly_unlogged(60, climb: 2.0)
  }

  found = circles.find(pilot.track())
  var expected = List<(Kind, Int, Int, Int)>()
  for (start, end) in spells {
    starts = found.map(circle => circle.first).filter(first => start <= first < end)
    marks = [start] + starts[1..] + [end]
    heights: List<Int> = marks.map(mark => pilot.readings[mark].altitude_cm)
    for (from, to) in model_pieces(heights) {
      kind = if heights[to] > heights[from] { Kind.climb } else { Kind.wasted_circles }
      expected.push((kind, marks[from], marks[to], to - from))
    }
  }

  flown = Flight.of(pilot.track())
  expect expected == flown.stretches.map(stretch => {
    (stretch.kind, stretch.span.first, stretch.span.last, Int(flown.circles_in(stretch).size))
  })
}

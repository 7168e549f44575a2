// Compares the pieces of circling with those of a slow, plain model of the rules, and then checks
// some whole reports.
import ./debrief
import ./flight { Kind }
import ./pilot { Pilot, circle_through }

// What a circle gains. The meters lie on and beside the limit, alone and added up.
type Gain = Int where 0 <= it < 11
const circle_meters = [0, 1, -1, 15, -15, 29, -29, 30, -30, 60, -60]

type Gains = List<Gain> where 1 <= it.size <= 25

// `way` is 1 for a top, and -1 for a bottom.
fn turns_at(heights: [Int], start: Int, at: Int, way: Int) -> Bool {
  ahead = heights[at..].map(height => way * (height - heights[at]))
  way * (heights[at] - heights[start]) >= 3000 and any later in 1..ahead.size {
    ahead[later] <= -3000 and ahead[..later].all(between => between <= 0)
  }
}

// Takes the marks' heights, and returns the first and last mark of each piece.
fn model_pieces(heights: [Int]) -> List<(Int, Int)> {
  var pieces = List<(Int, Int)>(), start = 0
  for at in 0..heights.size {
    if turns_at(heights, start, at, 1) or turns_at(heights, start, at, -1) {
      pieces.push((start, at))
      start = at
    }
  }

  pieces + [(start, heights.size - 1)]
}

test "the pieces of circling on each side of a gap are the model's" (sides: [Gains; 2]) {
  var pilot = Pilot { altitude: 5000.0, log_every_ms: 2000 }, spells = List<(Int, Int)>()
  for gains in sides {
    start = pilot.readings.size

    // The short glides at each end are part of the spell. Each circle is counted as 26 seconds.
    pilot.fly(10, climb: F64(circle_meters[gains[gains.size - 1]]) / 10.0)
    pilot.fly(2, turn: 14.0, climb: 0.0)
    for gain in gains {
      pilot.fly(26, turn: 14.0, climb: F64(circle_meters[gain]) / 26.0)
    }

    pilot.fly(6, turn: 14.0, climb: 0.0)
    pilot.fly(12, climb: F64(circle_meters[gains[0]]) / 10.0)
    spells.push((start, pilot.readings.size - 1))
    pilot.fly_unlogged(60, climb: 2.0)
  }

  found = circles.find(pilot.track())
  var expected = List<(Kind, Int, Int, Int)>()
  for (start, end) in spells {
    starts = found.map(circle => circle.first).filter(first => start <= first < end)
    marks = [start] + starts[1..] + [end]
    heights: List<Int> = marks.map(mark => pilot.readings[mark].altitude_cm)
    for (from, to) in model_pieces(heights) {
      kind = if heights[to] > heights[from] { Kind.climb } else { Kind.wasted_circles }
      expected.push((kind, marks[from], marks[to], to - from))
    }
  }

  flown = pilot.flight()
  expect expected == flown.stretches.map(stretch => {
    (stretch.kind, stretch.span.first, stretch.span.last, Int(flown.circles_in(stretch).size))
  })
}

test "circling on after the lift dies is a climb and then wasted circles" {
  pilot = circle_through([(104, 2.0), (156, -1.5)])
  expect debrief.text(pilot.flight()) == """
      Start     Time  What              Height   m/s  Notes
    0:00:00  0:01:02  Glide 1            -62 m  -1.0  distance 1.5 km, glide ratio 25:1
    0:01:02  0:01:44  Climb 1           +208 m  +2.0  circles 4, strongest side none, wind calm
    0:02:46  0:02:44  Wasted circles 1  -242 m  -1.5  circles 6, strongest side none, wind calm
    0:05:30  0:01:02  Glide 2            -62 m  -1.0  distance 1.5 km, glide ratio 25:1

    Climbed         +208 m
    Glides          -124 m
    Wasted circles  -242 m
    Best climb      Climb 1, at +2.0 m/s
    Steepest glide  Glide 1, at 25:1
    Wind            calm

    197 readings kept, and 0 removed as wild or repeated.

    """
}

test "circling is cut each time that the lift dies or comes back" {
  pilot = circle_through([(52, -1.0), (52, 1.5), (52, -30.0 / 52.0), (52, 2.0)])
  expect debrief.text(pilot.flight()) == """
      Start     Time  What              Height   m/s  Notes
    0:00:00  0:01:02  Glide 1            -62 m  -1.0  distance 1.5 km, glide ratio 25:1
    0:01:02  0:00:52  Wasted circles 1   -52 m  -1.0  circles 2, strongest side none, wind calm
    0:01:54  0:00:52  Climb 1            +78 m  +1.5  circles 2, strongest side none, wind calm
    0:02:46  0:00:52  Wasted circles 2   -30 m  -0.6  circles 2, strongest side none, wind calm
    0:03:38  0:01:00  Climb 2            +96 m  +1.6  circles 2, strongest side none, wind calm
    0:04:38  0:01:02  Glide 2            -62 m  -1.0  distance 1.5 km, glide ratio 25:1

    Climbed         +174 m
    Glides          -124 m
    Wasted circles  -82 m
    Best climb      Climb 2, at +1.6 m/s
    Steepest glide  Glide 1, at 25:1
    Wind            calm

    171 readings kept, and 0 removed as wild or repeated.

    """
}

test "a dip of 29 m doesn't cut a climb" {
  pilot = circle_through([(52, 1.5), (52, -29.0 / 52.0), (52, 2.0)])
  expect debrief.text(pilot.flight()) == """
      Start     Time  What     Height   m/s  Notes
    0:00:00  0:01:02  Glide 1   -62 m  -1.0  distance 1.5 km, glide ratio 25:1
    0:01:02  0:02:44  Climb 1  +145 m  +0.9  circles 6, strongest side none, wind calm
    0:03:46  0:01:02  Glide 2   -62 m  -1.0  distance 1.5 km, glide ratio 25:1

    Climbed         +145 m
    Glides          -124 m
    Wasted circles  0 m
    Best climb      Climb 1, at +0.9 m/s
    Steepest glide  Glide 1, at 25:1
    Wind            calm

    145 readings kept, and 0 removed as wild or repeated.

    """
}

test "of equal tops, circling is cut at the first" {
  pilot = circle_through([(52, 1.5), (52, 0.0), (52, -1.0)])
  expect debrief.text(pilot.flight()) == """
      Start     Time  What              Height   m/s  Notes
    0:00:00  0:01:02  Glide 1            -62 m  -1.0  distance 1.5 km, glide ratio 25:1
    0:01:02  0:00:52  Climb 1            +78 m  +1.5  circles 2, strongest side none, wind calm
    0:01:54  0:01:52  Wasted circles 1   -60 m  -0.5  circles 4, strongest side none, wind calm
    0:03:46  0:01:02  Glide 2            -62 m  -1.0  distance 1.5 km, glide ratio 25:1

    Climbed         +78 m
    Glides          -124 m
    Wasted circles  -60 m
    Best climb      Climb 1, at +1.5 m/s
    Steepest glide  Glide 1, at 25:1
    Wind            calm

    145 readings kept, and 0 removed as wild or repeated.

    """
}

// Uneven bursts, and bursts close together, which only the rule for crossing jumps can sort out.
import server/scenarios { run_command }
import ./command { expect_report, with_tool }
import ./faults { Interval, Turn, with_errors, without }
import ./log
import ./pilot { Pilot }
import ./wild { remove }

type Step = Int where 1 <= it <= 4
type Error = Int where 200 <= it <= 500
type Repeats = Int where 1 <= it <= 20

// In tenths of a meter a second.
type Rate = Int where -50 <= it <= 60

data Level { meters: Error, is_low: Bool, repeats: Repeats }

// At least 60 errors in altitude. Each lasts for its `repeats`, or else for one reading.
fn errors_of(levels: [Level; 60], are_held: Bool) -> List<F64> {
  levels.flat_map(level => {
    up = F64(if level.is_low { -level.meters } else { level.meters })
    List.filled(if are_held { level.repeats } else { 1 }, up)
  })
}

fn steady_flight(step: Step, turn: F64, rate: Rate) -> List<Reading> {
  var pilot = Pilot { log_every_ms: step * 1000, wind: vec2(6.0, 0.0) }
  pilot.fly(300, turn, climb: F64(rate) / 10.0)
  pilot.readings
}

test "any burst of up to a minute, 200 to 500 m too high or low, leaves just the good readings" (
  levels: [Level; 60],
  step: Step,
  seconds: Interval,
  rate: Rate,
) {
  good = steady_flight(step, 0.0, rate)
  (first, count) = (120 / step, each(seconds, 60) / step)
  errors = errors_of(levels, are_held: each(true, false))
  expect remove(with_errors(good, first, up: errors[..count])) == without(good, first, count)
}

type WildCount = Int where 1 <= it <= 12
type GoodCount = Int where 1 <= it <= 3

test "any minute of close bursts leaves just the good readings, in a thermal too" (
  levels: [Level; 60],
  counts: [(WildCount, GoodCount); 30],
  step: Step,
  turn: Turn,
  rate: Rate,
) {
  good = steady_flight(step, F64(turn), rate)
  are_wild = counts.flat_map(((wild, tame)) => List.filled(wild, true) + List.filled(tame, false))
  (errors, is_even, is_sideways) = (errors_of(levels, false), each(true, false), each(true, false))
  meters = List.filled_by(60 / step, k => {
    if not are_wild[k] { 0.0 } else if is_even { errors[0] } else { errors[k] }
  })

  log = if is_sideways {
    with_errors(good, 120 / step, north: meters.map(error => error * 10.0))
  } else {
    with_errors(good, 120 / step, up: meters)
  }

  expect remove(log) == log.filter(reading => good.has(reading))
}

test "a lone good reading isn't lost with a wild one that's nearly level with it" {
  good = steady_flight(4, 0.0, 40)
  errors = [400, 500, 500, 0, 400, 400, 400, 400, 400, 200, 500, 500, 400, 500]
  log = with_errors(good, 30, up: errors.map(down => F64(-down)))
  expect remove(log) == without(without(good, 34, 10), 30, 3)
}

// Five minutes of a glide, with these errors in altitude from 0:01:40 on.
fn glide_with(errors: [F64]) -> Text {
  var pilot = Pilot {}
  pilot.fly(301)
  log.to_csv(with_errors(pilot.readings, 100, up: errors))
}

fn uneven_burst() -> List<F64> {
  List.filled_by(16, k => if k is 7 | 8 { 200.0 } else { 400.0 })
}

test "all of an uneven burst goes, and leaves a gap" with scenarios {
  expect_report(
    glide_with(uneven_burst()),
    "",
    """
        Start     Time  What     Height   m/s  Notes
      0:00:00  0:01:39  Glide 1   -99 m  -1.0  distance 2.5 km, glide ratio 25:1
      0:01:39  0:00:17  Gap 1                  -17 m that isn't counted
      0:01:56  0:03:04  Glide 2  -184 m  -1.0  distance 4.6 km, glide ratio 25:1

      Climbed         0 m
      Glides          -283 m
      Wasted circles  0 m
      Steepest glide  Glide 1, at 25:1
      Gaps            1, lasting 0:00:17
      Wind            unknown: no complete circle

      285 readings kept, and 16 removed as wild or repeated.

      """,
  )
}

test "an uneven burst doesn't end a launch" with scenarios {
  var pilot = Pilot {}
  pilot.wait_and_roll()
  pilot.fly(200, climb: 3.0)
  pilot.fly(100)
  pilot.readings = with_errors(pilot.readings, 84, up: uneven_burst())
  with_tool(() => {
    expect run_command("report -", input: log.to_csv(pilot.readings)).stdout
      .contains("Launches        +549 m\nClimbed         0 m\n")
  })
}

test "close bursts cost only their own readings, and leave no gap" with scenarios {
  expect_report(
    glide_with(List.filled_by(60, k => if k % 3 < 2 { 400.0 } else { 0.0 })),
    "",
    """
        Start     Time  What     Height   m/s  Notes
      0:00:00  0:05:00  Glide 1  -300 m  -1.0  distance 7.5 km, glide ratio 25:1

      Climbed         0 m
      Glides          -300 m
      Wasted circles  0 m
      Wind            unknown: no complete circle

      261 readings kept, and 40 removed as wild or repeated.

      """,
  )
}

// Tells a spike, which is one reading that kinks the path too sharply, from a good reading.
import ./flyable
import ./reading { Reading }
import ./series { speed_after }

// The wind can make one step of a circle about this much faster than others, in meters a second.
const speed_spread = 12.0

type Axis = sideways | vertical

// A spike kinks the path at its good neighbors too, so the test is whether the path is much
// smoother without it. Each axis is judged alone, or the bend of a tight turn would excuse a spike
// in altitude.
pub fn is_spike(readings: [Reading], at: Int) -> Bool {
  Axis.all.any(axis => {
    sharpness = kink(readings, axis, at - 1, at, at + 1)
    sharpness > 1.0
      and kink(readings, axis, at - 2, at - 1, at + 1) < sharpness / 4.0
      and kink(readings, axis, at - 1, at + 1, at + 2) < sharpness / 4.0
  }) and not would_leave_fast_step(readings, at)
}

// In a sparse log of a tight turn, the path can also look smoother without a good reading that's
// beside a wild one. But the step that would take its place is then faster than those around it.
fn would_leave_fast_step(readings: [Reading], at: Int) -> Bool {
  around = max(speed_after(readings, at - 2) else 0.0, speed_after(readings, at + 1) else 0.0)
  (from, to) = (readings[at - 1], readings[at + 1])
  from.offset_to(to).length()
    > (around + speed_spread) * from.seconds_to(to) + flyable.position_error
}

// How far the middle reading is from the line between the others, where 1 is as far as a glider can
// swerve. There's no kink at the ends of the log.
fn kink(readings: [Reading], axis: Axis, before: Int, middle: Int, after: Int) -> F64 {
  if before < 0 or after >= readings.size { return 0.0 }
  (a, b, c) = (readings[before], readings[middle], readings[after])
  share = a.seconds_to(b) / a.seconds_to(c)
  swerve = a.seconds_to(b) * b.seconds_to(c) / 2.0
  match axis {
    :sideways => (a.offset_to(b) - a.offset_to(c).scale(share)).length()
      / (flyable.top_acceleration * swerve + flyable.position_error)
    :vertical => (b.altitude() - a.altitude() - (c.altitude() - a.altitude()) * share).abs()
      / (flyable.top_vertical_acceleration * swerve + flyable.altitude_error)
  }
}

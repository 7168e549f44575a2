// The limits of what a glider can fly, and of how far an honest receiver may be out.
import ./reading { Reading }

// No glider beats these, even with a gale behind it. In meters and seconds.
pub const top_speed = 150.0
pub const top_vertical_speed = 30.0
pub const top_acceleration = 20.0
pub const top_vertical_acceleration = 10.0

// How far an honest receiver may be out, in meters.
pub const position_error = 20.0
pub const altitude_error = 8.0

pub fn can_fly(from: Reading, to: Reading) -> Bool {
  // Up to 150 m/s over the ground, and 30 m/s up or down, is always believed.
  claim if from.ms < to.ms
      and (to.altitude_cm - from.altitude_cm).abs() <= 3 * (to.ms - from.ms)
      and from.offset_to(to).length() <= 150.0 * from.seconds_to(to) {
    result
  }

  // More than 30 m/s up or down never is, beyond the receiver's error of about 8 m.
  claim if from.ms < to.ms and result {
    (to.altitude_cm - from.altitude_cm).abs() <= 3 * (to.ms - from.ms) + 801
  }

  seconds = from.seconds_to(to)
  proof vertical_limit(from, to)
  from.offset_to(to).length() <= top_speed * seconds + position_error
    and (to.altitude() - from.altitude()).abs() <= top_vertical_speed * seconds + altitude_error
}

proof fn vertical_limit(from: Reading, to: Reading) {
  spec rise = (to.altitude() - from.altitude()).abs()
  spec cm = (to.altitude_cm - from.altitude_cm).abs()
  claim if from.ms < to.ms and cm <= 3 * (to.ms - from.ms) {
    rise <= 30.0 * from.seconds_to(to) + 8.0
  }

  claim if from.ms < to.ms and rise <= 30.0 * from.seconds_to(to) + 8.0 {
    cm <= 3 * (to.ms - from.ms) + 801
  }
}

// Flies legs that a test draws at random, to make any mix of tows, circles, stops and gaps.
import vectors { vec2 }
import ./pilot { Pilot, creeping }
import ./track { Track }

pub data Leg { doing: Doing, tens_of_seconds: Tens, slope: Slope }
pub type Doing = straight | slow_turn | quick_turn | stop | unlogged
pub type Tens = Int where 1 <= it <= 9

// What a leg gains. The meters lie on and beside the limits, alone and added up.
pub type Slope = Int where 0 <= it < 12
const leg_meters = [80, 79, 50, 30, 1, 0, 110, -1, -29, -30, -100, -200]

// If the log ends high above all the rest, the glider can stand still anywhere.
pub fn flown(legs: [Leg], begins_standing: Bool, ends_high: Bool = true) -> Track {
  var pilot = Pilot { wind: vec2(2.0, 1.0), log_every_ms: 2000 }
  if begins_standing { pilot.wait_and_roll() }
  for leg in legs {
    seconds = leg.tens_of_seconds * 10
    climb = F64(leg_meters[leg.slope]) / F64(seconds)
    match leg.doing {
      :straight => pilot.fly(seconds, climb: climb)
      :slow_turn => pilot.fly(seconds, 7.5, climb)
      :quick_turn => pilot.fly(seconds, -14.0, climb)
      :stop => pilot.roll(seconds, creeping)
      :unlogged => pilot.fly_unlogged(seconds, climb: climb)
    }
  }

  pilot.fly_unlogged(600, climb: if ends_high { 5.0 } else { -1.0 })
  pilot.fly(10)
  pilot.track()
}

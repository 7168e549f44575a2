// Flies exact test flights, whose wind, turns and climb rates are known.
import vectors { vec2 }
import ./flight { Flight }
import ./reading { Reading, Vector, toward }
import ./track { Track }

pub data Pilot {
  wind: Vector = vec2(0.0, 0.0),
  log_every_ms: Int = 1000,
  airspeed: F64 = 25.0,
  heading: F64 = 0.0,
  position: Vector = vec2(0.0, 0.0),
  altitude: F64 = 2000.0,
  ms: Int = 0,
  readings: List<Reading> = [],
}

// An airspeed for a sudden stop. Repeating a position exactly would make it a frozen receiver.
pub const creeping = 0.01

// `turn` is in degrees a second to the right, and `climb` in meters a second.
pub fn Pilot.fly(edit self, seconds: Int, turn: F64 = 0.0, climb: F64 = -1.0) {
  for _ in 0..seconds * 10 {
    if @ms % @log_every_ms == 0 { @readings.push(@here()) }
    @heading += turn / 10.0
    @position += (toward(@heading).scale(@airspeed) + @wind).scale(0.1)
    @altitude += climb / 10.0
    @ms += 100
  }
}

// Circles at `climb` on average, and at `lean` more than that on the side with this bearing.
pub fn Pilot.circle_in_lift(
  edit self,
  seconds: Int,
  turn: F64,
  bearing: F64,
  lean: F64 = 1.0,
  climb: F64 = 2.0,
) {
  for _ in 0..seconds {
    // In a right turn, a glider that's heading east is on the north side.
    outward = @heading + turn / 2.0 - 90.0 * turn.sign()
    @fly(1, turn, climb: climb + lean * (outward - bearing).to_radians().cos())
  }
}

// Moves over level ground at this speed.
pub fn Pilot.roll(edit self, seconds: Int, speed: F64) {
  (airspeed, wind) = (replace(edit @airspeed, speed), replace(edit @wind, vec2(0.0, 0.0)))
  @fly(seconds, climb: 0.0)
  @airspeed = airspeed
  @wind = wind
}

pub fn Pilot.stand(edit self, seconds: Int) { @roll(seconds, 0.0) }

// Stands for 40 seconds, and speeds up for 4.
pub fn Pilot.wait_and_roll(edit self) {
  @stand(40)
  for speed in [6.0, 18.0] { @roll(2, speed) }
}

// Slows down for 6 seconds, and stands for 41.
pub fn Pilot.roll_to_stop(edit self) {
  for speed in [18.0, 11.0, 3.0] { @roll(2, speed) }
  @stand(41)
}

// Flies on with the recorder off.
pub fn Pilot.fly_unlogged(edit self, seconds: Int, turn: F64 = 0.0, climb: F64 = -1.0) {
  logged = @readings.size
  @fly(seconds, turn, climb)
  @readings.truncate(logged)
}

pub fn Pilot.track(self) -> Track { Track.of(@readings) else panic("a test flight has readings") }

pub fn Pilot.flight(self, release_seconds: [Int] = []) -> Flight {
  Flight.of(@track(), release_seconds)
}

// At 60 degrees north, a degree of longitude is half as long as one of latitude.
fn Pilot.here(self) -> Reading {
  Reading.of(@ms, 60.0 + @position.y / 111_195.0, 8.0 + @position.x / 55_597.5, @altitude)
    else panic("a test flight stays in range")
}

// Glides, circles for each leg's seconds at its climb rate, and glides on. Each circle is counted
// as 26 seconds, from the start of the first leg.
pub fn circle_through(legs: [(Int, F64)]) -> Pilot {
  var pilot = Pilot { log_every_ms: 2000 }
  pilot.fly(60)
  pilot.fly(2, turn: 14.0)
  for (seconds, climb) in legs { pilot.fly(seconds, turn: 14.0, climb: climb) }
  pilot.fly(10, turn: 14.0)
  pilot.fly(61)
  pilot
}

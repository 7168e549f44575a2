// Makes up a student's flight: a tow, a loop through some thermals, and a landing. The recorder is
// as flawed as a real one.
import random { Rng }
import vectors { vec2 }
import ./lift { Side }
import ./reading { Reading, Vector, bearing, toward }

// `wind` and `strong_sides` are the truth that an analysis of the readings should find.
pub data MadeUp { readings: List<Reading>, wind: Vector, strong_sides: List<Side> }

const airfield = Reading { ms: 0, latitude: 48.6, longitude: 9.5, altitude_cm: 45_000 }

// In meters a second.
const circling_speed = 23.0
const cruising_speed = 30.0

// What the pilot finds at a turn point. In a `gappy_thermal`, the recorder stops for a while.
type Find = thermal | gappy_thermal | sink | nothing

// `air` is how fast the air rises on the way to the turn point. The pilot stops short of it rather
// than sink below `floor`, in meters above the airfield.
table Leg  | air: F64 | floor: F64 | find: Find {
  first    | 0.0      | 300.0      | :thermal
  second   | -0.2     | 300.0      | :thermal
  third    | -1.6     | 600.0      | :sink
  fourth   | 0.1      | 250.0      | :gappy_thermal
  fifth    | -0.1     | 300.0      | :thermal
  homeward | -0.3     | 300.0      | :nothing
}

// `position` and `height` are in meters from the airfield.
data Glider {
  rng: Rng,
  wind: Vector,
  position: Vector = vec2(0.0, 0.0),
  height: F64 = 0.0,
  heading: F64 = 0.0,
  second: Int = 0,
  silence: (Int, Int) = (0, 0),
  readings: List<Reading> = [],
}

// The same seed always gives the same flight.
pub fn flight(seed: Int) -> MadeUp {
  var rng = random.new(seed)
  wind = toward(rng.float() * 360.0).scale(2.5 + rng.float() * 3.0)
  var glider = Glider { rng, wind }, strong_sides = List<Side>()
  route = glider.plan_route()
  glider.heading = F64(bearing(route[0]))
  glider.stand(30)
  glider.tow(route[0])
  for index, leg in Leg.all {
    glider.glide(route[index], leg)
    match leg.find {
      :thermal => strong_sides.push(glider.climb(gain: 400.0))
      :gappy_thermal => {
        glider.silence = (glider.second + 70, glider.second + 110)
        side = glider.climb(gain: 650.0)
        strong_sides.extend([side, side])
      }
      :sink => glider.search()
      :nothing => {}
    }
  }

  glider.land()
  glider.stand(30)
  MadeUp { readings: glider.readings, wind, strong_sides }
}

fn Glider.between(edit self, low: F64, high: F64) -> F64 { low + @rng.float() * (high - low) }

fn Glider.left_or_right(edit self) -> F64 {
  if @rng.chance(0.5) { -1.0 } else { 1.0 }
}

// A turn point for each leg, on a rough oval that passes through the airfield.
fn Glider.plan_route(edit self) -> List<Vector> {
  (start, way) = (@between(0.0, 360.0), @left_or_right())
  var route = List<Vector>()
  for index in 0..Leg.all.size {
    degrees = start + way * (85.0 + F64(index) * 45.0 + @between(-8.0, 8.0))
    point = toward(degrees).scale(@between(0.85, 1.2)) - toward(start)
    route.push(point.times(vec2(8500.0, 6000.0)))
  }

  route
}

fn Glider.stand(edit self, seconds: Int) {
  for _ in 0..seconds { @record() }
}

fn Glider.tow(edit self, goal: Vector) {
  while @height < 550.0 {
    @fly(cruising_speed, @steer(goal), 4.5 + @between(-0.3, 0.3))
  }
}

fn Glider.glide(edit self, goal: Vector, leg: Leg) {
  while (goal - @position).length() > 600.0 and @height > leg.floor {
    ripple = 0.7 * (F64(@second) / 13.0).sin() + 0.4 * (F64(@second) / 5.3).sin()
    @fly(cruising_speed, @steer(goal), leg.air + ripple - 0.9)
  }
}

// Circles in a thermal whose core is off to one side, and returns that side.
fn Glider.climb(edit self, gain: F64) -> Side {
  side = Side.all[@rng.below(Side.all.size)]
  (turn, peak) = (@left_or_right() * @between(13.0, 16.0), @between(3.6, 5.2))
  center = @position + toward(@heading + 90.0).scale(circling_speed / turn.to_radians())
  var core = center + toward(side.bearing()).scale(@between(30.0, 45.0))
  goal = @height + gain * @between(1.0, 1.25)
  while @height < goal {
    rising_air = peak * (-(@position - core).length_squared() / 150.0.powi(2)).exp()
    @fly(circling_speed, turn + 0.9 * (F64(@second) / 11.0).sin(), rising_air - 0.8)
    core += @wind
  }

  side
}

// Circles under a cloud that has nothing to give.
fn Glider.search(edit self) {
  turn = @left_or_right() * 14.0
  for _ in 0..90 { @fly(circling_speed, turn, @between(-0.9, -0.5)) }
}

// Uses the airbrakes to lose the rest of the height on the way home.
fn Glider.land(edit self) {
  while @height > 0.0 {
    seconds_left = max((@position.length() - 200.0) / cruising_speed, 1.0)
    sink = min(max(@height / seconds_left, 0.8), 6.0)
    @fly(cruising_speed, @steer(vec2(0.0, 0.0)), -min(sink, @height))
  }
}

// A gentle turn toward the goal, by a pilot who can't quite fly straight.
fn Glider.steer(self, goal: Vector) -> F64 {
  wanted = F64(bearing(goal - @position)) + 14.0 * (F64(@second) / 19.0).sin()
  (((wanted - @heading + 180.0).floor_mod(360.0) - 180.0) / 6.0).clamp(-9.0, 9.0)
}

// Flies for one second. `turn` is in degrees to the right.
fn Glider.fly(edit self, airspeed: F64, turn: F64, climb: F64) {
  @record()
  @position += toward(@heading + turn / 2.0).scale(airspeed) + @wind
  @heading += turn
  @height += climb
}

fn Glider.record(edit self) {
  var place = @position + vec2(@rng.normal(), @rng.normal()).scale(0.7)
  var altitude = airfield.altitude() + @height + @rng.normal() * 0.2
  if @second % 811 == 400 { place += toward(@between(0.0, 360.0)).scale(3000.0) }
  if @second % 977 == 700 { altitude += 600.0 }
  if not @silence.0 <= @second < @silence.1 { @readings.push(reading_at(@second, place, altitude)) }
  @second += 1
}

// Rounded as a recorder would write it, so that the log reads back as the same flight.
fn reading_at(second: Int, place: Vector, altitude: F64) -> Reading {
  degrees = place.scale(1.0 / reading.meters_per_degree)
  latitude = airfield.latitude + degrees.y
  longitude = airfield.longitude + degrees.x / latitude.to_radians().cos()
  Reading.of(second * 1000, latitude.round_to(6), longitude.round_to(6), altitude.round_to(1))
    else panic("a made-up flight stays near its airfield")
}

// One entry of a position log, and the geometry between two of them.
import time
import vectors { Vec2, vec2 }

pub type Millis = Int where time.min_millis <= it <= time.max_millis
pub type Latitude = F64 where -90.0 <= it <= 90.0
pub type Longitude = F64 where -180.0 <= it <= 180.0

// In centimeters, so that heights add up exactly. It runs from below the lowest land to the edge of
// space, and anything else isn't an altitude.
pub type Altitude = Int where -100_000 <= it <= 10_000_000

pub data Reading { ms: Millis, latitude: Latitude, longitude: Longitude, altitude_cm: Altitude }

// Distances or speeds over the ground, with x to the east and y to the north.
pub type Vector = Vec2<F64>

pub const meters_per_degree = 111_195.0

// Takes degrees and meters. Returns none if a value is out of range.
pub fn Reading.of(ms: Int, latitude: F64, longitude: F64, altitude: F64) -> Reading? {
  Reading {
    ms: try Millis.of(ms),
    latitude: try Latitude.of(latitude),
    longitude: try Longitude.of(longitude),
    altitude_cm: try Altitude.of(try (altitude * 100.0).round().to_int()),
  }
}

pub fn Reading.altitude(self) -> F64 { F64(@altitude_cm) / 100.0 }

pub fn Reading.seconds_to(self, other: Reading) -> F64 { F64(other.ms - @ms) / 1000.0 }

// In meters, by the short way around the globe. The ground between the two is taken to be flat.
pub fn Reading.offset_to(self, other: Reading) -> Vector {
  east = wrap_degrees(other.longitude - @longitude)
  shrink = ((@latitude + other.latitude) / 2.0).to_radians().cos()
  vec2(east * shrink, other.latitude - @latitude).scale(meters_per_degree)
}

fn wrap_degrees(degrees: F64) -> F64 { (degrees + 180.0).floor_mod(360.0) - 180.0 }

test "an offset crosses the date line by the short way" {
  west = Reading { ms: 0, latitude: 60.0, longitude: 179.999, altitude_cm: 0 }
  offset = west.offset_to(Reading { ..west, longitude: -179.999 })
  expect offset.x.is_near(111.195, 0.01) and offset.y == 0.0
}

type Meters = Int where -1500 <= it <= 1500
type Parallel = Int where -80 <= it <= 80

test "an offset agrees with the geometry of a sphere" (
  start: (Parallel, Longitude),
  east: Meters,
  north: Meters,
) {
  (distance, course) = (vec2(F64(east), F64(north)).length(), F64(east).atan2(F64(north)))
  (arc, from) = (distance / 6_371_000.0, F64(start.0).to_radians())
  to = (from.sin() * arc.cos() + from.cos() * arc.sin() * course.cos()).asin()
  across = (course.sin() * arc.sin() * from.cos()).atan2(arc.cos() - from.sin() * to.sin())
  longitude = start.1 + across.to_degrees()
  here = Reading { ms: 0, latitude: F64(start.0), longitude: start.1, altitude_cm: 0 }
  there = Reading {
    ..here,
    latitude: to.to_degrees(),
    longitude: if longitude.abs() > 180.0 {
      longitude - 360.0 * longitude.sign()
    } else {
      longitude
    },
  }

  expect (here.offset_to(there) - vec2(F64(east), F64(north))).length() <= distance * 0.001 + 0.001
}

// In whole degrees, clockwise from north.
pub fn bearing(vector: Vector) -> Int {
  degrees = vector.x.atan2(vector.y).to_degrees().round().to_int() else panic("it's finite")
  degrees.floor_mod(360)
}

expect bearing(vec2(0.0, 1.0)) == 0 and bearing(vec2(-1.0, 0.0)) == 270

test "a bearing is the nearest whole degree, all the way around" {
  off = each(-0.49, 0.49)
  for degrees in 0..360 {
    expect bearing(toward(F64(degrees) + off).scale(50.0)) == degrees
  }
}

// The short way from one bearing to another, in degrees to the right.
pub fn turn_between(from: Int, to: Int) -> Int {
  claim -180 <= result < 180 and (from + result - to) % 360 == 0

  (to - from + 180).floor_mod(360) - 180
}

// A vector of length 1 along a bearing.
pub fn toward(degrees: F64) -> Vector {
  vec2(degrees.to_radians().sin(), degrees.to_radians().cos())
}

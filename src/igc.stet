// Reads the B records of an IGC file, which is what gliders' flight recorders write:
//
//     B 110135 5206343N 00006198W A 00587 00558    (without the spaces)
//
// That's the time, latitude, longitude, validity, pressure altitude and GPS altitude.
import time

// A fix that isn't valid is one that the recorder wrote while it had lost the satellites.
pub data Fix {
  clock: time.TimeOfDay,
  latitude: F64,
  longitude: F64,
  is_valid: Bool,
  pressure_altitude: Int,
  gps_altitude: Int,
}

pub fn parse_fix(line: [u8]) -> Fix? {
  if line.size < 35 or line[0] != 'B' or line[24] is not 'A' | 'V' { return none }
  Fix {
    clock: try time.TimeOfDay.of(
      try number(line[1..3]),
      try number(line[3..5]),
      try number(line[5..7]),
    ),
    latitude: try angle(line[7..15], positive: 'N', negative: 'S'),
    longitude: try angle(line[15..24], positive: 'E', negative: 'W'),
    is_valid: line[24] == 'A',
    pressure_altitude: try line[25..30].to_int(),
    gps_altitude: try line[30..35].to_int(),
  }
}

// A barometer follows a climb more closely than GPS does. A recorder that has none writes zeros,
// though a damaged line may show something else.
pub fn has_barometer(fixes: [Fix]) -> Bool {
  fixes.count(fix => fix.pressure_altitude != 0) * 2 >= fixes.count(fix => fix.gps_altitude != 0)
}

fn number(digits: [u8]) -> Int? { Int.of(try digits.parse_digits(10)) }

// Degrees, then five digits for thousandths of a minute, then the hemisphere.
fn angle(field: [u8], positive: u8, negative: u8) -> F64? {
  hemisphere = field.size - 1
  thousandths = try number(field[hemisphere - 5..hemisphere])
  if thousandths >= 60_000 { return none }
  degrees = F64(try number(field[..hemisphere - 5])) + F64(thousandths) / 60_000.0
  if field[hemisphere] == positive {
    degrees
  } else if field[hemisphere] == negative {
    -degrees
  } else {
    none
  }
}

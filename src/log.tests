import vectors { vec2 }
import server/scenarios
import ./command { expect_report }
import ./pilot { Pilot }
import ./words

const header = "time,latitude,longitude,altitude\n"

fn times(cells: [Str]) -> List<Int> {
  text = header + cells.map(cell => "{cell},47,8,500\n").join("")
  parse(text).readings.map(reading => Int(reading.ms))
}

test "columns are found by name, whatever else the file has" {
  log = parse("\u{feff}\r\nAlt,note, LON ,Lat,Time\r\n512.34,\"a, b\",-8.5,47.25,1.5\r\n\r\n")
  expect log.readings
    == [Reading { ms: 1500, latitude: 47.25, longitude: -8.5, altitude_cm: 51_234 }]
  expect log.damaged_lines.is_empty()
}

test "a time is in seconds, a time of day or a timestamp" {
  expect times(["0", "0.25"]) == [0, 250]
  expect times(["01:00:00", "01:00:01.5"]) == [3_600_000, 3_601_500]
  expect times(["1970-01-01T01:00:02+01:00"]) == [2000]
}

test "a flight goes on past midnight" {
  expect times(["23:59:59", "00:00:01"]) == [86_399_000, 86_401_000]
}

test "one wrong time of day doesn't move the rest to another day" {
  expect times(["14:00:00", "00:00:00", "14:00:02"])[2] == 50_402_000
}

test "a zeroed time at noon, a time that's cut short or two wrong times don't split the flight" {
  cells: List<Text> = each(
    ["11:59:59", "00:00:00", "12:00:01"],
    ["14:00:00", "01", "14:00:02"],
    ["14:00:00", "22:00:00", "06:00:00", "14:00:02"],
  )
  placed = times(cells.map(cell => cell[..]))
  expect placed.last() == placed[0] + 2000
}

type SecondOfDay = Int where 0 <= it < 86_400

fn clock_text(second: Int) -> Text {
  [second / 3600 % 24, second / 60 % 60, second % 60].map(part => part.zero_pad(2)).join(":")
}

test "any time of day reads the same without its leading zero" (start: SecondOfDay) {
  (size, fraction) = each((5, ""), (8, ""), (8, ".25"))
  cells = List.filled_by(30, hour => "{clock_text(start + hour * 3600)[..size]}{fraction}")
  padded = times(cells.map(cell => cell[..]))
  expect padded.size == 30 and times(cells.map(cell => cell.trim_prefix("0"))) == padded
}

test "wrong times don't move the good ones" (start: SecondOfDay, wrong: [SecondOfDay; 20]) {
  (first, count) = each((0, 1), (1, 1), (5, 1), (5, 2), (5, 3), (5, 20))
  is_cut_short = each(false, true)
  var cells = List.filled_by(30, at => clock_text(start + at))
  for k in 0..count {
    cells[first + k] = if is_cut_short { "{wrong[k] % 60}" } else { clock_text(wrong[k]) }
  }

  placed = times(cells.map(cell => cell[..]))
  for at in 0..30 {
    if not first <= at < first + count { expect placed[29] - placed[at] == (29 - at) * 1000 }
  }
}

test "times of day can run for days, and across a gap of up to 12 hours" (start: SecondOfDay) {
  step = each(1, 600)
  seconds = List.filled_by(400, at => start + at * step + if at < 200 { 0 } else { 43_200 - step })
  cells = seconds.map(second => clock_text(second))
  expect times(cells.map(cell => cell[..])) == seconds.map(second => second * 1000)
}

test "a damaged line costs only itself" {
  line = each(
    "1,47,8",
    "1,47,8,5,0",
    "1,,8,5",
    "1,91,8,5",
    "1,47,181,5",
    "1,47,8,NaN",
    "1,47,8,1e9",
    "1e300,47,8,5",
    "noon,47,8,5",
    "9:7:00,47,8,5",
    ":57:00,47,8,5",
    "\"1,47,8,5",
  )
  log = parse("{header}0,47,8,500\n{line}\n2,47,8,500")
  expect log.readings.size == 2 and log.damaged_lines == [3]
}

test "a file that isn't a log is refused" {
  expect parse("") fails :no_readings
  expect parse(header) fails :no_readings
  expect parse("0,47,8,500") fails :no_header
}

const igc_log = """
  AXXX001
  HFDTE070127
  B2359595230000N00015000WA0058700558123
  LXXX a comment
  B0000015230000S17945000EA-001200559
  B0000025230000N00015000WV0058900000
  B0000035260000N00015000WA0058700558
  B000004523
  """

test "an IGC file gives its valid fixes, with their pressure altitudes" {
  expect parse(igc_log) == Log {
    readings: [
      Reading { ms: 86_399_000, latitude: 52.5, longitude: -0.25, altitude_cm: 58_700 },
      Reading { ms: 86_401_000, latitude: -52.5, longitude: 179.75, altitude_cm: -1200 },
    ],
    damaged_lines: [7, 8],
  }
}

test "without a barometer, the GPS altitude is used" {
  expect parse("B1101355230000N00015000WA0000000558").readings[0].altitude_cm == 55_800
}

test "one stray pressure altitude doesn't give a recorder a barometer" {
  log = parse("""
    B1101355230000N00015000WA0000000558
    B1101365230000N00015000W{each("A", "V")}0070000560
    B1101375230000N00015000WA0000000562
    """)
  expect log.readings[0].altitude_cm == 55_800 and log.readings.last()?.altitude_cm == 56_200
}

test "one damaged byte in an IGC file costs at most the lines it touches" (
  position: u16,
  byte: u8,
) {
  var damaged = copy "{igc_log}\nB0000055230000N00015000WA0058700558".bytes
  damaged[Int(position) % damaged.size] = byte
  expect parse(damaged).readings.size >= 2
}

test "damage to one line of an IGC file changes no other reading, whatever the recorder measures" {
  altitudes = each("0058700558", "0000000558", "0058700000")
  lines: List<Text> = List.filled_by(5, at => "B11013{at}5230000N00015000WA{altitudes}\n")
  good = parse(lines.join("")).readings
  byte: u8 = each('0', '2', '9', '-', 'V', 'S', '\n', 255)
  for column in 0..35 {
    var damaged = copy lines.join("").bytes
    damaged[2 * lines[0].size + column] = byte
    readings = parse(damaged).readings
    expect readings.first_items(2) == good[..2] and readings.last_items(2) == good[3..]
  }
}

// Degrees, and then thousandths of a minute.
fn igc_angle(degrees: F64, digits: Int) -> Text {
  thousandths = words.whole(degrees * 60_000.0)
  "{(thousandths / 60_000).zero_pad(digits)}{(thousandths % 60_000).zero_pad(5)}"
}

fn igc_line(fix: Reading) -> Text {
  clock = clock_text(fix.ms / 1000).replace(":", "")
  meters = words.whole(fix.altitude())
  position = "{igc_angle(fix.latitude, 2)}N{igc_angle(fix.longitude, 3)}E"
  "B{clock}{position}A{meters.zero_pad(5)}{(meters + 40).zero_pad(5)}005"
}

test "an IGC flight past midnight is reported without its damaged and invalid fixes"
    with scenarios {
  var pilot = Pilot { log_every_ms: 2000, wind: vec2(5.0, 0.0), ms: 86_280_000 }
  pilot.fly(60)
  pilot.circle_in_lift(168, turn: 15.0, bearing: 90.0, lean: 1.5)
  pilot.fly(61)
  var lines = pilot.readings.map(fix => igc_line(fix))
  lines[20].truncate(17)
  lines[25] = lines[25].replace("EA", "EV")
  expect_report(
    "AXXX001\r\nHFDTE070127\r\nI013638FXA\r\n{lines.join("\r\n")}\r\nGABCDEF\r\n",
    "",
    """
        Start     Time  What     Height   m/s  Notes
      0:00:00  0:01:02  Glide 1   -59 m  -1.0  distance 1.6 km, glide ratio 27:1
      0:01:02  0:02:44  Climb 1  +334 m  +2.0  circles 6, strongest side east, wind 18 km/h from 270°
      0:03:46  0:01:02  Glide 2   -59 m  -1.0  distance 1.6 km, glide ratio 27:1

      Climbed         +334 m
      Glides          -118 m
      Wasted circles  0 m
      Best climb      Climb 1, at +2.0 m/s
      Steepest glide  Glide 1, at 27:1
      Wind            18 km/h from 270°

      143 readings kept, and 0 removed as wild or repeated.

      """,
    warnings: "glider: skipped 1 line that can't be read, starting at line 24\n",
  )
}

test "a flight is reported from timestamps, in columns of any order" with scenarios {
  var pilot = Pilot { log_every_ms: 2000, wind: vec2(0.0, 7.5), ms: 50_280_000 }
  pilot.fly(60)
  pilot.circle_in_lift(144, turn: -15.0, bearing: 315.0, lean: 1.5, climb: -1.0)
  pilot.fly(61, climb: -2.0)
  rows = pilot.readings.map(fix => {
    stamp = "2026-07-04T{clock_text(fix.ms / 1000)}+02:00"
    "{words.whole(fix.altitude())},ok,{fix.longitude},{fix.latitude},{stamp}\n"
  })

  expect_report(
    "Altitude,note,Longitude,Latitude,Time\n{rows.join("")}",
    "",
    """
        Start     Time  What              Height   m/s  Notes
      0:00:00  0:01:02  Glide 1            -63 m  -1.0  distance 2.0 km, glide ratio 32:1
      0:01:02  0:02:20  Wasted circles 1  -136 m  -1.0  circles 5, strongest side north-west, wind 27 km/h from 180°
      0:03:22  0:01:02  Glide 2           -125 m  -2.0  distance 2.0 km, glide ratio 16:1

      Climbed         0 m
      Glides          -188 m
      Wasted circles  -136 m
      Steepest glide  Glide 1, at 32:1
      Wind            27 km/h from 180°

      133 readings kept, and 0 removed as wild or repeated.

      """,
  )
}

// A glide, a climb and another glide, from 9:57:00 to 10:01:02.
fn morning_flight() -> Text {
  var pilot = Pilot { log_every_ms: 2000, airspeed: 24.97, ms: 35_820_000 }
  pilot.fly(62)
  pilot.fly(110, turn: 14.0, climb: 2.0)
  pilot.fly(71)
  var text = "time,lat,lon,alt\n"
  for fix in pilot.readings {
    text.add("{words.whole_clock(fix.ms / 1000)},{fix.latitude},{fix.longitude},{fix.altitude()}\n")
  }

  text
}

test "a log keeps its readings from before 10:00:00" with scenarios {
  expect_report(
    morning_flight(),
    "",
    """
        Start     Time  What     Height   m/s  Notes
      0:00:00  0:01:04  Glide 1   -58 m  -0.9  distance 1.6 km, glide ratio 28:1
      0:01:04  0:01:46  Climb 1  +212 m  +2.0  circles 4, strongest side none, wind calm
      0:02:50  0:01:12  Glide 2   -66 m  -0.9  distance 1.8 km, glide ratio 27:1

      Climbed         +212 m
      Glides          -124 m
      Wasted circles  0 m
      Best climb      Climb 1, at +2.0 m/s
      Steepest glide  Glide 1, at 28:1
      Wind            calm

      122 readings kept, and 0 removed as wild or repeated.

      """,
  )
}

// Reads a position log, in CSV or IGC. A damaged line costs only that reading, as a recorder's
// battery may die in the middle of one.
import csv
import time
import ./igc
import ./reading { Reading }

// `readings` are in the order of the file. `damaged_lines` are counted from 1.
pub data Log { readings: List<Reading> = [], damaged_lines: List<Int> = [] }

pub table Problem | message: LogLine {
  no_header       | "expected IGC, or CSV with the columns time, latitude, longitude and altitude"
  no_readings     | "the log has no readings that can be read"
}

const day_ms = 86_400_000

pub fn parse(bytes: [u8]) -> Log {
  text = bytes.utf8_lossy()
  lines = text.trim_prefix("\u{feff}").lines()
  fixes = lines.filter_map(line => igc.parse_fix(line))
  log = if fixes.is_empty() { parse_csv(lines) } else { parse_igc(lines, igc.has_barometer(fixes)) }
  if log.readings.is_empty() { fail Problem.no_readings }
  log
}

fn Log.add(edit self, line_index: Size, reading: Reading?) {
  if reading is some(good) { @readings.push(good) } else { @damaged_lines.push(line_index + 1) }
}

// A time of day has no date, so it's put on the day that brings it nearest to `now_ms`, which is
// about where the log has got to. That carries a flight past midnight.
data Calendar { now_ms: Int? = none }

// Any reading's time may be wrong, so none moves the calendar by more than this.
const longest_pull_ms = 600_000

fn Calendar.follow(edit self, reading: Reading?) {
  ms: Int = reading?.ms else return
  now = @now_ms else ms
  @now_ms = ms.clamp(now - longest_pull_ms, now + longest_pull_ms)
}

fn Calendar.place(self, clock: time.TimeOfDay) -> Int {
  ms = clock.ms_since_midnight()
  now = @now_ms else return ms
  ahead = (ms - now).floor_mod(day_ms)
  now + if ahead <= day_ms / 2 { ahead } else { ahead - day_ms }
}

fn parse_igc(lines: [Str], has_barometer: Bool) -> Log {
  var log = Log {}, calendar = Calendar {}
  for index, line in lines {
    if not line.starts_with("B") { continue }
    fix = igc.parse_fix(line) else {
      log.add(index, none)
      continue
    }

    if not fix.is_valid { continue }
    altitude = if has_barometer { fix.pressure_altitude } else { fix.gps_altitude }
    reading = Reading.of(calendar.place(fix.clock), fix.latitude, fix.longitude, F64(altitude))
    log.add(index, reading)
    calendar.follow(reading)
  }

  log
}

data Columns { time: Int, latitude: Int, longitude: Int, altitude: Int, count: Int }

fn parse_csv(lines: [Str]) -> Log {
  header_index = lines.find_where(line => not line.is_blank()) else fail Problem.no_readings
  columns = find_columns(lines[header_index]) else fail Problem.no_header
  var log = Log {}, calendar = Calendar {}
  for index in header_index + 1..lines.size {
    if lines[index].is_blank() { continue }
    reading = parse_row(lines[index], columns, calendar)
    log.add(index, reading)
    calendar.follow(reading)
  }

  log
}

// Each line is split by itself, so that a stray quote can't swallow the lines after it.
fn split_cells(line: Str) -> List<Text>? {
  rows = csv.rows(line, ',') catch _ { return none }
  (try rows.first()).map(cell => Text(cell.trim()))
}

fn find_columns(header: Str) -> Columns? {
  names = try split_cells(header.lower_ascii())
  Columns {
    time: try names.find("time"),
    latitude: try names.find_where(name => name is "latitude" | "lat"),
    longitude: try names.find_where(name => name is "longitude" | "lon"),
    altitude: try names.find_where(name => name is "altitude" | "alt"),
    count: names.size,
  }
}

fn parse_row(line: Str, columns: Columns, calendar: Calendar) -> Reading? {
  cells = try split_cells(line)
  if cells.size != columns.count { return none }
  Reading.of(
    try parse_time(cells[columns.time], calendar),
    try cells[columns.latitude].to_float(),
    try cells[columns.longitude].to_float(),
    try cells[columns.altitude].to_float(),
  )
}

// Takes a number of seconds, a time of day or an RFC 3339 timestamp, and returns milliseconds.
fn parse_time(cell: Str, calendar: Calendar) -> Int? {
  if cell.to_float() is some(seconds) { return (seconds * 1000.0).round().to_int() }
  if parse_clock(cell) is some(clock) { return calendar.place(clock) }
  (try time.parse(cell)).ms()
}

// The hour may have just one digit.
fn parse_clock(cell: Str) -> time.TimeOfDay? {
  if cell.get(1) == ':' { time.TimeOfDay.parse("0{cell}") } else { time.TimeOfDay.parse(cell) }
}

pub fn to_csv(readings: [Reading]) -> Text {
  var text = "time,latitude,longitude,altitude\n"
  for reading in readings {
    seconds = F64(reading.ms) / 1000.0
    text.add("{seconds},{reading.latitude},{reading.longitude},{reading.altitude()}\n")
  }

  text
}

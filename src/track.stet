// The readings that are kept, and the gaps between them.
import ./flyable { can_fly }
import ./reading { Millis, Reading, Vector }
import ./series
import ./wild

pub type GapSeconds = Int where it >= 1

pub const default_gap_seconds = 10

// The readings `first..=last` of a log.
pub data Part { first: Int, last: Int }

// Times are counted from `origin_ms`, which is that of the whole log's first reading. Only a part
// has a `left_out_count`. `gaps` has the index of the reading before each gap, in order.
pub type Track {
  pub readonly readings: List<Reading>,
  pub readonly origin_ms: Millis,
  pub readonly removed_count: Int,
  pub readonly left_out_count: Int?,
  pub readonly gap_seconds: GapSeconds,
  gaps: List<Int>,
}
  claim @readings.size > 0 and @origin_ms <= @readings[0].ms
  claim series.is_in_time_order(@readings)
  claim every i in 0..@gaps.size {
    every j in 0..i { @gaps[j] < @gaps[i] }
  }

  claim every at in @gaps { 0 <= at < @readings.size - 1 }
  claim every at in 0..@readings.size - 1 {
    @gaps.has(at) == is_gap(@readings[at], @readings[at + 1], @gap_seconds)
  }

// Returns none if every reading is wild.
pub fn Track.of(logged: [Reading], gap_seconds: GapSeconds = default_gap_seconds) -> Track? {
  claim if result is some(track) {
    track.gap_seconds == gap_seconds and every reading in track.readings { logged.has(reading) }
  }

  claim if result is some(track) {
    track.origin_ms == track.readings[0].ms and track.left_out_count is none
  }

  readings = wild.remove(logged)
  if readings.is_empty() { return none }
  Track {
    origin_ms: readings[0].ms,
    removed_count: logged.size - readings.size,
    left_out_count: none,
    gap_seconds,
    gaps: find_gaps(readings, gap_seconds),
    readings,
  }
}

spec fn Track.is_between(self, from: Int?, to: Int?, at: Int) -> Bool {
  0 <= at < @readings.size
    and (if from is some(seconds) { @readings[at].ms - @origin_ms >= seconds * 1000 })
    and (if to is some(seconds) { @readings[at].ms - @origin_ms <= seconds * 1000 })
}

// Takes seconds into the log. Returns none if there are fewer than two readings between them.
pub fn Track.part_between(self, from: Int?, to: Int?) -> Part? {
  claim if result is some(part) {
    0 <= part.first < part.last < @readings.size and every at in 0..@readings.size {
      (part.first <= at <= part.last) == @is_between(from, to, at)
    }
  } else {
    every at in 0..@readings.size {
      every other in 0..at {
        not (@is_between(from, to, at) and @is_between(from, to, other))
      }
    }
  }

  first = if from is some(seconds) { try @first_from(seconds) } else { 0 }
  end = if to is some(seconds) {
    @readings.partition_point(reading => (reading.ms - @origin_ms).ceil_div(1000) <= seconds)
  } else {
    @readings.size
  }

  if end - first >= 2 { Part { first, last: end - 1 } } else { none }
}

// Wild readings aren't looked for again, since the part's ends could make good ones look wild.
pub fn Track.cut_to(self, part: Part) -> Track {
  require 0 <= part.first <= part.last < @readings.size
  claim identical(result.readings, @readings[part.first..=part.last])
  claim result.origin_ms == @origin_ms and result.gap_seconds == @gap_seconds

  // Each reading of the log is counted once, as kept, left out or removed.
  claim result.removed_count == @removed_count
  claim result.left_out_count is some(count)
    and result.readings.size + count == @readings.size + (@left_out_count else 0)

  readings = @readings[part.first..=part.last]
  Track {
    readings,
    origin_ms: @origin_ms,
    removed_count: @removed_count,
    left_out_count: (@left_out_count else 0) + @readings.size - readings.size,
    gap_seconds: @gap_seconds,
    gaps: find_gaps(readings, @gap_seconds),
  }
}

fn find_gaps(readings: [Reading], gap_seconds: GapSeconds) -> List<Int> {
  var gaps = List<Int>()
  for at in 0..readings.size - 1 {
    if is_gap(readings[at], readings[at + 1], gap_seconds) { gaps.push(at) }
  }

  gaps
}

fn is_gap(from: Reading, to: Reading, gap_seconds: GapSeconds) -> Bool {
  claim result == (to.ms - from.ms > gap_seconds * 1000 or not can_fly(from, to))

  (to.ms - from.ms).ceil_div(1000) > gap_seconds or not can_fly(from, to)
}

// Whether the log shows how the glider got from this reading to a next one.
pub fn Track.continues_after(self, at: Int) -> Bool {
  0 <= at < @readings.size - 1 and not is_gap(@readings[at], @readings[at + 1], @gap_seconds)
}

pub fn Track.is_part(self) -> Bool { @left_out_count is not none }

pub fn Track.is_mostly_gaps(self) -> Bool { @gaps.size * 2 > @readings.size }

// The earliest reading that's at most `ms` before this one, with no gap between them.
pub fn Track.look_back(self, at: Int, ms: Int) -> Int {
  require 0 <= at < @readings.size and ms >= 0
  claim 0 <= result <= at and every step in result..at { @continues_after(step) }
  claim @readings[at].ms - @readings[result].ms <= ms
  claim if @continues_after(result - 1) { @readings[at].ms - @readings[result - 1].ms > ms }

  earliest = @readings.partition_point(reading => reading.ms < @readings[at].ms - ms)
  gap = @gaps.get(@gaps.partition_point(before => before < at) - 1) else return earliest
  max(earliest, gap + 1)
}

// The latest reading that's at most `ms` after this one, with no gap between them. In a sparse log
// it's the next reading, however long that takes.
pub fn Track.look_ahead(self, at: Int, ms: Int) -> Int {
  require 0 <= at < @readings.size and ms >= 0
  claim at <= result < @readings.size and every step in at..result { @continues_after(step) }
  claim result <= at + 1 or @readings[result].ms - @readings[at].ms <= ms
  claim if @continues_after(result) {
    result > at and @readings[result + 1].ms - @readings[at].ms > ms
  }

  if not @continues_after(at) { return at }
  limit = @readings[at].ms + ms
  latest = max(@readings.partition_point(reading => reading.ms <= limit) - 1, at + 1)
  gap = @gaps.get(@gaps.partition_point(before => before < at)) else return latest
  min(latest, gap)
}

pub spec fn Track.is_first_from(self, seconds: Int, at: Int) -> Bool {
  0 <= at < @readings.size
    and @readings[at].ms - @origin_ms >= seconds * 1000
    and (at == 0 or @readings[at - 1].ms - @origin_ms < seconds * 1000)
}

// The first reading that's this many seconds or more into the log.
pub fn Track.first_from(self, seconds: Int) -> Int? {
  claim if result is some(at) {
    @is_first_from(seconds, at)
  } else {
    @readings[@readings.size - 1].ms - @origin_ms < seconds * 1000
  }

  at = @readings.partition_point(reading => (reading.ms - @origin_ms) / 1000 < seconds)
  if at < @readings.size { at } else { none }
}

// How far into the whole log a reading is, in seconds.
pub fn Track.time_of(self, at: Int) -> F64 { F64(@readings[at].ms - @origin_ms) / 1000.0 }

pub fn Track.ms(self, from: Int, to: Int) -> Int { @readings[to].ms - @readings[from].ms }

pub fn Track.seconds(self, from: Int, to: Int) -> F64 { @readings[from].seconds_to(@readings[to]) }

pub fn Track.offset(self, from: Int, to: Int) -> Vector { @readings[from].offset_to(@readings[to]) }

pub fn Track.rise_cm(self, from: Int, to: Int) -> Int {
  @readings[to].altitude_cm - @readings[from].altitude_cm
}

// In meters a second. Returns none if no time passes.
pub fn Track.climb_rate(self, from: Int, to: Int) -> F64? {
  if from == to { none } else { F64(@rise_cm(from, to)) / 100.0 / @seconds(from, to) }
}

// The lowest and highest of the readings `from..=to`, in meters.
pub fn Track.altitude_range(self, from: Int, to: Int) -> (F64, F64) {
  var low = @readings[from].altitude(), high = low
  for reading in @readings[from..=to] {
    low = min(low, reading.altitude())
    high = max(high, reading.altitude())
  }

  (low, high)
}

// Finds complete circles, and the wind that their drift reveals.
//
// After one full turn of her course over the ground, a pilot is back at the same place in the air.
// However far she is from where the turn began, the wind has carried her.
import vectors { vec2 }
import ./reading { Vector, bearing, turn_between }
import ./track { Track }

pub type Hand = left | right

// The circle starts at the reading `first`, and closes on the way to `last`, after `seconds`.
// `drift` is how far it had moved by then. Only `find` can make one.
pub type Circle {
  pub readonly first: Int,
  pub readonly last: Int,
  pub readonly hand: Hand,
  pub readonly seconds: F64,
  pub readonly drift: Vector,
}

// `velocity` is the way that the air moves, in meters a second.
pub type Wind { pub readonly velocity: Vector, pub readonly circle_count: Int }

// Below this speed, in meters a second, a course is only the receiver's noise.
const slowest_course = 3.0

// A turn is steady if it keeps up this many degrees a second, both before and after a reading.
// Rolling in, rolling out and straightening to find the core would all pass for drift.
const slowest_turn = 4.0
const steady_ms = 4000

// With fewer readings to a circle than these allow, there's no telling which way it went.
const longest_step_seconds = 8.0
const widest_step_degrees = 150

// Anything quicker or smaller is a receiver that wanders while the glider stands still.
const quickest_circle_seconds = 8.0
const smallest_circle_meters = 40.0

// The course turned a full 360 degrees one way, with no gap in the log.
pub spec fn is_complete(track: Track, turned: [Int], circle: Circle) -> Bool {
  0 <= circle.first < circle.last < turned.size
    and (every at in circle.first..circle.last { track.continues_after(at) })
    and match circle.hand {
      :right => turned[circle.last] - turned[circle.first] >= 360
      :left => turned[circle.first] - turned[circle.last] >= 360
    }
}

// Returns the circles in order. They don't overlap.
pub fn find(track: Track) -> List<Circle> {
  claim every circle in result { is_complete(track, degrees_turned(track), circle) }

  turned = degrees_turned(track)
  var circles = List<Circle>(), first = 0, hand: Hand? = none
  for at in 0..turned.size {
    invariant 0 <= first <= at and every step in first..at - 1 { track.continues_after(step) }
    invariant every circle in circles { is_complete(track, turned, circle) }

    steady = steady_hand(track, turned, at)
    if steady is some(side) and steady == hand and track.continues_after(at - 1) {
      if turn_toward(side, turned[at] - turned[first]) < 360 { continue }
      circle = close_circle(track, turned, first, at, side)
      if is_flown(track, circle) { circles.push(circle) }
    }

    first = at
    hand = steady
  }

  circles
}

// For each reading, whether it's in a steady turn, which may or may not become a circle.
pub fn mark_turning(track: Track) -> List<Bool> {
  turned = degrees_turned(track)
  List.filled_by(turned.size, at => steady_hand(track, turned, at) is not none)
}

// Returns the circles that start at the readings `first..end`, from a list that's in order.
pub fn starting_in(circles: [Circle], first: Int, end: Int) -> [Circle] {
  rest = circles[circles.partition_point(circle => circle.first < first)..]
  rest[..rest.partition_point(circle => circle.first < end)]
}

// To a millimeter, for anything from a second to years, and a drift of up to a million kilometers.
spec fn carries(speed: F64, seconds: F64, meters: F64) -> Bool {
  if 1.0 <= seconds <= 1e9 and -1e9 <= meters <= 1e9 { (speed * seconds - meters).abs() <= 0.001 }
}

// Returns the average drift of these circles.
pub fn Wind.of(circles: [Circle]) -> Wind? {
  claim (result is none) == circles.is_empty()
  claim if result is some(wind) { wind.circle_count == circles.size }

  // Blowing for as long as the circles took, it carries the glider as far as they drifted.
  claim if result is some(wind) {
    seconds = circles.sum(circle => circle.seconds)
    carries(wind.velocity.x, seconds, circles.sum(circle => circle.drift.x))
      and carries(wind.velocity.y, seconds, circles.sum(circle => circle.drift.y))
  }

  if circles.is_empty() { return none }
  drift = vec2(circles.sum(circle => circle.drift.x), circles.sum(circle => circle.drift.y))
  Wind {
    velocity: drift.scale(1.0 / circles.sum(circle => circle.seconds)),
    circle_count: circles.size,
  }
}

// Pilots name a wind by where it comes from.
pub fn Wind.from_bearing(self) -> Int { bearing(@velocity.scale(-1.0)) }

// The turn is the short way from one course to the next, and there's none unless both are known.
spec fn is_turn(from: Int?, to: Int?, degrees: Int) -> Bool {
  (some(start), some(end)) = (from, to) else return degrees == 0
  -180 <= degrees < 180 and (start + degrees - end) % 360 == 0
}

// For each reading, how far the course has turned to the right since the log began.
pub fn degrees_turned(track: Track) -> List<Int> {
  claim result.size == track.readings.size and result[0] == 0
  claim every at in 1..result.size {
    is_turn(course(track, at - 1), course(track, at), result[at] - result[at - 1])
  }

  var turned = List<Int>(), total = 0, previous: Int? = none
  for at in 0..track.readings.size {
    invariant turned.size == at and total == (turned.last() else 0)
    invariant if at == 0 {
      previous is none
    } else {
      turned[0] == 0 and previous == course(track, at - 1)
    }

    invariant every k in 1..at {
      is_turn(course(track, k - 1), course(track, k), turned[k] - turned[k - 1])
    }

    current = course(track, at)
    if previous is some(from) and current is some(to) { total += turn_between(from, to) }

    turned.push(total)
    previous = current
  }

  turned
}

// Measured over about two seconds, since the steps of a fast log are too short to have a direction.
fn course(track: Track, at: Int) -> Int? {
  (from, to) = (track.look_back(at, 1000), track.look_ahead(at, 1000))
  chord = track.offset(from, to)
  if chord.length() > slowest_course * track.seconds(from, to) { bearing(chord) } else { none }
}

fn turn_toward(hand: Hand, degrees_right: Int) -> Int {
  if hand is :right { degrees_right } else { -degrees_right }
}

// Which way the glider is turning at this reading, if it's turning steadily.
fn steady_hand(track: Track, turned: [Int], at: Int) -> Hand? {
  if not track.continues_after(at - 1) or not track.continues_after(at) { return none }
  if track.seconds(at - 1, at) > longest_step_seconds { return none }
  if (turned[at] - turned[at - 1]).abs() > widest_step_degrees { return none }
  if course(track, at) is none { return none }
  before = try hand_between(track, turned, min(track.look_back(at, steady_ms), at - 1), at)
  after = try hand_between(track, turned, at, track.look_ahead(at, steady_ms))
  if before == after { before } else { none }
}

fn hand_between(track: Track, turned: [Int], from: Int, to: Int) -> Hand? {
  rate = F64(turned[to] - turned[from]) / track.seconds(from, to)
  if rate >= slowest_turn { :right } else if rate <= -slowest_turn { :left } else { none }
}

// The last step usually overshoots the full turn, and the rest of it would pass for drift.
fn close_circle(track: Track, turned: [Int], first: Int, last: Int, hand: Hand) -> Circle {
  missing = 360 - turn_toward(hand, turned[last - 1] - turned[first])
  share = F64(missing) / F64(turn_toward(hand, turned[last] - turned[last - 1]))
  Circle {
    first,
    last,
    hand,
    seconds: track.seconds(first, last - 1) + track.seconds(last - 1, last) * share,
    drift: track.offset(first, last - 1) + track.offset(last - 1, last).scale(share),
  }
}

fn is_flown(track: Track, circle: Circle) -> Bool {
  start = track.readings[circle.first]
  circle.seconds >= quickest_circle_seconds
    and track.readings[circle.first..=circle.last].any(
      reading => start.offset_to(reading).length() >= smallest_circle_meters
    )
}

// Finds complete circles, and the wind that their drift reveals.
//
// After one full turn of her course over the ground, a pilot is back at the same place in the air.
// However far she is from where the turn began, the wind has carried her.
import vectors { vec2 }
import ./reading { Vector, bearing, turn_between }
import ./track { Track }

pub type Hand = left | right

// The circle starts at the reading `first`, and closes on the way to `last`, after `seconds`.
// `drift` is how far it had moved by then. Only `find` can make one.
pub type Circle {
  pub readonly first: Int,
  pub readonly last: Int,
  pub readonly hand: Hand,
  pub readonly seconds: F64,
  pub readonly drift: Vector,
}

// `velocity` is the way that the air moves, in meters a second.
pub type Wind { pub readonly velocity: Vector, pub readonly circle_count: Int }

// Below this speed, in meters a second, a course is only the receiver's noise.
const slowest_course = 3.0

// A turn is steady if it keeps up this many degrees a second, both before and after a reading.
// Rolling in, rolling out and straightening to find the core would all pass for drift.
const slowest_turn = 4
const steady_ms = 4000

// With fewer readings to a circle than these allow, there's no telling which way it went.
const longest_step_ms = 8000
const widest_step_degrees = 150

// Anything quicker or smaller is a receiver that wanders while the glider stands still.
const quickest_circle_seconds = 8.0
const smallest_circle_meters = 40.0

// The course turned a full 360 degrees one way, with no gap in the log.
pub spec fn is_complete(track: Track, turned: [Int], circle: Circle) -> Bool {
  0 <= circle.first < circle.last < turned.size
    and (every at in circle.first..circle.last { track.continues_after(at) })
    and match circle.hand {
      :right => turned[circle.last] - turned[circle.first] >= 360
      :left => turned[circle.first] - turned[circle.last] >= 360
    }
}

// The readings `first..=last` are all in a steady turn this way, which comes to 360 degrees at the
// last of them and not before.
pub spec fn is_full_turn(turned: [Int], hands: [Hand?], first: Int, last: Int, hand: Hand) -> Bool {
  0 <= first < last < min(turned.size, hands.size)
    and (every at in first..=last { hands[at] == some(hand) })
    and (every at in first..last { degrees_toward(turned, first, at, hand) < 360 })
    and degrees_toward(turned, first, last, hand) >= 360
}

spec fn degrees_toward(turned: [Int], from: Int, to: Int, hand: Hand) -> Int {
  degrees = (turned.get(to) else 0) - (turned.get(from) else 0)
  if hand is :right { degrees } else { -degrees }
}

// It takes over 8 seconds even without its last step, and gets 40 m or more from where it began.
spec fn is_sizable(track: Track, first: Int, last: Int) -> Bool {
  0 <= first < last < track.readings.size
    and track.readings[last - 1].ms - track.readings[first].ms > 8000
    and any at in first..=last { track.offset(first, at).length() >= 40.0 }
}

// Each sizable full turn that ends before `end` is among the circles, if it starts where a steady
// turn does, or where another circle ends.
pub spec fn misses_none(
  track: Track,
  turned: [Int],
  hands: [Hand?],
  found: [Circle],
  end: Int,
) -> Bool {
  every last in 0..end {
    every first in 0..last {
      if hands.get(first) is some(some(hand))
          and is_full_turn(turned, hands, first, last, hand)
          and is_sizable(track, first, last)
          and may_start(hands, found, first) {
        found.any(circle => circle.first == first and circle.last == last)
      }
    }
  }
}

spec fn may_start(hands: [Hand?], found: [Circle], at: Int) -> Bool {
  hands.get(at - 1) != hands.get(at) or found.any(circle => circle.last == at)
}

// No full turn that may be a circle starts before `at` and ends after it.
spec fn are_closed(turned: [Int], hands: [Hand?], found: [Circle], at: Int) -> Bool {
  every first in 0..at {
    every last in at + 1..turned.size {
      if hands.get(first) is some(some(hand)) and may_start(hands, found, first) {
        not is_full_turn(turned, hands, first, last, hand)
      }
    }
  }
}

pub spec fn is_in_order(found: [Circle]) -> Bool {
  every i in 0..found.size {
    found[i].first < found[i].last and every j in 0..i { found[j].last <= found[i].first }
  }
}

pub fn find(track: Track) -> List<Circle> {
  spec turns = degrees_turned(track)
  spec steady = steady_hands(track, turns)
  claim is_in_order(result) and misses_none(track, turns, steady, result, track.readings.size)
  claim every circle in result { is_complete(track, turns, circle) }
  claim every circle in result {
    is_full_turn(turns, steady, circle.first, circle.last, circle.hand)
  }

  // No circle rests on a silence of over 8 seconds, either in it or at one of its ends.
  claim every circle in result {
    every at in circle.first - 1..=circle.last {
      0 <= at < track.readings.size - 1
        and track.readings[at + 1].ms - track.readings[at].ms <= 8000
    }
  }

  turned = degrees_turned(track)
  hands = steady_hands(track, turned)
  var circles = List<Circle>(), first = 0
  for at in 1..turned.size {
    invariant 0 <= first < at and every step in first..at - 1 { track.continues_after(step) }
    invariant every other in first..at { hands[other] == hands[first] }
    invariant if hands[first] is some(hand) {
      every other in first..at { degrees_toward(turned, first, other, hand) < 360 }
    }

    invariant every other in first + 1..at {
      hands[first] is none or not may_start(hands, circles, other)
    }

    invariant is_in_order(circles) and every circle in circles { circle.last <= first }
    invariant misses_none(track, turned, hands, circles, at)
    invariant are_closed(turned, hands, circles, first)

    if hands[at] is some(hand) and hands[at] == hands[first] {
      if turn_toward(hand, turned[at] - turned[first]) < 360 { continue }
      circle = close_circle(track, turned, first, at, hand)
      if is_flown(track, circle) { circles.push(circle) }
    }

    first = at
  }

  circles
}

// For each reading, whether it's in a steady turn, which may or may not become a circle.
pub fn mark_turning(track: Track) -> List<Bool> {
  claim result.size == track.readings.size
  claim every at, is_turning in result {
    is_turning == (steady_hands(track, degrees_turned(track))[at] is not none)
  }

  steady_hands(track, degrees_turned(track)).map(hand => hand is not none)
}

// Returns the circles that start at the readings `first..end`, from a list that's in order.
pub fn starting_in(circles: [Circle], first: Int, end: Int) -> [Circle] {
  claim if is_in_order(circles) {
    identical(result, circles.filter(circle => first <= circle.first < end))
  }

  rest = circles[circles.partition_point(circle => circle.first < first)..]
  rest[..rest.partition_point(circle => circle.first < end)]
}

// Returns the circle that begins before this reading and ends after it.
pub fn around(found: [Circle], at: Int) -> Circle? {
  proved require is_in_order(found)
  claim if result is some(circle) {
    (any other in found { identical(other, circle) }) and circle.first < at < circle.last
  } else {
    every circle in found { not circle.first < at < circle.last }
  }

  latest = try found.get(found.partition_point(circle => circle.first < at) - 1)
  if at < latest.last { latest } else { none }
}

// To a millimeter, for anything from a second to years, and a drift of up to a million kilometers.
spec fn carries(speed: F64, seconds: F64, meters: F64) -> Bool {
  if 1.0 <= seconds <= 1e9 and -1e9 <= meters <= 1e9 { (speed * seconds - meters).abs() <= 0.001 }
}

// Returns the average drift of these circles.
pub fn Wind.of(circles: [Circle]) -> Wind? {
  claim (result is none) == circles.is_empty()
  claim if result is some(wind) { wind.circle_count == circles.size }

  // Blowing for as long as the circles took, it carries the glider as far as they drifted.
  claim if result is some(wind) {
    seconds = circles.sum(circle => circle.seconds)
    carries(wind.velocity.x, seconds, circles.sum(circle => circle.drift.x))
      and carries(wind.velocity.y, seconds, circles.sum(circle => circle.drift.y))
  }

  if circles.is_empty() { return none }
  drift = vec2(circles.sum(circle => circle.drift.x), circles.sum(circle => circle.drift.y))
  Wind {
    velocity: drift.scale(1.0 / circles.sum(circle => circle.seconds)),
    circle_count: circles.size,
  }
}

// Pilots name a wind by where it comes from.
pub fn Wind.from_bearing(self) -> Int { bearing(@velocity.scale(-1.0)) }

// The turn is the short way from one course to the next, and there's none unless both are known.
spec fn is_turn(from: Int?, to: Int?, degrees: Int) -> Bool {
  (some(start), some(end)) = (from, to) else return degrees == 0
  -180 <= degrees < 180 and (start + degrees - end) % 360 == 0
}

// For each reading, how far the course has turned to the right since the log began.
pub fn degrees_turned(track: Track) -> List<Int> {
  claim result.size == track.readings.size and result[0] == 0
  claim every at in 1..result.size {
    is_turn(course(track, at - 1), course(track, at), result[at] - result[at - 1])
  }

  var turned = List<Int>(), total = 0, previous: Int? = none
  for at in 0..track.readings.size {
    invariant turned.size == at and total == (turned.last() else 0)
    invariant if at == 0 {
      previous is none
    } else {
      turned[0] == 0 and previous == course(track, at - 1)
    }

    current = course(track, at)
    if previous is some(from) and current is some(to) { total += turn_between(from, to) }

    turned.push(total)
    previous = current
  }

  turned
}

// Measured over about two seconds, since the steps of a fast log are too short to have a direction.
fn course(track: Track, at: Int) -> Int? {
  (from, to) = (track.look_back(at, 1000), track.look_ahead(at, 1000))
  chord = track.offset(from, to)
  if chord.length() > slowest_course * track.seconds(from, to) { bearing(chord) } else { none }
}

fn turn_toward(hand: Hand, degrees_right: Int) -> Int {
  if hand is :right { degrees_right } else { -degrees_right }
}

// Every step of `from..to` takes at most 8 seconds, and turns this way by 4 degrees a second or
// more, but by no more than 150 degrees.
spec fn keeps_turning(track: Track, turned: [Int], from: Int, to: Int, hand: Hand) -> Bool {
  0 <= from <= to < track.readings.size and every at in from..to {
    ms = track.readings[at + 1].ms - track.readings[at].ms
    degrees = degrees_toward(turned, at, at + 1, hand)
    track.continues_after(at) and ms <= 8000 and 4 * ms <= 1000 * degrees and degrees <= 150
  }
}

// The glider keeps turning from 4 seconds before this reading to 4 seconds after it.
spec fn is_well_inside_turn(track: Track, turned: [Int], at: Int, hand: Hand) -> Bool {
  any from in 0..at {
    any to in at + 1..track.readings.size {
      keeps_turning(track, turned, from, to, hand)
        and track.readings[from].ms + 4000 <= track.readings[at].ms <= track.readings[to].ms - 4000
    }
  }
}

// The course turned this way by 4 degrees a second or more, on average.
spec fn turns_on_average(track: Track, turned: [Int], from: Int, to: Int, hand: Hand) -> Bool {
  0 <= from < to < track.readings.size
    and 4 * (track.readings[to].ms - track.readings[from].ms)
      <= 1000 * degrees_toward(turned, from, to, hand)
}

// It turns this way both before and after the reading, whose neighbors are near enough to be sure.
spec fn is_steady(track: Track, turned: [Int], at: Int, hand: Hand) -> Bool {
  0 < at < track.readings.size - 1
    and track.readings[at].ms - track.readings[at - 1].ms <= 8000
    and track.readings[at + 1].ms - track.readings[at].ms <= 8000
    and degrees_toward(turned, at - 1, at, hand).abs() <= 150
    and (any from in 0..at { turns_on_average(track, turned, from, at, hand) })
    and any to in at + 1..track.readings.size { turns_on_average(track, turned, at, to, hand) }
}

// For each reading, which way the glider is turning, if it's turning steadily.
pub fn steady_hands(track: Track, turned: [Int]) -> List<Hand?> {
  require turned.size == track.readings.size
  claim result.size == turned.size
  claim every at, steady in result {
    if steady is some(hand) {
      track.continues_after(at - 1)
        and track.continues_after(at)
        and is_steady(track, turned, at, hand)
    }
  }

  claim every at, steady in result {
    every hand: Hand {
      if is_well_inside_turn(track, turned, at, hand) and course(track, at) is not none {
        steady == some(hand)
      }
    }
  }

  List.filled_by(turned.size, at => steady_hand(track, turned, at))
}

fn steady_hand(track: Track, turned: [Int], at: Int) -> Hand? {
  proved require turned.size == track.readings.size and 0 <= at < turned.size
  claim if result is some(hand) { is_steady(track, turned, at, hand) }
  claim every hand: Hand {
    if is_well_inside_turn(track, turned, at, hand) and course(track, at) is not none {
      result == some(hand)
    }
  }

  if not track.continues_after(at - 1) or not track.continues_after(at) { return none }
  if max(track.ms(at - 1, at), track.ms(at, at + 1)) > longest_step_ms { return none }
  if (turned[at] - turned[at - 1]).abs() > widest_step_degrees { return none }
  if course(track, at) is none { return none }
  (from, to) = (min(track.look_back(at, steady_ms), at - 1), track.look_ahead(at, steady_ms))
  prove every hand: Hand {
    if is_well_inside_turn(track, turned, at, hand) {
      keeps_turning(track, turned, from, at, hand) and keeps_turning(track, turned, at, to, hand)
    }
  }

  before = try hand_between(track, turned, from, at)
  after = try hand_between(track, turned, at, to)
  if before == after { before } else { none }
}

fn hand_between(track: Track, turned: [Int], from: Int, to: Int) -> Hand? {
  proved require turned.size == track.readings.size and 0 <= from < to < turned.size
  claim if result is some(hand) { turns_on_average(track, turned, from, to, hand) }
  claim every hand: Hand {
    if keeps_turning(track, turned, from, to, hand) { result == some(hand) }
  }

  (turn, least) = ((turned[to] - turned[from]) * 1000, slowest_turn * track.ms(from, to))
  if turn >= least { :right } else if turn <= -least { :left } else { none }
}

// The last step usually overshoots the full turn, and the rest of it would pass for drift.
fn close_circle(track: Track, turned: [Int], first: Int, last: Int, hand: Hand) -> Circle {
  proved require turned.size == track.readings.size and 0 <= first < last < turned.size
  proved require degrees_toward(turned, first, last - 1, hand)
    < 360
    <= degrees_toward(turned, first, last, hand)
  claim result.first == first and result.last == last and result.hand == hand
  claim if track.ms(first, last - 1) > 8000 { result.seconds >= 8.0 }

  missing = 360 - turn_toward(hand, turned[last - 1] - turned[first])
  share = F64(missing) / F64(turn_toward(hand, turned[last] - turned[last - 1]))
  prove 0.0 <= share <= 2.0
  prove 0.0 <= track.seconds(last - 1, last) <= 1e13
  prove if track.ms(first, last - 1) > 8000 { 8.0 <= track.seconds(first, last - 1) <= 1e13 }
  Circle {
    first,
    last,
    hand,
    seconds: track.seconds(first, last - 1) + track.seconds(last - 1, last) * share,
    drift: track.offset(first, last - 1) + track.offset(last - 1, last).scale(share),
  }
}

fn is_flown(track: Track, circle: Circle) -> Bool {
  claim if is_sizable(track, circle.first, circle.last) and circle.seconds >= 8.0 { result }

  start = track.readings[circle.first]
  circle.seconds >= quickest_circle_seconds
    and track.readings[circle.first..=circle.last].any(
      reading => start.offset_to(reading).length() >= smallest_circle_meters
    )
}

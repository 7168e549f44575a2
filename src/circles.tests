import random
import ./pilot { Pilot }

test "drifting circles reveal the wind, either way round and at any rate of logging" {
  wind = each(vec2(0.0, 0.0), vec2(5.0, -3.0), vec2(-9.0, 12.0))
  turn = each(14.0, -17.0)
  var pilot = Pilot { wind, log_every_ms: each(100, 1000, 2000, 4000) }
  pilot.fly(60)
  pilot.fly(180, turn, climb: 2.0)
  pilot.fly(60)
  circles = find(pilot.track())
  expect circles.size >= 6
  expect circles.all(circle => (circle.hand is :right) == (turn > 0.0))
  expect Wind.of(circles) is some(found) and (found.velocity - wind).length() < 0.5
}

test "circles are found in a wind that almost stops the glider" {
  var pilot = Pilot { wind: vec2(0.0, 20.0) }
  pilot.fly(180, turn: 12.0)
  expect Wind.of(find(pilot.track())) is some(wind)
    and wind.circle_count == 5
    and (wind.velocity - pilot.wind).length() < 0.5
}

test "a turn on the ground at a running pace isn't a circle" {
  var pilot = Pilot { airspeed: 4.0 }
  pilot.fly(180, turn: 15.0, climb: 0.0)
  expect find(pilot.track()).is_empty()
}

test "a wind is named by where it comes from" {
  var pilot = Pilot { wind: vec2(6.0, 0.0) }
  pilot.fly(100, turn: 15.0)
  expect Wind.of(find(pilot.track())) is some(wind) and wind.from_bearing() == 270
}

test "each full turn is a circle, if it keeps up 4 degrees a second and is logged every 8 seconds" {
  (turn, log_every_ms, count) = each(
    (5.0, 1000, 4),
    (3.0, 1000, 0),
    (-15.0, 8000, 11),
    (-15.0, 9000, 0),
    (40.0, 1000, 33),
    (60.0, 1000, 0),
  )
  var pilot = Pilot { log_every_ms }
  pilot.fly(304, turn)
  expect find(pilot.track()).size == count
}

test "turns that never close aren't circles" {
  var pilot = Pilot { wind: vec2(4.0, 0.0) }
  next_turn = each(-15.0, 0.0)
  for _ in 0..5 {
    pilot.fly(23, turn: 15.0)
    pilot.fly(23, turn: next_turn)
  }

  expect find(pilot.track()).is_empty()
}

test "two parts of a circle with a gap between them aren't a circle" {
  var pilot = Pilot {}
  pilot.fly(20, turn: 15.0)
  pilot.fly_unlogged(24, turn: 15.0)
  pilot.fly(20, turn: 15.0)
  expect find(pilot.track()).is_empty()
}

test "a circle that closes in a silence, too short to be a gap, makes no wind in still air" {
  (silence, gap) = each((19, 60), (10, 10))
  for seconds in 10..60 {
    var pilot = Pilot {}
    pilot.fly(seconds, turn: 15.0)
    pilot.fly_unlogged(silence - 1, turn: 15.0)
    pilot.fly(30)
    track = Track.of(pilot.readings, gap) else panic("it has readings")
    if Wind.of(find(track)) is some(wind) { expect wind.velocity.length() < 0.5 }
  }
}

test "straightening up to move the circle isn't taken for wind" {
  var pilot = Pilot {}
  for _ in 0..4 {
    pilot.fly(72, turn: 15.0)
    pilot.fly(6)
  }

  expect Wind.of(find(pilot.track())) is some(wind) and wind.velocity.length() < 0.5
}

test "a receiver that wanders on the ground flies no circles" {
  var rng = random.new(each(0..5)), pilot = Pilot { airspeed: 0.0 }
  for _ in 0..3000 {
    pilot.position = vec2(rng.normal(), rng.normal()).scale(5.0)
    pilot.fly(1, climb: 0.0)
  }

  expect find(pilot.track()).is_empty()
}

test "the degrees that are turned are those that the pilot turned" {
  (first_turn, second_turn) = (each(0.0, 5.0, -15.0, 30.0), each(0.0, 12.0, -25.0))
  var pilot = Pilot { heading: each(0.0, 181.0), log_every_ms: each(100, 1000, 4000) }
  pilot.fly(20)
  pilot.fly(100, first_turn)
  pilot.fly(40, second_turn)
  pilot.fly(20)
  turned = degrees_turned(pilot.track())
  expect turned.last() == (first_turn * 100.0 + second_turn * 40.0).to_int()
}

test "the wind is the circles' drift over their time, so a long circle counts for more" {
  quick = Circle { first: 0, last: 10, hand: :left, seconds: 10.0, drift: vec2(100.0, 0.0) }
  slow = Circle { ..quick, hand: :right, seconds: 30.0, drift: vec2(20.0, -80.0) }
  expect Wind.of([quick, slow]) is some(wind) and wind.velocity == vec2(3.0, -2.0)
}

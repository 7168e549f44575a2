import vectors { vec2 }
import ./pilot { Pilot }
import ./stretches { kinds }

test "a flight divides into its climbs and glides" {
  var pilot = Pilot { wind: vec2(3.0, 4.0), log_every_ms: each(200, 1000, 4000) }
  pilot.fly(120)
  pilot.fly(200, turn: 15.0, climb: 2.0)
  pilot.fly(120)
  pilot.fly(80, turn: -15.0, climb: -0.5)
  pilot.fly(120)
  flight = pilot.flight()
  expect kinds(flight) == [:glide, :climb, :glide, :wasted_circles, :glide]
  expect flight.seconds(flight.stretches[1]).is_near(200.0, 8.0)
  expect (flight.climbed_cm() - 40_000).abs() <= 1600
}

test "a turn or a pull-up doesn't end a glide" {
  var pilot = Pilot {}
  pilot.fly(60)
  pilot.fly(15, turn: 15.0)
  pilot.fly(15, climb: 3.0)
  pilot.fly(60)
  expect kinds(pilot.flight()) == [:glide]
}

test "a wait and a tow aren't glides" {
  var pilot = Pilot { airspeed: 0.0 }
  pilot.fly(60, climb: 0.0)
  pilot.airspeed = 30.0
  pilot.fly(200, climb: 2.5)
  pilot.fly(100)
  expect kinds(pilot.flight()) == [:standing, :launch, :glide]
}

test "height that's gained in a gap isn't climbing, even in the middle of a climb" {
  var pilot = Pilot {}
  pilot.fly(101, turn: 15.0, climb: 1.0)
  pilot.fly_unlogged(each(10, 300), turn: 15.0, climb: 4.0)
  pilot.fly(101, turn: 15.0, climb: 1.0)
  flight = pilot.flight()
  expect kinds(flight) == [:climb, :climb]
  expect flight.climbed_cm() == 20_000
  expect flight.stretches.map(stretch => flight.gap_after(stretch)) == [some((100, 101)), none]
}

test "a reading between two gaps is a stretch of its own" {
  var pilot = Pilot { log_every_ms: 60_000 }
  pilot.fly(180, climb: 2.0)
  flight = pilot.flight()
  expect flight.stretches.map(stretch => stretch.span.first) == [0, 1, 2]
  expect flight.climbed_cm() == 0 and flight.wind() is none
}

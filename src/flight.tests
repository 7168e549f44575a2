import vectors { vec2 }
import server/scenarios
import ./command { expect_report }
import ./log
import ./pilot { Pilot, creeping }
import ./stretches { gains, kinds }

test "a flight divides into its climbs and glides" {
  var pilot = Pilot { wind: vec2(3.0, 4.0), log_every_ms: each(200, 1000, 4000) }
  pilot.fly(120)
  pilot.fly(200, turn: 15.0, climb: 2.0)
  pilot.fly(120)
  pilot.fly(80, turn: -15.0, climb: -0.5)
  pilot.fly(120)
  flight = pilot.flight()
  expect kinds(flight) == [:glide, :climb, :glide, :wasted_circles, :glide]
  expect flight.seconds(flight.stretches[1]).is_near(200.0, 8.0)
  expect (flight.climbed_cm() - 40_000).abs() <= 1600
}

test "moving the circle or reversing it doesn't end a climb" {
  var pilot = Pilot {}
  pilot.fly(60, turn: 15.0, climb: 1.0)
  pilot.fly(8, climb: 1.0)
  pilot.fly(60, turn: each(15.0, -15.0), climb: 1.0)
  expect kinds(pilot.flight()) == [:climb]
}

test "a turn or a pull-up doesn't end a glide" {
  var pilot = Pilot {}
  pilot.fly(60)
  pilot.fly(15, turn: 15.0)
  pilot.fly(15, climb: 3.0)
  pilot.fly(60)
  expect kinds(pilot.flight()) == [:glide]
}

test "a wait and a tow aren't glides" {
  var pilot = Pilot { airspeed: 0.0 }
  pilot.fly(60, climb: 0.0)
  pilot.airspeed = 30.0
  pilot.fly(200, climb: 2.5)
  pilot.fly(100)
  expect kinds(pilot.flight()) == [:standing, :launch, :glide]
}

test "height that's gained in a gap isn't climbing, even in the middle of a climb" {
  var pilot = Pilot {}
  pilot.fly(101, turn: 15.0, climb: 1.0)
  pilot.fly_unlogged(each(10, 300), turn: 15.0, climb: 4.0)
  pilot.fly(101, turn: 15.0, climb: 1.0)
  flight = pilot.flight()
  expect kinds(flight) == [:climb, :climb]
  expect flight.climbed_cm() == 20_000
  expect flight.stretches.map(stretch => flight.gap_after(stretch)) == [some((100, 101)), none]
}

test "a reading between two gaps is a stretch of its own" {
  var pilot = Pilot { log_every_ms: 60_000 }
  pilot.fly(180, climb: 2.0)
  flight = pilot.flight()
  expect flight.stretches.map(stretch => stretch.span.first) == [0, 1, 2]
  expect flight.climbed_cm() == 0 and flight.wind() is none
}

test "climbing on the spot in a headwind isn't standing still" {
  var pilot = Pilot { wind: vec2(0.0, -25.0), log_every_ms: each(1000, 6000) }
  pilot.fly(301, climb: 0.4)
  flight = pilot.flight()
  expect kinds(flight) == [:straight_climb] and flight.climbed_cm() == 12_000
}

test "a log that begins and ends climbing on the spot has no stop and no launch" with scenarios {
  var pilot = Pilot { log_every_ms: 2000, airspeed: 1.0 }
  pilot.fly(241, climb: 0.4)
  expect_report(
    log.to_csv(pilot.readings),
    "",
    """
        Start     Time  What              Height   m/s  Notes
      0:00:00  0:04:00  Straight climb 1   +96 m  +0.4  distance 240 m

      Climbed         +96 m
      Glides          0 m
      Wasted circles  0 m
      Wind            unknown: no complete circle

      121 readings kept, and 0 removed as wild or repeated.

      """,
  )
}

test "a glider stands still if it moves under 30 m in 10 seconds, and under 5 m up or down in 20" {
  (airspeed, climb, kind) = each(
    (2.9, 0.0, Kind.standing),
    (3.1, 0.0, Kind.glide),
    (0.0, 0.24, Kind.standing),
    (0.0, 0.26, Kind.glide),
    (0.0, -0.24, Kind.standing),
    // The log's last readings are judged over less time, so they stand.
    (0.0, -0.26, Kind.landing),
    (0.0, -3.0, Kind.glide),
  )
  var pilot = Pilot { airspeed, log_every_ms: each(1000, 5000) }
  pilot.fly(200, climb: climb)
  middle = pilot.readings.size / 2
  stretches = pilot.flight().stretches
  expect stretches.first_where(stretch => middle < stretch.span.end)?.kind == kind
}

// Flies each leg's seconds at its climb rate, and logs where the last one ends.
fn fly_straight(legs: [(Int, F64)]) -> Pilot {
  var pilot = Pilot {}
  for (seconds, climb) in legs { pilot.fly(seconds, climb: climb) }
  pilot.fly(1)
  pilot
}

test "a glide of under 20 seconds joins a straight climb" {
  expect gains(fly_straight([(19, -1.0), (100, 1.0), (19, -1.0)]).flight())
    == [(:straight_climb, 62)]
  expect gains(fly_straight([(100, 1.0), (19, -2.0), (100, 1.0)]).flight())
    == [(:straight_climb, 162)]
  expect gains(fly_straight([(100, 1.0), (20, -2.0), (100, 1.0)]).flight())
    == [(:straight_climb, 100), (:glide, -40), (:straight_climb, 100)]
}

test "a short dive never cancels a straight climb" {
  expect gains(fly_straight([(80, 1.0), (10, -7.9)]).flight()) == [(:straight_climb, 1)]
  expect gains(fly_straight([(80, 1.0), (10, -8.0)]).flight())
    == [(:straight_climb, 80), (:glide, -80)]
  expect gains(fly_straight([(10, -8.0), (80, 1.0)]).flight())
    == [(:glide, -80), (:straight_climb, 80)]
  expect gains(fly_straight([(10, -5.0), (80, 1.0), (10, -5.0)]).flight())
    == [(:straight_climb, 30), (:glide, -50)]
  expect gains(fly_straight([(80, 1.0), (16, -10.0), (80, 1.0)]).flight())
    == [(:straight_climb, 80), (:glide, -160), (:straight_climb, 80)]
}

test "a short dive that a straight climb can't take joins the circles after it" {
  var pilot = Pilot {}
  pilot.fly(80, climb: 1.0)
  pilot.fly(10, climb: -9.0)
  pilot.fly(100, turn: 15.0, climb: 2.0)

  // The first circle wins back only part of the dive, so the second begins at a bottom.
  expect kinds(pilot.flight()) == [:straight_climb, :wasted_circles, :climb]
  expect gains(pilot.flight())[0] == (:straight_climb, 80)
}

// Glides, hangs in a headwind for each leg's seconds at its climb rate, and glides on.
fn hover(legs: [(Int, F64)], log_every_ms: Int = 1000) -> Pilot {
  var pilot = Pilot { log_every_ms }
  pilot.fly(60)
  pilot.airspeed = creeping
  for (seconds, climb) in legs { pilot.fly(seconds, climb: climb) }
  pilot.airspeed = 25.0
  pilot.fly(61)
  pilot
}

test "a rise of 80 m on the spot is a straight climb or a launch, however slow" {
  log_every_ms = each(1000, 4000)
  expect gains(hover([(1200, 0.2)], log_every_ms).flight())
    == [(:glide, -60), (:straight_climb, 240), (:glide, -60)]
  expect gains(hover([(100, 0.0), (800, 0.1), (100, 0.0)], log_every_ms).flight())
    == [(:landing, -60), (:standing, 0), (:launch, 80), (:standing, 0), (:glide, -60)]
  expect gains(hover([(100, 0.0), (790, 0.1), (102, 0.0)], log_every_ms).flight())
    == [(:landing, -60), (:standing, 79), (:glide, -60)]
}

test "a short glide between two spells of standing still doesn't hide a rise in them" {
  pilot = hover([(250, 0.2), (2, 1.0), (250, 0.2)])
  expect gains(pilot.flight()) == [(:glide, -60), (:straight_climb, 102), (:glide, -60)]
}

test "a glider stands still up to 100 m above either the first or the last reading that's kept" {
  (first, last, stands) = each(
    (100.0, 500.0, true),
    (500.0, 100.0, true),
    (-500.0, -500.0, true),
    (100.01, 500.0, false),
    (500.0, 100.01, false),
  )
  var pilot = Pilot {}
  pilot.fly(100, climb: first / 100.0)
  pilot.airspeed = creeping
  pilot.fly(100, climb: 0.0)
  pilot.airspeed = 25.0
  pilot.fly(101, climb: -last / 100.0)

  // The last reading in the log is wild.
  pilot.altitude += each(3000.0, -2000.0)
  pilot.fly(1)
  expect kinds(pilot.flight()).has(:standing) == stands
}

test "standing still doesn't take a short glide that goes over 100 m above both ends of the log" {
  (hop, stops) = each((10.0, 1), (10.1, 2))
  var pilot = Pilot {}
  pilot.fly(90, climb: 1.0)
  pilot.airspeed = creeping
  pilot.fly(60, climb: 0.0)
  pilot.fly(2, climb: hop / 2.0)
  pilot.fly(2, climb: -hop / 2.0)
  pilot.fly(60, climb: 0.0)
  pilot.airspeed = 25.0
  pilot.fly(200)
  expect kinds(pilot.flight()).count(kind => kind is :standing) == stops
}

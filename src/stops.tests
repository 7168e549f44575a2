import vectors { vec2 }
import server/scenarios
import ./command { expect_report }
import ./debrief
import ./flight { Kind }
import ./log
import ./pilot { Pilot, creeping }
import ./stretches { gains, kinds }

test "a glider stands still if it moves under 30 m in 10 seconds, and under 5 m up or down in 20" {
  (airspeed, climb, kind) = each(
    (2.9, 0.0, Kind.standing),
    (3.1, 0.0, Kind.glide),
    (0.0, 0.24, Kind.standing),
    (0.0, 0.26, Kind.glide),
    (0.0, -0.24, Kind.standing),
    // The log's last readings are judged over less time, so they stand.
    (0.0, -0.26, Kind.landing),
    (0.0, -3.0, Kind.glide),
  )
  var pilot = Pilot { airspeed, log_every_ms: each(1000, 5000) }
  pilot.fly(200, climb: climb)
  middle = pilot.readings.size / 2
  stretches = pilot.flight().stretches
  expect stretches.first_where(stretch => middle < stretch.span.end)?.kind == kind
}

test "climbing on the spot in a headwind isn't standing still" {
  var pilot = Pilot { wind: vec2(0.0, -25.0), log_every_ms: each(1000, 6000) }
  pilot.fly(301, climb: 0.4)
  flight = pilot.flight()
  expect kinds(flight) == [:straight_climb] and flight.climbed_cm() == 12_000
}

test "a log that begins and ends climbing on the spot has no stop and no launch" with scenarios {
  var pilot = Pilot { log_every_ms: 2000, airspeed: 1.0 }
  pilot.fly(241, climb: 0.4)
  expect_report(
    log.to_csv(pilot.readings),
    "",
    """
        Start     Time  What              Height   m/s  Notes
      0:00:00  0:04:00  Straight climb 1   +96 m  +0.4  distance 240 m

      Climbed         +96 m
      Glides          0 m
      Wasted circles  0 m
      Wind            unknown: no complete circle

      121 readings kept, and 0 removed as wild or repeated.

      """,
  )
}

// Glides, hangs in a headwind for each leg's seconds at its climb rate, and glides on.
fn hover(legs: [(Int, F64)], log_every_ms: Int = 1000) -> Pilot {
  var pilot = Pilot { log_every_ms }
  pilot.fly(60)
  pilot.airspeed = creeping
  for (seconds, climb) in legs { pilot.fly(seconds, climb: climb) }
  pilot.airspeed = 25.0
  pilot.fly(61)
  pilot
}

test "a rise of 80 m on the spot is a straight climb or a launch, however slow" {
  log_every_ms = each(1000, 4000)
  expect gains(hover([(1200, 0.2)], log_every_ms).flight())
    == [(:glide, -60), (:straight_climb, 240), (:glide, -60)]
  expect gains(hover([(100, 0.0), (800, 0.1), (100, 0.0)], log_every_ms).flight())
    == [(:landing, -60), (:standing, 0), (:launch, 80), (:standing, 0), (:glide, -60)]
  expect gains(hover([(100, 0.0), (790, 0.1), (102, 0.0)], log_every_ms).flight())
    == [(:landing, -60), (:standing, 79), (:glide, -60)]
}

test "a short glide between two spells of standing still doesn't hide a rise in them" {
  pilot = hover([(250, 0.2), (2, 1.0), (250, 0.2)])
  expect gains(pilot.flight()) == [(:glide, -60), (:straight_climb, 102), (:glide, -60)]
}

test "a glider stands still up to 100 m above either the first or the last reading that's kept" {
  (first, last, stands) = each(
    (100.0, 500.0, true),
    (500.0, 100.0, true),
    (-500.0, -500.0, true),
    (100.01, 500.0, false),
    (500.0, 100.01, false),
  )
  var pilot = Pilot {}
  pilot.fly(100, climb: first / 100.0)
  pilot.airspeed = creeping
  pilot.fly(100, climb: 0.0)
  pilot.airspeed = 25.0
  pilot.fly(101, climb: -last / 100.0)

  // The last reading in the log is wild.
  pilot.altitude += each(3000.0, -2000.0)
  pilot.fly(1)
  expect kinds(pilot.flight()).has(:standing) == stands
}

test "hovering far above the field is part of a straight climb" {
  var pilot = Pilot { log_every_ms: 5000 }
  pilot.fly(100, climb: 3.0)
  pilot.fly(40)
  for (seconds, headwind, climb) in [
    (100, 17.0, 0.7),
    (350, 24.01, 0.2),
    (100, 17.0, 0.7),
    (201, -5.0, -2.0),
  ] {
    pilot.wind = vec2(0.0, -headwind)
    pilot.fly(seconds, climb: climb)
  }

  expect debrief.text(pilot.flight()) == """
      Start     Time  What              Height   m/s  Notes
    0:00:00  0:01:40  Straight climb 1  +300 m  +3.0  distance 2.5 km
    0:01:40  0:00:40  Glide 1            -40 m  -1.0  distance 1.0 km, glide ratio 25:1
    0:02:20  0:09:10  Straight climb 2  +210 m  +0.4  distance 1.9 km
    0:11:30  0:03:20  Glide 2           -400 m  -2.0  distance 6.0 km, glide ratio 15:1

    Climbed         +510 m
    Glides          -440 m
    Wasted circles  0 m
    Steepest glide  Glide 1, at 25:1
    Wind            unknown: no complete circle

    179 readings kept, and 0 removed as wild or repeated.

    """
}

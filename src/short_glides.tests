import server/scenarios
import ./command { expect_report }
import ./flight { Flight }
import ./generated_flights { Doing, Leg }
import ./log
import ./pilot { Pilot, creeping }
import ./stretches { gains, kinds, places, steps_of }

test "moving the circle or reversing it doesn't end a climb" {
  var pilot = Pilot {}
  pilot.fly(60, turn: 15.0, climb: 1.0)
  pilot.fly(8, climb: 1.0)
  pilot.fly(60, turn: each(15.0, -15.0), climb: 1.0)
  expect kinds(pilot.flight()) == [:climb]
}

// Flies each leg's seconds at its climb rate, and logs where the last one ends.
fn fly_straight(legs: [(Int, F64)]) -> Pilot {
  var pilot = Pilot {}
  for (seconds, climb) in legs { pilot.fly(seconds, climb: climb) }
  pilot.fly(1)
  pilot
}

test "a glide of under 20 seconds joins a straight climb" {
  expect gains(fly_straight([(19, -1.0), (100, 1.0), (19, -1.0)]).flight())
    == [(:straight_climb, 62)]
  expect gains(fly_straight([(100, 1.0), (19, -2.0), (100, 1.0)]).flight())
    == [(:straight_climb, 162)]
  expect gains(fly_straight([(100, 1.0), (20, -2.0), (100, 1.0)]).flight())
    == [(:straight_climb, 100), (:glide, -40), (:straight_climb, 100)]
}

test "a short dive never cancels a straight climb" {
  expect gains(fly_straight([(80, 1.0), (10, -7.9)]).flight()) == [(:straight_climb, 1)]
  expect gains(fly_straight([(80, 1.0), (10, -8.0)]).flight())
    == [(:straight_climb, 80), (:glide, -80)]
  expect gains(fly_straight([(10, -8.0), (80, 1.0)]).flight())
    == [(:glide, -80), (:straight_climb, 80)]
  expect gains(fly_straight([(10, -5.0), (80, 1.0), (10, -5.0)]).flight())
    == [(:straight_climb, 30), (:glide, -50)]
  expect gains(fly_straight([(80, 1.0), (16, -10.0), (80, 1.0)]).flight())
    == [(:straight_climb, 80), (:glide, -160), (:straight_climb, 80)]
}

test "a short dive that a straight climb can't take joins the circles after it" {
  var pilot = Pilot {}
  pilot.fly(80, climb: 1.0)
  pilot.fly(10, climb: -9.0)
  pilot.fly(100, turn: 15.0, climb: 2.0)

  // The first circle wins back only part of the dive, so the second begins at a bottom.
  expect kinds(pilot.flight()) == [:straight_climb, :wasted_circles, :climb]
  expect gains(pilot.flight())[0] == (:straight_climb, 80)
}

test "standing still doesn't take a short glide that goes over 100 m above both ends of the log" {
  (hop, stops) = each((10.0, 1), (10.1, 2))
  var pilot = Pilot {}
  pilot.fly(90, climb: 1.0)
  pilot.airspeed = creeping
  pilot.fly(60, climb: 0.0)
  pilot.fly(2, climb: hop / 2.0)
  pilot.fly(2, climb: -hop / 2.0)
  pilot.fly(60, climb: 0.0)
  pilot.airspeed = 25.0
  pilot.fly(200)
  expect kinds(pilot.flight()).count(kind => kind is :standing) == stops
}

test "circling doesn't take in a brief stop before a launch" {
  var pilot = Pilot { airspeed: 8.0 }
  pilot.fly(80, turn: 15.0, climb: 0.0)
  pilot.roll(each(12, 15), creeping)
  pilot.airspeed = 5.0
  pilot.fly(200, climb: 0.5)
  expect kinds(pilot.flight()) == [:wasted_circles, :standing, :launch]
}

test "circling doesn't take in a brief stop just after a release" {
  legs = [
    (Doing.stop, 2),
    (Doing.unlogged, 2),
    (Doing.quick_turn, 4),
    (Doing.stop, 2),
    (Doing.quick_turn, 4),
  ].map(((doing, tens_of_seconds)) => Leg { doing, tens_of_seconds, slope: 0 })
  track = generated_flights.flown(legs, begins_standing: true)

  // The stop also takes the short glide after the release, since a launch takes none.
  expect steps_of(Flight.of(track, [127]), :standing)
    == (steps_of(Flight.of(track), :standing) + places(54, 57)).sorted()
}

test "a brief stop between a launch and circles is shown" with scenarios {
  var pilot = Pilot { log_every_ms: 2000, airspeed: 25.02 }
  pilot.wait_and_roll()
  pilot.fly(40, climb: 2.0)
  for (seconds, speed) in [(2, 12.0), (22, 1.0), (2, 12.0)] { pilot.roll(seconds, speed) }
  pilot.fly(90, turn: 14.0, climb: 0.0)
  pilot.fly(61)
  expect_report(
    log.to_csv(pilot.readings),
    "",
    """
        Start     Time  What              Height   m/s  Notes
      0:00:00  0:00:44  Standing still 1     0 m   0.0
      0:00:44  0:00:40  Launch 1           +80 m  +2.0  distance 1.0 km
      0:01:24  0:00:28  Standing still 2     0 m   0.0
      0:01:52  0:01:26  Wasted circles 1     0 m   0.0  circles 3, strongest side none, wind calm
      0:03:18  0:01:02  Glide 1            -60 m  -1.0  distance 1.6 km, glide ratio 26:1

      Launches        +80 m
      Climbed         0 m
      Glides          -60 m
      Wasted circles  0 m
      Wind            calm

      131 readings kept, and 0 removed as wild or repeated.

      """,
  )
}

test "a stop is a straight climb if the short glide after a release gives it a rise" {
  legs = [(Doing.straight, 1), (Doing.stop, 2), (Doing.straight, 1)].map(
    ((doing, tens_of_seconds)) => Leg { doing, tens_of_seconds, slope: 0 }
  )
  track = generated_flights.flown(legs, begins_standing: false)
  expect steps_of(Flight.of(track), :standing) == places(10, 19)
  expect steps_of(Flight.of(track, [1]), :straight_climb) == places(1, 19)
}

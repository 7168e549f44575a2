import vectors { vec2 }
import ./faults { frozen }
import ./pilot { Pilot, creeping }

test "a debrief says where height was gained and where it was wasted" {
  var pilot = Pilot { wind: vec2(5.0, 0.0) }
  pilot.fly(100, climb: -2.5)
  pilot.fly(120, turn: 15.0, climb: 2.0)
  pilot.fly(100)
  pilot.fly_unlogged(59, climb: 1.0)
  pilot.fly(72, turn: -15.0, climb: -0.5)
  pilot.fly(100, climb: -4.0)
  expect text(Flight.of(pilot.track())) == """
      Start     Time  What              Height   m/s  Notes
    0:00:00  0:01:42  Glide 1           -246 m  -2.4  distance 2.6 km, glide ratio 11:1
    0:01:42  0:01:57  Climb 1           +234 m  +2.0  circles 4, strongest side none, wind 18 km/h from 270°
    0:03:39  0:01:40  Glide 2            -97 m  -1.0  distance 2.5 km, glide ratio 26:1
    0:05:19  0:01:00  Gap 1                           +58 m that isn't counted
    0:06:19  0:01:11  Wasted circles 1   -36 m  -0.5  circles 2, strongest side none, wind 18 km/h from 270°
    0:07:30  0:01:40  Glide 3           -397 m  -4.0  distance 2.5 km, glide ratio 6:1

    Climbed         +234 m
    Glides          -740 m
    Wasted circles  -36 m
    Best climb      Climb 1, at +2.0 m/s
    Steepest glide  Glide 1, at 11:1
    Gaps            1, lasting 0:01:00
    Wind            18 km/h from 270°

    492 readings kept, and 0 removed as wild or repeated.

    """
}

test "each climb has its own side and wind, and the best one is named" {
  var pilot = Pilot { wind: vec2(1.0, 0.0) }
  pilot.fly(120, turn: 15.0, climb: 1.0)
  pilot.fly(120)
  pilot.wind = vec2(9.0, 0.0)
  pilot.circle_in_lift(120, turn: 15.0, bearing: 90.0)
  report = text(Flight.of(pilot.track()))
  expect report.contains("strongest side none, wind 4 km/h from 270°")
  expect report.contains("strongest side east, wind 32 km/h from 270°")
  expect report.contains("Climb 2, at +2.0 m/s") and report.contains("  18 km/h from 270°")
}

test "the landing isn't the steepest glide when the glider is then towed off the field" {
  var pilot = Pilot {}
  pilot.fly(100)
  pilot.fly(120, turn: 15.0, climb: 2.0)
  pilot.fly(100, climb: -4.0)
  for airspeed in [0.0, 4.0] {
    pilot.airspeed = airspeed
    pilot.fly(100, climb: 0.0)
  }

  expect text(Flight.of(pilot.track())).contains("Steepest glide  Glide 1,")
}

type Afterward = wait | tow_back | switch_off | fly_a_circuit

test "nothing that's logged after a landing gets it named as the steepest glide" (
  afterward: [(Afterward, u8); 4],
) {
  var pilot = Pilot { log_every_ms: each(1000, 4000) }
  pilot.fly(100)
  pilot.fly(120, turn: 15.0, climb: 2.0)
  land(edit pilot)
  for (event, seconds) in afterward {
    pilot.airspeed = if event is :tow_back { 4.0 } else { 0.0 }
    match event {
      :wait | :tow_back => pilot.fly(seconds, climb: 0.0)
      :switch_off => pilot.fly_unlogged(seconds, climb: 0.0)
      :fly_a_circuit => {
        pilot.airspeed = 25.0
        pilot.fly(40, climb: 10.0)
        land(edit pilot)
      }
    }
  }

  expect text(Flight.of(pilot.track())).contains("Steepest glide  Glide 1,")
}

fn land(edit pilot: Pilot) {
  pilot.fly(100, climb: -4.0)
  pilot.airspeed = creeping
  pilot.fly(40, climb: 0.0)
}

test "a landing has its own total and no glide ratio, and counts as the last glide" {
  var pilot = Pilot {}
  pilot.fly(101)
  pilot.fly_unlogged(59)
  pilot.fly(each(50, 100), climb: -4.0)
  pilot.roll_to_stop()
  report = text(Flight.of(pilot.track()))
  expect report.contains("Landing 1         -200 m  -3.2  distance 1.3 km\n")
  expect report.contains("0 m\nLandings        -200 m\nSteepest glide  Glide 1, at 25:1\n")
}

test "a glide ratio is given once 30 m is lost" {
  lost = each(29, 30)
  var pilot = Pilot {}
  pilot.fly(lost + 1)
  expect text(Flight.of(pilot.track())).contains("glide ratio 25:1") == (lost == 30)
}

test "a wind under 2 km/h is calm" {
  (km_per_hour, said) = each((1.7, "wind calm"), (2.3, "wind 2 km/h"))
  var pilot = Pilot { wind: vec2(km_per_hour / 3.6, 0.0) }
  pilot.fly(120, turn: 15.0)
  expect text(Flight.of(pilot.track())).contains(said)
}

test "with no complete circle, the wind is unknown" {
  var pilot = Pilot { wind: vec2(5.0, 0.0) }
  pilot.fly(20, turn: 15.0)
  expect text(Flight.of(pilot.track())).contains("unknown: no complete circle")
}

test "beats along a ridge are one straight climb" {
  var pilot = Pilot { log_every_ms: 4000 }
  pilot.fly(60)
  for beat in 0..10 {
    if beat > 0 {
      pilot.fly(16, turn: if beat % 2 == 1 { 11.25 } else { -11.25 }, climb: -0.5)
    }

    pilot.fly(60, climb: 1.0)
  }

  pilot.fly(601)
  expect text(Flight.of(pilot.track())) == """
      Start     Time  What              Height   m/s  Notes
    0:00:00  0:01:00  Glide 1            -60 m  -1.0  distance 1.5 km, glide ratio 25:1
    0:01:00  0:12:24  Straight climb 1  +528 m  +0.7  distance 18.5 km
    0:13:24  0:10:00  Glide 2           -600 m  -1.0  distance 15.0 km, glide ratio 25:1

    Climbed         +528 m
    Glides          -660 m
    Wasted circles  0 m
    Steepest glide  Glide 1, at 25:1
    Wind            unknown: no complete circle

    352 readings kept, and 0 removed as wild or repeated.

    """
}

test "a rise is a straight climb, however slow" {
  var pilot = Pilot { log_every_ms: 10_000 }
  pilot.fly(100)
  pilot.fly(1200, climb: 0.2)
  pilot.fly(401)
  expect text(Flight.of(pilot.track())) == """
      Start     Time  What              Height   m/s  Notes
    0:00:00  0:01:40  Glide 1           -100 m  -1.0  distance 2.5 km, glide ratio 25:1
    0:01:40  0:20:00  Straight climb 1  +240 m  +0.2  distance 30.0 km
    0:21:40  0:06:40  Glide 2           -400 m  -1.0  distance 10.0 km, glide ratio 25:1

    Climbed         +240 m
    Glides          -500 m
    Wasted circles  0 m
    Steepest glide  Glide 1, at 25:1
    Wind            unknown: no complete circle

    171 readings kept, and 0 removed as wild or repeated.

    """
}

fn rise_between_levels(meters: F64) -> Pilot {
  var pilot = Pilot { log_every_ms: 10_000 }
  pilot.fly(60)
  pilot.fly(40, climb: 0.0)
  pilot.fly(400, climb: meters / 400.0)
  pilot.fly(40, climb: 0.0)
  pilot.fly(61)
  pilot
}

test "a rise of 80 m runs from the last of its lows to the first of its highs" {
  pilot = rise_between_levels(80.0)
  expect text(Flight.of(pilot.track())) == """
      Start     Time  What              Height   m/s  Notes
    0:00:00  0:01:40  Glide 1            -60 m  -0.6  distance 2.5 km, glide ratio 42:1
    0:01:40  0:06:40  Straight climb 1   +80 m  +0.2  distance 10.0 km
    0:08:20  0:01:40  Glide 2            -60 m  -0.6  distance 2.5 km, glide ratio 42:1

    Climbed         +80 m
    Glides          -120 m
    Wasted circles  0 m
    Steepest glide  Glide 1, at 42:1
    Wind            unknown: no complete circle

    61 readings kept, and 0 removed as wild or repeated.

    """
}

test "a rise of 79 m stays part of its glide" {
  pilot = rise_between_levels(79.0)
  expect text(Flight.of(pilot.track())) == """
      Start     Time  What     Height   m/s  Notes
    0:00:00  0:10:00  Glide 1   -41 m  -0.1  distance 15.0 km, glide ratio 366:1

    Climbed         0 m
    Glides          -41 m
    Wasted circles  0 m
    Wind            unknown: no complete circle

    61 readings kept, and 0 removed as wild or repeated.

    """
}

test "a dip of 30 m ends a rise, and one of 29 m doesn't" {
  var pilot = Pilot { log_every_ms: 10_000 }
  pilot.fly(60)
  pilot.fly(60, climb: 1.0)
  pilot.fly(40, climb: -29.0 / 40.0)
  pilot.fly(60, climb: 1.0)
  pilot.fly(80, climb: -30.0 / 80.0)
  pilot.fly(100, climb: 0.9)
  pilot.fly(61)
  expect text(Flight.of(pilot.track())) == """
      Start     Time  What              Height   m/s  Notes
    0:00:00  0:01:00  Glide 1            -60 m  -1.0  distance 1.5 km, glide ratio 25:1
    0:01:00  0:02:40  Straight climb 1   +91 m  +0.6  distance 4.0 km
    0:03:40  0:01:20  Glide 2            -30 m  -0.4  distance 2.0 km, glide ratio 67:1
    0:05:00  0:01:40  Straight climb 2   +90 m  +0.9  distance 2.5 km
    0:06:40  0:01:00  Glide 3            -60 m  -1.0  distance 1.5 km, glide ratio 25:1

    Climbed         +181 m
    Glides          -150 m
    Wasted circles  0 m
    Steepest glide  Glide 1, at 25:1
    Wind            unknown: no complete circle

    47 readings kept, and 0 removed as wild or repeated.

    """
}

test "rises on either side of a gap aren't added up" {
  var pilot = Pilot { log_every_ms: 10_000 }
  for _ in 0..2 {
    pilot.fly(241, climb: 0.2)
    pilot.fly_unlogged(59, climb: 39.8 / 59.0)
  }

  pilot.fly(481, climb: 0.2)
  expect text(Flight.of(pilot.track())) == """
      Start     Time  What              Height   m/s  Notes
    0:00:00  0:04:00  Glide 1            +48 m  +0.2  distance 6.0 km
    0:04:00  0:01:00  Gap 1                           +40 m that isn't counted
    0:05:00  0:04:00  Glide 2            +48 m  +0.2  distance 6.0 km
    0:09:00  0:01:00  Gap 2                           +40 m that isn't counted
    0:10:00  0:08:00  Straight climb 1   +96 m  +0.2  distance 12.0 km

    Climbed         +96 m
    Glides          +96 m
    Wasted circles  0 m
    Gaps            2, lasting 0:02:00
    Wind            unknown: no complete circle

    99 readings kept, and 0 removed as wild or repeated.

    """
}

// Glides, circles for each leg's seconds at its climb rate, and glides on. Each circle is counted
// as 26 seconds, from the start of the first leg.
fn circle_through(legs: [(Int, F64)]) -> Pilot {
  var pilot = Pilot { log_every_ms: 2000 }
  pilot.fly(60)
  pilot.fly(2, turn: 14.0)
  for (seconds, climb) in legs { pilot.fly(seconds, turn: 14.0, climb: climb) }
  pilot.fly(10, turn: 14.0)
  pilot.fly(61)
  pilot
}

test "circling on after the lift dies is a climb and then wasted circles" {
  pilot = circle_through([(104, 2.0), (156, -1.5)])
  expect text(Flight.of(pilot.track())) == """
      Start     Time  What              Height   m/s  Notes
    0:00:00  0:01:02  Glide 1            -62 m  -1.0  distance 1.5 km, glide ratio 25:1
    0:01:02  0:01:44  Climb 1           +208 m  +2.0  circles 4, strongest side none, wind calm
    0:02:46  0:02:44  Wasted circles 1  -242 m  -1.5  circles 6, strongest side none, wind calm
    0:05:30  0:01:02  Glide 2            -62 m  -1.0  distance 1.5 km, glide ratio 25:1

    Climbed         +208 m
    Glides          -124 m
    Wasted circles  -242 m
    Best climb      Climb 1, at +2.0 m/s
    Steepest glide  Glide 1, at 25:1
    Wind            calm

    197 readings kept, and 0 removed as wild or repeated.

    """
}

test "circling is cut each time that the lift dies or comes back" {
  pilot = circle_through([(52, -1.0), (52, 1.5), (52, -30.0 / 52.0), (52, 2.0)])
  expect text(Flight.of(pilot.track())) == """
      Start     Time  What              Height   m/s  Notes
    0:00:00  0:01:02  Glide 1            -62 m  -1.0  distance 1.5 km, glide ratio 25:1
    0:01:02  0:00:52  Wasted circles 1   -52 m  -1.0  circles 2, strongest side none, wind calm
    0:01:54  0:00:52  Climb 1            +78 m  +1.5  circles 2, strongest side none, wind calm
    0:02:46  0:00:52  Wasted circles 2   -30 m  -0.6  circles 2, strongest side none, wind calm
    0:03:38  0:01:00  Climb 2            +96 m  +1.6  circles 2, strongest side none, wind calm
    0:04:38  0:01:02  Glide 2            -62 m  -1.0  distance 1.5 km, glide ratio 25:1

    Climbed         +174 m
    Glides          -124 m
    Wasted circles  -82 m
    Best climb      Climb 2, at +1.6 m/s
    Steepest glide  Glide 1, at 25:1
    Wind            calm

    171 readings kept, and 0 removed as wild or repeated.

    """
}

test "a dip of 29 m doesn't cut a climb" {
  pilot = circle_through([(52, 1.5), (52, -29.0 / 52.0), (52, 2.0)])
  expect text(Flight.of(pilot.track())) == """
      Start     Time  What     Height   m/s  Notes
    0:00:00  0:01:02  Glide 1   -62 m  -1.0  distance 1.5 km, glide ratio 25:1
    0:01:02  0:02:44  Climb 1  +145 m  +0.9  circles 6, strongest side none, wind calm
    0:03:46  0:01:02  Glide 2   -62 m  -1.0  distance 1.5 km, glide ratio 25:1

    Climbed         +145 m
    Glides          -124 m
    Wasted circles  0 m
    Best climb      Climb 1, at +0.9 m/s
    Steepest glide  Glide 1, at 25:1
    Wind            calm

    145 readings kept, and 0 removed as wild or repeated.

    """
}

test "of equal tops, circling is cut at the first" {
  pilot = circle_through([(52, 1.5), (52, 0.0), (52, -1.0)])
  expect text(Flight.of(pilot.track())) == """
      Start     Time  What              Height   m/s  Notes
    0:00:00  0:01:02  Glide 1            -62 m  -1.0  distance 1.5 km, glide ratio 25:1
    0:01:02  0:00:52  Climb 1            +78 m  +1.5  circles 2, strongest side none, wind calm
    0:01:54  0:01:52  Wasted circles 1   -60 m  -0.5  circles 4, strongest side none, wind calm
    0:03:46  0:01:02  Glide 2            -62 m  -1.0  distance 1.5 km, glide ratio 25:1

    Climbed         +78 m
    Glides          -124 m
    Wasted circles  -60 m
    Best climb      Climb 1, at +1.5 m/s
    Steepest glide  Glide 1, at 25:1
    Wind            calm

    145 readings kept, and 0 removed as wild or repeated.

    """
}

test "hovering far above the field is part of a straight climb" {
  var pilot = Pilot { log_every_ms: 5000 }
  pilot.fly(100, climb: 3.0)
  pilot.fly(40)
  for (seconds, headwind, climb) in [
    (100, 17.0, 0.7),
    (350, 24.01, 0.2),
    (100, 17.0, 0.7),
    (201, -5.0, -2.0),
  ] {
    pilot.wind = vec2(0.0, -headwind)
    pilot.fly(seconds, climb: climb)
  }

  expect text(Flight.of(pilot.track())) == """
      Start     Time  What              Height   m/s  Notes
    0:00:00  0:01:40  Straight climb 1  +300 m  +3.0  distance 2.5 km
    0:01:40  0:00:40  Glide 1            -40 m  -1.0  distance 1.0 km, glide ratio 25:1
    0:02:20  0:09:10  Straight climb 2  +210 m  +0.4  distance 1.9 km
    0:11:30  0:03:20  Glide 2           -400 m  -2.0  distance 6.0 km, glide ratio 15:1

    Climbed         +510 m
    Glides          -440 m
    Wasted circles  0 m
    Steepest glide  Glide 1, at 25:1
    Wind            unknown: no complete circle

    179 readings kept, and 0 removed as wild or repeated.

    """
}

test "a receiver that freezes in a thermal leaves a gap" {
  var pilot = circle_through([(208, 1.5)])
  pilot.readings = frozen(pilot.readings, first: 74, count: 20)
  expect text(Flight.of(pilot.track())) == """
      Start     Time  What     Height   m/s  Notes
    0:00:00  0:01:02  Glide 1   -62 m  -1.0  distance 1.5 km, glide ratio 25:1
    0:01:02  0:01:26  Climb 1  +129 m  +1.5  circles 3, strongest side none, wind calm
    0:02:28  0:00:42  Gap 1                  +63 m that isn't counted
    0:03:10  0:01:28  Climb 2  +112 m  +1.3  circles 3, strongest side none, wind calm
    0:04:38  0:01:02  Glide 2   -62 m  -1.0  distance 1.5 km, glide ratio 25:1

    Climbed         +241 m
    Glides          -124 m
    Wasted circles  0 m
    Best climb      Climb 1, at +1.5 m/s
    Steepest glide  Glide 1, at 25:1
    Gaps            1, lasting 0:00:42
    Wind            calm

    151 readings kept, and 20 removed as wild or repeated.

    """
}

test "a wrong time doesn't cost the reading that really has it" {
  var pilot = Pilot { log_every_ms: 10_000, airspeed: 25.01 }
  pilot.fly(121)
  pilot.readings[2].ms = 80_000
  expect text(Flight.of(pilot.track())) == """
      Start     Time  What     Height   m/s  Notes
    0:00:00  0:00:10  Glide 1   -10 m  -1.0  distance 250 m
    0:00:10  0:00:20  Gap 1                  -20 m that isn't counted
    0:00:30  0:01:30  Glide 2   -90 m  -1.0  distance 2.3 km, glide ratio 25:1

    Climbed         0 m
    Glides          -100 m
    Wasted circles  0 m
    Gaps            1, lasting 0:00:20
    Wind            unknown: no complete circle

    12 readings kept, and 1 removed as wild or repeated.

    """
}

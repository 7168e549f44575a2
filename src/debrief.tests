import vectors { vec2 }
import ./pilot { Pilot, creeping }

test "a debrief says where height was gained and where it was wasted" {
  var pilot = Pilot { wind: vec2(5.0, 0.0) }
  pilot.fly(100, climb: -2.5)
  pilot.fly(120, turn: 15.0, climb: 2.0)
  pilot.fly(100)
  pilot.fly_unlogged(59, climb: 1.0)
  pilot.fly(72, turn: -15.0, climb: -0.5)
  pilot.fly(100, climb: -4.0)
  expect text(pilot.flight()) == """
      Start     Time  What              Height   m/s  Notes
    0:00:00  0:01:42  Glide 1           -246 m  -2.4  distance 2.6 km, glide ratio 11:1
    0:01:42  0:01:57  Climb 1           +234 m  +2.0  circles 4, strongest side none, wind 18 km/h from 270°
    0:03:39  0:01:40  Glide 2            -97 m  -1.0  distance 2.5 km, glide ratio 26:1
    0:05:19  0:01:00  Gap 1                           +58 m that isn't counted
    0:06:19  0:01:11  Wasted circles 1   -36 m  -0.5  circles 2, strongest side none, wind 18 km/h from 270°
    0:07:30  0:01:40  Glide 3           -397 m  -4.0  distance 2.5 km, glide ratio 6:1

    Climbed         +234 m
    Glides          -740 m
    Wasted circles  -36 m
    Best climb      Climb 1, at +2.0 m/s
    Steepest glide  Glide 1, at 11:1
    Gaps            1, lasting 0:01:00
    Wind            18 km/h from 270°

    492 readings kept, and 0 removed as wild or repeated.

    """
}

test "each climb has its own side and wind, and the best one is named" {
  var pilot = Pilot { wind: vec2(1.0, 0.0) }
  pilot.fly(120, turn: 15.0, climb: 1.0)
  pilot.fly(120)
  pilot.wind = vec2(9.0, 0.0)
  pilot.circle_in_lift(120, turn: 15.0, bearing: 90.0)
  report = text(pilot.flight())
  expect report.contains("strongest side none, wind 4 km/h from 270°")
  expect report.contains("strongest side east, wind 32 km/h from 270°")
  expect report.contains("Climb 2, at +2.0 m/s") and report.contains("  18 km/h from 270°")
}

test "the landing isn't the steepest glide when the glider is then towed off the field" {
  var pilot = Pilot {}
  pilot.fly(100)
  pilot.fly(120, turn: 15.0, climb: 2.0)
  pilot.fly(100, climb: -4.0)
  for airspeed in [0.0, 4.0] {
    pilot.airspeed = airspeed
    pilot.fly(100, climb: 0.0)
  }

  expect text(pilot.flight()).contains("Steepest glide  Glide 1,")
}

type Afterward = wait | tow_back | switch_off | fly_a_circuit

test "nothing that's logged after a landing gets it named as the steepest glide" (
  afterward: [(Afterward, u8); 4],
) {
  var pilot = Pilot { log_every_ms: each(1000, 4000) }
  pilot.fly(100)
  pilot.fly(120, turn: 15.0, climb: 2.0)
  land(edit pilot)
  for (event, seconds) in afterward {
    pilot.airspeed = if event is :tow_back { 4.0 } else { 0.0 }
    match event {
      :wait | :tow_back => pilot.fly(seconds, climb: 0.0)
      :switch_off => pilot.fly_unlogged(seconds, climb: 0.0)
      :fly_a_circuit => {
        pilot.airspeed = 25.0
        pilot.fly(40, climb: 10.0)
        land(edit pilot)
      }
    }
  }

  expect text(pilot.flight()).contains("Steepest glide  Glide 1,")
}

fn land(edit pilot: Pilot) {
  pilot.fly(100, climb: -4.0)
  pilot.airspeed = creeping
  pilot.fly(40, climb: 0.0)
}

test "a landing has its own total and no glide ratio, and counts as the last glide" {
  var pilot = Pilot {}
  pilot.fly(101)
  pilot.fly_unlogged(59)
  pilot.fly(each(50, 100), climb: -4.0)
  pilot.roll_to_stop()
  report = text(pilot.flight())
  expect report.contains("Landing 1         -200 m  -3.2  distance 1.3 km\n")
  expect report.contains("0 m\nLandings        -200 m\nSteepest glide  Glide 1, at 25:1\n")
}

test "a glide ratio is given once 30 m is lost" {
  lost = each(29, 30)
  var pilot = Pilot {}
  pilot.fly(lost + 1)
  expect text(pilot.flight()).contains("glide ratio 25:1") == (lost == 30)
}

test "a wind under 2 km/h is calm" {
  (km_per_hour, said) = each((1.7, "wind calm"), (2.3, "wind 2 km/h"))
  var pilot = Pilot { wind: vec2(km_per_hour / 3.6, 0.0) }
  pilot.fly(120, turn: 15.0)
  expect text(pilot.flight()).contains(said)
}

test "with no complete circle, the wind is unknown" {
  var pilot = Pilot { wind: vec2(5.0, 0.0) }
  pilot.fly(20, turn: 15.0)
  expect text(pilot.flight()).contains("unknown: no complete circle")
}

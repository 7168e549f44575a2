import vectors { vec2 }
import ./pilot { Pilot }

test "a debrief says where height was gained and where it was wasted" {
  var pilot = Pilot { wind: vec2(5.0, 0.0) }
  pilot.fly(100, climb: -2.5)
  pilot.fly(120, turn: 15.0, climb: 2.0)
  pilot.fly(100)
  pilot.fly_unlogged(59, climb: 1.0)
  pilot.fly(72, turn: -15.0, climb: -0.5)
  pilot.fly(100, climb: -4.0)
  expect text(Flight.of(pilot.track())) == """
      Start     Time  What              Height   m/s  Notes
    0:00:00  0:01:42  Glide 1           -246 m  -2.4  distance 2.6 km, glide ratio 11:1
    0:01:42  0:01:57  Climb 1           +234 m  +2.0  circles 4, strongest side none, wind 18 km/h from 270°
    0:03:39  0:01:40  Glide 2            -97 m  -1.0  distance 2.5 km, glide ratio 26:1
    0:05:19  0:01:00  Gap 1                           +58 m that isn't counted
    0:06:19  0:01:11  Wasted circles 1   -36 m  -0.5  circles 2, strongest side none, wind 18 km/h from 270°
    0:07:30  0:01:40  Glide 3           -397 m  -4.0  distance 2.5 km, glide ratio 6:1

    Climbed         +234 m
    Glides          -740 m
    Wasted circles  -36 m
    Best climb      Climb 1, at +2.0 m/s
    Steepest glide  Glide 1, at 11:1
    Gaps            1, lasting 0:01:00
    Wind            18 km/h from 270°

    492 readings kept, and 0 removed as wild or repeated.

    """
}

test "with no complete circle, the wind is unknown" {
  var pilot = Pilot { wind: vec2(5.0, 0.0) }
  pilot.fly(20, turn: 15.0)
  expect text(Flight.of(pilot.track())).contains("unknown: no complete circle")
}

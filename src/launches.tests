import server/scenarios
import ./command { expect_report }
import ./debrief
import ./flight { Kind }
import ./log
import ./pilot { Pilot, creeping }
import ./stretches { gains, kinds }

// Takes off after 44 seconds, and gains these meters in the next 50.
fn towed(meters: F64) -> Pilot {
  var pilot = Pilot {}
  pilot.wait_and_roll()
  pilot.fly(50, climb: meters / 50.0)
  pilot
}

test "there's a launch only if the release is 80 m or more above the takeoff" {
  (meters, second) = each((79.99, Kind.glide), (80.0, Kind.launch))
  var pilot = towed(meters)
  pilot.fly(60)
  expect kinds(pilot.flight())[1] == second
}

test "a dip of 30 m ends the search for the release, and one of 29 m doesn't" {
  dip = each(29, 30)
  var pilot = towed(100.0)
  pilot.fly(dip)
  pilot.fly(100, climb: 1.0)
  pilot.fly(61)
  if dip == 29 {
    expect gains(pilot.flight())[1..] == [(:launch, 171), (:glide, -60)]
  } else {
    expect gains(pilot.flight())[1..]
      == [(:launch, 100), (:glide, -30), (:straight_climb, 100), (:glide, -60)]
  }
}

test "the release is the first of the highest readings, and a launch takes no short glide" {
  var pilot = towed(100.0)
  pilot.fly(5, climb: 0.0)
  pilot.fly(6)
  flown = pilot.flight()
  expect gains(pilot.flight())[1..] == [(:launch, 100), (:glide, -5)]
  expect flown.seconds(flown.stretches[2]) == 10.0
}

test "a circle of under 40 seconds ends the search, and a slower one is part of the launch" {
  seconds = each(39, 41)
  var pilot = towed(100.0)
  pilot.fly(100, turn: 360.0 / F64(seconds), climb: 2.0)
  pilot.fly(60)
  expect kinds(pilot.flight()).has(:launch) and kinds(pilot.flight()).has(:climb) == (seconds == 39)
  expect pilot.flight().wind()?.circle_count == 2
}

test "standing still ends the search" {
  var pilot = towed(50.0)
  pilot.roll(60, creeping)
  pilot.fly(50, climb: 1.0)
  pilot.fly(60)
  expect kinds(pilot.flight()) == [:standing, :glide, :standing, :glide]
}

test "a release inside a circle moves to its end, though that's under 80 m up" {
  (seconds, after) = each((40, Kind.glide), (100, Kind.wasted_circles))
  var pilot = towed(60.0)
  pilot.fly(25, turn: 7.5, climb: 1.0)
  pilot.fly(seconds, turn: 7.5)
  pilot.fly(60)
  flown = pilot.flight()
  expect kinds(pilot.flight())[1..3] == [:launch, after] and gains(pilot.flight())[1].1 < 80
  expect flown.stretches[1].span.last == flown.circles[0].last
}

test "a launch goes on past a gap, and what changed in the gap is left out" {
  gained = each(29, 30)
  var pilot = towed(50.0)
  pilot.fly(1)
  pilot.fly_unlogged(30, climb: each(-5.0, 5.0))
  pilot.fly(gained, climb: 1.0)
  pilot.fly(61)
  if gained == 29 {
    expect gains(pilot.flight())[1..] == [(:glide, 50), (:glide, -31)]
  } else {
    expect gains(pilot.flight())[1..] == [(:launch, 50), (:launch, 30), (:glide, -60)]
  }
}

test "a release just before a gap or the end of the log isn't a stretch of its own" {
  var pilot = towed(100.0)
  pilot.fly(1)
  expect gains(pilot.flight())[1..] == [(:launch, 100)]
  pilot.fly_unlogged(30, climb: 2.0)
  pilot.fly(61)
  expect gains(pilot.flight())[1..] == [(:launch, 100), (:glide, -60)]
}

test "if standing still ends in a gap, the takeoff is the reading after it" {
  var pilot = Pilot {}
  pilot.stand(40)
  pilot.fly_unlogged(30, climb: 2.0)
  pilot.fly(50, climb: 2.0)
  pilot.fly(61)
  expect gains(pilot.flight()) == [(:standing, 0), (:launch, 100), (:glide, -60)]
}

test "a rise counts only from a release that's given" {
  (seconds, after) = each((74, Kind.straight_climb), (75, Kind.glide))
  var pilot = towed(200.0)
  pilot.fly(60)
  expect pilot.flight(release_seconds: [seconds]).stretches[2].kind == after
}

test "a release that's given in a gap is the reading after it" {
  var pilot = towed(20.0)
  pilot.fly_unlogged(30)
  pilot.fly(each(1, 60))
  flown = pilot.flight(release_seconds: [100])
  expect flown.launches.map(launch => flown.track.ms(0, launch.release)) == [124_000]
  expect kinds(flown) == [:standing, :launch, :glide]
}

test "a release can be given on the last reading, but not a moment after it" {
  var pilot = Pilot { log_every_ms: 500, ms: 7500 }
  pilot.fly(61)
  expect pilot.flight(release_seconds: [61]) fails BadRelease { reason: :past_end, .. }
  _ = pilot.readings.pop()
  expect kinds(pilot.flight(release_seconds: [60])) == [:launch]
}

type Meters = Int where 80 <= it <= 600
type Pause = stop | recorder_off | touch_and_go
data Hop { towed_up: Meters, came_down: Meters, pause: Pause }

test "with every release given, each tow is a launch, wherever and however the glider paused" (
  hops: [Hop; 3],
) {
  var pilot = Pilot { log_every_ms: 2000 }, releases = List<Int>()
  pilot.wait_and_roll()
  for hop in hops {
    pilot.fly(100, climb: F64(hop.towed_up) / 100.0)
    releases.insert(0, pilot.ms / 1000)
    pilot.fly(150, climb: F64(-hop.came_down) / 150.0)
    match hop.pause {
      :stop => pilot.roll(60, creeping)
      :recorder_off => pilot.fly_unlogged(600, climb: 0.0)
      :touch_and_go => {}
    }
  }

  flown = pilot.flight(releases)
  towing = flown.stretches.filter(stretch => stretch.kind is :launch)
  expect towing.map(stretch => flown.rise_cm(stretch)) == hops.map(hop => hop.towed_up * 100)
  expect flown.climbed_cm() == 0
}

test "a second launch starts 80 m or more below both releases" {
  (down, up) = (each(79.99, 80.0), each(79.99, 80.0))
  var pilot = towed(200.0)
  for meters in [-down, 0.0, up, -50.0] { pilot.fly(50, climb: meters / 50.0) }
  if down == 80.0 and up == 80.0 {
    expect pilot.flight([94, 244]).launches[1].first == 194
  } else {
    expect pilot.flight([94, 244]) fails BadRelease { seconds: 244, reason: :repeated }
  }
}

test "a second launch doesn't start in a circle, or at an end of one" {
  low = each(140..180)
  var pilot = towed(200.0)
  for at in 94..300 {
    pilot.fly(
      1,
      turn: if 144 <= at < 176 { 15.0 } else { 0.0 },
      climb: if at < low { -2.0 } else { 2.0 },
    )
  }

  circle = pilot.flight().circles[0]
  if circle.first <= low <= circle.last {
    expect pilot.flight([94, 250]) fails BadRelease { reason: :repeated, .. }
  } else {
    expect pilot.flight([94, 250]).launches[1].first == low
  }
}

test "circling takes a short glide that ends in a second launch" {
  var pilot = towed(200.0)
  pilot.fly(100, turn: 15.0)
  pilot.fly(10)
  pilot.fly(101, climb: 2.0)
  expect kinds(pilot.flight([94, 304])) == [:standing, :launch, :wasted_circles, :launch]
}

test "a second tow after the recorder was off is a launch if both releases are given"
    with scenarios {
  var pilot = Pilot { log_every_ms: 2000, airspeed: 25.02 }
  pilot.wait_and_roll()
  for (seconds, climb) in [(120, 2.5), (60, -1.0), (120, -2.0), (1, 0.0)] {
    pilot.fly(seconds, climb: climb)
  }

  pilot.fly_unlogged(299, climb: 0.0)
  for (seconds, climb) in [(4, 0.0), (120, 2.5), (40, -1.0), (130, -2.0), (2, 0.0)] {
    pilot.fly(seconds, climb: climb)
  }

  pilot.roll_to_stop()
  expect_report(
    log.to_csv(pilot.readings),
    "--release 0:02:44,0:12:48",
    """
        Start     Time  What              Height   m/s  Notes
      0:00:00  0:00:44  Standing still 1     0 m   0.0
      0:00:44  0:02:00  Launch 1          +300 m  +2.5  distance 3.0 km
      0:02:44  0:03:00  Glide 1           -300 m  -1.7  distance 4.5 km, glide ratio 15:1
      0:05:44  0:05:00  Gap 1                           0 m that isn't counted
      0:10:44  0:00:04  Glide 2              0 m   0.0  distance 100 m
      0:10:48  0:02:00  Launch 2          +300 m  +2.5  distance 3.0 km
      0:12:48  0:01:10  Glide 3           -100 m  -1.4  distance 1.8 km, glide ratio 18:1
      0:13:58  0:01:54  Landing 1         -200 m  -1.8  distance 2.6 km, flight time 0:05:04
      0:15:52  0:00:34  Standing still 2     0 m   0.0

      Launches        +600 m
      Climbed         0 m
      Glides          -400 m
      Wasted circles  0 m
      Landings        -200 m
      Steepest glide  Glide 1, at 15:1
      Gaps            1, lasting 0:05:00
      Wind            unknown: no complete circle

      345 readings kept, and 0 removed as wild or repeated.

      """,
  )
}

// Tows that end at 0:04:04 and 0:13:06, with a stop between them that's 200 m above home.
fn two_tows() -> Text {
  var pilot = Pilot { log_every_ms: 2000, airspeed: 24.97 }
  for (waited, glided, sank) in [(0, 60, 170), (19, 100, 350)] {
    pilot.stand(waited)
    pilot.wait_and_roll()
    pilot.fly(200, climb: 3.0)
    pilot.fly(glided)
    pilot.fly(sank, climb: -2.0)
    pilot.roll(2, 25.0)
    pilot.roll_to_stop()
  }

  log.to_csv(pilot.readings)
}

test "a second tow from a higher field is a launch if both releases are given" with scenarios {
  expect_report(
    two_tows(),
    "--release 0:04:04,0:13:06",
    """
        Start     Time  What              Height   m/s  Notes
      0:00:00  0:00:44  Standing still 1     0 m   0.0
      0:00:44  0:03:20  Launch 1          +600 m  +3.0  distance 5.0 km
      0:04:04  0:05:42  Glide 1           -400 m  -1.2  distance 5.9 km, glide ratio 15:1
      0:09:46  0:03:20  Launch 2          +600 m  +3.0  distance 5.0 km
      0:13:06  0:05:50  Glide 2           -600 m  -1.7  distance 8.7 km, glide ratio 15:1
      0:18:56  0:01:54  Landing 1         -200 m  -1.8  distance 2.6 km, flight time 0:11:04
      0:20:50  0:00:34  Standing still 2     0 m   0.0

      Launches        +1,200 m
      Climbed         0 m
      Glides          -1,000 m
      Wasted circles  0 m
      Landings        -200 m
      Steepest glide  Glide 1, at 15:1
      Wind            unknown: no complete circle

      643 readings kept, and 0 removed as wild or repeated.

      """,
  )
}

test "a part has both tows, whichever release is given first" with scenarios {
  expect_report(
    two_tows(),
    "--release 0:13:06,0:04:04 --from 0:01:00 --to 0:14:26",
    """
        Start     Time  What      Height   m/s  Notes
      0:01:00  0:03:04  Launch 1  +552 m  +3.0  distance 4.6 km
      0:04:04  0:05:42  Glide 1   -400 m  -1.2  distance 5.9 km, glide ratio 15:1
      0:09:46  0:03:20  Launch 2  +600 m  +3.0  distance 5.0 km
      0:13:06  0:01:20  Glide 2    -80 m  -1.0  distance 2.0 km, glide ratio 25:1

      Launches        +1,152 m
      Climbed         0 m
      Glides          -480 m
      Wasted circles  0 m
      Steepest glide  Glide 1, at 15:1
      Wind            unknown: no complete circle

      404 readings kept, 239 left out, and 0 removed as wild or repeated.

      """,
  )
}

test "a winch launch and a landing are told from the soaring between them" {
  var pilot = Pilot { log_every_ms: 2000, airspeed: 25.02 }
  pilot.wait_and_roll()
  for (seconds, climb) in [(2, 3.0), (2, 7.0), (32, 11.0), (2, 7.0), (2, 3.0), (40, -1.0)] {
    pilot.fly(seconds, climb: climb)
  }

  pilot.fly(90, turn: 14.0, climb: 1.5)
  pilot.fly(64)
  pilot.fly(210, climb: -2.0)
  pilot.fly(2, climb: -1.5)
  pilot.roll_to_stop()
  expect debrief.text(pilot.flight()) == """
      Start     Time  What              Height   m/s  Notes
    0:00:00  0:00:44  Standing still 1     0 m   0.0
    0:00:44  0:00:40  Launch 1          +392 m  +9.8  distance 1.0 km
    0:01:24  0:00:42  Glide 1            -37 m  -0.9  distance 1.1 km, glide ratio 28:1
    0:02:06  0:01:26  Climb 1           +129 m  +1.5  circles 3, strongest side none, wind calm
    0:03:32  0:02:56  Glide 2           -281 m  -1.6  distance 4.4 km, glide ratio 16:1
    0:06:28  0:01:54  Landing 1         -203 m  -1.8  distance 2.6 km, flight time 0:07:38
    0:08:22  0:00:34  Standing still 2     0 m   0.0

    Launches        +392 m
    Climbed         +129 m
    Glides          -318 m
    Wasted circles  0 m
    Landings        -203 m
    Best climb      Climb 1, at +1.5 m/s
    Steepest glide  Glide 1, at 28:1
    Wind            calm

    269 readings kept, and 0 removed as wild or repeated.

    """
}

test "a tow that circles isn't the best climb" {
  var pilot = Pilot { log_every_ms: 2000 }
  pilot.wait_and_roll()
  pilot.roll(24, 25.0)
  pilot.fly(40, climb: 2.5)
  pilot.fly(70, turn: 7.0, climb: 3.0)
  pilot.fly(40, climb: 2.5)
  pilot.fly(10)
  pilot.fly(90, turn: -14.0, climb: 1.0)
  pilot.fly(51)
  expect debrief.text(pilot.flight()) == """
      Start     Time  What              Height   m/s  Notes
    0:00:00  0:00:34  Standing still 1     0 m   0.0
    0:00:34  0:03:04  Launch 1          +410 m  +2.2  distance 4.4 km
    0:03:38  0:01:38  Climb 1            +78 m  +0.8  circles 3, strongest side none, wind calm
    0:05:16  0:00:52  Glide 1            -48 m  -0.9  distance 1.3 km, glide ratio 27:1

    Launches        +410 m
    Climbed         +78 m
    Glides          -48 m
    Wasted circles  0 m
    Best climb      Climb 1, at +0.8 m/s
    Wind            calm

    185 readings kept, and 0 removed as wild or repeated.

    """
}

test "a hop of 80 m has a launch and a landing, and one of 79 m has neither" {
  var pilot = Pilot { log_every_ms: 2000 }
  for meters in [80.0, 79.0] {
    pilot.wait_and_roll()
    pilot.fly(16, climb: meters / 16.0)
    pilot.fly(52, climb: -meters / 52.0)
    for speed in [18.0, 11.0, 3.0] { pilot.roll(2, speed) }
    pilot.stand(40)
    if meters == 80.0 { pilot.roll(60, 3.99) }
  }

  pilot.stand(1)
  expect debrief.text(pilot.flight()) == """
      Start     Time  What              Height   m/s  Notes
    0:00:00  0:00:44  Standing still 1     0 m   0.0
    0:00:44  0:00:16  Launch 1           +80 m  +5.0  distance 400 m
    0:01:00  0:01:04  Landing 1          -80 m  -1.3  distance 1.4 km, flight time 0:01:20
    0:02:04  0:00:32  Standing still 2     0 m   0.0
    0:02:36  0:01:06  Glide 1              0 m   0.0  distance 239 m
    0:03:42  0:00:30  Standing still 3     0 m   0.0
    0:04:12  0:01:30  Glide 2              0 m   0.0  distance 1.8 km
    0:05:42  0:00:34  Standing still 4     0 m   0.0

    Launches        +80 m
    Climbed         0 m
    Glides          0 m
    Wasted circles  0 m
    Landings        -80 m
    Wind            unknown: no complete circle

    189 readings kept, and 0 removed as wild or repeated.

    """
}

test "a gap cuts a launch in two, and counts toward the flight time" {
  var pilot = Pilot { log_every_ms: 2000, airspeed: 25.02 }
  pilot.wait_and_roll()
  pilot.roll(10, 25.0)
  pilot.fly(21, climb: 2.5)
  pilot.fly_unlogged(29, climb: 2.5)
  pilot.fly(70, climb: 2.5)
  pilot.fly(40)
  pilot.fly(90, turn: 14.0, climb: -0.5)
  pilot.fly(22)
  pilot.fly(96, climb: -2.0)
  pilot.fly(2, climb: -0.5)
  pilot.roll_to_stop()
  expect debrief.text(pilot.flight()) == """
      Start     Time  What              Height   m/s  Notes
    0:00:00  0:00:34  Standing still 1     0 m   0.0
    0:00:34  0:00:40  Launch 1           +50 m  +1.3  distance 798 m
    0:01:14  0:00:30  Gap 1                           +75 m that isn't counted
    0:01:44  0:01:10  Launch 2          +175 m  +2.5  distance 1.8 km
    0:02:54  0:00:42  Glide 1            -41 m  -1.0  distance 1.1 km, glide ratio 26:1
    0:03:36  0:01:26  Wasted circles 1   -43 m  -0.5  circles 3, strongest side none, wind calm
    0:05:02  0:02:14  Landing 1         -216 m  -1.6  distance 3.1 km, flight time 0:06:42
    0:07:16  0:00:34  Standing still 2     0 m   0.0

    Launches        +225 m
    Climbed         0 m
    Glides          -41 m
    Wasted circles  -43 m
    Landings        -216 m
    Steepest glide  Glide 1, at 26:1
    Gaps            1, lasting 0:00:30
    Wind            calm

    222 readings kept, and 0 removed as wild or repeated.

    """
}

test "a release that's given tells a tow from the ridge lift after it" {
  var pilot = Pilot { log_every_ms: 2000 }
  pilot.wait_and_roll()
  pilot.roll(10, 25.0)
  pilot.fly(80, climb: 2.5)
  pilot.fly(120, climb: 1.0)
  pilot.fly(41)
  expect debrief.text(pilot.flight(release_seconds: [133])) == """
      Start     Time  What              Height   m/s  Notes
    0:00:00  0:00:34  Standing still 1     0 m   0.0
    0:00:34  0:01:40  Launch 1          +200 m  +2.0  distance 2.3 km
    0:02:14  0:02:00  Straight climb 1  +120 m  +1.0  distance 3.0 km
    0:04:14  0:00:40  Glide 1            -40 m  -1.0  distance 1.0 km, glide ratio 25:1

    Launches        +200 m
    Climbed         +120 m
    Glides          -40 m
    Wasted circles  0 m
    Wind            unknown: no complete circle

    148 readings kept, and 0 removed as wild or repeated.

    """
}

test "a log that begins on tow has a launch from its first reading, and no flight time" {
  var pilot = Pilot { log_every_ms: 2000 }
  pilot.fly(40, climb: 2.5)
  pilot.fly(10, turn: 14.0, climb: 2.5)
  pilot.fly(106, turn: 14.0, climb: 1.5)
  pilot.fly(64)
  pilot.fly(134, climb: -2.0)
  pilot.fly(2)
  pilot.roll_to_stop()
  expect debrief.text(pilot.flight(release_seconds: [50])) == """
      Start     Time  What              Height   m/s  Notes
    0:00:00  0:01:08  Launch 1          +152 m  +2.2  distance 1.7 km
    0:01:08  0:01:26  Climb 1           +129 m  +1.5  circles 3, strongest side none, wind calm
    0:02:34  0:01:40  Glide 1           -129 m  -1.3  distance 2.5 km, glide ratio 19:1
    0:04:14  0:01:54  Landing 1         -202 m  -1.8  distance 2.6 km
    0:06:08  0:00:34  Standing still 1     0 m   0.0

    Launches        +152 m
    Climbed         +129 m
    Glides          -129 m
    Wasted circles  0 m
    Landings        -202 m
    Best climb      Climb 1, at +1.5 m/s
    Wind            calm

    202 readings kept, and 0 removed as wild or repeated.

    """
}

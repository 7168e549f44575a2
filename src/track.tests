import server/scenarios
import ./command { expect_report }
import ./log
import ./pilot { Pilot }

// Ten readings, a silence of this many seconds, and ten more.
fn silent_for(seconds: Int) -> Pilot {
  var pilot = Pilot {}
  pilot.fly(10)
  pilot.fly_unlogged(seconds - 1)
  pilot.fly(10)
  pilot
}

test "a gap is a silence of more than the limit" {
  expect silent_for(10).track().continues_after(9)
  expect not silent_for(11).track().continues_after(9)
  expect Track.of(silent_for(11).readings, 11) is some(track) and track.continues_after(9)
}

test "a silence that's no longer than --gap doesn't cut a climb" with scenarios {
  var pilot = Pilot { log_every_ms: 2000 }
  pilot.fly(60)
  pilot.fly(41, climb: 1.0)
  pilot.fly_unlogged(29, climb: 1.0)
  pilot.fly(42, climb: 1.0)
  pilot.fly(61)
  expect_report(
    log.to_csv(pilot.readings),
    "--gap 30",
    """
        Start     Time  What              Height   m/s  Notes
      0:00:00  0:01:00  Glide 1            -60 m  -1.0  distance 1.5 km, glide ratio 25:1
      0:01:00  0:01:52  Straight climb 1  +112 m  +1.0  distance 2.8 km
      0:02:52  0:01:00  Glide 2            -60 m  -1.0  distance 1.5 km, glide ratio 25:1

      Climbed         +112 m
      Glides          -120 m
      Wasted circles  0 m
      Steepest glide  Glide 1, at 25:1
      Wind            unknown: no complete circle

      103 readings kept, and 0 removed as wild or repeated.

      """,
  )
}

test "a jump that no glider could fly is a gap" {
  var pilot = Pilot {}
  pilot.fly(100)
  pilot.altitude += 300.0
  pilot.fly(100)
  expect pilot.track().gaps == [99]
}

test "a step is a gap only beyond 150 m/s, or 30 m/s up or down" {
  (airspeed, climb, is_flown) = each(
    (150.0, 30.0, true),
    (150.0, -30.0, true),
    (171.0, 0.0, false),
    (25.0, 38.1, false),
    (25.0, -38.1, false),
  )
  var pilot = Pilot { airspeed, heading: each(0.0, 100.0, 225.0), log_every_ms: each(1000, 4000) }
  pilot.fly(5, climb: climb)
  expect is_gap(pilot.readings[0], pilot.readings[1], 10) != is_flown
}

test "looking back or ahead stops at a gap" {
  track = silent_for(11).track()
  expect track.look_back(5, 2000) == 3 and track.look_ahead(5, 2000) == 7
  expect track.look_back(12, 60_000) == 10 and track.look_ahead(5, 60_000) == 9
  expect track.look_back(10, 60_000) == 10 and track.look_ahead(9, 60_000) == 9
}

test "a part runs from the first reading at or after one time to the last at or before another" (
  from: u8?,
  to: u8?,
) {
  var pilot = Pilot { ms: 7000, log_every_ms: each(500, 700, 3500) }
  pilot.fly(60)
  pilot.fly_unlogged(30)
  pilot.fly(60)
  whole = pilot.track()
  inside = whole.readings.filter(reading => {
    seconds = F64(reading.ms - 7000) / 1000.0
    F64(from else 0) <= seconds <= F64(to else 255)
  })

  found = whole.part_between(from.map(seconds => Int(seconds)), to.map(seconds => Int(seconds)))
  expect (found is none) == (inside.size < 2)
  if found is some(part) { expect whole.cut_to(part).readings == inside }
}

test "any time past the end can end a part, and none can start one" {
  (whole, late) = (silent_for(11).track(), each(30, Int.max_value()))
  expect whole.part_between(none, late) == Part { first: 0, last: 19 }
  expect whole.part_between(late, none) is none
}

test "a part has its own gaps, and the whole log's times and removed readings" {
  var pilot = silent_for(11)
  pilot.readings.insert(0, Reading { ms: -5000, latitude: 0.0, longitude: 0.0, altitude_cm: 0 })
  part = pilot.track().cut_to(Part { first: 4, last: 12 })
  expect part.gaps == [5] and part.time_of(0) == 4.0 and part.first_from(6) == 2
  expect part.left_out_count == 11 and part.removed_count == 1
  expect pilot.track().cut_to(Part { first: 10, last: 19 }).gaps.is_empty()
}

import ./debrief
import ./flight { Kind }
import ./pilot { Pilot }
import ./stretches { gains }

test "a glide that ends in standing still is a landing once it loses 30 m" {
  (lost, kind) = each((29.99, Kind.glide), (30.0, Kind.landing), (199.99, Kind.landing))
  var pilot = Pilot {}
  pilot.fly(100, climb: -lost / 100.0)
  pilot.roll_to_stop()
  expect gains(pilot.flight()) == [(kind, -lost), (:standing, 0)]
}

test "a landing begins at the last reading that's 200 m or more above its end" {
  (regained, lost) = each((20.0, 200.0), (19.99, 201.0))
  var pilot = Pilot {}
  pilot.fly(40, climb: -3.0)
  pilot.fly(10, climb: regained / 10.0)
  pilot.fly(100, climb: -(180.0 + regained) / 100.0)
  pilot.roll_to_stop()
  expect gains(pilot.flight()) == [(:glide, lost - 300), (:landing, -lost), (:standing, 0)]
}

test "a landing leaves no glide of under 20 seconds" {
  seconds = each(19, 20)
  var pilot = Pilot {}
  pilot.fly(seconds + 200)
  pilot.roll_to_stop()
  if seconds == 19 {
    expect gains(pilot.flight()) == [(:landing, -219), (:standing, 0)]
  } else {
    expect gains(pilot.flight()) == [(:glide, -20), (:landing, -200), (:standing, 0)]
  }
}

test "a glide isn't a landing if a gap comes before standing still" {
  var pilot = Pilot {}
  pilot.fly(101)
  pilot.fly_unlogged(30)
  pilot.stand(40)
  expect gains(pilot.flight()) == [(:glide, -100), (:standing, 0)]
}

test "a landing doesn't reach back past a gap" {
  var pilot = Pilot {}
  pilot.fly(101)
  pilot.fly_unlogged(30)
  pilot.fly(50)
  pilot.roll_to_stop()
  expect gains(pilot.flight()) == [(:glide, -100), (:landing, -50), (:standing, 0)]
}

test "each landing's flight time runs from its own takeoff" {
  var pilot = Pilot {}
  for seconds in [100, 150] {
    pilot.wait_and_roll()
    pilot.fly(30, climb: F64(seconds) / 30.0)
    pilot.fly(seconds)
    pilot.roll_to_stop()
  }

  // Each stop is seen 12 seconds after the glider touches down.
  report = debrief.text(pilot.flight())
  expect report.contains("flight time 0:02:22\n") and report.contains("flight time 0:03:12\n")
  expect report.contains("Launches        +250 m") and report.contains("Landings        -250 m")
}

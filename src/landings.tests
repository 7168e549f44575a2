import ./flight { Flight, Kind }
import ./pilot { Pilot }

// Each stretch's kind, and the centimeters that it gained.
fn gains(pilot: Pilot) -> List<(Kind, Int)> {
  flown = Flight.of(pilot.track())
  flown.stretches.map(stretch => (stretch.kind, flown.rise_cm(stretch)))
}

test "a glide that ends in standing still is a landing once it loses 30 m" {
  (lost_cm, kind) = each((2999, Kind.glide), (3000, Kind.landing), (19_999, Kind.landing))
  var pilot = Pilot {}
  pilot.fly(100, climb: F64(-lost_cm) / 10_000.0)
  pilot.roll_to_stop()
  expect gains(pilot) == [(kind, -lost_cm), (:standing, 0)]
}

test "a landing begins at the last reading that's 200 m or more above its end" {
  (regained, landing_cm) = each((20.0, 20_000), (19.99, 20_100))
  var pilot = Pilot {}
  pilot.fly(40, climb: -3.0)
  pilot.fly(10, climb: regained / 10.0)
  pilot.fly(100, climb: -(180.0 + regained) / 100.0)
  pilot.roll_to_stop()
  expect gains(pilot) == [(:glide, landing_cm - 30_000), (:landing, -landing_cm), (:standing, 0)]
}

test "a landing leaves no glide of under 20 seconds" {
  seconds = each(19, 20)
  var pilot = Pilot {}
  pilot.fly(seconds + 200)
  pilot.roll_to_stop()
  if seconds == 19 {
    expect gains(pilot) == [(:landing, -21_900), (:standing, 0)]
  } else {
    expect gains(pilot) == [(:glide, -2000), (:landing, -20_000), (:standing, 0)]
  }
}

test "a glide isn't a landing if a gap comes before standing still" {
  var pilot = Pilot {}
  pilot.fly(101)
  pilot.fly_unlogged(30)
  pilot.stand(40)
  expect gains(pilot) == [(:glide, -10_000), (:standing, 0)]
}

test "a landing doesn't reach back past a gap" {
  var pilot = Pilot {}
  pilot.fly(101)
  pilot.fly_unlogged(30)
  pilot.fly(50)
  pilot.roll_to_stop()
  expect gains(pilot) == [(:glide, -10_000), (:landing, -5000), (:standing, 0)]
}

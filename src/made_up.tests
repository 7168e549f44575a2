import ./flight as analysis { Flight, Kind }
import ./log
import ./stretches { kinds }
import ./track { Track }

fn analyze(made: MadeUp) -> Flight {
  Flight.of(Track.of(made.readings) else panic("a made-up flight has readings"))
}

fn is_wild(logged: Reading) -> Bool {
  logged.ms % 811_000 == 400_000 or logged.ms % 977_000 == 700_000
}

test "the analysis finds what was made up" {
  made = flight(each(0..40))
  found = analyze(made)
  story: List<Kind> = [
    :standing,
    :launch,
    :glide,
    :climb,
    :glide,
    :climb,
    :glide,
    :wasted_circles,
    :glide,
    :climb,
    :climb,
    :glide,
    :climb,
    :glide,
    :landing,
    :standing,
  ]
  expect kinds(found) == story
  expect found.stretches.count(stretch => found.gap_after(stretch) is not none) == 1
  expect found.wind() is some(wind) and (wind.velocity - made.wind).length() < 0.3

  expect found.track.removed_count == made.readings.count(each_one => is_wild(each_one))

  sides = found.stretches.filter(stretch => stretch.kind is :climb).filter_map(stretch => {
    lift.strongest(lift.rates_by_side(found.track, found.circles_in(stretch)))?.side
  })

  expect sides == made.strong_sides
}

test "a recorder that writes every 4 seconds loses just its wild readings, and tells the same story" {
  made = flight(each(0..20))
  sparse = made.readings.filter(each_one => each_one.ms % 4000 == 0)
  found = analyze(MadeUp { ..made, readings: sparse })
  expect found.track.readings == sparse.filter(each_one => not is_wild(each_one))
  expect kinds(found) == kinds(analyze(made))
  expect found.wind() is some(wind) and (wind.velocity - made.wind).length() < 0.3
}

test "any seed's flight stays above the ground, and lands" (seed: Int) {
  readings = flight(seed).readings
  expect readings.all(each_one => each_one.altitude_cm > airfield.altitude_cm - 200)
  expect readings.last_items(3).any(each_one => each_one.altitude_cm < airfield.altitude_cm + 200)
}

test "a made-up log reads back as it was written" {
  readings = flight(1).readings
  expect log.parse(log.to_csv(readings)) == log.Log { readings }
}

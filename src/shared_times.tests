import ./debrief
import ./faults { Interval, displaced, good_log, with_burst, without }
import ./pilot { Pilot }
import ./wild { remove }

test "readings are sorted, and a repeated time is kept once" {
  good = good_log(each(1000, 4000))
  expect remove(good.reversed() + good) == good
}

test "of two readings with one time and one position, the first is kept" {
  good = good_log()
  expect remove(good + with_burst(good, 0, good.size, north: 0.0, up: each(1.0, -1.0))) == good
}

type Place = Int where 0 <= it < 60

test "a reading that has another's time goes alone, wherever the two are" (
  wrong: Place,
  right: Place,
  seconds: Interval,
) {
  // Either of the two readings before the right one may be the nearer, and so be the one that's
  // kept.
  if right - 2 <= wrong <= right { return }
  var pilot = Pilot { log_every_ms: seconds * 1000 }
  pilot.fly(60 * seconds, climb: -0.5)
  var log = copy pilot.readings
  log[wrong].ms = log[right].ms
  expect remove(log) == without(pilot.readings, wrong, 1)
}

type Meters = Int where 0 <= it <= 5

test "of readings that share a time, the first of the nearest over the ground is kept" (
  errors: [(Meters, Meters); 4],
) {
  good = good_log()[..20]
  at = each(0, 1, 10, 19)
  rivals = errors.map(((north, up)) => displaced(good[at], F64(north), F64(up)))
  nearest = errors.find_min_by(error => error.0) else panic("there are four")
  expect remove(good[..at] + rivals + good[at + 1..])
    == good[..at] + [rivals[if at == 0 { 0 } else { nearest }]] + good[at + 1..]
}

test "a wild reading doesn't cost the good one that shares its time, even if it's nearer" {
  good = good_log()
  wild = displaced(good[100], north: -10.0, up: 900.0)
  expect remove(if each(true, false) { good + [wild] } else { [wild] + good }) == good
}

test "a wild reading doesn't decide between the two that follow it" {
  good = good_log()
  log = with_burst(good, 99, 1, 5000.0, 0.0) + [displaced(good[100], north: each(5.0, 5000.0))]
  expect remove(log) == without(good, 99, 1)
}

test "a wrong time doesn't cost the reading that really has it" {
  var pilot = Pilot { log_every_ms: 10_000, airspeed: 25.01 }
  pilot.fly(121)
  pilot.readings[2].ms = 80_000
  expect debrief.text(pilot.flight()) == """
      Start     Time  What     Height   m/s  Notes
    0:00:00  0:00:10  Glide 1   -10 m  -1.0  distance 250 m
    0:00:10  0:00:20  Gap 1                  -20 m that isn't counted
    0:00:30  0:01:30  Glide 2   -90 m  -1.0  distance 2.3 km, glide ratio 25:1

    Climbed         0 m
    Glides          -100 m
    Wasted circles  0 m
    Gaps            1, lasting 0:00:20
    Wind            unknown: no complete circle

    12 readings kept, and 1 removed as wild or repeated.

    """
}

import ./faults { good_log, sparse_log, with_burst, without }
import ./pilot { Pilot }
import ./wild { remove }

test "a small spike goes, and its neighbors stay" {
  good = good_log()
  at = each(1, 2, 100, 200, 298)
  (north, up) = each((60.0, 0.0), (-100.0, 0.0), (0.0, 20.0), (0.0, -27.0))
  expect remove(with_burst(good, at, 1, north, up)) == without(good, at, 1)
}

test "a small spike goes from a fast glider's log, however often it's written" {
  (log_every_ms, north) = each((200, 30.0), (1000, 60.0), (4000, 200.0))
  var pilot = Pilot { log_every_ms, airspeed: 65.0, heading: each(0.0, 90.0, 180.0) }
  pilot.fly(100)
  expect remove(with_burst(pilot.readings, 12, 1, north, 0.0)) == without(pilot.readings, 12, 1)
}

test "in a sparse log, a spike goes, and its neighbors stay" {
  good = sparse_log(turn: each(15.0, -24.0))
  (north, up) = each((400.0, 0.0), (-550.0, 0.0), (3000.0, 0.0), (0.0, 100.0), (0.0, -130.0))
  for at in [1, 2, 40, 74, 75, 100, 101, 102, 103, 104, 105, 147, 148] {
    expect remove(with_burst(good, at, 1, north, up)) == without(good, at, 1)
  }
}

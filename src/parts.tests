// Compares a part of a log with the whole log, and with a log of just its readings.
import vectors { vec2 }
import ./activity { Activity }
import ./debrief
import ./film { Film }
import ./flight { Flight, Kind, Stretch }
import ./generated_flights { Leg }
import ./launches { BadRelease, Launch }
import ./map
import ./pilot { Pilot, creeping }
import ./stretches { gains }
import ./track { Part, Track }

fn part_of(pilot: Pilot, from: Int?, to: Int?, releases: [Int] = []) -> Flight {
  whole = pilot.flight(releases)
  whole.cut_to(whole.track.part_between(from, to) else panic("it has readings"))
}

test "a part has its own circles, totals and wind" {
  var pilot = Pilot { wind: vec2(5.0, 0.0) }
  pilot.fly(120, turn: 15.0, climb: 2.0)
  pilot.fly(120)
  pilot.wind = vec2(0.0, -10.0)
  pilot.fly(121, turn: 15.0, climb: 1.0)
  late = part_of(pilot, 300, none)
  expect gains(late) == [(:climb, 60)] and late.circles.size == 2
  expect late.wind()?.from_bearing() == 0 and part_of(pilot, none, 60).wind()?.from_bearing() == 270

  // No circle is complete inside this one.
  expect part_of(pilot, 30, 50).wind() is none and part_of(pilot, 30, 50).climbed_cm() == 0
}

// Takes off at 44 seconds, is towed up 200 m by 144, and climbs 120 m more on a ridge by 264.
fn towed_to_ridge() -> Pilot {
  var pilot = Pilot {}
  pilot.wait_and_roll()
  pilot.fly(100, climb: 2.0)
  pilot.fly(120, climb: 1.0)
  pilot.fly(61)
  pilot
}

test "a release in a part is counted from the whole log's first reading" {
  expect gains(part_of(towed_to_ridge(), 20, 264, [144]))
    == [(:standing, 0), (:launch, 200), (:straight_climb, 120)]
  expect gains(part_of(towed_to_ridge(), 134, 264, [144]))
    == [(:launch, 20), (:straight_climb, 120)]
}

test "a release before a part, or on its first reading, gives it no launch" {
  from = each(144, 150)
  expect gains(part_of(towed_to_ridge(), from, 264, [144])) == [(:straight_climb, F64(264 - from))]
}

test "a part of a hover on tow is a launch up to the release" {
  var pilot = Pilot {}
  pilot.fly(100, climb: 2.0)
  pilot.roll(100, creeping)
  pilot.fly(201)
  expect gains(part_of(pilot, 120, 180, [150])) == [(:launch, 0), (:glide, 0)]
}

// The stop between the flights is over 100 m above both ends of the part, but not of the log.
fn hill_top_stop() -> Pilot {
  var pilot = Pilot {}
  pilot.wait_and_roll()
  pilot.fly(100, climb: 3.0)
  pilot.fly(100)
  pilot.roll(60, creeping)
  pilot.fly(30, climb: 2.0)
  pilot.fly(130, climb: -2.0)
  pilot.fly(200, climb: 1.0)
  pilot
}

test "the limit on standing still goes by the whole log's ends" {
  releases = each([144, 334], [334, 144])
  expect gains(part_of(hill_top_stop(), none, 464, releases)) == [
    (:standing, 0),
    (:launch, 300),
    (:landing, -100),
    (:standing, 0),
    (:launch, 60),
    (:glide, -260),
  ]
}

test "a part that begins on tow isn't credited with the tow" {
  from = each(40, 44, 45, 134)
  shown = part_of(towed_to_ridge(), from, none)
  expect gains(shown).last_items(2) == [(:launch, F64(320 - 2 * max(from - 44, 0))), (:glide, -60)]
  expect shown.climbed_cm() == 0 and shown.takeoffs.is_empty() == (from > 44)
}

test "the end of a tow is a launch, however little it gains" {
  expect gains(part_of(towed_to_ridge(), 185, none)) == [(:launch, 79), (:glide, -60)]
  expect gains(part_of(towed_to_ridge(), 184, none)) == [(:launch, 80), (:glide, -60)]
}

test "a part that ends before the release that's given isn't credited with the tow" {
  var pilot = Pilot {}
  pilot.wait_and_roll()
  pilot.fly(50, climb: 2.0)
  pilot.fly(120, turn: 15.0, climb: 2.0)
  pilot.fly(60)

  // The guess ends the launch at the tug's first quick circle.
  expect gains(part_of(pilot, none, 194)).last()?.0 == :climb
  expect gains(part_of(pilot, none, 194, [214])) == [(:standing, 0), (:launch, 300)]
}

test "a launch goes on to the end of the part's circle that the whole log's release is in" {
  var pilot = Pilot {}
  pilot.fly(241, turn: 15.0, climb: 1.0)
  expect pilot.flight([55]).launches[0].release == 73
  expect gains(part_of(pilot, 10, none, [55])) == [(:launch, 73), (:climb, 157)]
}

test "a launch is widened to hold whole circles of the part" {
  var pilot = Pilot {}
  pilot.fly(20)
  pilot.fly(120, turn: 15.0)
  flown = pilot.flight()
  found = flown.circles
  (first, release) = (found[1].first + 3, found[2].first + 3)
  whole = Launch { first, release, end: release }
  launch = cut_launches([whole], Part { first: 0, last: 139 }, flown.track, found)[0]
  expect launch.first == found[1].first and launch.release == found[2].last
}

// Whether a step that the whole flight made before a release is in one of the part's climbs.
fn credits_a_tow(whole: Flight, part: Part, shown: Flight) -> Bool {
  climbs = shown.stretches.filter(stretch => stretch.kind is :climb | :straight_climb)
  any at in part.first..part.last {
    whole.launches.any(launch => launch.first <= at < launch.release)
      and climbs.any(climb => climb.span.first <= at - part.first < climb.span.last)
  }
}

// Some two readings or more of the track.
fn pick(track: Track, start: u16, length: u16) -> Part {
  first = Int(start) % (track.readings.size - 1)
  Part { first, last: first + 1 + Int(length) % (track.readings.size - 1 - first) }
}

test "a part is divided like a log of just its readings, where both are all free flight" (
  legs: [Leg; 10],
  begins_standing: Bool,
  ends_high: Bool,
  start: u16,
  length: u16,
  release: u8,
) {
  logged = generated_flights.flown(legs, begins_standing, ends_high)
  var given: List<Int> = [Int(release)]
  if each(true, false) { given.clear() }
  whole = Flight.of(logged, given) catch BadRelease(_) { return }
  part = pick(whole.track, start, length)
  readings = whole.track.readings[part.first..=part.last]
  shown = whole.cut_to(part)
  expect shown.track.readings == readings and not credits_a_tow(whole, part, shown)

  // On their own, a few readings beyond a gap can look wild.
  own_log = Track.of(readings) else return
  if own_log.removed_count > 0 { return }

  // Each reading is on a whole second.
  skipped = logged.ms(0, part.first) / 1000
  inside = given.filter(seconds => seconds >= skipped).map(seconds => seconds - skipped)
  alone = Flight.of(own_log, inside) catch BadRelease(_) { Flight.of(own_log) }
  if (shown.stretches + alone.stretches).all(stretch => settled(stretch) is none) {
    expect shown.stretches == alone.stretches
  }

  expect shown.circles == alone.circles and shown.wind() == alone.wind()
}

fn stretch_at(flown: Flight, at: Int) -> Stretch {
  flown.stretches.first_where(stretch => at < stretch.span.end) else panic("each reading has one")
}

// The kinds that a part takes from the whole log.
fn settled(stretch: Stretch) -> Kind? {
  if stretch.kind is :standing | :launch | :landing { stretch.kind } else { none }
}

fn flight_time(flown: Flight, stretch: Stretch) -> Text? {
  debrief.facts(flown, stretch).first_where(fact => fact.label == "Flight time")?.value
}

fn expect_agreement(whole: Flight, part: Part) {
  shown = whole.cut_to(part)
  for at in part.first..=part.last {
    own_at = at - part.first
    (own, full) = (stretch_at(shown, own_at), stretch_at(whole, at))
    if at == part.last and whole.track.continues_after(at - 1) {
      expect own.span.first < own_at
    } else if settled(own) != settled(full) {
      // Only a circle that would have been split changes anything.
      expect own.kind is :launch or (own.kind.is_circling and full.kind is not :launch)
      expect shown.circles.any(circle => {
        circle.first <= own_at < circle.last
          and stretch_at(whole, part.first + circle.first).span.last < part.first + circle.last
      })
    } else if own.kind is :landing and own.span.first == own_at {
      is_held =
        full.span.last <= part.last and whole.takeoffs.any(start => part.first <= start <= at)
      expect flight_time(shown, own) == if is_held { flight_time(whole, full) } else { none }
    }
  }

  expect map.draw(Film.of(shown)).text().count(">Release<")
    == whole.launches.count(launch => part.first < launch.end and launch.release <= part.last)
}

// The readings on and beside the start of each stretch.
fn edges_of(whole: Flight) -> List<Int> {
  whole.stretches
    .flat_map(stretch => List.filled_by(3, k => stretch.span.first + k - 1))
    .filter(at => 0 <= at < whole.track.readings.size)
}

test "a part's standing still, launches and landings are the whole log's" (
  legs: [Leg; 10],
  begins_standing: Bool,
  ends_high: Bool,
  picks: [(u16, u16); 4],
  release: u8?,
) {
  var given = List<Int>()
  if release is some(seconds) { given.push(seconds) }
  logged = generated_flights.flown(legs, begins_standing, ends_high)
  whole = Flight.of(logged, given) catch BadRelease(_) { return }
  edges = edges_of(whole)
  for (one, other) in picks {
    expect_agreement(whole, pick(logged, one, other))
    (a, b) = (edges[Int(one) % edges.size], edges[Int(other) % edges.size])
    if a != b {
      expect_agreement(whole, Part { first: min(a, b), last: max(a, b) })
    }
  }
}

// A part judges the turn at its ends over less time, so it can find a circle that the whole log
// doesn't.
test "a landing stays whole if a part finds a circle inside it" {
  var pilot = Pilot {}
  pilot.fly(30)
  pilot.fly(64, turn: 6.0)
  pilot.fly(40)
  pilot.roll_to_stop()
  shown = part_of(pilot, 30, 94)
  expect pilot.flight().circles.is_empty() and shown.circles.size == 1
  expect gains(shown) == [(:landing, -64)]
}

test "standing still or a landing gives way to a circle that it would split" {
  var pilot = Pilot {}
  pilot.fly(60, turn: 15.0)
  pilot.fly(60)
  flown = pilot.flight()
  (end, doing) = (flown.circles[1].last, each(Activity.standing, Activity.landing))
  whole = List.filled_by(120, at => if at < end - 2 { Activity.circling } else { doing })
  var labels = activity.first_draft(flown.track)
  mark_ground(whole, Part { first: 0, last: 119 }, flown.track, flown.circles, edit labels)
  expect labels.find(doing) == end
}

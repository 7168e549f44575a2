// Compares a part of a log with the whole log and with a log of just its readings, and then checks
// what the command shows of some parts.
import vectors { vec2 }
import server/scenarios { CommandResult, read_file, run_command, write_file }
import ./activity { Activity }
import ./command { expect_report, with_tool }
import ./debrief
import ./faults { with_errors }
import ./film { Film }
import ./flight { Flight, Kind, Stretch }
import ./generated_flights { Leg }
import ./launches { BadRelease, Launch }
import ./log
import ./map
import ./pilot { Pilot, creeping }
import ./stretches { gains }
import ./track { Part, Track }

fn part_of(pilot: Pilot, from: Int?, to: Int?, releases: [Int] = []) -> Flight {
  whole = pilot.flight(releases)
  whole.cut_to(whole.track.part_between(from, to) else panic("it has readings"))
}

test "a part has its own circles, totals and wind" {
  var pilot = Pilot { wind: vec2(5.0, 0.0) }
  pilot.fly(120, turn: 15.0, climb: 2.0)
  pilot.fly(120)
  pilot.wind = vec2(0.0, -10.0)
  pilot.fly(121, turn: 15.0, climb: 1.0)
  late = part_of(pilot, 300, none)
  expect gains(late) == [(:climb, 60)] and late.circles.size == 2
  expect late.wind()?.from_bearing() == 0 and part_of(pilot, none, 60).wind()?.from_bearing() == 270

  // No circle is complete inside this one.
  expect part_of(pilot, 30, 50).wind() is none and part_of(pilot, 30, 50).climbed_cm() == 0
}

// Takes off at 44 seconds, is towed up 200 m by 144, and climbs 120 m more on a ridge by 264.
fn towed_to_ridge() -> Pilot {
  var pilot = Pilot {}
  pilot.wait_and_roll()
  pilot.fly(100, climb: 2.0)
  pilot.fly(120, climb: 1.0)
  pilot.fly(61)
  pilot
}

test "a release in a part is counted from the whole log's first reading" {
  expect gains(part_of(towed_to_ridge(), 20, 264, [144]))
    == [(:standing, 0), (:launch, 200), (:straight_climb, 120)]
  expect gains(part_of(towed_to_ridge(), 134, 264, [144]))
    == [(:launch, 20), (:straight_climb, 120)]
}

test "a release before a part, or on its first reading, gives it no launch" {
  from = each(144, 150)
  expect gains(part_of(towed_to_ridge(), from, 264, [144])) == [(:straight_climb, F64(264 - from))]
}

test "a part of a hover on tow is a launch up to the release" {
  var pilot = Pilot {}
  pilot.fly(100, climb: 2.0)
  pilot.roll(100, creeping)
  pilot.fly(201)
  expect gains(part_of(pilot, 120, 180, [150])) == [(:launch, 0), (:glide, 0)]
}

// The stop between the flights is over 100 m above both ends of the part, but not of the log.
fn hill_top_stop() -> Pilot {
  var pilot = Pilot {}
  pilot.wait_and_roll()
  pilot.fly(100, climb: 3.0)
  pilot.fly(100)
  pilot.roll(60, creeping)
  pilot.fly(30, climb: 2.0)
  pilot.fly(130, climb: -2.0)
  pilot.fly(200, climb: 1.0)
  pilot
}

test "the limit on standing still goes by the whole log's ends" {
  releases = each([144, 334], [334, 144])
  expect gains(part_of(hill_top_stop(), none, 464, releases)) == [
    (:standing, 0),
    (:launch, 300),
    (:landing, -100),
    (:standing, 0),
    (:launch, 60),
    (:glide, -260),
  ]
}

test "a part that begins on tow isn't credited with the tow" {
  from = each(40, 44, 45, 134)
  shown = part_of(towed_to_ridge(), from, none)
  expect gains(shown).last_items(2) == [(:launch, F64(320 - 2 * max(from - 44, 0))), (:glide, -60)]
  expect shown.climbed_cm() == 0 and shown.takeoffs.is_empty() == (from > 44)
}

test "the end of a tow is a launch, however little it gains" {
  expect gains(part_of(towed_to_ridge(), 185, none)) == [(:launch, 79), (:glide, -60)]
  expect gains(part_of(towed_to_ridge(), 184, none)) == [(:launch, 80), (:glide, -60)]
}

test "a part that ends before the release that's given isn't credited with the tow" {
  var pilot = Pilot {}
  pilot.wait_and_roll()
  pilot.fly(50, climb: 2.0)
  pilot.fly(120, turn: 15.0, climb: 2.0)
  pilot.fly(60)

  // The guess ends the launch at the tug's first quick circle.
  expect gains(part_of(pilot, none, 194)).last()?.0 == :climb
  expect gains(part_of(pilot, none, 194, [214])) == [(:standing, 0), (:launch, 300)]
}

test "a launch goes on to the end of the part's circle that the whole log's release is in" {
  var pilot = Pilot {}
  pilot.fly(241, turn: 15.0, climb: 1.0)
  expect pilot.flight([55]).launches[0].release == 73
  expect gains(part_of(pilot, 10, none, [55])) == [(:launch, 73), (:climb, 157)]
}

test "a launch is widened to hold whole circles of the part" {
  var pilot = Pilot {}
  pilot.fly(20)
  pilot.fly(120, turn: 15.0)
  flown = pilot.flight()
  found = flown.circles
  (first, release) = (found[1].first + 3, found[2].first + 3)
  whole = Launch { first, release, end: release }
  launch = cut_launches([whole], Part { first: 0, last: 139 }, flown.track, found)[0]
  expect launch.first == found[1].first and launch.release == found[2].last
}

// Whether a step that the whole flight made before a release is in one of the part's climbs.
fn credits_a_tow(whole: Flight, part: Part, shown: Flight) -> Bool {
  climbs = shown.stretches.filter(stretch => stretch.kind is :climb | :straight_climb)
  any at in part.first..part.last {
    whole.launches.any(launch => launch.first <= at < launch.release)
      and climbs.any(climb => climb.span.first <= at - part.first < climb.span.last)
  }
}

// Some two readings or more of the track.
fn pick(track: Track, start: u16, length: u16) -> Part {
  first = Int(start) % (track.readings.size - 1)
  Part { first, last: first + 1 + Int(length) % (track.readings.size - 1 - first) }
}

test "a part is divided like a log of just its readings, where both are all free flight" (
  legs: [Leg; 10],
  begins_standing: Bool,
  ends_high: Bool,
  start: u16,
  length: u16,
  release: u8,
) {
  logged = generated_flights.flown(legs, begins_standing, ends_high)
  var given: List<Int> = [Int(release)]
  if each(true, false) { given.clear() }
  whole = Flight.of(logged, given) catch BadRelease(_) { return }
  part = pick(whole.track, start, length)
  readings = whole.track.readings[part.first..=part.last]
  shown = whole.cut_to(part)
  expect shown.track.readings == readings and not credits_a_tow(whole, part, shown)

  // On their own, a few readings beyond a gap can look wild.
  own_log = Track.of(readings) else return
  if own_log.removed_count > 0 { return }

  // Each reading is on a whole second.
  skipped = logged.ms(0, part.first) / 1000
  inside = given.filter(seconds => seconds >= skipped).map(seconds => seconds - skipped)
  alone = Flight.of(own_log, inside) catch BadRelease(_) { Flight.of(own_log) }
  if (shown.stretches + alone.stretches).all(stretch => settled(stretch) is none) {
    expect shown.stretches == alone.stretches
  }

  expect shown.circles == alone.circles and shown.wind() == alone.wind()
}

fn stretch_at(flown: Flight, at: Int) -> Stretch {
  flown.stretches.first_where(stretch => at < stretch.span.end) else panic("each reading has one")
}

// The kinds that a part takes from the whole log.
fn settled(stretch: Stretch) -> Kind? {
  if stretch.kind is :standing | :launch | :landing { stretch.kind } else { none }
}

fn flight_time(flown: Flight, stretch: Stretch) -> Text? {
  debrief.facts(flown, stretch).first_where(fact => fact.label == "Flight time")?.value
}

fn expect_agreement(whole: Flight, part: Part) {
  shown = whole.cut_to(part)
  for at in part.first..=part.last {
    own_at = at - part.first
    (own, full) = (stretch_at(shown, own_at), stretch_at(whole, at))
    if at == part.last and whole.track.continues_after(at - 1) {
      expect own.span.first < own_at
    } else if settled(own) != settled(full) {
      // Only a circle that would have been split changes anything.
      expect own.kind is :launch or (own.kind.is_circling and full.kind is not :launch)
      expect shown.circles.any(circle => {
        circle.first <= own_at < circle.last
          and stretch_at(whole, part.first + circle.first).span.last < part.first + circle.last
      })
    } else if own.kind is :landing and own.span.first == own_at {
      is_held =
        full.span.last <= part.last and whole.takeoffs.any(start => part.first <= start <= at)
      expect flight_time(shown, own) == if is_held { flight_time(whole, full) } else { none }
    }
  }

  expect map.draw(Film.of(shown)).text().count(">Release<")
    == whole.launches.count(launch => part.first < launch.end and launch.release <= part.last)
}

// The readings on and beside the start of each stretch.
fn edges_of(whole: Flight) -> List<Int> {
  whole.stretches
    .flat_map(stretch => List.filled_by(3, k => stretch.span.first + k - 1))
    .filter(at => 0 <= at < whole.track.readings.size)
}

test "a part's standing still, launches and landings are the whole log's" (
  legs: [Leg; 10],
  begins_standing: Bool,
  ends_high: Bool,
  picks: [(u16, u16); 4],
  release: u8?,
) {
  var given = List<Int>()
  if release is some(seconds) { given.push(seconds) }
  logged = generated_flights.flown(legs, begins_standing, ends_high)
  whole = Flight.of(logged, given) catch BadRelease(_) { return }
  edges = edges_of(whole)
  for (one, other) in picks {
    expect_agreement(whole, pick(logged, one, other))
    (a, b) = (edges[Int(one) % edges.size], edges[Int(other) % edges.size])
    if a != b {
      expect_agreement(whole, Part { first: min(a, b), last: max(a, b) })
    }
  }
}

// A part judges the turn at its ends over less time, so it can find a circle that the whole log
// doesn't.
test "a landing stays whole if a part finds a circle inside it" {
  var pilot = Pilot {}
  pilot.fly(30)
  pilot.fly(64, turn: 6.0)
  pilot.fly(40)
  pilot.roll_to_stop()
  shown = part_of(pilot, 30, 94)
  expect pilot.flight().circles.is_empty() and shown.circles.size == 1
  expect gains(shown) == [(:landing, -64)]
}

test "standing still or a landing gives way to a circle that it would split" {
  var pilot = Pilot {}
  pilot.fly(60, turn: 15.0)
  pilot.fly(60)
  flown = pilot.flight()
  (end, doing) = (flown.circles[1].last, each(Activity.standing, Activity.landing))
  whole = List.filled_by(120, at => if at < end - 2 { Activity.circling } else { doing })
  var labels = activity.first_draft(flown.track)
  mark_ground(whole, Part { first: 0, last: 119 }, flown.track, flown.circles, edit labels)
  expect labels.find(doing) == end
}

// Two winch flights, with a wait between them from 0:05:56 to 0:06:54.
fn club_day() -> Text {
  var pilot = Pilot { log_every_ms: 2000, airspeed: 25.0 }
  for (winched, glided, circled, turn, lift, cruised, sank) in [
    (16, 40, 88, 14.0, 1.0, 30, 116),
    (20, 30, 114, -14.0, 2.0, 40, 208),
  ] {
    pilot.wait_and_roll()
    for (seconds, climb) in [(2, 3.0), (2, 7.0), (winched, 11.0), (2, 7.0), (2, 3.0)] {
      pilot.fly(seconds, climb: climb)
    }

    pilot.fly(glided)
    pilot.fly(4, climb: lift)
    pilot.fly(circled - 4, turn, lift)
    pilot.fly(cruised)
    pilot.fly(sank, climb: -2.0)
    pilot.fly(2)
    for speed in [18.0, 11.0, 3.0] { pilot.roll(2, speed) }
    pilot.stand(20)
  }

  pilot.stand(21)
  log.to_csv(pilot.readings)
}

test "a later flight is numbered from 1, and keeps the times of the full report" with scenarios {
  expect_report(
    club_day(),
    "--from 0:06:00",
    """
        Start     Time  What              Height   m/s  Notes
      0:06:00  0:00:54  Standing still 1     0 m   0.0
      0:06:54  0:00:28  Launch 1          +260 m  +9.3  distance 700 m
      0:07:22  0:00:36  Glide 1            -18 m  -0.5  distance 899 m
      0:07:58  0:01:46  Climb 1           +212 m  +2.0  circles 4, strongest side none, wind calm
      0:09:44  0:02:30  Glide 2           -252 m  -1.7  distance 3.7 km, glide ratio 15:1
      0:12:14  0:01:54  Landing 1         -202 m  -1.8  distance 2.6 km, flight time 0:07:14
      0:14:08  0:00:34  Standing still 2     0 m   0.0

      Launches        +260 m
      Climbed         +212 m
      Glides          -270 m
      Wasted circles  0 m
      Landings        -202 m
      Best climb      Climb 1, at +2.0 m/s
      Wind            calm

      262 readings kept, 180 left out, and 0 removed as wild or repeated.

      """,
  )
}

test "a release in a flight that's left out is no error" with scenarios {
  expect_report(
    club_day(),
    "--release 0:07:40 --to 0:06:31",
    """
        Start     Time  What              Height   m/s  Notes
      0:00:00  0:00:44  Standing still 1     0 m   0.0
      0:00:44  0:00:24  Launch 1          +216 m  +9.0  distance 600 m
      0:01:08  0:00:46  Glide 1            -34 m  -0.7  distance 1.1 km, glide ratio 34:1
      0:01:54  0:01:20  Climb 1            +80 m  +1.0  circles 3, strongest side none, wind calm
      0:03:14  0:00:48  Glide 2            -60 m  -1.3  distance 1.2 km, glide ratio 20:1
      0:04:02  0:01:54  Landing 1         -202 m  -1.8  distance 2.6 km, flight time 0:05:12
      0:05:56  0:00:34  Standing still 2     0 m   0.0

      Launches        +216 m
      Climbed         +80 m
      Glides          -94 m
      Wasted circles  0 m
      Landings        -202 m
      Best climb      Climb 1, at +1.0 m/s
      Steepest glide  Glide 1, at 34:1
      Wind            calm

      196 readings kept, 246 left out, and 0 removed as wild or repeated.

      """,
  )
}

test "a part's replay has its length and count, and lasts as long as is asked" with scenarios {
  with_tool(() => {
    write_file("in", club_day())
    command = "replay in --from 0:06:00 --to 0:14:00 --release 0:07:10 --seconds 12 -o out.svg"
    expect run_command(command) == CommandResult {}
    saved = read_file("out.svg") else panic("it was saved")
    expect saved.contains(
      ">0:08:00 of log. 241 readings kept, 201 left out, and 0 removed as wild or repeated.<"
    )
    expect saved.contains(">0:06:54 to 0:07:10<") and saved.count(">Release<") == 1
    expect saved.count(`dur="12s"`) == saved.count("dur=")
  })
}

// A glide, a climb, a gap from 0:04:52 to 0:05:22, and a straight climb between two glides.
fn in_the_air(has_spike: Bool) -> Text {
  var pilot = Pilot { log_every_ms: 2000, airspeed: 25.02 }
  pilot.fly(60)
  pilot.fly(4, climb: 1.5)
  pilot.fly(168, turn: 14.0, climb: 1.5)
  pilot.fly(61)
  pilot.fly_unlogged(29, climb: 1.0)
  pilot.fly(60, climb: -1.5)
  pilot.fly(100, climb: 1.0)
  pilot.fly(41)
  if has_spike {
    pilot.readings = with_errors(pilot.readings, 10, up: [900.0])
  }

  log.to_csv(pilot.readings)
}

test "a part of a climb has only its own height and circles" with scenarios {
  expect_report(
    in_the_air(has_spike: false),
    "--from 0:01:40 --to 0:03:20",
    """
        Start     Time  What     Height   m/s  Notes
      0:01:40  0:01:40  Climb 1  +150 m  +1.5  circles 3, strongest side none, wind calm

      Climbed         +150 m
      Glides          0 m
      Wasted circles  0 m
      Best climb      Climb 1, at +1.5 m/s
      Wind            calm

      51 readings kept, 197 left out, and 0 removed as wild or repeated.

      """,
  )
}

test "a part that starts in a gap begins after it, and the wild readings are the whole log's"
    with scenarios {
  expect_report(
    in_the_air(has_spike: true),
    "--from 0:05:00 --to 1:00:00",
    """
        Start     Time  What              Height   m/s  Notes
      0:05:22  0:01:00  Glide 1            -90 m  -1.5  distance 1.5 km, glide ratio 17:1
      0:06:22  0:01:40  Straight climb 1  +100 m  +1.0  distance 2.5 km
      0:08:02  0:00:40  Glide 2            -40 m  -1.0  distance 1.0 km, glide ratio 25:1

      Climbed         +100 m
      Glides          -130 m
      Wasted circles  0 m
      Steepest glide  Glide 1, at 17:1
      Wind            unknown: no complete circle

      101 readings kept, 146 left out, and 1 removed as wild or repeated.

      """,
  )
}

test "two readings make a part" with scenarios {
  expect_report(
    in_the_air(has_spike: false),
    "--from 0:00:19 --to 0:00:23",
    """
        Start     Time  What     Height   m/s  Notes
      0:00:20  0:00:02  Glide 1    -2 m  -1.0  distance 50 m

      Climbed         0 m
      Glides          -2 m
      Wasted circles  0 m
      Wind            unknown: no complete circle

      2 readings kept, 246 left out, and 0 removed as wild or repeated.

      """,
  )
}

test "one reading doesn't make a part, and a time needs its hours" with scenarios {
  (given, named) = each(("--from 0:00:19 --to 0:00:21", "--from"), ("--to 5:00", "--to"))
  with_tool(() => {
    refused = run_command("report - {given}", input: in_the_air(has_spike: false))
    expect refused.exit_code == 2 and refused.stdout == "" and refused.stderr.contains(named)
  })
}

// A tow that ends at 0:02:34 in ridge lift.
fn onto_a_ridge() -> Text {
  var pilot = Pilot { log_every_ms: 2000 }
  pilot.wait_and_roll()
  pilot.roll(10, 25.0)
  for (seconds, climb) in [(100, 2.5), (120, 1.0), (40, -1.0), (164, -2.0), (2, -1.0)] {
    pilot.fly(seconds, climb: climb)
  }

  pilot.roll_to_stop()
  log.to_csv(pilot.readings)
}

test "a part can begin at a release" with scenarios {
  expect_report(
    onto_a_ridge(),
    "--release 0:02:34 --from 0:02:34 --to 0:05:00",
    """
        Start     Time  What              Height   m/s  Notes
      0:02:34  0:02:00  Straight climb 1  +120 m  +1.0  distance 3.0 km
      0:04:34  0:00:26  Glide 1            -26 m  -1.0  distance 650 m

      Climbed         +120 m
      Glides          -26 m
      Wasted circles  0 m
      Wind            unknown: no complete circle

      74 readings kept, 190 left out, and 0 removed as wild or repeated.

      """,
  )
}

// A tow from 0:00:44 to 0:04:44, a hover 600 m up, a straight climb, and a stop at 0:17:48.
fn wave_flight() -> Text {
  var pilot = Pilot { log_every_ms: 2000, airspeed: 24.97 }
  pilot.wait_and_roll()
  pilot.fly(240, climb: 3.0)
  pilot.fly(120)
  pilot.roll(90, 1.0)
  for (seconds, climb) in [(120, 1.0), (160, -1.0), (280, -2.0), (2, 0.0)] {
    pilot.fly(seconds, climb: climb)
  }

  pilot.roll_to_stop()
  log.to_csv(pilot.readings)
}

test "a part doesn't land where the glider hovered high up" with scenarios {
  expect_report(
    wave_flight(),
    "--from 0:05:30 --to 0:11:58",
    """
        Start     Time  What              Height   m/s  Notes
      0:05:30  0:02:44  Glide 1            -74 m  -0.5  distance 1.9 km, glide ratio 26:1
      0:08:14  0:02:00  Straight climb 1  +120 m  +1.0  distance 3.0 km
      0:10:14  0:01:44  Glide 2           -104 m  -1.0  distance 2.6 km, glide ratio 25:1

      Climbed         +120 m
      Glides          -178 m
      Wasted circles  0 m
      Steepest glide  Glide 1, at 26:1
      Wind            unknown: no complete circle

      195 readings kept, 357 left out, and 0 removed as wild or repeated.

      """,
  )
}

test "a part cuts the whole log's launch and landing" with scenarios {
  expect_report(
    wave_flight(),
    "--from 0:04:20 --to 0:17:06",
    """
        Start     Time  What              Height   m/s  Notes
      0:04:20  0:00:24  Launch 1           +72 m  +3.0  distance 599 m
      0:04:44  0:03:30  Glide 1           -120 m  -0.6  distance 3.1 km, glide ratio 26:1
      0:08:14  0:02:00  Straight climb 1  +120 m  +1.0  distance 3.0 km
      0:10:14  0:05:40  Glide 2           -520 m  -1.5  distance 8.5 km, glide ratio 16:1
      0:15:54  0:01:12  Landing 1         -144 m  -2.0  distance 1.8 km

      Launches        +72 m
      Climbed         +120 m
      Glides          -640 m
      Wasted circles  0 m
      Landings        -144 m
      Steepest glide  Glide 1, at 26:1
      Wind            unknown: no complete circle

      384 readings kept, 168 left out, and 0 removed as wild or repeated.

      """,
  )
}

test "a part from a takeoff to a stop has the landing and its flight time" with scenarios {
  expect_report(
    wave_flight(),
    "--from 0:00:44 --to 0:17:48",
    """
        Start     Time  What              Height   m/s  Notes
      0:00:44  0:04:00  Launch 1          +720 m  +3.0  distance 6.0 km
      0:04:44  0:03:30  Glide 1           -120 m  -0.6  distance 3.1 km, glide ratio 26:1
      0:08:14  0:02:00  Straight climb 1  +120 m  +1.0  distance 3.0 km
      0:10:14  0:05:40  Glide 2           -520 m  -1.5  distance 8.5 km, glide ratio 16:1
      0:15:54  0:01:54  Landing 1         -200 m  -1.8  distance 2.6 km, flight time 0:17:04

      Launches        +720 m
      Climbed         +120 m
      Glides          -640 m
      Wasted circles  0 m
      Landings        -200 m
      Steepest glide  Glide 1, at 26:1
      Wind            unknown: no complete circle

      513 readings kept, 39 left out, and 0 removed as wild or repeated.

      """,
  )
}

test "the map marks no release that's past the part's end" with scenarios {
  (to, marks) = each(("0:03:00", 0), ("0:04:42", 0), ("0:04:44", 1), ("0:04:46", 1))
  with_tool(() => {
    picture = run_command("replay - --to {to}", input: wave_flight()).stdout
    expect picture.contains(">Launch 1<") and picture.count(">Release<") == marks
  })
}

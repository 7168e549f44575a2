import ./flight { Flight }
import ./pilot { Pilot }
import ./reading { Reading }
import ./track { Track }

fn picture_of(pilot: Pilot) -> Text { draw(Film.of(Flight.of(pilot.track()))) }

// The text between each `before` and the quote that follows it.
fn attributes(picture: Str, before: Str) -> List<Text> {
  picture.split_text(before).list()[1..].map(rest => Text(rest.cut('"').0))
}

// A browser silently ignores an animation that breaks one of these rules.
fn expect_playable(picture: Str) {
  expect not picture.contains("NaN") and not picture.contains("Infinity")
  (all_times, all_values) = (attributes(picture, `keyTimes="`), attributes(picture, ` values="`))
  expect all_times.size == all_values.size and not all_times.is_empty()
  for k, listed in all_times {
    times = listed.split(';').map(time => time.to_float() else panic("a time is a number"))
    expect times.size == all_values[k].split(';').count()
    expect times[0] == 0.0 and times.is_sorted() and times[times.size - 1] <= 1.0
  }
}

data Maneuver { seconds: u8, turn: Turn, climb: i8, is_logged: Bool }
type Turn = Int where -30 <= it <= 30

test "any flying makes a replay that plays" (maneuvers: [Maneuver; 5], is_sparse: Bool) {
  var pilot = Pilot { altitude: 20_000.0, log_every_ms: if is_sparse { 4000 } else { 1000 } }
  pilot.fly(1)
  for step in maneuvers {
    (seconds, turn, climb) = (Int(step.seconds), F64(step.turn), F64(step.climb) / 16.0)
    if step.is_logged {
      pilot.fly(seconds, turn, climb)
    } else {
      pilot.fly_unlogged(seconds, turn, climb)
    }
  }

  expect_playable(picture_of(pilot))
}

test "any readings make a replay that plays" (readings: List<Reading>, gap: track.GapSeconds) {
  if Track.of(readings, gap) is some(kept) { expect_playable(draw(Film.of(Flight.of(kept)))) }
}

test "no line is flown across a gap, and the glider is hidden there" {
  var pilot = Pilot {}
  pilot.fly(1)
  pilot.fly_unlogged(60, climb: 3.0)
  pilot.fly(1)
  picture = picture_of(pilot)
  expect picture.contains(`<g mask="url(#flown)"></g>`)
  expect picture.contains(`<path d="M0 1525 0 0" class="gap"/>`)
  expect picture.contains(`values="inline;none;inline"`)
}

test "a slow rise is shown as a straight climb" {
  var pilot = Pilot {}
  pilot.fly(100)
  pilot.fly(1200, climb: 0.2)
  pilot.fly(400)
  picture = picture_of(pilot)
  expect picture.contains(">Straight climb 1<") and picture.contains(">+240 m at +0.2 m/s<")
  expect picture.contains(">0:01:40 to 0:21:40<") and picture.contains(">Glide 2<")
}

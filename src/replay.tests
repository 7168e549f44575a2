import vectors { vec2 }
import ./flight { Flight }
import ./generated_flights { Leg }
import ./launches { BadRelease }
import ./pilot { Pilot }
import ./reading { Reading }
import ./track { Track }
import ./viewer { Pixel, Screen }

fn picture_of(pilot: Pilot) -> Text { draw(Film.of(pilot.flight())) }

// The text between each `before` and the quote that follows it.
fn attributes(picture: Str, before: Str) -> List<Text> {
  picture.split_text(before).list()[1..].map(rest => Text(rest.cut('"').0))
}

// A browser silently ignores an animation that breaks one of these rules.
fn expect_playable(picture: Str) {
  expect not picture.contains("NaN") and not picture.contains("Infinity")
  (all_times, all_values) = (attributes(picture, `keyTimes="`), attributes(picture, ` values="`))
  expect all_times.size == all_values.size and not all_times.is_empty()
  for k, listed in all_times {
    times = listed.split(';').map(time => time.to_float() else panic("a time is a number"))
    expect times.size == all_values[k].split(';').count()
    expect times[0] == 0.0 and times.is_sorted() and times[times.size - 1] <= 1.0
  }
}

data Maneuver { seconds: u8, turn: Turn, climb: i8, is_logged: Bool }
type Turn = Int where -30 <= it <= 30

test "any flying makes a replay that plays" (maneuvers: [Maneuver; 5], is_sparse: Bool) {
  var pilot = Pilot { altitude: 20_000.0, log_every_ms: if is_sparse { 4000 } else { 1000 } }
  pilot.fly(1)
  for step in maneuvers {
    (seconds, turn, climb) = (Int(step.seconds), F64(step.turn), F64(step.climb) / 16.0)
    if step.is_logged {
      pilot.fly(seconds, turn, climb)
    } else {
      pilot.fly_unlogged(seconds, turn, climb)
    }
  }

  expect_playable(picture_of(pilot))
}

test "any readings make a replay that plays" (readings: List<Reading>, gap: track.GapSeconds) {
  if Track.of(readings, gap) is some(kept) { expect_playable(draw(Film.of(Flight.of(kept)))) }
}

test "any launches and landings make a replay that plays" (legs: [Leg; 6], release: u8) {
  track = generated_flights.flown(legs, begins_standing: true)
  flown = Flight.of(track, release_seconds: [Int(release)]) catch BadRelease(_) { Flight.of(track) }
  picture = draw(Film.of(flown))
  expect_playable(picture)
  expect picture.count(">Release<") == flown.launches.size
}

test "no line is flown across a gap, and the glider is hidden there" {
  var pilot = Pilot {}
  pilot.fly(1)
  pilot.fly_unlogged(60, climb: 3.0)
  pilot.fly(1)
  picture = picture_of(pilot)
  expect picture.contains(`<g mask="url(#flown)"></g>`)
  expect picture.contains(`<path d="M0 1525 0 0" class="gap"/>`)
  expect picture.contains("<path d=\"M0 1525M0 0\" stroke=\"{palette.unflown}\"")
  expect picture.contains(`values="inline;none;inline"`)
}

test "a slow rise is shown as a straight climb" {
  var pilot = Pilot {}
  pilot.fly(100)
  pilot.fly(1200, climb: 0.2)
  pilot.fly(400)
  picture = picture_of(pilot)
  expect picture.contains(">Straight climb 1<") and picture.contains(">+240 m at +0.2 m/s<")
  expect picture.contains(">0:01:40 to 0:21:40<") and picture.contains(">Glide 2<")
}

// Each side's bearing and name, and the way that it lies on a screen that has north up.
const compass: List<(F64, Text, Pixel)> = [
  (0.0, "north", vec2(0.0, -1.0)),
  (45.0, "north-east", vec2(0.7, -0.7)),
  (90.0, "east", vec2(1.0, 0.0)),
  (135.0, "south-east", vec2(0.7, 0.7)),
  (180.0, "south", vec2(0.0, 1.0)),
  (225.0, "south-west", vec2(-0.7, 0.7)),
  (270.0, "west", vec2(-1.0, 0.0)),
  (315.0, "north-west", vec2(-0.7, -0.7)),
]

// Whether they're within about 10 degrees.
fn is_along(offset: Pixel, way: Pixel) -> Bool {
  offset.normalize_or_zero().dot(way.normalize_or_zero()) > 0.985
}

fn middle_of_map(screen: Screen) -> Pixel {
  screen.only(`clip-path="url(#map)"`).origin + vec2(390.0, 235.0)
}

// A climb between two glides. Returns the picture, and the second of it that shows each reading of
// the climb.
fn film_climb(take pilot: Pilot, turn: F64, bearing: F64, lean: F64) -> (Text, Map<Int, F64>) {
  pilot.fly(120)
  pilot.circle_in_lift(120, turn, bearing, lean)
  pilot.fly(120)
  film = Film.of(pilot.flight())
  scene = film.scenes[1]
  frames = scene.frames(film.flight.track)
  (draw(film), Map.of(frames, frame => (frame.index, frame.time / 1000.0)))
}

test "the map and the card show the strongest side where the glider is seen to climb fastest" {
  (bearing, name, way) = each(compass)
  turn = each(15.0, -15.0)
  (picture, times) = film_climb(Pilot { wind: vec2(-6.0, 4.0) }, turn, bearing, lean: 1.0)

  // She starts on the west of a right turn or the east of a left one, and circles in 24 seconds.
  fastest = 168 + words.whole(bearing / turn + 6.0)
  screen = Screen.at(picture, times.get(fastest) else panic("each second has a frame"))
  middle = middle_of_map(screen)
  expect is_along(screen.only(`id="glider"`).origin - middle, way)
  expect is_along(screen.only("url(#glow)").origin - middle, way)
  [label, _] = screen.all("Strongest side") else panic("the map and the card each say it")
  expect is_along(label.origin - middle, way)

  arrow = screen.only("M0-52")
  expect is_along(arrow.pointing(), way)
  expect is_along(screen.only("+2.9").origin - arrow.origin, way)
  expect is_along(arrow.origin - screen.only("+1.1").origin, way)
  expect screen.marks.count(mark => mark.text == name) == 1

  // The card's circles are in the color of strong lift just there. The map and the chart use it
  // too.
  color = palette.of_rate(3.0)
  expect screen.all("stroke='{color}'").size == 3
  on_card = screen.all("stroke='{color}'")[1]
  expect on_card.points().all(point => (point - arrow.origin).dot(way) > 0.0)
}

test "a centered climb in still air has no strongest side and no arrows" {
  (picture, times) = film_climb(Pilot {}, turn: 15.0, bearing: 0.0, lean: 0.0)
  screen = Screen.at(picture, times.get(180) else panic("each second has a frame"))
  expect screen.all("url(#glow)").is_empty() and screen.all("M0-52").is_empty()
  expect screen.all("calm").size == 2 and screen.all(palette.wind).is_empty()
}

test "each wind dial points the way that the circles drift" {
  (bearing, _, way) = each(compass)
  pilot = Pilot { wind: vec2(way.x, -way.y).normalize_or_zero().scale(5.0) }
  (picture, times) = film_climb(pilot, turn: 15.0, bearing: 0.0, lean: 0.0)
  from = (words.whole(bearing) + 180) % 360
  for seconds in [times.get(180) else panic("each second has a frame"), 0.0] {
    screen = Screen.at(picture, seconds)
    expect is_along(screen.only(palette.wind).pointing(), way)
    expect screen.all("km/h").all(mark => mark.text == "18 km/h from {from.zero_pad(3)}°")
    expect screen.all("km/h").size == if seconds == 0.0 { 1 } else { 2 }
  }
}

test "each climb shows its own strongest side and its own wind" {
  var pilot = Pilot { wind: vec2(5.0, 0.0) }
  pilot.circle_in_lift(120, turn: 15.0, bearing: 0.0)
  pilot.fly(120)
  pilot.wind = vec2(0.0, -10.0)
  pilot.circle_in_lift(120, turn: 15.0, bearing: 90.0)
  film = Film.of(pilot.flight())
  (scene, strongest, downwind, words_for_wind) = each(
    (film.scenes[0], vec2(0.0, -1.0), vec2(1.0, 0.0), "18 km/h from 270°"),
    (film.scenes[2], vec2(1.0, 0.0), vec2(0.0, 1.0), "36 km/h from 000°"),
  )
  screen = Screen.at(draw(film), F64(scene.moves_at + 2000) / 1000.0)
  expect is_along(screen.only("url(#glow)").origin - middle_of_map(screen), strongest)
  expect is_along(screen.only("M0-52").pointing(), strongest)
  expect is_along(screen.only(palette.wind).pointing(), downwind)
  expect screen.all(words_for_wind).size == 2
}

test "each piece of a spell of circling has its own scene, strongest side and wind" {
  var pilot = Pilot { wind: vec2(5.0, 0.0) }
  pilot.circle_in_lift(121, turn: 15.0, bearing: 0.0)
  pilot.wind = vec2(6.0, 0.0)
  pilot.circle_in_lift(125, turn: 15.0, bearing: 90.0, climb: -2.0)
  film = Film.of(pilot.flight())
  picture = draw(film)
  expect_playable(picture)
  expect film.scenes.size == 2 and Screen.at(picture, 0.0).all("20 km/h from 270°").size == 1
  (scene, title, strongest, words_for_wind) = each(
    (film.scenes[0], "Climb 1", vec2(0.0, -1.0), "18 km/h from 270°"),
    (film.scenes[1], "Wasted circles 1", vec2(1.0, 0.0), "22 km/h from 270°"),
  )
  screen = Screen.at(picture, F64(scene.moves_at + 2000) / 1000.0)
  expect screen.only(`y="36" class="title"`).text == title
  expect map_scale(screen) >= map_scale(Screen.at(picture, 0.0)) * 2.0
  expect is_along(screen.only("url(#glow)").origin - middle_of_map(screen), strongest)
  expect screen.all(words_for_wind).size == 2 and screen.all("North is up").is_empty()
}

test "the glider flies nose first, with north up" {
  (heading, _, way) = each(compass)
  var pilot = Pilot { heading }
  pilot.fly(200)
  picture = picture_of(pilot)
  [early, late] = [2.0, 3.0].map(seconds => Screen.at(picture, seconds).only(`id="glider"`))
    else panic("there are two")
  expect is_along(late.origin - early.origin, way) and is_along(early.pointing(), way)
}

test "the screen shows each stretch and gap in turn, and is enlarged just for circling" {
  var pilot = Pilot { wind: vec2(3.0, 0.0), log_every_ms: each(1000, 4000) }
  pilot.fly(200)
  pilot.fly(120, turn: 15.0, climb: 2.0)
  pilot.fly(200)
  pilot.fly_unlogged(60)
  pilot.fly(200, climb: 1.0)
  pilot.fly(80, turn: -15.0)
  pilot.fly(200)
  picture = draw(Film.of(pilot.flight(), seconds: 30.0))
  whole = map_scale(Screen.at(picture, 0.0))
  var seen = List<Text>(), enlarged = List<Text>(), unseen = List<Text>()
  for tick in 0..60 {
    screen = Screen.at(picture, F64(tick) / 2.0)
    title = screen.only(`y="36" class="title"`).text
    seen.push(title)
    if map_scale(screen) > whole * 10.0 { enlarged.push_unique(title) }
    if not screen.all("drift shows the wind").is_empty() { expect map_scale(screen) > whole * 10.0 }
    if screen.all(`id="glider"`).is_empty() { unseen.push_unique(title) }
  }

  seen.dedup()
  expect seen.join(", ")
    == "The whole flight, Glide 1, Climb 1, Glide 2, Gap 1, Straight climb 1, Wasted circles 1, Glide 3, The whole flight"
  expect enlarged == ["Climb 1", "Wasted circles 1"] and unseen == ["Gap 1"]
}

test "a close-up's scale bar is as long as it says" {
  (picture, climbing) = film_circles(Pilot {}, turn: 20.0, glide_seconds: 0)
  screen = Screen.at(picture, climbing)
  expect screen.only(`x="19" y="450"`).text == "50 m"
  expect screen.only("M14 452").tag.contains("h{words.whole(50.0 * map_scale(screen))}v")
}

test "a glide slopes down on its card" {
  var pilot = Pilot {}
  pilot.fly(200)
  [_, on_card, _] = Screen.at(picture_of(pilot), 2.0).all("stroke='{palette.of_rate(-1.0)}'")
    else panic("the map, the card and the chart each draw it")
  heights = on_card.points().sorted_by(point => point.x).map(point => point.y)
  expect heights.is_sorted() and heights.first() != heights.last()
}

test "wide circles on a short flight are enlarged" {
  (picture, climbing) = film_circles(Pilot {}, turn: 5.0, glide_seconds: 0)
  expect map_scale(Screen.at(picture, climbing)) > map_scale(Screen.at(picture, 0.0)) * 1.5
}

type CirclingRate = Int where 5 <= it <= 30
type Airspeed = Int where 15 <= it <= 45

test "any climb is shown at least twice as large, whatever the size of its circles or the flight" (
  turn: CirclingRate,
  airspeed: Airspeed,
  glide_seconds: u8,
) {
  (picture, climbing) = film_circles(Pilot { airspeed: F64(airspeed) }, F64(turn), glide_seconds)
  enlargement = map_scale(Screen.at(picture, climbing)) / map_scale(Screen.at(picture, 0.0))
  expect enlargement.round_to(4) >= 2.0
}

// Returns the picture, and a second of it that's in the middle of the climb.
fn film_circles(take pilot: Pilot, turn: F64, glide_seconds: Int) -> (Text, F64) {
  pilot.fly(160, turn, climb: 1.0)
  pilot.fly(glide_seconds)
  film = Film.of(pilot.flight())
  (draw(film), F64(film.scenes[0].moves_at + film.scenes[0].stops_at) / 2000.0)
}

// In pixels to a meter.
fn map_scale(screen: Screen) -> F64 { screen.only(`mask="url(#flown)"`).x_axis.length() }

// A tow that circles and has a gap, a glide, a climb, another glide and a landing.
fn whole_day() -> Film {
  var pilot = Pilot { wind: vec2(3.0, 0.0) }
  pilot.wait_and_roll()
  pilot.fly(121, turn: 7.0, climb: 2.0)
  pilot.fly_unlogged(29, climb: 2.0)
  pilot.fly(50, climb: 2.0)
  pilot.fly(100)
  pilot.fly(100, turn: 15.0, climb: 1.0)
  pilot.fly(400)
  pilot.roll_to_stop()
  Film.of(pilot.flight())
}

test "a launch and a landing each have a card, and play like glides even if the tow circled" {
  film = whole_day()
  (title, height, distance, flown_seconds) = each(
    ("Launch 1", "+236 m at +2.0 m/s", "3.0 km", 118),
    ("Landing 1", "-200 m at -0.9 m/s", "5.0 km", 212),
  )
  scene = film.scenes.first_where(one => one.entry.title() == title) else panic("it has a scene")
  expect scene.stops_at - scene.moves_at == flown_seconds * 10
  picture = draw(film)
  expect_playable(picture)
  screen = Screen.at(picture, F64(scene.moves_at + 1100) / 1000.0)
  expect screen.only(`y="36" class="title"`).text == title and screen.all(height).size == 1
  expect screen.all(`class="end"`).map(mark => mark.text).join(", ")
    == if title == "Launch 1" { Text(distance) } else { "{distance}, 0:13:30" }
  expect map_scale(screen).is_near(map_scale(Screen.at(picture, 0.0)), 0.000_001)
}

test "the whole flight's card has room for all nine totals above its wind dial" {
  screen = Screen.at(draw(whole_day()), 0.0)
  rows = screen.all(`class="end"`).map(mark => mark.origin.y)
  expect rows.size == 9 and every k in 1..rows.size { rows[k] - rows[k - 1] >= 20.0 }
  dial = screen.only("r='26'")
  expect rows[8] + 10.0 < dial.origin.y - 26.0 * dial.x_axis.length()
}

test "the map marks a release once, where the last piece of its launch ends" {
  film = whole_day()
  scene = film.scenes.first_where(one => one.entry.title() == "Launch 2") else panic("it has a gap")
  screen = Screen.at(draw(film), F64(scene.stops_at) / 1000.0)
  glider = screen.only(`id="glider"`).origin
  expect (screen.only("stroke='{palette.launch}'").origin - glider).length() < 1.0
  expect (screen.only("Release").origin - glider).length() < 20.0
}

test "every release is marked, even if they're all at one place" {
  flights = each(0, 2, 6)
  var pilot = Pilot {}
  pilot.stand(1)
  for _ in 0..flights {
    pilot.wait_and_roll()
    pilot.fly(20, climb: 5.0)
    pilot.fly(50, climb: -2.0)
    pilot.fly_unlogged(600, climb: 0.0)
    pilot.position = vec2(0.0, 0.0)
  }

  names = Screen.at(picture_of(pilot), 0.0).all("Release")
  expect names.size == flights
  if flights > 0 { expect (names[0].origin.y - names[1].origin.y).abs() > 16.0 }
}

fn picture_of_part(whole: Flight, from: Int, to: Int) -> Text {
  draw(Film.of(whole.cut_to(whole.track.part_between(from, to) else panic("it has readings"))))
}

test "a part's replay plays only the part, with the whole log's times" {
  picture = picture_of_part(whole_day().flight, 300, 500)
  var seen = List<Text>()
  for tick in 0..words.whole(viewer.length(picture) * 2.0) - 1 {
    screen = Screen.at(picture, F64(tick) / 2.0)
    seen.push("{screen.only(`y="36" class="title"`).text}: {screen.only(`y="58"`).text}")
  }

  seen.dedup()
  expect seen == [
    "This part: Where height was gained and lost",
    "Glide 1: 0:05:00 to 0:05:46",
    "Climb 1: 0:05:46 to 0:07:23",
    "Glide 2: 0:07:23 to 0:08:20",
    "This part: Where height was gained and lost",
  ]
  expect not picture.contains("The whole flight") and not picture.contains(">Release<")
}

test "a part's map and chart fit it, as they would a log of just its readings" {
  whole = whole_day().flight
  inside = whole.track.readings.filter(reading => 300_000 <= reading.ms <= 500_000)
  alone = Screen.at(picture_of(Pilot { readings: inside }), 0.0)
  screen = Screen.at(picture_of_part(whole, 300, 500), 0.0)
  expect screen.all("path ") == alone.all("path ") and not alone.all("path ").is_empty()
  expect screen.all(`class="small end"`) == alone.all(`class="small end"`)
  expect map_scale(screen) > map_scale(Screen.at(draw(whole_day()), 0.0)) * 2.0
}

test "a part's chart marks the whole log's minutes, or else its own start" {
  (from, to, expected) =
    each((330, 436, `0:06:00 at x="376", 0:07:00 at x="976"`), (310, 330, `0:05:10 at x="76"`))
  ticks = Screen.at(picture_of_part(whole_day().flight, from, to), 0.0).all(`y="171"`)
  expect ticks.map(tick => "{tick.text} at {tick.tag.words().list()[1]}").join(", ") == expected
}

test "any part makes a replay that plays" (legs: [Leg; 6], from: u8, seconds: u8) {
  whole = Flight.of(generated_flights.flown(legs, begins_standing: true))
  part = whole.track.part_between(Int(from), Int(from) + seconds) else return
  expect_playable(draw(Film.of(whole.cut_to(part))))
}

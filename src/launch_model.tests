// Compares launches and landings with those of a slow, plain model of the rules.
import vectors { vec2 }
import ./activity
import ./circles { Circle }
import ./flight { Flight, Kind }
import ./launches { BadRelease }
import ./pilot { Pilot, creeping }
import ./timeline
import ./track { Track }

pub data Leg { doing: Doing, tens_of_seconds: Tens, slope: Slope }
pub type Doing = straight | slow_turn | quick_turn | stop | unlogged
pub type Tens = Int where 1 <= it <= 9

// What a leg gains. The meters lie on and beside the limits, alone and added up.
pub type Slope = Int where 0 <= it < 12
const leg_meters = [80, 79, 50, 30, 1, 0, 110, -1, -29, -30, -100, -200]

// If the log ends high above all the rest, the glider can stand still anywhere.
pub fn flown(legs: [Leg], begins_standing: Bool, ends_high: Bool = true) -> Track {
  var pilot = Pilot { wind: vec2(2.0, 1.0), log_every_ms: 2000 }
  if begins_standing { pilot.wait_and_roll() }
  for leg in legs {
    seconds = leg.tens_of_seconds * 10
    climb = F64(leg_meters[leg.slope]) / F64(seconds)
    match leg.doing {
      :straight => pilot.fly(seconds, climb: climb)
      :slow_turn => pilot.fly(seconds, 7.5, climb)
      :quick_turn => pilot.fly(seconds, -14.0, climb)
      :stop => pilot.roll(seconds, creeping)
      :unlogged => pilot.fly_unlogged(seconds, climb: climb)
    }
  }

  pilot.fly_unlogged(600, climb: if ends_high { 5.0 } else { -1.0 })
  pilot.fly(10)
  pilot.track()
}

data Model { track: Track, found: List<Circle>, stands: List<Bool> }

fn Model.of(track: Track) -> Model {
  found = circles.find(track)
  labels = activity.label(track, found, activity.first_draft(track))
  Model { track, found, stands: labels.map(doing => doing is :standing) }
}

fn places(first: Int, end: Int) -> List<Int> { List.filled_by(end - first, k => first + k) }

fn Model.takeoffs(self) -> List<Int> {
  places(1, @stands.size).filter(at => @stands[at - 1] and not @stands[at])
}

fn Model.guess(self, takeoff: Int) -> Int? {
  var heights = List<Int>()
  for at in takeoff..@stands.size {
    steps = places(takeoff, at).filter(step => @track.continues_after(step))
    height = steps.sum(step => @track.rise_cm(step, step + 1))
    heights.push(height)
    if heights.any(top => top - height >= 3000) or @stands[at] { break }
    if @found.any(circle => circle.first == at and circle.seconds < 40.0) { break }
  }

  takeoff + try heights.find_where(top => top >= 8000 and heights.max() == top)
}

fn Model.second_start(self, earlier: Int, later: Int) -> Int? {
  between = places(earlier, later + 1)
  low = try between.filter(at => between.all(other => @track.rise_cm(at, other) >= 0)).max()
  if [earlier, later].any(release => @track.rise_cm(low, release) < 8000) { return none }
  if @found.any(circle => places(circle.first, circle.last + 1).has(low)) { return none }
  low
}

// Each launch's first reading and release, or none if a time is refused.
fn Model.launches(self, given: [Int]) -> List<(Int, Int)>? {
  var releases = Map<Int, Int>(), previous: Int? = none
  for seconds in given.sorted() {
    release = try places(0, @stands.size).find_where(at => @track.ms(0, at) >= seconds * 1000)
    var first = @takeoffs().filter(takeoff => takeoff <= release).max() else 0
    if previous is some(earlier) and first <= earlier {
      first = try @second_start(earlier, release)
    }

    if @stands[release] or first == release { return none }
    releases[first] = release
    previous = release
  }

  for takeoff in @takeoffs() {
    if not releases.has(takeoff) and @guess(takeoff) is some(release) {
      releases[takeoff] = release
    }
  }

  releases.map((first, release) => {
    (first, @found.first_where(circle => circle.first < release < circle.last)?.last else release)
  })
}

// The readings from which a step to the next one is in a stretch of this kind.
fn steps_of(flight: Flight, kind: Kind) -> List<Int> {
  flight.stretches
    .filter(stretch => stretch.kind == kind)
    .flat_map(stretch => places(stretch.span.first, stretch.span.last))
}

fn gaps_of(flight: Flight) -> List<timeline.Entry> {
  timeline.entries(flight).filter(entry => entry.content is :gap)
}

type Second = Int where 0 <= it <= 400
type Given = List<Second> where it.size <= 3

test "the launches are the model's, and no release changes the gaps or the wind" (
  legs: [Leg; 10],
  begins_standing: Bool,
  times: Given,
) {
  track = flown(legs, begins_standing)
  (model, guessed) = (Model.of(track), Flight.of(track))
  for count in 0..=times.size {
    given: List<Int> = times[..count].map(seconds => Int(seconds))
    expected = model.launches(given) else {
      expect Flight.of(track, given) fails BadRelease { .. }
      return
    }

    flight = Flight.of(track, given)
    steps = expected.sorted().flat_map(((first, release)) => places(first, release))
    expect steps_of(flight, :launch) == steps.filter(step => track.continues_after(step))
    expect gaps_of(flight) == gaps_of(guessed) and flight.wind() == guessed.wind()
    stops = flight.stretches.filter(stretch => stretch.kind is :standing)
    for takeoff in model.takeoffs() {
      // Only a rise that the stop would have hidden can take its place.
      stopped = (model.stands[..takeoff].find_last_where(stands => not stands) else -1) + 1
      expect stops.any(stop => stop.span.end == takeoff)
        or steps_of(flight, :straight_climb).any(step => stopped <= step < takeoff)
    }
  }
}

test "a stop is a straight climb if the short glide after a release gives it a rise" {
  legs = [(Doing.straight, 1), (Doing.stop, 2), (Doing.straight, 1)].map(
    ((doing, tens_of_seconds)) => Leg { doing, tens_of_seconds, slope: 0 }
  )
  track = flown(legs, begins_standing: false)
  expect steps_of(Flight.of(track), :standing) == places(10, 19)
  expect steps_of(Flight.of(track, [1]), :straight_climb) == places(1, 19)
}

test "the landings are the model's" (legs: [Leg; 10], begins_standing: Bool) {
  flight = Flight.of(flown(legs, begins_standing))
  track = flight.track
  uncut = steps_of(flight, :glide) + steps_of(flight, :landing)
  var expected = List<Int>()
  for stop in flight.stretches.filter(stretch => stretch.kind is :standing) {
    end = stop.span.first
    var first = end
    while uncut.has(first - 1) { first -= 1 }
    if track.rise_cm(end, first) < 3000 { continue }
    cut = places(first, end).filter(at => track.rise_cm(end, at) >= 20_000).max() else first
    expected.append(places(if track.ms(first, cut) < 20_000 { first } else { cut }, end))
  }

  expect steps_of(flight, :landing) == expected
}

test "circling doesn't take in a brief stop just after a release" {
  legs = [
    (Doing.stop, 2),
    (Doing.unlogged, 2),
    (Doing.quick_turn, 4),
    (Doing.stop, 2),
    (Doing.quick_turn, 4),
  ].map(((doing, tens_of_seconds)) => Leg { doing, tens_of_seconds, slope: 0 })
  track = flown(legs, begins_standing: true)

  // The stop also takes the short glide after the release, since a launch takes none.
  expect steps_of(Flight.of(track, [127]), :standing)
    == (steps_of(Flight.of(track), :standing) + places(54, 57)).sorted()
}

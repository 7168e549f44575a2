// Compares launches and landings with those of a slow, plain model of the rules.
import ./activity
import ./circles { Circle }
import ./flight { Flight, Kind }
import ./generated_flights { Leg, flown }
import ./launches { BadRelease }
import ./stretches { places, steps_of }
import ./timeline
import ./track { Track }

data Model { track: Track, found: List<Circle>, stands: List<Bool> }

fn Model.of(track: Track) -> Model {
  found = circles.find(track)
  labels = activity.label(track, found, activity.first_draft(track))
  Model { track, found, stands: labels.map(doing => doing is :standing) }
}

fn Model.takeoffs(self) -> List<Int> {
  places(1, @stands.size).filter(at => @stands[at - 1] and not @stands[at])
}

fn Model.guess(self, takeoff: Int) -> Int? {
  var heights = List<Int>()
  for at in takeoff..@stands.size {
    steps = places(takeoff, at).filter(step => @track.continues_after(step))
    height = steps.sum(step => @track.rise_cm(step, step + 1))
    heights.push(height)
    if heights.any(top => top - height >= 3000) or @stands[at] { break }
    if @found.any(circle => circle.first == at and circle.seconds < 40.0) { break }
  }

  takeoff + try heights.find_where(top => top >= 8000 and heights.max() == top)
}

fn Model.second_start(self, earlier: Int, later: Int) -> Int? {
  between = places(earlier, later + 1)
  low = try between.filter(at => between.all(other => @track.rise_cm(at, other) >= 0)).max()
  if [earlier, later].any(release => @track.rise_cm(low, release) < 8000) { return none }
  if @found.any(circle => places(circle.first, circle.last + 1).has(low)) { return none }
  low
}

// Each launch's first reading and release, or none if a time is refused.
fn Model.launches(self, given: [Int]) -> List<(Int, Int)>? {
  var releases = Map<Int, Int>(), previous: Int? = none
  for seconds in given.sorted() {
    release = try places(0, @stands.size).find_where(at => @track.ms(0, at) >= seconds * 1000)
    var first = @takeoffs().filter(takeoff => takeoff <= release).max() else 0
    if previous is some(earlier) and first <= earlier {
      first = try @second_start(earlier, release)
    }

    if @stands[release] or first == release { return none }
    releases[first] = release
    previous = release
  }

  for takeoff in @takeoffs() {
    if not releases.has(takeoff) and @guess(takeoff) is some(release) {
      releases[takeoff] = release
    }
  }

  releases.map((first, release) => {
    (first, @found.first_where(circle => circle.first < release < circle.last)?.last else release)
  })
}

fn gaps_of(flight: Flight) -> List<timeline.Entry> {
  timeline.entries(flight).filter(entry => entry.content is :gap)
}

type Second = Int where 0 <= it <= 400
type Given = List<Second> where it.size <= 3

test "the launches are the model's, and no release changes the gaps or the wind" (
  legs: [Leg; 10],
  begins_standing: Bool,
  times: Given,
) {
  track = flown(legs, begins_standing)
  (model, guessed) = (Model.of(track), Flight.of(track))
  for count in 0..=times.size {
    given: List<Int> = times[..count].map(seconds => Int(seconds))
    expected = model.launches(given) else {
      expect Flight.of(track, given) fails BadRelease { .. }
      return
    }

    flight = Flight.of(track, given)
    steps = expected.sorted().flat_map(((first, release)) => places(first, release))
    expect steps_of(flight, :launch) == steps.filter(step => track.continues_after(step))
    expect gaps_of(flight) == gaps_of(guessed) and flight.wind() == guessed.wind()
    stops = flight.stretches.filter(stretch => stretch.kind is :standing)
    for takeoff in model.takeoffs() {
      // Only a rise that the stop would have hidden can take its place.
      stopped = (model.stands[..takeoff].find_last_where(stands => not stands) else -1) + 1
      expect stops.any(stop => stop.span.end == takeoff)
        or steps_of(flight, :straight_climb).any(step => stopped <= step < takeoff)
    }
  }
}

test "the landings are the model's" (legs: [Leg; 10], begins_standing: Bool) {
  flight = Flight.of(flown(legs, begins_standing))
  track = flight.track
  uncut = steps_of(flight, :glide) + steps_of(flight, :landing)
  var expected = List<Int>()
  for stop in flight.stretches.filter(stretch => stretch.kind is :standing) {
    end = stop.span.first
    var first = end
    while uncut.has(first - 1) { first -= 1 }
    if track.rise_cm(end, first) < 3000 { continue }
    cut = places(first, end).filter(at => track.rise_cm(end, at) >= 20_000).max() else first
    expected.append(places(if track.ms(first, cut) < 20_000 { first } else { cut }, end))
  }

  expect steps_of(flight, :landing) == expected
}

// What there is to say about a flight, and about each of its stretches.
import unicode
import ./circles { Wind }
import ./flight { Flight, Kind, Stretch }
import ./lift
import ./timeline { Entry }
import ./words

pub data Fact { label: Text, value: Text }

// A glide that loses less than this, in centimeters, has no glide ratio worth giving.
const smallest_loss_cm = 3000

// The whole debrief, as plain text.
pub fn text(flight: Flight) -> Text {
  entries = timeline.entries(flight)
  var rows: List<List<Text>> = [["Start", "Time", "What", "Height", "m/s", "Notes"]]
  for entry in entries { rows.push(row(flight, entry)) }
  totals: List<List<Text>> = summary(flight, entries).map(fact => [fact.label, fact.value])
  unicode.format_table(rows, [:right, :right, :left, :right, :right])
    + "\n{unicode.format_table(totals, [])}\n{about_log(flight)}\n"
}

fn row(flight: Flight, entry: Entry) -> List<Text> {
  var cells: List<Text> = [
    words.clock(flight.track.time_of(entry.from)),
    words.clock(flight.track.seconds(entry.from, entry.to)),
    entry.title(),
  ]

  :stretch(stretch) = entry.content else return cells + ["", "", gap_note(flight, entry)]
  cells.push(words.height_change(flight.rise_cm(stretch)))
  cells.push(flight.track.climb_rate(entry.from, entry.to).map(rate => words.rate(rate)) else "")
  notes = facts(flight, stretch).map(fact => "{fact.label.lower_ascii()} {fact.value}")
  if not notes.is_empty() { cells.push(notes.join(", ")) }
  cells
}

pub fn gap_note(flight: Flight, gap: Entry) -> Text {
  "{words.height_change(flight.track.rise_cm(gap.from, gap.to))} that isn't counted"
}

pub fn about_log(flight: Flight) -> Text {
  kept = flight.track.readings.size.with_noun("reading", "readings")
  left_out = flight.track.left_out_count.map(count => " {count.with_commas()} left out,") else ""
  "{kept} kept,{left_out} and {flight.track.removed_count} removed as wild or repeated."
}

// What's worth knowing of a stretch, beyond its time and height.
pub fn facts(flight: Flight, stretch: Stretch) -> List<Fact> {
  match stretch.kind {
    :climb | :wasted_circles => circling_facts(flight, stretch)
    :glide | :straight_climb => straight_facts(flight, stretch)
    :launch => [distance_fact(flight, stretch)]
    :landing => landing_facts(flight, stretch)
    :standing => []
  }
}

fn circling_facts(flight: Flight, stretch: Stretch) -> List<Fact> {
  flown = flight.circles_in(stretch)
  side = lift.strongest(lift.rates_by_side(flight.track, flown)).map(best => best.side.title)
  [
    Fact { label: "Circles", value: "{flown.size}" },
    Fact { label: "Strongest side", value: side else "none" },
    wind_fact(Wind.of(flown)),
  ]
}

fn straight_facts(flight: Flight, stretch: Stretch) -> List<Fact> {
  var found: List<Fact> = [distance_fact(flight, stretch)]
  if glide_ratio(flight, stretch) is some(ratio) {
    found.push(Fact { label: "Glide ratio", value: "{words.whole(ratio)}:1" })
  }

  found
}

fn landing_facts(flight: Flight, stretch: Stretch) -> List<Fact> {
  var found: List<Fact> = [distance_fact(flight, stretch)]
  if flight.flight_seconds(stretch) is some(seconds) {
    found.push(Fact { label: "Flight time", value: words.clock(seconds) })
  }

  found
}

fn distance_fact(flight: Flight, stretch: Stretch) -> Fact {
  Fact { label: "Distance", value: words.distance(meters_flown(flight, stretch)) }
}

fn wind_fact(wind: Wind?) -> Fact {
  Fact { label: "Wind", value: wind.map(air => words.wind(air)) else "unknown: no complete circle" }
}

// Along the track, over the ground. Measuring a second at a time keeps a fast log's noise out.
fn meters_flown(flight: Flight, stretch: Stretch) -> F64 {
  var meters = 0.0, at = stretch.span.first
  while at < stretch.span.last {
    next = min(flight.track.look_ahead(at, 1000), stretch.span.last)
    meters += flight.track.offset(at, next).length()
    at = next
  }

  meters
}

fn glide_ratio(flight: Flight, stretch: Stretch) -> F64? {
  lost_cm = -flight.rise_cm(stretch)
  if lost_cm < smallest_loss_cm { return none }
  meters_flown(flight, stretch) * 100.0 / F64(lost_cm)
}

// Where the height came from, and where it went.
pub fn summary(flight: Flight, entries: [Entry]) -> List<Fact> {
  var found: List<Fact> = [
    Fact { label: "Climbed", value: words.height_change(flight.climbed_cm()) },
    total(flight, :glide, "Glides"),
    total(flight, :wasted_circles, "Wasted circles"),
  ]

  if flight.has(:launch) { found.insert(0, total(flight, :launch, "Launches")) }
  if flight.has(:landing) { found.push(total(flight, :landing, "Landings")) }
  if best_climb(flight, entries) is some(fact) { found.push(fact) }
  if steepest_glide(flight, entries) is some(fact) { found.push(fact) }
  gaps = entries.filter(entry => entry.content is :gap)
  if not gaps.is_empty() {
    seconds = gaps.sum(gap => flight.track.seconds(gap.from, gap.to))
    found.push(Fact { label: "Gaps", value: "{gaps.size}, lasting {words.clock(seconds)}" })
  }

  found + [wind_fact(flight.wind())]
}

fn total(flight: Flight, kind: Kind, label: Str) -> Fact {
  stretches = flight.stretches.filter(stretch => stretch.kind == kind)
  Fact { label, value: words.height_change(stretches.sum(stretch => flight.rise_cm(stretch))) }
}

fn best_climb(flight: Flight, entries: [Entry]) -> Fact? {
  climbs = entries.filter_map(entry => {
    if entry.content is not :stretch(Stretch { kind: :climb, .. }) { return none }
    (entry, try flight.track.climb_rate(entry.from, entry.to))
  })

  (best, rate) = try climbs.max_by(climb => climb.1)
  Fact { label: "Best climb", value: "{best.title()}, at {words.rate(rate)} m/s" }
}

// A pilot throws height away on purpose to land. So this leaves out the last glide, and any that
// ends in standing still. A landing counts as the end of the glide that it was cut from.
fn steepest_glide(flight: Flight, entries: [Entry]) -> Fact? {
  glides = entries.filter_map(entry => {
    if entry.content is :stretch(stretch) and stretch.kind is :glide | :landing {
      (entry, stretch)
    } else {
      none
    }
  })

  endings = flight.stretches.filter(stretch => stretch.kind is :landing | :standing)
  stops = Set.of(endings.map(stretch => stretch.span.first))
  ratios = glides.first_items(max(glides.size - 1, 0))
    .filter(((entry, _)) => not stops.has(entry.to))
    .filter_map(((entry, stretch)) => (entry, try glide_ratio(flight, stretch)))
  (worst, ratio) = try ratios.min_by(glide => glide.1)
  Fact { label: "Steepest glide", value: "{worst.title()}, at {words.whole(ratio)}:1" }
}

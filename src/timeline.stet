// A flight's stretches and gaps in one list, as the debrief and the replay both show them.
import ./flight { Flight, Stretch }

pub type Content = stretch(Stretch) | gap

// It runs from the reading `from` to the reading `to`. `number` counts the entries of its kind.
pub data Entry { content: Content, from: Int, to: Int, number: Int }

// If there's a gap after the reading `at`, it's in the list.
pub spec fn shows_any_gap(flight: Flight, listed: [Entry], at: Int) -> Bool {
  flight.track.continues_after(at)
    or listed.any(entry => entry.content is :gap and entry.from == at and entry.to == at + 1)
}

// A stretch runs between its own readings, and a gap is one that the log has.
spec fn is_true(flight: Flight, entry: Entry) -> Bool {
  0 <= entry.from <= entry.to < flight.track.readings.size and match entry.content {
    :stretch(stretch) => entry.from == stretch.span.first and entry.to == stretch.span.last
    :gap => entry.to == entry.from + 1 and not flight.track.continues_after(entry.from)
  }
}

// The entries run from the first reading to `end`, each from where the one before it ended. That
// leaves no room to repeat a gap or to move one.
spec fn runs_to(listed: [Entry], end: Int) -> Bool {
  (listed.last()?.to else 0) == end and every k, entry in listed {
    entry.from == if k == 0 { 0 } else { listed[k - 1].to }
  }
}

spec fn stretches_in(listed: [Entry]) -> [Stretch] {
  listed.flat_map(entry => if entry.content is :stretch(stretch) { [stretch] } else { [] })
}

pub fn entries(flight: Flight) -> List<Entry> {
  // Each stretch is listed once, in order.
  claim stretches_in(result) == flight.stretches
  claim every entry in result { is_true(flight, entry) }
  claim runs_to(result, flight.track.readings.size - 1)
  claim every at in 0..flight.track.readings.size - 1 { shows_any_gap(flight, result, at) }

  var listed = List<Entry>(), counts = Map<Int, Int>(), gap_count = 0
  for index, stretch in flight.stretches {
    invariant every at in 0..(if index == 0 { 0 } else { flight.stretches[index - 1].span.end }) {
      at == flight.track.readings.size - 1 or shows_any_gap(flight, listed, at)
    }

    invariant stretches_in(listed) == flight.stretches[..index]
    invariant every entry in listed { is_true(flight, entry) }
    invariant runs_to(
      listed,
      min(flight.stretches.get(index - 1)?.span.end else 0, flight.track.readings.size - 1),
    )

    edit number = counts.get_or_insert(Int(stretch.kind), 0)
    number += 1
    listed.push(Entry {
      content: :stretch(stretch),
      from: stretch.span.first,
      to: stretch.span.last,
      number,
    })

    if flight.gap_after(stretch) is some((from, to)) {
      gap_count += 1
      listed.push(Entry { content: :gap, from, to, number: gap_count })
    }
  }

  listed
}

pub fn Entry.is_circling(self) -> Bool {
  @content is :stretch(stretch) and stretch.kind.is_circling
}

pub fn Entry.title(self) -> Text {
  match @content {
    :stretch(stretch) => "{stretch.kind.title} {@number}"
    :gap => "Gap {@number}"
  }
}

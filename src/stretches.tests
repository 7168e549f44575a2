// Ways for a test to read a flight's stretches.
import ./flight { Flight, Kind }

pub fn kinds(flight: Flight) -> List<Kind> { flight.stretches.map(stretch => stretch.kind) }

// Each stretch's kind, and the meters that it gained, to the centimeter.
pub fn gains(flight: Flight) -> List<(Kind, F64)> {
  flight.stretches.map(stretch => (stretch.kind, F64(flight.rise_cm(stretch)) / 100.0))
}

pub fn places(first: Int, end: Int) -> List<Int> { List.filled_by(end - first, k => first + k) }

// The readings from which a step to the next one is in a stretch of this kind.
pub fn steps_of(flight: Flight, kind: Kind) -> List<Int> {
  flight.stretches
    .filter(stretch => stretch.kind == kind)
    .flat_map(stretch => places(stretch.span.first, stretch.span.last))
}

// Ways for a test to read a flight's stretches.
import ./flight { Flight, Kind }

pub fn kinds(flight: Flight) -> List<Kind> { flight.stretches.map(stretch => stretch.kind) }

// Each stretch's kind, and the meters that it gained, to the centimeter.
pub fn gains(flight: Flight) -> List<(Kind, F64)> {
  flight.stretches.map(stretch => (stretch.kind, F64(flight.rise_cm(stretch)) / 100.0))
}

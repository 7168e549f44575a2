// How amounts are written for the pilot.
import ./circles { Wind }

// Rounds half away from zero.
pub fn whole(amount: F64) -> Int {
  amount.round().to_int() else panic("a flight's amounts are finite")
}

pub fn clock(seconds: F64) -> Text { whole_clock(whole(seconds)) }

pub fn whole_clock(total: Int) -> Text {
  "{total / 3600}:{(total / 60 % 60).zero_pad(2)}:{(total % 60).zero_pad(2)}"
}

pub fn height(cm: Int) -> Text { "{whole(F64(cm) / 100.0).with_commas()} m" }

pub fn height_change(cm: Int) -> Text {
  if cm >= 50 { "+{height(cm)}" } else { height(cm) }
}

// Takes meters a second, and leaves out the unit.
pub fn rate(climb_rate: F64) -> Text {
  tenths = whole(climb_rate * 10.0)
  sign = if tenths > 0 { "+" } else if tenths < 0 { "-" } else { "" }
  "{sign}{tenths.abs() / 10}.{tenths.abs() % 10}"
}

pub fn distance(meters: F64) -> Text {
  if meters < 999.5 { "{whole(meters)} m" } else { "{(meters / 1000.0).to_fixed(1)} km" }
}

// The direction of a very light wind would only be noise.
pub fn is_calm(air: Wind) -> Bool { air.velocity.length() * 3.6 < 2.0 }

pub fn wind(air: Wind) -> Text {
  if is_calm(air) { return "calm" }
  "{whole(air.velocity.length() * 3.6)} km/h from {air.from_bearing().zero_pad(3)}°"
}

expect clock(3599.6) == "1:00:00" and clock(65.0) == "0:01:05"
expect height_change(123_450) == "+1,235 m" and height_change(-150) == "-2 m"
expect height_change(49) == "0 m" and height_change(-49) == "0 m"
expect rate(1.96) == "+2.0" and rate(-0.44) == "-0.4" and rate(-0.04) == "0.0"
expect distance(999.0) == "999 m" and distance(12_340.0) == "12.3 km"

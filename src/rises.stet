// Height that's gained without circles, as on tow, along a ridge or in weak lift.
import ./track { Track }

const smallest_rise_cm = 8000
const ending_dip_cm = 3000

// It runs from the last of its lowest readings to the first of its highest.
pub data Rise { low: Int, high: Int }

spec fn height_cm(track: Track, at: Int) -> Int { track.readings.get(at)?.altitude_cm else 0 }

// None of the readings `from..=to` is 30 m or more below an earlier one of them.
spec fn has_no_dip(track: Track, from: Int, to: Int) -> Bool {
  every later in from..=to {
    every earlier in from..later { height_cm(track, earlier) - height_cm(track, later) < 3000 }
  }
}

// The glider gained 80 m or more, with no dip on the way.
spec fn is_rise(track: Track, from: Int, to: Int) -> Bool {
  from < to
    and height_cm(track, to) - height_cm(track, from) >= 8000
    and has_no_dip(track, from, to)
}

// There's such a rise somewhere in the readings `first..=last`.
pub spec fn has_rise(track: Track, first: Int, last: Int) -> Bool {
  any from in first..=last {
    any to in first..=last { is_rise(track, from, to) }
  }
}

// Returns the rises of 80 m or more in the readings `first..=last`, in order.
pub fn find(track: Track, first: Int, last: Int) -> List<Rise> {
  var found = List<Rise>(), low = first, high = first
  for at in first + 1..last + 1 {
    if track.rise_cm(high, at) <= -ending_dip_cm or track.rise_cm(low, at) <= 0 {
      if track.rise_cm(low, high) >= smallest_rise_cm { found.push(Rise { low, high }) }
      low = at
      high = at
    } else if track.rise_cm(high, at) > 0 {
      high = at
    }
  }

  if track.rise_cm(low, high) >= smallest_rise_cm { found.push(Rise { low, high }) }
  found
}

// Height that's gained without circles, as along a ridge or in weak lift.
import ./track { Track }

const smallest_rise_cm = 8000
const ending_dip_cm = 3000

// It runs from the last of its lowest readings to the first of its highest.
pub data Rise { low: Int, high: Int }

spec fn height_cm(track: Track, at: Int) -> Int { track.readings.get(at)?.altitude_cm else 0 }

// None of the readings `from..=to` is 30 m or more below an earlier one of them.
spec fn has_no_dip(track: Track, from: Int, to: Int) -> Bool {
  every later in from..=to {
    every earlier in from..later { height_cm(track, earlier) - height_cm(track, later) < 3000 }
  }
}

// The glider gained 80 m or more, with no dip on the way.
pub spec fn is_rise(track: Track, from: Int, to: Int) -> Bool {
  from < to
    and height_cm(track, to) - height_cm(track, from) >= 8000
    and has_no_dip(track, from, to)
}

// There's such a rise somewhere in the readings `first..=last`.
pub spec fn has_rise(track: Track, first: Int, last: Int) -> Bool {
  any from in first..=last {
    any to in first..=last { is_rise(track, from, to) }
  }
}

pub spec fn overlaps(found: [Rise], from: Int, to: Int) -> Bool {
  any rise in found { from < rise.high and rise.low < to }
}

// Returns the rises of 80 m or more in the readings `first..=last`, in order.
pub fn find(track: Track, first: Int, last: Int) -> List<Rise> {
  require 0 <= first <= last < track.readings.size
  claim every rise in result {
    first <= rise.low and rise.high <= last and is_rise(track, rise.low, rise.high)
  }

  claim every k in 1..result.size { result[k - 1].high < result[k].low }
  claim every from in first..=last {
    every to in first..=last {
      if is_rise(track, from, to) { overlaps(result, from, to) }
    }
  }

  var found = List<Rise>(), low = first, high = first
  for at in first + 1..last + 1 {
    invariant first <= low <= high < at and has_no_dip(track, low, at - 1)
    invariant every other in low..at { height_cm(track, other) <= height_cm(track, high) }
    invariant every rise in found {
      first <= rise.low and rise.high < low and is_rise(track, rise.low, rise.high)
    }

    invariant every from in first..at {
      if has_no_dip(track, from, at - 1) { height_cm(track, low) <= height_cm(track, from) }
    }

    invariant every from in first..at {
      every to in first..at {
        if is_rise(track, from, to) {
          overlaps(found, from, to)
            or (from < high and low < to and height_cm(track, high) - height_cm(track, low) >= 8000)
        }
      }
    }

    if track.rise_cm(high, at) <= -ending_dip_cm or track.rise_cm(low, at) <= 0 {
      if track.rise_cm(low, high) >= smallest_rise_cm { found.push(Rise { low, high }) }
      low = at
      high = at
    } else if track.rise_cm(high, at) > 0 {
      high = at
    }
  }

  if track.rise_cm(low, high) >= smallest_rise_cm { found.push(Rise { low, high }) }
  found
}

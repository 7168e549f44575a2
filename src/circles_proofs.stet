// The terms and lemmas with which circles.stet proves that it misses no circle.
part of circles

proof fn turns_add_up(track: Track, turned: [Int], from: Int, to: Int, hand: Hand) {
  decreases max(to - from, 0)
  claim if keeps_turning(track, turned, from, to, hand) {
    4 * (track.readings[to].ms - track.readings[from].ms)
      <= 1000 * degrees_toward(turned, from, to, hand)
  }

  if from < to { turns_add_up(track, turned, from, to - 1, hand) }
}

// No full turn that may be a circle starts before `at` and ends after it.
spec fn are_closed(turned: [Int], hands: [Hand?], found: [Circle], at: Int) -> Bool {
  every first in 0..at {
    every last in at + 1..turned.size {
      if hands.get(first) is some(some(hand)) and may_start(hands, found, first) {
        not is_full_turn(turned, hands, first, last, hand)
      }
    }
  }
}

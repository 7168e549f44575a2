// Judges a path that leaves out readings around a jump, which is a step that no glider could fly.
//
// The limits of what a glider can fly are no help there. Leave out a few seconds of a burst, and it
// could reach the rest. So across a jump, the path is held to ordinary flight.
import vectors { vec2 }
import ./flyable { can_fly }
import ./reading { Reading, Vector }

// How far ordinary flight strays from its trend, in meters a second.
const ordinary_speed = 40.0
const ordinary_vertical_speed = 3.0

// Up to this many meters up or down is never doubted, since a winch gives that in a few seconds.
const undoubted_height = 120.0

// Jumps are in one spell if the readings between them last no longer than this.
const longest_burst_seconds = 60.0

// A steady motion, in meters a second.
data Trend { velocity: Vector = vec2(0.0, 0.0), climb_rate: F64 = 0.0 }

// It's from the reading at `ms`. The trend is from just before its spell to just after.
pub type Jump { ms: Int, trend: Trend }

// Returns the jumps in order, apart from any that's alone in its spell, and so encloses nothing.
pub fn find(readings: [Reading]) -> List<Jump> {
  var spells = List<List<Int>>()
  for at in 0..readings.size - 1 {
    if can_fly(readings[at], readings[at + 1]) { continue }
    if spells.last()?.last() is some(previous)
        and readings[previous + 1].seconds_to(readings[at]) <= longest_burst_seconds {
      spells[spells.size - 1].push(at)
    } else {
      spells.push([at])
    }
  }

  spells.filter(spell => spell.size > 1).flat_map(spell => {
    trend = Trend.between(readings[spell[0]], readings[spell[spell.size - 1] + 1])
    spell.map(at => Jump { ms: readings[at].ms, trend })
  })
}

fn Trend.between(from: Reading, to: Reading) -> Trend {
  // If one of these is wild, they say nothing of how the glider moved.
  if not can_fly(from, to) { return Trend {} }
  seconds = from.seconds_to(to)
  Trend {
    velocity: from.offset_to(to).scale(1.0 / seconds),
    climb_rate: (to.altitude() - from.altitude()) / seconds,
  }
}

pub fn first_between(found: [Jump], from: Reading, to: Reading) -> Jump? {
  jump = try found.get(found.partition_point(one => one.ms < from.ms))
  if jump.ms < to.ms { jump } else { none }
}

// How many more seconds ordinary flight would need between two readings, if a jump parts them.
pub fn seconds_lacking(found: [Jump], from: Reading, to: Reading) -> F64 {
  jump = first_between(found, from, to) else return 0.0

  // A spell that begins or ends with a wild reading has a false trend, so having none will do too.
  needed = min(jump.trend.seconds_to_stray(from, to), Trend {}.seconds_to_stray(from, to))
  max(needed - from.seconds_to(to), 0.0)
}

// How long ordinary flight takes to get as far from the trend as the second reading is.
fn Trend.seconds_to_stray(self, from: Reading, to: Reading) -> F64 {
  seconds = from.seconds_to(to)
  sideways = (from.offset_to(to) - @velocity.scale(seconds)).length() - flyable.position_error
  vertical = (to.altitude() - from.altitude() - @climb_rate * seconds).abs()
  max(
    sideways / ordinary_speed,
    if vertical > undoubted_height { vertical / ordinary_vertical_speed } else { 0.0 },
  )
}

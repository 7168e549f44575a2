// Decides what the map shows. The map's units are meters.
import vectors { vec2 }
import ./reading { Vector }
import ./svg { Point }
import ./track { Track }

// The map's size in the picture.
pub const size = vec2(780.0, 470.0)

// `scale` is in meters to a pixel.
pub data View { center: Point, scale: F64 }

// North is up.
pub fn on_map(vector: Vector) -> Point { vec2(vector.x, -vector.y) }

// Where a reading is on the map, to the meter.
pub fn place(track: Track, index: Int) -> Point {
  on_map(track.offset(track.readings.size / 2, index)).map(meters => meters.round())
}

pub fn View.corner(self) -> Point { @center - size.scale(@scale / 2.0) }

// The whole flight, with a margin.
pub fn overview(track: Track) -> View {
  var low = place(track, 0), high = low
  for index in 0..track.readings.size {
    low = low.min(place(track, index))
    high = high.max(place(track, index))
  }

  fit = (high - low).over(size - vec2(110.0, 110.0))
  View { center: low.mix(high, 0.5), scale: max(fit.max_abs_component(), 2.0) }
}

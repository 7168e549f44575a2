// What's been found in a track, on the way to dividing it into stretches.
import ./activity { Activity }
import ./circles { Circle }
import ./track { Track }

// There's a label for each of the track's readings, and each takeoff is the index of one.
pub data Survey { track: Track, circles: List<Circle>, labels: List<Activity>, takeoffs: List<Int> }

#!/bin/sh
# Runs 15 hours of flying, logged ten times a second, through the built program. Each 10 minutes has
# a glide that loses 360 m and a climb that wins it back, in a wind of 18 km/h from the west.
set -eu

awk 'BEGIN {
  print "time,lat,lon,alt"
  z = 1000
  for (tick = 0; tick <= 540000; tick++) {
    printf "%.1f,%.7f,%.7f,%.2f\n", tick / 10, 1 + y / 111195, 8 + x / 111195, z
    if (tick % 6000 < 3600) { z -= 0.1 } else { z += 0.15; heading += 0.025 }
    x += 2.5 * sin(heading) + 0.5
    y += 2.5 * cos(heading)
  }
}' > long.csv

"$PROGRAM" report long.csv > report
tail -n 8 report
grep -q '540,001 readings kept, and 0 removed' report
grep -q '^Wind  *18 km/h from 270°' report
[ "$(grep -c ' Climb [0-9]* ' report)" = 90 ]

"$PROGRAM" replay long.csv -o long.svg
python3 -c 'import xml.dom.minidom; xml.dom.minidom.parse("long.svg")'
grep -q '>Climb 90<' long.svg

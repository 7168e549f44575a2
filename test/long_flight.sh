#!/bin/sh
# Runs 15 hours of flying, logged ten times a second, through the built program. Each 10 minutes has
# a glide that loses 360 m and a climb that wins it back, in a wind of 18 km/h from the west.
set -eu

awk 'BEGIN {
  print "time,lat,lon,alt"
  z = 1000
  for (tick = 0; tick <= 540000; tick++) {
    printf "%.1f,%.7f,%.7f,%.2f\n", tick / 10, 1 + y / 111195, 8 + x / 111195, z
    if (tick % 6000 < 3600) { z -= 0.1 } else { z += 0.15; heading += 0.025 }
    x += 2.5 * sin(heading) + 0.5
    y += 2.5 * cos(heading)
  }
}' > long.csv

"$PROGRAM" report long.csv > report
tail -n 8 report
grep -q '540,001 readings kept, and 0 removed' report
grep -q '^Wind  *18 km/h from 270°' report
[ "$(grep -c ' Climb [0-9]* ' report)" = 90 ]

"$PROGRAM" replay long.csv -o long.svg
python3 -c 'import xml.dom.minidom; xml.dom.minidom.parse("long.svg")'
grep -q '>Climb 90<' long.svg

# The same flight, after a wait and a tow from 400 m, and before a landing there.
awk -F, 'NR == 1 {
  print
  for (second = -260; second < 0; second++) {
    towed = second < -200 ? -200 : second
    printf "%d,%.7f,8,%d\n", 260 + second, 1 + 25 * towed / 111195, 1000 + 3 * towed
  }
}
NR > 1 { time = 260 + $1; lat = $2; lon = $3; printf "%.1f,%s,%s,%s\n", time, lat, lon, $4 }
END {
  for (second = 1; second <= 260; second++) {
    flown = second > 200 ? 200 : second
    printf "%d,%.7f,%s,%d\n", time + second, lat + 25 * flown / 111195, lon, 1000 - 3 * flown
  }
}' long.csv > day.csv

"$PROGRAM" report day.csv > report
grep -q '^Launches  *+600 m' report
grep -q ' Landing 1 .* flight time 15:06:49' report
[ "$(grep -c ' Climb [0-9]* ' report)" = 90 ]

"$PROGRAM" replay day.csv --release 10:06:00 -o day.svg
python3 -c 'import xml.dom.minidom; xml.dom.minidom.parse("day.svg")'
grep -q '>0:01:00 to 10:06:00<' day.svg
grep -q '>Release<' day.svg

# An hour of it, and then a part that begins on tow.
"$PROGRAM" report day.csv --from 7:04:20 --to 8:04:20 > report
grep -q '^7:04:20 .* Glide 1 ' report
grep -q '^36,001 readings kept, 504,520 left out, and 0 removed' report
grep -q '^Wind  *18 km/h from 270°' report
[ "$(grep -c ' Climb [0-9]* ' report)" = 6 ]

"$PROGRAM" replay day.csv --from 0:02:00 -o part.svg
python3 -c 'import xml.dom.minidom; xml.dom.minidom.parse("part.svg")'
grep -q '>Launch 1<' part.svg
grep -q '>0:02:00 to 0:04:20<' part.svg
grep -q '>Climb 90<' part.svg

# In the second minute of every glide, two readings in three are 200 to 500 m too high.
awk -F, -v OFS=, '
  NR > 1 && int($1 / 60) % 10 == 1 && NR % 3 { $4 += 200 + NR * NR % 301; print; next }
  { print; print > "good.csv" }' long.csv > bursts.csv
"$PROGRAM" report good.csv | sed 's/and 0 removed/and 36000 removed/' > expected
"$PROGRAM" report bursts.csv | cmp - expected

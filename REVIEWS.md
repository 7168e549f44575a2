# Reviews

## 2027-01-08, at d071dac

One bug was found.

### What was tried
- About 4,900 parts of 700 simulated days, with noise, gaps and releases, each against a log of just
  its readings. About 180 differed, and those that I read had cut a launch. Every replay was
  well-formed, with its keys in order, and I looked at three in Chromium.
- 600 parts of IGC thermals with a known wind and side. Every side was right, and no wind was out by
  over 2.4 km/h.
- Malformed, huge, reversed and repeated options; fractional times, midnight and the date line; logs
  that were cut short, reversed, doubled or joined; `-o` through links; and a replay piped back in.
- 15 hours at ten readings a second, as 48 flights, one climb or all standing. No run took over 2 s.

### Bug: a part that begins on one tow can count a later tow as a climb
The pilot is towed up from 400 m, lands at a field at 600 m, stands there, is towed up again at
0:09:40, and flies home.

    awk 'function leg(n, v, c) {
        while (n--) { y += v; z += c; printf "%d,%.6f,8,%d\n", ++t, 47 + y / 111195, z } }
      BEGIN { print "time,lat,lon,alt\n0,47,8,400"; z = 400
        leg(60,0,0); leg(200,25,3); leg(200,25,-2); leg(10,5,0); leg(100,0,0)
        leg(10,5,0); leg(200,25,3); leg(400,25,-2); leg(60,0,0) }' > hill.csv
    glider report hill.csv --from 0:01:00 --to 0:15:00

**The right answer** has a launch of +600 m at 0:09:40, and "Climbed 0 m". The part shows the glider
standing still until then, so that's a takeoff, and rule 13 says that its tow isn't climbing. A log of
just these readings has that launch, and README.md says that only the launch that's cut carries over.
With `--from 0:00:00` or `--from 0:05:00`, the program does show it as a launch.

**The program** exits with 0 and no warning, and prints:

    0:07:55  0:01:45  Standing still 1     0 m   0.0
    0:09:40  0:03:20  Straight climb 1  +600 m  +3.0  distance 5.0 km
    ...
    Climbed         +600 m

Adding `--release 0:13:00`, the true end of that tow, makes the first flight, its landing and the
stop into one launch of 12 minutes.

### For the owner to decide
These follow the rules in NOTES.md, but each could mislead a pilot, with no warning.

1. **A part inherits the whole log's wrong launch.** This is the cost of the open question in
   NOTES.md, since the ticket asks for a log of just the part's readings. After a tow of 300 m into
   600 m of ridge lift, a part that begins 90 s after the real release shows "Launch +510 m" and
   "Climbed 0 m". A log of just those readings has a straight climb of +510 m.
2. **A part of a wave flight can lose its climb.** The full report has a straight climb of +1,112 m,
   with two minutes of hovering in it. A part that begins just before those has standing still, then
   "Launch +901 m", and "Climbed 0 m", although the whole log shows that this is 1,000 m up.
3. **A recorder that's off between flights joins them.** If it logs no standing still there, the
   second tow is a straight climb, and the flight time covers both flights. Both releases together are
   refused. With just the second, the first flight is all launch, even in a part that ends before the
   second begins: its climb of +396 m is gone, and it reads "Launch 1, 0 m". A stop at a field over
   100 m above both ends of the log also joins two flights, as in the full report of hill.csv.
4. **Copying a flight's own times loses its landing.** With `--from` at the launch and `--to` at the
   stop, the landing's 200 m count against the glides, and there's no flight time. A log that ends
   3 s after the stop loses its landing too.
5. **A part that ends on tow marks "Release"** on the map where there was none, as in
   `glider invent | glider replay - --from 0:01:10 --to 0:01:50`.
6. **An IGC file's date is ignored.** Of two days' files joined into one, flights at the same time of
   day cost one of them (971 readings "removed as wild or repeated"), and otherwise the days can
   change places and share one wind. A log of over 12 hours that's there twice doubles every total.

I also saw these limits, which the owner has already accepted, behave as README.md says: a tug that
circles tightly, a barometer that fails or drifts, a flyable spike, and the wrong side at a reading
every 8 seconds.

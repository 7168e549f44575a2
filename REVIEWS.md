# Reviews

## 2027-01-08, at d071dac

One bug was found.

### What was tried
- About 4,900 parts of 700 simulated days, with noise, gaps and releases, each against a log of just
  its readings. About 180 differed, and those that I read had cut a launch. Every replay was
  well-formed, with its keys in order, and I looked at three in Chromium.
- 600 parts of IGC thermals with a known wind and side. Every side was right, and no wind was out by
  over 2.4 km/h.
- Malformed, huge, reversed and repeated options; fractional times, midnight and the date line; logs
  that were cut short, reversed, doubled or joined; `-o` through links; and a replay piped back in.
- 15 hours at ten readings a second, as 48 flights, one climb or all standing. No run took over 2 s.

### Bug: a part that begins on one tow can count a later tow as a climb
The pilot is towed up from 400 m, lands at a field at 600 m, stands there, is towed up again at
0:09:40, and flies home.

    awk 'function leg(n, v, c) {
        while (n--) { y += v; z += c; printf "%d,%.6f,8,%d\n", ++t, 47 + y / 111195, z } }
      BEGIN { print "time,lat,lon,alt\n0,47,8,400"; z = 400
        leg(60,0,0); leg(200,25,3); leg(200,25,-2); leg(10,5,0); leg(100,0,0)
        leg(10,5,0); leg(200,25,3); leg(400,25,-2); leg(60,0,0) }' > hill.csv
    glider report hill.csv --from 0:01:00 --to 0:15:00

**The right answer** has a launch of +600 m at 0:09:40, and "Climbed 0 m". The part shows the glider
standing still until then, so that's a takeoff, and rule 13 says that its tow isn't climbing. A log of
just these readings has that launch, and README.md says that only the launch that's cut carries over.
With `--from 0:00:00` or `--from 0:05:00`, the program does show it as a launch.

**The program** exits with 0 and no warning, and prints:

    0:07:55  0:01:45  Standing still 1     0 m   0.0
    0:09:40  0:03:20  Straight climb 1  +600 m  +3.0  distance 5.0 km
    ...
    Climbed         +600 m

Adding `--release 0:13:00`, the true end of that tow, makes the first flight, its landing and the
stop into one launch of 12 minutes.

### For the owner to decide
These follow the rules in NOTES.md, but each could mislead a pilot, with no warning.

1. **A part inherits the whole log's wrong launch.** This is the cost of the open question in
   NOTES.md, since the ticket asks for a log of just the part's readings. After a tow of 300 m into
   600 m of ridge lift, a part that begins 90 s after the real release shows "Launch +510 m" and
   "Climbed 0 m". A log of just those readings has a straight climb of +510 m.
2. **A part of a wave flight can lose its climb.** The full report has a straight climb of +1,112 m,
   with two minutes of hovering in it. A part that begins just before those has standing still, then
   "Launch +901 m", and "Climbed 0 m", although the whole log shows that this is 1,000 m up.
3. **A recorder that's off between flights joins them.** If it logs no standing still there, the
   second tow is a straight climb, and the flight time covers both flights. Both releases together are
   refused. With just the second, the first flight is all launch, even in a part that ends before the
   second begins: its climb of +396 m is gone, and it reads "Launch 1, 0 m". A stop at a field over
   100 m above both ends of the log also joins two flights, as in the full report of hill.csv.
4. **Copying a flight's own times loses its landing.** With `--from` at the launch and `--to` at the
   stop, the landing's 200 m count against the glides, and there's no flight time. A log that ends
   3 s after the stop loses its landing too.
5. **A part that ends on tow marks "Release"** on the map where there was none, as in
   `glider invent | glider replay - --from 0:01:10 --to 0:01:50`.
6. **An IGC file's date is ignored.** Of two days' files joined into one, flights at the same time of
   day cost one of them (971 readings "removed as wild or repeated"), and otherwise the days can
   change places and share one wind. A log of over 12 hours that's there twice doubles every total.

I also saw these limits, which the owner has already accepted, behave as README.md says: a tug that
circles tightly, a barometer that fails or drifts, a flyable spike, and the wrong side at a reading
every 8 seconds.

## 2027-01-08, second review, at 378bb13

Two more bugs were found, both in removing wild readings. The code is the same as in the review above.

### What was tried
All the logs were simulated.
- 1,800 flights with nine kinds of damage, each against a log of just its good readings. Many spikes,
  alternating spikes, steady bursts, a stuck distant position, repeated times, and wild readings after
  a gap or at the ends all matched. Uneven bursts and bursts close together didn't.
- Thermals in winds of up to 83 km/h, with noise, coarse positions and centering; winch launches,
  ridge beats, a spin, a loop and tows on the ground; logs as sparse as one reading a minute; and 752
  seeds of `invent`.
- Other line ends, encodings, separators and forms of time; odd IGC altitudes; and output to a folder,
  a device or a full disk. Nothing panicked.
- A triangle of nearly 8 hours in Chromium. In its 47th climb, the glider, trail, card and chart were
  still in step. Five logs of 200,000 readings, such as all gaps or all junk, took 3.2 s at most.

Both bugs use this straight glide, which sinks at 1 m/s with a reading every second. The arguments are
the errors in altitude, in meters, of the readings from 0:01:40 on.

    glide() { awk -v e="$*" 'BEGIN { split(e, up); print "time,lat,lon,alt"
      for (t = 0; t <= 300; t++)
        printf "%d,%.6f,8,%d\n", t, 47 + t * 25 / 111195, 1000 - t + up[t - 99] }'; }

### Bug 1: the middle of an uneven burst is kept, and counts as a climb

    glide 400 400 400 400 400 400 400 200 200 400 400 400 400 400 400 400 | glider report -

**The right answer** removes all 16, and has a gap and "Climbed 0 m". NOTES.md calls a reading wild if
it's in a burst that would take over 30 m/s up or down to reach or to leave. This burst takes 400 m/s,
and its middle two are 200 m/s from their neighbors. Twenty readings that are all 200 m out, or all
400 m out, are removed.

**The program** removes 14, and shows no gap and no warning:

    0:01:39  0:00:08  Straight climb 1  +192 m  +24.0  distance 200 m
    ...
    Climbed         +192 m

It needs no special pattern. With random errors of 200 to 500 m, 46 of 100 bursts of 20 seconds gave a
false climb, and 91 of 100 bursts of a minute, of up to 466 m. The 16 errors above, 40 seconds into a
tow of 600 m, also end the launch early, and credit the pilot with +256 m, against rule 13.

### Bug 2: a good reading between two short bursts is removed with them

    glide 400 400 0 400 400 | glider report -
    glide $(yes 400 400 0 | head -20) | glider report -

**The right answer** removes 4 readings from the first log and 40 from the second, since by rule 4 a
wild reading doesn't take good ones with it. None of the accepted limits covers this. Neither log has a
gap, as the good readings are at most 3 seconds apart.

**The program** removes 5 and 59, and the second report has a gap of a minute. Errors of 3 km sideways
do the same. In a thermal of +594 m, that minute splits the climb and leaves "Climbed +474 m". If the
pattern lasts 200 seconds, all 66 good readings in it are removed, and all the wild ones are kept.

### For the owner to decide
These break no rule in NOTES.md, but could mislead a pilot. Only the last gives a warning.

1. **Centering in every turn loses the thermal.** Ten full turns of 24 s, each followed by 4 s of level
   wings, at a reading a second, are a "Straight climb" with "no complete circle". So there's no
   close-up, side or wind.
2. **Gentler centering passes for wind.** In still air, 3 s of level wings in each turn gives 9 km/h,
   and easing from 15° to 6° a second for 10 s of each turn gives 16 km/h.
3. **A strong wind hides circles.** Fifteen steady circles of 20 s, at an airspeed of 79 km/h, are a
   straight climb in a wind of 72 km/h. At a reading every 4 seconds, 58 km/h is enough.
4. **A dying thermal gets a strongest side.** Over two circles in lift that fades evenly from 4 m/s to
   nothing, the side is north, east or south according to the heading on entry.
5. **A circle on the ground counts for the wind.** One loop behind a car at 4 m/s, after the landing,
   is "Wasted circles", and took a short flight's wind from 22 km/h to 10.
6. **A barometer that's stuck at anything but 0 is believed.** An IGC file with every pressure altitude
   at 00123 or 99999 shows a climb of 594 m as "Wasted circles, 0 m", though its GPS altitudes are good.
7. **Times like 125959 are read as seconds,** so a log in HHMMSS has a false gap every minute.
8. **A CSV time like 9:57:00 is a damaged line,** though `--from` takes that form. Such a log loses all
   before 10:00:00.

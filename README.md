# A Glider Flight Replayed

`glider` shows a student pilot where she gained height and where she wasted it. Give it the position
log of a flight, and it removes wild readings, divides the flight into climbs and glides, and works
out the wind from how her circles drifted. It prints a report, or draws an animated replay.

## A first flight

You don't need a log of your own to try it. Run these commands in the project's top folder. They build
the program, make up a flight, and report on it.

```sh
stet build && cp tmp/main tmp/glider && PATH="$PWD/tmp:$PATH"
glider invent --seed 7 > tmp/flight.csv
glider report tmp/flight.csv
```

```text
  Start     Time  What                Height   m/s  Notes
0:00:00  0:00:23  Standing still 1       0 m   0.0
0:00:23  0:02:10  Launch 1            +554 m  +4.3  distance 3.3 km
0:02:33  0:05:01  Glide 1             -251 m  -0.8  distance 8.0 km, glide ratio 32:1
0:07:34  0:03:52  Climb 1             +463 m  +2.0  circles 8, strongest side south, wind 12 km/h from 072°
0:11:26  0:02:28  Glide 2             -171 m  -1.2  distance 4.1 km, glide ratio 24:1
0:13:54  0:04:18  Climb 2             +452 m  +1.8  circles 8, strongest side west, wind 12 km/h from 072°
0:18:12  0:02:21  Glide 3             -365 m  -2.6  distance 4.3 km, glide ratio 12:1
0:20:33  0:01:40  Wasted circles 1     -68 m  -0.7  circles 3, strongest side none, wind 12 km/h from 072°
0:22:13  0:02:33  Glide 4             -121 m  -0.8  distance 5.0 km, glide ratio 41:1
0:24:46  0:01:07  Climb 3             +123 m  +1.8  circles 2, strongest side north-east, wind 12 km/h from 075°
0:25:53  0:00:41  Gap 1                             +77 m that isn't counted
0:26:34  0:04:33  Climb 4             +521 m  +1.9  circles 10, strongest side north-east, wind 12 km/h from 073°
0:31:07  0:03:24  Glide 5             -185 m  -0.9  distance 6.7 km, glide ratio 36:1
0:34:31  0:04:29  Climb 5             +460 m  +1.7  circles 10, strongest side north-west, wind 12 km/h from 072°
0:39:00  0:05:28  Glide 6           -1,289 m  -3.9  distance 9.7 km, glide ratio 7:1
0:44:28  0:00:43  Landing 1           -200 m  -4.7  distance 953 m, flight time 0:44:48
0:45:11  0:00:20  Standing still 2       0 m   0.0

Launches        +554 m
Climbed         +2,019 m
Glides          -2,382 m
Wasted circles  -68 m
Landings        -200 m
Best climb      Climb 1, at +2.0 m/s
Steepest glide  Glide 3, at 12:1
Gaps            1, lasting 0:00:41
Wind            12 km/h from 072°

2,686 readings kept, and 6 removed as wild or repeated.
```

Each row is one stretch of the flight, or a gap in the log. It gives the start, counted from the
beginning of the log, and then how long it lasted, the height gained or lost, and the average rate of
climb. The totals come below the rows.

This pilot was towed up 554 m and released at 0:02:33. She then climbed 2,019 m by herself. Her first
thermal was the best, and its lift was strongest on the south side of her circles, so she could have
moved them that way. She wasted height in Glide 3, where she flew only 12 m forward for each meter
down, and then in three circles that cost her 68 m. Glide 6 was steeper still, but the last glide is
never named, since she was coming down to land. Her recorder went quiet for 41 seconds in one thermal,
so that shows as two climbs, and the 77 m between them aren't counted.

To watch the same flight, save its replay and open the file in a browser.

```sh
glider replay tmp/flight.csv -o tmp/flight.svg
```

The replay hurries through the glides, and zooms in wherever she circled to show the strongest side.
Add `--seconds 45` to make the whole replay last 45 seconds.

## The kinds of stretch

| Kind | What it means |
|-|-|
| Standing still | You were hardly moving, and low enough to be on the ground. |
| Launch | A tug or a winch was taking you from the takeoff to the release. This doesn't count as climbing. |
| Climb | You circled, and ended higher than you began. |
| Wasted circles | You circled, and ended no higher. If you stay after the lift dies, you see a climb and then wasted circles. |
| Straight climb | You gained 80 m or more without circling, as along a ridge, and never dipped by 30 m on the way. This counts toward "Climbed". |
| Landing | You lost about the last 200 m of a glide that ended in standing still. This doesn't count against your glides. |
| Glide | You were doing none of those. A turn that never became a full circle doesn't end a glide. |

A gap isn't a stretch. It's a time of more than 10 seconds without a good reading, or a jump that no
glider could fly. If your recorder writes less often than that, allow more seconds, as in `--gap 30`.

## Using your own log

A log is an IGC file from a flight recorder, or CSV like this:

```text
time,latitude,longitude,altitude
12:00:00,48.60000,9.50000,1250
12:00:02,48.60045,9.50001,1248
```

The columns may be in any order, among others, and `lat`, `lon` and `alt` will do for names. A time
is a number of seconds, a time of day like 09:57:00 or 9:57:00, or an RFC 3339 timestamp. Positions
are in decimal degrees, and altitudes are in meters. To read a log from standard input, give `-` as
its name.

The exit code is 1 if the log can't be used, and 2 for a wrong option or a file that can't be read
or written.

### Saying when you released

The program guesses that you released at the highest point after the takeoff, before you first sank
by 30 m, flew a circle in under 40 seconds or stood still. If the guess is wrong, give `report` or
`replay` the true time, as the report writes it. The tow above ends at 0:02:33, which was guessed
correctly, so this prints the same report:

```sh
glider report tmp/flight.csv --release 0:02:33
```

For a log of several flights, separate the times with commas, in any order. Any flight that you give
no time for keeps the guess.

### Looking at a part of the log

Give `report` or `replay` a `--from`, a `--to` or both. This replays just the first thermal:

```sh
glider replay tmp/flight.csv --from 0:07:00 --to 0:12:00 -o tmp/part.svg
```

A part needs at least two readings. It has its own numbering, totals and wind, but its times, and those
for `--release`, are still the full report's. It takes its standing still, launches and landings from
the whole log, and changes them only to keep a circle whole. The rest is divided like a log of just
its readings.

## What could mislead you

The subjects, and the limits within each, begin with those that you're likely to meet most often.

### Circles, wind and the strongest side

- Centering can hide circles or pass for wind. Leveling your wings for 4 seconds in every turn makes a
  thermal a straight climb, and for 3 seconds gives 9 km/h in still air.
- Lift that fades as you circle gets a strongest side, even if it has none.
- Where circles overlap, the map paints lift over sink. In calm air, a climb's color can cover the
  wasted circles beside it, though their card and the chart show the sink.
- Finding circles takes a reading at least every 8 seconds, and at least three to a circle. With few
  readings to a circle, its wind can be out by 10 km/h or more. At a reading every 8 seconds, circles
  of under about 14 seconds show the opposite side as the strongest.
- A wind of about three quarters of your airspeed or more can hide your circles.
- A loop on the ground, as behind a car, is a circle, and counts for the wind.

### Launches

Giving `--release` puts most of these right.

- If you're towed into ridge lift, or go on climbing straight or in circles of 40 seconds or more,
  the guess takes that climb for part of the launch.
- If the tug flies a circle in under 40 seconds, or sinks by 30 m, the guess ends the launch there,
  and you're credited with the rest of the tow. Under 80 m up, it finds no launch at all.
- A log that begins on the move has no takeoff, so no launch is guessed. With `--release`, the launch
  runs from the first reading, but there's still no flight time.
- A launch that gains under 80 m outside gaps, as after an early cable break, isn't found.
- If the recorder is off between flights, or you're launched again from a field that's over 100 m
  above both ends of the log, the second tow counts as your climb. Give both releases, since with just
  the second, the first flight is all launch. The second launch then starts at the last of the lowest
  readings between the two. They're refused if that's under 80 m below either release, or is in a
  circle or at an end of one.
- If the recorder is silent from standing still until after the release, a straight climb just after
  that gap is taken for a launch.

### Glides, landings and flight times

- A glide of under 20 seconds usually joins a stretch beside it, so a short dive comes off a climb,
  and two rises close together show as one.
- The flight time runs from standing still to standing still. So it includes the ground runs, any
  towing on the ground with no stop before the launch or after the landing, and up to about 10
  seconds at rest at each end. If a second launch's lowest reading comes before a wait or a gap, its
  flight time includes that too.
- A landing is only found if the log goes on, with no gap, until you've stood still for about 10
  seconds. Otherwise it counts as a glide.
- A part gives a landing its flight time only if it holds both the takeoff and the end of the landing.
- The log can't say where the ground is. A stop at a field that's over 100 m above both ends of the
  log shows as flight, and hovering below that height can show as standing still, with a landing before
  it and a launch after it.

### Wild readings

A jump is a step that no glider could fly: over 150 m/s, or 30 m/s up or down. A burst is a run of
wrong readings.

- An error that a glider could have flown is kept. With a reading every 4 seconds, one can show as a
  straight climb. Even at a reading a second, a burst of 100 m sideways or 30 m up can put a short
  climb's wind out by 18 km/h, or give it a false strongest side.
- A frozen receiver, which repeats one position, is only noticed if the steps into and out of the
  freeze each cover 10 m, at 10 m/s or more. In a sparse log, a real stop can look the same, and show
  as a gap.
- Where jumps come within a minute of each other, the log can't say which readings between them are
  good, so you're taken to have flown on as usual. In a glide, or a steady climb of up to 6 m/s, that
  removes just the wild readings from any minute of errors that are 200 m or more up or down, or 2 km
  or more sideways. It needs a reading every 1 to 4 seconds, and a clean minute on each side. Wild
  readings can be kept, or good ones lost, in these cases:
  - The errors are smaller, or go on for longer. After about two minutes, they can pass for the flight.
  - They're within a minute of a gap, an end of the log or other bursts.
  - Your climb rate changes by more than about 4 m/s among them, as at either end of a winch launch.

### Times and altimeters

- A CSV time like 125959 is read as a number of seconds, and not as 12:59:59.
- An IGC file's date is ignored, so flights from different days in one file get mixed up.
- A barometer that fails in the second half of an IGC log shows as a gap and then level flight at 0 m.
  One that's stuck at anything but 0 is believed, even if the GPS altitudes are good.
- An altimeter that drifts up by 80 m on the ground shows as a launch if you stood still before that,
  and otherwise as a straight climb.

## What's proved, and what's only tested

The program is written in Stet, whose compiler can prove that a rule holds for every log.
`stet prove --thorough` checks the proofs, and `stet test --thorough --scripts` runs the tests.

### Proved

The proofs cover how a flight is divided and added up, once the log has been read. They don't rule out
a crash.

- **Nothing is lost or made up.** Every reading that's kept came from your log, and belongs to exactly
  one stretch. The readings and the stretches are in order of time.
- **Gaps never count as climbing.** Every silence over the limit is a gap, and no stretch runs across
  one. A shorter step that a glider could fly is never a gap. "Climbed" is never more than the log
  shows you gaining outside those silences.
- **Climbs are real.** Every climb gained height, and no wasted circles did. Every straight climb holds
  a rise of 80 m with no dip of 30 m.
- **Large gains aren't hidden.** No glide, landing or stop holds such a rise, though one can be split
  between two stretches. No wasted circles hide a gain of 60 m, and no climb hides a loss of 60 m, as
  measured at the stretch's ends and between its circles.
- **You never stand still high up.** No stop is over 100 m above both ends of the whole log. In a part,
  that leaves out the last reading, which may only mark where a stop ends.
- **A launch that's found never counts as climbing,** even in a part. A tow that's missed still can.
- **Your release is used.** In a whole log, each time that's accepted ends a launch at the first reading
  from then on, or at the end of the circle that you were in. No release changes the readings, the gaps,
  the circles or the flight's wind.
- **Launches begin at takeoffs.** In a whole log, each launch begins at a takeoff, or at the first
  reading if none comes before the release that you gave. Each takeoff ends a stop, or is the low point
  between two releases that you gave.
- **Wind comes only from complete circles.** Each circle turns through 360°, with no gap and no silence
  of over 8 seconds. The flight's wind is their total drift over their total time, and there's a wind
  exactly when there's a circle.
- **Steady circles are found.** If your course keeps turning one way at 4° a second or more, and it's
  logged often enough, each full turn is counted, one after another. That leaves out the turn's first
  and last 4 seconds, and circles that are under 40 m across or take only about 8 seconds.
- **Each circle belongs to one stretch.** Climbs and wasted circles always have a circle. The only other
  stretches that can have one are launches, and a part's landings and stops.
- **The strongest side has the best measured climb rate.** There is one exactly when the sides differ
  by 0.4 m/s or more.
- **A part stands alone.** It has exactly the kept readings from `--from` to `--to`, and its heights and
  its wind come from those. It never shows a stop or a landing where the whole log doesn't, except that
  its last reading may mark the end of one.
- **The replay skips nothing.** Each stretch and gap is listed once, in order, and gets one scene, which
  starts as the one before it ends. Without `--seconds`, climbs and wasted circles are timed at 24 times
  real speed, and other flying at 100 times.
- **Your log is protected.** Just before a replay is saved, on every run, its file is checked not to
  hold a flight log. That doesn't cover a log that another program puts there during the saving.

### Only tested

Everything before and after those steps is only tested. That means reading the log and the options,
telling whether a file is a log, and all that's printed or drawn, including the enlarging of climbs.

The measurements and the judgment calls are only tested too:

- The program tells wild readings from good ones.
- It measures distances, courses, drift and each side's climb rate, and leaves out turns that are too
  small, too quick or not steady.
- It decides just where each stretch begins. That includes finding stops and landings, guessing
  releases, refusing them, and choosing which two have a takeoff between them.
- It works out flight times, the best climb and the steepest glide.
- It gives a part every stop, launch and landing that it should have, and no other launch.

The tests fly exact and noisy flights whose wind and thermals are known. They compare launches,
landings, straight climbs and the cuts in circling with slow, plain models, and compare parts with the
whole log. They put spikes, bursts, freezes, wrong times and damaged lines into good logs. A small SVG
viewer plays the replay, and a script runs a 15-hour log through the built program. None of them uses
a real recorder's log or a real browser.

## For programmers

SPEC.md is the brief, and NOTES.md has the rules that must always hold and the finer points that this
page leaves out. A log goes through the modules in src/ in this order:

1. `log` reads it, `wild` removes the wild readings, and `track` finds the gaps.
2. `circles` finds the circles and the wind.
3. `activity` labels each reading, and `launches` and `landings` add their own labels.
4. `flight` groups the labels into stretches, and uses `parts` to cut out a part.
5. `debrief` writes the report, or `replay` draws the picture.

The tests of x.stet are in x.tests, along with any whole reports on its subject. launch_model.tests is
the slow model of launches and landings. The other .tests files that have no module hold shared
helpers, such as pilot.tests, which flies the test flights.

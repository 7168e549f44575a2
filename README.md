# A Glider Flight Replayed

`glider` turns a position log into an animated SVG that shows where a pilot gained height and where
she wasted it. It removes wild readings, divides the flight into climbs and glides, and estimates the
wind from the drift of her circles. The replay hurries through glides, and zooms in on each circling
climb to show its strongest side. Circling is cut where the lift died or came back, so staying too
long shows as a climb and then wasted circles. Her launch and her landing are shown apart, so that
neither the tug's work nor the height that she throws away to land counts as soaring.

## Running it

    stet build && cp tmp/main tmp/glider && PATH="$PWD/tmp:$PATH"

    glider invent | glider replay - -o tmp/demo.svg   # a made-up flight: open it in a browser
    glider invent --seed 7 > tmp/flight.csv           # another one, as a log
    glider report tmp/flight.csv                      # each climb and glide, as text
    glider replay tmp/flight.csv --seconds 45 -o tmp/flight.svg
    glider report tmp/flight.csv --release 0:02:13    # say when the tow ended
    glider replay tmp/flight.csv --from 0:06:00 --to 0:14:00 -o tmp/part.svg   # just a part

`--seconds` sets the length of the whole replay. `--gap` sets how many seconds of silence make a
gap, which is more than 10 unless you say otherwise.

The release is guessed to be the highest point after the takeoff, before the glider first sinks by
30 m, flies a circle in under 40 seconds or stands still. It has to be 80 m or more up. If the guess
is wrong, give `report` or `replay` the time with `--release`, in the report's H:MM:SS. For several
flights, separate the times with commas, in any order. Any other flight keeps the guess.

To see just a part of a log, give `report` or `replay` a `--from`, a `--to` or both, in the report's
H:MM:SS. The part needs at least two readings. Its standing still, launches and landings are the whole
log's, cut to the part, and change only to keep a circle whole. The rest is divided like a log of just
its readings. It has its own numbers, totals and wind, but its times, and those for `--release`, are
still the full report's.

A log is an IGC file from a flight recorder, or CSV like this:

    time,latitude,longitude,altitude
    12:00:00,48.60000,9.50000,1250
    12:00:02,48.60045,9.50001,1248

The columns may be in any order, among others, and `lat`, `lon` and `alt` will do for names. A time
is a number of seconds, a time of day like 09:57:00 or 9:57:00, or an RFC 3339 timestamp. Positions
are in decimal degrees, and altitudes are in meters. Finding circles takes a reading at least every 8
seconds, and at least three to a circle.

The exit code is 1 if the log can't be used, and 2 for a wrong option or a file that can't be read
or written.

## When to give the release

- If you're towed into ridge lift, or go on climbing straight or in circles of 40 seconds or more,
  the guess takes that climb for part of the launch.
- If the tug flies a circle in under 40 seconds, or sinks by 30 m, the guess ends the launch there,
  and you're credited with the rest of the tow. Under 80 m up, it finds no launch at all.
- A log that begins on the move has no takeoff, so no launch is guessed. With `--release`, the launch
  runs from the first reading, but there's still no flight time.
- If you're launched again from a field that's over 100 m above both ends of the log, or the recorder
  is off between flights, the second tow counts as your climb. Give both releases, as in
  `--release 0:04:04,0:13:06`: with just the second, the first flight is all launch. The second launch
  and its flight time then start at the last of the lowest readings between the two. They're refused
  if that's under 80 m below either release, or is in a circle or at an end of one.
- A launch that gains under 80 m outside gaps, as after an early cable break, isn't found.
- If the recorder is silent from standing still until after the release, a straight climb just after
  that gap is taken for a launch.

## Bursts of wild readings

A jump is a step that no glider could fly: over 150 m/s, or 30 m/s up or down. Where jumps come within
a minute of each other, the log can't say which of the readings between them are good. So there's one
rule: across a jump, you're taken to have flown as usual. That's within 40 m/s over the ground, and
within 3 m/s or 120 m up or down, either of staying put or of your average from the first jump to the
last. Readings that would need more go, unless they last longer than the extra time that they'd need.

In a glide, or a steady climb of up to 6 m/s, that removes just the wild readings from any minute of
errors that are 200 m or more up or down, or 2 km or more sideways, at a reading every 1 to 4 seconds.
It needs a clean minute on each side. Wild readings can be kept, or good ones lost, if:

- the errors are smaller, or go on for longer. After about two minutes, they can pass for the flight.
- they're nearer than that to a gap, an end of the log or other bursts.
- your climb rate changes by more than about 4 m/s among them, as at either end of a winch launch.

## What could mislead you

- A landing is only found if the log goes on, with no gap, until you've stood still for about 10
  seconds. Otherwise it counts as a glide.
- The flight time runs from standing still to standing still. So it includes the ground runs, any
  towing on the ground with no stop before the launch or after the landing, and up to about 10
  seconds at rest at each end. If a second launch's lowest reading comes before a wait or a gap, its
  flight time includes that too.
- The log can't say where the ground is. A stop at a field that's over 100 m above both ends of the
  log shows as flight, and hovering below that height can show as standing still, with a landing before
  it and a launch after it.
- A part gives a landing its flight time only if it holds both the takeoff and the end of the landing.
- A frozen receiver is only noticed if the steps into and out of the freeze each cover 10 m, at
  10 m/s or more. In a sparse log, a real stop can look the same, and show as a gap.
- An error that a glider could have flown is kept. With a reading every 4 seconds, one can show as a
  straight climb. Even at a reading a second, a burst of 100 m sideways or 30 m up can put a short
  climb's wind out by 18 km/h, or give it a false strongest side.
- With few readings to a circle, its wind can be out by 10 km/h or more. At a reading every 8
  seconds, circles of under about 14 seconds show the opposite side as the strongest.
- A glide of under 20 seconds usually joins a stretch beside it, so a short dive comes off a climb,
  and two rises close together show as one.
- A barometer that fails late in an IGC log shows as a gap and then level flight at 0 m. An altimeter
  that drifts up by 80 m on the ground shows as a launch or a straight climb.
- Centering can hide circles or pass for wind. Leveling your wings for 4 seconds in every turn makes a
  thermal a straight climb, and for 3 seconds gives 9 km/h in still air.
- A wind of about three quarters of your airspeed or more can hide your circles.
- Lift that fades as you circle gets a strongest side, even if it has none.
- A loop on the ground, as behind a car, is a circle, and counts for the wind.
- An IGC barometer that's stuck at anything but 0 is believed, even if the GPS altitudes are good.
- An IGC file's date is ignored, so flights from different days in one file get mixed up.
- A CSV time like 125959 is read as a number of seconds, and not as 12:59:59.
- Where circles overlap, the map paints lift over sink. In calm air, a climb's color can cover the
  wasted circles beside it, though their card and the chart show the sink.

## What's proved

The proofs don't rule out a panic. They start once the options and the log have been read and,
apart from the last, stop before anything is printed or drawn. They take distances, courses, drift
and each side's climb rate as given: measuring those is only tested. With `--from` or `--to`, the
retained readings are the part's, except where the whole log is named.

**Readings and gaps**

- Every retained reading belongs to exactly one stretch, and the stretches are in order.
- Every retained reading was read from the log, and they're in order of time. Which ones are
  retained is only tested.
- A silence that's longer than the gap limit is always a gap, and no stretch spans a gap. A shorter
  step is never a gap if it takes at most 150 m/s over the ground and 30 m/s up or down.
- The report and the replay are made from a list that has each stretch and each gap once, in order,
  and no gap that the log doesn't have.

**Height**

- "Climbed" is never more than the log shows you gaining outside those silences.
- Every climb gained height, and no wasted circles did.
- No glide, landing or stretch of standing still hides a rise, which is a gain of 80 m or more with
  no dip of 30 m or more. A rise that's split between two stretches isn't covered.
- Every straight climb holds such a rise, with no gap in it.
- No wasted circles hide a gain of 60 m or more, and no climb hides a loss of 60 m or more. That's
  measured only at the stretch's ends, and where each circle after its first begins.
- You're never standing still more than 100 m above both the first and the last retained reading of
  the whole log. What else counts as standing still is only tested.

**Launches and parts**

- Nothing from the start of a launch to its release counts as a climb or a straight climb, or toward
  "Climbed". That covers only the launches that are found: a tow that's missed can count as a climb.
  Finding takeoffs, guessing releases and choosing the best climb are only tested.
- In a whole log, each `--release` that's accepted has a launch. It starts at the latest takeoff, or
  with none at the first reading. It ends at the first reading at or after your time or, if that's
  inside a circle, at the circle's end. Any other launch starts at a takeoff. Which times are refused
  is only tested.
- A takeoff that's put between two releases is the last of the lowest readings between them, 80 m or
  more below both and clear of any circle. Which pairs of releases get one is only tested.
- No release changes the retained readings, the gaps, the circles or the flight's wind.
- A part has exactly the whole log's retained readings from `--from` to `--to`, as long as there are
  two or more. Its stretches and its wind come from those alone.
- No part counts any of the whole log's launches as climbing.
- No part shows standing still or a landing where the whole log doesn't. Here, and for the 100 m
  above, a part's last reading only marks where a stretch ends, unless it follows a gap. That a part
  shows all of those that it should, and no other launch, is only tested, and so are its flight times.

**Circles and wind**

- In each circle your course turned through at least 360°, with no gap, and with no silence of over
  8 seconds in it or at either end. That you didn't straighten out on the way is only tested.
- Each 360° of a steady turn is found as a circle, if it gets 40 m from where it began and takes over
  8 seconds without its last step. Circles are counted from the start of the turn, one after another.
  That smaller or quicker ones are dropped is only tested.
- A turn always counts as steady where you have a course and, for 4 seconds before and after, every
  step turns the same way at 4° a second or more. No step may take over 8 seconds or turn over 150°.
- Every circle starts in exactly one stretch, and is over by the time that the next stretch begins.
  A stretch is a climb or wasted circles exactly when a circle starts in it, apart from launches, and
  a part's landings and standing still.
- The flight's wind is the total drift of its circles over their total time, and there's a wind
  exactly when there's a circle.
- The strongest side is the one with the highest climb rate, and there's one exactly when the sides
  differ by 0.4 m/s or more.

**The replay**

- Each stretch and gap gets one scene, in order, with no time between one scene and the next. Before
  `--seconds` rescales them, straight flight, launches and landings play at 100 times real speed, and
  climbs and wasted circles at 24 times.
- Just before a file is written, it's checked, on every run, not to read as a flight log. What
  counts as a log is only tested. A log that another program puts there during the saving isn't
  covered.

## What's only tested

Reading the log, reading the options and passing them on, telling wild readings from good ones, where
one stretch gives way to the next, finding landings, the enlarging of climbs, and all that's printed
or drawn. That includes the times that a part shows, and that a run with neither `--from` nor `--to`
says nothing of parts.

The tests fly exact and noisy flights whose wind and thermals are known, and compare launches,
landings, straight climbs and the cuts in circling with slow models, and parts with the whole log and
with logs of just their readings. They put spikes, and even, uneven and close bursts, in logs with a
reading every 1 to 4 seconds, and jumps and distant bursts in logs as sparse as one a minute. They
check that wrong times, frozen positions and damaged IGC lines leave the other readings alone. A small
SVG viewer plays the replay, to see the cards come in order, the map zoom in and mark each release,
and the strongest side and the wind point the right way. A script runs a 15-hour log through the built
program. None of them uses a real recorder's log or a real browser.

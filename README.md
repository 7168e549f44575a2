# A Glider Flight Replayed

`glider` turns a position log into an animated SVG that shows where a pilot gained height and where
she wasted it. It removes wild readings, divides the flight into climbs and glides, and estimates the
wind from the drift of her circles. The replay hurries through glides, and zooms in on each circling
climb to show its strongest side. Circling is cut where the lift died or came back, so staying too
long shows as a climb and then wasted circles. Her launch and her landing are shown apart, so that
neither the tug's work nor the height that she throws away to land counts as soaring.

## Running it

    stet build && cp tmp/main tmp/glider && PATH="$PWD/tmp:$PATH"

    glider invent | glider replay - -o tmp/demo.svg   # a made-up flight: open it in a browser
    glider invent --seed 7 > tmp/flight.csv           # another one, as a log
    glider report tmp/flight.csv                      # each climb and glide, as text
    glider replay tmp/flight.csv --seconds 45 -o tmp/flight.svg
    glider report tmp/flight.csv --release 0:02:13    # say when the tow ended
    glider replay tmp/flight.csv --from 0:06:00 --to 0:14:00 -o tmp/part.svg   # just a part

`--seconds` sets the length of the whole replay. `--gap` sets how many seconds of silence make a
gap, which is more than 10 unless you say otherwise.

The release is guessed to be the highest point after the takeoff, before the glider first sinks by
30 m, flies a circle in under 40 seconds or stands still. It has to be 80 m or more up. If the guess
is wrong, give `report` or `replay` the time with `--release`, in the report's H:MM:SS. For several
flights, separate the times with commas, in any order. Any other flight keeps the guess.

To see just a part of a log, give `report` or `replay` a `--from`, a `--to` or both, in the report's
H:MM:SS. The part is divided, numbered and totaled like a log of just its readings, with its own
wind, and it needs at least two of them. Its times, and those for `--release`, are still the full
report's. One thing carries over: a part that cuts a launch shows it as a launch if the tow would
otherwise count as a climb.

A log is an IGC file from a flight recorder, or CSV like this:

    time,latitude,longitude,altitude
    12:00:00,48.60000,9.50000,1250
    12:00:02,48.60045,9.50001,1248

The columns may be in any order, among others, and `lat`, `lon` and `alt` will do for names. A time
is a number of seconds, a time of day or an RFC 3339 timestamp. Positions are in decimal degrees, and
altitudes are in meters. Finding circles takes a reading at least every 8 seconds, and at least three
to a circle.

The exit code is 1 if the log can't be used, and 2 for a wrong option or a file that can't be read
or written.

## When to give the release

- If you're towed into ridge lift, or go on climbing straight or in circles of 40 seconds or more,
  the guess takes that climb for part of the launch.
- If the tug flies a circle in under 40 seconds, or sinks by 30 m, the guess ends the launch there,
  and you're credited with the rest of the tow. Under 80 m up, it finds no launch at all.
- A log that begins on the move has no takeoff, so no launch is guessed. With `--release`, the launch
  runs from the first reading, but there's still no flight time.
- A launch that gains under 80 m outside gaps, as after an early cable break, isn't found.
- If the recorder is silent from standing still until after the release, a straight climb just after
  that gap is taken for a launch.

## What could mislead you

- A landing is only found if the log goes on, with no gap, until you've stood still for about 10
  seconds. Otherwise it counts as a glide.
- The flight time runs from standing still to standing still. So it includes the ground runs, any
  towing on the ground with no stop before the launch or after the landing, and up to about 10
  seconds at rest at each end.
- The log can't say where the ground is. A stop at a field that's over 100 m above both ends of the
  log shows as flight, and hovering below that height can show as standing still, with a landing before
  it and a launch after it.
- A part knows only its own ends. For a flight's landing and flight time, include 10 seconds or more
  of standing still before the takeoff and after the stop. In a part that begins or ends high up,
  hovering can show as standing still. In one that ends on tow, the map marks a release too early.
- A frozen receiver is only noticed if the steps into and out of the freeze each cover 10 m, at
  10 m/s or more. In a sparse log, a real stop can look the same, and show as a gap.
- An error that a glider could have flown is kept. With a reading every 4 seconds, one can show as a
  straight climb. Even at a reading a second, a burst of 100 m sideways or 30 m up can put a short
  climb's wind out by 18 km/h, or give it a false strongest side.
- With few readings to a circle, its wind can be out by 10 km/h or more. At a reading every 8
  seconds, circles of under about 14 seconds show the opposite side as the strongest.
- A glide of under 20 seconds usually joins a stretch beside it, so a short dive comes off a climb,
  and two rises close together show as one.
- A barometer that fails late in an IGC log shows as a gap and then level flight at 0 m. An altimeter
  that drifts up by 80 m on the ground shows as a launch or a straight climb.
- Where circles overlap, the map paints lift over sink. In calm air, a climb's color can cover the
  wasted circles beside it, though their card and the chart show the sink.

## What's proved

The proofs are about calls that return, so they don't rule out a panic. Apart from the last, they
stop before anything is printed or drawn. With `--from` or `--to`, the retained readings are the
part's.

- Every retained reading belongs to exactly one stretch, and the stretches are in order.
- Every retained reading is one that was read from the log, and they're in order of time. Which ones
  are retained is only tested.
- A silence that's longer than the gap limit is always a gap, and no stretch spans a gap. A shorter
  step is never a gap if it takes at most 150 m/s over the ground and 30 m/s up or down. Measuring
  distance over the ground is only tested.
- The list from which the report and the replay are made has each stretch and each gap once, in
  order, and no gap that the log doesn't have.
- The total that's climbed is never more than the log shows to be gained outside those silences. No
  stretch is called a climb unless it gained height, and no circling that did is called wasted.
- No step from the start of a launch to its release is part of a climb or a straight climb, so none
  counts toward the total that's climbed. Finding the takeoffs and guessing a release are only tested,
  and so is choosing the best climb from among the climbs.
- In a whole log, each release that's given and accepted has a launch. It runs from the latest
  takeoff, or with none from the first reading, to the first reading at or after that time, or to the
  end of the circle that this is inside. Any other launch begins at a takeoff. Which times are refused
  is only tested, and so is where a part's launches are.
- A part has exactly the whole log's retained readings from `--from` to `--to`, and there's none only
  if they're fewer than two. Its stretches cover just those, and its wind comes from circles found in
  them alone. That it's divided like a log of just those readings is only tested.
- No step from the start of one of the whole log's launches to its release, as given or guessed, is
  part of a climb or a straight climb in any part.
- No release changes the retained readings, the gaps, the circles or the flight's wind.
- No glide, landing or stretch of standing still hides a rise of 80 m or more that has no dip of 30 m
  or more in it. Every straight climb holds such a rise, none of which is from a gap or the other
  side of one. Just where a straight climb starts and ends is only tested, and so is what counts as
  standing still. A rise that's partly in one stretch and partly in the next isn't covered.
- No reading of a stretch of standing still is more than 100 m above both the first and the last
  retained reading.
- In each circle the course turned steadily through at least 360°, with no gap, and with no silence
  of over 8 seconds in it or at either end. The turn is the sum of the changes of course, each taken
  the short way. Measuring the course is only tested.
- A reading that has a course is in a steady turn if, for 4 seconds each side of it, every step
  turns one way at 4° a second or more, by at most 150°, and takes at most 8 seconds.
- Each 360° of a steady turn is found as a circle, counting from the turn's start or from the circle
  before. That covers those that get 40 m from where they began, and take over 8 seconds without
  their last step. That smaller or quicker ones are dropped is only tested.
- Launches aside, a stretch is a climb or wasted circles exactly when a circle starts in it. Every
  circle starts in exactly one stretch. That holds the whole of the circle, which may end on the
  reading where the next stretch begins.
- From one mark to a later one, no wasted circles hide a gain of 60 m or more, and no climb hides a
  loss of 60 m or more. A stretch's marks are its start, the start of each of its circles but the
  first, and its end. That circling is cut only at its tops and bottoms is only tested.
- The flight's wind is the total drift of its circles over their total time, and there's a wind
  exactly when there's a circle. Measuring each circle's drift and time is only tested.
- The strongest side has the highest of the sides' climb rates, and there's one exactly when they
  differ by 0.4 m/s or more. Measuring those is only tested.
- Each stretch and gap gets one scene of the replay, in order, with no time between one scene and
  the next. Before `--seconds` rescales them, straight flight, launches and landings play at 100
  times real speed, and climbs and wasted circles at 24 times.
- The program writes a file only after it has checked that the file doesn't read as a flight log.
  That check is made on every run, after the input is read and the picture is drawn. What it takes
  for a log is only tested. It doesn't cover a log that another program puts there in the moment
  that the saving takes.

## What's only tested

Reading the log, telling wild readings from good ones, where one stretch gives way to the next,
finding landings, the enlarging of climbs, and all that's printed or drawn. That includes the times
that a part shows, and that a run with neither `--from` nor `--to` says nothing of parts.

The tests fly exact and noisy flights whose wind and thermals are known, and compare launches,
landings, straight climbs and the cuts in circling with slow models, and parts with logs of just
their readings. They put spikes and bursts in logs with a reading every second and every 4 seconds,
and jumps and distant bursts in logs as sparse as one a minute. They check that wrong times, frozen
positions and damaged IGC lines leave the other readings alone. A small SVG viewer plays the replay,
to see the cards come in order, the map zoom in and mark each release, and the strongest side and
the wind point the right way. A script runs a 15-hour log through the built program. None of them
uses a real recorder's log or a real browser.

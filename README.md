# A Glider Flight Replayed

`glider` turns a position log into an animated SVG that shows where a pilot gained height and where
she wasted it. It removes wild readings, divides the flight into climbs and glides, and estimates the
wind from the drift of her circles. The replay hurries through glides, and zooms in on each circling
climb to show its strongest side.

## Running it

    stet build && cp tmp/main tmp/glider && PATH="$PWD/tmp:$PATH"

    glider invent | glider replay - -o tmp/demo.svg   # a made-up flight: open it in a browser
    glider invent --seed 7 > tmp/flight.csv           # another one, as a log
    glider report tmp/flight.csv                      # each climb and glide, as text
    glider replay tmp/flight.csv --seconds 45 -o tmp/flight.svg

`--seconds` sets the length of the whole replay. `--gap` sets how many seconds of silence make a
gap, which is more than 10 unless you say otherwise.

A log is an IGC file from a flight recorder, or CSV like this:

    time,latitude,longitude,altitude
    12:00:00,48.60000,9.50000,1250
    12:00:02,48.60045,9.50001,1248

The columns may be in any order, among others, and `lat`, `lon` and `alt` will do for names. A time
is a number of seconds, a time of day or an RFC 3339 timestamp. Positions are in decimal degrees, and
altitudes are in meters. Finding circles takes a reading at least every 8 seconds.

The exit code is 1 if the log can't be used, and 2 for a wrong option or a file that can't be read
or written.

## What's proved

- Every retained reading belongs to exactly one stretch, and the stretches are in order.
- Every retained reading is one that was read from the log, and they're in order of time.
- No stretch spans a silence that's longer than the gap limit, and each such gap is in the list from
  which the report and the replay are made.
- The total that's climbed is never more than the log shows to be gained outside those gaps, and no
  stretch is called a climb unless it gained height.
- No glide hides a rise of 80 m or more that has no dip of 30 m or more in it. Every straight climb
  holds such a rise, none of which is from a gap or the other side of one. Just where a straight
  climb starts and ends is only tested, and so is what counts as circling or standing still.
- The flight's wind is worked out from its circles alone, and there's none without one. In each
  circle the course turned at least 360°, with no gap. Measuring the course and the drift is only
  tested.
- The strongest side has the highest of the sides' climb rates. Measuring those is only tested.
- Each stretch and gap gets a scene of the replay, with no time between one scene and the next.

## What's only tested

Reading the log, telling wild readings from good ones, where one stretch gives way to the next, each
climb's own wind, the order and pace of the scenes, and all that's printed or drawn. The tests fly
exact and noisy flights whose wind and thermals are known, compare straight climbs with a slow model,
and run a 15-hour log through the built program. None of them uses a real recorder's log. That `-o`
doesn't overwrite a log is checked on every run.

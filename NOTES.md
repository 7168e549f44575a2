# Notes

## Rules that must always hold
1. Every reading that's kept belongs to exactly one stretch of my flight.
2. The wind comes only from circles that I completed. With no complete circle, there's no wind.
3. A gap in my log is shown as a gap, and height that changed in it never counts as climbing.
4. A wild reading is removed, and doesn't take the good ones with it. No reading is invented.
5. The side that's shown as strongest is the side where I climbed fastest.
6. The replay shows every stretch in order, hurries through glides, and enlarges every climb.
7. My log is never overwritten.
8. No glide hides a rise of 80 m or more that has no dip of 30 m or more in it, and nor does a
   landing or a stretch of standing still.
9. Height that changed in a gap never counts toward a rise, and rises on either side of a gap are
   never added to reach 80 m.
10. From one mark to a later one, no wasted circles hide a gain of 60 m or more, and no climb hides
    a loss of 60 m or more.
11. Every circle that I completed belongs to exactly one stretch.
12. I'm never standing still more than 100 m above both the first and the last reading kept of the
    whole log.
13. No height that I gained in a launch counts toward "Climbed" or "Best climb", even in a part.
14. Whatever release I give, the gaps and the flight's wind stay the same, and rules 1 and 11 hold.
15. Nothing that I flew outside a part counts in its totals or its wind.
16. Without `--from` or `--to`, every report and replay is of the whole log, with no word of a part.
17. A part never shows me standing still or landing where the full report doesn't.
18. Within the limits in README.md, a log with bursts has the same stretches and totals as a log of
    just its good readings.

## Other rules that a user would notice

### Reading the log
- A line that can't be read, or has a value out of range, is skipped with a warning. The exit code is
  still 0. Altitudes run from -1,000 m to 100,000 m.
- An IGC file gives its pressure altitude, or its GPS altitude if that has over twice as many values
  that aren't 0. Fixes that it marks as invalid are left out without a warning.
- A time of day is put on the day that brings it nearest to the readings before it, so a flight can
  pass midnight, and a few wrong times don't move the rest. A gap of over 12 hours needs dates, and so
  do gaps that add up to that with only a few readings between them.
- Readings are sorted by time. Of those that share a time, the one that's nearest over the ground to
  the reading before them is kept. On a tie, or with none before them, it's the first. By rule 4, if
  the chosen one or the one before it turns out to be wild, the choice is made once more without it.
  A reading whose time is only one or two readings late can be the nearer, and displace the true one.

### Wild readings
The limits here and in README.md are accepted limits of rule 4.
- A reading is wild if it's at 0° N 0° E, if it's in a burst that takes a jump to reach or to leave, or
  if it's a spike, which kinks the path more sharply than a glider can and leaves it much smoother when
  it goes. A spike is kept after all if a jump sets it apart, a reading beside it is removed, and it
  fits the readings that are left.
- Among jumps that are up to a minute apart, the readings kept are those that cover the most time, less
  the seconds that ordinary flight would lack to cross each jump. Ordinary flight is within 40 m/s over
  the ground, and within 3 m/s or 120 m up or down, either of staying put or of the average from the
  first jump to the last.
- With a reading every 4 seconds, the errors that are kept are spikes of up to about 90 m up or 200 m
  sideways (300 m in a tight turn), and bursts of up to about 120 m up or 500 m sideways. In a tight
  turn, one of 300 to 500 m sideways can cost the good reading beside it. A burst is judged only by
  speed, and so is a spike at an end of the log or beside a gap.
- A jump that lasts for minutes, as when an altimeter is reset, keeps both sides, or only the longer if
  it's over 10 km. The readings between a jump and a gap or an end of the log can be taken for a burst
  if they last under a minute. At an end, a burst can be taken for the flight if it outnumbers or
  equals the good readings beyond it.
- Under a minute of readings that's over an hour from the rest is wild. Readings that are over a
  minute apart count as a second each.
- In a freeze, the latitude and longitude repeat exactly, and all but the first reading are wild,
  whatever their altitudes. A freeze at an end of the log is kept, and so is standing still beside a
  spike or a burst. If a real stop is taken for a freeze, the glide before it can be named the steepest.

### Circling and wind
- A circle counts only if the turn is steady from just before it to just after it. Each is counted from
  the first reading after the one before it closed, so a sparse log can show about a quarter fewer
  circles than were flown.
- The marks of a spell of circling are its start, the start of each of its circles but the first,
  and its end. Going forward, it's cut at the first mark that's a top or a bottom, and the search goes
  on from there. A top is 30 m or more above the start of its stretch, and a later mark is 30 m or
  more below it, with no higher mark between them. A bottom is the same upside down. Each piece has its
  own circles, strongest side and wind.
- One circle's wind can be out by 3 km/h at a reading every 4 seconds, 10 km/h at 8, and 13 km/h beside
  a 7-second silence. The opposite side that README.md warns of is an accepted limit of rule 5.
- A wind under 2 km/h is called calm. Bearings are from true north.

### Standing still, rises and short glides
- The glider is standing still where it moves under 30 m in the 10 seconds before and in the 10 after,
  and under 5 m up or down over all 20, as far as rules 8 and 12 allow. Where the log has less than
  those 20 seconds, 10 will do, but a climb of 0.3 m/s or more over them is never standing still.
- Outside circling and standing still, a rise runs from the last of its lowest readings to the first
  of its highest, however slowly. It's over once the glider is 30 m or more below its highest reading
  so far, and the next is looked for from there. Circling, standing still, a gap and the end of the log
  also end it.
- A glide of under 20 seconds joins the stretch before it, or else the one after it, and stays a glide
  if neither can take it. So a straight climb may show less than 80 m.
  - Circling has the first choice, and takes any straight flight that short. In a whole log, it leaves
    one that holds a stop beside a launch.
  - A straight climb takes it unless that would lose all that the climb gained.
  - Standing still takes it unless that would break rule 12, but takes no further one in a part.
  - A launch or a landing never takes it.

### Launches
- A takeoff is the first reading after standing still ends, even if that's in the air after a gap. For
  takeoffs and releases, standing still is judged as if there were no launches.
- The low point between two given releases is a takeoff only if they follow each other in time with no
  other takeoff between them. Its 80 m go by the altitudes as logged.
- The search for a release includes the reading that ends it, and the guess is the first of the highest
  readings. Its heights leave out what changed in gaps, and add up what was gained on each side of one,
  since rule 9 is only about straight climbs.
- A given release's launch runs from the latest takeoff, whatever it gains.
- A release moves to the end of its circle only after any 80 m are judged. One on the reading where a
  circle begins stays there.
- `--release` refuses a time that's malformed or past the last reading kept, one whose reading is
  standing still or would start its launch, and two for one launch, even equal ones. Of those two, it
  names the later on the command line. If the option is repeated, all of its times count.
- A launch with gaps is shown in separately numbered pieces. Its circles count for the flight's wind,
  and a rise or a spell of circling counts only from the release.
- A release begins the next stretch, unless that would leave it alone before a gap or the end of the
  log. Then it's the last reading of the launch that led up to it.

### Landings and glide ratios
- A glide that loses 30 m or more and ends in standing still is cut at its last reading that's 200 m or
  more above its end, and the rest is a landing. With no such reading, or under 20 seconds of glide
  left, it's all landing.
- A landing's flight time runs from the latest takeoff, gaps included.
- Launches and landings each have a total if there's such a stretch, and their heights count in no other.
- A glide ratio is over the ground. It's given only if 30 m or more was lost, and never for a launch or
  a landing. Like the last glide, one that ends in standing still is never named as the steepest. For
  that, a landing and what it was cut from count as one glide.

### Parts
- Wild readings are removed, and `--release` is judged, on the whole log. Times count from its first
  reading that's kept. A part includes any reading exactly at `--from` or `--to`, and runs to that end
  of the log if one isn't given.
- A malformed `--from` or `--to` is refused by name. A part of under two readings is refused, naming
  whichever of the two were given, before any release is judged. No warning is printed when a part or
  a release is refused.
- No stretch begins on a part's last reading, unless that follows a gap.
- A part finds its own circles. Its launch grows to hold any that it would split, and standing still or
  a landing gives way to one. A circle that's wholly inside one of those changes only the wind.
- With either option, the count says how many readings were left out, even if none were, and the
  replay's card of totals is "This part". The readings removed and the damaged lines are the whole
  log's, and the warning about gaps is the part's.

### The replay
- Only climbs and wasted circles are enlarged, to at least twice the view of the whole flight. Straight
  climbs and tows that circle aren't. The replay repeats.
- The map marks each release whenever the whole flight is in view, once for all of a launch's pieces.
  A part marks it where its own launch ends, and only if it shows some of that launch and the whole
  log's release isn't past the part's end.
- `-o` refuses any file that reads as a flight log, and replaces any other.

# Notes

## Rules that must always hold
1. Every reading that's kept belongs to exactly one stretch of my flight.
2. The wind comes only from circles that I completed. With no complete circle, there's no wind.
3. A gap in my log is shown as a gap, and height that changed in it never counts as climbing.
4. A wild reading is removed, and doesn't take the good ones with it. No reading is invented.
5. The side that's shown as strongest is the side where I climbed fastest.
6. The replay shows every stretch in order, hurries through glides, and enlarges every climb.
7. My log is never overwritten.
8. No glide hides a rise of 80 m or more that has no dip of 30 m or more in it, and nor does a
   landing or a stretch of standing still.
9. Height that changed in a gap never counts toward a rise, and rises on either side of a gap are
   never added to reach 80 m.
10. From one mark to a later one, no wasted circles hide a gain of 60 m or more, and no climb hides
    a loss of 60 m or more.
11. Every circle that I completed belongs to exactly one stretch.
12. I'm never standing still more than 100 m above both the first and the last reading kept of the
    whole log.
13. No height that I gained in a launch counts toward "Climbed" or "Best climb", even in a part.
14. Whatever release I give, the gaps and the flight's wind stay the same, and rules 1 and 11 hold.
15. Nothing that I flew outside a part counts in its totals or its wind.
16. Without `--from` or `--to`, every report and replay is of the whole log, with no word of a part.
17. A part never shows me standing still or landing where the full report doesn't.
18. Within the limits in README.md, a log with bursts has the same stretches and totals as a log of
    just its good readings.

## Other rules that a user would notice
- A line that can't be read, or has a value out of range, is skipped with a warning. The exit code is
  still 0. Altitudes run from -1,000 m to 100,000 m.
- An IGC file gives its pressure altitude, or its GPS altitude if that has over twice as many values
  that aren't 0. Fixes that it marks as invalid are left out without a warning.
- If a barometer fails in the second half of an IGC log, its zeros are believed, so there's a gap
  and then level flight at 0 m.
- A time of day is put on the day that brings it nearest to the readings before it, so a flight can
  pass midnight, and a few wrong times don't move the rest. A gap of over 12 hours needs dates, and so
  do gaps that add up to that with only a few readings between them.
- Readings are sorted by time. Of those that share a time, the one that's nearest over the ground to
  the reading before them is kept. On a tie, or with none before them, it's the first. By rule 4, if
  the chosen one or the one before it turns out to be wild, the choice is made once more without it.
  A reading whose time is only one or two readings late can be the nearer, and displace the true one.
- A reading is wild if it's at 0° N 0° E, if it kinks the path more sharply than a glider can and
  the path is much smoother without it, or if it's in a burst that would take over 150 m/s, or 30 m/s
  up or down, to reach or to leave.
- By rule 4, a reading that looks like a spike is kept after all if a jump sets it apart, a reading
  beside it is removed, and it fits the readings that are left.
- Among jumps that are up to a minute apart, the readings kept are those that cover the most time, less
  the seconds that ordinary flight would lack to cross each jump. README.md says what's ordinary, and
  gives the limits, which are limits of rule 4 too.
- Where readings in a row have exactly the same latitude and longitude, and the steps in and out each
  cover at least 10 m, at 10 m/s or more, all but the first are wild, whatever their altitudes. A
  glider that stands still beside a spike or a burst that's removed keeps its readings, by rule 4.
- Only those two steps tell a freeze from a stop. So in a very sparse log a real stop can be a gap,
  and the glide before it can be named as the steepest. A freeze is kept if it's at an end of the log,
  or if the glider circles back so that the step out is under 10 m or 10 m/s.
- An error that a glider could have flown is kept. With a reading every 4 seconds, that's a spike of
  up to about 90 m up or 200 m sideways (300 m in a tight turn), or a burst of up to about 120 m up
  or 500 m sideways. One of 80 m or more up can show as a straight climb. In a tight turn, one of 300
  to 500 m sideways can cost the good reading beside it, which is an accepted limit of rule 4.
- A burst of two or more readings is judged only by speed. Even at a reading a second, one of 100 m
  sideways or 30 m up is kept, and so is a spike that small at an end of the log or beside a gap.
- At either end of a log, a burst can be taken for the flight if it outnumbers or equals the good
  readings beyond it.
- A jump that lasts for minutes, as when an altimeter is reset, is a gap, and both sides are kept. If
  it's over 10 km, only the longer side is kept. If a gap or an end of the log is within a minute of
  the jump, the readings between them can be taken for a burst.
- Under a minute of readings that's over an hour from the rest is wild. Readings that are over a
  minute apart count as a second each.
- A gap is more than 10 seconds without a retained reading, or a jump that no glider could fly.
- A stretch is a launch, a climb, wasted circles, a straight climb, a glide, a landing or standing
  still.
- The glider is standing still where it moves under 30 m in the 10 seconds before and in the 10
  after, and under 5 m up or down over all 20. Below the height in rule 12, that includes hovering
  in a headwind, unless it adds up to a rise of 80 m. Where the log has less than those 20 seconds,
  10 will do, but a climb of 0.3 m/s or more over them is never standing still.
- A gap ends a stretch, so a climb with a gap in it is shown as two climbs.
- A circle counts only if the turn is steady, at 4° a second or more, from just before it to just
  after it. Turning with no such circle is part of a glide or a straight climb.
- Each circle is counted from the first reading after the one before it closed, so a sparse log can
  show about a quarter fewer circles than were flown.
- A glide of under 20 seconds joins the stretch before it, or else the one after it, so a straight
  climb may show less than 80 m. Beside circling, any straight flight that short is part of it.
- A straight climb doesn't take a short glide that loses all that it gained, and standing still
  doesn't take one that would break rule 12. That glide joins the stretch on its other side if it
  can, and otherwise stays a glide.
- Otherwise, two rises with a glide of under 20 seconds between them are one straight climb.
- The marks of a spell of circling are its start, the start of each of its circles but the first,
  and its end. Going forward, it's cut at the first mark that's a top or a bottom, and the search goes
  on from there. A top is 30 m or more above the start of its stretch, and a later mark is 30 m or
  more below it, with no higher mark between them. A bottom is the same upside down.
- Each piece of circling is a climb if it ends higher than it began, and otherwise it's wasted
  circles. It has its own circles, strongest side, wind and scene.
- Outside circling and standing still, a rise runs from the last of its lowest readings to the first
  of its highest. It's over once the glider is 30 m or more below its highest reading so far, and the
  next is looked for from there. Circling, standing still, a gap and the end of the log also end it.
- A rise of 80 m or more is a straight climb, however slow, and a smaller one stays part of its
  glide. A straight climb counts toward the height climbed, but it has no sides, so it isn't enlarged.
- An altimeter that drifts up by 80 m on the ground shows as a launch if the glider stood still
  before that, and otherwise as a straight climb.
- A takeoff is the first reading after standing still ends. For takeoffs and releases, standing still
  is judged as if there were no launches, so no release moves such a takeoff. If standing still
  ends in a gap, the takeoff is the reading after it, even in the air.
- Where one given release follows another in time with no takeoff between them, the last of the lowest
  readings between them is a takeoff too. It has to be 80 m or more below both, by the altitudes as
  logged and before either is moved out of a circle, and neither in a circle nor at an end of one.
  Otherwise they're two releases for one launch, and the refusal names the later on the command line.
- To guess a release, the search runs from the takeoff up to and including the first reading that's
  30 m or more below the highest so far, begins a circle of under 40 seconds, is standing still or
  ends the log. The release is the first of the highest, if that's 80 m or more above the takeoff.
  Otherwise there's no launch. These heights leave out what changed in gaps, and add up what was
  gained on each side of one, since rule 9 is only about straight climbs.
- A release that's given is the first reading kept at or after its time. Its launch runs from the
  latest takeoff, or with none from the first reading, whatever it gains. Other flights keep the guess.
- `--release` refuses a time that's malformed or past the last reading kept, one whose reading is
  standing still or would start its launch, and two for one launch, even equal ones. Not even a warning
  is printed with the refusal. If the option is repeated, all of its times count.
- A release inside a circle moves to that circle's end, after the 80 m is judged. One on the reading
  where a circle begins stays there.
- All from the takeoff to the release is a launch, in separately numbered pieces if it has gaps. Its
  circles count for the flight's wind. It takes in no short glide, and a rise or a spell of circling
  counts only from the release.
- A release begins the next stretch, unless that would leave it alone before a gap or the end of the
  log. Then it's the last reading of the launch that led up to it.
- A glide that loses 30 m or more and ends in standing still, with no gap between, is cut at its last
  reading that's 200 m or more above its end, and the rest is a landing. With no such reading, or under
  20 seconds of glide left, it's all landing.
- A landing's flight time runs from the latest takeoff to its end, gaps included. With no takeoff it's
  left out.
- Launches and landings have no glide ratio. Each kind has a total if there's such a stretch, and its
  heights count in no other.
- A wind and a side are given even from only a few readings to a circle. One circle's wind can be out
  by 3 km/h at a reading every 4 seconds, 10 km/h at 8, and 13 km/h beside a 7-second silence. At 8
  seconds, circles of under about 14 seconds look like slower ones the other way, so the side is the
  opposite one, which is an accepted limit of rule 5.
- A climb has no strongest side if its sides differ by less than 0.4 m/s.
- A wind under 2 km/h is called calm. Bearings are from true north.
- A glide ratio is over the ground, and is given only if 30 m or more was lost. The last glide is
  never named as the steepest, since it may include the landing, and nor is one that ends in standing
  still. For that, a landing and what it was cut from count as one glide.
- Times are shown and given from the whole log's first retained reading, even in a part.
- Wild readings are removed from the whole log. A part then runs from the first reading at or after
  `--from` to the last at or before `--to`, or to that end of the log if one isn't given.
- A malformed `--from` or `--to` is refused by name. A part of under two readings is refused, naming
  whichever of the two were given, before any release is judged. No warning is printed with either.
- A part's standing still, launches and landings are the whole log's, cut to the part, and take in no
  further short glide. The rest is divided like a log of just its readings, with its own circles.
- No stretch begins on a part's last reading, unless that follows a gap. A landing has its flight time
  only if the part holds its takeoff and its end.
- A part's launch grows to hold any of the part's circles that it would split, and its release is
  marked where it then ends. Standing still or a landing gives way to a circle that it would split. A
  circle that's wholly inside one changes only the wind.
- `--release` is judged on the whole log. A part's map marks a release only if the part shows some of
  its launch, and the whole log's release isn't past the part's end.
- With either option, the count says how many readings were left out, even if none were, and the
  replay's card of totals is "This part". The readings removed and the damaged lines are the whole
  log's, and the warning about gaps is the part's.
- Climbs and wasted circles play at 24 times real speed. Straight flight, launches and landings play
  at 100 times, and aren't enlarged, even if the tow circled. The replay repeats.
- The map marks each release whenever the whole flight is in view, once for all of a launch's pieces.
- A close-up is at least twice as large as the view of the whole flight.
- `-o` refuses any file that reads as a flight log, and replaces any other.

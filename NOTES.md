# Notes

## Open questions about the spec
- **What is a gap?** The spec gives no length. Here it's more than 10 seconds without a retained
  reading, or a jump that no glider could fly.
- **Is everything a climb or a glide?** Circling that gains nothing is where a student wastes
  height, and a tow or a wait on the ground is no glide, so each is a kind of stretch of its own.
- **What does a log look like?** The spec names no format. CSV is read, and so is IGC, which flight
  recorders write.

## Rules that must always hold
1. Every reading that's kept belongs to exactly one stretch of my flight.
2. The wind comes only from circles that I completed. With no complete circle, there's no wind.
3. A gap in my log is shown as a gap, and height that changed in it never counts as climbing.
4. A wild reading is removed, and doesn't take the good ones with it. No reading is invented.
5. The side that's shown as strongest is the side where I climbed fastest.
6. The replay shows every stretch in order, hurries through glides, and enlarges every climb.
7. My log is never overwritten.

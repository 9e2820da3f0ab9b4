# Notes

## Open questions about the spec
- The trainee types "the train to take", but a journey may need several. We take that as the first
  train. The changes are worked out from it and from her arrival time.
- "The minutes needed to change platforms" is taken as one figure for each station, which every
  change of train there needs. Staying aboard needs none, and nor does boarding the first train.

## Rules that must always hold
1. If my train starts any journey that arrives at the earliest possible time, and I give that time,
   I'm marked right. Otherwise I'm not.
2. A connection counts only if the full changing time is there, with the delays added. Exactly
   enough is enough.
3. Times are right to the minute across midnight.
4. Every traveler can get there, and the screen shows all that I need to work out how.
5. If my answer depends on a connection that's missed, I'm shown which, and I'm never told that a
   good one is missed.
6. After a slip, I get more questions in which that sort of slip matters.

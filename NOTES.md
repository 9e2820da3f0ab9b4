# Notes

## Rules that must always hold
1. Any journey that works and arrives at the earliest possible time is accepted with its time, and
   nothing else is. Without `--changes`, I give only the train that starts it.
2. A connection counts only if the full changing time is there, with the delays added, and exactly
   enough is enough. That time is the station's own, and 3 minutes more for a traveler with heavy
   luggage.
3. Times are right to the minute across midnight, and every other rule holds on either side of it.
4. Every traveler can get there, and the screen shows all that I need to work out how.
5. If my answer depends on a connection that's missed, I'm shown which, and I'm never told that a
   good one is missed. With `--changes`, the journey that's traced is the one that I typed, and what's
   blamed is the first thing in it that goes wrong.
6. Every way on that a verdict gives works just as it's worded, with no change left unsaid. Without
   `--changes`, nobody is called stranded if my train starts a journey that works.
7. After a slip is named, forgotten luggage included, I get more questions in which that sort of slip
   matters. The practice ends only once I've rightly answered two of them.
8. I'm never told that a train is stuck behind one that it's in front of, or that it's printed to
   reach that station before. Any other train that catches up with a late one is held, within
   README.md's limits, and every notice agrees with the table.
9. A single q, followed by any other key, loses nothing: my typing, my score and the practice that
   I'm owed are as if I hadn't pressed it.
10. With `--changes`, I can type every journey that works, and can read all of my answer and its
    verdict.

## Other rules
### Trains and delays
- Every train on a timetable runs the same way, so no journey doubles back.
- A train arrives and leaves in the same minute, and can be boarded in that minute.
- Each station has one changing time. Staying aboard needs none, and nor does boarding the first
  train.
- The Change column and the trains that wait go by the station's own minutes, whoever is asking.
- A train has one delay at most, from one station to the end of its run. Nothing changes while a
  question is open.
- A train waits for a connection only from the last train that the mishap has delayed so far. It can
  be stuck behind any of them. If several hold it at one station, the longest delay counts.
- A mishap delays trains in order down the line. Of those that it holds at one station, one that
  would be stuck behind another comes after it. Otherwise they go left to right.

### Travelers and practice
- A shift has one timetable and five travelers. Shifts go morning, night, afternoon. One ends early
  if it has no suitable question, and practice on midnight goes straight to a night.
- The count that gives every other traveler luggage runs on across shifts, and takes in practice
  questions and wrong answers.
- The newest slip is practiced first. Making it again puts what's owed for it back to two.
- With `--changes`, over many seeds of right answers, at least one traveler in ten needs two changes
  or more, and at least one in ten needs none. Practice questions aren't chosen for their changes.
- A question that isn't practice is never chosen for its luggage, though luggage may matter in it.
- If two trains leave together, the next train is the one further left on the page.
- There's no time limit, and a question can't be skipped.

### Typing
- Backspace undoes the last key that changed the time, and then the journey from its end, one train
  or station at a time. A letter replaces the train or station that ends the journey, even after
  digits.
- An unfinished answer, or a time such as 24:05, is refused with a hint and isn't counted.
- With `--changes`, these are refused with a hint, change nothing and aren't counted: a station before
  any train, a station that isn't strictly between the last boarding and the destination, a change to
  the train that's being left, and Enter while the journey ends in a station. A train that was left
  earlier can be boarded again.
- Whether a train stops somewhere, or can be caught, is never given away before marking.
- With `--changes` or `--luggage`, Up, Down, Page Up, Page Down, Home and End scroll the help, and
  don't close it. The help explains just the options that are on.

### Verdicts
- Without `--changes`, the trace follows the journey that best fits the typed time, even if that's a
  printed time with no delay added. Where the time fits both a late train as printed and a train that
  leaves before the traveler's is in, the journey that's nearer to working is shown.
- There's advice on the way on after a miss, but none after a train that doesn't stop.
- A miss that comes with the last train's printed time is practiced as delays. The trace still blames
  the miss.
- Heavy luggage is named only in place of changing time, and goes by the first change that's missed.
- Every verdict for a traveler with luggage says once that "needs" includes her 3 minutes, even if it
  shows no change. The advice after a miss allows for them too.

# Notes

## Rules that must always hold
1. Any journey that works and arrives at the earliest possible time is accepted with its time, and
   nothing else is. Without `--changes`, I give only the train that starts it.
2. A connection counts only if the full changing time is there, with the delays added, and exactly
   enough is enough. That time is the station's own, and 3 minutes more for a traveler with heavy
   luggage.
3. Times are right to the minute across midnight, and every other rule holds on either side of it.
4. Every traveler can get there, and the screen shows all that I need to work out how.
5. If my answer depends on a connection that's missed, I'm shown which, and I'm never told that a
   good one is missed. With `--changes`, the journey that's traced is the one that I typed, and what's
   blamed is the first thing in it that goes wrong.
6. Every way on that a verdict gives works just as it's worded, with no change left unsaid. Without
   `--changes`, nobody is called stranded if my train starts a journey that works.
7. After a slip is named, forgotten luggage included, I get more questions in which that sort of slip
   matters. The practice ends only once I've rightly answered two of them.
8. I'm never told that a train is stuck behind one that it's in front of, or that it's printed to
   reach that station before. Any other train that catches up with a late one is held, within
   README.md's limits, and every notice agrees with the table.
9. A single q, followed by any other key, loses nothing: my typing, my score and the practice that
   I'm owed are as if I hadn't pressed it.
10. With `--changes`, I can type every journey that works, and can read all of my answer and its
    verdict.

## Other rules
### Trains and delays
- Every train on a timetable runs the same way, so no journey doubles back.
- A train arrives and leaves in the same minute, and can be boarded in that minute.
- Each station has one changing time. Staying aboard needs none, and nor does boarding the first
  train.
- The Change column and the trains that wait go by the station's own minutes, whoever is asking.
- A train has one delay at most, from one station to the end of its run. Nothing changes while a
  question is open.
- Which train is in front goes first by the printed times, as rule 8 says. Otherwise it goes by the way
  into the station, with delays added:
  - A train is in front of a late one if it leaves its previous stop before the late one has left that
    stop, or one higher up the line.
  - Failing that, it's behind if it left their last shared stop after the late one. If it catches up,
    it follows two minutes later. Two that are stuck behind a third can call in the same minute.
  - In any other case, such as a tie or no shared stop, it isn't stuck, though it may still wait for
    passengers.
- A train that goes on from a station waits there for a printed connection, for five minutes at most.
  It leaves exactly the station's own changing time after the late train is in.
- A train waits only for the last train that the mishap has delayed so far. It can be stuck behind any
  of them. If several hold it at one station, the longest delay counts.
- A mishap delays trains in order down the line. Of those that it holds at one station, one that
  would be stuck behind another comes after it. Otherwise they go left to right.

### Travelers and practice
- A shift has one timetable and five travelers. Shifts go morning, night, afternoon. One ends early
  if it has no suitable question, and practice on midnight goes straight to a night.
- The count that gives every other traveler luggage runs on across shifts, and takes in practice
  questions and wrong answers.
- The newest slip is practiced first. Making it again puts what's owed for it back to two.
- A traveler without luggage passes over what's owed for luggage, and leaves it owed. She's practice
  for the newest other slip, or else an ordinary question.
- A seed's first traveler and first timetable are the same with `--changes` as without. Later
  timetables have more short runs, so harder travelers start with the second shift.
- With `--changes`, over many seeds of right answers, at least one traveler in ten needs two changes
  or more, and at least one in ten needs none. Practice questions aren't chosen for their changes.
- A question that isn't practice is never chosen for its luggage, though luggage may matter in it.
- If two trains leave together, the next train is the one further left on the page.
- There's no time limit, and a question can't be skipped.

### Typing
- Backspace undoes the last key that changed the time, and then the journey from its end, one train
  or station at a time. A letter replaces the train or station that ends the journey, even after
  digits.
- An unfinished answer, or a time such as 24:05, is refused with a hint and isn't counted.
- With `--changes`, these are refused with a hint, change nothing and aren't counted: a station before
  any train, a station that isn't strictly between the last boarding and the destination, a change to
  the train that's being left, and Enter while the journey ends in a station. A train that was left
  earlier can be boarded again.
- Whether a train stops somewhere, or can be caught, is never given away before marking.
- With `--changes` or `--luggage`, Up, Down, Page Up, Page Down, Home and End scroll the help, and
  don't close it. The help explains just the options that are on.
- Letters can be typed in either case.
- Ctrl-C quits at once, and so does one `q` in a window that's too small.

### Verdicts
- Without `--changes`, the trace follows the journey that best fits the typed time, even if that's a
  printed time with no delay added. Where the time fits both a late train as printed and a train that
  leaves before the traveler's is in, the journey that's nearer to working is shown. If none fits, it
  follows the best journey on the typed train. A trace with changes that weren't typed is headed as a
  guess.
- With `--changes`, a needless change is right, and a simpler way is shown.
- A typed train has to stop where the traveler boards, then be caught, then stop where she gets off.
  One that doesn't stop is a slip on reading the table.
- There's advice on the way on after a miss, but none after a train that doesn't stop. If a guessed
  route leaves no way on, "At best" gives the earliest journey on the typed train, with its fewest
  changes.
- A miss that comes with the last train's printed time is practiced as delays. The trace still blames
  the miss.
- Heavy luggage is named only in place of changing time, when the first change that's missed has at
  least the station's own minutes.
- A slow journey with its true time is put down to delays or tight connections only if someone making
  that slip would see a way to arrive as soon on that train.
- Every verdict for a traveler with luggage says once that "needs" includes her 3 minutes, even if it
  shows no change. The advice after a miss allows for them too.
- A verdict that has more than fits names the keys that scroll it.
- The summary has the commonest slip first, and ties in the order of README.md's table of slips.

# Notes

## Open questions about the spec
1. Without `--changes`, should forgotten luggage outrank the guess? With `--seed 4189 --luggage`,
   `b0841` is what the stations' own minutes give, by two changes. It also fits one change that's under
   the station's minutes, and that's the route that's guessed, so the slip is changing time and no
   practice on luggage is owed. The guess is to be left as it is, so rule 15 starts from the miss that's
   traced. This happens to fewer than one such answer in 1,000, and never with `--changes`.

## Rules that must always hold
1. Without `--changes`, if my train starts any journey that arrives at the earliest possible time,
   and I give that time, I'm marked right. Otherwise I'm not.
2. A connection counts only if the full changing time is there, with the delays added. Exactly
   enough is enough.
3. Times are right to the minute across midnight.
4. Every traveler can get there, and the screen shows all that I need to work out how.
5. If my answer depends on a connection that's missed, I'm shown which, and I'm never told that a
   good one is missed.
6. After a slip, I get more questions in which that sort of slip matters.
7. I'm never told that a train is stuck behind one that it's in front of, or that it's printed to
   reach that station before, on either side of midnight.
8. Any other train that catches up with a late one is held, within the limits below, and every notice
   agrees with the table.
9. A single q, followed by any other key, loses nothing: my typing, my score and the practice that
   I'm owed are as if I hadn't pressed it.
10. With `--changes`, every journey that works and arrives at the earliest possible time is accepted
    with its time, and nothing else is, on either side of midnight.
11. With `--changes`, the journey that's traced is the one that I typed, and what's blamed is the
    first thing in it that goes wrong.
12. With `--changes`, I can type every journey that works, and can read all of my answer and its
    verdict.
13. A traveler with heavy luggage needs exactly 3 minutes more at every change, and nobody else does.
    For her, that's the full changing time in the rules above.
14. Without `--luggage`, every seed has the same travelers, marks and practice as it did before there
    was that option, for the same answers.
15. After I forget the luggage, that practice ends only once I've rightly answered two questions in
    which the luggage matters.
16. Every way on that a verdict gives works just as it's worded, with no change left unsaid.
17. Without `--changes`, nobody is called stranded if my train starts a journey that works.

## Other rules
- Without `--changes`, the train to take is the first train. The changes are worked out from it and
  from the typed time.
- Each station has one changing time. Staying aboard needs none, and nor does boarding the first
  train.
- With `--luggage`, the first, third, fifth traveler and so on have heavy luggage. The count runs on
  across shifts, and takes in practice questions and wrong answers.
- The Change column and the trains that wait go by the station's own minutes, whoever is asking.
- Every verdict for a traveler with luggage says once that "needs" includes her 3 minutes, even if it
  shows no change. The advice after a miss allows for them too.
- Every train on a timetable runs the same way, so no journey doubles back.
- A train arrives and leaves in the same minute, and can be boarded in that minute.
- A train has one delay at most, from one station to the end of its run. A new delay never changes
  a call that's in the past, and nothing changes while a question is open.
- A train waits up to five minutes for a connection, and only for the last train that the mishap has
  delayed so far. It can be stuck behind any of them. If several hold it at one station, the longest
  delay counts.
- One mishap delays three trains at most, in order down the line. Of those that it holds at one
  station, one that would be stuck behind another comes after it. Otherwise they go left to right.
- A shift has one timetable and five travelers. Shifts go morning, night, afternoon. One ends early
  if it has no suitable question, and practice on midnight goes straight to a night.
- Without `--changes`, the trace follows the journey that best fits the typed time, even if that's a
  printed time with no delay added. Where the time fits both a late train as printed and a train that
  leaves before the traveler's is in, the journey that's nearer to working is shown. If none fits, it
  follows the best journey on the typed train.
- With `--changes`, over many seeds of right answers, at least one traveler in ten needs two changes
  or more, and at least one in ten needs none. Practice questions aren't chosen for their changes.
- With `--changes` or `--luggage`, Up, Down, Page Up, Page Down, Home and End scroll the help, and
  don't close it. The help explains just the options that are on.
- A verdict that has more than fits names the keys that scroll it, with any options or none.
- A miss that comes with the last train's printed time is practiced as delays. The trace still blames
  the miss.
- The newest slip is practiced first. Making it again puts what's owed for it back to two.
- Heavy luggage is named only in place of changing time, and goes by the first change that's missed.
- A question that isn't practice is never chosen for its luggage, though luggage may matter in it.
- If two trains leave together, the next train is the one further left on the page.
- Backspace undoes the last key that changed the time, and then the journey from its end, one train
  or station at a time. A letter replaces the train or station that ends the journey, even after
  digits.
- With `--changes`, these are refused with a hint, change nothing and aren't counted: a station before
  any train, a station that isn't strictly between the last boarding and the destination, a change to
  the train that's being left, and Enter while the journey ends in a station. A train that was left
  earlier can be boarded again.
- Whether a train stops somewhere, or can be caught, is never given away before marking.
- There's advice on the way on after a miss, but none after a train that doesn't stop.
- An unfinished answer, or a time such as 24:05, is refused with a hint and isn't counted.
- There's no time limit, and a question can't be skipped.

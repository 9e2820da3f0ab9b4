# Will I Make My Connection

This is a timetable drill for station staff, which runs in a terminal. Goats have held the morning
express, the delay is rippling down the valley, and there's a queue at your desk. You tell each
traveler which train to take first, and the earliest time that they can arrive. The program traces
your answer, shows any connection that it misses, and sets more questions on the sort of slip that
you made.

## Running the drill
You need a window of at least 80 by 24.

    stet build
    tmp/main --seed 7

The same seed, options and answers always give the same drill, and without `--seed` it's a random one.

Type a train's letter, the time and Enter. The first traveler here can board at Pimlow from 07:50 and
is going to Wend Quay, so `b0827` is right. If you type `e0839` instead, you get this verdict:

    Not quite. You said E, 08:39. A right answer is B, 08:27.
    More questions on changing time next. A change needs the full minutes.
    Your way (the changes are a guess)
      E  Pimlow     07:52      → Marl Cross 08:01      ready at 07:50
      D  Marl Cross 08:04      → Nether Sop 08:20      MISSED: has 3 min, needs 7
      G  Nether Sop 08:30      → Wend Quay  08:39      never reached
      Left at Marl Cross, the traveler takes H and arrives at 08:53.
    The fastest way
      B  Pimlow     07:50      → Marl Cross 07:56      ready at 07:50
      D  Marl Cross 08:04      → Wend Quay  08:27      has 8 min, needs 7

Enter calls the next traveler. Backspace corrects an answer, and `?` explains the timetable. Pressing
`q` twice in a row quits and prints your score. Nothing is saved.

Two options make the drill harder, and you can use them together.
- With `--changes`, you give the whole journey, by adding a station's initial and a train for each
  change. The first traveler's answer is then `bmd0827`, which means "take B, change at Marl Cross to
  D, arrive at 08:27".
- With `--luggage`, the first, third, fifth traveler and so on have heavy luggage, and need 3 minutes
  more at every change. The first traveler's answer is then `a0831`.

## Slips and practice
After a slip, you get questions in which it matters, until you've answered two of them rightly.

| Slip | It matters if |
|-|-|
| Delays | going by the printed times gives another earliest arrival, or none |
| Changing time | so does allowing no time to change, and none for luggage |
| Trains that have gone | so does boarding up to five minutes before the traveler is ready |
| Tight connections | so does wanting a minute to spare at every change |
| The fastest way | the next train gets the traveler there, but only later than she could arrive |
| Midnight | she's ready on one day, and arrives on another |
| Reading the table | the next train doesn't stop where she's going |
| Heavy luggage | she has luggage, and going by the station's own minutes gives an earlier arrival |

## Limits
- One mishap delays three trains at most, and none at a call that it has already made.
- A train that's already late isn't held again, so one late train may pass another.
- A train that's held for passengers is late for those who get off there too, since it arrives and
  leaves in the same minute.
- Where two slips could give the same answer, one is named, and it's a guess. You practice that one.
- Two mistakes get no practice of their own: adding a delay to a time with no `*`, and passing up a
  train that leaves in the minute that the traveler is ready. Your answer can't tell them from other
  slips, so one of those is named and practiced.
- Without `--changes`, where two journeys fit your answer, one is traced, and it's a guess. If your
  time is a late train's printed time, and also when a change that's too short would arrive, you're
  shown the missed change, though you may not have meant that journey. The slip goes by the traced
  journey, so forgotten luggage is, rarely, named and practiced as changing time.

## What's proved
These hold for any timetable and any delays, on either side of midnight. A journey *works* if the
traveler is ready for its first train, and has her full changing time at every change.

- An answer is marked right exactly when it gives the first train and the arrival time of a journey
  that works and arrives earliest. With `--changes`, it has to give that journey's changes too.
- Every traveler can get there, and no journey beats the one that's given as the fastest, or arrives
  as soon with fewer changes.
- With `--luggage`, the first, third, fifth traveler and so on have luggage, and nobody else ever has.
- With `--changes`, the journey that's traced is yours. It's faulted exactly when it doesn't work, for
  the first thing in it that goes wrong.
- Without it, the guessed route goes by real trains, and fits your time if any route does. Its first
  miss is the one that's blamed, and none is if a journey that works gives your answer.
- The advice after a miss is the earliest way on from where the traveler is left. She's called
  stranded only if there's none, and never by a guess if your train starts a journey that works.
- A slip is owed two questions. While a traveler can be practice for a slip that's owed, the newest
  such slip matters in her question. Only a right answer where a slip matters pays off one of the two.
- Every notice gives its train's real delay. A train that's said to be stuck is behind the one that's
  named, and one that's said to be held for passengers was a printed connection from it.
- Within the limits above, a mishap holds every train that catches up with its late ones or should wait
  for the last of them, and changes nothing in the table without a notice.
- Starting the drill, marking an answer and finding the next question never loop forever.

The proofs stop short of the keys and the screen, and none of them rules out a crash. The drill looks
for each question at random, and checks as it runs that the slip matters in it. If 50 new shifts have
no such question, it looks again with a fixed seed, and would panic if that had none either.

## What's only tested
- Reading the options and the keys, drawing the screen and keeping the score are only tested. In
  generated play, tests read the times, notices, traces and advice back off the screen, and compare
  them with what's proved.
- So are inventing timetables, choosing mishaps, the order in which trains are held, naming the slip,
  and most of the choice among routes that fit your answer.
- A test runs every case that the fixed seed can be asked for, and another pins the travelers of 20
  seeds without `--luggage`.

That you're shown the notices of every mishap is neither proved nor tested.

To check all of this, run `stet prove --thorough` and `stet test --thorough --scripts`. NOTES.md has
the finer rules.

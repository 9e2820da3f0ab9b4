# Will I Make My Connection

A timetable drill for station staff, in the terminal. Goats have held the morning express, the
delay is rippling down the valley, and there's a queue at your desk. Tell each traveler which train
to take first, and the earliest time that they can arrive.

    stet build
    tmp/main             # needs a window of at least 80 by 24
    tmp/main --seed 7    # the same number and the same answers give the same drill
    tmp/main --changes   # give the whole journey, with its changes
    tmp/main --luggage   # every other traveler needs 3 minutes more to change

Type the train's letter, the time and Enter: `b0827` answers the first traveler of `--seed 7`.
Backspace corrects, and `?` explains the timetable. `q` twice in a row quits and prints your score.
After one `q`, any other key carries on as usual. Ctrl-C quits at once, and so does `q` in a window
that's too small. Nothing is saved.

The program traces your answer, and shows any connection that it misses. Type `e0839` instead:

    Not quite. You said E, 08:39. A right answer is B, 08:27.
    More questions on changing time next. A change needs the full minutes.
    Your way (the changes are a guess)
      E  Pimlow     07:52      → Marl Cross 08:01      ready at 07:50
      D  Marl Cross 08:04      → Nether Sop 08:20      MISSED: has 3 min, needs 7
      G  Nether Sop 08:30      → Wend Quay  08:39      never reached
      Left at Marl Cross, the traveler takes H and arrives at 08:53.
    The fastest way
      B  Pimlow     07:50      → Marl Cross 07:56      ready at 07:50
      D  Marl Cross 08:04      → Wend Quay  08:27      has 8 min, needs 7

You gave only the first train, so any changes in your way are a guess, and the heading says so. After a
miss, the advice gives the whole way on, with its changes. If nothing is left from there, but your
train starts a journey that works, you're given the best of those. So `h0844` gives "At best, the
traveler takes H and arrives at 08:53." If a verdict or the help has more than fits, the bottom line
says that Up and Down scroll it.

It knows eight sorts of slip: delays, changing time, trains that have gone, tight connections, the
fastest way, midnight, reading the table and heavy luggage. After one, it sets questions of that sort
until you've got two of them right. A question is of that sort if the slip matters in it:

| Slip | It matters if |
|-|-|
| Delays | going by the printed times gives another earliest arrival, or none |
| Changing time | so does allowing no time to change, and none for luggage |
| Trains that have gone | so does boarding up to five minutes before the traveler is ready |
| Tight connections | so does wanting a minute to spare at every change |
| The fastest way | the next train gets the traveler there, but only later than she could arrive |
| Midnight | she's ready on one day, and arrives on another |
| Reading the table | the next train doesn't stop where she's going |
| Heavy luggage | she has luggage, and going by the station's own minutes gives an earlier arrival |

## Giving the whole journey
With `--changes`, type the first train, then a station's initial and a train for each change, and the
time. `bmd0827` means "take B, change at Marl Cross to D, arrive at 08:27", and answers the first
traveler of `--seed 7 --changes`. Either case will do, and the screen spells it out as you type.
Another train or station replaces the one that ends the journey. Backspace undoes the time, and then
the journey from its end.

You're right if the journey that you typed works, arrives at the earliest possible time, and you give
that time. A needless change is still right, and you're shown a simpler way. Otherwise your own
journey is traced, and the first thing that goes wrong is blamed: a train doesn't stop where the
traveler boards, can't be caught, or doesn't stop where she gets off. A train that doesn't stop is a
slip on reading the table.

A seed's first traveler and first timetable are the same as without the option. Later timetables have
more short runs, so harder travelers start with the second shift. Over the first 40 travelers of 500
seeds, all answered rightly, 26% needed two changes and 22% needed none. With `--luggage` too, it was
22% and 31%.

## Heavy luggage
With `--luggage`, the first, third, fifth traveler and so on have heavy luggage, counting across
shifts. It works with and without `--changes`. Such a traveler needs 3 minutes more than the station's
changing time at every change, and exactly that is enough. Staying aboard still needs none, and nor
does boarding the first train.

The screen says so below her question, but the adding is yours: the Change column still has the
station's own minutes, and no train waits any longer for her. In her verdict, "needs" includes the 3
minutes. The first traveler of `--seed 7 --luggage` should take `a0831`, and `b0827` is now a slip on
heavy luggage:

    More questions on heavy luggage next. Add 3 minutes at every change.
    Heavy luggage: at any change, "needs" includes the 3 min more.
    Your way (the changes are a guess)
      B Pimlow     07:50      → Marl Cross 07:56      ready at 07:50
      D Marl Cross 08:04      → Wend Quay  08:27      MISSED: has 8 min, needs 10
      Left at Marl Cross, the traveler takes F and arrives at 08:44.

That slip is named when the missed change has at least the station's own minutes. With fewer, it's
still changing time. Only every other traveler can be practice for it. While it's next in line, one
without luggage is practice for the newest other slip that's owed, or else is an ordinary question, and
her answer leaves what's owed for luggage alone.

A seed's drill may differ with the option, but the same seed, options and answers give the same drill.

## Which train is in front
**A train that is printed to call at a station before a late train is never stuck behind it there.**
That goes by the printed times, with no delay added, on either side of midnight. If both are stuck
behind a third train, they can call in the same minute.

If the two are printed in the same minute, or the late train is printed first, then on the way into
the station, with delays added:
- A train is in front of a late one if it leaves its previous stop before the late one has left that
  stop, or one higher up the line. It isn't held up.
- Otherwise it's behind if it left their last shared stop after the late one. If it catches up, it
  follows two minutes later.
- In any other case, such as a tie or no shared stop, the table doesn't show which is first, and the
  train isn't stuck behind the late one. It may still wait for its passengers.

## Limits
- One mishap delays three trains at most, and none at a call that it has already made.
- A train that's already late isn't held again, so one late train may pass another.
- A train that's held for passengers is late for those who get off there too, since it arrives and
  leaves in the same minute.
- Where two slips could give the same answer, one is named, and it's a guess. You practice that one.
- Two mistakes get no practice of their own: adding a delay to a time with no `*`, and passing up a
  train that leaves in the minute that the traveler is ready. Your answer can't tell them from other
  slips, so one of those is named and practiced.
- Without `--changes`, where two journeys fit your answer, one is traced, and it's a guess. If your
  time is a late train's printed time, and also when a change that's too short would arrive, you're
  shown the missed change, though you may not have meant that journey. The slip goes by the traced
  journey, so forgotten luggage is, rarely, named and practiced as changing time.

## What's proved
These hold for any timetable and any delays. A journey *works* if the traveler is ready for its first
train, and has the full changing time at every change, with the delays added. That time is the
station's own, and exactly 3 minutes more for a traveler with luggage. Exactly enough counts.

Of questions and marking:
- An answer is marked right exactly when its train starts a journey that works and arrives at the
  earliest possible time, and its time is what a clock shows then, on either side of midnight. With
  `--changes`, that journey also has to make just the changes that the answer gives.
- Every traveler who is asked about can get there. No journey beats the one that's given as the
  fastest, or arrives as soon with fewer changes.
- With `--luggage`, the first, third, fifth traveler and so on have luggage. Nobody else has, and
  nobody has without the option.

Of the trace after a wrong answer, with `--changes`:
- It follows your trains and your stations, and finds a fault exactly when that journey doesn't work.
- The fault is real, and it's the first in travel order.

Of the trace without it, where the program has to guess your route:
- The route goes by real trains, from yours to the destination, though it may have a missed connection.
- You're told that your train doesn't stop where the traveler is, or that no route leads from it,
  exactly when that's so.
- The miss is the first train on the route that can't be caught, and there's none if all can be.
- If any journey that works gives your answer, no miss is shown.
- The route fits your time if any does: it arrives then, or is printed to. If none fits, you're shown
  the best journey that works on your train, where there is one.
- A route that fits only as printed is never chosen over one that really arrives at your time, with
  each train in before the next leaves. Any further choice among routes is only tested.

Of the advice after a miss, with `--changes` or without:
- It's the journey that arrives first from where the traveler is left, once she's had her time for any
  change. She's said to be stranded only if there's none.
- Without `--changes`, she isn't stranded even then if your train starts a journey that works. You're
  given the earliest such journey, with its fewest changes.

Of practice:
- A slip puts two questions of its sort next in line, and leaves what's owed for other slips alone.
- While any practice is owed, the slip that's next in line matters in the open question, as the table
  of slips says. For a traveler without luggage, that's the newest slip other than heavy luggage, if
  there is one.
- Heavy luggage is never named as the slip for a traveler who has none.
- What's owed for a slip falls only on a right answer to a question in which it matters, and then by
  one.
- If you give the true time of a journey that works but is slow, the program guesses delays or tight
  connections only if someone making that slip would see a way to arrive as soon on your train. The
  rest of the guessing is only tested, and so is that the verdict names the slip that was guessed.
- Starting the drill, marking an answer and finding the next question never loop forever.

Of delays:
- A notice gives the delay that its train has in the table.
- A train that's said to be stuck is behind the late train that's named, and calls two minutes after
  it. It's never in front of that train, or printed to call there before it.
- A train that's said to be held for passengers was a printed connection from the late train that's
  named, and goes on from there. It waits five minutes at most, and leaves exactly the station's own
  changing time after that train is in.
- Until a mishap has delayed three trains, it holds every on-time train that would catch up with one
  of its late trains from behind, or that should wait for the last of them.
- If several trains that the mishap has already delayed hold a train at one station, the longest
  delay counts. That the train in front is delayed first is only tested.
- A mishap delays only trains that were on time, from a call that's still to come. It makes a notice
  for each, and changes nothing else in the table. That you're shown the notices of every mishap is
  neither proved nor tested.

The proofs stop short of the keys and the screen. They're about the answer that's handed in, and the
verdict and notices that are handed back. None of them rules out a crash.

## What's checked as it runs
The drill looks for a question at random, and checks that the slip matters in it. If 50 new shifts
have none, it looks again with a fixed seed, and would panic if that had none either. That it has one
isn't proved, but a test runs every case that can arise.

## What's only tested
Inventing timetables, choosing mishaps, naming the slip, the score, reading keys and drawing the
screen. In generated play, tests read the times, the notices, the traced journey and the advice back
off the screen, and compare them with what's proved. One sends a traveler by the advice's own words,
and checks that she arrives when it says. Another compares the marking with a minute-by-minute model,
and two more act as a trainee who keeps making one slip. One hits `q` before every key of a generated
drill, and checks that nothing is lost.

With `--changes`, so are typing the journey, scrolling, the share of harder travelers, and that a
seed starts as it does without the option. One test types every journey that eight trains allow, and
another marks every journey on crowded timetables around midnight against a minute-by-minute model.

With `--luggage`, so are reading the option, what the question, the verdict and the help say about
luggage, and that forgetting it is named as that slip. Both models are run with luggage and without.
That a seed keeps its travelers, marks and practice without the option is tested on the first fifteen
travelers of 20 seeds, with `--changes` and without.

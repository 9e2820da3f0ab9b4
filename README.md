# Will I Make My Connection

A timetable drill for station staff, in the terminal. Goats have held the morning express, the
delay is rippling down the valley, and there's a queue at your desk. Tell each traveler which train
to take first, and the earliest time that they can arrive.

    stet build
    tmp/main             # needs a window of at least 80 by 24
    tmp/main --seed 7    # the same number and the same answers give the same drill

Type the train's letter, the time and Enter: `b0827` answers the first traveler of `--seed 7`.
Backspace corrects, `?` explains the timetable, and `q` quits and prints your score. Nothing is saved.

The program traces your answer, and shows any connection that it misses. Type `e0839` instead:

    Not quite. You said E, 08:39. A right answer is B, 08:27.
    More questions on changing time next. A change needs the full minutes.
    Your way
      E  Pimlow     07:52      → Marl Cross 08:01      ready at 07:50
      D  Marl Cross 08:04      → Nether Sop 08:20      MISSED: has 3 min, needs 7
      G  Nether Sop 08:30      → Wend Quay  08:39      never reached
      Left at Marl Cross, the traveler takes H and arrives at 08:53.
    The fastest way
      B  Pimlow     07:50      → Marl Cross 07:56      ready at 07:50
      D  Marl Cross 08:04      → Wend Quay  08:27      has 8 min, needs 7

It knows seven sorts of slip: delays, changing time, trains that have gone, tight connections, the
fastest way, midnight and reading the table. After one, it sets questions of that sort until you've
got two of them right.

## Which train is in front
On the way into a station, with delays added:
- A train is in front of a late one if it leaves its previous stop before the late one has left that
  stop, or one higher up the line. It isn't held up.
- Otherwise it's behind if it left their last shared stop after the late one. If it catches up, it
  follows two minutes later.
- In any other case, such as a tie or no shared stop, the table doesn't show which is first, and the
  train isn't stuck behind the late one. It may still wait for its passengers.

One mishap delays three trains at most. A train is delayed only once, and never at a call that it has
already made.

## What's proved
For any timetable and any delays:
- An answer is marked right exactly when its train starts a journey that arrives at the earliest
  possible time, and its time is what a clock shows then, on either side of midnight.
- Such a journey has the full changing time at every change, with the delays added. Exactly enough
  counts.
- Every traveler who is asked about can get there, and no journey beats the one that's kept as the
  fastest.
- In a chain of trains, the miss that's found is the first train that can't be caught, and there's
  none if all can be. Choosing the chain that you meant is only tested.
- A notice gives the delay that its train has in the table. A train that's said to be stuck is behind
  the late train that's named, never in front of it, and calls two minutes after it. Putting a notice
  into words is only tested.

## What's checked as it runs
A practice question is set only after a check that it invites the slip. That check, and that such a
question is always found, are only tested.

## What's only tested
Inventing timetables, waiting for a connection, that a train which catches up is held, naming the
slip, counting the practice that's owed, reading keys and drawing the screen. One test reads the
times back off the screen and compares them with those that you're marked against. Another compares
the marking with a minute-by-minute model.

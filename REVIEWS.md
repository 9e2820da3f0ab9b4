# Reviews
The owner has since settled questions 1 to 4 below, and README.md says what holds today. Any question
that's still open is in NOTES.md.

## 2027-01-06, at c966346
**No bug found.**

### What was tried
- 64,000 answers were typed into the built program: seeds 0 to 399, 40 travelers each, with each mix of
  `--changes` and `--luggage`. They were right answers with ties, each sort of slip, luggage forgotten
  or wrongly added, times that were a minute, an hour or 12 hours out, and journeys on any trains.
- A separate model read only the screen. It checked the marks, every traced leg, the advice, the
  fastest way, the score, the practice owed, who has luggage, the order of shifts, the notices and
  which trains are held. It never disagreed. No row was cut off, and 3,230 long verdicts scrolled to
  their ends.
- Without `--luggage`, 10,600 screens from 100 seeds have the same text as before that option. A seed's
  first question is the same with `--changes` (200 seeds), and README.md's shares of harder travelers
  came out as stated.
- Keys and the terminal: 240,000 random keys, invalid UTF-8, other scripts' digits, 24:00 and 08:60,
  repeated Enter, Esc, Tab or an arrow between two q's, Ctrl-C, Ctrl-Z and `fg`, SIGTERM, a closed
  terminal, a pipe, resizing from 0 by 0 to 300 by 100 in mid-answer, bad options and the largest seed.
  A pasted answer is ignored.

### For the owner to decide
Each of these is as README.md or NOTES.md allows, but could hurt a trainee.

1. **Should forgetting the luggage bring practice in which luggage matters?** With
   `--seed 47 --luggage`, `d0825` misses G only because of the luggage (has 6 min, needs 7). The first
   practice traveler has no luggage, and the same `d0825` is right. The second has luggage, but stays
   on one train (`a0813`). Practice then ends, and she has never had to add the 3 minutes. For a trainee
   who always forgets them, luggage made no difference to the earliest arrival for 546 of the 1,997
   practice travelers who had it.
2. **Should the advice after a miss name its changes without `--changes` too?** With
   `--seed 184 --luggage`, `c0822` gives "Left at Marl Cross, the traveler takes F and arrives at
   08:32." She's going to Nether Sop, and F ends at Oxcombe. The time is right, but it needs a change
   to G at Thistle Jn, which the verdict never mentions. In the mixed play above, a third of such advice
   left out a change.

### Gaps that the owner has already settled
These were tried, and are as described.
- Without `--changes`, the traced journey is a guess. With `--seed 357`, answer `c0826`, and then
  `b0826`, which is B's printed time with its delay left out. She's shown a miss on a journey by three
  trains, and practices changing time. A miss was shown for a plan that works in 39 of 9,000 answers
  that ignored delays.
- Without `--changes`, a plan with a missed connection is right if another journey has the same first
  train and time. With `--seed 127 --luggage`, `c0828` is right even if she meant B, which is missed.
- The slip is a guess. Of wrong answers that ignored delays, 7% were put down to something else.
- One late train passes another on 18% of screens, and a train that's on time passes a late one on
  10%, which the limit of three allows.

## 2027-01-07, at 418a549
**No bug found.** This one looked where the review above didn't.

### What was tried
- 20,000 answers in the built program (seeds 1000 to 1249, with each mix of options), checked for what
  the last model didn't read: the green and red calls in the table, and the summary after quitting.
- What changes between travelers, in the same play. README.md says that showing every mishap's notices
  is neither proved nor tested. Each of 6,650 mishaps in mid-shift had notices for just the trains that
  it delayed, and none changed a call in the past. Every new timetable was flagged.
- 30,000 keys of editing with `--changes --luggage`, against a model of NOTES.md's rules for Backspace,
  replacing and refusing, with the help and a stray `q` in mid-answer. It never disagreed.
- Scrolling after the help, Tab, Esc, Ctrl-L and a window that was too small. No verdict starts
  scrolled, even when keys arrive together. 24 odd keys between two q's never quit or lost the answer.
- One drill of 5,000 travelers. It stayed near 3 MB, and no question took over 20 ms to appear.
- `NO_COLOR`, other values of `TERM`, the C locale, redirected input and output, repeated options, and
  30 starts without a seed.

### For the owner to decide
Each of these is as README.md or NOTES.md allows. The two questions above are still open too.

3. **Should two slips that the help warns of get practice of their own?** Neither is among the seven
   sorts, so each is named as another, and the practice can end without testing it. The counts are from
   200 seeds of 25 travelers, with `--changes`.
   - Adding a train's delay to a time with no `*`. With `--seed 35`, `e0827` takes E's 07:43 for 07:48.
     She's told to check the boarding time, and `e0818` and `a0803` end the practice. Only 29 of 1,286
     such slips were put down to delays, which is the one advice that mentions the `*`.
   - Thinking that a train can't be boarded in the minute that the traveler is ready. With `--seed 7`,
     `a0831` passes up B at 07:50. She's told to "look for a later train, or a change", and `d0820` and
     `a0818` end the practice. The slip mattered in only 49 of her 727 practice questions.
4. **Without `--changes`, should a traveler be called stranded when the typed train goes all the way?**
   With `--seed 7`, `h0844` is H's time from the row above Wend Quay. The trace has her leave H at
   Nether Sop for E, which has gone, and says "The traveler is stranded at Nether Sop." The practice is
   on delays. The trainee never said to get off, and H reaches Wend Quay at 08:53. That the trace is a
   guess is settled, but the verdict doesn't say that it is one.

### Gaps that the owner has already settled
- A train may be held for passengers who'd do better to stay aboard. With `--seed 13`, D waits at
  Oxcombe for A. Its only stop after that is Wend Quay, which A reaches 9 minutes sooner. The wait
  gained nobody anything in 188 of 848 such notices. The times are right, and an earlier ticket says
  that waiting for passengers stays as it is.

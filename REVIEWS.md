# Reviews

## 2027-01-06, at c966346
**No bug found.**

### What was tried
- 64,000 answers were typed into the built program: seeds 0 to 399, 40 travelers each, with each mix of
  `--changes` and `--luggage`. They were right answers with ties, each sort of slip, luggage forgotten
  or wrongly added, times that were a minute, an hour or 12 hours out, and journeys on any trains.
- A separate model read only the screen. It checked the marks, every traced leg, the advice, the
  fastest way, the score, the practice owed, who has luggage, the order of shifts, the notices and
  which trains are held. It never disagreed. No row was cut off, and 3,230 long verdicts scrolled to
  their ends.
- Without `--luggage`, 10,600 screens from 100 seeds have the same text as before that option. A seed's
  first question is the same with `--changes` (200 seeds), and README.md's shares of harder travelers
  came out as stated.
- Keys and the terminal: 240,000 random keys, invalid UTF-8, other scripts' digits, 24:00 and 08:60,
  repeated Enter, Esc, Tab or an arrow between two q's, Ctrl-C, Ctrl-Z and `fg`, SIGTERM, a closed
  terminal, a pipe, resizing from 0 by 0 to 300 by 100 in mid-answer, bad options and the largest seed.
  A pasted answer is ignored.

### For the owner to decide
Each of these is as README.md or NOTES.md allows, but could hurt a trainee.

1. **Should forgetting the luggage bring practice in which luggage matters?** With
   `--seed 47 --luggage`, `d0825` misses G only because of the luggage (has 6 min, needs 7). The first
   practice traveler has no luggage, and the same `d0825` is right. The second has luggage, but stays
   on one train (`a0813`). Practice then ends, and she has never had to add the 3 minutes. For a trainee
   who always forgets them, luggage made no difference to the earliest arrival for 546 of the 1,997
   practice travelers who had it.
2. **Should the advice after a miss name its changes without `--changes` too?** With
   `--seed 184 --luggage`, `c0822` gives "Left at Marl Cross, the traveler takes F and arrives at
   08:32." She's going to Nether Sop, and F ends at Oxcombe. The time is right, but it needs a change
   to G at Thistle Jn, which the verdict never mentions. In the mixed play above, a third of such advice
   left out a change.

### Gaps that the owner has already settled
These were tried, and are as described.
- Without `--changes`, the traced journey is a guess. With `--seed 357`, answer `c0826`, and then
  `b0826`, which is B's printed time with its delay left out. She's shown a miss on a journey by three
  trains, and practices changing time. A miss was shown for a plan that works in 39 of 9,000 answers
  that ignored delays.
- Without `--changes`, a plan with a missed connection is right if another journey has the same first
  train and time. With `--seed 127 --luggage`, `c0828` is right even if she meant B, which is missed.
- The slip is a guess. Of wrong answers that ignored delays, 7% were put down to something else.
- One late train passes another on 18% of screens, and a train that's on time passes a late one on
  10%, which the limit of three allows.

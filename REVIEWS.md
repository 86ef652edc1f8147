# Reviews

## 2027-01-07, at 315accb
No bug found.

### What I tried
All of it was done in the built program, on a terminal.
- 600 random jobs of all three kinds, each followed by three retries in a row by `t` or `p` from a random page, on screens from 80 by 24 to 120 by 40. A separate model, which read the wiring off the diagram, agreed with the readings, times, suspects, verdicts, averages, advice, hints, answers and old hand's routes. Every planted fault was in the named valve and fitted the kept readings.
- The ticket's first case, and 300 plantings as in its fourth, which gave 159 dead and 141 shorted.
- Slips, repeats, either case, pasted text, control and function keys, invalid UTF-8, keys behind the help, and scrolling the notebook before a new reading, a hint or a retry.
- Shrinking the terminal with a question or the help open, signals, closing the terminal, having none, and job numbers at and beyond the limits.
- A practice job of 5,000 steps. Its replay opened in 0.2 s, and planting a fault in its last step took under 0.1 s.

### For the owner to decide
Each of these follows the rules as they're written, but could surprise a user.
1. **Giving up with a question open takes a step instead.** In job 30000, `r` `s` `y` replaces valve Y, for 10 min, and `m` `s` `y` measures at Y. `s` is just a wrong key there, and `y` is a valve's letter. Should `s` close the question, as another action's key does?
2. **A slip is free only if its key is pressed once.** In job 30000, `m` `r` `e` costs nothing, but `m` `r` `r` `e`, as from a key that bounces or is held, replaces valve E, for 10 min. Those are also the keys for a change of mind, so this may be the best that can be done.
3. **"More informative" can show the same average as your own test.** In job 30418, after `rz mb`, step 2 of the replay has "Leaves 4.8 valves on average, 3 min" under both measure at B and the more informative measure at C. The advice is right (4.82 against 4.76), but the figures don't show why. It came up once in the 600 jobs.
4. **`p` refuses a valve that the kept steps rule out.** This is the open question in NOTES.md. In job 30000, after `ma md rd`, `p` `a` on step 2 says "Kept steps rule out A." I agree with that, since a fault there would make a kept reading false, against SPEC.md. Its other half is silent: after `mx mb rd`, `p` `c` on step 2 can only make C dead, and doesn't say so.

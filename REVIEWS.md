# Reviews

## 2027-01-07, at 315accb
No bug found.

### What I tried
All of it was done in the built program, on a terminal.
- 600 random jobs of all three kinds, each followed by three retries in a row by `t` or `p` from a random page, on screens from 80 by 24 to 120 by 40. A separate model, which read the wiring off the diagram, agreed with the readings, times, suspects, verdicts, averages, advice, hints, answers and old hand's routes. Every planted fault was in the named valve and fitted the kept readings.
- The ticket's first case, and 300 plantings as in its fourth, which gave 159 dead and 141 shorted.
- Slips, repeats, either case, pasted text, control and function keys, invalid UTF-8, keys behind the help, and scrolling the notebook before a new reading, a hint or a retry.
- Shrinking the terminal with a question or the help open, signals, closing the terminal, having none, and job numbers at and beyond the limits.
- A practice job of 5,000 steps. Its replay opened in 0.2 s, and planting a fault in its last step took under 0.1 s.

### For the owner to decide
Each of these follows the rules as they're written, but could surprise a user.
1. **Giving up with a question open takes a step instead.** In job 30000, `r` `s` `y` replaces valve Y, for 10 min, and `m` `s` `y` measures at Y. `s` is just a wrong key there, and `y` is a valve's letter. Should `s` close the question, as another action's key does?
2. **A slip is free only if its key is pressed once.** In job 30000, `m` `r` `e` costs nothing, but `m` `r` `r` `e`, as from a key that bounces or is held, replaces valve E, for 10 min. Those are also the keys for a change of mind, so this may be the best that can be done.
3. **"More informative" can show the same average as your own test.** In job 30418, after `rz mb`, step 2 of the replay has "Leaves 4.8 valves on average, 3 min" under both measure at B and the more informative measure at C. The advice is right (4.82 against 4.76), but the figures don't show why. It came up once in the 600 jobs.
4. **`p` refuses a valve that the kept steps rule out.** This is the open question in NOTES.md. In job 30000, after `ma md rd`, `p` `a` on step 2 says "Kept steps rule out A." I agree with that, since a fault there would make a kept reading false, against SPEC.md. Its other half is silent: after `mx mb rd`, `p` `c` on step 2 can only make C dead, and doesn't say so.

## 2027-01-07, at d011c86
No bug found.

### What I tried
I looked where the review above didn't, in the built program, on a terminal.
- Most of the cases of the last three tickets, to see that later changes hadn't broken the earlier ones.
- 240 random sessions that mixed readings, scrolling, hints, answers, the help, resizing and giving up. The notebook always filled its room, ended with the last steps unless it was scrolled back, and kept the newest reading in view while the coach was there.
- 300 random runs of keys, each typed one at a time and then all at once, as over a slow link. Both gave the same screen.
- The help at 253 sizes, with none of its text lost, the key lines from 80 to 100 columns, and terminals from 1 by 1 to 1,000 by 500.
- 329 escape sequences from 19 kinds of terminal, each with a question open. Many end in a valve's letter, but none was taken for one when it came whole.
- Ctrl-Z and then `fg` or `bg`, `NO_COLOR`, an odd or missing `TERM`, redirected input and output, and mistyped command lines.
- The first retry of 180 fresh runs, which hid all 18 of a console's faults.

### For the owner to decide
1. **A stray `t` in a replay loses that replay.** In job 30000, after `mc md rd`, `t` on step 2 starts the retry at once, and Esc doesn't go back. Steps 2 and 3 and the summary are gone. A numbered job can be typed in again, but a job from the menu means quitting to give its number, and a retry's steps and fault aren't kept anywhere. That's as the ticket asked. Should there be a way back?
2. **`q` doesn't always quit at once,** as NOTES.md puts it. With `m`, `i` or `r` waiting, it's a wrong key ("This set has no 'q'."). After `s` it means no, and in the help it closes the help. That seems right to me, but NOTES.md gives the exception only for a replay's questions.
3. **An arrow key that arrives in two pieces can be charged as a letter.** ← is sent as Esc, `[` and `D`. In job 30000, after `r`, I sent the first two, and the `D` 0.1 s later. That replaced valve D, for 10 min. A gap of 0.02 s, or a gap just after the Esc, cost nothing. It takes a link that splits one key, so I don't count it as a bug against the rule on mistyped keys.

# Notes

## Open questions
None.

## Rules that must always hold
1. The fault is fixed before my first test, and every reading agrees with it. A retry's fault is fixed before my first new test, and every reading, kept or new, agrees with it.
2. The replay's suspects are exactly the faults that fit my readings so far, so the real one is never crossed off.
3. My test is called wasted only when all the remaining suspects would have given the same reading.
4. A test that the replay calls more informative really leaves fewer valves on average, judged by what I knew then and not by hindsight, and following the advice never wastes a test.
5. I can find every fault by testing, and the set plays again when I replace the faulty valve, and only then.
6. I'm charged bench time once for each action, and never for a mistyped key.
7. I'm shown each reading as soon as I've paid for it.
8. A slip onto another action's key, between an action and its letter, never costs me bench time.
9. A swap is never called well chosen while another valve was under suspicion.
10. The coach knows only my readings. What it shows is the same whichever suspect is the real fault, and agrees with the replay afterward.
11. Asking the coach never costs bench time or changes the job.
12. A retry that `p` starts has its fault in the valve that I named.
13. Until that retry is over, nothing but its readings gives my choice away.
14. Typing `s` and then `y` never costs me bench time, whatever question was open.
15. An arrow key, pressed by itself, never takes a step or plants a fault, even if it arrives in two pieces.
16. Two charts on a page show the same average only when their averages are equal.

## The owner's decisions
- A different action's key closes an open measure, inject or replace question and opens no other, since nobody can tell a slip from a change of mind. In practice, `h` and `v` count as actions' keys, and the question that `v` opens is closed in the same way. In an ordinary job they're just wrong keys. `s` counts as an action's key in every job, but in a replay it's just a wrong key.
- `m` `r` `r` `e` replaces E, since those are also the keys for a change of mind.
- A key that breaks off after Esc `[` or Esc `O` cancels any open question, as Esc does, at the bench or in a replay, since nobody can tell its late piece from a typed letter. With no question open, it does nothing.
- A guess is never praised. While two or more valves are under suspicion, the best measurement or injection is charted beside any swap. It's headed "Test before you swap" unless it's more informative, or as good and quicker. The summary calls a lucky repair a lucky guess.
- A test is judged by the valves that it leaves. Suppose each remaining suspect in turn to be the real fault, all equally likely, and count the different valves still under suspicion after the test. The lower the average, the more informative the test. Bench time breaks ties, then measurements come before injections, and then the earlier letter. The replay's advice and charts, the step advised after giving up, the hint and the old hand all use this measure. The suspects are still faults, and decide what's wasted or useful.
- Tests aren't scored by entropy.
- The swap that cures the set is never wasted, even when every suspect would have given that reading.
- `p` refuses a valve that the kept steps rule out, and plants only a fault that fits them.
- There's no way back to a replay once a retry has started.
- `q` quits at once, without asking, only when no question or help is open.

## Other rules
- In a new job, every one of the radio's faults is equally likely to be the hidden one.
- Only a console's valves can short, and only those in its signal stages.
- A new valve is always good, and no action causes a second fault.
- In an ordinary job, the suspects aren't shown until it's over. In practice, the coach leaves when it's over.
- A retry's fault is drawn from the suspects that the kept steps leave, all equally likely, the old one included. With `p`, it's drawn from those of them that are in the named valve, and the choice is for that one retry alone.
- The question that `p` opens lists the valves that can take the fault. Those are the suspects before the page's step, and not the ones that the page shows as left after it.
- A retry's summary counts the kept steps in my time, steps and waste, and in the old hand's time.
- In practice, the newest reading stays at the foot of the notebook while the rest scroll. Where there's no room, the coach takes the place of the price list and its key to the signs.
- In a replay, a question or its answer takes the place of the page's charts or text. While the question is open, Backspace cancels it, the other keys that turn the page still do, and `t`, `n`, `q`, `?`, the other question's key and the bench's keys are just wrong keys.
- A longer key, such as Ctrl-←, that breaks off further on than its Esc `[` or Esc `O` cancels a question too.
- At a question, `q` is just a wrong key, except that after `s` it means no. In the help, it closes the help. At the notice that the terminal is too small, it always quits.
- A step page's key line leaves out End where the terminal is too narrow for it. The key still works.
- Counts and times have commas, on every screen. Job numbers don't.
- A repeated test or swap is allowed, and is charged again.
- A repair is called lucky if another valve was still under suspicion.
- The old hand takes the most informative test each time, and swaps only when certain. That isn't always the quickest way, so it can be beaten.
- Nothing is saved, and a job's number starts it afresh.

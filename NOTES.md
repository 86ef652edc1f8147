# Notes

## Open questions
None.

## Rules that must always hold
1. The fault is fixed before my first test, or in a retry before my first new one. Every reading, kept or new, agrees with it.
2. The replay's suspects are exactly the faults that fit my readings so far, so the real one is never crossed off.
3. My test is called wasted only when all the remaining suspects would have given the same reading.
4. A test that the replay calls more informative really leaves fewer valves on average, judged by what I knew then and not by hindsight. Following the advice never wastes a test, and a swap is never called well chosen while another valve was under suspicion.
5. Two charts on a page show the same average only when their averages are equal.
6. I can find every fault by testing, and the set plays again when I replace the faulty valve, and only then.
7. I'm charged bench time once for each action, and I'm shown its reading as soon as I've paid.
8. A mistyped key never costs me bench time. Nor does a slip onto another action's key between an action and its letter, or `s` and then `y`, whatever question was open. An arrow key, pressed by itself, never takes a step or plants a fault, even if it arrives in two pieces.
9. The coach knows only my readings. What it shows is the same whichever suspect is the real fault, and agrees with the replay afterward. Asking it never costs bench time or changes the job.
10. A retry that `p` starts has its fault in the valve that I named, and until it's over, nothing but its readings gives my choice away.

## Other rules
The job:
- Nothing is saved. In a new job, each of the radio's faults is equally likely to be the hidden one.
- Only a console's valves can short, and only those in its signal stages.
- A new valve is always good, and no action causes a second fault.
- A repeated test or swap is allowed, and is charged again.

Judging a step:
- The replay's advice and charts, the step advised after giving up, the hint and the old hand all judge a test by the valves that it leaves, with each suspect equally likely, and not by entropy. Bench time breaks ties, then measurements come before injections, and then the earlier letter.
- The old hand takes the most informative test each time, and swaps only when certain. That isn't always the quickest way, so it can be beaten.
- The summary calls a lucky repair a lucky guess.
- A retry's summary counts the kept steps in my time, steps and waste, and in the old hand's time.

Keys:
- At a question, `q` is just a wrong key, except that after `s` it means no. In the help, it closes the help. At the notice that the terminal is too small, it always quits. It never asks first.
- While a replay's question is open, Backspace cancels it, the other keys that turn the page still do, and `t`, `n`, `q`, `?`, the other question's key and the bench's keys are just wrong keys.
- A longer key, such as Ctrl-←, that breaks off further on than its Esc `[` or Esc `O` cancels a question too.

The screen:
- In an ordinary job, the suspects aren't shown until it's over.
- In practice, the newest reading stays at the foot of the notebook while the rest scroll. Where there's no room, the coach takes the place of the price list and its key to the signs.
- In a replay, a question or its answer takes the place of the page's charts or text.
- The question that `p` opens lists the suspects' valves from before the page's step, and not those that the page shows as left after it.
- A step page's key line leaves out End where the terminal is too narrow for it. The key still works.
- Counts and times have commas, on every screen. Job numbers don't.

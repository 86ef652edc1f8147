# Notes

## Open questions
None.

## Rules that must always hold
1. The fault is fixed before my first test, or in a retry before my first new one. Every reading, kept or new, agrees with it.
2. The replay's suspects are exactly the faults that fit my readings so far, so the real one is never crossed off.
3. My test is called wasted only when all the remaining suspects would have given the same reading.
4. A test that the replay calls more informative really leaves fewer valves on average, judged by what I knew then and not by hindsight. Following the advice never wastes a test, and a swap is never called well chosen while another valve was under suspicion.
5. Two charts on a page show the same average only when their averages are equal.
6. I can find every fault by testing, and the set plays again when I replace the faulty valve, and only then.
7. I'm charged bench time once for each action, and I'm shown its reading as soon as I've paid.
8. A mistyped key never costs me bench time. Nor does a slip onto another action's key between an action and its letter, or `s` and then `y`, whatever question was open. An arrow key, pressed by itself, never takes a step or plants a fault, even if it arrives in two pieces.
9. The coach knows only my readings. What it shows is the same whichever suspect is the real fault, and agrees with the replay afterward. Asking it never costs bench time or changes the job.
10. A retry that `p` starts has its fault in the valve that I named, and until it's over, nothing but its readings gives my choice away.

## Other rules
The job:
- Nothing is saved. In a new job, each of the radio's faults is equally likely to be the hidden one.
- A new valve is always good, and no action causes a second fault.
- A repeated test or swap is allowed, and is charged again.
- A practice job has the same radio, fault, prices and verdicts as the ordinary job with its number.

Retries:
- On the opening page or the summary, `t` and `p` keep no steps. Kept steps keep their bench time.
- A retry's fault is drawn evenly from the suspects that the kept steps leave, the old one included. With `p`, it's drawn from those of them that are in the named valve, and the choice is for that one retry alone.
- A retry has its own replay, and can be retried in turn. The job's number still gives the original job.
- In a retry's summary, the old hand takes over after the kept steps. They count in its time, and in my time, steps and waste.

Judging a step:
- The replay's advice and charts, the step advised after giving up, the hint and the old hand all judge a test by the valves that it leaves, with each suspect equally likely, and not by entropy. Bench time breaks ties, then measurements come before injections, and then the earlier letter.
- The old hand takes the most informative test each time, and swaps only when certain. That isn't always the quickest way, so it can be beaten.
- If every suspect was in one valve, I'm told to replace it, unless I did. Otherwise the best measurement or injection is charted beside my step as "More informative" if it leaves fewer valves, or "As good, and quicker" if it leaves as few in less time. If it does neither, a test is "Well chosen", and a swap gets "Test before you swap".
- Averages have one decimal place, except that a page's two charts both get two if their averages differ but would read alike.
- The summary calls a lucky repair a lucky guess.

Keys:
- Backspace cancels a question, as Esc does. After `s`, any key but `y` means no.
- At the bench, the question that `v` opens is closed by a slip, as an action's is. In an ordinary job, `h` and `v` are just wrong keys.
- `q` quits without asking, but at a question it's just another key, and in the help it closes the help. At the notice that the terminal is too small, it always quits.
- While a replay's question is open, the keys that turn the page still do, apart from Backspace, and `t`, `n`, `q`, `?`, the other question's key and the bench's keys are just wrong keys.
- A longer key, such as Ctrl-←, that breaks off further on than its Esc `[` or Esc `O` cancels a question too.

The screen:
- In an ordinary job, the suspects aren't shown until it's over. In practice, the coach leaves when it's over.
- At the bench, a hint or an answer stays up until my next step, another hint or answer, or Esc with no question open.
- For each fault that's ruled out, an answer gives what it would have read at that step, and what I got.
- A new reading brings the notebook back to its end. In practice, the newest reading stays at the foot of the notebook while the rest scroll. Where there's no room, the coach takes the place of the price list and its key to the signs.
- In a replay, a question or its answer takes the place of the page's charts or text, and turning the page clears it. An answer goes by the steps up to and including that page's.
- The question that `p` opens lists the suspects' valves from before the page's step, and not those that the page shows as left after it.
- A step page's key line leaves out End where the terminal is too narrow for it. The key still works.
- Counts and times have commas, on every screen. Job numbers don't.

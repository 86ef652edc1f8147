# Notes

## Open questions
- SPEC.md doesn't say what makes one test more informative than another. Here it's the one that leaves fewer suspects on average, with every suspect equally likely. Bench time only breaks ties.
- The swap that cures the set is never called wasted, even when every suspect was in that valve and so would have given the same reading. SPEC.md says "only when", which allows that.

## Rules that must always hold
1. The fault is fixed before my first test, and every reading agrees with it.
2. The replay's suspects are exactly the faults that fit my readings so far, so the real one is never crossed off.
3. My test is called wasted only when all the remaining suspects would have given the same reading.
4. A test that the replay calls more informative really is, judged by what I knew then and not by hindsight.
5. I can find every fault by testing, and the set plays again when I replace the faulty valve, and only then.
6. I'm charged bench time once for each action, and never for a mistyped key.

## Other rules
- Every one of a radio's faults is equally likely to be the hidden one.
- Only a console's valves can short, and only those in its signal stages. A valve that's dead and the same valve shorted count as two suspects.
- A new valve is always good, and no action causes a second fault.
- The suspects aren't shown until the job is over.
- A repeated test or swap is allowed, and is charged again.
- A repair is called lucky if another valve was still under suspicion.
- The old hand takes the most informative test each time, and swaps only when certain. That isn't always the quickest way, so it can be beaten.
- Nothing is saved. Quitting drops the job without asking, and its number starts it afresh.

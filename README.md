# Find the Dead Stage

A fault-finding trainer for the terminal. It invents a valve radio, draws it as connected blocks on shared power supplies, and hides one fault. You find it in as little bench time as you can. Then it replays the job, showing the suspects left at each step and a test that would have told you more.

```
          ┌──────┐
┌─────┐   │\|/┌──┴──┐   ┌─────┐   ┌─────┐   ┌─────┐   ┌─────┐   ┌─────┐    /|
│ Osc ├─A─┘ └─┤Mixer├─B─┤  IF ├─C─┤ IF 2├─D─┤ Det ├─E─┤Audio├─F─┤ Out ├─G─[ |
│ (A) │       │ (B) │   │ (C) │ ✓ │ (D) │ ✗ │ (E) │   │ (F) │   │ (G) │    \|
└──┬──┘       └──┬──┘   └──┬──┘   └──┬──┘   └──┬──┘   └──┬──┘   └──┬──┘
   │             │       ●─●─────────│─────────│─────────●─────────●
   │             ●───────│───────────│────●────●
   ●─────────────────────│───────────●────│────────────────●
                         X                Y                Z
┌───────────────┐  ┌─────┴──────┐   ┌─────┴──────┐   ┌─────┴──────┐
│Rectifier  (W) │  │Supply  (X) │   │Supply  (Y) │   │Supply  (Z) │
└───────┬───────┘  └─────┬──────┘   └─────┬──────┘   └─────┬──────┘
        └────W───────────┴────────────────┴────────────────┘
```

## Running it
Build it with `stet build`. It needs a terminal of at least 80 by 24.

```sh
tmp/main          # pick a kind of set from the menu
tmp/main 30000    # do the job above; any number from 10000 to 39999 always gives the same job
```

| Keys | What they do | Bench time |
|-|-|-|
| `m`, then a letter | Measure the signal or the voltage at that point | 3 min, or 2 for a voltage |
| `i`, then a letter | Inject a test signal there, and listen to the speaker | 3 min |
| `r`, then a letter | Replace that valve | 10 min |
| Esc | Cancel an action before its letter | |
| `s`, then `y` | Give up, and see the fault | |
| Enter, then ← and → | Replay a finished job | |
| `n`, `?`, `q` | New job (once this one is over), help, quit | |

For example, `mc`, `md` and `rd` mend job 30000 in 16 minutes.

## What's proved
- The fault and the radio never change during a job, and every reading is the one that the radio's model gives for that fault.
- Replacing the faulty valve cures the set, and nothing else does.
- At each step of the replay, the suspects are exactly those of the radio's faults that fit your readings so far. The real one is never crossed off.
- A test is called wasted just when all the remaining suspects would have given the same reading, except that the swap that cures the set never is.
- A test that's called more informative has a better score than yours, on the suspects that you had beforehand. "Well chosen" means that no measurement or injection has a better one. You're told that you should have replaced a valve only if every suspect was in it.
- A key that completes an action is charged once, at that action's price, and any other key is free.

## What's only tested
- That the model's readings follow the wiring, that the diagram shows that wiring, and that tests can tell every fault from every other. These are tried on every radio that a job number can give.
- That the score is the number of suspects that a test leaves on average.
- Inventing the radios and their faults, the old hand's route in the summary, and whether a repair is called lucky.
- Which action each key names, and all that's on the screen, including that it doesn't give the fault away.

# Find the Dead Stage

This program trains you to find a fault by testing, and not by swapping parts. It invents a valve radio and hides one fault in it, which you find in as little bench time as you can. Then it replays the job, and shows how much each test really told you.

## The radio
```
          ┌──────┐
┌─────┐   │\|/┌──┴──┐   ┌─────┐   ┌─────┐   ┌─────┐   ┌─────┐   ┌─────┐    /|
│ Osc ├─A─┘ └─┤Mixer├─B─┤  IF ├─C─┤ IF 2├─D─┤ Det ├─E─┤Audio├─F─┤ Out ├─G─[ |
│ (A) │       │ (B) │   │ (C) │ ✓ │ (D) │ ✗ │ (E) │   │ (F) │   │ (G) │    \|
└──┬──┘       └──┬──┘   └──┬──┘   └──┬──┘   └──┬──┘   └──┬──┘   └──┬──┘
   │             │       ●─●─────────│─────────│─────────●─────────●
   │             ●───────│───────────│────●────●
   ●─────────────────────│───────────●────│────────────────●
                         X                Y                Z
┌───────────────┐  ┌─────┴──────┐   ┌─────┴──────┐   ┌─────┴──────┐
│Rectifier  (W) │  │Supply  (X) │   │Supply  (Y) │   │Supply  (Z) │
└───────┬───────┘  └─────┬──────┘   └─────┬──────┘   └─────┬──────┘
        └────W───────────┴────────────────┴────────────────┘
```

The signal passes from left to right. Each block has a valve, and a test point at its output with the same letter. The rectifier feeds the supplies, and each supply powers the stages on its rail. Wires join only at a ●, so here X powers C, F and G. Your readings are marked ✓ for good, ~ for weak and ✗ for nothing, and ↓ marks an injection.

One valve is at fault. A dead valve passes nothing, and nor does a stage with no power. A valve may be shorted instead, but only in the signal stages of a console, which is the largest kind of set. That passes nothing too, and it drags its supply low, so the other stages on that rail pass only a faint signal.

## Doing a job
You need a terminal of at least 80 by 24.

```sh
stet build
tmp/main 30000
```

1. Type `mc` to measure at C. The signal is clear.
2. Type `md`. There's no signal, as the diagram above shows, so valve D is the only one that can be at fault.
3. Type `rd` to replace it. The set plays, after 16 minutes.

Any number from 10000 to 39999 always gives the same job. With no number, you pick a kind of set from a menu. Letters work in either case.

| Keys | What they do | Bench time |
|-|-|-|
| `m`, then a letter | Measure the signal or the voltage there | 3 min, or 2 for a voltage |
| `i`, then a letter | Inject a signal after that stage, and listen to the speaker | 3 min |
| `r`, then a letter | Replace that valve | 10 min |
| `s`, then `y` | Give up, and see the fault | |
| Esc | Cancel a question, or else clear a hint or an answer | |
| Page Up, Page Down | Scroll the notebook | |
| `n`, `?`, `q` | Start a new job once this one is over, get help, or quit | |

## Replaying it
Press Enter when the job is over. The arrows ← and → turn the pages, and Home and End go to the first page and the summary. In the job above, Enter and then → show this:

```
Useful. It cleared 14 of 18 suspects.
4 suspects left: D E F G dead
Your choice: measure at C              More informative: measure at B
no signal    ■■■■■■■ 7                 clear signal ■■■■■■ 6
clear signal ■■■■ 4                    no signal    ■■■■■ 5
faint signal ■■■■ 4                    faint signal ■■ 2
Leaves 5.7 valves on average, 3 min    Leaves 5.2 valves on average, 3 min
```

A suspect is a fault that fits your readings, so a valve that may be either dead or shorted is two suspects. Each bar counts the valves that one reading would have left under suspicion. The fewer a test leaves, on average over the suspects, the more informative it is. The summary compares your time with that of an old hand, who never guesses.

- `v` and a letter tell you whether that valve is still a suspect, or which step ruled it out.
- `t` lets you try again, as practice, from just before that page's step. The earlier steps are kept, and a fault is hidden afresh among the suspects that they leave.
- `p` and a letter do the same, but plant the fault in that valve, so that you can set a puzzle for someone else. A valve that the kept steps rule out is refused.

## Practice
Start with `--practice`, or press `p` on the menu. A coach then marks the suspects and judges each step as you go. Press `h` for the step that the old hand would take, or `v` and a letter to ask about a valve. Both are free.

## Slips and limits
While an action is waiting for its letter, a different action's key closes the question and opens no other, so `m` `r` `e` costs nothing. But `m` `r` `r` `e` replaces E, since those are also the keys for a change of mind. `s` counts as an action's key here, and so do `h` and `v` in practice. The same key again, or any other wrong key, leaves the question open.

There's no way back to a replay once a retry has started.

A slow link can deliver a key in two pieces. ← is sent as Esc, `[` and `D`, and nobody can tell a late `D` from a typed one. So a key that breaks off after Esc `[` or Esc `O` cancels any open question, and otherwise does nothing. The late piece is still read as typing. An arrow's does no harm, but Home's `H` asks for a hint in practice, and F2's `Q` quits.

## What's proved
These rules are proved of the code behind the screen. The proofs take the radio's model and the prices as given, and don't rule out a crash.

- No key at the bench changes the radio or the fault, or takes back a step. Every reading agrees with the fault, including those that a retry keeps.
- An action and its letter take just that test, and you're charged for it once, except that an injection into the rectifier or a supply is refused. Any other key is free, and so are a slip onto another action's key, `s` and then `y`, and asking the coach.
- Only replacing the faulty valve, or giving up, ends the job. You never have to guess, since some measurement or injection clears each good valve.
- The suspects are exactly the faults that fit your readings, so the real one is never crossed off.
- A test is called wasted just when all the suspects would have given the same reading, except that the swap that cures the set never is. That swap is called lucky just when another valve was under suspicion.
- Each bar counts the valves that its reading would leave, and a test that's called more informative leaves fewer on average. Following the advice never wastes a test or a good valve. A wasted test is never called well chosen, and nor is a guessed swap.
- The old hand always finishes, and replaces a valve only once the readings have ruled out all the rest.
- The coach's suspects and verdicts are the replay's. An answer about a valve names the earliest step that ruled out each of its faults, if one has.
- `p` plants the fault in the valve that you name, and refuses a valve only if the kept steps rule it out. Apart from its fault, that retry starts out the same as one from `t`.

## What's only tested
- Reading your keys, whole or in pieces, is only tested. So are the prices and all that's drawn on the screen. Whole jobs are played by their keys, and their screens are compared with a plain model.
- Keeping the fault off the screen is tested by playing jobs with different faults side by side.
- Every radio is tested to see that its readings and its diagram follow its wiring, and that the old hand needs at most six steps.
- Tests pin all 30,000 jobs, and check that faults come up about equally often, in new jobs and in retries.
- Tests also cover which steps a retry keeps, which steps `v` goes by, which valves `p` lists, and how ties between tests are broken. They check that the old hand takes the most informative test, and that hints follow it.

A few rules are checked as the program runs, such as that a job's fault is one that its radio can have.

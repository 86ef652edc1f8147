# Find the Dead Stage

A fault-finding trainer for the terminal. It invents a valve radio, draws it as connected blocks on shared power supplies, and hides one fault. You find it in as little bench time as you can. Then it replays the job, showing the suspects left at each step and a test that would have told you more. In practice, a coach helps as you go, and any step of a replay can be tried again, with the fault in a valve of your choice if you like.

```
          ┌──────┐
┌─────┐   │\|/┌──┴──┐   ┌─────┐   ┌─────┐   ┌─────┐   ┌─────┐   ┌─────┐    /|
│ Osc ├─A─┘ └─┤Mixer├─B─┤  IF ├─C─┤ IF 2├─D─┤ Det ├─E─┤Audio├─F─┤ Out ├─G─[ |
│ (A) │       │ (B) │   │ (C) │ ✓ │ (D) │ ✗ │ (E) │   │ (F) │   │ (G) │    \|
└──┬──┘       └──┬──┘   └──┬──┘   └──┬──┘   └──┬──┘   └──┬──┘   └──┬──┘
   │             │       ●─●─────────│─────────│─────────●─────────●
   │             ●───────│───────────│────●────●
   ●─────────────────────│───────────●────│────────────────●
                         X                Y                Z
┌───────────────┐  ┌─────┴──────┐   ┌─────┴──────┐   ┌─────┴──────┐
│Rectifier  (W) │  │Supply  (X) │   │Supply  (Y) │   │Supply  (Z) │
└───────┬───────┘  └─────┬──────┘   └─────┬──────┘   └─────┬──────┘
        └────W───────────┴────────────────┴────────────────┘
```

## Running it
Build it with `stet build`. It needs a terminal of at least 80 by 24.

```sh
tmp/main             # pick a kind of set from the menu
tmp/main 30000       # do the job above; any number from 10000 to 39999 always gives the same job
tmp/main --practice  # start with practice on, with or without a job number
```

| Keys | What they do | Bench time |
|-|-|-|
| `m`, then a letter | Measure the signal or the voltage at that point | 3 min, or 2 for a voltage |
| `i`, then a letter | Inject a test signal there, and listen to the speaker | 3 min |
| `r`, then a letter | Replace that valve | 10 min |
| `p` | On the menu, turn practice on or off | |
| `h` | In practice, get a hint | |
| `v`, then a letter | In practice or any replay, ask about that valve | |
| Esc | Cancel a question before its letter. With none open, clear a hint or an answer | |
| Page Up, Page Down | Scroll the notebook. A new reading brings it back to the end | |
| `s`, then `y` | Give up, and see the fault | |
| Enter, then ← and → | Replay a finished job. Home and End go to its first page and its summary | |
| `t` | In a replay, try again from just before that page's step | |
| `p`, then a letter | In a replay, do the same with the fault planted in that valve | |
| `n`, `?`, `q` | With no question open: new job (once this one is over), help, quit | |

Letters work in either case. For example, `mc`, `md` and `rd` mend job 30000 in 16 minutes.

While `m`, `i` or `r` is waiting for its letter, a different action's key closes the question and opens no other. That's free, and the prompt says that nothing was done, so `m` `r` `e` costs nothing. But `m` `r` `r` `e` replaces E, since those are also the keys for a change of mind. `s` counts as an action's key, so `r` `s` `y` does nothing, and `r` `s` `s` `y` gives up. The same action's key again, or any other wrong key, leaves the question open.

A slow link can deliver a key in two pieces. ← is sent as Esc, `[` and `D`, and nobody can tell a late `D` from a typed one. So a key that breaks off after Esc `[` or Esc `O` cancels any open question, as Esc does, at the bench or in a replay. With no question open, it does nothing. The late piece is still read as typing. An arrow's does no harm, but Home's `H` asks for a hint in practice, and F2's `Q` quits.

The replay judges a test by how many valves it leaves under suspicion, on average over the suspects. A suspect is a fault, so a valve that may be either dead or shorted is two suspects, but one valve. Averages have one decimal place, except that a page's two charts both get two if their averages differ but would read alike.

### Practice
A practice job has the same radio, fault, prices and verdicts as any other. Until it's over, a coach marks the valves on the diagram, lists the suspects and judges your last step, as the replay will. Asking it is free.

- `h` shows the step that the old hand would take now, with its chart. It doesn't take the step.
- `v` and a letter tells you, for each fault that the valve can have, either that it's still a suspect, or the earliest step that ruled it out, what it would have read there and what you got. In a replay, it goes by the steps up to and including that page, and turning the page clears it.

A hint or an answer stays up until your next step, another hint or answer, or Esc. In practice, `h` and `v` count as actions' keys, so `m` `v` `e` and `v` `r` `e` do nothing. In an ordinary job they're just wrong keys.

### Trying again
On a step's page of any replay, `t` puts the same radio back on the bench, as practice, just before that step. The earlier steps are kept, with their bench time. On the opening page or the summary, none are. A fault is hidden afresh, drawn evenly from the suspects at that point, so it may be the old one. A retry has its own replay, in whose summary the old hand takes over after the kept steps, and it can be retried in turn. There's no way back to a replay once a retry has started, by `t` or by `p`. The job's number still gives the original job.

### Planting a fault
On any page of any replay, `p` and a valve's letter start the retry that `t` would, but with the fault in that valve. It may be the one that was at fault before. If it can be either dead or shorted, each is as likely. You can then hand over the keyboard: the header, suspects, hints and answers are those that `t` would give, so only the readings tell which valve you named. The choice is for that one retry alone.

The kept readings have to stay true. So the question lists just the valves that the kept steps leave under suspicion, and refuses any other, and a valve is never made dead or shorted if they've ruled that out. To choose among all the valves, press `p` on the opening page or the summary.

Esc or Backspace cancels the question, turning the page closes it, and any other wrong key leaves it open. While `p`'s or `v`'s question is open, the other's key is just a wrong key.

## What's proved
These rules are proved of the code behind the screen. Passing your keys to that code, choosing which steps a retry keeps and drawing the screen are only tested, and so is keeping the fault off the screen. The proofs take the radio's model and the prices as given, and don't rule out a crash.

On the bench:
- A job starts with its number's radio and fault, and a retry with the same radio, the kept steps and a fault that would have given all their readings. No key at the bench changes the radio or the fault, or takes back a step. Every reading is the one that the radio's model gives for that fault.
- With no question open, `m`, `i` or `r` and then a block's letter take just that test, and you're charged its price once. The exception is an injection into the rectifier or a supply, which is refused. Any other key is free, and canceling leaves no question open. An action's key is never taken for a block's letter.
- While an action is waiting for its letter, a different action's key closes the question, and neither it nor the key after it is charged. Any other wrong key leaves the question open. `s` counts as an action's key. So do `h` and `v` in practice, and `v`'s question follows the same rule.
- `s` and then `y` never take a step, whatever question was open.
- Replacing the faulty valve cures the set, and nothing else does. Only that, or `s` and then `y`, ends the job, and it then stays over. The fault is revealed then, and not before.
- Any two faults of any radio can be told apart by a measurement or an injection. Whatever the fault, each good valve can be cleared by such a test, so you never have to guess.

In the replay:
- At each step, the suspects are exactly those of the radio's faults that fit your readings so far, each listed once. The real one is never crossed off.
- A test is called wasted just when all the remaining suspects would have given the same reading, except that the swap that cures the set never is. That swap is called lucky just when another valve was still under suspicion.
- A test is judged by how many valves it would leave under suspicion, with each suspect in turn as the real fault. Each bar of its chart counts the valves that one reading would leave, and the count for the reading that you got is what the test really left.
- If every suspect was in one valve, you're told to replace it, unless you did. Otherwise your test is compared with the best measurement or injection, on the suspects that you had beforehand. That one is "More informative" just when it leaves fewer valves on average, and "As good, and quicker" just when it leaves as few in less time. "Well chosen" means that it does neither.
- A swap is never well chosen while another valve was under suspicion. The best measurement or injection is advised instead, as "Test before you swap" if it doesn't beat the swap.
- A wasted test is never well chosen, and following the advice never wastes a test or a good valve.
- The old hand always finishes. It replaces only the faulty valve, and only once the readings have ruled out all the rest. In a retry, its steps come after the kept ones.

Of planting a fault:
- In answer to `p`, the letter of a valve that the kept steps leave under suspicion starts a retry, with its fault in that valve. No other letter starts one, and no answer to `v` does.
- The planted fault would have given every kept reading.
- Apart from its fault, that retry starts out the same as one from `t` that keeps the same steps.

Of the coach:
- `h`, `v` and the key that answers `v` never change the job or its time. An ordinary job's bench never has a hint, an answer or the question about a valve.
- At the bench, a hint or an answer stays up until you take a step, ask for another or cancel with no question open. That it's hidden once you give up is only tested.
- Its suspects are exactly the faults that fit your readings, each listed once. After any step, they and the verdict are the ones that the replay gives that step.
- An answer covers just the faults that the valve can have. It calls one a suspect just when it fits your readings. Otherwise it names the earliest step that the fault disagrees with, and what the fault would have read.

## What's only tested
- That the model's readings follow the wiring, that the diagram shows that wiring, and that the old hand needs at most six steps. These are tried on every radio that a job number can give.
- That the old hand takes the most informative test each time, and that a hint and the step advised after giving up are the one that it would take.
- That of tests that are as informative and as quick, a measurement is advised before an injection, and then the earlier letter.
- Inventing the radios and their faults. All 30,000 jobs are pinned by fingerprints, and each kind of set's faults come up about equally often.
- That a retry's suspects come up about equally often, as do dead and shorted in a planted valve, which steps `t` and `p` keep, and that the old hand then needs at most six more.
- `v` and `p` in a replay: the keys that open and close their questions, which valve and which steps `v`'s answer goes by, and the valves that `p` lists.
- That a key that breaks off cancels an open question, and that a split arrow takes no step and plants no fault. Each arrow is split at every byte, at each kind of question.
- That two charts on a page show the same average only when their averages are equal. That's tried on every pair of averages that up to 18 suspects can give, and on whole pages.
- The prices, which keys reach the bench, and all that's on the screen. Whole jobs are played by their keys, and the notebook, suspects, verdicts, charts, advice, hints, answers and summary are compared with a plain model.
- That the screen doesn't give the fault away. For one radio with each choice of stages, jobs with different faults look the same, colors included, for as long as their readings agree. That's tried with the coach too, which is given only the radio and the readings. On three pages of one console's replays, a retry planted in each valve looks the same as `t`'s.

## What's checked at run time
- That a job number is in range, that a radio has at most seven stages, that a job's fault is one that its radio can have, that no test is taken once a job is over, and that only a finished job is retried, without the swap that cured it.

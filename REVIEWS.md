# Reviews

Each review describes the code as it was then. Bugs 1 to 5 have since been mended.

## 2027-01-09, at 1355dca

Two bugs were found, through a caller that imports the package. Unless it says otherwise, an example
has two levels worth 0 and 100, a step that costs 1, a check that costs 2, and a deadline of 10.

### Bug 1: stopped runs count as evidence that improvement had ended, if other runs call `finish`

**Input.** Make one plan from an empty profile, and start 100 runs on it. Learn each one.
- 50 call `report(0, 0.0)`, and then end by themselves, with `finish(1, 0.0)`.
- 50 would reach level 1 at step 6. They report level 0 at steps 0, 1, 2 and 3, and there the caller
  stops them, as when a user cancels at a check.

Plan again, and ask about level 0 at step 0 or step 3.

**Right answer.** `:explore`, or `:stop(:too_little_evidence)` with `:off`. Every run that was still
working at step 3 was stopped there, so nothing shows what such a run does next. SPEC.md says
"Stopped runs never count as evidence that improvement had ended", and so does rule 4 in NOTES.md.
If nobody cancels, step 0 is a wait of 6 steps, with a gain of 50 and a cost of 8.

**What it did.** `:stop(:not_worth_it)`, as if the stopped runs had ended too.
- It's the same whether the 100 runs use the default exploration or `:throughout`, which is what
  README.md recommends to a caller that ignores the advice.
- It lasts. The next 5,000 runs, never canceled and each learned before the next was planned, were
  all stopped at step 0. If the first 100 also plan afresh each time, the answer is as wrong, but
  exploring resumes. Then 153 of the 5,000 were stopped at step 0, or 406 with a longest wait of 3.
- Stopping only some runs lowers the gain. With 2,000 runs `:throughout`, half of which finish, the
  true gain is 50. If 50%, 75% or 90% of the rest are stopped at step 3, the gain given is 33.3, 20
  or 9.1. At 95% it's `:not_worth_it`, though all 50 runs that worked on did improve.

### Bug 2: long gaps in the logs make planning cubic in the deadline

**Input.** The worths are 0 and 100,000, and the deadline is `d`. For each `s` in `0..d / 2`, learn
one log of two checkpoints: level 0 at step `s`, and level 1 at step `s + d / 2`. Time `Plan.new`.

**Right answer.** About 9 s for 10,000 steps, which is what the same logs take with a gap of 1.
README.md says that planning takes time in proportion to the square of the deadline, and to the
number of different moves at each step. Both profiles have at most one move from each step.

**What it did.** It took over three minutes, and each doubling cost 8 to 10 times as much.

| Deadline | 1,000 | 2,000 | 4,000 | 8,000 | 10,000 |
|-|-|-|-|-|-|
| Gap of 1 | 0.06 s | 0.3 s | 1.2 s | 6.5 s | 8.9 s |
| Gap of `d / 2` | 0.12 s | 1.2 s | 12 s | 92 s | 188 s |

A more ordinary profile, of 1,000 logs that were each checked at step 0 and at five random steps,
took 68 s for 10,000 steps. These times are from `stet build`.

### For the owner to decide

Each of these was seen, and could hurt a user. All but the first three are named in README.md or
NOTES.md.

1. **Should a run look beyond a short wait that's known to pay?** With worths 0, 50 and 70, a check
   of 20, a deadline of 2 and the course 0, 1, 2, the 1,000th default run still takes one step and
   earns 29. Two steps would earn 48, and no run has tried them. README.md only warns of *long*
   waits. In 20,000 drawn cases of one course, 206 ended on a plan below the best.
2. **Should a run that's still working be judged by runs that had ended?** If 98% of runs finish at
   step 1 with nothing, and the rest all improve at step 6, a run that reports at step 5 is told
   `:not_worth_it`. It would have gained 100 for 3.
3. **Is a gain counted on from a place that no run has left?** NOTES.md says that it isn't, and
   README.md that such a run keeps its level. With worths 0, 10 and 100, after 20 runs on the course
   0, 0, 0, 0, 0, 1, 2, level 1 at step 1 is told with `:off` to work 5 steps for a gain of 90.
4. **Runs that meet at a place are mixed up.** With worths 0, 0 and 100 and a deadline of 2, learn 20
   runs on the course 0, 1, 2 and 1,000 on 1, 1, 1. Level 0 at step 0 is `:not_worth_it`, though
   every run from there gained 100. A user could fairly read rule 5 as ruling that out.
5. **One lucky log decides a wait.** After 1,000 runs that were stopped at step 3, and one that rose
   between steps 0 and 6, the default advice is 6 steps for a gain of 100, with no exploring.
6. **A longest wait just below the logs' gap makes them useless.** After 1,000 logs that rise between
   steps 0 and 6, a longest wait of 5 stops `:off` runs at step 0. This is NOTES.md's open question.
7. **`:not_worth_it` can be overturned where moves of several lengths leave a place.** Case 7 of the
   ticket in 1736ad0 is told so even by default, so no run looks for the gain of 90.9 that costs 60.
8. **Ignoring the advice with `:off` overstates a gain.** If 98% of runs finish at step 1, and the
   rest work on and improve, the gain given is 100 where the truth is 2.
9. **Exploring can go on and on.** If every run overshoots by a step, 1,000 of 1,000 explore. On the
   budget ticket's chancy runs with a longest wait of 5, a third of runs 1,501 to 2,000 explored in
   one trial.
10. **A budget is easy to misuse, with no error.** Closing another budget's run through a budget of
    195 let its runs spend 390. One run that was dropped unclosed kept the next 1,000 from
    exploring. Runs with a small hold kept 1,000 with a large one from exploring.

### What else was tried, and was right

- 20,000 drawn courses and stakes with a longest wait, against a brute-force search. On full
  evidence, every profit was the best possible. From an empty profile, saved and read back after
  each run, no wait was too long, and exploring kept to rule 8's bound.
- Setting a longest wait on a profile that had learned 3,000 runs without one.
- A deadline of 0, a report at the largest step, and the largest budget, saved and read back.
- Saved budgets that were cut short, empty, negative, too precise, or really a profile.
- 64 tasks on one shared budget, and a run that's closed in a canceled task. The money added up.
- README.md's three programs, and the demo's figures.

## 2027-01-09, a second review, at fa5e677

This one looked at quality that falls, overshoots among runs that finish, logs with regular gaps,
chancy runs and large profiles. It found three more bugs, through a separate project that adds the
package. The code is as it was, so bugs 1 and 2 are still open. Unless it says otherwise, an example
has the same stakes as above.

### Bug 3: stopped runs count as having kept their level, and outvote the runs that went on

**Input.** A check costs 50. At random, half of the runs are at level 1 at step 3 only, and the
rest are at level 1 from step 6 on. Start with an empty profile, follow the default advice, and
learn each of 20,000 runs before the next is planned.

**Right answer.** Wait 3 steps, which earns 20.5. A wait of 6 gains 50 and costs 56, and the profile
shows that: 6,223 runs took it, and 3,105 of them were at level 1 after it. SPEC.md says that a run
continues only when the expected gain exceeds the cost, and NOTES.md that "runs that went on are
trusted over those that were stopped, however few they are".

**What it did.** It told 3,017 of the last 10,000 runs to keep going for 6 steps, and at the end
still gave a gain of 76.3. Those 10,000 earned 12.2 each. Logs show it in both directions:
- Learn 1,000 logs from level 0 at step 0 to step 6, of which half rise. `:off` stops at step 0. Add
  5,000 that were stopped at level 1 at step 3, and 5,000 with levels 0, 0, 1 at steps 0, 3, 6. It
  now says to keep going for 6 steps, for a gain of 91.7.
- With worths 0, 10 and 100 and a check of 60, learn 1,000 logs from level 0 at step 0 to level 2 at
  step 6, and 5,000 with levels 0, 0, 2 at steps 0, 3, 6. The advice is 6 steps, to gain 100 for 66.
  Add 5,000 that were stopped at level 1 at step 3. The gain falls to 62.5, and `:off` stops for too
  little evidence, though every run that was seen at step 6 gained 100. README.md admits that a
  forecast can fall like this, but SPEC.md and rule 4 say that stopped runs never count as evidence
  that improvement had ended.

### Bug 4: an occasional overshoot gives wrong gains, if other runs call `finish`

**Input.** A step costs 7. Every other run calls `report(0, 0.0)` and then `finish(1, 0.0)`. The
rest reach level 1 at step 6. Learn 30 runs from an empty profile's plan, and plan again, which
rightly gives 6 steps, to gain 50 for 44. Learn 2,000 runs on that plan. One in 20 of those that
don't finish works a step too many, and reports step 7. Plan again, and ask about step 0.

**Right answer.** Still 6 steps, to gain 50 for 44. Only half of the runs ever improve, so 7 steps
gain 50 for 51. Nobody ignored a stop, and README.md says "An occasional overshoot is fine if you
report the step that you really reached". The answer is right with no overshoots, and also if the
runs that ended go on reporting, overshoot as often, and never call `finish`.

**What it did.** It said to keep going for 7 steps, for a gain of 88.2 and a cost of 51.
- Planning afresh for each of 20,000 runs doesn't end it. Of the last 10,000, 212 were told to take
  that losing wait, or 1,328 if one run in five overshoots each of its waits.
- If one in two does, 9,997 of them were stopped at step 0 as `:not_worth_it`. Without `finish`,
  9,998 were told to work 6 steps.

### Bug 5: logs that are checked every few steps promise a gain that they themselves rule out

**Input.** The worths are 0, 1 and 100. Learn 10,000 logs, each checked at steps 0, 5 and 10. Of
those, 9,900 have the levels 0, 1, 1, and 100 have 0, 0, 2. Ask about level 0 at step 0 with `:off`,
which is also what a run gets when a budget can't pay its hold.

**Right answer.** Stop. One run in 100 gains 100 and the rest gain 1, so the mean gain is 1.99, and
any wait costs at least 3. NOTES.md says "No gain is counted on from a place that no run has gone on
from". If the same runs are logged at every step, the answer is `:not_worth_it`.

**What it did.** It said to keep going for 1 step, for a gain of 89 and a cost of 3, and then for 9
more. On that plan, 1,000 such runs all went on, and lost 12 each. If each was learned before the
next was planned, 14 went on. The default exploration says `:explore`. Item 3 above asked whether
such a gain should count, and this shows that it can be far above anything in the logs.

### More for the owner to decide

11. **Should a rare, large payoff be looked for harder?** With a deadline of 2, 2% of runs gain 1,000
    in one step, which is 20 for a cost of 3. After 10,000 default runs, 112 of 200 trials ended on
    `:not_worth_it`. At 5%, 38 did. README.md doesn't warn that a small sample can decide this.
12. **Should a run be charged for delay after it has ended?** A step costs 10, a check costs 30, and
    runs call `finish` at level 1, evenly over steps 1 to 10. Working to the end earns 15 after one
    check, but step 0 is `:not_worth_it`.
13. **Should README.md still suggest that a run without a hold work some steps anyway?** That leads
    to item 8. With a check of 5, a budget for one run, 5 steps worked anyway and 2% of runs finishing
    at level 1 at step 2, 252 of 1,000 were told to keep going. The gain given was up to 50, not 2.
14. **Rounding down at each move adds up if amounts are tiny.** Say that 1 run in 1,000 rises at each
    of 100 steps. With a worth of 1,400 and a check of 10, the wait gains 140 for 110. With every
    amount in millionths instead, it's `:not_worth_it`.
15. **Very many different moves from one place are slow to learn and read.** 500,000 logs, each one
    move from step 0 of up to 1,000,000 steps to one of 10 levels, took 107 s to learn and 104 s to
    read back. That's far beyond any deadline. 200,000 of up to 10,000 steps took 3.7 s and 1.5 s.

### What else was tried, and was right

- 300 drawn chancy computations whose quality only rises, with and without a longest wait, each
  learned from 5,000 runs by default and `:throughout`. Wherever step 0 said to go on, the promised
  profit was within 1.2 of what 50,000 new runs earned, on worths of up to 100.
- 5,000 drawn sets of irregular logs, with many ties. No advice changed on reversing the order of
  the logs or the levels, doubling the logs and `min_runs`, saving and reading, lowering every worth
  by 10^12, giving the delay by step, or giving the largest Int in place of no longest wait.
- A saved profile of 253 MB read back the same in 1.2 s. A plan of 1,000 levels and 100 steps took
  3.3 s.

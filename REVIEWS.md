# Reviews

## 2027-01-09, at 1355dca

Two bugs were found, through a caller that imports the package. Unless it says otherwise, an example
has two levels worth 0 and 100, a step that costs 1, a check that costs 2, and a deadline of 10.

### Bug 1: stopped runs count as evidence that improvement had ended, if other runs call `finish`

**Input.** Make one plan from an empty profile, and start 100 runs on it. Learn each one.
- 50 call `report(0, 0.0)`, and then end by themselves, with `finish(1, 0.0)`.
- 50 would reach level 1 at step 6. They report level 0 at steps 0, 1, 2 and 3, and there the caller
  stops them, as when a user cancels at a check.

Plan again, and ask about level 0 at step 0 or step 3.

**Right answer.** `:explore`, or `:stop(:too_little_evidence)` with `:off`. Every run that was still
working at step 3 was stopped there, so nothing shows what such a run does next. SPEC.md says
"Stopped runs never count as evidence that improvement had ended", and so does rule 4 in NOTES.md.
If nobody cancels, step 0 is a wait of 6 steps, with a gain of 50 and a cost of 8.

**What it did.** `:stop(:not_worth_it)`, as if the stopped runs had ended too.
- It's the same whether the 100 runs use the default exploration or `:throughout`, which is what
  README.md recommends to a caller that ignores the advice.
- It lasts. The next 5,000 runs, never canceled and each learned before the next was planned, were
  all stopped at step 0. If the first 100 also plan afresh each time, the answer is as wrong, but
  exploring resumes. Then 153 of the 5,000 were stopped at step 0, or 406 with a longest wait of 3.
- Stopping only some runs lowers the gain. With 2,000 runs `:throughout`, half of which finish, the
  true gain is 50. If 50%, 75% or 90% of the rest are stopped at step 3, the gain given is 33.3, 20
  or 9.1. At 95% it's `:not_worth_it`, though all 50 runs that worked on did improve.

### Bug 2: long gaps in the logs make planning cubic in the deadline

**Input.** The worths are 0 and 100,000, and the deadline is `d`. For each `s` in `0..d / 2`, learn
one log of two checkpoints: level 0 at step `s`, and level 1 at step `s + d / 2`. Time `Plan.new`.

**Right answer.** About 9 s for 10,000 steps, which is what the same logs take with a gap of 1.
README.md says that planning takes time in proportion to the square of the deadline, and to the
number of different moves at each step. Both profiles have at most one move from each step.

**What it did.** It took over three minutes, and each doubling cost 8 to 10 times as much.

| Deadline | 1,000 | 2,000 | 4,000 | 8,000 | 10,000 |
|-|-|-|-|-|-|
| Gap of 1 | 0.06 s | 0.3 s | 1.2 s | 6.5 s | 8.9 s |
| Gap of `d / 2` | 0.12 s | 1.2 s | 12 s | 92 s | 188 s |

A more ordinary profile, of 1,000 logs that were each checked at step 0 and at five random steps,
took 68 s for 10,000 steps. These times are from `stet build`.

### For the owner to decide

Each of these was seen, and could hurt a user. All but the first three are named in README.md or
NOTES.md.

1. **Should a run look beyond a short wait that's known to pay?** With worths 0, 50 and 70, a check
   of 20, a deadline of 2 and the course 0, 1, 2, the 1,000th default run still takes one step and
   earns 29. Two steps would earn 48, and no run has tried them. README.md only warns of *long*
   waits. In 20,000 drawn cases of one course, 206 ended on a plan below the best.
2. **Should a run that's still working be judged by runs that had ended?** If 98% of runs finish at
   step 1 with nothing, and the rest all improve at step 6, a run that reports at step 5 is told
   `:not_worth_it`. It would have gained 100 for 3.
3. **Is a gain counted on from a place that no run has left?** NOTES.md says that it isn't, and
   README.md that such a run keeps its level. With worths 0, 10 and 100, after 20 runs on the course
   0, 0, 0, 0, 0, 1, 2, level 1 at step 1 is told with `:off` to work 5 steps for a gain of 90.
4. **Runs that meet at a place are mixed up.** With worths 0, 0 and 100 and a deadline of 2, learn 20
   runs on the course 0, 1, 2 and 1,000 on 1, 1, 1. Level 0 at step 0 is `:not_worth_it`, though
   every run from there gained 100. A user could fairly read rule 5 as ruling that out.
5. **One lucky log decides a wait.** After 1,000 runs that were stopped at step 3, and one that rose
   between steps 0 and 6, the default advice is 6 steps for a gain of 100, with no exploring.
6. **A longest wait just below the logs' gap makes them useless.** After 1,000 logs that rise between
   steps 0 and 6, a longest wait of 5 stops `:off` runs at step 0. This is NOTES.md's open question.
7. **`:not_worth_it` can be overturned where moves of several lengths leave a place.** Case 7 of the
   ticket in 1736ad0 is told so even by default, so no run looks for the gain of 90.9 that costs 60.
8. **Ignoring the advice with `:off` overstates a gain.** If 98% of runs finish at step 1, and the
   rest work on and improve, the gain given is 100 where the truth is 2.
9. **Exploring can go on and on.** If every run overshoots by a step, 1,000 of 1,000 explore. On the
   budget ticket's chancy runs with a longest wait of 5, a third of runs 1,501 to 2,000 explored in
   one trial.
10. **A budget is easy to misuse, with no error.** Closing another budget's run through a budget of
    195 let its runs spend 390. One run that was dropped unclosed kept the next 1,000 from
    exploring. Runs with a small hold kept 1,000 with a large one from exploring.

### What else was tried, and was right

- 20,000 drawn courses and stakes with a longest wait, against a brute-force search. On full
  evidence, every profit was the best possible. From an empty profile, saved and read back after
  each run, no wait was too long, and exploring kept to rule 8's bound.
- Setting a longest wait on a profile that had learned 3,000 runs without one.
- A deadline of 0, a report at the largest step, and the largest budget, saved and read back.
- Saved budgets that were cut short, empty, negative, too precise, or really a profile.
- 64 tasks on one shared budget, and a run that's closed in a canceled task. The money added up.
- README.md's three programs, and the demo's figures.

# Notes

## Open questions about the spec
- Should a run that's canceled inside a wait count toward `min_runs`, if it got further than the runs
  that are guessed about? For now it does. So if those were stopped at step 3, nine runs canceled at
  step 4 and one that fails at step 6 lower the guess. If only runs that saw the wait through counted,
  one run that went on to step 7 would silence 1,000 that had taken a wait of 6 in vain.

## Rules that must always hold
1. My run is never told to continue past its deadline, even to explore.
2. My next check is always a whole number of steps ahead, and at least one.
3. Unless the advice is marked as exploration, I'm told to continue only when the expected gain is
   more than the cost. Both count every check that my longest wait adds.
4. A run that I stopped never counts as evidence that improvement had ended, whether or not other
   runs end by themselves.
5. I'm not told that continuing isn't worth it when the evidence shows a wait that would pay. That
   includes one above my longest wait, if it would still pay with the checks that this adds.
6. A report or a saved profile that's refused changes nothing that was learned.
7. A deadline that's too far off is an error that I can handle, and never a crash.
8. Exploring ends. Say that I start with an empty profile, fix `min_runs`, follow the default advice,
   and learn each run before I plan the next. If all my runs take the same course, at most `min_runs`
   times the deadline of them are ever told to explore.
9. However my runs overlap or end, those that one budget started never spend more in all than its
   limit, plus one refill for each of them.
10. A budget only delays learning. Say that my runs all ask to explore, on the same stakes, and each
    is closed before the next starts. In any stretch of them whose refills add up to the hold, at
    least one may explore.
11. Until it's closed, a run is advised exactly as one without a budget would be, given the
    exploration that it got. So its exploring is never cut short for lack of money.
12. A closed run is never told to explore again, and closing it twice frees nothing.
13. My run is never told to work more than my longest wait before its next check.
14. With no longest wait, or one that's at least the deadline, every answer is as if there were no
    such setting.
15. Unless the advice is marked as exploration, I'm never told to continue from a place that no run
    has gone on from.
16. Runs that I stopped early, before they got as far as the runs that are guessed about, never make
    up the number of runs that it takes to lower a guess about what came later.

## Other rules
- The caller defines a step: an iteration, a batch, or a slice of time.
- The expected gain includes what the run can still gain after the wait, less the cost of that. So a
  run will cross a plateau to reach a payoff.
- Fewer than `min_runs` runs can't show that stopped runs would have lost what they had. One run can
  still raise such a guess. README.md says which runs count.
- Otherwise, runs that went on are trusted over those that were stopped, however few they are. One
  long move can decide a wait, so a lucky one overstates the gain until more are learned.
- A pattern that lists every field of a `Checkpoint` or a `Move` needs a `..`.
- No gain is counted on from a place that no run has gone on from, even if long moves over it show
  one. Those moves only count for a wait that starts where they do, or earlier.
- A gain that only gaps above the longest wait show doesn't keep a run going. It explores, or with
  exploring off stops for too little evidence.
- A run that reports is taken to be still working, so runs that had ended by then don't lower its
  gain. Those that end inside a wait are still charged for all of it.
- By default, a run explores where it's unsure: where missing evidence could change the answer, at
  this place or an earlier one. README.md says how far. `:explore` is always one step.
- A trusted wait isn't looked inside now and then, so one that's chosen early can hide a better plan.
- If the gain only equals the cost, the run stops. If two waits pay equally, it takes the shorter.
- Every wait is charged one check, even a wait that ends at the deadline.
- A plan is the best that keeps to the longest wait, and not the usual plan with its waits cut up.
  So a run may check at other steps, or stop where the added checks would cost more than it gains.
- A longest wait below 1 is reported after a wrong count of worths or costs.
- A worth is at most 10^12 either side of zero, so that the difference between two always fits.
- A deadline above 10,000 is reported only if the stakes have no other fault.
- Quality may fall as well as rise, and may be infinite.
- A run may go on after it's told to stop. What it then reports, or finishes with, is evidence too.
- `finish` accepts a step before the last report, and takes it to mean that the end was noticed late.
  It records from the check that was due, if any.
- A saved profile is refused whole if any part of it is impossible. That includes more moves than
  its count of runs could have made.
- A run that asks for exploring off, or doesn't get its hold, still brings the budget a refill.
- A saved budget is refused whole if an amount is negative, if more is free than its limit, or if
  money is missing though it has started no run.

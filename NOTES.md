# Notes

## Open questions about the spec
- **Should `:explore` be able to ask for a longer wait?** Today it's always one step, and a run only
  explores where evidence could change its own answer. So `:where_unsure` can go on for good, often
  at a loss. With worths of 0, 5 and 10, a step that costs 1 and a check that costs 4, a run explores
  from level 0 in the hope of a two-step wait, reaches level 1, and is stopped. No run sees the
  second step, so every later one explores too. The alternative is to take the wait that's hoped for
  wherever the place itself isn't thin. That ends nearly all such cases, but `:explore` would have
  to hold a number of steps, which breaks callers that match on it.
- **Should a trusted wait be looked inside now and then?** Today it isn't, so one that's chosen early
  can hide a better plan for good. The alternative is to explore a share of all runs `:throughout`.
- **How far should a few runs that went on be trusted over many that were stopped?** By rule 4,
  wholly: one long move can decide a wait that a thousand stopped runs never reached the end of, so
  a lucky one overstates the gain until more are learned. The alternative is to count on no gain
  until `min_runs` runs have gone on.
- **Should long moves stand in for a place that no run has gone on from?** Today no gain is counted
  on there. So if some short moves were followed, and others ended at such a place, the forecast is
  below what the long moves alone show. The alternative is to suppose that those did as well as the
  long moves, which could invent a gain.
- **Is "expected gain" about the next wait alone?** We take it to include what the run can still gain
  afterward, less the cost of that. Otherwise a run would never cross a plateau to reach a payoff.
- **When is a run explored?** The spec only says that exploration is marked. By default we explore
  where missing evidence could change the answer. The caller can turn that off, or explore a whole
  run.
- **Should `finish` refuse a step before the last report?** `report` does, and `finish` declares
  `OutOfOrder`, but never fails with it. It takes such a step to mean that the end was noticed late.
- **Should a deadline be limited?** None is refused, though a huge one takes all the time or memory.
- **What is a step?** The caller decides: an iteration, a batch, or a slice of time. The package
  never reads a clock.

## Rules that must always hold
1. My run is never told to continue past its deadline, even to explore.
2. My next check is always a whole number of steps ahead, and at least one.
3. Unless the advice is marked as exploration, I'm told to continue only when the expected gain is
   more than the cost.
4. A run that I stopped never counts as evidence that improvement had ended.
5. I'm not told that continuing isn't worth it when the evidence shows a wait that would pay.
6. A report or a saved profile that's refused changes nothing that was learned.

## Other rules
- If the gain only equals the cost, the run stops. If two waits pay equally, it takes the shorter.
- Every wait is charged one check, even a wait that ends at the deadline.
- A worth is at most 10^12 either side of zero, so that the difference between two always fits.
- Quality may fall as well as rise, and may be infinite.
- A run may go on after it's told to stop. What it then reports, or finishes with, is evidence too.
- Given a step before the last report, `finish` records from the check that was due, if any.
- A saved profile is refused whole if any part of it is impossible. That includes more moves than
  its count of runs could have made.

# Notes

## Rules that must always hold
1. My next check is always a whole number of steps ahead, and at least one. It's never past my
   deadline or further off than my longest wait, even to explore. A longest wait that's at least the
   deadline changes no answer.
2. Unless the advice is marked as exploration, I'm told to continue only from a place that some run
   has gone on from, and only when the expected gain is more than the cost. Both count every check
   that my longest wait adds.
3. A run that I stopped never counts as evidence that improvement had ended, whether or not other
   runs end by themselves. If it got no further than the runs that are guessed about, it never makes
   up the number of runs that it takes to lower a guess about what came later.
4. I'm not told that continuing isn't worth it when the evidence shows a wait that would pay. That
   includes one above my longest wait, if it would still pay with the checks that this adds.
5. A report or a saved profile that's refused changes nothing that was learned.
6. A deadline that's too far off is an error that I can handle, and never a crash.
7. Exploring ends. Say that I start with an empty profile, fix `min_runs`, follow the default advice,
   and learn each run before I plan the next. If all my runs take the same course, at most `min_runs`
   times the deadline of them are ever told to explore.
8. However my runs overlap or end, those that one budget started never spend more in all than its
   limit, plus one refill for each of them.
9. A budget only delays learning. Say that my runs all ask to explore, on the same stakes, and each
   is closed before the next starts. In any stretch of them whose refills add up to the hold, at
   least one may explore.
10. Until it's closed, a run is advised exactly as one without a budget would be, given the
    exploration that it got, so its exploring is never cut short for lack of money. Once it's closed,
    it's never told to explore again, and closing it twice frees nothing.

## Other rules
- A long move only counts for a wait that starts where it does, or earlier. It shows no gain for the
  places that it passes over.
- A run that reports is taken to be still working, so runs that had ended by then don't lower its
  gain.
- Every wait is charged one check, even a wait that ends at the deadline.
- A plan is the best that keeps to the longest wait, and not the usual plan with its waits cut up.
  So a run may check at other steps.
- Stakes with several faults are refused for the first of these: a wrong count of worths, a wrong
  count of costs, a longest wait below 1, and a deadline above 10,000.
- A worth is at most 10^12 either side of zero, so that the difference between two always fits.
- Quality may fall as well as rise, and may be infinite.
- `finish` accepts a step before the last report, and takes it to mean that the end was noticed late.
  It records from the check that was due, if any.
- A saved profile is refused whole if any part of it is impossible. That includes more moves than
  its count of runs could have made.
- A saved budget is refused whole if an amount is negative, if more is free than its limit, or if
  money is missing though it has started no run.

// Works out what a wait brings from the moves that leave one place, a length of move at a time.
//
// The moves of one length are added up in a Tally. Each tally is blended into an Estimate, longest
// first, and a Doubt limits how far one mean may move another. One run's share of the estimate is
// the place's Forecast, which the moves that lead there add to their own tallies.
//
// The claims define all this again in blending.stet, which shares no code with it. The spec
// functions at the end of this file translate, field by field.
//
//   Here                 In blending.stet
//   Forecast             Expected
//   Tally                Sums
//   Estimate             Blend
//   Doubt                Rule
//   Witnesses, Portion   Count, or `until` with `followed` or `share`
//
// An example shows how `until`, `dead_end` and `reach` work together, and estimate.tests runs it.
// The wait is from step 0 to step 6, `min_runs` is 10, and a good answer is worth 100.
//
//   Step   0     1     2     3     4     5     6
//   A      +-----------------good                    10 runs, stopped at step 3
//          +-----------------poor--------------good  10 runs
//   B      +-----poor--------------poor              9 runs, canceled at step 4
//          +-----poor--------------poor--------poor  1 run
//
//       mean_value   mean_unseen   until          dead_end   reach
//   A   100          1.5 steps     10 at step 6   3          10 at step 6
//   B   0            0             1 at step 6    none       10 at step 4
//
// A's mean is partly a guess, since nobody saw the last 3 steps of half its runs. B's leaves
// nothing unseen, since the run that went on stands for the nine that were canceled at the same
// place.
// - `reach` is how far `min_runs` of B's runs got, which is step 4. Only they can lower the guess.
// - `dead_end` is where A's guessing starts, which is step 3. B's reach is past it, so B speaks for
//   every step up to A's `until`. Each unseen step could explain a fall of 100, so A's falls to 0.
// - `until` weighs the two means, here by 10 to 1. The forecast is 0.
//
// Had B's runs been checked and canceled at step 3, their reach wouldn't be past the dead end, and
// they would show none of the unseen steps. A's mean would stay at 100, for a forecast of 90.9.

import ./blending {
  Blend, Count, Expected, Rule, Sums, and_ended, and_working, by_itself, further, in_line,
  is_enough, joined, is_rounded_down, plus, shown, weighted,
}
import ./stakes { Worth }

// Runs are counted in shares, since only some of those that come to a place go on from it.
pub const shares_per_run = 1_000_000_000_000_000_000

// Steps that nobody saw are counted in parts, since they're a mean over the runs.
const parts_per_step = 1_000_000_000_000

type StepParts = Int
type Millionths = Int

// This many runs, in shares, were seen at this step or later, or had ended.
pub data Witnesses { step: Size = 0, shares: i128 = 0 } where shares >= 0

// Shares are rounded down, and any part of a run stands for a real one. So a part counts as a run.
fn Witnesses.are_enough(self, min_runs: Int) -> Bool {
  claim result == is_enough(@shares, min_runs)

  @shares > (i128(min_runs) - 1) * shares_per_run
}

// Takes another count of the same runs, if it shows that enough of them got as far, or further.
fn Witnesses.or_further(self, other: Witnesses, min_runs: Int) -> Witnesses {
  claim result.count() == further(@count(), other.count(), min_runs)

  if other.step >= @step and other.are_enough(min_runs) { other } else { self }
}

// Adds different runs. Those that got less far are only taken in if the rest are too few.
fn Witnesses.plus(self, other: Witnesses, min_runs: Int) -> Witnesses {
  claim result.count() == joined(@count(), other.count(), min_runs)

  if @step > other.step and @are_enough(min_runs) { return self }
  if other.step > @step and other.are_enough(min_runs) { return other }
  Witnesses { step: min(@step, other.step), shares: @shares + other.shares }
}

// Adds different runs, and keeps just those that got furthest, however few they are.
fn Witnesses.furthest_with(self, other: Witnesses) -> Witnesses {
  if @step > other.step { return self }
  if other.step > @step { return other }
  Witnesses { step: @step, shares: @shares + other.shares }
}

// The same for one run: this share of it was seen at this step or later, or had ended. A table of
// forecasts holds many of these, and is quicker with an Int than with an i128.
pub data Portion { step: Size, share: Int = shares_per_run } where share >= 0

fn Portion.of(self, runs: Int) -> Witnesses {
  Witnesses { step: @step, shares: i128(runs) * @share }
}

fn Witnesses.out_of(self, runs: Int) -> Portion {
  Portion { step: @step, share: Int(@shares / runs) }
}

// What one run at some place can expect from a wait, and how much of the wait the moves show.
pub data Forecast {
  value: Worth,
  // How many steps of the wait nobody saw, by the moves that show most.
  mean_unseen: StepParts = 0,
  // Going by the moves that end within the wait, no run from here was checked after this step.
  until: Portion,
  // By the moves that show most, the last step before `until` at which runs came to a place that
  // none went on from, or 0 if there's none.
  dead_end: Size = 0,
  // A step that `min_runs` runs from here got to, or else this place's own. An exact count for each
  // step would make planning cubic, so this is one that's cheap to keep.
  reach: Portion,
} where until.share >= 1

// The forecast for a run that wasn't seen after this step, or that has nothing left to be seen.
pub fn Forecast.last_seen_at(step: Size, value: Worth, unseen_steps: Int = 0) -> Forecast {
  Forecast {
    value,
    mean_unseen: unseen_steps * parts_per_step,
    until: Portion { step },
    reach: Portion { step },
  }
}

// What the moves of one length add up to.
pub data Tally {
  runs: Int = 0,
  // In millionths, and in parts of a step.
  total_value: i128 = 0,
  total_unseen: i128 = 0,
  until: Witnesses = Witnesses {},
  dead_end: Size = 0,
  // The runs that got to the latest `reach` of the places that the moves lead to.
  reach: Witnesses = Witnesses {},
} where runs >= 0

// Adds runs whose move brought them to a place with this forecast.
pub fn Tally.add(edit self, runs: Int, next: Forecast) {
  claim @sums() == plus((old self).sums(), runs, next.expected())

  @runs += runs
  @total_value += i128(runs) * next.value.units
  @total_unseen += i128(runs) * next.mean_unseen
  @dead_end = max(@dead_end, next.dead_end)
  if next.until.step != @until.step {
    @dead_end = max(@dead_end, min(@until.step, next.until.step))
  }

  @until = @until.furthest_with(next.until.of(runs))
  @reach = @reach.furthest_with(next.reach.of(runs))
}

// It's rounded down, so that rounding never invents a gain.
pub inline fn mean_of(total_value: i128, runs: Int) -> Millionths {
  Int(total_value.floor_div(runs))
}

// The moves end at the step `end`, so all their runs got that far.
inline fn Tally.estimate(self, end: Size, min_runs: Int) -> Estimate {
  claim result.blend() == by_itself(@sums(), end, min_runs)

  Estimate {
    runs: @runs,
    mean_value: mean_of(@total_value, @runs),
    mean_unseen: Int(@total_unseen / @runs),
    until: @until,
    dead_end: @dead_end,
    reach: Portion { step: end }.of(@runs)
      .or_further(@reach, min_runs)
      .or_further(@until, min_runs),
  }
}

// What a wait brings to the runs whose moves have some length or more.
pub data Estimate {
  runs: Int = 0,
  mean_value: Millionths,
  mean_unseen: StepParts,
  until: Witnesses,
  dead_end: Size = 0,
  reach: Witnesses,
} where runs >= 0

// The most that one step could change a run's worth by, how many runs it takes to lower a mean, and
// the step at which the wait ends.
pub data Doubt { spread: Millionths, min_runs: Int, look: Size } where spread >= 0

// Where a blend starts: no run has been followed past `step`, so its value is a guess.
pub fn Estimate.nothing_seen(guess: Worth, step: Size, doubt: Doubt) -> Estimate {
  Estimate {
    mean_value: guess.units,
    mean_unseen: (doubt.look - step) * parts_per_step,
    until: Witnesses { step },
    reach: Witnesses { step: doubt.look },
  }
}

// Takes in the next shorter moves, of runs that were still working at their check at `end`.
//
// Each length gives a mean of its own, which counts for the runs that were followed furthest. If it
// counted for all its runs, those that were stopped would outvote those that went on. Weighing each
// move by itself would be biased, since it's often the best runs that are stopped.
pub fn Estimate.with_working(self, tally: Tally, end: Size, doubt: Doubt) -> Estimate {
  claim result.blend() == and_working(@blend(), tally.sums(), end, doubt.rule())

  if tally.runs == 0 { return self }

  runs = @runs + tally.runs
  alike = tally.estimate(end, doubt.min_runs)
  together = @reach.plus(alike.reach, doubt.min_runs)
  if @until.shares == 0 { return Estimate { ..alike, runs, reach: together } }

  until = @until.furthest_with(alike.until)
  weight = if alike.until.step == until.step { alike.until.shares } else { 0 }
  mean = @mean_beside(alike, doubt)
  gap = alike.mean_beside(self, doubt) - mean
  part = gap.mul_div(weight, until.shares, :floor) else panic("a part of a gap fits")
  proof is_rounded_down(part, gap * weight, until.shares)
  fuller = if @mean_unseen <= alike.mean_unseen { self } else { alike }
  Estimate {
    runs,
    mean_value: Int(mean + part),
    mean_unseen: fuller.mean_unseen,
    until,
    dead_end: if fuller.until.step < until.step { fuller.until.step } else { fuller.dead_end },
    reach: together.or_further(until, doubt.min_runs),
  }
}

// A mean that leaves more of the wait unseen is partly a guess. So it moves toward the other, as
// far as those steps could explain. Dropping it instead would let one stopped run silence all those
// that went on beside it.
//
// A few runs may raise it, but not lower it. Runs take a wait that looks too good, and so correct
// it, while one that looks too poor is never taken again.
fn Estimate.mean_beside(self, other: Estimate, doubt: Doubt) -> i128 {
  claim result == in_line(@blend(), other.blend(), doubt.rule())

  if @mean_unseen <= other.mean_unseen { return @mean_value }

  // Both limits are rounded down, like every mean.
  rise = (i128(@mean_unseen - other.mean_unseen) * doubt.spread).floor_div(parts_per_step)
  fall = (-i128(@shown_by_enough(other, doubt)) * doubt.spread).floor_div(parts_per_step)
  i128(other.mean_value).clamp(@mean_value + fall, @mean_value + rise)
}

// How many of this guess's unseen steps `min_runs` of the other's runs show. Runs that were
// stopped as early as all the guessed ones show none.
fn Estimate.shown_by_enough(self, other: Estimate, doubt: Doubt) -> StepParts {
  claim result == shown(@blend(), other.blend(), doubt.rule())

  if not other.reach.are_enough(doubt.min_runs) { return 0 }

  // If they passed its last dead end, they can speak for as far as its own runs were followed.
  reach = other.reach.step
  trusted_to = if reach > @dead_end { max(reach, @until.step) } else { reach }
  max(@mean_unseen - max(other.mean_unseen, (doubt.look - trusted_to) * parts_per_step), 0)
}

// Takes in the runs that ended by themselves, after as many steps as the shortest move so far.
//
// They count as their share of all the runs that worked that long. An end is always seen, while a
// run that's still working may be stopped, or overshoot. So if they only counted beside the working
// runs of one length, they would be too many there, and missing from the others.
pub fn Estimate.with_ended(self, tally: Tally, doubt: Doubt) -> Estimate {
  claim result.blend() == and_ended(@blend(), tally.sums(), doubt.rule())

  if tally.runs == 0 { return self }
  if @runs == 0 { return tally.estimate(doubt.look, doubt.min_runs) }

  runs = @runs + tally.runs
  shares = @until.shares.mul_div(runs, @runs, :floor) else panic("no more are followed than ran")
  Estimate {
    runs,
    mean_value: mean_of(i128(@runs) * @mean_value + tally.total_value, runs),
    mean_unseen: Int(i128(@runs) * @mean_unseen / runs),
    until: Witnesses { ..@until, shares },
    dead_end: @dead_end,
    reach: @reach.plus(tally.reach, doubt.min_runs),
  }
}

// The forecast for one of the `checked` runs at the place that the moves leave, at this step.
pub inline fn Estimate.for_one_run(
  self,
  value: Worth,
  step: Size,
  checked: Int,
  doubt: Doubt,
) -> Forecast {
  if @until.shares == 0 { return Forecast.last_seen_at(step, value, doubt.look - step) }

  until = @until.out_of(checked)
  reach = if not @reach.are_enough(doubt.min_runs) {
    Portion { step }
  } else if @reach == @until {
    until  // These are usually the same runs, and dividing is slow.
  } else {
    @reach.out_of(checked)
  }

  Forecast {
    value,
    mean_unseen: @mean_unseen,
    // However few were followed, they mustn't round to none.
    until: Portion { ..until, share: max(until.share, 1) },
    dead_end: @dead_end,
    reach,
  }
}

pub spec fn Forecast.expected(self) -> Expected {
  Expected {
    mean: @value.units,
    until: @until.step,
    share: @until.share,
    unseen: @mean_unseen,
    dead_end: @dead_end,
    reach: Count { step: @reach.step, shares: @reach.share },
  }
}

pub spec fn Doubt.rule(self) -> Rule { Rule { spread: @spread, min_runs: @min_runs, look: @look } }

pub spec fn Witnesses.count(self) -> Count { Count { step: @step, shares: @shares } }

pub spec fn Tally.sums(self) -> Sums {
  Sums {
    runs: @runs,
    total: @total_value,
    until: @until.step,
    followed: @until.shares,
    unseen: @total_unseen,
    dead_end: @dead_end,
    reached: @reach.count(),
  }
}

pub spec fn Estimate.blend(self) -> Blend {
  Blend {
    runs: @runs,
    mean: @mean_value,
    until: @until.step,
    followed: @until.shares,
    unseen: @mean_unseen,
    dead_end: @dead_end,
    witnesses: @reach.count(),
  }
}

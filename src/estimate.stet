// Works out what a wait brings from the moves that leave one place, a length of move at a time.

import ./blending {
  Blend, Count, Expected, Rule, Sums, and_ended, and_working, by_itself, further, in_line,
  is_enough, joined, is_rounded_down, plus, shown, weighted,
}
import ./stakes { Worth }

// A share of 1.
pub const whole = 1_000_000_000_000_000_000

// Steps that nobody saw are counted in these parts.
pub const step_parts = 1_000_000_000_000

// What a run at some place can expect from a wait, and how much of the wait the moves show.
pub data Forecast {
  value: Worth,
  // Going by the moves that end within the wait, no run from here was checked after this step.
  until: Size,
  // The share of the runs that was checked then.
  share: Int = whole,
  // How many steps of the wait nobody saw, on average, by the moves that show most.
  unseen: Int = 0,
  // By those moves, the last step before `until` at which runs came to a place that none went on
  // from, or 0 if there's none.
  dead_end: Size = 0,
  // A step that `min_runs` runs from here got to, or else this place's own, and the share that did.
  reach: Size,
  reach_share: Int = whole,
} where share >= 1 and reach_share >= 0

// At least this many runs, in shares of a run, were seen at this step or later, or had ended. An
// exact count for each step would make planning cubic, so this is one that's cheap to keep.
pub data Witnesses { step: Size = 0, runs: i128 = 0 } where runs >= 0

// Shares are rounded down, and any part of a run stands for a real one. So a part counts as a run.
pub fn Witnesses.are_enough(self, min_runs: Int) -> Bool {
  claim result == is_enough(@runs, min_runs)

  @runs > (i128(min_runs) - 1) * whole
}

// Takes another count of the same runs, if it shows that enough of them got as far, or further.
fn Witnesses.or_further(self, other: Witnesses, min_runs: Int) -> Witnesses {
  claim result.count() == further(@count(), other.count(), min_runs)

  if other.step >= @step and other.are_enough(min_runs) { other } else { self }
}

// Adds different runs. Those that got less far are only taken in if the rest are too few.
fn Witnesses.plus(self, other: Witnesses, min_runs: Int) -> Witnesses {
  claim result.count() == joined(@count(), other.count(), min_runs)

  if @step > other.step and @are_enough(min_runs) { return self }
  if other.step > @step and other.are_enough(min_runs) { return other }
  Witnesses { step: min(@step, other.step), runs: @runs + other.runs }
}

// What the moves of one length add up to. `followed` counts the runs that were followed to the step
// `until`, in shares of a run.
pub data Tally {
  runs: Int = 0,
  total: i128 = 0,
  until: Size = 0,
  followed: i128 = 0,
  unseen: i128 = 0,
  dead_end: Size = 0,
  // The runs that got to the latest `reach` of the places that the moves lead to.
  reached: Witnesses = Witnesses {},
} where runs >= 0 and followed >= 0

// Adds runs whose move brought them to a place with this forecast.
pub fn Tally.add(edit self, runs: Int, next: Forecast) {
  claim @sums() == plus((old self).sums(), runs, next.expected())

  @runs += runs
  @total += i128(runs) * next.value.units
  @unseen += i128(runs) * next.unseen
  @dead_end = max(@dead_end, next.dead_end)
  if next.until != @until { @dead_end = max(@dead_end, min(@until, next.until)) }
  if next.until > @until {
    @until = next.until
    @followed = 0
  }

  if next.until == @until { @followed += i128(runs) * next.share }
  if next.reach > @reached.step { @reached = Witnesses { step: next.reach } }
  if next.reach == @reached.step { @reached.runs += i128(runs) * next.reach_share }
}

// It's in millionths, and is rounded down so that rounding never invents a gain.
pub fn mean_of(total: i128, runs: Int) -> Int { Int(total.floor_div(runs)) }

// The moves end at the step `end`, so all their runs got that far.
fn Tally.estimate(self, end: Size, min_runs: Int) -> Estimate {
  claim result.blend() == by_itself(@sums(), end, min_runs)

  unseen = Int(@unseen / @runs)
  witnesses = Witnesses { step: end, runs: i128(@runs) * whole }
    .or_further(@reached, min_runs)
    .or_further(Witnesses { step: @until, runs: @followed }, min_runs)
  Estimate {
    runs: @runs,
    mean: mean_of(@total, @runs),
    until: @until,
    followed: @followed,
    unseen,
    dead_end: @dead_end,
    witnesses,
  }
}

// What a wait brings to the runs whose moves have some length or more.
pub data Estimate {
  runs: Int = 0,
  mean: Int,
  until: Size,
  followed: i128 = 0,
  unseen: Int,
  dead_end: Size = 0,
  witnesses: Witnesses,
} where runs >= 0 and followed >= 0

// The most that one step could change a run's worth by, how many runs it takes to lower a mean, and
// the step at which the wait ends.
pub data Doubt { spread: Int, min_runs: Int, look: Size } where spread >= 0

// Takes in the next shorter moves, of runs that were still working at their check at `end`.
//
// Each length gives a mean of its own, which counts for the runs that were followed furthest. If it
// counted for all its runs, those that were stopped would outvote those that went on. Weighing each
// move by itself would be biased, since it's often the best runs that are stopped.
pub fn Estimate.with_working(self, tally: Tally, end: Size, doubt: Doubt) -> Estimate {
  claim result.blend() == and_working(@blend(), tally.sums(), end, doubt.rule())

  if tally.runs == 0 { return self }

  runs = @runs + tally.runs
  alike = tally.estimate(end, doubt.min_runs)
  together = @witnesses.plus(alike.witnesses, doubt.min_runs)
  if @followed == 0 { return Estimate { ..alike, runs, witnesses: together } }

  until = max(@until, alike.until)
  weight = if alike.until == until { alike.followed } else { 0 }
  followed = weight + if @until == until { @followed } else { 0 }
  mean = @mean_beside(alike, doubt)
  gap = alike.mean_beside(self, doubt) - mean
  part = gap.mul_div(weight, followed, :floor) else panic("a part of a gap fits")
  proof is_rounded_down(part, gap * weight, followed)
  fuller = if @unseen <= alike.unseen { self } else { alike }
  dead_end = if fuller.until < until { fuller.until } else { fuller.dead_end }
  witnesses = together.or_further(Witnesses { step: until, runs: followed }, doubt.min_runs)
  Estimate {
    runs,
    mean: Int(mean + part),
    until,
    followed,
    unseen: fuller.unseen,
    dead_end,
    witnesses,
  }
}

// A mean that leaves more of the wait unseen is partly a guess. So it moves toward the other, as
// far as those steps could explain. Dropping it instead would let one stopped run silence all those
// that went on beside it.
//
// A few runs may raise it, but not lower it. Runs take a wait that looks too good, and so correct
// it, while one that looks too poor is never taken again.
fn Estimate.mean_beside(self, other: Estimate, doubt: Doubt) -> i128 {
  claim result == in_line(@blend(), other.blend(), doubt.rule())

  if @unseen <= other.unseen { return @mean }

  // Both limits are rounded down, like every mean.
  rise = (i128(@unseen - other.unseen) * doubt.spread).floor_div(step_parts)
  fall = (-i128(@shown_by_enough(other, doubt)) * doubt.spread).floor_div(step_parts)
  i128(other.mean).clamp(@mean + fall, @mean + rise)
}

// How many of this guess's unseen steps `min_runs` of the other's runs show. Runs that were
// stopped as early as all the guessed ones show none.
fn Estimate.shown_by_enough(self, other: Estimate, doubt: Doubt) -> Int {
  claim result == shown(@blend(), other.blend(), doubt.rule())

  if not other.witnesses.are_enough(doubt.min_runs) { return 0 }

  // If they passed its last dead end, they can speak for as far as its own runs were followed.
  reach = other.witnesses.step
  trusted_to = if reach > @dead_end { max(reach, @until) } else { reach }
  max(@unseen - max(other.unseen, (doubt.look - trusted_to) * step_parts), 0)
}

// Takes in the runs that ended by themselves, after as many steps as the shortest move so far.
//
// They count as their share of all the runs that worked that long. An end is always seen, while a
// run that's still working may be stopped, or overshoot. So if they only counted beside the working
// runs of one length, they would be too many there, and missing from the others.
pub fn Estimate.with_ended(self, tally: Tally, doubt: Doubt) -> Estimate {
  claim result.blend() == and_ended(@blend(), tally.sums(), doubt.rule())

  if tally.runs == 0 { return self }
  if @runs == 0 { return tally.estimate(doubt.look, doubt.min_runs) }

  runs = @runs + tally.runs
  mean = mean_of(i128(@runs) * @mean + tally.total, runs)
  followed = @followed.mul_div(runs, @runs, :floor) else panic("no more are followed than ran")
  unseen = Int(i128(@runs) * @unseen / runs)
  witnesses = @witnesses.plus(tally.reached, doubt.min_runs)
  Estimate { ..self, runs, mean, followed, unseen, witnesses }
}

pub spec fn Forecast.expected(self) -> Expected {
  Expected {
    mean: @value.units,
    until: @until,
    share: @share,
    unseen: @unseen,
    dead_end: @dead_end,
    reach: Count { step: @reach, shares: @reach_share },
  }
}

pub spec fn Doubt.rule(self) -> Rule { Rule { spread: @spread, min_runs: @min_runs, look: @look } }

pub spec fn Witnesses.count(self) -> Count { Count { step: @step, shares: @runs } }

pub spec fn Tally.sums(self) -> Sums {
  Sums {
    runs: @runs,
    total: @total,
    until: @until,
    followed: @followed,
    unseen: @unseen,
    dead_end: @dead_end,
    reached: @reached.count(),
  }
}

pub spec fn Estimate.blend(self) -> Blend {
  Blend {
    runs: @runs,
    mean: @mean,
    until: @until,
    followed: @followed,
    unseen: @unseen,
    dead_end: @dead_end,
    witnesses: @witnesses.count(),
  }
}

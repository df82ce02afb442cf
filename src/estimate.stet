// Works out what a wait brings from the moves that leave one place, a length of move at a time.

import ./stakes { Worth }

// A share of 1.
pub const whole = 1_000_000_000_000_000_000

// What a run at some place can expect from a wait, and how much of the wait the moves show.
pub data Forecast {
  value: Worth,
  // Going by the moves that end within the wait, no run from here was checked after this step.
  until: Size,
  // The share of the runs that was checked then.
  share: Int = whole,
} where share >= 1

// What the moves of one length add up to. `followed` counts the runs that were followed to the step
// `until`, in shares of a run.
pub data Tally { runs: Int = 0, total: i128 = 0, until: Size = 0, followed: i128 = 0 }

// Adds runs whose move brought them to a place with this forecast.
pub fn Tally.add(edit self, runs: Int, next: Forecast) {
  @runs += runs
  @total += i128(runs) * next.value.units
  if next.until > @until {
    @until = next.until
    @followed = 0
  }

  if next.until == @until { @followed += i128(runs) * next.share }
}

// It's in millionths, and is rounded down so that rounding never invents a gain.
pub fn Tally.mean(self) -> Int { Int(@total.floor_div(@runs)) }

fn Tally.estimate(self) -> Estimate {
  Estimate { runs: @runs, mean: @mean(), until: @until, followed: @followed }
}

// What a wait brings to the runs whose moves have some length or more. If none of those ends within
// the wait, no run was followed.
pub data Estimate { runs: Int = 0, mean: Int, until: Size, followed: i128 = 0 }

// Takes in the next shorter moves, of runs that were still working at their check.
//
// Each length gives a mean of its own, which counts for the runs that were followed furthest. If it
// counted for all its runs, those that were stopped would outvote those that went on. Weighing each
// move by itself would be biased, since it's often the best runs that are stopped.
pub fn Estimate.with_working(self, tally: Tally) -> Estimate {
  if tally.runs == 0 { return self }

  runs = @runs + tally.runs
  alike = tally.estimate()
  if @until < alike.until { return Estimate { ..alike, runs } }
  if @until > alike.until { return Estimate { ..self, runs } }

  followed = @followed + alike.followed
  gap = i128(alike.mean) - @mean
  part = gap.mul_div(alike.followed, followed, :floor) else panic("a part of a gap fits")
  Estimate { runs, mean: Int(@mean + part), until: @until, followed }
}

// Takes in the runs that ended by themselves, after as many steps as the shortest move so far.
//
// They count as their share of all the runs that worked that long. An end is always seen, while a
// run that's still working may be stopped, or overshoot. So if they only counted beside the working
// runs of one length, they would be too many there, and missing from the others.
pub fn Estimate.with_ended(self, tally: Tally) -> Estimate {
  if tally.runs == 0 { return self }
  if @runs == 0 { return tally.estimate() }

  runs = @runs + tally.runs
  mean = Int((i128(@runs) * @mean + tally.total).floor_div(runs))
  followed = @followed.mul_div(runs, @runs, :floor) else panic("no more are followed than ran")
  Estimate { runs, mean, until: @until, followed }
}

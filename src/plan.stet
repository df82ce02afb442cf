// The stopping table, and the advice that it gives at a checkpoint.

import ./backward { Wait, Waits, best_waits }
import ./profile { Profile }
import ./scale { QualityError, Scale }
import ./stakes { Stakes, StakesError }

pub type Advice = stop(Reason) | keep_going(Wait)

pub type Reason =
  | deadline
  // No wait pays, and none would even if every run that nobody followed had gone well.
  | not_worth_it
  // No wait is known to pay, but too few runs have gone on to rule one out.
  | too_little_evidence

// How many steps to work before the next check, or none if the run should stop.
pub fn Advice.wait(self) -> Size? {
  match self {
    :stop(_) => none
    :keep_going(wait) => wait.steps
  }
}

pub type MinRuns = Int where it >= 1

// A plan never changes, so make a new one to use what the profile has learned since.
pub type Plan {
  scale: Scale,
  pub readonly stakes: Stakes,
  waits: Waits,
  // The waits that would pay if all went well wherever the evidence is thin.
  hopes: Waits,
}

// The evidence at a step and level is thin until `min_runs` runs have gone on from there.
// This takes time in proportion to the levels and to the square of the deadline.
pub fn Plan.new(profile: Profile, take stakes: Stakes, min_runs: MinRuns = 10) -> Plan
    fails StakesError {
  if stakes.misfit(profile.scale.level_count()) is some(problem) { fail problem }
  best = stakes.worth.max() else panic("a scale has at least one level")
  waits = best_waits(profile, stakes, :cautious)
  hopes = best_waits(profile, stakes, :hopeful(min_runs, best))
  Plan { scale: profile.scale, stakes, waits, hopes }
}

// Says what a run should do, if it has this quality after this many steps.
pub fn Plan.advise(self, step: Size, quality: F64) -> Advice fails QualityError {
  level = @scale.level_of(quality)
  if step >= @stakes.deadline { return :stop(:deadline) }
  if @waits[step][level] is some(wait) { return :keep_going(wait) }
  :stop(if @hopes[step][level] is none { :not_worth_it } else { :too_little_evidence })
}

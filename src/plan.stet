// The stopping table, and the advice that it gives at a checkpoint.

import unicode

import ./backward { Wait, Waits, best_waits, is_solved, pays, tables_agree }
import ./exploring {
  explores_with_cause, goes_on_until_thin, is_hoped_for, is_open_at, is_open_before,
  places_to_explore,
}
import ./meaning {
  agrees_where_known, has_move_within, has_one_length_ahead, hope_covers_evidence, is_never_limited,
  is_one_course, no_truth_beats_the_hope, no_wait_beats_the_best, runs_needed, single_step_runs,
  thin_step_is_hoped_for, unseen_waits_gain_nothing, value_is_at_most, wait_cost, wait_gain,
}
import ./profile { Profile }
import ./scale { QualityError, Scale }
import ./stakes { Stakes, StakesError, Worth }

pub type Advice =
  | stop(Reason)
  | keep_going(Wait)
  // Work for one more step in order to learn, whether or not that pays for this run.
  | explore

pub type Reason =
  | deadline
  // No wait pays, even supposing the best wherever the evidence is thin.
  | not_worth_it
  // No wait is known to pay, but too few runs have gone on to rule one out.
  | too_little_evidence

// How many steps to work before the next check, or none if the run should stop.
pub fn Advice.wait(self) -> Size? {
  claim (result is none) == (self is :stop(_))
  claim if self is :keep_going(wait) { result == wait.steps }
  claim if self == :explore { result == 1 }

  match self {
    :stop(_) => none
    :keep_going(wait) => wait.steps
    :explore => 1
  }
}

pub type Exploration =
  // Only continue when that's expected to pay.
  | off
  // Also explore where more evidence could change the answer, at this step or an earlier one.
  | where_unsure
  // Look at every step up to the deadline, as for training.
  | throughout

pub type MinRuns = Int where it >= 1

// A plan never changes, so make a new one to use what the profile has learned since.
pub type Plan {
  scale: Scale,
  pub readonly stakes: Stakes,
  waits: Waits,
  // The waits that would pay if all went well wherever the evidence is thin.
  hopes: Waits,
  // Whether a run explores by default, at each step and level.
  explores: List<List<Bool>>,
  // What the tables were worked out from.
  pub readonly evidence: ProofOnly<Profile>,
  pub readonly min_runs: ProofOnly<MinRuns>,
  best: ProofOnly<Worth>,
}
  claim is_solved(@evidence, @stakes, :cautious(@min_runs), @waits)
  claim is_solved(@evidence, @stakes, :hopeful(@min_runs, @best), @hopes)
  claim explores_with_cause(@evidence, @waits, @hopes, @min_runs, @explores)
  claim goes_on_until_thin(@evidence, @min_runs, @explores)
  claim @stakes.delay_fits() and @stakes.wait_fits()
  claim @stakes.worth.has(@best) and every worth in @stakes.worth { worth <= @best }
  claim identical(@scale, @evidence.scale) and @stakes.worth.size == @scale.level_count()
  claim @explores == places_to_explore(@evidence, @waits, @hopes, @min_runs)

// The evidence at a step and level is thin until `min_runs` runs have taken a single step from
// there. By default that's 10, and 2 more each time that the profile's runs double, from 32 on.
//
// This takes time in proportion to the square of the deadline, and to the different moves at a
// step.
pub fn Plan.new(profile: Profile, stakes: Stakes, min_runs: MinRuns? = none) -> Plan
    fails StakesError {
  claim succeeds
    == (stakes.worth.size == profile.scale.level_count()
      and stakes.delay_fits()
      and stakes.wait_fits()
      and stakes.deadline <= 10_000)

  // Stakes are refused at once, before any table is built.
  claim if fails { best_waits never called }
  claim if succeeds {
    identical(result.evidence, profile) and result.stakes == stakes
  }

  claim if succeeds {
    result.min_runs == (min_runs else runs_needed(profile.run_count))
  }

  if stakes.misfit(profile.scale.level_count()) is some(problem) { fail problem }
  best = stakes.worth.max() else panic("a scale has at least one level")
  enough = min_runs else default_min_runs(profile.run_count)
  waits = best_waits(profile, stakes, :cautious, enough)
  hopes = best_waits(profile, stakes, :hopeful(best), enough)
  explores = places_to_explore(profile, waits, hopes, enough)

  Plan {
    scale: profile.scale,
    stakes,
    waits,
    hopes,
    explores,
    evidence: proof_only(profile),
    min_runs: proof_only(enough),
    best: proof_only(best),
  }
}

// With a fixed number, a few unlucky runs could stop all later ones for good. This keeps growing,
// but slowly, since each step and level has to be explored that many times.
fn default_min_runs(run_count: Int) -> MinRuns {
  claim result == runs_needed(run_count)

  max(10, 2 * run_count.bit_width())
}

// Says what a run should do, if it has this quality after this many steps.
pub fn Plan.advise(self, step: Size, quality: F64, exploration: Exploration) -> Advice
    fails QualityError {
  spec level = @evidence.scale.level(quality)

  claim never panics
  claim fails == quality.is_nan()

  // Every wait is a step or more, and ends by the deadline.
  claim if succeeds and result.wait() is some(steps) {
    steps >= 1 and step + steps <= @stakes.deadline
  }

  // None is above the longest wait.
  claim if succeeds and result.wait() is some(steps) and @stakes.longest_wait is some(longest) {
    steps <= longest
  }

  claim if succeeds { (result == :stop(:deadline)) == (step >= @stakes.deadline) }

  // Outside exploration, the wait that the caller takes pays, and no other that's allowed would pay
  // more. Nor would a shorter one pay as much.
  claim if succeeds and result != :explore and result.wait() is some(steps) {
    taken = @profit(step, level, step + steps)
    taken > 0
      and (every look in step + 1..=@latest_check(step) { @profit(step, level, look) <= taken })
      and every look in step + 1..step + steps { @profit(step, level, look) < taken }
  }

  // The gain and the cost that come with a wait are the true ones.
  claim if succeeds and result is :keep_going(wait) {
    pays(@evidence, @stakes, :cautious(@min_runs), step, level, wait)
  }

  // Whatever the evidence, it isn't told to pay for a wait that no answer at all could repay.
  claim if succeeds and result != :explore and result.wait() is some(steps) {
    @could_repay(step, level, step + steps)
  }

  // Nor is it sent on from a place that no run has gone on from, or to a check sooner than any had.
  claim if succeeds and result != :explore and result.wait() is some(steps) {
    has_move_within(@evidence, step, level, steps)
  }

  // A run is told to stop only if no wait that's allowed would pay.
  claim if succeeds and result.wait() is none {
    every look in step + 1..=@latest_check(step) { @profit(step, level, look) <= 0 }
  }

  // It's told that going on isn't worth it only if no longer work would pay either.
  claim if succeeds and result == :stop(:not_worth_it) {
    every look in step + 1..=@stakes.deadline { @profit(step, level, look) <= 0 }
  }

  // The reason is :not_worth_it just when no wait pays, even supposing the best where evidence is
  // thin. Here and in the next two claims, that includes longer work, with the checks that it
  // takes.
  claim if succeeds and result is :stop(_) and step < @stakes.deadline {
    (result == :stop(:not_worth_it)) == not @might_pay(step, level)
  }

  // So it never rests on what few runs have seen. Whatever really happens from those places, at
  // this step or any later one, no wait would pay on the mean over all the moves.
  claim if succeeds and result == :stop(:not_worth_it) {
    every truth: Profile {
      if agrees_where_known(@evidence, truth, @min_runs) {
        every look in step + 1..=@stakes.deadline {
          wait_gain(truth, @stakes, :pooled, step, level, look) <= wait_cost(@stakes, step, look)
        }
      }
    }
  }

  // Nor would one pay on the mean that advice uses, unless the run could come to a known place that
  // moves of several lengths leave. There, following more runs can shift the weight between them.
  claim if succeeds
      and result == :stop(:not_worth_it)
      and has_one_length_ahead(@evidence, @min_runs, @stakes.deadline, step, level) {
    every truth: Profile {
      if agrees_where_known(@evidence, truth, @min_runs) {
        every look in step + 1..=@stakes.deadline {
          wait_gain(truth, @stakes, :cautious(@min_runs), step, level, look)
            <= wait_cost(@stakes, step, look)
        }
      }
    }
  }

  // Where the evidence is thin, going on is never ruled out while some level would repay a step.
  claim if succeeds and result == :stop(:not_worth_it) and @is_thin(step, level) {
    not @could_repay(step, level, step + 1)
  }

  // When a run explores.
  claim if succeeds and step < @stakes.deadline {
    match exploration {
      :off => result != :explore
      :where_unsure => result == :explore or not @is_open(step, level)
      :throughout => result == :explore
    }
  }

  // By default it only does so for this place's sake, or for an earlier one's. And it goes no
  // further than some wait that would pay supposing the best.
  claim if succeeds and exploration == :where_unsure and result == :explore {
    @is_open(step, level) or (@is_open_before(step) and @might_pay_past(step))
  }

  // Unless it's for an earlier place's sake, or it asked to explore throughout, no run takes even
  // one step that no answer could repay.
  claim if succeeds and exploration != :throughout and result.wait() is not none {
    @could_repay(step, level, step + 1) or (result == :explore and not @is_open(step, level))
  }

  // A run that may explore is never stopped for lack of evidence.
  claim if succeeds and exploration != :off { result != :stop(:too_little_evidence) }

  proof no_wait_beats_the_best(@evidence, @stakes, :cautious(@min_runs), step, level, step + 1)
  proof no_wait_beats_the_best(
    @evidence,
    @stakes,
    :hopeful(@min_runs, @best),
    step,
    level,
    step + 1,
  )
  proof hope_covers_evidence(@evidence, @stakes, @min_runs, @best, step, level, step + 1)
  proof explores_for_an_open_place(self, step, level)
  proof thin_step_is_hoped_for(@evidence, @stakes, @min_runs, @best, step, level)
  proof unseen_waits_gain_nothing(@evidence, @stakes, @min_runs, step, level)
  proof no_truth_beats_the_hope(@evidence, @stakes, :pooled, @min_runs, @best, step, level)
  proof no_truth_beats_the_hope(
    @evidence,
    @stakes,
    :cautious(@min_runs),
    @min_runs,
    @best,
    step,
    level,
  )
  proof value_is_at_most(
    @evidence,
    @stakes,
    :cautious(@min_runs),
    @best.units,
    step,
    level,
    step + 1,
  )
  proof value_is_at_most(
    @evidence,
    @stakes,
    :hopeful(@min_runs, @best),
    @best.units,
    step,
    level,
    step + 1,
  )
  @look_up(step, @scale.level_of(quality), exploration)
}

// Say that all runs took one course. Then a run on it that's told to explore is at a thin place, or
// is still working at the next step, and is told to explore there too. So each such run takes a
// step from a thin place.
pub proof fn exploring_is_never_in_vain(
  plan: Plan,
  course: [Int],
  step: Size,
  quality: F64,
  next_quality: F64,
) {
  require is_one_course(plan.evidence, course), step < plan.stakes.deadline, step + 1 < course.size
  require not quality.is_nan(), plan.evidence.scale.level(quality) == course[step]
  require not next_quality.is_nan(), plan.evidence.scale.level(next_quality) == course[step + 1]
  claim if plan.advise(step, quality, :where_unsure) == :explore {
    plan.is_thin(step, course[step])
      or (step + 2 < course.size and plan.advise(step + 1, next_quality, :where_unsure) == :explore)
  }
}

// A longest wait that's at least the deadline changes no advice.
pub proof fn a_distant_limit_changes_nothing(
  plain: Plan,
  limited: Plan,
  step: Size,
  quality: F64,
  exploration: Exploration,
) {
  require identical(limited.evidence, plain.evidence), limited.min_runs == plain.min_runs
  require is_never_limited(plain.stakes, limited.stakes), not quality.is_nan()
  claim limited.advise(step, quality, exploration) == plain.advise(step, quality, exploration)

  tables_agree(
    plain.evidence,
    plain.stakes,
    limited.stakes,
    :cautious(plain.min_runs),
    plain.waits,
    limited.waits,
  )
  tables_agree(
    plain.evidence,
    plain.stakes,
    limited.stakes,
    :hopeful(plain.min_runs, plain.best),
    plain.hopes,
    limited.hopes,
  )
}

fn Plan.look_up(self, step: Size, level: Size, exploration: Exploration) -> Advice {
  if step >= @stakes.deadline { return :stop(:deadline) }
  if @should_explore(step, level, exploration) { return :explore }
  if @waits[step][level] is some(wait) { return :keep_going(wait) }
  :stop(if @hopes[step][level] is none { :not_worth_it } else { :too_little_evidence })
}

fn Plan.should_explore(self, step: Size, level: Size, exploration: Exploration) -> Bool {
  match exploration {
    :off => false
    :where_unsure => @explores[step][level]
    :throughout => true
  }
}

// Prints the stopping table, with a row for each step and a column for each level. A number is the
// steps to wait, "." is a stop, and "?" is a stop for too little evidence.
pub Plan is Shown {
  fn text(self) -> Text {
    levels = @scale.level_count()
    var rows: List<List<Text>> = [["step"] + List.filled_by(levels, level => "L{level}")]
    for step in 0..=@stakes.deadline {
      rows.push(["{step}"] + List.filled_by(levels, level => symbol(@look_up(step, level, :off))))
    }

    unicode.format_table(rows, List.filled(levels + 1, unicode.Align.right))
  }
}

fn symbol(advice: Advice) -> Text {
  if advice.wait() is some(steps) { return "{steps}" }
  if advice == :stop(:too_little_evidence) { "?" } else { "." }
}

// The last step at which a wait from this one may end.
pub spec fn Plan.latest_check(self, step: Int) -> Int {
  if @stakes.longest_wait is some(longest) {
    min(step + longest, @stakes.deadline)
  } else {
    @stakes.deadline
  }
}

// The expected gain of waiting until `look`, less its cost.
pub spec fn Plan.profit(self, step: Int, level: Int, look: Int) -> Int {
  wait_gain(@evidence, @stakes, :cautious(@min_runs), step, level, look)
    - wait_cost(@stakes, step, look)
}

// Some level is worth enough more than this one to repay waiting until `look`.
pub spec fn Plan.could_repay(self, step: Int, level: Int, look: Int) -> Bool {
  0 <= level < @stakes.worth.size and any worth in @stakes.worth {
    worth.units - @stakes.worth[level].units > wait_cost(@stakes, step, look)
  }
}

// Some wait pays, if a run is supposed to reach the best level from wherever the evidence is thin.
pub spec fn Plan.might_pay(self, step: Int, level: Int) -> Bool {
  any look in step + 1..=@stakes.deadline {
    wait_gain(@evidence, @stakes, :hopeful(@min_runs, @best), step, level, look)
      > wait_cost(@stakes, step, look)
  }
}

// Some wait that's allowed pays on the evidence as it stands.
pub spec fn Plan.is_known_to_pay(self, step: Int, level: Int) -> Bool {
  any look in step + 1..=@latest_check(step) { @profit(step, level, look) > 0 }
}

pub spec fn Plan.is_thin(self, step: Int, level: Int) -> Bool {
  single_step_runs(@evidence, step, level) < @min_runs
}

// Missing evidence could change the answer here.
pub spec fn Plan.is_open(self, step: Int, level: Int) -> Bool {
  @might_pay(step, level) and (@is_thin(step, level) or not @is_known_to_pay(step, level))
}

pub spec fn Plan.is_open_before(self, step: Int) -> Bool {
  any earlier in 0..step {
    any level in 0..@stakes.worth.size { @is_open(earlier, level) }
  }
}

// Some wait that starts by this step and ends after it pays, supposing the best.
pub spec fn Plan.might_pay_past(self, step: Int) -> Bool {
  any start in 0..=step {
    any level in 0..@stakes.worth.size {
      any look in step + 1..=@stakes.deadline {
        wait_gain(@evidence, @stakes, :hopeful(@min_runs, @best), start, level, look)
          > wait_cost(@stakes, start, look)
      }
    }
  }
}

// Restates `explores_with_cause`, which is about the tables, in terms of what pays.
proof fn explores_for_an_open_place(plan: Plan, step: Int, level: Int) {
  require 0 <= step, 0 <= level < plan.stakes.worth.size
  claim if step < plan.stakes.deadline and plan.is_open(step, level) { plan.explores[step][level] }
  claim if step < plan.stakes.deadline
      and plan.explores[step][level]
      and not plan.is_open(step, level) {
    plan.is_open_before(step) and plan.might_pay_past(step)
  }

  prove every at in 0..=plan.stakes.deadline {
    every each in 0..plan.stakes.worth.size {
      plan.is_open(at, each)
        == is_open_at(plan.evidence, plan.waits, plan.hopes, plan.min_runs, at, each)
    }
  } by {
    no_wait_beats_the_best(plan.evidence, plan.stakes, :cautious(plan.min_runs), at, each, at + 1)
    no_wait_beats_the_best(
      plan.evidence,
      plan.stakes,
      :hopeful(plan.min_runs, plan.best),
      at,
      each,
      at + 1,
    )
  }

  prove if step < plan.stakes.deadline
      and is_open_before(plan.evidence, plan.waits, plan.hopes, plan.min_runs, step) {
    plan.is_open_before(step)
  }

  prove if is_hoped_for(plan.hopes, step + 1, step + 1) { plan.might_pay_past(step) }
}

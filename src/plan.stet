// The stopping table, and the advice that it gives at a checkpoint.

part plan_text, plan_meaning, plan_laws, plan_lemmas

import unicode

import ./backward { Wait, Waits, best_waits, is_solved, pays, profit, tables_agree }
import ./exploring {
  explores_with_cause, goes_on_until_thin, is_hoped_for, is_open_at, is_open_before,
  places_to_explore,
}
import ./meaning {
  Outlook, agrees_where_known, has_move_within, has_one_length_ahead, hope_covers_evidence,
  is_never_limited, is_one_course, no_truth_beats_the_hope, no_wait_beats_the_best, runs_needed,
  single_step_runs, thin_step_is_hoped_for, unseen_waits_gain_nothing, value_is_at_most, wait_cost,
  wait_gain,
}
import ./profile { Profile }
import ./scale { QualityError, Scale }
import ./stakes { Stakes, StakesError, Worth }

pub type Advice =
  | stop(Reason)
  | keep_going(Wait)
  // Work for one more step in order to learn, whether or not that pays for this run.
  | explore

pub type Reason =
  | deadline
  // No wait pays, even supposing the best wherever the evidence is thin.
  | not_worth_it
  // No wait is known to pay, but too few runs have gone on to rule one out.
  | too_little_evidence

// How many steps to work before the next check, or none if the run should stop.
pub fn Advice.wait(self) -> Size? {
  claim (result is none) == (self is :stop(_))
  claim if self is :keep_going(wait) { result == wait.steps }
  claim if self == :explore { result == 1 }

  match self {
    :stop(_) => none
    :keep_going(wait) => wait.steps
    :explore => 1
  }
}

pub type Exploration =
  // Only continue when that's expected to pay.
  | off
  // Also explore where more evidence could change the answer, at this step or an earlier one.
  | where_unsure
  // Look at every step up to the deadline, as for training.
  | throughout

pub type MinRuns = Int where it >= 1

// A plan never changes, so make a new one to use what the profile has learned since.
pub type Plan {
  scale: Scale,
  pub readonly stakes: Stakes,
  waits: Waits,
  // The waits that would pay if all went well wherever the evidence is thin.
  hopes: Waits,
  // Whether a run explores by default, at each step and level.
  explores: List<List<Bool>>,
  // What the tables were worked out from.
  pub readonly evidence: ProofOnly<Profile>,
  pub readonly min_runs: ProofOnly<MinRuns>,
  best: ProofOnly<Worth>,
}
  claim is_solved(@evidence, @stakes, :cautious(@min_runs), @waits)
  claim is_solved(@evidence, @stakes, :hopeful(@min_runs, @best), @hopes)
  claim explores_with_cause(@evidence, @waits, @hopes, @min_runs, @explores)
  claim goes_on_until_thin(@evidence, @min_runs, @explores)
  claim @stakes.delay_fits() and @stakes.wait_fits()
  claim @stakes.worth.has(@best) and every worth in @stakes.worth { worth <= @best }
  claim identical(@scale, @evidence.scale) and @stakes.worth.size == @scale.level_count()
  claim @explores == places_to_explore(@evidence, @waits, @hopes, @min_runs)

// The evidence at a step and level is thin until `min_runs` runs have taken a single step from
// there. By default that's 10, and 2 more each time that the profile's runs double, from 32 on.
//
// This takes time in proportion to the square of the deadline, and to the different moves at a
// step.
pub fn Plan.new(profile: Profile, stakes: Stakes, min_runs: MinRuns? = none) -> Plan
    fails StakesError {
  claim succeeds
    == (stakes.worth.size == profile.scale.level_count()
      and stakes.delay_fits()
      and stakes.wait_fits()
      and stakes.deadline <= 10_000)

  // Stakes are refused at once, before any table is built.
  claim if fails { best_waits never called }
  claim if succeeds {
    identical(result.evidence, profile) and result.stakes == stakes
  }

  claim if succeeds {
    result.min_runs == (min_runs else runs_needed(profile.run_count))
  }

  if stakes.misfit(profile.scale.level_count()) is some(problem) { fail problem }
  best = stakes.worth.max() else panic("a scale has at least one level")
  enough = min_runs else default_min_runs(profile.run_count)
  waits = best_waits(profile, stakes, :cautious, enough)
  hopes = best_waits(profile, stakes, :hopeful(best), enough)
  explores = places_to_explore(profile, waits, hopes, enough)

  Plan {
    scale: profile.scale,
    stakes,
    waits,
    hopes,
    explores,
    evidence: proof_only(profile),
    min_runs: proof_only(enough),
    best: proof_only(best),
  }
}

// With a fixed number, a few unlucky runs could stop all later ones for good. This keeps growing,
// but slowly, since each step and level has to be explored that many times.
fn default_min_runs(run_count: Int) -> MinRuns {
  claim result == runs_needed(run_count)

  max(10, 2 * run_count.bit_width())
}

// Says what a run should do, if it has this quality after this many steps.
pub fn Plan.advise(self, step: Size, quality: F64, exploration: Exploration) -> Advice
    fails QualityError {
  spec level = @evidence.scale.level(quality)

  claim never panics
  claim fails == quality.is_nan()

  // Every wait is a step or more, and ends by the deadline.
  claim if succeeds and result.wait() is some(steps) {
    steps >= 1 and step + steps <= @stakes.deadline
  }

  // None is above the longest wait.
  claim if succeeds and result.wait() is some(steps) and @stakes.longest_wait is some(longest) {
    steps <= longest
  }

  claim if succeeds { (result == :stop(:deadline)) == (step >= @stakes.deadline) }

  // Outside exploration, the wait that the caller takes pays, and no other that's allowed would pay
  // more. Nor would a shorter one pay as much.
  claim if succeeds and result != :explore and result.wait() is some(steps) {
    taken = @profit(step, level, step + steps)
    taken > 0
      and (every look in step + 1..=@latest_check(step) { @profit(step, level, look) <= taken })
      and every look in step + 1..step + steps { @profit(step, level, look) < taken }
  }

  // The gain and the cost that come with a wait are the true ones.
  claim if succeeds and result is :keep_going(wait) {
    pays(@evidence, @stakes, :cautious(@min_runs), step, level, wait)
  }

  // Whatever the evidence, it isn't told to pay for a wait that no answer at all could repay.
  claim if succeeds and result != :explore and result.wait() is some(steps) {
    @could_repay(step, level, step + steps)
  }

  // Nor is it sent on from a place that no run has gone on from, or to a check sooner than any had.
  claim if succeeds and result != :explore and result.wait() is some(steps) {
    has_move_within(@evidence, step, level, steps)
  }

  // A run is told to stop only if no wait that's allowed would pay.
  claim if succeeds and result.wait() is none {
    every look in step + 1..=@latest_check(step) { @profit(step, level, look) <= 0 }
  }

  // It's told that going on isn't worth it only if no longer work would pay either.
  claim if succeeds and result == :stop(:not_worth_it) {
    every look in step + 1..=@stakes.deadline { @profit(step, level, look) <= 0 }
  }

  // The reason is :not_worth_it just when no wait pays, even supposing the best where evidence is
  // thin. Here and in the next two claims, that includes longer work, with the checks that it
  // takes.
  claim if succeeds and result is :stop(_) and step < @stakes.deadline {
    (result == :stop(:not_worth_it)) == not @might_pay(step, level)
  }

  // So it never rests on what few runs have seen. Whatever really happens from those places, at
  // this step or any later one, no wait would pay on the mean over all the moves.
  claim if succeeds and result == :stop(:not_worth_it) {
    every truth: Profile {
      if agrees_where_known(@evidence, truth, @min_runs) {
        every look in step + 1..=@stakes.deadline {
          wait_gain(truth, @stakes, :pooled, step, level, look) <= wait_cost(@stakes, step, look)
        }
      }
    }
  }

  // Nor would one pay on the mean that advice uses, unless the run could come to a known place that
  // moves of several lengths leave. There, following more runs can shift the weight between them.
  claim if succeeds
      and result == :stop(:not_worth_it)
      and has_one_length_ahead(@evidence, @min_runs, @stakes.deadline, step, level) {
    every truth: Profile {
      if agrees_where_known(@evidence, truth, @min_runs) {
        every look in step + 1..=@stakes.deadline {
          wait_gain(truth, @stakes, :cautious(@min_runs), step, level, look)
            <= wait_cost(@stakes, step, look)
        }
      }
    }
  }

  // Where the evidence is thin, going on is never ruled out while some level would repay a step.
  claim if succeeds and result == :stop(:not_worth_it) and @is_thin(step, level) {
    not @could_repay(step, level, step + 1)
  }

  // When a run explores.
  claim if succeeds and step < @stakes.deadline {
    match exploration {
      :off => result != :explore
      :where_unsure => result == :explore or not @is_open(step, level)
      :throughout => result == :explore
    }
  }

  // By default it only does so for this place's sake, or for an earlier one's. And it goes no
  // further than some wait that would pay supposing the best.
  claim if succeeds and exploration == :where_unsure and result == :explore {
    @is_open(step, level) or (@is_open_before(step) and @might_pay_past(step))
  }

  // Unless it's for an earlier place's sake, or it asked to explore throughout, no run takes even
  // one step that no answer could repay.
  claim if succeeds and exploration != :throughout and result.wait() is not none {
    @could_repay(step, level, step + 1) or (result == :explore and not @is_open(step, level))
  }

  // A run that may explore is never stopped for lack of evidence.
  claim if succeeds and exploration != :off { result != :stop(:too_little_evidence) }

  proof wait_is_the_best(self, step, level)
  proof hope_is_enough(self, step, level)
  proof explores_for_an_open_place(self, step, level)
  @look_up(step, @scale.level_of(quality), exploration)
}

fn Plan.look_up(self, step: Size, level: Size, exploration: Exploration) -> Advice {
  if step >= @stakes.deadline { return :stop(:deadline) }
  if @should_explore(step, level, exploration) { return :explore }
  if @waits[step][level] is some(wait) { return :keep_going(wait) }
  :stop(if @hopes[step][level] is none { :not_worth_it } else { :too_little_evidence })
}

fn Plan.should_explore(self, step: Size, level: Size, exploration: Exploration) -> Bool {
  match exploration {
    :off => false
    :where_unsure => @explores[step][level]
    :throughout => true
  }
}

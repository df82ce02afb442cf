// A run that was stopped or canceled never counts as evidence that improvement had ended.

import json
import random

import ponder { Advice, Amount, Budget, Exploration, Plan, Profile, Run, Stakes, Wait, Worth }

import ../../src/batches { random_batch }
import ../../src/exploring { learned_from_chancy_runs }
import ../../src/following { Job, empty, follow, late }
import ../../src/helpers {
  Digit, blank_profile, every_step, go, logs, plan_for, profile_of, stakes_until, usual_stakes,
}

test "runs that were cut short don't show that waiting is useless" {
  cut_short = profile_of(3, List.filled(1000, every_step([0, 1, 1])))
  expect Plan.new(cut_short, stakes_until(4)).advise(each(0..4), 1.0, :off)
    == :stop(:too_little_evidence)
  expect Plan.new(cut_short, stakes_until(4)).advise(0, 0.0, :off) == :stop(:too_little_evidence)
}

test "enough runs that went on without improving do show it" {
  profile = profile_of(3, List.filled(10, every_step([0, 1, 1, 1, 1])))
  expect Plan.new(profile, stakes_until(4)).advise(0, 0.0, :off) == :stop(:not_worth_it)
  expect Plan.new(profile, stakes_until(4), min_runs: 11).advise(0, 0.0, :off)
    == :stop(:too_little_evidence)
}

test "one run that went on outweighs any number that were stopped" {
  runs = List.filled(1000, every_step([0, 1])) + [every_step([0, 1, 2])]
  plan = Plan.new(profile_of(3, runs), stakes_until(4))
  expect plan.advise(1, 1.0, :off) == :keep_going(Wait { steps: 1, gain: 99, cost: 2 })
}

test "runs that were stopped inside a wait don't water down the ones that took it" {
  runs = logs(50, [(0, 0), (5, 2)]) + logs(each(0, 500), [(0, 0), (1, 0)])
  expect Plan.new(profile_of(3, runs), stakes_until(5)).advise(0, 0.0, :off)
    == :keep_going(Wait { steps: 5, gain: 100, cost: 10 })
}

test "runs that were stopped add no weight to a few that went on in vain" {
  // Of the 250 runs that reached step 5, 50 improved.
  runs = logs(50, [(0, 0), (5, 2)])
    + logs(150, [(0, 0), (5, 0)])
    + List.filled(50, every_step([0, 0, 0, 0, 0, 0]))
    + logs(each(0, 750), [(0, 0), (1, 0)])
  exploration = each(Exploration.off, :where_unsure)
  expect Plan.new(profile_of(3, runs), stakes_until(5)).advise(0, 0.0, exploration)
    == :keep_going(Wait { steps: 5, gain: 20, cost: 10 })
}

test "runs that were stopped don't rule out a wait that might pay" {
  // A quarter of the long moves reached level 1, and nobody knows what follows that.
  runs = logs(50, [(0, 0), (3, 1)])
    + logs(150, [(0, 0), (3, 0)])
    + List.filled(50, every_step([0, 0, 0, 0, 0, 0]))
    + logs(each(0, 750), [(0, 0), (1, 0)])
  expect Plan.new(profile_of(3, runs), stakes_until(5)).advise(0, 0.0, :off)
    == :stop(:too_little_evidence)
}

type Course = List<Digit> where 1 <= it.size <= 8

test "wherever runs are stopped, a wait that really pays is never ruled out" (
  course: Course,
  stops: List<Digit>,
  cost: Digit,
) {
  // Every run takes the same course, in which a level is worth ten times its number.
  runs = stops.map(stop => every_step(course.first_items(stop)))
  worth: List<Worth> = List.filled_by(10, level => Worth(10 * level))
  stakes = Stakes { worth, delay: :per_step(Amount(cost)), deadline: course.size - 1 }
  plan = Plan.new(profile_of(10, runs), stakes, min_runs: 1)
  for step, level in course {
    for later in step + 1..course.size {
      if 10 * (course[later] - level) > cost * (later - step) {
        expect plan.advise(step, F64(level), :off) != :stop(:not_worth_it)
      }
    }
  }
}

const canceled = Job { ..late, canceled_at: 3 }

test "canceled runs don't count as having ended like the others" {
  first = plan_for(blank_profile(2), usual_stakes)
  var budget = Budget.new(3_000, 0)
  jobs = List.filled(50, empty) + List.filled(50, canceled)
  runs = match each(some(Exploration.where_unsure), some(Exploration.throughout), none) {
    some(exploration) => jobs.map(job => job.run_on(first, exploration).checkpoints)
    none => jobs.map(job => {
      var run = budget.start(first)
      expect follow(edit run, job) == List.filled(if job == empty { 1 } else { 4 }, Advice.explore)
      budget.close(run)
    })
  }

  plan = plan_for(profile_of(2, runs), usual_stakes)
  step = each(0, 3)
  expect plan.advise(step, 0.0, :off) == :stop(:too_little_evidence)
  expect plan.advise(step, 0.0, :where_unsure) == :explore
}

test "however many runs are canceled, those that went on give the same gain" {
  stakes = Stakes { ..usual_stakes, check_cost: 20 }
  first = plan_for(blank_profile(2), stakes)
  count = each(0, 500, 950)
  jobs = List.filled(1000, empty) + List.filled(count, canceled) + List.filled(1000 - count, late)
  profile = profile_of(2, jobs.map(job => job.run_on(first, :throughout).checkpoints))
  expect plan_for(profile, stakes).advise(0, 0.0, :off) == go(6, 50, 26)

  read_back = json.decode<Profile>(json.encode(profile))
  expect plan_for(read_back, stakes).advise(0, 0.0, :off) == go(6, 50, 26)
}

// The runs are checked at every step, or take one wait or several. So they may be canceled, or end,
// inside a wait.
test "canceling any of the working runs changes no gain, and canceling all rules none out" (
  seed: u32,
) {
  var rng = random.new(seed), batch = random_batch(edit rng)
  plan = batch.trained_plan(each(none, 2, 3))
  exploration = each(Exploration.off, :throughout)
  for at in 1..batch.working.size {
    if rng.chance(0.7) { batch.working[at].canceled_at = batch.ended_by }
  }

  expect batch.is_true(batch.advice_after(plan, exploration))

  for edit job in batch.working { job.canceled_at = batch.ended_by }
  expect batch.advice_after(plan, exploration) != :stop(:not_worth_it)
}

test "runs that are stopped while they're good don't make a longer wait look good" {
  set_time_limit(120s)
  stakes = Stakes { ..usual_stakes, check_cost: 50 }
  brief = Job { course: [0, 0, 0, 1, 0, 0, 0, 0, 0, 0, 0] }
  var profile = blank_profile(2), earned = 0
  for number in 0..2000 {
    plan = plan_for(profile, stakes)
    job = if number % 2 == 0 { late } else { brief }
    run = job.run_on(plan).checkpoints
    profile.learn(run)
    if number >= 1000 {
      expect plan.advise(0, 0.0, :where_unsure) is :keep_going(wait) and wait.steps == 3
      last = run.last() else panic("every run reports")
      earned += 100 * last.quality.to_int_clamped(0, 1) - last.step - 50 * (run.size - 1)
    }
  }

  expect earned == 20_500
}

test "stopped runs don't outvote those that took a wait in vain" {
  count = each(500, 5)
  runs = logs(count, [(0, 0), (6, 0)])
    + logs(count, [(0, 0), (6, 1)])
    + logs(5000, [(0, 0), (3, 1)])
    + logs(5000, [(0, 0), (3, 0), (6, 1)])
  expect plan_for(profile_of(2, runs), Stakes { ..usual_stakes, check_cost: 50 })
      .advise(0, 0.0, :off)
    == go(3, 73.5, 53)
}

test "stopped runs don't outvote those that took a wait and gained" {
  runs = logs(each(1000, 1), [(0, 0), (6, 2)])
    + logs(5000, [(0, 0), (3, 0), (6, 2)])
    + logs(each(0, 5000), [(0, 0), (3, 1)])
  plan =
    plan_for(profile_of(3, runs), Stakes { ..usual_stakes, worth: [0, 10, 100], check_cost: 60 })
  expect plan.advise(0, 0.0, :off) == go(6, 100, 66)
}

// One run in 50 would rise at step 6, and the rest end at once. All are told to stop at step 0.
test "runs that work on after a stop show a true gain, if they all report or finish" {
  stakes = Stakes { ..usual_stakes, delay: :per_step(0.1), check_cost: 1 }
  first = plan_for(blank_profile(2), stakes)
  runs = List.filled_by(1000, number => {
    var run = Run.new(first, :off)
    expect run.report(0, 0.0).wait() is none
    if number % 50 == 0 { _ = run.report(6, 1.0) } else { run.finish(1, 0.0) }
    run.checkpoints
  })

  expect plan_for(profile_of(2, runs), stakes).advise(0, 0.0, :off) == go(6, 2, 1.6)
}

test "learning from its own stopped runs doesn't skew the chance of improving" {
  profile = learned_from_chancy_runs(7)

  // One step and level has too few runs to measure this, so they're all added up.
  var stayed = 0, expected = 0.0
  for step in 0..6 {
    for level in 0..2 {
      for move in profile.moves_from(step, level) {
        expected += F64(move.runs) * 0.7.powi(move.steps)
        if move.level == level { stayed += move.runs }
      }
    }
  }

  expect 0.95 <= F64(stayed) / expected <= 1.05
}

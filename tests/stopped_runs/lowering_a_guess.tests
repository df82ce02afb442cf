// Which runs can lower a guess about runs that were stopped while they were good.

import json

import ponder { Advice, Amount, Checkpoint, Cost, Plan, Profile, Run, Stakes }

import ../../src/helpers { every_step, go, logs, profile_of, usual_stakes }

// Half of these were good at step 3 and were stopped there, and the rest were good at step 6.
fn usual_and(others: [List<Checkpoint>]) -> Profile {
  profile_of(2, logs(1000, [(0, 0), (3, 1)]) + logs(1000, [(0, 0), (3, 0), (6, 1)]) + others)
}

fn unlucky(count: Size) -> List<List<Checkpoint>> { logs(count, [(0, 0), (1, 0), (6, 0)]) }

fn short(count: Size) -> List<List<Checkpoint>> { logs(count, [(0, 0), (1, 0)]) }

fn advice_for(profile: Profile, check_cost: Cost = 60) -> Advice {
  Plan.new(profile, Stakes { ..usual_stakes, check_cost }, min_runs: 10).advise(0, 0.0, :off)
}

fn is_wait(advice: Advice, steps: Size, gain: Amount, cost: Amount) -> Bool {
  advice is :keep_going(wait)
    and wait.steps == steps
    and wait.cost == cost
    and -0.000002 <= wait.gain - gain <= 0.000002
}

test "runs that were stopped early don't let one unlucky run decide a wait" {
  profile = usual_and(unlucky(1) + short(each(0, 8, 9, 1000)))
  expect is_wait(advice_for(profile), 6, 99.900099, 66)
}

test "canceling nine runs at step 1 doesn't stop every run at step 0" {
  var profile = usual_and(unlucky(1))
  expect is_wait(advice_for(profile, 70), 6, 99.900099, 76)

  plan = Plan.new(profile, Stakes { ..usual_stakes, check_cost: 70 }, min_runs: 10)
  for _ in 0..9 {
    var run = Run.new(plan, :throughout)
    for step in 0..=1 { _ = run.report(step, 0.0) }
    profile.learn(run.checkpoints)
  }

  expect is_wait(advice_for(profile, 70), 6, 99.900099, 76)
  expect is_wait(advice_for(json.decode<Profile>(json.encode(profile)), 70), 6, 99.900099, 76)
}

test "runs that were stopped early don't make up the default min_runs" {
  stakes = Stakes { ..usual_stakes, check_cost: 60 }
  plan = Plan.new(usual_and(unlucky(1) + short(each(0, 20, 21, 1000))), stakes)
  expect is_wait(plan.advise(0, 0.0, :off), 6, 99.900099, 66)
}

test "nine unlucky runs are too few to lower a guess, however many were stopped beside them" {
  profile = usual_and(unlucky(9) + short(each(0, 1, 1000)))
  expect is_wait(advice_for(profile), 6, 99.108027, 66)
}

test "ten unlucky runs lower a guess, however many were stopped beside them" {
  profile = usual_and(unlucky(10) + short(each(0, 20, 1000)))
  expect is_wait(advice_for(profile), 3, 68.5, 63)
}

test "runs that were stopped at a later check don't make up the number either" {
  (at_two, at_one) = each((0, 0), (9, 0), (4, 5), (500, 500))
  stopped = logs(at_two, [(0, 0), (1, 0), (2, 0)]) + short(at_one)
  profile = usual_and(logs(1, [(0, 0), (1, 0), (2, 0), (6, 0)]) + stopped)
  expect is_wait(advice_for(profile), 6, 99.900099, 66)
}

test "ten runs that went on lower a guess, though they were last seen at different steps" {
  profile = usual_and(unlucky(5) + logs(5, [(0, 0), (1, 0), (5, 0)]) + short(each(0, 1000)))
  expect is_wait(advice_for(profile), 3, 68.5, 63)
}

test "ten runs that went on still lower a guess when one of them goes further" {
  further = logs(1, [(0, 0), (1, 0), (6, 0), (7, 0)]) + logs(99, [(0, 0), (3, 0), (6, 1), (7, 1)])
  profile = usual_and(unlucky(9) + further + short(each(0, 1000)))
  expect advice_for(profile).wait() == 3
}

test "runs that ended by themselves count beside those that went on" {
  empty = every_step([0, 0]) + [Checkpoint { step: 2, quality: 0.0, ended_at: 2 }]
  (ended, steps) = each((8, 6), (9, 3))
  profile = usual_and(unlucky(1) + List.filled(ended, empty) + short(each(0, 1000)))
  expect advice_for(profile).wait() == steps
}

test "one run that goes on to the deadline doesn't silence the many that took a wait in vain" {
  last = each(7, 8, 10)
  took = logs(500, [(0, 0), (6, 0)]) + logs(500, [(0, 0), (6, 1)])
  profile = usual_and(took + logs(1, [(0, 0), (3, 0), (6, 1), (last, 1)]))
  expect is_wait(advice_for(profile), 3, 68.484257, 63)
}

test "canceled runs do count if they were seen after the guessed ones were stopped" {
  (canceled_at, steps) = each((2, 6), (4, 3), (5, 3))
  seen: List<(Size, Int)> = [(0, 0), (1, 0), (canceled_at, 0)]
  runs = logs(1, seen + [(6, 0)]) + logs(9, seen)
  expect advice_for(usual_and(runs)).wait() == steps
}

test "runs that were canceled just where the guessed ones were stopped don't count" {
  (canceled_at, advice) = each((3, go(6, 99.900099, 66)), (4, go(3, 68.5, 63)))
  seen: List<(Size, Int)> = [(0, 0), (1, 0), (canceled_at, 2)]
  usual = logs(1000, [(0, 0), (3, 1)]) + logs(1000, [(0, 0), (3, 0), (6, 1)])
  profile = profile_of(3, usual + logs(1, seen + [(6, 2)]) + logs(9, seen))
  stakes = Stakes { ..usual_stakes, worth: [0, 100, 0], check_cost: 60 }
  expect Plan.new(profile, stakes, min_runs: 10).advise(0, 0.0, :off) == advice
}

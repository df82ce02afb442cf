// What a caller sees of a longest wait.

import random

import ponder { Advice, Amount, Budget, Checkpoint, Cost, Exploration, Plan, Profile, Run, Stakes }

import ../src/following { follow, late, learn_by_doing }
import ../src/helpers { blank_profile, every_step, go, log, logs, profile_of, usual_stakes }

fn trained() -> Profile { profile_of(2, List.filled(10, every_step(late.course))) }

fn with_longest(longest_wait: Int?, check_cost: Cost = 2) -> Stakes {
  Stakes { ..usual_stakes, check_cost, longest_wait }
}

fn steps_of(checkpoints: [Checkpoint]) -> List<Int> { checkpoints.map(seen => Int(seen.step)) }

test "a longest wait that the best wait fits in changes nothing for the run" {
  longest: Int? = each(none, 6, 10, 1_000_000, Int.max_value())
  expect late.run_on(Plan.new(trained(), with_longest(longest))).told
    == [go(6, 100, 8), :stop(:not_worth_it)]
}

test "longer work is done in several waits, and the table shows them" {
  plan = Plan.new(trained(), with_longest(3))
  expect late.run_on(plan).told == [go(3, 95, 5), go(3, 100, 5), :stop(:not_worth_it)]

  rows = "{plan}".lines()[1..].map(line => line.words().list()[1..].join(" "))
  expect rows[0] == "3 ."
  expect rows.all(row => row.words().all(cell => (cell.to_int() else 0) <= 3))
}

test "with a longest wait of 1, a run is checked at every step without exploring" {
  expect late.run_on(Plan.new(trained(), with_longest(1))).told
    == List.filled_by(6, step => go(1, Amount(85 + 3 * step), 3)) + [:stop(:not_worth_it)]
}

test "a longest wait below 1 is an error" {
  longest = each(0, -1)
  expect Plan.new(trained(), with_longest(longest)) fails :wait_too_short(longest)
}

test "a run may overshoot its longest wait, and is still learned" {
  var profile = trained()
  plan = Plan.new(profile, with_longest(3))
  var run = Run.new(plan)
  _ = run.report(0, 0.0)
  expect run.report(5, 0.0) == go(1, 100, 3)
  expect run.report(6, 1.0) == :stop(:not_worth_it) and steps_of(run.checkpoints) == [0, 5, 6]
  profile.learn(run.checkpoints)
  expect profile.run_count == 11 and profile.moves_from(0, 0).any(move => move.steps == 5)
}

test "the checks that are filled in when a run ends keep to the longest wait" {
  (longest, steps): (Int?, List<Int>) = each((2, [0, 2, 4, 6]), (none, [0, 6]))
  plan = Plan.new(trained(), with_longest(longest))
  var run = Run.new(plan, :off)
  _ = run.report(0, 0.0)
  run.finish(1, 0.0)
  expect steps_of(run.checkpoints) == steps
}

test "a budget's runs keep to the longest wait, at the same prices" {
  plan = Plan.new(trained(), with_longest(3))
  var budget = Budget.new(30, 0), run = budget.start(plan)
  expect budget.held == 30
  expect follow(edit run, late) == late.run_on(plan).told and run.spent == 0
  _ = budget.close(run)
  expect budget.free == 30

  untrained = Plan.new(blank_profile(2), with_longest(3))
  var next = budget.start(untrained)
  expect next.report(0, 0.0) == :explore and next.spent == 3
}

test "a run doesn't start on work that the added checks would make a loss" {
  // Six steps and two checks of 47 cost just what they gain.
  (stakes, advice) = each(
    (with_longest(none, check_cost: 47), go(6, 100, 53)),
    (with_longest(3, check_cost: 47), Advice.stop(:not_worth_it)),
    (with_longest(3, check_cost: 46.999999), go(3, 50.000001, 49.999999)),
  )
  expect Plan.new(trained(), stakes).advise(0, 0.0, each(Exploration.off, :where_unsure)) == advice
}

test "a run takes a shorter wait that pays, where the best one no longer would" {
  profile = profile_of(3, List.filled(10, every_step([0, 1, 1, 1, 2])))
  stakes = Stakes { worth: [0, 50, 60], delay: :per_step(1), deadline: 4, check_cost: 20 }
  expect Plan.new(profile, stakes).advise(0, 0.0, :off) == go(4, 60, 24)
  expect Plan.new(profile, Stakes { ..stakes, longest_wait: 3 }).advise(0, 0.0, :off)
    == go(1, 50, 21)
}

test "logs with only longer gaps are too little evidence, since no check was made inside them" {
  plan = Plan.new(profile_of(2, logs(100, [(0, 0), (6, 1)])), with_longest(3))
  expect plan.advise(0, 0.0, :off) == :stop(:too_little_evidence)
  expect plan.advise(0, 0.0, :where_unsure) == :explore
}

// Of 50 runs, 15 improved by step 6. The ten that were checked at every step were all unlucky.
fn gain_only_in_long_moves() -> Profile {
  stepped = List.filled(10, every_step(List.filled(11, 0)))
  profile_of(2, stepped + logs(15, [(0, 0), (6, 1)]) + logs(25, [(0, 0), (6, 0)]))
}

test "a gain that only longer moves show isn't ruled out, unless the added checks use it up" {
  (stakes, advice) = each(
    (with_longest(none, check_cost: 12), go(6, 30, 18)),
    (with_longest(3, check_cost: 11.999999), Advice.stop(:too_little_evidence)),
    (with_longest(3, check_cost: 12), Advice.stop(:not_worth_it)),
    (with_longest(5, check_cost: 12), Advice.stop(:not_worth_it)),
    (with_longest(2, check_cost: 7.999999), Advice.stop(:too_little_evidence)),
    (with_longest(2, check_cost: 8), Advice.stop(:not_worth_it)),
  )
  plan = Plan.new(gain_only_in_long_moves(), Stakes { ..stakes, deadline: 6 }, min_runs: 10)
  expect plan.advise(0, 0.0, :off) == advice
}

test "runs explore until they've found such a gain, or have shown that it's gone" {
  stakes = Stakes { ..with_longest(3), deadline: 6 }
  (course, waits): (List<Int>, List<Int>) = each((late.course, [3, 3]), (List.filled(7, 0), []))
  var profile = gain_only_in_long_moves()
  for _ in 0..250 {
    _ = learn_by_doing(edit profile, stakes, course, min_runs: 10)
  }

  advice = late.run_on(Plan.new(profile, stakes, min_runs: 10)).told
  expect not advice.has(:explore) and advice.filter_map(each => each.wait()) == waits
}

type Longest = Int where 1 <= it <= 7

test "if the runs' mean gain by step 6 repays every step and check, going on isn't ruled out" (
  seed: u32,
  longest: Longest,
) {
  var rng = random.new(seed)
  luck = rng.float() / 8.0
  stepped = List.filled_by(rng.between(1, 6), _ => {
    every_step(List.filled_by(7, step => if step > 0 and rng.chance(luck) { 1 } else { 0 }))
  })

  runs = stepped + List.filled_by(rng.below(12), _ => log([(0, 0), (6, rng.below(2))]))
  check_cost = rng.below(20)
  gained = 100 * runs.count(run => run.last()?.quality == 1.0)
  paid = runs.size * (6 + check_cost * (1 + 5 / longest))
  stakes = Stakes { ..with_longest(longest, Cost(check_cost)), deadline: 6 }
  advice = Plan.new(profile_of(2, runs), stakes, min_runs: 1).advise(0, 0.0, :off)
  expect gained <= paid or advice != :stop(:not_worth_it)
}

// What a caller sees of a longest wait.

import ponder {
  Advice, Amount, Budget, Checkpoint, Cost, Exploration, Plan, Profile, Run, Stakes, Wait,
}

import ../src/helpers { blank_profile, every_step, profile_of }

const late_rise: List<Int> = [0, 0, 0, 0, 0, 0, 1, 1, 1, 1, 1]

fn trained() -> Profile { profile_of(2, List.filled(10, every_step(late_rise))) }

fn stakes_with(longest_wait: Int?, check_cost: Cost = 2) -> Stakes {
  Stakes { worth: [0, 100], delay: :per_step(1), deadline: 10, check_cost, longest_wait }
}

fn go(steps: Size, gain: Amount, cost: Amount) -> Advice { :keep_going(Wait { steps, gain, cost }) }

// What a run that does as it's told hears at each check.
fn told(plan: Plan) -> List<Advice> {
  var run = Run.new(plan), advice = List<Advice>()
  while run.next_check is some(step) { advice.push(run.report(step, F64(late_rise[step]))) }
  advice
}

fn steps_of(checkpoints: [Checkpoint]) -> List<Int> { checkpoints.map(seen => Int(seen.step)) }

test "a longest wait that the best wait fits in changes nothing for the run" {
  longest: Int? = each(none, 6, 10, 1_000_000, Int.max_value())
  expect told(Plan.new(trained(), stakes_with(longest))) == [go(6, 100, 8), :stop(:not_worth_it)]
}

test "longer work is done in several waits, and the table shows them" {
  plan = Plan.new(trained(), stakes_with(3))
  expect told(plan) == [go(3, 95, 5), go(3, 100, 5), :stop(:not_worth_it)]

  rows = "{plan}".lines()[1..].map(line => line.words().list()[1..].join(" "))
  expect rows[0] == "3 ."
  expect rows.all(row => row.words().all(cell => (cell.to_int() else 0) <= 3))
}

test "with a longest wait of 1, a run is checked at every step without exploring" {
  expect told(Plan.new(trained(), stakes_with(1)))
    == List.filled_by(6, step => go(1, Amount(85 + 3 * step), 3)) + [:stop(:not_worth_it)]
}

test "a longest wait below 1 is an error" {
  longest = each(0, -1)
  expect Plan.new(trained(), stakes_with(longest)) fails :wait_too_short(longest)
}

test "a run may overshoot its longest wait, and is still learned" {
  var profile = trained()
  plan = Plan.new(profile, stakes_with(3))
  var run = Run.new(plan)
  _ = run.report(0, 0.0)
  expect run.report(5, 0.0) == go(1, 100, 3)
  expect run.report(6, 1.0) == :stop(:not_worth_it) and steps_of(run.checkpoints) == [0, 5, 6]
  profile.learn(run.checkpoints)
  expect profile.run_count == 11 and profile.moves_from(0, 0).any(move => move.steps == 5)
}

test "the checks that are filled in when a run ends keep to the longest wait" {
  (longest, steps): (Int?, List<Int>) = each((2, [0, 2, 4, 6]), (none, [0, 6]))
  plan = Plan.new(trained(), stakes_with(longest))
  var run = Run.new(plan, :off)
  _ = run.report(0, 0.0)
  run.finish(1, 0.0)
  expect steps_of(run.checkpoints) == steps
}

test "a budget's runs keep to the longest wait, at the same prices" {
  plan = Plan.new(trained(), stakes_with(3))
  var budget = Budget.new(30, 0), run = budget.start(plan), advice = List<Advice>()
  expect budget.held == 30
  while run.next_check() is some(step) { advice.push(run.report(step, F64(late_rise[step]))) }
  expect advice == told(plan) and run.spent == 0
  _ = budget.close(run)
  expect budget.free == 30

  untrained = Plan.new(blank_profile(2), stakes_with(3))
  var next = budget.start(untrained)
  expect next.report(0, 0.0) == :explore and next.spent == 3
}

test "a run doesn't start on work that the added checks would make a loss" {
  // Six steps and two checks of 47 cost just what they gain.
  (stakes, advice) = each(
    (stakes_with(none, check_cost: 47), go(6, 100, 53)),
    (stakes_with(3, check_cost: 47), Advice.stop(:not_worth_it)),
    (stakes_with(3, check_cost: 46.999999), go(3, 50.000001, 49.999999)),
  )
  expect Plan.new(trained(), stakes).advise(0, 0.0, each(Exploration.off, :where_unsure)) == advice
}

test "a run takes a shorter wait that pays, where the best one no longer would" {
  profile = profile_of(3, List.filled(10, every_step([0, 1, 1, 1, 2])))
  stakes = Stakes { worth: [0, 50, 60], delay: :per_step(1), deadline: 4, check_cost: 20 }
  expect Plan.new(profile, stakes).advise(0, 0.0, :off) == go(4, 60, 24)
  expect Plan.new(profile, Stakes { ..stakes, longest_wait: 3 }).advise(0, 0.0, :off)
    == go(1, 50, 21)
}

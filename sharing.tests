import cores
import tasks

import ./ponder { Profile, Scale, Stakes }

locked port Money = SharedBudget

// A step's price is 5, so the hold is 5 times the deadline.
fn plan_for(deadline: Size) -> Plan {
  stakes = Stakes { worth: [0, 10], delay: :per_step(1), deadline, check_cost: 4 }
  Plan.new(Profile.new(Scale.new([1.0])), stakes)
}

// Works for at most `steps` steps, with a pause after each report, and returns what it spent.
fn work(plan: Plan, steps: Int, pause: fn()) -> Cost {
  var run = start(Money, plan, :throughout)
  while run.next_check() is some(step) and step < steps {
    _ = run.report(step, 0.0)
    pause()
  }

  spent = run.spent
  _ = close(Money, run)
  spent
}

test "tasks that start together get only the holds that there's money for"
    with Money = SharedBudget.new(Budget.new(50, 3)) {
  plan = plan_for(4)
  spent = tasks.map_index(5, _ => work(plan, 3, () => { _ = tasks.sleep(1s) }))
  expect spent.sorted() == [0, 0, 0, 15, 15]
  expect Money.snapshot().free == 20 and Money.snapshot().held == 0
}

test "however cores interleave, all that's missing from the budget is what their runs spent"
    with Money = SharedBudget.new(Budget.new(40, 0)) {
  plans = [plan_for(2), plan_for(4), plan_for(6)]
  simulate(() => {
    spent = cores.map([0, 1, 2, 3, 4, 5], job => work(plans[job % 3], job + 1, () => {}))
    expect spent.sum() > 0
    expect spent.sum() + Money.snapshot().free == 40 and Money.snapshot().held == 0
  })
}

test "a shared budget refuses a hold above its limit, and explores where unsure by default"
    with Money = SharedBudget.new(Budget.new(20, 1)) {
  too_long = plan_for(5)
  expect start(Money, too_long) fails HoldOverLimit { limit: 20, .. }
  expect Money.snapshot() == Budget.new(20, 1)

  plan = plan_for(4)
  var run = start(Money, plan)
  expect run.exploration() == :where_unsure and run.report(0, 0.0) == :explore
  expect close(Money, run).size == 1 and Money.snapshot().free == 15
}

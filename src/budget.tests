import ./helpers { blank_profile }
import ./stakes { Amount, Stakes }

// A step's price is 5, and the hold is 20.
const costly_checks = Stakes { worth: [0, 5, 10], delay: :per_step(1), deadline: 4, check_cost: 4 }

fn first_plan(stakes: Stakes = costly_checks) -> Plan {
  Plan.new(blank_profile(3), stakes, min_runs: 10)
}

fn Budget.has(self, free: Cost, held: Cost) -> Bool { @free == free and @held == held }

test "a budget starts with its whole limit free" {
  budget = Budget.new(50, 3)
  expect budget.limit == 50 and budget.refill == 3 and budget.has(free: 50, held: 0)
}

test "a run explores as it asked if its hold is free, and otherwise not at all" {
  plan = first_plan()
  var budget = Budget.new(40, 0)
  by_default = budget.start(plan)
  throughout = budget.start(plan, :throughout)
  third = budget.start(plan, each(Exploration.all))
  expect by_default.exploration() == :where_unsure and throughout.exploration() == :throughout
  expect third.exploration() == :off and budget.has(free: 0, held: 40)

  _ = budget.close(by_default)
  expect third.exploration() == :off and budget.has(free: 20, held: 20)
  _ = budget.close(third)
  expect budget.has(free: 20, held: 20)
}

test "a hold above the limit is refused, but a run with exploring off still starts" {
  plan = first_plan()
  var budget = Budget.new(19.999999, 1)
  expect budget.start(plan, each(Exploration.where_unsure, :throughout)) fails HoldOverLimit {
    hold_millionths: 20_000_000,
    limit: 19.999999,
  }

  expect budget == Budget.new(19.999999, 1)
  expect budget.start(plan, :off).exploration() == :off and budget.has(free: 19.999999, held: 0)
}

const largest = Amount.units(Int.max_value())

test "the refusal gives the hold and the limit, however large the hold is" {
  (stakes, hold) = each(
    (costly_checks, "20.000000"),
    (Stakes { ..costly_checks, check_cost: 4.000001 }, "20.000004"),
    (Stakes { ..costly_checks, delay: :per_step(9_000_000_000_000) }, "36000000000016.000000"),
    (
      Stakes {
        ..costly_checks,
        delay: :by_step(List.filled(4, Cost(largest))),
        check_cost: largest,
      },
      "73786976294838.206456",
    ),
  )

  plan = first_plan(stakes)
  var budget = Budget.new(19.999999, 1), message = ""
  { _ = budget.start(plan) } catch refusal { message = "{refusal}" }
  expect message
    == "exploring needs a hold of {hold}, which is over the budget's limit of 19.999999"
}

test "the largest limit and refill don't overflow" {
  plan = first_plan()
  var budget = Budget.new(largest, largest)
  first = budget.start(plan)
  _ = budget.start(plan)
  _ = budget.close(first)
  expect budget.has(free: largest - 20, held: 20)
}

test "another budget's run frees nothing, unless a run under way has its number and its hold" {
  plan = first_plan()
  shorter = first_plan(Stakes { ..costly_checks, deadline: 3 })
  var budget = Budget.new(50, 0), other = Budget.new(50, 0)
  _ = budget.start(plan)
  _ = budget.close(other.start(shorter))
  _ = budget.close(other.start(plan))
  expect budget.has(free: 30, held: 20)
}

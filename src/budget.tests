import json
import random

import ./backward { Wait }
import ./following { Job, follow }
import ./helpers { blank_profile, costly_checks, every_step, profile_of, usual_stakes }
import ./profile { OutOfOrder }
import ./run { Run }
import ./scale { QualityError }
import ./stakes { Amount, Stakes }

fn first_plan(stakes: Stakes = costly_checks) -> Plan {
  Plan.new(blank_profile(3), stakes, min_runs: 10)
}

fn Budget.has(self, free: Cost, held: Cost) -> Bool { @free == free and @held == held }

test "a budget starts with its whole limit free" {
  budget = Budget.new(50, 3)
  expect budget.limit == 50 and budget.refill == 3 and budget.has(free: 50, held: 0)
}

test "a run explores as it asked if its hold is free, and otherwise not at all" {
  plan = first_plan()
  var budget = Budget.new(40, 0)
  by_default = budget.start(plan)
  throughout = budget.start(plan, :throughout)
  third = budget.start(plan, each(Exploration.all))
  expect by_default.exploration() == :where_unsure and throughout.exploration() == :throughout
  expect third.exploration() == :off and budget.has(free: 0, held: 40)

  _ = budget.close(by_default)
  expect third.exploration() == :off and budget.has(free: 20, held: 20)
  _ = budget.close(third)
  expect budget.has(free: 20, held: 20)
}

test "a hold above the limit is refused, but a run with exploring off still starts" {
  plan = first_plan()
  var budget = Budget.new(19.999999, 1)
  expect budget.start(plan, each(Exploration.where_unsure, :throughout)) fails HoldOverLimit {
    hold_millionths: 20_000_000,
    limit: 19.999999,
  }

  expect budget == Budget.new(19.999999, 1)
  expect budget.start(plan, :off).exploration() == :off and budget.has(free: 19.999999, held: 0)
}

const largest = Amount.units(Int.max_value())

test "the refusal gives the hold and the limit, however large the hold is" {
  (stakes, hold) = each(
    (costly_checks, "20.000000"),
    (Stakes { ..costly_checks, check_cost: 4.000001 }, "20.000004"),
    (Stakes { ..costly_checks, delay: :per_step(9_000_000_000_000) }, "36000000000016.000000"),
    (
      Stakes {
        ..costly_checks,
        delay: :by_step(List.filled(4, Cost(largest))),
        check_cost: largest,
      },
      "73786976294838.206456",
    ),
  )

  plan = first_plan(stakes)
  var budget = Budget.new(19.999999, 1), message = ""
  { _ = budget.start(plan) } catch refusal { message = "{refusal}" }
  expect message
    == "exploring needs a hold of {hold}, which is over the budget's limit of 19.999999"
}

test "the largest limit and refill don't overflow" {
  plan = first_plan()
  var budget = Budget.new(largest, largest)
  first = budget.start(plan)
  _ = budget.start(plan)
  _ = budget.close(first)
  expect budget.has(free: largest - 20, held: 20)
}

test "another budget's run frees nothing, unless a run under way has its number and its hold" {
  plan = first_plan()
  shorter = first_plan(Stakes { ..costly_checks, deadline: 3 })
  var budget = Budget.new(50, 0), other = Budget.new(50, 0)
  _ = budget.start(plan)
  _ = budget.close(other.start(shorter))
  _ = budget.close(other.start(plan))
  expect budget.has(free: 30, held: 20)
}

test "another budget's run that does match frees this one's hold, and not its own" {
  plan = Plan.new(blank_profile(2), Stakes { ..usual_stakes, check_cost: 1 }, min_runs: 10)
  var budget = Budget.new(50, 0), other = Budget.new(50, 0)
  _ = budget.start(plan)
  _ = budget.close(other.start(plan))
  expect budget.has(free: 50, held: 0) and other.has(free: 30, held: 20)
}

test "a small budget spreads exploring out, and the runs still find the wait that pays" {
  var profile = blank_profile(3), budget = Budget.new(20, 2), total = Amount(0)
  for number in 1..=200 {
    plan = Plan.new(profile, costly_checks, min_runs: 10)
    var run = budget.start(plan)
    told = follow(edit run, Job { course: [0, 1, 2, 2, 2] })

    if number > 31 {
      expect told == [:keep_going(Wait { steps: 2, gain: 10, cost: 6 }), :stop(:not_worth_it)]
      expect run.spent == 0
    } else if number == 31 {
      expect told == [:explore, :explore, :stop(:not_worth_it)] and run.spent == 10
    } else if number % 3 == 1 {
      expect told == [:explore, :stop(:not_worth_it)] and run.spent == 5
    } else {
      expect run.exploration() == :off and told == [:stop(:too_little_evidence)] and run.spent == 0
    }

    total += run.spent
    profile.learn(budget.close(run))
  }

  expect total == 60 and budget.has(free: 20, held: 0)
}

test "runs that overlap share the budget" {
  plan = first_plan()
  var budget = Budget.new(50, 3), a = budget.start(plan)
  expect budget.has(free: 30, held: 20)
  b = budget.start(plan)
  expect budget.has(free: 10, held: 40)
  var c = budget.start(plan)
  expect c.exploration() == :off and budget.has(free: 10, held: 40)

  _ = a.report(0, 0.0)
  _ = a.report(1, 1.0)
  expect budget.close(a) == every_step([0, 1]) and budget.has(free: 25, held: 20)
  expect c.report(0, 0.0) == :stop(:too_little_evidence)
  d = budget.start(plan)
  expect d.exploration() == :where_unsure and budget.has(free: 8, held: 40)

  _ = budget.close(b)
  _ = budget.close(c)
  expect budget.has(free: 28, held: 20)
}

test "a run isn't charged for an overshoot, a refused report or the checks after it ends" {
  plan = first_plan(Stakes { ..costly_checks, delay: :by_step([1, 2, 3, 4]), check_cost: 0.5 })
  var budget = Budget.new(12, 0), run = budget.start(plan, :throughout)
  expect run.exploration() == :throughout and budget.has(free: 0, held: 12)
  expect run.report(0, 0.0) == :explore and run.report(2, 0.0) == :explore
  expect run.report(2, 0.0) fails OutOfOrder { .. }
  expect run.report(3, 0.0 / 0.0) fails QualityError.not_a_number
  run.finish(3, 1.0)
  expect run.checkpoints().map(checkpoint => checkpoint.step) == [0, 2, 3, 4] and run.spent == 5

  _ = budget.close(run)
  for _ in 0..10 { expect budget.start(plan).exploration() == :off }
  expect budget.has(free: 7, held: 0)
}

test "steps that cost nothing are explored on an empty budget" {
  plan = first_plan(Stakes { ..costly_checks, delay: :per_step(0), check_cost: 0 })
  var budget = Budget.new(0, 0), run = budget.start(plan)
  expect run.report(0, 0.0) == :explore and run.spent == 0
}

test "a run that's closed in the middle of exploring has spent that step" {
  plan = first_plan()
  var budget = Budget.new(20, 0), run = budget.start(plan, :throughout)
  expect run.report(0, 0.0) == :explore and run.spent == 5
  expect budget.close(run) == every_step([0]) and budget.has(free: 15, held: 0)
}

const saved = `{"limit":50.000000,"refill":3.000000,"free":30.000000,"runs_started":1}`

test "a saved budget counts its holds as spent, and closing their runs there frees nothing" {
  plan = first_plan()
  var budget = Budget.new(50, 3)
  a = budget.start(plan)
  expect json.encode(budget) == saved and budget.has(free: 30, held: 20)

  var restored = json.decode<Budget>(saved)
  expect restored.limit == 50 and restored.refill == 3 and restored.has(free: 30, held: 0)
  b = restored.start(plan)
  expect restored.has(free: 13, held: 20)
  _ = restored.close(a)
  expect restored.has(free: 13, held: 20)
  _ = restored.close(b)
  expect restored.has(free: 33, held: 0)
}

test "a budget that holds nothing reads back as it was" (limit: Cost, refill: Cost) {
  plan = first_plan()
  var budget = Budget.new(limit, refill)
  expect json.decode<Budget>(json.encode(budget)) == budget

  var run = budget.start(plan, if limit >= 20 { :throughout } else { :off })
  _ = run.report(0, 0.0)
  _ = budget.close(run)
  expect json.decode<Budget>(json.encode(budget)) == budget
}

test "a saved budget that's impossible is refused" {
  (good, bad) = each(
    (`"free":30.000000`, `"free":50.000001`),
    (`"free":30`, `"free":-1`),
    (`"limit":50`, `"limit":-50`),
    (`"refill":3`, `"refill":-3`),
    (`"refill":3.000000,`, ""),
    (`"runs_started":1`, `"runs_started":0`),
    (`"runs_started":1`, `"runs_started":-1`),
    (`"runs_started":1`, `"runs_started":9223372036854775807`),
  )

  expect json.decode<Budget>(saved.replace(good, bad)) fails json.Error { .. }
}

test "a budget with the largest count that can be read can still start a run and be saved" {
  plan = first_plan()
  var budget = json.decode<Budget>(saved.replace(":1}", ":{1 << 56}}"))
  _ = budget.start(plan)
  expect json.encode(budget).contains("{(1 << 56) + 1}")
}

// The next test compares a budget with a ledger that's written from the README's list of a budget's
// calls. It's in millionths, and follows each run with a plain Run.

type Small = Int where 0 <= it <= 5

type Event =
  | start(plan: Small, asked: Exploration)
  // These pick one of the runs under way. A report may repeat a step, or overshoot.
  | report(run: Small, steps: Small, level: Small)
  | finish(run: Small, steps: Small, level: Small)
  | close(run: Small)
  | abandon(run: Small)
  | restart

// What the ledger knows of a run. Its hold is lost at a restart.
type Entry { plain: Run, prices: List<Int>, hold: Int, spent: Int = 0, is_lost: Bool = false }

fn prices_of(stakes: Stakes) -> List<Int> {
  delays = match stakes.delay {
    :per_step(cost) => List.filled(stakes.deadline, cost)
    :by_step(costs) => costs
  }

  delays.map(delay => delay.units + stakes.check_cost.units)
}

// Their holds run from 0 to 30. Half of them know a wait that pays.
fn varied_plans() -> List<Plan> {
  trained = profile_of(3, List.filled(10, every_step([0, 1, 2, 2, 2])))
  uneven = Stakes { ..costly_checks, delay: :by_step([1, 0, 3, 2]), check_cost: 0.5 }
  [
    first_plan(),
    first_plan(uneven),
    first_plan(Stakes { ..costly_checks, deadline: 0 }),
    Plan.new(trained, costly_checks),
    Plan.new(trained, uneven, min_runs: 11),
    Plan.new(trained, Stakes { ..costly_checks, deadline: 6 }),
  ]
}

// The level 5 stands for a NaN.
fn quality_of(level: Small) -> F64 {
  if level == 5 { 0.0 / 0.0 } else { F64(level % 3) }
}

test "a budget and its runs agree with the ledger" (limit: u8, refill: Small, events: List<Event>) {
  plans = varied_plans()
  var budget = Budget.new(Cost(limit % 70), Cost(refill)), runs = List<BudgetedRun>()
  var entries = List<Entry>(), free = budget.limit.units, held = 0, started = 0, spent = 0
  for event in events {
    match event {
      :start(which, asked) => {
        plan = plans[which]
        prices = prices_of(plan.stakes)
        wanted = if asked == :off { 0 } else { prices.sum() }
        if wanted > budget.limit.units {
          expect budget.start(plan, asked) fails HoldOverLimit { .. }
        } else {
          runs.push(budget.start(plan, asked))
          started += 1
          free = min(free + budget.refill.units, budget.limit.units - held)
          (hold, got) = if free >= wanted { (wanted, asked) } else { (0, Exploration.off) }
          entries.push(Entry { plain: Run.new(plan, got), prices, hold })
          free -= hold
          held += hold
        }
      }
      :report(which, steps, level) => if not runs.is_empty() {
        edit entry = entries[which % runs.size]
        step = (entry.plain.checkpoints.last()?.step else 0) + steps % 3
        expected = some(entry.plain.report(step, quality_of(level))) catch _ { none }
        advice = some(runs[which % runs.size].report(step, quality_of(level))) catch _ { none }
        expect advice == expected
        if expected == :explore {
          entry.spent += entry.prices[step]
          spent += entry.prices[step]
        }
      }
      :finish(which, steps, level) => if not runs.is_empty() {
        entries[which % runs.size].plain.finish(steps, F64(level))
        runs[which % runs.size].finish(steps, F64(level))
      }
      :close(which) => if not runs.is_empty() {
        entry = entries.remove(which % runs.size)
        expect budget.close(runs.remove(which % runs.size)) == entry.plain.checkpoints
        if not entry.is_lost {
          free += entry.hold - entry.spent
          held -= entry.hold
        }
      }
      :abandon(which) => if not runs.is_empty() {
        _ = entries.remove(which % runs.size)
        _ = runs.remove(which % runs.size)
      }
      :restart => {
        budget = json.decode<Budget>(json.encode(budget))
        held = 0
        for edit entry in entries { entry.is_lost = true }
      }
    }

    expect budget.free.units == free and budget.held.units == held
    expect spent <= budget.limit.units + started * budget.refill.units
    for at, entry in entries {
      expect runs[at].spent.units == entry.spent
      expect runs[at].exploration() == entry.plain.exploration
      expect runs[at].checkpoints() == entry.plain.checkpoints
      expect runs[at].next_check() == entry.plain.next_check
    }
  }
}

test "in any stretch of runs whose refills add up to the hold, one may explore" (
  spare: Small,
  refill: Small,
  lengths: List<Small>,
) {
  plan = first_plan()
  var budget = Budget.new(Cost(20 + spare), Cost(refill)), refills_in_vain = 0
  for steps in lengths + List.filled(25, Small(4)) {
    var run = budget.start(plan, :throughout)
    refills_in_vain = if run.exploration() == :off { refills_in_vain + refill } else { 0 }
    expect refills_in_vain < 20
    for step in 0..steps { _ = run.report(step, 0.0) }
    _ = budget.close(run)
  }
}

// Follows 300 runs that improve ever more slowly, and returns what they earned and spent in all.
fn trial(seed: Int, limit: Cost, refill: Cost) -> (Amount, Amount) {
  stakes = Stakes {
    worth: [0, 40, 70, 90, 100],
    delay: :per_step(1.5),
    deadline: 30,
    check_cost: 5,
  }

  var rng = random.new(seed), profile = blank_profile(5), budget = Budget.new(limit, refill)
  var earned = Amount(0), spent = Amount(0)
  for _ in 0..300 {
    plan = Plan.new(profile, stakes)
    var run = budget.start(plan), step: Size = 0, level = 0
    while run.report(step, F64(level)).wait() is some(steps) {
      for _ in 0..steps {
        if level < 4 and rng.chance(0.3 * 0.7.powi(level)) { level += 1 }
      }

      step += steps
      earned -= Amount(1.5) * steps + 5
    }

    earned += stakes.worth[level]
    spent += run.spent
    profile.learn(budget.close(run))
  }

  (earned, spent)
}

test "with costly checks, a budget has the first 300 runs earn more than 45 each" {
  trials = List.filled_by(10, seed => trial(seed, limit: 400, refill: 2))
  expect trials.all(((_, spent)) => spent <= 1_000)
  expect trials.sum(((earned, _)) => earned) > 45 * 3_000
}

// Every run gets its hold of 195, as if there were no budget. The mean of ten such trials is noisy:
// ten sets of seeds gave from 21 to 32.
test "with money that never runs out, they earn between 20 and 40 each" {
  earned = List.filled_by(10, seed => trial(seed, limit: 195, refill: 195).0).sum()
  expect 20 * 3_000 < earned < 40 * 3_000
}

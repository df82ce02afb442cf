// Limits what runs may spend on exploring, however they overlap and whatever their plans.

part budget_json

import json { Json }

import ./budgeted_run { BudgetedRun, Hold, begin, end, hold_needed }
import ./plan { Exploration, Plan }
import ./profile { Checkpoint }
import ./stakes { Cost }

pub type Budget {
  // The most that can be free and held together.
  pub readonly limit: Cost,
  // What each run adds as it starts, up to the limit.
  pub readonly refill: Cost,
  pub readonly free: Cost,
  pub readonly held: Cost = 0,
  runs_started: Int = 0,
  // What's held for each run under way that holds anything, by its number.
  holds: Map<Int, Cost> = Map(),
}
  claim @free.units + @held.units <= @limit.units
  claim @held.units == @holds.values().sum(amount => amount.units)
  claim every number, amount in @holds { number < @runs_started and amount > 0 }

// The hold is in millionths, since it may be too large for an Amount.
pub data HoldOverLimit { hold_millionths: i128, limit: Cost }

HoldOverLimit is Shown {
  fn text(self) -> Text {
    hold = "{@hold_millionths / 1_000_000}.{Int(@hold_millionths % 1_000_000).zero_pad(6)}"
    "exploring needs a hold of {hold}, which is over the budget's limit of {@limit}"
  }
}

pub fn Budget.new(limit: Cost, refill: Cost) -> Budget {
  claim result.limit == limit and result.refill == refill
  claim result.free == limit and result.held == 0

  Budget { limit, refill, free: limit }
}

// Starts a run, and holds the price of every step that it could explore. If less than that is free,
// the run holds nothing, and has exploring off to its end.
pub fn Budget.start(edit self, plan: Plan, exploration: Exploration = :where_unsure) -> BudgetedRun
    fails HoldOverLimit {
  from plan

  spec needed = if exploration == :off { 0 } else { plan.stakes.price(0, plan.stakes.deadline) }
  spec refilled = min(old (@free.units + @refill.units), old (@limit.units - @held.units))

  claim fails == (needed > @limit.units)
  claim if fails { identical(self, old self) }
  claim @limit == old @limit and @refill == old @refill
  claim if succeeds {
    if refilled >= needed {
      result.exploration() == exploration and result.hold.amount.units == needed
    } else {
      result.exploration() == :off and result.hold.amount == 0
    }
  }

  claim if succeeds {
    @free.units == refilled - result.hold.amount.units
      and @held.units == old @held.units + result.hold.amount.units
  }

  claim if succeeds {
    identical(result.run.plan, plan) and result.checkpoints().is_empty() and result.spent == 0
  }

  // The budget knows the new hold, and still knows the others.
  claim if succeeds and result.hold.amount > 0 { @is_holding(result.hold) }
  claim every other: Hold {
    if (old self).is_holding(other) { @is_holding(other) }
  }

  begin(plan, exploration, reserve(edit self, hold_needed(plan, exploration)))
}

// Frees what the run didn't spend of its hold, and returns its checkpoints for a profile to learn.
pub fn Budget.close(edit self, take run: BudgetedRun) -> List<Checkpoint> {
  spec hold = old run.hold

  claim never panics
  claim identical(result, old run.run.checkpoints)
  claim @limit == old @limit and @refill == old @refill
  claim if (old self).is_holding(hold) {
    @free.units == old @free.units + hold.amount.units - old run.spent.units
      and @held.units == old @held.units - hold.amount.units
  } else {
    identical(self, old self)
  }

  claim every other: Hold {
    @is_holding(other) == ((old self).is_holding(other) and other != hold)
  }

  ended = end(run)
  release(edit self, ended.hold, ended.spent)
  ended.checkpoints
}

// Adds the refill, and then holds all of the millionths that are needed, or none of them. This
// and `release` aren't methods, so that the package can call them and its users can't.
pub fn reserve(edit budget: Budget, needed: i128) -> Hold fails HoldOverLimit {
  if needed > budget.limit.units {
    fail HoldOverLimit { hold_millionths: needed, limit: budget.limit }
  }

  number = budget.runs_started
  budget.runs_started += 1
  budget.free += min(budget.refill, budget.limit - budget.held - budget.free)
  amount: Cost = if needed <= budget.free.units { Cost.units(Int(needed)) } else { 0 }
  budget.free -= amount
  budget.held += amount
  if amount > 0 { budget.holds[number] = amount }
  Hold { number, amount }
}

// A hold that isn't one of this budget's frees nothing.
pub fn release(edit budget: Budget, hold: Hold, spent: Cost) {
  require spent <= hold.amount

  if budget.holds.get(hold.number) != hold.amount { return }

  _ = budget.holds.swap_remove(hold.number)
  budget.held -= hold.amount
  budget.free += hold.amount - spent
}

spec fn Budget.is_holding(self, hold: Hold) -> Bool { @holds.get(hold.number) == hold.amount }

// A run that a budget started, with the money that's held for it.

import ./plan { Exploration, Plan }
import ./profile { Checkpoint }
import ./run { Run }
import ./stakes { Cost }

// The money that a budget set aside for a run. A budget numbers its runs as it starts them.
internal data Hold { number: Int, amount: Cost }

// It's unique, since a copy could spend the hold a second time, or explore on after it was freed.
pub unique type BudgetedRun { run: Run, internal readonly hold: Hold }

// The hold that a run needs in order to explore as it asks, in millionths.
internal fn hold_needed(plan: Plan, asked: Exploration) -> i128 {
  if asked == :off { 0 } else { plan.stakes.price_of_every_step() }
}

// A run explores only if all that it could spend is held, so it's never cut short.
internal fn BudgetedRun.new(plan: Plan, asked: Exploration, hold: Hold) -> BudgetedRun {
  exploration = if hold.amount.units >= hold_needed(plan, asked) { asked } else { :off }
  BudgetedRun { run: Run.new(plan, exploration), hold }
}

// The exploration that the run got: what it asked for, or `:off` if too little was free.
pub fn BudgetedRun.exploration(self) -> Exploration { @run.exploration }

internal fn BudgetedRun.into_checkpoints(take self) -> List<Checkpoint> { @run.checkpoints }

// Lets tasks and cores start and close runs through one budget.
//
// They can only change it through a port, and a run can't pass through one, since it borrows its
// plan. So only the hold goes through, in one operation that nothing can come between.

pub module

import ./ponder { Budget, BudgetedRun, Checkpoint, Cost, Exploration, HoldOverLimit, Plan }
import ./src/budget { release, reserve }
import ./src/budgeted_run { Hold, begin, end, hold_needed }

// Make a port from this, as in `locked port Money = SharedBudget`.
pub port type SharedBudget { budget: Budget }

pub fn SharedBudget.new(take budget: Budget) -> SharedBudget { SharedBudget { budget } }

// A copy of the budget as it is now, to read or to save.
pub fn SharedBudget.snapshot(self) -> Budget { @budget }

// Does what `Budget.start` does.
pub fn start(
  money: port SharedBudget,
  plan: Plan,
  exploration: Exploration = :where_unsure,
) -> BudgetedRun fails HoldOverLimit {
  begin(plan, exploration, money.reserve(hold_needed(plan, exploration)))
}

// Does what `Budget.close` does.
pub fn close(money: port SharedBudget, take run: BudgetedRun) -> List<Checkpoint> {
  ended = end(run)
  money.release(ended.hold, ended.spent)
  ended.checkpoints
}

internal fn SharedBudget.reserve(edit self, needed: i128) -> Hold fails HoldOverLimit {
  reserve(edit @budget, needed)
}

internal fn SharedBudget.release(edit self, hold: Hold, spent: Cost) {
  release(edit @budget, hold, spent)
}

// Saves a budget as JSON. Runs don't survive a restart, so what's held for them counts as spent.

part of budget

// With the count, the copy's runs get new numbers, and aren't mistaken for those that were lost.
pub data SavedBudget { limit: Cost, refill: Cost, free: Cost, runs_started: Int }

pub SavedBudget is Json { is_saved = true }

pub Budget is StandIn {
  fn stand_in(self) -> SavedBudget {
    SavedBudget { limit: @limit, refill: @refill, free: @free, runs_started: @runs_started }
  }

  rejection = "has more free than its limit, or an impossible count of runs"

  fn from_stand_in(take saved: SavedBudget) -> Budget? {
    SavedBudget { limit, refill, free, runs_started } = saved
    if free > limit or (runs_started == 0 and free < limit) { return none }

    // No real budget has started more runs than a Size holds, and more could overflow the count.
    Budget { limit, refill, free, runs_started: try Size.of(runs_started) }
  }
}

// A run that a budget started, with the money that's held for it.

import ./plan { Advice, Exploration, Plan }
import ./profile { Checkpoint, OutOfOrder }
import ./run { Run }
import ./scale { QualityError }
import ./stakes { Cost }

// The money that a budget set aside for a run. A budget numbers its runs as it starts them.
pub data Hold { number: Int, amount: Cost }

// It's unique, since a copy could spend the hold a second time, or explore on after it was freed.
pub unique type BudgetedRun {
  internal readonly run: Run,
  internal readonly hold: Hold,
  // The price of each step that it was told to explore.
  pub readonly spent: Cost = 0,
}
  claim @spent <= @hold.amount

  // What's left of the hold pays for every step that the run could still be told to explore.
  claim @run.exploration == :off or @spent.units + price_ahead(@run) <= @hold.amount.units

// The hold that a run needs in order to explore as it asks, in millionths.
pub fn hold_needed(plan: Plan, asked: Exploration) -> i128 {
  claim never panics
  claim result == if asked == :off { 0 } else { plan.stakes.price(0, plan.stakes.deadline) }

  if asked == :off { 0 } else { plan.stakes.price_of_every_step() }
}

// A run explores only if all that it could spend is held, so it's never cut short.
pub fn begin(plan: Plan, asked: Exploration, hold: Hold) -> BudgetedRun {
  exploration = if hold.amount.units >= hold_needed(plan, asked) { asked } else { :off }
  BudgetedRun { run: Run.new(plan, exploration), hold }
}

// The exploration that the run got: what it asked for, or `:off` if too little was free.
pub fn BudgetedRun.exploration(self) -> Exploration { @run.exploration }

pub fn BudgetedRun.checkpoints(self) -> [Checkpoint] { @run.checkpoints }

// The step at which the next report is expected, or none once the run has been told to stop.
pub fn BudgetedRun.next_check(self) -> Size? { @run.next_check }

// Does what `Run.report` does. If the advice is to explore, the run spends that step's price.
pub fn BudgetedRun.report(edit self, step: Size, quality: F64) -> Advice
    fails OutOfOrder | QualityError {
  claim never panics
  claim succeeds
    == (not quality.is_nan()
      and if (old @run.checkpoints).last() is some(last) { last.step < step } else { true })
  claim if fails { identical(@run, old @run) and @spent == old @spent }
  claim @keeps_terms(old self)

  // The money has no say in the advice.
  claim if succeeds { result == @run.plan.advise(step, quality, @exploration()) }
  claim if succeeds {
    identical(@run.checkpoints, old @run.checkpoints + [Checkpoint { step, quality }])
  }

  claim if succeeds {
    @spent.units
      == old @spent.units
        + if result == :explore { @run.plan.stakes.price(step, step + 1) } else { 0 }
  }

  advice = @run.report(step, quality)
  if advice == :explore { @spent += @run.plan.stakes.step_price(step) }
  advice
}

// Does what `Run.finish` does. The checks that it fills in were never made, so they cost nothing.
pub fn BudgetedRun.finish(edit self, step: Size, quality: F64) fails OutOfOrder | QualityError {
  claim never panics
  claim @spent == old @spent and @keeps_terms(old self)

  @run.finish(step, quality)
}

pub data EndedRun { hold: Hold, spent: Cost, checkpoints: List<Checkpoint> }

pub fn end(take run: BudgetedRun) -> EndedRun {
  EndedRun { hold: run.hold, spent: run.spent, checkpoints: run.run.checkpoints }
}

// A run keeps its plan, its exploration and its hold to its end.
spec fn BudgetedRun.keeps_terms(self, before: BudgetedRun) -> Bool {
  identical(@run.plan, before.run.plan)
    and @run.exploration == before.run.exploration
    and @hold == before.hold
}

// The price of the steps that the run can still report, before its deadline.
spec fn price_ahead(run: Run) -> Int {
  stakes = run.plan.stakes
  next = if run.checkpoints.last() is some(last) { last.step + 1 } else { 0 }
  stakes.price(min(next, stakes.deadline), stakes.deadline)
}

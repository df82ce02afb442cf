// Learns how quickly an interruptible computation improves, and decides at each checkpoint whether
// a better answer is likely to repay the extra wait.

pub module

import ./src/backward
import ./src/budget
import ./src/budgeted_run
import ./src/plan
import ./src/profile
import ./src/run
import ./src/scale
import ./src/stakes

pub type Scale = scale.Scale
pub type Level = scale.Level
pub type QualityError = scale.QualityError

pub type Profile = profile.Profile
pub type Checkpoint = profile.Checkpoint
pub type Move = profile.Move
pub type OutOfOrder = profile.OutOfOrder

pub type Stakes = stakes.Stakes
pub type Delay = stakes.Delay
pub type Amount = stakes.Amount
pub type Worth = stakes.Worth
pub type Cost = stakes.Cost
pub type StakesError = stakes.StakesError

pub type Plan = plan.Plan
pub type MinRuns = plan.MinRuns
pub type Advice = plan.Advice
pub type Reason = plan.Reason
pub type Exploration = plan.Exploration
pub type Wait = backward.Wait

pub type Run = run.Run

pub type Budget = budget.Budget
pub type BudgetedRun = budgeted_run.BudgetedRun
pub type HoldOverLimit = budget.HoldOverLimit

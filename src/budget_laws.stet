// What a budget promises about whole histories of runs. These functions are only here to be proved,
// for every history. They make the calls that a user would.

import ./budget { Budget }
import ./budgeted_run { BudgetedRun }
import ./plan { Exploration, Plan }
import ./stakes { Cost, Stakes }

pub type Call = report(step: Size, quality: F64) | finish(step: Size, quality: F64)

// Plans and the runs under way are picked by their places in a list. A run may never be closed.
pub type Event =
  | start(plan: Size, asked: Exploration)
  | call(run: Size, call: Call)
  | close(run: Size)

// However runs overlap or end, they spend no more than the limit, and a refill for each of them.
pub fn spending_is_bounded(
  limit: Cost,
  refill: Cost,
  plans: [Plan],
  events: [Event],
) -> ProofOnly<Bool> {
  claim result

  var budget = Budget.new(limit, refill), runs = List<BudgetedRun>()
  spec var spent = 0, started = 0
  for event in events {
    invariant spent + budget.free.units + runs.sum(run => unspent(run))
      <= limit.units + started * refill.units

    match event {
      :start(plan, asked) => {
        runs.push(budget.start(plans[plan], asked) catch _ { continue })
        spec started += 1
      }
      :call(at, call) => {
        edit run = runs[at]
        spec before = run.spent.units
        make(edit run, call)
        spec spent += run.spent.units - before
      }
      :close(at) => _ = budget.close(runs.remove(at))
    }
  }

  proof_only(spent <= limit.units + started * refill.units)
}

pub data Job { plan: Size, asked: Exploration, calls: List<Call> }

// Runs ask to explore on the same stakes, and each is closed before the next starts. Then at the
// end of any history, the latest runs that couldn't explore have refills that fall short of the
// hold.
pub fn learning_is_only_delayed(
  limit: Cost,
  refill: Cost,
  stakes: Stakes,
  plans: [Plan],
  jobs: [Job],
) -> ProofOnly<Bool> {
  require plans.all(plan => plan.stakes == stakes), jobs.all(job => job.asked != :off)
  claim if succeeds { result }
  claim if stakes.price(0, stakes.deadline) <= limit.units { succeeds }

  var budget = Budget.new(limit, refill)
  spec hold = stakes.price(0, stakes.deadline)
  spec var denied = 0
  for job in jobs {
    invariant budget.limit == limit and budget.refill == refill and budget.held == 0
    invariant denied * refill.units <= budget.free.units
      and (denied == 0 or budget.free.units < hold)

    var run = budget.start(plans[job.plan], job.asked)
    spec denied = if run.exploration() == :off { denied + 1 } else { 0 }
    for call in job.calls { make(edit run, call) }
    _ = budget.close(run)
  }

  proof_only(denied == 0 or denied * refill.units < hold)
}

// The caller carries on after a call that's refused.
fn make(edit run: BudgetedRun, call: Call) {
  match call {
    :report(step, quality) => _ = run.report(step, quality) catch _ { return }
    :finish(step, quality) => run.finish(step, quality) catch _ {}
  }
}

spec fn unspent(run: BudgetedRun) -> Int { run.hold.amount.units - run.spent.units }

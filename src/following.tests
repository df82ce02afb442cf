// How the tests play a caller that does as it's told.

import ./budgeted_run { BudgetedRun }
import ./plan { Advice, Exploration, MinRuns, Plan }
import ./profile { Checkpoint, OutOfOrder, Profile }
import ./run { Run }
import ./scale { QualityError }
import ./stakes { Stakes }

// A computation, and how its caller treats it.
pub data Job {
  // Its level at each step. If that's over before the deadline, it then ends by itself.
  course: List<Int>,
  // The caller has it report at this step, whatever the advice was, and then stops it.
  canceled_at: Size? = none,
  // How many steps too many it works in its first wait.
  overshoot: Size = 0,
}

// This one rises at step 6, and works on until step 10.
pub const late = Job { course: [0, 0, 0, 0, 0, 0, 1, 1, 1, 1, 1] }

// This one ends by itself at step 1, with nothing.
pub const empty = Job { course: [0, 0] }

// A run, with or without a budget.
pub trait Advised {
  state(self) -> read Run
  report_at(edit self, step: Size, level: Int) -> Advice fails OutOfOrder | QualityError
  finish_at(edit self, step: Size, level: Int) fails OutOfOrder | QualityError
}

Run is Advised {
  fn state(self) -> read Run { self }
  fn report_at(edit self, step: Size, level: Int) -> Advice { @report(step, F64(level)) }
  fn finish_at(edit self, step: Size, level: Int) { @finish(step, F64(level)) }
}

BudgetedRun is Advised {
  fn state(self) -> read Run { @run }
  fn report_at(edit self, step: Size, level: Int) -> Advice { @report(step, F64(level)) }
  fn finish_at(edit self, step: Size, level: Int) { @finish(step, F64(level)) }
}

// Does the job for as long as the run is told to, and returns what it was told at each report.
pub fn follow<R: Advised>(edit run: R, job: Job) -> List<Advice> {
  var told = List<Advice>()
  end = job.course.size - 1
  while run.state().next_check is some(due) {
    reached = if told.size == 1 { due + job.overshoot } else { due }
    step = min(reached, job.canceled_at else reached)
    if step >= end and end < run.state().plan.stakes.deadline {
      run.finish_at(end, job.course[end])
    } else {
      told.push(run.report_at(step, job.course[step]))
      if step == job.canceled_at { break }
    }
  }

  told
}

pub data Outcome { told: List<Advice>, checkpoints: List<Checkpoint> }

// Follows a new run of this job.
pub fn Job.run_on(self, plan: Plan, exploration: Exploration = :where_unsure) -> Outcome {
  var run = Run.new(plan, exploration)
  told = follow(edit run, self)
  Outcome { told, checkpoints: run.checkpoints }
}

// Plans afresh, follows the default advice on this course, and learns the run.
pub fn learn_by_doing(
  edit profile: Profile,
  stakes: Stakes,
  course: [Int],
  min_runs: MinRuns? = none,
) -> Outcome {
  outcome = Job { course }.run_on(Plan.new(profile, stakes, min_runs))
  profile.learn(outcome.checkpoints)
  outcome
}

// Follows one run of the computation, and keeps its checkpoints for a profile to learn from.

import ./plan { Advice, Exploration, Plan }
import ./profile { Checkpoint, OutOfOrder, check_order }
import ./scale { QualityError }

pub type Run {
  plan: read Plan,
  pub readonly exploration: Exploration,
  pub readonly checkpoints: List<Checkpoint> = [],
  // The step at which the next report is expected, or none once the run has been told to stop.
  pub readonly next_check: Size? = 0,
}

pub fn Run.new(plan: Plan, exploration: Exploration = :where_unsure) -> Run {
  Run { plan, exploration }
}

// Records the quality after `step` steps in all, and says what to do next. A run that overshot its
// wait should give the step that it really reached.
pub fn Run.report(edit self, step: Size, quality: F64) -> Advice fails OutOfOrder | QualityError {
  claim succeeds
    == (not quality.is_nan()
      and if (old @checkpoints).last() is some(last) { last.step < step } else { true })
  claim if fails { identical(self, old self) }
  claim if succeeds { result == @plan.advise(step, quality, @exploration) }
  claim if succeeds {
    identical(@checkpoints, old @checkpoints + [Checkpoint { step, quality }])
  }

  claim identical(@plan, old @plan) and @exploration == old @exploration
  claim if succeeds and @next_check is some(next) { step < next <= @plan.stakes.deadline }

  check_order(@checkpoints.last()?.step, step)
  advice = @plan.advise(step, quality, @exploration)
  @checkpoints.push(Checkpoint { step, quality })
  @next_check = advice.wait().map(steps => step + steps)
  advice
}

// Call this in place of `report` if the computation ends by itself, as a search does when it has
// tried everything. Unlike being stopped, that does show that improvement ended.
//
// It records just the checks that the plan would have made. With any more, finished runs would
// outnumber the unfinished ones that were stopped, and with any fewer they would go missing.
pub fn Run.finish(edit self, step: Size, quality: F64) fails OutOfOrder | QualityError {
  claim terminates

  while @next_check is some(due) {
    decreases if @next_check is some(next) { max(@plan.stakes.deadline - next, 0) + 1 } else { 0 }

    _ = @report(max(due, step), quality)
  }
}

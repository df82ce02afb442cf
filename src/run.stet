// Follows one run of the computation, and keeps its checkpoints for a profile to learn from.

import ./plan { Advice, Exploration, Plan }
import ./profile { Checkpoint, OutOfOrder, check_order }
import ./scale { QualityError }

pub type Run {
  internal readonly plan: read Plan,
  pub readonly exploration: Exploration,
  pub readonly checkpoints: List<Checkpoint> = [],
  // The step at which the next report is expected, or none once the run has been told to stop.
  pub readonly next_check: Size? = 0,
}
  claim if @next_check is some(due) and @checkpoints.last() is some(last) { last.step < due }

pub fn Run.new(plan: Plan, exploration: Exploration = :where_unsure) -> Run {
  claim identical(result.plan, plan) and result.exploration == exploration
  claim result.checkpoints.is_empty() and result.next_check == 0

  Run { plan, exploration }
}

// Records the quality after `step` steps in all, and says what to do next. A run that overshot its
// wait should give the step that it really reached.
pub fn Run.report(edit self, step: Size, quality: F64) -> Advice fails OutOfOrder | QualityError {
  claim never panics
  claim succeeds
    == (not quality.is_nan()
      and if (old @checkpoints).last() is some(last) { last.step < step } else { true })
  claim if fails { identical(self, old self) }
  claim if succeeds { result == @plan.advise(step, quality, @exploration) }
  claim if succeeds {
    identical(@checkpoints, old @checkpoints + [Checkpoint { step, quality }])
  }

  claim if succeeds { @holds_work(old @checkpoints, step, quality) }
  claim identical(@plan, old @plan) and @exploration == old @exploration
  claim if succeeds {
    if result.wait() is some(steps) { @next_check == step + steps } else { @next_check is none }
  }

  claim if succeeds and @next_check is some(next) { step < next <= @plan.stakes.deadline }
  claim if succeeds and @next_check is some(next) { @plan.stakes.allows(next - step) }

  @record(Checkpoint { step, quality })
}

// Call this in place of `report` if the computation ends by itself, as a search does when it has
// tried everything. Unlike being stopped, that does show that improvement ended.
//
// It records just the checks that the plan would have made, and marks them with this step. A
// profile only learns from the first of them. The rest are for a caller whose own logs drop the
// mark, where finished runs would otherwise pass for stopped ones. A run that was told to stop is
// recorded only if it worked on regardless.
pub fn Run.finish(edit self, step: Size, quality: F64) fails OutOfOrder | QualityError {
  spec reported = old @checkpoints.size
  spec is_stopped =
    old @next_check is none and (old @checkpoints).last() is some(last) and step <= last.step

  claim never panics
  claim terminates
  claim fails == (quality.is_nan() and not is_stopped)
  claim if fails or is_stopped { identical(self, old self) }
  claim identical(@plan, old @plan) and @exploration == old @exploration
  claim reported <= @checkpoints.size and identical(@checkpoints[..reported], old @checkpoints)
  claim if succeeds { @holds_work(old @checkpoints, step, quality) }
  claim every added in @checkpoints[reported..] { added.ended_at == step }

  // It starts at `step`, or at a check that was due later, and goes on until it's told to stop.
  claim if succeeds and not is_stopped {
    @checkpoints.get(reported)?.step == max(old @next_check else step, step)
      and @next_check is none
      and @stays_at(quality, reported)
  }

  if @next_check is none and @checkpoints.last() is some(latest) and step <= latest.step { return }

  _ = @record(Checkpoint { step: max(@next_check else step, step), quality, ended_at: step })
  while @next_check is some(due) {
    decreases if @next_check is some(next) { max(@plan.stakes.deadline - next, 0) + 1 } else { 0 }

    _ = @record(Checkpoint { step: due, quality, ended_at: step })
  }
}

fn Run.record(edit self, seen: Checkpoint) -> Advice fails OutOfOrder | QualityError {
  check_order(@checkpoints.last()?.step, seen.step)
  advice = @plan.advise(seen.step, seen.quality, @exploration)
  @checkpoints.push(seen)
  @next_check = advice.wait().map(steps => seen.step + steps)
  advice
}

// No work is lost, whatever the advice was. If the run has worked since the checkpoints `before`,
// then the next one has the quality that it reached, and is no sooner than it reached it.
pub spec fn Run.holds_work(self, before: [Checkpoint], step: Size, quality: F64) -> Bool {
  if before.last() is some(last) and step <= last.step { return true }
  @checkpoints.get(before.size) is some(next)
    and step <= next.step
    and identical(next.quality, quality)
}

// Each checkpoint from the index `from` on has this quality, and is followed by just the check that
// the plan asks for there.
pub spec fn Run.stays_at(self, quality: F64, from: Size) -> Bool {
  every at in from..@checkpoints.size {
    here = @checkpoints[at]
    next = if at + 1 < @checkpoints.size { some(@checkpoints[at + 1].step) } else { @next_check }
    identical(here.quality, quality)
      and not quality.is_nan()
      and if @plan.advise(here.step, quality, @exploration).wait() is some(steps) {
        next == here.step + steps
      } else {
        next is none
      }
  }
}

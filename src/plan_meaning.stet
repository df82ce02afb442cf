// Defines the words that the claims on advice use. Nothing here is compiled.

part of plan

// The last step at which a wait from this one may end.
pub spec fn Plan.latest_check(self, step: Int) -> Int {
  if @stakes.longest_wait is some(longest) {
    min(step + longest, @stakes.deadline)
  } else {
    @stakes.deadline
  }
}

// The expected gain of waiting until `look`, less its cost.
pub spec fn Plan.profit(self, step: Int, level: Int, look: Int) -> Int {
  wait_gain(@evidence, @stakes, :cautious(@min_runs), step, level, look)
    - wait_cost(@stakes, step, look)
}

// Some level is worth enough more than this one to repay waiting until `look`.
pub spec fn Plan.could_repay(self, step: Int, level: Int, look: Int) -> Bool {
  0 <= level < @stakes.worth.size and any worth in @stakes.worth {
    worth.units - @stakes.worth[level].units > wait_cost(@stakes, step, look)
  }
}

// Some wait pays, if a run is supposed to reach the best level from wherever the evidence is thin.
pub spec fn Plan.might_pay(self, step: Int, level: Int) -> Bool {
  any look in step + 1..=@stakes.deadline {
    wait_gain(@evidence, @stakes, :hopeful(@min_runs, @best), step, level, look)
      > wait_cost(@stakes, step, look)
  }
}

// Some wait that's allowed pays on the evidence as it stands.
pub spec fn Plan.is_known_to_pay(self, step: Int, level: Int) -> Bool {
  any look in step + 1..=@latest_check(step) { @profit(step, level, look) > 0 }
}

pub spec fn Plan.is_thin(self, step: Int, level: Int) -> Bool {
  single_step_runs(@evidence, step, level) < @min_runs
}

// Missing evidence could change the answer here.
pub spec fn Plan.is_open(self, step: Int, level: Int) -> Bool {
  @might_pay(step, level) and (@is_thin(step, level) or not @is_known_to_pay(step, level))
}

pub spec fn Plan.is_open_before(self, step: Int) -> Bool {
  any earlier in 0..step {
    any level in 0..@stakes.worth.size { @is_open(earlier, level) }
  }
}

// Some wait that starts by this step and ends after it pays, supposing the best.
pub spec fn Plan.might_pay_past(self, step: Int) -> Bool {
  any start in 0..=step {
    any level in 0..@stakes.worth.size {
      any look in step + 1..=@stakes.deadline {
        wait_gain(@evidence, @stakes, :hopeful(@min_runs, @best), start, level, look)
          > wait_cost(@stakes, start, look)
      }
    }
  }
}

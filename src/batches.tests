// Drawn batches of runs whose true gain is known, for the tests of canceling and overshooting.

import random

import ./following { Job }
import ./helpers { every_step, plan_for, profile_of }
import ./plan { Advice, Exploration, Plan }
import ./stakes { Stakes }

// Runs of one computation. Some end by themselves with little, by the step `ended_by`. The rest all
// rise to the best level at the step `rise`, so that's the wait to take.
pub data Batch { ended: List<Job>, working: List<Job>, ended_by: Size, rise: Size }

// Delay is so cheap that no check inside that wait would pay.
const batch_stakes = Stakes {
  worth: [0, 1, 1000],
  delay: :per_step(0.01),
  deadline: 10,
  check_cost: 2,
}

pub fn random_batch(edit rng: random.Rng) -> Batch {
  rise = rng.between(2, 7)
  ended_by = rng.between(1, rise - 1)
  ended = List.filled_by(rng.below(20), _ => {
    Job { course: List.filled(rng.between(1, ended_by), 0) + [rng.below(2)] }
  })

  rising = Job { course: List.filled(rise, 0) + List.filled(11 - rise, 2) }
  Batch { ended, working: List.filled(rng.between(1, 20), rising), ended_by, rise }
}

// A plan that has learned what the working runs do.
pub fn Batch.trained_plan(self, longest_wait: Int? = none) -> Plan {
  profile = profile_of(3, List.filled(10, every_step(@working[0].course)))
  plan_for(profile, Stakes { ..batch_stakes, longest_wait })
}

// What's advised at step 0 once the runs have followed this plan, and have been learned.
pub fn Batch.advice_after(self, plan: Plan, exploration: Exploration) -> Advice {
  runs = (@ended + @working).map(job => job.run_on(plan, exploration).checkpoints)
  Plan.new(profile_of(3, runs), batch_stakes, min_runs: 1).advise(0, 0.0, :off)
}

// A forecast may round down by a millionth or two at each step.
pub fn Batch.is_true(self, advice: Advice) -> Bool {
  gained = 1000 * @working.size + @ended.sum(job => job.course[job.course.size - 1])
  mean = F64(gained) / F64(@ended.size + @working.size)
  advice is :keep_going(wait) and wait.steps == @rise and -1e-9 <= mean - F64(wait.gain) <= 2e-5
}

// What a caller is promised when logs skip steps, or runs overshoot their waits.

import random

import ponder { Checkpoint, Cost, Stakes, Worth }

import ../src/batches { random_batch }
import ../src/following { Job, late }
import ../src/helpers { blank_profile, every_step, go, logs, plan_for, profile_of, usual_stakes }

test "logs that skip steps promise no gain that they rule out" {
  runs = logs(9900, [(0, 0), (5, 1), (10, 1)]) + logs(100, [(0, 0), (5, 0), (10, 2)])
  plan = plan_for(profile_of(3, runs), Stakes { ..usual_stakes, worth: [0, 1, 100] })
  step = each(0, 1)
  expect plan.advise(step, 0.0, :off) == :stop(:too_little_evidence)
  expect plan.advise(step, 0.0, :where_unsure) == :explore
  expect plan.advise(5, 0.0, :off) == go(5, 100, 7)
}

// A run at a random level on each step up to the deadline, of three levels.
fn random_run(edit rng: random.Rng) -> List<Checkpoint> {
  every_step(List.filled_by(11, _ => rng.below(3)))
}

fn random_stakes(edit rng: random.Rng) -> Stakes {
  check_cost = Cost(rng.below(20))
  Stakes { ..usual_stakes, worth: List.filled_by(3, _ => Worth(rng.below(200) - 50)), check_cost }
}

test "every wait starts and ends at a step where runs were checked" (seed: u32) {
  var rng = random.new(seed)
  is_checked = List.filled_by(11, _ => rng.chance(0.4))
  runs = List.filled_by(rng.below(12), _ => {
    random_run(edit rng).filter(seen => is_checked[seen.step])
  })

  plan = plan_for(profile_of(3, runs), random_stakes(edit rng))
  for step in 0..=10 {
    for level in 0..3 {
      if plan.advise(step, F64(level), :off).wait() is some(steps) {
        expect is_checked[step] and is_checked[step + steps]
      }
    }
  }
}

test "an occasional overshoot invents no gain" {
  stakes = Stakes { ..usual_stakes, delay: :per_step(5), check_cost: 16 }
  in_vain = Job { course: List.filled(6, 0) }
  var profile = blank_profile(2)
  first = plan_for(profile, stakes)
  for _ in 0..15 {
    for job in [late, in_vain] { profile.learn(job.run_on(first).checkpoints) }
  }

  second = plan_for(profile, stakes)
  expect second.advise(0, 0.0, :off) == go(6, 50, 46)

  for at in 0..1000 {
    overshoot = if at % 20 == 0 { 1 } else { 0 }
    for job in [Job { ..late, overshoot }, in_vain] {
      profile.learn(job.run_on(second).checkpoints)
    }
  }

  expect plan_for(profile, stakes).advise(0, 0.0, :off) == go(6, 50, 46)
}

test "however many of the working runs overshoot, the wait and its gain are the same" (seed: u32) {
  var rng = random.new(seed), batch = random_batch(edit rng)
  chance = rng.float()
  for at in 1..batch.working.size {
    if rng.chance(chance) { batch.working[at].overshoot = rng.between(1, 3) }
  }

  expect batch.is_true(batch.advice_after(batch.trained_plan(), :off))
}

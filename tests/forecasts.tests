// What a caller is promised when runs are stopped, end by themselves, overshoot or skip steps.

import random

import ponder { Advice, Amount, Checkpoint, Cost, Plan, Profile, Stakes, Wait, Worth }

import ../src/helpers { every_step, profile_of }

fn stakes_with(check_cost: Cost = 2, worth: [Worth] = [0, 100]) -> Stakes {
  Stakes { worth, delay: :per_step(1), deadline: 10, check_cost }
}

fn plan_for(profile: Profile, stakes: Stakes) -> Plan { Plan.new(profile, stakes, min_runs: 10) }

fn go(steps: Size, gain: Amount, cost: Amount) -> Advice { :keep_going(Wait { steps, gain, cost }) }

// This many copies of one log, which is given as steps and levels.
fn logs(count: Size, seen: [(Size, Int)]) -> List<List<Checkpoint>> {
  List.filled(count, seen.map(((step, level)) => Checkpoint { step, quality: F64(level) }))
}

test "logs that skip steps promise no gain that they rule out" {
  runs = logs(9900, [(0, 0), (5, 1), (10, 1)]) + logs(100, [(0, 0), (5, 0), (10, 2)])
  plan = plan_for(profile_of(3, runs), stakes_with(worth: [0, 1, 100]))
  step = each(0, 1)
  expect plan.advise(step, 0.0, :off) == :stop(:too_little_evidence)
  expect plan.advise(step, 0.0, :where_unsure) == :explore
  expect plan.advise(5, 0.0, :off) == go(5, 100, 7)
}

// A run at a random level on each step up to the deadline, of three levels.
fn random_run(edit rng: random.Rng) -> List<Checkpoint> {
  every_step(List.filled_by(11, _ => rng.below(3)))
}

fn random_stakes(edit rng: random.Rng) -> Stakes {
  stakes_with(Cost(rng.below(20)), List.filled_by(3, _ => Worth(rng.below(200) - 50)))
}

test "every wait starts and ends at a step where runs were checked" (seed: u32) {
  var rng = random.new(seed)
  is_checked = List.filled_by(11, _ => rng.chance(0.4))
  runs = List.filled_by(rng.below(12), _ => {
    random_run(edit rng).filter(seen => is_checked[seen.step])
  })

  plan = plan_for(profile_of(3, runs), random_stakes(edit rng))
  for step in 0..=10 {
    for level in 0..3 {
      if plan.advise(step, F64(level), :off).wait() is some(steps) {
        expect is_checked[step] and is_checked[step + steps]
      }
    }
  }
}

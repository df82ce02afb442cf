// What a caller is promised when runs are stopped, end by themselves, overshoot or skip steps.

import ponder { Advice, Amount, Checkpoint, Cost, Plan, Profile, Stakes, Wait, Worth }

import ../src/helpers { profile_of }

fn stakes_with(check_cost: Cost = 2, worth: [Worth] = [0, 100]) -> Stakes {
  Stakes { worth, delay: :per_step(1), deadline: 10, check_cost }
}

fn plan_for(profile: Profile, stakes: Stakes) -> Plan { Plan.new(profile, stakes, min_runs: 10) }

fn go(steps: Size, gain: Amount, cost: Amount) -> Advice { :keep_going(Wait { steps, gain, cost }) }

// This many copies of one log, which is given as steps and levels.
fn logs(count: Size, seen: [(Size, Int)]) -> List<List<Checkpoint>> {
  List.filled(count, seen.map(((step, level)) => Checkpoint { step, quality: F64(level) }))
}

test "logs that skip steps promise no gain that they rule out" {
  runs = logs(9900, [(0, 0), (5, 1), (10, 1)]) + logs(100, [(0, 0), (5, 0), (10, 2)])
  plan = plan_for(profile_of(3, runs), stakes_with(worth: [0, 1, 100]))
  step = each(0, 1)
  expect plan.advise(step, 0.0, :off) == :stop(:too_little_evidence)
  expect plan.advise(step, 0.0, :where_unsure) == :explore
  expect plan.advise(5, 0.0, :off) == go(5, 100, 7)
}

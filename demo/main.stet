// Learns when to stop a route planner, and compares that with the best fixed number of steps.

import ponder { Amount, Exploration, Plan, Profile, Run, Scale, Stakes }

import ./route { Planner }

const boundaries: List<F64> = [0.4, 0.5, 0.6, 0.65, 0.7, 0.74, 0.78]

const stakes = Stakes {
  worth: [0, 20, 40, 60, 70, 80, 88, 96],
  delay: :per_step(1.5),
  deadline: 24,
  check_cost: 0.5,
}

const training_trips = 300
const trial_trips = 200

// Plans one trip, for as long as the advice says to.
fn plan_trip(plan: Plan, exploration: Exploration, seed: Int) -> Run {
  var planner = Planner.new(seed), run = Run.new(plan, exploration), step: Size = 0
  while run.report(step, planner.quality()).wait() is some(steps) {
    planner.work(steps)
    step += steps
  }

  run
}

// What the route was worth, less the cost of the steps and the checks that it took.
fn payoff(scale: Scale, quality: F64, steps: Int, checks: Int) -> Amount {
  :per_step(step_cost) = stakes.delay else panic("every step costs the same")
  stakes.worth[scale.level_of(quality)] - step_cost * steps - stakes.check_cost * checks
}

// The total payoff of the trial trips if they all take the same number of steps, for each number.
fn fixed_payoffs(scale: Scale) -> List<Amount> {
  var totals = List.filled(stakes.deadline + 1, Amount(0))
  for trip in 0..trial_trips {
    var planner = Planner.new(training_trips + trip)
    for steps in 0..totals.size {
      totals[steps] += payoff(scale, planner.quality(), steps, 0)
      planner.work(1)
    }
  }

  totals
}

fn mean(total: Amount) -> Text { (F64(total) / F64(trial_trips)).to_fixed(1) }

fn main() {
  var profile = Profile.new(Scale.new(boundaries))
  for trip in 0..training_trips {
    plan = Plan.new(profile, stakes)
    profile.learn(plan_trip(plan, :where_unsure, trip).checkpoints)
  }

  plan = Plan.new(profile, stakes)
  Console.print("Steps to wait after {training_trips} trips (. is stop, ? is too little evidence):")
  Console.print("{plan}")

  var total = Amount(0)
  for trip in 0..trial_trips {
    run = plan_trip(plan, :off, training_trips + trip)
    end = run.checkpoints.last() else panic("every run reports once")
    total += payoff(profile.scale, end.quality, end.step, run.checkpoints.size - 1)
  }

  fixed = fixed_payoffs(profile.scale)
  best = fixed.find_max_by(each => each) else panic("a trip can always take 0 steps")
  Console.print("Mean payoff on {trial_trips} new trips:")
  Console.print("  {mean(total)} by following the table")
  Console.print("  {mean(fixed[best])} by always taking {best} steps, the best fixed number")
  Console.print("  {mean(fixed[stakes.deadline])} by running to the deadline")
}

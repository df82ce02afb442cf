// Examples of the limits that README.md warns of. If one is lifted, take it out there too.

import ponder { Amount, Exploration, Stakes }

import ../src/following { Job, learn_by_doing }
import ../src/helpers {
  blank_profile, every_step, go, log, logs, plan_for, profile_of, usual_stakes,
}

test "a short wait that's known to pay hides a better one, until a run goes on throughout" {
  stakes = Stakes { ..usual_stakes, worth: [0, 50, 70], deadline: 2, check_cost: 20 }
  job = Job { course: [0, 1, 2] }
  exploration = each(Exploration.off, :where_unsure)
  var profile = blank_profile(3)
  for _ in 0..100 {
    _ = learn_by_doing(edit profile, stakes, job.course, min_runs: 10)
  }

  expect plan_for(profile, stakes).advise(0, 0.0, exploration) == go(1, 50, 21)

  profile.learn(job.run_on(plan_for(profile, stakes), :throughout).checkpoints)
  expect plan_for(profile, stakes).advise(0, 0.0, exploration) == go(2, 70, 22)
}

// One run in 50 gains 1,000 in a step, which is 20 for a cost of 3.
test "a rare, large payoff is called not worth it if the first runs miss it" {
  stakes = Stakes { ..usual_stakes, worth: [0, 1000], deadline: 1 }
  var profile = blank_profile(2)
  for number in 1..=500 {
    _ = learn_by_doing(edit profile, stakes, [0, Int(number % 50 == 0)], min_runs: 10)
  }

  expect plan_for(profile, stakes).advise(0, 0.0, :where_unsure) == :stop(:not_worth_it)
}

test "if no log has step 0, runs with exploring off stop there" {
  plan = plan_for(profile_of(2, logs(10, [(1, 0), (6, 1)])))
  expect plan.advise(0, 0.0, :off) == :stop(:too_little_evidence)
  expect plan.advise(0, 0.0, :where_unsure) == :explore
  expect plan.advise(1, 0.0, :off) == go(5, 100, 7)
}

test "a wait is charged in full, though every run ends inside it" {
  var run = log([(0, 0), (6, 1)])
  run[1].ended_at = 2
  expect plan_for(profile_of(2, List.filled(10, run))).advise(0, 0.0, :off) == go(6, 100, 8)
}

test "runs that meet at a place are treated alike, however they came there" {
  stakes = Stakes { ..usual_stakes, worth: [0, 0, 100], deadline: 2 }
  (others, advice) = each((0, go(2, 100, 4)), (1000, :stop(:not_worth_it)))
  runs = logs(20, [(0, 0), (1, 1), (2, 2)]) + logs(others, [(0, 1), (1, 1), (2, 1)])
  expect plan_for(profile_of(3, runs), stakes).advise(0, 0.0, each(Exploration.off, :where_unsure))
    == advice
}

// One run in 1,000 rises at each of 100 steps, so the whole wait gains 140 units for 110.
test "amounts of a few millionths lose a gain to rounding" {
  runs =
    List.filled_by(1000, at => every_step(List.filled_by(101, step => Int(at < step and at < 100))))
  (unit, steps): (Amount, Size?) = each((Amount(1), some(100)), (Amount(0.000001), none))
  stakes = Stakes {
    worth: [0, unit * 1400],
    delay: :per_step(unit),
    deadline: 100,
    check_cost: unit * 10,
  }

  expect plan_for(profile_of(2, runs), stakes).advise(0, 0.0, :off).wait() == steps
}

test "one lucky log decides a wait that the other runs were stopped inside" {
  runs = logs(1000, [(0, 0), (1, 0), (2, 0), (3, 0)]) + [log([(0, 0), (6, 1)])]
  expect plan_for(profile_of(2, runs)).advise(0, 0.0, :where_unsure) == go(6, 100, 8)
}

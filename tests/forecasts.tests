// What a caller is promised when runs are stopped, end by themselves, overshoot or skip steps.

import json
import random

import ponder {
  Advice, Amount, Budget, Checkpoint, Cost, Exploration, Plan, Profile, Run, Stakes, Wait, Worth,
}

import ../src/following { Job, empty, follow, late }
import ../src/helpers { blank_profile, every_step, go, logs, profile_of, usual_stakes }

fn plan_for(profile: Profile, stakes: Stakes) -> Plan { Plan.new(profile, stakes, min_runs: 10) }

test "logs that skip steps promise no gain that they rule out" {
  runs = logs(9900, [(0, 0), (5, 1), (10, 1)]) + logs(100, [(0, 0), (5, 0), (10, 2)])
  plan = plan_for(profile_of(3, runs), Stakes { ..usual_stakes, worth: [0, 1, 100] })
  step = each(0, 1)
  expect plan.advise(step, 0.0, :off) == :stop(:too_little_evidence)
  expect plan.advise(step, 0.0, :where_unsure) == :explore
  expect plan.advise(5, 0.0, :off) == go(5, 100, 7)
}

// A run at a random level on each step up to the deadline, of three levels.
fn random_run(edit rng: random.Rng) -> List<Checkpoint> {
  every_step(List.filled_by(11, _ => rng.below(3)))
}

fn random_stakes(edit rng: random.Rng) -> Stakes {
  check_cost = Cost(rng.below(20))
  Stakes { ..usual_stakes, worth: List.filled_by(3, _ => Worth(rng.below(200) - 50)), check_cost }
}

test "every wait starts and ends at a step where runs were checked" (seed: u32) {
  var rng = random.new(seed)
  is_checked = List.filled_by(11, _ => rng.chance(0.4))
  runs = List.filled_by(rng.below(12), _ => {
    random_run(edit rng).filter(seen => is_checked[seen.step])
  })

  plan = plan_for(profile_of(3, runs), random_stakes(edit rng))
  for step in 0..=10 {
    for level in 0..3 {
      if plan.advise(step, F64(level), :off).wait() is some(steps) {
        expect is_checked[step] and is_checked[step + steps]
      }
    }
  }
}

const canceled = Job { ..late, canceled_at: 3 }

test "canceled runs don't count as having ended like the others" {
  first = plan_for(blank_profile(2), usual_stakes)
  var budget = Budget.new(3_000, 0)
  jobs = List.filled(50, empty) + List.filled(50, canceled)
  runs = match each(some(Exploration.where_unsure), some(Exploration.throughout), none) {
    some(exploration) => jobs.map(job => job.run_on(first, exploration).checkpoints)
    none => jobs.map(job => {
      var run = budget.start(first)
      expect follow(edit run, job) == List.filled(if job == empty { 1 } else { 4 }, Advice.explore)
      budget.close(run)
    })
  }

  plan = plan_for(profile_of(2, runs), usual_stakes)
  step = each(0, 3)
  expect plan.advise(step, 0.0, :off) == :stop(:too_little_evidence)
  expect plan.advise(step, 0.0, :where_unsure) == :explore
}

test "however many runs are canceled, those that went on give the same gain" {
  stakes = Stakes { ..usual_stakes, check_cost: 20 }
  first = plan_for(blank_profile(2), stakes)
  count = each(0, 500, 950)
  jobs = List.filled(1000, empty) + List.filled(count, canceled) + List.filled(1000 - count, late)
  profile = profile_of(2, jobs.map(job => job.run_on(first, :throughout).checkpoints))
  expect plan_for(profile, stakes).advise(0, 0.0, :off) == go(6, 50, 26)

  read_back = json.decode<Profile>(json.encode(profile))
  expect plan_for(read_back, stakes).advise(0, 0.0, :off) == go(6, 50, 26)
}

// What was saved of those runs, with none canceled, before a profile knew which runs had ended.
const saved_without_endings = """
  \{"boundaries":[1],"run_count":2000,"moves":[
  \{"step":0,"from":0,"steps":1,"to":0,"runs":2000},
  \{"step":1,"from":0,"steps":1,"to":0,"runs":2000},
  \{"step":2,"from":0,"steps":1,"to":0,"runs":2000},
  \{"step":3,"from":0,"steps":1,"to":0,"runs":2000},
  \{"step":4,"from":0,"steps":1,"to":0,"runs":2000},
  \{"step":5,"from":0,"steps":1,"to":0,"runs":1000},
  \{"step":5,"from":0,"steps":1,"to":1,"runs":1000},
  \{"step":6,"from":0,"steps":1,"to":0,"runs":1000},
  \{"step":7,"from":0,"steps":1,"to":0,"runs":1000},
  \{"step":8,"from":0,"steps":1,"to":0,"runs":1000},
  \{"step":9,"from":0,"steps":1,"to":0,"runs":1000},
  \{"step":6,"from":1,"steps":1,"to":1,"runs":1000},
  \{"step":7,"from":1,"steps":1,"to":1,"runs":1000},
  \{"step":8,"from":1,"steps":1,"to":1,"runs":1000},
  \{"step":9,"from":1,"steps":1,"to":1,"runs":1000}]}
  """

test "an old saved profile still opens, and can learn more" {
  stakes = Stakes { ..usual_stakes, check_cost: 20 }
  var profile = json.decode<Profile>(saved_without_endings)
  plan = plan_for(profile, stakes)
  expect plan.advise(0, 0.0, :off) == go(6, 50, 26)

  for _ in 0..1000 {
    for job in [empty, late] { profile.learn(job.run_on(plan).checkpoints) }
  }

  :keep_going(wait) = plan_for(profile, stakes).advise(0, 0.0, :off) else panic("it stopped")
  expect wait.steps == 6 and 49.999998 <= wait.gain <= 50
}

// Runs of one computation. Some end by themselves with little, by the step `ended_by`. The rest all
// rise to the best level at the step `rise`, so that's the wait to take.
data Batch { ended: List<Job>, working: List<Job>, ended_by: Size, rise: Size }

// Delay is so cheap that no check inside that wait would pay.
const batch_stakes = Stakes {
  worth: [0, 1, 1000],
  delay: :per_step(0.01),
  deadline: 10,
  check_cost: 2,
}

fn random_batch(edit rng: random.Rng) -> Batch {
  rise = rng.between(2, 7)
  ended_by = rng.between(1, rise - 1)
  ended = List.filled_by(rng.below(20), _ => {
    Job { course: List.filled(rng.between(1, ended_by), 0) + [rng.below(2)] }
  })

  rising = Job { course: List.filled(rise, 0) + List.filled(11 - rise, 2) }
  Batch { ended, working: List.filled(rng.between(1, 20), rising), ended_by, rise }
}

// A plan that has learned what the working runs do.
fn Batch.trained_plan(self, longest_wait: Int? = none) -> Plan {
  profile = profile_of(3, List.filled(10, every_step(@working[0].course)))
  plan_for(profile, Stakes { ..batch_stakes, longest_wait })
}

// What's advised at step 0 once the runs have followed this plan, and have been learned.
fn Batch.advice_after(self, plan: Plan, exploration: Exploration) -> Advice {
  runs = (@ended + @working).map(job => job.run_on(plan, exploration).checkpoints)
  Plan.new(profile_of(3, runs), batch_stakes, min_runs: 1).advise(0, 0.0, :off)
}

// A forecast may round down by a millionth or two at each step.
fn Batch.is_true(self, advice: Advice) -> Bool {
  gained = 1000 * @working.size + @ended.sum(job => job.course[job.course.size - 1])
  mean = F64(gained) / F64(@ended.size + @working.size)
  advice is :keep_going(wait) and wait.steps == @rise and -1e-9 <= mean - F64(wait.gain) <= 2e-5
}

// The runs are checked at every step, or take one wait or several. So they may be canceled, or end,
// inside a wait.
test "canceling any of the working runs changes no gain, and canceling all rules none out" (
  seed: u32,
) {
  var rng = random.new(seed), batch = random_batch(edit rng)
  plan = batch.trained_plan(each(none, 2, 3))
  exploration = each(Exploration.off, :throughout)
  for at in 1..batch.working.size {
    if rng.chance(0.7) { batch.working[at].canceled_at = batch.ended_by }
  }

  expect batch.is_true(batch.advice_after(plan, exploration))

  for edit job in batch.working { job.canceled_at = batch.ended_by }
  expect batch.advice_after(plan, exploration) != :stop(:not_worth_it)
}

test "an occasional overshoot invents no gain" {
  stakes = Stakes { ..usual_stakes, delay: :per_step(5), check_cost: 16 }
  in_vain = Job { course: List.filled(6, 0) }
  var profile = blank_profile(2)
  first = plan_for(profile, stakes)
  for _ in 0..15 {
    for job in [late, in_vain] { profile.learn(job.run_on(first).checkpoints) }
  }

  second = plan_for(profile, stakes)
  expect second.advise(0, 0.0, :off) == go(6, 50, 46)

  for at in 0..1000 {
    overshoot = if at % 20 == 0 { 1 } else { 0 }
    for job in [Job { ..late, overshoot }, in_vain] {
      profile.learn(job.run_on(second).checkpoints)
    }
  }

  expect plan_for(profile, stakes).advise(0, 0.0, :off) == go(6, 50, 46)
}

test "however many of the working runs overshoot, the wait and its gain are the same" (seed: u32) {
  var rng = random.new(seed), batch = random_batch(edit rng)
  chance = rng.float()
  for at in 1..batch.working.size {
    if rng.chance(chance) { batch.working[at].overshoot = rng.between(1, 3) }
  }

  expect batch.is_true(batch.advice_after(batch.trained_plan(), :off))
}

test "runs that are stopped while they're good don't make a longer wait look good" {
  set_time_limit(120s)
  stakes = Stakes { ..usual_stakes, check_cost: 50 }
  brief = Job { course: [0, 0, 0, 1, 0, 0, 0, 0, 0, 0, 0] }
  var profile = blank_profile(2), earned = 0
  for number in 0..2000 {
    plan = plan_for(profile, stakes)
    job = if number % 2 == 0 { late } else { brief }
    run = job.run_on(plan).checkpoints
    profile.learn(run)
    if number >= 1000 {
      expect plan.advise(0, 0.0, :where_unsure) is :keep_going(wait) and wait.steps == 3
      last = run.last() else panic("every run reports")
      earned += 100 * last.quality.to_int_clamped(0, 1) - last.step - 50 * (run.size - 1)
    }
  }

  expect earned == 20_500
}

test "stopped runs don't outvote those that took a wait in vain" {
  count = each(500, 5)
  runs = logs(count, [(0, 0), (6, 0)])
    + logs(count, [(0, 0), (6, 1)])
    + logs(5000, [(0, 0), (3, 1)])
    + logs(5000, [(0, 0), (3, 0), (6, 1)])
  expect plan_for(profile_of(2, runs), Stakes { ..usual_stakes, check_cost: 50 })
      .advise(0, 0.0, :off)
    == go(3, 73.5, 53)
}

test "stopped runs don't outvote those that took a wait and gained" {
  runs = logs(each(1000, 1), [(0, 0), (6, 2)])
    + logs(5000, [(0, 0), (3, 0), (6, 2)])
    + logs(each(0, 5000), [(0, 0), (3, 1)])
  plan =
    plan_for(profile_of(3, runs), Stakes { ..usual_stakes, worth: [0, 10, 100], check_cost: 60 })
  expect plan.advise(0, 0.0, :off) == go(6, 100, 66)
}

// One run in 50 would rise at step 6, and the rest end at once. All are told to stop at step 0.
test "runs that work on after a stop show a true gain, if they all report or finish" {
  stakes = Stakes { ..usual_stakes, delay: :per_step(0.1), check_cost: 1 }
  first = plan_for(blank_profile(2), stakes)
  runs = List.filled_by(1000, number => {
    var run = Run.new(first, :off)
    expect run.report(0, 0.0).wait() is none
    if number % 50 == 0 { _ = run.report(6, 1.0) } else { run.finish(1, 0.0) }
    run.checkpoints
  })

  expect plan_for(profile_of(2, runs), stakes).advise(0, 0.0, :off) == go(6, 2, 1.6)
}

test "in logs that keep only the step and the quality, finished runs don't pass for stopped ones" {
  stakes = Stakes { ..usual_stakes, check_cost: 20 }
  first = plan_for(blank_profile(2), stakes)
  runs = (List.filled(10, empty) + List.filled(10, late)).map(job => {
    job.run_on(first).checkpoints.map(seen => Checkpoint { step: seen.step, quality: seen.quality })
  })

  expect plan_for(profile_of(2, runs), stakes).advise(0, 0.0, :off) == go(6, 50, 26)
}

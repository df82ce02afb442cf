// Where runs explore, what they find, and that exploring ends.

import random

import ./following { learn_by_doing }
import ./helpers {
  blank_profile, costly_checks, every_step, logs, profile_of, six_steps, stakes_until,
}
import ./plan { Advice, Plan }
import ./stakes { Amount }

test "with nothing learned, a run explores if it may, and if it has something to gain" {
  plan = Plan.new(blank_profile(3), stakes_until(4))
  expect plan.advise(0, 0.0, :off) == :stop(:too_little_evidence)
  expect plan.advise(0, 0.0, :where_unsure) == :explore
  expect plan.advise(0, 0.0, :where_unsure).wait() == 1
  expect plan.advise(0, 2.0, :where_unsure) == :stop(:not_worth_it)
  expect plan.advise(0, 2.0, :throughout) == :explore
}

test "a run explores its way to where the evidence runs out" {
  plan = Plan.new(profile_of(3, List.filled(50, every_step([0, 1, 1]))), stakes_until(4))
  expect plan.advise(0, 0.0, :where_unsure) == :explore
}

test "a wait is trusted once enough runs have looked inside it" {
  stakes = Stakes { ..stakes_until(2), check_cost: 1 }
  few = Plan.new(profile_of(3, List.filled(9, every_step([0, 1, 2]))), stakes)
  enough = Plan.new(profile_of(3, List.filled(10, every_step([0, 1, 2]))), stakes)
  expect few.advise(0, 0.0, :where_unsure) == :explore
  expect enough.advise(0, 0.0, :where_unsure) == :keep_going(Wait { steps: 2, gain: 100, cost: 5 })
}

test "long moves don't show what happens inside a wait" {
  stakes = Stakes { ..stakes_until(2), check_cost: 1 }
  (stepped, advice) = each(
    (0, Advice.explore),
    (9, :explore),
    (10, :keep_going(Wait { steps: 2, gain: 100, cost: 5 })),
  )
  profile = profile_of(3, logs(20, [(0, 0), (2, 2)]) + List.filled(stepped, every_step([0, 1, 2])))
  expect Plan.new(profile, stakes).advise(0, 0.0, :where_unsure) == advice
}

test "however late it is, the first run only explores if a better level could repay a step" {
  // Less is better here, and the middle level is exactly one step's cost short of the best.
  stakes = Stakes { worth: [100, 97, 96.999999], delay: :per_step(2), deadline: 40, check_cost: 1 }
  plan = Plan.new(blank_profile(3), stakes)
  for step in 0..40 {
    expect plan.advise(step, 0.0, :where_unsure) == :stop(:not_worth_it)
    expect plan.advise(step, 1.0, :where_unsure) == :stop(:not_worth_it)
    expect plan.advise(step, 2.0, :where_unsure) == :explore
  }
}

test "a stop is looked at again as runs pile up" {
  went_on = List.filled(10, every_step([0, 0]))
  young = profile_of(3, went_on + List.filled(21, every_step([0])))
  older = profile_of(3, went_on + List.filled(22, every_step([0])))
  expect Plan.new(young, stakes_until(1)).advise(0, 0.0, :where_unsure) == :stop(:not_worth_it)
  expect Plan.new(older, stakes_until(1)).advise(0, 0.0, :where_unsure) == :explore
}

test "exploration finds a payoff that old runs always stopped short of, and then ends" {
  var profile = profile_of(3, List.filled(500, every_step([0, 0, 0])))
  course = [0, 0, 0, 0, 0, 2, 2]

  // A profile this big needs 20.
  for _ in 0..20 { _ = learn_by_doing(edit profile, six_steps, course) }
  expect learn_by_doing(edit profile, six_steps, course).checkpoints
      .map(checkpoint => checkpoint.step)
    == [0, 5]
}

// What each of 200 runs is told, starting with nothing learned.
fn train(stakes: Stakes, course: [Int]) -> List<List<Advice>> {
  var profile = blank_profile(stakes.worth.size)
  List.filled_by(200, _ => learn_by_doing(edit profile, stakes, course, min_runs: 10).told)
}

// The runs after the last one that was told to explore, which has to be among the first `most`.
fn after_exploring(told: [List<Advice>], most: Int) -> [List<Advice>] {
  last = told.find_last_where(run => run.has(:explore)) else panic("the first run explores")
  expect last < most
  told[last + 1..]
}

test "with costly checks, runs find out that no wait pays, and then stop at once" {
  stakes = Stakes { worth: [0, 4, 10], delay: :per_step(0.5), deadline: 6, check_cost: 6 }
  told = train(stakes, [0, 1, 1, 1, 1, 1, 1])
  for run in after_exploring(told, 60) { expect run == [:stop(:not_worth_it)] }
}

test "with costly checks, runs find a wait that pays, and go no further" {
  told = train(costly_checks, [0, 1, 2, 2, 2])
  expect told.all(run => run.sum(advice => advice.wait() else 0) <= 2)
  for run in after_exploring(told, 40) {
    expect run == [:keep_going(Wait { steps: 2, gain: 10, cost: 6 }), :stop(:not_worth_it)]
  }
}

test "runs find a wait that pays beyond a shorter one that's known" {
  stakes = Stakes { worth: [0, 0, 6, 10], delay: :per_step(1), deadline: 3, check_cost: 4 }
  for run in after_exploring(train(stakes, [0, 1, 2, 3]), 30) {
    expect run == [:keep_going(Wait { steps: 3, gain: 10, cost: 7 }), :stop(:deadline)]
  }
}

test "a run explores for the sake of an earlier step, but only by default" {
  var profile = profile_of(3, List.filled(10, every_step([0, 1])))
  plan = Plan.new(profile, costly_checks, min_runs: 10)
  expect plan.advise(0, 0.0, :off) == :stop(:too_little_evidence)
  expect plan.advise(1, 1.0, :off) == :stop(:not_worth_it)
  expect learn_by_doing(edit profile, costly_checks, [0, 1, 2, 2, 2], min_runs: 10).told
    == [:explore, :explore, :stop(:not_worth_it)]
}

test "no run explores if no wait could pay from anywhere" {
  plan = Plan.new(blank_profile(2), Stakes { ..costly_checks, worth: [0, 5] }, min_runs: 10)
  expect plan.advise(each(0..4), each(0.0, 1.0), :where_unsure) == :stop(:not_worth_it)
}

// Four levels, in any order of worth. Checks are often costly enough to decide the matter.
fn random_stakes(edit rng: random.Rng, longest_wait: Int?) -> Stakes {
  deadline = rng.between(1, 6)
  Stakes {
    worth: List.filled_by(4, _ => Worth(rng.below(16) - 3)),
    delay: :by_step(List.filled_by(deadline, _ => Amount(rng.below(3)))),
    deadline,
    check_cost: Amount(rng.below(8)),
    longest_wait,
  }
}

fn random_course(edit rng: random.Rng, stakes: Stakes) -> List<Int> {
  List.filled_by(stakes.deadline + 1, _ => rng.below(stakes.worth.size))
}

test "if all runs take one course, at most min_runs times the deadline of them explore" (
  seed: u32,
) {
  var rng = random.new(seed)
  longest_wait: Int? = each(none, 1, 2)
  may_end = each(false, true)
  for _ in 0..10 {
    stakes = random_stakes(edit rng, longest_wait)
    var course = random_course(edit rng, stakes)
    if may_end { course.truncate(rng.between(2, course.size)) }
    min_runs = rng.between(1, 3)
    most = min_runs * stakes.deadline
    var profile = blank_profile(4)
    told =
      List.filled_by(2 * most + 2, _ => learn_by_doing(edit profile, stakes, course, min_runs).told)
    expect told.count(run => run.has(:explore)) <= most
  }
}

// The first runs come from logs, which start, skip and stop anywhere. The stakes keep changing.
test "on one course, every run that explores takes a step that too few runs have taken" (
  seed: u32,
) {
  var rng = random.new(seed)
  course = List.filled_by(7, _ => rng.below(4))
  logged = List.filled_by(rng.below(12), _ => every_step(course).filter(_ => rng.chance(0.5)))
  min_runs = rng.between(1, 3)
  var profile = profile_of(4, logged)
  has_longest_waits = each(false, true)
  for _ in 0..30 {
    missing = missing_steps(profile, min_runs, course)
    stakes = random_stakes(edit rng, if has_longest_waits { rng.between(1, 6) } else { none })
    if learn_by_doing(edit profile, stakes, course, min_runs).told.has(:explore) {
      expect missing_steps(profile, min_runs, course) < missing
    }
  }
}

// How many more single steps it would take for no place on this course to be thin.
fn missing_steps(profile: Profile, min_runs: Int, course: [Int]) -> Int {
  var missing = 0
  for step, level in course {
    singles = profile.moves_from(step, level).filter(move => move.steps == 1)
    missing += max(min_runs - singles.sum(move => move.runs), 0)
  }

  missing
}

// No number of runs is promised here, so the seeds are fixed.
test "exploring ends where runs take several courses, too" {
  var rng = random.new(each(0..150)), profile = blank_profile(4)
  stakes = random_stakes(edit rng, each(none, 1, 2))
  courses = List.filled_by(3, _ => [0] + random_course(edit rng, stakes)[1..])
  told = List.filled_by(
    120,
    _ => learn_by_doing(edit profile, stakes, courses[rng.below(3)], min_runs: 2).told,
  )
  expect not told[90..].any(run => run.has(:explore))
}

test "a place that's open with nothing thin ahead is settled by runs that go on" {
  // The long moves showed no gain. The single steps did, but few of them were followed.
  runs = logs(20, [(0, 0), (2, 0)]) + List.filled(10, every_step([0, 1, 2]))
  var profile = profile_of(3, runs + List.filled(100, every_step([0, 1])))
  stakes = Stakes { ..costly_checks, deadline: 2 }
  told =
    List.filled_by(200, _ => learn_by_doing(edit profile, stakes, [0, 1, 2], min_runs: 10).told)
  for run in after_exploring(told, 21) { expect run[0].wait() == 2 }
}

test "an open place that no run comes to any more doesn't keep the others exploring" {
  // Runs used to start at level 0. That stays open, since nobody followed those that stayed there.
  var profile = profile_of(3, List.filled(12, every_step([0, 0])) + [every_step([0, 1])])
  stakes = Stakes { ..costly_checks, deadline: 2 }
  (went_on, advice) = each((12, Advice.explore), (13, :stop(:not_worth_it)))
  for _ in 0..went_on { profile.learn(every_step([1, 1, 1])) }
  plan = Plan.new(profile, stakes, min_runs: 10)
  expect plan.advise(0, 0.0, :where_unsure) == :explore
  expect plan.advise(1, 1.0, :where_unsure) == advice
}

// At each step, these runs have a 30% chance of rising a level.
pub fn learned_from_chancy_runs(seed: Int) -> Profile {
  var rng = random.new(seed), profile = blank_profile(3)
  for _ in 0..1500 {
    var course: List<Int> = [0]
    for step in 0..6 {
      course.push(min(2, course[step] + if rng.chance(0.3) { 1 } else { 0 }))
    }

    _ = learn_by_doing(edit profile, six_steps, course)
  }

  profile
}

// With this seed, none of the first ten runs that go on from step 5 at level 1 improves.
test "a few unlucky runs don't stop the rest for good" {
  plan = Plan.new(learned_from_chancy_runs(2), six_steps)
  expect plan.advise(5, 1.0, :off) is :keep_going(_)
}

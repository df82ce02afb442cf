import ./backward { Wait }
import ./following { Job, follow }
import ./helpers { blank_profile, every_step, profile_of, six_steps }

test "an exploring run is recorded up to its deadline" {
  plan = Plan.new(blank_profile(3), six_steps)
  var run = Run.new(plan, :throughout)
  _ = follow(edit run, Job { course: [0, 1, 2, 2, 2, 2, 2, 2, 2] })
  expect run.checkpoints == every_step([0, 1, 2, 2, 2, 2, 2])
}

test "a run explores where it's unsure, unless it's told otherwise" {
  plan = Plan.new(blank_profile(3), six_steps)
  var by_default = Run.new(plan), off = Run.new(plan, :off)
  expect by_default.report(0, 0.0) == :explore
  expect by_default.report(1, 2.0) == :stop(:not_worth_it)
  expect off.report(0, 0.0) == :stop(:too_little_evidence) and off.next_check is none
}

test "a run may go on reporting after it's told to stop" {
  plan = Plan.new(blank_profile(3), six_steps)
  var run = Run.new(plan)
  expect run.report(0, 2.0) == :stop(:not_worth_it)
  expect run.report(1, 0.0) == :explore and run.next_check == 2
  expect run.checkpoints == every_step([2, 0])
}

test "a run that overshoots is advised from where it really is" {
  plan = Plan.new(profile_of(3, List.filled(10, every_step([0, 0, 0, 1, 1, 2]))), six_steps)
  var run = Run.new(plan)
  expect run.report(0, 0.0).wait() == 5 and run.next_check == 5
  expect run.report(7, 1.0) == :stop(:deadline) and run.next_check is none
}

test "a report that's refused isn't recorded" {
  plan = Plan.new(blank_profile(3), six_steps)
  var run = Run.new(plan)
  _ = run.report(2, 0.0)
  expect run.report(each(1, 2), 1.0) fails OutOfOrder { previous: 2, .. }
  expect run.report(3, 0.0 / 0.0) fails QualityError.not_a_number
  expect run.finish(3, 0.0 / 0.0) fails QualityError.not_a_number
  expect run.checkpoints.size == 1 and run.next_check == 3
}

test "a run that finishes is recorded like one that stayed at that quality, but is marked" {
  runs = List.filled(each(0, 10), every_step([0, 0, 0, 1, 1, 2]))
  plan = Plan.new(profile_of(3, runs), six_steps)
  exploration = each(Exploration.all)
  var finished = Run.new(plan, exploration), stayed = Run.new(plan, exploration)
  may_work = finished.report(0, 0.0).wait() is not none
  finished.finish(if may_work { 1 } else { 0 }, 1.0)
  _ = follow(edit stayed, Job { course: [0, 1, 1, 1, 1, 1, 1] })
  expect finished.checkpoints == stayed.checkpoints.map(seen => Checkpoint {
    ..seen,
    ended_at: if seen.step > 0 { 1 } else { none },
  })
}

test "a run that finishes late isn't credited with finishing sooner" {
  plan = Plan.new(blank_profile(3), six_steps)
  var run = Run.new(plan)
  _ = run.report(0, 0.0)
  run.finish(4, 2.0)
  expect run.checkpoints.map(checkpoint => checkpoint.step) == [0, 4]
}

test "finishing a run that was stopped doesn't show that it had stopped improving" {
  plan = Plan.new(blank_profile(3), six_steps)
  var run = Run.new(plan, :off)
  _ = run.report(0, 1.0)
  _ = run.report(1, 1.0)
  run.finish(each(0, 1), 1.0)
  expect run.checkpoints == every_step([1, 1]) and run.next_check is none
}

test "a run that works on after a stop and finishes is recorded from where it finished" {
  plan = Plan.new(blank_profile(3), six_steps)
  var run = Run.new(plan, :off)
  _ = run.report(0, 1.0)
  step = each(1, 9)
  expect run.finish(step, 0.0 / 0.0) fails QualityError.not_a_number
  run.finish(step, 1.0)
  expect run.checkpoints == every_step([1]) + [Checkpoint { step, quality: 1.0, ended_at: step }]
  expect run.next_check is none
}

test "runs that go on after a stop are learned from, even those that end by themselves" {
  // The caller ignores the advice. Every other search ends at step 3, with the best answer.
  var profile = blank_profile(3)
  plan = Plan.new(profile, six_steps)
  for job in 0..100 {
    var run = Run.new(plan, :off)
    ends = job % 2 == 0
    for step in 0..if ends { 3 } else { 7 } { _ = run.report(step, 0.0) }
    if ends { run.finish(3, 2.0) }
    profile.learn(run.checkpoints)
  }

  expect Plan.new(profile, six_steps).advise(0, 0.0, :off)
    == :keep_going(Wait { steps: 3, gain: 50, cost: 5 })
}

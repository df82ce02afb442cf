// What stopped runs do to the forecast of a wait, before any cost is counted.

import random

import ponder { Checkpoint, Profile, Worth }

import ../../src/forecast { plain_forecasts }
import ../../src/helpers { Digit, blank_profile, every_step, log, logs, profile_of }

test "runs that were stopped don't water down the ones that went on" {
  var profile = blank_profile(3)
  profile.learn(every_step([0, 1, 2]))
  for _ in 0..99 { profile.learn(every_step([0, 1])) }
  expect plain_forecasts(profile, :cautious, 1, 2, [0, 10, 100])[2][0] == 100
}

// Every run takes the same course. A byte's bits say at which steps one was looked at, so runs
// start, skip and stop anywhere.
test "a wait that some run saw through is forecast exactly, however the rest were stopped" (
  course: [Digit; 8],
  looks: List<u8>,
) {
  full = every_step(course.map(level => Int(level)))
  runs = looks.map(bits => full.filter(seen => (Int(bits) >> seen.step) & 1 == 1))
  profile = profile_of(10, runs)
  values = List.filled_by(10, level => Worth(level))
  for run in runs {
    for at, end in run {
      rows = plain_forecasts(profile, :cautious, 1, end.step, values)
      for start in run[..at] {
        expect rows[end.step - start.step][course[start.step]] == values[course[end.step]]
      }
    }
  }
}

// The copies show nothing new but their stop, so only the rounding may change. Every run starts at
// step 0, since a copy that was stopped as it started would leave no trace. `min_runs` is one that
// the copies can't bring a length of move up to.
test "copies of the runs that are stopped at any step change no forecast" (seed: u32) {
  var rng = random.new(seed)
  runs = List.filled_by(rng.between(1, 12), _ => {
    every_step(List.filled_by(rng.between(1, 8), _ => rng.below(3)))
      .filter(seen => seen.step == 0 or rng.chance(0.6))
  })

  stop = rng.below(8)
  stopped = runs.map(run => run.filter(seen => seen.step <= stop))
  before = profile_of(3, runs)
  after = profile_of(3, runs + List.filled(rng.between(1, 30), stopped).flat_map(copies => copies))
  min_runs = each(1, 1000)
  for look in 0..9 {
    expected = plain_forecasts(before, :cautious, min_runs, look, [0, 10, 100])
    for wait, row in plain_forecasts(after, :cautious, min_runs, look, [0, 10, 100]) {
      for level, value in row { expect -0.0001 <= value - expected[wait][level] <= 0.0001 }
    }
  }
}

// Every run went on past the stop, so no copy saw the wait through, or got as far as a run that's
// guessed about. The last `min_runs` is above the number of runs.
test "with any min_runs, copies that were stopped inside a wait don't change its forecast" (
  seed: u32,
) {
  var rng = random.new(seed)
  for _ in 0..10 {
    look = rng.between(2, 8)
    stop = rng.below(look)
    runs = List.filled_by(rng.between(1, 12), _ => {
      again = rng.between(stop + 1, look)
      every_step([0] + List.filled_by(rng.between(again, look + 1), _ => rng.below(3)))
        .filter(seen => seen.step == 0 or seen.step == again or rng.chance(0.4))
    })

    stopped = runs.map(run => run.filter(seen => seen.step <= stop))
    before = profile_of(3, runs)
    after = profile_of(3, runs + List.filled(rng.between(1, 8), stopped).flat_map(each => each))
    for min_runs in 1..=after.run_count + 1 {
      change = from_start(after, min_runs, look, [0, 10, 100])
        - from_start(before, min_runs, look, [0, 10, 100])
      expect -0.00001 <= change <= 0.00001
    }
  }
}

// The forecast for one wait from level 0 at step 0.
fn from_start(profile: Profile, min_runs: Int, look: Size, worth: [Worth]) -> Worth {
  plain_forecasts(profile, :cautious, min_runs, look, worth)[look][0]
}

// Each of some courses is run once with a single wait. Copies of them all are checked inside it
// too, and are stopped by their step and level, as a plan would stop them. Nobody saw a step after
// the wait, so a longer one is forecast the same.
test "a wait is forecast as the runs that took it show, wherever others like them were stopped" (
  seed: u32,
) {
  var rng = random.new(seed)
  wait = rng.between(2, 7)
  worth = List.filled_by(3, _ => Worth(rng.below(200) - 50))
  courses = List.filled_by(rng.between(1, 8), _ => {
    every_step([0] + List.filled_by(wait, _ => rng.below(3)))
  })

  var runs = courses.map(course => course.filter(seen => seen.step % wait == 0))
  is_checked = List.filled_by(wait + 1, step => step % wait == 0 or rng.chance(0.5))
  stops = courses.flat_map(course => course.filter(seen => seen.step > 0 and rng.chance(0.2)))
  copies = rng.between(1, 30)
  for course in courses {
    checked = course.filter(seen => is_checked[seen.step])
    last = checked.find_where(seen => stops.has(seen)) else checked.size
    runs.append(List.filled(copies, copy checked.first_items(last + 1)))
  }

  total = courses.sum(course => F64(worth[course[wait].quality.to_int_clamped(0, 2)]))
  look = wait + each(0, 1, 3)
  found = plain_forecasts(profile_of(3, runs), :cautious, 1, look, worth)[look][0]
  expect -1e-9 <= total / F64(courses.size) - F64(found) <= 1e-5
}

test "one stopped run doesn't silence the many that went on beside it" {
  stepped = List.filled(99, every_step([0, 0, 1])) + [every_step([0, 1])]
  expect plain_forecasts(profile_of(2, stepped + [log([(0, 0), (2, 0)])]), :cautious, 1, 2, [
    0, 100,
  ])[2][0] == 98.01
}

test "one long move that showed nothing doesn't end the hope for runs that were stopped" {
  profile = profile_of(2, List.filled(9, every_step([0, 0])) + [log([(0, 0), (2, 0)])])
  expect plain_forecasts(profile, :hopeful(10), 10, 2, [0, 10])[2][0] == 9
}

test "it takes min_runs runs to show that stopped ones would have lost what they had" {
  stepped = List.filled(10, every_step([0, 1])) + List.filled(10, every_step([0, 0, 0]))
  profile = profile_of(2, stepped + logs(10, [(0, 0), (2, 0)]))
  (min_runs, mean) = each((10, Worth(0)), (11, Worth(25)))
  expect plain_forecasts(profile, :cautious, min_runs, 2, [0, 100])[2][0] == mean
}

// Half of these runs are stopped at level 1 at the step `stop`, and the rest get there by `end`.
fn stopped_while_good(stop: Size, end: Size) -> List<List<Checkpoint>> {
  logs(200, [(0, 0), (stop, 1)]) + logs(200, [(0, 0), (stop, 0), (end, 1)])
}

// A run from level 0 that's checked at these steps, and is never at a place of the runs above.
fn other_run(edit rng: random.Rng, steps: [Size]) -> List<Checkpoint> {
  every_step([0]) + steps.map(step => Checkpoint { step, quality: F64(rng.between(2, 3)) })
}

// A few runs go on or end by themselves. Others are canceled at any level, no later than the good
// ones were stopped. So no `min_runs` above those few may lower the guess more than 200 does.
test "runs that were stopped no later than those guessed about never make up min_runs" (seed: u32) {
  var rng = random.new(seed)
  stop = rng.between(2, 5)
  canceled_at = rng.between(1, stop)
  early = List<Size>
    .filled_by(canceled_at, at => at + 1)
    .filter(step => step == canceled_at or rng.chance(0.5))
  went_on = List.filled_by(rng.between(1, 9), _ => {
    later = List<Size>.filled_by(8 - stop, at => stop + 1 + at).filter(_ => rng.chance(0.5))
    var run = other_run(edit rng, early + later)
    if rng.chance(0.2) { run[run.size - 1].ended_at = run[run.size - 1].step }
    run
  })

  canceled = List.filled_by(rng.between(1, 100), _ => other_run(edit rng, early))
  profile = profile_of(4, stopped_while_good(stop, rng.between(stop + 1, 8)) + went_on + canceled)
  worth: List<Worth> = [0, 100, Worth(rng.below(101)), Worth(rng.below(101))]
  for look in 1..10 {
    expect from_start(profile, went_on.size + 1, look, worth)
      == from_start(profile, 200, look, worth)
  }
}

// These runs have nothing, and are last seen anywhere after the good ones were stopped. Runs of
// either kind may then go further, and others are canceled at step 1.
test "min_runs runs that were seen after those guessed about lower the guess in full" (seed: u32) {
  var rng = random.new(seed)
  stop = rng.between(2, 4)
  end = rng.between(stop + 1, 7)
  went_on = List.filled_by(rng.between(1, 12), _ => {
    seen = rng.between(stop + 1, end)
    again: List<(Size, Int)> = if rng.chance(0.2) { [(rng.between(seen + 1, 10), 2)] } else { [] }
    log([(0, 0), (1, 2), (seen, 2)] + again)
  })

  further = logs(rng.below(30), [(0, 0), (stop, 0), (end, 1), (rng.between(end + 1, 10), 1)])
  canceled = logs(rng.below(100), [(0, 0), (1, 2)])
  profile = profile_of(3, stopped_while_good(stop, end) + further + went_on + canceled)
  for look in end..=10 {
    expect from_start(profile, went_on.size, look, [0, 100, 0])
      == from_start(profile, 1, look, [0, 100, 0])
  }
}

import random

import ./helpers { every_step, profile_of }
import ./profile { Checkpoint }

test "a run continues only if the gain is more than the cost" {
  profile = profile_of(2, [every_step([0, 0]), every_step([0, 1])])
  stakes = Stakes { worth: [0, 10], delay: :per_step(4), deadline: 1, check_cost: 0.999999 }
  expect best_waits(profile, stakes, :cautious, min_runs: 1)[0]
    == [Wait { steps: 1, gain: 5, cost: 4.999999 }, none]
  expect best_waits(profile, Stakes { ..stakes, check_cost: 1 }, :cautious, min_runs: 1)[0]
    == [none, none]
}

test "a run crosses a plateau, unless the payoff is after the deadline" {
  profile = profile_of(2, [every_step([0, 0, 0, 0, 1])])
  stakes = Stakes { worth: [0, 10], delay: :per_step(1), deadline: 4 }
  expect best_waits(profile, stakes, :cautious, min_runs: 1)[0][0]
    == Wait { steps: 1, gain: 7, cost: 1 }
  expect best_waits(profile, Stakes { ..stakes, deadline: 3 }, :cautious, min_runs: 1)[0][0] is none
}

test "costly checks make for longer waits" {
  profile = profile_of(2, [every_step([0, 1, 1, 1, 1]), every_step([0, 0, 0, 0, 1])])
  stakes = Stakes { worth: [0, 100], delay: :per_step(1), deadline: 4, check_cost: 2.9 }
  expect best_waits(profile, stakes, :cautious, min_runs: 1)[0][0]?.steps == 1
  expect best_waits(
    profile,
    Stakes { ..stakes, check_cost: 3.1 },
    :cautious,
    min_runs: 1,
  )[0][0]?.steps == 4
}

test "a run stops where delay becomes costly" {
  profile = profile_of(4, [every_step([0, 1, 2, 3])])
  stakes = Stakes { worth: [0, 10, 20, 30], delay: :by_step([1, 1, 11]), deadline: 3 }
  waits = best_waits(profile, stakes, :cautious, min_runs: 1)
  expect waits[1][1] is not none and waits[2][2] is none
}

test "a run stops before its quality falls" {
  profile = profile_of(3, [every_step([0, 2, 1])])
  waits = best_waits(
    profile,
    Stakes { worth: [0, 5, 9], delay: :per_step(0), deadline: 2 },
    :cautious,
    min_runs: 1,
  )
  expect waits[0][0] == Wait { steps: 1, gain: 9, cost: 0 } and waits[1][2] is none
}

test "the largest amounts don't overflow" {
  profile = profile_of(2, [every_step([0, 0, 1])])
  worth: List<Worth> = [-1_000_000_000_000, 1_000_000_000_000]
  free = Stakes { worth, delay: :per_step(0), deadline: 3 }
  expect best_waits(profile, free, :cautious, min_runs: 1)[0][0]?.gain == 2_000_000_000_000
  ruinous = Stakes { ..free, delay: :per_step(9_000_000_000_000), check_cost: 9_000_000_000_000 }
  expect best_waits(profile, ruinous, :cautious, min_runs: 1)[0][0] is none
}

// A slow model, in floats, that reads the runs themselves and tries every wait from the top down.
// It covers only a `min_runs` of 1, the cautious stance, no longest wait, and no runs that end by
// themselves. The model in ponder.tests covers the rest.
data Model { runs: List<List<Checkpoint>>, worth: List<F64>, delay: List<F64>, check: F64 }

fn Model.value(self, step: Int, level: Int) -> F64 {
  var best = @worth[level]
  for look in step + 1..=@delay.size { best = max(best, @value_of_waiting(step, level, look)) }
  best
}

fn Model.value_of_waiting(self, step: Int, level: Int, look: Int) -> F64 {
  values = List.filled_by(@worth.size, each => @value(look, each))
  @mean(step, level, look, values) - @delay[step..look].sum() - @check
}

// The step and level of each run's next checkpoint after this one, if that came by the step `look`.
fn Model.sequels(self, step: Int, level: Int, look: Int) -> List<(Int, Int)> {
  @runs.filter_map(run => {
    next = try run.get(try run.find(Checkpoint { step, quality: F64(level) }) + 1)
    if next.step <= look { (next.step, next.quality.to_int_clamped(0, 2)) } else { none }
  })
}

// The chance that a run from here goes on to be checked at the step `end`.
fn Model.chance_of_check(self, step: Int, level: Int, end: Int) -> F64 {
  if step == end { return 1.0 }
  here = Checkpoint { step, quality: F64(level) }
  arrived = @runs.count(run => run.has(here) and run.first() != here)
  left = @runs.count(run => run.has(here) and run.last() != here)
  @sequels(step, level, end).sum(next => {
    @chance_of_check(next.0, next.1, end) / F64(max(arrived, left))
  })
}

// The mean for the moves of some lengths, and how many steps of the wait they leave unseen.
// `weight` is how many of their runs go on to be checked at each step.
data Blend { mean: F64, unseen: F64, weight: List<F64> }

fn Blend.furthest(self) -> Int {
  @weight.find_last_where(runs => runs > 0.0) else panic("it has runs")
}

fn Model.blend(self, step: Int, level: Int, look: Int, values: [F64]) -> Blend? {
  spread = (@worth.max() else 0.0) - (@worth.min() else 0.0)
  var so_far: Blend? = none
  for end in reverse step + 1..look + 1 {
    alike = @sequels(step, level, look).filter(next => next.0 == end)
    if alike.is_empty() { continue }
    var one = Blend {
      mean: alike.sum(next => @mean(end, next.1, look, values)) / F64(alike.size),
      unseen: alike.sum(next => @unseen(end, next.1, look, values)) / F64(alike.size),
      weight: List.filled_by(look + 1, at => alike.sum(next => @chance_of_check(end, next.1, at))),
    }

    if so_far is some(longer) {
      var other = copy longer
      if one.unseen < other.unseen { swap(edit one, edit other) }
      explained = (one.unseen - other.unseen) * spread
      one.mean += (other.mean - one.mean).clamp(-explained, explained)
      at = max(one.furthest(), other.furthest())
      weight = List.filled_by(look + 1, each => one.weight[each] + other.weight[each])
      mean = (one.weight[at] * one.mean + other.weight[at] * other.mean) / weight[at]
      one = Blend { mean, unseen: other.unseen, weight }
    }

    so_far = one
  }

  so_far
}

fn Model.mean(self, step: Int, level: Int, look: Int, values: [F64]) -> F64 {
  if step == look { return values[level] }
  @blend(step, level, look, values)?.mean else @worth[level]
}

fn Model.unseen(self, step: Int, level: Int, look: Int, values: [F64]) -> F64 {
  @blend(step, level, look, values)?.unseen else F64(look - step)
}

fn random_run(edit rng: random.Rng) -> List<Checkpoint> {
  var run = List<Checkpoint>(), step: Size = 0
  for _ in 0..rng.below(7) {
    run.push(Checkpoint { step, quality: F64(rng.below(3)) })
    step += if rng.chance(0.7) { 1 } else { 2 + rng.below(2) }
  }

  run
}

test "the table agrees with a model that tries every wait" (seed: u32) {
  var rng = random.new(seed), runs = List<List<Checkpoint>>()
  for _ in 0..rng.below(12) { runs.push(random_run(edit rng)) }
  deadline = rng.below(5)
  worth: List<Worth> = List.filled_by(3, _ => Worth(rng.below(60) - 20))
  delay = List.filled_by(deadline, _ => rng.below(4))
  check = rng.below(4)

  stakes = Stakes {
    worth,
    delay: :by_step(delay.map(cost => Amount(cost))),
    deadline,
    check_cost: Amount(check),
  }

  waits = best_waits(profile_of(3, runs), stakes, :cautious, min_runs: 1)
  model = Model {
    runs,
    worth: worth.map(each => F64(each)),
    delay: delay.map(cost => F64(cost)),
    check: F64(check),
  }

  // The table may round down by a millionth at each step, and never rounds up.
  for step in 0..=deadline {
    for level in 0..3 {
      found = F64(value(worth[level], waits[step][level]))
      expect -1e-9 <= model.value(step, level) - found <= 4e-6
      if waits[step][level] is some(wait) {
        expect -1e-9 <= model.value_of_waiting(step, level, step + wait.steps) - found <= 4e-6
      }
    }
  }
}

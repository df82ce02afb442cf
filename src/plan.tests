import json
import ./stakes { Amount, Cost, Worth }

import ./profile { Checkpoint, SavedMove, SavedProfile }
import ./helpers { blank_profile, every_step, log, logs, profile_of, stakes_until }

test "advice says how long to wait, and why" {
  plan = Plan.new(profile_of(3, [every_step([0, 1, 2])]), stakes_until(2))
  expect plan.advise(0, 0.5, :off) == :keep_going(Wait { steps: 1, gain: 98, cost: 2 })
  expect plan.advise(0, 0.5, :off).wait() == 1
  expect plan.advise(1, 2.0, :off) == :stop(:not_worth_it)
  expect plan.advise(1, 2.0, :off).wait() is none
}

test "a long wait reaches the caller whole" {
  // Only the last step brings a gain, so any shorter wait would be paid for in vain.
  steps = each(2, 13, 70)
  profile = profile_of(3, List.filled(10, every_step(List.filled(steps, 0) + [2])))
  stakes = Stakes { worth: [0, 1, 100], delay: :per_step(1), deadline: steps, check_cost: 29 }
  advice = Plan.new(profile, stakes).advise(0, 0.0, each(Exploration.off, :where_unsure))
  expect advice == :keep_going(Wait { steps, gain: 100, cost: Amount(steps + 29) })
  expect advice.wait() == steps
}

test "of two waits that pay equally, the shorter is taken" {
  profile = profile_of(3, [every_step([0, 0, 2, 2])])
  stakes = Stakes { worth: [0, 1, 100], delay: :per_step(0), deadline: 3, check_cost: 1 }
  expect Plan.new(profile, stakes).advise(0, 0.0, :off).wait() == 2
}

test "a run stops at its deadline, and however late it reports" {
  plan = Plan.new(profile_of(3, [every_step([0, 0, 0, 2])]), stakes_until(2))
  expect plan.advise(each(2, 3, 1 << 56), 0.0, each(Exploration.all)) == :stop(:deadline)
  expect Plan.new(blank_profile(3), stakes_until(0)).advise(0, 0.0, :off) == :stop(:deadline)
}

test "thin evidence inside a long wait keeps it from being ruled out" {
  // Step 0 is well known. Checks cost so much that only one wait, with none inside it, could pay.
  known = each(1, 3)
  stakes = Stakes { worth: [0, 1, 100], delay: :per_step(1), deadline: 4, check_cost: 60 }
  cut_short = profile_of(3, List.filled(10, every_step(List.filled(known + 1, 0))))
  expect Plan.new(cut_short, stakes).hopes[0][0]?.steps == known + 1
  expect Plan.new(cut_short, stakes).advise(0, 0.0, :off) == :stop(:too_little_evidence)
  expect Plan.new(cut_short, stakes).advise(0, 0.0, :where_unsure) == :explore
}

test "thin evidence doesn't matter where even the best level would only cover the cost" {
  profile = profile_of(3, List.filled(10, every_step([0, 0, 0])))
  stakes = Stakes { worth: [0, 1, 100], delay: :per_step(30), deadline: 4, check_cost: 10 }
  expect Plan.new(profile, stakes).advise(0, 0.0, :off) == :stop(:not_worth_it)
  expect Plan.new(profile, Stakes { ..stakes, check_cost: 9.999999 }).advise(0, 0.0, :off)
    == :stop(:too_little_evidence)
}

// The advice at step 0, before and after the best turns out to follow the thin place where 100 runs
// like `risers` ended.
fn before_and_after_good_news(risers: List<Checkpoint>) -> (Advice, Advice) {
  stakes = Stakes { worth: [0, 0, 100], delay: :per_step(20), deadline: 3 }
  runs = List.filled(100, risers)
    + List.filled(90, every_step([0, 0, 0]))
    + List.filled(10, every_step([0, 0, 0, 0]))
  news = logs(100, [(2, 1), (3, 2)])
  (
    Plan.new(profile_of(3, runs), stakes, min_runs: 10).advise(0, 0.0, :off),
    Plan.new(profile_of(3, runs + news), stakes, min_runs: 10).advise(0, 0.0, :off),
  )
}

test "good news from a thin place doesn't overturn :not_worth_it" {
  expect before_and_after_good_news(every_step([0, 0, 1]))
    == (:stop(:not_worth_it), :stop(:not_worth_it))
}

// This is the limit that README.md gives.
test "good news can overturn :not_worth_it where moves of several lengths leave one place" {
  expect before_and_after_good_news(log([(0, 0), (2, 1)]))
    == (:stop(:not_worth_it), :keep_going(Wait { steps: 3, gain: 90.90909, cost: 60 }))
}

test "any amounts can be planned for, with the most runs that can be read" (
  worth: [Worth; 2],
  delay: Cost,
  check_cost: Cost,
) {
  moves = [1, 2].map(steps => SavedMove { step: 0, from: 0, steps, to: 1, runs: 1 << 55 })
  saved = SavedProfile { boundaries: [1.0], run_count: 1 << 56, moves }
  profile = json.decode<Profile>(json.encode(saved))
  stakes = Stakes { worth: copy worth[..], delay: :per_step(delay), deadline: 3, check_cost }
  pays = i128(worth[1].units) - worth[0].units > i128(delay.units) + check_cost.units
  expect Plan.new(profile, stakes).advise(0, 0.0, :off).wait() == if pays { some(1) } else { none }
}

test "stakes that don't fit the scale, and NaN, are refused" {
  expect Plan.new(blank_profile(2), stakes_until(1)) fails :worth_count(3, 2)
  expect Plan.new(blank_profile(3), stakes_until(1))
    .advise(0, 0.0 / 0.0, :off) fails QualityError.not_a_number
}

test "a deadline that's too far off is refused, with the deadline and the limit" {
  deadline = each(1_000_000_000_000, 10_001)
  stakes = Stakes { worth: [0], delay: :per_step(1), deadline }
  var message = ""
  _ = Plan.new(blank_profile(1), stakes) catch e { message = "{e}" }
  expect message.words().has("{deadline}") and message.words().has("10000")
  expect message.contains("longer steps")
}

test default_min_runs {
  0         => 10
  31        => 10
  32        => 12
  63        => 12
  64        => 14
  4095      => 24
  4096      => 26
  1_000_000 => 40
  1 << 56   => 114
}

test "a large profile needs more runs to rule out a wait, unless the number is fixed" {
  (went_on, reason) = each((25, Reason.too_little_evidence), (26, Reason.not_worth_it))
  runs = List.filled(went_on, every_step([0, 0])) + List.filled(5000, every_step([0]))
  profile = profile_of(3, runs)
  expect Plan.new(profile, stakes_until(1)).advise(0, 0.0, :off) == :stop(reason)
  expect Plan.new(profile, stakes_until(1), min_runs: 5).advise(0, 0.0, :off)
    == :stop(:not_worth_it)
}

test "a plan prints as its stopping table" {
  plan =
    Plan.new(profile_of(3, [every_step([0, 1, 2])]), Stakes { ..stakes_until(2), check_cost: 1 })
  expect "{plan}".lines() == [
    "step  L0  L1  L2",
    "   0   2   ?   .",
    "   1   ?   1   .",
    "   2   .   .   .",
  ]
}

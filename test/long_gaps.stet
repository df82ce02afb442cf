// Planning takes about as long on logs with long gaps as on as many logs with short ones.

import random

import ponder { Checkpoint, Plan, Profile, Scale, Stakes, Wait }

const stakes = Stakes { worth: [0, 100_000], delay: :per_step(1), deadline: 4_000, check_cost: 2 }

// One log starts at each step of the first half, and rises over a gap of that step's length.
fn learned(gap_from: fn(Int) -> Int) -> Profile {
  var profile = Profile.new(Scale.new([1.0]))
  for step in 0..stakes.deadline / 2 {
    profile.learn([
      Checkpoint { step, quality: 0.0 },
      Checkpoint { step: step + gap_from(step), quality: 1.0 },
    ])
  }

  profile
}

fn time_to_plan(profile: Profile) -> Duration {
  start = Clock.monotonic()
  _ = Plan.new(profile, stakes)
  Clock.monotonic() - start
}

// Other work on the machine can slow any one try, so one in three has to be quick enough.
fn is_quick(name: Str, profile: Profile) -> Bool {
  for _ in 0..3 {
    short = time_to_plan(learned(_ => 1))
    long = time_to_plan(profile)
    Console.print("{name}: {long}, against {short} with gaps of 1")
    if long <= short * 2 { return true }
  }

  false
}

fn main() -> u8 {
  halfway = learned(_ => 2_000)
  advice = Plan.new(halfway, stakes, min_runs: 10).advise(0, 0.0, :off)
  Console.print("{advice}")
  if advice != :keep_going(Wait { steps: 2_000, gain: 100_000, cost: 2_002 }) { return 1 }

  var rng = random.new(1)
  are_quick = [
    is_quick("gaps of 2,000", halfway),
    is_quick("gaps of 500", learned(_ => 500)),
    is_quick("gaps that all end at step 2,000", learned(step => 2_000 - step)),
    is_quick("random gaps", learned(_ => rng.between(1, 2_000))),
  ]

  if are_quick.has(false) { 1 } else { 0 }
}

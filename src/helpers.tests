// The stakes, logs and profiles that several test files use.

import ./backward { Wait }
import ./plan { Advice, Plan }
import ./profile { Checkpoint, Profile }
import ./scale { Scale }
import ./stakes { Amount, Stakes }

pub type Digit = Int where 0 <= it <= 9

pub const usual_stakes = Stakes {
  worth: [0, 100],
  delay: :per_step(1),
  deadline: 10,
  check_cost: 2,
}

pub const six_steps = Stakes {
  worth: [0, 10, 100],
  delay: :per_step(1),
  deadline: 6,
  check_cost: 2,
}

pub fn stakes_until(deadline: Size) -> Stakes {
  Stakes { worth: [0, 1, 100], delay: :per_step(2), deadline }
}

// From level 1, no level could repay another step and its check. A step's price is 5, and a
// budget's hold is 20.
pub const costly_checks = Stakes {
  worth: [0, 5, 10],
  delay: :per_step(1),
  deadline: 4,
  check_cost: 4,
}

pub fn go(steps: Size, gain: Amount, cost: Amount) -> Advice {
  :keep_going(Wait { steps, gain, cost })
}

// A profile in which the qualities 0, 1, 2 and so on are also the levels.
pub fn blank_profile(levels: Size) -> Profile {
  Profile.new(Scale.new(List.filled_by(levels - 1, at => F64(at + 1))))
}

// A run that was looked at on every step, from step 0.
pub fn every_step(levels: [Int]) -> List<Checkpoint> {
  List.filled_by(levels.size, step => Checkpoint { step, quality: F64(levels[step]) })
}

// A run that was looked at on these steps, and was at these levels.
pub fn log(seen: [(Size, Int)]) -> List<Checkpoint> {
  seen.map(((step, level)) => Checkpoint { step, quality: F64(level) })
}

pub fn logs(count: Size, seen: [(Size, Int)]) -> List<List<Checkpoint>> {
  List.filled(count, log(seen))
}

pub fn profile_of(levels: Size, runs: [List<Checkpoint>]) -> Profile {
  var profile = blank_profile(levels)
  for run in runs { profile.learn(run) }
  profile
}

// A plan whose `min_runs` stays at 10, however many runs there are.
pub fn plan_for(profile: Profile, stakes: Stakes = usual_stakes) -> Plan {
  Plan.new(profile, stakes, min_runs: 10)
}

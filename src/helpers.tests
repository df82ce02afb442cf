import ./profile { Checkpoint, Profile }
import ./scale { Scale }

// A profile in which the qualities 0, 1, 2 and so on are also the levels.
pub fn blank_profile(levels: Size) -> Profile {
  Profile.new(Scale.new(List.filled_by(levels - 1, at => F64(at + 1))))
}

// A run that was looked at on every step, from step 0.
pub fn every_step(levels: [Int]) -> List<Checkpoint> {
  List.filled_by(levels.size, step => Checkpoint { step, quality: F64(levels[step]) })
}

// This many copies of one log, which is given as steps and levels.
pub fn logs(count: Size, seen: [(Size, Int)]) -> List<List<Checkpoint>> {
  List.filled(count, seen.map(((step, level)) => Checkpoint { step, quality: F64(level) }))
}

pub fn profile_of(levels: Size, runs: [List<Checkpoint>]) -> Profile {
  var profile = blank_profile(levels)
  for run in runs { profile.learn(run) }
  profile
}

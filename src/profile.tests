import json

import ./helpers { blank_profile, every_step, log, profile_of }

test "runs that made the same move are counted together" {
  var profile = blank_profile(3)
  profile.learn(every_step([0, 1]))
  profile.learn(every_step([0, 0]))
  profile.learn(every_step([0, 1]))
  expect profile.moves_from(0, 0)
    == [Move { steps: 1, level: 1, runs: 2 }, Move { steps: 1, level: 0, runs: 1 }]
}

test "a long wait is one move, with no guess at the steps inside it" {
  var profile = blank_profile(3)
  profile.learn([Checkpoint { step: 2, quality: 2.5 }, Checkpoint { step: 9, quality: 1.0 }])
  expect profile.moves_from(2, 2) == [Move { steps: 7, level: 1, runs: 1 }]
  expect profile.moves.size == 1
}

test "the longest moves come first, in whatever order they were learned" (gaps: List<u8>) {
  var profile = blank_profile(1)
  for gap in gaps { profile.learn(log([(0, 0), (Int(gap) + 1, 0)])) }

  expect profile.moves_from(0, 0).map(move => -move.steps).is_sorted()
}

test "nothing is recorded from where a run stopped" {
  var profile = blank_profile(3)
  profile.learn(every_step([0, 1]))
  expect profile.moves_from(each(1..5), 1).is_empty()
}

// A run that was at level 0 on step 2, was checked again on steps 8 and 9, and had ended by then.
fn ended_at(step: Size) -> List<Checkpoint> {
  filled: List<Checkpoint> =
    [8, 9].map(due => Checkpoint { step: due, quality: 1.0, ended_at: step })
  [Checkpoint { step: 2, quality: 0.0 }] + filled
}

test "a run that ended by itself makes one move, which says when it ended" {
  (step, ended_after) = each((0, 1), (2, 1), (3, 1), (5, 3), (8, 6), (20, 6))
  profile = profile_of(2, [ended_at(step)])
  expect profile.moves_from(2, 0) == [Move { steps: 6, level: 1, runs: 1, ended_after }]
  expect profile.moves.size == 1 and profile.arrivals_at(8, 1) == 0
}

test "runs that ended are saved, and counted apart from those that worked on" {
  working = ended_at(0).map(seen => Checkpoint { ..seen, ended_at: none })
  profile = profile_of(2, [ended_at(3), working, ended_at(8), ended_at(3)])
  expect profile.moves_from(2, 0).map(move => (move.steps_worked(), move.runs))
    == [(6, 1), (6, 1), (1, 2)]
  expect json.decode<Profile>(json.encode(profile)) == profile
}

test "a run with fewer than two checkpoints makes no move" {
  var profile = blank_profile(3)
  profile.learn([])
  profile.learn(every_step([1]))
  expect profile.moves.is_empty() and profile.run_count == 1
}

test "a run with a bad checkpoint is refused whole" {
  var profile = blank_profile(3)
  good = every_step([0, 1, 2])
  step = each(1, 2)
  expect profile.learn(good + [Checkpoint { step, quality: 2.0 }]) fails OutOfOrder {
    previous: 2,
    ..,
  }

  expect profile.learn(
    good + [Checkpoint { step: 3, quality: 0.0 / 0.0 }]
  ) fails QualityError.not_a_number
  expect profile == blank_profile(3)
}

const saved =
  `{"boundaries":[1,2],"run_count":2,"moves":[{"step":0,"from":0,"steps":1,"to":2,"runs":2}]}`

test "a profile is saved as its boundaries and its moves" {
  profile = profile_of(3, [every_step([0, 2]), every_step([0, 2])])
  expect json.encode(profile) == saved
  expect json.decode<Profile>(saved) == profile
}

test "a move that's saved twice, around a longer one, is read as one" {
  start = `{"boundaries":[1],"run_count":4,"moves":[`
  short = `{"step":0,"from":0,"steps":1,"to":1,"runs":1}`
  long = `{"step":0,"from":0,"steps":3,"to":0,"runs":2}`
  merged = `{"step":0,"from":0,"steps":1,"to":1,"runs":2}`
  expect json.encode(json.decode<Profile>(start + [short, long, short].join(",") + "]}"))
    == start + [long, merged].join(",") + "]}"
}

test "any profile reads back as it was" (runs: List<List<(u8, u8)>>) {
  var profile = Profile.new(Scale.new([0.1, 1.0 / 3.0, 2.0, 1e300, F64.infinity()]))
  for run in runs {
    var checkpoints = List<Checkpoint>(), step: Size = 0
    for (pause, quality) in run {
      checkpoints.push(Checkpoint { step, quality: F64(quality) / 4.0 })
      step += 1 + Int(pause)
    }

    profile.learn(checkpoints)
  }

  expect json.decode<Profile>(json.encode(profile)) == profile
}

type Visit = Int where -1 <= it <= 2

// A run is at a level on each step, or isn't looked at. So runs start anywhere, and share places.
test "a profile of runs that join and part reads back as it was" (runs: List<List<Visit>>) {
  profile = profile_of(3, runs.map(run => every_step(run).filter(seen => seen.quality >= 0.0)))
  expect json.decode<Profile>(json.encode(profile)) == profile
}

test "a profile at the ends of the steps and the qualities reads back as it was" {
  var profile = Profile.new(Scale.new([-F64.infinity(), F64.infinity()]))
  profile.learn([
    Checkpoint { step: 0, quality: -F64.infinity() },
    Checkpoint { step: 1 << 56, quality: F64.infinity() },
  ])

  expect json.decode<Profile>(json.encode(profile)) == profile
}

test "a saved profile that makes no sense is refused" {
  (good, bad) = each(
    ("[1,2]", "[2,1]"),
    (`"run_count":2`, `"run_count":-1`),
    (`"run_count":2`, `"run_count":1`),
    (`"runs":2`, `"runs":2},{"step":1,"from":1,"steps":1,"to":1,"runs":1`),
    (`"runs":2`, `"runs":2},{"step":1,"from":2,"steps":1,"to":1,"runs":3`),
    ("[1,2]", "[{json.encode(-F64.infinity())},2]"),
    (`"step":0`, `"step":-1`),
    (`"step":0`, `"step":72057594037927936`),
    (`"from":0`, `"from":3`),
    (`"to":2`, `"to":3`),
    (`"steps":1`, `"steps":0`),
    (`"runs":2`, `"runs":0`),
    (`"runs":2`, `"runs":2,"ended_after":0`),
    (`"runs":2`, `"runs":2,"ended_after":2`),
    (`"runs":2`, `"runs":2,"ended_after":1},{"step":1,"from":2,"steps":1,"to":1,"runs":1`),
    (`"runs":2`, `"runs":9223372036854775807`),
    (`"runs":2`, `"runs":72057594037927936},{"step":0,"from":0,"steps":1,"to":1,"runs":1`),
  )

  expect json.decode<Profile>(saved.replace(good, bad)) fails json.Error { .. }
}

test "a profile with the largest counts that can be read can still learn and be saved" {
  var profile = json.decode<Profile>(
    saved.replace(":2,\"moves", ":{1 << 56},\"moves").replace(":2}", ":{1 << 56}}")
  )
  profile.learn(every_step([0, 2]))
  expect json.encode(profile).count("{(1 << 56) + 1}") == 2
}

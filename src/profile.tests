import ./helpers { blank_profile, every_step }

test "runs that made the same move are counted together" {
  var profile = blank_profile(3)
  profile.learn(every_step([0, 1]))
  profile.learn(every_step([0, 0]))
  profile.learn(every_step([0, 1]))
  expect profile.moves_from(0, 0)
    == [Move { steps: 1, level: 1, runs: 2 }, Move { steps: 1, level: 0, runs: 1 }]
}

test "a long wait is one move, with no guess at the steps inside it" {
  var profile = blank_profile(3)
  profile.learn([Checkpoint { step: 2, quality: 2.5 }, Checkpoint { step: 9, quality: 1.0 }])
  expect profile.moves_from(2, 2) == [Move { steps: 7, level: 1, runs: 1 }]
  expect profile.moves.size == 1
}

test "nothing is recorded from where a run stopped" {
  var profile = blank_profile(3)
  profile.learn(every_step([0, 1]))
  expect profile.moves_from(each(1..5), 1).is_empty()
}

test "a run with fewer than two checkpoints teaches nothing" {
  var profile = blank_profile(3)
  profile.learn([])
  profile.learn(every_step([1]))
  expect profile == blank_profile(3)
}

test "a run with a bad checkpoint is refused whole" {
  var profile = blank_profile(3)
  good = every_step([0, 1, 2])
  step = each(1, 2)
  expect profile.learn(good + [Checkpoint { step, quality: 2.0 }]) fails OutOfOrder {
    previous: 2,
    ..,
  }

  expect profile.learn(
    good + [Checkpoint { step: 3, quality: 0.0 / 0.0 }]
  ) fails QualityError.not_a_number
  expect profile == blank_profile(3)
}

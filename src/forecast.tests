import ./helpers { blank_profile, every_step }
import ./profile { Checkpoint }

test "single steps are joined into a longer wait" {
  var profile = blank_profile(3)
  for run in [[0, 0, 0], [0, 0, 1], [0, 1, 2], [0, 1, 2]] { profile.learn(every_step(run)) }
  expect forecasts(profile, :cautious, 2, [0, 10, 100])
    == [[0, 10, 100], [5, 100, 100], [52.5, 100, 100]]
}

test "a long move only counts for waits that it fits in" {
  var profile = blank_profile(2)
  profile.learn(every_step([0, 0, 0]))
  profile.learn([Checkpoint { step: 0, quality: 0.0 }, Checkpoint { step: 2, quality: 1.0 }])
  expect forecasts(profile, :cautious, 1, [0, 10])[1][0] == 0
  expect forecasts(profile, :cautious, 2, [0, 10])[2][0] == 5
}

test "a mean is rounded down, even below zero" {
  var profile = blank_profile(2)
  for end in [0, 1, 1] { profile.learn(every_step([0, end])) }
  expect forecasts(profile, :cautious, 1, [0, 1])[1][0] == 0.666666
  expect forecasts(profile, :cautious, 1, [-1, 0])[1][0] == -0.333334
}

test "runs that were stopped don't water down the ones that went on" {
  var profile = blank_profile(3)
  profile.learn(every_step([0, 1, 2]))
  for _ in 0..99 { profile.learn(every_step([0, 1])) }
  expect forecasts(profile, :cautious, 2, [0, 10, 100])[2][0] == 100
}

test "a hopeful forecast supposes the best until enough runs have gone on" {
  var profile = blank_profile(2)
  for _ in 0..3 { profile.learn(every_step([0, 0])) }
  expect forecasts(profile, :hopeful(4, 10), 1, [0, 10])[1][0] == 10
  expect forecasts(profile, :hopeful(3, 10), 1, [0, 10])[1][0] == 0
  expect forecasts(profile, :hopeful(3, 10), 2, [0, 10])[2][0] == 10
}

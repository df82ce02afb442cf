import ./estimate { shares_per_run }
import ./helpers { blank_profile, every_step, log, logs, profile_of }

// The forecasts for a run that can gain nothing more after the step `look`.
pub fn plain_forecasts(
  profile: Profile,
  stance: Stance,
  min_runs: Int,
  look: Size,
  worth: [Worth],
) -> List<List<Worth>> {
  forecasts(profile, worth, stance, min_runs, look, worth).map(row => row.map(each => each.value))
}

test "single steps are joined into a longer wait" {
  var profile = blank_profile(3)
  for run in [[0, 0, 0], [0, 0, 1], [0, 1, 2], [0, 1, 2]] { profile.learn(every_step(run)) }
  expect plain_forecasts(profile, :cautious, 1, 2, [0, 10, 100])
    == [[0, 10, 100], [5, 100, 100], [52.5, 10, 100]]
}

test "a run that nobody saw go on keeps its level's worth, and gains nothing after the wait" {
  profile = profile_of(2, [every_step([0, 0])])
  expect forecasts(profile, [0, 10], :cautious, 1, 2, [7, 10]).map(row => row[0].value) == [7, 0, 0]
}

test "a long move only counts for waits that it fits in" {
  var profile = blank_profile(2)
  profile.learn(every_step([0, 0, 0]))
  profile.learn(log([(0, 0), (2, 1)]))
  expect plain_forecasts(profile, :cautious, 1, 1, [0, 10])[1][0] == 0
  expect plain_forecasts(profile, :cautious, 1, 2, [0, 10])[2][0] == 5
}

test "a mean is rounded down, even below zero" {
  var profile = blank_profile(2)
  for end in [0, 1, 1] { profile.learn(every_step([0, end])) }
  expect plain_forecasts(profile, :cautious, 1, 1, [0, 1])[1][0] == 0.666666
  expect plain_forecasts(profile, :cautious, 1, 1, [-1, 0])[1][0] == -0.333334
}

test "each length of move counts for the runs that were followed furthest" {
  // The single steps lead to 50 on average, but just one of those four runs was followed.
  steps = [every_step([0, 0, 0]), every_step([0, 0]), every_step([0, 2]), every_step([0, 2])]
  profile = profile_of(3, steps + [log([(0, 0), (2, 0)])])
  expect plain_forecasts(profile, :cautious, 2, each(2, 3), [0, 10, 100]).last()?.get(0) == 25

  // A hope is never below the pooled mean, in which each move counts for all its runs.
  expect plain_forecasts(profile, :hopeful(100), 1, 2, [0, 10, 100])[2][0] == 40
}

// Half of the single steps lead where no run has gone on.
test "no gain is counted on from a dead end, but a long move shows what the whole wait gains" {
  (long_moves, mean) = each((0, Worth(50)), (1, Worth(100)))
  profile =
    profile_of(3, logs(long_moves, [(0, 0), (2, 2)]) + [every_step([0, 1, 2]), every_step([0, 0])])
  expect plain_forecasts(profile, :cautious, 10, 2, [0, 10, 100])[2] == [mean, 10, 100]
  expect plain_forecasts(profile, :cautious, 10, 2, [0, 10, 100])[1] == [0, 100, 100]
  expect plain_forecasts(profile, :hopeful(100), 1, 2, [0, 10, 100])[2][0] == 100
}

test "a guess that's raised as far as it can go is still rounded down" {
  // The single steps could come to 66.666666 at most, and all the runs together to 77.777777.
  stepped = [every_step([0, 1, 0]), every_step([0, 0]), every_step([0, 0])]
  profile = profile_of(2, stepped[..] + stepped + [log([(0, 0), (2, 1)])])
  expect plain_forecasts(profile, :cautious, 1, 2, [0, 100])[2][0] == 77.777777
}

test "a hopeful forecast supposes the best until enough runs have gone on" {
  var profile = blank_profile(2)
  for _ in 0..3 { profile.learn(every_step([0, 0])) }
  expect plain_forecasts(profile, :hopeful(10), 4, 1, [0, 10])[1][0] == 10
  expect plain_forecasts(profile, :hopeful(10), 3, 1, [0, 10])[1][0] == 0
  expect plain_forecasts(profile, :hopeful(10), 3, 2, [0, 10])[2][0] == 10
}

// The last step that runs were followed to, and the share that was, by wait and level.
fn follow_ups(profile: Profile, look: Size) -> List<List<(Int, Int)>> {
  worth = List.filled(profile.scale.level_count(), Worth(0))
  forecasts(profile, worth, :cautious, 1, look, worth)
    .map(row => row.map(each => (Int(each.until.step), each.until.share)))
}

test "a forecast says how far runs went on, and what share of them did" {
  runs = [every_step([0, 0, 0]), every_step([0, 0]), every_step([0, 1]), every_step([0, 1])]
  rows = follow_ups(profile_of(2, runs), 3)
  expect rows[3][0] == (2, shares_per_run / 4)
  expect rows[2] == [(2, shares_per_run / 2), (1, shares_per_run)]
}

test "runs that start late don't make a share more than whole" {
  late = every_step([0, 0, 0]).filter(seen => seen.step > 0)
  rows = follow_ups(profile_of(1, [every_step([0, 0]), late, late]), 2)
  expect rows[2][0] == (2, shares_per_run)
}

test "a share that's too small to count is still more than none" {
  // At each step, two runs go to a dead end for each one that goes on.
  dead_ends = List.filled_by(90, at => {
    every_step(List.filled(at / 2 + 1, 0) + [1]).filter(seen => seen.step >= at / 2)
  })

  profile = profile_of(2, dead_ends + [every_step(List.filled(47, 0))])
  expect follow_ups(profile, 46)[46][0] == (46, 1)
}

import ./helpers { every_step, profile_of }

test "a follow-up says how far runs went on, and what share of them did" {
  runs = [every_step([0, 0, 0]), every_step([0, 0]), every_step([0, 1]), every_step([0, 1])]
  rows = follow_ups(profile_of(2, runs), 3)
  expect rows[3][0] == FollowUp { until: 2, share: whole / 4 }
  expect rows[2] == [FollowUp { until: 2, share: whole / 2 }, FollowUp { until: 1, share: whole }]
}

test "runs that start late don't make a share more than whole" {
  late = every_step([0, 0, 0]).filter(seen => seen.step > 0)
  rows = follow_ups(profile_of(1, [every_step([0, 0]), late, late]), 2)
  expect rows[2][0] == FollowUp { until: 2, share: whole }
}

test "a share that's too small to count is still more than none" {
  // At each step, two runs go to a dead end for each one that goes on.
  dead_ends = List.filled_by(90, at => {
    every_step(List.filled(at / 2 + 1, 0) + [1]).filter(seen => seen.step >= at / 2)
  })

  profile = profile_of(2, dead_ends + [every_step(List.filled(47, 0))])
  expect follow_ups(profile, 46)[46][0] == FollowUp { until: 46, share: 1 }
}

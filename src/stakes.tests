test "there has to be a worth for each level" {
  stakes = Stakes { worth: [0, 2.5], delay: :per_step(0.25), deadline: 3 }
  expect stakes.misfit(2) is none
  expect stakes.misfit(3) == :worth_count(2, 3)
  expect stakes.step_cost(each(0..3)) == 0.25
}

test "costs by step have to end at the deadline" {
  stakes = Stakes { worth: [0], delay: :by_step([1, 0, 7]), deadline: 3 }
  expect stakes.misfit(1) is none and stakes.step_cost(2) == 7
  deadline = each(2, 4)
  expect Stakes { ..stakes, deadline }.misfit(1) == :delay_count(3, deadline)
}

test "a deadline may be at most 10,000 steps" {
  stakes = Stakes { worth: [0], delay: :per_step(1), deadline: 10_000 }
  expect stakes.misfit(1) is none
  deadline = each(10_001, 1 << 56)
  expect Stakes { ..stakes, deadline }.misfit(1) == :deadline_too_far(deadline, 10_000)
}

test "a deadline that's too far off is the last thing to be reported" {
  stakes = Stakes { worth: [0], delay: :by_step([1]), deadline: 10_001 }
  expect stakes.misfit(2) == :worth_count(1, 2)
  expect stakes.misfit(1) == :delay_count(1, 10_001)
  expect Stakes { ..stakes, delay: :by_step(List.filled(10_001, Cost(1))) }.misfit(1)
    == :deadline_too_far(10_001, 10_000)
}

test "a longest wait has to be at least 1, and may be any amount above the deadline" {
  stakes = Stakes { worth: [0], delay: :per_step(1), deadline: 3 }
  expect stakes.longest_wait is none
  expect Stakes { ..stakes, longest_wait: each(1, 3, 4, Int.max_value()) }.misfit(1) is none
  short = each(0, -1, Int.min_value())
  expect Stakes { ..stakes, longest_wait: short, deadline: each(0, 3, 10_001) }.misfit(1)
    == :wait_too_short(short)
  expect Stakes { ..stakes, longest_wait: short }.misfit(2) == :worth_count(1, 2)
}

// What's promised of two pieces of advice together. What's promised of one is on `Plan.advise`.

part of plan

// Say that all runs took one course. Then a run on it that's told to explore is at a thin place, or
// is still working at the next step, and is told to explore there too. So each such run takes a
// step from a thin place.
pub proof fn exploring_is_never_in_vain(
  plan: Plan,
  course: [Int],
  step: Size,
  quality: F64,
  next_quality: F64,
) {
  require is_one_course(plan.evidence, course), step < plan.stakes.deadline, step + 1 < course.size
  require not quality.is_nan(), plan.evidence.scale.level(quality) == course[step]
  require not next_quality.is_nan(), plan.evidence.scale.level(next_quality) == course[step + 1]
  claim if plan.advise(step, quality, :where_unsure) == :explore {
    plan.is_thin(step, course[step])
      or (step + 2 < course.size and plan.advise(step + 1, next_quality, :where_unsure) == :explore)
  }
}

// A longest wait that's at least the deadline changes no advice.
pub proof fn a_distant_limit_changes_nothing(
  plain: Plan,
  limited: Plan,
  step: Size,
  quality: F64,
  exploration: Exploration,
) {
  require identical(limited.evidence, plain.evidence), limited.min_runs == plain.min_runs
  require is_never_limited(plain.stakes, limited.stakes), not quality.is_nan()
  claim limited.advise(step, quality, exploration) == plain.advise(step, quality, exploration)

  tables_agree(
    plain.evidence,
    plain.stakes,
    limited.stakes,
    :cautious(plain.min_runs),
    plain.waits,
    limited.waits,
  )
  tables_agree(
    plain.evidence,
    plain.stakes,
    limited.stakes,
    :hopeful(plain.min_runs, plain.best),
    plain.hopes,
    limited.hopes,
  )
}

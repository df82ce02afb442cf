// Why exploring ends, if all runs take one course. Forecasts along it are exact up to its first
// thin place, so a place can only be open if its hopes reach that far. Its need then gets there
// too.

part of exploring

spec fn are_tables(
  profile: Profile,
  stakes: Stakes,
  min_runs: Int,
  best: Worth,
  waits: Waits,
  hopes: Waits,
) -> Bool {
  min_runs >= 1
    and stakes.worth.size == profile.scale.level_count()
    and stakes.delay_fits()
    and stakes.wait_fits()
    and is_solved(profile, stakes, :cautious(min_runs), waits)
    and is_solved(profile, stakes, :hopeful(min_runs, best), hopes)
}

spec fn need_of(row: [Need?], level: Int) -> Need? {
  if 0 <= level < row.size { row[level] } else { none }
}

// This place has a need, and passes it on to the level `to`.
spec fn passes(
  profile: Profile,
  min_runs: Int,
  step: Size,
  row: [Need?],
  from: Size,
  to: Int,
) -> Bool {
  need_of(row, from) is some(need)
    and step < need.until
    and single_step_runs(profile, step, from) >= min_runs
    and any move in profile.moves_from(step, from) { move.is_working_step() and move.level == to }
}

spec fn covers(need: Need?, other: Need?) -> Bool {
  wanted = other else return true
  need is some(held) and held.until >= wanted.until and held.runs >= wanted.runs
}

// `next` holds just what the first `levels` of the row pass on.
spec fn is_passed_on(
  profile: Profile,
  min_runs: Int,
  step: Size,
  row: [Need?],
  levels: Int,
  next: [Need?],
) -> Bool {
  next.size == row.size and every to, need in next {
    (every from, source in row {
      if from < levels and passes(profile, min_runs, step, row, from, to) { covers(need, source) }
    }) and (need is none or any from, _ in row { passes(profile, min_runs, step, row, from, to) })
  }
}

spec fn are_needs(
  profile: Profile,
  waits: Waits,
  hopes: Waits,
  min_runs: Int,
  needs: [List<Need?>],
) -> Bool {
  every step, row in needs {
    row.size == profile.scale.level_count() and every level, each in row {
      is_need(
        profile,
        waits,
        hopes,
        min_runs,
        step,
        level,
        if step > 0 { needs[step - 1] } else { [] },
        each,
      )
    }
  }
}

// A place has a need just when it's open or was passed one. That covers them, and its own hope.
spec fn is_need(
  profile: Profile,
  waits: Waits,
  hopes: Waits,
  min_runs: Int,
  step: Size,
  level: Size,
  before: [Need?],
  each: Need?,
) -> Bool {
  is_open = is_open_at(profile, waits, hopes, min_runs, step, level)
  (each is not none)
      == (is_open
        or (step > 0
          and any from, _ in before { passes(profile, min_runs, step - 1, before, from, level) }))
    and (every from, source in before {
      if step > 0 and passes(profile, min_runs, step - 1, before, from, level) {
        covers(each, source)
      }
    })
    and if each is some(need) {
      need.runs >= min_runs
        and if wait_at(hopes, step, level) is some(hope) {
          need.until >= step + hope.steps
        } else {
          true
        }
    } else {
      true
    }
}

// Runs explore only where there's a need. They do wherever it lasts, and is at or before a thin
// place.
spec fn meets_needs(
  profile: Profile,
  min_runs: Int,
  step: Size,
  needs: [Need?],
  row: [Bool],
  next: [Bool],
) -> Bool {
  row.size == needs.size and every level, each in needs {
    if each is some(need) {
      if step < need.until
          and (single_step_runs(profile, step, level) < min_runs
            or any move in profile.moves_from(step, level) {
              move.is_working_step() and move.level < next.size and next[move.level]
            }) {
        row[level]
      }
    } else {
      not row[level]
    }
  }
}

// The need at this step of the course lasts until a step has been taken from a thin place.
spec fn lasts(
  profile: Profile,
  min_runs: Int,
  needs: [List<Need?>],
  course: [Int],
  step: Int,
) -> Bool {
  decreases max(needs.size - step, 0)

  0 <= step < min(needs.size, course.size) - 1
    and need_of(needs[step], course[step]) is some(need)
    and step < need.until
    and (single_step_runs(profile, step, course[step]) < min_runs
      or lasts(profile, min_runs, needs, course, step + 1))
}

spec fn is_setting(
  profile: Profile,
  stakes: Stakes,
  min_runs: Int,
  best: Worth,
  waits: Waits,
  hopes: Waits,
  needs: [List<Need?>],
  course: [Int],
) -> Bool {
  are_tables(profile, stakes, min_runs, best, waits, hopes)
    and needs.size == stakes.deadline + 1
    and are_needs(profile, waits, hopes, min_runs, needs)
    and is_one_course(profile, course)
}

proof fn needs_lead_to_thin(
  profile: Profile,
  waits: Waits,
  hopes: Waits,
  min_runs: Int,
  needs: [List<Need?>],
  explores: [List<Bool>],
) {
  require needs.size == hopes.size == explores.size,
    are_needs(profile, waits, hopes, min_runs, needs)
  require every at, row in explores {
    if at < needs.size - 1 {
      meets_needs(profile, min_runs, at, needs[at], row, explores[at + 1])
    } else {
      not row.has(true)
    }
  }

  claim every stakes: Stakes, best: Worth {
    if are_tables(profile, stakes, min_runs, best, waits, hopes) {
      goes_on_until_thin(profile, min_runs, explores)
    }
  } by {
    if are_tables(profile, stakes, min_runs, best, waits, hopes) {
      prove every course: [Int] {
        if is_one_course(profile, course) {
          follows_until_thin(profile, min_runs, explores, course)
        }
      } by {
        if is_one_course(profile, course) {
          prove every step in 0..min(explores.size, course.size - 1) {
            is_explored(explores, step, course[step])
              == lasts(profile, min_runs, needs, course, step)
          } by {
            every_need_lasts(profile, stakes, min_runs, best, waits, hopes, needs, course, step)
            lasting_need_is_met(profile, min_runs, needs, explores, course, step)
          }
        }
      }
    }
  }
}

proof fn lasting_need_is_met(
  profile: Profile,
  min_runs: Int,
  needs: [List<Need?>],
  explores: [List<Bool>],
  course: [Int],
  step: Size,
) {
  require is_one_course(profile, course), min_runs >= 1, needs.size == explores.size
  require every at, row in explores {
    if at < needs.size - 1 {
      meets_needs(profile, min_runs, at, needs[at], row, explores[at + 1])
    }
  }

  decreases max(needs.size - step, 0)
  claim if lasts(profile, min_runs, needs, course, step) {
    is_explored(explores, step, course[step])
  }

  if lasts(profile, min_runs, needs, course, step)
      and single_step_runs(profile, step, course[step]) >= min_runs {
    lasting_need_is_met(profile, min_runs, needs, explores, course, step + 1)
  }
}

proof fn every_need_lasts(
  profile: Profile,
  stakes: Stakes,
  min_runs: Int,
  best: Worth,
  waits: Waits,
  hopes: Waits,
  needs: [List<Need?>],
  course: [Int],
  step: Size,
) {
  require is_setting(profile, stakes, min_runs, best, waits, hopes, needs, course),
    step < min(needs.size, course.size - 1)
  decreases step
  claim if need_of(needs[step], course[step]) is not none {
    lasts(profile, min_runs, needs, course, step)
  }

  if need_of(needs[step], course[step]) is not none {
    if is_open_at(profile, waits, hopes, min_runs, step, course[step]) {
      hope_is_known(profile, stakes, min_runs, best, waits, hopes, needs, course, step)
    } else {
      every_need_lasts(profile, stakes, min_runs, best, waits, hopes, needs, course, step - 1)
    }
  }
}

// If a need ends before any thin place, then supposing the best adds nothing there.
proof fn hope_is_known(
  profile: Profile,
  stakes: Stakes,
  min_runs: Int,
  best: Worth,
  waits: Waits,
  hopes: Waits,
  needs: [List<Need?>],
  course: [Int],
  step: Size,
) {
  require is_setting(profile, stakes, min_runs, best, waits, hopes, needs, course),
    step < min(needs.size, course.size - 1)
  require need_of(needs[step], course[step]) is not none
  decreases needs.size - step
  claim lasts(profile, min_runs, needs, course, step)
    or profit(wait_at(hopes, step, course[step])) <= profit(wait_at(waits, step, course[step]))

  if not lasts(profile, min_runs, needs, course, step)
      and wait_at(hopes, step, course[step]) is some(hope) {
    spec look = step + hope.steps
    need_is_carried(profile, stakes, min_runs, best, waits, hopes, needs, course, step, look)
    if look < course.size - 1 {
      hope_is_known(profile, stakes, min_runs, best, waits, hopes, needs, course, look)
    }

    spec hoped = values_at(profile, stakes, :hopeful(min_runs, best), look)
    spec known = values_at(profile, stakes, :cautious(min_runs), look)
    prove value_along(course, stakes.worth, hoped, look)
      <= value_along(course, stakes.worth, known, look)
    known_course_is_exact(
      profile,
      stakes.worth,
      :hopeful(min_runs, best),
      min_runs,
      hoped,
      course,
      step,
      look,
    )
    known_course_can_be_split(profile, stakes, min_runs, course, step, look)
  }
}

proof fn need_is_carried(
  profile: Profile,
  stakes: Stakes,
  min_runs: Int,
  best: Worth,
  waits: Waits,
  hopes: Waits,
  needs: [List<Need?>],
  course: [Int],
  step: Size,
  look: Size,
) {
  require is_setting(profile, stakes, min_runs, best, waits, hopes, needs, course),
    step <= look < needs.size,
    step < course.size - 1
  require need_of(needs[step], course[step]) is some(need) and look <= need.until
  require not lasts(profile, min_runs, needs, course, step)
  decreases look - step
  claim every at in step..min(look, course.size - 1) {
    single_step_runs(profile, at, course[at]) >= min_runs
  }

  claim if look < course.size - 1 {
    need_of(needs[look], course[look]) is not none
      and not lasts(profile, min_runs, needs, course, look)
  }

  if step < look and step + 1 < course.size - 1 {
    prove passes(profile, min_runs, step, needs[step], course[step], course[step + 1])
    need_is_carried(profile, stakes, min_runs, best, waits, hopes, needs, course, step + 1, look)
  }
}

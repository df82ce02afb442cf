// Works out where a run explores by default.
//
// A place is open if some wait from it would pay supposing the best, and either none is known to
// pay or the place is thin. Runs explore there. But the evidence that it lacks may be many steps
// on, where a run would stop or skip ahead for its own sake. So runs explore on the way there too.

part exploring_lemmas

import ./backward { Wait, Waits, is_solved, profit }
import ./meaning {
  is_one_course, known_course_can_be_split, known_course_is_exact, single_step_runs, value_along,
  values_at,
}
import ./profile { Profile }
import ./stakes { Stakes, Worth }

// What the open places that lead to a place need from it: that `runs` runs take each single
// step, up to the step `until`.
data Need { until: Size, runs: Int }

// The item [step][level] says whether a run explores there.
pub fn places_to_explore(
  profile: Profile,
  waits: Waits,
  hopes: Waits,
  min_runs: Int,
) -> List<List<Bool>> {
  proved require is_table(profile, hopes), is_table(profile, waits), waits.size == hopes.size
  claim explores_with_cause(profile, waits, hopes, min_runs, result)
  claim every stakes: Stakes, best: Worth {
    if are_tables(profile, stakes, min_runs, best, waits, hopes) {
      goes_on_until_thin(profile, min_runs, result)
    }
  }

  needs = needs_by_place(profile, waits, hopes, min_runs)
  var explores = needs.map(row => List.filled(row.size, false))
  for step in reverse 0..needs.size - 1 {
    invariant every at, row in explores {
      if step <= at < needs.size - 1 {
        meets_needs(profile, min_runs, at, needs[at], row, explores[at + 1])
      } else {
        not row.has(true)
      }
    }

    explores[step] = List.filled_by(needs[step].size, level => {
      is_thin = single_steps(profile, step, level) < min_runs
      is_open(waits[step][level], hopes[step][level], is_thin)
        or (needs[step][level] is some(need)
          and helps(profile, step, level, need, explores[step + 1]))
    })
  }

  proof needs_lead_to_thin(profile, waits, hopes, min_runs, needs, explores)
  explores
}

// A step is only taken at or toward a place that's still short of runs. So an open place that no
// run comes to any more can't keep the others exploring.
fn helps(profile: Profile, step: Size, level: Size, need: Need, explores_next: [Bool]) -> Bool {
  step < need.until
    and (single_steps(profile, step, level) < need.runs
      or profile.moves_from(step, level)
        .any(move => move.is_working_step() and explores_next[move.level]))
}

// A wait that rests on thin evidence is explored too. Otherwise the first lucky run would set a
// long wait, and no later one would see what happens inside it.
fn is_open(wait: Wait?, hope: Wait?, is_thin: Bool) -> Bool {
  hope is not none and (wait is none or is_thin)
}

// The item [step][level] is none if no open place leads there.
fn needs_by_place(
  profile: Profile,
  waits: Waits,
  hopes: Waits,
  min_runs: Int,
) -> List<List<Need?>> {
  proved require is_table(profile, hopes), is_table(profile, waits), waits.size == hopes.size
  claim result.size == hopes.size and every step, row in result {
    row.size == profile.scale.level_count() and every level, each in row {
      if each is some(need) {
        (is_open_at(profile, waits, hopes, min_runs, step, level)
            or is_open_before(profile, waits, hopes, min_runs, step))
          and is_hoped_for(hopes, step + 1, need.until)
      } else {
        true
      }
    }
  }

  claim are_needs(profile, waits, hopes, min_runs, result)

  levels = profile.scale.level_count()
  var needs = List<List<Need?>>(), earlier = List<Need?>.filled(levels, none)
  for step in 0..hopes.size {
    invariant needs.size == step and are_needs(profile, waits, hopes, min_runs, needs)
    invariant if step > 0 {
      is_passed_on(profile, min_runs, step - 1, needs[step - 1], levels, earlier)
    } else {
      earlier.all(each => each is none)
    }

    invariant earlier.size == levels and every each in earlier {
      if each is some(need) {
        is_open_before(profile, waits, hopes, min_runs, step)
          and is_hoped_for(hopes, step, need.until)
      } else {
        true
      }
    }

    row = List.filled_by(levels, level => {
      runs = single_steps(profile, step, level)
      need_at(step, earlier[level], waits[step][level], hopes[step][level], runs, min_runs)
    })

    earlier = passed_on(profile, step, row, min_runs)
    needs.push(row)
  }

  needs
}

// Adds a place's own need to the one that earlier places passed on to it.
fn need_at(
  step: Size,
  earlier: Need?,
  wait: Wait?,
  hope: Wait?,
  runs: Int,
  min_runs: Int,
) -> Need? {
  until = step + (hope else return earlier).steps

  // A place can stay open with nothing thin ahead, if many of its runs were stopped inside the wait
  // that it hopes for. So it needs as many runs to go on as it has had itself.
  if is_open(wait, hope, runs < min_runs) {
    return both(earlier, Need { until, runs: max(runs, min_runs) })
  }

  // An earlier place's hope may rest on this one's, even though a wait is known to pay here.
  earlier.map(need => Need { ..need, until: max(need.until, until) })
}

// The needs that this step's places pass on to the next step's. A thin place passes on none, since
// the best is supposed from there, whatever follows.
fn passed_on(profile: Profile, step: Size, row: [Need?], min_runs: Int) -> List<Need?> {
  claim result.size == row.size and every each in result {
    if each is some(need) {
      any source in row { source?.until == need.until }
    } else {
      true
    }
  }

  claim is_passed_on(profile, min_runs, step, row, row.size, result)

  var next = List<Need?>.filled(row.size, none)
  for level, each in row {
    if each is some(need) and step < need.until and single_steps(profile, step, level) >= min_runs {
      moves = profile.moves_from(step, level)
      for at, move in moves {
        invariant is_passed_on(profile, min_runs, step, row, level, next)
        invariant every done in moves[..at] {
          not done.is_working_step() or covers(need_of(next, done.level), need)
        }

        if move.is_working_step() { next[move.level] = both(next[move.level], need) }
      }
    }
  }

  next
}

fn both(first: Need?, second: Need) -> Need {
  other = first else return second
  Need { until: max(other.until, second.until), runs: max(other.runs, second.runs) }
}

fn single_steps(profile: Profile, step: Size, level: Size) -> Int {
  claim result == single_step_runs(profile, step, level)

  profile.moves_from(step, level).sum(move => if move.steps == 1 { move.runs } else { 0 })
}

// Before the deadline, runs explore at every open place. Anywhere else, they only do so after an
// open place, and inside a wait that would pay supposing the best.
pub spec fn explores_with_cause(
  profile: Profile,
  waits: Waits,
  hopes: Waits,
  min_runs: Int,
  explores: [List<Bool>],
) -> Bool {
  explores.size == hopes.size and every step, row in explores {
    row.size == profile.scale.level_count() and every level, does_explore in row {
      is_open = is_open_at(profile, waits, hopes, min_runs, step, level)
      if does_explore {
        is_open
          or (is_open_before(profile, waits, hopes, min_runs, step)
            and is_hoped_for(hopes, step + 1, step + 1))
      } else {
        not is_open or step + 1 == hopes.size
      }
    }
  }
}

pub spec fn is_open_at(
  profile: Profile,
  waits: Waits,
  hopes: Waits,
  min_runs: Int,
  step: Int,
  level: Int,
) -> Bool {
  wait_at(hopes, step, level) is not none
    and (wait_at(waits, step, level) is none or single_step_runs(profile, step, level) < min_runs)
}

pub spec fn is_open_before(
  profile: Profile,
  waits: Waits,
  hopes: Waits,
  min_runs: Int,
  step: Int,
) -> Bool {
  any earlier in 0..step {
    any level in 0..profile.scale.level_count() {
      is_open_at(profile, waits, hopes, min_runs, earlier, level)
    }
  }
}

// Some wait that's hoped for starts before the step `before`, and lasts until the step `until` or
// later.
pub spec fn is_hoped_for(hopes: Waits, before: Int, until: Int) -> Bool {
  any step, row in hopes {
    any hope in row {
      step < before and hope is some(wait) and step + wait.steps >= until
    }
  }
}

spec fn wait_at(waits: Waits, step: Int, level: Int) -> Wait? {
  if 0 <= step < waits.size and 0 <= level < waits[step].size { waits[step][level] } else { none }
}

spec fn is_table(profile: Profile, waits: Waits) -> Bool {
  waits.size >= 1 and every row in waits { row.size == profile.scale.level_count() }
}

// If all runs took one course, then a run on it that explores goes on doing so until it has taken a
// step from a thin place.
pub spec fn goes_on_until_thin(profile: Profile, min_runs: Int, explores: [List<Bool>]) -> Bool {
  every course: [Int] {
    if is_one_course(profile, course) { follows_until_thin(profile, min_runs, explores, course) }
  }
}

spec fn follows_until_thin(
  profile: Profile,
  min_runs: Int,
  explores: [List<Bool>],
  course: [Int],
) -> Bool {
  every step in 0..min(explores.size, course.size - 1) {
    if is_explored(explores, step, course[step])
        and single_step_runs(profile, step, course[step]) >= min_runs {
      step + 2 < min(explores.size, course.size)
        and is_explored(explores, step + 1, course[step + 1])
    }
  }
}

spec fn is_explored(explores: [List<Bool>], step: Int, level: Int) -> Bool {
  0 <= step < explores.size and 0 <= level < explores[step].size and explores[step][level]
}

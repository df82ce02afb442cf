// The inductions behind the claims on advice.

part of meaning

pub proof fn no_wait_beats_the_best(
  profile: Profile,
  stakes: Stakes,
  outlook: Outlook,
  step: Int,
  level: Int,
  earliest: Int,
) {
  decreases max(stakes.deadline + 1 - earliest, 0)
  claim every look in earliest..=stakes.deadline {
    if is_choice(stakes, outlook, step, look) {
      worth_of(stakes, level)
          + wait_gain(profile, stakes, outlook, step, level, look)
          - wait_cost(stakes, step, look)
        <= best_value(profile, stakes, outlook, step, level, earliest)
    }
  }

  if earliest <= stakes.deadline {
    no_wait_beats_the_best(profile, stakes, outlook, step, level, earliest + 1)
  }
}

// No run expects more than the best level is worth.
pub proof fn value_is_at_most(
  profile: Profile,
  stakes: Stakes,
  outlook: Outlook,
  most: Int,
  step: Int,
  level: Int,
  earliest: Int,
) {
  require stakes.worth.size == profile.scale.level_count(),
    every worth in stakes.worth { worth.units <= most }
  require 0 <= step < earliest, 0 <= level < stakes.worth.size
  require if outlook is :hopeful(_, best) { best.units <= most } else { true }
  decreases max(stakes.deadline + 1 - earliest, 0)
  claim best_value(profile, stakes, outlook, step, level, earliest) <= most
  claim every look in earliest..=stakes.deadline {
    worth_of(stakes, level) + wait_gain(profile, stakes, outlook, step, level, look) <= most
  }

  if earliest <= stakes.deadline {
    value_is_at_most(profile, stakes, outlook, most, step, level, earliest + 1)
    prove every each in 0..stakes.worth.size {
      best_value(profile, stakes, outlook, earliest, each, earliest + 1) <= most
    } by {
      value_is_at_most(profile, stakes, outlook, most, earliest, each, earliest + 1)
    }

    mean_is_at_most(
      profile,
      stakes.worth,
      outlook,
      values_at(profile, stakes, outlook, earliest),
      most,
      step,
      level,
      earliest,
    )
  }
}

proof fn mean_is_at_most(
  profile: Profile,
  worth: [Worth],
  outlook: Outlook,
  values: [Int],
  most: Int,
  step: Size,
  level: Size,
  look: Size,
) {
  require values.size == profile.scale.level_count(), every value in values { value <= most }
  require worth.size == values.size, every each in worth { each.units <= most }
  require step <= look, level < values.size
  require if outlook is :hopeful(_, best) { best.units <= most } else { true }
  decreases look - step
  claim expected_value(profile, worth, outlook, values, step, level, look) <= most

  if step < look {
    spec moves = profile.moves_from(step, level)
    spec onward = sequels(profile, worth, outlook, values, step, level, look)
    prove every at, move in moves {
      move.steps_worked() > look - step or onward[at].next.mean <= most
    } by {
      if move.ended_after is none and step + move.steps <= look {
        mean_is_at_most(profile, worth, outlook, values, most, step + move.steps, move.level, look)
      }
    }

    pool_is_between(onward, look - step, none, most)
    blend_is_between(onward, question(worth, outlook, step, level, look), 1, none, most)
  }
}

// A wait in which no run was checked again gains nothing.
pub proof fn unseen_waits_gain_nothing(
  profile: Profile,
  stakes: Stakes,
  min_runs: Int,
  step: Size,
  level: Size,
) {
  require min_runs >= 1
  claim every look in step + 1..=stakes.deadline {
    has_move_within(profile, step, level, look - step)
      or wait_gain(profile, stakes, :cautious(min_runs), step, level, look) == 0
  }
}

// A step from a thin place is hoped to reach the best level.
pub proof fn thin_step_is_hoped_for(
  profile: Profile,
  stakes: Stakes,
  min_runs: Int,
  best: Worth,
  step: Size,
  level: Size,
) {
  require min_runs >= 1
  claim if single_step_runs(profile, step, level) < min_runs {
    worth_of(stakes, level)
        + wait_gain(profile, stakes, :hopeful(min_runs, best), step, level, step + 1)
      == best.units
  }

  spec values = values_at(profile, stakes, :hopeful(min_runs, best), step + 1)
  runs_are_counted(profile, stakes.worth, :hopeful(min_runs, best), values, step, level, step + 1)
}

proof fn runs_are_counted(
  profile: Profile,
  worth: [Worth],
  outlook: Outlook,
  values: [Int],
  step: Size,
  level: Size,
  look: Int,
) {
  spec moves = profile.moves_from(step, level)
  spec onward = sequels(profile, worth, outlook, values, step, level, look)

  claim runs_within(onward, look - step)
    == moves.sum(move => if step + move.steps <= look { move.runs } else { 0 })
}

// Supposing the best never gives less than the evidence as it stands, for work of any length.
pub proof fn hope_covers_evidence(
  profile: Profile,
  stakes: Stakes,
  min_runs: Int,
  best: Worth,
  step: Int,
  level: Int,
  earliest: Int,
) {
  spec hope = best_value(profile, stakes, :hopeful(min_runs, best), step, level, earliest)

  require min_runs >= 1, 0 <= step < earliest, 0 <= level < stakes.worth.size
  require stakes.worth.size == profile.scale.level_count(),
    every worth in stakes.worth { worth <= best }
  decreases max(stakes.deadline + 1 - earliest, 0)

  claim best_value(profile, stakes, :cautious(min_runs), step, level, earliest) <= hope
  claim every look in earliest..=stakes.deadline {
    worth_of(stakes, level)
        + wait_gain(profile, stakes, :cautious(min_runs), step, level, look)
        - wait_cost(stakes, step, look)
      <= hope
  }

  if earliest <= stakes.deadline {
    hope_covers_evidence(profile, stakes, min_runs, best, step, level, earliest + 1)
    spec known = values_at(profile, stakes, :cautious(min_runs), earliest)
    spec hoped = values_at(profile, stakes, :hopeful(min_runs, best), earliest)
    prove every each in 0..stakes.worth.size { known[each] <= min(hoped[each], best.units) } by {
      hope_covers_evidence(profile, stakes, min_runs, best, earliest, each, earliest + 1)
      value_is_at_most(
        profile,
        stakes,
        :cautious(min_runs),
        best.units,
        earliest,
        each,
        earliest + 1,
      )
    }

    hope_covers_mean(profile, stakes.worth, min_runs, best, known, hoped, step, level, earliest)
  }
}

proof fn hope_covers_mean(
  profile: Profile,
  worth: [Worth],
  min_runs: Int,
  best: Worth,
  known: [Int],
  hoped: [Int],
  step: Size,
  level: Size,
  look: Size,
) {
  require min_runs >= 1, step <= look, level < known.size
  require known.size == hoped.size == worth.size == profile.scale.level_count()
  require every each, value in known { value <= hoped[each] and value <= best.units }
  require every each in worth { each <= best }

  spec low = expected(profile, worth, :cautious(min_runs), known, step, level, look)
  spec high = expected(profile, worth, :hopeful(min_runs, best), hoped, step, level, look)

  decreases look - step

  claim low.mean <= high.mean and is_followed_alike(low, high)

  if step < look {
    spec lower = sequels(profile, worth, :cautious(min_runs), known, step, level, look)
    spec higher = sequels(profile, worth, :hopeful(min_runs, best), hoped, step, level, look)
    prove every at, move in profile.moves_from(step, level) {
      (move.steps_worked() > look - step or lower[at].next.mean <= higher[at].next.mean)
        and is_followed_alike(lower[at].next, higher[at].next)
    } by {
      if move.ended_after is none and step + move.steps <= look {
        hope_covers_mean(
          profile,
          worth,
          min_runs,
          best,
          known,
          hoped,
          step + move.steps,
          move.level,
          look,
        )
      }
    }

    mean_is_at_most(profile, worth, :cautious(min_runs), known, best.units, step, level, look)
    pool_rises(lower, higher, look - step)
    blend_rises(
      lower,
      higher,
      question(worth, :cautious(min_runs), step, level, look),
      question(worth, :hopeful(min_runs, best), step, level, look),
      1,
    )
  }
}

// A hope is never below the pooled mean, or the cautious one where moves have one length.
spec fn is_under_hope(
  seen: Profile,
  outlook: Outlook,
  min_runs: Int,
  deadline: Int,
  step: Int,
  level: Int,
) -> Bool {
  outlook == :pooled
    or (outlook == :cautious(min_runs)
      and has_one_length_ahead(seen, min_runs, deadline, step, level))
}

// Supposing the best is never too modest, whatever the truth is where the evidence is thin.
pub proof fn no_truth_beats_the_hope(
  seen: Profile,
  stakes: Stakes,
  outlook: Outlook,
  min_runs: Int,
  best: Worth,
  step: Int,
  level: Int,
) {
  require min_runs >= 1, 0 <= step, 0 <= level < stakes.worth.size
  require stakes.worth.size == seen.scale.level_count(),
    every worth in stakes.worth { worth <= best }
  claim every truth: Profile {
    if agrees_where_known(seen, truth, min_runs)
        and is_under_hope(seen, outlook, min_runs, stakes.deadline, step, level) {
      every look in step + 1..=stakes.deadline {
        worth_of(stakes, level)
            + wait_gain(truth, stakes, outlook, step, level, look)
            - wait_cost(stakes, step, look)
          <= best_value(seen, stakes, :hopeful(min_runs, best), step, level, step + 1)
      }
    }
  } by {
    if agrees_where_known(seen, truth, min_runs)
        and is_under_hope(seen, outlook, min_runs, stakes.deadline, step, level) {
      hope_bounds_value(seen, truth, stakes, outlook, min_runs, best, step, level, step + 1)
    }
  }
}

proof fn hope_bounds_value(
  seen: Profile,
  truth: Profile,
  stakes: Stakes,
  outlook: Outlook,
  min_runs: Int,
  best: Worth,
  step: Int,
  level: Int,
  earliest: Int,
) {
  require agrees_where_known(seen, truth, min_runs), min_runs >= 1
  require stakes.worth.size == seen.scale.level_count(),
    every worth in stakes.worth { worth <= best }
  require 0 <= step < earliest, 0 <= level < stakes.worth.size
  require is_under_hope(seen, outlook, min_runs, stakes.deadline, step, level)
  decreases max(stakes.deadline + 1 - earliest, 0)
  claim best_value(truth, stakes, outlook, step, level, earliest)
    <= best_value(seen, stakes, :hopeful(min_runs, best), step, level, earliest)
  claim every look in earliest..=stakes.deadline {
    worth_of(stakes, level)
        + wait_gain(truth, stakes, outlook, step, level, look)
        - wait_cost(stakes, step, look)
      <= best_value(seen, stakes, :hopeful(min_runs, best), step, level, earliest)
  }

  if earliest <= stakes.deadline {
    hope_bounds_value(seen, truth, stakes, outlook, min_runs, best, step, level, earliest + 1)
    spec real = values_at(truth, stakes, outlook, earliest)
    spec hoped = values_at(seen, stakes, :hopeful(min_runs, best), earliest)
    prove every each in 0..stakes.worth.size { real[each] <= best.units } by {
      value_is_at_most(truth, stakes, outlook, best.units, earliest, each, earliest + 1)
    }

    prove every each in 0..stakes.worth.size {
      if is_under_hope(seen, outlook, min_runs, stakes.deadline, earliest, each) {
        real[each] <= hoped[each]
      }
    } by {
      if is_under_hope(seen, outlook, min_runs, stakes.deadline, earliest, each) {
        hope_bounds_value(
          seen,
          truth,
          stakes,
          outlook,
          min_runs,
          best,
          earliest,
          each,
          earliest + 1,
        )
      }
    }

    hope_bounds_mean(
      seen, truth, stakes.worth, outlook, min_runs, best, stakes.deadline, real, hoped, step, level,
      earliest,
    )
  }
}

proof fn hope_bounds_mean(
  seen: Profile,
  truth: Profile,
  worth: [Worth],
  outlook: Outlook,
  min_runs: Int,
  best: Worth,
  deadline: Size,
  real: [Int],
  hoped: [Int],
  step: Int,
  level: Int,
  look: Int,
) {
  require agrees_where_known(seen, truth, min_runs), min_runs >= 1
  require real.size == hoped.size == worth.size == seen.scale.level_count()
  require every value in real { value <= best.units }, every each in worth { each <= best }
  require every each, value in real {
    if is_under_hope(seen, outlook, min_runs, deadline, look, each) { value <= hoped[each] }
  }

  require 0 <= step <= look <= deadline, 0 <= level < real.size
  require is_under_hope(seen, outlook, min_runs, deadline, step, level)
  decreases look - step
  claim expected_value(truth, worth, outlook, real, step, level, look)
    <= expected_value(seen, worth, :hopeful(min_runs, best), hoped, step, level, look)

  if step < look {
    mean_is_at_most(truth, worth, outlook, real, best.units, step, level, look)
    spec moves = seen.moves_from(step, level)
    spec runs = moves.sum(move => if step + move.steps <= look { move.runs } else { 0 })
    if runs >= min_runs {
      // This place is known, so both means are over the same moves. Elsewhere the hope is `best`.
      prove truth.moves_from(step, level) == moves
      spec lower = sequels(truth, worth, outlook, real, step, level, look)
      spec higher = sequels(seen, worth, :hopeful(min_runs, best), hoped, step, level, look)
      prove every at, move in moves {
        move.steps_worked() > look - step or lower[at].next.mean <= higher[at].next.mean
      } by {
        if move.ended_after is none and step + move.steps <= look {
          hope_bounds_mean(
            seen,
            truth,
            worth,
            outlook,
            min_runs,
            best,
            deadline,
            real,
            hoped,
            step + move.steps,
            move.level,
            look,
          )
        }
      }

      pool_rises(lower, higher, look - step)
      if outlook != :pooled
          and moves.first_where(move => step + move.steps <= look) is some(first) {
        one_length_rises(
          lower,
          higher,
          question(worth, outlook, step, level, look),
          question(worth, :hopeful(min_runs, best), step, level, look),
          first.steps,
          1,
        )
      }
    }
  }
}

// If all runs took one course, a forecast along it is exact until it comes to a thin place.
pub proof fn known_course_is_exact(
  profile: Profile,
  worth: [Worth],
  outlook: Outlook,
  min_runs: Int,
  values: [Int],
  course: [Int],
  step: Size,
  look: Size,
) {
  spec value = value_along(course, worth, values, look)

  require is_known_course(profile, outlook, min_runs, course, step, look)
  decreases look - step

  claim expected_value(profile, worth, outlook, values, step, course[step], look) == value

  if step < look {
    spec moves = profile.moves_from(step, course[step])
    spec onward = sequels(profile, worth, outlook, values, step, course[step], look)
    spec asked = question(worth, outlook, step, course[step], look)
    prove every at, move in moves {
      move.steps_worked() > look - step or onward[at].next.mean == value
    } by {
      if move.ended_after is none and step + move.steps <= look {
        known_course_is_exact(
          profile,
          worth,
          outlook,
          min_runs,
          values,
          course,
          step + move.steps,
          look,
        )
      }
    }

    runs_are_counted(profile, worth, outlook, values, step, course[step], look)
    prove runs_within(onward, look - step) >= min_runs
    pool_is_between(onward, look - step, value, value)
    blend_is_sound(onward, asked, 1)
    blend_is_between(onward, asked, 1, value, value)
  }
}

// So there, waits that are allowed do as well as a longer one that pays for the checks inside it.
pub proof fn known_course_can_be_split(
  profile: Profile,
  stakes: Stakes,
  min_runs: Int,
  course: [Int],
  step: Size,
  look: Size,
) {
  require step < look <= stakes.deadline, stakes.wait_fits(), stakes.delay_fits()
  require stakes.worth.size == profile.scale.level_count(), min_runs >= 1
  require is_known_course(profile, :cautious(min_runs), min_runs, course, step, look)

  spec ends = values_at(profile, stakes, :cautious(min_runs), look)

  decreases look - step

  claim value_along(course, stakes.worth, ends, look) - wait_cost(stakes, step, look)
    <= best_value(profile, stakes, :cautious(min_runs), step, course[step], step + 1)

  spec next = min(step + (stakes.longest_wait else look), look)
  spec values = values_at(profile, stakes, :cautious(min_runs), next)
  known_course_is_exact(
    profile,
    stakes.worth,
    :cautious(min_runs),
    min_runs,
    values,
    course,
    step,
    next,
  )
  no_wait_beats_the_best(profile, stakes, :cautious(min_runs), step, course[step], step + 1)
  if next < look {
    if next < course.size - 1 {
      known_course_can_be_split(profile, stakes, min_runs, course, next, look)
    }

    prove stakes.checks(look - step) == 1 + stakes.checks(look - next)
    prove wait_cost(stakes, step, look)
      == wait_cost(stakes, step, next) + wait_cost(stakes, next, look)
  }
}

spec fn is_known_course(
  profile: Profile,
  outlook: Outlook,
  min_runs: Int,
  course: [Int],
  step: Int,
  look: Int,
) -> Bool {
  is_one_course(profile, course)
    and 0 <= step <= look
    and step < course.size - 1
    and min_runs >= 1
    and (if outlook is :hopeful(enough, _) { enough == min_runs } else { true })
    and every at in step..min(look, course.size - 1) {
      single_step_runs(profile, at, course[at]) >= min_runs
    }
}

// The second stakes only add a longest wait to the first, and it's at least the deadline.
pub spec fn is_never_limited(plain: Stakes, limited: Stakes) -> Bool {
  plain == Stakes { ..limited, longest_wait: none } and limited.allows(limited.deadline)
}

pub proof fn values_agree(
  profile: Profile,
  plain: Stakes,
  limited: Stakes,
  outlook: Outlook,
  look: Int,
) {
  require is_never_limited(plain, limited), look >= 0
  decreases (max(plain.deadline + 1 - look, 0), 0)
  claim values_at(profile, plain, outlook, look) == values_at(profile, limited, outlook, look)

  if look <= plain.deadline {
    prove every level in 0..plain.worth.size {
      best_value(profile, plain, outlook, look, level, look + 1)
        == best_value(profile, limited, outlook, look, level, look + 1)
    } by {
      best_values_agree(profile, plain, limited, outlook, look, level, look + 1)
    }
  }
}

proof fn best_values_agree(
  profile: Profile,
  plain: Stakes,
  limited: Stakes,
  outlook: Outlook,
  step: Int,
  level: Int,
  earliest: Int,
) {
  require is_never_limited(plain, limited), 0 <= step < earliest
  decreases (max(plain.deadline + 1 - earliest, 0), 1)
  claim best_value(profile, plain, outlook, step, level, earliest)
    == best_value(profile, limited, outlook, step, level, earliest)

  if earliest <= plain.deadline {
    values_agree(profile, plain, limited, outlook, earliest)
    best_values_agree(profile, plain, limited, outlook, step, level, earliest + 1)
  }
}

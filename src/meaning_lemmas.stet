// The inductions behind the claims on advice.

part of meaning

pub proof fn no_wait_beats_the_best(
  profile: Profile,
  stakes: Stakes,
  outlook: Outlook,
  step: Int,
  level: Int,
  earliest: Int,
) {
  decreases max(stakes.deadline + 1 - earliest, 0)
  claim every look in earliest..=stakes.deadline {
    if is_choice(stakes, outlook, step, look) {
      worth_of(stakes, level)
          + wait_gain(profile, stakes, outlook, step, level, look)
          - wait_cost(stakes, step, look)
        <= best_value(profile, stakes, outlook, step, level, earliest)
    }
  }

  if earliest <= stakes.deadline {
    no_wait_beats_the_best(profile, stakes, outlook, step, level, earliest + 1)
  }
}

// No run expects more than the best level is worth.
pub proof fn value_is_at_most(
  profile: Profile,
  stakes: Stakes,
  outlook: Outlook,
  most: Int,
  step: Int,
  level: Int,
  earliest: Int,
) {
  require stakes.worth.size == profile.scale.level_count(),
    every worth in stakes.worth { worth.units <= most }
  require 0 <= step < earliest, 0 <= level < stakes.worth.size
  require if outlook is :hopeful(_, best) { best.units <= most } else { true }
  decreases max(stakes.deadline + 1 - earliest, 0)
  claim best_value(profile, stakes, outlook, step, level, earliest) <= most
  claim every look in earliest..=stakes.deadline {
    worth_of(stakes, level) + wait_gain(profile, stakes, outlook, step, level, look) <= most
  }

  if earliest <= stakes.deadline {
    value_is_at_most(profile, stakes, outlook, most, step, level, earliest + 1)
    prove every each in 0..stakes.worth.size {
      best_value(profile, stakes, outlook, earliest, each, earliest + 1) <= most
    } by {
      value_is_at_most(profile, stakes, outlook, most, earliest, each, earliest + 1)
    }

    mean_is_at_most(
      profile,
      stakes.worth,
      outlook,
      values_at(profile, stakes, outlook, earliest),
      most,
      step,
      level,
      earliest,
    )
  }
}

proof fn mean_is_at_most(
  profile: Profile,
  worth: [Worth],
  outlook: Outlook,
  values: [Int],
  most: Int,
  step: Int,
  level: Int,
  look: Int,
) {
  require values.size == profile.scale.level_count(), every value in values { value <= most }
  require 0 <= step <= look, Size.of(look) is not none, 0 <= level < values.size
  require if outlook is :hopeful(_, best) { best.units <= most } else { true }
  decreases (look - step, 2, 0)
  claim expected_value(profile, worth, outlook, values, step, level, look) <= most

  if step < look {
    mean_is_at_most(profile, worth, outlook, values, most, step + 1, level, look)
    total_is_at_most(
      profile,
      worth,
      outlook,
      values,
      most,
      step,
      look,
      profile.moves_from(step, level),
    )
    followed_mean_is_at_most(profile, worth, outlook, values, most, step, level, look, look - step)
    moves_have_weight(profile, step, level, look)
  }
}

proof fn moves_have_weight(profile: Profile, step: Size, level: Size, look: Size) {
  claim if any move in profile.moves_from(step, level) { step + move.steps <= look } {
    weight_up_to(profile, step, level, look, look - step) > 0
  }

  spec moves = profile.moves_from(step, level)
  some_move_leads_furthest(profile, step, look, moves)
  prove every move in moves {
    if step + move.steps <= look
        and furthest_check(profile, step + move.steps, move.level, look)
          == furthest_check(profile, step, level, look) {
      weight_up_to(profile, step, level, look, look - step) > 0
    }
  } by {
    if step + move.steps <= look
        and furthest_check(profile, step + move.steps, move.level, look)
          == furthest_check(profile, step, level, look) {
      furthest_move_has_weight(profile, step, level, look, move, look - step)
    }
  }
}

proof fn followed_mean_is_at_most(
  profile: Profile,
  worth: [Worth],
  outlook: Outlook,
  values: [Int],
  most: Int,
  step: Size,
  level: Size,
  look: Int,
  longest: Int,
) {
  require values.size == profile.scale.level_count(), every value in values { value <= most }
  require step < look, Size.of(look) is not none, 0 <= longest <= look - step
  require if outlook is :hopeful(_, best) { best.units <= most } else { true }
  decreases (look - step, 1, longest)
  claim if weight_up_to(profile, step, level, look, longest) > 0 {
    value_as_followed(profile, worth, outlook, values, step, level, look, longest) <= most
  }

  if longest > 0 {
    followed_mean_is_at_most(profile, worth, outlook, values, most, step, level, look, longest - 1)
    spec alike = profile.moves_from(step, level).filter(move => move.steps == longest)
    total_is_at_most(profile, worth, outlook, values, most, step, look, alike)
    spec runs = alike.sum(move => move.runs)
    spec weight = weight_of(profile, step, level, look, longest)
    if weight > 0 {
      prove runs > 0
      spec mean = total_value(profile, worth, outlook, values, step, look, alike).floor_div(runs)
      prove mean <= most
    }
  }
}

pub proof fn is_rounded_down(part: Int, gap: Int, weight: Int, all: Int) {
  require all > 0, part * all <= gap * weight < (part + 1) * all
  claim part == (gap * weight).floor_div(all)
}

proof fn some_move_leads_furthest(profile: Profile, step: Int, look: Int, moves: [Move]) {
  decreases moves.size
  claim if every move in moves { step + move.steps > look } {
    furthest_step(profile, step, look, moves) == step
  } else {
    any move in moves {
      step + move.steps <= look
        and furthest_check(profile, step + move.steps, move.level, look)
          == furthest_step(profile, step, look, moves)
    }
  }

  if not moves.is_empty() {
    some_move_leads_furthest(profile, step, look, moves[..moves.size - 1])
  }
}

proof fn furthest_move_has_weight(
  profile: Profile,
  step: Size,
  level: Size,
  look: Int,
  move: Move,
  longest: Int,
) {
  require profile.moves_from(step, level).has(move), move.steps <= longest <= look - step
  require furthest_check(profile, step + move.steps, move.level, look)
    == furthest_check(profile, step, level, look)
  decreases longest
  claim weight_up_to(profile, step, level, look, longest) > 0

  if move.steps < longest {
    furthest_move_has_weight(profile, step, level, look, move, longest - 1)
  } else {
    move_is_followed(
      profile,
      step,
      look,
      move,
      profile.moves_from(step, level).filter(each => each.steps == longest),
    )
  }
}

proof fn move_is_followed(profile: Profile, step: Int, look: Int, move: Move, moves: [Move]) {
  require moves.has(move), step + move.steps <= look
  decreases moves.size
  claim followed_runs(
    profile,
    step,
    look,
    furthest_check(profile, step + move.steps, move.level, look),
    moves,
  ) > 0

  if moves.last() != move {
    move_is_followed(profile, step, look, move, moves[..moves.size - 1])
  }
}

// No move is longer than `seen` and yet within `longest`.
pub proof fn longer_moves_add_nothing(
  profile: Profile,
  worth: [Worth],
  outlook: Outlook,
  values: [Int],
  step: Size,
  level: Size,
  look: Int,
  seen: Int,
  longest: Int,
) {
  require 0 <= seen <= longest
  require every move in profile.moves_from(step, level) {
    move.steps > longest or move.steps <= seen
  }

  decreases longest
  claim value_as_followed(profile, worth, outlook, values, step, level, look, longest)
    == value_as_followed(profile, worth, outlook, values, step, level, look, seen)

  if seen < longest {
    longer_moves_add_nothing(profile, worth, outlook, values, step, level, look, seen, longest - 1)
  }
}

proof fn total_is_at_most(
  profile: Profile,
  worth: [Worth],
  outlook: Outlook,
  values: [Int],
  most: Int,
  step: Int,
  look: Int,
  moves: [Move],
) {
  require values.size == profile.scale.level_count(), every value in values { value <= most }
  require 0 <= step < look,
    Size.of(look) is not none,
    every move in moves { move.level < values.size }
  require if outlook is :hopeful(_, best) { best.units <= most } else { true }
  decreases (look - step, 0, moves.size)
  claim total_value(profile, worth, outlook, values, step, look, moves)
    <= most * moves.sum(move => if step + move.steps <= look { move.runs } else { 0 })

  if moves.last() is some(last) {
    total_is_at_most(profile, worth, outlook, values, most, step, look, moves[..moves.size - 1])
    if step + last.steps <= look {
      mean_is_at_most(profile, worth, outlook, values, most, step + last.steps, last.level, look)
    }
  }
}

// Supposing the best never gives less than the evidence as it stands, for work of any length.
pub proof fn hope_covers_evidence(
  profile: Profile,
  stakes: Stakes,
  min_runs: Int,
  best: Worth,
  step: Int,
  level: Int,
  earliest: Int,
) {
  spec hope = best_value(profile, stakes, :hopeful(min_runs, best), step, level, earliest)

  require 1 <= min_runs <= Int.max_value(), 0 <= step < earliest, 0 <= level < stakes.worth.size
  require stakes.worth.size == profile.scale.level_count(),
    every worth in stakes.worth { worth <= best }
  decreases max(stakes.deadline + 1 - earliest, 0)

  claim best_value(profile, stakes, :cautious(min_runs), step, level, earliest) <= hope
  claim every look in earliest..=stakes.deadline {
    worth_of(stakes, level)
        + wait_gain(profile, stakes, :cautious(min_runs), step, level, look)
        - wait_cost(stakes, step, look)
      <= hope
  }

  if earliest <= stakes.deadline {
    hope_covers_evidence(profile, stakes, min_runs, best, step, level, earliest + 1)
    spec known = values_at(profile, stakes, :cautious(min_runs), earliest)
    spec hoped = values_at(profile, stakes, :hopeful(min_runs, best), earliest)
    prove every each in 0..stakes.worth.size { known[each] <= min(hoped[each], best.units) } by {
      hope_covers_evidence(profile, stakes, min_runs, best, earliest, each, earliest + 1)
      value_is_at_most(
        profile,
        stakes,
        :cautious(min_runs),
        best.units,
        earliest,
        each,
        earliest + 1,
      )
    }

    hope_covers_mean(profile, stakes.worth, min_runs, best, known, hoped, step, level, earliest)
  }
}

spec fn are_covered(
  profile: Profile,
  min_runs: Int,
  best: Worth,
  known: [Int],
  hoped: [Int],
) -> Bool {
  1 <= min_runs <= Int.max_value()
    and known.size == hoped.size == profile.scale.level_count()
    and every level, value in known { value <= hoped[level] and value <= best.units }
}

proof fn hope_covers_mean(
  profile: Profile,
  worth: [Worth],
  min_runs: Int,
  best: Worth,
  known: [Int],
  hoped: [Int],
  step: Size,
  level: Size,
  look: Size,
) {
  require are_covered(profile, min_runs, best, known, hoped), step <= look, level < known.size
  decreases (look - step, 2, 0)
  claim expected_value(profile, worth, :cautious(min_runs), known, step, level, look)
    <= expected_value(profile, worth, :hopeful(min_runs, best), hoped, step, level, look)

  if step < look {
    mean_is_at_most(profile, worth, :cautious(min_runs), known, best.units, step, level, look)
    hope_covers_followed(
      profile,
      worth,
      min_runs,
      best,
      known,
      hoped,
      step,
      level,
      look,
      look - step,
    )
  }
}

proof fn hope_covers_followed(
  profile: Profile,
  worth: [Worth],
  min_runs: Int,
  best: Worth,
  known: [Int],
  hoped: [Int],
  step: Size,
  level: Size,
  look: Size,
  longest: Int,
) {
  require are_covered(profile, min_runs, best, known, hoped), step < look, longest >= 0
  decreases (look - step, 1, longest)
  claim value_as_followed(profile, worth, :cautious(min_runs), known, step, level, look, longest)
    <= value_as_followed(
      profile,
      worth,
      :hopeful(min_runs, best),
      hoped,
      step,
      level,
      look,
      longest,
    )

  if longest > 0 {
    hope_covers_followed(
      profile,
      worth,
      min_runs,
      best,
      known,
      hoped,
      step,
      level,
      look,
      longest - 1,
    )
    spec alike = profile.moves_from(step, level).filter(move => move.steps == longest)
    hope_covers_total(profile, worth, min_runs, best, known, hoped, step, look, alike)
    spec runs = alike.sum(move => move.runs)
    spec weight = weight_of(profile, step, level, look, longest)
    if weight > 0 and runs > 0 {
      blend_rises(
        value_as_followed(
          profile,
          worth,
          :cautious(min_runs),
          known,
          step,
          level,
          look,
          longest - 1,
        ),
        total_value(profile, worth, :cautious(min_runs), known, step, look, alike).floor_div(runs),
        value_as_followed(
          profile,
          worth,
          :hopeful(min_runs, best),
          hoped,
          step,
          level,
          look,
          longest - 1,
        ),
        total_value(profile, worth, :hopeful(min_runs, best), hoped, step, look, alike)
          .floor_div(runs),
        weight,
        weight_up_to(profile, step, level, look, longest),
      )
    }
  }
}

// A weighted mean of two numbers doesn't fall when they rise.
proof fn blend_rises(low: Int, other_low: Int, high: Int, other_high: Int, weight: Int, all: Int) {
  require low <= high, other_low <= other_high, 0 < weight <= all
  claim low + ((other_low - low) * weight).floor_div(all)
    <= high + ((other_high - high) * weight).floor_div(all)
}

proof fn hope_covers_total(
  profile: Profile,
  worth: [Worth],
  min_runs: Int,
  best: Worth,
  known: [Int],
  hoped: [Int],
  step: Size,
  look: Size,
  moves: [Move],
) {
  require are_covered(profile, min_runs, best, known, hoped), step < look
  require every move in moves { move.level < known.size }
  decreases (look - step, 0, moves.size)
  claim total_value(profile, worth, :cautious(min_runs), known, step, look, moves)
    <= total_value(profile, worth, :hopeful(min_runs, best), hoped, step, look, moves)

  if moves.last() is some(last) {
    hope_covers_total(
      profile,
      worth,
      min_runs,
      best,
      known,
      hoped,
      step,
      look,
      moves[..moves.size - 1],
    )
    if step + last.steps <= look {
      hope_covers_mean(
        profile,
        worth,
        min_runs,
        best,
        known,
        hoped,
        step + last.steps,
        last.level,
        look,
      )
    }
  }
}

// A hope is never below the pooled mean. That's also the cautious one where moves have one length.
spec fn is_under_hope(
  seen: Profile,
  outlook: Outlook,
  min_runs: Int,
  deadline: Int,
  step: Int,
  level: Int,
) -> Bool {
  outlook == :pooled
    or (outlook == :cautious(min_runs)
      and has_one_length_ahead(seen, min_runs, deadline, step, level))
}

// Supposing the best is never too modest, whatever the truth is where the evidence is thin.
pub proof fn no_truth_beats_the_hope(
  seen: Profile,
  stakes: Stakes,
  outlook: Outlook,
  min_runs: Int,
  best: Worth,
  step: Int,
  level: Int,
) {
  require 1 <= min_runs <= Int.max_value(), 0 <= step, 0 <= level < stakes.worth.size
  require stakes.worth.size == seen.scale.level_count(),
    every worth in stakes.worth { worth <= best }
  claim every truth: Profile {
    if agrees_where_known(seen, truth, min_runs)
        and is_under_hope(seen, outlook, min_runs, stakes.deadline, step, level) {
      every look in step + 1..=stakes.deadline {
        worth_of(stakes, level)
            + wait_gain(truth, stakes, outlook, step, level, look)
            - wait_cost(stakes, step, look)
          <= best_value(seen, stakes, :hopeful(min_runs, best), step, level, step + 1)
      }
    }
  } by {
    if agrees_where_known(seen, truth, min_runs)
        and is_under_hope(seen, outlook, min_runs, stakes.deadline, step, level) {
      hope_bounds_value(seen, truth, stakes, outlook, min_runs, best, step, level, step + 1)
    }
  }
}

proof fn hope_bounds_value(
  seen: Profile,
  truth: Profile,
  stakes: Stakes,
  outlook: Outlook,
  min_runs: Int,
  best: Worth,
  step: Int,
  level: Int,
  earliest: Int,
) {
  require agrees_where_known(seen, truth, min_runs), 1 <= min_runs <= Int.max_value()
  require stakes.worth.size == seen.scale.level_count(),
    every worth in stakes.worth { worth <= best }
  require 0 <= step < earliest, 0 <= level < stakes.worth.size
  require is_under_hope(seen, outlook, min_runs, stakes.deadline, step, level)
  decreases max(stakes.deadline + 1 - earliest, 0)
  claim best_value(truth, stakes, outlook, step, level, earliest)
    <= best_value(seen, stakes, :hopeful(min_runs, best), step, level, earliest)
  claim every look in earliest..=stakes.deadline {
    worth_of(stakes, level)
        + wait_gain(truth, stakes, outlook, step, level, look)
        - wait_cost(stakes, step, look)
      <= best_value(seen, stakes, :hopeful(min_runs, best), step, level, earliest)
  }

  if earliest <= stakes.deadline {
    hope_bounds_value(seen, truth, stakes, outlook, min_runs, best, step, level, earliest + 1)
    spec real = values_at(truth, stakes, outlook, earliest)
    spec hoped = values_at(seen, stakes, :hopeful(min_runs, best), earliest)
    prove every each in 0..stakes.worth.size { real[each] <= best.units } by {
      value_is_at_most(truth, stakes, outlook, best.units, earliest, each, earliest + 1)
    }

    prove every each in 0..stakes.worth.size {
      if is_under_hope(seen, outlook, min_runs, stakes.deadline, earliest, each) {
        real[each] <= hoped[each]
      }
    } by {
      if is_under_hope(seen, outlook, min_runs, stakes.deadline, earliest, each) {
        hope_bounds_value(
          seen,
          truth,
          stakes,
          outlook,
          min_runs,
          best,
          earliest,
          each,
          earliest + 1,
        )
      }
    }

    hope_bounds_mean(
      seen, truth, stakes.worth, outlook, min_runs, best, stakes.deadline, real, hoped, step, level,
      earliest,
    )
  }
}

proof fn hope_bounds_mean(
  seen: Profile,
  truth: Profile,
  worth: [Worth],
  outlook: Outlook,
  min_runs: Int,
  best: Worth,
  deadline: Size,
  real: [Int],
  hoped: [Int],
  step: Int,
  level: Int,
  look: Int,
) {
  require agrees_where_known(seen, truth, min_runs), 1 <= min_runs <= Int.max_value()
  require real.size == hoped.size == seen.scale.level_count(),
    every value in real { value <= best.units }
  require every each, value in real {
    if is_under_hope(seen, outlook, min_runs, deadline, look, each) { value <= hoped[each] }
  }

  require 0 <= step <= look <= deadline, 0 <= level < real.size
  require is_under_hope(seen, outlook, min_runs, deadline, step, level)
  decreases (look - step, 1, 0)
  claim expected_value(truth, worth, outlook, real, step, level, look)
    <= expected_value(seen, worth, :hopeful(min_runs, best), hoped, step, level, look)

  if step < look {
    mean_is_at_most(truth, worth, outlook, real, best.units, step, level, look)
    spec moves = seen.moves_from(step, level)
    spec runs = moves.sum(move => if step + move.steps <= look { move.runs } else { 0 })
    if runs >= min_runs {
      // This place is known, so both means are over the same moves. Elsewhere the hope is `best`.
      prove truth.moves_from(step, level) == moves
      hope_bounds_total(
        seen, truth, worth, outlook, min_runs, best, deadline, real, hoped, step, look, moves,
      )
      spec real_total = total_value(truth, worth, outlook, real, step, look, moves)
      if outlook == :cautious(min_runs) {
        spec first = moves.first_where(move => step + move.steps <= look)
        if first is some(move) {
          one_length_is_pooled(truth, worth, real, step, level, look, move.steps)
        }
      }

      prove expected_value(truth, worth, outlook, real, step, level, look)
        == real_total.floor_div(runs)
    }
  }
}

proof fn hope_bounds_total(
  seen: Profile,
  truth: Profile,
  worth: [Worth],
  outlook: Outlook,
  min_runs: Int,
  best: Worth,
  deadline: Size,
  real: [Int],
  hoped: [Int],
  step: Int,
  look: Int,
  moves: [Move],
) {
  require agrees_where_known(seen, truth, min_runs), 1 <= min_runs <= Int.max_value()
  require real.size == hoped.size == seen.scale.level_count(),
    every value in real { value <= best.units }
  require every each, value in real {
    if is_under_hope(seen, outlook, min_runs, deadline, look, each) { value <= hoped[each] }
  }

  require 0 <= step < look <= deadline, every move in moves { move.level < real.size }
  require every move in moves {
    if step + move.steps <= look {
      is_under_hope(seen, outlook, min_runs, deadline, step + move.steps, move.level)
    }
  }

  decreases (look - step, 0, moves.size)
  claim total_value(truth, worth, outlook, real, step, look, moves)
    <= total_value(seen, worth, :hopeful(min_runs, best), hoped, step, look, moves)

  if moves.last() is some(last) {
    hope_bounds_total(
      seen,
      truth,
      worth,
      outlook,
      min_runs,
      best,
      deadline,
      real,
      hoped,
      step,
      look,
      moves[..moves.size - 1],
    )
    if step + last.steps <= look {
      hope_bounds_mean(
        seen,
        truth,
        worth,
        outlook,
        min_runs,
        best,
        deadline,
        real,
        hoped,
        step + last.steps,
        last.level,
        look,
      )
    }
  }
}

// If the moves that fit all have one length, then how far their runs were followed doesn't matter.
proof fn one_length_is_pooled(
  profile: Profile,
  worth: [Worth],
  values: [Int],
  step: Size,
  level: Size,
  look: Size,
  steps: Int,
) {
  spec moves = profile.moves_from(step, level)
  spec runs = moves.sum(move => if step + move.steps <= look { move.runs } else { 0 })

  require every move in moves { (step + move.steps <= look) == (move.steps == steps) }
  require runs > 0

  claim value_as_followed(profile, worth, :cautious(1), values, step, level, look, look - step)
    == total_value(profile, worth, :cautious(1), values, step, look, moves).floor_div(runs)

  moves_have_weight(profile, step, level, look)
  only_one_length_counts(profile, worth, values, step, level, look, steps, look - step)
  total_of_one_length(profile, worth, values, step, look, steps, moves)
}

proof fn only_one_length_counts(
  profile: Profile,
  worth: [Worth],
  values: [Int],
  step: Size,
  level: Size,
  look: Size,
  steps: Int,
  longest: Int,
) {
  spec alike = profile.moves_from(step, level).filter(move => move.steps == steps)
  spec weight = weight_of(profile, step, level, look, steps)

  require every move in profile.moves_from(step, level) {
    (step + move.steps <= look) == (move.steps == steps)
  }

  require 0 <= longest <= look - step, steps >= 1, alike.sum(move => move.runs) > 0
  decreases longest

  claim weight_up_to(profile, step, level, look, longest)
    == if longest < steps { 0 } else { weight }
  claim if longest >= steps and weight > 0 {
    value_as_followed(profile, worth, :cautious(1), values, step, level, look, longest)
      == total_value(profile, worth, :cautious(1), values, step, look, alike)
        .floor_div(alike.sum(move => move.runs))
  }

  if longest > 0 {
    only_one_length_counts(profile, worth, values, step, level, look, steps, longest - 1)
  }
}

proof fn total_of_one_length(
  profile: Profile,
  worth: [Worth],
  values: [Int],
  step: Size,
  look: Size,
  steps: Int,
  moves: [Move],
) {
  spec alike = moves.filter(move => move.steps == steps)

  require every move in moves { (step + move.steps <= look) == (move.steps == steps) }
  decreases moves.size

  claim total_value(profile, worth, :cautious(1), values, step, look, alike)
    == total_value(profile, worth, :cautious(1), values, step, look, moves)
  claim alike.sum(move => move.runs)
    == moves.sum(move => if step + move.steps <= look { move.runs } else { 0 })

  if moves.last() is some(last) {
    spec others = moves[..moves.size - 1]
    total_of_one_length(profile, worth, values, step, look, steps, others)
  }
}

// If all runs took one course, a forecast along it is exact until it comes to a thin place.
pub proof fn known_course_is_exact(
  profile: Profile,
  worth: [Worth],
  outlook: Outlook,
  min_runs: Int,
  values: [Int],
  course: [Int],
  step: Size,
  look: Size,
) {
  require is_known_course(profile, outlook, min_runs, values, course, step, look)
  decreases (look - step, 2, 0)
  claim expected_value(profile, worth, outlook, values, step, course[step], look)
    == values[course[look]]

  if step < look {
    spec moves = profile.moves_from(step, course[step])
    spec runs = moves.sum(move => if step + move.steps <= look { move.runs } else { 0 })
    prove runs >= min_runs
    total_is_exact(profile, worth, outlook, min_runs, values, course, step, look, moves)
    followed_mean_is_exact(
      profile,
      worth,
      outlook,
      min_runs,
      values,
      course,
      step,
      look,
      look - step,
    )
    moves_have_weight(profile, step, course[step], look)
  }
}

// So there, waits that are allowed do as well as a longer one that pays for the checks inside it.
pub proof fn known_course_can_be_split(
  profile: Profile,
  stakes: Stakes,
  min_runs: Int,
  course: [Int],
  step: Size,
  look: Size,
) {
  spec ends = values_at(profile, stakes, :cautious(min_runs), look)

  require step < look <= stakes.deadline, stakes.wait_fits(), stakes.delay_fits()
  require is_known_course(profile, :cautious(min_runs), min_runs, ends, course, step, look)
  decreases look - step

  claim ends[course[look]] - wait_cost(stakes, step, look)
    <= best_value(profile, stakes, :cautious(min_runs), step, course[step], step + 1)

  spec next = min(step + (stakes.longest_wait else look), look)
  spec values = values_at(profile, stakes, :cautious(min_runs), next)
  known_course_is_exact(
    profile,
    stakes.worth,
    :cautious(min_runs),
    min_runs,
    values,
    course,
    step,
    next,
  )
  no_wait_beats_the_best(profile, stakes, :cautious(min_runs), step, course[step], step + 1)
  if next < look {
    known_course_can_be_split(profile, stakes, min_runs, course, next, look)
    prove stakes.checks(look - step) == 1 + stakes.checks(look - next)
    prove wait_cost(stakes, step, look)
      == wait_cost(stakes, step, next) + wait_cost(stakes, next, look)
  }
}

spec fn is_known_course(
  profile: Profile,
  outlook: Outlook,
  min_runs: Int,
  values: [Int],
  course: [Int],
  step: Int,
  look: Int,
) -> Bool {
  is_one_course(profile, course)
    and 0 <= step <= look < course.size
    and values.size == profile.scale.level_count()
    and min_runs >= 1
    and (if outlook is :hopeful(enough, _) { enough == min_runs } else { true })
    and every at in step..look { single_step_runs(profile, at, course[at]) >= min_runs }
}

proof fn followed_mean_is_exact(
  profile: Profile,
  worth: [Worth],
  outlook: Outlook,
  min_runs: Int,
  values: [Int],
  course: [Int],
  step: Size,
  look: Size,
  longest: Int,
) {
  require is_known_course(profile, outlook, min_runs, values, course, step, look)
  require step < look, 0 <= longest <= look - step
  decreases (look - step, 1, longest)
  claim if weight_up_to(profile, step, course[step], look, longest) > 0 {
    value_as_followed(profile, worth, outlook, values, step, course[step], look, longest)
      == values[course[look]]
  }

  if longest > 0 {
    followed_mean_is_exact(
      profile,
      worth,
      outlook,
      min_runs,
      values,
      course,
      step,
      look,
      longest - 1,
    )
    spec alike = profile.moves_from(step, course[step]).filter(move => move.steps == longest)
    total_is_exact(profile, worth, outlook, min_runs, values, course, step, look, alike)
    spec runs = alike.sum(move => move.runs)
    if weight_of(profile, step, course[step], look, longest) > 0 {
      prove runs > 0
      prove total_value(profile, worth, outlook, values, step, look, alike).floor_div(runs)
        == values[course[look]]
    }
  }
}

proof fn total_is_exact(
  profile: Profile,
  worth: [Worth],
  outlook: Outlook,
  min_runs: Int,
  values: [Int],
  course: [Int],
  step: Size,
  look: Size,
  moves: [Move],
) {
  require is_known_course(profile, outlook, min_runs, values, course, step, look), step < look
  require every move in moves {
    step + move.steps > look or move.level == course[step + move.steps]
  }

  decreases (look - step, 0, moves.size)
  claim total_value(profile, worth, outlook, values, step, look, moves)
    == values[course[look]]
      * moves.sum(move => if step + move.steps <= look { move.runs } else { 0 })

  if moves.last() is some(last) {
    total_is_exact(
      profile,
      worth,
      outlook,
      min_runs,
      values,
      course,
      step,
      look,
      moves[..moves.size - 1],
    )
    if step + last.steps <= look {
      known_course_is_exact(
        profile,
        worth,
        outlook,
        min_runs,
        values,
        course,
        step + last.steps,
        look,
      )
    }
  }
}

// The second stakes only add a longest wait to the first, and it's at least the deadline.
pub spec fn is_never_limited(plain: Stakes, limited: Stakes) -> Bool {
  plain == Stakes { ..limited, longest_wait: none } and limited.allows(limited.deadline)
}

pub proof fn values_agree(
  profile: Profile,
  plain: Stakes,
  limited: Stakes,
  outlook: Outlook,
  look: Int,
) {
  require is_never_limited(plain, limited), look >= 0
  decreases (max(plain.deadline + 1 - look, 0), 0)
  claim values_at(profile, plain, outlook, look) == values_at(profile, limited, outlook, look)

  if look <= plain.deadline {
    prove every level in 0..plain.worth.size {
      best_value(profile, plain, outlook, look, level, look + 1)
        == best_value(profile, limited, outlook, look, level, look + 1)
    } by {
      best_values_agree(profile, plain, limited, outlook, look, level, look + 1)
    }
  }
}

proof fn best_values_agree(
  profile: Profile,
  plain: Stakes,
  limited: Stakes,
  outlook: Outlook,
  step: Int,
  level: Int,
  earliest: Int,
) {
  require is_never_limited(plain, limited), 0 <= step < earliest
  decreases (max(plain.deadline + 1 - earliest, 0), 1)
  claim best_value(profile, plain, outlook, step, level, earliest)
    == best_value(profile, limited, outlook, step, level, earliest)

  if earliest <= plain.deadline {
    values_agree(profile, plain, limited, outlook, earliest)
    best_values_agree(profile, plain, limited, outlook, step, level, earliest + 1)
  }
}

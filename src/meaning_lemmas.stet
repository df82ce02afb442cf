// The inductions behind the claims on advice.

part of meaning

pub proof fn no_wait_beats_the_best(
  profile: Profile,
  stakes: Stakes,
  outlook: Outlook,
  step: Int,
  level: Int,
  earliest: Int,
) {
  decreases max(stakes.deadline + 1 - earliest, 0)
  claim every look in earliest..=stakes.deadline {
    worth_of(stakes, level)
        + wait_gain(profile, stakes, outlook, step, level, look)
        - wait_cost(stakes, step, look)
      <= best_value(profile, stakes, outlook, step, level, earliest)
  }

  if earliest <= stakes.deadline {
    no_wait_beats_the_best(profile, stakes, outlook, step, level, earliest + 1)
  }
}

// No run expects more than the best level is worth.
pub proof fn value_is_at_most(
  profile: Profile,
  stakes: Stakes,
  outlook: Outlook,
  most: Int,
  step: Int,
  level: Int,
  earliest: Int,
) {
  require stakes.worth.size == profile.scale.level_count(),
    every worth in stakes.worth { worth.units <= most }
  require 0 <= step < earliest, 0 <= level < stakes.worth.size
  require if outlook is :hopeful(_, best) { best.units <= most } else { true }
  decreases max(stakes.deadline + 1 - earliest, 0)
  claim best_value(profile, stakes, outlook, step, level, earliest) <= most
  claim every look in earliest..=stakes.deadline {
    worth_of(stakes, level) + wait_gain(profile, stakes, outlook, step, level, look) <= most
  }

  if earliest <= stakes.deadline {
    value_is_at_most(profile, stakes, outlook, most, step, level, earliest + 1)
    prove every each in 0..stakes.worth.size {
      best_value(profile, stakes, outlook, earliest, each, earliest + 1) <= most
    } by {
      value_is_at_most(profile, stakes, outlook, most, earliest, each, earliest + 1)
    }

    mean_is_at_most(
      profile,
      outlook,
      values_at(profile, stakes, outlook, earliest),
      most,
      step,
      level,
      earliest,
    )
  }
}

proof fn mean_is_at_most(
  profile: Profile,
  outlook: Outlook,
  values: [Int],
  most: Int,
  step: Int,
  level: Int,
  look: Int,
) {
  require values.size == profile.scale.level_count(), every value in values { value <= most }
  require 0 <= step <= look, Size.of(look) is not none, 0 <= level < values.size
  require if outlook is :hopeful(_, best) { best.units <= most } else { true }
  decreases (look - step, 2, 0)
  claim expected_value(profile, outlook, values, step, level, look) <= most

  if step < look {
    mean_is_at_most(profile, outlook, values, most, step + 1, level, look)
    total_is_at_most(profile, outlook, values, most, step, look, profile.moves_from(step, level))
    followed_mean_is_at_most(profile, outlook, values, most, step, level, look, look - step)
    spec moves = profile.moves_from(step, level)
    some_move_leads_furthest(profile, step, look, moves)
    prove every move in moves {
      if step + move.steps <= look
          and furthest_check(profile, step + move.steps, move.level, look)
            == furthest_check(profile, step, level, look) {
        weight_up_to(profile, step, level, look, look - step) > 0
      }
    } by {
      if step + move.steps <= look
          and furthest_check(profile, step + move.steps, move.level, look)
            == furthest_check(profile, step, level, look) {
        furthest_move_has_weight(profile, step, level, look, move, look - step)
      }
    }
  }
}

proof fn followed_mean_is_at_most(
  profile: Profile,
  outlook: Outlook,
  values: [Int],
  most: Int,
  step: Size,
  level: Size,
  look: Int,
  longest: Int,
) {
  require values.size == profile.scale.level_count(), every value in values { value <= most }
  require step < look, Size.of(look) is not none, 0 <= longest <= look - step
  require if outlook is :hopeful(_, best) { best.units <= most } else { true }
  decreases (look - step, 1, longest)
  claim if weight_up_to(profile, step, level, look, longest) > 0 {
    value_as_followed(profile, outlook, values, step, level, look, longest) <= most
  }

  if longest > 0 {
    followed_mean_is_at_most(profile, outlook, values, most, step, level, look, longest - 1)
    spec alike = profile.moves_from(step, level).filter(move => move.steps == longest)
    total_is_at_most(profile, outlook, values, most, step, look, alike)
    spec runs = alike.sum(move => move.runs)
    spec weight = weight_of(profile, step, level, look, longest)
    if weight > 0 {
      prove runs > 0
      spec mean = total_value(profile, outlook, values, step, look, alike).floor_div(runs)
      prove mean <= most
    }
  }
}

pub proof fn is_rounded_down(part: Int, gap: Int, weight: Int, all: Int) {
  require all > 0, part * all <= gap * weight < (part + 1) * all
  claim part == (gap * weight).floor_div(all)
}

proof fn some_move_leads_furthest(profile: Profile, step: Int, look: Int, moves: [Move]) {
  decreases moves.size
  claim if every move in moves { step + move.steps > look } {
    furthest_step(profile, step, look, moves) == step
  } else {
    any move in moves {
      step + move.steps <= look
        and furthest_check(profile, step + move.steps, move.level, look)
          == furthest_step(profile, step, look, moves)
    }
  }

  if not moves.is_empty() {
    some_move_leads_furthest(profile, step, look, moves[..moves.size - 1])
  }
}

proof fn furthest_move_has_weight(
  profile: Profile,
  step: Size,
  level: Size,
  look: Int,
  move: Move,
  longest: Int,
) {
  require profile.moves_from(step, level).has(move), move.steps <= longest <= look - step
  require furthest_check(profile, step + move.steps, move.level, look)
    == furthest_check(profile, step, level, look)
  decreases longest
  claim weight_up_to(profile, step, level, look, longest) > 0

  if move.steps < longest {
    furthest_move_has_weight(profile, step, level, look, move, longest - 1)
  } else {
    move_is_followed(
      profile,
      step,
      look,
      move,
      profile.moves_from(step, level).filter(each => each.steps == longest),
    )
  }
}

proof fn move_is_followed(profile: Profile, step: Int, look: Int, move: Move, moves: [Move]) {
  require moves.has(move), step + move.steps <= look
  decreases moves.size
  claim followed_runs(
    profile,
    step,
    look,
    furthest_check(profile, step + move.steps, move.level, look),
    moves,
  ) > 0

  if moves.last() != move {
    move_is_followed(profile, step, look, move, moves[..moves.size - 1])
  }
}

// No move is longer than `seen` and yet within `longest`.
pub proof fn longer_moves_add_nothing(
  profile: Profile,
  outlook: Outlook,
  values: [Int],
  step: Size,
  level: Size,
  look: Int,
  seen: Int,
  longest: Int,
) {
  require 0 <= seen <= longest
  require every move in profile.moves_from(step, level) {
    move.steps > longest or move.steps <= seen
  }

  decreases longest
  claim value_as_followed(profile, outlook, values, step, level, look, longest)
    == value_as_followed(profile, outlook, values, step, level, look, seen)

  if seen < longest {
    longer_moves_add_nothing(profile, outlook, values, step, level, look, seen, longest - 1)
  }
}

proof fn total_is_at_most(
  profile: Profile,
  outlook: Outlook,
  values: [Int],
  most: Int,
  step: Int,
  look: Int,
  moves: [Move],
) {
  require values.size == profile.scale.level_count(), every value in values { value <= most }
  require 0 <= step < look,
    Size.of(look) is not none,
    every move in moves { move.level < values.size }
  require if outlook is :hopeful(_, best) { best.units <= most } else { true }
  decreases (look - step, 0, moves.size)
  claim total_value(profile, outlook, values, step, look, moves)
    <= most * moves.sum(move => if step + move.steps <= look { move.runs } else { 0 })

  if moves.last() is some(last) {
    total_is_at_most(profile, outlook, values, most, step, look, moves[..moves.size - 1])
    if step + last.steps <= look {
      mean_is_at_most(profile, outlook, values, most, step + last.steps, last.level, look)
    }
  }
}

// Supposing the best is never too modest, whatever the truth is where the evidence is thin.
pub proof fn no_truth_beats_the_hope(
  seen: Profile,
  stakes: Stakes,
  min_runs: Int,
  best: Worth,
  step: Int,
  level: Int,
) {
  require 1 <= min_runs <= Int.max_value(), 0 <= step, 0 <= level < stakes.worth.size
  require stakes.worth.size == seen.scale.level_count(),
    every worth in stakes.worth { worth <= best }
  claim every truth: Profile {
    if agrees_where_known(seen, truth, min_runs) {
      every look in step + 1..=stakes.deadline {
        worth_of(stakes, level)
            + wait_gain(truth, stakes, :pooled, step, level, look)
            - wait_cost(stakes, step, look)
          <= best_value(seen, stakes, :hopeful(min_runs, best), step, level, step + 1)
      }
    }
  } by {
    if agrees_where_known(seen, truth, min_runs) {
      hope_bounds_value(seen, truth, stakes, min_runs, best, step, level, step + 1)
      no_wait_beats_the_best(truth, stakes, :pooled, step, level, step + 1)
    }
  }
}

proof fn hope_bounds_value(
  seen: Profile,
  truth: Profile,
  stakes: Stakes,
  min_runs: Int,
  best: Worth,
  step: Int,
  level: Int,
  earliest: Int,
) {
  require agrees_where_known(seen, truth, min_runs), 1 <= min_runs <= Int.max_value()
  require stakes.worth.size == seen.scale.level_count(),
    every worth in stakes.worth { worth <= best }
  require 0 <= step < earliest, 0 <= level < stakes.worth.size
  decreases max(stakes.deadline + 1 - earliest, 0)
  claim best_value(truth, stakes, :pooled, step, level, earliest)
    <= best_value(seen, stakes, :hopeful(min_runs, best), step, level, earliest)

  if earliest <= stakes.deadline {
    hope_bounds_value(seen, truth, stakes, min_runs, best, step, level, earliest + 1)
    spec real = values_at(truth, stakes, :pooled, earliest)
    spec hoped = values_at(seen, stakes, :hopeful(min_runs, best), earliest)
    prove every each in 0..stakes.worth.size { real[each] <= min(hoped[each], best.units) } by {
      hope_bounds_value(seen, truth, stakes, min_runs, best, earliest, each, earliest + 1)
      value_is_at_most(truth, stakes, :pooled, best.units, earliest, each, earliest + 1)
    }

    hope_bounds_mean(seen, truth, min_runs, best, real, hoped, step, level, earliest)
  }
}

proof fn hope_bounds_mean(
  seen: Profile,
  truth: Profile,
  min_runs: Int,
  best: Worth,
  real: [Int],
  hoped: [Int],
  step: Int,
  level: Int,
  look: Int,
) {
  require agrees_where_known(seen, truth, min_runs), 1 <= min_runs <= Int.max_value()
  require real.size == hoped.size == seen.scale.level_count(),
    every each, value in real { value <= min(hoped[each], best.units) }
  require 0 <= step <= look, Size.of(look) is not none, 0 <= level < real.size
  decreases (look - step, 1, 0)
  claim expected_value(truth, :pooled, real, step, level, look)
    <= expected_value(seen, :hopeful(min_runs, best), hoped, step, level, look)

  if step < look {
    mean_is_at_most(truth, :pooled, real, best.units, step, level, look)
    spec moves = seen.moves_from(step, level)
    spec runs = moves.sum(move => if step + move.steps <= look { move.runs } else { 0 })
    if runs >= min_runs {
      // This place is known, so both means are over the same moves. Elsewhere the hope is `best`.
      prove truth.moves_from(step, level) == moves
      hope_bounds_total(seen, truth, min_runs, best, real, hoped, step, look, moves)
      spec real_total = total_value(truth, :pooled, real, step, look, moves)
      prove expected_value(truth, :pooled, real, step, level, look) == real_total.floor_div(runs)
    }
  }
}

proof fn hope_bounds_total(
  seen: Profile,
  truth: Profile,
  min_runs: Int,
  best: Worth,
  real: [Int],
  hoped: [Int],
  step: Int,
  look: Int,
  moves: [Move],
) {
  require agrees_where_known(seen, truth, min_runs), 1 <= min_runs <= Int.max_value()
  require real.size == hoped.size == seen.scale.level_count(),
    every each, value in real { value <= min(hoped[each], best.units) }
  require 0 <= step < look,
    Size.of(look) is not none,
    every move in moves { move.level < real.size }
  decreases (look - step, 0, moves.size)
  claim total_value(truth, :pooled, real, step, look, moves)
    <= total_value(seen, :hopeful(min_runs, best), hoped, step, look, moves)

  if moves.last() is some(last) {
    hope_bounds_total(seen, truth, min_runs, best, real, hoped, step, look, moves[..moves.size - 1])
    if step + last.steps <= look {
      hope_bounds_mean(
        seen,
        truth,
        min_runs,
        best,
        real,
        hoped,
        step + last.steps,
        last.level,
        look,
      )
    }
  }
}

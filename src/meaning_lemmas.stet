// The inductions behind the claims on advice.

part of meaning

pub proof fn no_wait_beats_the_best(
  profile: Profile,
  stakes: Stakes,
  outlook: Outlook,
  step: Int,
  level: Int,
  earliest: Int,
) {
  decreases max(stakes.deadline + 1 - earliest, 0)
  claim every look in earliest..=stakes.deadline {
    worth_of(stakes, level)
        + wait_gain(profile, stakes, outlook, step, level, look)
        - wait_cost(stakes, step, look)
      <= best_value(profile, stakes, outlook, step, level, earliest)
  }

  if earliest <= stakes.deadline {
    no_wait_beats_the_best(profile, stakes, outlook, step, level, earliest + 1)
  }
}

// No run expects more than the best level is worth.
pub proof fn value_is_at_most(
  profile: Profile,
  stakes: Stakes,
  most: Int,
  step: Int,
  level: Int,
  earliest: Int,
) {
  require stakes.worth.size == profile.scale.level_count(),
    every worth in stakes.worth { worth.units <= most }
  require 0 <= step < earliest, 0 <= level < stakes.worth.size
  decreases max(stakes.deadline + 1 - earliest, 0)
  claim best_value(profile, stakes, :cautious, step, level, earliest) <= most
  claim every look in earliest..=stakes.deadline {
    worth_of(stakes, level) + wait_gain(profile, stakes, :cautious, step, level, look) <= most
  }

  if earliest <= stakes.deadline {
    value_is_at_most(profile, stakes, most, step, level, earliest + 1)
    prove every each in 0..stakes.worth.size {
      best_value(profile, stakes, :cautious, earliest, each, earliest + 1) <= most
    } by {
      value_is_at_most(profile, stakes, most, earliest, each, earliest + 1)
    }

    mean_is_at_most(
      profile,
      values_at(profile, stakes, :cautious, earliest),
      most,
      step,
      level,
      earliest,
    )
  }
}

proof fn mean_is_at_most(
  profile: Profile,
  values: [Int],
  most: Int,
  step: Int,
  level: Int,
  look: Int,
) {
  require values.size == profile.scale.level_count(), every value in values { value <= most }
  require 0 <= step <= look, Size.of(look) is not none, 0 <= level < values.size
  decreases (look - step, 1, 0)
  claim expected_value(profile, :cautious, values, step, level, look) <= most

  if step < look {
    mean_is_at_most(profile, values, most, step + 1, level, look)
    total_is_at_most(profile, values, most, step, look, profile.moves_from(step, level))
  }
}

proof fn total_is_at_most(
  profile: Profile,
  values: [Int],
  most: Int,
  step: Int,
  look: Int,
  moves: [Move],
) {
  require values.size == profile.scale.level_count(), every value in values { value <= most }
  require 0 <= step < look,
    Size.of(look) is not none,
    every move in moves { move.level < values.size }
  decreases (look - step, 0, moves.size)
  claim total_value(profile, :cautious, values, step, look, moves)
    <= most * moves.sum(move => if step + move.steps <= look { move.runs } else { 0 })

  if moves.last() is some(last) {
    total_is_at_most(profile, values, most, step, look, moves[..moves.size - 1])
    if step + last.steps <= look {
      mean_is_at_most(profile, values, most, step + last.steps, last.level, look)
    }
  }
}

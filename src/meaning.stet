// Defines what a wait gains and costs, for the claims. Nothing here is compiled, and it shares no
// arithmetic with the code. Amounts are in millionths.

part meaning_lemmas

import ./forecast { Outlook }
import ./profile { Move, Profile }
import ./stakes { Stakes, Worth }

// What a run can expect to end up with, less its costs from here on, if it takes the best choice
// between stopping now and waiting for a check at the step `earliest` or later.
pub spec fn best_value(
  profile: Profile,
  stakes: Stakes,
  outlook: Outlook,
  step: Int,
  level: Int,
  earliest: Int,
) -> Int {
  decreases (max(stakes.deadline + 1 - earliest, 0), 1)

  if earliest > stakes.deadline or not is_choice(stakes, outlook, step, earliest) {
    return worth_of(stakes, level)
  }

  values = values_at(profile, stakes, outlook, earliest)
  max(
    expected_value(profile, stakes.worth, outlook, values, step, level, earliest)
      - wait_cost(stakes, step, earliest),
    best_value(profile, stakes, outlook, step, level, earliest + 1),
  )
}

// Only a hope may go past the longest wait.
pub spec fn is_choice(stakes: Stakes, outlook: Outlook, step: Int, look: Int) -> Bool {
  stakes.allows(look - step) or outlook is :hopeful(_, _)
}

// The value of each level to a run that's checked at the step `look`.
pub spec fn values_at(profile: Profile, stakes: Stakes, outlook: Outlook, look: Int) -> [Int] {
  decreases (max(stakes.deadline + 1 - look, 0), 0)

  if look > stakes.deadline { return [] }
  range_list(0, stakes.worth.size)
    .map(level => best_value(profile, stakes, outlook, look, level, look + 1))
}

// The mean of those values for a run that's at this step and level, and isn't checked until `look`.
pub spec fn expected_value(
  profile: Profile,
  worth: [Worth],
  outlook: Outlook,
  values: [Int],
  step: Int,
  level: Int,
  look: Int,
) -> Int {
  decreases (max(look - step, 0), 2, 0)

  if Size.of(step) is none or Size.of(level) is none { return 0 }
  if step >= look { return values.get(level) else 0 }

  moves = profile.moves_from(step, level)
  runs = moves.sum(move => if step + move.steps <= look { move.runs } else { 0 })
  if outlook is :hopeful(min_runs, best) and runs < min_runs { return best.units }
  if runs == 0 { return worth.get(level)?.units else 0 }

  pooled = total_value(profile, worth, outlook, values, step, look, moves).floor_div(runs)
  as_followed = value_as_followed(profile, worth, outlook, values, step, level, look, look - step)
  match outlook {
    :cautious(_) => as_followed
    :pooled => pooled
    :hopeful(_, _) => max(as_followed, pooled)
  }
}

// The moves of each length up to `longest` give a mean. This is the mean of those, in which each
// counts for its runs that were followed furthest.
pub spec fn value_as_followed(
  profile: Profile,
  worth: [Worth],
  outlook: Outlook,
  values: [Int],
  step: Size,
  level: Size,
  look: Int,
  longest: Int,
) -> Int {
  decreases (max(look - step, 0), 1, max(longest, 0))

  if longest <= 0 { return 0 }
  shorter = value_as_followed(profile, worth, outlook, values, step, level, look, longest - 1)
  moves = profile.moves_from(step, level).filter(move => move.steps == longest)
  runs = moves.sum(move => move.runs)
  weight = weight_of(profile, step, level, look, longest)
  if weight <= 0 or runs <= 0 { return shorter }

  mean = total_value(profile, worth, outlook, values, step, look, moves).floor_div(runs)
  shorter + ((mean - shorter) * weight).floor_div(weight_up_to(profile, step, level, look, longest))
}

// How many runs made a move of this length and were then followed furthest, in shares of a run.
pub spec fn weight_of(profile: Profile, step: Size, level: Size, look: Int, steps: Int) -> Int {
  claim result >= 0

  moves = profile.moves_from(step, level).filter(move => move.steps == steps)
  followed_runs(profile, step, look, furthest_check(profile, step, level, look), moves)
}

pub spec fn weight_up_to(
  profile: Profile,
  step: Size,
  level: Size,
  look: Int,
  longest: Int,
) -> Int {
  decreases max(longest, 0)
  claim result >= 0

  if longest <= 0 { return 0 }
  weight_up_to(profile, step, level, look, longest - 1)
    + weight_of(profile, step, level, look, longest)
}

// The last step, up to `look`, that the moves from this place lead to when they're joined.
pub spec fn furthest_check(profile: Profile, step: Int, level: Int, look: Int) -> Int {
  decreases (max(look - step, 0), 1, 0)
  claim result >= step

  if Size.of(step) is none or Size.of(level) is none { return step }
  furthest_step(profile, step, look, profile.moves_from(step, level))
}

pub spec fn furthest_step(profile: Profile, step: Int, look: Int, moves: [Move]) -> Int {
  decreases (max(look - step, 0), 0, moves.size)
  claim result >= step

  move = moves.last() else return step
  others = furthest_step(profile, step, look, moves[..moves.size - 1])
  if step + move.steps > look { return others }
  max(others, furthest_check(profile, step + move.steps, move.level, look))
}

// The share of the runs at this place that was followed to that step, in parts of 10^18.
pub spec fn share_followed(profile: Profile, step: Int, level: Int, look: Int) -> Int {
  decreases (max(look - step, 0), 1, 0)
  claim result >= 1

  until = furthest_check(profile, step, level, look)
  if until == step or Size.of(step) is none or Size.of(level) is none {
    return 1_000_000_000_000_000_000
  }

  followed = followed_runs(profile, step, look, until, profile.moves_from(step, level))
  max(followed.floor_div(max(profile.checked(step, level), 1)), 1)
}

// How many of the runs that made these moves were followed to the step `until`, in those parts.
pub spec fn followed_runs(
  profile: Profile,
  step: Int,
  look: Int,
  until: Int,
  moves: [Move],
) -> Int {
  decreases (max(look - step, 0), 0, moves.size)
  claim result >= 0

  move = moves.last() else return 0
  others = followed_runs(profile, step, look, until, moves[..moves.size - 1])
  end = step + move.steps
  if end > look or furthest_check(profile, end, move.level, look) != until { return others }
  others + move.runs * share_followed(profile, end, move.level, look)
}

// Adds up what each run can expect after its move, for the moves that end by the step `look`.
pub spec fn total_value(
  profile: Profile,
  worth: [Worth],
  outlook: Outlook,
  values: [Int],
  step: Int,
  look: Int,
  moves: [Move],
) -> Int {
  decreases (max(look - step, 0), 0, moves.size)

  move = moves.last() else return 0
  others = total_value(profile, worth, outlook, values, step, look, moves[..moves.size - 1])
  if step + move.steps > look { return others }
  others
    + move.runs * expected_value(
      profile,
      worth,
      outlook,
      values,
      step + move.steps,
      move.level,
      look,
    )
}

// How much better off a run expects to be by waiting until `look` than by stopping now.
pub spec fn wait_gain(
  profile: Profile,
  stakes: Stakes,
  outlook: Outlook,
  step: Int,
  level: Int,
  look: Int,
) -> Int {
  expected_value(
    profile,
    stakes.worth,
    outlook,
    values_at(profile, stakes, outlook, look),
    step,
    level,
    look,
  ) - worth_of(stakes, level)
}

// The delay from `step` to `look`, and its checks. Within the longest wait, that's just one.
pub spec fn wait_cost(stakes: Stakes, step: Int, look: Int) -> Int {
  delay_cost(stakes, step, look) + stakes.check_cost.units * stakes.checks(look - step)
}

pub spec fn delay_cost(stakes: Stakes, step: Int, look: Int) -> Int {
  match stakes.delay {
    :per_step(cost) => cost.units * (look - step)
    :by_step(costs) => if 0 <= step <= look <= costs.size {
      costs[step..look].sum(cost => cost.units)
    } else {
      0
    }
  }
}

// How many runs were checked one step after this place. A longer move hides what happened inside
// it.
pub spec fn single_step_runs(profile: Profile, step: Int, level: Int) -> Int {
  if Size.of(step) is none or Size.of(level) is none { return 0 }
  profile.moves_from(step, level).filter(move => move.steps == 1).sum(move => move.runs)
}

// Some run went on from this place, and was checked again within this many steps.
pub spec fn has_move_within(profile: Profile, step: Int, level: Int, steps: Int) -> Bool {
  if Size.of(step) is none or Size.of(level) is none { return false }
  any move in profile.moves_from(step, level) { move.steps <= steps }
}

// The two profiles have the same moves from every place where `min_runs` of the first one's runs
// went on. Anywhere else, the second may hold anything.
pub spec fn agrees_where_known(seen: Profile, truth: Profile, min_runs: Int) -> Bool {
  truth.scale.level_count() == seen.scale.level_count() and every step: Size, level: Size {
    if seen.moves_from(step, level).sum(move => move.runs) >= min_runs {
      truth.moves_from(step, level) == seen.moves_from(step, level)
    }
  }
}

// Of the moves that end by the deadline, those that leave this place all have one length, and so on
// from wherever they lead. A place that fewer than `min_runs` runs left that way doesn't count, and
// nor does what follows it.
pub spec fn has_one_length_ahead(
  profile: Profile,
  min_runs: Int,
  deadline: Int,
  step: Int,
  level: Int,
) -> Bool {
  decreases max(deadline - step, 0)

  if Size.of(step) is none or Size.of(level) is none { return true }
  moves = profile.moves_from(step, level)
  moves.sum(move => if step + move.steps <= deadline { move.runs } else { 0 }) < min_runs
    or every move in moves {
      if step + move.steps <= deadline {
        (every other in moves { other.steps == move.steps or step + other.steps > deadline })
          and has_one_length_ahead(profile, min_runs, deadline, step + move.steps, move.level)
      }
    }
}

// Every move that was seen is part of this course, which gives the level at each step.
pub spec fn is_one_course(profile: Profile, course: [Int]) -> Bool {
  (every level in course { 0 <= level < profile.scale.level_count() })
    and every step: Size, level: Size {
      every move in profile.moves_from(step, level) {
        step + move.steps < course.size
          and level == course[step]
          and move.level == course[step + move.steps]
      }
    }
}

// How many runs are enough by default: 10, and 2 more each time that the profile's runs double,
// from 32 on.
pub spec fn runs_needed(run_count: Int) -> Int {
  if run_count < 32 { 10 } else { runs_needed(run_count / 2) + 2 }
}

spec fn worth_of(stakes: Stakes, level: Int) -> Int {
  if 0 <= level < stakes.worth.size { stakes.worth[level].units } else { 0 }
}

// Defines what a wait gains and costs, for the claims. Nothing here is compiled, and it shares no
// arithmetic with the code. Amounts are in millionths.

part meaning_lemmas

import ./forecast { Outlook }
import ./profile { Move, Profile }
import ./stakes { Stakes, Worth }

// What a run can expect to end up with, less its costs from here on, if it takes the best choice
// between stopping now and waiting for a check at the step `earliest` or later.
pub spec fn best_value(
  profile: Profile,
  stakes: Stakes,
  outlook: Outlook,
  step: Int,
  level: Int,
  earliest: Int,
) -> Int {
  decreases (max(stakes.deadline + 1 - earliest, 0), 1)

  if earliest > stakes.deadline { return worth_of(stakes, level) }
  values = values_at(profile, stakes, outlook, earliest)
  max(
    expected_value(profile, outlook, values, step, level, earliest)
      - wait_cost(stakes, step, earliest),
    best_value(profile, stakes, outlook, step, level, earliest + 1),
  )
}

// The value of each level to a run that's checked at the step `look`.
pub spec fn values_at(profile: Profile, stakes: Stakes, outlook: Outlook, look: Int) -> [Int] {
  decreases (max(stakes.deadline + 1 - look, 0), 0)

  if look > stakes.deadline { return [] }
  range_list(0, stakes.worth.size)
    .map(level => best_value(profile, stakes, outlook, look, level, look + 1))
}

// The mean of those values for a run that's at this step and level, and isn't checked until `look`.
pub spec fn expected_value(
  profile: Profile,
  outlook: Outlook,
  values: [Int],
  step: Int,
  level: Int,
  look: Int,
) -> Int {
  decreases (max(look - step, 0), 1, 0)

  if Size.of(step) is none or Size.of(level) is none { return 0 }
  if step >= look { return values.get(level) else 0 }

  moves = profile.moves_from(step, level)
  runs = moves.sum(move => if step + move.steps <= look { move.runs } else { 0 })
  if outlook is :hopeful(min_runs, best) and runs < min_runs { return best.units }
  if runs == 0 {
    return expected_value(profile, outlook, values, step + 1, level, look)
  }

  total_value(profile, outlook, values, step, look, moves).floor_div(runs)
}

// Adds up what each run can expect after its move, for the moves that end by the step `look`.
pub spec fn total_value(
  profile: Profile,
  outlook: Outlook,
  values: [Int],
  step: Int,
  look: Int,
  moves: [Move],
) -> Int {
  decreases (max(look - step, 0), 0, moves.size)

  move = moves.last() else return 0
  others = total_value(profile, outlook, values, step, look, moves[..moves.size - 1])
  if step + move.steps > look { return others }
  others + move.runs * expected_value(profile, outlook, values, step + move.steps, move.level, look)
}

// How much better off a run expects to be by waiting until `look` than by stopping now.
pub spec fn wait_gain(
  profile: Profile,
  stakes: Stakes,
  outlook: Outlook,
  step: Int,
  level: Int,
  look: Int,
) -> Int {
  expected_value(profile, outlook, values_at(profile, stakes, outlook, look), step, level, look)
    - worth_of(stakes, level)
}

// The delay from `step` to `look`, and one check.
pub spec fn wait_cost(stakes: Stakes, step: Int, look: Int) -> Int {
  stakes.check_cost.units + match stakes.delay {
    :per_step(cost) => cost.units * (look - step)
    :by_step(costs) => if 0 <= step <= look <= costs.size {
      costs[step..look].sum(cost => cost.units)
    } else {
      0
    }
  }
}

// How many runs were checked one step after this place. A longer move hides what happened inside
// it.
pub spec fn single_step_runs(profile: Profile, step: Int, level: Int) -> Int {
  if Size.of(step) is none or Size.of(level) is none { return 0 }
  profile.moves_from(step, level).filter(move => move.steps == 1).sum(move => move.runs)
}

// The two profiles have the same moves from every place where `min_runs` of the first one's runs
// went on. Anywhere else, the second may hold anything.
pub spec fn agrees_where_known(seen: Profile, truth: Profile, min_runs: Int) -> Bool {
  truth.scale.level_count() == seen.scale.level_count() and every step: Size, level: Size {
    if seen.moves_from(step, level).sum(move => move.runs) >= min_runs {
      truth.moves_from(step, level) == seen.moves_from(step, level)
    }
  }
}

// How many runs are enough by default: 10, and 2 more each time that the profile's runs double,
// from 32 on.
pub spec fn runs_needed(run_count: Int) -> Int {
  if run_count < 32 { 10 } else { runs_needed(run_count / 2) + 2 }
}

spec fn worth_of(stakes: Stakes, level: Int) -> Int {
  if 0 <= level < stakes.worth.size { stakes.worth[level].units } else { 0 }
}

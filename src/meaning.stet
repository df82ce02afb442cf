// Defines what a wait gains and costs, for the claims. Nothing here is compiled, and it shares no
// arithmetic with the code. Amounts are in millionths.

part meaning_lemmas

import ./blending {
  Count, Expected, Question, Rule, Sequel, are_below, are_between, are_followed, are_followed_alike,
  blend, blend_is_between, blend_is_sound, blend_rises, is_enough, is_followed_alike,
  one_length_rises, pool_is_between, pool_rises, runs_within, total_within,
}
import ./profile { Move, Profile }
import ./stakes { Stakes, Worth }

// What to suppose where evidence is missing. The first two are forecast.stet's stances.
pub spec type Outlook =
  // Any evidence is used. Where there's none, the run keeps its level's worth, and gains no more.
  // It takes `min_runs` runs to show that it would have lost some.
  | cautious(min_runs: Int)
  // Wherever fewer than `min_runs` runs went on, the run might reach the best level.
  | hopeful(min_runs: Int, best: Worth)
  // Like `cautious`, but a move counts for all its runs, however soon they were stopped. No plan
  // uses this, but a hope is proved never to be below it.
  | pooled

// What a run can expect to end up with, less its costs from here on, if it takes the best choice
// between stopping now and waiting for a check at the step `earliest` or later.
pub spec fn best_value(
  profile: Profile,
  stakes: Stakes,
  outlook: Outlook,
  step: Int,
  level: Int,
  earliest: Int,
) -> Int {
  decreases (max(stakes.deadline + 1 - earliest, 0), 1)

  if earliest > stakes.deadline or not is_choice(stakes, outlook, step, earliest) {
    return worth_of(stakes, level)
  }

  values = values_at(profile, stakes, outlook, earliest)
  max(
    expected_value(profile, stakes.worth, outlook, values, step, level, earliest)
      - wait_cost(stakes, step, earliest),
    best_value(profile, stakes, outlook, step, level, earliest + 1),
  )
}

// Only a hope may go past the longest wait.
pub spec fn is_choice(stakes: Stakes, outlook: Outlook, step: Int, look: Int) -> Bool {
  stakes.allows(look - step) or outlook is :hopeful(_, _)
}

// The value of each level to a run that's checked at the step `look`.
pub spec fn values_at(profile: Profile, stakes: Stakes, outlook: Outlook, look: Int) -> [Int] {
  decreases (max(stakes.deadline + 1 - look, 0), 0)

  if look > stakes.deadline { return [] }
  range_list(0, stakes.worth.size)
    .map(level => best_value(profile, stakes, outlook, look, level, look + 1))
}

// The mean of those values for a run that's at this step and level, and isn't checked until `look`.
pub spec fn expected_value(
  profile: Profile,
  worth: [Worth],
  outlook: Outlook,
  values: [Int],
  step: Int,
  level: Int,
  look: Int,
) -> Int {
  expected(profile, worth, outlook, values, step, level, look).mean
}

pub spec fn expected(
  profile: Profile,
  worth: [Worth],
  outlook: Outlook,
  values: [Int],
  step: Int,
  level: Int,
  look: Int,
) -> Expected {
  decreases (max(look - step, 0), 2)
  claim result.share >= 1 and result.until >= 0

  if Size.of(step) is none or Size.of(level) is none { return seen_at(0, 0) }
  if step >= look { return seen_at(step, values.get(level) else 0) }

  onward = sequels(profile, worth, outlook, values, step, level, look)
  asked = question(worth, outlook, step, level, look)
  found = blend(onward, asked, 1)
  runs = runs_within(onward, look - step)
  mean = if runs <= 0 {
    asked.unknown
  } else {
    pooled = total_within(onward, look - step).floor_div(runs)
    match outlook {
      :cautious(_) => found.mean
      :pooled => pooled
      :hopeful(min_runs, best) => if runs < min_runs { best.units } else { max(found.mean, pooled) }
    }
  }

  if runs <= 0 or found.followed == 0 {
    return Expected { ..seen_at(step, mean), unseen: (look - step) * 1_000_000_000_000 }
  }

  checked = max(profile.checked(step, level), 1)
  Expected {
    mean,
    until: max(found.until, 0),
    share: max(found.followed / checked, 1),
    unseen: found.unseen,
    dead_end: found.dead_end,
    reach: if is_enough(found.witnesses.shares, asked.rule.min_runs) {
      Count { ..found.witnesses, shares: found.witnesses.shares / checked }
    } else {
      seen_at(step, mean).reach
    },
  }
}

// Every run was seen at this step.
pub spec fn seen_at(step: Int, mean: Int) -> Expected {
  all = Count { step: max(step, 0), shares: 1_000_000_000_000_000_000 }
  Expected { mean, until: all.step, share: all.shares, unseen: 0, dead_end: 0, reach: all }
}

// Each move from this place, and what its runs can expect.
pub spec fn sequels(
  profile: Profile,
  worth: [Worth],
  outlook: Outlook,
  values: [Int],
  step: Size,
  level: Size,
  look: Int,
) -> [Sequel] {
  decreases (max(look - step, 0), 1)

  profile.moves_from(step, level)
    .map(move => Sequel { move, next: after(profile, worth, outlook, values, step, move, look) })
}

// A run that has ended has just its worth.
pub spec fn after(
  profile: Profile,
  worth: [Worth],
  outlook: Outlook,
  values: [Int],
  step: Size,
  move: Move,
  look: Int,
) -> Expected {
  decreases (max(look - step, 0), 0)

  if move.ended_after is not none or step + move.steps > look {
    return seen_at(look, worth.get(move.level)?.units else 0)
  }

  expected(profile, worth, outlook, values, step + move.steps, move.level, look)
}

// A run that nobody saw keeps its level's worth, or is hoped to reach the best.
pub spec fn question(
  worth: [Worth],
  outlook: Outlook,
  step: Int,
  level: Int,
  look: Int,
) -> Question {
  Question {
    step,
    wait: look - step,
    unknown: if outlook is :hopeful(_, best) { best.units } else { worth.get(level)?.units else 0 },
    rule: rule_of(worth, outlook, look),
  }
}

pub spec fn rule_of(worth: [Worth], outlook: Outlook, look: Int) -> Rule {
  Rule { spread: spread_of(worth), min_runs: min_runs_of(outlook), look }
}

pub spec fn spread_of(worth: [Worth]) -> Int { highest(worth) - lowest(worth) }

spec fn highest(worth: [Worth]) -> Int {
  claim every each in worth { each.units <= result }
  claim if worth.is_empty() {
    result == 0
  } else {
    any each in worth { each.units == result }
  }

  last = worth.last() else return 0
  if worth.size == 1 { last.units } else { max(highest(worth[..worth.size - 1]), last.units) }
}

spec fn lowest(worth: [Worth]) -> Int {
  claim every each in worth { each.units >= result }
  claim if worth.is_empty() {
    result == 0
  } else {
    any each in worth { each.units == result }
  }

  last = worth.last() else return 0
  if worth.size == 1 { last.units } else { min(lowest(worth[..worth.size - 1]), last.units) }
}

spec fn min_runs_of(outlook: Outlook) -> Int {
  match outlook {
    :cautious(min_runs) | :hopeful(min_runs, _) => min_runs
    :pooled => 1
  }
}

// How much better off a run expects to be by waiting until `look` than by stopping now.
pub spec fn wait_gain(
  profile: Profile,
  stakes: Stakes,
  outlook: Outlook,
  step: Int,
  level: Int,
  look: Int,
) -> Int {
  expected_value(
    profile,
    stakes.worth,
    outlook,
    values_at(profile, stakes, outlook, look),
    step,
    level,
    look,
  ) - worth_of(stakes, level)
}

// The delay from `step` to `look`, and its checks. Within the longest wait, that's just one.
pub spec fn wait_cost(stakes: Stakes, step: Int, look: Int) -> Int {
  delay_cost(stakes, step, look) + stakes.check_cost.units * stakes.checks(look - step)
}

pub spec fn delay_cost(stakes: Stakes, step: Int, look: Int) -> Int {
  match stakes.delay {
    :per_step(cost) => cost.units * (look - step)
    :by_step(costs) => if 0 <= step <= look <= costs.size {
      costs[step..look].sum(cost => cost.units)
    } else {
      0
    }
  }
}

// How many runs were checked one step after this place. A longer move hides what happened inside
// it.
pub spec fn single_step_runs(profile: Profile, step: Int, level: Int) -> Int {
  if Size.of(step) is none or Size.of(level) is none { return 0 }
  profile.moves_from(step, level).filter(move => move.steps == 1).sum(move => move.runs)
}

// Some run went on from this place, and was checked again within this many steps.
pub spec fn has_move_within(profile: Profile, step: Int, level: Int, steps: Int) -> Bool {
  if Size.of(step) is none or Size.of(level) is none { return false }
  any move in profile.moves_from(step, level) { move.steps <= steps }
}

// The two profiles have the same moves from every place where `min_runs` of the first one's runs
// went on. Anywhere else, the second may hold anything.
pub spec fn agrees_where_known(seen: Profile, truth: Profile, min_runs: Int) -> Bool {
  truth.scale.level_count() == seen.scale.level_count() and every step: Size, level: Size {
    if seen.moves_from(step, level).sum(move => move.runs) >= min_runs {
      truth.moves_from(step, level) == seen.moves_from(step, level)
    }
  }
}

// The runs from this place that were checked or had ended by the deadline all took waits of one
// length, and so on from wherever they lead. A place that fewer than `min_runs` runs left that way
// doesn't count, and nor does what follows it.
pub spec fn has_one_length_ahead(
  profile: Profile,
  min_runs: Int,
  deadline: Int,
  step: Int,
  level: Int,
) -> Bool {
  decreases max(deadline - step, 0)

  if Size.of(step) is none or Size.of(level) is none { return true }
  moves = profile.moves_from(step, level)
  moves.sum(move => if step + move.steps <= deadline { move.runs } else { 0 }) < min_runs
    or every move in moves {
      if step + move.steps <= deadline {
        (every other in moves {
          other.steps == move.steps or step + other.steps_worked() > deadline
        })
          and (move.ended_after is not none
            or has_one_length_ahead(profile, min_runs, deadline, step + move.steps, move.level))
      }
    }
}

// Every move that was seen is part of this course, which gives the level at each step. A run that
// comes to its last step ends by itself there.
pub spec fn is_one_course(profile: Profile, course: [Int]) -> Bool {
  (every level in course { 0 <= level < profile.scale.level_count() })
    and every step: Size, level: Size {
      every move in profile.moves_from(step, level) {
        step + move.steps_worked() < course.size
          and level == course[step]
          and move.level == course[step + move.steps_worked()]
          and (move.ended_after is not none) == (step + move.steps_worked() == course.size - 1)
      }
    }
}

// What a run on that course has at the step `look`.
pub spec fn value_along(course: [Int], worth: [Worth], values: [Int], look: Int) -> Int {
  if 0 <= look < course.size - 1 { return values.get(course[look]) else 0 }
  worth.get(course.last() else 0)?.units else 0
}

// How many runs are enough by default: 10, and 2 more each time that the profile's runs double,
// from 32 on.
pub spec fn runs_needed(run_count: Int) -> Int {
  if run_count < 32 { 10 } else { runs_needed(run_count / 2) + 2 }
}

spec fn worth_of(stakes: Stakes, level: Int) -> Int {
  if 0 <= level < stakes.worth.size { stakes.worth[level].units } else { 0 }
}

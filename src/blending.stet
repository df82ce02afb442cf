// Defines how the moves from one place make its forecast, for the claims. It's the part of
// meaning.stet that needs no profile. Nothing here is compiled.

part blending_lemmas

import ./profile { Move }

// What a run at some place can expect from a wait. The share of the runs that was followed to the
// step `until` is in parts of 10^18, and the steps that nobody saw are in parts of 10^12. The
// last step before `until` where the evidence for some of the runs ends is `dead_end`, or that's 0.
pub spec data Expected {
  mean: Int,
  until: Int,
  share: Int,
  unseen: Int,
  dead_end: Int,
  reach: Count,
}

// At least this many runs, in parts of 10^18, were seen at this step or later, or had ended.
pub spec data Count { step: Int, shares: Int }

// A move, and what its runs can expect after it.
pub spec data Sequel { move: Move, next: Expected }

// A wait from some place. `unknown` is what to suppose of a run that nobody saw in it.
pub spec data Question { step: Int, wait: Int, unknown: Int, rule: Rule }

// What limits how far a guess is moved, in a wait that ends at the step `look`.
pub spec data Rule { spread: Int, min_runs: Int, look: Int }

pub spec data Sums {
  runs: Int,
  total: Int,
  until: Int,
  followed: Int,
  unseen: Int,
  dead_end: Int,
  reached: Count,
}

pub spec data Blend {
  runs: Int,
  mean: Int,
  until: Int,
  followed: Int,
  unseen: Int,
  dead_end: Int,
  witnesses: Count,
}

// What the wait brings to the runs that worked for `length` steps or more before their next check.
pub spec fn blend(sequels: [Sequel], question: Question, length: Int) -> Blend {
  decreases max(question.wait + 1 - length, 0)

  if length > question.wait {
    return Blend {
      runs: sequels.sum(each => if each.move.steps_worked() > question.wait {
        each.move.runs
      } else {
        0
      }),
      mean: question.unknown,
      until: question.step,
      followed: 0,
      unseen: question.wait * 1_000_000_000_000,
      dead_end: 0,
      witnesses: Count { step: question.rule.look, shares: 0 },
    }
  }

  longer = blend(sequels, question, length + 1)
  working = and_working(longer, sums(sequels, length, false), question.step + length, question.rule)
  and_ended(working, sums(sequels, length, true), question.rule)
}

// Adds up the moves of this length whose runs had ended, or else those whose runs hadn't.
pub spec fn sums(sequels: [Sequel], length: Int, have_ended: Bool) -> Sums {
  decreases sequels.size

  last = sequels.last() else return no_sums()
  others = sums(sequels[..sequels.size - 1], length, have_ended)
  if is_alike(last.move, length, have_ended) {
    plus(others, last.move.runs, last.next)
  } else {
    others
  }
}

pub spec fn no_sums() -> Sums {
  Sums {
    runs: 0,
    total: 0,
    until: 0,
    followed: 0,
    unseen: 0,
    dead_end: 0,
    reached: Count { step: 0, shares: 0 },
  }
}

pub spec fn is_alike(move: Move, length: Int, have_ended: Bool) -> Bool {
  move.steps_worked() == length and (move.ended_after is not none) == have_ended
}

pub spec fn plus(others: Sums, runs: Int, next: Expected) -> Sums {
  until = max(others.until, next.until)
  reach = max(others.reached.step, next.reach.step)
  Sums {
    runs: others.runs + runs,
    total: others.total + runs * next.mean,
    until,
    followed: (if others.until == until { others.followed } else { 0 })
      + if next.until == until { runs * next.share } else { 0 },
    unseen: others.unseen + runs * next.unseen,
    dead_end: max(
      max(others.dead_end, next.dead_end),
      if others.until == next.until { 0 } else { min(others.until, next.until) },
    ),
    reached: Count {
      step: reach,
      shares: (if others.reached.step == reach { others.reached.shares } else { 0 })
        + if next.reach.step == reach { runs * next.reach.shares } else { 0 },
    },
  }
}

pub spec fn by_itself(alike: Sums, end: Int, min_runs: Int) -> Blend {
  all = Count { step: end, shares: alike.runs * 1_000_000_000_000_000_000 }
  furthest = Count { step: alike.until, shares: alike.followed }
  Blend {
    runs: alike.runs,
    mean: if alike.runs > 0 { alike.total.floor_div(alike.runs) } else { 0 },
    until: alike.until,
    followed: alike.followed,
    unseen: if alike.runs > 0 { alike.unseen / alike.runs } else { 0 },
    dead_end: alike.dead_end,
    witnesses: further(further(all, alike.reached, min_runs), furthest, min_runs),
  }
}

// Each of the two means counts for its runs that were followed furthest.
pub spec fn and_working(longer: Blend, working: Sums, end: Int, rule: Rule) -> Blend {
  if working.runs <= 0 { return longer }

  alike = by_itself(working, end, rule.min_runs)
  runs = longer.runs + alike.runs
  both = joined(longer.witnesses, alike.witnesses, rule.min_runs)
  if longer.followed == 0 { return Blend { ..alike, runs, witnesses: both } }

  until = max(longer.until, alike.until)
  weight = if alike.until == until { alike.followed } else { 0 }
  followed = weight + if longer.until == until { longer.followed } else { 0 }
  mean = weighted(in_line(longer, alike, rule), in_line(alike, longer, rule), weight, followed)
  witnesses = further(both, Count { step: until, shares: followed }, rule.min_runs)
  fuller = if alike.unseen < longer.unseen { alike } else { longer }
  dead_end = if fuller.until == until { fuller.dead_end } else { fuller.until }
  Blend { runs, mean, until, followed, unseen: fuller.unseen, dead_end, witnesses }
}

// The first mean, moved toward the second by no more than the `spread` for each step that only the
// second shows. It's only lowered for the steps that `min_runs` runs show.
pub spec fn in_line(guess: Blend, other: Blend, rule: Rule) -> Int {
  if guess.unseen <= other.unseen { return guess.mean }

  if other.mean >= guess.mean {
    explained = (guess.unseen - other.unseen) * rule.spread
    return min(other.mean, guess.mean + explained.floor_div(1_000_000_000_000))
  }

  max(
    other.mean,
    guess.mean - (shown(guess, other, rule) * rule.spread).ceil_div(1_000_000_000_000),
  )
}

// The guess's unseen steps that enough of the other's runs show.
pub spec fn shown(guess: Blend, other: Blend, rule: Rule) -> Int {
  if not is_enough(other.witnesses.shares, rule.min_runs) { return 0 }

  reach = other.witnesses.step
  left = (rule.look - if guess.dead_end < reach < guess.until { guess.until } else { reach })
    * 1_000_000_000_000
  max(min(guess.unseen - other.unseen, guess.unseen - left), 0)
}

// These shares of a run, rounded up to whole runs, come to `min_runs`.
pub spec fn is_enough(shares: Int, min_runs: Int) -> Bool {
  shares.ceil_div(1_000_000_000_000_000_000) >= min_runs
}

// Of two counts of the same runs, the second if it's enough and no earlier.
pub spec fn further(first: Count, second: Count, min_runs: Int) -> Count {
  if first.step > second.step or not is_enough(second.shares, min_runs) { first } else { second }
}

// Of two counts of different runs, the later if it's enough alone, or else both together.
pub spec fn joined(one: Count, other: Count, min_runs: Int) -> Count {
  (earlier, later) = if one.step < other.step { (one, other) } else { (other, one) }
  if earlier.step < later.step and is_enough(later.shares, min_runs) { return later }
  Count { ..earlier, shares: earlier.shares + later.shares }
}

// The runs that ended count as their share of all those that worked that long.
pub spec fn and_ended(working: Blend, ended: Sums, rule: Rule) -> Blend {
  if ended.runs <= 0 { return working }
  if working.runs <= 0 { return by_itself(ended, rule.look, rule.min_runs) }

  runs = working.runs + ended.runs
  Blend {
    runs,
    mean: (working.runs * working.mean + ended.total).floor_div(runs),
    until: working.until,
    followed: (working.followed * runs).floor_div(working.runs),
    unseen: working.runs * working.unseen / runs,
    dead_end: working.dead_end,
    witnesses: joined(working.witnesses, ended.reached, rule.min_runs),
  }
}

// The mean of two numbers, rounded down, in which the second has `weight` out of `all`.
pub spec fn weighted(first: Int, second: Int, weight: Int, all: Int) -> Int {
  if all <= 0 { first } else { first + ((second - first) * weight).floor_div(all) }
}

// How many runs were checked again within the wait.
pub spec fn runs_within(sequels: [Sequel], wait: Int) -> Int {
  decreases sequels.size

  last = sequels.last() else return 0
  runs_within(sequels[..sequels.size - 1], wait)
    + if last.move.steps <= wait { last.move.runs } else { 0 }
}

// Adds up what each of those can expect.
pub spec fn total_within(sequels: [Sequel], wait: Int) -> Int {
  decreases sequels.size

  last = sequels.last() else return 0
  total_within(sequels[..sequels.size - 1], wait)
    + if last.move.steps <= wait { last.move.runs * last.next.mean } else { 0 }
}

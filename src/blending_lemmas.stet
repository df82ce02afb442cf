// What the proofs need to know of a blend.

part of blending

pub proof fn is_rounded_down(part: Int, product: Int, all: Int) {
  require all > 0, part * all <= product < (part + 1) * all
  claim part == product.floor_div(all)
}

// What a loop needs to know as it takes the moves longest first, and has just taken the last of
// these. The next move has the length `next`.
pub proof fn one_more_move(done: [Sequel], question: Question, next: Int) {
  require done.size >= 1

  spec length = done[done.size - 1].move.steps_worked()
  spec shortest = min(length, question.wait + 1)

  require every each in done { each.move.steps_worked() >= length }

  claim if length <= question.wait {
    blend(done, question, length + 1) == blend(done[..done.size - 1], question, length + 1)
  }

  claim if next < shortest {
    blend(done, question, next + 1) == blend(done, question, shortest)
      and sums(done, next, false) == no_sums()
      and sums(done, next, true) == no_sums()
  }

  // The new move is the shortest, so the blend of the longer ones stands.
  if length <= question.wait { shorter_move_changes_nothing(done, question, length + 1) }
  missing_lengths_add_nothing(done, question, next + 1, shortest)
  no_move_adds_nothing(done, next, false)  // No move so far has the next length.
  no_move_adds_nothing(done, next, true)   // The same goes for runs that had ended.
}

proof fn shorter_move_changes_nothing(sequels: [Sequel], question: Question, length: Int) {
  require sequels.last() is some(last) and last.move.steps_worked() < length <= question.wait + 1
  decreases question.wait + 1 - length
  claim blend(sequels, question, length) == blend(sequels[..sequels.size - 1], question, length)

  if length <= question.wait { shorter_move_changes_nothing(sequels, question, length + 1) }
}

proof fn no_move_adds_nothing(sequels: [Sequel], length: Int, have_ended: Bool) {
  decreases sequels.size
  claim if every each in sequels { not is_alike(each.move, length, have_ended) } {
    sums(sequels, length, have_ended) == no_sums()
  }

  if not sequels.is_empty() {
    no_move_adds_nothing(sequels[..sequels.size - 1], length, have_ended)
  }
}

proof fn missing_lengths_add_nothing(
  sequels: [Sequel],
  question: Question,
  length: Int,
  shortest: Int,
) {
  require shortest <= question.wait + 1,
    every each in sequels { each.move.steps_worked() >= shortest }
  decreases max(shortest - length, 0)
  claim if length <= shortest {
    blend(sequels, question, length) == blend(sequels, question, shortest)
  }

  if length < shortest {
    missing_lengths_add_nothing(sequels, question, length + 1, shortest)
    no_move_adds_nothing(sequels, length, false)
  }
}

// The sums are those of some runs, of which some were followed.
spec fn are_sound(alike: Sums) -> Bool {
  alike.runs >= 0
    and alike.followed >= 0
    and (alike.runs == 0) == (alike.followed == 0)
    and (alike.runs > 0 or alike.until == 0)
}

pub spec fn are_followed(sequels: [Sequel]) -> Bool {
  every each in sequels { each.next.share >= 1 and each.next.until >= 0 }
}

proof fn sums_are_sound(sequels: [Sequel], length: Int, have_ended: Bool) {
  require are_followed(sequels)
  decreases sequels.size
  claim are_sound(sums(sequels, length, have_ended))
  claim if any each in sequels { is_alike(each.move, length, have_ended) } {
    sums(sequels, length, have_ended).runs > 0
  }

  if not sequels.is_empty() {
    sums_are_sound(sequels[..sequels.size - 1], length, have_ended)
  }
}

pub proof fn blend_is_sound(sequels: [Sequel], question: Question, length: Int) {
  spec found = blend(sequels, question, length)

  require are_followed(sequels), question.step >= 0
  decreases max(question.wait + 1 - length, 0)

  claim found.runs >= 0
    and found.followed >= 0
    and found.until >= 0
    and (found.runs > 0 or found.followed == 0)
  claim if any each in sequels {
    length <= each.move.steps <= question.wait and each.move.ended_after is none
  } {
    found.followed > 0
  }

  // So were some if all the runs had ended within the wait.
  claim if every each in sequels { each.move.steps_worked() <= question.wait } {
    (found.runs > 0) == (found.followed > 0)
      and if any each in sequels { length <= each.move.steps_worked() } { found.runs > 0 }
  }

  if length <= question.wait {
    blend_is_sound(sequels, question, length + 1)
    sums_are_sound(sequels, length, false)
    sums_are_sound(sequels, length, true)
  }
}

// Every run that's seen within the wait expects from `low` to `high`. With no `low`, there's no
// lower limit.
pub spec fn are_between(sequels: [Sequel], wait: Int, low: Int?, high: Int) -> Bool {
  every each in sequels {
    each.move.steps_worked() > wait or is_between(each.next.mean, 1, low, high)
  }
}

// The same, for the total of this many runs.
pub spec fn is_between(total: Int, runs: Int, low: Int?, high: Int) -> Bool {
  total <= high * runs and if low is some(least) { total >= least * runs } else { true }
}

proof fn sums_are_between(
  sequels: [Sequel],
  wait: Int,
  length: Int,
  have_ended: Bool,
  low: Int?,
  high: Int,
) {
  spec alike = sums(sequels, length, have_ended)

  require are_between(sequels, wait, low, high), length <= wait
  decreases sequels.size

  claim is_between(alike.total, alike.runs, low, high)

  if not sequels.is_empty() {
    sums_are_between(sequels[..sequels.size - 1], wait, length, have_ended, low, high)
  }
}

proof fn mean_is_between(total: Int, runs: Int, low: Int?, high: Int) {
  require is_between(total, runs, low, high)
  claim if runs > 0 { is_between(total.floor_div(runs), 1, low, high) }
}

pub proof fn pool_is_between(sequels: [Sequel], wait: Int, low: Int?, high: Int) {
  spec runs = runs_within(sequels, wait)

  require are_between(sequels, wait, low, high)
  decreases sequels.size

  claim is_between(total_within(sequels, wait), runs, low, high)
  claim if runs > 0 {
    is_between(total_within(sequels, wait).floor_div(runs), 1, low, high)
  }

  if not sequels.is_empty() {
    pool_is_between(sequels[..sequels.size - 1], wait, low, high)
  }
}

proof fn working_is_between(
  longer: Blend,
  working: Sums,
  end: Int,
  rule: Rule,
  low: Int?,
  high: Int,
) {
  spec found = and_working(longer, working, end, rule)

  require rule.spread >= 0,
    longer.followed >= 0,
    are_sound(working),
    is_between(working.total, working.runs, low, high)
  require longer.followed == 0 or is_between(longer.mean, 1, low, high)

  claim if working.runs > 0 { is_between(found.mean, 1, low, high) }

  mean_is_between(working.total, working.runs, low, high)
}

proof fn ended_is_between(working: Blend, ended: Sums, rule: Rule, low: Int?, high: Int) {
  require is_between(ended.total, ended.runs, low, high)
  claim if is_between(working.mean, 1, low, high) or (working.runs <= 0 and ended.runs > 0) {
    is_between(and_ended(working, ended, rule).mean, 1, low, high)
  }

  if is_between(working.mean, 1, low, high) and working.runs > 0 {
    mean_is_between(working.runs * working.mean + ended.total, working.runs + ended.runs, low, high)
  }
}

// A blend lies between the means that it's made of. What's unknown only counts if no run was
// followed.
pub proof fn blend_is_between(
  sequels: [Sequel],
  question: Question,
  length: Int,
  low: Int?,
  high: Int,
) {
  spec found = blend(sequels, question, length)

  require are_followed(sequels), are_between(sequels, question.wait, low, high)
  require question.step >= 0, question.rule.spread >= 0
  decreases max(question.wait + 1 - length, 0)

  claim if found.followed > 0 or is_between(question.unknown, 1, low, high) {
    is_between(found.mean, 1, low, high)
  }

  if length <= question.wait {
    spec longer = blend(sequels, question, length + 1)
    spec working = sums(sequels, length, false)
    blend_is_between(sequels, question, length + 1, low, high)
    blend_is_sound(sequels, question, length + 1)
    sums_are_sound(sequels, length, false)
    sums_are_between(sequels, question.wait, length, false, low, high)
    sums_are_between(sequels, question.wait, length, true, low, high)
    working_is_between(longer, working, question.step + length, question.rule, low, high)
    ended_is_between(
      and_working(longer, working, question.step + length, question.rule),
      sums(sequels, length, true),
      question.rule,
      low,
      high,
    )
  }
}

// The same moves, after which the second's runs expect at least as much.
pub spec fn are_below(lower: [Sequel], higher: [Sequel], wait: Int) -> Bool {
  lower.size == higher.size and every at, each in lower {
    each.move == higher[at].move
      and (each.move.steps_worked() > wait or each.next.mean <= higher[at].next.mean)
  }
}

// Only the means differ.
pub spec fn are_followed_alike(lower: [Sequel], higher: [Sequel]) -> Bool {
  lower.size == higher.size
    and every at, each in lower { is_followed_alike(each.next, higher[at].next) }
}

pub spec fn is_followed_alike(one: Expected, other: Expected) -> Bool {
  one.until == other.until
    and one.share == other.share
    and one.unseen == other.unseen
    and one.dead_end == other.dead_end
    and one.reach == other.reach
}

proof fn sums_rise(lower: [Sequel], higher: [Sequel], wait: Int, length: Int, have_ended: Bool) {
  spec low = sums(lower, length, have_ended)
  spec high = sums(higher, length, have_ended)

  require are_below(lower, higher, wait), length <= wait
  decreases lower.size

  claim low.runs == high.runs and low.total <= high.total
  claim if are_followed_alike(lower, higher) { low == Sums { ..high, total: low.total } }

  if not lower.is_empty() {
    sums_rise(lower[..lower.size - 1], higher[..lower.size - 1], wait, length, have_ended)
  }
}

pub proof fn pool_rises(lower: [Sequel], higher: [Sequel], wait: Int) {
  spec runs = runs_within(lower, wait)

  require are_below(lower, higher, wait)
  decreases lower.size

  claim runs == runs_within(higher, wait)
    and total_within(lower, wait) <= total_within(higher, wait)
  claim if runs > 0 {
    total_within(lower, wait).floor_div(runs) <= total_within(higher, wait).floor_div(runs)
  }

  if not lower.is_empty() {
    pool_rises(lower[..lower.size - 1], higher[..lower.size - 1], wait)
  }
}

proof fn mean_rises(low: Int, high: Int, runs: Int) {
  require low <= high
  claim if runs > 0 { low.floor_div(runs) <= high.floor_div(runs) }
}

proof fn weighted_rises(
  low: Int,
  other_low: Int,
  high: Int,
  other_high: Int,
  weight: Int,
  all: Int,
) {
  require low <= high, other_low <= other_high, 0 <= weight <= all
  claim weighted(low, other_low, weight, all) <= weighted(high, other_high, weight, all)
}

// The two differ only in that the first has the lower mean.
pub spec fn is_below(low: Blend, high: Blend) -> Bool {
  low.mean <= high.mean and low == Blend { ..high, mean: low.mean }
}

proof fn working_rises(low: Blend, high: Blend, lower: Sums, higher: Sums, end: Int, rule: Rule) {
  require is_below(low, high), low.followed >= 0, rule.spread >= 0
  require are_sound(lower),
    lower.total <= higher.total,
    lower == Sums { ..higher, total: lower.total }
  claim is_below(and_working(low, lower, end, rule), and_working(high, higher, end, rule))

  spec alike_low = by_itself(lower, end, rule.min_runs)
  spec alike_high = by_itself(higher, end, rule.min_runs)
  spec weight = if lower.until >= low.until { lower.followed } else { 0 }
  mean_rises(lower.total, higher.total, lower.runs)
  weighted_rises(
    in_line(low, alike_low, rule),
    in_line(alike_low, low, rule),
    in_line(high, alike_high, rule),
    in_line(alike_high, high, rule),
    weight,
    weight + if low.until >= lower.until { low.followed } else { 0 },
  )
}

proof fn ended_rises(
  low: Blend,
  high: Blend,
  lower: Sums,
  higher: Sums,
  low_rule: Rule,
  high_rule: Rule,
) {
  require low.runs == high.runs,
    low.mean <= high.mean,
    lower.runs == higher.runs,
    lower.total <= higher.total
  claim and_ended(low, lower, low_rule).mean <= and_ended(high, higher, high_rule).mean

  mean_rises(lower.total, higher.total, lower.runs)
  if low.runs > 0 {
    mean_rises(
      low.runs * low.mean + lower.total,
      low.runs * high.mean + higher.total,
      low.runs + lower.runs,
    )
  }
}

// A blend doesn't fall when its means rise.
pub proof fn blend_rises(
  lower: [Sequel],
  higher: [Sequel],
  low: Question,
  high: Question,
  length: Int,
) {
  require are_below(lower, higher, low.wait), are_followed_alike(lower, higher), are_followed(lower)
  require low.unknown <= high.unknown, low == Question { ..high, unknown: low.unknown }
  require low.step >= 0, low.rule.spread >= 0
  decreases max(low.wait + 1 - length, 0)
  claim is_below(blend(lower, low, length), blend(higher, high, length))

  if length <= low.wait {
    spec longer_low = blend(lower, low, length + 1)
    spec longer_high = blend(higher, high, length + 1)
    blend_rises(lower, higher, low, high, length + 1)
    blend_is_sound(lower, low, length + 1)
    sums_are_sound(lower, length, false)
    sums_rise(lower, higher, low.wait, length, false)
    sums_rise(lower, higher, low.wait, length, true)
    working_rises(
      longer_low,
      longer_high,
      sums(lower, length, false),
      sums(higher, length, false),
      low.step + length,
      low.rule,
    )
    ended_rises(
      and_working(longer_low, sums(lower, length, false), low.step + length, low.rule),
      and_working(longer_high, sums(higher, length, false), low.step + length, low.rule),
      sums(lower, length, true),
      sums(higher, length, true),
      low.rule,
      high.rule,
    )
  }
}

// Nor does it if the runs took waits of one length, however far they were then followed.
pub proof fn one_length_rises(
  lower: [Sequel],
  higher: [Sequel],
  low: Question,
  high: Question,
  steps: Int,
  length: Int,
) {
  spec found_low = blend(lower, low, length)
  spec found_high = blend(higher, high, length)

  require are_below(lower, higher, low.wait), low.unknown <= high.unknown, low.wait == high.wait
  require every each in lower {
    each.move.steps_worked() > low.wait or each.move.steps == steps
  }

  decreases max(low.wait + 1 - length, 0)

  claim found_low.runs == found_high.runs and found_low.mean <= found_high.mean
  claim if length > steps { found_low.followed == 0 and found_high.followed == 0 }

  if length <= low.wait {
    spec working_low = sums(lower, length, false)
    spec working_high = sums(higher, length, false)
    one_length_rises(lower, higher, low, high, steps, length + 1)
    sums_rise(lower, higher, low.wait, length, false)
    sums_rise(lower, higher, low.wait, length, true)
    no_move_adds_nothing(lower, length, false)
    no_move_adds_nothing(lower, length, true)
    mean_rises(working_low.total, working_high.total, working_low.runs)
    ended_rises(
      and_working(blend(lower, low, length + 1), working_low, low.step + length, low.rule),
      and_working(blend(higher, high, length + 1), working_high, high.step + length, high.rule),
      sums(lower, length, true),
      sums(higher, length, true),
      low.rule,
      high.rule,
    )
  }
}

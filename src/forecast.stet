// Predicts what a run can expect from a wait, by joining the moves that were seen end to end.

import ./blending { Question, Sequel, blend, one_more_move, runs_within, sums, total_within }
import ./estimate { Doubt, Estimate, Forecast, Portion, Tally, Witnesses, mean_of, parts_per_step }
import ./meaning { Outlook, expected, question, rule_of, sequels, spread_of }
import ./profile { Move, Profile }
import ./stakes { Worth }

// What to suppose where evidence is missing.
pub type Stance =
  // Any evidence is used. Where there's none, the run keeps its level's worth, and gains no more.
  | cautious
  // Wherever fewer than `min_runs` runs went on, the run might reach the best level.
  | hopeful(best: Worth)

// Returns what a run can expect from waiting until the step `look`. Each level has its `worth`, and
// a value to a run that's checked then, which includes what it can still gain. The result's item
// [wait][level] is for a run at that level, `wait` steps earlier.
pub fn forecasts(
  profile: Profile,
  worth: [Worth],
  stance: Stance,
  min_runs: Int,
  look: Size,
  values: [Worth],
) -> List<List<Forecast>> {
  spec outlook = stance.outlook(min_runs)
  spec ends = values.map(value => value.units)

  claim result.size == look + 1
  claim every wait, row in result { is_forecast(profile, worth, outlook, ends, look, wait, row) }

  doubt = Doubt { spread: spread_between(worth), min_runs, look }
  var rows: List<List<Forecast>> = [values.map(value => Forecast.last_seen_at(look, value))]
  for done in 0..look {
    invariant rows.size == done + 1 and rows[0].map(each => each.value.units) == ends

    row = List.filled_by(values.size, level => forecast(profile, worth, stance, doubt, rows, level))
    rows.push(row)
  }

  rows
}

fn spread_between(worth: [Worth]) -> Int {
  claim result == spread_of(worth)

  best = worth.max() else panic("a scale has at least one level")
  worst = worth.min() else panic("a scale has at least one level")
  (best - worst).units
}

// The forecast for a wait that's one step longer than the longest in `rows`.
fn forecast(
  profile: Profile,
  worth: [Worth],
  stance: Stance,
  doubt: Doubt,
  rows: [List<Forecast>],
  level: Size,
) -> Forecast {
  spec outlook = stance.outlook(doubt.min_runs)
  spec look = doubt.look

  proved require 1 <= rows.size <= look
  proved require doubt.rule() == rule_of(worth, outlook, look)
  proved require every earlier, row in rows {
    is_forecast(profile, worth, outlook, rows[0].map(each => each.value.units), look, earlier, row)
  }

  spec ends = rows[0].map(each => each.value.units)
  spec onward = sequels(profile, worth, outlook, ends, look - rows.size, level, look)
  spec asked = question(worth, outlook, look - rows.size, level, look)

  claim result.expected() == expected(profile, worth, outlook, ends, look - rows.size, level, look)

  wait = rows.size
  step = doubt.look - wait
  moves = profile.moves_from(step, level)
  unknown = if stance is :hopeful(best) { best } else { worth[level] }
  nothing_seen = Forecast.last_seen_at(step, unknown, wait)
  if moves.is_empty() { return nothing_seen }

  var estimate = Estimate {
    mean_value: unknown.units,
    mean_unseen: wait * parts_per_step,
    until: Witnesses { step },
    reach: Witnesses { step: doubt.look },
  }

  var pooled_runs = 0, pooled_total: i128 = 0, working = Tally {}, ended = Tally {}
  for at, move in moves {
    invariant pooled_runs == runs_within(onward[..at], wait)
      and pooled_total == total_within(onward[..at], wait)
    invariant is_blended(
      onward[..at],
      asked,
      next_length(moves, at, wait),
      estimate,
      working,
      ended,
    )

    spec done = onward[..at + 1]
    prove done[..at] == onward[..at] and done[at].move == move
    proof one_more_move(done, asked, next_length(moves, at + 1, wait))
    if move.length() > wait {
      estimate.runs += move.runs
      continue
    }

    // A run that has ended keeps its worth for good, and can gain nothing more.
    has_ended = move.ended_after is not none
    next = if has_ended {
      Forecast.last_seen_at(doubt.look, worth[move.level])
    } else {
      rows[wait - move.steps][move.level]
    }

    prove next.expected() == done[at].next
    if move.steps <= wait {
      pooled_runs += move.runs
      pooled_total += i128(move.runs) * next.value.units
    }

    if has_ended { ended.add(move.runs, next) } else { working.add(move.runs, next) }
    if moves.get(at + 1)?.length() != move.length() {
      end = step + move.length()
      estimate = estimate.with_working(working, end, doubt).with_ended(ended, doubt)
      working = Tally {}
      ended = Tally {}
    }
  }

  if pooled_runs == 0 { return nothing_seen }

  mean = match stance {
    :cautious => estimate.mean_value
    :hopeful(best) => if pooled_runs < doubt.min_runs {
      best.units
    } else {
      max(estimate.mean_value, mean_of(pooled_total, pooled_runs))
    }
  }

  if estimate.until.shares == 0 { return Forecast { ..nothing_seen, value: Worth.units(mean) } }

  // More runs may have left this place than arrived, since a log can start here.
  checked = max(profile.arrivals_at(step, level), moves.sum(move => move.runs))
  until = estimate.until.out_of(checked)
  Forecast {
    value: Worth.units(mean),
    mean_unseen: estimate.mean_unseen,
    // However few were followed, they mustn't round to none.
    until: Portion { ..until, share: max(until.share, 1) },
    dead_end: estimate.dead_end,
    reach: if estimate.reach.are_enough(doubt.min_runs) {
      // These are usually the same runs, and dividing is slow.
      if estimate.reach == estimate.until { until } else { estimate.reach.out_of(checked) }
    } else {
      Portion { step }
    },
  }
}

pub spec fn Stance.outlook(self, min_runs: Int) -> Outlook {
  match self {
    :cautious => :cautious(min_runs)
    :hopeful(best) => :hopeful(min_runs, best)
  }
}

pub spec fn is_forecast(
  profile: Profile,
  worth: [Worth],
  outlook: Outlook,
  ends: [Int],
  look: Int,
  wait: Int,
  row: [Forecast],
) -> Bool {
  row.size == ends.size and every level, each in row {
    each.expected() == expected(profile, worth, outlook, ends, look - wait, level, look)
  }
}

// The length that's being added up once this many moves are done, or 0 when they all are.
spec fn next_length(moves: [Move], done: Int, wait: Int) -> Int {
  if 0 <= done < moves.size { min(moves[done].length(), wait) } else { 0 }
}

// The estimate is of the moves that are longer than `length`, and the tallies are of the rest.
spec fn is_blended(
  done: [Sequel],
  asked: Question,
  length: Int,
  estimate: Estimate,
  working: Tally,
  ended: Tally,
) -> Bool {
  estimate.blend() == blend(done, asked, length + 1)
    and working.sums() == sums(done, length, false)
    and ended.sums() == sums(done, length, true)
}

// Predicts what a run can expect from a wait, by joining the moves that were seen end to end.

import ./blending {
  Expected, Question, Sequel, blend, one_more_move, runs_within, sums, total_within,
}
import ./estimate { Doubt, Estimate, Forecast, Tally, mean_of }
import ./meaning { Outlook, expected, rule_of, seen_at, sequels, spread_of }
import ./profile { Move, Profile, is_longest_first }
import ./stakes { Worth }

// What to suppose where evidence is missing.
pub type Stance =
  // Any evidence is used. Where there's none, the run keeps its level's worth, and gains no more.
  | cautious
  // Wherever fewer than `min_runs` runs went on, the run might reach the best level.
  | hopeful(best: Worth)

// Returns what a run can expect from waiting until the step `look`. Each level has its `worth`, and
// a value to a run that's checked then, which includes what it can still gain. The result's item
// [wait][level] is for a run at that level, `wait` steps earlier.
pub fn forecasts(
  profile: Profile,
  worth: [Worth],
  stance: Stance,
  min_runs: Int,
  look: Size,
  values: [Worth],
) -> List<List<Forecast>> {
  spec outlook = stance.outlook(min_runs)
  spec ends = values.map(value => value.units)

  proved require values.size == profile.scale.level_count()
  claim result.size == look + 1
  claim every wait, row in result { is_forecast(profile, worth, outlook, ends, look, wait, row) }

  doubt = Doubt { spread: spread_between(worth), min_runs, look }
  var rows: List<List<Forecast>> = [values.map(value => Forecast.last_seen_at(look, value))]
  for done in 0..look {
    invariant rows.size == done + 1 and rows[0].map(each => each.value.units) == ends

    row = List.filled_by(values.size, level => forecast(profile, worth, stance, doubt, rows, level))
    rows.push(row)
  }

  rows
}

fn spread_between(worth: [Worth]) -> Int {
  claim result == spread_of(worth)

  best = worth.max() else panic("a scale has at least one level")
  worst = worth.min() else panic("a scale has at least one level")
  (best - worst).units
}

// The forecast for a wait that's one step longer than the longest in `rows`. Planning spends its
// time here, so this and some of its helpers are inlined. Time any change to which ones are.
inline fn forecast(
  profile: Profile,
  worth: [Worth],
  stance: Stance,
  doubt: Doubt,
  rows: [List<Forecast>],
  level: Size,
) -> Forecast {
  spec outlook = stance.outlook(doubt.min_runs)
  spec look = doubt.look

  proved require 1 <= rows.size <= look, rows[0].size == profile.scale.level_count()
  proved require doubt.rule() == rule_of(worth, outlook, look)
  proved require every earlier, row in rows {
    is_forecast(profile, worth, outlook, rows[0].map(each => each.value.units), look, earlier, row)
  }

  spec ends = rows[0].map(each => each.value.units)

  claim result.expected() == expected(profile, worth, outlook, ends, look - rows.size, level, look)

  wait = rows.size
  step = doubt.look - wait
  moves = profile.moves_from(step, level)
  guess = if stance is :hopeful(best) { best } else { worth[level] }
  prove sequels_in(moves, worth, rows, look)
    == sequels(profile, worth, outlook, ends, step, level, look)
  if not moves.any(move => move.steps <= wait) { return Forecast.last_seen_at(step, guess, wait) }

  // This lookup is slow, and overlaps with the blending if it comes first.
  arrived = profile.arrivals_at(step, level)
  estimate = blended(moves, worth, rows, guess, doubt)
  value = match stance {
    :cautious => estimate.mean_value
    // The higher mean, so that a few long moves can't end the hope for runs that were stopped.
    :hopeful(best) => match pooled_mean(moves, worth, rows, doubt) {
      some(pooled) => max(estimate.mean_value, pooled)
      none => best.units
    }
  }

  // The estimate has counted every run that left. More may have left than arrived, since a log can
  // start here.
  checked = max(arrived, estimate.runs)
  estimate.for_one_run(Worth.units(value), step, checked, doubt)
}

// Blends the moves from one place, longest first. If they show nothing of the wait, it's `guess`.
inline fn blended(
  moves: [Move],
  worth: [Worth],
  rows: [List<Forecast>],
  guess: Worth,
  doubt: Doubt,
) -> Estimate {
  spec onward = sequels_in(moves, worth, rows, doubt.look)
  spec asked = Question {
    step: doubt.look - rows.size,
    wait: rows.size,
    unknown: guess.units,
    rule: doubt.rule(),
  }

  proved require 1 <= rows.size <= doubt.look, is_longest_first(moves)
  claim result.blend() == blend(onward, asked, 1)
  claim result.runs == moves.sum(move => move.runs)

  wait = rows.size
  step = doubt.look - wait
  var estimate = Estimate.nothing_seen(guess, step, doubt), working = Tally {}, ended = Tally {}
  for at, move in moves {
    invariant is_blended(
      onward[..at],
      asked,
      next_length(moves, at, wait),
      estimate,
      working,
      ended,
    )
    invariant estimate.runs + working.runs + ended.runs == moves[..at].sum(each => each.runs)

    spec done = onward[..at + 1]
    prove done[..at] == onward[..at] and done[at].move == move
    proof one_more_move(done, asked, next_length(moves, at + 1, wait))
    if move.steps_worked() > wait {
      estimate.runs += move.runs
      continue
    }

    // A run that has ended keeps its worth for good, and can gain nothing more.
    if move.ended_after is none {
      working.add(move.runs, rows[wait - move.steps][move.level])
    } else {
      ended.add(move.runs, Forecast.last_seen_at(doubt.look, worth[move.level]))
    }

    if moves.get(at + 1)?.steps_worked() != move.steps_worked() {
      estimate =
        estimate.with_working(working, step + move.steps_worked(), doubt).with_ended(ended, doubt)
      working = Tally {}
      ended = Tally {}
    }
  }

  estimate
}

// The mean for all the runs that were checked again within the wait, however soon they were then
// stopped. It's none if they're fewer than `min_runs`.
fn pooled_mean(moves: [Move], worth: [Worth], rows: [List<Forecast>], doubt: Doubt) -> Int? {
  spec onward = sequels_in(moves, worth, rows, doubt.look)
  spec count = runs_within(onward, rows.size)

  claim (result is none) == (count < doubt.min_runs)
  claim if result is some(mean) {
    count > 0 and mean == total_within(onward, rows.size).floor_div(count)
  }

  wait = rows.size
  var runs = 0, total_value: i128 = 0
  for at, move in moves {
    invariant runs == runs_within(onward[..at], wait)
      and total_value == total_within(onward[..at], wait)

    if move.steps > wait { continue }

    value = if move.ended_after is none {
      rows[wait - move.steps][move.level].value
    } else {
      worth[move.level]
    }

    runs += move.runs
    total_value += i128(move.runs) * value.units
  }

  if runs < doubt.min_runs { none } else { mean_of(total_value, runs) }
}

pub spec fn Stance.outlook(self, min_runs: Int) -> Outlook {
  match self {
    :cautious => :cautious(min_runs)
    :hopeful(best) => :hopeful(min_runs, best)
  }
}

pub spec fn is_forecast(
  profile: Profile,
  worth: [Worth],
  outlook: Outlook,
  ends: [Int],
  look: Int,
  wait: Int,
  row: [Forecast],
) -> Bool {
  row.size == ends.size and every level, each in row {
    each.expected() == expected(profile, worth, outlook, ends, look - wait, level, look)
  }
}

// Each move, and what `rows` says that its runs can expect after it.
spec fn sequels_in(moves: [Move], worth: [Worth], rows: [List<Forecast>], look: Int) -> [Sequel] {
  moves.map(move => Sequel { move, next: after_in(move, worth, rows, look) })
}

spec fn after_in(move: Move, worth: [Worth], rows: [List<Forecast>], look: Int) -> Expected {
  if move.ended_after is none
      and move.steps <= rows.size
      and move.level < rows[rows.size - move.steps].size {
    rows[rows.size - move.steps][move.level].expected()
  } else {
    seen_at(look, worth.get(move.level)?.units else 0)
  }
}

// The length that's being added up once this many moves are done, or 0 when they all are.
spec fn next_length(moves: [Move], done: Int, wait: Int) -> Int {
  if 0 <= done < moves.size { min(moves[done].steps_worked(), wait) } else { 0 }
}

// The estimate is of the moves that are longer than `length`, and the tallies are of the rest.
spec fn is_blended(
  done: [Sequel],
  asked: Question,
  length: Int,
  estimate: Estimate,
  working: Tally,
  ended: Tally,
) -> Bool {
  estimate.blend() == blend(done, asked, length + 1)
    and working.sums() == sums(done, length, false)
    and ended.sums() == sums(done, length, true)
}

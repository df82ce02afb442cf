// Predicts what a run can expect from a wait, by joining the moves that were seen end to end.

import ./estimate { Doubt, Estimate, Forecast, Tally, step_parts }
import ./meaning { expected_value }
import ./profile { Profile }
import ./stakes { Worth }

// What to suppose where evidence is missing.
pub type Outlook =
  // Any evidence is used. Where there's none, the run keeps its level's worth, and gains no more.
  | cautious(min_runs: Int)
  // Wherever fewer than `min_runs` runs went on, the run might reach the best level.
  | hopeful(min_runs: Int, best: Worth)
  // Like `cautious`, but a move counts for all its runs, however soon they were stopped. No plan
  // uses this, but a hope is never below it.
  | pooled

// Returns what a run can expect from waiting until the step `look`. Each level has its `worth`, and
// a value to a run that's checked then, which includes what it can still gain. The result's item
// [wait][level] is for a run at that level, `wait` steps earlier.
pub fn forecasts(
  profile: Profile,
  worth: [Worth],
  outlook: Outlook,
  look: Size,
  values: [Worth],
) -> List<List<Forecast>> {
  spec ends = values.map(value => value.units)

  claim result.size == look + 1
  claim every wait, row in result { is_forecast(profile, worth, outlook, ends, look, wait, row) }

  spread = (worth.max()?.units else 0) - (worth.min()?.units else 0)
  doubt = match outlook {
    :cautious(min_runs) | :hopeful(min_runs, _) => Doubt { spread, min_runs }
    :pooled => Doubt { spread, min_runs: 1 }
  }

  var rows: List<List<Forecast>> = [values.map(value => Forecast { value, until: look })]
  for _ in 0..look {
    row = List.filled_by(
      values.size,
      level => forecast(profile, worth, doubt, outlook, look, rows, level),
    )
    rows.push(row)
  }

  rows
}

// The forecast for a wait that's one step longer than the longest in `rows`.
fn forecast(
  profile: Profile,
  worth: [Worth],
  doubt: Doubt,
  outlook: Outlook,
  look: Size,
  rows: [List<Forecast>],
  level: Size,
) -> Forecast {
  wait = rows.size
  step = look - wait
  moves = profile.moves_from(step, level)
  unknown = if outlook is :hopeful(_, best) { best } else { worth[level] }
  unseen = wait * step_parts
  var estimate = Estimate { mean: unknown.units, until: step, unseen }
  var pooled = Tally {}, working = Tally {}, ended = Tally {}
  for at, move in moves {
    if move.length() > wait {
      estimate.runs += move.runs
      continue
    }

    // A run that has ended keeps its worth for good, and can gain nothing more.
    has_ended = move.ended_after is not none
    next = if has_ended {
      Forecast { value: worth[move.level], until: look }
    } else {
      rows[wait - move.steps][move.level]
    }

    if move.steps <= wait { pooled.add(move.runs, next) }
    if has_ended { ended.add(move.runs, next) } else { working.add(move.runs, next) }
    if moves.get(at + 1)?.length() != move.length() {
      estimate = estimate.with_working(working, doubt).with_ended(ended)
      working = Tally {}
      ended = Tally {}
    }
  }

  if pooled.runs == 0 { return Forecast { value: unknown, until: step, unseen } }

  mean = match outlook {
    :cautious(_) => estimate.mean
    :pooled => pooled.mean()
    :hopeful(min_runs, best) => if pooled.runs < min_runs {
      best.units
    } else {
      max(estimate.mean, pooled.mean())
    }
  }

  if estimate.followed == 0 {
    return Forecast { value: Worth.units(mean), until: step, unseen }
  }

  // However few were followed, they mustn't round to none.
  share = max(Int(estimate.followed / profile.runs_at(step, level)), 1)
  Forecast { value: Worth.units(mean), until: estimate.until, share, unseen: estimate.unseen }
}

pub spec fn is_forecast(
  profile: Profile,
  worth: [Worth],
  outlook: Outlook,
  ends: [Int],
  look: Int,
  wait: Int,
  row: [Forecast],
) -> Bool {
  row.size == ends.size and every level, each in row {
    each.value.units == expected_value(profile, worth, outlook, ends, look - wait, level, look)
  }
}

// Predicts what a run can expect from a wait, by joining the moves that were seen end to end.

import ./meaning { expected_value, total_value }
import ./profile { Profile }
import ./stakes { Worth }

// What to suppose where evidence is missing.
pub type Outlook =
  // Any evidence is used. Where there's none, no gain is counted on, and the run keeps its level.
  | cautious
  // Wherever fewer than `min_runs` runs went on, the run might reach the best level.
  | hopeful(min_runs: Int, best: Worth)

// Given what each level is worth at the step `look`, returns what a run can expect from waiting
// until then. The result's item [wait][level] is for a run at that level, `wait` steps earlier.
pub fn forecasts(
  profile: Profile,
  outlook: Outlook,
  look: Size,
  values: [Worth],
) -> List<List<Worth>> {
  spec ends = values.map(value => value.units)

  claim result.size == look + 1
  claim every wait, row in result { is_forecast(profile, outlook, ends, look, wait, row) }

  var rows: List<List<Worth>> = [copy values]
  for done in 0..look {
    invariant rows.size == done + 1 and rows[0] == values

    row = List.filled_by(values.size, level => forecast(profile, outlook, look, rows, level))
    rows.push(row)
  }

  rows
}

// The forecast for a wait that's one step longer than the longest in `rows`. It's the mean over
// every move that fits in the wait, rounded down so that rounding never invents a gain.
fn forecast(
  profile: Profile,
  outlook: Outlook,
  look: Size,
  rows: [List<Worth>],
  level: Size,
) -> Worth {
  proved require 1 <= rows.size <= look
  proved require every earlier, row in rows {
    is_forecast(profile, outlook, rows[0].map(value => value.units), look, earlier, row)
  }

  spec ends = rows[0].map(value => value.units)

  claim result.units == expected_value(profile, outlook, ends, look - rows.size, level, look)

  wait = rows.size
  var runs: i128 = 0, total: i128 = 0
  step = look - wait
  moves = profile.moves_from(step, level)
  for at, move in moves {
    invariant runs == moves[..at].sum(each => if step + each.steps <= look { each.runs } else { 0 })
    invariant total == total_value(profile, outlook, ends, step, look, moves[..at])

    if move.steps <= wait {
      runs += move.runs
      total += i128(move.runs) * rows[wait - move.steps][move.level].units
    }
  }

  if outlook is :hopeful(min_runs, best) and runs < min_runs { return best }
  if runs == 0 { return rows[wait - 1][level] }
  Worth.units(Int(total.floor_div(runs)))
}

pub spec fn is_forecast(
  profile: Profile,
  outlook: Outlook,
  ends: [Int],
  look: Int,
  wait: Int,
  row: [Worth],
) -> Bool {
  row.size == ends.size and every level, value in row {
    value.units == expected_value(profile, outlook, ends, look - wait, level, look)
  }
}

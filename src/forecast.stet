// Predicts what a run can expect from a wait, by joining the moves that were seen end to end.

import ./follow_up { FollowUp, are_follow_ups, follow_ups }
import ./meaning {
  expected_value, followed_runs, furthest_check, is_rounded_down, longer_moves_add_nothing,
  total_value, value_as_followed, weight_up_to,
}
import ./profile { Move, Profile }
import ./stakes { Worth }

// What to suppose where evidence is missing.
pub type Outlook =
  // Any evidence is used. Where there's none, the run keeps its level's worth, and gains no more.
  | cautious
  // Wherever fewer than `min_runs` runs went on, the run might reach the best level.
  | hopeful(min_runs: Int, best: Worth)
  // Like `cautious`, but a move counts for all its runs, however soon they were stopped. No plan
  // uses this, but a hope is never below it.
  | pooled

// Returns what a run can expect from waiting until the step `look`. Each level has its `worth`, and
// a value to a run that's checked then, which includes what it can still gain. The result's item
// [wait][level] is for a run at that level, `wait` steps earlier.
pub fn forecasts(
  profile: Profile,
  worth: [Worth],
  outlook: Outlook,
  look: Size,
  values: [Worth],
) -> List<List<Worth>> {
  spec ends = values.map(value => value.units)

  claim result.size == look + 1
  claim every wait, row in result { is_forecast(profile, worth, outlook, ends, look, wait, row) }

  follow = follow_ups(profile, look)
  var rows: List<List<Worth>> = [copy values]
  for done in 0..look {
    invariant rows.size == done + 1 and rows[0] == values

    row = List.filled_by(
      values.size,
      level => forecast(profile, worth, outlook, look, rows, follow, level),
    )
    rows.push(row)
  }

  rows
}

// What the moves of one length add up to. `followed` is in shares of a run.
data Tally { runs: i128 = 0, total: i128 = 0, followed: i128 = 0 }

// The forecast for a wait that's one step longer than the longest in `rows`. It's a mean over every
// move that fits in the wait, rounded down so that rounding never invents a gain.
fn forecast(
  profile: Profile,
  worth: [Worth],
  outlook: Outlook,
  look: Size,
  rows: [List<Worth>],
  follow: [List<FollowUp>],
  level: Size,
) -> Worth {
  proved require 1 <= rows.size <= look
  proved require follow.size == look + 1 and are_follow_ups(profile, look, follow)
  proved require every earlier, row in rows {
    is_forecast(profile, worth, outlook, rows[0].map(value => value.units), look, earlier, row)
  }

  spec ends = rows[0].map(value => value.units)

  claim result.units == expected_value(profile, worth, outlook, ends, look - rows.size, level, look)

  wait = rows.size
  step = look - wait
  until = follow[wait][level].until
  var runs: i128 = 0, total: i128 = 0, by_length = List<Tally>()
  moves = profile.moves_from(step, level)
  for at, move in moves {
    invariant runs == moves[..at].sum(each => if step + each.steps <= look { each.runs } else { 0 })
    invariant total == total_value(profile, worth, outlook, ends, step, look, moves[..at])
    invariant by_length.size <= wait
    invariant every each in moves[..at] { each.steps > wait or each.steps <= by_length.size }
    invariant are_tallies(profile, worth, outlook, ends, step, level, look, moves[..at], by_length)

    prove every steps: Int {
      moves[..at + 1].filter(each => each.steps == steps)
        == moves[..at].filter(each => each.steps == steps)
          + if move.steps == steps { [move] } else { [] }
    }

    if move.steps <= wait {
      value = i128(move.runs) * rows[wait - move.steps][move.level].units
      runs += move.runs
      total += value
      by_length.grow_to(move.steps, Tally {})
      edit tally = by_length[move.steps - 1]
      tally.runs += move.runs
      tally.total += value
      tally.followed += follow[wait - move.steps][move.level].of(move.runs, until)
    }
  }

  if outlook is :hopeful(min_runs, best) and runs < min_runs { return best }
  if runs == 0 { return worth[level] }
  proof longer_moves_add_nothing(
    profile, worth, outlook, ends, step, level, look, by_length.size, wait,
  )
  mean = match outlook {
    :cautious => mean_as_followed(by_length)
    :pooled => total.floor_div(runs)
    :hopeful(_, _) => max(mean_as_followed(by_length), total.floor_div(runs))
  }

  Worth.units(Int(mean))
}

// Each length of move gives a mean of its own, which counts for the runs that were followed
// furthest. If it counted for all its runs, those that were stopped would outvote those that went
// on. Weighing each move by itself would be biased, since it's often the best runs that are
// stopped.
fn mean_as_followed(by_length: [Tally]) -> i128 {
  claim every profile: Profile, worth: [Worth], outlook: Outlook, ends: [Int], step: Size, level: Size, look: Size {
    if are_tallies(
      profile,
      worth,
      outlook,
      ends,
      step,
      level,
      look,
      profile.moves_from(step, level),
      by_length,
    ) {
      result == value_as_followed(profile, worth, outlook, ends, step, level, look, by_length.size)
    }
  }

  var mean: i128 = 0, followed: i128 = 0
  for at, tally in by_length {
    invariant every profile: Profile, worth: [Worth], outlook: Outlook, ends: [Int], step: Size, level: Size, look: Size {
      if are_tallies(
        profile,
        worth,
        outlook,
        ends,
        step,
        level,
        look,
        profile.moves_from(step, level),
        by_length,
      ) {
        mean == value_as_followed(profile, worth, outlook, ends, step, level, look, at)
          and followed == weight_up_to(profile, step, level, look, at)
      }
    }

    if tally.followed > 0 {
      followed += tally.followed
      gap = tally.total.floor_div(tally.runs) - mean
      part = gap.mul_div(tally.followed, followed, :floor) else panic("a part of a gap fits")
      proof is_rounded_down(part, gap, tally.followed, followed)
      mean += part
    }
  }

  mean
}

spec fn are_tallies(
  profile: Profile,
  worth: [Worth],
  outlook: Outlook,
  ends: [Int],
  step: Int,
  level: Int,
  look: Int,
  moves: [Move],
  by_length: [Tally],
) -> Bool {
  every at, tally in by_length {
    alike = moves.filter(move => move.steps == at + 1)
    tally.runs == alike.sum(move => move.runs)
      and tally.total == total_value(profile, worth, outlook, ends, step, look, alike)
      and tally.followed
        == followed_runs(profile, step, look, furthest_check(profile, step, level, look), alike)
  }
}

pub spec fn is_forecast(
  profile: Profile,
  worth: [Worth],
  outlook: Outlook,
  ends: [Int],
  look: Int,
  wait: Int,
  row: [Worth],
) -> Bool {
  row.size == ends.size and every level, value in row {
    value.units == expected_value(profile, worth, outlook, ends, look - wait, level, look)
  }
}

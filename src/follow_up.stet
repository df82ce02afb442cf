// Works out how far runs were followed from each place, before they were stopped.

import ./meaning { followed_runs, furthest_check, furthest_step, share_followed }
import ./profile { Profile }

// A share of 1.
pub const whole = 1_000_000_000_000_000_000

// Going by the moves that were seen, no run from here was checked after the step `until`, and this
// share of the runs was checked then.
pub data FollowUp { until: Size, share: Int } where share >= 1

// Counts only the moves that end by the step `look`. The result's item [wait][level] is for that
// level, `wait` steps earlier.
pub fn follow_ups(profile: Profile, look: Size) -> List<List<FollowUp>> {
  claim result.size == look + 1 and are_follow_ups(profile, look, result)

  var rows = List<List<FollowUp>>()
  for done in 0..look + 1 {
    invariant rows.size == done and are_follow_ups(profile, look, rows)

    row = List.filled_by(
      profile.scale.level_count(),
      level => follow_up(profile, look, rows, level),
    )
    rows.push(row)
  }

  rows
}

// The follow-up from one step earlier than the earliest in `rows`.
fn follow_up(profile: Profile, look: Size, rows: [List<FollowUp>], level: Size) -> FollowUp {
  proved require rows.size <= look and are_follow_ups(profile, look, rows)
  claim result.until == furthest_check(profile, look - rows.size, level, look)
  claim result.share == share_followed(profile, look - rows.size, level, look)

  wait = rows.size
  step = look - wait
  moves = profile.moves_from(step, level)
  var until: Size = step
  for at, move in moves {
    invariant until == furthest_step(profile, step, look, moves[..at])

    if move.steps <= wait {
      until = max(until, rows[wait - move.steps][move.level].until)
    }
  }

  if until == step { return FollowUp { until, share: whole } }

  var followed: i128 = 0
  for at, move in moves {
    invariant followed == followed_runs(profile, step, look, until, moves[..at])

    if move.steps <= wait {
      followed += rows[wait - move.steps][move.level].of(move.runs, until)
    }
  }

  // However few were followed, they mustn't round to none.
  FollowUp { until, share: max(Int(followed / profile.runs_at(step, level)), 1) }
}

// How many of these runs were followed from here to the step `until`, in shares of a run.
pub fn FollowUp.of(self, runs: Int, until: Size) -> i128 {
  if @until == until { i128(runs) * @share } else { 0 }
}

pub spec fn are_follow_ups(profile: Profile, look: Int, rows: [List<FollowUp>]) -> Bool {
  every wait, row in rows {
    row.size == profile.scale.level_count() and every level, each in row {
      each.until == furthest_check(profile, look - wait, level, look)
        and each.share == share_followed(profile, look - wait, level, look)
    }
  }
}

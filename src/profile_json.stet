// Saves a profile as JSON, so that what's learned outlives the program.

part of profile

pub data SavedProfile { boundaries: List<F64>, run_count: Int, moves: List<SavedMove> }

pub data SavedMove {
  step: Size,
  from: Level,
  steps: Size,
  to: Level,
  runs: Int,
  ended_after: Size? = none,
}

pub SavedProfile is Json { is_saved = true }

pub Profile is StandIn {
  fn stand_in(self) -> SavedProfile {
    var moves = List<SavedMove>()
    for start, seen in @moves {
      for move in seen {
        moves.push(SavedMove {
          step: start.step,
          from: start.level,
          steps: move.steps,
          to: move.level,
          runs: move.runs,
          ended_after: move.ended_after,
        })
      }
    }

    SavedProfile { boundaries: @scale.boundaries, run_count: @run_count, moves }
  }

  rejection = "has a boundary out of order, or an impossible level, step or count of runs"

  fn from_stand_in(take saved: SavedProfile) -> Profile? {
    var profile = Profile.new(Scale.new(saved.boundaries) catch _ { return none })
    profile.run_count = try Size.of(saved.run_count)

    // No real profile has more runs than a Size holds, and more could overflow a forecast.
    var total: Size = 0
    for move in saved.moves {
      total = try Size.of(total + try Size.of(move.runs))
      if move.steps < 1 or move.runs < 1 { return none }
      if move.ended_after is some(worked) and not (1 <= worked <= move.steps) { return none }
      if Size.of(move.step + move.steps) is none { return none }
      if not profile.scale.can_reach(move.from) or not profile.scale.can_reach(move.to) {
        return none
      }

      start = Position { step: move.step, level: move.from }
      profile.add(start, Move {
        steps: move.steps,
        level: move.to,
        runs: move.runs,
        ended_after: move.ended_after,
      })
    }

    // A count that's too low would also lower the evidence that a plan asks for.
    if profile.run_count < fewest_runs(saved.moves) { return none }
    profile
  }
}

// The fewest runs that could have made these moves. Where more left than arrived, the rest started.
fn fewest_runs(moves: [SavedMove]) -> Int {
  var started = Map<Position, Int>()
  for move in moves {
    started.get_or_insert(Position { step: move.step, level: move.from }, 0) += move.runs
    if move.ended_after is none {
      started.get_or_insert(
        Position { step: move.step + move.steps, level: move.to },
        0,
      ) -= move.runs
    }
  }

  started.values().sum(runs => max(runs, 0))
}

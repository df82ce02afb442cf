// What's been learned about a computation: how its runs moved between quality levels.

part profile_json

import json { Json }

import ./scale { Level, QualityError, Scale }

// The quality that a run had after some number of steps.
pub data Checkpoint {
  step: Size,
  quality: F64,
  // If the computation had ended by itself by then, the step at which it did.
  ended_at: Size? = none,
}

pub data Position { step: Size, level: Level }

// This many runs were next looked at `steps` later, and were then at `level`.
pub data Move {
  // From one checkpoint to the next, whether or not the runs worked all that time.
  steps: Size,
  level: Level,
  runs: Int,
  // If they had ended by themselves by then, after how many of those steps they did.
  ended_after: Size? = none,
} where steps >= 1 and runs >= 1 and 1 <= (ended_after else steps) <= steps

// How many steps the runs are known to have worked. That's fewer than `steps` if they ended before
// the check. Wherever a move is said to have a length, or to be longer than another, it's this.
internal fn Move.steps_worked(self) -> Size { @ended_after else @steps }

// The two differ at most in how many runs made them.
fn Move.is_like(self, other: Move) -> Bool {
  @steps == other.steps and @level == other.level and @ended_after == other.ended_after
}

// The runs were looked at one step later, and were still working.
internal fn Move.is_working_step(self) -> Bool { @steps == 1 and @ended_after is none }

// Moves are kept by the step that they start from, since a run that's still at a level late is
// seldom as promising as one that got there early.
pub type Profile {
  pub readonly scale: Scale,
  // How many runs have been learned from, including those that stopped at once.
  pub readonly run_count: Int = 0,
  moves: Map<Position, List<Move>>,
  // How many runs those moves brought to each place, still working.
  arrivals: Map<Position, Int>,
}
  claim every _, seen in @moves {
    every move in seen { move.level < @scale.level_count() }
  }
  claim every _, seen in @moves { is_longest_first(seen) }
  claim every end: Position {
    (@arrivals.get(end) else 0) == runs_that_arrived(@moves, end)
  }

pub data OutOfOrder { step: Size, previous: Size }

OutOfOrder is Shown {
  fn text(self) -> Text {
    "step {@step} isn't after the previous checkpoint, at step {@previous}"
  }
}

pub fn Profile.new(take scale: Scale) -> Profile {
  claim identical(result.scale, old scale) and result.run_count == 0
  claim every step: Size, level: Level { result.moves_from(step, level).is_empty() }

  Profile { scale, moves: Map(), arrivals: Map() }
}

// Everything that runs were seen to do next from this step and level, starting with those that
// worked longest. It's empty if none went on.
pub fn Profile.moves_from(self, step: Size, level: Level) -> [Move] {
  claim every move in result { move.level < @scale.level_count() }
  claim is_longest_first(result)

  @moves.get(Position { step, level }) else []
}

// How many runs came to this step and level, and were still working.
internal fn Profile.arrivals_at(self, step: Size, level: Level) -> Int {
  claim result == runs_that_arrived(@moves, Position { step, level })

  @arrivals.get(Position { step, level }) else 0
}

// Learns from one run, however it ended. Nobody saw what would have followed its last checkpoint,
// so nothing is recorded from there. Nor is anything from where it had ended by itself, since that
// says nothing of a run that's still working there.
//
// Only neighboring checkpoints make a move. Pairing distant ones would be biased, since the runs
// that lasted long enough to have such a pair are those that weren't good enough to stop.
pub fn Profile.learn(edit self, checkpoints: [Checkpoint]) fails OutOfOrder | QualityError {
  claim succeeds == is_well_formed(checkpoints)
  claim if fails { identical(self, old self) }
  claim identical(@scale, old @scale)
  claim if succeeds {
    @run_count == old @run_count + if checkpoints.is_empty() { 0 } else { 1 }
  }

  // Each pair of neighboring checkpoints is counted once, unless the run had ended by the first.
  // Nothing else is.
  claim if succeeds {
    every start: Position, steps: Size, level: Level, ended: Size? {
      runs_that_moved(@moves_from(start.step, start.level), steps, level, ended)
        == runs_that_moved((old self).moves_from(start.step, start.level), steps, level, ended)
          + range_list(1, checkpoints.size).count(
            at => is_move(@scale, checkpoints[at - 1], checkpoints[at], start, steps, level, ended)
          )
    }
  }

  // Stopping a run changes nothing that's known about that step, or any later one.
  claim if checkpoints.last() is some(last) {
    every step: Size, level: Level {
      if step >= last.step {
        @moves_from(step, level) == (old self).moves_from(step, level)
      }
    }
  }

  path = positions(@scale, checkpoints)
  if not path.is_empty() { @run_count += 1 }
  for at in 1..path.size {
    invariant identical(@scale, old @scale)
    invariant every from: Position, steps: Size, level: Level, ended: Size? {
      runs_that_moved(@moves_from(from.step, from.level), steps, level, ended)
        == runs_that_moved((old self).moves_from(from.step, from.level), steps, level, ended)
          + range_list(1, min(at, path.size)).count(
            i => is_move(@scale, checkpoints[i - 1], checkpoints[i], from, steps, level, ended)
          )
    }

    invariant every step: Size, level: Level {
      if path.size > 0 and step >= path[path.size - 1].step {
        @moves_from(step, level) == (old self).moves_from(step, level)
      }
    }

    if checkpoints[at - 1].ended_at is not none { continue }

    start = path[at - 1]
    steps = path[at].step - start.step

    // An end has to fall inside its move. One that was noticed late, at or before the move's start,
    // counts from its first step. A caller's own log may give one that's after the checkpoint, but
    // the mark says that the run had ended by then, so that counts from the move's last step.
    ended_after = checkpoints[at].ended_at.map(step => Size((step - start.step).clamp(1, steps)))
    @add(start, Move { steps, level: path[at].level, runs: 1, ended_after })
  }
}

fn positions(scale: Scale, checkpoints: [Checkpoint]) -> List<Position> {
  claim succeeds == is_well_formed(checkpoints)
  claim if succeeds {
    result.size == checkpoints.size
      and every at, checkpoint in checkpoints { is_at(scale, checkpoint, result[at]) }
  }

  claim if succeeds {
    every j in 0..result.size {
      every i in 0..j { result[i].step < result[j].step }
    }
  }

  var path = List<Position>()
  for checkpoint in checkpoints {
    check_order(path.last()?.step, checkpoint.step)
    path.push(Position { step: checkpoint.step, level: scale.level_of(checkpoint.quality) })
  }

  path
}

internal fn check_order(last_step: Size?, step: Size) fails OutOfOrder {
  if last_step is some(previous) and step <= previous { fail OutOfOrder { step, previous } }
}

fn Profile.add(edit self, start: Position, seen: Move) {
  proved require seen.level < @scale.level_count()
  claim identical(@scale, old @scale) and @run_count == old @run_count
  claim every other: Position {
    other == start
      or @moves_from(other.step, other.level) == (old self).moves_from(other.step, other.level)
  }

  claim every steps: Size, level: Level, ended: Size? {
    runs_that_moved(@moves_from(start.step, start.level), steps, level, ended)
      == runs_that_moved((old self).moves_from(start.step, start.level), steps, level, ended)
        + if steps == seen.steps and level == seen.level and ended == seen.ended_after {
          seen.runs
        } else {
          0
        }
  }

  // Like moves are counted together. A new one goes after all those that are as long, since a
  // forecast takes them longest first.
  edit moves = @moves.get_or_insert(start, [])
  match moves.find_where(move => move.is_like(seen)) {
    some(at) => moves[at] = Move { ..seen, runs: moves[at].runs + seen.runs }
    none => moves.insert(
      moves.find_where(move => move.steps_worked() < seen.steps_worked()) else moves.size,
      seen,
    )
  }

  if seen.ended_after is none {
    end = Position { step: start.step + seen.steps, level: seen.level }
    @arrivals.get_or_insert(end, 0) += seen.runs
  }
}

// How many runs were checked at this step and level, and were still working. That's those that
// arrived, unless more left, as they can where logs start. A log that starts and stops here leaves
// no trace. A forecast gives the runs that were followed as a share of these.
pub spec fn Profile.checked(self, step: Size, level: Level) -> Int {
  left = @moves_from(step, level).sum(move => move.runs)
  max(runs_that_arrived(@moves, Position { step, level }), left)
}

spec fn runs_that_arrived(moves: Map<Position, List<Move>>, end: Position) -> Int {
  moves.entry_list()
    .sum(entry => runs_that_moved(entry.value, end.step - entry.key.step, end.level, none))
}

pub spec fn is_longest_first(moves: [Move]) -> Bool {
  every later in 0..moves.size {
    every at in 0..later { moves[at].steps_worked() >= moves[later].steps_worked() }
  }
}

pub spec fn is_well_formed(checkpoints: [Checkpoint]) -> Bool {
  every at, checkpoint in checkpoints {
    not checkpoint.quality.is_nan() and (at == 0 or checkpoints[at - 1].step < checkpoint.step)
  }
}

pub spec fn runs_that_moved(moves: [Move], steps: Int, level: Int, ended: Size?) -> Int {
  moves.sum(move => if move.steps == steps and move.level == level and move.ended_after == ended {
    move.runs
  } else {
    0
  })
}

pub spec fn is_move(
  scale: Scale,
  first: Checkpoint,
  second: Checkpoint,
  start: Position,
  steps: Int,
  level: Int,
  ended: Size?,
) -> Bool {
  is_at(scale, first, start)
    and first.ended_at is none
    and second.step - first.step == steps
    and scale.level(second.quality) == level
    and if second.ended_at is some(end) {
      ended == max(min(end, second.step) - first.step, 1)
    } else {
      ended is none
    }
}

spec fn is_at(scale: Scale, checkpoint: Checkpoint, position: Position) -> Bool {
  checkpoint.step == position.step and scale.level(checkpoint.quality) == position.level
}

// What's been learned about a computation: how its runs moved between quality levels.

part profile_json

import json { Json }

import ./scale { Level, QualityError, Scale }

// The quality that a run had after some number of steps.
pub data Checkpoint { step: Size, quality: F64 }

pub data Position { step: Size, level: Level }

// This many runs were next looked at `steps` later, and were then at `level`.
pub data Move { steps: Size, level: Level, runs: Int } where steps >= 1 and runs >= 1

// Moves are kept by the step that they start from, since a run that's still at a level late is
// seldom as promising as one that got there early.
pub type Profile {
  pub readonly scale: Scale,
  // How many runs have been learned from, including those that stopped at once.
  pub readonly run_count: Int = 0,
  moves: Map<Position, List<Move>>,
}

pub data OutOfOrder { step: Size, previous: Size }

OutOfOrder is Shown {
  fn text(self) -> Text {
    "step {@step} isn't after the previous checkpoint, at step {@previous}"
  }
}

pub fn Profile.new(take scale: Scale) -> Profile { Profile { scale, moves: Map() } }

// Everything that runs were seen to do next from this step and level. It's empty if none went on.
pub fn Profile.moves_from(self, step: Size, level: Level) -> [Move] {
  @moves.get(Position { step, level }) else []
}

// Learns from one run, however it ended. Nobody saw what would have followed its last checkpoint,
// so nothing is recorded from there.
//
// Only neighboring checkpoints make a move. Pairing distant ones would be biased, since the runs
// that lasted long enough to have such a pair are those that weren't good enough to stop.
pub fn Profile.learn(edit self, checkpoints: [Checkpoint]) fails OutOfOrder | QualityError {
  path = positions(@scale, checkpoints)
  if not path.is_empty() { @run_count += 1 }
  for at in 1..path.size {
    start = path[at - 1]
    end = path[at]
    @add(start, Move { steps: end.step - start.step, level: end.level, runs: 1 })
  }
}

fn positions(scale: Scale, checkpoints: [Checkpoint]) -> List<Position> {
  var path = List<Position>()
  for checkpoint in checkpoints {
    check_order(path.last()?.step, checkpoint.step)
    path.push(Position { step: checkpoint.step, level: scale.level_of(checkpoint.quality) })
  }

  path
}

internal fn check_order(last_step: Size?, step: Size) fails OutOfOrder {
  if last_step is some(previous) and step <= previous { fail OutOfOrder { step, previous } }
}

fn Profile.add(edit self, start: Position, seen: Move) {
  edit moves = @moves.get_or_insert(start, [])
  match moves.find_where(move => move.steps == seen.steps and move.level == seen.level) {
    some(at) => moves[at] = Move { ..seen, runs: moves[at].runs + seen.runs }
    none => moves.push(seen)
  }
}

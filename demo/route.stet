// A route planner that can be interrupted. It shortens a round trip by trying random reversals.

import random

const tries_per_step = 400

data Town { x: F64, y: F64 }

pub type Planner { towns: List<Town>, shortest_conceivable: F64, rng: random.Rng }

// Small trips are soon solved, and large ones keep improving for a long time.
pub fn Planner.new(seed: Int) -> Planner {
  var rng = random.new(seed)
  towns = List.filled_by(rng.between(10, 90), _ => Town { x: rng.float(), y: rng.float() })
  Planner { towns, shortest_conceivable: spanning_tree_length(towns), rng }
}

pub fn Planner.work(edit self, steps: Size) {
  for _ in 0..steps * tries_per_step {
    first = @rng.between(1, @towns.size - 2)
    last = @rng.between(first + 1, @towns.size - 1)
    before = @towns[first - 1]
    after = @towns[(last + 1) % @towns.size]
    kept = distance(before, @towns[first]) + distance(@towns[last], after)
    turned = distance(before, @towns[last]) + distance(@towns[first], after)
    if turned < kept { @towns[first..last + 1].reverse() }
  }
}

// From 0 to 1. The best route isn't known, so this compares with a length that none can beat.
pub fn Planner.quality(self) -> F64 {
  var length = 0.0
  for at, town in @towns { length += distance(town, @towns[(at + 1) % @towns.size]) }
  @shortest_conceivable / length
}

fn distance(a: Town, b: Town) -> F64 { ((a.x - b.x).powi(2) + (a.y - b.y).powi(2)).sqrt() }

fn spanning_tree_length(towns: [Town]) -> F64 {
  var outside = towns[1..].map(town => (town, distance(town, towns[0]))), length = 0.0
  while outside.find_min_by(each => each.1) is some(nearest) {
    (joined, gap) = outside.swap_remove(nearest)
    length += gap
    for edit each in outside { each.1 = min(each.1, distance(each.0, joined)) }
  }

  length
}

// Works backward from the deadline, to find the best wait from every step and level.

import ./forecast { Outlook, forecasts }
import ./profile { Profile }
import ./stakes { Amount, Stakes, Worth }

// A wait that's expected to pay for itself.
pub data Wait {
  // How many steps to work before the next check.
  steps: Size,
  // How much better off the run expects to be at that check than if it stopped now. That includes
  // what it could still gain afterward, less the cost of doing so.
  gain: Amount,
  // The delay until that check, and the check itself.
  cost: Amount,
}

// The item [step][level] is the best wait from there, or none if no wait pays.
pub type Waits = List<List<Wait?>>

pub fn best_waits(profile: Profile, stakes: Stakes, outlook: Outlook) -> Waits {
  var waits = List.filled_by(stakes.deadline + 1, _ => List<Wait?>.filled(stakes.worth.size, none))

  // A step's row is final once every later check has been offered to it.
  for look in reverse 0..stakes.deadline + 1 {
    values =
      List.filled_by(stakes.worth.size, level => value(stakes.worth[level], waits[look][level]))
    expected = forecasts(profile, outlook, look, values)

    var cost: i128 = stakes.check_cost.units
    for step in reverse 0..look {
      cost += stakes.step_cost(step).units
      offer(edit waits[step], stakes.worth, expected[look - step], look - step, cost)
    }
  }

  waits
}

// What a run can expect to end up with, less the costs that are still to come.
fn value(worth: Worth, wait: Wait?) -> Worth {
  match wait {
    some(paying) => worth + (paying.gain - paying.cost)
    none => worth
  }
}

// Takes this wait at each level where it pays, and is as good as the best so far. Shorter waits are
// offered later, so they win ties: they cost no more, and teach more.
fn offer(edit row: List<Wait?>, worth: [Worth], expected: [Worth], steps: Size, cost: i128) {
  for level in 0..row.size {
    gain = expected[level] - worth[level]
    if gain.units > cost and expected[level].units - cost >= value(worth[level], row[level]).units {
      row[level] = Wait { steps, gain, cost: Amount.units(Int(cost)) }
    }
  }
}

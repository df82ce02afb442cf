// Works backward from the deadline, to find the best wait from every step and level.

import ./estimate { Forecast }
import ./forecast { Stance, forecasts }
import ./meaning {
  Outlook, best_value, delay_cost, is_choice, is_never_limited, values_agree, values_at, wait_cost,
  wait_gain,
}
import ./profile { Profile }
import ./stakes { Amount, Stakes, Worth, max_deadline }

// A wait that's expected to pay for itself.
pub data Wait {
  // How many steps to work before the next check.
  steps: Size,
  // How much better off the run expects to be at that check than if it stopped now. That includes
  // what it could still gain afterward, less the cost of doing so.
  gain: Amount,
  // The delay until that check, and the check itself.
  cost: Amount,
}

// The item [step][level] is the best wait from there, or none if no wait pays.
pub type Waits = List<List<Wait?>>

pub fn best_waits(profile: Profile, stakes: Stakes, stance: Stance, min_runs: Int) -> Waits {
  spec outlook = stance.outlook(min_runs)

  proved require stakes.delay_fits(), stakes.wait_fits(), stakes.deadline <= max_deadline
  proved require stakes.worth.size == profile.scale.level_count()
  claim is_solved(profile, stakes, outlook, result)

  var waits = List.filled_by(stakes.deadline + 1, _ => List<Wait?>.filled(stakes.worth.size, none))

  // A step's row is final once every later check has been offered to it.
  for look in reverse 0..stakes.deadline + 1 {
    invariant every step, row in waits {
      is_best_row(profile, stakes, outlook, step, max(look, step + 1), row)
    }

    values =
      List.filled_by(stakes.worth.size, level => value(stakes.worth[level], waits[look][level]))
    prove values.map(each => each.units) == values_at(profile, stakes, outlook, look)
    expected = forecasts(profile, stakes.worth, stance, min_runs, look, values)

    var delay: i128 = 0
    for step in reverse 0..look {
      invariant delay == delay_cost(stakes, step, look)
      invariant every at, row in waits {
        is_best_row(
          profile,
          stakes,
          outlook,
          at,
          if at < step { look + 1 } else { max(look, at + 1) },
          row,
        )
      }

      delay += stakes.step_cost(step).units
      checks = stakes.checks_for(look - step)

      // No run is given more than its longest wait. But a longer move may show a gain that the
      // shorter ones missed, so a hope may span several waits, and pays for the check after each.
      if checks == 1 or stance is :hopeful(_) {
        cost = delay + i128(stakes.check_cost.units) * checks
        offer(edit waits[step], stakes.worth, expected[look - step], look - step, cost)
      }
    }
  }

  waits
}

// What a run can expect to end up with, less the costs that are still to come.
fn value(worth: Worth, wait: Wait?) -> Worth {
  match wait {
    some(paying) => worth + (paying.gain - paying.cost)
    none => worth
  }
}

// Takes this wait at each level where it pays, and is as good as the best so far. Shorter waits are
// offered later, so they win ties: they cost no more, and teach more.
fn offer(edit row: List<Wait?>, worth: [Worth], expected: [Forecast], steps: Size, cost: i128) {
  claim row.size == old row.size
  claim every level, wait in row {
    gain = expected[level].value.units - worth[level].units
    if gain > cost and gain - cost >= profit((old row)[level]) {
      wait is some(taken)
        and taken.steps == steps
        and taken.gain.units == gain
        and taken.cost.units == cost
    } else {
      wait == (old row)[level]
    }
  }

  for level in 0..row.size {
    gain = expected[level].value - worth[level]
    if gain.units > cost
        and expected[level].value.units - cost >= value(worth[level], row[level]).units {
      row[level] = Wait { steps, gain, cost: Amount.units(Int(cost)) }
    }
  }
}

pub spec fn is_solved(
  profile: Profile,
  stakes: Stakes,
  outlook: Outlook,
  waits: [List<Wait?>],
) -> Bool {
  waits.size == stakes.deadline + 1
    and every step, row in waits { is_best_row(profile, stakes, outlook, step, step + 1, row) }
}

// Each wait in the row pays, and is the best of those that end at the step `earliest` or later. If
// several are equally good, it's the shortest.
spec fn is_best_row(
  profile: Profile,
  stakes: Stakes,
  outlook: Outlook,
  step: Int,
  earliest: Int,
  row: [Wait?],
) -> Bool {
  row.size == stakes.worth.size and every level, wait in row {
    stakes.worth[level].units + profit(wait)
        == best_value(profile, stakes, outlook, step, level, earliest)
      and if wait is some(taken) {
        pays(profile, stakes, outlook, step, level, taken)
          and every look in earliest..step + taken.steps {
            wait_gain(profile, stakes, outlook, step, level, look) - wait_cost(stakes, step, look)
              < profit(wait)
          }
      } else {
        true
      }
  }
}

// The wait may be chosen and ends by the deadline, its gain and cost are the true ones, and the
// gain is greater.
pub spec fn pays(
  profile: Profile,
  stakes: Stakes,
  outlook: Outlook,
  step: Int,
  level: Int,
  wait: Wait,
) -> Bool {
  look = step + wait.steps
  step < look <= stakes.deadline
    and is_choice(stakes, outlook, step, look)
    and wait.gain.units == wait_gain(profile, stakes, outlook, step, level, look)
    and wait.cost.units == wait_cost(stakes, step, look)
    and wait.gain > wait.cost
}

pub spec fn profit(wait: Wait?) -> Int {
  if wait is some(taken) { taken.gain.units - taken.cost.units } else { 0 }
}

// There's only one table that solves these stakes, with or without their longest wait.
pub proof fn tables_agree(
  profile: Profile,
  plain: Stakes,
  limited: Stakes,
  outlook: Outlook,
  first: Waits,
  second: Waits,
) {
  require is_never_limited(plain, limited)
  require is_solved(profile, plain, outlook, first), is_solved(profile, limited, outlook, second)
  claim first == second

  prove every look in 0..=plain.deadline {
    values_at(profile, plain, outlook, look) == values_at(profile, limited, outlook, look)
  } by {
    values_agree(profile, plain, limited, outlook, look)
  }

  prove every step in 0..=plain.deadline { first[step] == second[step] } by {
    prove every level in 0..plain.worth.size { first[step][level] == second[step][level] }
  }
}

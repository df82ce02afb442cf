// The example at the top of estimate.stet. Level 1 is good, and A and B are poor at levels 0 and 2.

import ./forecast { forecasts }
import ./helpers { logs, profile_of }
import ./profile { Checkpoint }

fn runs_of_a() -> List<List<Checkpoint>> {
  logs(10, [(0, 0), (3, 1)]) + logs(10, [(0, 0), (3, 0), (6, 1)])
}

fn runs_of_b(canceled_at: Size) -> List<List<Checkpoint>> {
  seen: List<(Size, Int)> = [(0, 0), (1, 2), (canceled_at, 2)]
  logs(9, seen) + logs(1, seen + [(6, 2)])
}

fn forecast_from(runs: [List<Checkpoint>]) -> Forecast {
  forecasts(profile_of(3, runs), [0, 100, 0], :cautious, 10, 6, [0, 100, 0])[6][0]
}

test "a forecast says how far its runs were followed, and where its guessing starts" {
  half = Portion { step: 6, share: shares_per_run / 2 }
  expect forecast_from(runs_of_a()) == Forecast {
    value: 100,
    mean_unseen: 3 * parts_per_step / 2,
    until: half,
    dead_end: 3,
    reach: half,
  }

  expect forecast_from(runs_of_b(4)) == Forecast {
    value: 0,
    until: Portion { step: 6, share: shares_per_run / 10 },
    reach: Portion { step: 4 },
  }
}

test "a guess is lowered only by runs whose reach is past its dead end" {
  (canceled_at, value) = each((4, Worth(0)), (3, Worth(90.90909)))
  expect forecast_from(runs_of_a() + runs_of_b(canceled_at)).value == value
}

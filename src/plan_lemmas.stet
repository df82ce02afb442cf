// The steps behind the claims on `Plan.advise`.

part of plan

// The table's wait is the best that's allowed, some run has shown it, and some level could repay
// it.
proof fn wait_is_the_best(plan: Plan, step: Size, level: Size) {
  spec cautious = Outlook.cautious(plan.min_runs)

  require level < plan.stakes.worth.size

  claim every look in step + 1..=plan.latest_check(step) {
    plan.profit(step, level, look) <= profit(plan.waits[step][level])
  }

  claim if step < plan.stakes.deadline and plan.waits[step][level] is some(wait) {
    has_move_within(plan.evidence, step, level, wait.steps)
      and plan.could_repay(step, level, step + wait.steps)
      and plan.could_repay(step, level, step + 1)
  }

  no_wait_beats_the_best(plan.evidence, plan.stakes, cautious, step, level, step + 1)
  unseen_waits_gain_nothing(plan.evidence, plan.stakes, plan.min_runs, step, level)
  value_is_at_most(plan.evidence, plan.stakes, cautious, plan.best.units, step, level, step + 1)
}

// The table has a hope just where some wait might pay. Where it has none, nothing would pay,
// whatever the truth is where the evidence is thin.
proof fn hope_is_enough(plan: Plan, step: Size, level: Size) {
  spec seen = plan.evidence
  spec stakes = plan.stakes
  spec cautious = Outlook.cautious(plan.min_runs)
  spec hopeful = Outlook.hopeful(plan.min_runs, plan.best)
  spec is_hopeless = step < stakes.deadline and plan.hopes[step][level] is none

  require level < stakes.worth.size

  claim if step < stakes.deadline { is_hopeless == not plan.might_pay(step, level) }
  claim if plan.might_pay(step, level) { plan.could_repay(step, level, step + 1) }
  claim if is_hopeless and plan.is_thin(step, level) { not plan.could_repay(step, level, step + 1) }
  claim if is_hopeless {
    every look in step + 1..=stakes.deadline { plan.profit(step, level, look) <= 0 }
  }

  claim every truth: Profile {
    if is_hopeless and agrees_where_known(seen, truth, plan.min_runs) {
      every look in step + 1..=stakes.deadline {
        wait_gain(truth, stakes, :pooled, step, level, look) <= wait_cost(stakes, step, look)
          and if has_one_length_ahead(seen, plan.min_runs, stakes.deadline, step, level) {
            wait_gain(truth, stakes, cautious, step, level, look) <= wait_cost(stakes, step, look)
          }
      }
    }
  }

  no_wait_beats_the_best(seen, stakes, hopeful, step, level, step + 1)
  value_is_at_most(seen, stakes, hopeful, plan.best.units, step, level, step + 1)
  thin_step_is_hoped_for(seen, stakes, plan.min_runs, plan.best, step, level)
  hope_covers_evidence(seen, stakes, plan.min_runs, plan.best, step, level, step + 1)
  no_truth_beats_the_hope(seen, stakes, :pooled, plan.min_runs, plan.best, step, level)
  no_truth_beats_the_hope(seen, stakes, cautious, plan.min_runs, plan.best, step, level)
}

// Restates `explores_with_cause`, which is about the tables, in terms of what pays.
proof fn explores_for_an_open_place(plan: Plan, step: Int, level: Int) {
  require 0 <= step, 0 <= level < plan.stakes.worth.size
  claim if step < plan.stakes.deadline and plan.is_open(step, level) { plan.explores[step][level] }
  claim if step < plan.stakes.deadline
      and plan.explores[step][level]
      and not plan.is_open(step, level) {
    plan.is_open_before(step) and plan.might_pay_past(step)
  }

  prove every at in 0..=plan.stakes.deadline {
    every each in 0..plan.stakes.worth.size {
      plan.is_open(at, each)
        == is_open_at(plan.evidence, plan.waits, plan.hopes, plan.min_runs, at, each)
    }
  } by {
    no_wait_beats_the_best(plan.evidence, plan.stakes, :cautious(plan.min_runs), at, each, at + 1)
    no_wait_beats_the_best(
      plan.evidence,
      plan.stakes,
      :hopeful(plan.min_runs, plan.best),
      at,
      each,
      at + 1,
    )
  }

  prove if step < plan.stakes.deadline
      and is_open_before(plan.evidence, plan.waits, plan.hopes, plan.min_runs, step) {
    plan.is_open_before(step)
  }

  prove if is_hoped_for(plan.hopes, step + 1, step + 1) { plan.might_pay_past(step) }
}

// Plans for the longest deadline that's allowed, which is too slow for an ordinary test. Then a
// budget's run explores every step of it.

import ponder { Budget, Plan, Profile, Scale, Stakes }

fn main() -> u8 {
  stakes = Stakes { worth: [0], delay: :per_step(1), deadline: 10_000 }
  plan = Plan.new(Profile.new(Scale.new([])), stakes)
  advice = [0, 9_999, 10_000].map(step => plan.advise(step, 0.0, :where_unsure))
  Console.print("{advice}")
  if advice != [:stop(:not_worth_it), :stop(:not_worth_it), :stop(:deadline)] { return 1 }

  var budget = Budget.new(10_000, 0), run = budget.start(plan, :throughout)
  while run.next_check() is some(step) { _ = run.report(step, 0.0) }
  spent = run.spent
  checkpoints = budget.close(run)
  Console.print("{checkpoints.size} checkpoints, {spent} spent, {budget.free} free")
  if checkpoints.size == 10_001 and spent == 10_000 and budget.free == 0 { 0 } else { 1 }
}

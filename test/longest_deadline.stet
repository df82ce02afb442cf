// Plans for the longest deadline that's allowed, which is too slow for an ordinary test.

import ponder { Plan, Profile, Scale, Stakes }

fn main() -> u8 {
  stakes = Stakes { worth: [0], delay: :per_step(1), deadline: 10_000 }
  plan = Plan.new(Profile.new(Scale.new([])), stakes)
  advice = [0, 9_999, 10_000].map(step => plan.advise(step, 0.0, :where_unsure))
  Console.print("{advice}")
  if advice == [:stop(:not_worth_it), :stop(:not_worth_it), :stop(:deadline)] { 0 } else { 1 }
}

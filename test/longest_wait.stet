// Splits the longest deadline that's allowed into short waits, which is too slow for an ordinary
// test. Only the last step brings a gain, so without a longest wait it would be one wait.

import ponder { Checkpoint, Plan, Profile, Run, Scale, Stakes }

const deadline = 10_000

fn quality_at(step: Int) -> F64 { F64(step / deadline) }

fn main() -> u8 {
  var profile = Profile.new(Scale.new([1.0]))
  profile.learn(List.filled_by(deadline + 1, step => Checkpoint {
    step,
    quality: quality_at(step),
  }))

  stakes = Stakes {
    worth: [0, 20_000],
    delay: :per_step(1),
    deadline,
    check_cost: 2,
    longest_wait: 50,
  }

  plan = Plan.new(profile, stakes, min_runs: 1)

  var run = Run.new(plan)
  while run.next_check is some(step) { _ = run.report(step, quality_at(step)) }
  steps = run.checkpoints.map(checkpoint => Int(checkpoint.step))
  Console.print("{steps.size} checkpoints")
  if steps == List.filled_by(201, at => 50 * at) { 0 } else { 1 }
}

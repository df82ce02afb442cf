#!/bin/sh
# A budget's run can't be copied, closed twice or advised once it's closed, and a plain Run can't be
# closed. Each of those has to be refused by the compiler.
set -eu
mkdir -p tmp

check() {
  cat > tmp/misuse.stet <<PROGRAM
import ponder { Budget, Plan, Profile, Run, Scale, Stakes }

fn main() {
  plan = Plan.new(Profile.new(Scale.new([])), Stakes { worth: [0], delay: :per_step(1), deadline: 4 })
  var budget = Budget.new(20, 0), run = budget.start(plan), plain = Run.new(plan)
  _ = run.report(0, 0.0)
  _ = plain.report(0, 0.0)
  $1
}
PROGRAM
  stet check tmp/misuse.stet 2>&1
}

# Takes the compiler's code for the error, and the misuse.
refused() {
  check "$2" | grep -q "error: $1:" || { echo "not refused as $1: $2"; exit 1; }
}

check '_ = budget.close(run)'
refused use-after-move '_ = budget.close(run); _ = budget.close(run)'
refused use-after-move '_ = budget.close(run); _ = run.report(1, 0.0)'
refused unmet-trait '_ = budget.close(copy run)'
refused type-mismatch '_ = budget.close(plain)'

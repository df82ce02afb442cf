// What quality is worth, and what waiting costs.

// A quantity in whatever unit the caller measures worth and cost in, to six decimal places.
pub type Amount = Decimal(6)

// The limits leave room for the difference between any two worths to be an Amount.
pub type Worth = Amount where -1_000_000_000_000 <= it <= 1_000_000_000_000
pub type Cost = Amount where it >= 0

// What a step of delay costs: the same for each, or a cost for each step up to the deadline.
pub type Delay = per_step(Cost) | by_step(List<Cost>)

// Planning takes time in proportion to the square of the deadline.
internal const max_deadline = 10_000

pub data Stakes {
  // What it's worth to stop at each level, starting with level 0.
  worth: List<Worth>,
  delay: Delay,
  // The last step that a run may reach, which can be at most 10,000.
  deadline: Size,
  // What it costs to pause and measure the quality. The more it costs, the longer the waits.
  check_cost: Cost = 0,
  // The most steps that a run may be told to work before its next check. It has to be at least 1.
  longest_wait: Int? = none,
}

pub type StakesError =
  | worth_count(given: Int, levels: Int)
  | delay_count(given: Int, steps: Int)
  | deadline_too_far(given: Int, limit: Int)
  | wait_too_short(given: Int)

StakesError is Shown {
  fn text(self) -> Text {
    match self {
      :worth_count(given, levels) => "each of {levels} levels needs a worth, but there are {given}"
      :delay_count(given, steps) => "each of {steps} steps needs a cost, but there are {given}"
      :deadline_too_far(given, limit) =>
        "a deadline of {given} steps is over the limit of {limit} steps, so use longer steps"
      :wait_too_short(given) => "a longest wait has to be at least 1 step, but it's {given}"
    }
  }
}

// Returns why these stakes can't be used with this many levels, or none if they can.
internal fn Stakes.misfit(self, levels: Int) -> StakesError? {
  if @worth.size != levels { return :worth_count(@worth.size, levels) }
  if @delay is :by_step(costs) and costs.size != @deadline {
    return :delay_count(costs.size, @deadline)
  }

  if @longest_wait is some(steps) and steps < 1 { return :wait_too_short(steps) }
  if @deadline > max_deadline { return :deadline_too_far(@deadline, max_deadline) }
  none
}

// How many checks it takes to work this many steps, counting the one at the end.
internal fn Stakes.checks_for(self, steps: Int) -> Int {
  proved require @wait_fits(), steps >= 1
  claim result == @checks(steps)

  if @longest_wait is some(longest) { steps.ceil_div(longest) } else { 1 }
}

// The cost of the delay from this step to the next.
internal fn Stakes.step_cost(self, step: Int) -> Cost {
  match @delay {
    :per_step(cost) => cost
    :by_step(costs) => costs[step]
  }
}

// What it costs to explore one step, with its check.
internal fn Stakes.step_price(self, step: Int) -> Cost { @step_cost(step) + @check_cost }

// The price of every step before the deadline. That can be far more than an Amount holds, so it's
// in millionths.
internal fn Stakes.price_of_every_step(self) -> i128 {
  claim if @delay_fits() { result == @price(0, @deadline) }

  delay: i128 = match @delay {
    :per_step(cost) => i128(cost.units) * @deadline
    :by_step(costs) => costs.sum(cost => i128(cost.units))
  }

  delay + i128(@check_cost.units) * @deadline
}

pub spec fn Stakes.delay_fits(self) -> Bool {
  if @delay is :by_step(costs) { costs.size == @deadline } else { true }
}

pub spec fn Stakes.wait_fits(self) -> Bool {
  if @longest_wait is some(longest) { longest >= 1 } else { true }
}

// A run may be told to work this many steps in one go.
pub spec fn Stakes.allows(self, steps: Int) -> Bool {
  if @longest_wait is some(longest) { steps <= longest } else { true }
}

// A check at the end of these steps, and one for each longest wait that's up before then.
pub spec fn Stakes.checks(self, steps: Int) -> Int {
  claim result >= 1

  if @longest_wait is some(longest) and 1 <= longest < steps {
    1 + (steps - 1) / longest
  } else {
    1
  }
}

// The price of the steps from `start` until `end`, in millionths: each one's delay, and a check.
pub spec fn Stakes.price(self, start: Int, end: Int) -> Int {
  @check_cost.units * (end - start) + match @delay {
    :per_step(cost) => cost.units * (end - start)
    :by_step(costs) => if 0 <= start <= end <= costs.size {
      costs[start..end].sum(cost => cost.units)
    } else {
      0
    }
  }
}

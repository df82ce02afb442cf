// Compares all that a caller sees with a slow model. It reads the runs themselves and shares no
// code with the package or its claims. Amounts are in millionths.
//
// The model follows the README, except in how it counts the runs that may lower a guess. The README
// only says that the count can come out low. So `best_count`, `joint_count` and the dead ends
// follow the method of src/estimate.stet, and can't show that it's the right one. The tests in
// tests/stopped_runs/ check that against the rule.

import random

const levels = 3

data Model {
  runs: List<List<Checkpoint>>,
  worth: List<Int>,
  delay: List<Int>,
  check: Int,
  min_runs: Int,
  longest_wait: Int? = none,
  // The forecasts that have been worked out, by (is_hopeful, step, level, look).
  forecasts: Map<(Bool, Int, Int, Int), Seen> = Map(),
  // The same for `need` and `explores`, by (step, level).
  needs: Map<(Int, Int), (Int, Int)> = Map(),
  explored: Map<(Int, Int), Bool> = Map(),
}

fn level_of(seen: Checkpoint) -> Int { seen.quality.to_int_clamped(0, levels - 1) }

// The checkpoint that each run had next after this step and level, if it was still working here.
fn Model.sequels(self, step: Int, level: Int) -> List<Checkpoint> {
  @runs.filter_map(run => run.get(try run.find(Checkpoint { step, quality: F64(level) }) + 1))
}

const whole = 1_000_000_000_000_000_000

const step_parts = 1_000_000_000_000

// The mean for some runs, the last step that any was followed to, how many were, in parts of 10^18,
// and how many steps of each run nobody saw, in parts of 10^12. For some of them, the evidence
// ends at each of the `dead_ends`.
data Seen { mean: Int, until: Int, followed: i128, unseen: Int, dead_ends: Set<Int>, got: Got }

// This many of the runs, in parts of 10^18, got to this step or further.
data Got { step: Int, parts: i128 }

fn together(runs: [Seen]) -> Seen {
  until = runs.map(run => run.until).max() else panic("there are runs")
  step = runs.map(run => run.got.step).max() else panic("there are runs")
  Seen {
    mean: runs.sum(run => run.mean).floor_div(runs.size),
    until,
    followed: runs.sum(run => if run.until == until { run.followed } else { 0 }),
    unseen: runs.sum(run => run.unseen) / runs.size,
    dead_ends: Set.of(runs.flat_map(run => run.dead_ends.keys() + [run.until])),
    got: Got { step, parts: runs.sum(run => if run.got.step == step { run.got.parts } else { 0 }) },
  }
}

// Any part of a run counts as one.
fn Model.is_enough(self, shares: i128) -> Bool { (shares + whole - 1) / whole >= @min_runs }

// The latest of these counts of the same runs that's enough, or else the first.
fn Model.best_count(self, counts: [Got]) -> Got {
  counts.sorted_by(got => got.step).last_where(got => @is_enough(got.parts)) else counts[0]
}

// The latest step that enough runs of two kinds got to, or else the one that both did.
fn Model.joint_count(self, one: Got, other: Got) -> Got {
  @best_count([one.step, other.step].sorted().map(step => Got {
    step,
    parts: [one, other].sum(got => if got.step >= step { got.parts } else { 0 }),
  }))
}

fn Model.blend(self, one: Seen, other: Seen, look: Int) -> Seen {
  joint = @joint_count(one.got, other.got)
  if one.followed == 0 { return Seen { ..other, got: joint } }

  (more_seen, less_seen) = if one.unseen <= other.unseen { (one, other) } else { (other, one) }
  gap = more_seen.mean - less_seen.mean
  var steps = less_seen.unseen - more_seen.unseen
  if gap < 0 {
    var trusted_to = if @is_enough(more_seen.got.parts) { more_seen.got.step } else { 0 }
    if less_seen.dead_ends.all(step => step < trusted_to or step >= less_seen.until) {
      trusted_to = max(trusted_to, less_seen.until)
    }

    steps = (less_seen.unseen - (look - trusted_to) * step_parts).clamp(0, steps)
  }

  worth = @worth.sorted()
  explained = i128(steps) * (worth[levels - 1] - worth[0])
  limit = Int((explained * gap.sign()).floor_div(step_parts))
  moved = if gap.abs() < limit.abs() { gap } else { limit }

  until = max(one.until, other.until)
  both = [more_seen, Seen { ..less_seen, mean: less_seen.mean + moved }]
  furthest = both.filter(each => each.until == until)
  followed = furthest.sum(each => each.followed)
  total = furthest.sum(each => each.followed * each.mean)
  dead_ends = more_seen.dead_ends.union(Set.of([more_seen.until]))
  got = @best_count([joint, Got { step: until, parts: followed }])
  Seen {
    mean: Int(total.floor_div(followed)),
    until,
    followed,
    unseen: more_seen.unseen,
    dead_ends,
    got,
  }
}

// What one run can expect, once it has come to this checkpoint.
fn Model.after(edit self, is_hopeful: Bool, next: Checkpoint, look: Int) -> Seen {
  if next.ended_at is none {
    return @forecast(is_hopeful, next.step, level_of(next), look)
  }

  Seen {
    mean: @worth[level_of(next)],
    until: look,
    followed: whole,
    unseen: 0,
    dead_ends: Set(),
    got: Got { step: look, parts: whole },
  }
}

// Goes back from the end of the wait, to find what a run that's still working can expect.
fn Model.as_followed(edit self, is_hopeful: Bool, step: Int, level: Int, look: Int) -> Seen {
  sequels = @sequels(step, level)
  var seen = Seen {
    mean: @unknown(is_hopeful, level),
    until: step,
    followed: 0,
    unseen: (look - step) * step_parts,
    dead_ends: Set(),
    got: Got { step: look, parts: 0 },
  }

  for end in reverse step + 1..look + 1 {
    checked = sequels.filter(next => next.step == end and next.ended_at is none)
    if not checked.is_empty() {
      var alike = together(checked.map(next => @after(is_hopeful, next, look)))
      alike.got = @best_count([
        Got { step: end, parts: i128(checked.size) * whole },
        alike.got,
        Got { step: alike.until, parts: alike.followed },
      ])
      seen = @blend(seen, alike, look)
    }

    ended = sequels.filter(next => next.ended_at == end).map(next => @after(is_hopeful, next, look))
    if ended.is_empty() { continue }
    all = sequels.count(next => (next.ended_at else next.step) >= end)
    others = all - ended.size
    seen = if others == 0 {
      together(ended)
    } else {
      mean = (others * seen.mean + ended.sum(run => run.mean)).floor_div(all)
      unseen = others * seen.unseen / all
      got = @joint_count(seen.got, together(ended).got)
      Seen { ..seen, mean, followed: seen.followed * all / others, unseen, got }
    }
  }

  seen
}

fn Model.unknown(self, is_hopeful: Bool, level: Int) -> Int {
  if is_hopeful { @worth.max() else panic("there are levels") } else { @worth[level] }
}

fn Model.forecast(edit self, is_hopeful: Bool, step: Int, level: Int, look: Int) -> Seen {
  key = (is_hopeful, step, level, look)
  if @forecasts.get(key) is some(known) { return known }

  var seen = Seen {
    mean: @unknown(is_hopeful, level),
    until: step,
    followed: whole,
    unseen: (look - step) * step_parts,
    dead_ends: Set(),
    got: Got { step, parts: whole },
  }

  within = @sequels(step, level).filter(next => next.step <= look)
  if step == look {
    seen.mean = @worth[level] + (@profits(is_hopeful, step, level).max() else 0)
  } else if not within.is_empty() {
    found = @as_followed(is_hopeful, step, level, look)
    if not is_hopeful {
      seen.mean = found.mean
    } else if within.size >= @min_runs {
      seen.mean = max(found.mean, together(within.map(next => @after(true, next, look))).mean)
    }

    here = Checkpoint { step, quality: F64(level) }
    arrived = @runs.count(run => run.has(here) and run.first() != here)
    if found.until > step {
      seen.until = found.until
      seen.unseen = found.unseen
      seen.dead_ends = found.dead_ends
      checked = max(arrived, @sequels(step, level).size)
      seen.followed = max(found.followed / checked, 1)
      if @is_enough(found.got.parts) {
        seen.got = Got { ..found.got, parts: found.got.parts / checked }
      }
    }
  }

  @forecasts[key] = seen
  seen
}

// A check is made at the end, and on the way whenever the longest wait is up.
fn Model.cost(self, step: Int, look: Int) -> Int {
  var cost = @delay[step..look].sum() + @check
  for at in step + 1..look {
    if @longest_wait is some(longest) and (at - step) % longest == 0 { cost += @check }
  }

  cost
}

// The gain less the cost of each wait, by its steps. A wait of no steps is a stop.
fn Model.profits(edit self, is_hopeful: Bool, step: Int, level: Int) -> List<Int> {
  var profits: List<Int> = [0]
  for look in step + 1..=@delay.size {
    if not is_hopeful and @longest_wait is some(longest) and look - step > longest { break }
    gain = @forecast(is_hopeful, step, level, look).mean - @worth[level]
    profits.push(gain - @cost(step, look))
  }

  profits
}

// The steps of the shortest wait that pays most, or 0 if none pays.
fn Model.best_wait(edit self, is_hopeful: Bool, step: Int, level: Int) -> Int {
  profits = @profits(is_hopeful, step, level)
  var steps = 0
  for longer, profit in profits {
    if profit > profits[steps] { steps = longer }
  }

  steps
}

// The checkpoint of each run that was checked one step after this place.
fn Model.singles(self, step: Int, level: Int) -> List<Checkpoint> {
  @sequels(step, level).filter(next => next.step == step + 1)
}

fn Model.is_open(edit self, step: Int, level: Int) -> Bool {
  @best_wait(true, step, level) > 0
    and (@best_wait(false, step, level) == 0 or @singles(step, level).size < @min_runs)
}

// Of the open places that lead here, the last step that one hopes to wait for, and the most runs
// that one wants. Both are 0 if none does.
fn Model.need(edit self, step: Int, level: Int) -> (Int, Int) {
  if @needs.get((step, level)) is some(known) { return known }

  var until = 0, runs = 0
  if @is_open(step, level) { runs = max(@singles(step, level).size, @min_runs) }
  for before in 0..if step > 0 { levels } else { 0 } {
    singles = @singles(step - 1, before)
    (end, wanted) = @need(step - 1, before)
    has_come = singles.has(Checkpoint { step, quality: F64(level) })
    if has_come and singles.size >= @min_runs and end >= step {
      until = max(until, end)
      runs = max(runs, wanted)
    }
  }

  if runs > 0 { until = max(until, step + @best_wait(true, step, level)) }
  @needs[(step, level)] = (until, runs)
  (until, runs)
}

fn Model.explores(edit self, step: Int, level: Int) -> Bool {
  if @explored.get((step, level)) is some(known) { return known }

  (until, runs) = @need(step, level)
  singles = @singles(step, level)
  explores = @is_open(step, level)
    or (step < until
      and (singles.size < runs
        or singles.any(next => next.ended_at is none and @explores(step + 1, level_of(next)))))
  @explored[(step, level)] = explores
  explores
}

fn Model.advise(edit self, step: Int, level: Int, exploration: Exploration) -> Advice {
  if step >= @delay.size { return :stop(:deadline) }
  if exploration == :throughout { return :explore }
  if exploration == :where_unsure and @explores(step, level) { return :explore }

  steps = @best_wait(false, step, level)
  if steps > 0 {
    cost = @cost(step, step + steps)
    gain = @profits(false, step, level)[steps] + cost
    return :keep_going(Wait { steps, gain: Amount.units(gain), cost: Amount.units(cost) })
  }

  :stop(if @best_wait(true, step, level) == 0 { :not_worth_it } else { :too_little_evidence })
}

// Runs start and stop anywhere, skip steps, and may outlast the deadline or end by themselves.
fn random_run(edit rng: random.Rng, deadline: Int, volatility: F64) -> List<Checkpoint> {
  var run = List<Checkpoint>(), level = rng.below(levels)
  var step = if rng.chance(0.8) { 0 } else { rng.below(deadline + 1) }
  end = if rng.chance(0.6) { deadline + 2 } else { rng.below(deadline + 2) }
  finish = if rng.chance(0.3) { rng.between(step + 1, deadline + 2) } else { end }
  while step < end {
    run.push(Checkpoint {
      step,
      quality: F64(level),
      ended_at: if step >= finish { finish } else { none },
    })

    if step < finish and rng.chance(volatility) { level = rng.below(levels) }
    step += if rng.chance(0.85) { 1 } else { rng.between(2, 4) }
  }

  run
}

// Round amounts make ties common. Some cases have long deadlines, and costly checks for long waits.
fn random_model(edit rng: random.Rng) -> Model {
  deadline = if rng.chance(0.25) { rng.between(14, 18) } else { rng.below(7) }
  volatility = rng.float() / 2.0
  Model {
    runs: List.filled_by(rng.below(16), _ => random_run(edit rng, deadline, volatility)),
    worth: List.filled_by(levels, _ => 1_000_000 * (rng.below(40) - 10)),
    delay: List.filled_by(deadline, _ => 250_000 * rng.below(4)),
    check: 1_000_000 * rng.below(8),
    min_runs: rng.between(1, 4),
  }
}

fn Model.plan(self) -> Plan {
  var profile = Profile.new(Scale.new([1.0, 2.0]))
  for run in @runs { profile.learn(run) }

  stakes = Stakes {
    worth: @worth.map(worth => Amount.units(worth)),
    delay: :by_step(@delay.map(cost => Amount.units(cost))),
    deadline: @delay.size,
    check_cost: Amount.units(@check),
    longest_wait: @longest_wait,
  }

  Plan.new(profile, stakes, @min_runs)
}

// Returns all the advice that was compared.
fn compare_with_model(seed: Int, longest_wait: Int? = none) -> List<Advice> {
  var rng = random.new(seed), model = random_model(edit rng), compared = List<Advice>()
  model.longest_wait = longest_wait
  plan = model.plan()
  table = "{plan}".lines()
  for step in 0..=model.delay.size {
    for level in 0..levels {
      for exploration in Exploration.all {
        expected = model.advise(step, level, exploration)
        (wait, symbol) = match expected {
          :keep_going(paying) => (some(paying.steps), "{paying.steps}")
          :explore => (some(1), "")
          :stop(reason) => (none, if reason == :too_little_evidence { "?" } else { "." })
        }

        var run = Run.new(plan, exploration)
        advice = run.report(step, F64(level))
        expect advice == expected and advice.wait() == wait
        expect run.next_check == wait.map(steps => step + steps)
        if exploration == :off { expect table[step + 1].words().get(level + 1) == symbol }
        if exploration != :throughout { compared.push(advice) }
      }
    }
  }

  compared
}

test "advice and the printed table agree with the model" (seed: u32) {
  _ = compare_with_model(seed)
}

type ShortWait = Int where 1 <= it <= 5

test "they agree with a longest wait too, and no wait is above it" (seed: u32, longest: ShortWait) {
  expect compare_with_model(seed, longest).all(advice => (advice.wait() else 0) <= longest)
}

// The printed table, and the advice at every place for every kind of exploration.
fn every_answer(plan: Plan) -> (Text, List<Advice>) {
  var advice = List<Advice>()
  for step in 0..=plan.stakes.deadline {
    for level in 0..levels {
      for exploration in Exploration.all { advice.push(plan.advise(step, F64(level), exploration)) }
    }
  }

  ("{plan}", advice)
}

test "a longest wait that's at least the deadline changes no answer" (seed: u32) {
  var rng = random.new(seed), model = random_model(edit rng)
  without = every_answer(model.plan())
  for longest in [max(model.delay.size, 1), model.delay.size + 1, Int.max_value()] {
    model.longest_wait = longest
    expect every_answer(model.plan()) == without
  }
}

test "the model's cases reach every kind of advice, and long waits" {
  set_time_limit(120s)
  var compared = List<Advice>()
  for seed in 0..140 { compared.append(compare_with_model(seed)) }
  expect compared.has(:explore) and Reason.all.all(reason => compared.has(:stop(reason)))
  expect compared.any(advice => (advice.wait() else 0) > 12)
}

test "runs that are stopped never change the advice from where they stopped, or later" (seed: u32) {
  var rng = random.new(seed), model = random_model(edit rng)
  model.longest_wait = each(none, 2)
  before = model.plan()
  stop = rng.below(model.delay.size + 1)
  for _ in 0..30 {
    model.runs.push(random_run(edit rng, model.delay.size, 0.1).filter(seen => seen.step <= stop))
  }

  after = model.plan()
  for step in stop..=model.delay.size {
    for level in 0..levels {
      for exploration in Exploration.all {
        was = before.advise(step, F64(level), exploration)
        now = after.advise(step, F64(level), exploration)
        if exploration == :where_unsure and not model.is_open(step, level) {
          // They may open or settle an earlier place, for whose sake a run explores here.
          allowed = [:explore, before.advise(step, F64(level), :off)]
          expect allowed.has(was) and allowed.has(now)
        } else {
          expect now == was
        }
      }
    }
  }
}

test "a refusal says what's wrong" {
  expect "{QualityError.not_a_number}" == "a quality or a boundary is NaN"
  expect "{QualityError.boundary_out_of_order(2)}" == "boundary 2 isn't above the one before it"
  expect "{OutOfOrder { step: 3, previous: 5 }}"
    == "step 3 isn't after the previous checkpoint, at step 5"
  expect "{StakesError.worth_count(3, 2)}" == "each of 2 levels needs a worth, but there are 3"
  expect "{StakesError.delay_count(3, 4)}" == "each of 4 steps needs a cost, but there are 3"
  expect "{StakesError.deadline_too_far(10_001, 10_000)}"
    == "a deadline of 10001 steps is over the limit of 10000 steps, so use longer steps"
  expect "{StakesError.wait_too_short(0)}" == "a longest wait has to be at least 1 step, but it's 0"
}

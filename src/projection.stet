// Models the time error during a holdover, and finds when it will exceed the budget.
//
// The arithmetic is exact. A correction has six decimals of ppb, so a correction times a count of
// nanoseconds is in units of 10^-15 ns, and errors are kept in those units.
import big
import ./sample { Correction, Instant, Ppb, Sample }

part proofs/projection

const ns_per_second = 1_000_000_000
pub const ns_per_day = 86_400 * ns_per_second
const units_per_ns = 1_000_000_000_000_000

// The last whole second that a timestamp can name, in the year 2262.
const final_second = 9_223_372_036

pub type Budget = Int where it >= 0, "can't be negative"
pub type Aging = Ppb where it >= 0, "is a size, so leave out its sign"
pub type Second = Int where 0 <= it <= final_second

pub data Model { budget_ns: Budget, aging_per_day: Aging }

// The correction that the oscillator needed, `lag_ns` before the last lock.
pub data Baseline { frequency: Correction, lag_ns: Lag }

// A baseline is a mean over 12 hours at most.
pub type Lag = Int where 0 <= it <= ns_per_day / 2

// Without a mean, the last locked sample is its own baseline.
pub fn Baseline.of(locked: Sample) -> Baseline {
  Baseline { frequency: locked.correction, lag_ns: 0 }
}

pub type Deadline =
  | at(Second)
  | at_start  // The last locked sample's own offset was over the budget.
  | unlimited

// The highest timestamp of a holdover. `coasted` is the samples that came after `locked`.
pub spec fn furthest_time(locked: Sample, coasted: [Sample]) -> Int {
  claim result >= locked.time and every sample in coasted { result >= sample.time }

  last = coasted.last() else return locked.time
  max(furthest_time(locked, coasted[..coasted.size - 1]), last.time)
}

// Whether any of these is dated before the one just before it.
pub spec fn goes_back(samples: [Sample]) -> Bool {
  any index in 1..samples.size { samples[index].time < samples[index - 1].time }
}

// The model, as README.md gives it. This is the error at `time` apart from aging. Each correction
// lasts until the next sample, even the locked one, and one that's dated too early takes effect
// from the highest timestamp before it.
pub spec fn phase_error(baseline: Baseline, locked: Sample, coasted: [Sample], time: Int) -> Int {
  since = furthest_time(locked, coasted)
  straying = ((coasted.last() else locked).correction.units - baseline.frequency.units).abs()
  if coasted.is_empty() {
    return locked.offset_ns.abs() * 1_000_000_000_000_000 + straying * max(time - since, 0)
  }

  earlier = coasted[..coasted.size - 1]
  if time <= since { return phase_error(baseline, locked, earlier, time) }
  phase_error(baseline, locked, earlier, since) + straying * (time - since)
}

// Whether error + aging * (elapsed² / 2 + lag * elapsed) <= budget, multiplied out so that nothing
// rounds.
pub spec fn fits(model: Model, baseline: Baseline, error: Int, elapsed: Int) -> Bool {
  opaque
  two_days = 2 * 24 * 60 * 60 * 1_000_000_000
  error * two_days + model.aging_per_day.units * (elapsed * elapsed + 2 * baseline.lag_ns * elapsed)
    <= model.budget_ns * 1_000_000_000_000_000 * two_days
}

pub spec fn Projection.is_modeled_within(self, time: Int) -> Bool {
  error = phase_error(@baseline, @locked, @coasted, time)
  fits(@model, @baseline, error, max(time - @locked.time, 0))
}

// Whether that's so at every nanosecond up to `end`, and up to every timestamp so far.
pub spec fn Projection.is_modeled_within_until(self, end: Int) -> Bool {
  every time in 0..=max(end, furthest_time(@locked, @coasted)) { @is_modeled_within(time) }
}

// The error apart from aging was `accrued` at `since`, and grows by `drift` each nanosecond after.
type Ramp { since: Instant, accrued: Accrued, drift: Drift }

// These hold any Int of nanoseconds, and the distance between any two corrections.
type Accrued = i128 where 0 <= it <= 10_000_000_000_000_000_000_000_000_000_000_000
type Drift = Int where 0 <= it <= 2 * units_per_ns

fn Baseline.straying(self, sample: Sample) -> Drift {
  (sample.correction.units - @frequency.units).abs()
}

fn Ramp.error_at(self, time: Instant) -> i128 { @accrued + i128(@drift) * max(time - @since, 0) }

// A holdover may last for weeks, so one Ramp stands in for all of its samples.
pub type Projection {
  pub readonly model: Model,
  pub readonly baseline: Baseline,
  pub readonly locked: Sample,
  pub readonly coasted: ProofOnly<List<Sample>> = proof_only([]),
  furthest: Instant,
  has_gone_back: Bool = false,
  ramp: Ramp,
}
  claim @furthest == furthest_time(@locked, @coasted)
  claim @has_gone_back == goes_back([@locked] + @coasted)
  claim if not @has_gone_back { @furthest == (@coasted.last() else @locked).time }
  claim @ramp.stands_for(@model, @baseline, @locked, @coasted)

pub fn Projection.new(model: Model, baseline: Baseline, locked: Sample) -> Projection {
  claim result.model == model and result.baseline == baseline
  claim result.locked == locked and result.coasted.size == 0

  accrued = i128(locked.offset_ns).abs() * units_per_ns
  ramp = Ramp { since: locked.time, accrued, drift: baseline.straying(locked) }
  Projection { model, baseline, locked, furthest: locked.time, ramp }
}

// Takes in the holdover's next sample.
pub fn Projection.coast(edit self, sample: Sample) {
  claim @model == old @model and @baseline == old @baseline
  claim @locked == old @locked and @coasted == old @coasted + [sample]

  // No sample rewrites the past, so none gives back a budget that was spent.
  claim every time: Instant {
    if time <= old @furthest {
      @is_modeled_within(time) == (old self).is_modeled_within(time)
    }
  }

  spec before = self
  time = max(sample.time, @furthest)

  // Once the budget is spent, the deadline is in the past, and no correction can move it.
  if @is_within_budget(time) {
    @ramp = Ramp { since: time, accrued: @ramp.error_at(time), drift: @baseline.straying(sample) }
  }

  @coasted = proof_only(@coasted + [sample])
  if sample.time < @furthest { @has_gone_back = true }
  @furthest = time
  proof coasting_keeps_ramp_true(before, sample, @ramp)
}

fn Projection.is_within_budget(self, time: Instant) -> Bool {
  claim result == @is_ramp_within(time)
  claim result == @is_modeled_within(time)

  spare = i128(@model.budget_ns) * units_per_ns - @ramp.error_at(time)
  elapsed = max(time - @locked.time, 0)
  exposure = i128(elapsed) * elapsed + 2 * i128(@baseline.lag_ns) * elapsed
  aged = big.Integer.from_i128(exposure).mul_int(@model.aging_per_day.units)
  aged.compare(big.Integer.from_i128(spare).mul_int(2 * ns_per_day)) <= 0
}

// Whether the holdover that this lock ends kept its budget. Time that a clock repeats adds no
// error, so after a step back the model can only say that it didn't, and otherwise this is none.
pub fn Projection.verdict(self, lock: Sample) -> Bool? {
  if not @is_kept_until(lock.time) { return false }
  if @has_gone_back or lock.time < @furthest { none } else { true }
}

// A servo may step its clock back as it locks, so `end` needn't be the highest timestamp.
fn Projection.is_kept_until(self, end: Instant) -> Bool {
  claim result == @is_modeled_within_until(end)

  last = max(end, @furthest)
  prove every time in 0..=last {
    if @is_ramp_within(last) { @is_ramp_within(time) }
  } by {
    error_never_shrinks(self, time, last)
  }

  @is_within_budget(last)
}

// The error never shrinks, so a binary search finds the last second that's within budget.
pub fn Projection.deadline(self) -> Deadline {
  // Every second up to the deadline is within budget, and none after it is.
  claim every second in 0..=final_second {
    @is_modeled_within(second * 1_000_000_000) == match result {
      :at(last) => second <= last
      :at_start => false
      :unlimited => true
    }
  }

  // So there's a second just after it, which is over budget.
  claim if result is :at(last) {
    last < final_second and not @is_modeled_within((last + 1) * 1_000_000_000)
  }

  prove every a: Int, b: Int {
    if a <= b and @is_ramp_within(b) { @is_ramp_within(a) }
  }

  if not @is_within_budget(0) { return :at_start }
  if @is_within_budget(final_second * ns_per_second) { return :unlimited }

  var within: Second = 0, beyond: Second = final_second
  while beyond - within > 1 {
    invariant @is_ramp_within(within * ns_per_second)
    invariant not @is_ramp_within(beyond * ns_per_second)

    middle = (within + beyond) / 2
    if @is_within_budget(middle * ns_per_second) { within = middle } else { beyond = middle }
  }

  :at(within)
}

// More aging never puts the deadline later.
pub proof fn aging_only_costs_time(slower: Projection, faster: Projection) {
  require faster.model.budget_ns == slower.model.budget_ns
  require faster.model.aging_per_day >= slower.model.aging_per_day
  require faster.baseline == slower.baseline
  require faster.locked == slower.locked and faster.coasted == slower.coasted
  claim every time: Int {
    if faster.is_modeled_within(time) { slower.is_modeled_within(time) }
  }
}

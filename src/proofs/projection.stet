// Why a Ramp can stand in for all of a holdover's samples.
part of projection

spec fn Ramp.exact_error(self, time: Int) -> Int { @accrued + @drift * max(time - @since, 0) }

spec fn Projection.is_ramp_within(self, time: Int) -> Bool {
  fits(@model, @baseline, @ramp.exact_error(time), max(time - @locked.time, 0))
}

spec fn Ramp.agrees_at(
  self,
  model: Model,
  baseline: Baseline,
  locked: Sample,
  coasted: [Sample],
  time: Int,
) -> Bool {
  elapsed = max(time - locked.time, 0)
  fits(model, baseline, phase_error(baseline, locked, coasted, time), elapsed)
    == fits(model, baseline, @exact_error(time), elapsed)
}

// The ramp agrees with the model on when the budget is kept. Until the budget is spent, it also has
// the exact error from the highest timestamp on.
spec fn Ramp.stands_for(
  self,
  model: Model,
  baseline: Baseline,
  locked: Sample,
  coasted: [Sample],
) -> Bool {
  furthest = furthest_time(locked, coasted)
  @since <= furthest
    and (every time: Int { @agrees_at(model, baseline, locked, coasted, time) })
    and if fits(model, baseline, @exact_error(furthest), max(furthest - locked.time, 0)) {
      every time: Int {
        if time >= furthest {
          phase_error(baseline, locked, coasted, time) == @exact_error(time)
        }
      }
    }
}

proof fn less_fits(
  model: Model,
  baseline: Baseline,
  error: Int,
  elapsed: Int,
  more_error: Int,
  more_elapsed: Int,
) {
  require error <= more_error, 0 <= elapsed <= more_elapsed
  claim if fits(model, baseline, more_error, more_elapsed) { fits(model, baseline, error, elapsed) }
}

proof fn error_never_shrinks(projection: Projection, early: Int, late: Int) {
  claim if early <= late and projection.is_ramp_within(late) { projection.is_ramp_within(early) }
}

proof fn coasting_keeps_ramp_true(before: Projection, sample: Sample, ramp: Ramp) {
  require if before.is_ramp_within(max(sample.time, before.furthest)) {
    ramp.since == max(sample.time, before.furthest)
      and ramp.accrued == before.ramp.exact_error(ramp.since)
      and ramp.drift == (sample.correction.units - before.baseline.frequency.units).abs()
  } else {
    ramp == before.ramp
  }

  claim ramp.stands_for(before.model, before.baseline, before.locked, before.coasted + [sample])

  model = before.model
  baseline = before.baseline
  locked = before.locked
  coasted = before.coasted + [sample]
  since = max(sample.time, before.furthest)
  so_far = phase_error(baseline, locked, before.coasted, since)
  elapsed = max(since - locked.time, 0)
  prove coasted[..coasted.size - 1] == before.coasted
  prove furthest_time(locked, coasted) == since
  prove before.ramp.stands_for(model, baseline, locked, before.coasted)
  error_never_shrinks(before, before.furthest, since)

  // A sample doesn't change the past.
  prove every time: Int {
    if time <= since {
      phase_error(baseline, locked, coasted, time)
        == phase_error(baseline, locked, before.coasted, time)
    }
  }

  if before.is_ramp_within(since) {
    // The new ramp is exact from here on, and every earlier time was within budget.
    prove so_far == ramp.accrued
    prove every time: Int { ramp.agrees_at(model, baseline, locked, coasted, time) } by {
      if time <= since {
        less_fits(model, baseline, so_far, max(time - locked.time, 0), so_far, elapsed)
      }
    }
  } else {
    // The budget is spent in both, and stays spent.
    prove before.ramp.agrees_at(model, baseline, locked, before.coasted, since)
    prove every time: Int { ramp.agrees_at(model, baseline, locked, coasted, time) } by {
      if time > since {
        error = phase_error(baseline, locked, coasted, time)
        less_fits(model, baseline, so_far, elapsed, error, max(time - locked.time, 0))
        error_never_shrinks(before, since, time)
      }
    }
  }
}

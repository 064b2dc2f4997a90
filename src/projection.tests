const start = 1_799_316_000

fn at_ms(ms: Int) -> Instant { start * 1_000_000_000 + ms * 1_000_000 }

fn locked_at(ms: Int, offset_ns: Int = 0) -> Sample {
  Sample { time: at_ms(ms), state: :locked, offset_ns, correction: 4000 }
}

fn coasting_at(ms: Int, correction: Correction) -> Sample {
  Sample { time: at_ms(ms), state: :holdover, offset_ns: 999_999, correction }
}

fn deadline_of(budget_ns: Budget, aging: Aging, locked: Sample, coasted: [Sample]) -> Deadline {
  deadline_from(Baseline.of(locked), Model { budget_ns, aging_per_day: aging }, locked, coasted)
}

fn deadline_from(baseline: Baseline, model: Model, locked: Sample, coasted: [Sample]) -> Deadline {
  var projection = Projection.new(model, baseline, locked)
  for sample in coasted { projection.coast(sample) }
  projection.deadline()
}

test "1 ppb a day of aging comes to 43,200 ns in a day, and reaching the budget is within it" {
  expect deadline_of(43_200, 1, locked_at(0), []) == :at(start + 86_400)
  expect deadline_of(43_199, 1, locked_at(0), []) == :at(start + 86_398)
  expect deadline_of(43_300, 1, locked_at(0, each(100, -100)), []) == :at(start + 86_400)
}

test "the deadline is a whole second of the clock, even if the start isn't" {
  expect deadline_of(43_200, 1, locked_at(999), []) == :at(start + 86_400)
  expect deadline_of(0, 1, locked_at(500), []) == :at(start)
}

test "straying from the last locked frequency adds error, in either direction" {
  strayed = coasting_at(10_000, each(Ppb(4002), Ppb(3998)))
  expect deadline_of(100, 0, locked_at(0), [strayed]) == :at(start + 60)
  expect deadline_of(100, 0, locked_at(0), [strayed, coasting_at(20_000, 4001)]) == :at(start + 100)
  expect deadline_of(100, 0, locked_at(0), [strayed, coasting_at(20_000, 4000)]) == :unlimited
}

test "a deadline that has passed stays where it was" {
  coasted = [coasting_at(0, 4002), coasting_at(51_000, 4000), coasting_at(52_000, 9000)]
  expect deadline_of(100, 0, locked_at(0), coasted) == :at(start + 50)
}

test "an offset that's over budget leaves no time at all" {
  expect deadline_of(100, 0, locked_at(0, each(101, Int.min_value())), []) == :at_start
}

test "a sample that's dated too early takes effect from the one before it" {
  coasted = [coasting_at(10_000, 4001), coasting_at(-5_000, 4002)]
  expect deadline_of(100, 0, locked_at(0), coasted) == :at(start + 60)
}

test "a step back takes effect from the highest timestamp, even one that's beyond the deadline" {
  // If the last sample took effect from its own time, it would move the deadline to 55 s, or away.
  stepped = coasting_at(10_000, each(Ppb(4002), Ppb(4000)))
  coasted = [coasting_at(0, 4001), coasting_at(each(200_000, 1 << 40), 4001), stepped]
  expect deadline_of(100, 0, locked_at(0), coasted) == :at(start + 100)
}

test "straying is measured from the baseline, and the last locked correction strays too" {
  baseline = Baseline { frequency: each(Ppb(4002), Ppb(3998)), lag_ns: 0 }
  model = Model { budget_ns: 100, aging_per_day: 0 }
  expect deadline_from(baseline, model, locked_at(0), [coasting_at(0, 4000)]) == :at(start + 50)
  for (ms, deadline) in [(50_000, Deadline.unlimited), (50_001, Deadline.at(start + 50))] {
    settled = coasting_at(ms, baseline.frequency)
    expect deadline_from(baseline, model, locked_at(0), [settled]) == deadline
  }
}

test "the oscillator has been aging since the baseline's own time" {
  // At 1 ppb a second, 20 s come to 20 * 20 / 2 + 50 * 20 ns.
  model = Model { budget_ns: 1200, aging_per_day: 86_400 }
  for (lag_ns, seconds) in [(50_000_000_000, 20), (50_000_000_001, 19)] {
    baseline = Baseline { frequency: 4000, lag_ns }
    expect deadline_from(baseline, model, locked_at(0), []) == :at(start + seconds)
  }
}

test "no input overflows" (
  model: Model,
  baseline: Baseline,
  locked: Sample,
  coasted: List<Sample>,
) {
  _ = deadline_of(model.budget_ns, model.aging_per_day, locked, coasted)
  _ = deadline_from(baseline, model, locked, coasted)
}

// Each step moves the clock by some quarters of a second, either way, and then strays by some whole
// ppb. The locked sample strays from the baseline too, which is some quarters older.
test "agrees with adding up the error a quarter of a second at a time" (
  budget: u8,
  aging: u8,
  offset: i8,
  locked_straying: i8,
  lag: u8,
  steps: List<(i8, i8)>,
) {
  var coasted = List<Sample>(), straying_from = Map<Int, Int>(), quarter = 0, furthest = 0
  for (wait, straying) in steps {
    quarter += wait
    furthest = max(furthest, quarter)
    coasted.push(coasting_at(quarter * 250, Ppb(4000 + Int(straying) % 5)))
    straying_from[furthest] = (Int(straying) % 5).abs()
  }

  // An aging of 5,400 ppb a day adds (q * q + 2 * lag * q) / 512 ns in q quarters.
  rate = 1 + Int(aging) % 4
  var expected = Deadline.at_start, error = Int(offset).abs() * 512, now = 0
  var straying = (Int(locked_straying) % 5).abs()
  while error + rate * (now * now + 2 * Int(lag) * now) <= Int(budget) * 512 {
    expected = :at(start + now / 4)
    straying = straying_from.get(now) else straying
    error += straying * 128
    now += 1
  }

  baseline = Baseline { frequency: 4000, lag_ns: Int(lag) * 250_000_000 }
  model = Model { budget_ns: budget, aging_per_day: Ppb(5400 * rate) }
  locked = Sample { ..locked_at(0, offset), correction: Ppb(4000 + Int(locked_straying) % 5) }
  expect deadline_from(baseline, model, locked, coasted) == expected
}

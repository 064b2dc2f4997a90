import random
import ./sample { Correction, Ppb, State }

fn at(second: Int) -> Instant { second * 1_000_000_000 }

// With no aging, straying by 1 ppb uses up this budget in 100 s.
fn new_watchdog() -> Watchdog { Watchdog.new(Model { budget_ns: 100, aging_per_day: 0 }) }

fn Watchdog.see(edit self, second: Int, state: State, correction: Correction = 0) -> Event? {
  @observe(Sample { time: at(second), state, offset_ns: 0, correction })
}

test "a holdover runs from the last locked sample to the next one" {
  var watchdog = new_watchdog()
  expect watchdog.see(1, :locked) is none and watchdog.see(2, :locked) is none
  expect watchdog.see(9, each(State.holdover, State.unlocked)) == :started(at(2), none)
  expect watchdog.see(10, :holdover) is none and watchdog.see(11, :unlocked) is none
  expect watchdog.see(12, :locked)
    == :ended(Ending { start: at(2), end: at(12), kept_budget: true, cleared: none })
  expect watchdog.see(13, :holdover) == :started(at(12), none)
}

test "a holdover that's under way when the logs begin has no start" {
  var watchdog = new_watchdog()
  expect watchdog.see(5, :holdover) == :started(none, none)
  expect watchdog.refresh() is none
  expect watchdog.see(6, :locked)
    == :ended(Ending { start: none, end: at(6), kept_budget: none, cleared: none })
}

test "the last locked sample counts even if the clock was stepped back" {
  var watchdog = new_watchdog()
  expect watchdog.see(50, :locked) is none and watchdog.see(20, :locked) is none
  expect watchdog.see(21, :holdover) == :started(at(20), none)
}

test "the deadline is announced at first, and again whenever a sample moves it" {
  var watchdog = new_watchdog()
  _ = watchdog.see(10, :locked, 7)
  expect watchdog.refresh() is none
  _ = watchdog.see(11, :holdover, 8)
  expect watchdog.refresh() == :at(111)
  _ = watchdog.see(12, :holdover, 8)
  expect watchdog.refresh() is none
  _ = watchdog.see(21, :holdover, 9)
  expect watchdog.refresh() == :at(66)
  expect watchdog.see(67, :locked)
    == :ended(Ending { start: at(10), end: at(67), kept_budget: false, cleared: none })
  expect watchdog.refresh() is none
}

test "the budget is kept to its last nanosecond, and a lock that steps back can't restore it" {
  cases: List<(Instant, Instant, Bool?)> = [
    (at(1), at(100), true),
    (at(1), at(100) + 1, false),
    (at(100), at(100), true),
    (at(100), at(100) - 1, none),
    (at(100), at(50), none),
    (at(100) + 1, at(50), false),
  ]
  for (coasted_to, locked_at, kept) in cases {
    var watchdog = new_watchdog()
    _ = watchdog.see(0, :locked)
    _ = watchdog.see(0, :holdover, 1)
    _ = watchdog.observe(Sample { time: coasted_to, state: :holdover, offset_ns: 0, correction: 1 })
    expect watchdog.observe(Sample { time: locked_at, state: :locked, offset_ns: 0, correction: 0 })
      == :ended(Ending { start: 0, end: locked_at, kept_budget: kept, cleared: none })
  }
}

test "a step back makes the budget unknown even if it's made up, but only in that holdover" {
  var watchdog = new_watchdog()
  _ = watchdog.see(10, :locked)
  if each(false, true) { _ = watchdog.see(11, :holdover) }
  _ = watchdog.see(9, :holdover)
  _ = watchdog.see(12, :holdover)
  expect watchdog.see(13, :locked) is some(:ended(Ending { kept_budget: none, .. }))

  _ = watchdog.see(5, :locked)
  _ = watchdog.see(6, :holdover)
  expect watchdog.see(7, :locked) is some(:ended(Ending { kept_budget: some(true), .. }))
}

fn Watchdog.check_at(edit self, second: Int) -> Alert? {
  @escalate(Moment.from_seconds(second), 30s)
}

test "each alert is raised once, and only a lock clears it" {
  var watchdog = new_watchdog()
  _ = watchdog.see(0, :locked)
  expect watchdog.check_at(500) is none
  _ = watchdog.see(0, :holdover, 1)
  expect watchdog.check_at(69) is none
  expect watchdog.check_at(70) == :near and watchdog.check_at(71) is none
  expect watchdog.check_at(101) == :passed and watchdog.check_at(102) is none
  _ = watchdog.see(103, :unlocked)
  expect watchdog.check_at(0) is none and watchdog.alert() == :passed
  expect watchdog.see(104, :locked) is some(:ended(Ending { cleared: some(:passed), .. }))
  expect watchdog.check_at(105) is none and watchdog.alert() is none

  // The next holdover has alerts of its own.
  _ = watchdog.see(106, :holdover, 1)
  expect watchdog.check_at(106) is none and watchdog.check_at(176) == :near
}

test "the deadline has passed from the first moment after it, with or without a near alert" {
  var watchdog = new_watchdog()
  _ = watchdog.see(0, :locked)
  _ = watchdog.see(0, :holdover, 1)
  if each(true, false) {
    expect watchdog.check_at(100) == :near and watchdog.check_at(100) is none
  }

  expect watchdog.escalate(Moment.from_seconds(100) + 1us, 30s) == :passed
}

test "an alert stays up when the deadline moves away" {
  var watchdog = new_watchdog()
  _ = watchdog.see(0, :locked)
  _ = watchdog.see(0, :holdover, 1)
  expect watchdog.check_at(80) == :near
  _ = watchdog.see(81, :holdover, 0)
  expect watchdog.refresh() == :unlimited
  expect watchdog.check_at(81) is none and watchdog.alert() == :near
}

test "the alerts start afresh after either one, from a whole notice on, any number of times" {
  var watchdog = new_watchdog()
  _ = watchdog.see(0, :locked)
  for round in 0..3 {
    // The logs lag behind the checks, so even a deadline that has passed can move away.
    _ = watchdog.see(0, :holdover, 1)
    expect watchdog.check_at(70) == :near
    last = if round == 1 { 101 } else { 70 }
    if round == 1 { expect watchdog.check_at(last) == :passed }

    _ = watchdog.see(0, :holdover, 0)
    expect watchdog.escalate(Moment.from_seconds(last + 30) - 1us, 30s) is none
    var too_soon = copy watchdog
    _ = too_soon.see(0, :holdover, 1)
    expect too_soon.check_at(70) is none
    expect watchdog.check_at(last + 30) is none and watchdog.alert() is not none
  }

  expect watchdog.see(1, :locked) is some(:ended(Ending { cleared: some(:near), .. }))
}

test "a holdover that can't be projected raises an alert at once" {
  var watchdog = new_watchdog()
  _ = watchdog.see(0, :holdover)
  expect watchdog.check_at(0) == :no_deadline and watchdog.check_at(1) is none
}

type Straying = Int where 0 <= it <= 3
type Pause = Int where 0 <= it <= 20

// A sample, and then a check. The host's clock may be a minute ahead for it, and then be put right.
data Round { seconds_later: Pause, straying: Straying, is_host_ahead: Bool }

test "alerts start afresh just when the deadline is far off, a notice or more after the last one" (
  rounds: List<Round>,
) {
  var watchdog = new_watchdog(), second = 0, alerts = List<Alert>()
  _ = watchdog.see(0, :locked)

  // The alerts since the last fresh start, and the checks from the last alert on.
  var used = List<Alert>(), checks = List<Int>()
  for round in rounds {
    second += round.seconds_later
    _ = watchdog.see(second, :holdover, Ppb(round.straying.pow(2)))
    now = second + if round.is_host_ahead { 60 } else { 0 }
    left = if watchdog.deadline() is some(:at(deadline)) { deadline - now } else { 1000 }
    if left > 30 and checks.any(earlier => now - earlier >= 30) { used.clear() }

    due: Alert = if left < 0 { :passed } else { :near }
    is_raised = left <= 30 and not used.has(due) and not used.has(:passed)
    expect watchdog.check_at(now) == if is_raised { due } else { none }
    if is_raised {
      alerts.push(due)
      used.push(due)
      checks.clear()
    }

    checks.push(now)
    expect watchdog.alert() == alerts.last()
  }
}

// A slow, plain version of a window: its mean correction, its mean time, and whether it's thin.
fn plain_window(samples: [Sample], end: Int, length_ns: Int) -> (Int, Int, Bool)? {
  var held = List<Sample>()
  for index, sample in samples {
    if index > 0 and sample.time < samples[index - 1].time { held.clear() }
    if sample.state == :locked and end - length_ns < sample.time <= end { held.push(sample) }
  }

  spread = (try held.last()).time - held[0].time
  mean = Ppb.units(held.sum(lock => lock.correction.units)).div(held.size, :half_up)
  (mean.units, held.sum(lock => lock.time) / held.size, 2 * spread < length_ns)
}

fn plain_measured_aging(samples: [Sample], end: Int, length_ns: Int) -> Int? {
  (mean, time, is_thin) = try plain_window(samples, end, length_ns)
  (mean_before, time_before, was_thin) = try plain_window(samples, end - at(86_400), length_ns)
  if is_thin or was_thin { return none }
  (mean - mean_before).abs().mul_div(at(86_400), time - time_before, :ceiling)
}

type Hours = Int where 1 <= it <= 12

// The samples are about an hour apart, and a few of them step back or aren't locked. There are
// enough that most runs get past their first day.
test "a holdover is projected from what was learned, and never later for learning the aging" (
  hours: Hours,
  own: u16,
  seed: Int,
) {
  model = Model { budget_ns: 5000, aging_per_day: Ppb.units(Int(own) * 10) }
  length_ns = at(hours * 3600)
  var learning = Watchdog.new(model, Averaging { length: hours * 1h, learns_aging: true })
  var averaging = Watchdog.new(model, Averaging { length: hours * 1h })
  var rng = random.new(seed), samples = List<Sample>(), second = 1_000_000
  for _ in 0..120 {
    second += if rng.below(60) == 0 { -1800 } else { 1800 * rng.below(4) }
    state: State = if rng.below(4) == 0 { :holdover } else { :locked }
    correction = Ppb.units(rng.below(2_000_000) - 1_000_000)
    sample = Sample { time: at(second), state, offset_ns: 0, correction }
    _ = averaging.observe(sample)
    if learning.observe(sample) is some(:started(some(start), some(learned))) {
      (mean, mean_time, _) = plain_window(samples, start, length_ns) else panic("it has a lock")
      measured = plain_measured_aging(samples, start, length_ns).map(units => Ppb.units(units))
      expect learned.measurement
        == if measured is some(aging) { :measured(aging) } else { :unknown }

      aging_per_day = max(measured else 0, model.aging_per_day)
      baseline = Baseline { frequency: Ppb.units(mean), lag_ns: start - mean_time }
      locked = samples[samples.size - 1]
      var expected = Projection.new(Model { ..model, aging_per_day }, baseline, locked)
      expected.coast(sample)
      expect learning.deadline() == expected.deadline()
    }

    if averaging.deadline() is some(:at(by_estimate)) {
      expect learning.deadline() is some(:at(by_learning)) and by_learning <= by_estimate
    }

    samples.push(sample)
  }
}

import ./sample { State }

fn History.see(edit self, time: Instant, correction: Correction = 0, state: State = :locked) {
  @add(Sample { time, state, offset_ns: 0, correction })
}

test "a window holds the locks that are later than its beginning, up to its end" {
  var history = History.new(reach_ns: 100)
  for time in 10..=20 { history.see(time, Ppb(time)) }
  history.see(20, 9000, each(State.holdover, State.unlocked))
  expect history.window(20, 4)
    == Window { samples: 4, mean_correction: 18.5, mean_time: 18, is_thin: false }
  expect history.window(10, 4)
    == Window { samples: 1, mean_correction: 10, mean_time: 10, is_thin: true }
  expect history.window(each(9, -5, 24), 4) is none
}

test "a mean that's a tie is rounded away from zero" {
  sign = each(1, -1)
  var history = History.new(reach_ns: 100)
  for units in [2, 3] { history.see(1, Ppb.units(sign * units)) }
  expect history.window(1, 1)?.mean_correction == Ppb.units(sign * 3)
  history.see(1, Ppb.units(sign * 2))
  expect history.window(1, 1)?.mean_correction == Ppb.units(sign * 2)
}

test "a window is thin until its samples are half its length apart" {
  var history = History.new(reach_ns: 100)
  for time in [10, 15] { history.see(time) }
  expect history.window(15, 10)?.is_thin == false and history.window(15, 11)?.is_thin == true
}

test "a step back in any state drops the locks before it, and a repeated timestamp doesn't" {
  var history = History.new(reach_ns: 100)
  for time in [10, 20, 20] { history.see(time) }
  expect history.window(20, 100)?.samples == 3
  state = each(State.all)
  history.see(19, 0, state)
  history.see(21)
  expect history.window(21, 100)?.samples == if state == :locked { 2 } else { 1 }
}

test "memory goes by the reach, even if the clock sticks" {
  var history = History.new(reach_ns: 100)
  for time in 0..1000 { history.see(time) }
  for _ in 0..1000 { history.see(999) }
  expect history.marks.size == 100 and history.window(999, 100)?.samples == 1100
}

test "the largest timestamps and corrections don't overflow" {
  var history = History.new(reach_ns: 100)
  correction = each(Ppb(1_000_000_000), Ppb(-1_000_000_000))
  for _ in 0..10_000 { history.see(Int.max_value(), correction) }
  expect history.window(Int.max_value(), 100) == Window {
    samples: 10_000,
    mean_correction: correction,
    mean_time: Int.max_value(),
    is_thin: true,
  }
}

type Wait = Int where -1 <= it <= 6
type Length = Int where 1 <= it <= 12

test "agrees with adding up each window" (length: Length, steps: List<(Wait, Bool, i8)>) {
  var history = History.new(reach_ns: length + 8), time = 1000, locks = List<(Int, Int)>()
  for (wait, is_locked, units) in steps {
    time += wait
    history.see(time, Ppb.units(units), if is_locked { :locked } else { :holdover })
    if wait < 0 { locks.clear() }
    if is_locked { locks.push((time, units)) }

    for end in time - 8..=time {
      held = locks.filter(lock => end - length < lock.0 <= end)
      if held.is_empty() {
        expect history.window(end, length) is none
        continue
      }

      total = held.sum(lock => lock.1)
      expect history.window(end, length) == Window {
        samples: held.size,
        mean_correction: Ppb.units(
          total.sign() * ((2 * total.abs() + held.size) / (2 * held.size))
        ),
        mean_time: held.sum(lock => lock.0) / held.size,
        is_thin: 2 * (held[held.size - 1].0 - held[0].0) < length,
      }
    }
  }
}

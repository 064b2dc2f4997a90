import ./sample { State }

fn at(second: Int) -> Instant { second * 1_000_000_000 }

fn Watchdog.see(edit self, second: Int, state: State) -> Event? {
  @observe(Sample { time: at(second), state, offset_ns: 0, correction: 0 })
}

test "a holdover runs from the last locked sample to the next one" {
  var watchdog = Watchdog.new()
  expect watchdog.see(1, :locked) is none and watchdog.see(2, :locked) is none
  expect watchdog.see(9, each(State.holdover, State.unlocked)) == :started(at(2))
  expect watchdog.see(10, :holdover) is none and watchdog.see(11, :unlocked) is none
  expect watchdog.see(12, :locked) == :ended(Ending { start: at(2), end: at(12) })
  expect watchdog.see(13, :holdover) == :started(at(12))
}

test "a holdover that's under way when the logs begin has no start" {
  var watchdog = Watchdog.new()
  expect watchdog.see(5, :holdover) == :started(none)
  expect watchdog.see(6, :locked) == :ended(Ending { start: none, end: at(6) })
}

test "the last locked sample counts even if the clock was stepped back" {
  var watchdog = Watchdog.new()
  expect watchdog.see(50, :locked) is none and watchdog.see(20, :locked) is none
  expect watchdog.see(21, :holdover) == :started(at(20))
}

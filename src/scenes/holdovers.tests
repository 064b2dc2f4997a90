// A holdover's start, deadline and end.
import sim
import server/scenarios { start_command, wait }
import ../main { with_machine }
import ./helpers {
  append, fast_aging, line, locks, midnight, rotate_to, said, servo_log, settle, with_watchdog,
}

test "a holdover, from its start to the next lock" with scenarios {
  sim.set_max_delay(0ms)  // The seconds left are exact only if reading takes no time.
  with_watchdog(fast_aging, servo_log(locks([0])), host: :behind, process => {
    // The file changes long after the last locked sample, and the change is seen at once.
    wait(20.3s)
    append(line(20, "holdover"))
    settle()
    expect said(process).size == 2

    // Straying by 1 ppb from 22 s on, the error at 373 s is 351 + 80.5 ns.
    append(line(21, "holdover") + line(22, "holdover", 4001))
    settle()
    append(line(400, "holdover", 4001))
    settle()
    append(locks([401]))
    settle()
    expect said(process) == [
      "warn holdover started start=2100-01-01T00:00:00Z",
      "info deadline projected deadline=2100-01-01T00:14:24Z seconds_left=843",
      "info deadline projected deadline=2100-01-01T00:06:13Z seconds_left=351",
      "error alert: the deadline is near deadline=2100-01-01T00:06:13Z seconds_left=351",
      "error alert: the deadline has passed deadline=2100-01-01T00:06:13Z seconds_left=-27",
      "info holdover ended start=2100-01-01T00:00:00Z end=2100-01-01T00:06:41Z budget=exceeded",
      "info alert cleared",
    ]
  })
}

test "a holdover that begins in a new file is dated from the old one" with scenarios {
  with_watchdog(fast_aging, servo_log(locks([0])), host: :behind, process => {
    append(locks([1]))
    rotate_to(1)
    wait(30s)
    append(line(31, "holdover"))
    settle()
    expect said(process)[0] == "warn holdover started start=2100-01-01T00:00:01Z"
  })
}

test "a holdover that ended before the watchdog began is logged, but raises no alert"
    with scenarios {
  log = locks([0]) + line(900, "holdover") + locks([901])
  with_watchdog(fast_aging, servo_log(log), host: :behind, process => {
    expect said(process) == [
      "warn holdover started start=2100-01-01T00:00:00Z",
      "info holdover ended start=2100-01-01T00:00:00Z end=2100-01-01T00:15:01Z budget=exceeded",
    ]
  })
}

test "a holdover with no locked sample before it raises an alert" with scenarios {
  with_watchdog(fast_aging, servo_log(line(0, "holdover")), host: :behind, process => {
    append(locks([1]))
    settle()
    expect said(process) == [
      "warn holdover started start=unknown",
      "error alert: no locked sample to project from",
      "info holdover ended start=unknown end=2100-01-01T00:00:01Z budget=unknown",
      "info alert cleared",
    ]
  })
}

test "a budget that's already spent, or never will be, is said to be so" with scenarios {
  log = "{midnight}000000000 locked 500 4000\n" + line(1, "holdover")
  with_machine(servo_log(log), () => {
    spent = start_command("logs --budget 499 --aging 0")
    ample = start_command("logs --budget 500 --aging 0")
    settle()
    expect said(spent)[1..] == [
      "info deadline projected deadline=over budget from the start",
      "error alert: the deadline has passed deadline=over budget from the start",
    ]
    expect said(ample)[1..] == ["info deadline projected deadline=none"]
    for process in [spent, ample] { process.signal(:term) }
  })
}

// When the alerts come, and when they come again. Those that can't be written are tested in
// src/monitor.tests and test/failing_log.py.
import server/scenarios { wait }
import ./helpers {
  after_stray_correction, append, fast_aging, line, locks, projected, said, servo_log, settle,
  times_said, wait_until, with_watchdog,
}

test "the alerts come on time even if the daemon stops logging" with scenarios {
  with_watchdog(fast_aging, servo_log(locks([0]) + line(1, "holdover")), host: :behind, process => {
    wait(262s)
    expect times_said(process, "alert") == 0
    wait(2s)
    expect times_said(process, "the deadline is near") == 1
    wait(598s)
    expect times_said(process, "alert") == 1
    wait(3s)
    expect times_said(process, "the deadline has passed") == 1 and times_said(process, "alert") == 2
  })
}

test "the alerts come on time if the servo's clock is behind the host's" with scenarios {
  with_watchdog(fast_aging, servo_log(""), host: :behind, process => {
    // By the host's clock, which keeps running, the holdover is 200 s old.
    start = Clock.now().seconds() - 200
    append("{start}000000000 locked 0 0\n{start + 1}000000000 holdover 0 0\n")
    wait(62s)
    expect times_said(process, "alert") == 0
    wait(3s)
    expect times_said(process, "the deadline is near") == 1
  })
}

test "stale logs are judged by the host's clock" with scenarios {
  log = "1000000007 locked 0 0\n2000000000 holdover 0 0\n"
  with_watchdog(fast_aging, servo_log(log), host: :behind, process => {
    expect said(process)[0] == "warn holdover started start=1970-01-01T00:00:01.000000007Z"
    expect times_said(process, "the deadline has passed deadline=1970-01-01T00:14:25Z") == 1
  })
}

test "the notice and the silence are the ones that were given" with scenarios {
  log = locks([0]) + line(1, "holdover")
  options = "{fast_aging} --notice 800s --silence 30s"
  with_watchdog(options, servo_log(log), host: :behind, process => {
    wait(29s)
    expect said(process).size == 2
    wait(33s)
    expect said(process)[2..] == ["warn no samples are arriving seconds=30"]
    wait(2s)
    expect times_said(process, "the deadline is near") == 1
  })
}

test "with no notice, there's no alert until the deadline, and then one that it has passed"
    with scenarios {
  log = locks([0]) + line(1, "holdover", 4400)
  with_watchdog("--budget 1000 --aging 0 --notice 0s", servo_log(log), process => {
    expect projected(process) == "3" and times_said(process, "alert") == 0
    wait_until(4)
    expect times_said(process, "the deadline has passed deadline=2100-01-01T00:00:03Z") == 1
  })
}

test "the near alert comes again for a deadline that moved away" with scenarios {
  after_stray_correction(process => {
    append(line(1, "holdover", 4060))
    for (second, near, passed) in [(7, 1, 0), (9, 2, 0), (10, 2, 0), (13, 2, 1), (60, 2, 1)] {
      wait_until(second)
      expect times_said(process, "is near") == near and times_said(process, "has passed") == passed
    }

    expect times_said(process, "is near deadline=2100-01-01T00:00:11Z") == 1
    expect times_said(process, "cleared") == 0
    append(locks([60]))
    settle()
    expect times_said(process, "alert cleared") == 1
  })
}

test "a deadline that comes back within a notice doesn't repeat the near alert" with scenarios {
  after_stray_correction(process => {
    append(line(1, "holdover", 4000))
    wait_until(2)
    append(line(2, "holdover", 4300))
    wait_until(3)
    expect said(process)[3..] == [
      "info deadline projected deadline=none",
      "info deadline projected deadline=2100-01-01T00:00:04Z seconds_left=1",
    ]
    wait_until(20)
    expect said(process)[5..]
      == ["error alert: the deadline has passed deadline=2100-01-01T00:00:04Z seconds_left=-1"]
  })
}

// A servo's clock that's stepped back, or sticks.
import server/scenarios { wait }
import ./helpers {
  after_stray_correction, append, fast_aging, line, locks, said, servo_log, settle, times_said,
  wait_until, with_watchdog,
}

test "a clock that's stepped back is reported, and its samples still count" with scenarios {
  log = locks([50, 20]) + line(21, "holdover")
  with_watchdog(fast_aging, servo_log(log), host: :behind, process => {
    expect said(process)[..2] == [
      "warn the timestamps went back from=2100-01-01T00:00:50.000Z to=2100-01-01T00:00:20.000Z",
      "warn holdover started start=2100-01-01T00:00:20Z",
    ]
  })
}

test "a step back of one nanosecond is reported, and a repeated timestamp isn't" with scenarios {
  log = "7 locked 0 0\n7 locked 0 0\n6 locked 0 0\n"
  with_watchdog(fast_aging, servo_log(log), host: :behind, process => {
    expect said(process).size == 1 and times_said(process, "the timestamps went back") == 1
  })
}

test "a step back neither gives back a spent budget nor hides its alert" with scenarios {
  // These are read together, so there's no check while the clock is at 500 s.
  log = locks([0]) + line(0, "holdover", 4001) + line(500, "holdover", 4001)
  stepped = line(10, "holdover", each(4000, 4002))
  with_watchdog(fast_aging, servo_log(log + stepped), host: :behind, process => {
    expect said(process)[2..] == [
      "info deadline projected deadline=2100-01-01T00:05:57Z seconds_left=-143",
      "error alert: the deadline has passed deadline=2100-01-01T00:05:57Z seconds_left=-143",
    ]
  })
}

test "the alerts come on time even if the servo's clock is stepped back, or sticks" with scenarios {
  // A step of 100 s is made up before either alert is due, and one of an hour isn't.
  (step, rate) = each((100, 1), (3600, 1), (0, 0))
  with_watchdog(fast_aging, servo_log(locks([0]) + line(0, "holdover")), host: :behind, process => {
    began = Clock.monotonic()
    for (second, alerts) in [(1, 0), (150, 0), (262, 0), (266, 1), (862, 1), (866, 2)] {
      wait(began + second * 1s - Clock.monotonic())
      append(line(second * rate - step, "holdover"))
      settle()
      expect times_said(process, "alert") == alerts
    }
  })
}

test "a budget isn't called kept after the clock stepped back" with scenarios {
  after_stray_correction(process => {
    append(line(-3599, "holdover", 4400))
    wait_until(5)
    append(locks([-3595]))
    settle()
    expect said(process)[3..] == [
      "warn the timestamps went back from=2100-01-01T00:00:00.000Z to=2099-12-31T23:00:01.000Z",
      "error alert: the deadline has passed deadline=2100-01-01T00:00:02Z seconds_left=-1",
      "info holdover ended start=2099-12-31T23:59:59Z end=2099-12-31T23:00:05Z budget=unknown",
      "info alert cleared",
    ]
  })
}

test "a budget that was exceeded is still said to be so after a step back" with scenarios {
  coasted = line(-9, "holdover", 4400) + line(-1, "holdover", 4400)
  log = locks([-10]) + coasted + locks([-3600])
  with_watchdog("--budget 1000 --aging 0 --notice 3s", servo_log(log), process => {
    expect said(process)[2..]
      == ["info holdover ended start=2099-12-31T23:59:50Z end=2099-12-31T23:00:00Z budget=exceeded"]
  })
}

// --average and --learn-aging.
import server/scenarios
import ../sample { Ppb }
import ./helpers {
  append, fast_aging, line, locks, projected, said, servo_log, settle, started_at_midnight,
  times_said, with_watchdog,
}

fn noisy_locks() -> Text {
  line(-4, "locked", 9000)
    + line(-3, "locked", 4001)
    + line(-2, "locked", 3998)
    + line(-1, "locked", 3999)
    + line(0, "locked", 4002)
}

test "with a mean, one noisy lock doesn't decide the deadline" with scenarios {
  files: List<(Text, Text)> = [("servo.log", noisy_locks() + line(1, "holdover"))]
  (budget, deadline) = each((1000, "none"), (1, "0"))
  with_watchdog("--budget {budget} --aging 0 --average 4s", files, process => {
    expect said(process)[0] == started_at_midnight and projected(process) == deadline
    expect process.stderr()
      .lines()[2]
      .ends_with(
        `"level":"info","msg":"holdover baseline","frequency":"4000.000000","aging":"0.000000","samples":4}`
      )
  })
}

test "without a mean, the last lock decides the deadline and the verdict" with scenarios {
  (held, deadline) = each((4000, "501"), (4002, "none"))
  files: List<(Text, Text)> = [("servo.log", noisy_locks() + line(1, "holdover", Ppb(held)))]
  with_watchdog("--budget 1000 --aging 0", files, process => {
    expect projected(process) == deadline and times_said(process, "baseline") == 0
    append(locks([501]))
    settle()
    expect times_said(process, "budget=kept") == 1
  })
}

test "a servo that freezes a noisy lock strays from the baseline" with scenarios {
  files: List<(Text, Text)> = [("servo.log", noisy_locks() + line(1, "holdover", 4002))]
  with_watchdog("--budget 1000 --aging 0 --average 4s", files, process => {
    append(locks([501]))
    settle()
    expect said(process)[2..] == [
      "info deadline projected deadline=2100-01-01T00:08:20Z seconds_left=499",
      "error alert: the deadline is near deadline=2100-01-01T00:08:20Z seconds_left=499",
      "info holdover ended start=2100-01-01T00:00:00Z end=2100-01-01T00:08:21Z budget=exceeded",
      "info alert cleared",
    ]
  })
}

test "the aging counts from the window's mean time" with scenarios {
  log = locks([-100, 0]) + line(1, "holdover")
  (average, baselines, deadline) = each(("--average 200s", 1, "20"), ("", 0, "48"))
  with_watchdog("--budget 1200 --aging 86400 {average}", servo_log(log), process => {
    expect projected(process) == deadline
    expect times_said(process, "info holdover baseline frequency=4000.000000 aging=86400.000000")
      == baselines
  })
}

test "a window reaches past an earlier holdover, and a thin one gets a warning" with scenarios {
  log = line(-4, "locked", -0.000002)
    + line(-3, "holdover", 5)
    + line(0, "locked", -0.000003)
    + line(1, "holdover", -0.000003)
  with_watchdog("--budget 1000 --aging 0 --average 10s", servo_log(log), process => {
    expect said(process) == [
      "warn holdover started start=2099-12-31T23:59:56Z",
      "warn holdover baseline frequency=-0.000002 aging=0.000000 samples=1",
      "info holdover ended start=2099-12-31T23:59:56Z end=2100-01-01T00:00:00Z budget=kept",
      started_at_midnight,
      "warn holdover baseline frequency=-0.000003 aging=0.000000 samples=2",
      "info deadline projected deadline=none",
    ]
  })
}

test "a step back cuts a window short only if it came by the last lock" with scenarios {
  log = line(-3, "locked", 5000)
    + line(-1, "locked", 5000)
    + line(-2, "locked", 4004)
    + locks([0])
    + line(-50, "holdover", 4004)
  with_watchdog("--budget 1000 --aging 0 --average 10s", servo_log(log), process => {
    expect said(process)[2..4] == [
      started_at_midnight,
      "warn holdover baseline frequency=4002.000000 aging=0.000000 samples=2",
    ]
    expect projected(process) == "500"

    // That holdover's step back does count for the next one.
    append(line(1, "locked", 4010) + line(2, "holdover"))
    settle()
    expect times_said(process, "baseline frequency=4010.000000 aging=0.000000 samples=1") == 1
  })
}

test "a window reaches across rotations, and a copy's skipped samples don't count" with scenarios {
  repeated = locks([-2, -1])
  files: List<(Text, Text)> = [
    ("servo-1.log", line(-3, "locked", 4006)),
    ("servo-2.log", repeated),
    ("servo.log", repeated + locks([0]) + line(1, "holdover")),
  ]
  with_watchdog("--budget 1000 --aging 0 --average 10s", files, process => {
    expect times_said(process, "baseline frequency=4001.500000 aging=0.000000 samples=4") == 1
    expect projected(process) == "666"
  })
}

test "a holdover with no locked sample before it has no baseline" with scenarios {
  options = "{fast_aging} --average 12h --learn-aging"
  with_watchdog(options, servo_log(line(0, "holdover")), host: :behind, process => {
    expect said(process)
      == ["warn holdover started start=unknown", "error alert: no locked sample to project from"]
  })
}

test "the larger of the measured aging and the given one is used" with scenarios {
  (first_lock, own, aging, measured, deadline) = each<(Int?, Ppb, Text, Text, Text)>(
    (-86_500, 0.5, "2.000000", "2.000000", "9245"),
    (-86_500, 3, "3.000000", "2.000000", "7539"),
    (-86_520, 0.5, "1.999769", "1.999769", "9245"),
    (none, 0.5, "0.500000", "unknown", "18540"),
  )
  log = (first_lock.map(second => line(second, "locked", 4002)) else "")
    + line(-86_400, "locked", 4002)
    + locks([-100, 0])
    + line(1, "holdover")
  options = "--budget 1000 --aging {own} --average 200s --learn-aging"
  with_watchdog(options, servo_log(log), process => {
    expect said(process)[1]
      == "info holdover baseline frequency=4000.000000 aging={aging} measured_aging={measured} samples=2"
    expect projected(process) == deadline
  })
}

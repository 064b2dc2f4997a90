// Files that repeat samples which have been read.
import server/scenarios { wait }
import ./helpers {
  append, cut_to, fast_aging, line, locks, replace_by, rotate_to, said, servo_log, settle,
  times_said, with_watchdog,
}

test "a copy that replaces servo.log ends the holdover only by a new lock" with scenarios {
  log = locks([-100]) + line(-99, "holdover", 4005)
  with_watchdog("--budget 1500 --aging 0", servo_log(log), process => {
    replace_by(log + locks([0]))
    settle()
    expect times_said(process, "holdover started start=2099-12-31T23:58:20Z") == 1
    expect said(process)[3..] == [
      "warn file is a copy, so its old samples are skipped file=servo.log",
      "info holdover ended start=2099-12-31T23:58:20Z end=2100-01-01T00:00:00Z budget=kept",
      "info alert cleared",
    ]
  })
}

test "a high-numbered copy that's there at the start doesn't end the holdover" with scenarios {
  oldest = locks([-200, -199])
  files: List<(Text, Text)> = [
    ("servo-1.log", oldest),
    ("servo-2.log", locks([-100]) + line(-99, "holdover", 4005)),
    ("servo-99.log", oldest),
    ("servo.log", line(-98, "holdover", 4005)),
  ]
  with_watchdog("--budget 1500 --aging 0", files, process => {
    rotate_to(3)
    append(locks([0]))
    settle()
    expect said(process) == [
      "warn holdover started start=2099-12-31T23:58:20Z",
      "warn files are missing before=servo-99.log count=96",
      "warn file is a copy, so its old samples are skipped file=servo-99.log",
      "info deadline projected deadline=2100-01-01T00:03:21Z seconds_left=200",
      "error alert: the deadline is near deadline=2100-01-01T00:03:21Z seconds_left=200",
      "info holdover ended start=2099-12-31T23:58:20Z end=2100-01-01T00:00:00Z budget=kept",
      "info alert cleared",
    ]
  })
}

test "a copy doesn't end the holdover even if the clock has stepped back past its lock"
    with scenarios {
  log = locks([-100]) + line(-99, "holdover", 4005) + line(-3600, "holdover", 4005)
  with_watchdog("--budget 1500 --aging 0", servo_log(log), process => {
    if each(true, false) { replace_by(log) } else { cut_to(locks([-100]).size) }
    settle()
    expect times_said(process, "is a copy") == 1 and times_said(process, "holdover ended") == 0

    append(locks([-3599]))
    settle()
    expect times_said(process, "ended start=2099-12-31T23:58:20Z end=2099-12-31T23:00:01Z") == 1
  })
}

test "a backup that's read out of turn doesn't hide the holdover in servo.log" with scenarios {
  log = locks([-100]) + line(-99, "holdover", 4005)
  files: List<(Text, Text)> = [
    ("servo-0.log", log),
    ("servo-1.log", locks([-200])),
    ("servo.log", log),
  ]
  with_watchdog("--budget 1500 --aging 0", files, process => {
    expect said(process).last_items(3) == [
      "warn holdover started start=2099-12-31T23:58:20Z",
      "info deadline projected deadline=2100-01-01T00:03:21Z seconds_left=200",
      "error alert: the deadline is near deadline=2100-01-01T00:03:21Z seconds_left=200",
    ]
  })
}

test "a copy doesn't end a silence" with scenarios {
  with_watchdog(fast_aging, servo_log(locks([0])), host: :behind, process => {
    wait(2m)
    replace_by(locks([0]))
    wait(2m)
    expect said(process) == [
      "warn no samples are arriving seconds=60",
      "warn file is a copy, so its old samples are skipped file=servo.log",
    ]
  })
}

test "a file whose clock started over is no copy, and its lock ends the holdover" with scenarios {
  files: List<(Text, Text)> = [
    ("servo-1.log", locks([-100]) + line(-99, "holdover", 4005)),
    ("servo.log", locks([-500])),
  ]
  with_watchdog("--budget 1500 --aging 0", files, process => {
    expect said(process)[2..]
      == ["info holdover ended start=2099-12-31T23:58:20Z end=2099-12-31T23:51:40Z budget=unknown"]
  })
}

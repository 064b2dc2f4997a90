// A servo.log that's cut short or overwritten in place.
import io
import server/scenarios { main_host }
import ./helpers {
  append, cut_to, line, locks, near_holdover, replace_by, said, servo_log, settle, times_said,
  with_watchdog,
}

// The file isn't emptied first.
fn overwrite(log: Str) {
  main_host().run_function(() => {
    io.open_to_write("logs/servo.log").write_at(0, log) catch e { panic("can't overwrite: {e}") }
  })
}

const rewritten_as_copy: List<Text> = [
  "warn file was rewritten, so it's read from its start file=servo.log",
  "warn file is a copy, so its old samples are skipped file=servo.log",
]

test "a servo.log that's cut short doesn't end the holdover" with scenarios {
  log = locks([-101, -100]) + line(-99, "holdover", 4005)
  with_watchdog("--budget 1500 --aging 0", servo_log(log), process => {
    cut_to(locks([-101]).size)
    if each(true, false) { settle() }
    append(line(0, "holdover", 4010))
    settle()
    expect said(process) == [
      "warn holdover started start=2099-12-31T23:58:20Z",
      "info deadline projected deadline=2100-01-01T00:03:21Z seconds_left=200",
      "error alert: the deadline is near deadline=2100-01-01T00:03:21Z seconds_left=200",
      "warn file was rewritten, so it's read from its start file=servo.log",
      "warn file is a copy, so its old samples are skipped file=servo.log",
      "info deadline projected deadline=2100-01-01T00:01:40Z seconds_left=99",
    ]
  })
}

test "a servo.log that's overwritten is read again, though it begins the same and is no shorter"
    with scenarios {
  (before, after) =
    each((locks([0, 1, 2, 3]), locks([0, 1, 3, 4])), (locks([0, 1, 2, 3, 4]), locks([0, 1, 2, 3])))
  with_watchdog("--budget 1000 --aging 0", servo_log(before), process => {
    overwrite(after + line(5, "holdover", 4002))
    settle()
    expect said(process) == rewritten_as_copy + near_holdover(4)
  })
}

test "part of a line in an overwritten servo.log isn't taken for a lock" with scenarios {
  log = locks([0, 1]) + "junk\n" + locks([2])
  with_watchdog("--budget 1000 --aging 0", servo_log(log), process => {
    expect said(process).size == 1 and times_said(process, "line skipped") == 1
    overwrite(locks([0, 1, 2, 3]) + line(4, "holdover", 4002))
    settle()
    expect said(process)[1..] == rewritten_as_copy + near_holdover(3)
  })
}

test "a servo.log that's copied and then emptied is read on, and isn't taken for a copy"
    with scenarios {
  with_watchdog("--budget 1000 --aging 0", servo_log(locks([0, 1])), process => {
    replace_by(locks([0, 1]), "servo-1.log")
    settle()
    cut_to(0)
    settle()
    expect said(process) == [
      "warn file came out of sequence, and is skipped file=servo-1.log",
      "warn file was rewritten, so it's read from its start file=servo.log",
    ]
    append(line(2, "holdover", 4002))
    settle()
    expect said(process)[2..] == near_holdover(1)
  })
}

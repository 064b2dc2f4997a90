// Gaps in the files' numbers.
import server/scenarios
import ./helpers {
  append, line, locks, near_holdover, remove, replace_by, rotate_to, said, settle,
  started_at_midnight, while_paused, with_watchdog,
}

test "a file that's missing just before servo.log gets its warning only at the next rotation"
    with scenarios {
  files: List<(Text, Text)> = [
    ("servo-1.log", locks([0]) + line(1, "holdover", 4002)),
    ("servo.log", locks([5])),
  ]
  with_watchdog("--budget 1000 --aging 0", files, process => {
    expect said(process) == [
      started_at_midnight,
      "info holdover ended start=2100-01-01T00:00:00Z end=2100-01-01T00:00:05Z budget=kept",
    ]
    rotate_to(3)
    settle()
    expect said(process)[2..] == ["warn files are missing before=servo-3.log count=1"]
  })
}

test "empty files have their numbers, and the gap between two of them gets a warning"
    with scenarios {
  files: List<(Text, Text)> = [
    ("servo-1.log", locks([0])),
    ("servo-2.log", ""),
    ("servo-5.log", ""),
    ("servo.log", line(1, "holdover", 4002)),
  ]
  with_watchdog("--budget 1000 --aging 0", files, process => {
    expect said(process) == ["warn files are missing before=servo-5.log count=2"] + near_holdover(0)
    rotate_to(6)
    settle()
    append(locks([2]))
    settle()
    expect said(process)[4..] == [
      "info holdover ended start=2100-01-01T00:00:00Z end=2100-01-01T00:00:02Z budget=kept",
      "info alert cleared",
    ]
  })
}

test "a missing file gets its warning after servo.log was replaced by a copy of itself"
    with scenarios {
  files: List<(Text, Text)> = [("servo-1.log", locks([0])), ("servo.log", locks([1]))]
  with_watchdog("--budget 1000 --aging 0", files, process => {
    replace_by(locks([1]))
    settle()
    while_paused(process, () => {
      rotate_to(2)
      append(locks([2]) + line(3, "holdover", 5000) + locks([6]))
      rotate_to(3)
      append(locks([7]))
      rotate_to(4)
      append(locks([8]))
      for number in [2, 3] { remove(number) }
    })

    expect said(process) == [
      "warn file is a copy, so its old samples are skipped file=servo.log",
      "warn files are missing before=servo-4.log count=1",
    ]
  })
}

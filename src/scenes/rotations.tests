// Files that are rotated, and names that are used again.
import server/scenarios { start_command }
import ./helpers {
  append, cut_to, line, locks, remove, rename, replace_by, rotate_to, said, servo_log, settle,
  while_paused, with_watchdog,
}

// Removes a rotated file and starts servo.log, which gets its inode.
fn reuse_inode_of(number: Int) {
  rename("logs/servo-{number}.log", "logs/servo.log")
  cut_to(0)
}

test "a skipped line's warning has the name that its file had when it was started on"
    with scenarios {
  with_watchdog("--budget 1000 --aging 0", servo_log(locks([0])), process => {
    rotate_to(1)
    settle()
    append("junk\n", "servo-1.log")
    settle()
    reason = "reason=expected a timestamp, a state, an offset and a correction"
    expect said(process) == ["warn line skipped file=servo.log {reason} line=2"]

    restarted = start_command("logs --budget 1000 --aging 0")
    settle()
    expect said(restarted) == ["warn line skipped file=servo-1.log {reason} line=2"]
    restarted.signal(:term)
  })
}

test "a rotated file is read though it has a removed one's name, inode and first line"
    with scenarios {
  top = each("\n", "# servo log v1\n")
  files: List<(Text, Text)> = [
    ("servo-2.log", top + locks([0])),
    ("servo-3.log", top + locks([1])),
    ("servo.log", top + locks([2])),
  ]
  with_watchdog("--budget 1000 --aging 0", files, process => {
    while_paused(process, () => {
      rotate_to(1)
      reuse_inode_of(2)
      append(top + locks([3]) + line(4, "holdover", 4002))
      rotate_to(2)
      remove(3)
      append(top + line(5, "holdover", 4002))
    })

    expect said(process).filter(each => not each.contains("line skipped")) == [
      "warn holdover started start=2100-01-01T00:00:03Z",
      "info deadline projected deadline=2100-01-01T00:08:24Z seconds_left=499",
      "error alert: the deadline is near deadline=2100-01-01T00:08:24Z seconds_left=499",
    ]
  })
}

test "a rotated file is read though it has a skipped copy's name and inode" with scenarios {
  files: List<(Text, Text)> = [("servo-1.log", locks([0])), ("servo.log", locks([1]))]
  with_watchdog("--budget 1000 --aging 0", files, process => {
    replace_by(locks([1]), "servo-3.log")
    settle()
    while_paused(process, () => {
      rotate_to(2)
      reuse_inode_of(3)
      append(locks([2]) + line(3, "holdover", 5000) + locks([6]))
      rotate_to(3)
      append(locks([7]))
    })

    expect said(process) == [
      "warn file came out of sequence, and is skipped file=servo-3.log",
      "warn holdover started start=2100-01-01T00:00:02Z",
      "info holdover ended start=2100-01-01T00:00:02Z end=2100-01-01T00:00:06Z budget=exceeded",
    ]
  })
}

// These tests run the real main on a simulated machine.
import file_details
import io
import system
import tasks
import server/scenarios { main_host, run_command, start_command, wait }
import ./scenes/helpers {
  append, cut_to, fast_aging, line, locks, midnight, near_holdover, remove, rename, replace_by,
  rotate_to, said, servo_log, settle, started_at_midnight, while_paused, with_watchdog,
}

// Runs the scene on a simulated machine that has the real main, and these files in logs/.
pub fn with_machine(logs: [(Text, Text)], scene: fn()) {
  by_path = logs.map(((name, log)) => ("logs/{name}", log))
  files = by_path.map(((path, log)) => (path[..], log.bytes))
  scenarios.run(main, autostart: false, files: files, scene)
}

test "a wrong command line or a missing folder is refused" with scenarios {
  with_machine([], () => {
    for options in ["--budget 1", "--aging 1", "--budget=-1 --aging 1", "--budget 1 --aging=-1"] {
      expect run_command("logs {options}").exit_code == 2
    }

    missing = run_command("logs {fast_aging}")
    expect missing.exit_code == 1 and missing.stderr.contains("no such file or folder")
  })
}

test "a window is more than zero and at most 12 hours long" with scenarios {
  with_machine([], () => {
    for length in ["0s", "-1s", "13h", "43200001ms"] {
      expect run_command("logs {fast_aging} --average={length}").exit_code == 2
    }

    // These get as far as the folder, which is missing.
    for length in ["1us", "12h"] {
      expect run_command("logs {fast_aging} --average={length}").exit_code == 1
    }
  })
}

test "learning the aging needs a window" with scenarios {
  with_machine([], () => {
    refused = run_command("logs {fast_aging} --learn-aging")
    expect refused.exit_code == 2 and refused.stderr.contains("--learn-aging needs --average")
  })
}

test "--since needs a time" with scenarios {
  with_machine([], () => {
    for value in ["yesterday", "2027-02-30T00:00:00Z", ""] {
      refused = run_command("logs {fast_aging} --since {value}")
      expect refused.exit_code == 2 and refused.stderr.contains("--since")
    }
  })
}

// Removes a rotated file and starts servo.log, which gets its inode.
fn reuse_inode_of(number: Int) {
  rename("logs/servo-{number}.log", "logs/servo.log")
  cut_to(0)
}

test "a rotated file is read though it has a removed one's name, inode and first line"
    with scenarios {
  top = each("\n", "# servo log v1\n")
  files: List<(Text, Text)> = [
    ("servo-2.log", top + locks([0])),
    ("servo-3.log", top + locks([1])),
    ("servo.log", top + locks([2])),
  ]
  with_watchdog("--budget 1000 --aging 0", files, process => {
    while_paused(process, () => {
      rotate_to(1)
      reuse_inode_of(2)
      append(top + locks([3]) + line(4, "holdover", 4002))
      rotate_to(2)
      remove(3)
      append(top + line(5, "holdover", 4002))
    })

    expect said(process).filter(each => not each.contains("line skipped")) == [
      "warn holdover started start=2100-01-01T00:00:03Z",
      "info deadline projected deadline=2100-01-01T00:08:24Z seconds_left=499",
      "error alert: the deadline is near deadline=2100-01-01T00:08:24Z seconds_left=499",
    ]
  })
}

test "a rotated file is read though it has a skipped copy's name and inode" with scenarios {
  files: List<(Text, Text)> = [("servo-1.log", locks([0])), ("servo.log", locks([1]))]
  with_watchdog("--budget 1000 --aging 0", files, process => {
    replace_by(locks([1]), "servo-3.log")
    settle()
    while_paused(process, () => {
      rotate_to(2)
      reuse_inode_of(3)
      append(locks([2]) + line(3, "holdover", 5000) + locks([6]))
      rotate_to(3)
      append(locks([7]))
    })

    expect said(process) == [
      "warn file came out of sequence, and is skipped file=servo-3.log",
      "warn holdover started start=2100-01-01T00:00:02Z",
      "info holdover ended start=2100-01-01T00:00:02Z end=2100-01-01T00:00:06Z budget=exceeded",
    ]
  })
}

test "empty files don't end the reading of the one before them" with scenarios {
  with_watchdog("--budget 1000 --aging 0", servo_log(locks([0])), process => {
    looks_between = each(true, false)
    for number in 1..=2 {
      rotate_to(number)
      append("")
      if looks_between { settle() }
    }

    settle()
    append(line(1, "holdover", 4002), "servo-1.log")
    settle()
    expect said(process) == near_holdover(0)

    append(locks([2]))
    settle()
    rotate_to(3)
    append(locks([3]))
    settle()
    expect said(process)[3..] == [
      "info holdover ended start=2100-01-01T00:00:00Z end=2100-01-01T00:00:02Z budget=kept",
      "info alert cleared",
    ]
  })
}

test "the file that was read just before gets one warning if it grows" with scenarios {
  with_watchdog("--budget 1000 --aging 0", servo_log(locks([0])), process => {
    rotate_to(1)
    append(line(3, "holdover", 4002))
    settle()
    main_host().run_function(() => {
      time = system.FileTime.from_seconds(midnight + 1)
      file_details.set_times("logs/servo-1.log", time, time) catch e {
        panic("can't touch it: {e}")
      }
    })

    wait(1.1s)
    expect said(process) == [
      started_at_midnight,
      "info deadline projected deadline=2100-01-01T00:08:23Z seconds_left=500",
      "error alert: the deadline is near deadline=2100-01-01T00:08:23Z seconds_left=500",
    ]

    for second in 1..=2 {
      append(locks([second]), "servo-1.log")
      settle()
      expect said(process)[3..]
        == ["warn file grew too late, so its new lines are skipped file=servo-1.log"]
    }
  })
}

test "a missing file gets its warning after servo.log was replaced by a copy of itself"
    with scenarios {
  files: List<(Text, Text)> = [("servo-1.log", locks([0])), ("servo.log", locks([1]))]
  with_watchdog("--budget 1000 --aging 0", files, process => {
    replace_by(locks([1]))
    settle()
    while_paused(process, () => {
      rotate_to(2)
      append(locks([2]) + line(3, "holdover", 5000) + locks([6]))
      rotate_to(3)
      append(locks([7]))
      rotate_to(4)
      append(locks([8]))
      for number in [2, 3] { remove(number) }
    })

    expect said(process) == [
      "warn file is a copy, so its old samples are skipped file=servo.log",
      "warn files are missing before=servo-4.log count=1",
    ]
  })
}

test "the file that was read just before gets its warning even once it has left the folder"
    with scenarios {
  with_watchdog("--budget 1000 --aging 0", servo_log(locks([0])), process => {
    rotate_to(1)
    settle()
    append(locks([2]))
    settle()
    main_host().run_function(() => {
      held = io.open_to_write("logs/servo-1.log")
      io.remove("logs/servo-1.log")
      _ = tasks.sleep(100ms)
      held.add(locks([1]))
    })

    wait(2.1s)
    expect said(process)
      == ["warn file grew too late, so its new lines are skipped file=servo-1.log"]
  })
}

test "the warning that a file grew too late has its present name" with scenarios {
  with_watchdog("--budget 1000 --aging 0", servo_log(locks([0])), process => {
    rotate_to(1)
    settle()
    append(locks([2]))
    settle()
    rename("logs/servo-1.log", "logs/kept.txt")
    settle()
    append(locks([1]), "kept.txt")
    wait(2.1s)
    expect said(process) == ["warn file grew too late, so its new lines are skipped file=kept.txt"]
  })
}

test "empty files have their numbers, and the gap between two of them gets a warning"
    with scenarios {
  files: List<(Text, Text)> = [
    ("servo-1.log", locks([0])),
    ("servo-2.log", ""),
    ("servo-5.log", ""),
    ("servo.log", line(1, "holdover", 4002)),
  ]
  with_watchdog("--budget 1000 --aging 0", files, process => {
    expect said(process) == ["warn files are missing before=servo-5.log count=2"] + near_holdover(0)
    rotate_to(6)
    settle()
    append(locks([2]))
    settle()
    expect said(process)[4..] == [
      "info holdover ended start=2100-01-01T00:00:00Z end=2100-01-01T00:00:02Z budget=kept",
      "info alert cleared",
    ]
  })
}

test "a file that's missing just before servo.log gets its warning only at the next rotation"
    with scenarios {
  files: List<(Text, Text)> = [
    ("servo-1.log", locks([0]) + line(1, "holdover", 4002)),
    ("servo.log", locks([5])),
  ]
  with_watchdog("--budget 1000 --aging 0", files, process => {
    expect said(process) == [
      started_at_midnight,
      "info holdover ended start=2100-01-01T00:00:00Z end=2100-01-01T00:00:05Z budget=kept",
    ]
    rotate_to(3)
    settle()
    expect said(process)[2..] == ["warn files are missing before=servo-3.log count=1"]
  })
}

test "a skipped line's warning has the name that its file had when it was started on"
    with scenarios {
  with_watchdog("--budget 1000 --aging 0", servo_log(locks([0])), process => {
    rotate_to(1)
    settle()
    append("junk\n", "servo-1.log")
    settle()
    reason = "reason=expected a timestamp, a state, an offset and a correction"
    expect said(process) == ["warn line skipped file=servo.log {reason} line=2"]

    restarted = start_command("logs --budget 1000 --aging 0")
    settle()
    expect said(restarted) == ["warn line skipped file=servo-1.log {reason} line=2"]
    restarted.signal(:term)
  })
}

test "a negative notice, or a silence of zero, is refused by name" with scenarios {
  with_machine([], () => {
    for (option, value) in [("--notice", "-1s"), ("--silence", "0s")] {
      refused = run_command("logs {fast_aging} {option}={value}")
      expect refused.exit_code == 2 and refused.stderr.lines()[0].contains(option)
    }
  })
}

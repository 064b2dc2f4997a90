// Samples that reach a file after it has been rotated.
import file_details
import io
import system
import tasks
import server/scenarios { main_host, wait }
import ./helpers {
  append, line, locks, midnight, near_holdover, rename, rotate_to, said, servo_log, settle,
  started_at_midnight, with_watchdog,
}

test "empty files don't end the reading of the one before them" with scenarios {
  with_watchdog("--budget 1000 --aging 0", servo_log(locks([0])), process => {
    looks_between = each(true, false)
    for number in 1..=2 {
      rotate_to(number)
      append("")
      if looks_between { settle() }
    }

    settle()
    append(line(1, "holdover", 4002), "servo-1.log")
    settle()
    expect said(process) == near_holdover(0)

    append(locks([2]))
    settle()
    rotate_to(3)
    append(locks([3]))
    settle()
    expect said(process)[3..] == [
      "info holdover ended start=2100-01-01T00:00:00Z end=2100-01-01T00:00:02Z budget=kept",
      "info alert cleared",
    ]
  })
}

test "the file that was read just before gets one warning if it grows" with scenarios {
  with_watchdog("--budget 1000 --aging 0", servo_log(locks([0])), process => {
    rotate_to(1)
    append(line(3, "holdover", 4002))
    settle()
    main_host().run_function(() => {
      time = system.FileTime.from_seconds(midnight + 1)
      file_details.set_times("logs/servo-1.log", time, time) catch e {
        panic("can't touch it: {e}")
      }
    })

    wait(1.1s)
    expect said(process) == [
      started_at_midnight,
      "info deadline projected deadline=2100-01-01T00:08:23Z seconds_left=500",
      "error alert: the deadline is near deadline=2100-01-01T00:08:23Z seconds_left=500",
    ]

    for second in 1..=2 {
      append(locks([second]), "servo-1.log")
      settle()
      expect said(process)[3..]
        == ["warn file grew too late, so its new lines are skipped file=servo-1.log"]
    }
  })
}

test "the file that was read just before gets its warning even once it has left the folder"
    with scenarios {
  with_watchdog("--budget 1000 --aging 0", servo_log(locks([0])), process => {
    rotate_to(1)
    settle()
    append(locks([2]))
    settle()
    main_host().run_function(() => {
      held = io.open_to_write("logs/servo-1.log")
      io.remove("logs/servo-1.log")
      _ = tasks.sleep(100ms)
      held.add(locks([1]))
    })

    wait(2.1s)
    expect said(process)
      == ["warn file grew too late, so its new lines are skipped file=servo-1.log"]
  })
}

test "the warning that a file grew too late has its present name" with scenarios {
  with_watchdog("--budget 1000 --aging 0", servo_log(locks([0])), process => {
    rotate_to(1)
    settle()
    append(locks([2]))
    settle()
    rename("logs/servo-1.log", "logs/kept.txt")
    settle()
    append(locks([1]), "kept.txt")
    wait(2.1s)
    expect said(process) == ["warn file grew too late, so its new lines are skipped file=kept.txt"]
  })
}

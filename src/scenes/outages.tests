// A daemon that goes quiet, and logs that can't be read.
import server/scenarios { main_host, wait }
import ./helpers {
  append, fast_aging, line, locks, rename, rotate_to, said, servo_log, settle, times_said,
  with_watchdog,
}

test "a daemon that goes quiet is reported once, and isn't taken for a holdover" with scenarios {
  with_watchdog(fast_aging, servo_log(each("", locks([0]))), host: :behind, process => {
    wait(58s)
    expect said(process) == []
    wait(5m)
    append(locks([400]))
    settle()
    expect said(process)
      == ["warn no samples are arriving seconds=60", "info samples are arriving again"]
  })
}

test "a second silence, or a second failure to read, is reported like the first" with scenarios {
  with_watchdog(fast_aging, servo_log(locks([0])), host: :behind, process => {
    for round in 1..=2 {
      rename("logs", "away")
      wait(2m)
      rename("away", "logs")
      append(locks([round * 200]))
      wait(5s)
      for words in ["no samples", "arriving again", "can't read the logs", "can be read again"] {
        expect times_said(process, words) == round
      }
    }
  })
}

test "the alert still comes while the folder is gone, and a new folder is watched" with scenarios {
  with_watchdog(fast_aging, servo_log(locks([0]) + line(1, "holdover")), host: :behind, process => {
    rename("logs", "old")
    wait(5m)
    expect times_said(process, "can't read the logs") == 1
    expect times_said(process, "lost the watch") == 1
    expect times_said(process, "the deadline is near") == 1

    main_host().write_file("new/servo.log", line(300, "holdover"))
    rename("new", "logs")
    wait(1.1s)
    expect times_said(process, "can be read again") == 1
    append(locks([302]))
    settle()
    expect times_said(process, "alert cleared") == 1
  })
}

test "a file that can't be opened is waited for, and not skipped" with scenarios {
  with_watchdog(fast_aging, servo_log(locks([0])), host: :behind, process => {
    rotate_to(1)
    main_host().edit_disk(disk => {
      disk.files["logs/servo-2.log"] = locks([1]).bytes
      disk.denied = ["logs/servo-2.log"]
    })

    append(line(2, "holdover"))
    wait(10s)
    expect said(process).size == 1 and times_said(process, "can't read the logs") == 1

    main_host().edit_disk(disk => disk.denied.clear())
    wait(1.1s)
    expect times_said(process, "holdover started start=2100-01-01T00:00:01Z") == 1
  })
}

// What --since leaves out, and what it doesn't.
import server/scenarios
import ./helpers {
  append, line, locks, said, servo_log, settle, stamp, started_at_midnight, times_said, wait_until,
  with_watchdog,
}

fn since(second: Int) -> Text { "--since {stamp(second)}" }

fn two_past_holdovers() -> List<(Text, Text)> {
  first = locks([-100]) + line(-99, "holdover") + locks([-90])
  [("servo.log", first + locks([-50]) + line(-49, "holdover") + locks([-40]))]
}

test "a holdover is left out if it started before --since, even by a nanosecond" with scenarios {
  both: List<Text> = [
    "warn holdover started start=2099-12-31T23:58:20Z",
    "info holdover ended start=2099-12-31T23:58:20Z end=2099-12-31T23:58:30Z budget=kept",
    "warn holdover started start=2099-12-31T23:59:10Z",
    "info holdover ended start=2099-12-31T23:59:10Z end=2099-12-31T23:59:20Z budget=kept",
  ]
  (option, left_out) = each<(Text, Int)>(
    ("", 0),
    (since(-60), 1),
    (since(-50), 1),
    ("--since 2099-12-31T23:59:10.000000001Z", 2),
    (since(-30), 2),
  )
  with_watchdog("--budget 1000 --aging 0 {option}", two_past_holdovers(), process => {
    expect said(process) == both[2 * left_out..]
  })
}

test "a holdover with no start is old by its first sample, and no later one" with scenarios {
  later = each("", line(-95, "holdover"))
  log = line(-100, "holdover") + later + locks([-90])
  (second, expected) = each<(Int, List<Text>)>(
    (
      -100,
      [
        "warn holdover started start=unknown",
        "info holdover ended start=unknown end=2099-12-31T23:58:30Z budget=unknown",
      ],
    ),
    (-99, []),
  )
  with_watchdog("--budget 1000 --aging 0 {since(second)}", servo_log(log), process => {
    expect said(process) == expected
  })
}

test "an old holdover is left out even if it was exceeded, and the next is logged in full"
    with scenarios {
  files: List<(Text, Text)> = [
    ("servo-1.log", locks([-1000]) + line(-999, "holdover", 4010)),
    ("servo.log", locks([-500, 0]) + line(1, "holdover", 4002)),
  ]
  with_watchdog("--budget 1000 --aging 0 {since(-400)}", files, process => {
    append(locks([2]))
    settle()
    expect said(process) == [
      started_at_midnight,
      "info deadline projected deadline=2100-01-01T00:08:21Z seconds_left=500",
      "error alert: the deadline is near deadline=2100-01-01T00:08:21Z seconds_left=500",
      "info holdover ended start=2100-01-01T00:00:00Z end=2100-01-01T00:00:02Z budget=kept",
      "info alert cleared",
    ]
  })
}

test "an old holdover's baseline is left out, and its lock still counts in a window"
    with scenarios {
  log = line(-100, "locked", 4004) + line(-99, "holdover", 4004) + locks([0]) + line(1, "holdover")
  with_watchdog("--budget 1000 --aging 0 --average 200s {since(-50)}", servo_log(log), process => {
    expect said(process) == [
      started_at_midnight,
      "info holdover baseline frequency=4002.000000 aging=0.000000 samples=2",
      "info deadline projected deadline=2100-01-01T00:08:20Z seconds_left=499",
      "error alert: the deadline is near deadline=2100-01-01T00:08:20Z seconds_left=499",
    ]
  })
}

test "the aging is still learned from the locks before --since" with scenarios {
  log = line(-86_500, "locked", 4002)
    + line(-86_499, "holdover", 4002)
    + line(-86_400, "locked", 4002)
    + locks([-100, 0])
    + line(1, "holdover")
  options = "--budget 1000 --aging 0 --average 200s --learn-aging {since(0)}"
  with_watchdog(options, servo_log(log), process => {
    expect said(process) == [
      started_at_midnight,
      "info holdover baseline frequency=4000.000000 aging=2.000000 measured_aging=2.000000 samples=2",
      "info deadline projected deadline=2100-01-01T02:34:05Z seconds_left=9244",
    ]
  })
}

test "the warnings about lines and timestamps come even in an old holdover" with scenarios {
  log = locks([-100]) + "junk\n" + line(-99, "holdover") + locks([-120, 0])
  with_watchdog("--budget 1000 --aging 0 {since(-50)}", servo_log(log), process => {
    expect said(process).size == 2
    expect times_said(process, "skipped") == 1 and times_said(process, "timestamps went back") == 1
  })
}

test "the warnings about files come even in an old holdover" with scenarios {
  log = locks([-100]) + line(-99, "holdover")
  files: List<(Text, Text)> = [("servo-1.log", log), ("servo-3.log", log)]
  with_watchdog("--budget 1000 --aging 0 {since(0)}", files, process => {
    expect said(process) == [
      "warn files are missing before=servo-3.log count=1",
      "warn file is a copy, so its old samples are skipped file=servo-3.log",
    ]
  })
}

test "an old holdover that's still on gets its alerts and their clearing, and nothing else"
    with scenarios {
  log = locks([-100]) + line(-99, "holdover", 4001)
  options = "--budget 1000 --aging 0 --average 10s --silence 1h {since(0)}"
  with_watchdog(options, servo_log(log), process => {
    wait_until(300)
    expect said(process) == []
    wait_until(900)  // A long wait goes by in jumps, which would make the next alert late.
    wait_until(903)
    append(locks([903]))
    settle()
    expect said(process) == [
      "error alert: the deadline is near deadline=2100-01-01T00:15:01Z seconds_left=599",
      "error alert: the deadline has passed deadline=2100-01-01T00:15:01Z seconds_left=-1",
      "info alert cleared",
    ]
  })
}

test "an old holdover that's still on, and can't be projected, gets its alert" with scenarios {
  log = line(-100, "holdover")
  with_watchdog("--budget 1000 --aging 0 {since(0)}", servo_log(log), process => {
    append(locks([0]))
    settle()
    expect said(process) == ["error alert: no locked sample to project from", "info alert cleared"]
  })
}

test "an old holdover that's never near its deadline logs nothing, but silence is warned of"
    with scenarios {
  log = locks([-100]) + line(-99, "holdover")
  with_watchdog("--budget 1000 --aging 0 {since(0)}", servo_log(log), process => {
    wait_until(100)
    append(locks([100]))
    settle()
    expect said(process)
      == ["warn no samples are arriving seconds=60", "info samples are arriving again"]
  })
}

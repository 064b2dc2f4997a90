// These tests run the real main on a simulated machine.
import server/scenarios { run_command }

test "a line that isn't a sample is reported" with scenarios {
  scenarios.run(main, autostart: false, files: [("logs/servo.log", "1 lost 0 0\n")], () => {
    expect run_command("logs --budget 43200 --aging 1").stderr
      .contains("the state isn't locked, holdover or unlocked")
    expect run_command("elsewhere --budget 1 --aging 1").exit_code == 1
  })
}

test "a holdover is dated from its last locked sample" with scenarios {
  log = "1799316000000000007 locked 0 0\n1799316005000000000 holdover 0 0\n"
  scenarios.run(main, autostart: false, files: [("logs/servo.log", log)], () => {
    expect run_command("logs --budget 43200 --aging 1").stderr
      .contains(`"msg":"holdover started","start":"2027-01-07T10:00:00.000000007Z"`)
  })
}

test "a holdover's deadline is projected" with scenarios {
  log = "1799316000000000007 locked 0 0\n1799316005000000000 holdover 0 0\n"
  scenarios.run(main, autostart: false, files: [("logs/servo.log", log)], () => {
    expect run_command("logs --budget 43200 --aging 1").stderr
      .contains(`"msg":"deadline projected","deadline":"2027-01-08T10:00:00Z"`)
  })
}

test "a wrong command line is refused" with scenarios {
  options = each("--budget 1", "--aging 1", "--budget=-1 --aging 1", "--budget 1 --aging=-1")
  scenarios.run(main, autostart: false, () => {
    expect run_command("logs {options}").exit_code == 2
  })
}

test "a holdover whose deadline is long past raises an alert" with scenarios {
  log = "1000000000 locked 0 0\n2000000000 holdover 0 0\n"
  scenarios.run(main, autostart: false, files: [("logs/servo.log", log)], () => {
    expect run_command("logs --budget 43200 --aging 1").stderr
      .contains(`"msg":"alert: the deadline has passed","deadline":"1970-01-02T00:00:01Z"`)
  })
}

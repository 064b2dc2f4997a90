// These tests run the real main on a simulated machine.
import server/scenarios { run_command }

test "a line that isn't a sample is reported" with scenarios {
  scenarios.run(main, autostart: false, files: [("logs/servo.log", "1 lost 0 0\n")], () => {
    expect run_command("logs").stderr.contains("the state isn't locked, holdover or unlocked")
    expect run_command("elsewhere").exit_code == 1
  })
}

test "a holdover is dated from its last locked sample" with scenarios {
  log = "1799316000000000007 locked 0 0\n1799316005000000000 holdover 0 0\n"
  scenarios.run(main, autostart: false, files: [("logs/servo.log", log)], () => {
    expect run_command("logs").stderr
      .contains(`"msg":"holdover started","start":"2027-01-07T10:00:00.000000007Z"`)
  })
}

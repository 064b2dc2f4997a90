// These tests run the real main on a simulated machine.
import server/scenarios { run_command }

test "a line that isn't a sample is reported" with scenarios {
  scenarios.run(main, autostart: false, files: [("logs/servo.log", "1 lost 0 0\n")], () => {
    expect run_command("logs").stderr.contains("the state isn't locked, holdover or unlocked")
    expect run_command("elsewhere").exit_code == 1
  })
}

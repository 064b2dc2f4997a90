// These tests are of the command line. The other tests of the whole program are in scenes/.
import server/scenarios { run_command }
import ./scenes/helpers { fast_aging }

// Runs the scene on a simulated machine that has the real main, and these files in logs/.
pub fn with_machine(logs: [(Text, Text)], scene: fn()) {
  by_path = logs.map(((name, log)) => ("logs/{name}", log))
  files = by_path.map(((path, log)) => (path[..], log.bytes))
  scenarios.run(main, autostart: false, files: files, scene)
}

test "a wrong command line or a missing folder is refused" with scenarios {
  with_machine([], () => {
    for options in ["--budget 1", "--aging 1", "--budget=-1 --aging 1", "--budget 1 --aging=-1"] {
      expect run_command("logs {options}").exit_code == 2
    }

    missing = run_command("logs {fast_aging}")
    expect missing.exit_code == 1 and missing.stderr.contains("no such file or folder")
  })
}

test "a window is more than zero and at most 12 hours long" with scenarios {
  with_machine([], () => {
    for length in ["0s", "-1s", "13h", "43200001ms"] {
      expect run_command("logs {fast_aging} --average={length}").exit_code == 2
    }

    // These get as far as the folder, which is missing.
    for length in ["1us", "12h"] {
      expect run_command("logs {fast_aging} --average={length}").exit_code == 1
    }
  })
}

test "learning the aging needs a window" with scenarios {
  with_machine([], () => {
    refused = run_command("logs {fast_aging} --learn-aging")
    expect refused.exit_code == 2 and refused.stderr.contains("--learn-aging needs --average")
  })
}

test "--since needs a time" with scenarios {
  with_machine([], () => {
    for value in ["yesterday", "2027-02-30T00:00:00Z", ""] {
      refused = run_command("logs {fast_aging} --since {value}")
      expect refused.exit_code == 2 and refused.stderr.contains("--since")
    }
  })
}

test "a negative notice, or a silence of zero, is refused by name" with scenarios {
  with_machine([], () => {
    for (option, value) in [("--notice", "-1s"), ("--silence", "0s")] {
      refused = run_command("logs {fast_aging} {option}={value}")
      expect refused.exit_code == 2 and refused.stderr.lines()[0].contains(option)
    }
  })
}

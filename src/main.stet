// lock-loss-watchdog FOLDER --budget NS --aging PPB
import cli
import logging
import ./alert { Notice }
import ./monitor
import ./projection { Aging, Budget, Model }

// Follows a servo daemon's logs, and warns before a holdover exceeds its time error budget.
data Options {
  folder: cli.File,
  budget: Budget,                 // the largest time error that's allowed, in nanoseconds
  aging: Aging,                   // how fast the oscillator's frequency may age, in ppb a day
  notice: Notice = 10m,           // how long before the deadline to raise the alert
  silence: monitor.Silence = 1m,  // how long to go without a sample before warning of it
}

Options is cli.Cli {
  folder as "FOLDER"
  budget as "--budget NS"
  aging as "--aging PPB"
  notice as "--notice DURATION"
  silence as "--silence DURATION"
}

fn main() -> u8 {
  options = cli.read<Options>("lock-loss-watchdog") catch e { return cli.report(e) }
  settings = monitor.Settings {
    folder: options.folder.path(),
    model: Model { budget_ns: options.budget, aging_per_day: options.aging },
    notice: options.notice,
    silence: options.silence,
  }

  with Log = logging.JsonLogger.new() {
    monitor.run(settings) catch e {
      logging.error("can't watch the folder", [("reason", "{e}")])
      return 1
    }
  }

  0
}

// lock-loss-watchdog FOLDER --budget NS --aging PPB
import cli
import logging
import ./alert { Notice }
import ./cutoff { Cutoff }
import ./learning { Averaging }
import ./monitor
import ./projection { Aging, Budget, Model }
import ./silence
import ./watchdog { Watchdog }

// Follows a servo daemon's logs, and warns before a holdover exceeds its time error budget.
data Options {
  folder: cli.File,
  budget: Budget,               // the largest time error that's allowed, in nanoseconds
  aging: Aging,                 // how fast the oscillator's frequency may age, in ppb a day
  average: learning.Length?,    // take the frequency from this long a window of locked samples
  learn_aging: Bool,            // measure the aging over a day, and use it if it's the larger
  notice: Notice = 10m,         // how long before the deadline to raise the alert
  silence: silence.Limit = 1m,  // how long to go without a sample before warning of it
  since: Cutoff?,               // leave out holdovers that started before this, but not alerts
}

Options is cli.Cli {
  folder as "FOLDER"
  budget as "--budget NS"
  aging as "--aging PPB"
  average as "--average DURATION"
  learn_aging as "--learn-aging"
  notice as "--notice DURATION"
  silence as "--silence DURATION"
  since as "--since TIME"
}

// Every check goes by the budget, aging, averaging and notice of the command line.
claim before Watchdog.escalate(checked, _, notice) {
  any cli.read<Options>(_, _, _, _, _) returned options {
    checked.model.budget_ns == options.budget
      and checked.model.aging_per_day == options.aging
      and checked.learner?.averaging.length == options.average
      and (checked.learner?.averaging.learns_aging == true) == options.learn_aging
      and notice == options.notice
  }
}

// Holdovers are old by the command line's --since.
claim before monitor.run(settings) {
  any cli.read<Options>(_, _, _, _, _) returned options { settings.since == options.since }
}

// Samples and checks each have one way in, so the claims of these two cover them all.
claim never uses Watchdog.observe except [monitor.Monitor.take_in]
claim never uses Watchdog.escalate except [monitor.Monitor.check]
claim never uses Watchdog.restate except [monitor.Monitor.check]

fn main() -> u8 {
  options = cli.read<Options>("lock-loss-watchdog") catch e { return cli.report(e) }
  if options.learn_aging and options.average is none {
    return cli.report(cli.invalid("lock-loss-watchdog", "--learn-aging needs --average"))
  }

  settings = monitor.Settings {
    folder: options.folder.path(),
    model: Model { budget_ns: options.budget, aging_per_day: options.aging },
    averaging: options.average.map(length => Averaging {
      length,
      learns_aging: options.learn_aging,
    }),
    notice: options.notice,
    silence: options.silence,
    since: options.since,
  }

  with Log = logging.JsonLogger.new() {
    monitor.run(settings) catch e {
      logging.error("can't watch the folder", [("reason", "{e}")])
      return 1
    }
  }

  0
}

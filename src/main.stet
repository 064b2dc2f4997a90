// lock-loss-watchdog FOLDER --budget NS --aging PPB
import cli
import io
import logging
import ./alert { Notice }
import ./projection { Aging, Budget, Model }
import ./report
import ./tail { Tail }
import ./watchdog { Watchdog }

// Reads a servo daemon's log.
data Options {
  folder: cli.File,
  budget: Budget,        // the largest time error that's allowed, in nanoseconds
  aging: Aging,          // how fast the oscillator's frequency may age, in ppb a day
  notice: Notice = 10m,  // how long before the deadline to raise the alert
}

Options is cli.Cli {
  folder as "FOLDER", budget as "--budget NS", aging as "--aging PPB"
  notice as "--notice DURATION"
}

fn read_log(options: Options) {
  var watchdog = Watchdog.new(Model { budget_ns: options.budget, aging_per_day: options.aging })
  var tail = Tail.new(io.open("{options.folder.path()}/servo.log"), "servo.log")
  tail.read_new(sample => {
    if watchdog.observe(sample) is some(event) { report.log_event(event) }
  })

  now = Clock.now()
  if watchdog.refresh() is some(deadline) { report.log_projection(deadline, now) }
  if watchdog.escalate(now, options.notice) is some(raised) {
    report.log_alert(raised, watchdog.deadline(), now)
  }
}

fn main() -> u8 {
  options = cli.read<Options>("lock-loss-watchdog") catch e { return cli.report(e) }
  with Log = logging.JsonLogger.new() {
    read_log(options) catch e {
      logging.error("can't read the logs", [("reason", "{e}")])
      return 1
    }
  }

  0
}

// lock-loss-watchdog FOLDER
import cli
import io
import logging
import ./report
import ./sample
import ./watchdog { Watchdog }

// Reads a servo daemon's log.
data Options { folder: cli.File }

Options is cli.Cli { folder as "FOLDER" }

fn read_log(options: Options) {
  var watchdog = Watchdog.new()
  io.open("{options.folder.path()}/servo.log").each_line(line => {
    parsed = sample.parse(line) catch problem {
      logging.warn("line skipped", [("reason", problem.message)])
      return
    }

    if watchdog.observe(parsed) is some(event) { report.log_event(event) }
  })
}

fn main() -> u8 {
  options = cli.read<Options>("lock-loss-watchdog") catch e { return cli.report(e) }
  with Log = logging.JsonLogger.new() {
    read_log(options) catch e {
      logging.error("can't read the logs", [("reason", "{e}")])
      return 1
    }
  }

  0
}

// Words what the watchdog finds, as lines of its own log.
import logging
import runtime
import time
import ./alert { Alert }
import ./learning { Learned }
import ./projection { Deadline }
import ./sample { Instant, moment_of }
import ./watchdog { Ending, Event }

// `Log` doesn't say whether a line was written, but the runtime counts those that weren't.
pub port LostLines {
  count() -> Int
}

data RuntimeCount {}

RuntimeCount is LostLines {
  fn count(self) -> Int { runtime.read(:log_lost) else 0 }  // A simulated machine loses none.
}

default LostLines = RuntimeCount {}

pub fn log_event(event: Event) {
  claim log_baseline.calls.size == if event is :started(_, some(_)) { 1 } else { 0 }
  claim before log_baseline(learned) { event is :started(_, given) and given == learned }

  match event {
    :started(start, learned) => {
      logging.warn("holdover started", [("start", show_start(start))])
      if learned is some(known) { log_baseline(known) }
    }
    :ended(ending) => log_ending(ending)
  }
}

fn log_baseline(learned: Learned) {
  var fields: List<(LogLine, LogLine)> = [
    ("frequency", "{learned.baseline.frequency}"),
    ("aging", "{learned.aging_per_day}"),
  ]
  match learned.measurement {
    :not_asked => {}
    :unknown => fields.push(("measured_aging", "unknown"))
    :measured(aging) => fields.push(("measured_aging", "{aging}"))
  }

  level: logging.Level = if learned.window.is_thin { :warn } else { :info }
  logging.log(level, "holdover baseline", fields, [("samples", learned.window.samples)])
}

fn log_ending(ending: Ending) {
  budget: LogLine = match ending.kept_budget {
    some(true) => "kept"
    some(false) => "exceeded"
    none => "unknown"
  }

  fields: List<(LogLine, LogLine)> = [
    ("start", show_start(ending.start)),
    ("end", show(ending.end)),
    ("budget", budget),
  ]
  logging.info("holdover ended", fields)
}

pub fn log_copy(file: Str) {
  logging.warn("file is a copy, so its old samples are skipped", [("file", "{file}")])
}

pub fn log_step_back(from: Instant, to: Instant) {
  logging.warn("the timestamps went back", [
    ("from", "{moment_of(from)}"),
    ("to", "{moment_of(to)}"),
  ])
}

// Returns whether it was written.
pub fn log_alert(raised: Alert, deadline: Deadline?, now: Moment) -> Bool {
  message: LogLine = match raised {
    :near => "alert: the deadline is near"
    :passed => "alert: the deadline has passed"
    :no_deadline => "alert: no locked sample to project from"
  }

  lost = LostLines.count()
  if deadline is some(known) {
    log_with_deadline(:error, message, known, now)
  } else {
    logging.error(message)
  }

  LostLines.count() == lost
}

pub fn log_alert_cleared() { logging.info("alert cleared") }

pub fn log_projection(deadline: Deadline, now: Moment) {
  log_with_deadline(:info, "deadline projected", deadline, now)
}

fn log_with_deadline(level: logging.Level, message: LogLine, deadline: Deadline, now: Moment) {
  match deadline {
    :at(second) => {
      moment = Moment.from_seconds(second)
      seconds_left = (moment - now).micros().floor_div(1_000_000)
      fields: List<(LogLine, LogLine)> = [("deadline", "{time.Timestamp.of(moment).text()}")]
      logging.log(level, message, fields, [("seconds_left", seconds_left)])
    }
    :at_start => logging.log(level, message, [("deadline", "over budget from the start")])
    :unlimited => logging.log(level, message, [("deadline", "none")])
  }
}

fn show(instant: Instant) -> LogLine { "{time.Timestamp.from_nanos(instant).text()}" }

fn show_start(start: Instant?) -> LogLine {
  if start is some(instant) { show(instant) } else { "unknown" }
}

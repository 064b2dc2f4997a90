// Words what the watchdog finds, as lines of its own log.
import logging
import time
import ./sample { Instant }
import ./watchdog { Event }

pub fn log_event(event: Event) {
  match event {
    :started(start) => logging.warn("holdover started", [("start", show_start(start))])
    :ended(ending) => {
      logging.info("holdover ended", [
        ("start", show_start(ending.start)),
        ("end", show(ending.end)),
      ])
    }
  }
}

fn show(instant: Instant) -> LogLine { "{time.Timestamp.from_nanos(instant).text()}" }

fn show_start(start: Instant?) -> LogLine {
  if start is some(instant) { show(instant) } else { "unknown" }
}

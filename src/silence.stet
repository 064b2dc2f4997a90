// A daemon that dies while it's locked logs no holdover, so silence mustn't pass for health.
import logging

pub type Limit = Duration where it > 0s, "has to be more than zero"

pub type Silence { limit: Limit, started_at: MonotonicTime, is_reported: Bool = false }

pub fn Silence.new(limit: Limit) -> Silence { Silence { limit, started_at: Clock.monotonic() } }

// `last_read_at` is when the latest sample was read, if there has been one.
pub fn Silence.warn_if_due(edit self, last_read_at: MonotonicTime?) {
  quiet_for = Clock.monotonic() - (last_read_at else @started_at)
  if @is_reported or quiet_for < @limit { return }
  @is_reported = true
  logging.log(:warn, "no samples are arriving", numbers: [("seconds", quiet_for.seconds())])
}

pub fn Silence.end(edit self) {
  if replace(edit @is_reported, false) { logging.info("samples are arriving again") }
}

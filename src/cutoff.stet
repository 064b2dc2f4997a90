// The time before which a holdover is old.
import time { Timestamp }
import ./sample { Instant }

// It can be before 1970 or after 2262, so it isn't an Instant.
pub data Cutoff { timestamp: Timestamp }

pub Cutoff is Shown, FromText {
  misfit = "must be a time such as 2027-01-07T16:00:00Z, with up to nine decimals"

  fn text(self) -> Text { @timestamp.text() }

  fn read(text: Str) -> Cutoff? {
    // Timestamp's own reader would drop any decimals after the ninth.
    if text.cut('.').1 is some(fraction) and fraction.bytes.skip(0, digits) > 9 { return none }
    Cutoff { timestamp: try Timestamp.read(text) }
  }
}

const digits = ascii_set("0123456789")

// Nanoseconds since 1970 began.
pub spec fn Cutoff.nanos(self) -> Int {
  (seconds, nanos) = @timestamp.to_parts()
  seconds * 1_000_000_000 + nanos
}

pub fn Cutoff.is_after(self, instant: Instant) -> Bool {
  claim result == (instant < @nanos())

  Timestamp.from_nanos(instant) < @timestamp
}

// Works out the time that a check goes by, from the host's clock and the samples' timestamps.
import ./sample { Instant, Sample, moment_of }

// A sample's timestamp, and when it was read.
pub data Reading { time: Instant, read_at: MonotonicTime }

// Whether its timestamp has gained on the other's by more than the time between the two reads.
fn Reading.is_ahead_of(self, other: Reading) -> Bool {
  moment_of(@time) - moment_of(other.time) > @read_at - other.read_at
}

pub type ServoClock {
  pub readonly latest: Reading? = none,
  // The readings from the last locked sample on, and the one that puts the time furthest ahead.
  pub readonly since_lock: ProofOnly<List<Reading>> = proof_only([]),
  leading: Reading? = none,
}
  claim @latest == @since_lock.last()
  claim if @leading is some(leading) {
    @since_lock.has(leading) and every reading in @since_lock { not reading.is_ahead_of(leading) }
  } else {
    @since_lock.is_empty()
  }

pub fn ServoClock.new() -> ServoClock { ServoClock {} }

// Takes in a sample that has just been read.
pub fn ServoClock.add(edit self, sample: Sample) {
  reading = Reading { time: sample.time, read_at: Clock.monotonic() }
  @latest = reading
  if sample.state == :locked {
    @since_lock = proof_only([])
    @leading = none
  }

  @since_lock = proof_only(@since_lock + [reading])
  if @leading is not some(leading) or reading.is_ahead_of(leading) { @leading = reading }
}

// The host's clock may be behind the servo's, and the logs may be stale. Either would delay an
// alert, so this goes by whichever is later. So would a servo's clock that's stepped back or stuck,
// so the latest sample isn't the only one that counts.
pub fn ServoClock.now(self) -> Moment {
  claim any Clock.now returned host { result >= host }

  // Whatever comes after a sample, short of a lock, the time since it was read still counts.
  claim every reading in @since_lock {
    any Clock.monotonic returned now { result.micros() >= reading.servo_micros(now) }
  }

  // Nor is it ahead of all of those.
  claim (any Clock.now returned host { result == host }) or any reading in @since_lock {
    any Clock.monotonic returned now { result.micros() == reading.servo_micros(now) }
  }

  leading = @leading else return Clock.now()
  max(Clock.now(), moment_of(leading.time) + (Clock.monotonic() - leading.read_at))
}

// What the servo's clock has come to since. A Moment stops at 2^59 microseconds.
spec fn Reading.servo_micros(self, now: MonotonicTime) -> Int {
  min(@time / 1000 + (now - @read_at).micros(), 1 << 59)
}

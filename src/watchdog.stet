// Follows the servo in and out of holdover. It knows nothing of files, and reads no clock.
import ./sample { Instant, Sample }

pub type Event =
  | started(start: Instant?)  // There's no start if the logs have no locked sample before it.
  | ended(Ending)

pub data Ending { start: Instant?, end: Instant }

type Holdover { start: Instant? }

pub type Watchdog {
  last_locked: Sample? = none,
  holdover: Holdover? = none,
  seen: ProofOnly<List<Sample>> = proof_only([]),
}
  claim @last_locked == last_locked_in(@seen)
  claim (@holdover is not none) == (@seen.last() is some(latest) and latest.state != :locked)
  claim if @holdover is some(holdover) { holdover.start == last_locked_in(@seen)?.time }

spec fn last_locked_in(samples: [Sample]) -> Sample? {
  latest = samples.last() else return none
  if latest.state == :locked { latest } else { last_locked_in(samples[..samples.size - 1]) }
}

pub fn Watchdog.new() -> Watchdog { Watchdog {} }

pub fn Watchdog.observe(edit self, sample: Sample) -> Event? {
  claim @seen == old @seen + [sample]

  // Each holdover is announced once, and so is its end.
  claim (result is some(:started(_))) == (old @holdover is none and sample.state != :locked)
  claim (result is some(:ended(_))) == (old @holdover is not none and sample.state == :locked)

  // Both date it from the last locked sample before it.
  claim if result is some(:started(start)) { start == last_locked_in(old @seen)?.time }
  claim if result is some(:ended(ending)) {
    ending.start == last_locked_in(old @seen)?.time and ending.end == sample.time
  }

  @seen = proof_only(@seen + [sample])
  if sample.state == :locked {
    @last_locked = sample
    holdover = try @holdover.take()
    return :ended(Ending { start: holdover.start, end: sample.time })
  }

  if @holdover is not none { return none }
  @holdover = Holdover { start: @last_locked?.time }
  :started(@last_locked?.time)
}

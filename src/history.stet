// Remembers the recent locked samples, and averages any window of them.
//
// It keeps running totals, so a window costs two binary searches however many samples it holds.
import ./sample { Correction, Instant, Ppb, Sample }

pub data Window { samples: Size, mean_correction: Correction, mean_time: Instant, is_thin: Bool }

// The locked samples from the latest step back on.
pub spec fn locks_since_step(seen: [Sample]) -> [Sample] {
  last = seen.last() else return []
  earlier = seen[..seen.size - 1]
  is_step = earlier.last() is some(previous) and last.time < previous.time
  (if is_step { [] } else { locks_since_step(earlier) })
    + (if last.state == :locked { [last] } else { [] })
}

// What a window holds, as README.md gives it.
pub spec fn window_in(seen: [Sample], end: Int, length_ns: Int) -> [Sample] {
  locks_since_step(seen).filter(lock => end - length_ns < lock.time <= end)
}

pub spec fn Window.describes(self, locks: [Sample], length_ns: Int) -> Bool {
  count = locks.size
  corrections = locks.sum(lock => lock.correction.units)

  // The mean correction is the nearest, with ties away from zero, and the mean time is rounded
  // down.
  excess = 2 * (@mean_correction.units * count - corrections)
  count > 0
    and @samples == count
    and (if corrections >= 0 { -count < excess <= count } else { -count <= excess < count })
    and @mean_time * count <= locks.sum(lock => lock.time) < (@mean_time + 1) * count
    and @is_thin == (2 * (locks[count - 1].time - locks[0].time) < length_ns)
}

type Totals { count: Size = 0, times: i128 = 0, corrections: i128 = 0 }

// A timestamp that some locks have, and the totals of those before them. Locks with the same
// timestamp share a mark, so a clock that sticks doesn't use up memory.
type Mark { time: Instant, before: Totals }

pub type History {
  pub readonly reach_ns: Size,  // How far back from the latest sample a window may begin
  pub readonly latest: Instant = 0,
  marks: Deque<Mark> = Deque(),
  totals: Totals = Totals {},
  pub readonly seen: ProofOnly<List<Sample>> = proof_only([]),
}
  claim @latest == (@seen.last()?.time else 0)

pub fn History.new(reach_ns: Size) -> History {
  claim result.reach_ns == reach_ns and result.seen.is_empty()

  History { reach_ns }
}

// Takes in the next sample. One that isn't locked can still be a step back.
pub fn History.add(edit self, sample: Sample) {
  claim @seen == old @seen + [sample] and @reach_ns == old @reach_ns

  if sample.time < @latest {
    @marks.clear()
    @totals = Totals {}
  }

  @seen = proof_only(@seen + [sample])
  @latest = sample.time
  if sample.state == :locked {
    if @marks.last()?.time != sample.time {
      @marks.push_back(Mark { time: sample.time, before: @totals })
    }

    @totals.count += 1
    @totals.times += sample.time
    @totals.corrections += sample.correction.units
  }

  while @marks.first() is some(oldest) and oldest.time <= @latest - @reach_ns { @marks.pop_front() }
}

// Returns none if the window is empty.
pub fn History.window(self, end: Int, length_ns: Size) -> Window? {
  proved require end - length_ns >= @latest - @reach_ns
  claim match result {
    some(window) => window.describes(window_in(@seen, end, length_ns), length_ns)
    none => window_in(@seen, end, length_ns).is_empty()
  }

  first = @marks_until(end - length_ns)
  beyond = @marks_until(end)
  if first >= beyond { return none }

  before = @totals_before(first)
  through = @totals_before(beyond)
  samples = through.count - before.count
  mean = (through.corrections - before.corrections).div_round(samples, :half_up)
    else panic("every mark has a lock")
  Window {
    samples,
    mean_correction: Ppb.units(Int(mean)),
    mean_time: Int((through.times - before.times) / samples),
    is_thin: 2 * (@marks[beyond - 1].time - @marks[first].time) < length_ns,
  }
}

// How many marks are dated no later than this.
fn History.marks_until(self, time: Int) -> Size {
  var low = 0, high = @marks.size
  while low < high {
    middle = (low + high) / 2
    if @marks[middle].time <= time { low = middle + 1 } else { high = middle }
  }

  low
}

fn History.totals_before(self, index: Size) -> Totals { @marks.get(index)?.before else @totals }

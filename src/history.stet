// Remembers the recent locked samples, and averages any window of them.
//
// It keeps running totals, so a window costs two binary searches however many samples it holds.
import ./sample { Correction, Instant, Ppb, Sample }

part proofs/history

pub data Window { samples: Size, mean_correction: Correction, mean_time: Instant, is_thin: Bool }

// The locked samples from the latest step back on.
pub spec fn locks_since_step(seen: [Sample]) -> [Sample] {
  claim is_in_order(result) and every lock in result { lock.time <= (seen.last()?.time else 0) }

  last = seen.last() else return []
  earlier = seen[..seen.size - 1]
  is_step = earlier.last() is some(previous) and last.time < previous.time
  (if is_step { [] } else { locks_since_step(earlier) })
    + (if last.state == :locked { [last] } else { [] })
}

// What a window holds, as README.md gives it.
pub spec fn window_in(seen: [Sample], end: Int, length_ns: Int) -> [Sample] {
  locks_since_step(seen).filter(lock => end - length_ns < lock.time <= end)
}

pub spec fn Window.describes(self, locks: [Sample], length_ns: Int) -> Bool {
  locks.size > 0
    and @averages(
      locks.size,
      locks.sum(lock => lock.time),
      locks.sum(lock => lock.correction.units),
    )
    and @is_thin == (2 * (locks[locks.size - 1].time - locks[0].time) < length_ns)
}

// The mean correction is the nearest, with ties away from zero, and the mean time is rounded down.
pub spec fn Window.averages(self, count: Int, times: Int, corrections: Int) -> Bool {
  opaque
  excess = 2 * (@mean_correction.units * count - corrections)
  @samples == count
    and (if corrections >= 0 { -count < excess <= count } else { -count <= excess < count })
    and @mean_time * count <= times < (@mean_time + 1) * count
}

type Totals { count: Size = 0, times: i128 = 0, corrections: i128 = 0 }

// A timestamp that some locks have, and the totals of those before them. Locks with the same
// timestamp share a mark, so a clock that sticks doesn't use up memory.
type Mark { time: Instant, before: Totals }

pub type History {
  pub readonly reach_ns: Size,  // How far back from the latest sample a window may begin
  pub readonly latest: Instant = 0,
  marks: Deque<Mark> = Deque(),
  totals: Totals = Totals {},
  pub readonly seen: ProofOnly<List<Sample>> = proof_only([]),
}
  claim @latest == (@seen.last()?.time else 0)
  claim @totals.count == locks_since_step(@seen).size and @totals.adds_up(locks_since_step(@seen))
  claim are_marked(locks_since_step(@seen), @marks.items(), @latest - @reach_ns)

  // There's at most one mark for each timestamp within reach, however long the logs are.
  claim every index, mark in @marks.items() {
    @latest - @reach_ns < mark.time <= @latest
      and if index > 0 { @marks.items()[index - 1].time < mark.time }
  }

pub fn History.new(reach_ns: Size) -> History {
  claim result.reach_ns == reach_ns and result.seen.is_empty()

  History { reach_ns }
}

// Takes in the next sample. One that isn't locked can still be a step back.
pub fn History.add(edit self, sample: Sample) {
  claim @seen == old @seen + [sample] and @reach_ns == old @reach_ns

  if sample.time < @latest {
    @marks.clear()
    @totals = Totals {}
  }

  spec locks = if sample.time < @latest { [] } else { locks_since_step(@seen) }
  spec marks = @marks.items()
  spec totals = @totals
  prove are_marked(locks, marks, sample.time - @reach_ns)
  prove (@seen + [sample])[..@seen.size] == @seen
  @seen = proof_only(@seen + [sample])
  @latest = sample.time
  prove locks_since_step(@seen) == if sample.state == :locked { locks + [sample] } else { locks }
  if sample.state == :locked {
    if @marks.last()?.time != sample.time {
      @marks.push_back(Mark { time: sample.time, before: @totals })
    }

    proof marking_keeps_marks_true(
      locks,
      marks,
      totals,
      sample,
      @marks.items(),
      @latest - @reach_ns,
    )
    @totals.count += 1
    @totals.times += sample.time
    @totals.corrections += sample.correction.units
  }

  while @marks.first() is some(oldest) and oldest.time <= @latest - @reach_ns {
    invariant are_marked(locks_since_step(@seen), @marks.items(), @latest - @reach_ns)
    invariant every index, mark in @marks.items() {
      mark.time <= @latest and if index > 0 { @marks.items()[index - 1].time < mark.time }
    }

    proof forgetting_keeps_marks_true(locks_since_step(@seen), @marks.items(), @latest - @reach_ns)
    @marks.pop_front()
  }
}

// Returns none if the window is empty.
pub fn History.window(self, end: Int, length_ns: Size) -> Window? {
  proved require end - length_ns >= @latest - @reach_ns
  claim match result {
    some(window) => window.describes(window_in(@seen, end, length_ns), length_ns)
    none => window_in(@seen, end, length_ns).is_empty()
  }

  first = @marks_until(end - length_ns)
  beyond = @marks_until(end)
  spec locks = locks_since_step(@seen)
  spec from = count_before(@marks.items(), first, locks.size)
  spec to = count_before(@marks.items(), beyond, locks.size)
  proof window_is_a_slice(locks, from, to, end, length_ns)
  if first >= beyond { return none }

  before = @totals_before(first)
  through = @totals_before(beyond)
  totals = Totals {
    count: through.count - before.count,
    times: through.times - before.times,
    corrections: through.corrections - before.corrections,
  }

  spec held = locks[from..to]
  prove @marks.items()[first].stands_for(locks, count_before(@marks.items(), first + 1, locks.size))
  prove @marks.items()[beyond - 1].stands_for(locks, to)
  prove before.adds_up(locks) and before.count == from
  prove through.adds_up(locks) and through.count == to
  prove locks[..to] == locks[..from] + held
  prove totals.times == held.sum(lock => lock.time)
  prove totals.corrections == held.sum(lock => lock.correction.units)
  prove held == window_in(@seen, end, length_ns)
  totals.average(is_thin: 2 * (@marks[beyond - 1].time - @marks[first].time) < length_ns)
}

fn Totals.average(self, is_thin: Bool) -> Window {
  claim result.is_thin == is_thin and result.averages(@count, @times, @corrections)

  mean = @corrections.div_round(@count, :half_up) else panic("every mark has a lock")
  Window {
    samples: @count,
    mean_correction: Ppb.units(Int(mean)),
    mean_time: Int(@times.floor_div(@count)),
    is_thin,
  }
}

// How many marks are dated no later than this.
fn History.marks_until(self, time: Int) -> Size {
  claim result <= @marks.size
  claim result == 0 or @marks[result - 1].time <= time
  claim result == @marks.size or time < @marks[result].time
  claim if time >= @latest - @reach_ns {
    locks = locks_since_step(@seen)
    splits_at(locks, count_before(@marks.items(), result, locks.size), time)
  }

  var low = 0, high = @marks.size
  while low < high {
    invariant 0 <= low <= high <= @marks.size

    middle = (low + high) / 2
    if @marks[middle].time <= time { low = middle + 1 } else { high = middle }
  }

  low
}

fn History.totals_before(self, index: Size) -> Totals { @marks.get(index)?.before else @totals }

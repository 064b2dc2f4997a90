// Why the marks can stand in for the locks.
part of history

spec fn is_in_order(locks: [Sample]) -> Bool {
  every late in 0..locks.size {
    every early in 0..late { locks[early].time <= locks[late].time }
  }
}

spec fn Totals.adds_up(self, locks: [Sample]) -> Bool {
  @count <= locks.size
    and @times == locks[..@count].sum(lock => lock.time)
    and @corrections == locks[..@count].sum(lock => lock.correction.units)
}

spec fn count_before(marks: [Mark], index: Int, total: Int) -> Int {
  if 0 <= index < marks.size { marks[index].before.count } else { total }
}

// A mark stands for the locks from its own count up to the next mark's.
spec fn Mark.stands_for(self, locks: [Sample], next: Int) -> Bool {
  @before.count < next <= locks.size
    and @before.adds_up(locks)
    and locks[@before.count].time == @time
    and locks[next - 1].time == @time
}

// Only the locks up to `forgotten_until` may have lost their marks.
spec fn are_marked(locks: [Sample], marks: [Mark], forgotten_until: Int) -> Bool {
  forgotten = count_before(marks, 0, locks.size)
  (every index in 0..marks.size {
    marks[index].stands_for(locks, count_before(marks, index + 1, locks.size))
  })
    and (forgotten == 0
      or (forgotten <= locks.size and locks[forgotten - 1].time <= forgotten_until))
}

// Whether just the first `count` locks are dated no later than `time`, given that they're in order.
spec fn splits_at(locks: [Sample], count: Int, time: Int) -> Bool {
  0 <= count <= locks.size
    and (count == 0 or locks[count - 1].time <= time)
    and (count == locks.size or time < locks[count].time)
}

proof fn window_is_a_slice(locks: [Sample], from: Int, to: Int, end: Int, length_ns: Int) {
  require is_in_order(locks), length_ns >= 0
  require splits_at(locks, from, end - length_ns), splits_at(locks, to, end)
  claim from <= to and locks.filter(lock => end - length_ns < lock.time <= end) == locks[from..to]

  filter_none(locks[..from], lock => end - length_ns < lock.time <= end)
  filter_all(locks[from..to], lock => end - length_ns < lock.time <= end)
}

proof fn marking_keeps_marks_true(
  locks: [Sample],
  marks: [Mark],
  totals: Totals,
  lock: Sample,
  marked: [Mark],
  forgotten_until: Int,
) {
  require are_marked(locks, marks, forgotten_until)
  require totals.count == locks.size and totals.adds_up(locks)
  require if marks.last()?.time == lock.time {
    marked == marks
  } else {
    marked == marks + [Mark { time: lock.time, before: totals }]
  }

  claim are_marked(locks + [lock], marked, forgotten_until)
}

proof fn forgetting_keeps_marks_true(locks: [Sample], marks: [Mark], forgotten_until: Int) {
  require are_marked(locks, marks, forgotten_until)
  require marks.size > 0 and marks[0].time <= forgotten_until
  claim are_marked(locks, marks[1..], forgotten_until)
}

pub proof fn means_are_unique(a: Window, b: Window, locks: [Sample], length_ns: Int) {
  require a.describes(locks, length_ns), b.describes(locks, length_ns)
  claim a.mean_correction == b.mean_correction and a.mean_time == b.mean_time
}

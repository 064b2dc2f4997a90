fn locked_at(time: Instant) -> Sample {
  Sample { time, state: :locked, offset_ns: 0, correction: 0 }
}

type Reader { copies: Copies, last_read: Instant? = none }

// Gives it a file of locked samples, and returns the timestamps of those that were read.
fn Reader.read_file(edit self, times: [Instant]) -> List<Instant> {
  var admitted = List<Instant>()
  for index, time in times {
    if index == 0 {
      _ = @copies.start_file(locked_at(time), is_in_holdover: true)
    }

    if @copies.admit(locked_at(time), @last_read) {
      admitted.push(time)
      @last_read = time
    }
  }

  admitted
}

test "a file is a copy only if its first sample is another's first, in all four fields" {
  var reader = Reader { copies: Copies.new() }
  first = locked_at(5)
  expect reader.read_file([5, 6]) == [5, 6]
  for other in [
    locked_at(6),
    Sample { ..first, state: :holdover },
    Sample { ..first, offset_ns: 1 },
    Sample { ..first, correction: 0.000001 },
  ] {
    expect not reader.copies.start_file(other, is_in_holdover: false)
  }

  expect reader.copies.start_file(first, is_in_holdover: false)
}

test "a copy is skipped up to the last sample that was read, and not up to the highest" {
  var reader = Reader { copies: Copies.new() }
  expect reader.read_file([10, 90, 20]) == [10, 90, 20]
  expect reader.read_file([10, 90, 15, 20, 21, 5]) == [21, 5]
}

test "a lock that a copy repeats isn't read even after a new sample" {
  var reader = Reader { copies: Copies.new() }
  expect reader.read_file([10, 11]) == [10, 11]
  expect reader.read_file([10, 12, 11, 13]) == [12, 13]
}

test "a step back beyond what's remembered costs a copy its new samples, and repeats none" {
  var reader = Reader { copies: Copies.new(capacity: 2) }
  times: List<Instant> = [10, 20, 30, 40, 50, 60, 70, 15]
  expect reader.read_file(times) == times
  expect reader.read_file(times + [16, 39, 41]) == [41]
}

test "a clock that started over in an earlier file costs a copy none of its new samples" {
  var reader = Reader { copies: Copies.new(capacity: 2) }
  expect reader.read_file([100, 101, 102]).size == 3 and reader.read_file([1, 2, 3, 4, 5]).size == 5
  expect reader.read_file([1, 2, 3, 4, 5, 6]) == [6]
}

type Capacity = Int where 1 <= it <= 4
type Gaps = List<u8> where 1 <= it.size <= 8

test "while the clock only rises, a copy gives just its new samples, however little is remembered" (
  capacity: Capacity,
  files: List<(Gaps, u8, u8)>,
) {
  var reader = Reader { copies: Copies.new(capacity) }, earlier = List<List<Instant>>(), time = 0
  for (gaps, which, length) in files {
    var added = List<Instant>()
    for gap in gaps {
      time += 1 + Int(gap)
      added.push(time)
    }

    var times = List<Instant>()
    if earlier.get(which % 8) is some(original) { times = original.first_items(length) }
    earlier.push(times + added)
    expect reader.read_file(times + added) == added
  }
}

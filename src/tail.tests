import file_details
import system { FakeDisk, FakeLog }

with Fs, Disk, FileInfo, FileControl = FakeDisk.new(), Log = FakeLog.new()

fn append(text: [u8]) { file_details.append("servo.log", text, 0o644) }

fn new_tail() -> Tail {
  append("")
  Tail.new(io.open("servo.log"), "servo.log")
}

fn Tail.new_times(edit self) -> List<Int> {
  var times = List<Int>()
  @read_new(found => times.push(found.sample.time))
  times
}

test "each sample is read once, wherever the writes are split" (sizes: List<u8>) {
  var tail = new_tail(), times = List<Int>(), at = 0
  text = "1 locked 0 1.25\n\n22 holdover 0 1.25\r\n333 locked 0 1.25\n".bytes
  for size in sizes + [255] {
    piece = text[at..].first_items(size)
    append(piece)
    at += piece.size
    times += tail.new_times()
  }

  expect times == [1, 22, 333] and Log.lines.is_empty()
}

test "a file of many chunks is read whole" {
  var tail = new_tail()
  times = List.filled_by(10_000, index => index)
  append(times.map(time => "{time} holdover 0 0\n").join(""))
  expect tail.new_times() == times and Log.lines.is_empty()
}

test "a line that isn't a sample is reported, and the next one is read" {
  var tail = new_tail()
  append("1 locked 0 0\n2 lost 0 0\n3 locked 0 0\n")
  expect tail.new_times() == [1, 3]
  expect Log.lines == [
    `warn: line skipped file="servo.log" reason=the state isn't locked, holdover or unlocked line=2`,
  ]
}

test "the end of a very long line isn't taken for a sample" {
  var tail = new_tail()
  append("x".repeat(chunk_bytes * each(1, 2)))
  expect tail.new_times() == []
  append("1 locked 0 0\n2 locked 0 0\n")
  expect tail.new_times() == [2]
  expect Log.lines.size == 1 and Log.lines[0].ends_with("too long line=1")
}

test "a file that ends in a very long line is reported, though none of it is left unread" {
  var tail = new_tail()
  append("x".repeat(chunk_bytes))
  _ = tail.finish(_ => panic("there's no sample"))
  expect Log.lines.size == 1 and Log.lines[0].ends_with("partway through it line=1")
}

test "a line of just under 64 KiB is read and one of 64 KiB isn't, wherever it starts" {
  var tail = new_tail()
  extra = each(0, 1)
  append("\n".repeat(each(0, 1, 65_535)))
  append("1 locked 0 0".pad_end(65_535 + extra) + "\n2 locked 0 0\n")
  expect tail.new_times() == [1, 2][extra..] and Log.lines.size == extra
}

test "a file that was emptied is read from its start, even if it has grown back" {
  var tail = new_tail()
  append("1 locked 0 0\n2 locked 0 0\n")
  expect tail.new_times() == [1, 2]
  io.open_to_write("servo.log").resize(0)
  times = List.filled_by(each(0..=3), index => index + 5)
  for time in times { append("{time} locked 0 0\n") }
  expect tail.new_times() == times
  expect Log.lines.size == 1 and Log.lines[0].contains("rewritten")
}

test "a rewritten file's lines are counted from its start" {
  var tail = new_tail()
  append("1 locked 0 0\n" + "x".repeat(chunk_bytes))
  expect tail.new_times() == [1]
  io.open_to_write("servo.log").resize(0)
  append("2 locked 0 0\nbad\n")
  expect tail.new_times() == [2]
  expect Log.lines.size == 2 and Log.lines[1].ends_with("line=2")
}

test "half a line can be taken back" {
  var tail = new_tail()
  append("1 locked 0 0\n2 loc")
  expect tail.new_times() == [1]
  io.open_to_write("servo.log").resize(13)
  append("3 locked 0 0\n")
  expect tail.new_times() == [3] and Log.lines.is_empty()
}

test "a file's first sample is marked, even after other lines, and again once it's rewritten" {
  var tail = new_tail(), firsts = List<Int>()
  for text in ["\nbad\n1 locked 0 0\n2 locked 0 0\n", "3 locked 0 0\n", "", "4 locked 0 0\n"] {
    if text == "" { io.open_to_write("servo.log").resize(0) } else { append(text) }
    tail.read_new(found => if found.is_first { firsts.push(found.sample.time) })
  }

  expect firsts == [1, 4]
}

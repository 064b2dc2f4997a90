import file_details
import system { FakeDisk, FakeLog }
import tasks

with Fs, Disk, FileInfo, FileControl = FakeDisk.new(), Log = FakeLog.new()

fn append(name: Str, text: Str) {
  io.make_folders("logs")
  file_details.append("logs/{name}", text, 0o644)
}

fn log_time(name: Str, time: Int) { append(name, "{time} locked 0 0\n") }

fn rotate_to(name: Str) { io.rename("logs/servo.log", "logs/{name}") }

fn Follower.new_times(edit self) -> List<Int> {
  var times = List<Int>()
  @catch_up(sample => times.push(sample.time))
  times
}

// A follower that has read servo-1.log, and the first sample of servo.log.
fn under_way() -> Follower {
  log_time("servo-1.log", 1)
  log_time("servo.log", 2)
  var follower = Follower.new("logs")
  expect follower.new_times() == [1, 2]
  follower
}

test "files are read by their numbers, whatever their timestamps, and other names are ignored" {
  log_time("servo.log", 1)
  log_time("servo-10.log", 2)
  log_time("servo-9.log", 3)
  log_time("servo-008.log", 4)
  for name in ["servo-7.log.gz", "servo-.log", "servo--1.log", "notes"] { log_time(name, 5) }
  var follower = Follower.new("logs")
  expect follower.new_times() == [4, 3, 2, 1] and follower.new_times() == []
  expect Log.lines.is_empty()
}

test "a file is read to its end even if it has been rotated and removed" {
  var follower = under_way()
  log_time("servo.log", 3)
  io.remove("logs/servo.log")
  log_time("servo-3.log", 4)
  log_time("servo.log", 5)
  expect follower.new_times() == [3, 4, 5] and Log.lines.is_empty()
}

test "an empty new file doesn't end the old one" {
  var follower = under_way()
  rotate_to("servo-2.log")
  append("servo.log", "")
  expect follower.new_times() == []
  log_time("servo-2.log", 3)
  log_time("servo.log", 4)
  expect follower.new_times() == [3, 4]
}

test "half a line at the end of a rotated file isn't taken for a sample" {
  var follower = under_way()
  append("servo.log", "3 locked 0 12")
  rotate_to("servo-2.log")
  log_time("servo.log", 4)
  expect follower.new_times() == [4]
  expect Log.lines.size == 1 and Log.lines[0].ends_with("the file ends partway through it line=2")
}

test "missing files are reported, and one that turns up later isn't read out of order" {
  var follower = under_way()
  rotate_to("servo-2.log")
  log_time("servo-5.log", 5)
  expect follower.new_times() == [5]
  log_time("servo-3.log", 3)
  expect follower.new_times() == [] and follower.new_times() == []
  expect Log.lines == [
    `warn: files are missing before="servo-5.log" count=2`,
    `warn: file came out of sequence, and is skipped file="servo-3.log"`,
  ]
}

test "the numbers may start over" {
  var follower = under_way()
  rotate_to("servo-0.log")
  io.remove("logs/servo-1.log")
  expect follower.new_times() == []
  log_time("servo-1.log", 3)
  expect follower.new_times() == [3] and Log.lines.is_empty()
}

test "only regular files are logs" {
  log_time("servo-1.log", 1)
  io.make_folders("logs/servo-2.log")
  file_details.make_pipe("logs/servo-3.log", 0o644)
  file_details.make_symlink("servo-1.log", "logs/servo-4.log")
  log_time("servo.log", 2)
  var follower = Follower.new("logs")
  expect follower.new_times() == [1, 2]
}

type Step = write | write_half | rotate | create | remove_read_files | look

test "every sample is read once and in order, however the files rotate" (steps: List<Step>) {
  var follower = Follower.new("logs"), times = List<Int>()
  var written = 0, rest = "", rotations = 0, rotations_seen = 0
  append("servo.log", "")
  for step in steps + [:write, :look] {
    if step is :write | :write_half | :rotate { append("servo.log", replace(edit rest, "")) }
    match step {
      :write => log_time("servo.log", written)
      :write_half => {
        append("servo.log", "{written} locked 0 1")
        rest = "5\n"
      }
      :rotate => {
        rotations += 1
        rotate_to("servo-{rotations}.log")
      }
      :create => append("servo.log", "")
      :remove_read_files => for number in 1..=rotations_seen {
        io.remove("logs/servo-{number}.log")
      }
      :look => {
        times += follower.new_times()
        rotations_seen = rotations
        expect times == List.filled_by(written - (if rest == "" { 0 } else { 1 }), index => index)
      }
    }

    if step is :write | :write_half { written += 1 }
  }

  expect Log.lines.is_empty()
}

test "a daemon that rotates while the folder is being read loses no sample" (pauses: [u8; 12]) {
  var follower = under_way(), times = List<Int>()
  simulate(
    only: [],
    () => tasks.cancel_when(
      () => {
        while not tasks.is_canceled() {
          follower.catch_up(
            sample => times.push(sample.time)
          ) catch io.Error { reason: :canceled, .. } {}
          _ = tasks.sleep(1ms)
        }
      },
      () => {
        for index, pause in pauses {
          _ = tasks.sleep(Int(pause % 8) * 1ms)
          log_time("servo.log", index)
          io.rename("logs/servo.log", "logs/servo-{index + 2}.log", durable: false)
        }
      },
    ),
  )

  expect times + follower.new_times() == List.filled_by(12, index => index) and Log.lines.is_empty()
}

test "reads that fail lose no sample, and repeat none" {
  var follower = under_way(), times = List<Int>()
  for time in 3..=5 {
    log_time("servo.log", time)
    rotate_to("servo-{time - 1}.log")
  }

  log_time("servo.log", 6)
  simulate(() => {
    for _ in 0..2 {
      follower.catch_up(sample => times.push(sample.time)) catch _ {}
    }
  })

  expect times + follower.new_times() == [3, 4, 5, 6] and Log.lines.is_empty()
}

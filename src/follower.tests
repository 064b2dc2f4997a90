import file_details
import system { At, FakeDisk, FakeLog, FileAccess, OpenFile, OpenMode }
import tasks
import unix { FileInfo }

with Fs, Disk, FileInfo, FileControl = FakeDisk.new(), Log = FakeLog.new()

fn append(name: Str, text: Str) {
  io.make_folders("logs")
  file_details.append("logs/{name}", text, 0o644)
}

fn log_time(name: Str, time: Int) { append(name, "{time} locked 0 0\n") }

fn rotate_to(name: Str) { io.rename("logs/servo.log", "logs/{name}") }

fn touch(name: Str, second: Int) {
  time = system.FileTime.from_seconds(second)
  file_details.set_times("logs/{name}", time, time)
}

fn Follower.new_times(edit self) -> List<Int> {
  var times = List<Int>()
  @catch_up(found => times.push(found.sample.time))
  times
}

// A follower that has read servo-1.log, and the first sample of servo.log.
fn under_way() -> Follower {
  log_time("servo-1.log", 1)
  log_time("servo.log", 2)
  var follower = Follower.new("logs")
  expect follower.new_times() == [1, 2]
  follower
}

test "files are read by their numbers, whatever their timestamps, and other names are ignored" {
  log_time("servo.log", 1)
  log_time("servo-10.log", 2)
  log_time("servo-9.log", 3)
  log_time("servo-008.log", 4)
  for name in ["servo-7.log.gz", "servo-.log", "servo--1.log", "notes"] { log_time(name, 5) }
  var follower = Follower.new("logs")
  expect follower.new_times() == [4, 3, 2, 1] and follower.new_times() == []
  expect Log.lines.is_empty()
}

test "a file is read to its end even if it has been rotated and removed" {
  var follower = under_way()
  log_time("servo.log", 3)
  io.remove("logs/servo.log")
  log_time("servo-3.log", 4)
  log_time("servo.log", 5)
  expect follower.new_times() == [3, 4, 5] and Log.lines.is_empty()
}

test "an empty new file doesn't end the old one" {
  var follower = under_way()
  rotate_to("servo-2.log")
  append("servo.log", "")
  expect follower.new_times() == []
  log_time("servo-2.log", 3)
  log_time("servo.log", 4)
  expect follower.new_times() == [3, 4]
}

test "half a line at the end of a rotated file isn't taken for a sample" {
  var follower = under_way()
  append("servo.log", "3 locked 0 12")
  rotate_to("servo-2.log")
  log_time("servo.log", 4)
  expect follower.new_times() == [4]
  expect Log.lines.size == 1 and Log.lines[0].ends_with("the file ends partway through it line=2")
}

test "missing files are reported, and one that turns up later isn't read out of order" {
  var follower = under_way()
  rotate_to("servo-2.log")
  log_time("servo-5.log", 5)
  expect follower.new_times() == [5]
  log_time("servo-3.log", 3)
  expect follower.new_times() == [] and follower.new_times() == []
  expect Log.lines == [
    `warn: files are missing before="servo-5.log" count=2`,
    `warn: file came out of sequence, and is skipped file="servo-3.log"`,
  ]
}

test "a single missing file is reported, and a number that's used twice is read once" {
  log_time("servo-01.log", 1)
  log_time("servo-1.log", 2)
  log_time("servo-3.log", 3)
  var follower = Follower.new("logs")
  expect follower.new_times() == [1, 3]
  expect Log.lines == [
    `warn: file came out of sequence, and is skipped file="servo-1.log"`,
    `warn: files are missing before="servo-3.log" count=1`,
  ]
}

test "a file that turns up behind servo.log isn't read, and nor is servo.log read again" {
  // With no numbered file, or a gap in the numbers, the late one's number doesn't give it away.
  if each(false, true) { log_time("servo-1.log", 1) }
  log_time("servo.log", 3)
  var follower = Follower.new("logs")
  expect follower.new_times().last() == 3

  log_time("servo-2.log", 2)
  if each(false, true) { rotate_to("servo-3.log") }
  log_time("servo.log", 4)
  expect follower.new_times() == [4] and follower.new_times() == []
  expect Log.lines[0] == `warn: file came out of sequence, and is skipped file="servo-2.log"`
}

test "a copy of the file that's being read repeats no sample" {
  var follower = under_way()
  io.copy_file("logs/servo.log", "logs/servo-9.log")
  expect follower.new_times() == []
  rotate_to("servo-2.log")
  log_time("servo-3.log", 3)
  expect follower.new_times() == [3]
  expect Log.lines == [`warn: file came out of sequence, and is skipped file="servo-9.log"`]
}

test "a copy that's replaced by another repeats no sample at the next rotation" {
  var follower = under_way()
  for _ in 0..2 {
    io.copy_file("logs/servo.log", "logs/servo-9.log")
    expect follower.new_times() == []
  }

  rotate_to("servo-2.log")
  log_time("servo.log", 3)
  expect follower.new_times() == [3]
}

type LogNumber = Int where 0 <= it <= 5
type Meddling = put(LogNumber) | overwrite(LogNumber) | remove(LogNumber) | rotate(LogNumber)
type Meddlings = List<Meddling> where it.size <= 16

test "nothing that's put in the folder behind servo.log is ever read" (steps: Meddlings) {
  var follower = under_way()
  for index, step in steps {
    stray = "{100 + index} locked 0 0\n"
    match step {
      :put(number) => io.save("logs/servo-{number}.log", stray)
      :overwrite(number) => io.open_to_write("logs/servo-{number}.log").write_at(0, stray)
      :remove(number) => io.remove("logs/servo-{number}.log")
      :rotate(number) => rotate_to("servo-{number}.log")
    }

    log_time("servo.log", index + 3)
    expect follower.new_times() == [index + 3]
  }
}

test "the numbers may start over" {
  var follower = under_way()
  rotate_to("servo-0.log")
  io.remove("logs/servo-1.log")
  expect follower.new_times() == []
  log_time("servo-1.log", 3)
  expect follower.new_times() == [3] and Log.lines.is_empty()
}

test "the numbers may start over onto names that are still in the folder" {
  log_time("servo-2.log", 1)
  log_time("servo-3.log", 2)
  log_time("servo.log", 3)
  var follower = Follower.new("logs")
  expect follower.new_times() == [1, 2, 3]

  rotate_to("servo-2.log")
  if each(false, true) { expect follower.new_times() == [] }
  log_time("servo.log", 4)
  rotate_to("servo-3.log")
  log_time("servo.log", 5)
  expect follower.new_times() == [4, 5] and Log.lines.is_empty()
}

// Removes a file and starts servo.log. A real disk often gives it the inode that was just freed.
fn reuse_inode_of(name: Str) {
  io.rename("logs/{name}", "logs/servo.log")
  _ = tasks.sleep(1s)
  io.open_to_write("logs/servo.log").resize(0)
}

test "a new file is read even if it has the name and the inode of one that was removed" {
  log_time("servo-2.log", 1)
  log_time("servo.log", 2)
  var follower = Follower.new("logs")
  expect follower.new_times() == [1, 2]

  rotate_to("servo-1.log")
  reuse_inode_of("servo-2.log")
  log_time("servo.log", 3)
  rotate_to("servo-2.log")
  log_time("servo.log", 4)
  expect follower.new_times() == [3, 4] and Log.lines.is_empty()
}

test "a file that's rotated onto the name of a link is read" {
  var follower = under_way()
  file_details.make_symlink("servo-1.log", "logs/servo-3.log")
  expect follower.new_times() == []

  rotate_to("servo-2.log")
  log_time("servo.log", 3)
  rotate_to("servo-3.log")
  log_time("servo.log", 4)
  expect follower.new_times() == [3, 4] and Log.lines.is_empty()
}

type Occupant = nothing | log | empty_log | link | pipe

// What a name holds before the daemon comes round to it, and what happens when it does.
data Slot { occupant: Occupant, reuses_inode: Bool, touches_the_rest: Bool, looks: Bool }
type Slots = List<Slot> where it.size <= 8

test "a rotated file is read whatever its name held, and no old one is read again" (slots: Slots) {
  io.make_folders("logs")
  for index, slot in slots {
    name = "servo-{index + 2}.log"
    match slot.occupant {
      :nothing => {}
      :log => log_time(name, 100 + index)
      :empty_log => append(name, "")
      :link => file_details.make_symlink("elsewhere", "logs/{name}")
      :pipe => file_details.make_pipe("logs/{name}", 0o644)
    }
  }

  log_time("servo.log", 200)
  var follower = Follower.new("logs"), times = List<Int>()
  expect follower.new_times().last() == 200
  warnings = Log.lines.size

  rotate_to("servo-1.log")
  for index, slot in slots {
    name = "servo-{index + 2}.log"
    if slot.reuses_inode and slot.occupant is :log | :empty_log { reuse_inode_of(name) }
    log_time("servo.log", index)
    rotate_to(name)
    for later in index + 1..slots.size {
      if slot.touches_the_rest and slots[later].occupant is :log | :empty_log {
        touch("servo-{later + 2}.log", index)
      }
    }

    if slot.looks { times += follower.new_times() }
  }

  expect times + follower.new_times() == List.filled_by(slots.size, index => index)
  expect Log.lines.size == warnings
}

test "only regular files are logs" {
  log_time("servo-1.log", 1)
  io.make_folders("logs/servo-2.log")
  file_details.make_pipe("logs/servo-3.log", 0o644)
  file_details.make_symlink("servo-1.log", "logs/servo-4.log")
  log_time("servo.log", 2)
  var follower = Follower.new("logs")
  expect follower.new_times() == [1, 2]
}

fn forbid(name: Str) { file_details.chmod("logs/{name}", 0) }

// The samples of a look that fails for lack of permission.
fn Follower.times_until_denied(edit self) -> List<Int> {
  var times = List<Int>()
  expect @catch_up(found => times.push(found.sample.time)) fails io.Error { reason: :denied, .. }
  times
}

test "a late file that can't be opened doesn't hold up the rotations" {
  var follower = under_way()
  log_time("servo-0.log", 0)
  forbid("servo-0.log")
  rotate_to("servo-2.log")
  log_time("servo.log", 3)
  expect follower.new_times() == [3]
  expect Log.lines == [`warn: file came out of sequence, and is skipped file="servo-0.log"`]
}

test "the files before one that can't be opened are read" {
  for number in 1..=3 { log_time("servo-{number}.log", number) }
  log_time("servo.log", 4)
  (name, before) = each(("servo.log", 3), ("servo-3.log", 2))
  forbid(name)
  var follower = Follower.new("logs")
  expect follower.times_until_denied() == [1, 2, 3][..before]
}

type Access = rotate | forbid(u8) | touch(u8) | add_late_file | allow_all | look
type Accesses = List<Access> where it.size <= 24

test "a look reads up to the first unread file that it can't open, and fails just there" (
  steps: Accesses,
) {
  // The nth name's file has the sample n, and the last is servo.log.
  var follower = under_way(), names: List<Text> = ["servo-0.log", "servo-1.log", "servo.log"]
  var forbidden = Set<Int>(), next = 3
  for step in steps + [:look] {
    match step {
      :rotate => {
        names.insert(names.size - 1, "servo-{names.size - 1}.log")
        rotate_to(names[names.size - 2])
        log_time("servo.log", names.size - 1)
      }
      :forbid(draw) => {
        number = 1 + Int(draw) % (names.size - 1)
        forbid(names[number])
        forbidden.add(number)
      }
      :touch(draw) => touch(names[1 + Int(draw) % (names.size - 1)], draw)
      :add_late_file => if not io.exists("logs/servo-0.log") {
        log_time("servo-0.log", 0)
        forbid("servo-0.log")
      }
      :allow_all => for number in replace(edit forbidden, Set()) {
        file_details.chmod("logs/{names[number]}", 0o644)
      }
      :look => {
        var expected = List<Int>()
        while next < names.size and not forbidden.has(next) {
          expected.push(next)
          next += 1
        }

        times = if next < names.size { follower.times_until_denied() } else { follower.new_times() }
        expect times == expected
      }
    }
  }
}

type Step = write | write_half | rotate | create | remove_read_files | look

test "every sample is read once and in order, however the files rotate" (steps: List<Step>) {
  var follower = Follower.new("logs"), times = List<Int>()
  var written = 0, rest = "", rotations = 0, rotations_seen = 0
  append("servo.log", "")
  for step in steps + [:write, :look] {
    if step is :write | :write_half | :rotate { append("servo.log", replace(edit rest, "")) }
    match step {
      :write => log_time("servo.log", written)
      :write_half => {
        append("servo.log", "{written} locked 0 1")
        rest = "5\n"
      }
      :rotate => {
        rotations += 1
        rotate_to("servo-{rotations}.log")
      }
      :create => append("servo.log", "")
      :remove_read_files => for number in 1..=rotations_seen {
        io.remove("logs/servo-{number}.log")
      }
      :look => {
        times += follower.new_times()
        rotations_seen = rotations
        expect times == List.filled_by(written - (if rest == "" { 0 } else { 1 }), index => index)
      }
    }

    if step is :write | :write_half { written += 1 }
  }

  expect Log.lines.is_empty()
}

test "a daemon that rotates while the folder is being read loses no sample" (pauses: [u8; 12]) {
  var follower = under_way(), times = List<Int>()
  simulate(
    only: [],
    () => tasks.cancel_when(
      () => {
        while not tasks.is_canceled() {
          follower.catch_up(
            found => times.push(found.sample.time)
          ) catch io.Error { reason: :canceled, .. } {}
          _ = tasks.sleep(1ms)
        }
      },
      () => {
        for index, pause in pauses {
          _ = tasks.sleep(Int(pause % 8) * 1ms)
          log_time("servo.log", index)
          io.rename("logs/servo.log", "logs/servo-{index + 2}.log", durable: false)
        }
      },
    ),
  )

  expect times + follower.new_times() == List.filled_by(12, index => index) and Log.lines.is_empty()
}

// The daemon gets a turn just before each of the follower's opens, stats and reads, and in the
// middle of each listing.
port Daemon {
  take_turn(call: Call)
}

type Call = listing | other

// A daemon takes its turn inside one of the disk's operations. Some of those mustn't wait, so these
// helpers only use calls that don't.
fn open_in_turn(name: Str) -> OpenFile {
  :ok(file) = Disk.open(:path("logs/{name}"), :open_or_create, :default) else panic("it opens")
  file
}

fn append_in_turn(name: Str, text: Str) {
  file = open_in_turn(name)
  :ok(end) = Disk.size(file) else panic("it has a size")
  expect Disk.write_at(file, end, text) is :done
}

fn overwrite_in_turn(text: Str) {
  file = open_in_turn("servo.log")
  expect Disk.write_at(file, 0, text) is :done and Disk.resize(file, text.size) is :done
}

fn rotate_in_turn(number: Int) {
  expect Fs.rename(:path("logs/servo.log"), :path("logs/servo-{number}.log")) is :done
}

// It rotates, and then writes one sample to the new file, in four steps.
type RacingDaemon {
  bursts: Map<Int, Int> = Map(),  // How many steps it takes in its nth turn
  first_listing_burst: Int = 0,   // How many more it takes during the first listing
  turns: Int = 0,
  steps: Int = 0,
}

fn RacingDaemon.step(edit self) {
  number = 2 + @steps / 4
  match @steps % 4 {
    0 => rotate_in_turn(number)
    1 => append_in_turn("servo.log", "")
    2 => append_in_turn("servo.log", "{number + 1} locked 0 1")
    else => append_in_turn("servo.log", "5\n")
  }

  @steps += 1
}

RacingDaemon is Daemon {
  fn take_turn(edit self, call: Call) {
    for _ in 0..(@bursts.get(@turns) else 0) { @step() }
    if call == :listing {
      for _ in 0..replace(edit @first_listing_burst, 0) { @step() }
    }

    @turns += 1
  }
}

// A listing misses the nth name that appears during it, if bit n of `misses` is set.
type BusyDisk { misses: u8, names_missed: Int = 0 }

BusyDisk is Fs {
  // A real listing only has to have the names that are there from its start to its end.
  fn list(edit self, at: At) -> Fs.list {
    :ok(earlier) = Fs.list(at) else panic("the folder is there")
    Daemon.take_turn(:listing)
    :ok(later) = Fs.list(at) else panic("the folder is there")
    var missed = List<Text>()
    for index, name in later.filter(name => not earlier.has(name)) {
      if ((@misses >> (index % 8)) & 1) == 1 { missed.push(name) }
    }

    @names_missed += missed.size
    :ok(later.filter(name => not missed.has(name)))
  }

  fn stat_path(edit self, at: At) -> Fs.stat_path {
    Daemon.take_turn(:other)
    Fs.stat_path(at)
  }

  forward begin, read, write, list_with_stat, prefetch, mkdir, mkdir_above, rename, remove
}

BusyDisk is FileInfo {
  fn stat(edit self, at: At, follow: Bool) -> FileInfo.stat {
    Daemon.take_turn(:other)
    FileInfo.stat(at, follow)
  }

  forward stat_of,
    id_of,
    open_parent,
    read_folder,
    read_names,
    read_link_in,
    disk_space,
    get_attribute,
    read_attributes,
    check_access,
    has_writer_in,
    real_path_of,
    take_cause,
    forget_causes,
    are_new_files_private
}

BusyDisk is Disk {
  fn open(edit self, at: At, mode: OpenMode, access: FileAccess) -> Disk.open {
    Daemon.take_turn(:other)
    Disk.open(at, mode, access)
  }

  fn size(edit self, f: OpenFile) -> Disk.size {
    Daemon.take_turn(:other)
    Disk.size(f)
  }

  fn read_at_yielding(edit self, f: OpenFile, at: Int, edit into: [u8]) -> Disk.read_at_yielding {
    Daemon.take_turn(:other)
    Disk.read_at_yielding(f, at, edit into)
  }

  forward open_like,
    open_to_change,
    open_above,
    save_target,
    draft,
    draft_in_turn,
    draft_like,
    create_to_replace,
    publish,
    copy_range,
    read_at,
    write_at,
    sync,
    sync_yielding,
    resize,
    reserve,
    truncate_and_reopen,
    stat_file,
    lock,
    is_locked,
    sync_parent,
    unlink,
    keep_open,
    free_space,
    close,
    real_path
}

// Expects each of the daemon's samples once and in order, with no warning. Returns how many names
// the listings missed. With `starts_over`, its first three rotations replace older files.
fn race(take racer: RacingDaemon, misses: u8, starts_over: Bool = false) -> Int {
  if starts_over {
    for number in 2..=4 { append("servo-{number}.log", "") }
  }

  var follower = under_way(), times = List<Int>()
  var daemon = racer, disk = BusyDisk { misses }
  with Daemon = edit daemon, Fs, Disk, FileInfo = edit disk {
    for _ in 0..3 { times += follower.new_times() }
  }

  expect times + follower.new_times() == List.filled_by(daemon.steps / 4, index => index + 3)
  expect Log.lines.is_empty()
  disk.names_missed
}

test "a listing that has a later file and misses an earlier one loses no sample" {
  // The daemon rotates three times during the first listing, which only has the last of those.
  expect race(RacingDaemon { first_listing_burst: 12 }, 0b011) == 2
}

test "no sample is lost if rotations replace old files and go on to new names, all in one look" {
  bursts = Map.of_pairs([(each(0..26), 20)])
  _ = race(RacingDaemon { bursts }, each(0, 0b01), starts_over: true)
}

test "no sample is lost, wherever two bursts of rotations fall and whatever a listing misses" {
  set_time_limit(120s)
  first = each(0..14)
  bursts = Map.of_pairs([(first, each(1, 2, 3, 4, 9)), (first + each(1..28), each(1, 4, 9))])
  _ = race(RacingDaemon { bursts }, each(0, 0b001, 0b011))
}

test "no sample is lost, however the daemon's steps fall" (
  draws: [u8; 64],
  misses: u8,
  starts_over: Bool,
) {
  var bursts = Map<Int, Int>()
  for turn, draw in draws {
    bursts[turn] = if draw % 3 == 0 { draw % 13 } else { 0 }
  }

  _ = race(RacingDaemon { bursts }, misses, starts_over)
}

test "reads that fail lose no sample, and repeat none" {
  var follower = under_way(), times = List<Int>()
  for time in 3..=5 {
    log_time("servo.log", time)
    rotate_to("servo-{time - 1}.log")
  }

  log_time("servo.log", 6)
  simulate(() => {
    for _ in 0..2 {
      follower.catch_up(found => times.push(found.sample.time)) catch _ {}
    }
  })

  expect times + follower.new_times() == [3, 4, 5, 6] and Log.lines.is_empty()
}

// It overwrites servo.log in its nth turn.
type Overwriter { turns_left: Int, contents: Text }

Overwriter is Daemon {
  fn take_turn(edit self, _call: Call) {
    if @turns_left == 0 { overwrite_in_turn(@contents) }
    @turns_left -= 1
  }
}

// The end of a sample's line can pass for another sample, and a padded one is over 100 bytes long.
type LogLineKind = sample(LogNumber) | padded(LogNumber) | blank | junk
type Contents = List<LogLineKind> where it.size <= 8
type Turn = Int where 0 <= it <= 12

fn text_of(lines: [LogLineKind]) -> Text {
  lines
    .map(line => match line {
      :sample(number) => "{10 + number} locked 0 0\n"
      :padded(number) => "{10 + number} locked 0 0".pad_end(100) + "\n"
      :blank => "\n"
      :junk => "junk\n"
    })
    .join("")
}

fn times_in(text: Str) -> List<Int> { text.lines().filter_map(line => line.cut(' ').0.to_int()) }

test "whenever a file is overwritten, it's read from its start unless its ends are as they were" (
  shared_start: Contents,
  old_rest: Contents,
  new_rest: Contents,
  turn: Turn,
) {
  before = text_of(shared_start + old_rest)
  after = text_of(shared_start + new_rest)
  var follower = Follower.new("logs"), times = List<Int>()
  for line in shared_start + old_rest {
    append("servo.log", text_of([line]))
    _ = follower.new_times()
  }

  append("servo.log", "")
  with Daemon = Overwriter { turns_left: turn, contents: after },
      Fs, Disk = BusyDisk { misses: 0 } {
    for _ in 0..8 { times += follower.new_times() }
  }

  warnings = Log.lines.count(line => line.contains("rewritten"))
  if warnings > 0 {
    expect warnings == 1 and not after.starts_with(before) and times == times_in(after)
    return
  }

  last_line = before.trim_suffix("\n").find_last('\n') else 0
  expect after.starts_with(before.first_bytes(64))
  expect after.slice(last_line, before.size) == before[last_line..]
  expect times == times_in(after[before.size..])
}

table Top      | text: Str          | copies: Int {
  plain        | ""                 | 0
  blank        | "\n"               | 1
  heading      | "# servo log v1\n" | 1
  long_heading | "# servo log v1\n" | 300
}

type Fate = read | skipped | skipped_and_forbidden

// The new file gets the old one's name and inode. They may begin and end alike, and have one size.
data Succession {
  top: Top,
  shared_start: Contents,
  old_middle: Contents,
  new_middle: Contents,
  shared_end: Contents,
  fate: Fate,
  keeps_time: Bool,
}

test "a rotated file is read or gets a warning, whatever had its name and inode" (
  case: Succession,
) {
  top = case.top.text.repeat(case.top.copies)
  before = top + text_of(case.shared_start + case.old_middle + case.shared_end)
  after = top + text_of(case.shared_start + case.new_middle + case.shared_end)
  if case.fate == :read { append("servo-2.log", before) }
  log_time("servo-3.log", 1)
  log_time("servo.log", 2)
  var follower = Follower.new("logs")
  if case.fate != :read {
    _ = follower.new_times()
    append("servo-2.log", before)
    if case.fate == :skipped_and_forbidden { forbid("servo-2.log") }
  }

  touch("servo-2.log", 0)
  _ = follower.new_times()
  earlier_lines = Log.lines.size

  rotate_to("servo-1.log")
  file_details.chmod("logs/servo-2.log", 0o644)
  reuse_inode_of("servo-2.log")
  append("servo.log", after)
  if case.keeps_time { touch("servo.log", 0) }
  rotate_to("servo-2.log")
  log_time("servo.log", 3)

  // One with all that the old one had, samples too, can't be told from the old one.
  times = follower.new_times()
  if times == times_in(after) + [3] { return }
  expect times == [3] and after.starts_with(before) and times_in(before).size > 0
  expect after == before or Log.lines[earlier_lines..].any(line => line.contains("servo-2.log"))
}

type Age = Int where 0 <= it <= 3
type LateStep = write(Age) | touch(Age) | rotate | look
type LateSteps = List<LateStep> where it.size <= 30

test "a sample in any file is read if it's still in order, and is warned of if it's just behind" (
  steps: LateSteps,
) {
  // The samples that each file has that haven't been read. The last file is servo.log.
  var unread: List<List<Int>> = [[]], names: List<Text> = ["servo.log"], started = List<Int>()
  var follower = Follower.new("logs")
  append("servo.log", "")
  for time, step in steps + [:look] {
    match step {
      :write(age) => {
        index = max(names.size - 1 - age, 0)
        log_time(names[index], time)
        unread[index].push(time)
      }
      :touch(age) => touch(names[max(names.size - 1 - age, 0)], time)
      :rotate => {
        names.insert(names.size - 1, "servo-{names.size}.log")
        rotate_to(names[names.size - 2])
        append("servo.log", "")
        unread.push([])
      }
      :look => {
        just_behind = started.get(started.size - 2)
        var expected = List<Int>()
        for index in (started.last() else 0)..names.size {
          if not unread[index].is_empty() { started.push_unique(index) }
          expected += replace(edit unread[index], [])
        }

        expect follower.new_times() == expected
        expect Log.lines.all(line => not line.contains("missing"))
        for index, name in names {
          warnings = Log.lines.filter(line => line.ends_with(`"` + name + `"`))
          growths = warnings.count(line => line.contains("grew too late"))
          if unread[index].is_empty() {
            expect warnings == []
          } else if index == just_behind {
            expect growths == 1 and warnings.size == 1
          } else {
            expect growths <= 1 and (started.has(index) or warnings.size > 0)
          }
        }
      }
    }
  }
}

// Something else rotates its log, and it only opens the new one some time later.
type LaggingDaemon {
  draws: [u8; 128],  // What it does in its nth turn
  turns: Int = 0,
  rotations: Int = 1,
  open_number: Int = 2,  // The number that its file has, or is going to get
  written: Int = 0,
}

type LaggingStep = idle | write | rotate | reopen

fn LaggingDaemon.step(edit self, step: LaggingStep) {
  match step {
    :idle => {}
    :write => {
      name: Text = if @open_number > @rotations { "servo.log" } else { "servo-{@open_number}.log" }
      append_in_turn(name, "{@written + 3} locked 0 0\n")
      @written += 1
    }
    :rotate => {
      @rotations += 1
      rotate_in_turn(@rotations)
      _ = open_in_turn("servo.log")
    }
    :reopen => @open_number = @rotations + 1
  }
}

// It takes three steps in a quarter of its turns.
LaggingDaemon is Daemon {
  fn take_turn(edit self, _call: Call) {
    if @draws.get(@turns) is some(draw) and draw % 4 == 1 {
      for shift in [2, 4, 6] { @step(LaggingStep.all[(draw >> shift) % 4]) }
    }

    @turns += 1
  }
}

test "no sample is lost by a daemon that's slow to leave its old file, however its steps fall" (
  draws: [u8; 128],
  misses: u8,
) {
  var follower = under_way(), times = List<Int>()
  var daemon = LaggingDaemon { draws }, disk = BusyDisk { misses }
  with Daemon = edit daemon, Fs, Disk, FileInfo = edit disk {
    for _ in 0..8 { times += follower.new_times() }
  }

  expect times + follower.new_times() == List.filled_by(daemon.written, index => index + 3)
  expect Log.lines.is_empty()
}

// A copy may be made in two writes, with a look between them.
type CountedStep = write | rotate | rotate_and_remove | copy_over | copy_slowly | look
type CountedSteps = List<CountedStep> where it.size <= 24

test "just the files that were never seen are counted as missing, whatever was copied" (
  steps: CountedSteps,
  starts_blank: Bool,
) {
  var follower = under_way(), number = 2, time = 3, seen = Set.of([1, 2])
  for step in steps + [:rotate, :look] {
    match step {
      :write => log_time("servo.log", time)
      :rotate | :rotate_and_remove => {
        rotate_to("servo-{number}.log")
        if step == :rotate { seen.add(number) } else { io.remove("logs/servo-{number}.log") }
        number += 1
        if starts_blank { append("servo.log", "\n") }
        log_time("servo.log", time)
      }
      :copy_over => io.save("logs/servo.log", io.read("logs/servo.log"))
      :copy_slowly => {
        contents = io.read_text("logs/servo.log")
        io.save("logs/servo.log", contents[..5])
        _ = follower.new_times()
        append("servo.log", contents[5..])
      }
      :look => _ = follower.new_times()
    }

    if step is :look | :copy_slowly { seen.add(number) }
    time += 1
  }

  counts = Log.lines.filter_map(line => line.cut_text(" count=").1?.to_int())
  expect counts.sum() == number - seen.size and counts.size == Log.lines.size
}

test "a servo.log with no sample yet shares its number only with a file of the same contents" {
  var follower = under_way()
  rotate_to("servo-2.log")
  append("servo.log", "\n")
  expect follower.new_times() == []
  (contents, count) = each(("\n", 2), ("\n\n", 1))
  io.save("logs/servo.log", contents)
  expect follower.new_times() == []

  log_time("servo.log", 3)
  rotate_to("servo-5.log")
  expect follower.new_times() == [3]
  expect Log.lines == ["warn: files are missing before=\"servo-5.log\" count={count}"]
}

test "a rewrite doesn't change whether a servo.log shares its number with the one it replaced" {
  var follower = under_way()
  (first, rewritten, count) = each((2, 7, 2), (7, 2, 1))
  io.save("logs/servo.log", "{first} locked 0 0\n")
  expect follower.new_times() == [first]
  io.open_to_write("logs/servo.log").write_at(0, "{rewritten} locked 0 0\n")
  expect follower.new_times() == [rewritten]

  rotate_to("servo-4.log")
  expect follower.new_times() == []
  expect Log.lines[1..] == ["warn: files are missing before=\"servo-4.log\" count={count}"]
}

test "a file that grew too late is only warned of again if it had no sample to be known by" {
  var follower = under_way()
  rotate_to("servo-2.log")
  (contents, warnings) = each(("3 locked 0 0\n", 1), ("\n", 2))
  append("servo-3.log", contents)
  for number in 4..=6 {
    log_time("servo-{number}.log", number)
    _ = follower.new_times()
    log_time("servo-3.log", 0)
    expect follower.new_times() == []
  }

  warning = `warn: file grew too late, so its new lines are skipped file="servo-3.log"`
  expect Log.lines == List<Text>.filled(warnings, warning)
}

test "a new file that grows too late gets a warning, though the last of its name had one" {
  var follower = under_way()
  for round in 1..=2 {
    rotate_to("servo-2.log")
    log_time("servo-3.log", 10 * round)
    log_time("servo-4.log", 10 * round + 1)
    expect follower.new_times() == [10 * round, 10 * round + 1]
    log_time("servo-2.log", 0)
    expect follower.new_times() == []
    expect Log.lines.size == round and Log.lines.all(line => line.contains("grew too late"))

    log_time("servo.log", 10 * round + 2)
    for number in each(3, 2)..=4 { io.remove("logs/servo-{number}.log") }
    expect follower.new_times() == [10 * round + 2]
  }
}

test "a look opens no old file, even one that has been touched, and reads no old chunk again" {
  for number in 1..=20 { log_time("servo-{number}.log", number) }
  append("servo.log", "21 locked 0 0\n".repeat(10_000))
  var follower = Follower.new("logs")
  expect follower.new_times().size == 10_020
  for number in 1..=20 { touch("servo-{number}.log", number) }
  expect follower.new_times() == []

  log_time("servo.log", 22)
  (opens, reads) = (Disk.open.calls.size, Disk.read_at_yielding.calls.size)
  expect follower.new_times() == [22] and Log.lines.is_empty()

  // It opens the folder and servo.log. It reads the new line, and finds the end twice.
  expect Disk.open.calls.size - opens <= 2 and Disk.read_at_yielding.calls.size - reads == 3
}

test "a file is read if it has the name, inode, size and time of one that couldn't be opened" {
  var follower = under_way()
  log_time("servo-3.log", 0)
  touch("servo-3.log", 0)
  forbid("servo-3.log")
  expect follower.new_times() == []

  rotate_to("servo-2.log")
  file_details.chmod("logs/servo-3.log", 0o644)
  reuse_inode_of("servo-3.log")
  log_time("servo.log", 3)
  touch("servo.log", 0)
  rotate_to("servo-3.log")
  expect follower.new_times() == [3]
}

test "a file that's closed off and opened up again isn't taken for a new one" {
  log_time("servo-0.log", 0)
  var follower = Follower.new("logs")
  log_time("servo-1.log", 1)
  log_time("servo.log", 2)
  expect follower.new_times() == [0, 1, 2]
  for mode in [0, 0o644] {
    _ = tasks.sleep(1s)
    file_details.chmod("logs/servo-0.log", mode)
    expect follower.new_times() == [] and Log.lines.is_empty()
  }
}

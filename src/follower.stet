// Follows the log folder through rotations. The daemon writes to servo.log, and rotates by renaming
// it to servo-N.log, with the next number, and starting another.
//
// That can happen between any two calls here, so the order of the calls matters.
import io
import logging
import system { Stat }
import ./tail { Found, Tail }

const live_name = "servo.log"

type Numbered { number: Size, name: Text }
  claim @name != live_name

// What a name stood for when it was dealt with.
type Handled {
  stat: Stat?,                   // This is none if it had gone since the listing.
  first_line: List<u8>? = none,  // Only a file that was read has one.
}

pub type Follower {
  folder: Path,
  current: Tail? = none,
  last_number: Size? = none,
  // How many files have been opened as servo.log since then. Each will have used up a number.
  unnumbered: Size = 0,
  // The numbered files that have been dealt with, and are still in the folder.
  handled: Map<Text, Handled> = Map(),
}

pub fn Follower.new(folder: Path) -> Follower { Follower { folder } }

// Passes on each sample that has been logged since the last call, in order. After a failure, the
// next call goes on from the same place.
pub fn Follower.catch_up(edit self, handle: fn(Found)) {
  // Only `move_to` starts on a file, and never on the one that's being read.
  claim never uses Tail.new except [Follower.move_to]
  claim before Follower.move_to { last Follower.is_current returned false }

  // No file that's listed is passed over for a later one, or for servo.log.
  claim before Follower.deal_with(follower, _, log, _, _) {
    last Follower.list_unread returned listed and every other in listed {
      other.number >= log.number or follower.handled.has(other.name)
    }
  }

  claim before Follower.move_to(_, _, name, _) {
    name != live_name or (last Follower.list_unread returned listed and listed.is_empty())
  }

  claim if succeeds {
    last Follower.list_unread returned listed and listed.is_empty()
  }

  @read_current(handle)
  folder = io.Folder.open_to_read(@folder)
  loop {
    // This is opened first, so that every file before it has its number in time for the listing.
    // If it can't be, those files are still read.
    var failure: io.Error? = none
    live = open_log(folder, live_name) catch e {
      failure = e
      none
    }

    @forget_replaced(folder)
    unread = @list_unread(folder)
    if unread.is_empty() {
      if failure is some(e) and not @is_reading(folder, live_name) { fail e }

      // Until the new file has something in it, the daemon may still be writing to the old one.
      if take live is some(file) and file.size() > 0 and not @is_current(file.stat()) {
        @move_to(file, live_name, handle)
        @unnumbered += 1
      }

      return @read_current(handle)
    }

    // If the current file is still servo.log, then none of those came after it.
    if @is_reading(folder, live_name) {
      for index, log in unread {
        invariant every done in unread[..index] { @handled.has(done.name) }

        @deal_with(folder, log, is_behind: true, handle)
      }

      continue
    }

    // A listing that overlaps two rotations may have the later file and not the earlier. A second
    // one is complete as far as the first one went.
    newest = unread[unread.size - 1].number
    @forget_replaced(folder)
    relisted = @list_unread(folder)
    behind = @count_behind(folder, relisted)
    for index, log in relisted {
      invariant every done in relisted[..index] { @handled.has(done.name) }

      if log.number > newest { break }
      @deal_with(folder, log, is_behind: index < behind, handle)
    }
  }
}

fn Follower.list_unread(edit self, folder: io.Folder) -> List<Numbered> {
  // Of the numbered files in the listing, it has just those that haven't been dealt with, in order.
  claim if succeeds {
    any io.Folder.list_names(_, _) returned names {
      every name in names {
        if parse_name(name) is some(log) { result.has(log) != (old @handled).has(log.name) }
      }
    }
  }

  claim if succeeds {
    every i in 0..result.size, j in 0..i { result[j].number <= result[i].number }
  }

  logs = folder.list_names().filter_map(name => parse_name(name))
  listed = Set.of(logs.map(log => log.name))

  spec before = @handled
  @handled.retain((name, _) => listed.has(name))
  prove every log in logs { @handled.has(log.name) == before.has(log.name) }
  logs.filter(log => not @handled.has(log.name)).sorted_by(log => log.number)
}

// If the numbers start over, a rotation can put a new file under a name that has been dealt with.
// So can a copy, which has to be noticed before the next rotation makes it look like a new log.
fn Follower.forget_replaced(edit self, folder: io.Folder) {
  var replaced = Set<Text>()
  for name, known in @handled {
    if known.is_replaced(folder, name) { replaced.add(name) }
  }

  @handled.retain((name, _) => not replaced.has(name))
}

fn Handled.is_replaced(self, folder: io.Folder, name: Str) -> Bool {
  found = folder.stat(name) else return false
  stat = @stat else return true
  if found.kind != stat.kind or not found.is_same_file(stat) { return true }

  // A new file is often given the inode of one that was just removed. But this may also be the old
  // one, which has grown or been touched. One that was skipped may have been half written.
  if found == stat or @first_line is none { return false }
  opened = open_log(folder, name) catch io.Error { reason: :denied, .. } { return true }
  opened is some(file) and tail.first_line_of(file) != @first_line
}

// How many of these come before the number that the current file has just been given.
fn Follower.count_behind(self, folder: io.Folder, logs: [Numbered]) -> Size {
  if @unnumbered == 0 { return 0 }
  logs.find_where(log => @is_reading(folder, log.name)) else 0
}

fn Follower.deal_with(
  edit self,
  folder: io.Folder,
  log: Numbered,
  is_behind: Bool,
  handle: fn(Found),
) {
  // A file that fails is left to be tried again.
  claim every name: Text {
    @handled.has(name) == ((old @handled).has(name) or (succeeds and name == log.name))
  }

  claim if succeeds {
    Follower.visit returned _ or any io.Folder.stat(_, _) returned found { found?.kind != :file }
  }

  // A file is only opened if it's to be read, so no other can hold things up by its permissions.
  stat = folder.stat(log.name)
  is_read =
    stat is some(found) and found.kind == :file and @visit(folder, log, found, is_behind, handle)
  first_line = if is_read and @current is some(tail) { tail.first_line() } else { none }
  @handled[log.name] = Handled { stat, first_line }
}

// Reads the file and returns true, unless it's out of sequence or has gone.
fn Follower.visit(
  edit self,
  folder: io.Folder,
  log: Numbered,
  stat: Stat,
  is_behind: Bool,
  handle: fn(Found),
) -> Bool {
  // Another file is started just if it comes after the one that's being read.
  claim if succeeds {
    (Follower.move_to called)
      == (Follower.is_current returned false
        and not is_behind
        and log.number > (old @last_number else -1)
        and not open_log returned none)
  }

  claim if succeeds { Follower.is_current returned _ }
  claim if succeeds and Follower.move_to called { @last_number == log.number }

  var files_read = @unnumbered
  if not @is_current(stat) {
    if is_behind or (@last_number is some(last) and log.number <= last) {
      logging.warn("file came out of sequence, and is skipped", [("file", "{log.name}")])
      return false
    }

    file = open_log(folder, log.name) else return false
    @move_to(file, log.name, handle)
    files_read += 1
  }

  if @last_number is some(last) and log.number - last > files_read {
    lost = log.number - last - files_read
    logging.log(:warn, "files are missing", [("before", "{log.name}")], [("count", lost)])
  }

  @last_number = log.number
  @unnumbered = 0
  @read_current(handle)
  true
}

// The current file is held open, so no other file can have been given its inode.
fn Follower.is_current(self, stat: Stat) -> Bool {
  @current is some(tail) and tail.is_reading(stat)
}

fn Follower.is_reading(self, folder: io.Folder, name: Str) -> Bool {
  folder.stat(name) is some(stat) and @is_current(stat)
}

// Now that a later file is open, nothing more will be added to the current one.
fn Follower.move_to(edit self, take file: io.File, name: Str, handle: fn(Found)) {
  claim before Tail.new { old @current is none or Tail.finish returned _ }

  if edit @current is some(tail) { tail.finish(handle) }
  @current = Tail.new(file, name)
}

fn Follower.read_current(edit self, handle: fn(Found)) {
  if edit @current is some(tail) { tail.read_new(handle) }
}

// Returns none if there's no regular file of that name.
fn open_log(folder: io.Folder, name: Str) -> io.File? {
  folder.open(name) catch io.Error { reason: :missing | :is_folder | :not_file | :link, .. } {
    none
  }
}

fn parse_name(name: Str) -> Numbered? {
  digits = try (try name.strip_prefix("servo-")).strip_suffix(".log")
  Numbered { number: try Size.of(try digits.parse_digits(10)), name }
}

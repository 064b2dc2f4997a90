// Follows the log folder through rotations. The daemon writes to servo.log, and rotates by renaming
// it to servo-N.log, with the next number, and starting another.
//
// That can happen between any two calls here, so the order of the calls matters.
import io
import logging
import system { Stat }
import ./fingerprint { Fingerprint }
import ./handled { Handled }
import ./numbering { Numbering }
import ./tail { Found, Tail, live_name, open_log }

type Numbered { number: Size, name: Text }
  claim @name != live_name

// Where a numbered file stands in the sequence.
type Place = out_of_sequence | current | empty | next

pub type Follower {
  folder: Path,
  current: Tail? = none,
  current_name: Text = "",  // The last one that it was seen to have
  numbering: Numbering = Numbering.new(),
  handled: Handled = Handled.new(),
}

pub fn Follower.new(folder: Path) -> Follower { Follower { folder } }

// Passes on each sample that has been logged since the last call, in order. After a failure, the
// next call goes on from the same place.
pub fn Follower.catch_up(edit self, handle: fn(Found)) {
  // Only `move_to` starts on a file, and never on the one that's being read.
  claim never uses Tail.new except [Follower.move_to]
  claim before Follower.move_to { last Follower.is_current returned false }

  // No file that's listed is passed over for a later one, or for servo.log.
  claim before Follower.read_or_skip(follower, _, log, _, _) {
    last Follower.list_unread returned listed and every other in listed {
      other.number >= log.number or follower.handled.has(other.name)
    }
  }

  claim before Follower.move_to(_, _, name, _) {
    name != live_name or (last Follower.list_unread returned listed and listed.is_empty())
  }

  claim if succeeds {
    last Follower.list_unread returned listed and listed.is_empty()
  }

  @read_current(handle)
  folder = io.Folder.open_to_read(@folder)
  loop {
    // This is opened first, so that every file before it has its number in time for the listing.
    // If it can't be, those files are still read.
    var failure: io.Error? = none
    live = open_log(folder, live_name) catch e {
      failure = e
      none
    }

    // Until it has something in it, the daemon may still be writing to any of those.
    is_begun = live is some(file) and file.size() > 0
    @handled.check_for_changes(folder, @current)
    unread = @list_unread(folder)
    if unread.is_empty() {
      if failure is some(e) and not @is_reading(folder, live_name) { fail e }

      if is_begun and take live is some(file) and not @is_current(file.stat()) {
        @move_to(file, live_name, handle)
        @numbering.pass_empty_files()
      }

      return @read_current(handle)
    }

    // If the current file is still servo.log, then none of those came after it.
    if @is_reading(folder, live_name) {
      for index, log in unread {
        invariant every done in unread[..index] { @handled.has(done.name) }

        @read_or_skip(folder, log, is_behind: true, handle)
      }

      continue
    }

    // A listing that overlaps two rotations may have the later file and not the earlier. A second
    // one is complete as far as the first one went.
    newest = unread[unread.size - 1].number
    @handled.check_for_changes(folder, @current)
    relisted = @list_unread(folder)
    behind = @count_behind(folder, relisted)
    for index, log in relisted {
      invariant every done in relisted[..index] { @handled.has(done.name) }

      if log.number > newest { break }
      @read_or_skip(folder, log, is_behind: index < behind, handle)
    }
  }
}

fn Follower.list_unread(edit self, folder: io.Folder) -> List<Numbered> {
  // Of the numbered files in the listing, it has just those that haven't been handled, in order.
  claim if succeeds {
    any io.Folder.list_names(_, _) returned names {
      every name in names {
        if parse_name(name) is some(log) { result.has(log) != (old @handled).has(log.name) }
      }
    }
  }

  claim if succeeds {
    every i in 0..result.size, j in 0..i { result[j].number <= result[i].number }
  }

  logs = folder.list_names().filter_map(name => parse_name(name))
  listed = Set.of(logs.map(log => log.name))

  spec before = @handled
  @handled.keep_only(listed)
  prove every log in logs { @handled.has(log.name) == before.has(log.name) }
  logs.filter(log => not @handled.has(log.name)).sorted_by(log => log.number)
}

// How many of these come before the number that the current file has just been given.
fn Follower.count_behind(self, folder: io.Folder, logs: [Numbered]) -> Size {
  if not @numbering.awaits_number() { return 0 }
  logs.find_where(log => @is_reading(folder, log.name)) else 0
}

// Either way, it's remembered, so that later listings leave it out.
fn Follower.read_or_skip(
  edit self,
  folder: io.Folder,
  log: Numbered,
  is_behind: Bool,
  handle: fn(Found),
) {
  // A file that fails is left to be tried again.
  claim every name: Text {
    @handled.has(name) == ((old @handled).has(name) or (succeeds and name == log.name))
  }

  claim if succeeds {
    Follower.read_in_turn returned _
      or any Fingerprint.of(_, _) returned found { found?.stat().kind != :file }
  }

  // This comes first, so that a file which takes the name meanwhile isn't taken for one that was
  // read.
  fingerprint = Fingerprint.of(folder, log.name)
  is_read = fingerprint?.stat() is some(stat)
    and stat.kind == :file
    and @read_in_turn(folder, log, stat, is_behind, handle)
  @handled.add(log.name, fingerprint, is_skipped: not is_read)
}

// Reads what the file has and returns true, unless it's out of sequence or has gone.
fn Follower.read_in_turn(
  edit self,
  folder: io.Folder,
  log: Numbered,
  stat: Stat,
  is_behind: Bool,
  handle: fn(Found),
) -> Bool {
  // Another file is started just if it comes after the one that's being read, and isn't empty.
  claim if succeeds {
    (Follower.move_to called)
      == (Follower.is_current returned false
        and not is_behind
        and log.number > (old @numbering.passed else -1)
        and stat.size > 0
        and not open_log returned none)
  }

  claim if succeeds { Follower.is_current returned _ }
  claim if succeeds and Follower.move_to called { @numbering.passed == log.number }

  match @place_of(log, stat, is_behind) {
    :out_of_sequence => {
      logging.warn("file came out of sequence, and is skipped", [("file", "{log.name}")])
      return false
    }
    // The daemon may still be writing to the file before an empty one.
    :empty => warn_of_gap(log, @numbering.count_empty(log.number, @current))
    :next => {
      file = open_log(folder, log.name) else return false
      @move_to(file, log.name, handle)
      @give_current_its_number(log)
    }
    :current => @give_current_its_number(log)
  }

  @read_current(handle)
  true
}

fn Follower.place_of(self, log: Numbered, stat: Stat, is_behind: Bool) -> Place {
  if @is_current(stat) { return :current }
  if is_behind or @numbering.has_passed(log.number) { return :out_of_sequence }
  if stat.size > 0 { :next } else { :empty }
}

fn Follower.give_current_its_number(edit self, log: Numbered) {
  warn_of_gap(log, @numbering.count_current(log.number, @current))
  @current_name = log.name
}

fn warn_of_gap(log: Numbered, missing: Size) {
  if missing == 0 { return }
  logging.log(:warn, "files are missing", [("before", "{log.name}")], [("count", missing)])
}

// The current file is held open, so no other file can have been given its inode.
fn Follower.is_current(self, stat: Stat) -> Bool {
  @current is some(tail) and tail.is_reading(stat)
}

fn Follower.is_reading(self, folder: io.Folder, name: Str) -> Bool {
  @current is some(tail) and tail.is_named(folder, name)
}

// Now that a later file has something in it, nothing more should be added to the current one.
fn Follower.move_to(edit self, take file: io.File, name: Str, handle: fn(Found)) {
  claim before Tail.new { old @current is none or Tail.finish returned _ }

  size = if edit @current is some(tail) { tail.finish(handle) } else { 0 }
  @numbering.start_on(file, @current)
  finished = replace(edit @current, Tail.new(file, name))
  last_name = replace(edit @current_name, name)
  if take finished is some(tail) { @handled.hold_previous(tail, size, last_name) }
}

fn Follower.read_current(edit self, handle: fn(Found)) {
  if edit @current is some(tail) { tail.read_new(handle) }
}

fn parse_name(name: Str) -> Numbered? {
  digits = try (try name.strip_prefix("servo-")).strip_suffix(".log")
  Numbered { number: try Size.of(try digits.parse_digits(10)), name }
}

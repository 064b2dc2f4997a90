// Remembers the files that have been read or skipped, and notices what becomes of them.
import io
import logging
import system { Stat }
import ./fingerprint { Change, Fingerprint }
import ./tail { Tail, live_name }

// What a name stood for when it was read or skipped.
type Entry {
  fingerprint: Fingerprint?,  // This is none if it had gone since the listing.
  is_skipped: Bool,
}

// The file that was read just before the current one. It's held open, so its growth shows for
// certain, even once it has left the folder.
type Previous { tail: Tail, size: Size, last_name: Text }

type OldFile = previous | named(Text)

pub type Handled {
  entries: Map<Text, Entry> = Map(),  // These are of the numbered files that are in the folder.
  previous: Previous? = none,
  grew_too_late: Set<OldFile> = Set(),  // These get no more warnings.
}

// What has become of a name whose file has changed.
type Fate = same | replaced | grew_too_late | grew_as_previous

pub fn Handled.new() -> Handled { Handled {} }

pub fn Handled.has(self, name: Str) -> Bool { @entries.has(name) }

pub fn Handled.add(edit self, name: Str, fingerprint: Fingerprint?, is_skipped: Bool) {
  @entries[name] = Entry { fingerprint, is_skipped }
}

// `tail` has been read to its end, which was at `size`.
pub fn Handled.hold_previous(edit self, take tail: Tail, size: Size, last_name: Str) {
  @previous = Previous { tail, size, last_name }
  _ = @grew_too_late.swap_remove(:previous)
}

pub fn Handled.keep_only(edit self, names: Set<Text>) {
  @entries.retain((name, _) => names.has(name))
  @grew_too_late.retain(file => file is not :named(name) or names.has(name))
}

// Forgets each name that now stands for a new file, and warns of each file that grew too late.
//
// If the numbers start over, a rotation can put a new file under a name that has been handled. So
// can a copy, which has to be noticed before the next rotation makes it look like a new log.
pub fn Handled.check_for_changes(edit self, folder: io.Folder, current: Tail?) {
  for name in @stale_names(folder) {
    match @update(folder, name, current) {
      :same => {}
      :replaced => @forget(name)
      :grew_too_late => @warn_once(:named(name), name)
      // It gets its warning below, and shouldn't get another by its name later on.
      :grew_as_previous => @grew_too_late.add(:named(name))
    }
  }

  if not @grew_too_late.has(:previous) and @previous is some(file) and file.has_grown() {
    @warn_once(:previous, file.name_in(folder))
  }
}

fn Handled.stale_names(self, folder: io.Folder) -> List<Text> {
  var stale = List<Text>()
  for name, entry in @entries {
    if entry.fingerprint is not some(known) or known.is_stale(folder, name) { stale.push(name) }
  }

  stale
}

// Takes the name's fingerprint again, and says what has become of it.
fn Handled.update(edit self, folder: io.Folder, name: Str, current: Tail?) -> Fate {
  entry = @entries.get(name) else panic("it has been handled")
  found = Fingerprint.of(folder, name) else return :same
  change = entry.fingerprint?.change_to(found.stat(), folder, name) else Change.replaced
  fate = @fate_of(entry, change, found.stat(), folder, current)
  @entries[name] = Entry { ..entry, fingerprint: found.after(entry.fingerprint) }
  fate
}

fn Handled.fate_of(
  self,
  entry: Entry,
  change: Change,
  stat: Stat,
  folder: io.Folder,
  current: Tail?,
) -> Fate {
  if change == :touched { return :same }
  if change == :replaced { return :replaced }

  // No new file can have been given the inode of one that's held open.
  if @previous?.tail.is_reading(stat) == true {
    return if change == :grown { :grew_as_previous } else { :same }
  }

  // Nor can one have been rotated in if the file that's being read is still servo.log.
  may_be_new = current?.is_named(folder, live_name) != true
  if change == :unclear {
    // One that was skipped may have been half written.
    return if may_be_new or not entry.is_skipped { :replaced } else { :same }
  }

  // Reading it could repeat old samples, but it may be a new file, so it can't go unmentioned.
  if may_be_new and current?.is_reading(stat) != true { :grew_too_late } else { :same }
}

fn Handled.forget(edit self, name: Str) {
  _ = @entries.swap_remove(name)
  _ = @grew_too_late.swap_remove(:named(name))
}

fn Handled.warn_once(edit self, take file: OldFile, name: Str) {
  if not @grew_too_late.add(file) { return }
  logging.warn("file grew too late, so its new lines are skipped", [("file", "{name}")])
}

fn Previous.has_grown(self) -> Bool { @tail.has_grown_past(@size) }

fn Previous.name_in(self, folder: io.Folder) -> Text {
  folder.list().first_where(listed => @tail.is_reading(listed.stat))?.name else @last_name
}

// Tells what has become of a rotated file, without holding it open or reading it all. Its name and
// its inode don't settle that, since a new file is often given those of one that was just removed.
import file_details
import io
import system { FileTime, Stat }
import xxh
import ./tail

// The start alone won't do, since every file may begin with the same heading.
const digest_bytes = 4096

// What's kept of a file's first and last bytes.
data Digest { hash: u64, has_sample: Bool }

// What can be known without opening a file. Its time of modification can be set, but `changed`
// can't.
data Version { stat: Stat, changed: FileTime }

pub type Fingerprint {
  version: Version,
  digest: Digest?,  // This is none if the file couldn't be read.
}

pub type Change =
  | touched
  // A new file that begins with all the samples of the old one looks like this too.
  | grown
  // It has changed, and there's no sample to know it by.
  | unclear
  | replaced

// Returns none if there's nothing of that name.
pub fn Fingerprint.of(folder: io.Folder, name: Str) -> Fingerprint? {
  version = try version_of(folder, name)

  // A file that's only going to be skipped mustn't hold things up.
  digest = digest_of(folder, name, version.stat) catch _ { none }
  Fingerprint { version, digest }
}

pub fn Fingerprint.stat(self) -> Stat { @version.stat }

// This is asked of every file at every look, so it opens none.
pub fn Fingerprint.is_stale(self, folder: io.Folder, name: Str) -> Bool {
  version_of(folder, name) is some(found) and found != @version
}

// `found` is what the name stands for now.
pub fn Fingerprint.change_to(self, found: Stat, folder: io.Folder, name: Str) -> Change {
  known = @stat()
  if found.kind != known.kind or not found.is_same_file(known) or found.size < known.size {
    return :replaced
  }

  digest = digest_of(folder, name, known) catch io.Error { reason: :denied, .. } { none }
  now = digest else return if found == known { :touched } else { :unclear }
  before = @digest else return :unclear
  if now != before { return :replaced }
  if found.size == known.size { :touched } else if before.has_sample { :grown } else { :unclear }
}

// A file that has only been closed off is still known by the digest that it had.
pub fn Fingerprint.after(self, earlier: Fingerprint?) -> Fingerprint {
  if earlier?.stat() != @stat() { return self }
  Fingerprint { ..self, digest: @digest else earlier?.digest }
}

fn version_of(folder: io.Folder, name: Str) -> Version? {
  found = try file_details.metadata_in(folder, name)
  stat = Stat {
    kind: found.kind,
    size: found.size,
    modified: found.modified,
    device: found.device,
    inode: found.inode,
  }

  Version { stat, changed: found.changed }
}

// The digest of as much of the file as it had at the time of `stat`.
fn digest_of(folder: io.Folder, name: Str, stat: Stat) -> Digest? {
  if stat.kind != :file or stat.size == 0 { return Digest { hash: 0, has_sample: false } }

  file = try tail.open_log(folder, name)
  size = min(stat.size, digest_bytes)
  first = try file.read_exact(0, size)
  last = try file.read_exact(stat.size - size, size)
  Digest {
    hash: xxh.xxh64(last, xxh.xxh64(first)),
    has_sample: [first, last].any(bytes => tail.first_sample_in(bytes) is not none),
  }
}

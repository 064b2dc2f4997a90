// Reads the samples that are added to one log file. The file stays open, so it can be read to its
// end even after it has been renamed or removed.
import io
import logging
import system { Stat }
import ./sample { Sample }

part proofs/tail

// The file that the daemon writes to.
pub const live_name = "servo.log"

// A sample takes well under 100 bytes, so a line that fills a whole chunk isn't one.
const chunk_bytes = 1 << 16

// This is enough of a line to hold its timestamp.
const opening_bytes = 64

// The last line may be blank, so this much of what came before it is compared too.
const lead_in_bytes = 64

// The samples in a file, as README.md and NOTES.md give them. A line counts once it has its
// newline.
pub spec fn samples_in(bytes: [u8]) -> [Sample] {
  last = bytes.last() else return []
  earlier = bytes[..bytes.size - 1]
  samples_in(earlier) + if last == '\n' { sample_on(last_line(earlier)) } else { [] }
}

// What comes after the last newline.
spec fn last_line(bytes: [u8]) -> [u8] {
  last = bytes.last() else return []
  if last == '\n' { [] } else { last_line(bytes[..bytes.size - 1]) + [last] }
}

spec fn sample_on(line: [u8]) -> [Sample] {
  if line.size >= 64 * 1024 or line.trim().is_empty() { return [] }
  if sample.parse(line) returns parsed { [parsed] } else { [] }
}

// Whether every answer so far fits a file that held `earlier`, and is growing into `later`. Such a
// file still has the bytes that have been read, and `read_exact` is only asked for those.
spec fn only_grows(earlier: [u8], later: [u8]) -> Bool {
  earlier.is_prefix_of(later)
    and (every io.File.read_exact(_, at, size) returned got {
      not (0 <= at <= at + size <= later.size)
        or (got is some(bytes) and bytes == later[at..at + size])
    })
    and (every io.File.read_at(_, at, into) returned count {
      appears_at(later, into[..count.clamp(0, into.size)], at)
        and (count == into.size or at + count >= earlier.size)
    })
}

// A file that's rewritten has a first sample again.
pub data Found { sample: Sample, file: Str, is_first: Bool }

pub type Tail {
  file: io.File,
  name: Text,
  // Half a line is left unread until the rest of it has been written.
  offset: Size = 0,
  lines_read: Size = 0,
  pub readonly first_sample: Sample? = none,
  earliest_sample: Sample? = none,  // This is the first that it ever had, so a rewrite keeps it.
  is_in_long_line: Bool = false,
  // A rewrite shows in one of these ends of what has been read. The ending is the last line, with
  // its lead-in.
  opening: List<u8> = [],
  ending: List<u8> = [],
  // The bytes before the offset, all the samples that were ever passed on, and those of them that
  // were from before the file was rewritten.
  consumed: ProofOnly<List<u8>> = proof_only([]),
  passed: ProofOnly<List<Sample>> = proof_only([]),
  superseded: ProofOnly<List<Sample>> = proof_only([]),
}
  // Each sample in those bytes has been passed on once and in order, and nothing else has.
  claim @passed == @superseded + samples_in(@consumed)

  claim @consumed.size == @offset and @opening == @consumed[..min(@offset, opening_bytes)]
  claim appears_at(@consumed, @ending, @offset - @ending.size)
  claim if @is_in_long_line {
    last_line(@consumed).size >= chunk_bytes
  } else {
    last_line(@consumed).size == 0
  }

pub fn Tail.new(take file: io.File, name: Str) -> Tail { Tail { file, name } }

// Passes on each sample that has been added since the last call. After a failure, the next call
// goes on from the same place.
pub fn Tail.read_new(edit self, handle: fn(Found)) {
  claim never uses files except [files.read, handle]
  claim never uses io.File.read_exact except [Tail.was_rewritten, handle]

  // A file that only grows is never started over, even if a read fails. What's passed on is the
  // start of its samples, and on success that includes all that it had when this call began.
  claim every earlier: List<u8>, later: List<u8> {
    if (old @consumed).is_prefix_of(earlier) and only_grows(earlier, later) {
      @superseded == old @superseded
        and @consumed.is_prefix_of(later)
        and samples_in(@consumed).is_prefix_of(samples_in(later))
        and if succeeds { samples_in(earlier).is_prefix_of(samples_in(@consumed)) }
    }
  }

  spec before = @consumed
  spec superseded = @superseded
  var buffer = List.filled(chunk_bytes, u8(0))
  loop {
    invariant every earlier: List<u8>, later: List<u8> {
      if before.is_prefix_of(earlier) and only_grows(earlier, later) {
        @superseded == superseded and @consumed.is_prefix_of(later)
      }
    }

    size = @file.read_at(@offset, edit buffer)

    // This comes after the read, so that no rewrite can slip in between the two.
    if @was_rewritten() {
      @start_over()
      continue
    }

    spec seen = @consumed + buffer[..size]
    @read_lines(buffer[..size], handle)
    if size < chunk_bytes {
      prove every earlier: List<u8>, later: List<u8> {
        if before.is_prefix_of(earlier) and only_grows(earlier, later) {
          earlier.is_prefix_of(seen)
        }
      }

      return
    }
  }
}

// Reads the rest of a file that won't grow again. Half a line may have lost some digits, so it
// isn't taken for a sample. Returns the file's size.
pub fn Tail.finish(edit self, handle: fn(Found)) -> Size {
  claim if succeeds { Tail.read_new returned _ }

  @read_new(handle)
  size = @file.size()
  if @is_in_long_line or size > @offset { @report_skipped("the file ends partway through it") }
  size
}

pub fn Tail.has_grown_past(self, size: Size) -> Bool {
  @file.size() > size and not @was_rewritten()
}

// It looks a chunk ahead if no sample has been read yet.
pub fn Tail.peek_earliest_sample(self) -> Sample? {
  @earliest_sample else first_sample_in(first_chunk_of(@file))
}

pub fn Tail.has_same_first_chunk(self, other: io.File) -> Bool {
  first_chunk_of(@file) == first_chunk_of(other)
}

fn first_chunk_of(file: io.File) -> List<u8> {
  var buffer = List.filled(chunk_bytes, u8(0))
  buffer.truncate(file.read_at(0, edit buffer))
  buffer
}

pub fn Tail.is_reading(self, stat: Stat) -> Bool { @file.stat().is_same_file(stat) }

pub fn Tail.is_named(self, folder: io.Folder, name: Str) -> Bool {
  folder.stat(name) is some(stat) and @is_reading(stat)
}

// Returns none if there's no regular file of that name.
pub fn open_log(folder: io.Folder, name: Str) -> io.File? {
  folder.open(name) catch io.Error { reason: :missing | :is_folder | :not_file | :link, .. } {
    none
  }
}

// Half a line at the end doesn't count.
pub fn first_sample_in(bytes: [u8]) -> Sample? {
  (lines, some(_)) = bytes.cut_last('\n') else return none
  for line in lines.split('\n') {
    return sample.parse(line) catch _ { continue }
  }

  none
}

// Moves on past the chunk's whole lines, or past all of it if it's part of a line that's too long.
fn Tail.read_lines(edit self, chunk: [u8], handle: fn(Found)) {
  proved require chunk.size <= chunk_bytes
  claim @superseded == old @superseded
  claim old @offset <= @offset <= old @offset + chunk.size
  claim @consumed == old @consumed + chunk[..@offset - old @offset]
  claim samples_in(@consumed) == samples_in(old @consumed + chunk)

  spec before = @consumed
  spec superseded = @superseded
  (lines, some(unfinished)) = chunk.cut_last('\n') else {
    proof add_part_of_line(before, chunk)
    if chunk.size < chunk_bytes { return }
    @is_in_long_line = true
    @offset += chunk.size
    @consumed = proof_only(@consumed + chunk)
    add_to_ends(edit @opening, edit @ending, chunk)
    return
  }

  var at = 0
  for line in lines.split('\n') {
    invariant 0 <= at <= lines.size + 1
      and @consumed == before + chunk[..at]
      and @superseded == superseded
    invariant _rest.remaining() == if at <= lines.size { lines[at..].parts('\n') } else { [] }

    end = at + line.size + 1
    @read_line(chunk[at..end], handle)
    at = end
  }

  proof add_part_of_line(@consumed, unfinished)
}

fn Tail.read_line(edit self, with_newline: [u8], handle: fn(Found)) {
  proved require with_newline.size <= chunk_bytes and with_newline.last() == '\n'
  proved require not with_newline[..with_newline.size - 1].has('\n')
  claim @consumed == old @consumed + with_newline and @superseded == old @superseded

  line = with_newline[..with_newline.size - 1]
  proof end_line(@consumed, line)

  // A proof can't see a call of `handle`, so this is the only one, and `passed` is its record.
  if @parse_next(line) is some(parsed) {
    handle(Found { sample: parsed, file: @name, is_first: @first_sample is none })
    if @first_sample is none {
      @first_sample = parsed
      @earliest_sample = @earliest_sample else parsed
    }

    @passed = proof_only(@passed + [parsed])
  }

  @offset += with_newline.size
  @consumed = proof_only(@consumed + line + ['\n'])
  add_to_ends(edit @opening, edit @ending, with_newline)
  @lines_read += 1
  @is_in_long_line = false
}

fn Tail.parse_next(self, line: [u8]) -> Sample? {
  if @is_in_long_line {
    @report_skipped("the line is too long")
    return none
  }

  if line.trim().is_empty() { return none }
  sample.parse(line) catch problem {
    @report_skipped(problem.message)
    return none
  }
}

fn Tail.report_skipped(self, reason: LogLine) {
  fields: List<(LogLine, LogLine)> = [("file", "{@name}"), ("reason", reason)]
  logging.log(:warn, "line skipped", fields, [("line", @lines_read + 1)])
}

// `more` is a whole line, or a chunk of one that's too long. What came before becomes its lead-in.
fn add_to_ends(edit opening: List<u8>, edit ending: List<u8>, more: [u8]) {
  opening.extend(more.first_items(opening_bytes - opening.size))
  ending.remove_range(0, max(ending.size - lead_in_bytes, 0))
  ending.extend(more)
}

fn Tail.was_rewritten(self) -> Bool {
  claim before io.File.read_exact(_, at, size) { 0 <= at <= at + size <= @offset }

  @file.read_exact(0, @opening.size) != @opening
    or @file.read_exact(@offset - @ending.size, @ending.size) != @ending
}

fn Tail.start_over(edit self) {
  logging.warn("file was rewritten, so it's read from its start", [("file", "{@name}")])
  @offset = 0
  @lines_read = 0
  @first_sample = none
  @is_in_long_line = false
  @opening = []
  @ending = []
  @consumed = proof_only([])
  @superseded = proof_only(@passed)
}

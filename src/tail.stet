// Reads the samples that are added to one log file. The file stays open, so it can be read to its
// end even after it has been renamed or removed.
import io
import logging
import ./sample { Sample }

// A sample takes well under 100 bytes, so a line that fills a whole chunk isn't one.
const chunk_bytes = 1 << 16

// This is enough of a file's first line to hold its timestamp.
const opening_bytes = 64

pub type Tail {
  file: io.File,
  name: Text,
  // Half a line is left unread until the rest of it has been written.
  offset: Size = 0,
  lines_read: Size = 0,
  is_in_long_line: Bool = false,
  opening: List<u8> = [],
}

pub fn Tail.new(take file: io.File, name: Str) -> Tail { Tail { file, name } }

// Passes on each sample that has been added since the last call. After a failure, the next call
// goes on from the same place.
pub fn Tail.read_new(edit self, handle: fn(Sample)) {
  if @was_rewritten() { @start_over() }

  var buffer = List.filled(chunk_bytes, u8(0))
  loop {
    size = @file.read_at(@offset, edit buffer)
    used = @read_lines(buffer[..size], handle)
    if @offset == 0 { @opening = buffer[..min(used, opening_bytes)] }
    @offset += used
    if size < chunk_bytes { return }
  }
}

// Reads the rest of a file that won't grow again. Half a line may have lost some digits, so it
// isn't taken for a sample.
pub fn Tail.finish(edit self, handle: fn(Sample)) {
  @read_new(handle)
  if @is_in_long_line or @file.size() > @offset {
    @report_skipped("the file ends partway through it")
  }
}

pub fn Tail.is_reading(self, file: io.File) -> Bool { @file.stat().is_same_file(file.stat()) }

// Returns how many of the chunk's bytes are done with.
fn Tail.read_lines(edit self, chunk: [u8], handle: fn(Sample)) -> Size {
  (lines, some(unfinished)) = chunk.cut_last('\n') else {
    if chunk.size < chunk_bytes { return 0 }
    @is_in_long_line = true
    return chunk.size
  }

  for line in lines.split('\n') {
    if @parse_next(line) is some(parsed) { handle(parsed) }
    @lines_read += 1
  }

  chunk.size - unfinished.size
}

fn Tail.parse_next(edit self, line: [u8]) -> Sample? {
  if replace(edit @is_in_long_line, false) {
    @report_skipped("the line is too long")
    return none
  }

  if line.trim().is_empty() { return none }
  sample.parse(line) catch problem {
    @report_skipped(problem.message)
    return none
  }
}

fn Tail.report_skipped(self, reason: LogLine) {
  fields: List<(LogLine, LogLine)> = [("file", "{@name}"), ("reason", reason)]
  logging.log(:warn, "line skipped", fields, [("line", @lines_read + 1)])
}

// The size alone would miss a file that was emptied and has already grown back.
fn Tail.was_rewritten(self) -> Bool {
  @file.size() < @offset or @file.read_exact(0, @opening.size) != @opening
}

fn Tail.start_over(edit self) {
  logging.warn("file was rewritten, so it's read from its start", [("file", "{@name}")])
  @offset = 0
  @lines_read = 0
  @is_in_long_line = false
  @opening = []
}

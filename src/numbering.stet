// Keeps count of the files' numbers, to tell which files come too late and how many are missing.
//
// servo.log has no number until it's rotated, and it may vanish before it's seen with one. So the
// count changes at two kinds of moment: when a file is started on, and when a number is seen.
import io
import ./sample { Sample }
import ./tail { Tail }

// How a file compares with the one that was read before it.
type Likeness = different | same_contents | copy_if_it_begins_with(Sample)

pub type Numbering {
  // It's too late to read the files up to this number.
  pub readonly passed: Size? = none,
  // The files up to this one have been accounted for. It's higher if the latest ones are empty.
  accounted: Size? = none,
  // How many numbers have been used up since then by files that were left without one.
  vanished: Size = 0,
  // This is of the current file, from when it's started on until a number is seen.
  likeness: Likeness? = none,
}

pub fn Numbering.new() -> Numbering { Numbering {} }

pub fn Numbering.has_passed(self, number: Size) -> Bool { number <= (@passed else -1) }

pub fn Numbering.awaits_number(self) -> Bool { @likeness is not none }

// `next` is being started on, and `current` has been read to its end.
pub fn Numbering.start_on(edit self, next: io.File, current: Tail?) {
  likeness: Likeness = if @awaits_number() and current is some(tail) {
    compare(next, tail)
  } else {
    :different
  }

  @vanished = @numbers_used(current)
  @likeness = likeness
}

// The current file has been seen with this number. Returns how many are missing before it.
pub fn Numbering.count_current(edit self, number: Size, current: Tail?) -> Size {
  claim if succeeds { @passed == number }

  missing = @account_for(number, @numbers_used(current))
  @passed = number
  missing
}

// An empty file uses up its number, but isn't passed, since it may yet be filled. Returns how many
// are missing before it.
pub fn Numbering.count_empty(edit self, number: Size, current: Tail?) -> Size {
  @account_for(number, @numbers_used(current) + 1)
}

// Once servo.log has been started on, it's too late for the empty files before it.
pub fn Numbering.pass_empty_files(edit self) { @passed = @accounted }

// `used` is how many of the numbers since the last, up to this one, are known to have had a file.
fn Numbering.account_for(edit self, number: Size, used: Size) -> Size {
  missing = if @accounted is some(last) { max(number - last - used, 0) } else { 0 }
  starts_over = number < (@passed else 0)
  @accounted = if starts_over { number } else { max(number, @accounted else 0) }
  @vanished = 0
  @likeness = none
  missing
}

// How many numbers the files that have been started on since the last one was seen will have used.
// A servo.log and the copy that replaced it have one between them. Any other that vanished may have
// been rotated and removed, so it has its own.
fn Numbering.numbers_used(self, current: Tail?) -> Size {
  likeness = @likeness else return 0
  is_copy = match likeness {
    :different => false
    :same_contents => true
    :copy_if_it_begins_with(first) => current?.peek_earliest_sample() == first
  }

  if is_copy { @vanished } else { @vanished + 1 }
}

// A copy may be half written when it's started on, so its first sample is only looked at later.
fn compare(next: io.File, original: Tail) -> Likeness {
  if original.first_sample is some(first) { return :copy_if_it_begins_with(first) }
  if original.has_same_first_chunk(next) { :same_contents } else { :different }
}

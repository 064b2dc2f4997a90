// One line of the servo's log, such as "1799316000000000000 locked -12 4210.375".

// Nanoseconds since 1970 began.
pub type Instant = Int where it >= 0

pub fn moment_of(instant: Instant) -> Moment { Moment.epoch() + (instant / 1000) * 1us }

pub type State = locked | holdover | unlocked

// Parts per billion, which is nanoseconds per second.
pub type Ppb = Decimal(6)

// A larger correction would run the clock backward.
pub type Correction = Ppb where -1_000_000_000 <= it <= 1_000_000_000

pub data Sample { time: Instant, state: State, offset_ns: Int, correction: Correction }

pub table Problem | message: LogLine {
  bad_fields      | "expected a timestamp, a state, an offset and a correction"
  bad_time        | "the timestamp isn't a count of nanoseconds"
  bad_state       | "the state isn't locked, holdover or unlocked"
  bad_offset      | "the offset isn't a whole number of nanoseconds"
  bad_correction  | "the correction isn't within a billion ppb, with up to six decimals"
}

pub fn parse(line: [u8]) -> Sample {
  text = line.utf8() else fail Problem.bad_fields
  [time, state, offset, correction] = text.words().list() else fail Problem.bad_fields
  Sample {
    time: parse_time(time) else fail Problem.bad_time,
    state: State.from_name(state) else fail Problem.bad_state,
    offset_ns: offset.to_int() else fail Problem.bad_offset,
    correction: parse_correction(correction) else fail Problem.bad_correction,
  }
}

fn parse_time(text: Str) -> Instant? { Instant.of(try text.to_int()) }

fn parse_correction(text: Str) -> Correction? { Correction.of(try Ppb.read(text)) }

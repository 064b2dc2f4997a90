// Compares the whole program with a slow, plain version, on random histories. That version has its
// own numbers, and shares no logic with the code that it checks.
import sim
import server/scenarios { wait }
import ../sample { Ppb }
import ./helpers {
  append, cut_to, midnight, replace_by, rotate_to, said, servo_log, times_said, with_watchdog,
}

// 20 ns, in units of a millionth of a ppb for half a second
const plain_budget = 40_000_000

// A slow, plain version of all that's said about holdovers, for a budget of 20 ns, no aging and a
// notice of 4.75 s. It counts half seconds, and samples come at odd ones, so that no check falls on
// the edge of a deadline or a notice.
type PlainWatchdog {
  average: Int?,  // in seconds
  cutoff: Int?,
  // The time and correction of each lock since the last step back
  locks: List<(Int, Int)> = [(1201, 0)],
  previous: Int = 1201,
  said: List<Text> = [],
  start: Int = 1201,
  locked_correction: Int = 0,
  baseline: Ppb = 0,
  errors: List<Int> = [0],  // The error at each half second from the start to the highest timestamp
  growth: Int? = none,      // What each further one adds. It's none while the servo is locked.
  went_back: Bool = false,
  announced: Text = "",
  alerts: List<Text> = [],  // These are the ones since they last started afresh.
  alerted_at: Int? = none,
}

fn half_stamp(half: Int) -> Text {
  fraction = if half % 2 == 1 { ".5" } else { "" }
  whole = "{Moment.from_seconds(midnight + half / 2)}".trim_suffix(".000Z")
  "{whole}{fraction}Z"
}

fn PlainWatchdog.straying(self, correction: Int) -> Int {
  (Ppb(correction) - @baseline).abs().units
}

fn PlainWatchdog.say_unless_old(edit self, words: Str) {
  if @start >= (@cutoff else 0) { @said.push(words) }
}

fn PlainWatchdog.begin_holdover(edit self) {
  @say_unless_old("warn holdover started start={half_stamp(@start)}")
  @baseline = Ppb(@locked_correction)
  if @average is some(seconds) {
    window = @locks.filter(lock => lock.0 > @start - 2 * seconds)
    @baseline = Ppb(window.sum(lock => lock.1)).div(window.size, :half_up)
    level = if @start - window[0].0 < seconds { "warn" } else { "info" }
    details = "frequency={@baseline} aging=0.000000 samples={window.size}"
    @say_unless_old("{level} holdover baseline {details}")
  }

  @growth = @straying(@locked_correction)
}

fn PlainWatchdog.see(edit self, half: Int, is_locked: Bool, correction: Int) {
  if not is_locked and @growth is none { @begin_holdover() }
  if half < replace(edit @previous, half) { @locks.clear() }
  if half < @start + @errors.size - 1 { @went_back = true }
  while @start + @errors.size <= half { @errors.push(@errors[@errors.size - 1] + (@growth else 0)) }
  if not is_locked {
    @growth = @straying(correction)
    return
  }

  if @growth is not none {
    within = if @went_back { "unknown" } else { "kept" }
    budget = if @errors.all(error => error <= plain_budget) { within } else { "exceeded" }
    @say_unless_old(
      "info holdover ended start={half_stamp(@start)} end={half_stamp(half)} budget={budget}"
    )
    if @alerted_at is not none { @said.push("info alert cleared") }
  }

  self = PlainWatchdog {
    average: @average,
    cutoff: @cutoff,
    locks: @locks + [(half, correction)],
    previous: half,
    said: @said,
    start: half,
    locked_correction: correction,
  }
}

fn PlainWatchdog.check(edit self) {
  growth = @growth else return
  now = @start + @errors.size - 1
  spare = plain_budget - @errors[@errors.size - 1]
  ahead = if growth > 0 { some(@errors.size + spare / growth) } else { none }
  is_long_after_alert = now - (@alerted_at else now) >= 10
  over = (@errors.find_where(error => error > plain_budget) else ahead) else {
    if is_long_after_alert { @alerts.clear() }
    if replace(edit @announced, "none") != "none" {
      @say_unless_old("info deadline projected deadline=none")
    }

    return
  }

  deadline = (@start + over - 1) / 2 * 2
  details = "deadline={half_stamp(deadline)} seconds_left={(deadline - now).floor_div(2)}"
  if replace(edit @announced, half_stamp(deadline)) != half_stamp(deadline) {
    @say_unless_old("info deadline projected {details}")
  }

  if deadline - now > 10 and is_long_after_alert { @alerts.clear() }
  alert = if now > deadline { "has passed" } else { "is near" }
  if deadline - now <= 10 and not @alerts.has(alert) and not @alerts.has("has passed") {
    @alerts.push(alert)
    @alerted_at = now
    @said.push("error alert: the deadline {alert} {details}")
  }
}

type ServoState = holdover | unlocked | locked
type Seconds = Int where -6 <= it <= 12
type HalfCorrection = Int where -2 <= it <= 2
data Logged { seconds_later: Seconds, state: ServoState, half: HalfCorrection, rotates: Bool }
type History = List<Logged> where it.size <= 24

data Line { second: Int, state: ServoState, correction: Int }

fn text_of(lines: [Line]) -> Text {
  lines
    .map(each => "{midnight + each.second}500000000 {each.state.name} 0 {each.correction}\n")
    .join("")
}

// A slow, plain version of which samples are read. It remembers every line that was ever logged.
type PlainReader {
  watchdog: PlainWatchdog,
  first_lines: List<Line>,
  lines: List<Line>,
  last_second: Int,
  is_skipping: Bool = false,
  refuses_repeats: Bool = false,
  steps_back: Int = 0,
}

fn PlainReader.read_file(edit self, lines: [Line]) {
  first = lines.first() else return
  @is_skipping = @first_lines.has(first)
  @refuses_repeats = @is_skipping and (@watchdog.growth is not none or @first_lines.last() == first)
  @first_lines.push(first)
  for next in lines { @read_line(next) }
}

fn PlainReader.read_line(edit self, next: Line) {
  is_refused = @refuses_repeats and @lines.has(next)
  @lines.push(next)
  if @is_skipping and (next.second <= @last_second or is_refused) { return }
  if is_refused and next.state == :locked { return }
  @is_skipping = false
  if next.second < replace(edit @last_second, next.second) { @steps_back += 1 }
  @watchdog.see(next.second * 2 + 1, next.state == :locked, next.correction)
}

// Each of the last three makes a copy. The number picks a length, or something that servo.log held.
type Happening = log(Logged) | cut(u8) | restore(u8) | back_up(u8)

type Happenings = List<Happening> where it.size <= 20

fn compare_with_plain_version(happenings: [Happening], average: Int? = none, cutoff: Int? = none) {
  // The plain version has no clock, so the whole history has to take under a quarter of a second.
  sim.set_max_delay(0ms)
  opening: List<Line> = [Line { second: 600, state: :locked, correction: 0 }]
  optional = (average.map(seconds => "--average {seconds}s ") else "")
    + (cutoff.map(half => "--since {half_stamp(half)}") else "")
  options = "--budget 20 --aging 0 --notice 4750ms {optional}"
  with_watchdog(options, servo_log(text_of(opening)), host: :behind, process => {
    var plain = PlainReader {
      watchdog: PlainWatchdog { average, cutoff },
      first_lines: opening,
      lines: opening,
      last_second: 600,
    }

    var live = copy opening, versions: List<List<Line>> = [opening], second = 600, number = 0
    for happening in happenings {
      if happening is :log(Logged { rotates: true, .. }) | :back_up(_) {
        number += 1
        rotate_to(number)
        append("")
        live = []
      }

      earlier = copy plain.watchdog
      match happening {
        :log(logged) => {
          second += logged.seconds_later
          next = Line { second, state: logged.state, correction: logged.half * 2 }
          append(text_of([next]))
          if live.is_empty() { plain.read_file([next]) } else { plain.read_line(next) }
          live.push(next)
          versions.push(live)
        }
        :cut(draw) => if not live.is_empty() {
          live.truncate(Int(draw) % live.size)
          cut_to(text_of(live).size)
          plain.read_file(live)
        }
        :restore(draw) => {
          live = versions[Int(draw) % versions.size]
          replace_by(text_of(live))
          plain.read_file(live)
        }
        :back_up(draw) => {
          number += 1
          backup = versions[Int(draw) % versions.size]
          replace_by(text_of(backup), "servo-{number}.log")
          plain.read_file(backup)
        }
      }

      wait(5ms)
      plain.watchdog.check()
      heard = said(process).filter(each => not each.contains("went back") and not is_of_copy(each))
      expect heard == plain.watchdog.said

      // Whatever the rule, a copy with nothing new in it has no say in a holdover that's on.
      if happening is not :log(_) and earlier.growth is not none { expect heard == earlier.said }
    }

    expect times_said(process, "went back") == plain.steps_back
  })
}

fn is_of_copy(words: Str) -> Bool { words.contains("is a copy") or words.contains("rewritten") }

test "what's said of holdovers agrees with a plain version" (history: History) with scenarios {
  compare_with_plain_version(history.map(logged => Happening.log(logged)))
}

test "no copy changes what's said of a holdover that's on, whatever the clock does" (
  happenings: Happenings,
) with scenarios {
  compare_with_plain_version(happenings)
}

type Average = Int where 1 <= it <= 40

test "with --average, what's said agrees with the plain version too, copies and all" (
  average: Average,
  history: History,
  happenings: Happenings,
) with scenarios {
  logged = history.first_items(12).map(each => Happening.log(each))
  compare_with_plain_version((logged + happenings).first_items(24), average)
}

// In half seconds. It's near the opening lock, so that holdovers start on both sides of it.
type NearbyCutoff = Int where 1190 <= it <= 1260

test "with --since, just the old holdovers are left out, whatever the clock and the copies do" (
  cutoff: NearbyCutoff,
  average: Average?,
  history: History,
  happenings: Happenings,
) with scenarios {
  logged = history.first_items(12).map(each => Happening.log(each))
  compare_with_plain_version((logged + happenings).first_items(24), average, cutoff)
}

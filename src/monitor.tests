import system { LogLevel, LogRecord }
import ./report { LostLines }
import ./sample { Ppb }

shared type FailingLog { is_failing: Bool = false, written: List<Text> = [], lost: List<Text> = [] }

FailingLog is Log {
  fn line(edit self, line: LogLine) {
    if @is_failing { @lost.push(line.unquoted()) } else { @written.push(line.unquoted()) }
  }

  fn record(edit self, record: LogRecord) { @line(record.text()) }

  fn is_enabled(self, _level: LogLevel) -> Bool { true }
}

FailingLog is LostLines {
  fn count(self) -> Int { @lost.size }
}

with Log, LostLines = FailingLog {}

fn alerts_in(lines: [Text]) -> List<Text> { lines.filter(line => line.contains("alert:")) }

type Straying = Int where 0 <= it <= 4
type Seconds = Int where 0 <= it <= 3

// A sample may be dated a little before it's read, which can take back a deadline that has passed.
type Step = coast(Straying, Seconds) | lock | wait(Seconds) | fail_writes | allow_writes
type Steps = List<Step> where it.size <= 30

test "whenever the log fails, an alert that's still up comes once, as things then stand" (
  steps: Steps,
  starts_locked: Bool,
) {
  settings = Settings {
    folder: "logs",
    model: Model { budget_ns: 8, aging_per_day: 0 },
    averaging: none,
    notice: 3s,
    silence: 1h,
    since: none,
  }

  var monitor = Monitor.new(settings)
  var is_owed = false, last_heard = "", raised_at = Clock.now()
  opening: List<Step> = if starts_locked { [:lock] } else { [] }
  for step in opening + steps + [:allow_writes] {
    time = Clock.now().micros() * 1000
    match step {
      :coast(straying, age) => {
        dated = time - age * 1_000_000_000
        monitor.take_in(Sample {
          time: dated,
          state: :holdover,
          offset_ns: 0,
          correction: Ppb(straying),
        })
      }
      :lock => {
        monitor.take_in(Sample { time, state: :locked, offset_ns: 0, correction: 0 })
        is_owed = false
        last_heard = ""
      }
      :wait(seconds) => _ = tasks.sleep(seconds * 1s)
      :fail_writes => Log.is_failing = true
      :allow_writes => Log.is_failing = false
    }

    (written, lost) = (Log.written.size, Log.lost.size)
    now = monitor.clock.now()
    monitor.check()
    if Log.is_failing {
      if not is_owed and alerts_in(Log.lost[lost..]).size > 0 { (is_owed, raised_at) = (true, now) }
      continue
    }

    alerts = alerts_in(Log.written[written..])
    deadline = if monitor.watchdog.deadline() is some(:at(second)) {
      some(Moment.from_seconds(second))
    } else {
      none
    }

    has_passed = deadline is some(moment) and moment < now
    expect alerts.size <= if monitor.watchdog.is_in_holdover() { 1 } else { 0 }
    if is_owed { expect alerts.size == 1 }
    for alert in alerts {
      words = alert.cut_text(" deadline=").0
      expect words.contains("has passed") == has_passed
      if deadline is some(moment) { expect alert.contains("{moment}".trim_suffix(".000Z")) }
      if not is_owed {
        expect words != last_heard or now - raised_at >= settings.notice
        raised_at = now
      }

      last_heard = words
    }

    if has_passed { expect last_heard.contains("has passed") }
    is_owed = false
  }
}

// The tests in this folder run the real main on a simulated machine, and each file has those of one
// topic. These are the helpers that they share. Their times are in seconds from `midnight`.
import file_details
import io
import sim
import system
import time
import server/scenarios { HostProcess, main_host, start_command, wait }
import ../main { with_machine }
import ../sample { Ppb }

// 2100-01-01T00:00:00Z
pub const midnight = 4_102_444_800

// Running the watchdog

// Where the host's clock is as the watchdog starts.
pub type HostClock =
  | at_midnight  // It agrees with the servo's, and reading takes no time.
  | behind       // It's decades behind, so the samples set the time.

// Aging alone uses up this budget in 864 s, so the alert is due 264 s into a holdover.
pub const fast_aging = "--budget 432 --aging 100"

// Starts the watchdog on a folder with these files, and expects it to run until the scene is over.
pub fn with_watchdog(
  options: Str,
  files: [(Text, Text)],
  host: HostClock = :at_midnight,
  scene: fn(HostProcess),
) {
  if host == :at_midnight { sim.set_max_delay(0ms) }
  with_machine(files, () => {
    if host == :at_midnight { wait_until(0) }
    process = start_command("logs {options}")
    settle()
    scene(process)
    process.signal(:term)
    expect process.wait_for_exit(1s) == 143
  })
}

// A stray correction raises the near alert at once, for a deadline at 2 s.
pub fn after_stray_correction(scene: fn(HostProcess)) {
  log = locks([-1]) + line(0, "holdover", 4400)
  with_watchdog("--budget 1000 --aging 0 --notice 3s", servo_log(log), process => {
    expect times_said(process, "is near deadline=2100-01-01T00:00:02Z") == 1
    wait_until(1)
    scene(process)
  })
}

// A folder that only has servo.log.
pub fn servo_log(log: Str) -> List<(Text, Text)> { [("servo.log", log)] }

// This is enough for the fake disk's calls, and too short for the watchdog to have looked unasked.
pub fn settle() { wait(100ms) }

// A wait is rounded down to a millisecond, which would end it in the second before.
pub fn wait_until(second: Int) {
  wait(Moment.from_seconds(midnight + second) - Clock.now() + 1ms)
}

// The watchdog doesn't look until all the steps have been taken.
pub fn while_paused(process: HostProcess, steps: fn()) {
  process.signal(:stop)
  settle()
  steps()
  process.signal(:cont)
  wait(1.1s)
}

// Writing the daemon's logs

pub fn line(second: Int, state: Str, correction: Ppb = 4000) -> Text {
  "{midnight + second}000000000 {state} 0 {correction}\n"
}

pub fn locks(seconds: [Int]) -> Text { seconds.map(second => line(second, "locked")).join("") }

pub fn append(text: Str, name: Str = "servo.log") {
  main_host().run_function(() => {
    file_details.append("logs/{name}", text, 0o644) catch e { panic("can't append: {e}") }
  })
}

pub fn rename(from: Str, to: Str) {
  main_host().run_function(() => {
    io.rename(system.any_path(from), system.any_path(to)) catch e { panic("can't rename: {e}") }
  })
}

pub fn rotate_to(number: Int) { rename("logs/servo.log", "logs/servo-{number}.log") }

pub fn remove(number: Int) { rename("logs/servo-{number}.log", "removed-{number}") }

pub fn replace_by(log: Str, name: Str = "servo.log") {
  main_host().write_file("incoming", log)
  rename("incoming", "logs/{name}")
}

pub fn cut_to(size: Size) {
  main_host().run_function(() => {
    io.open_to_write("logs/servo.log").resize(size) catch e { panic("can't cut it: {e}") }
  })
}

// Reading what the watchdog says

// What has been logged since "watching", without the times and JSON's punctuation.
pub fn said(process: HostProcess) -> List<Text> {
  process.stderr().lines()[1..].map(logged => {
    rest = logged.cut_text(`"level":`).1 else panic("every line has a level")
    rest
      .replace(`"msg":`, "")
      .replace(`":`, "=")
      .replace(`,"`, " ")
      .replace(`"`, "")
      .replace("}", "")
  })
}

pub fn times_said(process: HostProcess, words: Str) -> Int {
  said(process).count(each => each.contains(words))
}

// The first deadline that was projected, as a count of seconds, or else in the words it was given.
pub fn projected(process: HostProcess) -> Text {
  words = said(process).filter_map(each => each.strip_prefix("info deadline projected deadline="))
  deadline = words[0].cut_text(" seconds_left").0
  moment = time.parse(deadline) else return deadline
  "{moment.seconds() - midnight}"
}

// A time as the watchdog prints it.
pub fn stamp(second: Int) -> Text {
  "{Moment.from_seconds(midnight + second)}".replace(".000Z", "Z")
}

pub const started_at_midnight = "warn holdover started start=2100-01-01T00:00:00Z"

// What's said of a holdover that strays by 2 ppb from the second after its start, if it's read
// then, with a budget of 1000 and no aging.
pub fn near_holdover(start: Int) -> List<Text> {
  details = "deadline={stamp(start + 501)} seconds_left=500"
  [
    "warn holdover started start={stamp(start)}",
    "info deadline projected {details}",
    "error alert: the deadline is near {details}",
  ]
}

// The main loop. It reads what's new, looks at the deadline, and waits for the folder to change.
import file_watch { TreeWatch }
import io
import logging
import tasks
import ./alert { Notice }
import ./follower { Follower }
import ./projection { Model }
import ./report
import ./sample { Instant, Sample }
import ./watchdog { Watchdog }

// A deadline nears even when nothing is written, so no wait is longer than this.
const tick = 1s

pub type Silence = Duration where it > 0s, "has to be more than zero"

pub data Settings { folder: Path, model: Model, notice: Notice, silence: Silence }

type Monitor {
  settings: Settings,
  watchdog: Watchdog,
  started_at: MonotonicTime,
  latest: Reading? = none,
  is_silent: Bool = false,
  read_failure: io.Error? = none,  // This is kept so that a lasting one is logged only once.
}

// A sample's timestamp, and when it was read.
type Reading { stamped: Moment, read_at: MonotonicTime }

pub fn run(settings: Settings) {
  // The watch begins before the first read, so that no write can fall between the two.
  var watch: TreeWatch? = watch_folder(settings.folder)
  var logs = Follower.new(settings.folder)
  var monitor = Monitor {
    settings,
    watchdog: Watchdog.new(settings.model),
    started_at: Clock.monotonic(),
  }

  logging.info("watching", [("folder", "{settings.folder.display()}")])

  while not tasks.is_canceled() {
    // The backlog is read first, so that a holdover that's long over raises no alert.
    monitor.read_from(edit logs)
    monitor.review()
    monitor.check_for_silence()
    wait_for_change(edit watch, settings.folder)
  }
}

// A change only says that it's time to look, so it doesn't matter if some are lost. A watch ends
// when its folder goes away, and until there can be another, each tick stands in for a change.
fn wait_for_change(edit watch: TreeWatch?, folder: Path) {
  if edit watch is some(active) {
    _ = tasks.limit_waits(tick, () => active.next_skipping(is_subfolder)) catch e {
      logging.warn("lost the watch on the folder", [("reason", "{e}")])
      watch = none
      return
    }
  } else {
    _ = tasks.sleep(tick)
    watch = watch_folder(folder) catch _ { none }
  }
}

fn watch_folder(folder: Path) -> TreeWatch {
  file_watch.watch_tree_filtered(folder, [], is_subfolder)
}

fn is_subfolder(_name: [u8], is_folder: Bool) -> Bool { is_folder }

// A failure doesn't stop the program, since a holdover may be under way and its alert still to
// come.
fn Monitor.read_from(edit self, edit logs: Follower) {
  logs.catch_up(sample => @take_in(sample)) catch e {
    if @read_failure != e { logging.error("can't read the logs", [("reason", "{e}")]) }
    @read_failure = e
    return
  }

  if @read_failure.take() is not none { logging.info("the logs can be read again") }
}

fn Monitor.take_in(edit self, sample: Sample) {
  stamped = moment_of(sample.time)
  if @latest is some(previous) and stamped < previous.stamped {
    logging.warn("the timestamps went back", [("from", "{previous.stamped}"), ("to", "{stamped}")])
  }

  if replace(edit @is_silent, false) { logging.info("samples are arriving again") }
  @latest = Reading { stamped, read_at: Clock.monotonic() }
  if @watchdog.observe(sample) is some(event) { report.log_event(event) }
}

fn Monitor.review(edit self) {
  now = @now()
  if @watchdog.refresh() is some(deadline) { report.log_projection(deadline, now) }
  if @watchdog.escalate(now, @settings.notice) is some(raised) {
    report.log_alert(raised, @watchdog.deadline(), now)
  }
}

// A daemon that dies while it's locked logs no holdover, so silence mustn't pass for health.
fn Monitor.check_for_silence(edit self) {
  quiet_for = Clock.monotonic() - (@latest?.read_at else @started_at)
  if @is_silent or quiet_for < @settings.silence { return }
  @is_silent = true
  logging.log(:warn, "no samples are arriving", numbers: [("seconds", quiet_for.seconds())])
}

// The host's clock may be behind the servo's, and the logs may be stale. Either would delay an
// alert, so this goes by whichever is later. A step back doesn't undo the time that a holdover has
// already lasted.
fn Monitor.now(self) -> Moment {
  latest = @latest else return Clock.now()
  now = max(Clock.now(), latest.stamped + (Clock.monotonic() - latest.read_at))
  if @watchdog.furthest() is some(furthest) { max(now, moment_of(furthest)) } else { now }
}

fn moment_of(instant: Instant) -> Moment { Moment.epoch() + (instant / 1000) * 1us }

// The main loop. It reads what's new, looks at the deadline, and waits for the folder to change.
import file_watch { TreeWatch }
import io
import logging
import tasks
import ./alert { Notice }
import ./announcer { Announcer }
import ./copies { Copies }
import ./cutoff { Cutoff }
import ./follower { Follower }
import ./learning { Averaging }
import ./projection { Model }
import ./report
import ./sample { Sample }
import ./servo_clock { Reading, ServoClock }
import ./silence { Silence }
import ./tail { Found }
import ./watchdog { Watchdog, last_locked_in }

// A deadline nears even when nothing is written, so no wait is longer than this.
const tick = 1s

pub data Settings {
  folder: Path,
  model: Model,
  averaging: Averaging?,
  notice: Notice,
  silence: silence.Limit,
  since: Cutoff?,
}

type Monitor {
  settings: Settings,
  copies: Copies,
  watchdog: Watchdog,
  announcer: Announcer,
  silence: Silence,
  clock: ServoClock = ServoClock.new(),
  read_failure: io.Error? = none,  // This is kept so that a lasting one is logged only once.
}
  claim @watchdog.model == @settings.model and @watchdog.learner?.averaging == @settings.averaging
  claim @announcer.since == @settings.since
  claim @clock.latest?.time == @watchdog.seen.last()?.time
  claim if @announcer.is_alert_owed { @watchdog.alert() is not none }
  claim if @watchdog.is_in_holdover() {
    @announcer.is_holdover_old == ends_in_old_holdover(@watchdog.seen, @settings.since)
  }

// A holdover with no lock before it began with the first sample of all.
spec fn ends_in_old_holdover(samples: [Sample], since: Cutoff?) -> Bool {
  cutoff = since else return false
  dated_by = (last_locked_in(samples) else samples.first()) else return false
  dated_by.time < cutoff.nanos()
}

fn Monitor.new(settings: Settings) -> Monitor {
  Monitor {
    settings,
    copies: Copies.new(),
    watchdog: Watchdog.new(settings.model, settings.averaging),
    announcer: Announcer.new(settings.since),
    silence: Silence.new(settings.silence),
  }
}

pub fn run(settings: Settings) {
  claim never uses Monitor.take_in except [Monitor.take_in_unless_copied]
  claim before Watchdog.escalate(checked, _, notice) {
    checked.model == settings.model
      and checked.learner?.averaging == settings.averaging
      and notice == settings.notice
  }

  claim before Monitor.take_in(monitor, _) { monitor.settings.since == settings.since }
  claim before Monitor.check(monitor) { monitor.settings.since == settings.since }

  // There's a read and then a check before every wait, even if the read fails.
  claim before Monitor.check { Monitor.read_from.calls.size == Monitor.check.calls.size + 1 }

  claim before wait_for_change { Monitor.check.calls.size == wait_for_change.calls.size + 1 }

  // It can only fail before it has begun to read.
  claim if fails { Monitor.read_from never called }

  // One watchdog, one follower and one record of copies see the whole run.
  claim Watchdog.new.calls.size <= 1 and Follower.new.calls.size <= 1 and Copies.new.calls.size <= 1

  // The watch begins before the first read, so that no write can fall between the two.
  var watch: TreeWatch? = watch_folder(settings.folder)
  var logs = Follower.new(settings.folder)
  var monitor = Monitor.new(settings)
  logging.info("watching", [("folder", "{settings.folder.display()}")])

  while not tasks.is_canceled() {
    invariant identical(monitor.settings, settings)

    // The backlog is read first, so that a holdover that's long over raises no alert.
    monitor.read_from(edit logs)
    monitor.check()
    monitor.silence.warn_if_due(monitor.clock.latest?.read_at)
    wait_for_change(edit watch, settings.folder)
  }
}

// A change only says that it's time to look, so it doesn't matter if some are lost. A watch ends
// when its folder goes away, and until there can be another, each tick stands in for a change.
fn wait_for_change(edit watch: TreeWatch?, folder: Path) {
  if edit watch is some(active) {
    _ = tasks.limit_waits(tick, () => active.next_skipping(is_subfolder)) catch e {
      logging.warn("lost the watch on the folder", [("reason", "{e}")])
      watch = none
      return
    }
  } else {
    _ = tasks.sleep(tick)
    watch = watch_folder(folder) catch _ { none }
  }
}

fn watch_folder(folder: Path) -> TreeWatch {
  file_watch.watch_tree_filtered(folder, [], is_subfolder)
}

fn is_subfolder(_name: [u8], is_folder: Bool) -> Bool { is_folder }

// A failure doesn't stop the program, since a holdover may be under way and its alert still to
// come.
fn Monitor.read_from(edit self, edit logs: Follower) {
  claim Follower.catch_up called
  claim identical(@settings, old @settings)
  claim before Monitor.take_in(monitor, _) { monitor.settings.since == (old @settings).since }

  logs.catch_up(found => @take_in_unless_copied(found)) catch e {
    if @read_failure != e { logging.error("can't read the logs", [("reason", "{e}")]) }
    @read_failure = e
    return
  }

  if @read_failure.take() is not none { logging.info("the logs can be read again") }
}

fn Monitor.take_in_unless_copied(edit self, found: Found) {
  // A sample is taken in just if it's admitted, by the timestamp of the last one that was.
  claim Copies.admit.calls.size == 1
  claim before Copies.start_file(_, first, is_in_holdover) {
    first == found.sample
      and is_in_holdover
        == ((old @watchdog.seen).last() is some(latest) and latest.state != :locked)
  }

  claim before Copies.admit(_, sample, last_read) {
    sample == found.sample
      and last_read == (old @watchdog.seen).last()?.time
      and (Copies.start_file called) == found.is_first
  }

  claim @watchdog.seen
    == old @watchdog.seen + if Copies.admit returned true { [found.sample] } else { [] }

  // One that's skipped changes nothing else, and a copy gets a warning as it starts.
  claim if Copies.admit returned false { identical(self, Monitor { ..old self, copies: @copies }) }
  claim (report.log_copy called) == (Copies.start_file returned true)

  if found.is_first and @copies.start_file(found.sample, @watchdog.is_in_holdover()) {
    report.log_copy(found.file)
  }

  if @copies.admit(found.sample, @clock.latest?.time) { @take_in(found.sample) }
}

fn Monitor.take_in(edit self, sample: Sample) {
  claim @watchdog.seen == old @watchdog.seen + [sample]
  claim any Clock.monotonic returned read_at {
    reading = Reading { time: sample.time, read_at }
    @clock.latest == reading
      and @clock.since_lock
        == if sample.state == :locked { [reading] } else { old @clock.since_lock + [reading] }
  }

  // A start or an end is reported just if its holdover isn't old.
  spec earlier = (old @watchdog).seen
  spec is_old = ends_in_old_holdover(
    if sample.state == :locked { earlier } else { earlier + [sample] },
    (old @settings).since,
  )
  claim after Watchdog.observe returned found {
    if found is some(event) and not is_old { report.log_event(event) called }
  }

  claim if is_old { report.log_event never called }

  // Old or not, an alert that's up is reported as cleared at a lock, and at no other time.
  claim report.log_alert_cleared.calls.size
    == if sample.state == :locked and old @watchdog.alert() is not none { 1 } else { 0 }

  // Only a lock lets off an alert that's owed.
  claim @announcer.is_alert_owed == (old @announcer.is_alert_owed and sample.state != :locked)

  claim report.log_event.calls.size <= 1
  claim before report.log_event(event) { last Watchdog.observe returned found and found == event }

  claim (report.log_step_back called)
    == (old @watchdog.seen.last() is some(previous) and sample.time < previous.time)

  if @clock.latest is some(previous) and sample.time < previous.time {
    report.log_step_back(previous.time, sample.time)
  }

  @silence.end()
  @clock.add(sample)
  if @watchdog.observe(sample) is some(event) { @announcer.announce_event(event, sample) }
}

fn Monitor.check(edit self) {
  // There's one check, and it goes by the settings and the time that was just read.
  claim Watchdog.refresh.calls.size == 1 and Watchdog.escalate.calls.size == 1
  claim before Watchdog.escalate(_, now, _) { last ServoClock.now returned time and now == time }
  claim before ServoClock.now(clock) { identical(clock, old @clock) }
  claim before Watchdog.escalate(checked, _, notice) {
    checked.model == (old @settings).model
      and checked.learner?.averaging == (old @settings).averaging
      and notice == (old @settings).notice
  }

  // A new deadline is reported just if its holdover isn't old.
  spec is_old = ends_in_old_holdover((old @watchdog).seen, (old @settings).since)
  claim after Watchdog.refresh returned found {
    if found is some(deadline) and not is_old { report.log_projection(deadline) called }
  }

  claim if is_old { report.log_projection never called }

  // Old or not, no alert goes unreported, and no other is reported unless it's owed.
  claim after Watchdog.escalate returned found {
    if found is some(raised) { report.log_alert(raised) called }
  }

  claim before report.log_alert(raised, deadline, _) {
    ((last Watchdog.escalate returned found and found == raised)
        or (old @announcer.is_alert_owed and (last Watchdog.restate returned up and up == raised)))
      and (last Watchdog.deadline returned current and current == deadline)
  }

  // An alert is owed for as long as it can't be written, and each check tries it once.
  claim @announcer.is_alert_owed == (report.log_alert returned false)
  claim report.log_alert.calls.size <= 1
    and if old @announcer.is_alert_owed { report.log_alert called }
  claim before Watchdog.restate(_, now) { last ServoClock.now returned time and now == time }

  now = @clock.now()
  if @watchdog.refresh() is some(deadline) { @announcer.announce_deadline(deadline, now) }

  var raised = @watchdog.escalate(now, @settings.notice)
  if raised is none and @announcer.is_alert_owed { raised = @watchdog.restate(now) }
  if raised is some(up) { @announcer.announce_alert(up, @watchdog.deadline(), now) }
}

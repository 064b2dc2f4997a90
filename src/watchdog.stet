// Follows the servo in and out of holdover. It knows nothing of files, and reads no clock.
import ./alert { Alert, Notice }
import ./learning { Averaging, Learned, Learner, aging_leaves_the_baseline_alone }
import ./projection {
  Baseline, Deadline, Model, Projection, Second, aging_only_costs_time, goes_back,
}
import ./sample { Instant, Sample }

pub type Event =
  // There's no start if the logs have no locked sample before it, and then nothing is learned.
  | started(start: Instant?, learned: Learned?)
  | ended(Ending)

pub data Ending { start: Instant?, end: Instant, kept_budget: Bool?, cleared: Alert? }

type Holdover {
  projection: Projection?,  // This is none if there's no locked sample to project from.
  learned: Learned? = none,
  announced: Deadline? = none,
  alert: Alert? = none,        // The last one that was raised. It stays up until a lock.
  alerted_at: Moment? = none,  // This is none again once the alerts have started afresh.
  // When the checks began to find the deadline far off, if the last one did.
  away_since: ProofOnly<Moment?> = proof_only(none),
}
  claim if @alerted_at is some(time) {
    @alert is not none and if @away_since is some(since) { time <= since }
  }

  claim if @projection is none { @announced is none }
  claim if @alert is some(raised) { (raised == :no_deadline) == (@projection is none) }

fn Holdover.start(self) -> Instant? { @projection?.locked.time }

// Only an alert of a higher rank than this can be raised.
fn Holdover.rank_reached(self) -> Int {
  if @alerted_at is not none and @alert is some(raised) { raised.rank } else { 0 }
}

pub type Watchdog {
  pub readonly model: Model,
  pub readonly learner: Learner?,
  last_locked: Sample? = none,
  holdover: Holdover? = none,
  pub readonly seen: ProofOnly<List<Sample>> = proof_only([]),
}
  claim @last_locked == last_locked_in(@seen)
  claim (@holdover is not none) == (@seen.last() is some(latest) and latest.state != :locked)
  claim if @holdover is some(holdover) { holdover.projection?.locked == last_locked_in(@seen) }

  // The projection has taken in every sample since that one.
  claim if @holdover?.projection is some(projection) { projection.coasted == since_lock_in(@seen) }

  // What it goes by comes from the samples up to that one, so no later sample changes it.
  claim if @learner is some(learner) { learner.history.seen == @seen }
  claim if @holdover is some(holdover) and holdover.projection is some(projection) {
    if @learner is some(learner) {
      holdover.learned is some(learned)
        and learned.follows_from(until_lock_in(@seen), learner.averaging, @model.aging_per_day)
        and projection.baseline == learned.baseline
        and projection.model == Model { ..@model, aging_per_day: learned.aging_per_day }
    } else {
      projection.model == @model
        and projection.baseline == Baseline { frequency: projection.locked.correction, lag_ns: 0 }
    }
  }

pub spec fn last_locked_in(samples: [Sample]) -> Sample? {
  latest = samples.last() else return none
  if latest.state == :locked { latest } else { last_locked_in(samples[..samples.size - 1]) }
}

spec fn until_lock_in(samples: [Sample]) -> [Sample] {
  latest = samples.last() else return []
  if latest.state == :locked { samples } else { until_lock_in(samples[..samples.size - 1]) }
}

spec fn since_lock_in(samples: [Sample]) -> [Sample] {
  latest = samples.last() else return []
  if latest.state == :locked { [] } else { since_lock_in(samples[..samples.size - 1]) + [latest] }
}

pub fn Watchdog.new(model: Model, averaging: Averaging? = none) -> Watchdog {
  Watchdog { model, learner: averaging.map(given => Learner.new(given)) }
}

pub fn Watchdog.observe(edit self, sample: Sample) -> Event? {
  claim @seen == old @seen + [sample]

  // Each holdover is announced once, and so is its end.
  claim (result is some(:started(_, _))) == (old @holdover is none and sample.state != :locked)
  claim (result is some(:ended(_))) == (old @holdover is not none and sample.state == :locked)

  // Both date it from the last locked sample before it.
  claim if result is some(:started(start, _)) { start == last_locked_in(old @seen)?.time }
  claim if result is some(:ended(ending)) {
    ending.start == last_locked_in(old @seen)?.time and ending.end == sample.time
  }

  // When averaging, a known start comes with what was learned, which is what the projection uses.
  claim if result is some(:started(start, learned)) {
    (learned is not none) == (start is not none and @learner is not none)
      and learned == @holdover?.learned
  }

  // The budget is called exceeded just if the modeled error ever was over it, which a lock that
  // steps the clock back can't hide. Otherwise it's kept, unless the timestamps went back, or there
  // was no locked sample to project from.
  claim if result is some(:ended(ending)) {
    if old @holdover?.projection is some(ended) {
      (ending.kept_budget == false) == (not ended.is_modeled_within_until(sample.time))
        and if not goes_back([ended.locked] + ended.coasted + [sample]) {
          ending.kept_budget is not none
        }
    } else {
      ending.kept_budget is none
    }
  }

  // Time that a clock repeats adds no error, so nobody is told that such a holdover was safe.
  claim if result is some(:ended(ending)) and last_locked_in(old @seen) is some(locked) {
    if goes_back([locked] + since_lock_in(old @seen) + [sample]) { ending.kept_budget != true }
  }

  // A lock clears the alert and says so, and no other sample touches it.
  claim @alert() == if sample.state == :locked { none } else { old @alert() }
  claim if result is some(:ended(ending)) { ending.cleared == old @alert() }
  claim if sample.state != :locked { @holdover?.alerted_at == old @holdover?.alerted_at }

  // A holdover's windows end at the last lock, so its first sample can't cut them short.
  is_new = @holdover is none and sample.state != :locked
  if is_new { @holdover = @new_holdover() }
  if edit @learner is some(learner) { learner.add(sample) }

  @seen = proof_only(@seen + [sample])
  if sample.state == :locked {
    @last_locked = sample
    holdover = try @holdover.take()
    kept_budget = holdover.projection?.verdict(sample)
    cleared = holdover.alert
    return :ended(Ending { start: holdover.start(), end: sample.time, kept_budget, cleared })
  }

  edit holdover = @holdover else panic("a holdover is on")
  if edit holdover.projection is some(projection) { projection.coast(sample) }
  if is_new { :started(holdover.start(), holdover.learned) } else { none }
}

fn Watchdog.new_holdover(self) -> Holdover {
  proved require @holdover is none

  locked = @last_locked else return Holdover { projection: none }
  learned = @learner?.learn(@model.aging_per_day)
  model = Model { ..@model, aging_per_day: learned?.aging_per_day else @model.aging_per_day }
  baseline = learned?.baseline else Baseline.of(locked)
  Holdover { projection: Projection.new(model, baseline, locked), learned }
}

pub fn Watchdog.is_in_holdover(self) -> Bool { @holdover is not none }

pub fn Watchdog.alert(self) -> Alert? { @holdover?.alert }

// Returns none if there's no holdover, or nothing to project it from.
pub fn Watchdog.deadline(self) -> Deadline? {
  claim result == @holdover?.projection.map(current => current.deadline())

  (try @holdover?.projection).deadline()
}

// Returns the deadline, unless it's the one that was last returned for this holdover.
pub fn Watchdog.refresh(edit self) -> Deadline? {
  claim @seen == old @seen and @alert() == old @alert()
  claim @holdover?.alerted_at == old @holdover?.alerted_at

  // The deadline that was last announced is always the current one.
  claim @holdover?.announced == (result else old @holdover?.announced)
  claim @holdover?.announced == @deadline()

  deadline = @deadline()
  edit holdover = @holdover else return none
  if holdover.announced == deadline { return none }
  holdover.announced = deadline
  deadline
}

// Raises the alert that's due at `now`, and returns it unless it has been raised since the alerts
// last started afresh.
pub fn Watchdog.escalate(edit self, now: Moment, notice: Notice) -> Alert? {
  claim @seen == old @seen

  // An alert is never cleared here, and any change is returned.
  claim @alert() == (result else old @alert())

  // None is repeated until the alerts start afresh, and after that the one that's due is raised.
  spec reached = if old @holdover?.alerted_at is none { 0 } else { old @alert()?.rank else 0 }
  claim if result is some(raised) { raised.rank > reached and @holdover?.alerted_at == now }
  claim if reached == 0 and @is_deadline_within(notice, now) { result is not none }

  // They do so just if the deadline is far off, a whole notice or more after the last alert.
  spec is_far_off =
    (old @holdover)?.projection is not none and not (old self).is_deadline_within(notice, now)
  claim if result is none {
    @holdover?.alerted_at == match old @holdover?.alerted_at {
      some(time) if not (is_far_off and now - min(time, now) >= notice) => some(min(time, now))
      else => none
    }
  }

  // So an early alert doesn't cost the one for a deadline that has been away for a whole notice.
  claim if @holdover is some(holdover) {
    if is_far_off {
      holdover.away_since is some(since)
        and since == ((old @holdover)?.away_since else now)
        and if now - since >= notice { holdover.alerted_at is none }
    } else {
      holdover.away_since is none
    }
  }

  // Nobody runs out of budget unwarned: an alert is up from the moment that the notice begins, or
  // if there's no telling.
  claim if @is_deadline_within(notice, now) { @alert() is not none }
  claim if @holdover is some(holdover) and holdover.projection is none { @alert() is not none }

  // The deadline isn't called near any sooner, or once it has passed.
  claim if result is some(:near) {
    @is_deadline_within(notice, now) and not @has_deadline_passed(now)
  }

  // Once the deadline has passed that's said, whichever alert was up, and it's never said sooner.
  claim if @has_deadline_passed(now) { @alert() == :passed }
  claim if result is some(:passed) { @has_deadline_passed(now) }

  deadline = @deadline()
  edit holdover = @holdover else return none

  // A clock that's set back mustn't put off a fresh start until it has caught up.
  holdover.alerted_at = holdover.alerted_at.map(time => min(time, now))
  due = alert.due(deadline, now, notice) else {
    holdover.away_since = proof_only(some(holdover.away_since else now))
    if holdover.alerted_at is some(time) and now - time >= notice { holdover.alerted_at = none }
    return none
  }

  holdover.away_since = proof_only(none)
  if due.rank <= holdover.rank_reached() { return none }
  holdover.alert = due
  holdover.alerted_at = now
  due
}

// Returns the alert that's up, for another try at writing it. If it said that the deadline had
// passed, and that's no longer so, it becomes the near one, so that the other can still be raised.
pub fn Watchdog.restate(edit self, now: Moment) -> Alert? {
  claim @seen == old @seen and @holdover?.alerted_at == old @holdover?.alerted_at
  claim @alert() == result
  claim result
    == if old @alert() == :passed and not @has_deadline_passed(now) {
      some(Alert.near)
    } else {
      old @alert()
    }

  has_passed = alert.due(@deadline(), now, 0s) == :passed
  edit holdover = @holdover else return none
  if holdover.alert == :passed and not has_passed { holdover.alert = :near }
  holdover.alert
}

spec fn Watchdog.is_over_budget_at(self, second: Int) -> Bool {
  @holdover?.projection is some(current) and not current.is_modeled_within(second * 1_000_000_000)
}

// These two go by the model alone. A second that's over budget has the deadline somewhere before
// it, and if even the first one is, there never was any time.
spec fn Watchdog.is_deadline_within(self, notice: Notice, now: Moment) -> Bool {
  @is_over_budget_at(0) or any second: Second {
    @is_over_budget_at(second) and Moment.from_seconds(second - 1) - now <= notice
  }
}

spec fn Watchdog.has_deadline_passed(self, now: Moment) -> Bool {
  @is_over_budget_at(0) or any second: Second {
    @is_over_budget_at(second) and Moment.from_seconds(second - 1) < now
  }
}

// Two watchdogs have seen the same samples, and differ only in that one learns the aging.
pub proof fn learning_never_delays_the_deadline(learning: Watchdog, trusting: Watchdog) {
  require learning.model == trusting.model and learning.seen == trusting.seen
  require learning.learner is some(learner)
    and trusting.learner?.averaging == Averaging { ..learner.averaging, learns_aging: false }
  claim match trusting.deadline() {
    some(:at(late)) => learning.deadline() is some(:at(early)) and early <= late
    some(:at_start) => learning.deadline() == :at_start
    else => true
  }

  faster = learning.holdover?.projection else return
  slower = trusting.holdover?.projection else return
  learned = learning.holdover?.learned else return
  trusted = trusting.holdover?.learned else return
  averaging = learning.learner?.averaging else return
  own = learning.model.aging_per_day
  aging_leaves_the_baseline_alone(learned, trusted, until_lock_in(learning.seen), averaging, own)
  aging_only_costs_time(slower, faster)
  prove faster.is_modeled_within(0) == slower.is_modeled_within(0)
}

// Why comparing the time with the deadline gives the model's own answer.
part of watchdog

proof fn deadline_settles_timing(
  watchdog: Watchdog,
  deadline: Deadline?,
  now: Moment,
  notice: Notice,
) {
  require deadline == watchdog.deadline()
  claim watchdog.is_deadline_within(notice, now) == match deadline {
    some(:at(last)) => Moment.from_seconds(last) - now <= notice
    some(:at_start) => true
    some(:unlimited) | none => false
  }

  claim watchdog.has_deadline_passed(now) == match deadline {
    some(:at(last)) => Moment.from_seconds(last) < now
    some(:at_start) => true
    some(:unlimited) | none => false
  }

  // The second after the deadline is the one that shows that an alert isn't early.
  prove if deadline is some(:at(last)) { watchdog.is_over_budget_at(last + 1) }
}

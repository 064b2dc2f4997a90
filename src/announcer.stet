// Decides which of the watchdog's findings are logged. An old holdover's are left out, apart from
// its alerts, and an alert that couldn't be written is owed.
import ./alert { Alert }
import ./cutoff { Cutoff }
import ./projection { Deadline }
import ./report
import ./sample { Sample }
import ./watchdog { Event }

pub type Announcer {
  pub readonly since: Cutoff?,
  pub readonly is_holdover_old: Bool = false,  // This is of the latest one, even once it has ended.
  pub readonly is_alert_owed: Bool = false,    // The alert that's up couldn't be written.
}

pub fn Announcer.new(since: Cutoff?) -> Announcer { Announcer { since } }

// `sample` is the one that started or ended the holdover.
pub fn Announcer.announce_event(edit self, event: Event, sample: Sample) {
  if event is :started(start, _) {
    @is_holdover_old = @since is some(cutoff) and cutoff.is_after(start else sample.time)
  }

  if not @is_holdover_old { report.log_event(event) }
  if event is :ended(ending) and ending.cleared is not none {
    @is_alert_owed = false
    report.log_alert_cleared()
  }
}

pub fn Announcer.announce_deadline(self, deadline: Deadline, now: Moment) {
  if not @is_holdover_old { report.log_projection(deadline, now) }
}

// A holdover that's still on can run out of budget, so even an old one gets its alerts.
pub fn Announcer.announce_alert(edit self, raised: Alert, deadline: Deadline?, now: Moment) {
  @is_alert_owed = not report.log_alert(raised, deadline, now)
}

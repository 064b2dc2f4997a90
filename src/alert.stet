// Decides which alert a deadline calls for.
import ./projection { Deadline }

// Until the alerts start afresh, one only gives way to another of a higher rank.
pub table Alert | rank: Int {
  near          | 1
  passed        | 2
  no_deadline   | 2
}

// How long before the deadline the operators want to hear.
pub type Notice = Duration where it >= 0s, "can't be negative"

// `deadline` is none if the holdover couldn't be projected.
pub fn due(deadline: Deadline?, now: Moment, notice: Notice) -> Alert? {
  match deadline {
    none => :no_deadline
    some(:at_start) => :passed
    some(:unlimited) => none
    some(:at(second)) => {
      time_left = Moment.from_seconds(second) - now
      if time_left < 0s { :passed } else if time_left <= notice { :near } else { none }
    }
  }
}

test "an alert is due from the moment that the notice begins" {
  deadline = Moment.from_seconds(1000)
  expect due(:at(1000), deadline - 60s - 1us, 60s) is none
  expect due(:at(1000), deadline - each(60s, 0s), 60s) == :near
  expect due(:at(1000), deadline + 1us, 60s) == :passed
  expect due(:at_start, deadline, 60s) == :passed
  expect due(:unlimited, deadline, 60s) is none
  expect due(none, deadline, 60s) == :no_deadline
}

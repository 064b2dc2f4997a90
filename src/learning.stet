// Learns a holdover's baseline from the locked samples before it.
import ./history { History, Window, window_in }
import ./projection { Aging, Baseline }
import ./sample { Sample }

pub type Length = Duration where 0s < it <= 12h, "has to be more than zero, and at most 12 hours"

pub data Averaging { length: Length }

fn Averaging.length_ns(self) -> Size { @length.micros() * 1000 }

pub data Learned { window: Window, baseline: Baseline, aging_per_day: Aging }

// The rules, as README.md gives them. `seen` ends with the holdover's last locked sample.
pub spec fn Learned.follows_from(self, seen: [Sample], averaging: Averaging, own: Aging) -> Bool {
  locked = seen.last() else return false
  length_ns = averaging.length.micros() * 1000
  @window.describes(window_in(seen, locked.time, length_ns), length_ns)
    and @baseline.frequency == @window.mean_correction
    and @baseline.lag_ns == locked.time - @window.mean_time
    and @aging_per_day == own
}

pub type Learner { pub readonly averaging: Averaging, pub readonly history: History }
  claim @history.reach_ns == @averaging.length_ns()

pub fn Learner.new(averaging: Averaging) -> Learner {
  claim result.averaging == averaging and result.history.seen.is_empty()

  Learner { averaging, history: History.new(averaging.length_ns()) }
}

pub fn Learner.add(edit self, sample: Sample) {
  claim @history.seen == old @history.seen + [sample] and @averaging == old @averaging

  @history.add(sample)
}

// Learns from the windows of the latest sample, which is locked. `own` is the operator's estimate.
pub fn Learner.learn(self, own: Aging) -> Learned {
  proved require @history.seen.last() is some(locked) and locked.state == :locked
  claim result.follows_from(@history.seen, @averaging, own)

  end = @history.latest
  window = @history.window(end, @averaging.length_ns()) else panic("it holds the last lock")
  baseline = Baseline { frequency: window.mean_correction, lag_ns: end - window.mean_time }
  Learned { window, baseline, aging_per_day: own }
}

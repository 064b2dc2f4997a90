// Learns a holdover's baseline, and the oscillator's aging, from the locked samples before it.
import ./history { History, Window, window_in }
import ./projection { Aging, Baseline, ns_per_day }
import ./sample { Sample }

pub type Length = Duration where 0s < it <= 12h, "has to be more than zero, and at most 12 hours"

pub data Averaging { length: Length, learns_aging: Bool = false }

fn Averaging.length_ns(self) -> Size { @length.micros() * 1000 }

fn Averaging.reach_ns(self) -> Size {
  @length_ns() + if @learns_aging { ns_per_day } else { 0 }
}

pub type Measurement = not_asked | unknown | measured(Aging)

pub data Learned {
  window: Window,
  baseline: Baseline,
  measurement: Measurement,
  aging_per_day: Aging,  // This is the one that's used.
}

// The rules, as README.md gives them. `seen` ends with the holdover's last locked sample.
pub spec fn Learned.follows_from(self, seen: [Sample], averaging: Averaging, own: Aging) -> Bool {
  locked = seen.last() else return false
  length_ns = averaging.length.micros() * 1000
  @window.describes(window_in(seen, locked.time, length_ns), length_ns)
    and @baseline.frequency == @window.mean_correction
    and @baseline.lag_ns == locked.time - @window.mean_time
    and @aging_per_day == (if @measurement is :measured(aging) { max(aging, own) } else { own })
    and if averaging.learns_aging {
      day_before = window_in(seen, locked.time - 24 * 60 * 60 * 1_000_000_000, length_ns)
      if day_before.is_empty() {
        @measurement == :unknown
      } else {
        any earlier: Window {
          earlier.describes(day_before, length_ns) and @measurement.compares(@window, earlier)
        }
      }
    } else {
      @measurement == :not_asked
    }
}

// The aging is the least that would move the mean so far in that time.
spec fn Measurement.compares(self, window: Window, earlier: Window) -> Bool {
  opaque
  if window.is_thin or earlier.is_thin { return self == :unknown }
  distance = (window.mean_correction.units - earlier.mean_correction.units).abs()
  apart = window.mean_time - earlier.mean_time
  self is :measured(aging)
    and (aging.units - 1) * apart < distance * 24 * 60 * 60 * 1_000_000_000 <= aging.units * apart
}

pub type Learner { pub readonly averaging: Averaging, pub readonly history: History }
  claim @history.reach_ns == @averaging.reach_ns()

pub fn Learner.new(averaging: Averaging) -> Learner {
  claim result.averaging == averaging and result.history.seen.is_empty()

  Learner { averaging, history: History.new(averaging.reach_ns()) }
}

pub fn Learner.add(edit self, sample: Sample) {
  claim @history.seen == old @history.seen + [sample] and @averaging == old @averaging

  @history.add(sample)
}

// Learns from the windows of the latest sample, which is locked. `own` is the operator's estimate.
pub fn Learner.learn(self, own: Aging) -> Learned {
  proved require @history.seen.last() is some(locked) and locked.state == :locked
  claim result.follows_from(@history.seen, @averaging, own)

  end = @history.latest
  window = @history.window(end, @averaging.length_ns()) else panic("it holds the last lock")
  baseline = Baseline { frequency: window.mean_correction, lag_ns: end - window.mean_time }
  measurement: Measurement = if @averaging.learns_aging {
    // The two windows end a day apart, so that daily temperature swings cancel.
    measure(window, @history.window(end - ns_per_day, @averaging.length_ns()))
  } else {
    :not_asked
  }

  aging_per_day = if measurement is :measured(aging) { max(aging, own) } else { own }
  Learned { window, baseline, measurement, aging_per_day }
}

fn measure(window: Window, day_before: Window?) -> Measurement {
  claim match day_before {
    some(earlier) => result.compares(window, earlier)
    none => result == :unknown
  }

  earlier = day_before else return :unknown
  if window.is_thin or earlier.is_thin { return :unknown }
  apart = Size(window.mean_time - earlier.mean_time)
  distance = (window.mean_correction - earlier.mean_correction).abs()
  :measured(
    distance.mul_div(ns_per_day, apart, :ceiling)
      else panic("the windows are at least 12 hours apart")
  )
}

pub proof fn aging_leaves_the_baseline_alone(
  learning: Learned,
  trusting: Learned,
  seen: [Sample],
  averaging: Averaging,
  own: Aging,
) {
  require learning.follows_from(seen, averaging, own)
  require trusting.follows_from(seen, Averaging { ..averaging, learns_aging: false }, own)
  claim learning.baseline == trusting.baseline and learning.aging_per_day >= trusting.aging_per_day

  length_ns = averaging.length.micros() * 1000
  locks = window_in(seen, seen[seen.size - 1].time, length_ns)
  history.means_are_unique(learning.window, trusting.window, locks, length_ns)
}

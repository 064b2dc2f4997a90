import ./sample { Correction, Instant, Ppb }

const day = 86_400_000_000_000
const hour = day / 24

// Learns from these locks, with an estimate of 1 ppb a day.
fn learn_from(length: Length, locks: [(Instant, Correction)]) -> Learned {
  var learner = Learner.new(Averaging { length, learns_aging: true })
  for (time, correction) in locks {
    learner.add(Sample { time, state: :locked, offset_ns: 0, correction })
  }

  learner.learn(own: 1)
}

test "the second window ends exactly a day before the first, and is just as long" {
  learned = learn_from(1us, [
    (0, 9000),
    (1, 10),
    (1000, 20),
    (1001, 9000),
    (day, 9000),
    (day + 1, each(Ppb(8), Ppb(14))),
    (day + 1000, 19),
  ])
  expect learned.window.samples == 2 and learned.baseline.lag_ns == 500
  expect learned.measurement == :measured(1.5) and learned.aging_per_day == 1.5
}

test "the measured aging is rounded up, and never lowers the estimate" {
  // The mean times are a nanosecond less than a day apart.
  learned = learn_from(1us, [(3, 0), (1000, 0), (day + 1, 0.5), (day + 1000, 0.5)])
  expect learned.measurement == :measured(0.500001) and learned.aging_per_day == 1
}

test "the aging is unknown if either window is thin or empty" {
  locks: List<(Instant, Correction)> = [(500, 0), (1000, 0), (day + 500, 7), (day + 1000, 7)]
  expect learn_from(1us, locks).measurement == :measured(7)

  var thinned = copy locks
  thinned[each(0, 2)].0 += 1
  for learned in [learn_from(1us, thinned), learn_from(1us, locks[2..])] {
    expect learned.measurement == :unknown and learned.aging_per_day == 1
  }
}

test "the second window holds nothing from before a step back" {
  stepped: List<(Instant, Correction)> = [(500, 0), (1000, 0), (hour, 0), (hour - 1, 0)]
  expect learn_from(1us, stepped + [(day + 500, 7), (day + 1000, 7)]).measurement == :unknown
}

test "the longest windows, as close as they can be, don't overflow" {
  var locks: List<(Instant, Correction)> = [(6 * hour, -1_000_000_000)]
  for _ in 0..999 { locks.push((12 * hour, -1_000_000_000)) }
  for _ in 0..999 { locks.push((24 * hour + 1, 1_000_000_000)) }
  locks.push((36 * hour, 1_000_000_000))
  expect learn_from(12h, locks).measurement is :measured(aging)
    and 3_990_000_000 < aging < 4_000_000_000
}

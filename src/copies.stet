// Recognizes a copy of a log by its first sample, and picks out the samples that it adds.
import ./sample { Instant, Sample }

// At a sample a second, this is 18 hours.
const default_capacity = 1 << 16

// Hashing every sample would slow a backlog by half, so that waits until a copy needs it.
type Batch { indexed: Set<Sample> = Set(), unindexed: List<Sample> = [] }

fn Batch.has(self, sample: Sample) -> Bool { @indexed.has(sample) or @unindexed.has(sample) }

fn Batch.index(edit self) {
  claim every sample: Sample { @has(sample) == (old self).has(sample) }

  @indexed.extend(@unindexed)
  @unindexed.clear()
}

// The latest samples. A run may last for years, so of the rest only the highest timestamp is kept.
type Recent {
  capacity: Size,
  newer: Batch = Batch {},
  older: Batch = Batch {},
  forgotten_until: Int = -1,
}

fn Recent.has(self, sample: Sample) -> Bool { @newer.has(sample) or @older.has(sample) }

spec fn Recent.covers(self, sample: Sample) -> Bool {
  @has(sample) or sample.time <= @forgotten_until
}

fn Recent.add(edit self, sample: Sample) {
  claim @has(sample)
  claim every other: Sample {
    if (old self).covers(other) { @covers(other) }
  }

  claim every other: Sample {
    if @has(other) { other == sample or (old self).has(other) }
  }

  claim @forgotten_until == old @forgotten_until
    or any other: Sample { (old self).has(other) and other.time == @forgotten_until }

  if @newer.indexed.size + @newer.unindexed.size >= @capacity {
    for forgotten in @older.indexed { @forgotten_until = max(@forgotten_until, forgotten.time) }
    for forgotten in @older.unindexed { @forgotten_until = max(@forgotten_until, forgotten.time) }
    @older = replace(edit @newer, Batch {})
  }

  @newer.unindexed.push(sample)
}

type CurrentFile {
  first: Sample,
  highest: Instant,  // This covers all the files that have begun with `first`.
  is_skipping: Bool,
  refuses_repeats: Bool,
}

// A sample that has turned up, whether or not it was read, and the first sample of its file.
data Sighting { first: Sample, sample: Sample }

pub type Copies {
  current: CurrentFile? = none,
  highest_by_first: Map<Sample, Instant> = Map(),  // Each file is added when the next one starts.
  recent: Recent,
  first_samples: ProofOnly<List<Sample>> = proof_only([]),
  sightings: ProofOnly<List<Sighting>> = proof_only([]),
}
  claim every first: Sample {
    (@highest_after(first) is not none) == @first_samples.has(first)
  }
  claim every seen in @sightings {
    @recent.covers(seen.sample)
      and @highest_after(seen.first) is some(highest)
      and seen.sample.time <= highest
  }

  // Nothing is remembered that didn't turn up.
  claim every sample: Sample {
    if @recent.has(sample) {
      any seen in @sightings { seen.sample == sample }
    }
  }

  claim @recent.forgotten_until < 0
    or any seen in @sightings { seen.sample.time == @recent.forgotten_until }

spec fn Copies.highest_after(self, first: Sample) -> Instant? {
  if @current is some(file) and file.first == first { return file.highest }
  @highest_by_first.get(first)
}

pub fn Copies.new(capacity: Size = default_capacity) -> Copies {
  Copies { recent: Recent { capacity } }
}

// Returns whether the file that begins with this sample is a copy.
pub fn Copies.start_file(edit self, first: Sample, is_in_holdover: Bool) -> Bool {
  claim result == (old @first_samples).has(first)
  claim @first_samples == old @first_samples + [first] and @sightings == old @sightings
  claim @current is some(file)
    and file.first == first
    and file.is_skipping == result
    and file.refuses_repeats == (result and (is_in_holdover or old @current?.first == first))

  @first_samples = proof_only(@first_samples + [first])
  if @current is some(file) { @highest_by_first[file.first] = file.highest }
  known = @highest_by_first.get(first)
  is_copy = known is not none

  // After a step back, an old sample can be dated later than the last one read. But so can the
  // samples of a log whose backup was read out of turn, and those have to be read again. So dates
  // alone decide, unless there's a holdover to protect or no other file has come between the two.
  refuses_repeats = is_copy and (is_in_holdover or @current?.first == first)
  highest = known else first.time
  @current = CurrentFile { first, highest, is_skipping: is_copy, refuses_repeats }
  is_copy
}

// Returns whether the file's next sample is to be read. `last_read` is the timestamp of the last
// one that was.
pub fn Copies.admit(edit self, sample: Sample, last_read: Instant?) -> Bool {
  spec was_skipping = old @current?.is_skipping == true
  spec refuses_repeats = old @current?.refuses_repeats == true
  spec is_too_early = was_skipping and last_read is some(last) and sample.time <= last

  claim @first_samples == old @first_samples
  claim @current is some(file)
    and file.first == old @current?.first
    and file.refuses_repeats == refuses_repeats
    and file.is_skipping == (was_skipping and not result)
    and @sightings == old @sightings + [Sighting { first: file.first, sample }]

  // A copy is skipped until a sample is later than the last one read.
  claim if is_too_early { not result }
  claim if not is_too_early and not refuses_repeats { result }

  // Whatever the clock has done, it's skipped for as long as it repeats what it's a copy of.
  claim if was_skipping and refuses_repeats and @current is some(file) {
    if (old @sightings).has(Sighting { first: file.first, sample }) { not result }
  }

  // That never costs a sample that's later than all before it. Once the skipping is over, it only
  // costs a lock that has turned up before.
  claim if not result and not is_too_early {
    any seen in old @sightings {
      if was_skipping {
        sample.time <= seen.sample.time
      } else {
        sample.state == :locked and sample == seen.sample
      }
    }
  }

  edit file = @current else panic("a file is started before its samples come")
  if file.refuses_repeats {
    @recent.older.index()
    @recent.newer.index()
  }

  is_refused = file.refuses_repeats
    and if file.is_skipping {
      @recent.has(sample) or sample.time <= min(file.highest, @recent.forgotten_until)
    } else {
      sample.state == :locked and @recent.has(sample)
    }

  @sightings = proof_only(@sightings + [Sighting { first: file.first, sample }])
  file.highest = max(file.highest, sample.time)
  if is_refused { return false }
  @recent.add(sample)
  if file.is_skipping and last_read is some(last) and sample.time <= last { return false }
  file.is_skipping = false
  true
}

# Lock Loss Watchdog
A timing daemon keeps its clock locked to a reference. When the reference is lost, the daemon's
servo coasts in **holdover**, and the time error grows until it exceeds the **budget** that your
equipment allows. This Linux program tells you how long you have.

It follows the daemon's logs through their rotations. When a holdover begins, it reports the start,
which is the time of the last locked sample. It then projects the **deadline**, which is the last
whole second within budget, and raises an alert as that nears. A return to lock ends the holdover
and clears the alert.

## Try it
Run this from the top of the project. It builds tmp/main, and plays the daemon for four seconds. The
servo loses its lock, its correction strays after a rotation, and then it locks again.

```sh
stet build
rm -rf tmp/logs; mkdir tmp/logs
echo "4102444800000000000 locked -12 4210.375" >> tmp/logs/servo.log
timeout 4 tmp/main tmp/logs --budget 1500 --aging 0.5 &
sleep 1; echo "4102444801000000000 holdover 0 4210.375" >> tmp/logs/servo.log
mv tmp/logs/servo.log tmp/logs/servo-1.log
sleep 1; echo "4102444802000000000 holdover 0 4215" >> tmp/logs/servo.log
sleep 1; echo "4102444803000000000 locked 4 4210.4" >> tmp/logs/servo.log
wait
```

The watchdog prints these lines. Each also begins with the `time` at which it was written, which is
left out here. The samples are dated 2100 so that your own clock doesn't change the answers.

```json
{"level":"info","msg":"watching","folder":"tmp/logs"}
{"level":"warn","msg":"holdover started","start":"2100-01-01T00:00:00Z"}
{"level":"info","msg":"deadline projected","deadline":"2100-01-01T06:17:57Z","seconds_left":22675}
{"level":"info","msg":"deadline projected","deadline":"2100-01-01T00:05:23Z","seconds_left":320}
{"level":"error","msg":"alert: the deadline is near","deadline":"2100-01-01T00:05:23Z","seconds_left":320}
{"level":"info","msg":"holdover ended","start":"2100-01-01T00:00:00Z","end":"2100-01-01T00:00:03Z","budget":"kept"}
{"level":"info","msg":"alert cleared"}
```

At first there are over six hours left. Once the correction strays there are only five minutes, so
the alert is raised.

## Running it
Give it the daemon's log folder, your budget and your estimate of the oscillator's aging.

    tmp/main FOLDER --budget NS --aging PPB [--average DURATION [--learn-aging]]
             [--notice 10m] [--silence 1m] [--since TIME]

| Option | Meaning |
|-|-|
| `--budget` | This is the largest time error that's allowed, in nanoseconds. |
| `--aging` | This is how fast you expect the oscillator's frequency to age, in parts per billion (ppb) a day. |
| `--average` | It [takes the frequency](#averaging-the-frequency) from this long a window of locked samples, up to 12h. |
| `--learn-aging` | It also [measures the aging](#learning-the-aging), and uses that if it's more than `--aging`. |
| `--notice` | It raises the alert this long before the deadline. The default is 10 minutes. |
| `--silence` | It warns after this long without a sample. The default is a minute. |
| `--since` | It [leaves out holdovers](#restarting) that started before this time. One that's still on keeps its alerts. |

It first reads the logs that are already there. From then on it **checks** the deadline whenever the
folder changes, and at least once a second, until it's stopped. It exits with 1 if it can't watch
the folder at the start, and with 2 for a wrong command line.

### The daemon's logs
The daemon appends a line to `servo.log` for each sample. It rotates by renaming that file to
`servo-N.log`, where N goes up by one each time, and starting another. A line has four fields, with
spaces between them:

1. The timestamp, in nanoseconds since 1970.
2. The state: `locked`, `holdover` or `unlocked`, which counts as holdover too.
3. The phase offset, in whole nanoseconds.
4. The frequency correction, in ppb, with up to six decimals.

### How the deadline is worked out
At a time *t* after the last locked sample, the modeled time error is the sum of:

- the size of that sample's phase offset
- the distance between the servo's correction and the baseline, added up over *t*, where each
  correction lasts until the next sample, even the locked one's, and one that's dated too early
  takes effect from the highest timestamp before it
- aging × (*t*² / 2 + lag × *t*)

The deadline is the last whole second of the clock at which that's no more than the budget. Without
`--average`, the baseline is the last locked sample's correction, and the lag is zero.

## Messages
It writes JSON lines to standard error. An alert has the level `error`, and a `msg` that begins with
`alert:`. These are all the messages.

| Level | `msg` | When it comes |
|-|-|-|
| `error` | `alert: the deadline is near` | The `deadline` is within the notice. |
| `error` | `alert: the deadline has passed` | The `deadline` has gone by. |
| `error` | `alert: no locked sample to project from` | No lock came before this holdover, so it's raised at once. |
| `info` | `alert cleared` | A lock has ended a holdover that had an alert. |
| `warn` | `holdover started` | A holdover has begun. Its `start` is `unknown` if no lock came before it. |
| `info` or `warn` | `holdover baseline` | With `--average`, it follows a known start. It's `warn` if the window is thin. |
| `info` | `deadline projected` | The `deadline` is new or has moved. It's a time with `seconds_left`, or `none`, or `over budget from the start` if the last locked offset was. |
| `info` | `holdover ended` | The servo has locked again. The `budget` is `kept`, `exceeded` or `unknown`. |
| `warn` | `no samples are arriving` | None has been read for as long as `--silence`. |
| `info` | `samples are arriving again` | A sample has ended that silence. |
| `warn` | `the timestamps went back` | A sample is dated before the one just before it. It still counts. |
| `warn` | `line skipped` | A line isn't a sample, and `reason` says why. |
| `warn` | `files are missing` | There's a gap in the files' numbers. |
| `warn` | `file came out of sequence, and is skipped` | A file has turned up too late to be read in order. |
| `warn` | `file grew too late, so its new lines are skipped` | A file has grown after a later one was started on. |
| `warn` | `file was rewritten, so it's read from its start` | The file being read was cut short or overwritten. |
| `warn` | `file is a copy, so its old samples are skipped` | A file begins with the same sample as an earlier one. |
| `info` | `watching` | The watchdog has started. |
| `error` | `can't watch the folder` | It couldn't start, and exits. |
| `warn` | `lost the watch on the folder` | The folder has gone, for example. It looks each second until it can watch again. |
| `error` | `can't read the logs` | A file or the folder can't be read. It tries again each second. |
| `info` | `the logs can be read again` | That failure is over. |
| `warn` | `(N lines weren't written: …)` | Standard error failed, or wasn't read in time. |

An alert comes once, and only a lock clears it. But if the deadline moves away, and is still further
off than the notice a whole notice after the last alert, the alerts **start afresh**, and come again
when it nears.

## What's proved
The compiler proves these rules for every input. The section after this one says what's only tested.

**Holdovers and alerts.** For any samples that are read, even if their timestamps go back:

- A holdover is dated from the last locked sample before it. Unless `--since` makes it old, its
  start and its end are each announced once.
- The deadline is exact: the modeled error is within budget at every whole second up to it, and at
  none after it.
- No later sample gives back a budget that was spent by the holdover's highest timestamp so far. But
  a deadline that has passed only by the clock can still move, if a sample comes late or steps back.
- After any check, an alert is up if the deadline is within the notice, or if there's no locked
  sample to project from. Once the deadline has passed, the alert says so, even if the near one was
  up. Neither is raised any sooner.
- Unless one couldn't be written, an alert isn't repeated until the alerts start afresh. That
  happens just when a check finds the deadline further off than the notice, a whole notice or more
  after the last alert. So a deadline that the checks find far off for a whole notice always gets a
  new alert when it comes near.
- A return to lock ends the holdover and clears its alert. No other sample, and no check, clears it.
- A holdover ends as `exceeded` just if the modeled error was over budget at some nanosecond up to
  the lock, or up to its highest timestamp. Otherwise it's `kept`, unless it has no start or its
  timestamps went back, and then it's `unknown`.

These stop at the model, and at the samples that were read. Whether the model fits your oscillator
depends on your aging estimate, and time that a stepped clock repeats adds no error to it. A missing
file or a skipped line can misdate a holdover, or let it end as `kept`.

**Baselines and aging.** All of the above holds with `--average` and `--learn-aging` too.

- A holdover's baseline, lag and aging are those that [the rules below](#averaging-the-frequency)
  give for the samples read up to its last lock. Each lock that was read counts once in a window
  that it's in, and no later sample changes them.
- For the same samples and `--average`, the deadline with `--learn-aging` is never later than the
  one without.
- The windows remember one entry at most for each timestamp within their reach, even if the clock
  sticks.

**The main loop.** These rules hold for the whole of a run.

- Every check uses the budget, aging, averaging and notice that were parsed from the command line.
- A check's time is the latest of these, to the microsecond: the host's clock, and for each sample
  from the last locked one on, its timestamp plus the time since it was read.
- Before every wait, it tries to read the logs and then checks, even if the read failed.
- Every check refreshes the deadline. Each alert, clearing of an alert and step back is passed to
  the code that words it, whatever `--since` is.
- If that code says that an alert wasn't written, it's passed again at each check, until it is or
  there's a lock.
- A holdover's start, baseline, end and new deadlines are passed to that code just if it isn't old,
  to the nanosecond, by the `--since` that was parsed. Without the option, none is old.

**Copies.** Which sample is a file's first is only tested. Given that:

- A file is taken for a copy, with a warning, just if an earlier one began with the same sample. No
  sample of any other file is skipped as a copy's.
- A copy is skipped for as long as its samples are no later than the last one read, and at most
  until one is later than all before it.
- If a copy turns up during a holdover, it's also skipped for as long as it repeats any file that
  began the same way, whatever the clock has done.
- A skipped sample changes nothing about the holdover, its alert or a silence.

**Reading one file.** If the file only grows, its samples are passed on once and in order, wherever
the writes and reads split it and whichever reads fail. A read that succeeds gets every sample whose
line had its newline when the read began. Parsing a line, and the last step that hands its sample
on, are only tested. Nothing is proved of a file that's overwritten in place.

**Moving between files.** These rules hold for each look at the folder.

- The numbered files in a listing of the folder are taken up, or skipped as late, in the order of
  their numbers and before `servo.log`.
- A file is read to its end before the next is started, and one that fails is left for another try.
- An empty numbered file isn't started on.
- A file that's recognized as the one being read isn't started again.

Recognizing that file, and telling which are late, are only tested. So is that `servo.log` is taken
up at all, and that each look reads what's new in the latest file.

## What's only tested
- The tests check that every sample is read once and in order across rotations. That depends on what
  the listings show, and on telling the current file and late or replaced ones from new ones. They
  have random rotations, a daemon that acts between the watchdog's calls, listings that miss a file,
  failing reads, files that can't be opened, stray files, names and inodes that are used again,
  writes to files that have been rotated, and thousands of real rotations at full speed.
- They check that each sample which is read reaches the model, and how the messages are worded. The
  whole program is compared with a plain version on random histories.
- They check that after a step back a copy's new samples are read, and that a lock which it repeats
  after a new sample isn't.
- They check that `--since` changes no value in the messages of a holdover that isn't old, and none
  of the warnings about files, lines and silence.
- They check that the loop keeps going, and that a wait ends at a change or after a second.
- They check that an alert which couldn't be written is noticed as lost, and comes on a line of its
  own.
- They check that the longest windows cope with days of samples, and with a servo that flaps.
- They rewrite a file with random contents, between any two reads.
- Parsing the samples, the files' names and the command line is only tested. So are the warnings
  about silence, skipped lines, missing files and files that grew too late.
- It isn't proved that the program never crashes. Indexes and arithmetic that the compiler can't
  show to be safe are checked at run time.

To check all this yourself, run `stet prove --thorough` and `stet test --thorough --scripts`. Each
module's tests are beside it in src/. Those of the whole program are in src/scenes/, with a file for
each topic, and the scripts in test/ try the built program.

## Limits
- Many files cost CPU. At 16 samples a second, 720 files took 3% of a core, and 20,000 took 43%.
- One old file that can't be read holds up the alerts at a start, since later files wait for it.
- Straying in time that a stepped or stuck clock repeats adds no error, so it can cost you the
  alert. A holdover with a stuck clock can end as `kept`.
- Taking a wild line out by replacing `servo.log`, as `sed -i` does, blinds the watchdog if the
  daemon holds that file open.
- A line that's split by a rotation can become a lock dated 1970.
- A folder that's mirrored by copying and renaming can lose the end of a file.
- `--since` set to the time of the restart can hide a short holdover just after it.
- A file numbered above 2^56, which includes any from 2^60 on, is ignored without a word.
- An alert that couldn't be written comes later even if its deadline has moved away. So a near alert
  can have the deadline `none`.
- A file that's missing just before `servo.log` gets no warning until the next rotation. By then, a
  holdover that ran through it may have ended as `kept`.
- A `line skipped` warning has the name that the file had when it was started on. So it can say
  `servo.log` of a file that has since been rotated, and give the numbered name after a restart.

## Restarting
Nothing is saved, so a restart logs every holdover in the folder again. To leave out those that
you've dealt with, give `--since` a time, written as the watchdog prints a start, with up to nine
decimals in the seconds:

    tmp/main /var/log/servo --budget 1500 --aging 0.5 --average 10m --learn-aging \
             --since 2027-01-07T16:00:00Z

A holdover is **old** if its start is before that time, or if its start is `unknown` and its first
sample is. So if you paste in a holdover's start, that one is still logged. The old files are read
as usual, so they still count for the baseline and the aging, and the warnings about files, lines,
timestamps and silence still come. A holdover that isn't old gets just the messages that it would
get without `--since`.

**An old holdover that's still on gets its alerts,** and the `alert cleared` after them, since its
budget can still run out. Its start, baseline, projections and end are left out. To see those too,
give a time that's no later than its start.

## Averaging the frequency
With `--average`, a holdover's window holds its last locked sample, and the locked samples before it
that are dated later than its timestamp less the duration. It reaches across rotations and earlier
holdovers. If the timestamps went back at or before that sample, in any state, it only reaches to
the latest such step. Skipped samples never count.

- The **baseline** is the mean of the window's corrections, rounded to six decimals, with ties away
  from zero.
- The **lag** runs from the mean of its timestamps, rounded down to a nanosecond, to the last lock.
- A window is **thin** if it's empty, or its first and last samples are less than half the duration
  apart. A thin window still gives the baseline.

The message `holdover baseline` has the baseline as `frequency`, the number of `samples` in the
window, the `aging` that's used, and with `--learn-aging` the `measured_aging`.

**Choosing the duration.** Take the shortest that averages the noise away.

- Independent noise shrinks with the square root of the number of samples. At 16 a second, 10
  minutes bring 0.5 ppb down to about 0.005 ppb, which is 18 ns an hour. A servo's noise is seldom
  independent, so make the window many times its time constant.
- A longer window follows a real change more slowly, such as a change of temperature or the settling
  after a lock. The model then counts a servo that holds the right value as straying, and one that
  holds the stale mean as right. The lag, about half the duration, only makes up for aging.
- To check your choice, run it on old logs and see whether the baselines of nearby holdovers agree.

It keeps about 60 bytes for each lock that the windows can reach. At 16 samples a second, that's up
to 60 MB for `--average 12h`, and 120 MB with `--learn-aging`, which reaches back a day more.

## Learning the aging
`--learn-aging` takes a second window, by the same rules, that ends exactly 24 hours before the
first. The measured aging is the distance between the two rounded means, divided by the time between
the two mean times, in ppb a day, rounded up to six decimals. It's `unknown` if either window is
thin. The holdover uses the larger of that and `--aging`, or `--aging` if it's `unknown`.

**What can mislead it.** It takes any difference between the two means for aging.

- Only temperature swings that repeat each day cancel. Weather, a failed air conditioner or a
  weekend doesn't. Nor do the swings cancel if gaps leave the two windows at different times of day.
- A jump in frequency, a change of reference, warming up after a power cut and the noise that's left
  in a short window all look like aging, and mostly bring the deadline forward.
- Any of those can also hide real aging, by pushing the other way. So keep `--aging` honest: it's
  the least that will be used.
- Thinness only looks at a window's first and last samples, so two samples can be enough.
- It's `unknown` for over a day after a step back, however small. Nothing is saved, so after a
  restart it needs the logs of a day and a window before the holdover to be in the folder still.

## Rare cases
### A log that can't be written
If standard error can't be written, as on a full disk, reading goes on. An alert that was lost is
tried again at each check, until it's written or a lock clears it. It gives the deadline as it then
stands, and says that it has passed just if it has. Other lines stay lost, and a note before the
next line says how many, counting each failed try at an alert. If all of an alert but its newline
was written, it counts as lost, and so shows twice.

### Clocks that jump, and numbers that start over
- **A timestamp that jumps ahead is believed,** since it can't be told from a clock that was then
  stepped back. So one wild timestamp can spend the budget, raise the alert that the deadline has
  passed, and end the holdover as `exceeded`. If you know that it's wrong, stop the watchdog, take
  that line out of the log, and start it again. Nothing is saved, so it works everything out anew.
  If the line is in `servo.log` and the daemon holds that open, wait until it has been rotated.
- **A clock that steps back** repeats time that adds no error to the model. So a holdover in which
  that happened ends as `unknown`, unless its budget was exceeded anyway.
- **At a restart, files are read by their numbers,** even if those have started over. Older files
  with higher numbers are then read last, which can misdate a holdover, end it or hide it. Before
  you restart the watchdog, move those files out of the folder, or renumber them in the order that
  they were written.

### Samples that come late
A file is read until a later one has something in it, even if that's only a blank line. Empty files
don't end it, whether or not they have numbers, and are read in their turn if they get something.

After that, late samples can't be read in order, so they're skipped. If the file that was read just
before the current one grows, it gets one warning that it grew too late, with its present name, or
its last known one if it has left the folder. **Only that one file is watched for this,** so an
older one can grow unnoticed. It's held open, so if you remove it, its space is only freed once the
next file has been started on.

### Names that are used again
A new file is often given the inode of one that was just removed. So a rotated file is also known by
its size and its first and last 4 KiB, which are compared whenever it has changed or been touched.
If all of those are the same, it's taken for the old file. If it's longer, and the old one had a
sample, it can't be told from the old one having grown. It isn't read then, but if the daemon could
have rotated it there, it gets the warning that it grew too late.

### A file that's rewritten
If the file being read is cut short or overwritten in place, it gets a warning and is read from its
start, and may then be a copy. That can go unnoticed if the file's first 64 bytes and the last line
that was read are still just where they were. Of a line that's too long, only the end is compared.

### Missing files
A gap in the numbers gets a warning when the next numbered file is seen. If `servo.log` is replaced
by a copy of itself, the two have one number between them. A copy has the same first sample, or if
there's none yet, the same contents when it's first seen. **Any other `servo.log` that vanishes
counts as rotated,** since that can't always be told from a removal. So each time that you remove it
or replace it with something else, one file that's missing just then can go unreported.

### Copies
A file, or a rewritten `servo.log`, is a copy if its first sample equals, in all four fields, the
first sample of a file already read in this run. It gets one warning, and its samples are skipped
until one is dated later than the last sample that was read. The rest are read as usual.

After a step back, an old sample can be dated later than that. So if a holdover is on, or the copy
is of the file just before it, the skipping also goes on over samples that have turned up before,
and a lock that has turned up before isn't read anywhere in it.

The logs can't always tell a copy from a clock that started over, so it's still best to keep backups
out of the folder, and to leave `servo.log` alone.

- **What it misses.** A copy that has lost its first sample, or whose original wasn't read in this
  run, is read like any other file. An old lock in it ends the holdover and clears the alert. While
  the servo is locked, a copy of an older file is read again if the clock has since stepped back
  behind it. A copy with a lower number than its original is taken for the original. Old locks that
  are read again count in a window like any others.
- **What real samples it could skip.** If the daemon starts over with the very same first sample, or
  its clock sticks or steps back just as a copy turns up, its samples are skipped until the clock
  passes the last one read, or the file rotates. A lock or a holdover among them goes unseen, and so
  does the step back, but the silence warning still comes. A timestamp that jumped ahead has the
  same effect, if it's the last one read. A real sample that equals an earlier one in all four
  fields can be taken for a repeat.
- **What it remembers.** It keeps each file's first sample and highest timestamp, and at least the
  last 65,536 samples. An older one is only known by its date. So if the clock steps back behind
  those, a copy's new samples can be skipped until it has caught up. And such an old lock can be
  read again if it comes after a new sample, or from another file that was joined on to the copy.

# Lock Loss Watchdog
Follows a timing daemon's rotating servo logs. When the servo goes into holdover, it reports when
that began, projects when the time error will exceed your budget, and raises an alert as that
deadline nears. Build it with `stet build`, which writes tmp/main.

    tmp/main FOLDER --budget NS --aging PPB [--average DURATION [--learn-aging]]
             [--notice 10m] [--silence 1m] [--since TIME]

| Option | Meaning |
|-|-|
| `--budget` | The largest time error that's allowed, in nanoseconds |
| `--aging` | Your estimate of how fast the oscillator's frequency ages, in ppb a day |
| `--average` | Take the frequency from this long a window of locked samples, up to 12h |
| `--learn-aging` | Also measure the aging, and use it if it's more than `--aging` |
| `--notice` | How long before the deadline to raise the alert |
| `--silence` | How long to go without a sample before warning of it |
| `--since` | Leave out holdovers that started before this time. One that's still on keeps its alerts |

`unlocked` counts as holdover. The deadline is logged at first, and whenever it moves. It's `over
budget from the start` if the last locked offset was. A holdover has two alerts: that the deadline
is near, and that it has passed. If no locked sample comes before it, its start is `unknown`, and an
alert is raised at once. A line that isn't a sample, a file that's out of sequence, a timestamp that
goes back and silence each get a warning, and a file that can't be read is logged as an error.

If the deadline moves away, and is still further off than the notice a whole notice after the last
alert, the alerts come again when it nears. Only a lock clears an alert.

It runs until it's stopped, and writes JSON lines to standard error. An alert has the level `error`
and a `msg` that begins with `alert:`. It exits with 1 if it can't watch the folder at the start,
and with 2 for a wrong command line.

If the log can't be written, as on a full disk, reading goes on. An alert that was lost is tried
again at each check, which is at least once a second, until it's written or a lock clears it. It
gives the deadline as it then stands, and says that it has passed just if it has. Other lines stay
lost, and a note before the next line says how many, counting each failed try at an alert. If all of
an alert but its newline was written, it counts as lost, and so shows twice.

## Try it
```sh
logs=$(mktemp -d) now=$(date +%s)
echo "${now}000000000 locked -12 4210.375" >> $logs/servo.log
timeout 4 tmp/main $logs --budget 1500 --aging 0.5 &
sleep 1; echo "$((now + 1))000000000 holdover 0 4210.375" >> $logs/servo.log  # over 6 hours left
mv $logs/servo.log $logs/servo-1.log
sleep 1; echo "$((now + 2))000000000 holdover 0 4215" >> $logs/servo.log      # 5 minutes: an alert
sleep 1; echo "$((now + 3))000000000 locked 4 4210.4" >> $logs/servo.log      # the alert is cleared
wait
```

## Restarting
Nothing is saved, so a restart logs every holdover in the folder again. To leave out those that
you've dealt with, give `--since` a time, written as the watchdog prints a start, with up to nine
decimals in the seconds:

    tmp/main /var/log/servo --budget 1500 --aging 0.5 --average 10m --learn-aging \
             --since 2027-01-07T16:00:00Z

A holdover is **old** if its start is before that time, or if its start is `unknown` and its first
sample is. So if you paste in a holdover's start, that one is still logged. The old files are read
as usual, so they still count for the baseline and the aging, and the warnings about files, lines,
timestamps and silence still come. A holdover that isn't old gets just the messages that it would
get without `--since`.

**An old holdover that's still on gets its alerts,** and the `alert cleared` after them, since its
budget can still run out. Its start, baseline, projections and end are left out. To see those too,
give a time that's no later than its start.

## The logs
The daemon appends a line to `servo.log` for each sample. It rotates by renaming that file to
`servo-N.log`, where N goes up by one each time, and starting another. A line has four fields, with
spaces between them:

1. The timestamp, in nanoseconds since 1970.
2. The state: `locked`, `holdover` or `unlocked`.
3. The phase offset, in whole nanoseconds.
4. The frequency correction, in ppb, with up to six decimals.

### Clocks that jump, and numbers that start over
- **A timestamp that jumps ahead is believed,** since it can't be told from a clock that was then
  stepped back. So one wild timestamp can spend the budget, raise the alert that the deadline has
  passed, and end the holdover as `exceeded`. If you know that it's wrong, stop the watchdog, take
  that line out of the log, and start it again. Nothing is saved, so it works everything out anew.
- **A clock that steps back** repeats time that adds no error to the model. So a holdover in which
  that happened ends as `unknown`, unless its budget was exceeded anyway.
- **At a restart, files are read by their numbers,** even if those have started over. Older files
  with higher numbers are then read last, which can misdate a holdover, end it or hide it. Before
  you restart the watchdog, move those files out of the folder, or renumber them in the order that
  they were written.

### Samples that come late
A file is read until a later one has something in it, even if that's only a blank line. Empty files
don't end it, whether or not they have numbers, and are read in their turn if they get something.

After that, late samples can't be read in order, so they're skipped. If the file that was read just
before the current one grows, it gets one warning, `file grew too late, so its new lines are
skipped`, with its present name, or its last known one if it has left the folder. **Only that one
file is watched for this,** so an older one can grow unnoticed. It's held open, so if you remove it,
its space is only freed once the next file has been started on.

### Names that are used again
A new file is often given the inode of one that was just removed. So a rotated file is also known by
its size and its first and last 4 KiB, which are compared whenever it has changed or been touched.
If all of those are the same, it's taken for the old file. If it's longer, and the old one had a
sample, it can't be told from the old one having grown. It isn't read then, but if the daemon could
have rotated it there, it gets the warning that it grew too late.

### A file that's rewritten
If the file being read is cut short or overwritten in place, it gets a warning and is read from its
start, and may then be a copy. That can go unnoticed if the file's first 64 bytes and the last line
that was read are still just where they were. Of a line that's too long, only the end is compared.

### Missing files
A gap in the numbers gets a warning when the next numbered file is seen. If `servo.log` is replaced
by a copy of itself, the two have one number between them. A copy has the same first sample, or if
there's none yet, the same contents when it's first seen. **Any other `servo.log` that vanishes
counts as rotated,** since that can't always be told from a removal. So each time that you remove it
or replace it with something else, one file that's missing just then can go unreported.

### Copies
A file, or a rewritten `servo.log`, is a copy if its first sample equals, in all four fields, the
first sample of a file already read in this run. It gets one warning, and its samples are skipped
until one is dated later than the last sample that was read. The rest are read as usual.

After a step back, an old sample can be dated later than that. So if a holdover is on, or the copy
is of the file just before it, the skipping also goes on over samples that have turned up before,
and a lock that has turned up before isn't read anywhere in it.

The logs can't always tell a copy from a clock that started over, so it's still best to keep backups
out of the folder, and to leave `servo.log` alone.

- **What it misses.** A copy that has lost its first sample, or whose original wasn't read in this
  run, is read like any other file. An old lock in it ends the holdover and clears the alert. While
  the servo is locked, a copy of an older file is read again if the clock has since stepped back
  behind it. A copy with a lower number than its original is taken for the original. Old locks that
  are read again count in a window like any others.
- **What real samples it could skip.** If the daemon starts over with the very same first sample, or
  its clock sticks or steps back just as a copy turns up, its samples are skipped until the clock
  passes the last one read, or the file rotates. A lock or a holdover among them goes unseen, and so
  does the step back, but the silence warning still comes. A timestamp that jumped ahead has the
  same effect, if it's the last one read. A real sample that equals an earlier one in all four
  fields can be taken for a repeat.
- **What it remembers.** Each file's first sample and highest timestamp, and at least the last
  65,536 samples. An older one is only known by its date. So if the clock steps back behind those, a
  copy's new samples can be skipped until it has caught up. And such an old lock can be read again
  if it comes after a new sample, or from another file that was joined on to the copy.

## The model
At a time *t* after the last locked sample, the modeled time error is the sum of:

- the size of that sample's phase offset
- the distance between the servo's correction and the baseline, added up over *t*, where each
  correction lasts until the next sample, even the locked one's, and one that's dated too early
  takes effect from the highest timestamp before it
- aging × (*t*² / 2 + lag × *t*)

The deadline is the last whole second of the clock at which that's no more than the budget. Without
`--average`, the baseline is the last locked sample's correction, and the lag is zero.

### Averaging the frequency
With `--average`, a holdover's window holds its last locked sample, and the locked samples before it
that are dated later than its timestamp less the duration. It reaches across rotations and earlier
holdovers. If the timestamps went back at or before that sample, in any state, it only reaches to
the latest such step. Skipped samples never count.

- The **baseline** is the mean of the window's corrections, rounded to six decimals, with ties away
  from zero.
- The **lag** runs from the mean of its timestamps, rounded down to a nanosecond, to the last lock.
- A window is **thin** if it's empty, or its first and last samples are less than half the duration
  apart. A thin window still gives the baseline.

Each `holdover started` with a known start is followed by a `holdover baseline`, whose level is
`warn` if the window is thin, and otherwise `info`. It has the baseline as `frequency`, the number
of `samples` in the window, the `aging` that's used, and with `--learn-aging` the `measured_aging`.

**Choosing the duration.** Take the shortest that averages the noise away.

- Independent noise shrinks with the square root of the number of samples. At 16 a second, 10
  minutes bring 0.5 ppb down to about 0.005 ppb, which is 18 ns an hour. A servo's noise is seldom
  independent, so make the window many times its time constant.
- A longer window follows a real change more slowly, such as a change of temperature or the settling
  after a lock. The model then counts a servo that holds the right value as straying, and one that
  holds the stale mean as right. The lag, about half the duration, only makes up for aging.
- To check your choice, run it on old logs and see whether the baselines of nearby holdovers agree.

It keeps about 60 bytes for each lock that the windows can reach. At 16 samples a second, that's up
to 60 MB for `--average 12h`, and 120 MB with `--learn-aging`, which reaches back a day more.

### Learning the aging
`--learn-aging` takes a second window, by the same rules, that ends exactly 24 hours before the
first. The measured aging is the distance between the two rounded means, divided by the time between
the two mean times, in ppb a day, rounded up to six decimals. It's `unknown` if either window is
thin. The holdover uses the larger of that and `--aging`, or `--aging` if it's `unknown`.

**What can mislead it.** It takes any difference between the two means for aging.

- Only temperature swings that repeat each day cancel. Weather, a failed air conditioner or a
  weekend doesn't. Nor do the swings cancel if gaps leave the two windows at different times of day.
- A jump in frequency, a change of reference, warming up after a power cut and the noise that's left
  in a short window all look like aging, and mostly bring the deadline forward.
- Any of those can also hide real aging, by pushing the other way. So keep `--aging` honest: it's
  the least that will be used.
- Thinness only looks at a window's first and last samples, so two samples can be enough.
- It's `unknown` for over a day after a step back, however small. Nothing is saved, so after a
  restart it needs the logs of a day and a window before the holdover to be in the folder still.

## What's proved
**Holdovers and alerts.** For any samples that are read, even if their timestamps go back:

- A holdover is dated from the last locked sample before it. Unless it's old, its start and its end
  are each announced once.
- The deadline is exact: the modeled error is within budget at every whole second up to it, and at
  none after it.
- No later sample gives back a budget that was spent by the holdover's highest timestamp so far. But
  a deadline that has passed only by the clock can still move, if a sample comes late or steps back.
- After any check, an alert is up if the deadline is within the notice, or if there's no locked
  sample to project from. Once the deadline has passed, the alert says so, even if the near one was
  up. Neither is raised any sooner.
- Unless one couldn't be written, an alert isn't repeated until the alerts start afresh. That
  happens just when a check finds the deadline further off than the notice, a whole notice or more
  after the last alert. So a deadline that the checks find far off for a whole notice always gets a
  new alert when it comes near.
- A return to lock ends the holdover and clears its alert. No other sample, and no check, clears it.
- A holdover ends as `exceeded` just if the modeled error was over budget at some nanosecond up to
  the lock, or up to its highest timestamp. Otherwise it's `kept`, unless it has no start or its
  timestamps went back, and then it's `unknown`.

These stop at the model, and at the samples that were read. Whether the model fits your oscillator
depends on your aging estimate, and time that a stepped clock repeats adds no error to it. A missing
file or a skipped line can misdate a holdover, or let it end as `kept`.

**Baselines and aging.** All of the above holds with `--average` and `--learn-aging` too.

- A holdover's baseline, lag and aging are those that the rules above give for the samples read up
  to its last lock. Each lock that was read counts once in a window that it's in, and no later
  sample changes them.
- For the same samples and `--average`, the deadline with `--learn-aging` is never later than the
  one without.
- The windows remember one entry at most for each timestamp within their reach, even if the clock
  sticks.

**The main loop.**

- Every check uses the budget, aging, averaging and notice that were parsed from the command line.
- A check's time is the latest of these, to the microsecond: the host's clock, and for each sample
  from the last locked one on, its timestamp plus the time since it was read.
- Before every wait, it tries to read the logs and then checks, even if the read failed.
- Every check refreshes the deadline. Each alert, clearing of an alert and step back is passed to
  the code that words it, whatever `--since` is.
- If that code says that an alert wasn't written, it's passed again at each check, until it is or
  there's a lock.
- A holdover's start, baseline, end and new deadlines are passed to that code just if it isn't old,
  to the nanosecond, by the `--since` that was parsed. Without the option, none is old.

**Copies.** Which sample is a file's first is only tested. Given that:

- A file is taken for a copy, with a warning, just if an earlier one began with the same sample. No
  sample of any other file is skipped as a copy's.
- A copy is skipped for as long as its samples are no later than the last one read, and at most
  until one is later than all before it.
- If a copy turns up during a holdover, it's also skipped for as long as it repeats any file that
  began the same way, whatever the clock has done.
- A skipped sample changes nothing about the holdover, its alert or a silence.

**Reading one file.** If the file only grows, its samples are passed on once and in order, wherever
the writes and reads split it and whichever reads fail. A read that succeeds gets every sample whose
line had its newline when the read began. Parsing a line, and the last step that hands its sample
on, are only tested. Nothing is proved of a file that's overwritten in place.

**Moving between files.**

- The numbered files in a listing of the folder are taken up, or skipped as late, in the order of
  their numbers and before `servo.log`.
- A file is read to its end before the next is started, and one that fails is left for another try.
- An empty numbered file isn't started on.
- A file that's recognized as the one being read isn't started again.

Recognizing that file, and telling which are late, are only tested. So is that `servo.log` is taken
up at all, and that each look reads what's new in the latest file.

## What's only tested
- That those steps add up to every sample once and in order across rotations, which depends on what
  the listings show, and on telling the current file and late or replaced ones from new ones. The
  tests have random rotations, a daemon that acts between the follower's calls, listings that miss a
  file, failing reads, files that can't be opened, stray files, names and inodes that are used
  again, writes to files that have been rotated, and thousands of real rotations at full speed.
- That each sample gets from the follower to the watchdog, and the wording of the output. The whole
  program is compared with a plain version on random histories.
- That after a step back a copy's new samples are read, and that a lock which it repeats after a new
  sample isn't.
- That `--since` changes no value in the messages of a holdover that isn't old, and none of the
  warnings about files, lines and silence.
- That the loop keeps going, that a wait ends at a change or after a second, and the warning about
  silence.
- That an alert which couldn't be written is noticed as lost, and comes on a line of its own.
- That the longest windows cope with days of samples, and with a servo that flaps.
- Parsing the samples, the files' names and the command line.
- A file that's rewritten, with random contents and between any two reads.
- The warnings about skipped lines, missing files and files that grew too late.
- That it doesn't crash. Indexes and arithmetic that the compiler can't show to be safe are checked
  at run time.

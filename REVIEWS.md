# Reviews

## 2027-01-07, at 0ba9cbe
One bug was found. Times are whole seconds, the budget is 1000, the aging and the offsets are 0, and
a correction is 4000 unless it's given in brackets.

### Bug: a `servo.log` that's overwritten in place can lose samples, or gain a false lock
```sh
s() { echo "$((4102444800 + $1))000000000 $2 0 ${3:-4000}"; }
logs=$(mktemp -d) new=$(mktemp)
{ s 0 locked; s 1 locked; s 2 locked; s 3 locked; } > $logs/servo.log
{ s 0 locked; s 1 locked; s 3 locked; s 4 locked; s 5 holdover 4002; } > $new
timeout 3 tmp/main $logs --budget 1000 --aging 0 &
sleep 1; dd if=$new of=$logs/servo.log conv=notrunc status=none; wait
```
**The right answer** is a warning that the file was rewritten, and a holdover that starts at
`2100-01-01T00:00:04Z`. NOTES.md says that a file that's "cut short or overwritten in place" is
"read from its start with a warning". Rules 1 and 2 ask for every sample, and for the last lock as
the start. A restart on the same file gives that start.

**The program** gave no warning, never read the lock at 4, and dated the holdover `00:00:03Z`.

Plain `cp` in place of `dd` did the same in 7 runs of 7, and went unnoticed in 12 of 20 with an hour
of samples. So did cutting off the last line and at once appending two. With `cp`, other contents
did more harm:

| The file had | It was overwritten with | Right | The program |
|-|-|-|-|
| locks at 0 to 4 | locks at 0 to 3, holdover at 5 (4002) | a holdover from 3, and a near alert | logged a skipped line 6 of this five-line file, and no holdover or alert |
| locks at 0 and 1, `junk`, a lock at 2 | locks at 0 to 3, holdover at 4 (4002) | a holdover from 3 | warned of a step back, and started the holdover at `1970-01-01T12:26:43Z`, which is in neither file |

### For the owner to decide
README.md, NOTES.md or the ticket allows each of these. Each was seen, and could hurt a user.

1. **A missing file just before `servo.log` gets no warning until the next rotation.** servo-1.log
   ends in a holdover, servo-2.log has been compressed and holds its straying, and servo.log has a
   lock. The holdover ends as `kept`, with no warning. If the last lock was in the missing file, the
   holdover is dated from an older one, which was two hours early here.
2. **Old files with higher numbers hide a holdover at a restart.** That happens if the numbers
   started over, or if a backup such as servo-999.log has outlived its original. With a holdover on
   in the newest rotated file, and nothing yet in servo.log, the old lock ends it, and no alert
   comes. There are warnings of missing files and a step back.
3. **A step back can cost the alert.** After a step back of an hour in a holdover, a minute of
   straying by 100 ppb (6000 ns) left the deadline at `none`. With the servo's clock ahead of the
   host's, a restart after 1100 s of straying by 1 ppb since a step back gave 999 s left.
4. **"The deadline has passed" can be taken back.** After a lock at −1 and holdover at 0 (4400), that
   alert came at 2. A sample dated 1 (4000), written late, then made the deadline `none`, and the
   holdover ended as `kept`. A sample that stepped back also made it `none`.
5. **`--since` set to the time of the restart can hide a new holdover.** With the last lock 5 s before
   TIME, a holdover whose first sample came after TIME was old. When its lock came before any alert
   was due by the clock, it ended over budget with nothing logged.
6. **An old holdover can still log alerts,** which the ticket didn't want (NOTES.md's first
   question). One that was already over did too, while the file with its lock couldn't be opened.
7. **Copies can still mislead.**
   - Replacing servo.log with `tail -n +2` of itself ended the holdover, cleared its alert, and
     logged it again as a new one.
   - A backup of servo.log named servo-0.log hid the locks that ended servo-1.log's holdover, so the
     next holdover was taken for that one and dated 51 s early.
   - A copy of an older file, read while locked after a step back, logged its holdover twice and
     misdated the next.
   - A daemon that began two files with `0 unlocked 0 0` had its second holdover skipped. There were
     only the warnings of a copy and of silence.
   - With a copy named servo-999.log and no servo.log at the start, a real file that rotated before
     the next look was skipped as late, along with its holdover.
8. **A daemon that dies while locked** gets one `warn`, and never an alert. **One wild timestamp**
   ends a four-second holdover as `exceeded`.
9. **Many files cost CPU,** even with nothing to read in them. At 16 samples a second, 720 files took
   4% of a core, 8,760 took 38%, and 43,200 a whole core, as did 8,760 once they had been touched.
   Alerts still came within 0.1 s.
10. **Sending its own log to `servo.log`** makes it warn about its warnings, at 24 MB a second.
    Another name in that folder does no harm.

### What else was tried, and held
- 1,000 random histories against a separate exact model, with split writes, live rotations, copies,
  steps back, `--average`, `--learn-aging`, and `--since` within a nanosecond of a sample. The starts,
  baselines, agings, verdicts and final deadlines all agreed.
- The largest timestamps, offsets, corrections, budget and aging, and odd times and durations.
- CR LF, tabs, NULs, a byte-order mark, torn lines, and odd spellings of numbers.
- Names that aren't UTF-8, and pipes, sockets, links and folders under the logs' names.
- The folder moved, replaced, and reached through a link that was then pointed elsewhere.
- Running out of file descriptors, and a reader of its log that stalls. Nothing was lost.
- Four days at 16 samples a second. Memory peaked at 64 MB with `--average 12h`, and 121 MB with
  `--learn-aging`, about as README.md says.

Files without read permission weren't tried, since the review ran as root.

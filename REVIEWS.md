# Reviews
Each review describes the program as it was at its commit. The three bugs below have since been
fixed, and so have cases 11 and 13, within the limits that README.md gives.

## 2027-01-07, at 0ba9cbe
One bug was found. Times are whole seconds, the budget is 1000, the aging and the offsets are 0, and
a correction is 4000 unless it's given in brackets.

### Bug: a `servo.log` that's overwritten in place can lose samples, or gain a false lock
```sh
s() { echo "$((4102444800 + $1))000000000 $2 0 ${3:-4000}"; }
logs=$(mktemp -d) new=$(mktemp)
{ s 0 locked; s 1 locked; s 2 locked; s 3 locked; } > $logs/servo.log
{ s 0 locked; s 1 locked; s 3 locked; s 4 locked; s 5 holdover 4002; } > $new
timeout 3 tmp/main $logs --budget 1000 --aging 0 &
sleep 1; dd if=$new of=$logs/servo.log conv=notrunc status=none; wait
```
**The right answer** is a warning that the file was rewritten, and a holdover that starts at
`2100-01-01T00:00:04Z`. NOTES.md says that a file that's "cut short or overwritten in place" is
"read from its start with a warning". Rules 1 and 2 ask for every sample, and for the last lock as
the start. A restart on the same file gives that start.

**The program** gave no warning, never read the lock at 4, and dated the holdover `00:00:03Z`.

Plain `cp` in place of `dd` did the same in 7 runs of 7, and went unnoticed in 12 of 20 with an hour
of samples. So did cutting off the last line and at once appending two. With `cp`, other contents
did more harm:

| The file had | It was overwritten with | Right | The program |
|-|-|-|-|
| locks at 0 to 4 | locks at 0 to 3, holdover at 5 (4002) | a holdover from 3, and a near alert | logged a skipped line 6 of this five-line file, and no holdover or alert |
| locks at 0 and 1, `junk`, a lock at 2 | locks at 0 to 3, holdover at 4 (4002) | a holdover from 3 | warned of a step back, and started the holdover at `1970-01-01T12:26:43Z`, which is in neither file |

### For the owner to decide
README.md, NOTES.md or the ticket allows each of these. Each was seen, and could hurt a user.

1. **A missing file just before `servo.log` gets no warning until the next rotation.** servo-1.log
   ends in a holdover, servo-2.log has been compressed and holds its straying, and servo.log has a
   lock. The holdover ends as `kept`, with no warning. If the last lock was in the missing file, the
   holdover is dated from an older one, which was two hours early here.
2. **Old files with higher numbers hide a holdover at a restart.** That happens if the numbers
   started over, or if a backup such as servo-999.log has outlived its original. With a holdover on
   in the newest rotated file, and nothing yet in servo.log, the old lock ends it, and no alert
   comes. There are warnings of missing files and a step back.
3. **A step back can cost the alert.** After a step back of an hour in a holdover, a minute of
   straying by 100 ppb (6000 ns) left the deadline at `none`. With the servo's clock ahead of the
   host's, a restart after 1100 s of straying by 1 ppb since a step back gave 999 s left.
4. **"The deadline has passed" can be taken back.** After a lock at −1 and holdover at 0 (4400), that
   alert came at 2. A sample dated 1 (4000), written late, then made the deadline `none`, and the
   holdover ended as `kept`. A sample that stepped back also made it `none`.
5. **`--since` set to the time of the restart can hide a new holdover.** With the last lock 5 s before
   TIME, a holdover whose first sample came after TIME was old. When its lock came before any alert
   was due by the clock, it ended over budget with nothing logged.
6. **An old holdover can still log alerts,** which the ticket didn't want (NOTES.md's first
   question). One that was already over did too, while the file with its lock couldn't be opened.
7. **Copies can still mislead.**
   - Replacing servo.log with `tail -n +2` of itself ended the holdover, cleared its alert, and
     logged it again as a new one.
   - A backup of servo.log named servo-0.log hid the locks that ended servo-1.log's holdover, so the
     next holdover was taken for that one and dated 51 s early.
   - A copy of an older file, read while locked after a step back, logged its holdover twice and
     misdated the next.
   - A daemon that began two files with `0 unlocked 0 0` had its second holdover skipped. There were
     only the warnings of a copy and of silence.
   - With a copy named servo-999.log and no servo.log at the start, a real file that rotated before
     the next look was skipped as late, along with its holdover.
8. **A daemon that dies while locked** gets one `warn`, and never an alert. **One wild timestamp**
   ends a four-second holdover as `exceeded`.
9. **Many files cost CPU,** even with nothing to read in them. At 16 samples a second, 720 files took
   4% of a core, 8,760 took 38%, and 43,200 a whole core, as did 8,760 once they had been touched.
   Alerts still came within 0.1 s.
10. **Sending its own log to `servo.log`** makes it warn about its warnings, at 24 MB a second.
    Another name in that folder does no harm.

### What else was tried, and held
- 1,000 random histories against a separate exact model, with split writes, live rotations, copies,
  steps back, `--average`, `--learn-aging`, and `--since` within a nanosecond of a sample. The starts,
  baselines, agings, verdicts and final deadlines all agreed.
- The largest timestamps, offsets, corrections, budget and aging, and odd times and durations.
- CR LF, tabs, NULs, a byte-order mark, torn lines, and odd spellings of numbers.
- Names that aren't UTF-8, and pipes, sockets, links and folders under the logs' names.
- The folder moved, replaced, and reached through a link that was then pointed elsewhere.
- Running out of file descriptors, and a reader of its log that stalls. Nothing was lost.
- Four days at 16 samples a second. Memory peaked at 64 MB with `--average 12h`, and 121 MB with
  `--learn-aging`, about as README.md says.

Files without read permission weren't tried, since the review ran as root.

## 2027-01-07, at 8d520f4
This second review looked where the first didn't, at the same code. It found two more bugs. Both
need the watchdog to fall two or more rotations behind, for which the scripts stop it. The first
review's bug is still open. Times and values are written as above.

### Bug 1: a rotated file goes unread if it gets the name and the inode of one that was removed
This daemon keeps three files, and begins each with a blank line. Run it on a file system that uses
a freed inode again, such as ext4.
```sh
s() { echo "$((4102444800 + $1))000000000 $2 0 ${3:-4000}" >> $logs/servo.log; }
rotate() {
  mv $logs/servo.log $logs/servo-$1.log; rm -f $logs/servo-$(($1 % 3 + 1)).log
  echo > $logs/servo.log
}
logs=$(mktemp -d); echo > $logs/servo.log
s 0 locked; rotate 2; s 1 locked; rotate 3; s 2 locked
tmp/main $logs --budget 1000 --aging 0 & sleep 1; kill -STOP $!
rotate 1; s 3 locked; s 4 holdover 4002; rotate 2; s 5 holdover 4002
kill -CONT $!; sleep 2; kill $!
```
**The right answer** is a start of `00:00:03Z` and a deadline of `00:08:24Z`, which it gives without
the blank lines. Rule 2 asks for every sample "however the files rotate". NOTES.md says that blank
lines are ignored, and that the numbers may start over "even onto names that are still in the
folder".

**The program** never read servo-2.log, and gave no warning. It dated the holdover `00:00:02Z`, and
gave a deadline that's too late, `00:08:25Z`. Only at the next rotation did it warn that a file was
missing, though that file had been in the folder. A heading such as `# servo log v1` did the same.

It also happens with no blank line and with rising numbers, if the name was once a skipped file's:

1. servo-1.log has a lock at 0, and servo.log one at 1. Start the watchdog.
2. Copy servo.log to servo-3.log, which is skipped as late. Stop the watchdog with `kill -STOP`.
3. Rotate to servo-2.log, and remove the copy.
4. Log a lock at 2, holdover at 3 (5000) and a lock at 6. Rotate to servo-3.log, and log a lock at 7.
5. Let the watchdog go on. It should log a holdover from 2 to 6 as `exceeded`. It logged nothing.

### Bug 2: once `servo.log` has been replaced, a gap in the numbers can get no warning
```sh
s() { echo "$((4102444800 + $1))000000000 $2 0 ${3:-4000}" >> $logs/servo.log; }
rotate() { mv $logs/servo.log $logs/servo-$1.log; }
logs=$(mktemp -d); s 0 locked; rotate 1; s 1 locked
tmp/main $logs --budget 1000 --aging 0 & sleep 1
cp $logs/servo.log $logs/new; mv $logs/new $logs/servo.log; sleep 1; kill -STOP $!
rotate 2; s 2 locked; s 3 holdover 5000; s 6 locked; rotate 3; s 7 locked; rotate 4; s 8 locked
gzip $logs/servo-2.log $logs/servo-3.log
kill -CONT $!; sleep 2; kill $!
```
**The right answer** is `files are missing` before servo-4.log, with a count of 1, which it gives
without the `cp` and `mv`. NOTES.md says that "a gap in the files' numbers gets a warning when the
next numbered file is seen", and servo-3.log was never read.

**The program** logged only the earlier warning of a copy. So a holdover that exceeded its budget
was lost, with no sign that anything was. Removing servo.log, and letting the daemon start another,
did the same with no warning at all.

### For the owner to decide
These follow on from the first review's list. Each was seen, and could hurt a user.

11. **An alert that can't be written is never given again.** Writes to standard error failed for a
    moment, as on a full disk, just as a holdover began. Its start, deadline and near alert were
    lost. Nothing more was said until the lock, which came with a note that 3 lines weren't written.
12. **One old file that can't be read holds up everything at a start.** With servo-1.log at mode 000,
    a holdover in servo.log that was near its deadline got no alert until the mode was mended. There
    was one error about the file.
13. **Samples that reach a rotated file late are dropped with no warning,** once the next file has
    been started on. Two locks that were flushed late left a holdover dated 2 s early, and a restart
    dated it rightly. An empty numbered file after it also ended the reading, and hid a holdover.
14. **A clock that sticks gets no warning, and the holdover can end as `kept`.** Five seconds of
    straying by 400 ppb (2000 ns), all dated 1, and then a lock dated 2, gave "the deadline has
    passed" and then `kept`.
15. **A folder that's mirrored by copying and renaming, as rsync does, loses the end of a file.** The
    rotated file arrives before the new servo.log, and is skipped as late, with a warning. The locks
    since the last copy went unread, and the holdover after them was dated 2 s early.
16. **Taking a wild line out of servo.log, as README.md advises, can blind the watchdog.** `sed -i`
    replaces the file, so a daemon that holds it open goes on writing to the old one. The next
    holdover got only the warning of silence.
17. **A line that's split by a rotation can become a false lock.** Its second half still had four
    fields, so the holdover after it was dated `1970-01-06T03:33:21Z`. There were warnings of a
    skipped line and a step back.

### What else was tried, and held
- Permissions, by running without the capabilities that let root ignore them: files and folders
  that can't be read at the start or later, a rotated file that's closed off while it's being read,
  and a `lost+found`. Nothing was lost once they could be read.
- 600 random histories with stalls, an unreadable folder, rotation by hard link, and files that were
  empty, touched or removed. Each holdover that was left came once and in order, and the counts of
  missing files were exact.
- Its log sent to a pipe, a non-blocking pipe, a socket and a terminal that weren't read for 75 s,
  with up to 34,562 lines waiting. None was lost. It also runs with the log closed, or on /dev/full.
- 120,000 rotations and 400,000 live samples. No descriptors leaked, and memory grew only by about
  60 bytes a file. A week's backlog at 16 samples a second took about 2 s.
- A file given as the folder, subfolders that come and go at full speed, signals, odd spellings of
  the budget and the aging, a leap second in `--since`, and README.md's example.

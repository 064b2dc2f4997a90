# Notes

## Rules that must always hold
1. A holdover is dated from the last locked sample before it, never from when a file changed or was
   read.
2. Every sample is read once, in sequence order, however the files rotate. A rotated file is read or
   gets a warning, whatever had its name before. The order is that of the files' numbers and then of
   their lines, and not of the timestamps, because a timing daemon may step its clock.
3. The deadline is the last whole second at which the modeled time error is within budget. Whatever
   the options, the alerts and the verdict go by that same model.
4. I'm alerted when the deadline is near, even if the daemon has stopped logging. An early alert
   doesn't cost me the one for a deadline that moved away for a whole notice and then came near. Nor
   does a log that fails for a while cost me an alert that's still up.
5. A return to lock ends the holdover and clears its alert, and nothing else does. A copy that's
   recognized never does either, or redates the holdover, by the samples that it repeats.
6. A holdover in which the timestamps went back never ends as `kept`.
7. A holdover's baseline comes from just the locked samples in its window, each once, and no later
   sample changes it or its aging.
8. Learning the aging never gives me a later deadline than my own estimate would.
9. Memory may grow with how far back the windows reach, but not with the length of the logs. Long
   windows don't make a backlog, or a servo that flaps, much slower.
10. A look at the folder reads only what's new and a few bytes besides, and opens no rotated file
    that hasn't changed.

## Other rules
### Holdovers and alerts
- Deadlines and alerts are only for a holdover that's still on once the watchdog has caught up.
- The deadline is `none` if the budget lasts until timestamps run out in 2262.
- The timestamps went back in a holdover if one of its samples, or the lock that ends it, is dated
  before the sample read just before.
- Starting the alerts afresh logs nothing, and a deadline of `none` counts as far off. The notice is
  counted from when the last alert was first raised, even if it couldn't be written then. If the
  checks' time goes back behind that, it's counted from there. What the deadline does between two
  checks isn't seen.
- A clock that's stepped back or stuck doesn't hold up the alerts, though they may come up to a
  second late. After a step back the deadline stays on the clock from before the step, and a restart
  forgets the time since the step.
- Each holdover is judged old or not once, as it starts. So after a step back, an old one can follow
  one that isn't, and a `--since` in the future also leaves out holdovers that are yet to come.
- `--since` also takes RFC 3339's other spellings, such as an offset from UTC. A time with no zone,
  or with more than nine decimals, is a wrong command line.
- Silence isn't a holdover.

### Windows
- A skipped sample isn't a step back. Locks that share a timestamp each count.
- A step back in a holdover, even at its first sample, leaves that holdover's windows alone. It only
  cuts short those of later holdovers.

### Lines and files
- A line of 64 KiB or more is skipped with a warning, and so is half a line at the end of a rotated
  file. Blank lines are ignored. A correction can be at most a billion ppb.
- Other names, links and subfolders are ignored.
- A file is out of sequence if it turns up after a later one has been started on, which includes the
  `servo.log` being read. The numbers may start over, if the file being read is the one that gets
  the lower number, even onto names that are still in the folder.
- A rotated file that's changed afterwards counts as a new one, unless it was only touched or added
  to. One that had no sample counts as new even if it's added to, so an empty file that's filled too
  late is skipped as out of sequence. The exceptions are the file that was read just before, and a
  skipped one while `servo.log` is still being read.
- Rotation has to be by renaming. A copy under a numbered name is skipped as out of sequence while
  `servo.log` is being read. At other times its number counts like any other.
- Later files don't wait for one that can't be read if it would only have been skipped. While they
  do wait, alerts go on from the samples before it, so they may be for a holdover that a later file
  ends.

# Notes

## Open questions
- **What do the logs look like?** The daemon is invented, so the line format and the file names are
  ours (README.md has them). A sample has no sequence number, so "sequence order" is taken to mean
  the order of the files' numbers, and then of their lines. Timestamps don't decide it, because a
  timing daemon may step its clock.
- **How does the last locked frequency enter the model?** It's taken as the correction that the
  oscillator needed, so error grows by how far the servo strays from it, and not by its size. With
  `--average`, the baseline takes its place. The starting offset, that straying and the aging are
  added as if all pushed the same way.
- **Which whole seconds?** Those of the timestamps' clock, and not seconds counted from the start.

## Rules that must always hold
1. A holdover is dated from the last locked sample before it, never from when a file changed or was
   read.
2. Every sample is read once, in sequence order, however the files rotate.
3. The deadline is the last whole second at which the modeled time error is within budget.
4. I'm alerted when the deadline is near, even if the daemon has stopped logging.
5. A return to lock ends the holdover and clears its alert, and nothing else does.
6. A copy that's recognized never ends a holdover, redates it or clears its alert by the samples
   that it repeats.
7. An early alert doesn't cost me the alert for a deadline that moved away for a whole notice and
   then came near.
8. A holdover in which the timestamps went back never ends as `kept`.
9. A holdover's baseline comes from just the locked samples in its window, each once, and no later
   sample changes it or its aging.
10. Learning the aging never gives me a later deadline than my own estimate would.
11. With `--average` and `--learn-aging`, the deadline is still the last whole second within budget,
    and the alerts and the verdict go by that same model.
12. Memory may grow with how far back the windows reach, but not with the length of the logs. Long
    windows don't make a backlog, or a servo that flaps, much slower.
13. A holdover that isn't old gets just the messages that it would get without `--since`, with the
    same values. Without `--since`, no holdover is old.
14. A log that fails for a while doesn't cost me an alert that's still up.
15. A rotated file is read or gets a warning, whatever had its name before.
16. Following a large file, or many files, takes little work: a look reads only what's new and a few
    bytes besides, and opens no rotated file that hasn't changed.

## Other rules
- A copy's repeats are skipped beyond their dates, as README.md says, since after a step back its
  old lock is dated later than the last sample read. Dates alone decide for a copy of an older file
  while the servo is locked, which can't be told from a log whose backup was read out of turn.
- A window goes by the samples that were read. A skipped one isn't in it, and isn't a step back.
  Locks that share a timestamp each count, and a repeated timestamp isn't a step back either.
- A step back in a holdover, even at its first sample, leaves that holdover's windows alone. It only
  cuts short those of later holdovers.
- `unlocked` counts as holdover, since the time error grows until there's a lock. Only a locked
  sample's phase offset is used.
- Nothing is saved. Each run reads all the logs in the folder, so it logs their past holdovers
  again, unless `--since` makes them old. Deadlines and alerts are only for a holdover that's still
  on once it has caught up.
- Each holdover is judged old or not once, as it starts. So after a step back, an old one can follow
  one that isn't, and a TIME in the future also leaves out holdovers that are yet to come.
- `--since` also takes RFC 3339's other spellings, such as an offset from UTC. A time with no zone,
  or with more than nine decimals, is a wrong command line.
- If no locked sample comes before a holdover, its start is `unknown`, and an alert is raised at once.
- The deadline is logged at first, and whenever it moves. It's `none` if the budget lasts until
  timestamps run out in 2262, and `over budget from the start` if the last locked offset was.
- A holdover has two alerts: that the deadline is near, and that it has passed. Neither is repeated
  until they start afresh, which they do at any check that finds the deadline `none` or further off
  than the notice, a whole notice or more after the last alert. That logs nothing, and the alert
  stays up. If the checks' time goes back behind that alert, the notice is counted from there.
  Checks are up to a second apart, and what the deadline does between two of them isn't seen.
- An alert that couldn't be written comes even if its deadline has since moved away, as the near one
  with the new deadline. The alerts still start afresh by when it was first raised.
- Alerts go by the host's clock, or by a sample's timestamp plus the time since it was read if
  that's later. Every sample from the last locked one on counts, so a clock that's stepped back or
  stuck doesn't hold them up. They may come up to a second late.
- A timestamp that goes back gets a warning, and its sample still counts. In a holdover, its
  correction takes effect from the latest time before the step, and the time that the clock repeats
  adds no error. The deadline stays on the clock from before the step, and a restart forgets the
  time since the step.
- A holdover ends with its budget `exceeded` if the modeled error was over it at the lock, or at the
  holdover's highest timestamp. Otherwise it's `kept`, or `unknown` if the start is, or if one of
  its samples or the lock that ends it is dated before the sample read just before.
- Silence gets a warning, but isn't a holdover. A copy's skipped samples don't end it.
- A line that isn't a sample is skipped with a warning. So is one of 64 KiB or more, and half a line
  at the end of a rotated file. Blank lines are ignored. A correction can be at most a billion ppb.
- Other names, links and subfolders are ignored.
- A file that turns up after a later one has been started on, which includes the `servo.log` being
  read, is skipped with a warning. The numbers may start over, if the file being read is the one
  that gets the lower number, even onto names that are still in the folder.
- A rotated file that's changed afterwards counts as a new one, unless it was only touched or added
  to. One that had no sample counts as new even if it's added to, so an empty file that's filled too
  late is skipped as out of sequence. The exceptions are the file that was read just before, and a
  skipped one while `servo.log` is still being read.
- Rotation has to be by renaming. A copy under a numbered name is skipped like a late file while
  `servo.log` is being read. At other times its number counts like any other.
- A file or folder that can't be read is logged as an error, and tried again each second. Later
  files wait for it, unless it would only have been skipped. Alerts go on meanwhile, from the
  samples before it, so they may be for a holdover that a later file ends.

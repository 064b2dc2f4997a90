# Notes

## Open questions
- **What do the logs look like?** The daemon is invented, so the line format and the file names are
  ours (README.md has them). A sample has no sequence number, so "sequence order" is taken to mean
  the order of the files' numbers, and then of their lines. Timestamps don't decide it, because a
  timing daemon may step its clock.
- **Where does the aging estimate come from?** The logs don't carry one, so the operator gives it.
  It isn't fitted to the locked samples, where a few hours of temperature drift would swamp it.
- **How does the last locked frequency enter the model?** It's taken as the correction that the
  oscillator needed, so error grows by how far the servo strays from it, and not by its size. The
  starting offset, that straying and the aging are added as if all pushed the same way.
- **Which whole seconds?** Those of the timestamps' clock, and not seconds counted from the start.

## Rules that must always hold
1. A holdover is dated from the last locked sample before it, never from when a file changed or was
   read.
2. Every sample is read once, in sequence order, however the files rotate.
3. The deadline is the last whole second at which the modeled time error is within budget.
4. I'm alerted when the deadline is near, even if the daemon has stopped logging.
5. A return to lock ends the holdover and clears its alert, and nothing else does.

# Notes

## Rules that must always hold
A point's *target* is its new channel, or its old one in a roll-back.

1. No move puts a point where it overlaps any channel that an interfering neighbor is on, or may be
   on. A neighbor's bad entry frees none of its channels, and adds any that it names. A channel that
   doesn't fit its point overlaps every channel. Without `radios`, only equal channels overlap.
2. A point whose move isn't confirmed counts as being on both channels, even after a crash or on
   the next night. Only a survey settles a move, and never by a bad entry.
3. No move takes away a room's last working point, unless staff have allowed that for the room. A
   point covers no room while its move is unconfirmed or its entry is bad.
4. Guests' devices are nudged elsewhere before their point is retuned, if there's anywhere to go.
5. A point is parked only to break a circular wait, and only if there's a way on to its target.
   A planned park may go ahead after its circular wait is broken, but only if planning afresh would
   leave more points parked or unmoved.
6. No retune is sent once the window has closed.
7. The report lists every point once, and calls it completed only if it's confirmed on its target.
   The exit code is 0 only if every point is.
8. An entry for a point outside the site file changes no move, no report and no exit code.
9. No point is sent to a channel that it doesn't support, even by a step saved on an earlier night.
10. `--roll-back` holds for one run. Without it, every point's target is its new channel, whatever
    ran before. Both directions accept the same files.
11. A retune that no survey has shown as accepted is canceled after 10 s, and every 10 s from then
    on, whether surveys work, fail or hang. A slow survey may delay each cancel by up to 15 s.
12. If `plan` completes every point, so does a roll-back from the new plan, given enough time and no
    failures, apart from the two exceptions in README.md.

## Other rules that a user would notice
### The site file
- A `radios` or a `channels` that's null is refused, and doesn't count as left out.
- A refusal for a field's name, type or range names the point only if the file has `radios`. It
  gives a path such as `old_plan.lobby`, in which a name of over about 100 bytes is cut short.

### Surveys
- A point that's down, or that drops off the controller's list, keeps its channel and isn't moved.
  It doesn't freeze its neighbors, unless that channel doesn't fit it.
- An entry is current if its revision is no lower than that of any sound one before it in the run.
  A bad entry's `revision` isn't used. A point whose revision goes back counts as down until it
  catches up, or until the next run. If it's listed on another channel meanwhile, it holds that one
  too, and is reported as unconfirmed.
- An entry that stays bad isn't logged again, even if what's wrong changes or a survey fails. It's
  logged again if it was sound or missing in between.
- If several entries are bad or missing at the start, the message names the first in the site file.

### Moves
- An allowed outage isn't a last resort: that room's points may all move at once. Their devices then
  have nowhere to go and aren't nudged, even if moving in turn would have kept them connected.
- A point that's found on a channel that fits it, but that it doesn't support, overlaps as usual.
- A point on a channel that doesn't fit it isn't parked just to free its neighbors. It has to be on
  a circular wait, like any other.
- A point doesn't start moving while a point that shares a room with it is nudging its devices away.
- After more than a minute with no survey, moves that haven't been sent start again from the nudge.
- A retune is canceled before its 10 s are up if a survey shows that it's no longer safe.
- After a failed nudge or retune, a point rests for 10 s, and for twice as long after each further
  failure, up to about 43 minutes. It's tried until the window closes. A parked point whose way on
  keeps failing stays on its spare, and a later night carries on.
- A try that's dropped before its retune neither counts as a failure nor clears the count, unless
  its nudge failed. A failed retune counts once a survey has settled it.

### Rolling back
- Of two rivals, the first that's free to go back does, unless it has to give way. It gives way to
  one that may be parked, or that such a one waits for, even while that's held up, as by being a
  room's only point. Then neither goes back. It doesn't give way if an unsupported channel or a
  completed neighbor rules out the parked one's return.
- A roll-back first tries to park the same points on the same spares as a night forward, so its
  moves may differ from those of a site file with the two plans exchanged. For the points that this
  leaves, it retraces the moves that `plan` shows, whatever the night really did.

### Starting and ending
- An earlier run's retunes are canceled at the start. With an `--until` that has passed, `run` does
  just that and reports. A run that can't get a usable first survey cancels them all, every 10 s and
  before it exits with 3.
- `run` ends before the window closes if nothing is left to do. It stays while points are unfinished
  and any point is down or failing, or while the controller is out of reach.
- A signal that comes before the first survey ends the run at once, with no report.

### The journal
- If the journal can't be saved, no more retunes are sent, and the run reports and ends.
- A journal that's damaged, or has an unconfirmed move of a point that's not in the site file, stops
  a run from starting. Staff check that point, and then remove its entry from journal.json.
- Once a roll-back has saved its steps, a build from before `--roll-back` refuses the journal.

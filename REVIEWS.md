# Reviews

## 2027-01-08, at 7acd73a

### What I tried
- `plan`, both ways, on 30,000 drawn sites with and without radios, checking every move and the
  promises about spares. Then 80,000 roll-backs with eight spares, where old channels may overlap.
  Hotels of 10,000 points took at most 4 s, even with too few spares.
- `run` over HTTP on 1,600 drawn sites, killed partway and then run in both directions. A driver of
  my own did the like for 200,000 without HTTP, with points going down and calls getting lost.
- Odd JSON in surveys, odd names, extreme dates, calls that take 9 s with up to 1,000 at once,
  signals, two runs through a link, a journal cut short, and a state folder removed during a run.

None of those gave an unsafe move, a false "completed" or a panic.

### Bugs
Both are in rolling back to an old plan in which neighbors overlap, and both use this site:

    {"old_plan": {"a": 40, "b": 48, "c": 40, "d": 48},
     "new_plan": {"a": 36, "b": 36, "c": 48, "d": 40},
     "interference": {"a": ["c", "d"], "b": ["c", "d"], "c": ["d"]},
     "coverage": {"a": [], "b": [], "c": [], "d": []},
     "spare_channels": [100, 104, 108, 112, 149, 153, 157, 161]}

**1. A roll-back gives up on points that can safely go back, though spares are plentiful.**
- Input: run the site to its end, and then `run --roll-back`. `plan --roll-back` does the same.
- Right answer: park c, move d to 48 and c to 40, and leave a and b. The ticket sends every point
  back. c and d wait only for each other, and would then overlap nobody.
- What it did: it sent nothing, exited with 1, and reported all four unmoved, c and d because "no
  spare channel was found to break its circular wait". With `"c": ["d"]` first in `interference`,
  which is the same hotel, `plan --roll-back` gives the right answer.
- It can cost most of a hotel. A drawn one had 200 points, eight unused spares and just one
  overlapping pair. Over 40 orders of its `interference`, `plan --roll-back` left 1 point unmoved
  in 19, and **159** in the other 21. That's rare: 16 of 4,000 drawn hotels of that size lost points
  needlessly. README.md's promise about spares leaves out such old plans, but "Rolling back" names
  only the points that can't go back, and those that wait for them, as staying.

**2. The report blames the spares when the old plan's overlap is the cause.**
- Input: the same, with `"old_plan": {"a": 44, "b": 48, "c": 44, "d": 36}`.
- Right answer: a reason that points to a and c, which are neighbors and both want 44. README.md and
  NOTES.md both promise, of this case, that "the report says why".
- What it did: it said of a and d that "no spare channel was found to break its circular wait", of c
  that d is in the way, and of b that c is. All eight spares are free, and more can't help. Nothing
  links a with c, so staff are sent to look for spares in the middle of a roll-back.

### Gaps for the owner to decide
README.md or NOTES.md names each of these. I saw each happen, and each could hurt.

1. **Dead points block the roll-back too.** Ten points with no neighbors or rooms go from 36 to 40.
   Two arrive, and eight never come back. On the next run those eight still fill `--at-once`, so
   `run --roll-back` sent and logged nothing for its whole window, and then said of the two healthy
   points that "the window closed". `--at-once 9` brought both back, but nothing tells staff so.
2. **A roll-back can leave a point on a spare for good.** a and b swap 36 and 40, and a's neighbor c
   stays on 36. Once a is parked, it can't go back, though that's where it began. This is the open
   question in NOTES.md. Those that wait stay too: five changed old channels held back 749 of 1,000.
3. **A point gives way to one that can't move.** a is parked and is a room's only point, and its
   neighbor b shares its old channel. Without `--allow-outage`, neither goes back.
4. **Turning round partway can strand a parked point.** With one spare, that happened in two of the
   driver's hotels, though `plan --roll-back` completed both.
5. **A clash with an unlisted point ends with exit code 0.** b drops off the list, and someone else
   retunes it from 44 to 40. Its neighbor a is sent to 40, and b is reported as completed on 44 and
   out of service. The owner has already settled that an unlisted point doesn't freeze a neighbor.
6. **Exit code 0 doesn't mean that rooms are covered.** A room's other point fails just as a retune
   arrives, and the room goes dark. A roll-back also exits with 0 if every point is down on its old
   channel. Only the report's "it's out of service" shows either.
7. **A revision that's reset by a retune leaves the move unconfirmed for good.** The point serves on
   its new channel, but a roll-back only sends cancels, which are refused. No message names the
   revision or the journal, which staff have to edit.
8. **Without `radios`, any spare is used.** Two points that swap 1 and 6 have one parked on 149.

# Reviews

Bugs 1 to 4 and gap 9 have been fixed. The owner has decided that the other gaps stay as they are.

## 2027-01-08, at 7acd73a

### What I tried
- `plan`, both ways, on 30,000 drawn sites with and without radios, checking every move and the
  promises about spares. Then 80,000 roll-backs with eight spares, where old channels may overlap.
  Hotels of 10,000 points took at most 4 s, even with too few spares.
- `run` over HTTP on 1,600 drawn sites, killed partway and then run in both directions. A driver of
  my own did the like for 200,000 without HTTP, with points going down and calls getting lost.
- Odd JSON in surveys, odd names, extreme dates, calls that take 9 s with up to 1,000 at once,
  signals, two runs through a link, a journal cut short, and a state folder removed during a run.

None of those gave an unsafe move, a false "completed" or a panic.

### Bugs
Both are in rolling back to an old plan in which neighbors overlap, and both use this site:

    {"old_plan": {"a": 40, "b": 48, "c": 40, "d": 48},
     "new_plan": {"a": 36, "b": 36, "c": 48, "d": 40},
     "interference": {"a": ["c", "d"], "b": ["c", "d"], "c": ["d"]},
     "coverage": {"a": [], "b": [], "c": [], "d": []},
     "spare_channels": [100, 104, 108, 112, 149, 153, 157, 161]}

**1. A roll-back gives up on points that can safely go back, though spares are plentiful.**
- Input: run the site to its end, and then `run --roll-back`. `plan --roll-back` does the same.
- Right answer: park c, move d to 48 and c to 40, and leave a and b. The ticket sends every point
  back. c and d wait only for each other, and would then overlap nobody.
- What it did: it sent nothing, exited with 1, and reported all four unmoved, c and d because "no
  spare channel was found to break its circular wait". With `"c": ["d"]` first in `interference`,
  which is the same hotel, `plan --roll-back` gives the right answer.
- It can cost most of a hotel. A drawn one had 200 points, eight unused spares and just one
  overlapping pair. Over 40 orders of its `interference`, `plan --roll-back` left 1 point unmoved
  in 19, and **159** in the other 21. That's rare: 16 of 4,000 drawn hotels of that size lost points
  needlessly. README.md's promise about spares leaves out such old plans, but "Rolling back" names
  only the points that can't go back, and those that wait for them, as staying.

**2. The report blames the spares when the old plan's overlap is the cause.**
- Input: the same, with `"old_plan": {"a": 44, "b": 48, "c": 44, "d": 36}`.
- Right answer: a reason that points to a and c, which are neighbors and both want 44. README.md and
  NOTES.md both promise, of this case, that "the report says why".
- What it did: it said of a and d that "no spare channel was found to break its circular wait", of c
  that d is in the way, and of b that c is. All eight spares are free, and more can't help. Nothing
  links a with c, so staff are sent to look for spares in the middle of a roll-back.

### Gaps for the owner to decide
README.md or NOTES.md names each of these. I saw each happen, and each could hurt.

1. **Dead points block the roll-back too.** Ten points with no neighbors or rooms go from 36 to 40.
   Two arrive, and eight never come back. On the next run those eight still fill `--at-once`, so
   `run --roll-back` sent and logged nothing for its whole window, and then said of the two healthy
   points that "the window closed". `--at-once 9` brought both back, but nothing tells staff so.
2. **A roll-back can leave a point on a spare for good.** a and b swap 36 and 40, and a's neighbor c
   stays on 36. Once a is parked, it can't go back, though that's where it began. This is the open
   question in NOTES.md. Those that wait stay too: five changed old channels held back 749 of 1,000.
3. **A point gives way to one that can't move.** a is parked and is a room's only point, and its
   neighbor b shares its old channel. Without `--allow-outage`, neither goes back.
4. **Turning round partway can strand a parked point.** With one spare, that happened in two of the
   driver's hotels, though `plan --roll-back` completed both.
5. **A clash with an unlisted point ends with exit code 0.** b drops off the list, and someone else
   retunes it from 44 to 40. Its neighbor a is sent to 40, and b is reported as completed on 44 and
   out of service. The owner has already settled that an unlisted point doesn't freeze a neighbor.
6. **Exit code 0 doesn't mean that rooms are covered.** A room's other point fails just as a retune
   arrives, and the room goes dark. A roll-back also exits with 0 if every point is down on its old
   channel. Only the report's "it's out of service" shows either.
7. **A revision that's reset by a retune leaves the move unconfirmed for good.** The point serves on
   its new channel, but a roll-back only sends cancels, which are refused. No message names the
   revision or the journal, which staff have to edit.
8. **Without `radios`, any spare is used.** Two points that swap 1 and 6 have one parked on 149.

## 2027-01-08, second review, at 12f8413

### What I tried
- The controller's side of `run`: an address with a path, kept-alive connections, redirects, 401 and
  403, surveys of 10 MB or that take 9 s, and odd JSON in fields that the API doesn't name.
- The process's side: `nohup`, a closed, full or stalled standard error, a closed standard output, a
  freeze while retunes go out, odd room names, and options that are repeated or out of range.
- A driver of my own, without HTTP, on 13,000 drawn hotels of up to 192 points. It had retunes that
  take ten minutes or get lost, short nights, and a new plan that's edited between nights. No move
  clashed, no park was needless, and no last night did worse than `plan`.
- `plan`, and then `plan --roll-back`, on 20,000 drawn hotels whose old plans don't overlap.

None of those gave a panic. I didn't retry the two bugs above, since the code hasn't changed.

### Bugs
Both are small, and both use this site:

    {"old_plan": {"a": 36, "b": 44}, "new_plan": {"a": 40, "b": 44},
     "interference": {}, "coverage": {"a": ["101"], "b": ["101"]}}

**3. A lost retune is never canceled while surveys fail, so it can land after the window.**
- Input: run with a window of three minutes. The controller holds a's retune without answering. From
  then on `GET /points` gives 503, or takes 12 s, as on a controller that's overloaded.
  `POST /cancel` still works.
- Right answer: a cancel after 10 s. NOTES.md says "A retune that hasn't been accepted after 10 s is
  canceled", with no exception, and README.md relies on that to keep it from arriving later.
- What it did: it sent no cancel in the three minutes, reported a as unconfirmed, and exited with 1.
  The held retune was then delivered, and accepted, with the window closed and nothing watching room
  101. With surveys working, it was canceled after 10 s, and refused on delivery.

**4. The report blames the window for a point whose every retune was refused.**
- Input: the controller answers every retune with 400, and a's devices ignore their nudges. Run with
  a window of 270 s.
- Right answer: "its moves keep failing", which is what windows of 240 s and 300 s both give. Three
  retunes had been refused, and more time can't help.
- What it did: `a: channel 36 (wants 40, but the window closed)`, as for a healthy point that just
  needs another night. Only the log shows the refusals.

### Gaps for the owner to decide
README.md or NOTES.md names each of these, or the rule behind it. I saw each happen.

9. **A finished night can't always be undone, even if the old plan is sound.** With the site below,
   `run` completes all six points. `run --roll-back` then moves none, as "no spare channel was
   found", though the night's eight moves in reverse would do it. With few spares or mixed widths,
   that happened in 94 of 2,627 drawn hotels of 100 or 200 points whose `plan` completed, and left
   up to 166 of 200 unmoved. Only `plan --roll-back` warns of it, and `plan` doesn't.

       {"old_plan": {"a": 36, "b": 44, "c": 36, "d": 40, "e": 44, "f": 40},
        "new_plan": {"a": 40, "b": 36, "c": 44, "d": 44, "e": 40, "f": 36},
        "interference": {"a": ["b", "d"], "b": ["c", "d"], "c": ["e", "f"], "d": ["e"], "e": ["f"]},
        "coverage": {"a": [], "b": [], "c": [], "d": [], "e": [], "f": []}, "spare_channels": [48]}

10. **One unlisted point stops a whole roll-back.** A point drops off the controller's list during
    its retune. `run --roll-back` then exits with 3, and moves nobody. With that point taken out of
    the site file, it exits with 2, until staff edit the journal too.
11. **A freeze sends retunes after the window has closed.** I stopped the process with SIGSTOP just
    as eight retunes were going out, and resumed it 10 s after `--until`. In each of six tries, two
    to five went out then, on a survey that was over a minute old. With `--at-once 200`, 61 did.
12. **A mistyped `--state` can give a false "completed".** A run is killed with a retune on its way.
    A roll-back with another folder creates it without a word, calls every point completed and exits
    with 0, and the retune is then accepted. README.md's examples use a relative path, so starting
    from another directory is enough.
13. **A spare that the controller refuses is tried again, and no other is.** a and b swap channels,
    with spares 149 and 153, and retunes to 149 are refused. All four tries parked a on 149, and
    both points stayed unmoved. The report says that a's moves keep failing, and names no spare.
14. **A controller that resets its revisions idles the rest of the night.** With a parked and no
    retune on its way, all revisions go from 7 to 0. Nothing more moved, the report called both
    healthy points "out of service", and the log never mentioned revisions. A new run finished.
15. **An allowed outage skips the nudge.** A room's two points were retuned together with no nudge,
    though moving them in turn would have kept its guests connected.

# Hotel Wireless Channel Shuffle

This program moves a hotel's wireless access points to a new channel plan overnight. That takes
care, since many points want a channel that a neighbor is still on. Going by what the wireless
controller reports, the program never moves a point onto a neighbor's channel, and never takes away
a room's last working point unless staff allow it.

It nudges guests' devices to other points, and retunes several points at once. Where points wait for
each other in a circle, it *parks* one on a spare channel to let the others through. When the
night's window closes, it reports where every point is. Run it again the next night, and it carries
on. It can also roll the hotel back to the old plan.

## Try a night

Build the program, and ask for its plan for the demo hotel. `plan` shows the moves and the report to
expect, and touches nothing.

    stet build
    tmp/main plan demo/hotel.json

`run` makes the moves. This starts a pretend controller, which stops by itself after ten minutes,
and runs a night against it. It needs Python 3 and GNU `date`, and takes under a minute.

    python3 demo/controller.py demo/hotel.json 8471 &
    export CONTROLLER_URL=http://127.0.0.1:8471 CONTROLLER_TOKEN=demo
    state=$(mktemp -d)
    tmp/main run demo/hotel.json --state "$state" --until "$(date -d '+10 min' -Iseconds)"

Progress goes to standard error, and the report to standard output:

    completed: 5
      east: channel 5
      middle: channel 9
      west: channel 1
      lobby: channel 52
      bar: channel 100
    parked: 0
    unmoved: 1
      gym: channel 165 (wants 44, but it's the only working point for room fitness)
    unconfirmed: 0

Run it again with `--allow-outage fitness`, and the gym's point moves too.

## Run a night at your hotel

1. Write a site file, as below, and check it with `plan`.
2. Turn off the controller's own channel selection.
3. Set `CONTROLLER_URL` and `CONTROLLER_TOKEN`. The controller has to offer
   [this API](#the-controller).
4. Start `run`, with the end of the window and the hotel's state folder.

### The site file

The site file is JSON, like [demo/hotel.json](demo/hotel.json).

| Field | What it gives |
|-|-|
| `old_plan`, `new_plan` | They give each point's channel, and have to list every point. Neighbors may clash in the old plan, but not in the new. |
| `coverage` | It gives each point's rooms, and has to list every point. |
| `interference` | It gives each point's neighbors. A pair only has to be listed one way. |
| `spare_channels` | These are for parking. [Spares](#spares) says how many are enough. |
| `radios` | It gives each point's band and width, as in [Radios](#radios). **Without it, only equal channel numbers clash.** |

### Options

| Option | Meaning |
|-|-|
| `--until TIME` | The window closes at this time, such as `2027-01-08T05:00:00+01:00`. No retune is sent in its last minute. |
| `--state FOLDER` | This folder holds the *journal*, which remembers unconfirmed moves. It also keeps two runs apart. **Give the same absolute path for every run at a hotel.** |
| `--allow-outage ROOM` | Staff allow this room to lose all its points during a move. Repeat it for more rooms. `plan` takes it too. |
| `--roll-back` | Every point is sent back to its channel in `old_plan`. `plan` takes it too. |
| `--at-once N` | This many points may be moving at once. The default is 8. |
| `--nudge-wait 30s` | Nudged devices get this long to leave before their point is retuned anyway. |

Ctrl-C, SIGTERM or SIGHUP closes the window early: moves that were sent get about a minute to be
confirmed. A second signal reports at once, or as soon as the disk has answered.

### The report

A run starts from the channels that the controller reports, even where the old plan differs, and
then *surveys* the points every second. At the end, a point is *completed* if it's on its new
channel, *unmoved* if it's still on its old one, and *parked* if it's on neither. It's *unconfirmed*
if it may be on more than one, as when it hasn't come back from a retune. The report says why each
parked or unmoved point didn't get there.

The exit code is 0 if every point is completed, and 1 if some aren't. It's 2 if the program couldn't
start because of an option, a setting, a file or another run. It's 3 if the controller couldn't be
surveyed at the start, or if the journal or the report couldn't be written.

### Rolling back

Add `--roll-back`, with the same site file and the same state folder. This undoes the demo's night:

    tmp/main run demo/hotel.json --roll-back --state "$state" \
      --until "$(date -d '+10 min' -Iseconds)"

If you moved the gym's point, it needs `--allow-outage fitness` to go back too.

A roll-back can undo part of a night and bring parked points back, and it leaves alone those that
are on their old channels. `plan --roll-back` supposes that every point is on its new channel. The
option holds for one run, and a run in either direction may follow any other.

A point is then completed if it's on its old channel. Otherwise it's unmoved if it's on its new one,
and parked if it's on neither. The other options, the exit codes and the safety rules are the same,
so [some points may not be able to go back](#what-a-roll-back-can-undo).

## What staff should watch for

- **Points that never came back from a retune keep their places in `--at-once`,** so a fault that
  kills points stops the night after that many. They fill those places in later runs too, even a
  roll-back, which then moves nothing and says only "the window closed". To get past them, set
  `--at-once` higher than the number of unconfirmed points.
- **One point that the controller doesn't list keeps a run from starting,** even a roll-back. If it
  can't be brought back, take it out of the site file, and out of `unconfirmed` in the state
  folder's journal.json. Switch it off first, since nothing will then keep neighbors off its
  channel.
- **Another `--state` folder forgets a retune that's on its way.** A missing folder is created
  without a word, so a point can be called completed just before an earlier run's retune moves it.
  A relative path changes with the working directory, so use an absolute one.
- **A spare that the controller refuses is tried again, and no other is.** The report says that the
  point's moves keep failing, and only the log names the spare. Take it out of `spare_channels`, or
  out of that point's `channels`, and run again.
- **If the controller resets its revisions during a move, that move stays unconfirmed,** on later
  nights too. Check the point, and then take it out of `unconfirmed` in journal.json.
- **If it resets them between moves, the rest of the night is idle,** and healthy points are
  reported as out of service. Stop the run, and start another. In neither case does a message
  mention revisions.
- **Exit code 0 doesn't mean that every room is covered.** A completed point may be down, so look
  for "it's out of service" in the report. Check such a point's channel too. If someone else retunes
  a point that the controller has stopped listing, that isn't noticed, and a neighbor may be moved
  onto it.
- **A point may fail, or someone else may retune it, after the survey that a retune rests on.** That
  survey is at most 15 s old when the retune is queued. The next one gets the retune canceled, but
  by then it has usually arrived, so a room can go dark or two neighbors can clash.
- **Retunes can go out after the window has closed** if the program or its machine freezes for over
  a minute just as they're being sent. So stop a run with Ctrl-C, and don't suspend it.

## What's proved, and what's only tested

The proofs are about what the program knows of the hotel, from the site file, the journal and the
latest survey. They hold in both directions. They say nothing of a run that panics, and they trust
the controller to keep to its API.

Each rule is proved of the step that enforces it. **How the steps are joined is mostly just
tested.** That includes passing on `--allow-outage`, `--until`, the direction and the journal's
moves, storing the first survey, taking in each later one before moves are chosen, and reporting
from the last.

| Subject | What's proved | What's only tested |
|-|-|-|
| Clashes | A retune is only approved if its point supports the channel, and that overlaps none that a neighbor is on, leaving or moving to. | |
| Coverage | A retune is only approved if each of the point's rooms has another working point or an allowed outage. | The allowed outages are those on the command line. |
| Progress | Only the rules on clashes and coverage make a working point's move unsafe. | Safe moves are made, up to the limit at once. No planning is proved, including when to park and how many spares are enough. |
| Unconfirmed moves | A point with an unconfirmed move holds both channels, and covers no room, until it's seen serving at a later revision. A run that reads the journal gets the whole move back, or doesn't start. | The journal outlasts a crash, and two runs are kept apart. |
| Nudges | Devices are sent to just the working points that share a room with theirs. None of those starts a move during the nudge or its wait. A retune is only approved after its nudge has succeeded, or if there's nowhere to go. | Devices get their time to leave, and the nudge was recent. |
| Sending | A retune is only queued once it's in the journal, with over a minute of the window left. It isn't sent once the run has noted a signal. A nudge or a retune names the points and channel that it was given. | Signals are noted, and nothing is sent by another way. Requests have the right JSON and addresses. Lost retunes are canceled, with or without surveys. |
| The report | Each point is listed once, under the right heading, with just the channels that it may be on. The exit code is 0 only if the report has every point completed. | The report is printed as it should be, and gives the right reasons. |
| Rolling back | A run or a plan sets out for the old plan just if it has `--roll-back`. A point is then completed just if it's confirmed on its old channel. | The moves lead there, and a finished night can be undone. The right points go back among rivals. Each direction keeps its own saved steps. |
| The site file | An accepted file's points, channels, radios, neighbors and rooms are read exactly. Each old channel fits its point. Each new one is supported, and overlaps no neighbor's new one. | Good files are accepted, and other mistakes are refused with the right messages. |
| Radios | Channels fit, are supported and overlap just as [Radios](#radios) says. | |
| Surveys | A point is judged only by the entries under its name, and a bad entry doesn't spoil the others. An entry is bad just if it's repeated or doesn't fit the API. | A reply is split into the right entries, and the messages say what's wrong. |
| Missing, bad or outdated entries | A point with such an entry keeps its channels, and also holds any that were found in the entry. It covers no room, and its move isn't confirmed. | The channels that a bad entry names are found. |

The tests run the whole program on generated hotels, against a fake controller that checks the
rules, with lost and late calls, ailing points, kills, power cuts and a failing disk. They then
compare the exit code, and each point's heading and channels in the report, with where the points
really are. A script runs the built program on 2,000 points, forward and back, with `radios` and
without.

To check it all, run `stet prove --thorough`, and then `stet test --thorough --scripts`.

## The fine print

### Radios

`radios` is optional. If it's there, it lists every point:

    "radios": {"east": {"band": "2.4", "width": 20},
               "lobby": {"band": "5", "width": 80, "channels": [36, 52, 149]}}

**Without `radios`, only equal channel numbers clash, and any point may be sent to any spare.**
Nothing then stops a move next to a neighbor's 2.4 GHz channel or into its wide one, a new plan in
which neighbors overlap, or a park on a channel that the radio can't tune to.

| `band` | `width` | Channels that *fit* | Two points *overlap* if |
|-|-|-|-|
| `"2.4"` | 20 | 1 to 13 | their channels differ by less than 4 |
| `"5"` | 20, 40 or 80 | Every fourth in 36–64, 100–144 and 149–165, but 165 only at width 20 | their blocks share a channel |

Each 5 GHz range is cut, from its start, into blocks of one, two or four channels for the three
widths. A point takes up its channel's whole block, so on 44 at width 80 it takes up 36 to 48. The
two bands don't overlap.

A point *supports* its `channels`, or all that fit it if that's left out, and is never sent to any
other. Its old channel needn't be supported. A move has to land clear of every channel that a
neighbor is on or may be on, even a neighbor that the point overlaps already. The report still goes
by exact channel, so a point on 36 that wants 40 isn't completed, whatever its width.

If the controller or the journal puts a point on a channel that doesn't fit it, that isn't an error.
But none of its neighbors, in either band, can move until it has left. It moves as usual itself.

A file is refused, with exit code 2 and the point's name, if:

- `radios` leaves out a point, or names an unknown one.
- A radio has an unknown field, or its band or width is missing or isn't in the table.
- A channel in either plan, or in `channels`, doesn't fit its point.
- A point doesn't support its new channel.
- Neighbors overlap in the new plan.

### Spares

Each point parks only on the spares that it supports, and one that nobody supports is unused. At
2.4 GHz, neighbors on 1, 6 and 11 leave no room for a spare. The demo uses 1, 5 and 9, and parks on
13.

Of spares that neither plan uses, one is enough if the new plan just swaps or rotates channels, and
one fewer than the old plan has channels is enough for any plan. That supposes that every point can
move, and that no neighbors share a channel in the old plan.

With `radios`, count each band's channels and supported spares by themselves. The promise holds for
a band whose points have one width and support the same channels, if no two of its different planned
or spare channels overlap, whatever the other band has. Otherwise, or with fewer spares, the search
may miss an order that exists, so try `plan` first.

The same spares are enough to roll back a finished night, if every point can go back. With one fewer
than the old plan has channels, and none listed that a plan uses, they're also enough to change
direction partway, any number of times. Otherwise that can occasionally leave a point parked until
staff add a spare.

A point is parked only to break a circular wait, and only if there's a way on to the channel that it
wants. It's never parked where it overlaps a channel that a neighbor wants. A planned park may go
ahead after its circular wait is broken, but only if planning afresh would leave more points parked
or unmoved.

### The report's reasons

A parked or unmoved point whose last three finished tries in this run have failed gets "its moves
keep failing", and those that wait for it are told who's in the way. A point that only ran out of
time gets "the window closed", or "the controller couldn't be surveyed" if the last survey failed.

### What a roll-back can undo

**A finished night can be undone.** If `plan` completes every point, then so does `plan --roll-back`
with the same options, and so does a roll-back run from the new plan, given enough time and no
failures. The only exceptions are these, and `plan --roll-back` shows beforehand what they cost:

- Neighbors overlap in the old plan, or a point doesn't support its old channel.
- `plan` parks a point where it overlaps a neighbor's old channel. A roll-back can't repeat that
  park, since a point is never parked where a neighbor wants to be.

A point isn't sent back to a channel that it doesn't support, or to one that overlaps a neighbor's,
even if that's how the hotel was, and staff have no override. It stays where it is, even on a spare,
and so do the points that wait for it. The report says why, and the exit code is 1.

*Rivals* are neighbors whose old channels overlap. A point's *group* is itself and all that it waits
for, directly or not, when the roll-back ends. With the spares that are enough for any plan (see
[Spares](#spares)), enough time and no failures, a roll-back never leaves a point unmoved if its
whole group can move and holds no pair of rivals. But a point gives way to a rival that's parked, or
that a parked point waits for, and one that's stuck on a spare keeps its neighbors off that spare.
The choice between rivals may not be the one that brings back the most points.

No spare can break a circular wait whose group holds a pair of rivals, so the report names them, as
in "a and d overlap in the old plan". It gives the first pair, going by the order of `old_plan`.

### The controller

A controller with another API needs an adapter in front of it. Each call has
`Authorization: Bearer $CONTROLLER_TOKEN`, and bodies are JSON.

| Call | Meaning |
|-|-|
| `GET /points` | Returns `{"points": {"east": {"channel": 1, "is_serving": true, "devices": 3, "revision": 7}, …}}`. A point that's down has its last known channel. From when a retune is accepted until the point is back, it also has `"next_channel"`. |
| `POST /nudge` | `{"point": "east", "toward": ["middle"]}` asks the point's devices to roam to those points. |
| `POST /retune` | `{"point": "east", "channel": 6, "revision": 7}` changes the channel. |
| `POST /cancel` | `{"point": "east", "revision": 7}` only raises the revision. |

The controller has to refuse a retune or a cancel unless `revision` is the point's current one, and
raise the revision as it accepts one. That's how a retune that was lost is kept from arriving later.
One that no survey has shown as accepted is canceled every 10 s, even while surveys fail, though a
slow survey may delay a cancel by up to 15 s. Its point is unconfirmed until a survey settles it.

A reply that isn't JSON, or has no `points` object, is a failed survey. Entries for points outside
the site file are ignored, whatever JSON they hold. An entry for one of the site's points is *bad*
if it isn't an object, if one of the fields above is missing (other than `next_channel`), repeated,
mistyped or out of range, or if the point is listed twice. Channels start at 1, and devices at 0.

A point with a bad entry counts as unlisted: it keeps its channels, covers no room and isn't moved,
and the entry confirms no move. If its `channel` or `next_channel` is a valid channel that the point
wasn't known to be on, it holds that one too, and is reported as unconfirmed, until it has a sound
and current entry again. Standard error says what's wrong each time that an entry turns bad. At the
start of a run, a bad or missing entry stops it with exit code 3.

## Reading the code

To follow a night forward, read these files in src/:

1. worker.stet talks to the controller, and night.stet decides what to ask of it after each survey.
2. airspace.stet approves each move. Planning only proposes moves, and has checks of its own.
3. schedule.stet keeps an order of moves up to date, in the terms of planning.stet.
4. planner.stet finds that order. It asks waiting.stet who's in the way, and parking.stet which
   spare will do.

roll_back.stet then gives what a roll-back adds, in order. The tests of the whole program are in
src/scenes/, with a file for each subject.

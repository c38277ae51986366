# Hotel Wireless Channel Shuffle

`shuffle` moves a hotel's wireless access points to a new channel plan during a night's window. It
nudges guests' devices to other points, retunes several points at once, and parks some on spare
channels to break circular waits. Then it reports which points are completed, parked or unmoved, and
any whose move is still unconfirmed. Run it again the next night, and it carries on. It can also
roll the hotel back to the old plan.

## Try it

    stet build
    tmp/main plan demo/hotel.json

`plan` shows the moves and the report to expect, and touches nothing. `run` makes the moves, here on
a pretend controller:

    python3 demo/controller.py demo/hotel.json 8471 &
    export CONTROLLER_URL=http://127.0.0.1:8471 CONTROLLER_TOKEN=demo
    tmp/main run demo/hotel.json --until "$(date -d '+10 min' -Iseconds)" --state tmp/state

Progress goes to standard error, and the report to standard output:

    completed: 5
      east: channel 5
      middle: channel 9
      west: channel 1
      lobby: channel 52
      bar: channel 100
    parked: 0
    unmoved: 1
      gym: channel 165 (wants 44, but it's the only working point for room fitness)
    unconfirmed: 0

Add `--allow-outage fitness`, and the gym's point moves too.

A parked or unmoved point whose last three finished tries in this run have failed gets "its moves
keep failing", and those that wait for it are told who's in the way. A point that only ran out of
time gets "the window closed", or "the controller couldn't be surveyed" if the last survey failed.

| Option | Meaning |
|-|-|
| `--until TIME` | When the window closes, such as `2027-01-08T05:00:00+01:00`. No retune is sent in its last minute. |
| `--state FOLDER` | Where the journal is kept. **Use the same folder for every run at a hotel**: it remembers unconfirmed moves, and keeps two runs apart. |
| `--allow-outage ROOM` | Staff's permission for a room to lose all its points during a move. Repeat it for more rooms. `plan` takes it too. |
| `--roll-back` | Send every point back to its channel in `old_plan`. `plan` takes it too. |
| `--at-once N` | How many points may be moving at once. The default is 8. |
| `--nudge-wait 30s` | How long nudged devices get to leave before their point is retuned anyway. |

Ctrl-C, SIGTERM or SIGHUP closes the window early: moves that were sent get about a minute to be
confirmed. A second signal reports at once, or as soon as the disk has answered.

It exits with 0 if every point is completed, 1 if some aren't, 2 if it couldn't start because of an
option, a setting, a file or another run, and 3 if the controller couldn't be surveyed at the start
or the journal or the report couldn't be written.

## Rolling back

Add `--roll-back`, with the same site file and the same state folder:

    tmp/main run demo/hotel.json --roll-back --state tmp/state \
      --until "$(date -d '+10 min' -Iseconds)"

`run` starts from the channels that the controller reports, so it can undo part of a night and bring
parked points back. It leaves alone those that are on their old channels. `plan --roll-back`
supposes that every point is on its new channel. The option holds for one run, and a run in either
direction may follow any other.

A point is then completed if it's on its old channel. Otherwise it's unmoved if it's on its new one,
and parked if it's on neither. The other options, the exit codes and the safety rules are the same.

**A finished night can be undone.** If `plan` completes every point, then so does `plan --roll-back`
with the same options, and so does a roll-back run from the new plan, given enough time and no
failures. The only exceptions are these, and `plan --roll-back` shows beforehand what they cost:

- Neighbors overlap in the old plan, or a point doesn't support its old channel.
- `plan` parks a point where it overlaps a neighbor's old channel. A roll-back can't repeat that
  park, since a point is never parked where a neighbor wants to be.

A point isn't sent back to a channel that it doesn't support, or to one that overlaps a neighbor's,
even if that's how the hotel was, and staff have no override. It stays where it is, even on a spare,
and so do the points that wait for it. The report says why, and the exit code is 1.

*Rivals* are neighbors whose old channels overlap. A point's *group* is itself and all that it waits
for, directly or not, when the roll-back ends. With the spares that are enough for any plan (see
"Spares"), enough time and no failures, a roll-back never leaves a point unmoved if its whole group
can move and holds no pair of rivals. But a point gives way to a rival that's parked, or that a
parked point waits for, and one that's stuck on a spare keeps its neighbors off that spare. The
choice between rivals may not be the one that brings back the most points.

No spare can break a circular wait whose group holds a pair of rivals, so the report names them, as
in "a and d overlap in the old plan". It gives the first pair, going by the order of `old_plan`.

## The site file

See [demo/hotel.json](demo/hotel.json). `old_plan` and `new_plan` give each point's channel, and
`coverage` its rooms. All three have to list every point. `interference` lists neighbors, and a pair
only has to be given one way. `spare_channels` are for parking.

### Radios

`radios` is optional. If it's there, it lists every point:

    "radios": {"east": {"band": "2.4", "width": 20},
               "lobby": {"band": "5", "width": 80, "channels": [36, 52, 149]}}

**Without `radios`, only equal channel numbers clash, and any point may be sent to any spare.**
Nothing then stops a move next to a neighbor's 2.4 GHz channel or into its wide one, a new plan in
which neighbors overlap, or a park on a channel that the radio can't tune to.

| `band` | `width` | Channels that *fit* | Two points *overlap* if |
|-|-|-|-|
| `"2.4"` | 20 | 1 to 13 | their channels differ by less than 4 |
| `"5"` | 20, 40 or 80 | Every fourth in 36–64, 100–144 and 149–165, but 165 only at width 20 | their blocks share a channel |

Each 5 GHz range is cut, from its start, into blocks of one, two or four channels for the three
widths. A point takes up its channel's whole block, so on 44 at width 80 it takes up 36 to 48. The
two bands don't overlap.

A point *supports* its `channels`, or all that fit it if that's left out, and is never sent to any
other. Its old channel needn't be supported. A move has to land clear of every channel that a
neighbor is on or may be on, even a neighbor that the point overlaps already. The report still goes
by exact channel, so a point on 36 that wants 40 isn't completed, whatever its width.

If the controller or the journal puts a point on a channel that doesn't fit it, that isn't an error.
But none of its neighbors, in either band, can move until it has left. It moves as usual itself.

A file is refused, with exit code 2 and the point's name, if:

- `radios` leaves out a point, or names an unknown one.
- A radio has an unknown field, or its band or width is missing or isn't in the table.
- A channel in either plan, or in `channels`, doesn't fit its point.
- A point doesn't support its new channel.
- Neighbors overlap in the new plan. They may in the old one.

### Spares

Each point parks only on the spares that it supports, and one that nobody supports is unused. At
2.4 GHz, neighbors on 1, 6 and 11 leave no room for a spare. The demo uses 1, 5 and 9, and parks on
13.

Of spares that neither plan uses, one is enough if the new plan just swaps or rotates channels, and
one fewer than the old plan has channels is enough for any plan. That supposes that every point can
move, and that no neighbors share a channel in the old plan.

With `radios`, count each band's channels and supported spares by themselves. The promise holds for
a band whose points have one width and support the same channels, if no two of its different planned
or spare channels overlap, whatever the other band has. Otherwise, or with fewer spares, the search
may miss an order that exists, so try `plan` first.

The same spares are enough to roll back a finished night, if every point can go back. With one fewer
than the old plan has channels, and none listed that a plan uses, they're also enough to change
direction partway, any number of times. Otherwise that can occasionally leave a point parked until
staff add a spare.

A point is parked only to break a circular wait, and only if there's a way on to the channel that it
wants. A planned park may go ahead after its circular wait is broken, but only if planning afresh
would leave more points parked or unmoved.

## The controller

Each call has `Authorization: Bearer $CONTROLLER_TOKEN`, and bodies are JSON.

| Call | Meaning |
|-|-|
| `GET /points` | Returns `{"points": {"east": {"channel": 1, "is_serving": true, "devices": 3, "revision": 7}, …}}`. A point that's down has its last known channel. From when a retune is accepted until the point is back, it also has `"next_channel"`. |
| `POST /nudge` | `{"point": "east", "toward": ["middle"]}` asks the point's devices to roam to those points. |
| `POST /retune` | `{"point": "east", "channel": 6, "revision": 7}` changes the channel. |
| `POST /cancel` | `{"point": "east", "revision": 7}` only raises the revision. |

The controller has to refuse a retune or a cancel unless `revision` is the point's current one, and
raise the revision as it accepts one. That's how a retune that was lost is kept from arriving later.
One that no survey has shown as accepted is canceled every 10 s, even while surveys fail, though a
slow survey may delay a cancel by up to 15 s. Its point is unconfirmed until a survey settles it.

A reply that isn't JSON, or has no `points` object, is a failed survey. Entries for points outside
the site file are ignored, whatever JSON they hold. An entry for one of the site's points is *bad*
if it isn't an object, if one of the fields above is missing (other than `next_channel`), repeated,
mistyped or out of range, or if the point is listed twice. Channels start at 1, and devices at 0.

A point with a bad entry counts as unlisted: it keeps its channels, covers no room and isn't moved,
and the entry confirms no move. If its `channel` or `next_channel` is a valid channel that the point
wasn't known to be on, it holds that one too, and is reported as unconfirmed, until it has a sound
and current entry again. Standard error says what's wrong each time that an entry turns bad. At the
start of a run, a bad or missing entry stops it with exit code 3.

## What's proved, and what's tested

The proofs are about what the program knows of the hotel, from the site file, the journal and the
latest *survey*, which is the controller's reply to `GET /points`. They hold in both directions.
They say nothing of a run that panics, and they trust the controller to keep to its API.

Each rule is proved of the step that enforces it. **How the steps are joined is mostly just
tested.** That includes passing on `--allow-outage`, `--until`, the direction and the journal's
moves, storing the first survey, taking in each later one before moves are chosen, and reporting
from the last.

| | Proved | Only tested |
|-|-|-|
| Radios | Channels fit, are supported and overlap just as "Radios" says. | |
| The site file | An accepted file's points, channels, radios, neighbors and rooms are read exactly. Each old channel fits its point. Each new one is supported, and overlaps no neighbor's new one. | The other refusals, the messages, and that good files are accepted. |
| Surveys | A point is judged only by the entries under its name, and a bad entry doesn't spoil the others. An entry is bad just if it's repeated or doesn't fit the API. | Splitting a reply into entries, and the messages. |
| Missing, bad or outdated entries | The point keeps its channels, and also holds any that were found in the entry. It covers no room, and its move isn't confirmed. | Finding the channels in a bad entry. |
| Clashes | A retune is only approved if its point supports the channel, and that overlaps none that a neighbor is on, leaving or moving to. | |
| Coverage | A retune is only approved if each of the point's rooms has another working point or an allowed outage. | That the allowed outages are those on the command line. |
| Progress | Only those two rules make a working point's move unsafe. | That safe moves are made, and how many at once. All planning, including when to park and how many spares are enough. |
| Unconfirmed moves | The point holds both channels, and covers no room, until it's seen serving at a later revision. A run that reads the journal gets the whole move back, or doesn't start. | That the journal outlasts a crash, and that two runs are kept apart. |
| Nudges | Devices are sent to just the working points that share a room with theirs. None of those starts a move during the nudge or its wait. A retune is only approved after its nudge has succeeded, or if there's nowhere to go. | The wait for devices to leave, and that the nudge was recent. |
| Sending | A retune is only queued once it's in the journal, with over a minute of the window left. It isn't sent once the run has noted a signal. A nudge or a retune names the points and channel that it was given. | That signals are noted, that nothing is sent by another way, the requests' JSON and addresses, and that lost retunes are canceled, with or without surveys. |
| Rolling back | A run or a plan sets out for the old plan just if it has `--roll-back`. A point is then completed just if it's confirmed on its old channel. | That the moves lead there, that a finished night can be undone, which points go back among rivals, and that each direction keeps its own saved steps. |
| The report | Each point is listed once, under the right heading, with just the channels that it may be on. The exit code is 0 only if the report has every point completed. | The printed text, and the reasons that it gives. |

[REVIEWS.md](REVIEWS.md) lists the known gaps.

The tests run the whole program on generated hotels, against a fake controller that checks the
rules, with lost and late calls, ailing points, kills, power cuts and a failing disk. They then
compare the exit code, and each point's heading and channels in the report, with where the points
really are. A script runs the built program on 2,000 points, forward and back, with `radios` and
without.

A point may fail, or someone else may retune it, after the survey that a retune rests on. That
survey is at most 15 s old when the retune is queued. The next one, a second later, gets the
retune canceled, but by then it has usually arrived. Someone else's retune of a point that the
controller has stopped listing isn't noticed at all. Turn off the controller's own channel selection
first. A retune could also go out late if the machine freezes for over a minute just after the
window was checked.

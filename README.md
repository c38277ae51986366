# Hotel Wireless Channel Shuffle

`shuffle` moves a hotel's wireless access points to a new channel plan during a night's window. It
nudges guests' devices to other points, retunes several points at once, and parks some on spare
channels to break circular waits. Then it reports which points are completed, parked or unmoved, and
any whose move is still unconfirmed. Run it again the next night, and it carries on.

## Try it

    stet build
    tmp/main plan demo/hotel.json

`plan` shows the moves and the report to expect, and touches nothing. `run` makes the moves, here on
a pretend controller:

    python3 demo/controller.py demo/hotel.json 8471 &
    export CONTROLLER_URL=http://127.0.0.1:8471 CONTROLLER_TOKEN=demo
    tmp/main run demo/hotel.json --until "$(date -d '+10 min' -Iseconds)" --state tmp/state

Progress goes to standard error, and the report to standard output:

    completed: 5
      east: channel 6
      middle: channel 11
      west: channel 1
      lobby: channel 40
      bar: channel 48
    parked: 0
    unmoved: 1
      gym: channel 44 (wants 36, but it's the only working point for room fitness)
    unconfirmed: 0

Add `--allow-outage fitness`, and the gym's point moves too.

| Option | Meaning |
|-|-|
| `--until TIME` | When the window closes, such as `2027-01-08T05:00:00+01:00`. No retune is sent in its last minute. |
| `--state FOLDER` | Where the journal is kept. **Use the same folder for every run at a hotel**: it remembers unconfirmed moves, and keeps two runs apart. |
| `--allow-outage ROOM` | Staff's permission for a room to lose all its points during a move. Repeat it for more rooms. `plan` takes it too. |
| `--at-once N` | How many points may be moving at once. The default is 8. |
| `--nudge-wait 30s` | How long nudged devices get to leave before their point is retuned anyway. |

Ctrl-C, SIGTERM or SIGHUP closes the window early: moves that were sent get up to a minute to be
confirmed. A second signal reports at once.

It exits with 0 if every point is completed, 1 if some aren't, 2 if it couldn't start because of an
option, a setting, a file or another run, and 3 if the controller couldn't be surveyed at the start
or the journal or the report couldn't be written.

## The site file

See [demo/hotel.json](demo/hotel.json). `old_plan` and `new_plan` give each point's channel, and
`coverage` its rooms. All three have to list every point. `interference` lists neighbors, and a pair
only has to be given one way. `spare_channels` are for parking, and every point has to support them.

Of spares that neither plan uses, one is enough if the new plan just swaps or rotates channels, and
one fewer than the old plan has channels is enough for any plan. That supposes that every point can
move, and that no neighbors share a channel in the old plan. With fewer spares the search may miss
an order that exists, so try `plan` first.

## The controller

Each call has `Authorization: Bearer $CONTROLLER_TOKEN`, and bodies are JSON.

| Call | Meaning |
|-|-|
| `GET /points` | Returns `{"points": {"east": {"channel": 1, "is_serving": true, "devices": 3, "revision": 7}, …}}`. A point that's down has its last known channel. From when a retune is accepted until the point is back, it also has `"next_channel"`. |
| `POST /nudge` | `{"point": "east", "toward": ["middle"]}` asks the point's devices to roam to those points. |
| `POST /retune` | `{"point": "east", "channel": 6, "revision": 7}` changes the channel. |
| `POST /cancel` | `{"point": "east", "revision": 7}` only raises the revision. |

The controller has to refuse a retune or a cancel unless `revision` is the point's current one, and
raise the revision as it accepts one. That's how a retune that was lost is kept from arriving later.

## What's proved, and what's tested

Proved, about the program's picture of the hotel, which is the site as it was read and the latest
survey:
- A retune is only approved if no interfering neighbor is on its channel or moving to or from it.
- It's only approved if each of the point's rooms has another point that's serving and not moving,
  or staff have allowed an outage there.
- Within a run, a point with an unconfirmed move holds both channels and covers no room until it's
  seen serving at a later revision.
- The report has one entry for each point, with the outcome that's true of it.

Only tested: reading the site file and the surveys, sending just what was approved, nudging first,
the limit on moves at once, the window, the journal, the report's text, and all of the planning,
including how many spares are enough and that it parks only points that it can bring home. The tests
run the program against a fake controller that checks the rules, with lost and late calls, kills,
power cuts and a failing disk. A script runs the built program on 2,000 points.

Surveys are a second apart, so a point that fails, or that someone else retunes, between a survey
and a retune's arrival isn't noticed in time. Turn off the controller's own channel selection first.

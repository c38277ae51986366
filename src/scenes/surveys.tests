// Surveys that fail, and entries that are missing, bad, outdated or for other points.
import server/scenarios {
  CommandResult, Peers, becomes_true, run_command, set_peer, start_command, wait,
}
import ../fake_controller { FakeController }
import ../main { lines_naming, night_of, with_hotel }
import ../samples { hotel_of, random_hotel }
import ../site { PointId, Site }
import ./faults { PointCount }
import ./hotels { chain, chain_completed, narrow_and_two_wide, swap }

with scenarios, Peers = FakeController {}

test "a night outlasts a controller that's down for a while, or flaky" {
  with_hotel(swap(), () => {
    process = start_command(night_of(4h))
    wait(3s)
    set_peer("controller", :down)
    wait(2m)
    set_peer("controller", :flaky(30))
    expect process.wait_for_exit(4h) == 0 and Peers.channels() == [6, 1]
    expect process.stderr().contains("the controller is back")
  })
}

test "nothing is moved unless every point's channel is known" {
  with_hotel(swap(), () => {
    Peers.set_condition(1, :unlisted)
    expect run_command(night_of(1h))
      == CommandResult { exit_code: 3, stderr: "shuffle: the controller doesn't list b\n" }

    set_peer("controller", :status(401))
    run = run_command(night_of(1h))
    expect run.exit_code == 3 and run.stderr.contains("401") and Peers.retunes.is_empty()
  })
}

test "a point that's reset onto its old channel keeps a neighbor off it, and isn't completed" {
  with_hotel(hotel_of([(1, 2), (3, 1)], [(0, 1)]), () => {
    process = start_command(night_of(2m))
    expect becomes_true(20s, () => process.stderr().contains("a is confirmed"))
    Peers.reset(0, 1)
    expect process.wait_for_exit(3m) == 1 and Peers.retunes == ["a 2"]
    expect process.stdout().contains("b: channel 3 (wants 1, but a is in the way)")
    expect process.stdout().contains("unconfirmed: 1\n  a: channel 2 or 1 (wants 2)")
    expect run_command(night_of(1h)).exit_code == 0 and Peers.channels() == [2, 1]
  })
}

const on_channel_0 = `{"channel": 0, "is_serving": true, "devices": 3, "revision": 0}`

test "an entry for a point outside the site file doesn't stop the night" {
  with_hotel(chain(), () => {
    Peers.add_outsider("store", each("null", `{}`, on_channel_0))
    run = run_command(night_of(3m))
    expect run.exit_code == 0 and run.stdout == chain_completed
    expect Peers.retunes == ["b 48", "a 40"] and not run.stderr.contains("store")
  })
}

test "a bad entry doesn't hold up the points that don't depend on it" {
  with_hotel(chain(), () => {
    Peers.garble(2, on_channel_0, after_surveys: 1)
    run = run_command(night_of(3m))
    expect run.exit_code == 0 and Peers.retunes == ["b 48", "a 40"]
    expect run.stdout == chain_completed.replace("44", "44 (it's out of service)")
    expect lines_naming(run.stderr, "c")
      == ["the controller's entry for c is bad: channel must be at least 1"]
  })
}

test "a point holds a channel that its bad entry names" {
  with_hotel(chain(), () => {
    entry = each(
      `{"channel": 48, "is_serving": true, "devices": 3}`,
      `{"channel": 0, "next_channel": 48, "is_serving": true, "devices": 3, "revision": 0}`,
    )
    Peers.garble(2, entry, after_surveys: 1)
    run = run_command(night_of(3m))
    expect run.exit_code == 1 and Peers.retunes.is_empty() and run.stdout == """
      completed: 0
      parked: 0
      unmoved: 2
        a: channel 36 (wants 40, but b is in the way)
        b: channel 40 (wants 48, but c is in the way)
      unconfirmed: 1
        c: channel 44 or 48 (wants 44)

      """
  })
}

test "a wide point holds the whole block of a channel that its bad entry names" {
  with_hotel(narrow_and_two_wide(), () => {
    Peers.garble(2, `{"channel": 48, "is_serving": true, "devices": 3}`, after_surveys: 1)
    run = run_command(night_of(3m))
    expect run.exit_code == 1 and Peers.retunes == ["b 52"]
    expect run.stdout.contains("unmoved: 1\n  a: channel 149 (wants 44, but c is in the way)\n")
    expect run.stdout.contains("unconfirmed: 1\n  c: channel 100 or 48 (wants 100)\n")
  })
}

test "a bad entry covers no room, and the night goes on once it's mended" {
  with_hotel(chain([[0, 1], [1, 2]]), () => {
    entry =
      each(`{"channel": 44, "is_serving": true, "devices": null, "revision": 0}`, `{"channel": 48}`)
    Peers.garble(2, entry, after_surveys: 1)
    process = start_command(night_of(3m))
    wait(20s)
    expect Peers.retunes.is_empty()
    Peers.mend(2)
    expect process.wait_for_exit(3m) == 0 and Peers.retunes == ["b 48", "a 40"]
    expect process.stdout() == chain_completed
  })
}

test "a bad entry confirms no move" {
  with_hotel(chain(), () => {
    process = start_command(night_of(3m))
    expect becomes_true(10s, () => not Peers.retunes.is_empty())
    Peers.garble(1, `{"channel": 48, "is_serving": true, "revision": 1}`)
    expect process.wait_for_exit(4m) == 1 and Peers.retunes == ["b 48"]
    expect process.stdout().contains("unconfirmed: 1\n  b: channel 40 or 48 (wants 48)\n")
  })
}

test "a bad entry at the start stops the run, and the message says what's wrong" {
  with_hotel(chain(), () => {
    Peers.garble(2, on_channel_0)
    stderr = "shuffle: the controller's entry for c is bad: channel must be at least 1\n"
    expect run_command(night_of(3m)) == CommandResult { exit_code: 3, stderr }
    expect Peers.nudges.is_empty() and Peers.retunes.is_empty()
  })
}

test "a bad entry is logged each time that it turns bad, and not while it stays so" {
  with_hotel(chain(), () => {
    Peers.set_condition(1, :down)  // This keeps the night going.
    Peers.garble(2, on_channel_0, after_surveys: 1)
    process = start_command(night_of(3m))
    wait(5s)
    set_peer("controller", :down)
    wait(5s)
    set_peer("controller", :ok)
    Peers.garble(2, `{}`)
    wait(20s)
    if each(false, true) { Peers.mend(2) } else { Peers.set_condition(2, :unlisted) }
    wait(5s)
    Peers.garble(2, "null")
    Peers.set_condition(2, :healthy)
    expect process.wait_for_exit(3m) == 1
    expect lines_naming(process.stderr(), "c") == [
      "the controller's entry for c is bad: channel must be at least 1",
      "the controller's entry for c is bad: it is null",
    ]
  })
}

// Each spoils an entry by replacing a part of its JSON.
table Flaw         | sound: Str      | bad: Str {
  no_revision      | `"revision"`    | `"version"`
  odd_revision     | `"revision": 1` | `"revision": 1.5`
  null_devices     | `"devices": 3`  | `"devices": null`
  negative_devices | `"devices": 3`  | `"devices": -3`
  repeated_devices | `"devices": 3`  | `"devices": 3, "devices": 3`
  quoted_serving   | "true"          | `"true"`
}

// Two of these aren't channels, three are in the plans, and two are spares.
const listable_channels: [Int] = [-1, 0, 1, 2, 3, 101, 102]

// The points that can't leave their old channel while `stuck` covers no room and holds `held`.
fn held_up_by(hotel: Site, stuck: PointId, held: [Int]) -> Set<PointId> {
  var found = Set.of(hotel.points[stuck].rooms.flat_map(room => copy hotel.rooms[room].points))
  for _ in hotel.points {
    for id, point in hotel.points {
      for other in point.neighbors {
        is_in_way = found.has(other) and hotel.points[other].old_channel == point.new_channel
        if is_in_way or (other == stuck and held.has(point.new_channel)) { found.add(id) }
      }
    }
  }

  found
}

test "in any hotel, a bad entry holds up just the points that depend on its own" (
  seed: u32,
  points: PointCount,
  picks: [u8; 3],
  flaw: Flaw,
) {
  set_time_limit(120s)
  hotel = random_hotel(seed, points, 3, 8)
  stuck = PointId(Int(picks[0]) % points)
  named = picks[1..].map(pick => listable_channels[Int(pick) % listable_channels.size])
  var entry: Text = """
    \{"channel": {named[0]}, "next_channel": {named[1]},
     "is_serving": true, "devices": 3, "revision": 1}
    """
  if named.all(channel => channel > 0) { entry = entry.replace(flaw.sound, flaw.bad) }
  held =
    Set.of([Int(hotel.points[stuck].old_channel)] + named.filter(channel => channel > 0)).keys()

  with_hotel(hotel, () => {
    Peers.garble(stuck, entry, after_surveys: 1)
    run = run_command(night_of(3m))
    waiting = held_up_by(hotel, stuck, held)
    for id, point in hotel.points {
      expect Peers.channels()[id]
        == if waiting.has(id) { point.old_channel } else { point.new_channel }
      if waiting.has(id) { expect Peers.points[id].revision == 0 }
      if point.neighbors.has(stuck) {
        expect held.all(channel => not Peers.retunes.has("{point.name} {channel}"))
      }
    }

    name = hotel.points[stuck].name
    shown = held.map(channel => "{channel}").join(" or ")
    doubts = if held.size > 1 { "1\n  {name}: channel {shown} (" } else { "0" }
    is_complete =
      held.size == 1 and Peers.channels() == hotel.points.map(point => point.new_channel)
    expect run.stdout.contains("unconfirmed: {doubts}") and lines_naming(run.stderr, name).size == 1
    expect run.exit_code == if is_complete { 0 } else { 1 }
  })
}

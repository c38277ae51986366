// An ordinary night: its moves, how many are made at once, coverage and nudges.
import server/scenarios {
  Peers, becomes_true, checkpoint, run_command, set_peer, start_command, wait,
}
import ../fake_controller { FakeController }
import ../main { night_of, set_route, with_hotel }
import ../samples { hotel_of, random_hotel }
import ../site { Channel }
import ./hotels { swap }

with scenarios, Peers = FakeController {}

test "a night breaks a circular wait, and ends as soon as it's done" {
  with_hotel(swap(), () => {
    start = Clock.now()
    run = run_command(night_of(4h))
    expect run.exit_code == 0 and Clock.now() - start < 1m
    expect run.stdout
      == "completed: 2\n  a: channel 6\n  b: channel 1\nparked: 0\nunmoved: 0\nunconfirmed: 0\n"
    expect Peers.retunes == ["a 11", "b 1", "a 6"]
  })
}

test "a night starts from the controller's channels, and one in neither plan counts as parked" {
  with_hotel(swap(), () => {
    Peers.set_channel(1, 9)
    expect run_command(night_of(0s)).stdout.contains("parked: 1\n  b: channel 9")
    expect run_command(night_of(1h)).exit_code == 0 and Peers.retunes == ["a 6", "b 1"]
  })
}

test "a night that meets no new fault brings home every point that it parks" (
  seed: u32,
  dying: u8,
) {
  set_time_limit(120s)
  hotel = random_hotel(seed, 10, 3, 2)
  with_hotel(hotel, () => {
    Peers.set_condition(dying % 10, :dies_when_retuned)
    _ = run_command(night_of(3m) + " --at-once 1")
    before = Peers.channels()
    _ = run_command(night_of(3m))
    for id, channel in Peers.channels() {
      expect channel == before[id] or channel == hotel.points[id].new_channel
    }
  })
}

test "several points move at once, up to the limit" {
  hotel = random_hotel(1, 24, 4, 1, is_rotation: true)
  with_hotel(hotel, () => {
    expect run_command(night_of(1h) + " --at-once 3").exit_code == 0
    expect Peers.most_at_once == 3
    expect Peers.channels() == hotel.points.map(point => point.new_channel)
  })
}

test "a fault that kills every point that's retuned takes down only eight" {
  with_hotel(hotel_of(List.filled(10, (Channel(1), Channel(2)))), () => {
    for point in 0..10 { Peers.set_condition(point, :dies_when_retuned) }
    for _ in 0..2 {
      start = Clock.now()
      expect run_command(night_of(5m)).stdout.contains("unconfirmed: 8") and Peers.retunes.size == 8
      expect 5m <= Clock.now() - start < 5m + 2s
    }
  })
}

test "a room's only point moves only if staff allow it" {
  with_hotel(hotel_of([(1, 6)], rooms: [[0]]), () => {
    expect run_command(night_of(1h)).exit_code == 1 and Peers.retunes.is_empty()
    Peers.allow_outage("101")
    expect run_command(night_of(1h) + " --allow-outage 101").exit_code == 0
  })
}

test "the controller is told which working points the devices should go to" {
  with_hotel(hotel_of([(1, 1), (2, 9), (3, 3), (4, 4)], rooms: [[0, 1, 2], [1, 3]]), () => {
    Peers.set_condition(2, :down)
    expect run_command(night_of(1h)).exit_code == 0
    expect Peers.nudges == ["b toward a d"] and Peers.retunes == ["b 9"]
  })
}

test "a point isn't retuned while its nudges fail" {
  with_hotel(swap(), () => {
    set_route(:nudge, each(:status(422), :status(500), :stall, :drop))
    since = checkpoint()
    run = run_command(night_of(2m))
    expect run.exit_code == 1 and run.stdout.contains("unmoved: 2")
    expect since.outgoing_calls("POST /nudge").size > 1
    expect since.outgoing_calls("POST /retune").is_empty()
  })
}

test "devices that won't leave get the nudge's whole wait" {
  with_hotel(swap(), () => {
    (option, allowed) = each(("", 30s), (" --nudge-wait 50s", 50s))
    Peers.set_condition(0, :keeps_devices)
    process = start_command(night_of(1h) + option)
    wait(allowed)
    expect Peers.retunes.is_empty()
    expect becomes_true(3s, () => Peers.retunes == ["a 11"]) and process.wait_for_exit(5m) == 0
  })
}

test "devices are nudged again if the controller has been out of reach since their nudge" {
  with_hotel(swap(), () => {
    Peers.set_condition(0, :keeps_devices)
    process = start_command(night_of(4h))
    wait(3s)
    set_peer("controller", :down)
    wait(10m)
    set_peer("controller", :ok)
    expect becomes_true(1m, () => not Peers.retunes.is_empty())
    expect Peers.nudges == ["a toward b", "a toward b"]
    expect process.wait_for_exit(5m) == 0
  })
}

// A point whose move isn't confirmed holds both channels, on later nights too.
import server/scenarios { Peers, run_command, write_file }
import ../fake_controller { FakeController }
import ../main { night_of, roll_back_of, with_hotel }
import ../samples { hotel_of }
import ../spectrum_model { ghz_2_4, mhz_20 }
import ./hotels { narrow_and_wide }

with scenarios, Peers = FakeController {}

test "a point that dies while retuning holds both channels, and its room's other point stays" {
  // b wants a's old channel, c stays, d shares a's room, and e is free.
  hotel = hotel_of([(1, 2), (3, 1), (4, 4), (5, 6), (7, 8)], [(0, 1)], rooms: [[0, 3]])
  with_hotel(hotel, () => {
    Peers.set_condition(0, :dies_when_retuned)
    expect run_command(night_of(4m)).stdout == """
      completed: 2
        c: channel 4
        e: channel 8
      parked: 0
      unmoved: 2
        b: channel 3 (wants 1, but a is in the way)
        d: channel 5 (wants 6, but it's the only working point for room 101)
      unconfirmed: 1
        a: channel 1 or 2 (wants 2)

      """
  })
}

test "a move that's unconfirmed holds its old channel on later nights, until its point is back" {
  with_hotel(hotel_of([(1, 2), (3, 1)], [(0, 1)]), () => {
    Peers.set_condition(0, :dies_when_retuned)
    expect run_command(night_of(2m)).exit_code == 1

    // The controller now lists a on its new channel alone, so only the journal knows of the old.
    Peers.set_condition(0, :down)
    Peers.set_channel(0, 2)
    for _ in 0..2 {
      run = run_command(night_of(2m))
      expect run.exit_code == 1 and Peers.retunes == ["a 2"]
      expect run.stdout.contains("unconfirmed: 1\n  a: channel 1 or 2 (wants 2)\n")
    }

    Peers.set_condition(0, :healthy)
    expect run_command(night_of(1h)).exit_code == 0 and Peers.retunes == ["a 2", "b 1"]
  })
}

test "a wide point that never comes back holds its old block, on later nights too" {
  with_hotel(narrow_and_wide(), () => {
    Peers.set_condition(1, :dies_when_retuned)
    for _ in 0..2 {
      run = run_command(night_of(3m))
      expect run.exit_code == 1 and Peers.retunes == ["b 52"]
      expect run.stdout.contains("unconfirmed: 1\n  b: channel 36 or 52 (wants 52)\n")
    }
  })
}

test "a saved move to a channel that doesn't fit its point holds up a neighbor in the other band" {
  with_hotel(hotel_of([(1, 1), (36, 40)], [(0, 1)], radios: [ghz_2_4, mhz_20]), () => {
    write_file(
      "state/journal.json",
      `{"unconfirmed": [{"point": "a", "from": 1, "to": 149, "revision": 0}]}`,
    )
    Peers.set_condition(0, :down)
    run = run_command(night_of(3m))
    expect run.exit_code == 1 and Peers.retunes.is_empty()
    expect run.stdout.contains("b: channel 36 (wants 40, but a is in the way)")

    Peers.set_condition(0, :healthy)
    expect run_command(night_of(3m)).exit_code == 0 and Peers.retunes == ["b 40"]
  })
}

test "nobody is parked for the sake of a point that died on an earlier night" {
  // a and b swap, and a also waits for c.
  with_hotel(hotel_of([(1, 2), (2, 1), (2, 3)], [(0, 1), (0, 2)], [9]), () => {
    Peers.set_condition(2, :dies_when_retuned)
    _ = run_command(night_of(2m) + " --at-once 1")
    run = run_command(night_of(2m))
    expect Peers.retunes == ["c 3"]
    expect run.stdout.contains("a: channel 1 (wants 2, but c is in the way)")
  })
}

test "the report has the channel of a point that staff retuned while its move was unconfirmed" {
  with_hotel(hotel_of([(1, 2)]), () => {
    Peers.set_condition(0, :dies_when_retuned)
    expect run_command(night_of(2m)).exit_code == 1

    Peers.set_condition(0, :down)
    Peers.set_channel(0, 9)
    expect run_command(night_of(0s)).stdout.lines().last() == "  a: channel 1 or 2 or 9 (wants 2)"
  })
}

test "a point that died on its way forward isn't rolled back until it's serving again" {
  with_hotel(hotel_of([(1, 2)]), () => {
    Peers.set_condition(0, :dies_when_retuned)
    _ = run_command(night_of(2m))
    run = run_command(roll_back_of(2m))
    expect run.exit_code == 1
    expect run.stdout.contains("unconfirmed: 1\n  a: channel 1 or 2 (wants 1)\n")

    Peers.set_condition(0, :healthy)
    expect run_command(roll_back_of(2m)).exit_code == 0 and Peers.retunes == ["a 2", "a 1"]
  })
}

// The journal: saving and reading it, keeping two runs apart, and the steps that it carries over.
import tasks
import server/scenarios {
  Peers, becomes_true, checkpoint, read_file, run_command, set_disk_fault, start_command, wait,
  write_file,
}
import ../fake_controller { FakeController, site_json }
import ../main { night_of, roll_back_of, with_hotel }
import ../samples { hotel_of, script_bound_hotel }
import ./hotels { swap, triangle, triangle_unmoved }

with scenarios, Peers = FakeController {}

test "no retune is sent unless it's in the journal" {
  with_hotel(swap(), () => {
    process = start_command(night_of(1h))
    wait(500ms)
    set_disk_fault(:full)
    expect process.wait_for_exit(2m) == 3 and Peers.retunes.is_empty()
    expect process.stdout().contains("unmoved: 2")
    expect process.stderr().contains("the journal couldn't be saved")
    set_disk_fault(:ok)
  })
}

test "a journal that's damaged, or about another hotel, is refused" {
  with_hotel(swap(), () => {
    _ = run_command(night_of(0s))
    write_file(
      "state/journal.json",
      each(
        `{"unconfirmed": [`,
        `{"unconfirmed": [{"point": "z", "from": 1, "to": 2, "revision": 0}]}`,
        `{"unconfirmd": [{"point": "a", "from": 1, "to": 2, "revision": 0}]}`,
        """
          \{"unconfirmed": [\{"point": "a", "from": 1, "to": 2, "revision": 0},
                           \{"point": "a", "from": 1, "to": 3, "revision": 0}]}
          """,
      ),
    )
    run = run_command(night_of(1h))
    expect run.exit_code == 2 and run.stderr.contains("journal") and Peers.retunes.is_empty()
  })
}

test "a journal that can't be read isn't taken for an empty one" {
  with_hotel(swap(), () => {
    write_file("state/journal.json/inside", "")
    run = run_command(night_of(1h))
    expect run.exit_code == 2 and run.stderr.contains("can't read the journal")
  })
}

test "of two runs that start together, one is turned away" {
  with_hotel(swap(), () => {
    command = night_of(1h)
    runs = simulate(only: [], () => tasks.map_index(2, _ => run_command(command)))
    expect runs.map(run => run.exit_code).sorted() == [0, 2]
    expect runs.any(run => run.stderr == "shuffle: another run is using the state folder\n")
    expect Peers.retunes == ["a 11", "b 1", "a 6"]
  })
}

test "the journal carries a parked point's way home across nights of one move each" {
  with_hotel(script_bound_hotel(), () => {
    for nights in 1..=16 {
      run = run_command(night_of(63s) + " --at-once 1")
      expect Peers.retunes.size == nights
      if run.exit_code == 0 { break }
    }

    expect Peers.channels() == Peers.hotel.points.map(point => point.new_channel)
  })
}

test "a parked point's way home outlasts a night on which a point is down" {
  with_hotel(script_bound_hotel(), () => {
    for _ in 0..each(1..12) { _ = run_command(night_of(63s) + " --at-once 1") }
    down = each(0..8)
    Peers.set_condition(down, :down)
    _ = run_command(night_of(0s))
    Peers.set_condition(down, :healthy)
    run = run_command(night_of(1h))
    expect run.stdout.contains("parked: 0") and run.exit_code == 0
  })
}

test "a saved park isn't sent once radios say that its point doesn't support the spare" {
  with_hotel(triangle(radios: []), () => {
    Peers.set_condition(0, :refuses)
    process = start_command(night_of(3m))
    expect becomes_true(10s, () => process.stderr().contains("retuning a: "))
    expect process.stderr().contains("parking a: 1 -> 149")
    process.signal(:kill)
    expect process.wait_for_exit(1s) == 137

    Peers.set_plan(triangle())
    write_file("site.json", site_json(triangle()))
    since = checkpoint()
    run = run_command(night_of(3m))
    expect run.exit_code == 1 and run.stdout == triangle_unmoved
    expect since.outgoing_calls("POST /retune").is_empty()
  })
}

test "a parked point's way home outlasts a roll-back that moves nothing" {
  with_hotel(script_bound_hotel(), () => {
    for _ in 0..each(1..12) { _ = run_command(night_of(63s) + " --at-once 1") }
    expect run_command(roll_back_of(0s)).exit_code == 1
    expect run_command(night_of(1h)).exit_code == 0
  })
}

test "the journal has a script for each direction that has been run" {
  with_hotel(hotel_of([(1, 2)]), () => {
    forward = `{"unconfirmed":[],"script":[{"point":"a","to":2}]}`
    both = forward.replace("]}", `],"roll_back_script":[{"point":"a","to":1}]}`)
    _ = run_command(night_of(3m))
    expect read_file("state/journal.json") == forward
    _ = run_command(roll_back_of(3m))
    expect read_file("state/journal.json") == both
    _ = run_command(night_of(3m))
    expect read_file("state/journal.json") == both
  })
}

test "a roll-back takes up its own script" {
  with_hotel(swap(), () => {
    _ = run_command(night_of(3m))
    write_file(
      "state/journal.json",
      """
        \{"roll_back_script":
          [\{"point": "b", "to": 11}, \{"point": "a", "to": 1}, \{"point": "b", "to": 6}]}
        """,
    )
    expect run_command(roll_back_of(3m)).exit_code == 0
    expect Peers.retunes[3..] == ["b 11", "a 1", "b 6"]
  })
}

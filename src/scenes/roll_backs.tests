// Sending the points back to the old plan, with `plan` and with `run`.
import server/scenarios {
  CommandResult, Peers, becomes_true, checkpoint, run_command, start_command,
}
import ../fake_controller { FakeController }
import ../main { lines_naming, night_of, roll_back_of, with_hotel }
import ../samples { hotel_of }
import ../site { Channel, Site }
import ../spectrum_model { mhz_20, mhz_40 }
import ./hotels { both_completed, chain, chain_completed, supporting }

with scenarios, Peers = FakeController {}

const chain_rolled_back = """
  completed: 3
    a: channel 36
    b: channel 40
    c: channel 44
  parked: 0
  unmoved: 0
  unconfirmed: 0

  """

// a and b exchange blocks, and only b can be parked.
fn wide_swap() -> Site {
  hotel_of([(36, 48), (44, 40)], [(0, 1)], [6, 165, 149], radios: [
    supporting(mhz_40, [36, 48]),
    mhz_40,
  ])
}

pub fn plan_roll_back(options: Str = "") -> CommandResult {
  run_command("plan site.json --roll-back{options}")
}

test "a planned roll-back starts from the new plan" {
  with_hotel(chain(), () => {
    expect plan_roll_back()
      == CommandResult { stdout: "move a: 40 -> 36\nmove b: 48 -> 40\n{chain_rolled_back}" }
  })
}

test "a planned roll-back parks a point to break a circular wait" {
  with_hotel(wide_swap(), () => {
    moves = "park b: 40 -> 149\nmove a: 48 -> 36\nmove b: 149 -> 44\n"
    expect plan_roll_back() == CommandResult { stdout: moves + both_completed(36, 44) }
  })
}

test "a roll-back needs the staff's permission for an outage too" {
  with_hotel(chain([[0, 1], [0]]), () => {
    stdout = """
      completed: 1
        c: channel 44
      parked: 0
      unmoved: 2
        a: channel 40 (wants 36, but it's the only working point for room 102)
        b: channel 48 (wants 40, but a is in the way)
      unconfirmed: 0

      """
    expect plan_roll_back() == CommandResult { exit_code: 1, stdout }
    expect plan_roll_back(" --allow-outage 102")
      == CommandResult { stdout: "move a: 40 -> 36\nmove b: 48 -> 40\n{chain_rolled_back}" }
  })
}

test "a roll-back with no spare leaves a circular wait unmoved" {
  with_hotel(hotel_of([(1, 6), (6, 1), (36, 52)], [(0, 1)]), () => {
    stdout = """
      move c: 52 -> 36
      completed: 1
        c: channel 36
      parked: 0
      unmoved: 2
        a: channel 6 (wants 1, but no spare channel was found to break its circular wait)
        b: channel 1 (wants 6, but no spare channel was found to break its circular wait)
      unconfirmed: 0

      """
    expect plan_roll_back() == CommandResult { exit_code: 1, stdout }
  })
}

test "a finished night is rolled back once, and can then be run again" {
  with_hotel(chain(), () => {
    expect run_command(night_of(3m)).exit_code == 0
    back = run_command(roll_back_of(3m))
    expect back.exit_code == 0 and back.stdout == chain_rolled_back
    expect Peers.nudges[2..] == ["a toward b", "b toward a"]
    expect Peers.retunes[2..] == ["a 36", "b 40"]

    expect run_command(roll_back_of(3m)) == CommandResult { stdout: chain_rolled_back }
    expect Peers.nudges.size == 4 and Peers.retunes.size == 4

    again = run_command(night_of(3m))
    expect again.exit_code == 0 and again.stdout == chain_completed
    expect Peers.retunes[4..] == ["b 48", "a 40"]
  })
}

test "a roll-back brings back a point that a killed night left parked" {
  with_hotel(wide_swap(), () => {
    Peers.set_condition(0, :refuses)
    process = start_command(night_of(3m))
    expect becomes_true(20s, () => process.stderr().contains("retuning a: "))
    process.signal(:kill)
    expect process.wait_for_exit(1s) == 137 and Peers.retunes == ["b 149"]

    Peers.set_condition(0, :healthy)
    since = checkpoint()
    run = run_command(roll_back_of(3m))
    expect run.exit_code == 0 and run.stdout == both_completed(36, 44)
    expect since.outgoing_calls("POST /retune").size == 1 and Peers.retunes == ["b 149", "b 44"]
  })
}

test "a roll-back's log calls a step to the old channel a move, and one to a spare a park" {
  with_hotel(wide_swap(), () => {
    _ = run_command(night_of(3m))
    expect lines_naming(run_command(roll_back_of(3m)).stderr, "b:")
      == ["parking b: 40 -> 149", "moving b: 149 -> 44"]
  })
}

// With its one spare, the planner's search finds the way forward, but not the way back.
fn one_way_tangle() -> Site {
  hotel_of(
    [(36, 40), (44, 36), (36, 44), (40, 44), (44, 40), (40, 36)],
    [(0, 1), (0, 3), (1, 2), (1, 3), (2, 4), (2, 5), (3, 4), (4, 5)],
    [48],
  )
}

test "a finished night is rolled back with its one spare, with or without its journal" {
  with_hotel(one_way_tangle(), () => {
    expect run_command("plan site.json").stdout.starts_with("""
      park b: 44 -> 48
      park e: 44 -> 48
      move c: 36 -> 44
      move f: 40 -> 36
      move d: 40 -> 44
      move e: 48 -> 40
      move a: 36 -> 40
      move b: 48 -> 36
      completed: 6
      """)
    expect plan_roll_back().exit_code == 0 and run_command(night_of(3m)).exit_code == 0

    back =
      run_command(roll_back_of(3m).replace("--state state", each("--state state", "--state new")))
    expect back.exit_code == 0 and Peers.channels() == [36, 44, 36, 40, 44, 40]
  })
}

test "a planned roll-back retraces the night where its search finds no way" {
  with_hotel(one_way_tangle(), () => {
    stdout = """
      park b: 36 -> 48
      move a: 40 -> 36
      park e: 40 -> 48
      move d: 44 -> 40
      move f: 36 -> 40
      move c: 44 -> 36
      move e: 48 -> 44
      move b: 48 -> 44
      completed: 6
        a: channel 36
        b: channel 44
        c: channel 36
        d: channel 40
        e: channel 44
        f: channel 40
      parked: 0
      unmoved: 0
      unconfirmed: 0

      """
    expect plan_roll_back() == CommandResult { stdout }
  })
}

test "a roll-back leaves out moves that would break a rule, and ends without waiting for them" {
  // a and b shared a channel, and c doesn't support its old one.
  hotel = hotel_of([(36, 40), (36, 44), (52, 56)], [(0, 1)], radios: [
    mhz_20,
    mhz_20,
    supporting(mhz_20, [56]),
  ])
  with_hotel(hotel, () => {
    expect run_command(night_of(3m)).exit_code == 0
    start = Clock.now()
    run = run_command(roll_back_of(4h))
    expect run.exit_code == 1 and Clock.now() - start < 1m and Peers.retunes[3..] == ["a 36"]
    expect run.stdout == """
      completed: 1
        a: channel 36
      parked: 0
      unmoved: 2
        b: channel 44 (wants 36, but a is in the way)
        c: channel 56 (wants 52, but it doesn't support that channel)
      unconfirmed: 0

      """
  })
}

test "points that are on their old channels are completed, even if they couldn't be sent there" {
  with_hotel(
    hotel_of([(36, 40), (36, 44)], [(0, 1)], radios: [supporting(mhz_20, [40]), mhz_20]),
    () => {
      expect run_command(roll_back_of(3m)) == CommandResult { stdout: both_completed(36, 36) }
    },
  )
}

test "a parked point's old channel is kept for it while it's down" {
  with_hotel(hotel_of([(1, 2), (1, 3)], [(0, 1)], [9]), () => {
    Peers.set_channel(0, 2)
    Peers.set_channel(1, 9)
    Peers.set_condition(1, :down)
    run = run_command(roll_back_of(2m))
    expect run.exit_code == 1 and Peers.retunes.is_empty()
    expect run.stdout.contains("a: channel 2 (wants 1, but it's giving way to b)")

    Peers.set_condition(1, :healthy)
    expect run_command(roll_back_of(2m)).stdout
      .contains("a: channel 2 (wants 1, but b is in the way)")
    expect Peers.retunes == ["b 1"]
  })
}

test "no channel is kept for a parked point that can never go back" {
  radios = [mhz_20, supporting(mhz_20, [44, 149])]
  with_hotel(hotel_of([(36, 40), (36, 44)], [(0, 1)], [149], radios: radios), () => {
    Peers.set_channel(0, 40)
    Peers.set_channel(1, 149)
    run = run_command(roll_back_of(2m))
    expect run.exit_code == 1 and Peers.retunes == ["a 36"]
    expect run.stdout.contains("b: channel 149 (wants 36, but it doesn't support that channel)")
  })
}

test "a roll-back brings back a circular wait whose points have rivals outside it" {
  plans: [(Channel, Channel)] = [(40, 36), (48, 36), (40, 48), (48, 40)]
  with_hotel(hotel_of(plans, [(0, 2), (0, 3), (1, 2), (1, 3), (2, 3)], [100, 104]), () => {
    expect run_command(night_of(3m)).exit_code == 0
    expect run_command(roll_back_of(3m)).exit_code == 1 and Peers.channels() == [36, 36, 40, 48]
  })
}

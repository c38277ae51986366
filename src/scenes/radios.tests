// Bands, widths and supported channels decide who waits, and which spares will do.
import server/scenarios { CommandResult, Peers, run_command }
import ../fake_controller { FakeController }
import ../main { night_of, with_hotel }
import ../samples { hotel_of, mixed_hotel }
import ../site { Channel, Site }
import ../spectrum_model { ghz_2_4, mhz_20, mhz_40, mhz_80 }
import ./hotels {
  both_completed, narrow_and_two_wide, narrow_and_wide, supporting, triangle, triangle_unmoved,
}
import ./truth { check_report }

with scenarios, Peers = FakeController {}

// Checks all that `plan` prints, and that `run` makes those moves and gives that report.
fn check_plan_and_run(hotel: Site, moves: [Str], expected: Str, exit_code: Int) {
  with_hotel(hotel, () => {
    stdout = moves.map(move => "{move}\n").join("") + expected
    expect run_command("plan site.json") == CommandResult { exit_code, stdout }

    run = run_command(night_of(3m))
    expect run.exit_code == exit_code and run.stdout == expected
    expect Peers.retunes == moves.map(move => {
      words = move.words().list()
      "{words[1].trim_suffix(":")} {words[4]}"
    })
  })
}

test "a point waits for a neighbor whose block has its new channel" {
  check_plan_and_run(
    narrow_and_wide(),
    ["move b: 36 -> 52", "move a: 149 -> 44"],
    both_completed(44, 52),
    0,
  )
}

test "at 2.4 GHz, a neighbor three channels away is in the way, and one four away isn't" {
  hotel = hotel_of([(11, 1), (4, 12), (13, 8)], [(1, 0), (1, 2)], rooms: [[1]], radios: [
    ghz_2_4,
    ghz_2_4,
    ghz_2_4,
  ])
  expected = """
    completed: 1
      c: channel 8
    parked: 0
    unmoved: 2
      a: channel 11 (wants 1, but b is in the way)
      b: channel 4 (wants 12, but it's the only working point for room 101)
    unconfirmed: 0

    """
  check_plan_and_run(hotel, ["move c: 13 -> 8"], expected, 1)
}

test "a point moves within its block only once a neighbor that it overlaps has left" {
  hotel = hotel_of([(149, 153), (161, 144)], [(0, 1)], radios: [mhz_80, mhz_40])
  moves = ["move b: 161 -> 144", "move a: 149 -> 153"]
  check_plan_and_run(hotel, moves, both_completed(153, 144), 0)
}

test "the point that's parked is one that supports a spare" {
  hotel = hotel_of([(36, 48), (44, 40)], [(0, 1)], [6, 165, 149], radios: [
    supporting(mhz_40, [48]),
    mhz_40,
  ])
  moves = ["park b: 44 -> 149", "move a: 36 -> 48", "move b: 149 -> 40"]
  check_plan_and_run(hotel, moves, both_completed(48, 40), 0)
}

test "spares that don't fit, or that overlap a neighbor, break no circular wait" {
  check_plan_and_run(triangle(), [], triangle_unmoved, 1)
}

test "a spare is passed over if its block has a channel that a neighbor is on, or wants" {
  hotel = hotel_of(
    [(36, 52), (56, 40), (112, 112), (165, 128)],
    [(0, 1), (0, 2), (0, 3)],
    [100, 116, 149],
    [[3]],
    radios: [mhz_80, supporting(mhz_80, [40, 56]), mhz_20, mhz_20],
  )
  expected = """
    completed: 3
      a: channel 52
      b: channel 40
      c: channel 112
    parked: 0
    unmoved: 1
      d: channel 165 (wants 128, but it's the only working point for room 101)
    unconfirmed: 0

    """
  moves = ["park a: 36 -> 149", "move b: 56 -> 40", "move a: 149 -> 52"]
  check_plan_and_run(hotel, moves, expected, 1)
}

test "neighbors whose spares overlap take turns to park" {
  hotel = hotel_of(
    [(36, 52), (52, 36), (100, 116), (116, 100)],
    [(0, 1), (2, 3), (0, 2)],
    [149, 153],
    radios: [
      supporting(mhz_80, [52, 149]),
      supporting(mhz_80, [36]),
      supporting(mhz_80, [116, 153]),
      supporting(mhz_80, [100]),
    ],
  )
  with_hotel(hotel, () => {
    expect run_command("plan site.json").exit_code == 0
    expect run_command(night_of(3m)).exit_code == 0
    expect Peers.retunes == ["a 149", "b 36", "a 52", "c 153", "d 100", "c 116"]
  })
}

test "a point on a channel that doesn't fit it holds up its neighbor until it has moved" {
  with_hotel(narrow_and_two_wide(), () => {
    Peers.set_channel(2, 165)
    run = run_command(night_of(3m) + each("", " --at-once 1"))
    expect run.exit_code == 0 and Peers.retunes.sorted() == ["a 44", "b 52", "c 100"]
    before_a = run.stderr.cut_text("moving a").0
    expect before_a.contains("b is confirmed") and before_a.contains("c is confirmed")
    expect not run.stderr.contains("is bad")
  })
}

test "with mixed radios, a point that's found on any channel has no neighbor moved over it" (
  seed: u32,
  stray: u8,
  channel: Channel,
) {
  set_time_limit(120s)
  hotel = mixed_hotel(seed, 12)
  with_hotel(hotel, () => {
    Peers.set_channel(stray % 12, channel)
    before = Peers.channels()
    check_report(hotel, run_command(night_of(1h)))
    for id, reached in Peers.channels() {
      expect reached == before[id] or reached == hotel.points[id].new_channel
    }
  })
}

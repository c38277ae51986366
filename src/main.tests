// These tests run the real main on a simulated machine.
import server/scenarios {
  Behavior, CommandResult, PeerResponse, Peers, becomes_true, checkpoint, peer_address, run_command,
  set_peer, set_peer_behavior, start_command, wait, write_file,
}
import ./fake_controller { FakeController, site_json }
import ./samples { hotel_of, mixed_hotel, random_hotel }
import ./scenes/hotels {
  both_completed, chain, chain_completed, narrow_and_two_wide, narrow_and_wide, supporting, swap,
  triangle, triangle_unmoved,
}
import ./scenes/roll_backs { plan_roll_back }
import ./scenes/truth { check_report }
import ./site { Channel }
import ./spectrum_model { ghz_2_4, mhz_20, mhz_40, mhz_80 }

with scenarios, Peers = FakeController {}

// a and b swap channels. So do c and d, but c is alone in the gym.
const two_swaps = """
  \{"old_plan": \{"a": 1, "b": 6, "c": 1, "d": 6}, "new_plan": \{"a": 6, "b": 1, "c": 6, "d": 1},
   "interference": \{"a": ["b"], "c": ["d"]}, "spare_channels": [11],
   "coverage": \{"a": ["101"], "b": ["101"], "c": ["102", "gym"], "d": ["102"]}}
  """

fn with_site(contents: Str, scene: fn()) {
  settings: [Str] = ["CONTROLLER_URL={peer_address("controller")}", "CONTROLLER_TOKEN=placeholder"]
  scenarios.run(main, autostart: false, settings: settings, files: [("site.json", contents)], scene)
}

pub fn with_hotel(hotel: Site, scene: fn()) {
  Peers.install(hotel)
  with_site(site_json(hotel), scene)
}

// Returns the command for a window that opens now.
pub fn night_of(length: Duration) -> Text {
  end = Clock.now() + length
  Peers.set_window_end(end)
  Peers.set_direction(:forward)
  "run site.json --until {end} --state state"
}

pub fn roll_back_of(length: Duration) -> Text {
  command = night_of(length) + " --roll-back"
  Peers.set_direction(:back)
  command
}

pub type Route = points | nudge | retune | cancel

// Unless it's `optional`, the test fails if no call gets this response.
pub fn set_route(route: Route, response: PeerResponse, optional: Bool = false) {
  set_peer_behavior("controller", Behavior { path: "/{route.name}", response }, optional: optional)
}

test "a site file that's missing or wrong is refused" {
  with_site(`{"old_plan": {"a": 1}, "new_plan": {}, "interference": {}, "coverage": {}}`, () => {
    expect run_command("plan x")
      == CommandResult { exit_code: 2, stderr: "shuffle: \"x\": no such file or folder\n" }
    expect run_command("plan site.json")
      == CommandResult { exit_code: 2, stderr: "shuffle: site.json: new_plan leaves out a\n" }
  })
}

test "plan shows the moves, and what needs the staff's permission" {
  with_site(two_swaps, () => {
    expected = """
      park a: 1 -> 11
      move b: 6 -> 1
      move a: 11 -> 6
      completed: 2
        a: channel 6
        b: channel 1
      parked: 0
      unmoved: 2
        c: channel 1 (wants 6, but it's the only working point for room gym)
        d: channel 6 (wants 1, but c is in the way)
      unconfirmed: 0

      """
    expect run_command("plan site.json") == CommandResult { exit_code: 1, stdout: expected }
    expect run_command("plan site.json --allow-outage gym").exit_code == 0
  })
}

test "plan says when a circular wait needs a spare" {
  with_site(two_swaps.replace("[11]", "[]"), () => {
    expect run_command("plan site.json").stdout
      .contains("a: channel 1 (wants 6, but no spare channel was found to break its circular wait)")
  })
}

test "neighbors may share a channel in the old plan, but not in the new" {
  contents = site_json(chain())
  from = each(36, 44)
  with_site(contents.replace("36", "{from}"), () => {
    expect run_command("plan site.json")
      == CommandResult { stdout: "move b: 40 -> 48\nmove a: {from} -> 40\n{chain_completed}" }

    write_file("site.json", contents.replace("48", "44"))
    run = run_command("plan site.json")
    expect run.exit_code == 2 and run.stdout == "" and run.stderr.contains("interfere")
  })
}

test "a room's only point holds up those that wait for it, until staff allow an outage" {
  with_hotel(chain([[0, 1], [1]]), () => {
    expected = """
      completed: 1
        c: channel 44
      parked: 0
      unmoved: 2
        a: channel 36 (wants 40, but b is in the way)
        b: channel 40 (wants 48, but it's the only working point for room 102)
      unconfirmed: 0

      """
    expect run_command("plan site.json") == CommandResult { exit_code: 1, stdout: expected }
    expect run_command("plan site.json --allow-outage 102")
      == CommandResult { stdout: "move b: 40 -> 48\nmove a: 36 -> 40\n{chain_completed}" }
  })
}

test "a hotel with no points is complete" {
  with_site(`{"old_plan": {}, "new_plan": {}, "interference": {}, "coverage": {}}`, () => {
    expect run_command("plan site.json")
      == CommandResult { stdout: "completed: 0\nparked: 0\nunmoved: 0\nunconfirmed: 0\n" }
  })
}

test "a night breaks a circular wait, and ends as soon as it's done" {
  with_hotel(swap(), () => {
    start = Clock.now()
    run = run_command(night_of(4h))
    expect run.exit_code == 0 and Clock.now() - start < 1m
    expect run.stdout
      == "completed: 2\n  a: channel 6\n  b: channel 1\nparked: 0\nunmoved: 0\nunconfirmed: 0\n"
    expect Peers.retunes == ["a 11", "b 1", "a 6"]
  })
}

test "the controller is told which working points the devices should go to" {
  with_hotel(hotel_of([(1, 1), (2, 9), (3, 3), (4, 4)], rooms: [[0, 1, 2], [1, 3]]), () => {
    Peers.set_condition(2, :down)
    expect run_command(night_of(1h)).exit_code == 0
    expect Peers.nudges == ["b toward a d"] and Peers.retunes == ["b 9"]
  })
}

test "a point isn't retuned while its nudges fail" {
  with_hotel(swap(), () => {
    set_route(:nudge, each(:status(422), :status(500), :stall, :drop))
    since = checkpoint()
    run = run_command(night_of(2m))
    expect run.exit_code == 1 and run.stdout.contains("unmoved: 2")
    expect since.outgoing_calls("POST /nudge").size > 1
    expect since.outgoing_calls("POST /retune").is_empty()
  })
}

test "devices that won't leave get the nudge's whole wait" {
  with_hotel(swap(), () => {
    (option, allowed) = each(("", 30s), (" --nudge-wait 50s", 50s))
    Peers.set_condition(0, :keeps_devices)
    process = start_command(night_of(1h) + option)
    wait(allowed)
    expect Peers.retunes.is_empty()
    expect becomes_true(3s, () => Peers.retunes == ["a 11"]) and process.wait_for_exit(5m) == 0
  })
}

test "a fault that kills every point that's retuned takes down only eight" {
  with_hotel(hotel_of(List.filled(10, (Channel(1), Channel(2)))), () => {
    for point in 0..10 { Peers.set_condition(point, :dies_when_retuned) }
    for _ in 0..2 {
      start = Clock.now()
      expect run_command(night_of(5m)).stdout.contains("unconfirmed: 8") and Peers.retunes.size == 8
      expect 5m <= Clock.now() - start < 5m + 2s
    }
  })
}

test "a night starts from the controller's channels, and one in neither plan counts as parked" {
  with_hotel(swap(), () => {
    Peers.set_channel(1, 9)
    expect run_command(night_of(0s)).stdout.contains("parked: 1\n  b: channel 9")
    expect run_command(night_of(1h)).exit_code == 0 and Peers.retunes == ["a 6", "b 1"]
  })
}

test "several points move at once, up to the limit" {
  hotel = random_hotel(1, 24, 4, 1, is_rotation: true)
  with_hotel(hotel, () => {
    expect run_command(night_of(1h) + " --at-once 3").exit_code == 0
    expect Peers.most_at_once == 3
    expect Peers.channels() == hotel.points.map(point => point.new_channel)
  })
}

test "a room's only point moves only if staff allow it" {
  with_hotel(hotel_of([(1, 6)], rooms: [[0]]), () => {
    expect run_command(night_of(1h)).exit_code == 1 and Peers.retunes.is_empty()
    Peers.allow_outage("101")
    expect run_command(night_of(1h) + " --allow-outage 101").exit_code == 0
  })
}

test "devices are nudged again if the controller has been out of reach since their nudge" {
  with_hotel(swap(), () => {
    Peers.set_condition(0, :keeps_devices)
    process = start_command(night_of(4h))
    wait(3s)
    set_peer("controller", :down)
    wait(10m)
    set_peer("controller", :ok)
    expect becomes_true(1m, () => not Peers.retunes.is_empty())
    expect Peers.nudges == ["a toward b", "a toward b"]
    expect process.wait_for_exit(5m) == 0
  })
}

// The lines of a log that name a point, without their times.
pub fn lines_naming(log: Str, name: Str) -> List<Text> {
  log.lines().filter(line => line.words().has(name)).map(line => line.words().list()[1..].join(" "))
}

test "a night that meets no new fault brings home every point that it parks" (
  seed: u32,
  dying: u8,
) {
  set_time_limit(120s)
  hotel = random_hotel(seed, 10, 3, 2)
  with_hotel(hotel, () => {
    Peers.set_condition(dying % 10, :dies_when_retuned)
    _ = run_command(night_of(3m) + " --at-once 1")
    before = Peers.channels()
    _ = run_command(night_of(3m))
    for id, channel in Peers.channels() {
      expect channel == before[id] or channel == hotel.points[id].new_channel
    }
  })
}

pub type Tenths = Int where 0 <= it <= 300

// Checks all that `plan` prints, and that `run` makes those moves and gives that report.
fn check_plan_and_run(hotel: Site, moves: [Str], expected: Str, exit_code: Int) {
  with_hotel(hotel, () => {
    stdout = moves.map(move => "{move}\n").join("") + expected
    expect run_command("plan site.json") == CommandResult { exit_code, stdout }

    run = run_command(night_of(3m))
    expect run.exit_code == exit_code and run.stdout == expected
    expect Peers.retunes == moves.map(move => {
      words = move.words().list()
      "{words[1].trim_suffix(":")} {words[4]}"
    })
  })
}

test "a point waits for a neighbor whose block has its new channel" {
  check_plan_and_run(
    narrow_and_wide(),
    ["move b: 36 -> 52", "move a: 149 -> 44"],
    both_completed(44, 52),
    0,
  )
}

test "the point that's parked is one that supports a spare" {
  hotel = hotel_of([(36, 48), (44, 40)], [(0, 1)], [6, 165, 149], radios: [
    supporting(mhz_40, [48]),
    mhz_40,
  ])
  moves = ["park b: 44 -> 149", "move a: 36 -> 48", "move b: 149 -> 40"]
  check_plan_and_run(hotel, moves, both_completed(48, 40), 0)
}

test "spares that don't fit, or that overlap a neighbor, break no circular wait" {
  check_plan_and_run(triangle(), [], triangle_unmoved, 1)
}

test "at 2.4 GHz, a neighbor three channels away is in the way, and one four away isn't" {
  hotel = hotel_of([(11, 1), (4, 12), (13, 8)], [(1, 0), (1, 2)], rooms: [[1]], radios: [
    ghz_2_4,
    ghz_2_4,
    ghz_2_4,
  ])
  expected = """
    completed: 1
      c: channel 8
    parked: 0
    unmoved: 2
      a: channel 11 (wants 1, but b is in the way)
      b: channel 4 (wants 12, but it's the only working point for room 101)
    unconfirmed: 0

    """
  check_plan_and_run(hotel, ["move c: 13 -> 8"], expected, 1)
}

test "a spare is passed over if its block has a channel that a neighbor is on, or wants" {
  hotel = hotel_of(
    [(36, 52), (56, 40), (112, 112), (165, 128)],
    [(0, 1), (0, 2), (0, 3)],
    [100, 116, 149],
    [[3]],
    radios: [mhz_80, supporting(mhz_80, [40, 56]), mhz_20, mhz_20],
  )
  expected = """
    completed: 3
      a: channel 52
      b: channel 40
      c: channel 112
    parked: 0
    unmoved: 1
      d: channel 165 (wants 128, but it's the only working point for room 101)
    unconfirmed: 0

    """
  moves = ["park a: 36 -> 149", "move b: 56 -> 40", "move a: 149 -> 52"]
  check_plan_and_run(hotel, moves, expected, 1)
}

test "a point moves within its block only once a neighbor that it overlaps has left" {
  hotel = hotel_of([(149, 153), (161, 144)], [(0, 1)], radios: [mhz_80, mhz_40])
  moves = ["move b: 161 -> 144", "move a: 149 -> 153"]
  check_plan_and_run(hotel, moves, both_completed(153, 144), 0)
}

test "both commands refuse radios that don't fit the site, and name the point" {
  misfit = "which doesn't fit its band and width"
  cases: List<(Text, Text, Text)> = [
    (`,"b":{"band":"5","width":80}`, "", "radios leaves out b"),
    ("80", "160", `"radios.b.width": must be 20, 40 or 80`),
    ("36", "165", "old_plan gives b channel 165, {misfit}"),
    ("36", "38", "old_plan gives b channel 38, {misfit}"),
    ("80", `80,"channels":[52,6]`, "radios gives b channel 6, {misfit}"),
    ("80", `80,"channels":[]`, "new_plan gives b channel 52, which it doesn't support"),
    ("80", `20,"channels":[36,40,44,48]`, "new_plan gives b channel 52, which it doesn't support"),
    ("52", "36", "new_plan puts a and b on overlapping channels 44 and 36, but they interfere"),
  ]
  (before, after, message) = each(cases)
  with_site(site_json(narrow_and_wide()).replace(before, after), () => {
    refusal = CommandResult { exit_code: 2, stderr: "shuffle: site.json: {message}\n" }
    expect run_command("plan site.json") == refusal and run_command(night_of(3m)) == refusal
    expect run_command("plan site.json --roll-back") == refusal
    expect run_command(roll_back_of(3m)) == refusal
  })
}

test "a new plan is refused if a narrow point is inside a wide neighbor's block" {
  contents = site_json(hotel_of([(52, 36), (149, 100)], [(0, 1)], radios: [mhz_80, mhz_20]))
  with_site(contents.replace("100", "48"), () => {
    run = run_command("plan site.json")
    expect run.exit_code == 2 and run.stdout == ""
    expect run.stderr.contains("a and b on overlapping channels 36 and 48, but they interfere")
  })
}

test "a point on a channel that doesn't fit it holds up its neighbor until it has moved" {
  with_hotel(narrow_and_two_wide(), () => {
    Peers.set_channel(2, 165)
    run = run_command(night_of(3m) + each("", " --at-once 1"))
    expect run.exit_code == 0 and Peers.retunes.sorted() == ["a 44", "b 52", "c 100"]
    before_a = run.stderr.cut_text("moving a").0
    expect before_a.contains("b is confirmed") and before_a.contains("c is confirmed")
    expect not run.stderr.contains("is bad")
  })
}

test "neighbors whose spares overlap take turns to park" {
  hotel = hotel_of(
    [(36, 52), (52, 36), (100, 116), (116, 100)],
    [(0, 1), (2, 3), (0, 2)],
    [149, 153],
    radios: [
      supporting(mhz_80, [52, 149]),
      supporting(mhz_80, [36]),
      supporting(mhz_80, [116, 153]),
      supporting(mhz_80, [100]),
    ],
  )
  with_hotel(hotel, () => {
    expect run_command("plan site.json").exit_code == 0
    expect run_command(night_of(3m)).exit_code == 0
    expect Peers.retunes == ["a 149", "b 36", "a 52", "c 153", "d 100", "c 116"]
  })
}

test "with mixed radios, a point that's found on any channel has no neighbor moved over it" (
  seed: u32,
  stray: u8,
  channel: Channel,
) {
  set_time_limit(120s)
  hotel = mixed_hotel(seed, 12)
  with_hotel(hotel, () => {
    Peers.set_channel(stray % 12, channel)
    before = Peers.channels()
    check_report(hotel, run_command(night_of(1h)))
    for id, reached in Peers.channels() {
      expect reached == before[id] or reached == hotel.points[id].new_channel
    }
  })
}

const demo_hotel: Str = embed "../demo/hotel.json"

test "the demo parks a 2.4 GHz point on a channel of its own band" {
  with_site(demo_hotel, () => {
    expected = """
      move bar: 60 -> 100
      move lobby: 36 -> 52
      park east: 1 -> 13
      move west: 9 -> 1
      move middle: 5 -> 9
      move east: 13 -> 5
      completed: 5
        east: channel 5
        middle: channel 9
        west: channel 1
        lobby: channel 52
        bar: channel 100
      parked: 0
      unmoved: 1
        gym: channel 165 (wants 44, but it's the only working point for room fitness)
      unconfirmed: 0

      """
    expect run_command("plan site.json") == CommandResult { exit_code: 1, stdout: expected }
    expect run_command("plan site.json --allow-outage fitness").exit_code == 0
  })
}

test "a roll-back refuses a new plan in which neighbors overlap" {
  with_site(site_json(chain()).replace("48", "44"), () => {
    run = plan_roll_back()
    expect run.exit_code == 2 and run.stdout == "" and run.stderr.contains("interfere")
  })
}

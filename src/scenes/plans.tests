// What `plan` prints, and which site files are refused.
import server/scenarios { CommandResult, Peers, run_command, write_file }
import ../fake_controller { FakeController, site_json }
import ../main { night_of, roll_back_of, with_hotel, with_site }
import ../samples { hotel_of }
import ../spectrum_model { ghz_2_4, mhz_20, mhz_80 }
import ./hotels { chain, chain_completed, narrow_and_wide }
import ./roll_backs { plan_roll_back }

with scenarios, Peers = FakeController {}

// a and b swap channels. So do c and d, but c is alone in the gym.
const two_swaps = """
  \{"old_plan": \{"a": 1, "b": 6, "c": 1, "d": 6}, "new_plan": \{"a": 6, "b": 1, "c": 6, "d": 1},
   "interference": \{"a": ["b"], "c": ["d"]}, "spare_channels": [11],
   "coverage": \{"a": ["101"], "b": ["101"], "c": ["102", "gym"], "d": ["102"]}}
  """

test "plan shows the moves, and what needs the staff's permission" {
  with_site(two_swaps, () => {
    expected = """
      park a: 1 -> 11
      move b: 6 -> 1
      move a: 11 -> 6
      completed: 2
        a: channel 6
        b: channel 1
      parked: 0
      unmoved: 2
        c: channel 1 (wants 6, but it's the only working point for room gym)
        d: channel 6 (wants 1, but c is in the way)
      unconfirmed: 0

      """
    expect run_command("plan site.json") == CommandResult { exit_code: 1, stdout: expected }
    expect run_command("plan site.json --allow-outage gym").exit_code == 0
  })
}

test "plan says when a circular wait needs a spare" {
  with_site(two_swaps.replace("[11]", "[]"), () => {
    expect run_command("plan site.json").stdout
      .contains("a: channel 1 (wants 6, but no spare channel was found to break its circular wait)")
  })
}

test "neighbors on two circular waits take turns on one spare" {
  hotel = hotel_of([(36, 40), (40, 36), (44, 48), (48, 44)], [(0, 1), (0, 2), (2, 3)], [149])
  with_hotel(hotel, () => {
    stdout = """
      park a: 36 -> 149
      move b: 40 -> 36
      move a: 149 -> 40
      park c: 44 -> 149
      move d: 48 -> 44
      move c: 149 -> 48
      completed: 4
        a: channel 40
        b: channel 36
        c: channel 48
        d: channel 44
      parked: 0
      unmoved: 0
      unconfirmed: 0

      """
    expect run_command("plan site.json") == CommandResult { stdout }
  })
}

test "each band parks on a spare of its own" {
  hotel = hotel_of(
    [(1, 5), (5, 1), (36, 52), (52, 36)],
    [(0, 1), (0, 2), (2, 3)],
    [149, 13],
    radios: [ghz_2_4, ghz_2_4, mhz_80, mhz_80],
  )
  with_hotel(hotel, () => {
    stdout = """
      park a: 1 -> 13
      move b: 5 -> 1
      move a: 13 -> 5
      park c: 36 -> 149
      move d: 52 -> 36
      move c: 149 -> 52
      completed: 4
        a: channel 5
        b: channel 1
        c: channel 52
        d: channel 36
      parked: 0
      unmoved: 0
      unconfirmed: 0

      """
    expect run_command("plan site.json") == CommandResult { stdout }
  })
}

test "a room's only point holds up those that wait for it, until staff allow an outage" {
  with_hotel(chain([[0, 1], [1]]), () => {
    expected = """
      completed: 1
        c: channel 44
      parked: 0
      unmoved: 2
        a: channel 36 (wants 40, but b is in the way)
        b: channel 40 (wants 48, but it's the only working point for room 102)
      unconfirmed: 0

      """
    expect run_command("plan site.json") == CommandResult { exit_code: 1, stdout: expected }
    expect run_command("plan site.json --allow-outage 102")
      == CommandResult { stdout: "move b: 40 -> 48\nmove a: 36 -> 40\n{chain_completed}" }
  })
}

test "a hotel with no points is complete" {
  with_site(`{"old_plan": {}, "new_plan": {}, "interference": {}, "coverage": {}}`, () => {
    expect run_command("plan site.json")
      == CommandResult { stdout: "completed: 0\nparked: 0\nunmoved: 0\nunconfirmed: 0\n" }
  })
}

const demo_hotel: Str = embed "../../demo/hotel.json"

test "the demo parks a 2.4 GHz point on a channel of its own band" {
  with_site(demo_hotel, () => {
    expected = """
      move bar: 60 -> 100
      move lobby: 36 -> 52
      park east: 1 -> 13
      move west: 9 -> 1
      move middle: 5 -> 9
      move east: 13 -> 5
      completed: 5
        east: channel 5
        middle: channel 9
        west: channel 1
        lobby: channel 52
        bar: channel 100
      parked: 0
      unmoved: 1
        gym: channel 165 (wants 44, but it's the only working point for room fitness)
      unconfirmed: 0

      """
    expect run_command("plan site.json") == CommandResult { exit_code: 1, stdout: expected }
    expect run_command("plan site.json --allow-outage fitness").exit_code == 0
  })
}

test "a site file that's missing or wrong is refused" {
  with_site(`{"old_plan": {"a": 1}, "new_plan": {}, "interference": {}, "coverage": {}}`, () => {
    expect run_command("plan x")
      == CommandResult { exit_code: 2, stderr: "shuffle: \"x\": no such file or folder\n" }
    expect run_command("plan site.json")
      == CommandResult { exit_code: 2, stderr: "shuffle: site.json: new_plan leaves out a\n" }
  })
}

test "an outage in an unknown room is refused, and so is a point that coverage leaves out" {
  contents = """
    \{"old_plan": \{"a": 36, "lobby": 44}, "new_plan": \{"a": 40, "lobby": 48},
     "interference": \{}, "coverage": \{"a": []}}
    """
  with_site(contents, () => {
    expect run_command("plan site.json")
      == CommandResult { exit_code: 2, stderr: "shuffle: site.json: coverage leaves out lobby\n" }

    write_file("site.json", site_json(hotel_of([(36, 40)], rooms: [[0]])))
    stderr = "shuffle: site.json: an outage is allowed in room 110, which no point covers\n"
    expect run_command("plan site.json --allow-outage 110")
      == CommandResult { exit_code: 2, stderr }
  })
}

test "neighbors may share a channel in the old plan, but not in the new" {
  contents = site_json(chain())
  from = each(36, 44)
  with_site(contents.replace("36", "{from}"), () => {
    expect run_command("plan site.json")
      == CommandResult { stdout: "move b: 40 -> 48\nmove a: {from} -> 40\n{chain_completed}" }

    write_file("site.json", contents.replace("48", "44"))
    run = run_command("plan site.json")
    expect run.exit_code == 2 and run.stdout == "" and run.stderr.contains("interfere")
  })
}

test "a roll-back refuses a new plan in which neighbors overlap" {
  with_site(site_json(chain()).replace("48", "44"), () => {
    run = plan_roll_back()
    expect run.exit_code == 2 and run.stdout == "" and run.stderr.contains("interfere")
  })
}

test "both commands refuse radios that don't fit the site, and name the point" {
  misfit = "which doesn't fit its band and width"
  cases: List<(Text, Text, Text)> = [
    (`,"b":{"band":"5","width":80}`, "", "radios leaves out b"),
    ("80", "160", `"radios.b.width": must be 20, 40 or 80`),
    ("36", "165", "old_plan gives b channel 165, {misfit}"),
    ("36", "38", "old_plan gives b channel 38, {misfit}"),
    ("80", `80,"channels":[52,6]`, "radios gives b channel 6, {misfit}"),
    ("80", `80,"channels":[]`, "new_plan gives b channel 52, which it doesn't support"),
    ("80", `20,"channels":[36,40,44,48]`, "new_plan gives b channel 52, which it doesn't support"),
    ("52", "36", "new_plan puts a and b on overlapping channels 44 and 36, but they interfere"),
  ]
  (before, after, message) = each(cases)
  with_site(site_json(narrow_and_wide()).replace(before, after), () => {
    refusal = CommandResult { exit_code: 2, stderr: "shuffle: site.json: {message}\n" }
    expect run_command("plan site.json") == refusal and run_command(night_of(3m)) == refusal
    expect run_command("plan site.json --roll-back") == refusal
    expect run_command(roll_back_of(3m)) == refusal
  })
}

test "a new plan is refused if a narrow point is inside a wide neighbor's block" {
  contents = site_json(hotel_of([(52, 36), (149, 100)], [(0, 1)], radios: [mhz_80, mhz_20]))
  with_site(contents.replace("100", "48"), () => {
    run = run_command("plan site.json")
    expect run.exit_code == 2 and run.stdout == ""
    expect run.stderr.contains("a and b on overlapping channels 36 and 48, but they interfere")
  })
}

// These tests run the real main on a simulated machine.
import server/scenarios { CommandResult, run_command }

with scenarios

// a and b swap channels. So do c and d, but c is alone in the gym.
const two_swaps = """
  \{"old_plan": \{"a": 1, "b": 6, "c": 1, "d": 6}, "new_plan": \{"a": 6, "b": 1, "c": 6, "d": 1},
   "interference": \{"a": ["b"], "c": ["d"]}, "spare_channels": [11],
   "coverage": \{"a": ["101"], "b": ["101"], "c": ["102", "gym"], "d": ["102"]}}
  """

fn with_site(contents: Str, scene: fn()) {
  scenarios.run(main, autostart: false, files: [("site.json", contents)], scene)
}

test "a site file that's missing or wrong is refused" {
  with_site(`{"old_plan": {"a": 1}, "new_plan": {}, "interference": {}, "coverage": {}}`, () => {
    expect run_command("plan x")
      == CommandResult { exit_code: 2, stderr: "shuffle: \"x\": no such file or folder\n" }
    expect run_command("plan site.json")
      == CommandResult { exit_code: 2, stderr: "shuffle: site.json: new_plan leaves out a\n" }
  })
}

test "plan shows the moves, and what needs the staff's permission" {
  with_site(two_swaps, () => {
    expected = """
      park a: 1 -> 11
      move b: 6 -> 1
      move a: 11 -> 6
      completed: 2
        a: channel 6
        b: channel 1
      parked: 0
      unmoved: 2
        c: channel 1 (wants 6, but it's the only working point for room gym)
        d: channel 6 (wants 1, but c is in the way)
      unconfirmed: 0

      """
    expect run_command("plan site.json") == CommandResult { exit_code: 1, stdout: expected }
    expect run_command("plan site.json --allow-outage gym").exit_code == 0
  })
}

test "plan says when a circular wait needs a spare" {
  with_site(two_swaps.replace("[11]", "[]"), () => {
    expect run_command("plan site.json").stdout
      .contains("a: channel 1 (wants 6, but no spare channel was found to break its circular wait)")
  })
}

test "a hotel with no points is complete" {
  with_site(`{"old_plan": {}, "new_plan": {}, "interference": {}, "coverage": {}}`, () => {
    expect run_command("plan site.json")
      == CommandResult { stdout: "completed: 0\nparked: 0\nunmoved: 0\nunconfirmed: 0\n" }
  })
}

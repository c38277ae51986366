// These tests run the real main on a simulated machine.
import server/scenarios { CommandResult, run_command }

with scenarios

test "a site file that's missing or wrong is refused" {
  wrong = `{"old_plan": {"a": 1}, "new_plan": {}, "interference": {}, "coverage": {}}`
  scenarios.run(main, autostart: false, files: [("wrong.json", wrong)], () => {
    expect run_command("x")
      == CommandResult { exit_code: 2, stderr: "shuffle: \"x\": no such file or folder\n" }
    expect run_command("wrong.json")
      == CommandResult { exit_code: 2, stderr: "shuffle: wrong.json: new_plan leaves out a\n" }
  })
}

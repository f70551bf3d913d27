// These tests run the real main on a simulated machine.
import server/scenarios { CommandResult, run_command }

test "the base is printed" with scenarios {
  scenarios.run(main, autostart: false, files: [("base.json", `{"a":1}`)], () => {
    expect run_command("base.json") == CommandResult { stdout: "\{\n  \"a\": 1\n}\n" }
  })
}

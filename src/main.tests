// These tests run the real main on a simulated machine.
import server/scenarios { CommandResult, run_command, write_file }

test "overlays apply in the order given" with scenarios {
  scenarios.run(main, autostart: false, () => {
    write_file("base.json", `{"a": 1}`)
    write_file("set.json", `{"a": 2}`)
    write_file("remove.json", `{"a": {"$remove": true}}`)
    expect run_command("base.json set.json remove.json") == CommandResult { stdout: "\{}\n" }
    expect run_command("base.json remove.json set.json").stdout == "\{\n  \"a\": 2\n}\n"
  })
}

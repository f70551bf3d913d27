// These tests run the real main on a simulated machine.
import json
import server/scenarios { CommandResult, read_file, run_command, write_file }

const base = `{"db": {"host": "a", "port": 1}, "debug": true}`
const site = `{"db": {"host": "site"}}`
const edit_machine = "base.json site.json -o machine.json"

// Stands in for the editor. It notes what it was shown, and saves what the test said to type.
fn fake_editor(_name: Str) -> u8 {
  file = Env.get("APP_FILE") else return 99  // This is how std/user passes the file to sh.
  {
    io.save("/tmp/editor/shown", io.read("{file}"))
    if io.exists("/tmp/editor/typed") { io.save("{file}", io.read("/tmp/editor/typed")) }
  } catch _ {
    return 99
  }

  0
}

fn with_tool(scene: fn()) {
  scenarios.run(
    main,
    autostart: false,
    settings: ["EDITOR=fake"],
    files: [("base.json", base), ("site.json", site), ("/tmp/editor/shown", "")],
    other_programs: fake_editor,
    scene,
  )
}

fn will_type(text: [u8]) { write_file("/tmp/editor/typed", text) }

// Returns the file's JSON with no spaces.
fn json_in(path: Str) -> Text? {
  json.normalize(try read_file(path)) catch _ { return none }
}

test "the merged tree is opened, and the edit becomes the top overlay" with scenarios {
  with_tool(() => {
    will_type(`{"db": {"host": "site", "port": 2}, "tags": ["b", "a"]}`)
    expect run_command(edit_machine) == CommandResult {
      stdout: "~ db.port: 1 -> 2\n- debug: true\n+ tags: [\"b\",\"a\"]\n",
      stderr: "Wrote machine.json.\n",
    }

    expect json_in("/tmp/editor/shown") == `{"db":{"host":"site","port":1},"debug":true}`
    expect json_in("machine.json") == `{"db":{"port":2},"debug":{"$remove":true},"tags":["b","a"]}`
    expect read_file("base.json") == base
    expect read_file("site.json") == site
  })
}

test "overlays apply in the order given" with scenarios {
  with_tool(() => {
    write_file("no-db.json", `{"db": {"$remove": true}}`)
    expect run_command("base.json site.json no-db.json -o machine.json").exit_code == 0
    expect json_in("/tmp/editor/shown") == `{"debug":true}`
    expect run_command("base.json no-db.json site.json -o machine.json").exit_code == 0
    expect json_in("/tmp/editor/shown") == `{"db":{"host":"site"},"debug":true}`
  })
}

test "an unchanged tree gives an empty overlay" with scenarios {
  with_tool(() => {
    expect run_command(edit_machine)
      == CommandResult { stdout: "No changes.\n", stderr: "Wrote machine.json.\n" }
    expect read_file("machine.json") == "\{}\n"
  })
}

test "an overlay that's already right is left alone" with scenarios {
  with_tool(() => {
    write_file("machine.json", `{ "z": 1, "debug": false }`)
    expect run_command(edit_machine)
      == CommandResult { stdout: "No changes.\n", stderr: "Left machine.json as it was.\n" }
    expect read_file("machine.json") == `{ "z": 1, "debug": false }`
  })
}

test "earlier edits stay, unless they're undone or had no effect" with scenarios {
  with_tool(() => {
    write_file("machine.json", `{"db": {"host": "site", "port": 2}, "debug": {"$remove": true}}`)
    will_type(`{"db": {"host": "site", "port": 2}, "debug": true}`)
    expect run_command(edit_machine).stdout
      == "+ debug: true\nDropping 1 overlay entry that had no effect.\n"
    expect json_in("/tmp/editor/shown") == `{"db":{"host":"site","port":2}}`
    expect json_in("machine.json") == `{"db":{"port":2}}`
  })
}

test "an edit that doesn't parse writes nothing" with scenarios {
  with_tool(() => {
    will_type(`{"db": `)
    expect run_command(edit_machine).exit_code == 1
    expect read_file("machine.json") is none
  })
}

fn not_started(message: Str) -> CommandResult {
  CommandResult { exit_code: 2, stderr: "edit-tree: {message}\n" }
}

test "a file that can't be used is reported before the editor opens" with scenarios {
  with_tool(() => {
    expect run_command("base.json typo.json -o machine.json")
      == not_started("typo.json: no such file or folder")

    write_file("machine.json", "[]")
    expect run_command(edit_machine)
      == not_started("machine.json must be an object at the top level")

    write_file("site.json", [0xff])
    expect run_command(edit_machine) == not_started("site.json: it isn't UTF-8 text")
    expect read_file("/tmp/editor/shown") == ""
  })
}

test "with no editor set, it says how to choose one" with scenarios {
  scenarios.run(main, autostart: false, files: [("base.json", base)], () => {
    expect run_command("base.json -o machine.json")
      == not_started("set VISUAL or EDITOR to your editor")
  })
}

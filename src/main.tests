// These tests run the real main on a simulated machine.
import json
import server/scenarios { CommandResult, read_file, run_command, write_file }
import ./scenes/fake_editor as editor
import ./scenes/helpers {
  all_files, clash_reason, draft_after, draft_of_dry_run, draft_path, finish, json_in,
  kept_in_draft, marker_reason, not_started, previewed, start_editing,
}
import ./model { Entries, Puts }

pub const usual_base = `{"db": {"host": "a", "port": 1}, "debug": true}`
pub const usual_site = `{"db": {"host": "site"}}`

pub const edit_machine = "base.json site.json -o machine.json"
pub const resume_machine = "base.json site.json -o machine.json --resume d.json"
pub const resume_as_is = "base.json -o machine.json --resume d.json --no-edit"

// Runs the scene on a machine with the fake editor, whose files are base.json and site.json.
pub fn with_editor(scene: fn()) {
  scenarios.run(
    main,
    autostart: false,
    settings: ["EDITOR=fake"],
    files: [("base.json", usual_base), ("site.json", usual_site), (editor.shown_file, "")],
    other_programs: editor.run,
    scene,
  )
}

// Writes a draft whose edit began from the base and the site's overlay, as they are at first.
pub fn write_draft(text: [u8]) {
  write_file("d.json", text)
  write_file("d.json.start", `{"db": {"host": "site", "port": 1}, "debug": true}`)
}

// Runs the scene on a machine with no editor, whose files are base.json, d.json and its start.
pub fn with_draft(base: Str, start: Str, draft: Str, scene: fn()) {
  without_editor([("base.json", base), ("d.json.start", start), ("d.json", draft)], scene)
}

pub fn without_editor(files: [(Str, [u8])], scene: fn()) {
  scenarios.run(main, autostart: false, files: files, scene)
}

test "a draft with a typo is mended and resumed, and others' changes stay" with scenarios {
  with_editor(() => {
    typo = `{"db": {"host": "site", "port": 2}, "debug": true,}`
    editor.will_type(typo)
    draft = draft_path(run_command(edit_machine))
    start = read_file("{draft}.start")

    write_file("site.json", `{"db": {"host": "moved"}}`)
    write_file("machine.json", `{"debug": {"$remove": true}}`)
    editor.will_type(typo.replace(",}", "}"))
    expect run_command("{edit_machine} --resume {draft}")
      == CommandResult { stdout: "~ db.port: 1 -> 2\n", stderr: "Wrote machine.json.\n" }

    expect editor.shown() == typo
    expect json_in("machine.json") == `{"db":{"port":2},"debug":{"$remove":true}}`
    expect read_file(draft) == typo and read_file("{draft}.start") == start
  })
}

test "a draft of a resumed draft undoes nobody's changes either" with scenarios {
  with_editor(() => {
    write_draft(`{"db": {"host": "site", "port": 2}, "debug": true}`)
    write_file("machine.json", `{"first": 1}`)
    process = start_editing(resume_machine)
    write_file("machine.json", `{"first": 1, "second": 2}`)
    result = finish(process)
    expect draft_after(result, "machine.json changed while you were editing", start: "d.json.start")
      == read_file("d.json")

    expect run_command("{edit_machine} --resume {draft_path(result)}").exit_code == 0
    expect json_in("machine.json") == `{"db":{"port":2},"first":1,"second":2}`
  })
}

test "a clash is listed, and what was saved is kept as a new draft" with scenarios {
  with_editor(() => {
    write_draft("")
    write_file("machine.json", `{"db": {"port": 3}, "theirs": 1}`)
    typed = `{"db": {"host": "site", "port": 2}}`
    editor.will_type(typed)
    result = run_command(resume_machine)
    expect result.stdout == "! db.port: was 1, mine 2, theirs 3\n"
    expect draft_after(result, clash_reason, start: "d.json.start") == typed
    expect read_file("machine.json") == `{"db": {"port": 3}, "theirs": 1}`
    expect read_file("d.json") == ""
  })
}

test "however a resumed edit is stopped, its new draft has the old start" with scenarios {
  is_changed = each(true, false)
  is_signaled = each(true, false)
  with_editor(() => {
    write_draft(`{"a": 1}`)
    write_file("machine.json", `{"theirs": 1}`)
    if is_changed { editor.will_type(`{"a": 2}`) }
    if not is_signaled { editor.will_fail() }
    process = start_editing(resume_machine)
    if is_signaled { process.signal(:term) }
    result = finish(process)
    (reason, exit_code) = if is_signaled {
      ("the editor was stopped", 143)
    } else {
      ("the editor exited with code 3", 1)
    }

    expect draft_after(result, reason, exit_code, "d.json.start")
      == if is_changed { `{"a": 2}` } else { `{"a": 1}` }
    expect draft_path(result) != "d.json" and read_file("d.json") == `{"a": 1}`
  })
}

test "a draft that isn't UTF-8 still opens" with scenarios {
  with_editor(() => {
    write_draft(concat([`{"a": "caf`, [0xe9], `"}`]))
    editor.will_type(`{"a": "café"}`)
    expect run_command(resume_machine).exit_code == 0
    expect editor.shown() == "\{\"a\": \"caf\u{fffd}\"}"
  })
}

test "with --no-edit, the draft counts as saved, and resuming it again changes nothing"
    with scenarios {
  start = `{"allow": ["10.0.0.1", "10.0.0.9"], "db": {"host": "db.paris", "port": 5432}, `
    + `"debug": true, "tls": {"min": "1.2"}}`
  today = `{"allow": ["10.0.0.1"], "db": {"host": "localhost", "port": 5432}, `
    + `"tls": {"min": "1.3"}, "trace": false}`
  draft = start.replace("5432", "6432")
  with_draft(base: today, start, draft, () => {
    write_file("site.json", `{"db": {"host": "db.paris"}}`)
    for stdout in ["~ db.port: 5432 -> 6432\n", "No changes.\n"] {
      expect run_command("{resume_machine} --no-edit")
        == CommandResult { stdout, stderr: "Wrote machine.json.\n" }
      expect json_in("machine.json") == `{"db":{"port":6432}}`
      expect read_file("d.json") == draft and read_file("d.json.start") == start
    }
  })
}

test "resuming a written draft makes its change again, if somebody has put that setting back"
    with scenarios {
  start = `{"port": 1}`
  with_draft(base: start, start, draft: `{"port": 2}`, () => {
    expect run_command(resume_as_is).exit_code == 0
    write_file("machine.json", `{"theirs": 1}`)
    expect run_command(resume_as_is)
      == CommandResult { stdout: "~ port: 1 -> 2\n", stderr: "Wrote machine.json.\n" }
    expect json_in("machine.json") == `{"port":2,"theirs":1}`
  })
}

test "the summary of a resumed edit compares it with today's tree" with scenarios {
  start = `{"debug": true, "name": "x", "proxy": false, "workers": 4}`
  draft = `{"name": "x", "proxy": {"port": 3128, "tls": true}, "workers": 4}`
  with_draft(base: start, start, draft, () => {
    write_file(
      "machine.json",
      `{"name": {"$remove": true}, "proxy": {"host": "p1", "tls": true}, "workers": 4}`,
    )
    expect run_command(resume_as_is) == CommandResult {
      stdout: "- debug: true\n+ proxy.port: 3128\n"
        + "Dropping 1 overlay entry that had no effect.\n  workers\n",
      stderr: "Wrote machine.json.\n",
    }

    expect json_in("machine.json")
      == `{"debug":{"$remove":true},"name":{"$remove":true},`
        + `"proxy":{"host":"p1","port":3128,"tls":true}}`
  })
}

test "each clash is listed until --mine or --theirs names its very path" with scenarios {
  start = `{"allow": ["a"], "cache": {"ttl": 60}, "db": {"pool": 5, "port": 5432}, `
    + `"log": {"level": "info"}}`
  mine = `{"a.b": 1, "allow": ["a", "b"], "db": {"pool": 8, "port": 6432}, `
    + `"log": {"level": "debug"}}`
  theirs =
    `{"a.b": null, "allow": ["a", "c"], "cache": {"ttl": 90}, ` + `"db": {"pool": 5, "port": 7000}}`
  clashes = [
    `! "a.b": was (absent), mine 1, theirs null`,
    `! allow: was ["a"], mine ["a","b"], theirs ["a","c"]`,
    `! cache: was {"ttl":60}, mine (absent), theirs {"ttl":90}`,
    `! db.port: was 5432, mine 6432, theirs 7000`,
    `! log: was {"level":"info"}, mine {"level":"debug"}, theirs (absent)`,
  ]

  with_draft(base: theirs, start, draft: mine, () => {
    expect run_command(resume_as_is) == kept_in_draft(clash_reason, clashes.join("\n") + "\n")

    settle_three = "{resume_as_is} --mine cache --theirs allow --theirs log"
    expect run_command("{settle_three} --mine a.b --mine db")
      == kept_in_draft(clash_reason, "{clashes[0]}\n{clashes[3]}\n")
    expect read_file("machine.json") is none

    expect run_command(settle_three + ` --mine '"a.b"' --theirs db.port --theirs db.pool`)
      == CommandResult {
        stdout: "~ \"a.b\": null -> 1\n- cache: \{\"ttl\":90}\n~ db.pool: 5 -> 8\n",
        stderr: "Wrote machine.json.\n",
      }

    expect json_in("machine.json") == `{"a.b":1,"cache":{"$remove":true},"db":{"pool":8}}`
  })
}

test "any clash can be named as it was printed" with scenarios {
  key = each("-x", "--help", "-3", "-", "", "a b", "é", "\"\\", "\n", "\u{fffd}", "\u{10fee9}")
  base = "\{{json.quote(key)}: 1}"
  draft = "\{{json.quote(key).replace("\u{fffd}", `\ufffd`)}: 2}"
  with_draft(base, start: `{}`, draft, () => {
    path = run_command(resume_as_is).stdout.trim_prefix("! ").cut(':').0
    option = if path.starts_with("-") { "--mine='{path}'" } else { "--mine '{path}'" }
    expect run_command("{resume_as_is} {option} {option}").stdout == "~ {path}: 1 -> 2\n"
  })
}

test "a dry run prints the overlay after the summary, and a real run then writes it"
    with scenarios {
  today = `{"allow": ["a", "b"], "db": {"host": "localhost", "port": 5432}, "debug": true, `
    + `"workers": 8}`
  start = today.replace("localhost", "db.paris").replace("8", "4")
  draft = `{"allow": ["b", "a"], "db": {"host": "db.paris", "port": 6432}, "workers": 4}`
  summary = "~ allow: [\"a\",\"b\"] -> [\"b\",\"a\"]\n~ db.port: 5432 -> 6432\n- debug: true\n"
  overlay = "\{\n  \"allow\": [\n    \"b\",\n    \"a\"\n  ],\n  \"db\": \{\n    \"port\": 6432\n"
    + "  },\n  \"debug\": \{\n    \"$remove\": true\n  }\n}\n"
  with_draft(base: today, start, draft, () => {
    write_file("site.json", `{"db": {"host": "db.paris"}}`)
    command = "{resume_machine} --no-edit"
    expect run_command("{command} --dry-run") == previewed(summary + overlay)
    expect read_file("machine.json") is none
    expect run_command(command)
      == CommandResult { stdout: summary, stderr: "Wrote machine.json.\n" }
    expect read_file("machine.json") == overlay
  })
}

test "a dry run prints a kept layout as it is, and only adds a newline that's missing"
    with scenarios {
  (ending, printed) = each(("", "\n"), ("\n", "\n"), ("\r\n\n", "\r\n\n"), ("\n ", "\n \n"))
  value = each("2", "\"\u{202e}\u{9b}é\"")
  tree = "\{\"a\": 5, \"b\": {value}}"
  layout = "\{ \"b\":{value},  \"a\":5 }"
  with_draft(base: `{"a": 1, "b": 1}`, start: tree, draft: tree, () => {
    write_file("machine.json", layout + ending)
    expect run_command("{resume_as_is} --dry-run") == previewed("No changes.\n{layout}{printed}")
    expect read_file("machine.json") == layout + ending
  })
}

test "a dry run prints an empty overlay, and leaves the old one" with scenarios {
  (below, merged) = (`{"a": 1, "b": 1}`, `{"a": 5, "b": 1}`)
  with_draft(base: below, start: merged, draft: below, () => {
    write_file("machine.json", merged)
    expect run_command("{resume_as_is} --dry-run")
      == previewed("~ a: 5 -> 1\nDropping 1 overlay entry that had no effect.\n  b\n\{}\n")
    expect read_file("machine.json") == merged
  })
}

test "a clash stops a dry run until it's settled, and a missing folder doesn't" with scenarios {
  base = `{"pool": 5, "port": 7000}`
  start = `{"pool": 5, "port": 5432}`
  draft = `{"pool": 8, "port": 6432}`
  with_draft(base, start, draft, () => {
    expect run_command("{resume_as_is} --dry-run")
      == kept_in_draft(clash_reason, "! port: was 5432, mine 6432, theirs 7000\n")

    file = "sites/new/machine.json"
    stdout = "~ pool: 5 -> 8\n~ port: 7000 -> 6432\n\{\n  \"pool\": 8,\n  \"port\": 6432\n}\n"
    expect run_command("base.json -o {file} --resume d.json --no-edit --dry-run --mine port")
      == previewed(stdout, file)
    expect read_file(file) is none
  })
}

test "a typo stops a dry run, and so does a second --dry-run" with scenarios {
  with_draft(base: `{"a": 1}`, start: `{"a": 1}`, draft: `{"a": 2,}`, () => {
    expect run_command("{resume_as_is} --dry-run")
      == kept_in_draft("the edited tree must be JSON, but has a syntax error at byte 8")

    write_file("d.json", `{"a": 2}`)
    expect run_command("{resume_as_is} --dry-run --dry-run")
      == not_started("--dry-run was given twice (see --help)")
  })
}

test "a dry run keeps what was typed, and resuming that writes what was printed" with scenarios {
  command = each(edit_machine, resume_machine)
  with_editor(() => {
    write_draft(`{}`)
    typed = `{"db": {"host": "site", "port": 1}, "debug": false}`
    editor.will_type(typed)
    result = run_command("{command} --dry-run")
    draft = draft_of_dry_run(result)
    overlay = "\{\n  \"debug\": false\n}\n"
    expect result.stdout == "~ debug: true -> false\n{overlay}"
    expect read_file(draft) == typed and read_file("d.json") == `{}`
    expect read_file("machine.json") is none

    expect run_command("{edit_machine} --resume {draft} --no-edit").exit_code == 0
    expect read_file("machine.json") == overlay
  })
}

test "a dry run leaves no draft if nothing was changed in the editor" with scenarios {
  command = each(edit_machine, resume_machine)
  with_editor(() => {
    write_draft(`{"db": {"host": "site", "port": 1}, "debug": true}`)
    files = all_files()
    expect run_command("{command} --dry-run") == previewed("No changes.\n\{}\n")
    expect all_files() == files
  })
}

// Runs the command with --dry-run and then without, and returns the result of the real run. The
// dry run has to leave machine.json alone, and to print just what the real one prints and writes.
fn run_after_dry_run(command: Str) -> CommandResult {
  before = read_file("machine.json")
  dry = run_command("{command} --dry-run")
  expect read_file("machine.json") == before

  real = run_command(command)
  expect dry.exit_code == real.exit_code
  if real.exit_code == 0 {
    written = read_file("machine.json") else panic("no overlay was written")
    expect dry.stdout == "{real.stdout}{written.trim_suffix("\n")}\n"
    expect dry.stderr.starts_with("Would write machine.json.\n")
  } else {
    expect dry.stdout == real.stdout
    expect dry.stderr.replace(draft_path(dry), draft_path(real)) == real.stderr
  }

  real
}

type LowerOverlays = List<Puts> where it.size <= 3

// What the overlay's file holds at first. A tidy overlay has no entry without an effect.
type Existing = missing | tidy(Puts) | untidy(Puts)

// What the user does in the editor.
type Edit = nothing | restore_base | change(Puts) | replace_all(Puts) | type_markers(Aboves)
type Aboves = List<model.Above> where it.size <= 3

// Writes the base and the lower overlays, and returns their names and the tree that they make.
fn write_stack(base_puts: [model.Put], lower: LowerOverlays) -> (List<Text>, Entries) {
  var names: List<Text> = ["base.json"], stacked = model.tree_from(base_puts)
  write_file("base.json", model.tree_json(stacked))
  for index, puts in lower {
    name = "lower-{index}.json"
    write_file(name, model.overlay_json(model.overlay_from(puts)))
    stacked = model.merged(stacked, model.overlay_from(puts))
    names.push(name)
  }

  (names, stacked)
}

test "for any files and any edit, it shows, prints and writes what the model does" (
  base_puts: Puts,
  lower: LowerOverlays,
  existing: Existing,
  action: Edit,
) with scenarios {
  with_editor(() => {
    (names, below) = write_stack(base_puts, lower)
    inputs = names.map(name => read_file(name))
    previous = match existing {
      :missing => Entries()
      :tidy(puts) => model.smallest_overlay(below, model.merged(below, model.overlay_from(puts)))
      :untidy(puts) => model.overlay_from(puts)
    }

    if existing is not :missing { write_file("machine.json", model.overlay_json(previous)) }
    shown = model.merged(below, previous)
    edited = match action {
      :nothing => shown
      :restore_base => below
      :change(puts) => model.merged(shown, model.overlay_from(puts))
      :replace_all(puts) => model.tree_from(puts)
      :type_markers(paths) => model.with_markers(shown, paths)
    }

    if action is not :nothing { editor.will_type(model.tree_json(edited)) }
    old_overlay = read_file("machine.json")
    result = run_after_dry_run("{names.join(" ")} -o machine.json")
    if model.typed_marker(shown, edited) is some(path) {
      expect result.stdout == "" and read_file("machine.json") == old_overlay
      expect draft_after(result, marker_reason(path)) == model.tree_json(edited)
      return
    }

    expect result == CommandResult {
      stdout: model.summary(below, previous, edited),
      stderr: "Wrote machine.json.\n",
    }

    expected = model.smallest_overlay(below, edited)
    expect json_in(editor.shown_file) == model.tree_json(shown)
    expect json_in("machine.json") == model.overlay_json(expected)
    expect names.map(name => read_file(name)) == inputs
    if existing is not :missing and expected == previous {
      expect read_file("machine.json") == model.overlay_json(previous)
    }

    // The rules themselves, in case the model's overlay is wrong too.
    expect model.merged(below, expected) == edited
    expect expected.is_empty() == (edited == below)
    for path, _ in expected {
      expect model.merged(
        below,
        expected.filter((other, _) => other.first_items(path.size) != path),
      ) != edited
    }
  })
}

// The harm that must never happen: an entry leaves the overlay, and no line of the summary is about
// it. Most of these entries only repeat the base, which few do in the test above.
test "every entry that leaves the overlay is named, unless the edit changed its value" (
  base_puts: Puts,
  pinned: Puts,
  machine_puts: Puts,
  my_puts: Puts,
) with scenarios {
  with_editor(() => {
    (_, below) = write_stack(base_puts + pinned, [])
    previous = model.overlay_from(pinned + machine_puts)
    shown = model.merged(below, previous)
    edited = model.merged(shown, model.overlay_from(my_puts))
    write_file("machine.json", model.overlay_json(previous))
    editor.will_type(model.tree_json(edited))
    printed = run_command("base.json -o machine.json").stdout
    if model.typed_marker(shown, edited) is not none {
      expect json_in("machine.json") == model.overlay_json(previous)
      return
    }

    written = model.smallest_overlay(below, edited)
    expect json_in("machine.json") == model.overlay_json(written)

    changed = model.differences(shown, edited)
    for path, _ in previous {
      is_named = printed.contains("\n  {model.spelled(path)}\n")
      is_changed =
        changed.any(other => model.is_at_or_below(other, path) or model.is_at_or_below(path, other))
      expect if written.has(path) { not is_named } else { is_named or is_changed }
    }

    expect printed == model.summary(below, previous, edited)
  })
}

// What the user says about the clashes. They take each side in turn, starting with mine if true.
type Settling = none_of_them | all_but_one(Bool) | all(Bool)

// The harm that must never happen: a side's change is lost, and no clash at or above it was named.
fn expect_changes_kept(
  start: Entries,
  side: Entries,
  result: Entries,
  overruled: [List<model.Key>],
) {
  for path in model.differences(start, side) {
    expect result.get(path) == side.get(path)
      or overruled.any(top => model.is_at_or_below(path, top))
  }
}

test "for any draft and any changes since, resuming prints and writes what the model does" (
  start_puts: Puts,
  my_puts: Puts,
  site_puts: Puts,
  machine_puts: Puts,
  settling: Settling,
  no_edit: Bool,
) with scenarios {
  with_editor(() => {
    (names, below) = write_stack(start_puts, [site_puts])
    previous = model.overlay_from(machine_puts)
    start = model.tree_from(start_puts)
    mine = model.merged(start, model.overlay_from(my_puts))
    theirs = model.merged(below, previous)
    write_file("machine.json", model.overlay_json(previous))
    write_file("d.json.start", model.tree_json(start))
    write_file("d.json", model.tree_json(mine))

    versions = model.Versions { start, mine, theirs }
    (agreed, clashes) = versions.carry()
    var command = "{names.join(" ")} -o machine.json --resume d.json"
    if no_edit { command += " --no-edit" }

    var edited = agreed
    var unsettled = ""
    var as_mine = List<List<model.Key>>()
    var as_theirs = List<List<model.Key>>()
    for index, path in clashes {
      is_mine = match settling {
        :all(first) => first == (index % 2 == 0)
        :all_but_one(first) if index > 0 => first == (index % 2 == 0)
        else => {
          unsettled += versions.clash_line(path)
          continue
        }
      }

      edited = model.settled(edited, path, if is_mine { mine } else { theirs })
      if is_mine { as_mine.push(path) } else { as_theirs.push(path) }
    }

    for path in as_mine { command += " --mine '{model.spelled(path)}'" }
    for path in as_theirs { command += " --theirs '{model.spelled(path)}'" }

    // Paths above, below and beside the clashes are named too, to no effect.
    for index, path in model.differences(mine, theirs) {
      if clashes.has(path) { continue }
      command += " {if index % 2 == 0 { "--mine" } else { "--theirs" }} '{model.spelled(path)}'"
    }

    result = run_after_dry_run(command)
    expect read_file("d.json") == model.tree_json(mine)
    expect read_file("d.json.start") == model.tree_json(start)
    refusal = if unsettled.is_empty() {
      model.typed_marker(theirs, edited).map(path => marker_reason(path))
    } else {
      some(clash_reason)
    }

    if refusal is some(reason) {
      expect result.stdout == unsettled
      expect draft_after(result, reason, start: "d.json.start") == model.tree_json(mine)
      expect read_file("machine.json") == model.overlay_json(previous)
      return
    }

    expect result == CommandResult {
      stdout: model.summary(below, previous, edited),
      stderr: "Wrote machine.json.\n",
    }

    expect json_in("machine.json") == model.overlay_json(model.smallest_overlay(below, edited))
    expect_changes_kept(start, theirs, edited, as_mine)
    expect_changes_kept(start, mine, edited, as_theirs)
  })
}

test "if the files still give the start, resuming does just what saving would have" (
  base_puts: Puts,
  machine_puts: Puts,
  my_puts: Puts,
) with scenarios {
  with_editor(() => {
    (_, below) = write_stack(base_puts, [])
    previous = model.overlay_from(machine_puts)
    for name in ["saved.json", "resumed.json"] { write_file(name, model.overlay_json(previous)) }
    shown = model.merged(below, previous)
    edited = model.merged(shown, model.overlay_from(my_puts))
    editor.will_type(model.tree_json(edited))
    saved = run_command("base.json -o saved.json")

    editor.will_fail()
    draft = draft_path(run_command("base.json -o resumed.json"))
    resumed = run_command("base.json -o resumed.json --resume {draft} --no-edit")
    exit_code = if model.typed_marker(shown, edited) is none { 0 } else { 1 }
    expect saved.exit_code == exit_code and resumed.exit_code == exit_code
    expect resumed.stdout == saved.stdout
    expect read_file("resumed.json") == read_file("saved.json")
  })
}

test "a path is spelled alike in a clash, after --mine, in the summary and as a dropped entry"
    with scenarios {
  below = `{"": {"a.b": {"x y": 3, "z": 1}}}`
  start = `{"": {"a.b": {"x y": 1, "z": 1}}}`
  draft = `{"": {"a.b": {"x y": 2, "z": 1}}}`
  with_draft(base: below, start, draft, () => {
    previous = `{"": {"a.b": {"z": 1}}}`
    write_file("machine.json", previous)
    path = `""."a.b"."x y"`
    expect run_command(resume_as_is)
      == kept_in_draft(clash_reason, "! {path}: was 1, mine 2, theirs 3\n")
    expect read_file("machine.json") == previous

    expect run_command("{resume_as_is} --no-edit --mine '{path}'") == CommandResult {
      stdout: "~ {path}: 3 -> 2\nDropping 1 overlay entry that had no effect.\n  \"\".\"a.b\".z\n",
      stderr: "Wrote machine.json.\n",
    }

    expect json_in("machine.json") == `{"":{"a.b":{"x y":2}}}`
  })
}

// What a dry run prints, and when it keeps a draft.
import server/scenarios { CommandResult, read_file, run_command, write_file }
import ../main { edit_machine, resume_as_is, resume_machine, with_draft, with_editor, write_draft }
import ./fake_editor as editor
import ./helpers {
  all_files, clash_reason, draft_of_dry_run, kept_in_draft, not_started, previewed,
}

test "a dry run prints the overlay after the summary, and a real run then writes it"
    with scenarios {
  today = `{"allow": ["a", "b"], "db": {"host": "localhost", "port": 5432}, "debug": true, `
    + `"workers": 8}`
  start = today.replace("localhost", "db.paris").replace("8", "4")
  draft = `{"allow": ["b", "a"], "db": {"host": "db.paris", "port": 6432}, "workers": 4}`
  summary = "~ allow: [\"a\",\"b\"] -> [\"b\",\"a\"]\n~ db.port: 5432 -> 6432\n- debug: true\n"
  overlay = "\{\n  \"allow\": [\n    \"b\",\n    \"a\"\n  ],\n  \"db\": \{\n    \"port\": 6432\n"
    + "  },\n  \"debug\": \{\n    \"$remove\": true\n  }\n}\n"
  with_draft(base: today, start, draft, () => {
    write_file("site.json", `{"db": {"host": "db.paris"}}`)
    command = "{resume_machine} --no-edit"
    expect run_command("{command} --dry-run") == previewed(summary + overlay)
    expect read_file("machine.json") is none
    expect run_command(command)
      == CommandResult { stdout: summary, stderr: "Wrote machine.json.\n" }
    expect read_file("machine.json") == overlay
  })
}

test "a dry run prints a kept layout as it is, and only adds a newline that's missing"
    with scenarios {
  (ending, printed) = each(("", "\n"), ("\n", "\n"), ("\r\n\n", "\r\n\n"), ("\n ", "\n \n"))
  value = each("2", "\"\u{202e}\u{9b}é\"")
  tree = "\{\"a\": 5, \"b\": {value}}"
  layout = "\{ \"b\":{value},  \"a\":5 }"
  with_draft(base: `{"a": 1, "b": 1}`, start: tree, draft: tree, () => {
    write_file("machine.json", layout + ending)
    expect run_command("{resume_as_is} --dry-run") == previewed("No changes.\n{layout}{printed}")
    expect read_file("machine.json") == layout + ending
  })
}

test "a dry run prints an empty overlay, and leaves the old one" with scenarios {
  (below, merged) = (`{"a": 1, "b": 1}`, `{"a": 5, "b": 1}`)
  with_draft(base: below, start: merged, draft: below, () => {
    write_file("machine.json", merged)
    expect run_command("{resume_as_is} --dry-run")
      == previewed("~ a: 5 -> 1\nDropping 1 overlay entry that had no effect.\n  b\n\{}\n")
    expect read_file("machine.json") == merged
  })
}

test "a clash stops a dry run until it's settled, and a missing folder doesn't" with scenarios {
  base = `{"pool": 5, "port": 7000}`
  start = `{"pool": 5, "port": 5432}`
  draft = `{"pool": 8, "port": 6432}`
  with_draft(base, start, draft, () => {
    expect run_command("{resume_as_is} --dry-run")
      == kept_in_draft(clash_reason, "! port: was 5432, mine 6432, theirs 7000\n")

    file = "sites/new/machine.json"
    stdout = "~ pool: 5 -> 8\n~ port: 7000 -> 6432\n\{\n  \"pool\": 8,\n  \"port\": 6432\n}\n"
    expect run_command("base.json -o {file} --resume d.json --no-edit --dry-run --mine port")
      == previewed(stdout, file)
    expect read_file(file) is none
  })
}

test "a typo stops a dry run, and so does a second --dry-run" with scenarios {
  with_draft(base: `{"a": 1}`, start: `{"a": 1}`, draft: `{"a": 2,}`, () => {
    expect run_command("{resume_as_is} --dry-run")
      == kept_in_draft("the edited tree must be JSON, but has a syntax error at byte 8")

    write_file("d.json", `{"a": 2}`)
    expect run_command("{resume_as_is} --dry-run --dry-run")
      == not_started("--dry-run was given twice (see --help)")
  })
}

test "a dry run keeps what was typed, and resuming that writes what was printed" with scenarios {
  command = each(edit_machine, resume_machine)
  with_editor(() => {
    write_draft(`{}`)
    typed = `{"db": {"host": "site", "port": 1}, "debug": false}`
    editor.will_type(typed)
    result = run_command("{command} --dry-run")
    draft = draft_of_dry_run(result)
    overlay = "\{\n  \"debug\": false\n}\n"
    expect result.stdout == "~ debug: true -> false\n{overlay}"
    expect read_file(draft) == typed and read_file("d.json") == `{}`
    expect read_file("machine.json") is none

    expect run_command("{edit_machine} --resume {draft} --no-edit").exit_code == 0
    expect read_file("machine.json") == overlay
  })
}

test "a dry run leaves no draft if nothing was changed in the editor" with scenarios {
  command = each(edit_machine, resume_machine)
  with_editor(() => {
    write_draft(`{"db": {"host": "site", "port": 1}, "debug": true}`)
    files = all_files()
    expect run_command("{command} --dry-run") == previewed("No changes.\n\{}\n")
    expect all_files() == files
  })
}

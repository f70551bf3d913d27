// Resuming a draft carries its changes onto today's tree. clashes.tests has those that can't be.
import server/scenarios { CommandResult, read_file, run_command, write_file }
import ../main { edit_machine, resume_as_is, resume_machine, with_draft, with_editor, write_draft }
import ./fake_editor as editor
import ./helpers { draft_after, draft_path, finish, json_in, start_editing }

test "a draft with a typo is mended and resumed, and others' changes stay" with scenarios {
  with_editor(() => {
    typo = `{"db": {"host": "site", "port": 2}, "debug": true,}`
    editor.will_type(typo)
    draft = draft_path(run_command(edit_machine))
    start = read_file("{draft}.start")

    write_file("site.json", `{"db": {"host": "moved"}}`)
    write_file("machine.json", `{"debug": {"$remove": true}}`)
    editor.will_type(typo.replace(",}", "}"))
    expect run_command("{edit_machine} --resume {draft}")
      == CommandResult { stdout: "~ db.port: 1 -> 2\n", stderr: "Wrote machine.json.\n" }

    expect editor.shown() == typo
    expect json_in("machine.json") == `{"db":{"port":2},"debug":{"$remove":true}}`
    expect read_file(draft) == typo and read_file("{draft}.start") == start
  })
}

test "a draft of a resumed draft undoes nobody's changes either" with scenarios {
  with_editor(() => {
    write_draft(`{"db": {"host": "site", "port": 2}, "debug": true}`)
    write_file("machine.json", `{"first": 1}`)
    process = start_editing(resume_machine)
    write_file("machine.json", `{"first": 1, "second": 2}`)
    result = finish(process)
    expect draft_after(result, "machine.json changed while you were editing", start: "d.json.start")
      == read_file("d.json")

    expect run_command("{edit_machine} --resume {draft_path(result)}").exit_code == 0
    expect json_in("machine.json") == `{"db":{"port":2},"first":1,"second":2}`
  })
}

test "however a resumed edit is stopped, its new draft has the old start" with scenarios {
  is_changed = each(true, false)
  is_signaled = each(true, false)
  with_editor(() => {
    write_draft(`{"a": 1}`)
    write_file("machine.json", `{"theirs": 1}`)
    if is_changed { editor.will_type(`{"a": 2}`) }
    if not is_signaled { editor.will_fail() }
    process = start_editing(resume_machine)
    if is_signaled { process.signal(:term) }
    result = finish(process)
    (reason, exit_code) = if is_signaled {
      ("the editor was stopped", 143)
    } else {
      ("the editor exited with code 3", 1)
    }

    expect draft_after(result, reason, exit_code, "d.json.start")
      == if is_changed { `{"a": 2}` } else { `{"a": 1}` }
    expect draft_path(result) != "d.json" and read_file("d.json") == `{"a": 1}`
  })
}

test "a draft that isn't UTF-8 still opens" with scenarios {
  with_editor(() => {
    write_draft(concat([`{"a": "caf`, [0xe9], `"}`]))
    editor.will_type(`{"a": "café"}`)
    expect run_command(resume_machine).exit_code == 0
    expect editor.shown() == "\{\"a\": \"caf\u{fffd}\"}"
  })
}

test "with --no-edit, the draft counts as saved, and resuming it again changes nothing"
    with scenarios {
  start = `{"allow": ["10.0.0.1", "10.0.0.9"], "db": {"host": "db.paris", "port": 5432}, `
    + `"debug": true, "tls": {"min": "1.2"}}`
  today = `{"allow": ["10.0.0.1"], "db": {"host": "localhost", "port": 5432}, `
    + `"tls": {"min": "1.3"}, "trace": false}`
  draft = start.replace("5432", "6432")
  with_draft(base: today, start, draft, () => {
    write_file("site.json", `{"db": {"host": "db.paris"}}`)
    for stdout in ["~ db.port: 5432 -> 6432\n", "No changes.\n"] {
      expect run_command("{resume_machine} --no-edit")
        == CommandResult { stdout, stderr: "Wrote machine.json.\n" }
      expect json_in("machine.json") == `{"db":{"port":6432}}`
      expect read_file("d.json") == draft and read_file("d.json.start") == start
    }
  })
}

test "resuming a written draft makes its change again, if somebody has put that setting back"
    with scenarios {
  start = `{"port": 1}`
  with_draft(base: start, start, draft: `{"port": 2}`, () => {
    expect run_command(resume_as_is).exit_code == 0
    write_file("machine.json", `{"theirs": 1}`)
    expect run_command(resume_as_is)
      == CommandResult { stdout: "~ port: 1 -> 2\n", stderr: "Wrote machine.json.\n" }
    expect json_in("machine.json") == `{"port":2,"theirs":1}`
  })
}

test "the summary of a resumed edit compares it with today's tree" with scenarios {
  start = `{"debug": true, "name": "x", "proxy": false, "workers": 4}`
  draft = `{"name": "x", "proxy": {"port": 3128, "tls": true}, "workers": 4}`
  with_draft(base: start, start, draft, () => {
    write_file(
      "machine.json",
      `{"name": {"$remove": true}, "proxy": {"host": "p1", "tls": true}, "workers": 4}`,
    )
    expect run_command(resume_as_is) == CommandResult {
      stdout: "- debug: true\n+ proxy.port: 3128\n"
        + "Dropping 1 overlay entry that had no effect.\n  workers\n",
      stderr: "Wrote machine.json.\n",
    }

    expect json_in("machine.json")
      == `{"debug":{"$remove":true},"name":{"$remove":true},`
        + `"proxy":{"host":"p1","port":3128,"tls":true}}`
  })
}

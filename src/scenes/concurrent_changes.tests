// Somebody else, or another run, changes the files during an edit.
import server/scenarios { read_file, run_command, set_disk_fault, start_command, wait, write_file }
import ../main { edit_machine, resume_machine, with_editor, write_draft }
import ./fake_editor as editor
import ./helpers { draft_after, draft_of_dry_run, draft_path, finish, json_in, start_editing }

test "a file that changes during the edit is left as it is, and the draft is kept" with scenarios {
  (file, contents, reason) = each(
    ("base.json", `{"debug": false}`, "the base changed while you were editing"),
    ("site.json", `{}`, "the base changed while you were editing"),
    ("site.json", "", "a file can no longer be read: site.json must be JSON, but is empty"),
    ("machine.json", `{"b": 2}`, "machine.json changed while you were editing"),
  )

  with_editor(() => {
    write_file("machine.json", `{}`)
    editor.will_type(`{"a": 1}`)
    process = start_editing(edit_machine)
    write_file(file, contents)
    expect draft_after(finish(process), reason) == `{"a": 1}`
    expect read_file("machine.json") == if file == "machine.json" { contents } else { `{}` }
  })
}

test "a file that changes during a dry run stops it, and no overlay is printed" with scenarios {
  (file, contents, reason) = each(
    ("site.json", `{}`, "the base changed while you were editing"),
    ("site.json", "", "a file can no longer be read: site.json must be JSON, but is empty"),
    ("machine.json", `{}`, "machine.json changed while you were editing"),
  )

  with_editor(() => {
    typed = `{"db": {"host": "site", "port": 1}}`
    editor.will_type(typed)
    process = start_editing("{edit_machine} --dry-run")
    write_file(file, contents)
    result = finish(process)
    expect draft_after(result, reason) == typed and result.stdout == "- debug: true\n"
  })
}

test "of two edits at once, the first to end is written, and the other is kept" with scenarios {
  with_editor(() => {
    write_file("empty.json", `{}`)
    editor.will_type(`{"a": 1}`)
    first = start_editing("empty.json -o machine.json")
    editor.will_type(`{"a": 2}`)
    second = start_editing("empty.json -o machine.json")
    expect finish(first).exit_code == 0
    expect draft_after(finish(second), "machine.json changed while you were editing") == `{"a": 2}`
    expect json_in("machine.json") == `{"a":1}`
  })
}

test "an edit that ends while another is being written doesn't overwrite it" with scenarios {
  with_editor(() => {
    write_file("empty.json", `{}`)
    editor.will_type(`{"a": 1}`)
    first = start_editing("empty.json -o machine.json")
    editor.will_type(`{"a": 2}`)
    second = start_command("empty.json -o machine.json")
    wait(1s)
    set_disk_fault(:slow(8s))
    expect finish(first).exit_code == 0
    expect draft_after(
      finish(second),
      "can't write the overlay: machine.json: it has changed since it was read",
    ) == `{"a": 2}`
    expect json_in("machine.json") == `{"a":1}`
  })
}

test "of two resumed edits at once, the second is kept, and can then join the first"
    with scenarios {
  with_editor(() => {
    write_draft("")
    editor.will_type(`{"db": {"host": "site", "port": 1}}`)
    first = start_editing(resume_machine)
    mine = `{"db": {"host": "site", "port": 2}, "debug": true}`
    editor.will_type(mine)
    second = start_editing(resume_machine)
    expect finish(first).exit_code == 0
    result = finish(second)
    expect draft_after(result, "machine.json changed while you were editing", start: "d.json.start")
      == mine

    expect run_command("{edit_machine} --resume {draft_path(result)}").exit_code == 0
    expect json_in("machine.json") == `{"db":{"port":2},"debug":{"$remove":true}}`
  })
}

test "a dry run doesn't get in the way of a real run at the same time" with scenarios {
  with_editor(() => {
    write_file("empty.json", `{}`)
    editor.will_type(`{"a": 1}`)
    first = start_editing("empty.json -o machine.json --dry-run")
    editor.will_type(`{"a": 2}`)
    second = start_editing("empty.json -o machine.json")
    expect read_file(draft_of_dry_run(finish(first))) == `{"a": 1}`
    expect finish(second).exit_code == 0 and json_in("machine.json") == `{"a":2}`
  })
}

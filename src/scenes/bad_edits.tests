// An edit that can't be read as a tree is refused, and kept.
import server/scenarios { read_file, run_command, write_file }
import ../main { edit_machine, resume_as_is, with_draft, with_editor }
import ./fake_editor as editor
import ./helpers { draft_after, kept_in_draft }

test "an edit that doesn't parse is kept, and nothing is written" with scenarios {
  (typed, problem) = each(
    (`{"db" 1}`, "must be JSON, but has a syntax error at byte 6"),
    (`{"db": 1, "db": 2}`, `has the key "db" twice in one object`),
    ("", "must be JSON, but is empty"),
  )

  with_editor(() => {
    editor.will_type(typed)
    expect draft_after(run_command(edit_machine), "the edited tree {problem}") == typed
    expect read_file("machine.json") is none
  })
}

test "a key that's repeated inside a list is refused" with scenarios {
  draft = `{"a": 2, "hosts": [{"port": 1, "port": 2}]}`
  with_draft(base: `{"a": 1}`, start: `{"a": 1}`, draft, () => {
    expect run_command(resume_as_is)
      == kept_in_draft(`the edited tree has the key "port" twice in one object`)
    expect read_file("machine.json") is none
  })
}

test "an edit that was saved as Latin-1 is refused" with scenarios {
  with_editor(() => {
    editor.will_type(concat([`{"a": "caf`, [0xe9], `"}`]))
    reason = `the edited tree wasn't saved as UTF-8 (if you mean U+FFFD, write \ufffd)`
    expect draft_after(run_command(edit_machine), reason) == "\{\"a\": \"caf\u{fffd}\"}"
    expect read_file("machine.json") is none
  })
}

test "a U+FFFD that's already in the base isn't taken for that" with scenarios {
  with_editor(() => {
    write_file("base.json", "\{\"a\": \"\u{fffd}\"}")
    expect run_command(edit_machine).stdout == "No changes.\n"
  })
}

test "a second draft doesn't replace the first" with scenarios {
  with_editor(() => {
    editor.will_type("1")
    first = run_command(edit_machine)
    editor.will_type("2")
    second = run_command(edit_machine)
    reason = "the edited tree must be an object at the top level"
    expect draft_after(first, reason) == "1"
    expect draft_after(second, reason) == "2"
  })
}

test "with --no-edit, a refusal names the draft itself, and makes no new one" with scenarios {
  with_draft(base: `{"a": 1}`, start: `{"a": 1}`, draft: `{"a": 2,}`, () => {
    expect run_command(resume_as_is)
      == kept_in_draft("the edited tree must be JSON, but has a syntax error at byte 8")
    expect scenarios.count_files_containing(`"a": 2`) == 1

    write_file("d.json", concat([`{"a": "caf`, [0xe9], `"}`]))
    expect run_command(resume_as_is)
      == kept_in_draft(`the edited tree wasn't saved as UTF-8 (if you mean U+FFFD, write \ufffd)`)
    expect read_file("machine.json") is none
  })
}

// A removal marker that's typed in the editor is refused.
import server/scenarios { CommandResult, read_file, run_command, write_file }
import ../main { edit_machine, resume_as_is, with_draft, with_editor }
import ./fake_editor as editor
import ./helpers { clash_reason, draft_after, json_in, kept_in_draft, marker_reason }

test "a removal marker that's typed in the editor is refused, and the edit is kept" with scenarios {
  with_editor(() => {
    typed = `{"db": {"host": "site", "port": 1}, "debug": {"$remove": true}}`
    editor.will_type(typed)
    result = run_command(edit_machine)
    expect read_file("machine.json") is none and result.stdout == ""
    expect draft_after(result, marker_reason("debug")) == typed
  })
}

test "the first marker in the summary's order is named, in a dry run too" with scenarios {
  option = each("", "--dry-run")
  (start, draft, path) = each(
    (`{"debug": true}`, `{"debug": {"$remove": true}}`, "debug"),
    (
      `{"trace": true}`,
      `{"trace": {"$remove": true}, "log": {"level": 1, "file": {"$remove": true}}}`,
      "log.file",
    ),
    (`{}`, `{"a.b": {"$remove": {"\u0024remove": true}}}`, `"a.b"."$remove"`),
  )

  with_draft(base: start, start, draft, () => {
    expect run_command("{resume_as_is} {option}") == kept_in_draft(marker_reason(path))
    expect read_file("machine.json") is none
  })
}

test "a clash is reported before a marker, which only counts if it's in the result" with scenarios {
  with_draft(base: `{"a": 3}`, start: `{"a": 1}`, draft: `{"a": {"$remove": true}}`, () => {
    expect run_command(resume_as_is)
      == kept_in_draft(clash_reason, "! a: was 1, mine \{\"$remove\":true}, theirs 3\n")
    expect run_command("{resume_as_is} --mine a") == kept_in_draft(marker_reason("a"))
    expect run_command("{resume_as_is} --theirs a")
      == CommandResult { stdout: "No changes.\n", stderr: "Wrote machine.json.\n" }
  })
}

test "a marker that's already a setting is left alone, and so is whatever only looks like one"
    with scenarios {
  start = `{"a": 1, "odd": {"$remove": true}}`
  draft = `{"a": [{"k": {"$remove": true}}], "b": {"$remove": false}, `
    + `"c": {"$remove": true, "x": 1}, "odd": {"$remove": true}}`
  with_draft(base: `{"a": 1}`, start, draft, () => {
    write_file("machine.json", `{"odd": {"$$remove": true}}`)
    expect run_command(resume_as_is) == CommandResult {
      stdout: "~ a: 1 -> [\{\"k\":\{\"$remove\":true}}]\n+ b: \{\"$remove\":false}\n"
        + "+ c: \{\"$remove\":true,\"x\":1}\n",
      stderr: "Wrote machine.json.\n",
    }

    expect json_in("machine.json")
      == `{"a":[{"k":{"$remove":true}}],"b":{"$$remove":false},"c":{"$$remove":true,"x":1},`
        + `"odd":{"$$remove":true}}`
  })
}

test "the whole tree is no key's value, so it may look like a marker" with scenarios {
  with_draft(base: `{}`, start: `{}`, draft: `{"$remove": true}`, () => {
    expect run_command(resume_as_is).exit_code == 0
    expect json_in("machine.json") == `{"$$remove":true}`
  })
}

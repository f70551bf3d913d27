// The overlay, the summary or the draft can't be written.
import server/scenarios {
  CommandResult, check_all_or_nothing, read_file, run_command, set_disk_fault, write_file,
}
import ../main { edit_machine, resume_machine, with_editor, write_draft }
import ./fake_editor as editor
import ./helpers { draft_after, draft_path, finish, json_in, start_editing }

// Saves an edit on a disk that fails after this many syncs. The first two are of the draft and its
// name, the next two of its start and that name, and the last two of the new overlay and its name.
fn save_on_failing_disk(good_syncs: Int) -> CommandResult {
  write_file("empty.json", `{}`)
  write_file("machine.json", `{}`)
  editor.will_type(`{"a": 1}`)
  process = start_editing("empty.json -o machine.json")
  set_disk_fault(:error_after(good_syncs))
  finish(process)
}

test "if the overlay can't be written, the draft is kept" with scenarios {
  with_editor(() => {
    editor.will_type(`{"a": 1}`)
    expect draft_after(
      run_command("base.json -o nowhere/machine.json"),
      "can't write the overlay: nowhere/machine.json: no such file or folder",
    ) == `{"a": 1}`
  })
}

test "if the summary can't be shown, the draft is kept, and nothing is written" with scenarios {
  with_editor(() => {
    editor.will_type(`{"a": 1}`)
    process = start_editing(edit_machine)
    process.close_output()
    expect draft_after(finish(process), "can't show the summary: standard output: it's closed")
      == `{"a": 1}`
    expect read_file("machine.json") is none
  })
}

test "a draft that can't be saved is printed" with scenarios {
  with_editor(() => {
    editor.will_type(`{"a": 1}`)
    process = start_editing(edit_machine)
    set_disk_fault(:full)
    result = finish(process)
    expect result.exit_code == 1
    expect result.stderr.starts_with("\{\"a\": 1}\nedit-tree: can't write the overlay")
    expect result.stderr.contains("Your draft is printed above")
    expect read_file("machine.json") is none
  })
}

test "a dry run prints a draft that can't be saved" with scenarios {
  with_editor(() => {
    write_file("empty.json", `{}`)
    editor.will_type(`{"a": 1}`)
    process = start_editing("empty.json -o machine.json --dry-run")
    set_disk_fault(:full)
    result = finish(process)
    expect result.exit_code == 0 and result.stdout == "+ a: 1\n\{\n  \"a\": 1\n}\n"
    expect result.stderr.starts_with(
      "Would write machine.json.\n\{\"a\": 1}\nYour draft is printed above"
    )
  })
}

test "a draft that may not have reached the disk is printed" with scenarios {
  good_syncs = each(0, 1)
  with_editor(() => {
    result = save_on_failing_disk(good_syncs)
    expect result.exit_code == 1
    expect result.stderr.starts_with("\{\"a\": 1}\nedit-tree: can't write the overlay")
    expect json_in("machine.json") == `{}`
  })
}

test "a draft whose start may not have reached the disk is kept, with a warning" with scenarios {
  good_syncs = each(2, 3)
  with_editor(() => {
    result = save_on_failing_disk(good_syncs)
    expect result.exit_code == 1
    expect result.stderr.contains("--resume needs can't be saved: {draft_path(result)}.start: ")
    expect read_file(draft_path(result)) == `{"a": 1}`
    expect json_in("machine.json") == `{}`
  })
}

test "an overlay that may not have reached the disk isn't reported as written" with scenarios {
  (good_syncs, left) = each((4, `{}`), (5, `{"a":1}`))
  with_editor(() => {
    reason = "can't write the overlay: machine.json: the system reported an error"
    expect draft_after(save_on_failing_disk(good_syncs), reason) == `{"a": 1}`
    expect json_in("machine.json") == left
  })
}

test "whatever fails, the overlay is the old one or the new one" with scenarios {
  set_time_limit(120s)
  with_editor(() => {
    write_file("machine.json", `{"debug": false}`)
    editor.will_type(`{"a": 1}`)

    // The fake editor writes this file, and the command does not.
    check_all_or_nothing(edit_machine, ignored_files: [editor.shown_file])
  })
}

test "whatever fails, a resumed overlay is the old one or the new one, and the draft stays"
    with scenarios {
  with_editor(() => {
    write_file("machine.json", `{"theirs": 1}`)
    write_draft(`{"a": 1}`)
    check_all_or_nothing("{resume_machine} --no-edit")
  })
}

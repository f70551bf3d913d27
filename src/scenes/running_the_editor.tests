// Where the editor draws, and what's left if it's missing, fails or is stopped.
import unix
import server/scenarios { CommandResult, read_file, run_command, start_command }
import ../main {
  edit_machine, resume_machine, usual_base, with_editor, without_editor, write_draft,
}
import ./fake_editor as editor
import ./helpers { all_files, draft_after, draft_path, finish, not_started, start_editing }

type EditorEnding = exits_with_3 | removes_its_file | does_both | stopped(unix.SignalKind)

// Returns the folder that the first line of standard error names, and the result without that line.
fn without_left_files(result: CommandResult) -> (Text, CommandResult) {
  (line, rest) = result.stderr.cut('\n')
  folder =
    line.strip_prefix("The editor left files in ") else panic("no folder in: {result.stderr}")
  (folder, CommandResult { ..result, stderr: rest else "" })
}

test "with no editor set, it says how to choose one" with scenarios {
  without_editor([("base.json", usual_base)], () => {
    expect run_command("base.json -o machine.json")
      == not_started("set VISUAL or EDITOR to your editor")
  })
}

test "the editor draws on the terminal if there's one, and not in the command's output"
    with scenarios {
  command = each(edit_machine, resume_machine)
  (option, fails_to_edit, printed) =
    each(("", false, "No changes.\n"), ("--dry-run", false, "No changes.\n\{}\n"), ("", true, ""))

  has_terminal = each(true, false)
  with_editor(() => {
    write_draft(`{"db": {"host": "site", "port": 1}, "debug": true}`)
    editor.will_draw()
    if fails_to_edit { editor.will_fail() }
    process =
      start_command("{command} {option}", has_piped_output: true, has_terminal: has_terminal)
    result = finish(process)
    expect result.exit_code == if fails_to_edit { 1 } else { 0 }
    if has_terminal {
      expect result.stdout == printed and process.terminal_output().starts_with("[screen]")
    } else {
      expect result.stdout == "[screen]{printed}"
    }
  })
}

test "if the editor fails, the draft is kept, whether or not it was changed" with scenarios {
  with_editor(() => {
    editor.will_fail()
    reason = "the editor exited with code 3"
    expect draft_after(run_command(edit_machine), reason) == editor.shown()

    editor.will_type(`{"a": 1}`)
    expect draft_after(run_command(edit_machine), reason) == `{"a": 1}`
    expect read_file("machine.json") is none
  })
}

test "a signal stops the editor, and the draft is kept, changed or not" with scenarios {
  signal = each(unix.SignalKind.term, :hup)
  is_changed = each(true, false)
  with_editor(() => {
    if is_changed { editor.will_type(`{"a": 1}`) }
    process = start_editing(edit_machine)
    process.signal(signal)
    expect draft_after(finish(process), "the editor was stopped", signal.exit_code())
      == if is_changed { `{"a": 1}` } else { editor.shown() }
    expect read_file("machine.json") is none
  })
}

test "if a signal stops the editor, it says where the unsaved typing is" with scenarios {
  with_editor(() => {
    editor.will_leave_unsaved("typing")
    process = start_editing(edit_machine)
    process.signal(:term)
    (folder, rest) = without_left_files(finish(process))
    expect draft_after(rest, "the editor was stopped", 143) == editor.shown()
    expect all_files().filter(path => path.starts_with("{folder}/")).map(path => read_file(path))
      == ["typing"]
  })
}

test "however the editor fails, each file that's left is named, or its folder is" with scenarios {
  command = each(edit_machine, "{resume_machine} --dry-run")
  ending =
    each(EditorEnding.exits_with_3, :removes_its_file, :does_both, :stopped(:term), :stopped(:hup))
  has_saved = each(true, false)
  has_unsaved = each(true, false)
  with_editor(() => {
    write_draft(`{}`)
    if has_saved { editor.will_type(`{"a": 1}`) }
    if has_unsaved { editor.will_leave_unsaved("typing") }
    if ending is :exits_with_3 | :does_both { editor.will_fail() }
    if ending is :removes_its_file | :does_both { editor.will_remove_its_file() }
    old_files = all_files()
    process = start_editing(command)
    if ending is :stopped(signal) { process.signal(signal) }
    var result = finish(process)
    var left = all_files().filter(path => not old_files.has(path))
    if has_unsaved {
      (folder, rest) = without_left_files(result)
      expect left.any(path => path.starts_with("{folder}/") and read_file(path) == "typing")
      left.retain(path => read_file(path) != "typing")
      result = rest
    }

    expect result.stderr.starts_with("edit-tree: ") and result.stderr.count("\n") == 1
    expect left
      == if ending is :removes_its_file {
        []
      } else {
        [draft_path(result), "{draft_path(result)}.start"]
      }
  })
}

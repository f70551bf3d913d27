// Runs the user's editor.
import exec
import terminal { NoTerminal }
import user
import ./drafts
import ./failures { Failure }

// Returns the text that the user saved. If the editor fails, its draft gets this start.
internal fn run(text: Str, start: Str) -> Text {
  folder = drafts.make_editor_folder() catch e {
    fail Failure.not_started("can't make a temporary folder: {e.unquoted()}")
  }

  outcome = open(text, folder) catch e {
    drafts.tidy_editor_folder(folder)
    drafts.mention_left_files(folder, e.path)
    fail Failure.not_saved("the editor's file can't be used: {e.unquoted()}")
  }

  drafts.tidy_editor_folder(folder)
  match outcome {
    :saved(edited) => edited
    :no_editor => fail Failure.not_started("set VISUAL or EDITOR to your editor")
    :failed(status) => {
      draft = drafts.save(text, start)
      drafts.mention_left_files(folder, draft.path.display())
      fail Failure.not_saved("{problem(status)}. {draft.locate_or_print()}")
    }
    :draft_left(path, status) => {
      draft = drafts.add_start(path, start)
      drafts.mention_left_files(folder, path.display())
      fail Failure.not_saved("{problem(status)}. {draft.locate_or_print()}")
    }
  }
}

// The editor draws on the terminal if there is one, wherever this command's own output goes.
fn open(text: Str, folder: Path) -> user.EditResult {
  terminal.take_over_output(() => user.any_editor(text, folder, ".json")) catch NoTerminal(_) {
    user.any_editor(text, folder, ".json")
  }
}

fn problem(status: exec.ExitStatus) -> Text {
  match status {
    :exited(code) => "the editor exited with code {code}"
    :killed(signal) => "the editor was killed by signal {signal}"
    :not_runnable | :failed(_) => "the editor couldn't be started"
    :timed_out | :needs_terminal | :too_large | :canceled => "the editor was stopped"
  }
}

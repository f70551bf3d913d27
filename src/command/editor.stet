// Runs the user's editor in a folder of its own, and says what's left if it fails.
import codec
import exec
import file_details
import io
import tasks
import terminal { NoTerminal }
import user
import ./drafts { Draft }
import ./failures { Failure }

// The ways in which the editor can end with no text to go on with.
type Breakdown = unusable_file(io.Error) | failed(exec.ExitStatus, Draft)

// Returns the text that the user saved. If the editor fails, its draft gets this start.
internal fn run(text: Str, start: Str) -> Text fails Failure {
  folder = make_folder() catch e {
    fail Failure.not_started("can't make a temporary folder: {e.unquoted()}")
  }

  run_in(folder, text, start) catch Breakdown(breakdown) {
    // It may have left unsaved typing there, as vim does in a swap file.
    if may_hold_others(folder, breakdown.explained_names()) {
      io.print_error("The editor left files in {folder.display()}")
    }

    fail Failure.not_saved(match breakdown {
      :unusable_file(e) => "the editor's file can't be used: {e.unquoted()}"
      :failed(status, draft) => "{problem(status)}. {draft.locate_or_print()}"
    })
  }
}

fn run_in(folder: Path, text: Str, start: Str) -> Text {
  outcome = open(text, folder) catch e {
    remove_if_empty(folder)
    fail Breakdown.unusable_file(e)
  }

  remove_if_empty(folder)
  match outcome {
    :saved(edited) => edited
    :no_editor => fail Failure.not_started("set VISUAL or EDITOR to your editor")
    :failed(status) => fail Breakdown.failed(status, drafts.save(text, start))
    :draft_left(path, status) => fail Breakdown.failed(status, drafts.add_start(path, start))
  }
}

// The editor draws on the terminal if there is one, wherever this command's own output goes.
fn open(text: Str, folder: Path) -> user.EditResult {
  terminal.take_over_output(() => user.any_editor(text, folder, ".json")) catch NoTerminal(_) {
    user.any_editor(text, folder, ".json")
  }
}

fn problem(status: exec.ExitStatus) -> Text {
  match status {
    :exited(code) => "the editor exited with code {code}"
    :killed(signal) => "the editor was killed by signal {signal}"
    :not_runnable | :failed(_) => "the editor couldn't be started"
    :timed_out | :needs_terminal | :too_large | :canceled => "the editor was stopped"
  }
}

// Returns the names that need no other mention: that of the file that the breakdown's message is
// about, and its start's.
fn Breakdown.explained_names(self) -> List<Text> {
  path = match self {
    :unusable_file(e) => e.path
    :failed(_, draft) => draft.path.display()
  }

  (_, some(name)) = path.cut_last('/') else return []
  [name, "{name}{drafts.start_ending}"]
}

// An editor may replace its file with one that anybody can read, so it's the folder that keeps the
// edit private.
fn make_folder() -> Path {
  name = "edit-tree-{codec.hex(Random.bytes(8))}"
  folder: Path = "{io.temp_folder()}/{name}"
  file_details.make_folder(folder, 0o700)
  folder
}

fn remove_if_empty(folder: Path) {
  _ = as_cleanup(() => io.remove_folder_if_empty(folder, durable: false)) catch _ { false }
}

// Whether the folder has a name that isn't one of these, or is there but can't be listed.
fn may_hold_others(folder: Path, expected: [Text]) -> Bool {
  names = tasks.uncanceled(forever, () => io.list_names(folder)) catch e {
    return e.reason != :missing
  }

  names.any(name => not expected.has(name))
}

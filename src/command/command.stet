// One run of the command, from reading the files to writing the overlay.
pub module

import cli
import exec
import file_changes { Snapshot }
import io
import overlay { Overlay }
import tree { Tree }
import user
import overlay/overlay_file
import overlay/reproduction
import ./drafts
import ./layers { BadFile }
import ./summary

// Opens BASE in your editor, merged with each LOWER overlay in order and then the --overlay. Then
// rewrites that last one as the smallest overlay that gives the tree you saved.
pub data Options {
  base: cli.File,         // the base tree, a JSON object
  lower: List<cli.File>,  // overlays that are only read
  overlay: cli.File,      // the overlay to write, which needn't exist yet
}

pub Options is cli.Cli {
  base as "BASE", lower as "LOWER", overlay as "-o --overlay FILE"
}

// Each case holds the message for the user.
pub type Failure = not_started(Text) | not_saved(Text)

// Why a saved edit didn't become an overlay.
data Refusal { reason: Text }

// What the files held when the editor was opened.
data Session { base: Tree, snapshot: Snapshot, previous: Overlay, shown: Tree }

pub fn run(options: Options) fails Failure {
  session = start(options) catch e {
    fail Failure.not_started(match e {
      BadFile(bad) => bad.message
      io.Error(reason) => reason.unquoted()
    })
  }

  text = run_editor(tree.render(session.shown))
  save_edit(options, session, text) catch e {
    fail Failure.not_saved("{e.reason}. {drafts.keep(text)}")
  }
}

// Returns the text that the user saved.
fn run_editor(text: Str) -> Text {
  outcome = user.any_editor(text, io.temp_folder(), ".json") catch e {
    fail Failure.not_saved("the editor's file can't be used: {e.unquoted()}")
  }

  match outcome {
    :saved(edited) => edited
    :no_editor => fail Failure.not_started("set VISUAL or EDITOR to your editor")
    :failed(status) => fail Failure.not_saved("{editor_problem(status)}. {drafts.keep(text)}")
    :draft_left(path, status) =>
      fail Failure.not_saved("{editor_problem(status)}. {drafts.kept_in(path)}")
  }
}

fn editor_problem(status: exec.ExitStatus) -> Text {
  match status {
    :exited(code) => "the editor exited with code {code}"
    :killed(signal) => "the editor was killed by signal {signal}"
    :not_runnable | :failed(_) => "the editor couldn't be started"
    :timed_out | :needs_terminal | :too_large | :canceled => "the editor was stopped"
  }
}

fn start(options: Options) -> Session {
  base = layers.read_base(options.base, options.lower)
  snapshot = file_changes.snapshot(options.overlay.path())
  previous = layers.overlay_in(snapshot, options.overlay.path())
  shown = overlay.apply(base, previous)
  Session { base, snapshot, previous, shown }
}

fn save_edit(options: Options, session: Session, text: Str) {
  edited = tree.parse(text) catch e { fail Refusal { reason: "the edited tree {e.message}" } }
  derived = overlay.derive(session.base, edited)
  derived_text = overlay_file.render(derived)
  if not reproduction.passes(session.base, derived_text, text) {
    fail Refusal { reason: "the derived overlay doesn't read back as the edited tree" }
  }

  lines = summary.describe_edit(session.shown, edited)
    + summary.describe_dropped(session.base, session.previous)
  io.write_stdout(lines) catch e {
    fail Refusal { reason: "can't show the summary: {e.unquoted()}" }
  }

  // A file that's already right keeps its own layout.
  if session.snapshot.bytes is not none and derived == session.previous {
    io.print_error("Left {options.overlay.text()} as it was.")
    return
  }

  session.snapshot.replace_if_unchanged(options.overlay.path(), derived_text) catch e {
    fail Refusal { reason: "can't write the overlay: {e.unquoted()}" }
  }

  io.print_error("Wrote {options.overlay.text()}.")
}

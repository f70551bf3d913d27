// One run of the command, from reading the files to writing the overlay.
pub module

import cli
import file_changes { Snapshot }
import io
import overlay { Overlay }
import tree { Tree }
import user
import overlay/overlay_file
import overlay/reproduction
import ./layers { BadFile }
import ./summary

// Opens BASE in your editor, merged with each LOWER overlay in order and then the --overlay. Then
// rewrites that last one as the smallest overlay that gives the tree you saved.
pub data Options {
  base: cli.File,         // the base tree, a JSON object
  lower: List<cli.File>,  // overlays that are only read
  overlay: cli.File,      // the overlay to write, which needn't exist yet
}

pub Options is cli.Cli {
  base as "BASE", lower as "LOWER", overlay as "-o --overlay FILE"
}

// Each case holds the message for the user.
pub type Failure = not_started(Text) | not_saved(Text)

// What the files held when the editor was opened.
data Session { base: Tree, snapshot: Snapshot, previous: Overlay, shown: Tree }

pub fn run(options: Options) fails Failure {
  session = start(options) catch e {
    fail Failure.not_started(match e {
      BadFile(bad) => bad.message
      io.Error(reason) => reason.unquoted()
    })
  }

  outcome = user.any_editor(tree.render(session.shown), io.temp_folder(), ".json") catch e {
    fail Failure.not_saved("the editor's file can't be used: {e.unquoted()}")
  }

  match outcome {
    :saved(text) => save_edit(options, session, text)
    :no_editor => fail Failure.not_started("set VISUAL or EDITOR to your editor")
    :failed(_) | :draft_left(_, _) => fail Failure.not_saved("the editor failed")
  }
}

fn start(options: Options) -> Session {
  base = layers.read_base(options.base, options.lower)
  snapshot = file_changes.snapshot(options.overlay.path())
  previous = layers.overlay_in(snapshot, options.overlay.path())
  shown = overlay.apply(base, previous)
  Session { base, snapshot, previous, shown }
}

fn save_edit(options: Options, session: Session, text: Str) {
  edited = tree.parse(text) catch e { fail Failure.not_saved("the edited tree {e.message}") }
  derived = overlay.derive(session.base, edited)
  derived_text = overlay_file.render(derived)
  if not reproduction.passes(session.base, derived_text, text) {
    fail Failure.not_saved("the derived overlay doesn't read back as the edited tree")
  }

  lines = summary.describe_edit(session.shown, edited)
    + summary.describe_dropped(session.base, session.previous)
  io.write_stdout(lines) catch e {
    fail Failure.not_saved("can't show the summary: {e.unquoted()}")
  }

  // A file that's already right keeps its own layout.
  if session.snapshot.bytes is not none and derived == session.previous {
    io.print_error("Left {options.overlay.text()} as it was.")
    return
  }

  session.snapshot.replace_if_unchanged(options.overlay.path(), derived_text) catch e {
    fail Failure.not_saved("can't write the overlay: {e.unquoted()}")
  }

  io.print_error("Wrote {options.overlay.text()}.")
}

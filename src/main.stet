// edit-tree BASE [LOWER...] --overlay FILE [--dry-run]
//     [--resume DRAFT [--no-edit] [--mine PATH]... [--theirs PATH]...]
import cli
import command
import file_changes
import file_details
import io
import system
import user
import command/command_line { Options }
import command/drafts
import command/stopping
import overlay/reproduction

// An overlay is only written if those very bytes passed the check against the edited tree.
claim before file_changes.Snapshot.replace_if_unchanged(_, _, bytes, _) {
  any reproduction.passes(_, _, overlay_text, edited) returned true {
    bytes == overlay_text.bytes
      and any cli.read<Options> returned options { command.is_edited_tree(options, edited) }
  }
}

// A dry run never gets to that write, which is the only call that changes the overlay's file.
claim before file_changes.Snapshot.replace_if_unchanged(_, _, _, _) {
  every cli.read<Options> returned options { not options.dry_run }
}

// It's written by the one run, whose own claims say the rest, with the command line's options.
claim before file_changes.Snapshot.replace_if_unchanged inside command.run { true }

claim before command.run(options) {
  not command.run called and any cli.read<Options> returned given { given == options }
}

// The only other files that it writes or removes are the editor's, their folder, and the drafts and
// their starts.
claim never uses files except [
  files.read,
  file_changes.Snapshot.replace_if_unchanged,
  user.any_editor,
  io.save_private,
  io.remove,
  file_details.make_folder,
  io.remove_folder_if_empty,
]

claim never uses io.save_private except [drafts.save, drafts.add_start, user.any_editor]
claim never uses io.remove except [drafts.discard, user.any_editor]
claim before drafts.add_start inside command.run { true }
claim before drafts.discard inside command.run { true }

fn report(exit_code: u8, message: Str) -> u8 {
  io.report(exit_code, "edit-tree: {system.unquoted_line(message)}")
}

fn run_and_report(options: Options) -> u8 {
  // The message about an edit that wasn't saved is always reported, and is never taken for success.
  claim after command.run failed :not_saved(message) { report(1, message) called }
  claim (result == 0) == command.run returned _

  command.run(options) catch failure {
    return match failure {
      :not_saved(message) => report(1, message)
      :not_started(message) => report(2, message)
    }
  }

  0
}

fn main() -> u8 {
  options = command_line.read() catch e { return cli.report(e) }
  stopping.cancel_on_signal(() => run_and_report(options))
}

// Shows a proposal's summary, and then writes its overlay, or in a dry run prints it.
import io
import ./command_line { Options }
import ./failures { Refusal }
import ./layers { Layers }
import ./proposals { Proposal }
import ./stopping

// Overlays are shared with a team, so only the user's umask limits who can read a new one.
const new_overlay_mode = 0o666

internal fn deliver(options: Options, opened: Layers, take proposal: Proposal) {
  io.write_stdout(proposal.summary) catch e {
    fail Refusal { reason: "can't show the summary: {e.unquoted()}" }
  }

  // It may be large, and reading the files again takes a lot of memory too.
  drop(take proposal.summary)

  refuse_if_files_changed(options, opened)
  if options.dry_run {
    print_overlay(proposal.overlay_text)
    io.print_error("Would write {options.overlay.text()}.")
  } else {
    write_overlay(options.overlay.path(), opened, proposal.overlay_text)
    io.print_error("Wrote {options.overlay.text()}.")
  }
}

// An editor may stay open for hours, and the edit only makes sense beside the files that it showed.
fn refuse_if_files_changed(options: Options, opened: Layers) {
  now = layers.read(options.base, options.lower, options.overlay) catch e {
    fail Refusal { reason: "a file can no longer be read: {e.message}" }
  }

  if now.base != opened.base {
    fail Refusal { reason: "the base changed while you were editing" }
  }

  if now.overlay_snapshot.bytes != opened.overlay_snapshot.bytes {
    fail Refusal { reason: "{options.overlay.text()} changed while you were editing" }
  }
}

fn print_overlay(text: Str) {
  claim if succeeds {
    io.printed() == if text.ends_with("\n") { text.bytes } else { text.bytes + ['\n'] }
  }

  // A signal that came while the files were being read has to make the print fail, as it would the
  // write.
  stopping.notice_pending_signal()

  ending = if text.ends_with("\n") { "" } else { "\n" }
  io.write_stdout(text + ending) catch e {
    fail Refusal { reason: "can't show the overlay: {e.unquoted()}" }
  }
}

fn write_overlay(path: Path, opened: Layers, text: Str) {
  opened.overlay_snapshot.replace_if_unchanged(path, text, new_overlay_mode) catch e {
    fail Refusal { reason: "can't write the overlay: {e.unquoted()}" }
  }
}

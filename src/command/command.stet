// One run of the command, and its claims. It reads a session, runs the editor, works out a proposal
// and delivers it, and each of those steps has a module of its own.
pub module

import file_changes
import file_details
import io
import overlay
import tree { Tree }
import user
import overlay/carry
import overlay/overlay_file
import overlay/reproduction
import ./command_line { Options }
import ./delivery
import ./drafts
import ./editor
import ./failures { Failure, Refusal }
import ./layers
import ./proposals
import ./resumed
import ./sessions { Session }

part command_rules

pub fn run(options: Options) fails Failure {
  // The editor shows the files that the command line names, merged in order, or else its draft.
  claim before layers.read(base, lower, top) {
    base == options.base and lower == options.lower and top == options.overlay
  }

  claim before resumed.read(draft, top) { options.resume == draft and top == options.overlay }

  claim before user.any_editor(text, _, _) {
    not options.no_edit
      and if options.resume is none {
        shows_todays_tree(text)
      } else {
        any resumed.read returned earlier { text == earlier.text }
      }
  }

  // A draft's start is the tree that its edit began from, however often that edit has been resumed.
  claim before drafts.add_start(_, start) {
    if options.resume is none {
      shows_todays_tree(start)
    } else {
      any resumed.read returned earlier { start == earlier.start_text }
    }
  }

  // A start only goes beside a draft of this run's.
  claim before drafts.add_start(path, _) {
    io.save_private(path, _) returned _ or user.any_editor returned :draft_left(path, _)
  }

  // The editor works in a new folder that's private, so whatever files it makes there are too.
  claim before user.any_editor(_, folder, _) { file_details.make_folder(folder, 0o700) returned _ }

  // A real run writes the edit's overlay, and a dry run prints it.
  claim before file_changes.Snapshot.replace_if_unchanged(_, _, bytes, _) {
    not options.dry_run and is_overlay_for_edit(options, bytes)
  }

  claim before delivery.print_overlay(text) {
    options.dry_run and is_overlay_for_edit(options, text.bytes)
  }

  // Neither gives a setting the value {"$remove": true}, which the user will have meant as a
  // removal.
  claim before file_changes.Snapshot.replace_if_unchanged(_, _, bytes, _) { adds_no_marker(bytes) }
  claim before delivery.print_overlay(text) { adds_no_marker(text.bytes) }

  // Its text is worked out from the files and the edited tree alone, so it's the same in both.
  claim before proposals.text_for(derived, opened) {
    (any layers.read returned found { identical(found, opened) })
      and any overlay.derive(base, edited) returned smallest {
        identical(smallest, derived)
          and identical(base, opened.base)
          and is_edited_tree(options, edited)
      }
  }

  // Only the named overlay is replaced. It was read again after the edit, it hadn't changed, and
  // the write is on condition that it still hasn't.
  claim before file_changes.Snapshot.replace_if_unchanged(seen, path, _, _) {
    path == options.overlay.path()
      and (after user.any_editor returned _ { layers.read returned _ })
      and every layers.read returned found { found.overlay_snapshot.bytes == seen.bytes }
  }

  // The summary comes before the write. Printing can wait on a person for as long as the editor
  // can, so the files are read after that too.
  claim before file_changes.Snapshot.replace_if_unchanged(_, _, _, _) {
    io.write_stdout returned _
      and (after io.write_stdout returned _ { layers.read returned _ })
      and io.print_error never called
  }

  // A dry run prints the summary and nothing else, and then finds that the overlay hasn't changed.
  claim before delivery.print_overlay(_) {
    io.write_stdout.calls.size == 1
      and io.write_stdout returned _
      and (after io.write_stdout returned _ { layers.read returned _ })
      and any proposals.text_for(_, opened) returned _ {
        every layers.read returned found {
          found.overlay_snapshot.bytes == opened.overlay_snapshot.bytes
        }
      }
  }

  // However the run ends, even by a crash, it has tried to put the edit on disk before it parses or
  // prints anything.
  claim before tree.parse(_) { is_edit_backed_up() }
  claim before io.write_stdout(_) { is_edit_backed_up() }

  // What the user saved either becomes an overlay, or is kept. If a dry run succeeds, it's only
  // kept if they changed it.
  claim after user.any_editor(_, _, _) returned :saved(edited) {
    file_changes.Snapshot.replace_if_unchanged returned _
      or (fails :not_saved(message) and is_kept(edited, message))
      or (options.dry_run and succeeds)
  }

  claim after user.any_editor(shown, _, _) returned :saved(edited) {
    if options.dry_run and succeeds and edited != shown { is_kept_and_told(edited) }
  }

  // A draft is only removed once the overlay has been written, or a dry run has printed it and the
  // draft holds nothing that the user typed.
  claim before drafts.discard(draft) {
    drafts.save returned draft
      and (file_changes.Snapshot.replace_if_unchanged returned _
        or (delivery.print_overlay returned _ and is_text_unchanged()))
  }

  // If the editor fails with nothing saved, the draft is the text that it was given.
  claim after user.any_editor(shown, _, _) returned :failed(_) {
    fails :not_saved(message) and is_kept(shown, message)
  }

  // If the editor leaves a draft, the run fails with a message that says where. That draft gets a
  // start too.
  claim every user.any_editor returned outcome {
    if outcome is :draft_left(path, _) {
      fails :not_saved(message) and message.ends_with(path.display())
    }
  }

  claim after user.any_editor returned :draft_left(path, _) { drafts.add_start(path) called }

  // With --no-edit, it makes no draft, and its message names the one that it was given.
  claim if options.no_edit { io.save_private never called and io.remove never called }
  claim if options.no_edit and options.resume is some(draft) and fails :not_saved(message) {
    message.ends_with(draft.path().display())
  }

  // It only succeeds by writing the overlay, or in a dry run by printing it.
  claim succeeds
    == (file_changes.Snapshot.replace_if_unchanged returned _ or delivery.print_overlay returned _)

  session = sessions.begin(options) catch e { fail Failure.not_started(e.message) }
  if options.no_edit and options.resume is some(file) {
    finish(options, session, session.text()) catch e {
      draft = drafts.Draft { path: file.path(), state: :saved }
      fail Failure.not_saved("{e.explained()}. {draft.locate_or_print()}")
    }
  } else {
    edit_and_finish(options, session)
  }
}

fn edit_and_finish(options: Options, session: Session) {
  text = editor.run(session.text(), session.start_text())
  draft = drafts.save(text, session.start_text())
  finish(options, session, text) catch e {
    fail Failure.not_saved("{e.explained()}. {draft.locate_or_print()}")
  }

  // A dry run has written nothing, so the draft is the only copy of what the user typed.
  if options.dry_run and text != session.text() {
    io.print_error(draft.locate_or_print())
  } else {
    drafts.discard(draft)
  }
}

fn finish(options: Options, session: Session, text: Str) fails Refusal {
  proposal = proposals.for_edit(options, session, text)
  delivery.deliver(options, session.opened, proposal)
}

// Works out the overlay for an edit, or refuses the edit. It changes no file, and only prints to
// list clashes.
import io
import overlay { Overlay }
import tree { Tree }
import overlay/carry
import overlay/overlay_file
import overlay/reproduction
import ./command_line { Options }
import ./failures { Refusal }
import ./layers { Layers }
import ./sessions { Session }
import ./summary

// An overlay that has passed the reproduction check, and what to tell the user about it.
internal data Proposal { overlay_text: Text, summary: Text }

internal fn for_edit(options: Options, session: Session, text: Str) -> Proposal {
  mine = parse_edit(text)
  edited = match session.origin {
    :fresh(_) => mine
    :resumed(earlier) => carry_changes(earlier.start, mine, session.today, options.choices())
  }

  refuse_typed_marker(session.today, edited)
  for_tree(session.opened, session.today, edited)
}

fn for_tree(opened: Layers, today: Tree, edited: Tree) -> Proposal {
  derived = overlay.derive(opened.base, edited)
  overlay_text = text_for(derived, opened)

  // This comes first because the check takes `derived`, to free it where a run needs the most
  // memory. Any later use would give the check a copy.
  dropped = summary.describe_dropped(opened.base, opened.overlay, derived)
  if not reproduction.passes(opened.base, derived, overlay_text, edited) {
    fail Refusal { reason: "the derived overlay doesn't read back as the edited tree" }
  }

  proof overlay.equal_to_derived_is_smallest(opened.base, overlay_file.parse(overlay_text), edited)

  Proposal { overlay_text, summary: summary.describe_edit(today, edited) + dropped }
}

fn parse_edit(text: Str) -> Tree {
  if text.contains(tree.replacement_character) {
    fail Refusal {
      reason: `the edited tree wasn't saved as UTF-8 (if you mean U+FFFD, write \ufffd)`,
    }
  }

  tree.parse(text) catch e { fail Refusal { reason: "the edited tree {e.message}" } }
}

fn carry_changes(start: Tree, mine: Tree, today: Tree, choices: carry.Choices) -> Tree {
  carry.changes(start, mine, today, choices) catch unsettled {
    io.write_stdout(summary.describe_clashes(unsettled.clashes)) catch e {
      fail Refusal { reason: "can't show the clashes: {e.unquoted()}" }
    }

    fail Refusal {
      reason: "your changes clash with others made since your edit began. "
        + "Settle each clash with --mine PATH or --theirs PATH",
    }
  }
}

// In a tree, the marker would be an ordinary object, and not the removal that the user meant.
fn refuse_typed_marker(today: Tree, edited: Tree) {
  if overlay_file.first_new_marker(today, edited) is some(path) {
    fail Refusal {
      reason: `the edited tree has {"$remove": true} at `
        + "{path}, but that only removes a key in an overlay, so delete the key instead",
    }
  }
}

// A file that's already right keeps its own layout. It's still written, because the run that last
// wrote it may have failed before it reached the disk.
fn text_for(derived: Overlay, opened: Layers) -> Text uses nothing {
  if derived == opened.overlay and opened.overlay_snapshot.bytes is some(bytes) {
    return bytes.utf8() else panic("the overlay was parsed from these bytes")
  }

  overlay_file.render(derived)
}

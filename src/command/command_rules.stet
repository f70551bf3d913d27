// Terms for the claims on a run, which are about the calls that it has made.
part of command

// This is what the editor saved, or with --no-edit the draft's text, once it's parsed and carried.
pub spec fn is_edited_tree(options: Options, edited: Tree) -> Bool {
  if options.no_edit {
    any resumed.read returned earlier { comes_from(options, earlier.text, edited) }
  } else {
    last user.any_editor returned :saved(text) and comes_from(options, text, edited)
  }
}

spec fn comes_from(options: Options, text: Str, edited: Tree) -> Bool {
  tree.parse(text) returns mine
    and if options.resume is none {
      identical(mine, edited)
    } else {
      any resumed.read returned earlier {
        any layers.read returned opened {
          carry.is_carried(
            :group(earlier.start),
            :group(mine),
            :group(overlay.apply(opened.base, opened.overlay)),
            "",
            options.choices(),
            :group(edited),
          )
        }
      }
    }
}

// The bytes hold the smallest overlay that turns the base into the edited tree. That base includes
// the lower overlays, and was the same each time that the files were read.
spec fn is_overlay_for_edit(options: Options, bytes: [u8]) -> Bool {
  any reproduction.passes(base, _, overlay_text, edited) returned true {
    bytes == overlay_text.bytes
      and proposals.text_for returned overlay_text
      and is_edited_tree(options, edited)
      and overlay_file.parse(overlay_text) returns written
      and overlay.is_smallest_for(base, written, edited)
      and every layers.read returned found { identical(found.base, base) or found.base == base }
  }
}

// The bytes hold an overlay that gives a tree with no marker but those that today's tree has.
spec fn adds_no_marker(bytes: [u8]) -> Bool {
  any reproduction.passes(_, _, overlay_text, edited) returned true {
    bytes == overlay_text.bytes and any layers.read returned opened {
      not overlay_file.gains_marker(
        :group(overlay.apply(opened.base, opened.overlay)),
        :group(edited),
      )
    }
  }
}

spec fn shows_todays_tree(text: Str) -> Bool {
  any layers.read returned opened {
    text == tree.render(overlay.apply(opened.base, opened.overlay))
  }
}

// The text is in a file whose path ends the message, and it has tried to give that file a start.
// Only if the text couldn't be saved is it printed.
spec fn is_kept(text: Str, message: Str) -> Bool {
  (io.save_private(_, text.bytes) failed _ and io.print_error(text) called)
    or any io.save_private(path, bytes) returned _ {
      bytes == text.bytes and message.ends_with(path.display()) and drafts.add_start(path) called
    }
}

spec fn is_kept_and_told(text: Str) -> Bool {
  any drafts.Draft.locate_or_print returned message {
    io.print_error(message) called and is_kept(text, message)
  }
}

spec fn is_text_unchanged() -> Bool {
  any user.any_editor(shown, _, _) returned :saved(edited) { edited == shown }
}

spec fn is_edit_backed_up() -> Bool {
  after user.any_editor returned :saved(edited) { io.save_private(_, edited.bytes) called }
}

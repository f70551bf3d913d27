// Keeps an edit that couldn't become an overlay.
import codec
import io
import tasks

// Saves the text, and returns the words that tell the user where it is. Settings may be secret, so
// only this user can read the file.
internal fn keep(text: Str) -> Text {
  name = "edit-tree-draft-{codec.hex(Random.bytes(8))}.json"
  path: Path = "{io.temp_folder()}/{name}"

  // A signal may be the very reason for the draft, so it mustn't cancel this.
  tasks.uncanceled(forever, () => io.save_private(path, text)) catch e {
    // The editor's file is gone, so this is the only copy.
    io.print_error(text)
    return "Your draft is printed above, since it can't be saved: {e.unquoted()}"
  }

  kept_in(path)
}

internal fn kept_in(path: Path) -> Text { "Your draft is kept in {path.display()}" }

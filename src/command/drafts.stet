// Keeps an edit that couldn't become an overlay.
import codec
import io
import tasks

// Saves the text, and returns the words that tell the user where it is. Settings may be secret, so
// only this user can read the file.
internal fn keep(text: Str) -> Text {
  claim io.print_error(text) called or any io.save_private(path, bytes) returned _ {
    bytes == text.bytes and result.ends_with(path.display())
  }

  // It's saved under a random name in the temporary folder, and so not over a file of the user's.
  claim before io.save_private(path, _) {
    any io.temp_folder returned folder {
      any Random.bytes(count) returned id { count == 8 and path == draft_path(folder, id) }
    }
  }

  path = draft_path(io.temp_folder(), Random.bytes(8))

  // A signal may be the very reason for the draft, so it mustn't cancel this.
  tasks.uncanceled(forever, () => io.save_private(path, text)) catch e {
    // The editor's file is gone, so this is the only copy.
    io.print_error(text)
    return "Your draft is printed above, since it can't be saved: {e.unquoted()}"
  }

  kept_in(path)
}

fn draft_path(folder: Path, id: [u8]) -> Path {
  name = "edit-tree-draft-{codec.hex(id)}.json"
  "{folder}/{name}"
}

internal fn kept_in(path: Path) -> Text { "Your draft is kept in {path.display()}" }

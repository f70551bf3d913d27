// Keeps an edit on disk until it has become an overlay.
import codec
import file_details
import io
import tasks

internal type Draft = saved(Path) | unsaved(io.Error)

// Settings may be secret, so only this user can read the file.
internal fn save(text: Str) -> Draft {
  // It's saved under a random name in the temporary folder, and so not over a file of the user's.
  claim before io.save_private(path, _) {
    any io.temp_folder returned folder {
      any Random.bytes(count) returned id { count == 8 and path == draft_path(folder, id) }
    }
  }

  path = draft_path(io.temp_folder(), Random.bytes(8))

  // A signal may be the very reason for the draft, so it mustn't cancel this.
  tasks.uncanceled(forever, () => io.save_private(path, text)) catch e { return :unsaved(e) }

  :saved(path)
}

fn draft_path(folder: Path, id: [u8]) -> Path {
  name = "edit-tree-draft-{codec.hex(id)}.json"
  "{folder}/{name}"
}

// Leaves the draft of this text to the user, and returns the words that tell them where it is.
internal fn keep(draft: Draft, text: Str) -> Text {
  match draft {
    :saved(path) => kept_in(path)
    :unsaved(problem) => {
      // The editor's file is gone, so this is the only copy.
      io.print_error(text)
      "Your draft is printed above, since it can't be saved: {problem.unquoted()}"
    }
  }
}

internal fn kept_in(path: Path) -> Text { "Your draft is kept in {path.display()}" }

internal fn discard(draft: Draft) {
  claim before io.remove(removed, _) { draft is :saved(path) and path == removed }

  :saved(path) = draft else return

  // The overlay has been written, so a draft that stays behind is no reason to fail.
  as_cleanup(() => io.remove(path, durable: false)) catch _ {}
}

// Makes a folder for the editor's file, which is a draft too. An editor may replace that file with
// one that anybody can read, so it's the folder that keeps it private.
internal fn make_editor_folder() -> Path {
  name = "edit-tree-{codec.hex(Random.bytes(8))}"
  folder: Path = "{io.temp_folder()}/{name}"
  file_details.make_folder(folder, 0o700)
  folder
}

// The folder stays if the editor left anything in it.
internal fn tidy_editor_folder(folder: Path) {
  _ = as_cleanup(() => io.remove_folder_if_empty(folder, durable: false)) catch _ { false }
}

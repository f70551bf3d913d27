// Keeps an edit on disk until it has become an overlay. Beside each draft is its start, which holds
// the tree that the edit began from.
import codec
import io
import tasks

// A start's name is its draft's with this added. Only a Literal can be added to a Path as it is.
internal const start_ending: Literal = ".start"

internal data Draft { path: Path, state: State }
internal type State = saved | without_start(io.Error) | unsaved(Text, io.Error)

internal fn save(text: Str, start: Str) -> Draft {
  // It's saved under a random name in the temporary folder, and so not over a file of the user's.
  claim before io.save_private(path, _) {
    any io.temp_folder returned folder {
      any Random.bytes(count) returned id {
        count == 8
          and (path == draft_path(folder, id) or path == start_path(draft_path(folder, id)))
      }
    }
  }

  // The draft's state says whether the text is on disk.
  claim if result.state is :unsaved(held, _) {
    held == text and io.save_private(_, text.bytes) failed _
  } else {
    io.save_private(result.path, text.bytes) returned _ and add_start(result.path) called
  }

  // The text goes first, since the editor's file is gone and this is the only copy.
  path = draft_path(io.temp_folder(), Random.bytes(8))
  save_file(path, text) catch e { return Draft { path, state: :unsaved(text, e) } }

  add_start(path, start)
}

// Makes a draft of a file that already holds the edit.
internal fn add_start(path: Path, start: Str) -> Draft {
  claim before io.save_private(saved, bytes) { saved == start_path(path) and bytes == start.bytes }
  claim io.save_private called and (result.state is :saved) == io.save_private returned _

  save_file(start_path(path), start) catch e { return Draft { path, state: :without_start(e) } }

  Draft { path, state: :saved }
}

// Settings may be secret, so only this user can read the file. A signal may be the very reason for
// the draft, so it mustn't cancel this.
fn save_file(path: Path, text: Str) { tasks.uncanceled(forever, () => io.save_private(path, text)) }

fn start_path(draft: Path) -> Path { "{draft}{start_ending}" }

fn draft_path(folder: Path, id: [u8]) -> Path {
  name = "edit-tree-draft-{codec.hex(id)}.json"
  "{folder}/{name}"
}

// Returns the words that tell the user where their draft is. One that isn't on disk is printed now,
// since the editor's file is gone and this is the only copy.
internal fn Draft.locate_or_print(self) -> Text {
  claim if @state is :unsaved(text, _) {
    io.print_error(text) called
  } else {
    result.ends_with(@path.display())
  }

  location = "Your draft is kept in {@path.display()}"
  match @state {
    :saved => "Use --resume to carry on. {location}"
    :without_start(problem) =>
      "The start that --resume needs can't be saved: {problem.unquoted()}. {location}"
    :unsaved(text, problem) => {
      io.print_error(text)
      "Your draft is printed above, since it can't be saved for --resume: {problem.unquoted()}"
    }
  }
}

// Even a save that failed may have left its file, so this doesn't go by the draft's state.
internal fn discard(draft: Draft) {
  claim before io.remove(removed, _) { removed == draft.path or removed == start_path(draft.path) }

  // The run has done its job, so a draft that stays behind is no reason to fail.
  as_cleanup(() => {
    io.remove(draft.path, durable: false)
    io.remove(start_path(draft.path), durable: false)
  }) catch _ {}
}

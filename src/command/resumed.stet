// Reads the draft that --resume names, and its start.
import cli
import io
import tree { Tree }
import ./command_line
import ./drafts
import ./layers
import ./named_files { BadFile }

internal data Resumed { text: Text, start_text: Text, start: Tree }

internal fn read(draft: cli.File, top: cli.File) -> Resumed fails BadFile {
  claim if succeeds {
    any io.read(path, _) returned bytes {
      path == draft.path() and result.text == bytes.utf8_lossy()
    }
  }

  claim if succeeds {
    tree.parse(result.start_text) returns parsed
      and identical(parsed, result.start)
      and any io.read(path, _) returned bytes {
        command_line.resumed_start_path returned some(path) and bytes == result.start_text.bytes
      }
  }

  // Neither is a pipe or the like, and neither is the overlay, which the run would replace.
  claim before io.read(path, _) {
    layers.was_regular_or_missing(path) and io.is_same_file(path, top.path()) returned false
  }

  claim never uses files except [io.stat, io.is_same_file, io.read]

  read_files(draft.path(), top) catch io.Error(e) { fail BadFile { message: e.unquoted() } }
}

fn read_files(draft: Path, top: cli.File) -> Resumed {
  // As after the editor, a byte that isn't UTF-8 becomes U+FFFD, which can still be mended.
  text = named_files.read(draft, draft.display(), :draft_or_start, top).utf8_lossy()
  path = command_line.resumed_start_path() else fail BadFile {
    message: "can't work out the path of {draft.display()}{drafts.start_ending}",
  }

  start_text = named_files.read(path, path.display(), :draft_or_start, top).into_text()
    else fail io.error(path, :not_utf8)
  start = tree.parse(start_text) catch e {
    fail BadFile { message: "{path.display()} {e.message}" }
  }

  Resumed { text, start_text, start }
}

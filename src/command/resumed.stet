// Reads the draft that --resume names, and its start.
import cli
import io
import settings
import tree { Tree }
import ./command_line { Options }
import ./drafts
import ./layers
import ./named_files { BadFile }

internal data Resumed { text: Text, start_text: Text, start: Tree }

internal fn read(draft: cli.File, top: cli.File) -> Resumed fails BadFile {
  claim if succeeds {
    any io.read(path, _) returned bytes {
      path == draft.path() and result.text == bytes.utf8_lossy()
    }
  }

  claim if succeeds {
    tree.parse(result.start_text) returns parsed
      and identical(parsed, result.start)
      and any io.read(path, _) returned bytes {
        given_start_path returned path and bytes == result.start_text.bytes
      }
  }

  // Neither is a pipe or the like, and neither is the overlay, which the run would replace.
  claim before io.read(path, _) {
    layers.was_regular_or_missing(path) and io.is_same_file(path, top.path()) returned false
  }

  claim never uses files except [io.stat, io.is_same_file, io.read]

  read_files(draft.path(), top) catch io.Error(e) { fail BadFile { message: e.unquoted() } }
}

fn read_files(draft: Path, top: cli.File) -> Resumed {
  // As after the editor, a byte that isn't UTF-8 becomes U+FFFD, which can still be mended.
  text = named_files.read(draft, draft.display(), :draft_or_start, top).utf8_lossy()
  path = given_start_path(draft)
  start_text = named_files.read(path, path.display(), :draft_or_start, top).into_text()
    else fail io.error(path, :not_utf8)
  start = tree.parse(start_text) catch e {
    fail BadFile { message: "{path.display()} {e.message}" }
  }

  Resumed { text, start_text, start }
}

// No argument names the start, so `may read args` doesn't cover it. A path that's read inside
// `settings.load` is covered by `may read config`, which saves allowing every file.
fn given_start_path(draft: Path) -> Path {
  settings.load(() => {
    options = cli.given<Options>() catch _ { return none }
    Path.read("{(try options.resume).text()}{drafts.start_ending}")
  })
    else fail BadFile {
      message: "can't work out the path of {draft.display()}{drafts.start_ending}",
    }
}

// Reads the files that the command line names.
import cli
import file_changes { Snapshot }
import io
import overlay { Overlay }
import tree { Malformed, Tree }
import overlay/overlay_file

internal data BadFile { message: Text }

// Returns the tree that's below the overlay being edited.
internal fn read_base(base: cli.File, lower: [cli.File]) -> Tree {
  var merged = parse_file(base.path(), io.read(base.path()), tree.parse)
  for file in lower {
    merged =
      overlay.apply(merged, parse_file(file.path(), io.read(file.path()), overlay_file.parse))
  }

  merged
}

// An overlay that doesn't exist yet is empty.
internal fn overlay_in(snapshot: Snapshot, path: Path) -> Overlay {
  bytes = snapshot.bytes else return Overlay()
  parse_file(path, bytes, overlay_file.parse)
}

fn parse_file<T: Owned>(path: Path, bytes: [u8], parse: fn(Str) -> T fails Malformed) -> T {
  text = bytes.utf8() else fail io.error(path, :not_utf8)
  parse(text) catch e { fail BadFile { message: "{path.display()} {e.message}" } }
}

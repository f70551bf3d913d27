// The checks on a file that the user names, which come before it's read.
import cli
import io

internal data BadFile { message: Text }

// What a file is to the run, if it's only read.
internal type Role = below_overlay | draft_or_start

// Reads a file that the run has to leave as it is, so it can't also be `top`, the overlay to write.
// `name` is how a message spells it.
internal fn read(path: Path, name: Str, role: Role, top: cli.File) -> List<u8> {
  refuse_special_file(path, name)
  if io.is_same_file(path, top.path()) {
    fail BadFile {
      message: match role {
        :below_overlay => "{top.text()} can't be both the overlay and a file below it"
        :draft_or_start => "{name} can't be both the overlay and a draft or its start"
      },
    }
  }

  io.read(path)
}

// Reading a pipe or a terminal may wait forever, and each file is read again after the edit.
internal fn refuse_special_file(path: Path, name: Str) {
  if io.stat(path) is some(found) and found.kind != :file {
    fail BadFile { message: "{name} isn't a regular file" }
  }
}

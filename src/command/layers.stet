// Reads the base and the overlays that the command line names.
import cli
import file_changes { Snapshot }
import io
import overlay { Overlay }
import tree { Malformed, Tree }
import overlay/overlay_file
import ./named_files { BadFile }

part layer_rules

// What the files held at one time. `base` is the base file merged with the lower overlays, and
// `overlay` is the one to write, which is empty if its file doesn't exist yet.
internal data Layers {
  base: Tree,
  overlay: Overlay,
  overlay_snapshot: Snapshot,
  // the base file's tree, and then the tree after each lower overlay
  stages: ProofOnly<List<Tree>>,
}

internal fn read(base: cli.File, lower: [cli.File], top: cli.File) -> Layers fails BadFile {
  claim if succeeds { is_read_from(result, base, lower, top) }

  // No file is read without first seeing that it isn't a pipe, a terminal or the like.
  claim before io.read(path, _) { was_regular_or_missing(path) }
  claim before file_changes.snapshot(path, _) { was_regular_or_missing(path) }
  claim never uses files except [io.stat, io.is_same_file, io.read, file_changes.snapshot]

  read_files(base, lower, top) catch io.Error(e) { fail BadFile { message: e.unquoted() } }
}

fn read_files(base_file: cli.File, lower: [cli.File], top: cli.File) -> Layers {
  var base = parse_below(base_file, top, tree.parse)
  spec var stages: List<Tree> = [base]
  for index, file in lower {
    invariant are_stages(stages, base_file, lower[..index]) and identical(base, stages[index])

    base = overlay.apply(base, parse_below(file, top, overlay_file.parse))
    spec stages = stages + [base]
  }

  named_files.refuse_special_file(top.path(), top.text())
  snapshot = file_changes.snapshot(top.path())
  top_overlay = if snapshot.bytes is some(bytes) {
    parse_file(top, bytes, overlay_file.parse)
  } else {
    Overlay()
  }

  Layers { base, overlay: top_overlay, overlay_snapshot: snapshot, stages: proof_only(stages) }
}

fn parse_below<T: Owned>(file: cli.File, top: cli.File, parse: fn(Str) -> T fails Malformed) -> T {
  parse_file(file, named_files.read(file.path(), file.text(), :below_overlay, top), parse)
}

fn parse_file<T: Owned>(file: cli.File, bytes: [u8], parse: fn(Str) -> T fails Malformed) -> T {
  text = bytes.utf8() else fail io.error(file.path(), :not_utf8)
  parse(text) catch e { fail BadFile { message: "{file.text()} {e.message}" } }
}

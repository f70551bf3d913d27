// What it means for layers to come from their files, in terms of the reads that were made.
part of layers

internal spec fn is_read_from(
  layers: Layers,
  base: cli.File,
  lower: [cli.File],
  top: cli.File,
) -> Bool {
  are_stages(layers.stages, base, lower)
    and identical(layers.base, layers.stages[lower.size])
    and holds_overlay(layers.overlay_snapshot, layers.overlay)
    and any file_changes.snapshot(path, _) returned snapshot {
      path == top.path() and snapshot.bytes == layers.overlay_snapshot.bytes
    }
}

// The first stage is the base file's tree, and each lower overlay in order leads to the next.
spec fn are_stages(stages: [Tree], base: cli.File, lower: [cli.File]) -> Bool {
  stages.size == lower.size + 1
    and was_read_as(base, stages[0])
    and every index, file in lower { was_applied(file, stages[index], stages[index + 1]) }
}

spec fn was_read_as(file: cli.File, expected: Tree) -> Bool {
  any io.read(path, _) returned bytes {
    path == file.path()
      and bytes.utf8() is some(text)
      and tree.parse(text) returns parsed
      and identical(parsed, expected)
  }
}

// The file was read as an overlay that turns `below` into `above`.
spec fn was_applied(file: cli.File, below: Tree, above: Tree) -> Bool {
  any io.read(path, _) returned bytes {
    path == file.path()
      and bytes.utf8() is some(text)
      and overlay_file.parse(text) returns parsed
      and overlay.turns_into(:group(below), :merge(parsed), :group(above))
  }
}

spec fn holds_overlay(snapshot: Snapshot, expected: Overlay) -> Bool {
  if snapshot.bytes is some(bytes) {
    bytes.utf8() is some(text)
      and overlay_file.parse(text) returns parsed
      and identical(parsed, expected)
  } else {
    expected.is_empty()
  }
}

internal spec fn was_regular_or_missing(path: Path) -> Bool {
  any io.stat(looked_at) returned found {
    looked_at == path and if found is some(stat) { stat.kind == :file }
  }
}

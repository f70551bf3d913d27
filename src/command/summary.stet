// What the user is told about their edit.
import overlay { Overlay }
import tree { Tree, Value }
import overlay/carry { Clash }

// Returns a line for each key that was added (+), changed (~) or deleted (-), in the editor's
// order.
internal fn describe_edit(shown: Tree, edited: Tree) -> Text {
  changes = overlay.derive(shown, edited)
  if changes.is_empty() { return "No changes.\n" }

  var lines = ""
  add_lines(edit lines, "", shown, edited, changes)
  lines
}

fn add_lines(edit lines: Text, above: Str, shown: Tree, edited: Tree, changes: Overlay) {
  for key in changes.keys().sorted() {
    path = tree.path_below(above, key)
    if not shown.has(key) {
      lines.add("+ {path}: {tree.render_line(edited[key])}\n")
    } else if not edited.has(key) {
      lines.add("- {path}: {tree.render_line(shown[key])}\n")
    } else if shown[key] is :group(was)
        and edited[key] is :group(now)
        and changes[key] is :merge(inner) {
      add_lines(edit lines, path, was, now, inner)
    } else {
      lines.add("~ {path}: {tree.render_line(shown[key])} -> {tree.render_line(edited[key])}\n")
    }
  }
}

internal fn describe_clashes(clashes: [Clash]) -> Text {
  var lines = ""
  for Clash { path, start, mine, theirs } in clashes {
    lines.add("! {path}: was {side(start)}, mine {side(mine)}, theirs {side(theirs)}\n")
  }

  lines
}

fn side(value: Value?) -> Text {
  if value is some(present) { tree.render_line(present) } else { "(absent)" }
}

// The written overlay lacks any entries of the old one that had no effect, unless the edit gave
// them one. The user can't see those in the editor, so this returns lines that count and name them,
// or nothing if there were none.
internal fn describe_dropped(base: Tree, previous: Overlay, written: Overlay) -> Text {
  needed = overlay.derive(base, overlay.apply(base, previous))
  var paths = List<Text>()
  add_dropped(edit paths, "", previous, needed, written)
  if paths.is_empty() { return "" }

  count = paths.size.with_noun("overlay entry", "overlay entries")
  var lines = "Dropping {count} that had no effect.\n"
  for path in paths { lines.add("  {path}\n") }
  lines
}

fn add_dropped(
  edit paths: List<Text>,
  above: Str,
  previous: Overlay,
  needed: Overlay,
  written: Overlay,
) {
  for key in previous.keys().sorted() {
    path = tree.path_below(above, key)
    if not needed.has(key) and not written.has(key) { paths.push(path) }
    if previous[key] is :merge(inner) {
      needed_inside = overlay.entries_in(needed.get(key))
      written_inside = overlay.entries_in(written.get(key))
      add_dropped(edit paths, path, inner, needed_inside, written_inside)
    }
  }
}

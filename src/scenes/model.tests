// A slow model of the whole command, written from SPEC.md and README.md. It calls none of the
// program's code, and where that nests maps, this lists each key by its whole path.

// With so few keys and leaves, drawn trees often overlap. These are in sorted order.
pub table Key    | in_tree: Str | in_overlay: Str | in_summary: Str {
  escaped_marker | `"$$remove"` | `"$$$remove"`   | `"$$remove"`
  marker         | `"$remove"`  | `"$$remove"`    | `"$remove"`
  plain          | `"a"`        | `"a"`           | `a`
  dotted         | `"a.a"`      | `"a.a"`         | `"a.a"`
}

pub table Leaf   | text: Str {
  null           | "null"
  yes            | "true"
  list           | "[1,2]"
  reversed_list  | "[2,1]"
  marker_in_list | `[{"$remove":true}]`
}

// A tree or an overlay has an entry for each key at any depth, and only an overlay has removals.
pub type Entry = group | leaf(Leaf) | removal
pub type Entries = Map<List<Key>, Entry>

// What a test draws: entries to put in one after another, at up to three levels.
pub data Put { above: Above, key: Key, entry: Entry }
pub type Above = List<Key> where it.size <= 2
pub type Puts = List<Put> where it.size <= 8

pub fn overlay_from(puts: [Put]) -> Entries {
  var overlay = Entries()
  for put in puts {
    path = put.above + [put.key]
    overlay.retain((other, _) => not is_at_or_below(other, path))
    for depth in 1..path.size { overlay[copy path[..depth]] = :group }
    overlay[path] = put.entry
  }

  overlay
}

pub fn tree_from(puts: [Put]) -> Entries { merged(Entries(), overlay_from(puts)) }

pub fn is_at_or_below(path: [Key], top: [Key]) -> Bool { path.first_items(top.size) == top }

fn has_group_above(tree: Entries, path: [Key]) -> Bool {
  path.size == 1 or tree.get(path[..path.size - 1]) == :group
}

pub fn merged(tree: Entries, overlay: Entries) -> Entries {
  var result = tree.filter(
    (path, _) => not overlay.any((top, entry) => entry != :group and is_at_or_below(path, top))
  )
  for path, entry in overlay {
    if entry != :removal { result[path] = entry }
  }

  result
}

// The paths at which two trees differ, in sorted order.
pub fn differences(first: Entries, second: Entries) -> List<List<Key>> {
  var paths = first.keys()
  for path, _ in second { paths.push_unique(path) }
  in_order(paths.filter(path => first.get(path) != second.get(path)))
}

fn in_order(paths: [List<Key>]) -> List<List<Key>> {
  paths.sorted_by(path => path.map(key => Int(key)))
}

pub fn smallest_overlay(base: Entries, edited: Entries) -> Entries {
  var overlay = Entries()
  for path in differences(base, edited) {
    if not has_group_above(edited, path) { continue }
    for depth in 1..path.size { overlay[copy path[..depth]] = :group }
    overlay[path] = edited.get(path) else :removal
  }

  overlay
}

// These two return JSON with no spaces and sorted keys.
pub fn tree_json(tree: Entries) -> Text { json_at(tree, [], is_overlay: false) }
pub fn overlay_json(overlay: Entries) -> Text { json_at(overlay, [], is_overlay: true) }

fn json_at(entries: Entries, path: [Key], is_overlay: Bool) -> Text {
  match entries.get(path) {
    some(:leaf(leaf)) => return leaf.text
    some(:removal) => return `{"$remove":true}`
    some(:group) | none => {}
  }

  var members = List<Text>()
  for key in Key.all {
    name = if is_overlay { key.in_overlay } else { key.in_tree }
    inner = path + [key]
    if entries.has(inner) { members.push("{name}:{json_at(entries, inner, is_overlay)}") }
  }

  "\{{members.join(",")}}"
}

pub fn spelled(path: [Key]) -> Text { path.map(key => key.in_summary).join(".") }

// Returns the tree with the removal marker as the value at each of these paths.
pub fn with_markers(tree: Entries, paths: [Above]) -> Entries {
  var marked = tree
  for path in paths {
    marked.retain((other, _) => not is_at_or_below(other, path))
    marked = merged(marked, overlay_from([Put { above: path, key: :marker, entry: :leaf(:yes) }]))
  }

  marked
}

// The first path at which the edit makes a setting of the removal marker.
pub fn typed_marker(shown: Entries, edited: Entries) -> Text? {
  for path in in_order(edited.keys()) {
    if is_marker_at(edited, path) and not is_marker_at(shown, path) { return spelled(path) }
  }

  none
}

fn is_marker_at(tree: Entries, path: [Key]) -> Bool {
  json_at(tree, path, is_overlay: false) == `{"$remove":true}`
}

// What the command prints, given the overlay that it started with.
pub fn summary(base: Entries, previous: Entries, edited: Entries) -> Text {
  shown = merged(base, previous)
  var lines = ""
  for path in differences(shown, edited) {
    if not has_group_above(shown, path) or not has_group_above(edited, path) { continue }
    name = spelled(path)
    was = json_at(shown, path, is_overlay: false)
    now = json_at(edited, path, is_overlay: false)
    lines += match (shown.has(path), edited.has(path)) {
      (false, _) => "+ {name}: {now}\n"
      (_, false) => "- {name}: {was}\n"
      else => "~ {name}: {was} -> {now}\n"
    }
  }

  if lines.is_empty() { lines = "No changes.\n" }

  written = smallest_overlay(base, edited)
  dropped = in_order(previous.keys())
    .filter(path => not has_effect(base, previous, path) and not written.has(path))

  lines += match dropped.size {
    0 => ""
    1 => "Dropping 1 overlay entry that had no effect.\n"
    count => "Dropping {count} overlay entries that had no effect.\n"
  }

  for path in dropped { lines += "  {spelled(path)}\n" }
  lines
}

// Whether the overlay would give another tree without this entry, and all that's below it.
fn has_effect(base: Entries, overlay: Entries, entry: [Key]) -> Bool {
  merged(base, overlay.filter((path, _) => not is_at_or_below(path, entry)))
    != merged(base, overlay)
}

// The three trees that resuming compares.
pub data Versions { start: Entries, mine: Entries, theirs: Entries }

fn subtree(tree: Entries, top: [Key]) -> Entries {
  tree.filter((path, _) => is_at_or_below(path, top))
}

// Returns the carried tree's entries below `above`, and the paths of the clashes that it leaves
// out.
pub fn Versions.carry(self, above: [Key] = []) -> (Entries, List<List<Key>>) {
  var carried = Entries(), clashes = List<List<Key>>()
  for key in Key.all {
    path = above + [key]
    (start, mine, theirs) = (subtree(@start, path), subtree(@mine, path), subtree(@theirs, path))
    if mine == start {
      carried = joined(carried, theirs)
    } else if theirs == start or theirs == mine {
      carried = joined(carried, mine)
    } else if mine.get(path) == :group and theirs.get(path) == :group {
      (inner, inner_clashes) = @carry(path)
      carried[path] = :group
      carried = joined(carried, inner)
      clashes += inner_clashes
    } else {
      clashes.push(path)
    }
  }

  (carried, clashes)
}

fn joined(take entries: Entries, more: Entries) -> Entries {
  var all = entries
  for path, entry in more { all[path] = entry }
  all
}

pub fn settled(carried: Entries, clash: [Key], side: Entries) -> Entries {
  joined(carried, subtree(side, clash))
}

pub fn Versions.clash_line(self, path: [Key]) -> Text {
  "! {spelled(path)}: was {side_at(@start, path)}, "
    + "mine {side_at(@mine, path)}, theirs {side_at(@theirs, path)}\n"
}

fn side_at(tree: Entries, path: [Key]) -> Text {
  if tree.has(path) { json_at(tree, path, is_overlay: false) } else { "(absent)" }
}

// An overlay's file is a tree, in which {"$remove": true} marks a removed key. So that a setting
// can't be taken for that marker, a key named $remove is written $$remove, $$remove is written
// $$$remove, and so on. Nothing inside a list is special.
pub module

import tree { Malformed, Tree, Value }
import ./overlay { Change, Overlay, value_at }

const marker_key = "$remove"

pub fn parse(source: Str) -> Overlay fails Malformed { overlay_of(tree.parse(source)) }

pub fn render(overlay: Overlay) -> Text { tree.render(tree_of(overlay)) }

// Returns the first path, in sorted order, at which `after` has the marker as a value and `before`
// doesn't.
pub fn first_new_marker(before: Tree, after: Tree) -> Text? {
  claim (result is not none) == gains_marker(:group(before), :group(after))

  keys = try keys_around_new_marker(before, after)
  var path = ""
  for key in reverse keys { path = tree.path_below(path, key) }
  path
}

// Returns that path's keys, from the innermost out. So the search spells no path but the one that
// it finds.
fn keys_around_new_marker(before: Tree, after: Tree) -> List<Text>? {
  claim (result is not none) == gains_marker(:group(before), :group(after))

  sorted_keys = after.keys().sorted()
  prove every key, _ in after { sorted_keys.has(key) }
  for index, key in sorted_keys {
    invariant every done in sorted_keys[..index] {
      (is_marker_value(before.get(done)) or not is_marker_value(after[done]))
        and not gains_marker(before.get(done), after[done])
    }

    :group(now) = after[key] else continue
    was = tree.keys_in(before.get(key))
    if is_marker(now) and not is_marker(was) { return [key] }
    var keys = keys_around_new_marker(was, now) else continue
    keys.push(key)
    return keys
  }

  none
}

// Some key, at any depth of `after`, has the marker as its value, and didn't in `before`.
pub spec fn gains_marker(before: Value?, after: Value) -> Bool {
  after is :group(keys) and any key, value in keys {
    (is_marker_value(value) and not is_marker_value(value_at(before, key)))
      or gains_marker(value_at(before, key), value)
  }
}

spec fn is_marker_value(value: Value?) -> Bool {
  value is some(:group(keys)) and keys.size == 1 and keys.get("$remove") is some(:leaf("true"))
}

fn marker() -> Tree { Map.of_pairs([(marker_key, :leaf("true"))]) }

fn is_marker(keys: Tree) -> Bool {
  keys.size == 1 and keys.get(marker_key) is some(:leaf("true"))
}

// Whether the key is "remove" with one or more dollar signs before it.
fn looks_like_marker(key: Str) -> Bool {
  key.strip_suffix(marker_key) is some(prefix) and prefix.bytes.all(byte => byte == '$')
}

fn overlay_of(written: Tree) -> Overlay {
  if written.has(marker_key) {
    fail Malformed { message: `has a "$remove" that isn't in the form "key": {"$remove": true}` }
  }

  var overlay = Overlay()
  for written_key, value in written {
    key = if looks_like_marker(written_key) { written_key[1..] } else { written_key[..] }
    overlay[key] = match value {
      :leaf(leaf) => :set(leaf)
      :group(inner) if is_marker(inner) => :remove
      :group(inner) => :merge(overlay_of(inner))
    }
  }

  overlay
}

fn tree_of(overlay: Overlay) -> Tree {
  var written = Tree()
  for key, change in overlay {
    written_key = if looks_like_marker(key) { "${key}" } else { key }
    written[written_key] = match change {
      :remove => :group(marker())
      :set(leaf) => :leaf(leaf)
      :merge(inner) => :group(tree_of(inner))
    }
  }

  written
}

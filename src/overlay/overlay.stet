// Overlays, and what they do to a tree.
pub module

import tree { Tree, Value }

part rules

// A key that an overlay doesn't name keeps its value.
pub type Overlay = Map<Text, Change>

// `set` holds a leaf's text. `merge` makes the key a group if it isn't one, and changes its keys.
pub type Change = remove | set(Text) | merge(Overlay)

const no_entries = Overlay()

// Returns a merge's entries. This is for an overlay what `tree.keys_in` is for a tree.
pub fn entries_in(change: read Change?) -> read Overlay {
  if change is some(:merge(entries)) { entries } else { no_entries }
}

pub fn apply(base: Tree, overlay: Overlay) -> Tree {
  claim turns_into(:group(base), :merge(overlay), :group(result))

  var merged = base.filter((key, _) => not overlay.has(key))
  for key, change in overlay {
    invariant every other: Text {
      if overlay.get(other) is some(done) {
        if _rest.has(other) {
          not merged.has(other)
        } else {
          turns_into(base.get(other), done, merged.get(other))
        }
      } else {
        identical(merged.get(other), base.get(other))
      }
    }

    match change {
      :remove => {}
      :set(leaf) => merged[key] = :leaf(leaf)
      :merge(inner) => merged[key] = :group(apply(tree.keys_in(base.get(key)), inner))
    }
  }

  merged
}

// Returns the smallest overlay that turns `base` into `edited`.
pub fn derive(base: Tree, edited: Tree) -> Overlay {
  claim turns_into(:group(base), :merge(result), :group(edited))
  claim every key, change in result { is_needed(base.get(key), change) }

  var overlay = Overlay()
  for key, _ in base {
    invariant every other: Text {
      overlay.has(other) == (base.has(other) and not _rest.has(other) and not edited.has(other))
    }

    invariant every _, change in overlay { change is :remove }

    if not edited.has(key) { overlay[key] = :remove }
  }

  for key, value in edited {
    invariant every other, change in overlay {
      not _rest.has(other)
        and is_needed(base.get(other), change)
        and turns_into(base.get(other), change, edited.get(other))
    }

    invariant every other: Text {
      overlay.has(other) or _rest.has(other) or is_same(base.get(other), edited.get(other))
    }

    match value {
      :leaf(now) => if not (base.get(key) is some(:leaf(was)) and was == now) {
        overlay[key] = :set(now)
      }
      :group(now) => if base.get(key) is some(:group(was)) {
        inner = derive(was, now)
        if not inner.is_empty() { overlay[key] = :merge(inner) }
      } else {
        // A new group needs an entry even if it's empty.
        overlay[key] = :merge(derive(Tree(), now))
      }
    }
  }

  overlay
}

// Overlays, and what they do to a tree.
pub module

import tree { Tree, Value }

// A key that an overlay doesn't name keeps its value.
pub type Overlay = Map<Text, Change>

// `set` holds a leaf's text. `merge` makes the key a group if it isn't one, and changes its keys.
pub type Change = remove | set(Text) | merge(Overlay)

pub fn apply(base: Tree, overlay: Overlay) -> Tree {
  var merged = base.filter((key, _) => not overlay.has(key))
  for key, change in overlay {
    match change {
      :remove => {}
      :set(leaf) => merged[key] = :leaf(leaf)
      :merge(inner) => merged[key] = match base.get(key) {
        some(:group(below)) => :group(apply(below, inner))
        else => :group(apply(Tree(), inner))
      }
    }
  }

  merged
}

// Returns the smallest overlay that turns `base` into `edited`.
pub fn derive(base: Tree, edited: Tree) -> Overlay {
  var overlay = Overlay()
  for key, _ in base {
    if not edited.has(key) { overlay[key] = :remove }
  }

  for key, value in edited {
    match (base.get(key), value) {
      (some(:leaf(was)), :leaf(now)) if was == now => {}
      (_, :leaf(now)) => overlay[key] = :set(now)
      (some(:group(was)), :group(now)) => {
        inner = derive(was, now)
        if not inner.is_empty() { overlay[key] = :merge(inner) }
      }

      // A new group needs an entry even if it's empty.
      (_, :group(now)) => overlay[key] = :merge(derive(Tree(), now))
    }
  }

  overlay
}

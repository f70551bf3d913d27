// Overlays, and what they do to a tree.
pub module

import tree { Tree, Value }

// A key that an overlay doesn't name keeps its value.
pub type Overlay = Map<Text, Change>

// `set` holds a leaf's text. `merge` makes the key a group if it isn't one, and changes its keys.
pub type Change = remove | set(Text) | merge(Overlay)

pub fn apply(base: Tree, overlay: Overlay) -> Tree {
  var merged = base.filter((key, _) => not overlay.has(key))
  for key, change in overlay {
    match change {
      :remove => {}
      :set(leaf) => merged[key] = :leaf(leaf)
      :merge(inner) => merged[key] = match base.get(key) {
        some(:group(below)) => :group(apply(below, inner))
        else => :group(apply(Tree(), inner))
      }
    }
  }

  merged
}

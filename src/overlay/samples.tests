// Trees and overlays for generated tests. They use few keys and leaves, so that they often overlap.
import tree { Tree }
import ./overlay { Overlay }

pub table Key    | text: Str {
  plain          | "a"
  empty          | ""
  marker         | "$remove"
  escaped_marker | "$$remove"
}

pub table Leaf   | text: Str {
  null           | "null"
  yes            | "true"
  list           | "[1,2]"
  reversed_list  | "[2,1]"
  marker_in_list | `[{"$remove":true}]`
}

pub type SampleValue = leaf(Leaf) | group(SampleTree)
pub type SampleTree = List<(Key, SampleValue)>
pub type SampleChange = remove | set(Leaf) | merge(SampleOverlay)
pub type SampleOverlay = List<(Key, SampleChange)>

pub fn make_tree(sample: SampleTree) -> Tree {
  var made = Tree()
  for (key, value) in sample {
    made[key.text] = match value {
      :leaf(leaf) => :leaf(leaf.text)
      :group(inner) => :group(make_tree(inner))
    }
  }

  made
}

pub fn make_overlay(sample: SampleOverlay) -> Overlay {
  var made = Overlay()
  for (key, change) in sample {
    made[key.text] = match change {
      :remove => :remove
      :set(leaf) => :set(leaf.text)
      :merge(inner) => :merge(make_overlay(inner))
    }
  }

  made
}

// The last check before an overlay is written. It starts from the texts, so it covers the parsing
// and the rendering, which the proofs about `derive` don't.
pub module

import tree { Tree }
import ./overlay
import ./overlay_file

// Whether both texts parse, and the overlay turns the base into the edited tree.
pub fn passes(base: Tree, overlay_text: Str, edited_text: Str) -> Bool {
  claim if result {
    overlay.apply(base, overlay_file.parse(overlay_text)) == tree.parse(edited_text)
  }

  edited = tree.parse(edited_text) catch _ { return false }
  written = overlay_file.parse(overlay_text) catch _ { return false }
  overlay.apply(base, written) == edited
}

test "only an overlay that gives the edited tree passes" {
  base = tree.parse(`{"a": [1, 2], "b": 1}`)
  edited = `{"a": [2, 1]}`
  expect passes(base, `{"a": [2, 1], "b": {"$remove": true}}`, edited)
  expect not passes(base, `{"a": [2, 1]}`, edited)
  expect not passes(base, `{"b": {"$remove": true}}`, edited)
  expect not passes(base, `{`, `{"a": [1, 2], "b": 1}`)
  expect not passes(base, `{}`, `{`)
}

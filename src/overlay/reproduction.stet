// The last check before an overlay is written. It starts from the overlay's text, so it covers the
// rendering and the parsing, which the proofs about `derive` don't.
pub module

import tree { Tree }
import ./overlay { Overlay }
import ./overlay_file

// Whether the text parses, and is the derived overlay, and turns the base into the edited tree.
pub fn passes(base: Tree, take derived: Overlay, overlay_text: Str, edited: Tree) -> Bool {
  claim result
    == (overlay_file.parse(overlay_text) returns written
      and written == old derived
      and overlay.apply(base, written) == edited)

  written = overlay_file.parse(overlay_text) catch _ { return false }
  if written != derived { return false }

  // This is where a run needs the most memory, so free what it can.
  drop(derived)
  overlay.apply(base, written) == edited
}

test "only an overlay that gives the edited tree passes" {
  (overlay_text, edited_text, is_right) = each(
    (`{"a": [2, 1], "b": {"$remove": true}}`, `{"a": [2, 1]}`, true),
    (`{"a": [2, 1]}`, `{"a": [2, 1]}`, false),
    (`{"b": {"$remove": true}}`, `{"a": [2, 1]}`, false),
    (`{`, `{"a": [1, 2], "b": 1}`, false),
  )

  base = tree.parse(`{"a": [1, 2], "b": 1}`)
  derived = overlay_file.parse(overlay_text) catch _ { Overlay() }
  expect passes(base, derived, overlay_text, tree.parse(edited_text)) == is_right
}

test "an overlay with a needless entry doesn't pass, though it gives the edited tree" {
  needless = each(`"a": 1`, `"z": {"$remove": true}`, `"g": {}`, `"g": {"x": 1}`)
  base = tree.parse(`{"a": 1, "b": 1, "g": {"x": 1}}`)
  edited = tree.parse(`{"a": 1, "b": 2, "g": {"x": 1}}`)
  derived = overlay.derive(base, edited)
  expect passes(base, derived, `{"b": 2}`, edited)
  expect not passes(base, derived, "\{\"b\": 2, {needless}}", edited)
}

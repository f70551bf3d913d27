import ./overlay_file
import ./samples { SampleOverlay, SampleTree, make_overlay, make_tree }

fn gives(base: Str, overlay: Str, expected: Str) -> Bool {
  apply(tree.parse(base), overlay_file.parse(overlay)) == tree.parse(expected)
}

test "an overlay sets, adds and removes keys at any depth, and leaves the others" {
  expect gives(
    `{"db": {"host": "a", "port": 1, "user": "u"}, "debug": true}`,
    `{"db": {"host": "b", "tls": null, "user": {"$remove": true}}}`,
    `{"db": {"host": "b", "port": 1, "tls": null}, "debug": true}`,
  )
}

test "a list is replaced whole" {
  expect gives(`{"a": [1, {"x": 2}]}`, `{"a": [{"y": 3}]}`, `{"a": [{"y": 3}]}`)
}

test "a leaf and a group replace each other, and an empty group changes no group" {
  expect gives(`{"a": 1, "b": {"x": 1}}`, `{"a": {"x": 2}, "b": 2}`, `{"a": {"x": 2}, "b": 2}`)
  expect gives(`{"a": 1, "b": {"x": 1}}`, `{"a": {}, "b": {}}`, `{"a": {}, "b": {"x": 1}}`)
}

test "removing a key that isn't there does nothing" {
  expect gives(`{}`, `{"a": {"$remove": true}, "b": {"c": {"$remove": true}}}`, `{"b": {}}`)
}

fn derives(base: Str, edited: Str, expected: Str) -> Bool {
  derive(tree.parse(base), tree.parse(edited)) == overlay_file.parse(expected)
}

test "a derived overlay has the changed, added and deleted keys, and no others" {
  expect derives(
    `{"db": {"host": "a", "port": 1, "user": "u"}, "log": {"level": 1}}`,
    `{"db": {"host": "b", "port": 1, "tls": null}, "log": {"level": 1}}`,
    `{"db": {"host": "b", "tls": null, "user": {"$remove": true}}}`,
  )
}

test "a deleted group takes one marker, and an emptied group one for each key" {
  expect derives(`{"a": {"x": 1, "y": 2}}`, `{}`, `{"a": {"$remove": true}}`)
  expect derives(
    `{"a": {"x": 1, "y": 2}}`,
    `{"a": {}}`,
    `{"a": {"x": {"$remove": true}, "y": {"$remove": true}}}`,
  )
}

test "a reordered list is a change, and reordered keys aren't" {
  expect derives(`{"a": [1, 2]}`, `{"a": [2, 1]}`, `{"a": [2, 1]}`)
  expect derives(`{"a": 1, "b": [{"x": 1, "y": 2}]}`, `{"b": [{"y": 2, "x": 1}], "a": 1}`, `{}`)
}

test "an empty group is recorded where the base has no group" {
  expect derives(`{"a": 1, "b": {}}`, `{"a": {}, "b": {}, "c": {}}`, `{"a": {}, "c": {}}`)
}

test "an unchanged tree gives an empty overlay" (sample: SampleTree) {
  base = make_tree(sample)
  expect derive(base, tree.parse(tree.render(base))).is_empty()
}

// Returns each overlay that is this one with one entry left out, at any depth.
fn with_one_entry_less(overlay: Overlay) -> List<Overlay> {
  var smaller = List<Overlay>()
  for key, change in overlay {
    smaller.push(overlay.filter((other, _) => other != key))
    :merge(inner) = change else continue
    for smaller_inner in with_one_entry_less(inner) {
      var changed = copy overlay
      changed[key] = :merge(smaller_inner)
      smaller.push(changed)
    }
  }

  smaller
}

fn expect_smallest_overlay(base: Tree, edited: Tree) {
  derived = derive(base, edited)
  expect apply(base, derived) == edited
  for smaller in with_one_entry_less(derived) { expect apply(base, smaller) != edited }
}

test "the overlay reproduces any tree, and needs every entry" (
  base: SampleTree,
  edited: SampleTree,
) {
  expect_smallest_overlay(make_tree(base), make_tree(edited))
}

test "so does the overlay for a tree that's close to the base" (
  sample: SampleTree,
  edits: SampleOverlay,
) {
  base = make_tree(sample)
  expect_smallest_overlay(base, apply(base, make_overlay(edits)))
}

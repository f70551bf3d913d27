import ./overlay_file

fn gives(base: Str, overlay: Str, expected: Str) -> Bool {
  apply(tree.parse(base), overlay_file.parse(overlay)) == tree.parse(expected)
}

test "an overlay sets, adds and removes keys at any depth, and leaves the others" {
  expect gives(
    `{"db": {"host": "a", "port": 1, "user": "u"}, "debug": true}`,
    `{"db": {"host": "b", "tls": null, "user": {"$remove": true}}}`,
    `{"db": {"host": "b", "port": 1, "tls": null}, "debug": true}`,
  )
}

test "a list is replaced whole" {
  expect gives(`{"a": [1, {"x": 2}]}`, `{"a": [{"y": 3}]}`, `{"a": [{"y": 3}]}`)
}

test "a leaf and a group replace each other, and an empty group changes no group" {
  expect gives(`{"a": 1, "b": {"x": 1}}`, `{"a": {"x": 2}, "b": 2}`, `{"a": {"x": 2}, "b": 2}`)
  expect gives(`{"a": 1, "b": {"x": 1}}`, `{"a": {}, "b": {}}`, `{"a": {}, "b": {"x": 1}}`)
}

test "removing a key that isn't there does nothing" {
  expect gives(`{}`, `{"a": {"$remove": true}, "b": {"c": {"$remove": true}}}`, `{"b": {}}`)
}

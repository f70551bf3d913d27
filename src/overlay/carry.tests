import ./samples { SampleTree, make_tree }

fn carried(start: Str, mine: Str, theirs: Str, choices: [(Text, Side)] = []) -> Text {
  result = changes(
    tree.parse(start),
    tree.parse(mine),
    tree.parse(theirs),
    Map.of_pairs(choices),
  ) catch Unsettled(unsettled) {
    return "clashes at {unsettled.clashes.map(clash => clash.path).join(" ")}"
  }

  tree.render_line(:group(result))
}

test "what only one side changed, added or deleted is kept, at any depth" {
  expect carried(
    `{"g": {"a": 1, "b": 1, "c": 1, "d": 1, "e": 1}}`,
    `{"g": {"a": 2, "b": 1, "d": 1, "e": 1, "m": 2}}`,
    `{"g": {"a": 1, "b": 3, "c": 1, "e": 1, "t": 3}}`,
  ) == `{"g":{"a":2,"b":3,"e":1,"m":2,"t":3}}`
}

test "the same change on both sides is no clash" {
  expect carried(`{"a": 1, "b": 1}`, `{"a": 2, "c": [1]}`, `{"a": 2, "c": [1]}`)
    == `{"a":2,"c":[1]}`
}

test "two new objects are merged, whatever was there before" {
  start = each(`{}`, `{"g": false}`, `{"g": [1]}`, `{"g": {}}`)
  expect carried(start, `{"g": {"a": 1}}`, `{"g": {"b": 2}}`) == `{"g":{"a":1,"b":2}}`
  expect carried(start, `{"g": {"a": 1}}`, `{"g": {"a": 2}}`) == "clashes at g.a"
}

test "a list is one value, and null isn't the same as absent" {
  expect carried(`{"a": [1, 2], "b": 1}`, `{"a": [0, 1, 2]}`, `{"a": [1, 2, 3], "b": null}`)
    == "clashes at a b"
}

test "removing or replacing an object clashes with a change inside it" {
  (first, second) = (each(`{}`, `{"g": 1}`), each(`{"g": {"a": 2}}`, `{"g": {}}`))
  expect carried(`{"g": {"a": 1}}`, first, second) == "clashes at g"
  expect carried(`{"g": {"a": 1}}`, second, first) == "clashes at g"
}

test "clashes are in the order of their keys, and not of their paths" {
  expect carried(
    `{"b": 0}`,
    `{"c.": 1, "a-": 1, "a": {"z": 1}}`,
    `{"c.": 2, "b": 2, "a-": 2, "a": {"z": 2}}`,
  ) == `clashes at a.z a- b "c."`
}

test "a choice settles just the clash with that path, even for an absent side" {
  start = `{"a": {"b": 0}, "a.b": 0, "c": 0}`
  mine = `{"a": {}, "a.b": 1, "c": 1}`
  theirs = `{"a": {"b": 2}, "c": 0}`
  expect carried(start, mine, theirs, [("a", :mine), ("a.b.", :mine)]) == `clashes at a.b "a.b"`
  expect carried(start, mine, theirs, [("a.b", :mine)]) == `clashes at "a.b"`
  expect carried(start, mine, theirs, [("a.b", :mine), (`"a.b"`, :theirs), ("c", :theirs)])
    == `{"a":{},"c":1}`
}

test "if only one side has changed, the result is that side" (
  first: SampleTree,
  second: SampleTree,
) {
  (start, changed) = (make_tree(first), make_tree(second))
  expect changes(start, changed, start, Choices()) == changed
  expect changes(start, start, changed, Choices()) == changed
  expect changes(start, changed, changed, Choices()) == changed
}

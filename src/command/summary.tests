import overlay/overlay_file

fn lines_for(shown: Str, edited: Str) -> List<Text> {
  describe_edit(tree.parse(shown), tree.parse(edited)).lines().map(line => "{line}")
}

test "each change has a line, with its path and its values" {
  expect lines_for(
    `{"log": {"level": 1}, "db": {"port": 1, "user": "u", "hosts": ["a", "b"]}, "tls": false}`,
    `{"cache": {}, "db": {"port": 1, "name": null, "hosts": ["b", "a"]}, "tls": {"v": 3}}`,
  )
    == [
      `+ cache: {}`,
      `~ db.hosts: ["a","b"] -> ["b","a"]`,
      `+ db.name: null`,
      `- db.user: "u"`,
      `- log: {"level":1}`,
      `~ tls: false -> {"v":3}`,
    ]
}

test "an unchanged tree says so" { expect lines_for(`{"a": 1}`, `{"a": 1}`) == ["No changes."] }

test "odd keys are quoted, and nothing can act on the terminal" {
  expect lines_for(`{"a": {}}`, `{"a": {"": 1}, "a.b": "\u001b", "\u202e\n": 2}`)
    == [`+ a."": 1`, `+ "a.b": "\u001b"`, `+ "\u202e\n": 2`]
}

fn dropped_from(previous: Str, written: Str) -> Text {
  base = tree.parse(`{"a": 1, "b": {"c": 2, "d": 3}}`)
  describe_dropped(base, overlay_file.parse(previous), overlay_file.parse(written))
}

test "entries that had no effect are counted and named" {
  expect dropped_from(`{"a": 2}`, `{"a": 2}`) == ""
  expect dropped_from(`{"b": {"c": 2, "d": 4}, "e": {"$remove": true}}`, `{"b": {"d": 4}}`)
    == "Dropping 2 overlay entries that had no effect.\n  b.c\n  e\n"
}

test "a group that the edit deletes still has an entry, but its keys don't" {
  expect dropped_from(`{"b": {"c": 2}}`, `{"b": {"$remove": true}}`)
    == "Dropping 1 overlay entry that had no effect.\n  b.c\n"
}

test "a dropped entry is spelled as the setting is, and not as the overlay escapes it" {
  expect dropped_from(`{"$$remove": {"$remove": true}}`, `{}`)
    == "Dropping 1 overlay entry that had no effect.\n  \"$remove\"\n"
}

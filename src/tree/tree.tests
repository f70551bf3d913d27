fn refusal(source: Str) -> Text {
  _ = parse(source) catch e { return e.message }
  "accepted"
}

test "a tree is shown indented, with its keys sorted" {
  expect render(parse(`{"b": {"y": null, "x": [2, 1]}, "a": {}, "c": []}`)) == """
    \{
      "a": \{},
      "b": \{
        "x": [
          2,
          1
        ],
        "y": null
      },
      "c": []
    }

    """
}

test "spacing, escapes and the order of keys make no difference, even inside a list" {
  expect parse(`{"a": [{"x": 1, "y": "é"}], "b": 2}`)
    == parse(`{"\u0062":2,"a":[ {"y":"\u00e9","x":1} ]}`)
}

test "the order of a list and the spelling of a number do" {
  expect parse(`{"a": [1, 2]}`) != parse(`{"a": [2, 1]}`)
  expect parse(`{"a": 1}`) != parse(`{"a": 1.0}`)
}

test "a number is never rounded" {
  number = each("9007199254740993", "0.10000000000000000001", "1E999", "-0")
  expect render(parse("\{\"n\": {number}}")) == "\{\n  \"n\": {number}\n}\n"
}

test "characters that a screen would act on are shown as escapes" {
  expect render(parse(`{"\u202e": "é\u001b\u009b"}`)).contains(`"\u202e": "é\u001b\u009b"`)
  expect escape('😀') == `\ud83d\ude00`
}

test "text that isn't a tree is refused, with the reason" {
  expect refusal("\{\n  \"a\": 1,\n  \"b\" 2\n}")
    == "must be JSON, but has a syntax error at line 3, column 7"
  expect refusal(`{"a": [{"b": 1, "b": 2}]}`) == `has the key "b" twice in one object`
  expect refusal("") == "must be JSON, but is empty"
  expect refusal("[]") == "must be an object at the top level"
  expect refusal(`{"a": "\ud83d"}`) == `has a \u escape for half of a surrogate pair`
}

test "any tree reads back as it was written" (key: Text, sample: json.Sample) {
  tree = parse("\{{json.quote(key)}: {sample.tree().json()}}")
  expect parse(render(tree)) == tree
}

// The reproduction check parses both of its texts, so it can't see what `parse` itself gets wrong.
test "a tree keeps the value that the JSON library finds in its text" (
  key: Text,
  sample: json.Sample,
) {
  source = "\{{json.quote(key)}: {sample.tree().json()}}"
  expect json.normalize(render(parse(source))) == json.normalize(source)
}

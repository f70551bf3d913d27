import ./samples { SampleOverlay, make_overlay }

test "only keys that look like the marker are escaped" {
  expect parse(`{"$$remove": 1, "$$$remove": 2, "$schema": 3, "remove": 4, "a$remove": 5}`).keys()
    == ["$remove", "$$remove", "$schema", "remove", "a$remove"]
}

test "a marker inside a list is ordinary data" {
  expect parse(`{"a": [{"$remove": true}]}`)["a"] == :set(`[{"$remove":true}]`)
}

test "a mistyped marker is refused" {
  source = each(
    `{"$remove": true}`,
    `{"a": {"$remove": false}}`,
    `{"a": {"$remove": "true"}}`,
    `{"a": {"$remove": true, "b": 1}}`,
  )

  expect parse(source) fails Malformed { .. }
}

test "any overlay reads back as it was written" (sample: SampleOverlay) {
  overlay = make_overlay(sample)
  expect parse(render(overlay)) == overlay
}

// A tree of settings, and the JSON text that files and the editor hold it in.
pub module

import json

// The order of the keys has no meaning.
pub type Tree = Map<Text, Value>

// A leaf is any JSON value but an object, so a whole list is one leaf. It's kept as JSON with no
// spaces, sorted keys and one spelling for each string, so that equal values have equal texts.
// Numbers stay as they were written, and are never rounded.
pub type Value = leaf(Text) | group(Tree)

// Why a text was refused.
pub data Malformed { message: Text }

// This is as deep as the JSON library can read.
const max_levels = 10_000

// What a byte that isn't UTF-8 turns into when it's read as text. `render` always escapes it, so if
// it appears in text that was rendered and then edited, a character has been lost.
pub const replacement_character = "\u{fffd}"

const plain_key_bytes = ascii_set_where(c => c is 'a'..='z' | 'A'..='Z' | '0'..='9' | '_' | '-')

const no_keys = Tree()

// Returns a group's keys. A leaf has none, and nor has a key that isn't there.
pub fn keys_in(value: read Value?) -> read Tree {
  if value is some(:group(keys)) { keys } else { no_keys }
}

pub fn parse(source: Str) -> Tree fails Malformed {
  // The library would refuse a repeated key without saying which it is.
  options = json.Options { max_depth: max_levels, allow_duplicates: true }
  document = json.parse_with(source, options) catch e { fail Malformed { message: "{e}" } }
  refuse_repeated_keys(document.root())

  // The library would read such an escape as U+FFFD, which would change the setting.
  if json.has_lone_surrogate(source) {
    fail Malformed { message: "has a \\u escape for half of a surrogate pair" }
  }

  :group(tree) = value_of(document.root())
    else fail Malformed { message: "must be an object at the top level" }

  tree
}

fn refuse_repeated_keys(node: json.Node) {
  if node.as_list() is some(items) {
    for item in items { refuse_repeated_keys(item) }
  } else if node.as_object() is some(members) {
    var seen = Set<Text>()
    for member in members {
      if seen.has(member.name) {
        fail Malformed { message: "has the key {render_key(member.name)} twice in one object" }
      }

      seen.add(member.name)
      refuse_repeated_keys(member.value)
    }
  }
}

fn value_of(node: json.Node) -> Value {
  if node.as_object() is some(members) {
    var tree = Tree()
    for member in members { tree[member.name] = value_of(member.value) }
    return :group(tree)
  }

  var text = ""
  node.write_sorted_json(edit text)
  :leaf(text)
}

// Returns the text of a file that holds the tree, indented and with its keys sorted.
pub fn render(tree: Tree) -> Text {
  var compact = ""
  write_group(tree, edit compact)
  json.pretty(escape_unsafe(compact)) + "\n"
}

// Returns the value as JSON on one line, which is safe to print.
pub fn render_line(value: Value) -> Text {
  var compact = ""
  write_value(value, edit compact)
  escape_unsafe(compact)
}

// Returns the key in quotes, which is safe to print.
pub fn render_key(key: Str) -> Text { escape_unsafe(json.quote(key)) }

// Returns the path of a key in the group at `path`, which is empty for the whole tree. Every path
// that the user sees is built here, since they look for the same one in the summary, the list of
// clashes and a refusal, and type it after --mine or --theirs.
pub fn path_below(path: Str, key: Str) -> Text {
  if path.is_empty() { path_step(key) } else { "{path}.{path_step(key)}" }
}

// Returns the key as it's spelled in a path, where quotes tell the key "a.b" from the key b in a.
fn path_step(key: Str) -> Text {
  is_plain = not key.is_empty() and key.bytes.all(byte => plain_key_bytes.has(byte))
  if is_plain { key } else { render_key(key) }
}

fn write_value(value: Value, edit out: Text) {
  match value {
    :leaf(text) => out.add(text)
    :group(tree) => write_group(tree, edit out)
  }
}

fn write_group(tree: Tree, edit out: Text) {
  out.push('{')
  for index, key in tree.keys().sorted() {
    if index > 0 { out.push(',') }
    out.add("{json.quote(key)}:")
    write_value(tree[key], edit out)
  }

  out.push('}')
}

// Escapes the characters that could hide or reorder text on a screen. In JSON with no spaces, they
// can only be inside strings.
fn escape_unsafe(compact: Str) -> Text {
  var escaped = ""
  for char in compact.chars {
    if char.is_unsafe_to_print() { escaped.add(escape(char)) } else { escaped.push_char(char) }
  }

  escaped.replace(replacement_character, `\ufffd`)
}

fn escape(char: Char) -> Text {
  code = Int(char)
  if code < 0x10000 { return "\\u{code.hex(4)}" }

  high = 0xd800 + (code - 0x10000) / 0x400
  low = 0xdc00 + code % 0x400
  "\\u{high.hex(4)}\\u{low.hex(4)}"
}

// How clashes are listed, and settled with --mine and --theirs.
import json
import server/scenarios { CommandResult, read_file, run_command, write_file }
import ../main { resume_as_is, resume_machine, with_draft, with_editor, write_draft }
import ./fake_editor as editor
import ./helpers { clash_reason, draft_after, json_in, kept_in_draft }

test "a clash is listed, and what was saved is kept as a new draft" with scenarios {
  with_editor(() => {
    write_draft("")
    write_file("machine.json", `{"db": {"port": 3}, "theirs": 1}`)
    typed = `{"db": {"host": "site", "port": 2}}`
    editor.will_type(typed)
    result = run_command(resume_machine)
    expect result.stdout == "! db.port: was 1, mine 2, theirs 3\n"
    expect draft_after(result, clash_reason, start: "d.json.start") == typed
    expect read_file("machine.json") == `{"db": {"port": 3}, "theirs": 1}`
    expect read_file("d.json") == ""
  })
}

test "each clash is listed until --mine or --theirs names its very path" with scenarios {
  start = `{"allow": ["a"], "cache": {"ttl": 60}, "db": {"pool": 5, "port": 5432}, `
    + `"log": {"level": "info"}}`
  mine = `{"a.b": 1, "allow": ["a", "b"], "db": {"pool": 8, "port": 6432}, `
    + `"log": {"level": "debug"}}`
  theirs =
    `{"a.b": null, "allow": ["a", "c"], "cache": {"ttl": 90}, ` + `"db": {"pool": 5, "port": 7000}}`
  clashes = [
    `! "a.b": was (absent), mine 1, theirs null`,
    `! allow: was ["a"], mine ["a","b"], theirs ["a","c"]`,
    `! cache: was {"ttl":60}, mine (absent), theirs {"ttl":90}`,
    `! db.port: was 5432, mine 6432, theirs 7000`,
    `! log: was {"level":"info"}, mine {"level":"debug"}, theirs (absent)`,
  ]

  with_draft(base: theirs, start, draft: mine, () => {
    expect run_command(resume_as_is) == kept_in_draft(clash_reason, clashes.join("\n") + "\n")

    settle_three = "{resume_as_is} --mine cache --theirs allow --theirs log"
    expect run_command("{settle_three} --mine a.b --mine db")
      == kept_in_draft(clash_reason, "{clashes[0]}\n{clashes[3]}\n")
    expect read_file("machine.json") is none

    expect run_command(settle_three + ` --mine '"a.b"' --theirs db.port --theirs db.pool`)
      == CommandResult {
        stdout: "~ \"a.b\": null -> 1\n- cache: \{\"ttl\":90}\n~ db.pool: 5 -> 8\n",
        stderr: "Wrote machine.json.\n",
      }

    expect json_in("machine.json") == `{"a.b":1,"cache":{"$remove":true},"db":{"pool":8}}`
  })
}

test "any clash can be named as it was printed" with scenarios {
  key = each("-x", "--help", "-3", "-", "", "a b", "é", "\"\\", "\n", "\u{fffd}", "\u{10fee9}")
  base = "\{{json.quote(key)}: 1}"
  draft = "\{{json.quote(key).replace("\u{fffd}", `\ufffd`)}: 2}"
  with_draft(base, start: `{}`, draft, () => {
    path = run_command(resume_as_is).stdout.trim_prefix("! ").cut(':').0
    option = if path.starts_with("-") { "--mine='{path}'" } else { "--mine '{path}'" }
    expect run_command("{resume_as_is} {option} {option}").stdout == "~ {path}: 1 -> 2\n"
  })
}

test "a path is spelled alike in a clash, after --mine, in the summary and as a dropped entry"
    with scenarios {
  below = `{"": {"a.b": {"x y": 3, "z": 1}}}`
  start = `{"": {"a.b": {"x y": 1, "z": 1}}}`
  draft = `{"": {"a.b": {"x y": 2, "z": 1}}}`
  with_draft(base: below, start, draft, () => {
    previous = `{"": {"a.b": {"z": 1}}}`
    write_file("machine.json", previous)
    path = `""."a.b"."x y"`
    expect run_command(resume_as_is)
      == kept_in_draft(clash_reason, "! {path}: was 1, mine 2, theirs 3\n")
    expect read_file("machine.json") == previous

    expect run_command("{resume_as_is} --no-edit --mine '{path}'") == CommandResult {
      stdout: "~ {path}: 3 -> 2\nDropping 1 overlay entry that had no effect.\n  \"\".\"a.b\".z\n",
      stderr: "Wrote machine.json.\n",
    }

    expect json_in("machine.json") == `{"":{"a.b":{"x y":2}}}`
  })
}

// An edit that goes well: what the editor is shown, and which overlay comes of it.
import server/scenarios { CommandResult, read_file, run_command, write_file }
import ../main { edit_machine, resume_as_is, usual_base, usual_site, with_draft, with_editor }
import ./fake_editor as editor
import ./helpers { json_in, previewed }

test "the merged tree is opened, and the edit becomes the top overlay" with scenarios {
  with_editor(() => {
    editor.will_type(`{"db": {"host": "site", "port": 2}, "tags": ["b", "a"]}`)
    expect run_command(edit_machine) == CommandResult {
      stdout: "~ db.port: 1 -> 2\n- debug: true\n+ tags: [\"b\",\"a\"]\n",
      stderr: "Wrote machine.json.\n",
    }

    expect json_in(editor.shown_file) == `{"db":{"host":"site","port":1},"debug":true}`
    expect json_in("machine.json") == `{"db":{"port":2},"debug":{"$remove":true},"tags":["b","a"]}`
    expect read_file("base.json") == usual_base
    expect read_file("site.json") == usual_site
  })
}

test "overlays apply in the order given" with scenarios {
  with_editor(() => {
    write_file("no-db.json", `{"db": {"$remove": true}}`)
    expect run_command("base.json site.json no-db.json -o machine.json").exit_code == 0
    expect json_in(editor.shown_file) == `{"debug":true}`
    expect run_command("base.json no-db.json site.json -o machine.json").exit_code == 0
    expect json_in(editor.shown_file) == `{"db":{"host":"site"},"debug":true}`
  })
}

test "a group that a lower overlay removes comes back without its old keys" with scenarios {
  start = `{"db": {"host": "site"}, "debug": true}`
  draft = `{"db": {"host": "site", "port": 1}, "debug": true}`
  with_draft(base: usual_base, start, draft, () => {
    write_file("no-db.json", `{"db": {"$remove": true}}`)
    write_file("site.json", usual_site)
    expect run_command(
      "base.json no-db.json site.json -o machine.json --resume d.json --no-edit --dry-run"
    ) == previewed("+ db.port: 1\n\{\n  \"db\": \{\n    \"port\": 1\n  }\n}\n")
    expect read_file("machine.json") is none
  })
}

test "an unchanged tree gives an empty overlay" with scenarios {
  with_editor(() => {
    expect run_command(edit_machine)
      == CommandResult { stdout: "No changes.\n", stderr: "Wrote machine.json.\n" }
    expect read_file("machine.json") == "\{}\n"
  })
}

test "an overlay that's already right keeps its layout" with scenarios {
  with_editor(() => {
    write_file("machine.json", `{ "z": 1, "debug": false }`)
    expect run_command(edit_machine)
      == CommandResult { stdout: "No changes.\n", stderr: "Wrote machine.json.\n" }
    expect read_file("machine.json") == `{ "z": 1, "debug": false }`
  })
}

test "earlier edits stay, unless they're undone or had no effect" with scenarios {
  with_editor(() => {
    write_file("machine.json", `{"db": {"host": "site", "port": 2}, "debug": {"$remove": true}}`)
    editor.will_type(`{"db": {"host": "site", "port": 2}, "debug": true}`)
    expect run_command(edit_machine).stdout
      == "+ debug: true\nDropping 1 overlay entry that had no effect.\n  db.host\n"
    expect json_in(editor.shown_file) == `{"db":{"host":"site","port":2}}`
    expect json_in("machine.json") == `{"db":{"port":2}}`
  })
}

test "a number's spelling counts, and a string's escapes and the order of keys don't"
    with scenarios {
  start = `{"big": 9007199254740993, "hosts": [{"name": "é", "port": 1}], "proxy": "p", "ratio": 1}`
  draft = `{"ratio": 1.0, "proxy": null, "hosts": [{"port": 1, "name": "\u00e9"}], `
    + `"big": 9007199254740992}`
  with_draft(base: start, start, draft, () => {
    expect run_command("{resume_as_is} --dry-run") == previewed(
      "~ big: 9007199254740993 -> 9007199254740992\n~ proxy: \"p\" -> null\n~ ratio: 1 -> 1.0\n"
        + "\{\n  \"big\": 9007199254740992,\n  \"proxy\": null,\n  \"ratio\": 1.0\n}\n"
    )
    expect read_file("machine.json") is none
  })
}

test "an empty group stays, whether it's emptied, new or made by a needless marker" with scenarios {
  below = `{"cache": false, "log": {"file": "f", "level": 1}}`
  start = `{"cache": {}, "log": {"file": "f", "level": 1}}`
  draft = `{"cache": {}, "log": {}, "tls": {}}`
  with_draft(base: below, start, draft, () => {
    previous = `{"cache": {"ttl": {"$remove": true}}}`
    write_file("machine.json", previous)
    expect run_command("{resume_as_is} --dry-run") == previewed(
      "- log.file: \"f\"\n- log.level: 1\n+ tls: \{}\n"
        + "Dropping 1 overlay entry that had no effect.\n  cache.ttl\n"
        + "\{\n  \"cache\": \{},\n  \"log\": \{\n"
        + "    \"file\": \{\n      \"$remove\": true\n    },\n"
        + "    \"level\": \{\n      \"$remove\": true\n    }\n  },\n  \"tls\": \{}\n}\n"
    )
    expect read_file("machine.json") == previous
  })
}

test "each dropped entry is named, and a group comes before its keys" with scenarios {
  start = `{"a.b": 1, "db": {"host": "h", "pool": 5}, "port": 1, "tls": true}`
  with_draft(base: start, start, draft: start.replace(`"port": 1`, `"port": 2`), () => {
    write_file(
      "machine.json",
      `{"tls": true, "old": {"$remove": true}, "db": {"pool": 5}, "a.b": 1}`,
    )
    expect run_command(resume_as_is) == CommandResult {
      stdout: "~ port: 1 -> 2\nDropping 5 overlay entries that had no effect.\n"
        + "  \"a.b\"\n  db\n  db.pool\n  old\n  tls\n",
      stderr: "Wrote machine.json.\n",
    }
  })
}

test "an entry that the edit gives a new value isn't listed or counted" with scenarios {
  start = `{"db": {"host": "h", "pool": 5}, "port": 1}`
  with_draft(base: start, start, draft: `{"db": {"host": "k", "pool": 5}, "port": 2}`, () => {
    write_file("machine.json", `{"db": {"pool": 5}, "port": 1}`)
    expect run_command("{resume_as_is} --dry-run") == previewed(
      "~ db.host: \"h\" -> \"k\"\n~ port: 1 -> 2\n"
        + "Dropping 1 overlay entry that had no effect.\n  db.pool\n"
        + "\{\n  \"db\": \{\n    \"host\": \"k\"\n  },\n  \"port\": 2\n}\n"
    )

    write_file("d.json", `{"db": {"host": "h", "pool": 6}, "port": 1}`)
    write_file("machine.json", `{"db": {"pool": 5}}`)
    expect run_command(resume_as_is).stdout == "~ db.pool: 5 -> 6\n"
  })
}

// A file that the command line names can't be used.
import server/scenarios { read_file, run_command, write_file }
import ../main { edit_machine, resume_machine, with_draft, with_editor, write_draft }
import ./fake_editor as editor
import ./helpers { not_started }

test "a file that can't be used is reported before the editor opens" with scenarios {
  with_editor(() => {
    expect run_command("base.json typo.json -o machine.json")
      == not_started("typo.json: no such file or folder")

    write_file("machine.json", "[]")
    expect run_command(edit_machine)
      == not_started("machine.json must be an object at the top level")

    write_file("site.json", [0xff])
    expect run_command(edit_machine) == not_started("site.json: it isn't UTF-8 text")
    expect editor.shown() == ""
  })
}

test "the overlay can't also be the base, or a lower overlay" with scenarios {
  target = each("./base.json", "site.json")
  with_editor(() => {
    expect run_command("base.json site.json -o {target}")
      == not_started("{target} can't be both the overlay and a file below it")
  })
}

test "a draft or a start that can't be used is named before the editor opens" with scenarios {
  with_editor(() => {
    expect run_command(resume_machine) == not_started("d.json: no such file or folder")
    write_file("d.json", `{}`)
    expect run_command(resume_machine) == not_started("d.json.start: no such file or folder")
    write_file("d.json.start", "[]")
    expect run_command(resume_machine)
      == not_started("d.json.start must be an object at the top level")
    write_file("d.json.start", [0xff])
    expect run_command(resume_machine) == not_started("d.json.start: it isn't UTF-8 text")

    write_draft(`{}`)
    for file in ["d.json", "d.json.start"] {
      expect run_command("base.json -o ./{file} --resume d.json")
        == not_started("{file} can't be both the overlay and a draft or its start")
    }

    expect run_command("{resume_machine} --resume d.json")
      == not_started("--resume was given twice (see --help)")
    expect editor.shown() == ""
  })
}

test "with --no-edit too, the overlay can't be a lower overlay or the start" with scenarios {
  with_draft(base: `{"a": 1}`, start: `{"a": 1}`, draft: `{"a": 2}`, () => {
    write_file("site.json", `{}`)
    expect run_command("base.json site.json -o ./site.json --resume d.json --no-edit")
      == not_started("./site.json can't be both the overlay and a file below it")
    expect run_command("base.json -o ./d.json.start --resume d.json --no-edit")
      == not_started("d.json.start can't be both the overlay and a draft or its start")
    expect read_file("site.json") == `{}` and read_file("d.json.start") == `{"a": 1}`
  })
}

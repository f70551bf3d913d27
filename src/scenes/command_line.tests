// Which command lines are refused, and that none turns a dry run into a real one.
import server/scenarios { CommandResult, read_file, run_command, write_file }
import ../main { edit_machine, resume_as_is, resume_machine, with_draft, with_editor, write_draft }
import ./fake_editor as editor
import ./helpers { all_files, not_started, previewed }

// What a command line is drawn from. The operand is a file's name, and will do as a PATH too.
table Argument   | text: Str {
  mine           | "--mine"
  theirs         | "--theirs"
  joined_mine    | "--mine=-x"
  overlay        | "-o"
  resume         | "--resume"
  no_edit        | "--no-edit"
  dry_run        | "--dry-run"
  end_of_options | "--"
  operand        | "site.json"
  empty          | "''"
}

type Arguments = List<Argument> where it.size <= 3

fn lacks_path(option: Str) -> CommandResult {
  not_started(
    "{option} needs a value after it, and a value that starts with a dash has to be joined to it "
      + "(see --help)"
  )
}

test "a second --overlay is refused, and doesn't push the first out of the stack" with scenarios {
  with_editor(() => {
    expect run_command("base.json -o site.json --overlay machine.json")
      == not_started("--overlay was given twice (see --help)")
    expect editor.shown() == ""
  })
}

test "the options for resuming need --resume" with scenarios {
  option = each("--no-edit", "--mine a", "--theirs a")
  with_editor(() => {
    expect run_command("{edit_machine} {option}")
      == not_started("--no-edit, --mine and --theirs need --resume (see --help)")
    expect editor.shown() == ""
  })
}

test "a path can't be given to both sides, even if it's no clash" with scenarios {
  with_editor(() => {
    write_draft(`{}`)
    expect run_command("{resume_machine} --mine a --mine b --theirs b")
      == not_started("a path can't be given to both --mine and --theirs (see --help)")
    expect editor.shown() == ""
  })
}

test "a forgotten PATH doesn't turn a dry run into a real one" with scenarios {
  with_draft(base: `{"a": 1}`, start: `{"a": 1}`, draft: `{"a": 2}`, () => {
    expect run_command("{resume_as_is} --mine --dry-run") == lacks_path("--mine")
    expect read_file("machine.json") is none
  })
}

test "of a dashed PATH and a second --dry-run, the earlier is reported" with scenarios {
  with_draft(base: `{}`, start: `{}`, draft: `{}`, () => {
    expect run_command("{resume_as_is} --dry-run --mine -3 --dry-run") == lacks_path("--mine")
    expect run_command("{resume_as_is} --dry-run --dry-run --mine -3")
      == not_started("--dry-run was given twice (see --help)")
  })
}

test "a PATH that begins with a dash is joined to its option" with scenarios {
  (base, start, draft) = (`{"-x": 3, "a": 1}`, `{"-x": 1, "a": 1}`, `{"-x": 2, "a": 2}`)
  with_draft(base, start, draft, () => {
    expect run_command("{resume_as_is} --mine=-x --theirs --dry-run") == lacks_path("--theirs")
    expect run_command("{resume_as_is} --mine=-x")
      == CommandResult { stdout: "~ -x: 3 -> 2\n~ a: 1 -> 2\n", stderr: "Wrote machine.json.\n" }
  })
}

test "no option takes an argument that begins with a dash as its value" with scenarios {
  (option, name) = each(
    ("-o", "--overlay"),
    ("--resume", "--resume"),
    ("--mine", "--mine"),
    ("--theirs", "--theirs"),
  )

  next = each("--dry-run", "--no-edit", "--help", "-h", "--", "-x", "-3", "-", "'- x'")
  others = match option {
    "-o" => "--resume d.json"
    "--resume" => "-o machine.json"
    else => "-o machine.json --resume d.json"
  }

  with_editor(() => {
    write_draft(`{}`)
    files = all_files()
    result = run_command("base.json {others} {option} {next}")
    expect result.exit_code == 2 and result.stdout == ""
    expect result.stderr.starts_with("edit-tree: {name}")
    expect editor.shown() == "" and all_files() == files
  })
}

test "whatever arguments are around --dry-run, no overlay is written" (
  before: Arguments,
  after: Arguments,
  is_resumed: Bool,
) with scenarios {
  // After a `--`, it would be a file's name.
  leading = before.filter(argument => argument != :end_of_options)
  arguments = (leading + [Argument.dry_run] + after).map(argument => argument.text).join(" ")
  with_editor(() => {
    write_draft(`{"a": 1}`)
    files = all_files()
    result = run_command("{if is_resumed { resume_machine } else { edit_machine }} {arguments}")
    expect all_files() == files
    expect result.exit_code == 2
      or (result.exit_code == 0 and result.stderr == "Would write machine.json.\n")
  })
}

test "a PATH or a file that's named --dry-run isn't a second one" with scenarios {
  arguments = each("--mine=--dry-run", "--theirs=--dry-run", "-- --dry-run")
  with_draft(base: `{}`, start: `{}`, draft: `{}`, () => {
    write_file("--dry-run", `{}`)
    expect run_command("{resume_as_is} --dry-run {arguments}") == previewed("No changes.\n\{}\n")
    expect run_command("{resume_as_is} --dry-run --mine=-- --dry-run {arguments}")
      == not_started("--dry-run was given twice (see --help)")
  })
}

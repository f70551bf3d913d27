// Generated files, edits and drafts go through the whole command, which has to agree with the
// model.
import server/scenarios { CommandResult, read_file, run_command, write_file }
import ../main { with_editor }
import ./fake_editor as editor
import ./helpers { clash_reason, draft_after, draft_path, json_in, marker_reason }
import ./model { Entries, Puts }

type LowerOverlays = List<Puts> where it.size <= 3

// What the overlay's file holds at first. A tidy overlay has no entry without an effect.
type Existing = missing | tidy(Puts) | untidy(Puts)

// What the user does in the editor.
type Edit = nothing | restore_base | change(Puts) | replace_all(Puts) | type_markers(Aboves)
type Aboves = List<model.Above> where it.size <= 3

// What the user says about the clashes. They take each side in turn, starting with mine if true.
type Settling = none_of_them | all_but_one(Bool) | all(Bool)

// Runs the command with --dry-run and then without, and returns the result of the real run. The
// dry run has to leave machine.json alone, and to print just what the real one prints and writes.
fn run_after_dry_run(command: Str) -> CommandResult {
  before = read_file("machine.json")
  dry = run_command("{command} --dry-run")
  expect read_file("machine.json") == before

  real = run_command(command)
  expect dry.exit_code == real.exit_code
  if real.exit_code == 0 {
    written = read_file("machine.json") else panic("no overlay was written")
    expect dry.stdout == "{real.stdout}{written.trim_suffix("\n")}\n"
    expect dry.stderr.starts_with("Would write machine.json.\n")
  } else {
    expect dry.stdout == real.stdout
    expect dry.stderr.replace(draft_path(dry), draft_path(real)) == real.stderr
  }

  real
}

// Writes the base and the lower overlays, and returns their names and the tree that they make.
fn write_stack(base_puts: [model.Put], lower: LowerOverlays) -> (List<Text>, Entries) {
  var names: List<Text> = ["base.json"], stacked = model.tree_from(base_puts)
  write_file("base.json", model.tree_json(stacked))
  for index, puts in lower {
    name = "lower-{index}.json"
    write_file(name, model.overlay_json(model.overlay_from(puts)))
    stacked = model.merged(stacked, model.overlay_from(puts))
    names.push(name)
  }

  (names, stacked)
}

// The harm that must never happen: a side's change is lost, and no clash at or above it was named.
fn expect_changes_kept(
  start: Entries,
  side: Entries,
  result: Entries,
  overruled: [List<model.Key>],
) {
  for path in model.differences(start, side) {
    expect result.get(path) == side.get(path)
      or overruled.any(top => model.is_at_or_below(path, top))
  }
}

test "for any files and any edit, it shows, prints and writes what the model does" (
  base_puts: Puts,
  lower: LowerOverlays,
  existing: Existing,
  action: Edit,
) with scenarios {
  with_editor(() => {
    (names, below) = write_stack(base_puts, lower)
    inputs = names.map(name => read_file(name))
    previous = match existing {
      :missing => Entries()
      :tidy(puts) => model.smallest_overlay(below, model.merged(below, model.overlay_from(puts)))
      :untidy(puts) => model.overlay_from(puts)
    }

    if existing is not :missing { write_file("machine.json", model.overlay_json(previous)) }
    shown = model.merged(below, previous)
    edited = match action {
      :nothing => shown
      :restore_base => below
      :change(puts) => model.merged(shown, model.overlay_from(puts))
      :replace_all(puts) => model.tree_from(puts)
      :type_markers(paths) => model.with_markers(shown, paths)
    }

    if action is not :nothing { editor.will_type(model.tree_json(edited)) }
    old_overlay = read_file("machine.json")
    result = run_after_dry_run("{names.join(" ")} -o machine.json")
    if model.typed_marker(shown, edited) is some(path) {
      expect result.stdout == "" and read_file("machine.json") == old_overlay
      expect draft_after(result, marker_reason(path)) == model.tree_json(edited)
      return
    }

    expect result == CommandResult {
      stdout: model.summary(below, previous, edited),
      stderr: "Wrote machine.json.\n",
    }

    expected = model.smallest_overlay(below, edited)
    expect json_in(editor.shown_file) == model.tree_json(shown)
    expect json_in("machine.json") == model.overlay_json(expected)
    expect names.map(name => read_file(name)) == inputs
    if existing is not :missing and expected == previous {
      expect read_file("machine.json") == model.overlay_json(previous)
    }

    // The rules themselves, in case the model's overlay is wrong too.
    expect model.merged(below, expected) == edited
    expect expected.is_empty() == (edited == below)
    for path, _ in expected {
      expect model.merged(
        below,
        expected.filter((other, _) => other.first_items(path.size) != path),
      ) != edited
    }
  })
}

// The harm that must never happen: an entry leaves the overlay, and no line of the summary is about
// it. Most of these entries only repeat the base, which few do in the test above.
test "every entry that leaves the overlay is named, unless the edit changed its value" (
  base_puts: Puts,
  pinned: Puts,
  machine_puts: Puts,
  my_puts: Puts,
) with scenarios {
  with_editor(() => {
    (_, below) = write_stack(base_puts + pinned, [])
    previous = model.overlay_from(pinned + machine_puts)
    shown = model.merged(below, previous)
    edited = model.merged(shown, model.overlay_from(my_puts))
    write_file("machine.json", model.overlay_json(previous))
    editor.will_type(model.tree_json(edited))
    printed = run_command("base.json -o machine.json").stdout
    if model.typed_marker(shown, edited) is not none {
      expect json_in("machine.json") == model.overlay_json(previous)
      return
    }

    written = model.smallest_overlay(below, edited)
    expect json_in("machine.json") == model.overlay_json(written)

    changed = model.differences(shown, edited)
    for path, _ in previous {
      is_named = printed.contains("\n  {model.spelled(path)}\n")
      is_changed =
        changed.any(other => model.is_at_or_below(other, path) or model.is_at_or_below(path, other))
      expect if written.has(path) { not is_named } else { is_named or is_changed }
    }

    expect printed == model.summary(below, previous, edited)
  })
}

test "for any draft and any changes since, resuming prints and writes what the model does" (
  start_puts: Puts,
  my_puts: Puts,
  site_puts: Puts,
  machine_puts: Puts,
  settling: Settling,
  no_edit: Bool,
) with scenarios {
  with_editor(() => {
    (names, below) = write_stack(start_puts, [site_puts])
    previous = model.overlay_from(machine_puts)
    start = model.tree_from(start_puts)
    mine = model.merged(start, model.overlay_from(my_puts))
    theirs = model.merged(below, previous)
    write_file("machine.json", model.overlay_json(previous))
    write_file("d.json.start", model.tree_json(start))
    write_file("d.json", model.tree_json(mine))

    versions = model.Versions { start, mine, theirs }
    (agreed, clashes) = versions.carry()
    var command = "{names.join(" ")} -o machine.json --resume d.json"
    if no_edit { command += " --no-edit" }

    var edited = agreed
    var unsettled = ""
    var as_mine = List<List<model.Key>>()
    var as_theirs = List<List<model.Key>>()
    for index, path in clashes {
      is_mine = match settling {
        :all(first) => first == (index % 2 == 0)
        :all_but_one(first) if index > 0 => first == (index % 2 == 0)
        else => {
          unsettled += versions.clash_line(path)
          continue
        }
      }

      edited = model.settled(edited, path, if is_mine { mine } else { theirs })
      if is_mine { as_mine.push(path) } else { as_theirs.push(path) }
    }

    for path in as_mine { command += " --mine '{model.spelled(path)}'" }
    for path in as_theirs { command += " --theirs '{model.spelled(path)}'" }

    // Paths above, below and beside the clashes are named too, to no effect.
    for index, path in model.differences(mine, theirs) {
      if clashes.has(path) { continue }
      command += " {if index % 2 == 0 { "--mine" } else { "--theirs" }} '{model.spelled(path)}'"
    }

    result = run_after_dry_run(command)
    expect read_file("d.json") == model.tree_json(mine)
    expect read_file("d.json.start") == model.tree_json(start)
    refusal = if unsettled.is_empty() {
      model.typed_marker(theirs, edited).map(path => marker_reason(path))
    } else {
      some(clash_reason)
    }

    if refusal is some(reason) {
      expect result.stdout == unsettled
      expect draft_after(result, reason, start: "d.json.start") == model.tree_json(mine)
      expect read_file("machine.json") == model.overlay_json(previous)
      return
    }

    expect result == CommandResult {
      stdout: model.summary(below, previous, edited),
      stderr: "Wrote machine.json.\n",
    }

    expect json_in("machine.json") == model.overlay_json(model.smallest_overlay(below, edited))
    expect_changes_kept(start, theirs, edited, as_mine)
    expect_changes_kept(start, mine, edited, as_theirs)
  })
}

test "if the files still give the start, resuming does just what saving would have" (
  base_puts: Puts,
  machine_puts: Puts,
  my_puts: Puts,
) with scenarios {
  with_editor(() => {
    (_, below) = write_stack(base_puts, [])
    previous = model.overlay_from(machine_puts)
    for name in ["saved.json", "resumed.json"] { write_file(name, model.overlay_json(previous)) }
    shown = model.merged(below, previous)
    edited = model.merged(shown, model.overlay_from(my_puts))
    editor.will_type(model.tree_json(edited))
    saved = run_command("base.json -o saved.json")

    editor.will_fail()
    draft = draft_path(run_command("base.json -o resumed.json"))
    resumed = run_command("base.json -o resumed.json --resume {draft} --no-edit")
    exit_code = if model.typed_marker(shown, edited) is none { 0 } else { 1 }
    expect saved.exit_code == exit_code and resumed.exit_code == exit_code
    expect resumed.stdout == saved.stdout
    expect read_file("resumed.json") == read_file("saved.json")
  })
}

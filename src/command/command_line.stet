// Reads the command line, and has all of its rules.
pub module

import cli
import settings
import system
import overlay/carry
import ./drafts

// Opens BASE in your editor, merged with each LOWER overlay in order and then the --overlay. Then
// rewrites that last one as the smallest overlay that gives the tree you saved.
pub data Options {
  base: cli.File,         // the base tree, a JSON object
  lower: List<cli.File>,  // overlays that are only read
  overlay: cli.File,      // the overlay to write, which needn't exist yet
  dry_run: Bool,          // print the overlay after the summary, and don't write it
  resume: cli.File?,      // open this draft, and carry its changes onto the files as they are now
  no_edit: Bool,          // take the draft as it is, and open no editor
  mine: List<Text>,       // settle the clash at this path by taking your side
  theirs: List<Text>,     // settle the clash at this path by taking the files' side
}
  where resume is not none or (not no_edit and mine.is_empty() and theirs.is_empty()),
    "--no-edit, --mine and --theirs need --resume",
    not mine.any(path => theirs.has(path)), "a path can't be given to both --mine and --theirs"

pub Options is cli.Cli {
  base as "BASE",
  lower as "LOWER",
  overlay as "-o --overlay FILE",
  resume as "--resume DRAFT",
  mine as "--mine PATH",
  theirs as "--theirs PATH"
}

// The argument at this position breaks a rule that std/cli doesn't check.
data Mistake { position: Int, message: Text }

pub fn read() -> Options fails cli.Error {
  options = cli.read<Options>("edit-tree", reject_repeats: true)

  // Whatever comes after the first `--` is a file's name.
  var arguments: List<Text> = Env.args().map(argument => argument[..])
  if arguments.find("--") is some(end) { arguments.truncate(end + 1) }

  mistakes = [dashed_path(arguments), second_dry_run(arguments)].filter_map(found => found)
  if mistakes.min_by(mistake => mistake.position) is some(first) {
    fail cli.invalid("edit-tree", system.unquoted_line(first.message))
  }

  options
}

// std/cli takes `-` or `-3` as a PATH, though not as a file.
fn dashed_path(arguments: [Text]) -> Mistake? {
  for position in 1..arguments.size {
    option = arguments[position - 1]
    if option is "--mine" | "--theirs" and arguments[position].starts_with("-") {
      message = "{option}{cli.StopReason.value_starts_with_dash.behind}"
      return Mistake { position, message }
    }
  }

  none
}

// std/cli lets a flag be repeated, even with `reject_repeats`.
fn second_dry_run(arguments: [Text]) -> Mistake? {
  after_first = (try arguments.find("--dry-run")) + 1
  gap = try arguments[after_first..].find("--dry-run")
  Mistake { position: after_first + gap, message: "--dry-run was given twice" }
}

// Returns the path of the start beside the draft that --resume names.
//
// No argument names that file, so `may read args` in package.stet doesn't cover it.
// `may read config` covers a path that's made inside `settings.load`, which saves allowing every
// file. But nothing can be passed in there, so this has to take the draft from the command line
// again.
internal fn resumed_start_path() -> Path? {
  settings.load(() => {
    options = cli.given<Options>() catch _ { return none }
    Path.read("{(try options.resume).text()}{drafts.start_ending}")
  })
}

internal fn Options.choices(self) -> carry.Choices {
  claim every path: Text {
    match result.get(path) {
      some(:mine) => any given in @mine { as_typed(given) == path }
      some(:theirs) => any given in @theirs { as_typed(given) == path }
      none => (every given in @mine { as_typed(given) != path })
        and every given in @theirs { as_typed(given) != path }
    }
  }

  var choices = carry.Choices()
  for path in @mine { choices[as_typed(path)] = :mine }
  for path in @theirs { choices[as_typed(path)] = :theirs }
  choices
}

// Arguments escape a few private-use characters, which a key may have.
fn as_typed(path: Str) -> Text { system.raw_name_bytes(path).into_text() else path }

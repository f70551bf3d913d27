// What the command line may say.
pub module

import cli
import system
import overlay/carry

// Opens BASE in your editor, merged with each LOWER overlay in order and then the --overlay. Then
// rewrites that last one as the smallest overlay that gives the tree you saved.
pub data Options {
  base: cli.File,         // the base tree, a JSON object
  lower: List<cli.File>,  // overlays that are only read
  overlay: cli.File,      // the overlay to write, which needn't exist yet
  dry_run: Bool,          // print the overlay after the summary, and don't write it
  resume: cli.File?,      // open this draft, and carry its changes onto the files as they are now
  no_edit: Bool,          // take the draft as it is, and open no editor
  mine: List<Text>,       // settle the clash at this path by taking your side
  theirs: List<Text>,     // settle the clash at this path by taking the files' side
}
  where resume is not none or (not no_edit and mine.is_empty() and theirs.is_empty()),
    "--no-edit, --mine and --theirs need --resume",
    not mine.any(path => theirs.has(path)), "a path can't be given to both --mine and --theirs"

pub Options is cli.Cli {
  base as "BASE",
  lower as "LOWER",
  overlay as "-o --overlay FILE",
  resume as "--resume DRAFT",
  mine as "--mine PATH",
  theirs as "--theirs PATH"
}

internal fn Options.choices(self) -> carry.Choices {
  claim every path: Text {
    match result.get(path) {
      some(:mine) => any given in @mine { as_typed(given) == path }
      some(:theirs) => any given in @theirs { as_typed(given) == path }
      none => (every given in @mine { as_typed(given) != path })
        and every given in @theirs { as_typed(given) != path }
    }
  }

  var choices = carry.Choices()
  for path in @mine { choices[as_typed(path)] = :mine }
  for path in @theirs { choices[as_typed(path)] = :theirs }
  choices
}

// Arguments escape a few private-use characters, which a key may have.
fn as_typed(path: Str) -> Text { system.raw_name_bytes(path).into_text() else path }

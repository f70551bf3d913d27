// What the tests of several subjects use to follow a run, and to say what it should give.
import json
import server/scenarios { CommandResult, HostProcess, read_file, start_command, wait }
import ./fake_editor as editor

// Returns the file's JSON with no spaces.
pub fn json_in(path: Str) -> Text? {
  json.normalize(try read_file(path)) catch _ { return none }
}

pub fn all_files() -> List<Text> {
  scenarios.main_host().edit_disk(disk => disk.files.keys().sorted())
}

// Starts the command, and returns while its editor is open.
pub fn start_editing(arguments: Str) -> HostProcess {
  process = start_command(arguments)
  wait(5s)
  process
}

pub fn finish(process: HostProcess) -> CommandResult {
  exit_code = process.wait_for_exit(1m) else panic("the command didn't end")
  CommandResult { exit_code, stdout: process.stdout(), stderr: process.stderr() }
}

pub fn not_started(message: Str) -> CommandResult {
  CommandResult { exit_code: 2, stderr: "edit-tree: {message}\n" }
}

pub fn previewed(stdout: Str, file: Str = "machine.json") -> CommandResult {
  CommandResult { stdout, stderr: "Would write {file}.\n" }
}

pub const clash_reason = "your changes clash with others made since your edit began. "
  + "Settle each clash with --mine PATH or --theirs PATH"

pub fn marker_reason(path: Str) -> Text {
  `the edited tree has {"$remove": true} at `
    + "{path}, but that only removes a key in an overlay, so delete the key instead"
}

const before_draft = ". Your draft is kept in "

// Returns how a message ends if it names a draft that can be resumed.
fn draft_notice(path: Str) -> Text { "Use --resume to carry on{before_draft}{path}\n" }

pub fn draft_path(result: CommandResult) -> Text {
  (_, path) = result.stderr.trim_end().cut_text(before_draft)
  path else panic("no draft is named in: {result.stderr}")
}

// What a run with --no-edit gives if it refuses d.json.
pub fn kept_in_draft(reason: Str, stdout: Str = "") -> CommandResult {
  stderr = "edit-tree: {reason}. {draft_notice("d.json")}"
  CommandResult { exit_code: 1, stdout, stderr }
}

// Expects that the run failed for this reason, and returns the draft that its message names. That
// draft's start has to match the `start` file, which by default is what the editor was shown.
pub fn draft_after(
  result: CommandResult,
  reason: Str,
  exit_code: Int = 1,
  start: Str = editor.shown_file,
) -> Text? {
  path = draft_path(result)
  expect result.stderr == "edit-tree: {reason}. {draft_notice(path)}"
  expect result.exit_code == exit_code
  expect read_file("{path}.start") == read_file(start)
  read_file(path)
}

// Expects that a dry run of machine.json succeeded, and returns the path of the draft that it kept.
pub fn draft_of_dry_run(result: CommandResult) -> Text {
  path = draft_path(result)
  expect result.exit_code == 0
  expect result.stderr == "Would write machine.json.\n{draft_notice(path)}"
  path
}

// Stands in for the user's editor. It notes what it was shown, stays open for ten seconds and exits
// with 0. Each `will_` function adds to that, for the rest of the test.
//
// It runs as a program of its own on the simulated machine, so it can only be reached through that
// machine's disk. Each `will_` function writes one of these files, and `play` looks for it.
import io
import tasks
import server/scenarios { read_file, write_file }

const draws_file = "/tmp/editor/draws"
const typed_file = "/tmp/editor/typed"
const unsaved_file = "/tmp/editor/unsaved"
const removes_file = "/tmp/editor/removes"
const fails_file = "/tmp/editor/fails"

// This one goes the other way. It has to exist from the start, so that its folder does.
pub const shown_file = "/tmp/editor/shown"

// As it opens, it prints "[screen]" on its standard output.
pub fn will_draw() { write_file(draws_file, "") }

// As it opens, it saves this text in place of what it was shown.
pub fn will_type(text: [u8]) { write_file(typed_file, text) }

// As it opens, it puts this text in a swap file beside its own, and it leaves that there.
pub fn will_leave_unsaved(text: Str) { write_file(unsaved_file, text) }

// As it closes, it removes the file that it was given.
pub fn will_remove_its_file() { write_file(removes_file, "") }

// It exits with 3.
pub fn will_fail() { write_file(fails_file, "") }

// Returns the text that it was last opened on, which is empty if it has never been opened.
pub fn shown() -> Text {
  read_file(shown_file) else panic("this machine has no editor")
}

pub fn run(_name: Str) -> u8 {
  play() catch e { io.report(1, "editor: {e}") }  // A simulated disk fault can hit it too.
}

fn play() -> u8 {
  file = Env.get("APP_FILE") else panic("std/user passes the file to sh in this variable")
  io.save(shown_file, io.read("{file}"))
  if io.exists(draws_file) { io.write_stdout("[screen]") }
  if io.exists(typed_file) { io.save("{file}", io.read(typed_file)) }
  if io.exists(unsaved_file) { io.save("{file}.swp", io.read(unsaved_file)) }
  _ = tasks.sleep(10s)
  if io.exists(removes_file) { io.remove("{file}") }
  if io.exists(fails_file) { 3 } else { 0 }
}

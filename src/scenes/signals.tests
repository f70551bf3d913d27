// Signals that come once the editor has closed. running_the_editor.tests has the earlier ones.
import unix
import server/scenarios { CommandResult, read_file, set_disk_fault, wait, write_file }
import ../main { edit_machine, with_editor }
import ./fake_editor as editor
import ./helpers { draft_after, finish, json_in, start_editing }

// Sends the signal twice, starting this long after the editor has closed. The disk takes a second
// for each sync, and the draft, its start and the new overlay each have two: the file and its name.
fn interrupt_saving(
  signal: unix.SignalKind,
  delay: Duration,
  command: Str = edit_machine,
) -> CommandResult {
  write_file("machine.json", `{}`)
  editor.will_type(`{"a": 1}`)
  process = start_editing(command)
  set_disk_fault(:slow(1s))
  wait(5s + delay)
  process.signal(signal)
  wait(300ms)
  process.signal(signal)
  finish(process)
}

test "signals before the overlay is replaced leave it alone, and keep the draft" with scenarios {
  signal = each(unix.SignalKind.term, :hup, :int, :quit)
  delay = each(500ms, 1500ms, 2500ms, 3500ms, 4500ms)
  with_editor(() => {
    result = interrupt_saving(signal, delay)
    expect draft_after(result, "stopped by a signal", signal.exit_code()) == `{"a": 1}`
    expect read_file("machine.json") == `{}`
  })
}

test "after it's replaced, they don't stop the command from saying so" with scenarios {
  signal = each(unix.SignalKind.term, :hup, :int, :quit)
  with_editor(() => {
    result = interrupt_saving(signal, 5500ms)
    expect result.exit_code == signal.exit_code() and result.stderr == "Wrote machine.json.\n"
    expect json_in("machine.json") == `{"a":1,"db":{"$remove":true},"debug":{"$remove":true}}`
  })
}

test "signals stop a dry run as they do a real one" with scenarios {
  signal = each(unix.SignalKind.term, :hup, :int, :quit)
  delay = each(500ms, 3500ms)
  with_editor(() => {
    result = interrupt_saving(signal, delay, "{edit_machine} --dry-run")
    expect draft_after(result, "stopped by a signal", signal.exit_code()) == `{"a": 1}`
    expect result.stdout == "" and read_file("machine.json") == `{}`
  })
}

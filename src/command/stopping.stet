// Lets a run keep the user's edit before a signal ends it.
pub module

import sockets
import tasks
import unix

// Runs `work`, which is canceled if the program is asked to stop. It then ends by that signal, as
// shells expect, once main has returned.
//
// `sockets.until_signal` won't do, since a second Ctrl-C ends the program at once. A large tree
// takes seconds to check, and the user has yet to be told where the draft is.
pub fn cancel_on_signal(work: fn() -> u8) -> u8 {
  sockets.receive_signals([:int, :quit, :term, :hup], signals => {
    var received: unix.SignalKind? = none
    exit_code = tasks.cancel_when_with(edit received, work, first => { first = signals.next() })
    if received is some(signal) { Signals.exit_with_signal(signal) }
    exit_code
  })
}

// Gives `cancel_on_signal` the chance to cancel the run for a signal that has already come. Call it
// before a step that needn't wait, such as printing, which would otherwise go ahead.
internal fn notice_pending_signal() {
  // It takes a real wait to wake the task that watches for signals. That task may wake just after
  // this one, so it's then given a turn.
  _ = tasks.sleep(1ms)
  _ = tasks.sleep(0s)
}

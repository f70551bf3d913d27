// The ways in which a run fails.
pub module

import tasks

// Each case holds the message for the user.
pub type Failure = not_started(Text) | not_saved(Text)

// Why a saved edit didn't become an overlay.
internal data Refusal { reason: Text }

// After a signal, whichever step comes next fails, and its own reason would mislead.
internal fn Refusal.explained(self) -> Text {
  if tasks.is_canceled() { "stopped by a signal" } else { @reason }
}

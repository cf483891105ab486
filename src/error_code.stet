// Every `error` line that a device can be sent.
import ./terms { Symbol }

pub type ErrorCode =
  | unknown_command
  | bad_argument  // An argument is missing, malformed or too long.
  | bad_token
  | wrong_role  // The command is for the other role, or a child asked for another's words.
  | unknown_child
  | nothing_held
  | unknown_message         // It's missing or damaged, or isn't on the child's screen.
  | unknown_symbol(Symbol)  // The child has no word for it.
  | unknown_position        // The device says that it has more messages than there are.
  | not_saved               // The disk is full or failing, and nothing has changed.
  | maybe_saved             // It failed too late to know.
  | down                    // The chat can't be read.
  | too_long                // The line is over the limit.
  | full                    // There's no room for this connection.
  | replaced                // The member has signed in on too many newer ones.

pub fn ErrorCode.line(self) -> Text {
  if self is :unknown_symbol(symbol) { "error {@name} {symbol}" } else { "error {@name}" }
}

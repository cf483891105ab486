// Why a request was refused, and what the device is told.
import ./terms { Symbol }

pub type Refusal =
  | unknown_command
  | bad_argument  // An argument is missing, malformed or too long.
  | bad_token
  | wrong_role  // The command is for the other role, or a child asked for another's words.
  | unknown_child
  | nothing_held
  | unknown_message         // It's missing or damaged, or isn't on the child's screen.
  | unknown_symbol(Symbol)  // The child has no word for it.
  | unknown_position        // The device says that it has more messages than there are.

pub fn Refusal.line(self) -> Text {
  if self is :unknown_symbol(symbol) { "error {@name} {symbol}" } else { "error {@name}" }
}

// Why a request was refused. The device gets "error" and the case's name.
pub type Refusal =
  | unknown_command
  | bad_argument  // An argument is missing, malformed or too long.
  | bad_token
  | wrong_role  // The command is for the other role, or a child asked for another's words.
  | unknown_child
  | nothing_held
  | unknown_message   // There's no such message, or it's still held.
  | unknown_position  // The device says that it has more messages than there are.

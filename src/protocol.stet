// Parses the lines that a device sends. README.md lists the commands.
import ./refusal { Refusal }
import ./terms { Prose }

// A connection's first line. `position` is how many messages the device already has.
pub data Hello { token: Text, position: Size }

pub type Request = ping | command(Command)

// The requests that change what's saved.
pub type Command = say(Prose)

pub fn parse_hello(line: [u8]) -> Hello {
  text = line.utf8() else fail Refusal.unknown_command
  match text.words().list()[..] {
    ["hello", token, position] => Hello { token, position: parse_number(position) }
    ["hello", ..] => fail Refusal.bad_argument
    else => fail Refusal.unknown_command
  }
}

pub fn parse(line: [u8]) -> Request {
  text = line.utf8() else fail Refusal.unknown_command
  match text.cut(' ') {
    ("ping", none) => :ping
    ("say", rest) => :command(:say(parse_prose(rest else "")))
    else => fail Refusal.unknown_command
  }
}

fn parse_number(text: Str) -> Size {
  Size.of(text.parse_digits(10) else fail Refusal.bad_argument) else fail Refusal.bad_argument
}

fn parse_prose(text: Str) -> Prose { Prose.of(text) else fail Refusal.bad_argument }

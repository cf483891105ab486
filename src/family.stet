// Who is in the family. The family file has a line for each token: a name, a role and the token.
import io
import net
import settings
import server/auth_throttle
import server/config
import ./terms { Name }

const relative_role = 0
const child_role = 1
const min_token_size = 16

pub data Member { name: Name, is_child: Bool }

pub type Family { tokens: config.Tokens, pub readonly children: Set<Name> }

pub fn load(file: Path) -> Family {
  check_lines(file)
  tokens = config.tokens_from_file(file)
  relative_names = tokens.names_with(relative_role)
  child_names = tokens.names_with(child_role)
  var children = Set<Name>()
  for text in tokens.names() {
    name = Name.of(text) else fail settings.invalid("--family", "{text} can't be a name")

    // `check_lines` has refused any unknown role, so this only catches a name that has both.
    if relative_names.has(name) and child_names.has(name) {
      fail settings.invalid("--family", "{name} needs one role, 0 for a relative or 1 for a child")
    }

    if child_names.has(name) { children.add(name) }
  }

  Family { tokens, children }
}

// `config.Tokens` keeps neither a token's length nor its line, so this reads the file for itself.
// An error gives only the line's number, since a token may have been put in the name's place.
fn check_lines(file: Path) {
  bytes = io.read(file) catch e { fail settings.invalid("--family", "{e}") }
  text = bytes.utf8() else fail settings.invalid("--family", "it isn't UTF-8")
  for index, line in text.trim_prefix("\u{feff}").lines() {
    if missing_from(line) is some(need) {
      fail settings.invalid("--family", "line {index + 1} needs {need}")
    }
  }
}

// A `sha256:` digest is always long enough, whatever the token behind it.
fn missing_from(line: Str) -> LogLine? {
  if line.is_blank() or line.trim_start().starts_with("#") { return none }
  [_, role, token] = line.words().list()[..] else return "a name, a role and a token"
  is_known_role =
    role.parse_digits(10) is some(number) and (number == relative_role or number == child_role)
  if not is_known_role { return "one role, 0 for a relative or 1 for a child" }
  if token.size < min_token_size { return "a token of at least {min_token_size} bytes" }
  none
}

// Returns the member whose token this is.
pub fn Family.identify(self, socket: net.Conn, token: Str) -> Member? {
  :valid(name) = auth_throttle.verify_token_text(socket, token, @tokens) else return none
  Member {
    name: Name.of(name) else panic("every name was checked when the file was loaded"),
    is_child: @children.has(name),
  }
}

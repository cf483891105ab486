// Who is in the family. The family file has a line for each token: a name, a role and the token.
import net
import settings
import server/auth_throttle
import server/config
import ./terms { Name }

const relative_role = 0
const child_role = 1

pub data Member { name: Name, is_child: Bool }

pub type Family { tokens: config.Tokens, pub readonly children: Set<Name> }

pub fn load(file: Path) -> Family {
  tokens = config.tokens_from_file(file)
  relative_names = tokens.names_with(relative_role)
  child_names = tokens.names_with(child_role)
  var children = Set<Name>()
  for text in tokens.names() {
    name = Name.of(text) else fail settings.invalid("--family", "{text} can't be a name")
    if relative_names.has(name) == child_names.has(name) {
      fail settings.invalid("--family", "{name} needs one role, 0 for a relative or 1 for a child")
    }

    if child_names.has(name) { children.add(name) }
  }

  Family { tokens, children }
}

// Returns the member whose token this is.
pub fn Family.identify(self, socket: net.Conn, token: Str) -> Member? {
  :valid(name) = auth_throttle.verify_token_text(socket, token, @tokens) else return none
  Member {
    name: Name.of(name) else panic("every name was checked when the file was loaded"),
    is_child: @children.has(name),
  }
}

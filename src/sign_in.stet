// Finds out whose device a new connection is.
import server/listener
import server/store
import ./error_code { ErrorCode }
import ./family { Family }
import ./feed { Feed }
import ./protocol { max_line_size }
import ./state { database }

// Returns that member's feed, at the position that the device gave.
pub fn read_hello(edit connection: listener.Connection, family: Family) -> Feed {
  connection.mark_idle()
  hello = protocol.parse_hello(connection.read_line(max_line_size))
  member = family.identify(connection.socket, hello.token) else fail ErrorCode.bad_token
  feed = Feed { member, view: hello.view, position: hello.position }
  last = store.read_state(database.state(), state => feed.last_position(state))
  if feed.position > last { fail ErrorCode.unknown_position }
  feed
}

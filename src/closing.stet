// Tells a device why its connection is ending.
import net
import server/listener
import ./error_code { ErrorCode }
import ./protocol { max_line_size }
import ./roster

pub fn send_error(edit connection: listener.Connection, code: ErrorCode) {
  connection.send("{code.line()}\n")
}

// Closes a connection that has been replaced by its member's newer ones.
pub fn dismiss(edit connection: listener.Connection, entry: roster.Entry) {
  entry.limit_write(() => {
    send_error(edit connection, :replaced)
    connection.flush()
  })

  // Left to the listener, a device that goes on sending would keep its slot for seconds.
  Net.shutdown(connection.socket)
  entry.linger(() => discard_input(connection.socket))
  Net.close(connection.socket)
}

// Closing a socket that has unread input resets it, which can lose its last line.
fn discard_input(socket: net.Conn) {
  var input = List<u8>()
  while Net.read(socket, edit input, max_line_size) is :ok(_) { input.clear() }
}

// The listener calls this for a connection that it ends itself.
pub fn send_goodbye(socket: net.Conn, reason: listener.EndReason) {
  code: ErrorCode = match reason {
    :full => :full
    :too_long => :too_long
    :draining | :idle | :stopped(_) | :closed | :aborted => return
  }

  _ = Net.write(socket, "{code.line()}\n")
}

// Handles one device's connection. A command gets its reply once it's safely on disk, and a device
// is only ever pushed what's on disk.
import error
import net
import server/listener
import server/rules
import server/store
import ./commands
import ./family { Family, Member }
import ./feed { Feed }
import ./protocol { Command }
import ./refusal { Refusal }
import ./state { database }

const max_line_size = 16 << 10

pub const options: listener.Options = listener.Options {
  idle_timeout: 30s,  // This only applies until a device has signed in.
  read_timeout: 60s,
  shutdown_timeout: 4s,
  memory_per_connection: 1 << 20,  // A batch of the longest messages takes about this much.
}

pub fn handle_connection(edit connection: listener.Connection, family: Family) {
  serve_device(edit connection, family) catch e {
    match e {
      listener.EndReason(reason) => fail reason
      Refusal(reason) => connection.send("error {reason.name}\n")
      error.Error(failure) => {
        Log.line("can't read the chat: {failure}")
        connection.send("error down\n")
      }
    }
  }
}

fn serve_device(edit connection: listener.Connection, family: Family) {
  var feed = sign_in(edit connection, family)

  // A child may take any time. TCP keepalive drops a dead device.
  connection.idle_timeout = forever
  loop {
    update = store.read_state(database.state(), state => feed.next_update(state, family.children))
    for line in update.lines { connection.send("{line}\n") }
    feed = update.feed

    news = database.watch(state => feed.has_news(state, family.children))
    connection.mark_idle()
    line = connection.read_line_or(max_line_size, news.key, () => news.is_due()) else continue
    connection.send("{respond(line, family, feed.member)}\n")
  }
}

fn sign_in(edit connection: listener.Connection, family: Family) -> Feed {
  connection.mark_idle()
  hello = protocol.parse_hello(connection.read_line(max_line_size))
  member = family.identify(connection.socket, hello.token) else fail Refusal.bad_token
  feed = Feed { member, view: hello.view, position: hello.position }
  last = store.read_state(database.state(), state => feed.last_position(state))
  if feed.position > last { fail Refusal.unknown_position }

  connection.send("ok {member.name} {if member.is_child { "child" } else { "relative" }}\n")
  feed
}

// Fails if the line isn't a command, which closes the connection. It may be the rest of a message
// that had a line break in it, and then the lines after it mustn't be run.
fn respond(line: [u8], family: Family, member: Member) -> Text {
  {
    match protocol.parse(line, member.is_child) {
      :ping => {}
      :command(command) => save(family, member, command)
    }

    "ok"
  } catch e {
    match e {
      Refusal(:unknown_command) => fail Refusal.unknown_command
      Refusal(reason) => "error {reason.name}"
      error.Error(failure) => {
        Log.line("can't save a change: {failure}")
        if failure.had_no_effect() { "error not_saved" } else { "error maybe_saved" }
      }
    }
  }
}

fn save(family: Family, member: Member, command: Command) {
  database.change(rules.no_caller(), (state, tx) => {
    if command.is_essential() { tx.allow_when_full() }
    context = commands.Context { sender: member, now: tx.now, children: family.children }
    commands.run(edit state, context, command)
  })
}

pub fn send_goodbye(socket: net.Conn, reason: listener.EndReason) {
  match reason {
    :full => _ = Net.write(socket, "error full\n")
    :too_long => _ = Net.write(socket, "error too_long\n")
    :draining | :idle | :stopped(_) | :closed | :aborted => {}
  }
}

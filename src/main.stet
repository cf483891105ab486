// family-chat --listen HOST:PORT --family FILE [--data DIR] [--certificate FILE --key FILE]
//
// A family chat broker that holds a place for a child who composes slowly with picture symbols.
// README.md describes the protocol.
import cli
import net
import system
import tasks
import tls
import server/config
import server/listener
import server/saved_state
import server/saved_state_disk
import ./attention { Attention, LastSeen }
import ./closing
import ./commands
import ./drafts { Drafts }
import ./family { Family }
import ./feed { Feed }
import ./privacy
import ./roster { Connections, Roster }
import ./saving
import ./screens { Screens }
import ./state { database }
import ./table_files { DataFolder, TableFiles }
import ./talk
import ./timer { Timer }
import ./vocabulary { Vocabulary }

// The chat is only read or changed for a device, so the claims on `serve_device` cover every use.
claim never uses saved_state.Database.state except [talk.serve_device]
claim never uses saved_state.Database.change except [talk.serve_device]

// It's only changed by a command or the timer. Nothing goes round them to post a message, move or
// end a turn, or release what's held.
claim never uses saved_state.Database.change except [saving.save, Timer.release_next]
claim never uses state.State.post except [commands.run]
claim never uses Screens.claim_turn except [commands.run]
claim never uses Screens.end_turn except [commands.run]
claim never uses Screens.release except [commands.run, Screens.release_if_due]
claim never uses Screens.release_if_due except [Timer.release_next]

// Nor to put a message on a screen, or to change a child's pace, words or draft.
claim never uses Screens.deliver except [commands.run]
claim never uses Screens.set_pace except [commands.run]
claim never uses Vocabulary.define except [commands.run]
claim never uses Vocabulary.forget except [commands.run]
claim never uses Drafts.save except [commands.run]
claim never uses Drafts.erase except [commands.run]

// A draft is only read by the functions that privacy.stet's proof covers.
claim never uses Drafts.line_for except [Feed.next_update, Feed.has_news]

data Options is cli.Cli {
  listen: net.Address,     // where devices connect
  family: cli.File,        // a line for each member: a name, 0 (relative) or 1 (child), and a token
  data: cli.File?,         // the folder that holds the chat (data by default)
  certificate: cli.File?,  // a certificate chain in PEM, if devices have to connect with TLS
  key: cli.File?,          // that certificate's private key
}

fn load_identity(options: Options) -> tls.Identity? {
  match (options.certificate, options.key) {
    (some(certificate), some(key)) => config.load_identity(certificate.path(), key.path())
    (none, none) => none
    else => fail cli.invalid("family-chat", "--certificate and --key go together")
  }
}

fn run_listener(address: net.Address, members: Family, identity: tls.Identity?) {
  has_listened = listener.serve(
    address.host,
    address.port,
    talk.options,
    port => Console.line("listening on {address.line_with_port(port)}"),
    connection => {
      if identity is some(ours) {
        connection.start_tls(socket => Tls.accept(socket, ours, [], none) is :secured)
      }

      talk.handle_connection(edit connection, members)
    },
    closing.send_goodbye,
  )
  if not has_listened { tasks.quit(1) }
}

// The exit code is 2 for a bad setting, 3 if the data is in use, 4 if it's damaged, and 1 for any
// other failure.
fn main() {
  system.private_file_modes()  // so that this machine's other users can't read what it saves
  options = cli.read<Options>("family-chat")
  members = family.load(options.family.path())
  identity = load_identity(options)
  data: Path = options.data?.path() else "data"
  with saved_state.Store = saved_state_disk.open_in(database, data),
      TableFiles = DataFolder { path: data },
      Attention = LastSeen(),
      Roster = Connections() {
    database.upkeep().run(() => run_listener(options.listen, members, identity))
  }
}

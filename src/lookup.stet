// Looks up the message that a command names, before the command's change begins. Every other change
// waits for that one, so a long search inside it would hold up urgent messages.
import server/store
import ./protocol { Command }
import ./state { database }
import ./terms { MessageId, Name }

// Other connections are served between one batch of a search and the next.
const max_batch_size = 500

// `position` is where the message that a child claims is on their screen, if it's there.
pub data Lookup { position: Int? = none }

pub fn look_up(sender: Name, command: Command) -> Lookup {
  :child(:claim_turn(some(id))) = command else return Lookup {}
  Lookup { position: find_on_screen(sender, id) }
}

// Starts with the newest, which a child is likeliest to answer. An index would add to each urgent
// message's change, which has to fit in the reserve of a full disk.
fn find_on_screen(child: Name, id: MessageId) -> Int? {
  var last = store.read_state(database.state(), state => state.screens.last_position(child))
  while last > 0 {
    batch = (max(last - max_batch_size + 1, 1), last)
    found =
      store.read_state(database.state(), state => state.screens.find(child, id, batch.0, batch.1))
    if found is not none { return found }
    last = batch.0 - 1
  }

  none
}

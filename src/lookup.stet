// Looks up the message that a command refers to, before the command's change begins. Inside it, a
// long search would hold up every other change, and a damaged row would end the connection.
import server/store
import ./damage { is_damaged, read_unless_damaged }
import ./protocol { Command }
import ./state { State, database }
import ./terms { MessageId, Name }

// Other connections are served between one batch of a search and the next.
const max_batch_size = 500

pub data Lookup {
  damaged: MessageId? = none,  // its id, if it or its place on the screen can't be read
  position: Int? = none,  // where it is on the screen of the child who claims it, if it's there
}

pub fn look_up(sender: Name, command: Command) -> Lookup {
  chat = database.state()
  found = search(chat, sender, command)
  if found.damaged is none { return found }
  damage.confirm(() => search(chat, sender, command))
}

fn search(chat: Frozen<State>, sender: Name, command: Command) -> Lookup {
  id = referred_to(chat, sender, command) else return Lookup {}
  if is_damaged(chat, id) { return Lookup { damaged: id } }
  if command is not :child(:claim_turn(_)) { return Lookup {} }
  (exists, last) =
    store.read_state(chat, state => (state.messages.has(id), state.screens.last_position(sender)))
  if not exists or chat.screens.held.has((sender, id)) { return Lookup {} }
  find_on_screen(chat, sender, id, last)
}

fn referred_to(state: State, sender: Name, command: Command) -> MessageId? {
  match command {
    :relative(:reply(id, _)) => id
    :relative(:show(pictures) | :alert(pictures)) => pictures.answers
    :child(:claim_turn(answers)) => answers
    :child(:send(_) | :share(_)) => state.screens.turns.get(sender)?.answers
    else => none
  }
}

// Halves a range that's too long or has damage in it. A screen is only roughly in order of id, so
// that just says which half to try first. An index would add to each urgent message's change, which
// has to fit in the reserve of a full disk.
fn find_on_screen(chat: Frozen<State>, child: Name, id: MessageId, screen_size: Int) -> Lookup {
  var ranges: List<(Int, Int)> = [(1, screen_size)], found = Lookup {}
  while ranges.pop() is some((first, last)) {
    if last - first < max_batch_size {
      match read_unless_damaged(chat, state => state.screens.find(child, id, first, last)) {
        some(some(position)) => return Lookup { position }
        some(none) => continue
        none if first >= last => {
          found.damaged = id
          continue
        }
        none => {}
      }
    }

    middle = (first + last) / 2
    older = (first, middle)
    newer = (middle + 1, last)
    at_middle = read_unless_damaged(chat, state => state.screens.shown.get((child, middle)))
    is_likely_older = at_middle is some(some(other)) and Int(id) <= Int(other)
    ranges.extend(if is_likely_older { [newer, older] } else { [older, newer] })
  }

  found
}

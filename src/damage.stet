// Gets past saved rows that are damaged. Code that reads such a row is stopped where it is, so it
// has to be told beforehand which ones to leave alone.
import error
import server/marks
import server/store
import ./state { State }
import ./table_files { TableFiles }
import ./terms { MessageId }

// What mustn't be read: these messages, and whatever is at these positions of the reader's feed.
// An empty one means that nothing is known to be damaged.
pub data Damage { messages: Set<MessageId> = Set(), positions: Set<Int> = Set() }

pub fn Damage.of_message(id: MessageId) -> Damage { Damage { messages: Set.of([id]) } }

// Tries `read` as if nothing were damaged. If damage stops it, `find` says what's in its way, and
// once that's confirmed, `read` is called again to go around it.
pub fn read_around<T: Owned>(
  read: fn(Damage) -> T fails error.Error,
  find: fn() -> Damage fails error.Error,
) -> T {
  read(Damage {}) catch error.Error { cause: :damaged, .. } { read(confirm(find)) }
}

// The store also reports damage when the disk has merely failed a read. So this runs `find` until
// it gives the same answer twice, and reads the store's files through in between. It fails for as
// long as the disk does, and isn't misled once that's back.
fn confirm(find: fn() -> Damage fails error.Error) -> Damage {
  var found = find()
  loop {
    if TableFiles.read_through() is not :readable { fail error.unavailable("the disk is failing") }
    again = find()
    if again == found { return found }
    found = again
  }
}

// Reads the chat, or returns none if what that needs seems to be damaged. That isn't confirmed.
pub fn try_read<T: Copy + Owned>(
  chat: Frozen<State>,
  read: pure fn(State) -> T fails error.Error allowing marks.Rows,
) -> T? {
  some(store.read_state(chat, read)) catch error.Error { cause: :damaged, .. } { none }
}

// Finds out which saved rows are damaged. Code that reads such a row is stopped where it is, so it
// has to be told beforehand which ones to leave alone.
import error
import server/marks
import server/store
import ./feed { Damage, Feed }
import ./state { State }
import ./table_files { TableFiles }
import ./terms { MessageId }

// Reads the chat, or returns none if the store says that what it needs is damaged. The store also
// says so of a read that the disk has merely failed, so only believe it by way of `confirm`.
pub fn read_unless_damaged<T: Copy + Owned>(
  chat: Frozen<State>,
  read: pure fn(State) -> T fails error.Error allowing marks.Rows,
) -> T? {
  some(store.read_state(chat, read)) catch error.Error { cause: :damaged, .. } { none }
}

pub fn is_damaged(chat: Frozen<State>, id: MessageId) -> Bool {
  read_unless_damaged(chat, state => state.messages.get(id) is not none) is none
}

// Returns what can't be read of all that the feed's next batch may need.
pub fn find_ahead_of(chat: Frozen<State>, feed: Feed) -> Damage {
  var found = Damage {}
  for position in feed.position + 1..=store.read_state(chat, state => feed.batch_limit(state)) {
    answers = read_unless_damaged(chat, state => {
      state.messages.get(feed.message_at(state.screens, position))?.answers
    }) else {
      found.positions.add(position)
      continue
    }

    if answers is some(id) and not found.quotes.has(id) and is_damaged(chat, id) {
      found.quotes.add(id)
    }
  }

  found
}

// Runs a search that has met damage until it gives the same answer twice, and reads the store's
// files through in between. So this fails while the disk does, and isn't misled once it's back.
pub fn confirm<T: Equal + Owned>(search: fn() -> T fails error.Error) -> T {
  var found = search()
  loop {
    if TableFiles.read_through() is not :readable { fail error.unavailable("the disk is failing") }

    again = search()
    if again == found { return found }
    found = again
  }
}

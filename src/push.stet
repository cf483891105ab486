// Writes to a device that has signed in. It's only ever pushed what's on disk.
import server/listener
import server/store
import ./damage { Damage }
import ./feed { Feed, Update }
import ./listing { Listing }
import ./roster
import ./state { State, database }
import ./terms { Name }

pub fn reply(edit connection: listener.Connection, entry: roster.Entry, lines: Str) {
  entry.limit_write(() => connection.send("{lines}\n"))
}

// Sends the next batch of a list, and returns what's left of it.
pub fn words(
  edit connection: listener.Connection,
  entry: roster.Entry,
  unsent: Listing,
) -> Listing? {
  batch = store.read_state(database.state(), state => unsent.next_batch(state.vocabulary))
  reply(edit connection, entry, batch.lines.join("\n"))
  batch.rest
}

// Sends the feed's next update, and moves the feed past it.
pub fn news(
  edit connection: listener.Connection,
  entry: roster.Entry,
  edit feed: Feed,
  children: Set<Name>,
) {
  claim feed.member == old feed.member

  chat = database.state()
  update = damage.read_around(
    known => store.read_state(chat, state => feed.next_update(state, children, known)),
    () => damage_ahead(chat, feed),
  )

  entry.limit_write(() => send_update(edit connection, update))
  feed.position = update.position
  feed.status = update.status
}

// What can't be read, of all that the feed's next batch may need.
fn damage_ahead(chat: Frozen<State>, feed: Feed) -> Damage {
  var found = Damage {}
  for position in feed.position + 1..=store.read_state(chat, state => feed.batch_limit(state)) {
    answers = damage.try_read(chat, state => {
      state.messages.get(feed.message_at(state.screens, position))?.answers
    }) else {
      found.positions.add(position)
      continue
    }

    if answers is some(id)
        and not found.messages.has(id)
        and damage.try_read(chat, state => state.messages.get(id) is not none) is none {
      found.messages.add(id)
    }
  }

  found
}

fn send_update(edit connection: listener.Connection, update: Update) {
  for delivery in update.deliveries {
    if delivery.quote is some(quote) { connection.send("{quote}\n") }
    connection.send("{delivery.line}\n")
  }

  for line in update.status_changes { connection.send("{line}\n") }

  // Otherwise an urgent message could sit in the buffer while a run of commands is saved.
  connection.flush()
}

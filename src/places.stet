// Proves that a held message at place N is the Nth to be released. `commands.run` and the timer
// claim that each change releases one of a child's messages, delivers one or leaves them alone.
// Here the first moves every held message up by one place, and the others move none.
import ./screens { Held, Screens }
import ./state { State }
import ./terms { MessageId, Name }

pub type Rows = SpecMap<(Name, MessageId), Held>

pub spec fn held_through(screens: Screens, child: Name, id: MessageId) -> Rows {
  opaque

  claim every key: (Name, MessageId) {
    result.has(key) == (key.0 == child and screens.is_held(child, key.1) and Int(key.1) <= Int(id))
  }

  screens.held.contents().filter((key, _) => key.0 == child and Int(key.1) <= Int(id))
}

pub spec fn place_of(screens: Screens, child: Name, id: MessageId) -> Int {
  held_through(screens, child, id).size()
}

pub proof fn release_moves_each_up(was: Screens, now: Screens, child: Name, id: MessageId) {
  require was.is_held(child, id), now.has_released_one(was, child)
  claim if place_of(was, child, id) == 1 {
    now.last_shown(child) == some(id)
  } else {
    now.is_held(child, id) and place_of(now, child, id) == place_of(was, child, id) - 1
  }

  released = now.last_shown(child) else return
  same_keys_same_size(
    held_through(was, child, id).without((child, released)),
    held_through(now, child, id),
  )
  if released == id { same_keys_same_size(held_through(now, child, id), SpecMap()) }
}

pub proof fn nothing_else_moves_any(was: State, now: State, child: Name, id: MessageId) {
  require was.is_valid(), was.screens.is_held(child, id)
  require now.screens.has_left_alone(was.screens, child)
    or (now.has_posted_one(was)
      and now.messages.row(now.newest_id()) is some(message)
      and now.screens.has_delivered(was.screens, child, now.newest_id(), message))
  claim now.screens.is_held(child, id)
  claim place_of(now.screens, child, id) == place_of(was.screens, child, id)

  same_keys_same_size(held_through(was.screens, child, id), held_through(now.screens, child, id))
}

pub proof fn same_keys_same_size(rows: Rows, others: Rows) {
  require every key: (Name, MessageId) { rows.has(key) == others.has(key) }
  claim rows.size() == others.size()
}

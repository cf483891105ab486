// The saved data, and the rules that every change to it has to follow.
import server/saved_state
import server/store
import ./damage { Damage }
import ./drafts { Drafts }
import ./messages { Message }
import ./screens { Screens }
import ./terms { MessageId, Name }
import ./vocabulary { Vocabulary }

pub type Messages = store.Table<MessageId, Message, store.OnDisk>

pub type State {
  pub readonly messages: Messages = store.Table(),
  pub screens: Screens = Screens(),
  pub drafts: Drafts = Drafts(),
  pub vocabulary: Vocabulary = Vocabulary(),
}

pub State is store.Tables

pub fn State.new() -> State { State {} }

pub const database = saved_state.Database<State>.new()

pub State is saved_state.Stored {
  // This runs after every change, and nothing is saved if a rule is broken.
  fn rules(before: State, after: State, edit tx: saved_state.Tx) {
    messages_are_fixed = after.messages.all_old_rows(before.messages, _ => false)
    kept_messages_are_fixed =
      tx.keeps_rule("a message is never changed or removed", messages_are_fixed)
    proved require kept_messages_are_fixed
    after.screens.check_rules(before.screens, edit tx)
    if not tx.skips_proof {
      proved require if before.is_valid() { after.is_valid() }
    }
  }
}

// What's true after any history of changes, starting from an empty chat.
pub spec fn State.is_valid(self) -> Bool {
  @has_no_gaps() and @holds_only_chatter() and @shows_each_once() and @keeps_chatter_in_order()
}

pub proof fn new_state_is_valid() { claim State {}.is_valid() }

// Messages and each screen's positions count up from 1, so a feed never skips one.
spec fn State.has_no_gaps(self) -> Bool {
  @screens.has_no_gaps() and every id: MessageId {
    (@messages.row(id) is not none) == (1 <= Int(id) <= @messages.count_in(:all))
  }
}

spec fn State.is_chatter_for(self, child: Name, id: MessageId) -> Bool {
  @messages.row(id) is some(message) and screens.is_chatter(message, child)
}

// An urgent message is never held, and whatever is held or shown is a real message.
spec fn State.holds_only_chatter(self) -> Bool {
  every child: Name {
    (every id: MessageId {
      if @screens.is_held(child, id) { @is_chatter_for(child, id) }
    })
      and every position: Int {
        if @screens.shown.row((child, position)) is some(id) { @messages.row(id) is not none }
      }
  }
}

// No message is on a screen twice, or is both on it and still held from it.
spec fn State.shows_each_once(self) -> Bool {
  every child: Name {
    every position: Int {
      if @screens.shown.row((child, position)) is some(id) {
        not @screens.is_held(child, id) and every other: Int {
          other == position or @screens.shown.row((child, other)) != some(id)
        }
      }
    }
  }
}

// Chatter on a screen was sent before whatever is further down that screen, or is still held.
spec fn State.keeps_chatter_in_order(self) -> Bool {
  every child: Name {
    every position: Int {
      if @screens.shown.row((child, position)) is some(id) and @is_chatter_for(child, id) {
        (every held: MessageId {
          if @screens.is_held(child, held) { Int(id) < Int(held) }
        })
          and every later: Int {
            if later > position and @screens.shown.row((child, later)) is some(other) {
              Int(id) < Int(other)
            }
          }
      }
    }
  }
}

pub spec fn State.newest_id(self) -> MessageId {
  MessageId(min(@messages.count_in(:all), Int.max_value()))
}

// The conversation has gained one message, and is otherwise as it was.
pub spec fn State.has_posted_one(self, was: State) -> Bool {
  @messages.count_in(:all) == was.messages.count_in(:all) + 1
    and @messages.differs_only_at(was.messages, @newest_id())
}

spec fn State.is_for(self, child: Name, message: Message, damage: Damage) -> Bool {
  (message.body is :borrowed(owner, _) and owner == child)
    or (message.answers is some(id)
      and not damage.messages.has(id)
      and @messages.row(id) is some(answered)
      and answered.author == child)
}

// Adds a message to the conversation, and puts it on each child's screen or holds it for them.
pub fn State.post(edit self, children: Set<Name>, take message: Message, damage: Damage) {
  claim if (old self).is_valid() { @is_valid() }
  claim @has_posted_one(old self) and @messages.row(@newest_id()) == some(message)
  claim identical(@screens.turns, old @screens.turns)
  claim identical(@screens.paces, old @screens.paces)
  claim every child: Name {
    if children.has(child) {
      @screens.has_delivered(old @screens, child, @newest_id(), message)
    } else {
      @screens.has_left_alone(old @screens, child)
    }
  }

  // Where it's held, it counts as waiting just if it's for that child.
  claim every child: Name {
    if (old self).is_valid() and @screens.is_held(child, @newest_id()) {
      @screens.is_waiting(child, @newest_id()) == (old self).is_for(child, message, damage)
    }
  }

  id = MessageId(@messages.size() + 1)
  answered = @author_answered_by(message, damage)
  for child in children {
    // The children that are done have the message, and the others' screens are as they were.
    invariant every other: Name {
      if children.has(other) and not _rest.has(other) {
        @screens.has_delivered(old @screens, other, id, message)
      } else {
        @screens.has_left_alone(old @screens, other)
      }
    }

    invariant every other: Name {
      if @screens.is_held(other, id) and not (old @screens).is_held(other, id) {
        @screens.is_waiting(other, id) == (old self).is_for(other, message, damage)
      }
    }

    @screens.deliver(child, id, message, answered == child or message.borrows_from(child))
  }

  @messages.insert(id, message)
}

// A damaged message's author can't be known, so an answer to it isn't for them.
fn State.author_answered_by(self, message: Message, damage: Damage) -> Name? {
  id = try message.answers
  if damage.messages.has(id) { return none }
  @messages.get(id)?.author
}

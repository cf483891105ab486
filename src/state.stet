// The saved data, and the rules that every change to it has to follow.
import server/saved_state
import server/store
import ./drafts { Drafts }
import ./messages { Message }
import ./screens { Screens }
import ./terms { MessageId, Name }
import ./vocabulary { Vocabulary }

pub type Messages = store.Table<MessageId, Message, store.OnDisk>

pub type State {
  pub readonly messages: Messages = store.Table(),
  pub screens: Screens = Screens(),
  pub drafts: Drafts = Drafts(),
  pub vocabulary: Vocabulary = Vocabulary(),
}

pub State is store.Tables

pub const database = saved_state.Database<State>.new()

pub State is saved_state.Stored {
  // This runs after every change, and nothing is saved if a rule is broken.
  fn rules(before: State, after: State, edit tx: saved_state.Tx) {
    messages_are_fixed = after.messages.all_old_rows(before.messages, _ => false)
    tx.guard_rule("a message is never changed or removed", messages_are_fixed)
    after.screens.check_rules(before.screens, edit tx)
  }
}

pub spec fn State.newest_id(self) -> MessageId {
  MessageId(min(@messages.count_in(:all), Int.max_value()))
}

// The conversation has gained one message, and is otherwise as it was.
pub spec fn State.has_posted_one(self, was: State) -> Bool {
  @messages.count_in(:all) == was.messages.count_in(:all) + 1
    and @messages.differs_only_at(was.messages, @newest_id())
}

// Adds a message to the conversation, and puts it on each child's screen or holds it for them.
pub fn State.post(edit self, children: Set<Name>, take message: Message) {
  claim @has_posted_one(old self) and @messages.row(@newest_id()) == some(message)
  claim identical(@screens.turns, old @screens.turns)
  claim identical(@screens.paces, old @screens.paces)
  claim every child: Name {
    if children.has(child) {
      @screens.has_delivered(old @screens, child, @newest_id(), message)
    } else {
      @screens.has_left_alone(old @screens, child)
    }
  }

  claim every child in children {
    @screens.has_added(old @screens, child, @newest_id())
      or (message.kind is not :urgent and @screens.is_held(child, @newest_id()))
  }

  claim every child: Name {
    if message.kind is not :urgent and message.author != child and (old @screens).has_turn(child) {
      @screens.has_stayed_still(old @screens, child)
    }
  }

  id = MessageId(@messages.size() + 1)
  for child in children {
    // The children that are done have the message, and the others' screens are as they were.
    invariant every other: Name {
      if children.has(other) and not _rest.has(other) {
        @screens.has_delivered(old @screens, other, id, message)
      } else {
        @screens.has_left_alone(old @screens, other)
      }
    }

    @screens.deliver(child, id, message)
  }

  @messages.insert(id, message)
}

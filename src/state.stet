// The saved data, and the rules that every change to it has to follow.
import server/saved_state
import server/store
import ./drafts { Drafts }
import ./messages { Message }
import ./screens { Screens }
import ./terms { MessageId, Name }
import ./vocabulary { Vocabulary }

pub type State {
  pub readonly messages: store.Table<MessageId, Message, store.OnDisk> = store.Table(),
  pub screens: Screens = Screens(),
  pub drafts: Drafts = Drafts(),
  pub vocabulary: Vocabulary = Vocabulary(),
}

pub State is store.Tables

pub const database = saved_state.Database<State>.new()

pub State is saved_state.Stored {
  // This runs after every change, and nothing is saved if a rule is broken.
  fn rules(before: State, after: State, edit tx: saved_state.Tx) {
    messages_are_fixed = after.messages.all_old_rows(before.messages, _ => false)
    tx.guard_rule("a message is never changed or removed", messages_are_fixed)
    after.screens.check_rules(before.screens, edit tx)
  }
}

// Adds a message to the conversation, and puts it on each child's screen or holds it for them.
pub fn State.post(edit self, children: Set<Name>, take message: Message) {
  id = MessageId(@messages.size() + 1)
  for child in children { @screens.deliver(child, id, message) }
  @messages.insert(id, message)
}

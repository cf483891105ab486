// Each child's place in the conversation.
import server/store
import ./terms { MessageId, Name }

// A turn lasts until the child ends it. `answers` is none if they're starting a new topic.
pub data Turn { answers: MessageId? }

pub type Screens { pub readonly turns: store.Table<Name, Turn> = store.Table() }

pub Screens is store.Tables

pub fn Screens.new() -> Screens { Screens {} }

pub fn Screens.claim_turn(edit self, child: Name, turn: Turn) { @turns.put(child, turn) }

pub fn Screens.end_turn(edit self, child: Name) { @turns.remove(child) }

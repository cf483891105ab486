// Carries out a member's commands. Each one edits a copy of the State, which is discarded if the
// command is refused.
import ./family { Member }
import ./messages { Body, Kind, Message }
import ./protocol { ChildCommand, Command, RelativeCommand }
import ./refusal { Refusal }
import ./screens { Turn }
import ./state { State }
import ./terms { MessageId, Name, Sentence }

// Who sent a command and when, and the children that any message has to reach.
pub data Context { sender: Member, now: Moment, children: Set<Name> }

pub fn run(edit state: State, context: Context, command: Command) {
  match (context.sender.is_child, command) {
    (true, :child(action)) => run_for_child(edit state, context, action)
    (false, :relative(action)) => run_for_relative(edit state, context, action)
    (true, :relative(_)) | (false, :child(_)) => fail Refusal.wrong_role
  }
}

fn run_for_relative(edit state: State, context: Context, command: RelativeCommand) {
  match command {
    :say(text) => post(edit state, context, :message, none, :text(text))
    :urgent(text) => post(edit state, context, :urgent, none, :text(text))
  }
}

fn run_for_child(edit state: State, context: Context, command: ChildCommand) {
  child = context.sender.name
  match command {
    :define(symbol, word) => state.vocabulary.define(child, symbol, word)
    :forget(symbol) => state.vocabulary.forget(child, symbol)
    :claim_turn(answers) => {
      if answers is some(id) and not can_answer(state, child, id) { fail Refusal.unknown_message }
      state.screens.claim_turn(child, Turn { answers })
    }
    :pass => state.screens.end_turn(child)
    :next => if state.screens.release(child) is none { fail Refusal.nothing_held }
    :set_pace(pace) => state.screens.set_pace(child, pace)
    :save_draft(sentence) => state.drafts.save(child, sentence)
    :erase_draft => state.drafts.erase(child)
    :share(sentence) => post_sentence(edit state, context, :unfinished, sentence)
    :send(sentence) => {
      post_sentence(edit state, context, :message, sentence)
      state.drafts.erase(child)
      state.screens.end_turn(child)
    }
    :urgent(sentence) => post_sentence(edit state, context, :urgent, sentence)
  }
}

fn can_answer(state: State, child: Name, id: MessageId) -> Bool {
  state.messages.has(id) and not state.screens.held.has((child, id))
}

// An urgent message interrupts the child's turn, so it isn't the answer that the turn is for.
fn post_sentence(edit state: State, context: Context, kind: Kind, sentence: Sentence) {
  child = context.sender.name
  answers = if kind is :urgent { none } else { state.screens.turns.get(child)?.answers }
  post(edit state, context, kind, answers, :signs(state.vocabulary.signs(child, sentence)))
}

fn post(edit state: State, context: Context, kind: Kind, answers: MessageId?, body: Body) {
  message = Message { kind, author: context.sender.name, sent_at: context.now, answers, body }
  state.post(context.children, message)
}

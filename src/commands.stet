// Carries out a member's commands. Each one edits a copy of the State, which is discarded if the
// command is refused.
import ./family { Member }
import ./messages { Body, Message }
import ./protocol { ChildCommand, Command, RelativeCommand }
import ./refusal { Refusal }
import ./screens { Turn }
import ./state { State }
import ./terms { MessageId, Name }

// Who sent a command and when, and the children that any message has to reach.
pub data Context { sender: Member, now: Moment, children: Set<Name> }

pub fn run(edit state: State, context: Context, command: Command) {
  match (context.sender.is_child, command) {
    (true, :child(action)) => run_for_child(edit state, context, action)
    (false, :relative(action)) => run_for_relative(edit state, context, action)
    (true, :relative(_)) | (false, :child(_)) => fail Refusal.wrong_role
  }
}

fn run_for_relative(edit state: State, context: Context, command: RelativeCommand) {
  match command {
    :say(text) => post(edit state, context, :text(text))
  }
}

fn run_for_child(edit state: State, context: Context, command: ChildCommand) {
  child = context.sender.name
  match command {
    :define(symbol, word) => state.vocabulary.define(child, symbol, word)
    :forget(symbol) => state.vocabulary.forget(child, symbol)
    :claim_turn(answers) => {
      if answers is some(id) and not can_answer(state, child, id) { fail Refusal.unknown_message }
      state.screens.claim_turn(child, Turn { answers })
    }
    :pass => state.screens.end_turn(child)
    :next => if state.screens.release(child) is none { fail Refusal.nothing_held }
    :send(sentence) => {
      post(edit state, context, :signs(state.vocabulary.signs(child, sentence)))
      state.screens.end_turn(child)
    }
  }
}

fn can_answer(state: State, child: Name, id: MessageId) -> Bool {
  state.messages.has(id) and not state.screens.held.has((child, id))
}

fn post(edit state: State, context: Context, body: Body) {
  author = context.sender.name
  answers = state.screens.turns.get(author)?.answers
  state.post(context.children, Message { author, sent_at: context.now, answers, body })
}

// Carries out a member's commands. Each one edits a copy of the State, which is discarded if the
// command is refused.
import ./family { Member }
import ./messages { Message }
import ./protocol { ChildCommand, Command, RelativeCommand }
import ./refusal { Refusal }
import ./screens { Turn }
import ./state { State }
import ./terms { Name }

pub fn run(edit state: State, member: Member, command: Command, now: Moment) {
  match (member.is_child, command) {
    (true, :child(action)) => run_for_child(edit state, member.name, action, now)
    (false, :relative(action)) => run_for_relative(edit state, member.name, action, now)
    (true, :relative(_)) | (false, :child(_)) => fail Refusal.wrong_role
  }
}

fn run_for_relative(edit state: State, author: Name, command: RelativeCommand, now: Moment) {
  match command {
    :say(text) => state.post(Message { author, sent_at: now, body: :text(text) })
  }
}

fn run_for_child(edit state: State, child: Name, command: ChildCommand, now: Moment) {
  match command {
    :define(symbol, word) => state.vocabulary.define(child, symbol, word)
    :forget(symbol) => state.vocabulary.forget(child, symbol)
    :claim_turn(answers) => {
      if answers is some(id) and not state.messages.has(id) { fail Refusal.unknown_message }
      state.screens.claim_turn(child, Turn { answers })
    }
    :pass => state.screens.end_turn(child)
    :send(sentence) => {
      answers = state.screens.turns.get(child)?.answers
      signs = state.vocabulary.signs(child, sentence)
      state.post(Message { author: child, sent_at: now, answers, body: :signs(signs) })
      state.screens.end_turn(child)
    }
  }
}

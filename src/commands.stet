// Carries out a member's commands. Each one edits a copy of the State, which is discarded if the
// command is refused.
import ./family { Member }
import ./messages { Message }
import ./protocol { Command }
import ./state { State }

pub fn run(edit state: State, member: Member, command: Command, now: Moment) {
  match command {
    :say(text) => state.post(Message { author: member.name, sent_at: now, text })
  }
}

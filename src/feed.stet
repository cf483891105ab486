// Works out what to push to a device, by comparing the saved State with what it has been sent. So
// there's no outbox to overflow, and a device that was away catches up the way a live one keeps up.
import ./family { Member }
import ./messages { View }
import ./state { State }
import ./terms { MessageId, Name }

const max_batch_size = 50

// What one connection has been sent: the messages through `position`, and the lines in `status`.
pub data Feed { member: Member, view: View, position: Size, status: List<Text> = [] }

// The lines to push, and the Feed as it is once they've been sent.
pub data Update { lines: List<Text>, feed: Feed }

// A relative is sent every message in order, and a child is sent what's on their screen.
pub fn Feed.last_position(self, state: State) -> Int {
  if @member.is_child { state.screens.last_position(@member.name) } else { state.messages.size() }
}

fn Feed.message_at(self, state: State, position: Int) -> MessageId {
  if not @member.is_child { return MessageId(position) }
  state.screens.shown.get((@member.name, position)) else panic("a screen has no gaps")
}

pub fn Feed.has_news(self, state: State, children: Set<Name>) -> Bool {
  @position < @last_position(state) or @status != current_status(state, @member, children)
}

pub fn Feed.next_update(self, state: State, children: Set<Name>) -> Update {
  last = @last_position(state)
  end = min(last, @position + max_batch_size)
  var lines = List<Text>()
  for position in @position + 1..=end {
    id = @message_at(state, position)
    message = state.messages.get(id) else panic("messages are numbered without gaps")
    lines.push(message.line(position, id, @view))
  }

  // The status waits for the messages, so that `ready` means that the device has them all.
  status = if end == last { current_status(state, @member, children) } else { @status }
  lines.append(status.filter(line => not @status.has(line)))
  Update { lines, feed: Feed { ..self, position: end, status } }
}

// Each line says how one thing stands now, and is sent again whenever it changes.
fn current_status(state: State, reader: Member, children: Set<Name>) -> List<Text> {
  if not reader.is_child { return family_status(state, children) + ["ready"] }

  // A child who has the turn isn't distracted by a growing count, or by anyone else's turn.
  is_composing = state.screens.turns.has(reader.name)
  turns = if is_composing {
    [turn_line(state, reader.name)]
  } else {
    family_status(state, children)
  }

  pace = if state.screens.paces.get(reader.name) is some(seconds) { "{seconds}" } else { "tap" }
  turns + ["pace {pace}", state.drafts.line_for(reader.name), "ready"]
}

fn family_status(state: State, children: Set<Name>) -> List<Text> {
  var lines = List<Text>()
  for child in children {
    lines.push(turn_line(state, child))
    lines.push("held {child} {state.screens.held_count(child)}")
  }

  lines
}

fn turn_line(state: State, child: Name) -> Text {
  turn = state.screens.turns.get(child) else return "turn {child} none"
  if turn.answers is some(id) { "turn {child} {Int(id)}" } else { "turn {child} new" }
}

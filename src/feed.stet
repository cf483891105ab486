// Works out what to push to a device, by comparing the saved State with what it has been sent. So
// there's no outbox to overflow, and a device that was away catches up the way a live one keeps up.
import ./family { Member }
import ./messages { View }
import ./screens { Screens }
import ./state { Messages, State }
import ./terms { MessageId, Name, Sentence }

const max_batch_size = 50

// What one connection has been sent: the messages through `position`, and the lines in `status`.
pub data Feed { member: Member, view: View, position: Size, status: List<Text> = [] }

// The lines to push, and the Feed as it is once they've been sent.
pub data Update { lines: List<Text>, feed: Feed }

pub fn Feed.has_news(self, state: State, children: Set<Name>) -> Bool {
  @position < @last_position(state) or @status != current_status(state, @member, children)
}

pub fn Feed.next_update(self, state: State, children: Set<Name>) -> Update {
  last = @last_position(state)
  end = min(last, @position + max_batch_size)
  lines = @message_lines(state.messages, state.screens, end)

  // The status waits for the messages, so that `ready` means that the device has them all.
  status = if end == last { current_status(state, @member, children) } else { @status }
  Update {
    lines: lines + changed_lines(@status, status),
    feed: Feed { ..self, position: end, status },
  }
}

// What a device is pushed doesn't depend on anyone else's draft, or on whether they have one.
// This function is only here for its claim.
pub fn keeps_drafts_private(
  edit state: State,
  feed: Feed,
  children: Set<Name>,
  child: Name,
  draft: Sentence,
) -> Bool {
  claim result

  if feed.member.name == child { return true }
  before = feed.next_update(state, children)
  state.drafts.save(child, draft)
  after = feed.next_update(state, children)
  prove after.feed.position == before.feed.position
  prove after.feed.status == before.feed.status
  after == before
}

// ## Messages

// A relative is sent every message in order, and a child is sent what's on their screen.
pub fn Feed.last_position(self, state: State) -> Int {
  if @member.is_child { state.screens.last_position(@member.name) } else { state.messages.size() }
}

fn Feed.message_at(self, screens: Screens, position: Int) -> MessageId {
  if not @member.is_child { return MessageId(position) }
  screens.shown.get((@member.name, position)) else panic("a screen has no gaps")
}

spec fn Feed.is_line_at(
  self,
  messages: Messages,
  screens: Screens,
  position: Int,
  line: Text,
) -> Bool {
  if position < 1 or position > Int.max_value() { return false }
  expected = if @member.is_child {
    screens.shown.row((@member.name, position))
  } else {
    some(MessageId(position))
  }

  expected is some(id)
    and messages.row(id) is some(message)
    and line == message.line(position, id, @view)
}

fn Feed.message_lines(self, messages: Messages, screens: Screens, end: Int) -> List<Text> {
  require @position <= end

  // The device gets the message at each position, in order, and nothing else.
  claim result.size == end - @position
  claim every i, line in result { @is_line_at(messages, screens, @position + i + 1, line) }

  var lines = List<Text>()
  for done in 0..end - @position {
    position = @position + done + 1
    id = @message_at(screens, position)
    message = messages.get(id) else panic("messages are numbered without gaps")
    lines.push(message.line(position, id, @view))
  }

  lines
}

// ## Status

// Each line says how one thing stands now, and is sent again whenever it changes.
fn current_status(state: State, reader: Member, children: Set<Name>) -> List<Text> {
  if not reader.is_child { return family_status(state.screens, children) + ["ready"] }
  child_status(state.screens, reader.name, children) + [state.drafts.line_for(reader.name), "ready"]
}

fn changed_lines(sent: [Text], status: [Text]) -> List<Text> {
  status.filter(line => not sent.has(line))
}

fn child_status(screens: Screens, child: Name, children: Set<Name>) -> List<Text> {
  pace = if screens.paces.get(child) is some(seconds) { "pace {seconds}" } else { "pace tap" }

  // A child who has the turn isn't distracted by a growing count, or by anyone else's turn.
  if screens.turns.has(child) { return [turn_line(screens, child), pace] }
  family_status(screens, children) + [pace]
}

fn family_status(screens: Screens, children: Set<Name>) -> List<Text> {
  var lines = List<Text>()
  for child in children {
    lines.push(turn_line(screens, child))
    lines.push("held {child} {screens.held_count(child)}")
  }

  lines
}

fn turn_line(screens: Screens, child: Name) -> Text {
  turn = screens.turns.get(child) else return "turn {child} none"
  if turn.answers is some(id) { "turn {child} {Int(id)}" } else { "turn {child} new" }
}

// Works out what to push to a device, by comparing the saved State with what it has been sent. So
// there's no outbox to overflow, and a device that was away catches up the way a live one keeps up.
import ./damage { Damage }
import ./family { Member }
import ./messages { Message, View }
import ./screens { Screens, Turn, Waiting }
import ./state { Messages, State }
import ./terms { MessageId, Name }

// A batch ends once it has this many lines. Quotes count, since one can be as long as a message.
const max_batch_size = 50

// What one connection has been sent: the messages through `position`, and the lines in `status`.
pub data Feed { member: Member, view: View, position: Size, status: List<Text> = [] }

// A message's line, and the quote that goes straight before it. They're never sent apart.
pub data Delivery { quote: Text?, line: Text }

// The messages and then the status lines to push, and the Feed's position and status after that.
pub data Update {
  deliveries: List<Delivery>,
  status_changes: List<Text>,
  position: Size,
  status: List<Text>,
}

pub fn Feed.has_news(self, state: State, children: Set<Name>) -> Bool {
  // A device that's missing a message is never left waiting.
  claim if @position < @message_count(state) { result }

  @position < @last_position(state) or @status != current_status(state, @member, children)
}

pub fn Feed.next_update(self, state: State, children: Set<Name>, damage: Damage) -> Update {
  // The position moves on by just the messages that are sent, and any other line is a status.
  claim result.position == @position + result.deliveries.size
  claim every i, delivery in result.deliveries {
    @is_delivery_at(state.messages, state.screens, damage, @position + i + 1, delivery)
  }

  claim every line in result.status_changes { is_status_line(line) }

  // A device that's behind gets closer, and is told nothing else, such as `ready`, until it has
  // caught up.
  claim result.position <= @message_count(state)
  claim if result.position < @message_count(state) {
    result.deliveries.size > 0 and result.status_changes.size == 0
  }

  // One that has caught up is told whose reply is coming and what's waiting, unless it has the turn
  // itself or knows.
  claim if result.position == @message_count(state)
      and not (@member.is_child and state.screens.has_turn(@member.name)) {
    every child in children {
      result.status.has(turn_line(state.screens, child))
        and result.status.has(waiting_line(state.screens, child))
    }
  }

  claim every line in result.status { @status.has(line) or result.status_changes.has(line) }

  last = @last_position(state)
  deliveries = @next_batch(state.messages, state.screens, damage, last)
  end = @position + deliveries.size

  // The status waits for the messages, so that `ready` means that the device has them all.
  status = if end == last { current_status(state, @member, children) } else { @status }
  Update { deliveries, status_changes: changed_lines(@status, status), position: end, status }
}

// ## Messages

// A relative is sent every message in order, and a child is sent what's on their screen.
pub fn Feed.last_position(self, state: State) -> Int {
  if @member.is_child { state.screens.last_position(@member.name) } else { state.messages.size() }
}

spec fn Feed.message_count(self, state: State) -> Int {
  if @member.is_child {
    state.screens.screen_size(@member.name)
  } else {
    state.messages.count_in(:all)
  }
}

// The furthest position that the next batch can reach.
pub fn Feed.batch_limit(self, state: State) -> Int {
  min(@position + max_batch_size, @last_position(state))
}

pub fn Feed.message_at(self, screens: Screens, position: Int) -> MessageId {
  if not @member.is_child { return MessageId(position) }
  screens.shown.get((@member.name, position)) else panic("a screen has no gaps")
}

spec fn Feed.id_at(self, screens: Screens, position: Int) -> MessageId? {
  if position < 1 or position > Int.max_value() { return none }
  if @member.is_child { screens.shown.row((@member.name, position)) } else { MessageId(position) }
}

// An answer has a quote of the message that it answers, unless that's damaged or held from this
// member.
spec fn Feed.quoted_id(self, screens: Screens, damage: Damage, message: Message) -> MessageId? {
  id = try message.answers
  if damage.messages.has(id) { return none }
  if @member.is_child and screens.is_held(@member.name, id) { none } else { id }
}

spec fn Feed.is_delivery_at(
  self,
  messages: Messages,
  screens: Screens,
  damage: Damage,
  position: Int,
  delivery: Delivery,
) -> Bool {
  opaque

  if position < 1 or position > Int.max_value() { return false }
  if damage.positions.has(position) {
    return delivery.line == "lost ".bytes + signed_decimal(position) and delivery.quote is none
  }

  @id_at(screens, position) is some(id)
    and messages.row(id) is some(message)
    and delivery.line == message.line(position, id, @view)
    and match @quoted_id(screens, damage, message) {
      none => delivery.quote is none
      some(quoted) => {
        messages.row(quoted) is some(answered)
          and delivery.quote is some(quote)
          and quote == answered.quote(quoted, @view)
      }
    }
}

// How many lines the device's next `count` messages take, with their quotes.
spec fn Feed.lines_for(
  self,
  messages: Messages,
  screens: Screens,
  damage: Damage,
  count: Int,
) -> Int {
  if count <= 0 { return 0 }
  has_quote = @id_at(screens, @position + count) is some(id)
    and not damage.positions.has(@position + count)
    and messages.row(id) is some(message)
    and @quoted_id(screens, damage, message) is not none
  @lines_for(messages, screens, damage, count - 1) + if has_quote { 2 } else { 1 }
}

fn Feed.next_batch(
  self,
  messages: Messages,
  screens: Screens,
  damage: Damage,
  last: Int,
) -> List<Delivery> {
  require @position <= last

  // The device gets the message at each position, in order, and nothing else.
  claim min(1, last - @position) <= result.size <= last - @position
  claim every i, delivery in result {
    @is_delivery_at(messages, screens, damage, @position + i + 1, delivery)
  }

  // The batch ends as soon as it's full, and no sooner. So its size can't depend on a draft.
  claim every count in 0..result.size {
    @lines_for(messages, screens, damage, count) < max_batch_size
  }

  claim @position + result.size == last
    or @lines_for(messages, screens, damage, result.size) >= max_batch_size

  var deliveries = List<Delivery>(), line_count = 0
  while @position + deliveries.size < last and line_count < max_batch_size {
    invariant line_count == @lines_for(messages, screens, damage, deliveries.size)

    delivery = @delivery_at(messages, screens, damage, @position + deliveries.size + 1)
    line_count += if delivery.quote is none { 1 } else { 2 }
    deliveries.push(delivery)
  }

  deliveries
}

fn Feed.delivery_at(
  self,
  messages: Messages,
  screens: Screens,
  damage: Damage,
  position: Int,
) -> Delivery {
  if damage.positions.has(position) { return Delivery { quote: none, line: "lost {position}" } }
  id = @message_at(screens, position)
  message = messages.get(id) else panic("messages are numbered without gaps")
  quote = @quote_for(messages, screens, damage, message)
  Delivery { quote, line: message.line(position, id, @view) }
}

fn Feed.quote_for(
  self,
  messages: Messages,
  screens: Screens,
  damage: Damage,
  answer: Message,
) -> Text? {
  id = try answer.answers
  if damage.messages.has(id) { return none }

  // An alert can overtake the message that it answers, and mustn't bring held chatter with it.
  if @member.is_child and screens.held.has((@member.name, id)) { return none }
  answered = messages.get(id) else panic("only a saved message can be answered")
  answered.quote(id, @view)
}

// ## Status

spec fn is_status_line(line: [u8]) -> Bool {
  line.starts_with("turn ")
    or line.starts_with("held ")
    or line.starts_with("waiting ")
    or line.starts_with("pace ")
    or line.starts_with("draft")
    or line == "ready"
}

// Each line says how one thing stands now, and is sent again whenever it changes.
fn current_status(state: State, reader: Member, children: Set<Name>) -> List<Text> {
  claim if not (reader.is_child and state.screens.has_turn(reader.name)) {
    every child in children {
      result.has(turn_line(state.screens, child)) and result.has(waiting_line(state.screens, child))
    }
  }

  claim every line in result { is_status_line(line) }

  if not reader.is_child { return family_status(state.screens, children) + ["ready"] }
  child_status(state.screens, reader.name, children) + [state.drafts.line_for(reader.name), "ready"]
}

fn changed_lines(sent: [Text], status: [Text]) -> List<Text> {
  claim every line in result { status.has(line) and not sent.has(line) }
  claim every line in status { sent.has(line) or result.has(line) }

  status.filter(line => not sent.has(line))
}

fn child_status(screens: Screens, child: Name, children: Set<Name>) -> List<Text> {
  claim every line in result { is_status_line(line) }

  pace = if screens.paces.get(child) is some(seconds) { "pace {seconds}" } else { "pace tap" }

  // A child who has the turn isn't distracted by a growing count, or by anyone else's turn.
  if screens.turns.has(child) { return [turn_line(screens, child), pace] }
  family_status(screens, children) + [pace]
}

fn family_status(screens: Screens, children: Set<Name>) -> List<Text> {
  claim every child in children { result.has(turn_line(screens, child)) }
  claim every child in children { result.has(waiting_line(screens, child)) }
  claim every line in result { is_status_line(line) }

  var lines = List<Text>()
  for child in children {
    lines.push(turn_line(screens, child))
    lines.push("held {child} {screens.held_count(child)}")
    lines.push(waiting_line(screens, child))
  }

  lines
}

fn turn_line(screens: Screens, child: Name) -> Text {
  claim result
    == "turn ".bytes + child + " " + match screens.turns.row(child) {
      none => "none".bytes
      some(Turn { answers: none }) => "new".bytes
      some(Turn { answers: some(id) }) => signed_decimal(Int(id))
    }

  turn = screens.turns.get(child) else return "turn {child} none"
  if turn.answers is some(id) { "turn {child} {Int(id)}" } else { "turn {child} new" }
}

fn waiting_line(screens: Screens, child: Name) -> Text {
  claim result
    == "waiting ".bytes + child + " " + match screens.waiting(child) {
      none => "none".bytes
      some(Waiting { count, place }) => signed_decimal(count) + " " + signed_decimal(place)
    }

  waiting = screens.waiting(child) else return "waiting {child} none"
  "waiting {child} {waiting.count} {waiting.place}"
}

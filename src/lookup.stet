// Looks up the message that a command refers to, before the command's change begins. Inside it, a
// long search would hold up every other change, and a damaged row would end the connection.
import error
import server/store
import ./damage { Damage }
import ./protocol { Command }
import ./state { State, database }
import ./terms { MessageId, Name }

// Other connections are served between one batch of a search and the next.
const max_batch_size = 500

// The damage that a command has to go around, which can only be to the message that it answers.
pub fn damage_to_answered(sender: Name, command: Command) -> Damage {
  chat = database.state()
  id = answered_id(chat, sender, command) else return Damage {}
  is_damaged = unless_damaged(id, () => has_message(chat, id)) is none
  if is_damaged { Damage.of_message(id) } else { Damage {} }
}

// For a `claim ID`, where that message is on the child's screen, if it's there and can be read.
pub fn claimed_position(child: Name, command: Command) -> Int? {
  :child(:claim_turn(some(id))) = command else return none
  chat = database.state()
  screen = Span {
    first: 1,
    last: store.read_state(chat, state => state.screens.last_position(child)),
  }

  try unless_damaged(id, () => {
    if not has_message(chat, id) or chat.screens.held.has((child, id)) { return none }
    find_on_screen(chat, child, id, screen)
  })
}

fn answered_id(state: State, sender: Name, command: Command) -> MessageId? {
  match command {
    :relative(:reply(id, _)) => id
    :relative(:show(pictures) | :alert(pictures)) => pictures.answers
    :child(:send(_) | :share(_)) => state.screens.turns.get(sender)?.answers
    else => none
  }
}

// This reads the whole message, so that it fails if that's damaged.
fn has_message(chat: Frozen<State>, id: MessageId) -> Bool {
  store.read_state(chat, state => state.messages.get(id) is not none)
}

// Runs a lookup of this message, or returns none if it's stopped by damage that's confirmed.
fn unless_damaged<T: Owned>(id: MessageId, look_up: concurrent fn() -> T fails error.Error) -> T? {
  damage.read_around(
    known => if known.messages.has(id) { none } else { some(look_up()) },
    () => {
      _ = look_up() catch error.Error { cause: :damaged, .. } { return Damage.of_message(id) }
      Damage {}
    },
  )
}

// ## Searching a screen

// The positions from `first` through `last`.
data Span { first: Int, last: Int }

type Outcome =
  | found(position: Int)
  | absent
  | needs_halving            // The span is longer than a batch, or some part of it is damaged.
  | unreadable(error.Error)  // It's a single position, and that's damaged.

// Only fails for damage if the message is at none of the positions that can be read. An index would
// save the search, but add to each urgent message's change, which has to fit in a full disk's
// reserve.
fn find_on_screen(chat: Frozen<State>, child: Name, id: MessageId, screen: Span) -> Int? {
  var unsearched: List<Span> = [screen], last_failure: error.Error? = none
  while unsearched.pop() is some(span) {
    match search_batch(chat, child, id, span) {
      :found(position) => return position
      :absent => continue
      :needs_halving => {
        (likelier, other) = halves(chat, child, id, span)
        unsearched.extend([other, likelier])
      }
      :unreadable(failure) => last_failure = failure
    }
  }

  if last_failure is some(failure) { fail failure }
  none
}

fn search_batch(chat: Frozen<State>, child: Name, id: MessageId, span: Span) -> Outcome {
  size = span.last - span.first + 1
  if size > max_batch_size { return :needs_halving }
  found = store.read_state(chat, state => {
    state.screens.find(child, id, span.first, span.last)
  }) catch failure {
    if failure.cause is not :damaged { fail failure }
    return if size > 1 { :needs_halving } else { :unreadable(failure) }
  }

  if found is some(position) { :found(position) } else { :absent }
}

// The half that's likelier to have the message, and then the other. A screen is only roughly in
// order of id, so it may be in either.
fn halves(chat: Frozen<State>, child: Name, id: MessageId, span: Span) -> (Span, Span) {
  middle = (span.first + span.last) / 2
  (older, newer) = (Span { ..span, last: middle }, Span { ..span, first: middle + 1 })
  is_likely_older = damage.try_read(chat, state => {
    state.screens.shown.get((child, middle)) is some(other) and Int(id) <= Int(other)
  }) else false

  if is_likely_older { (older, newer) } else { (newer, older) }
}

// Each child's place in the conversation: their turn, what's on their screen, and what's held back
// from it. Only this module can move a message onto a screen.
import server/saved_state
import server/store
import ./messages { Message }
import ./terms { MessageId, Name, Pace }

// A turn lasts until the child ends it. `answers` is none if they're starting a new topic.
pub data Turn { answers: MessageId? }

pub data Held {}

pub type Screens {
  pub readonly turns: store.Table<Name, Turn> = store.Table(),

  // A child who has no pace takes each held message with a tap.
  pub readonly paces: store.Table<Name, Pace> = store.Table(),

  // The keys sort a child's held messages in the order that they were sent.
  pub readonly held: store.Table<(Name, MessageId), Held> = store.Table(),

  // The message at each position of a child's screen, counting from 1.
  pub readonly shown: store.Table<(Name, Int), MessageId, store.OnDisk> = store.Table(),
}

pub Screens is store.Tables

pub fn Screens.new() -> Screens { Screens {} }

pub fn Screens.check_rules(self, before: Screens, edit tx: saved_state.Tx) {
  shown_is_fixed = @shown.all_old_rows(before.shown, _ => false)
  tx.guard_rule("what's on a screen is never changed or removed", shown_is_fixed)

  none_is_lost = @held.all_changes(before.held, ((child, id), _, row) => {
    if row is not none { return true }
    @shown.all().under(child).after((child, before.last_position(child))).values().has(id)
  })

  tx.guard_rule("a held message only leaves for the child's screen", none_is_lost)
}

// ## Terms for claims

pub spec fn Screens.has_turn(self, child: Name) -> Bool { @turns.row(child) is not none }

pub spec fn Screens.is_held(self, child: Name, id: MessageId) -> Bool {
  @held.row((child, id)) is not none
}

pub spec fn Screens.screen_size(self, child: Name) -> Int { @shown.count_in(:under(child)) }

pub spec fn Screens.last_shown(self, child: Name) -> MessageId? {
  position = @screen_size(child)
  if position <= Int.max_value() { @shown.row((child, position)) } else { none }
}

// The child's screen is one longer than it was, and ends with this message.
pub spec fn Screens.has_added(self, was: Screens, child: Name, id: MessageId) -> Bool {
  @screen_size(child) == was.screen_size(child) + 1 and @last_shown(child) == some(id)
}

pub spec fn Screens.has_stayed_still(self, was: Screens, child: Name) -> Bool {
  @screen_size(child) == was.screen_size(child) and @last_shown(child) == was.last_shown(child)
}

// ## Turns and paces

pub fn Screens.claim_turn(edit self, child: Name, turn: Turn) { @turns.put(child, turn) }

// What was held stays held, for the child to take at their own pace.
pub fn Screens.end_turn(edit self, child: Name) { @turns.remove(child) }

pub fn Screens.set_pace(edit self, child: Name, pace: Pace?) {
  if pace is some(seconds) { @paces.put(child, seconds) } else { @paces.remove(child) }
}

// ## Holding and releasing

pub fn Screens.held_count(self, child: Name) -> Int { @held.count_under(child) }

pub fn Screens.last_position(self, child: Name) -> Int { @shown.count_under(child) }

// New chatter also waits after the turn has ended, for as long as older chatter does.
fn Screens.must_hold(self, child: Name, message: Message) -> Bool {
  if message.kind is :urgent or message.author == child { return false }
  @turns.has(child) or @held_count(child) > 0
}

pub fn Screens.deliver(edit self, child: Name, id: MessageId, message: Message) {
  spec is_chatter = message.kind is not :urgent and message.author != child

  claim if message.kind is :urgent { @has_added(old self, child, id) }
  claim if is_chatter and (old self).has_turn(child) { identical(@shown, old @shown) }

  // Chatter never overtakes a message that's held, and no message is dropped.
  claim every earlier: MessageId {
    if is_chatter and (old self).is_held(child, earlier) { identical(@shown, old @shown) }
  }

  claim @is_held(child, id) or @has_added(old self, child, id)

  // Nobody's turn changes, and nor does anyone else's screen.
  claim identical(@turns, old @turns)
  claim every other: Name {
    other == child
      or (@has_stayed_still(old self, other)
        and @is_held(other, id) == (old self).is_held(other, id))
  }

  if @must_hold(child, message) { @held.insert((child, id), Held {}) } else { @show(child, id) }
}

// Moves the oldest held message to the screen and returns its id, or none if nothing is held.
pub fn Screens.release(edit self, child: Name) -> MessageId? {
  claim if result is some(id) {
    (old self).is_held(child, id) and not @is_held(child, id) and @has_added(old self, child, id)
  }

  claim if result is none { identical(self, old self) }
  claim identical(@turns, old @turns)
  claim every other: Name { other == child or @has_stayed_still(old self, other) }

  // Whatever else was held is newer, and is still held.
  claim every other: MessageId {
    if (old self).is_held(child, other) {
      result is some(id) and (id == other or (Int(id) < Int(other) and @is_held(child, other)))
    }
  }

  (_, id) = try @held.all().under(child).limit(1).keys().first()
  @held.remove((child, id))
  @show(child, id)
  id
}

// How long after the child saw position `seen` the next message is due, or none if none is coming.
// Counting from what was seen keeps messages from piling up on a device that's asleep or cut off.
pub fn Screens.release_delay(self, child: Name, seen: Int) -> Duration? {
  if @turns.has(child) or @held_count(child) == 0 or seen != @last_position(child) { return none }
  Duration.from_seconds(try @paces.get(child))
}

// Checks the delay again, since the child may have claimed a turn just as their timer ran out, or
// another of their devices may have got there first.
pub fn Screens.release_if_due(edit self, child: Name, seen: Int, waited: Duration) {
  // The timer never interrupts a turn, or hurries a child past a message.
  claim if not identical(self, old self) {
    not (old self).has_turn(child)
      and seen == (old self).screen_size(child)
      and (old @paces).row(child) is some(pace)
      and waited >= Duration.from_seconds(pace)
  }

  if @release_delay(child, seen) is some(delay) and waited >= delay { _ = @release(child) }
}

fn Screens.show(edit self, child: Name, id: MessageId) {
  @shown.insert((child, @last_position(child) + 1), id)
}

// Each child's place in the conversation: their turn, what's on their screen, and what's held back
// from it. Only this module can move a message onto a screen.
import server/saved_state
import server/store
import ./messages { Message }
import ./places
import ./terms { MessageId, Name, Pace }

// A turn lasts until the child ends it. `answers` is none if they're starting a new topic.
pub data Turn { answers: MessageId? }

// Whether a message is for the child is settled as it's held, so that a status never has to read
// the backlog. One that was held before this was recorded is for nobody.
pub data Held { is_for_child: Bool = false }

pub data HeldIndexes { for_child: store.Index<Name> }

pub HeldIndexes is store.Indexes<(Name, MessageId), Held> {
  fn add_keys(edit self, key: (Name, MessageId), held: Held) {
    if held.is_for_child { @for_child.add(key.0) }
  }
}

// How many held messages are for a child, and where the oldest stands among all that are held.
pub data Waiting { count: Int, place: Int }

pub type Screens {
  pub readonly turns: store.Table<Name, Turn> = store.Table(),

  // A child who has no pace takes each held message with a tap.
  pub readonly paces: store.Table<Name, Pace> = store.Table(),

  // The keys sort a child's held messages in the order that they were sent.
  pub readonly held: store.Table<(Name, MessageId), Held, store.InMemory, HeldIndexes> =
    store.Table(),

  // The message at each position of a child's screen, counting from 1.
  pub readonly shown: store.Table<(Name, Int), MessageId, store.OnDisk> = store.Table(),
}

pub Screens is store.Tables

pub fn Screens.new() -> Screens { Screens {} }

pub fn Screens.check_rules(self, before: Screens, edit tx: saved_state.Tx) {
  shown_is_fixed = @shown.all_old_rows(before.shown, _ => false)
  tx.guard_rule("what's on a screen is never changed or removed", shown_is_fixed)

  none_is_lost = @held.all_changes(before.held, ((child, id), _, row) => {
    if row is not none { return true }
    @shown.all().under(child).after((child, before.last_position(child))).values().has(id)
  })

  tx.guard_rule("a held message only leaves for the child's screen", none_is_lost)

  // Both are also proved of every change. `State.is_valid` says that the screens have no gaps.
  if not tx.skips_proof {
    proved require if before.has_no_gaps() { shown_is_fixed }
    proved require @has_lost_nothing(before)
  }
}

// ## Terms for claims

pub spec fn Screens.has_turn(self, child: Name) -> Bool { @turns.row(child) is not none }

pub spec fn Screens.has_pace(self, child: Name) -> Bool { @paces.row(child) is not none }

pub spec fn Screens.is_held(self, child: Name, id: MessageId) -> Bool {
  @held.row((child, id)) is not none
}

pub spec fn Screens.is_shown(self, child: Name, id: MessageId) -> Bool {
  any position: Int { @shown.row((child, position)) == some(id) }
}

pub spec fn Screens.is_waiting(self, child: Name, id: MessageId) -> Bool {
  @held.row((child, id)) is some(held) and held.is_for_child
}

pub spec fn Screens.screen_size(self, child: Name) -> Int { @shown.count_in(:under(child)) }

pub spec fn Screens.held_size(self, child: Name) -> Int { @held.count_in(:under(child)) }

pub spec fn Screens.last_shown(self, child: Name) -> MessageId? {
  position = @screen_size(child)
  if position <= Int.max_value() { @shown.row((child, position)) } else { none }
}

pub spec fn Screens.has_no_gaps(self) -> Bool {
  every child: Name {
    every position: Int {
      (@shown.row((child, position)) is not none) == (1 <= position <= @screen_size(child))
    }
  }
}

// The child's screen is one longer than it was, ends with this message, and is otherwise the same.
pub spec fn Screens.has_added(self, was: Screens, child: Name, id: MessageId) -> Bool {
  @screen_size(child) == was.screen_size(child) + 1
    and @last_shown(child) == some(id)
    and every position: Int {
      position == @screen_size(child)
        or @shown.row((child, position)) == was.shown.row((child, position))
    }
}

pub spec fn Screens.has_stayed_still(self, was: Screens, child: Name) -> Bool {
  @screen_size(child) == was.screen_size(child) and every position: Int {
    @shown.row((child, position)) == was.shown.row((child, position))
  }
}

pub spec fn Screens.holds_the_same(self, was: Screens, child: Name) -> Bool {
  @held_size(child) == was.held_size(child)
    and every id: MessageId { @is_held(child, id) == was.is_held(child, id) }
}

// Nothing has been shown to the child, held for them or released.
pub spec fn Screens.has_left_alone(self, was: Screens, child: Name) -> Bool {
  @has_stayed_still(was, child) and @holds_the_same(was, child)
}

// The message has been held if it's chatter that has to wait, and shown if it isn't. That's all
// that has happened to the child's screen, and to what's held from it.
pub spec fn Screens.has_delivered(
  self,
  was: Screens,
  child: Name,
  id: MessageId,
  message: Message,
) -> Bool {
  if is_chatter(message, child)
      and (was.has_turn(child) or was.has_pace(child) or was.held_size(child) > 0) {
    @has_stayed_still(was, child) and every other: MessageId {
      @is_held(child, other) == (other == id or was.is_held(child, other))
    }
  } else {
    @has_added(was, child, id) and @holds_the_same(was, child)
  }
}

pub spec fn is_chatter(message: Message, child: Name) -> Bool {
  message.kind is not :urgent and message.author != child
}

// Whatever is no longer held for a child has been added to their screen.
pub spec fn Screens.has_lost_nothing(self, was: Screens) -> Bool {
  every child: Name {
    every id: MessageId {
      if was.is_held(child, id) and not @is_held(child, id) { @has_added(was, child, id) }
    }
  }
}

// The oldest message that was held for the child has moved to their screen, and no other has moved.
pub spec fn Screens.has_released_one(self, was: Screens, child: Name) -> Bool {
  @last_shown(child) is some(id)
    and was.is_held(child, id)
    and @has_added(was, child, id)
    and every other: MessageId {
      @is_held(child, other) == (was.is_held(child, other) and other != id)
        and (not @is_held(child, other) or Int(id) < Int(other))
    }
}

// ## Turns and paces

pub fn Screens.claim_turn(edit self, child: Name, turn: Turn) {
  // The child's answer will come back with a quote, so it has to be for a message that they have.
  proved require if turn.answers is some(id) { @is_shown(child, id) }

  @turns.put(child, turn)
}

// What was held stays held, for the child to take at their own pace.
pub fn Screens.end_turn(edit self, child: Name) { @turns.remove(child) }

pub fn Screens.set_pace(edit self, child: Name, pace: Pace?) {
  if pace is some(seconds) { @paces.put(child, seconds) } else { @paces.remove(child) }
}

// ## Holding and releasing

pub fn Screens.held_count(self, child: Name) -> Int { @held.count_under(child) }

pub fn Screens.waiting(self, child: Name) -> Waiting? {
  claim every id: MessageId {
    if @is_waiting(child, id) { result is not none }
  }

  // The place is that of the oldest message that's for the child. The store counts up to 2^50 rows.
  claim if result is some(waiting) {
    any id: MessageId {
      @is_waiting(child, id)
        and waiting.place == min(places.place_of(self, child, id), 1 << 50)
        and every other: MessageId {
          if @is_waiting(child, other) { Int(id) <= Int(other) }
        }
    }
  }

  oldest = try @held.all_with_key(it => it.for_child, child).limit(1).keys().first()
  through_oldest = @held.all().under(child).through(oldest)
  prove oldest.0 == child and @is_waiting(child, oldest.1)
  prove every other: MessageId {
    if @is_waiting(child, other) { Int(oldest.1) <= Int(other) }
  }

  proof places.same_keys_same_size(
    through_oldest.plan.rows,
    places.held_through(self, child, oldest.1),
  )
  Waiting { count: @held.count_by(it => it.for_child, child), place: through_oldest.count() }
}

pub fn Screens.last_position(self, child: Name) -> Int { @shown.count_under(child) }

// Where this message is on the child's screen, if it's between those two positions.
pub fn Screens.find(self, child: Name, id: MessageId, first: Int, last: Int) -> Int? {
  claim if result is some(position) {
    @shown.row((child, position)) == some(id)
  } else {
    every position in first..=last { @shown.row((child, position)) != some(id) }
  }

  for position in reverse first..last + 1 {
    if @shown.get((child, position)) == some(id) { return position }
  }

  none
}

// With a pace, all chatter is held, even if it's already due, so that only the timer decides when.
// Without one, new chatter still waits after the turn has ended, for as long as older chatter does.
fn Screens.must_hold(self, child: Name, message: Message) -> Bool {
  if message.kind is :urgent or message.author == child { return false }
  @turns.has(child) or @paces.has(child) or @held_count(child) > 0
}

pub fn Screens.deliver(
  edit self,
  child: Name,
  id: MessageId,
  message: Message,
  is_for_child: Bool,
) {
  claim @has_delivered(old self, child, id, message)

  // No message is dropped. The claim above covers this, which stays as an independent check of
  // `has_delivered`. `commands.run` has the other checks of it.
  claim @is_held(child, id) or @has_added(old self, child, id)

  // Nobody's turn or pace changes, and nor does anyone else's screen.
  claim identical(@turns, old @turns) and identical(@paces, old @paces)
  claim every other: Name { other == child or @has_left_alone(old self, other) }

  // If it's held, it's marked as it should be, and no other message's mark changes.
  claim every anyone: Name {
    every other: MessageId {
      @is_waiting(anyone, other)
        == if (old self).is_held(anyone, other) {
          (old self).is_waiting(anyone, other)
        } else {
          @is_held(anyone, other) and is_for_child
        }
    }
  }

  if @must_hold(child, message) {
    @held.insert((child, id), Held { is_for_child })
  } else {
    @show(child, id)
  }
}

// Moves the oldest held message to the screen and returns its id, or none if nothing is held.
pub fn Screens.release(edit self, child: Name) -> MessageId? {
  claim (result is none) == ((old self).held_size(child) == 0)
  claim if result is none {
    identical(self, old self)
  } else {
    @has_released_one(old self, child) and result == @last_shown(child)
  }

  // Whatever else was held is newer, and is still held. The claims above cover this, which stays as
  // an independent check of `has_released_one`.
  claim every other: MessageId {
    if (old self).is_held(child, other) {
      result is some(id) and (id == other or (Int(id) < Int(other) and @is_held(child, other)))
    }
  }

  claim identical(@turns, old @turns) and identical(@paces, old @paces)
  claim every other: Name { other == child or @has_left_alone(old self, other) }

  (_, id) = try @held.all().under(child).limit(1).keys().first()
  @held.remove((child, id))
  @show(child, id)
  id
}

// How long after the child saw position `seen` the next message is due, or none if none is coming.
// Counting from what was seen keeps messages from piling up on a device that's asleep or cut off.
pub fn Screens.release_delay(self, child: Name, seen: Int) -> Duration? {
  if @turns.has(child) or @held_count(child) == 0 or seen != @last_position(child) { return none }
  Duration.from_seconds(try @paces.get(child))
}

// Checks the delay again, since the child may have claimed a turn just as their timer ran out, or
// another of their devices may have got there first.
pub fn Screens.release_if_due(edit self, child: Name, seen: Int, waited: Duration) {
  // The timer never interrupts a turn, or hurries a child past a message. Once it's due, it
  // releases just one.
  claim if (old self).held_size(child) > 0
      and not (old self).has_turn(child)
      and seen == (old self).screen_size(child)
      and (old @paces).row(child) is some(pace)
      and waited >= Duration.from_seconds(pace) {
    @has_released_one(old self, child)
  } else {
    identical(self, old self)
  }

  claim identical(@turns, old @turns) and identical(@paces, old @paces)
  claim every other: Name { other == child or @has_left_alone(old self, other) }

  if @release_delay(child, seen) is some(delay) and waited >= delay { _ = @release(child) }
}

fn Screens.show(edit self, child: Name, id: MessageId) {
  @shown.insert((child, @last_position(child) + 1), id)
}

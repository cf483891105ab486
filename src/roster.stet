// Each member's signed-in connections. Once a member has too many, their earliest gives way, so
// that nobody can take all of the listener's slots.
import tasks
import ./terms { Name }

const max_signed_in = 8

// How many of a member's replaced connections may still be closing, before their next has to wait.
const max_closing = 8

// How long a replaced device has to take a write, and then to close its own end.
const closing_timeout = 500ms

const roster_changed = tasks.Notify.new()

pub shared port Roster = Connections { add, remove, set_wake_key, is_signed_in, closing_count }

// The ids of one member's connections, earliest first.
type Ids { signed_in: List<Int> = [], closing: List<Int> = [] }
  claim @signed_in.size <= 8

// Returns the connection that this one replaces.
fn Ids.add(edit self, id: Int) -> Int? {
  claim if old @signed_in.size < 8 {
    result is none and @signed_in == old @signed_in + [id]
  } else {
    result == some((old @signed_in)[0]) and @signed_in == (old @signed_in)[1..] + [id]
  }

  @signed_in.push(id)
  if @signed_in.size <= max_signed_in { return none }
  earliest = @signed_in.remove(0)
  @closing.push(earliest)
  earliest
}

pub type Connections {
  by_member: Map<Name, Ids> = Map(),
  wake_keys: Map<Int, tasks.Notify> = Map(),  // What each connection waits on while it's idle.
  last_id: Int = 0,
}

pub fn Connections.new() -> Connections { Connections {} }

pub fn Connections.add(edit self, member: Name) -> Int {
  // Nobody's connection is replaced for another member's sake.
  claim every other: Name {
    other == member or @by_member.get(other) == (old @by_member).get(other)
  }

  @last_id += 1
  if @by_member.get_or_insert(member, Ids {}).add(@last_id) is some(replaced) {
    if @wake_keys.get(replaced) is some(key) { key.wake_all() }
    roster_changed.wake_all()
  }

  @last_id
}

pub fn Connections.remove(edit self, member: Name, id: Int) {
  edit ids = @by_member.get(member) else return
  ids.signed_in.retain(other => other != id)
  ids.closing.retain(other => other != id)
  _ = @wake_keys.swap_remove(id)
  roster_changed.wake_all()
}

pub fn Connections.set_wake_key(edit self, id: Int, key: tasks.Notify) { @wake_keys[id] = key }

pub fn Connections.is_signed_in(self, member: Name, id: Int) -> Bool {
  @by_member.get(member) is some(ids) and ids.signed_in.has(id)
}

pub fn Connections.closing_count(self, member: Name) -> Int {
  @by_member.get(member)?.closing.size else 0
}

// A connection's entry in the roster, which goes however the connection ends.
pub unique type Entry { member: Name, id: Int } cleanup Roster.remove(member, id)

pub fn enter(member: Name) -> Entry {
  entry = Entry { member, id: Roster.add(member) }

  // Otherwise an app that has stopped reading could sign in faster than its connections close.
  _ = roster_changed.wait_until(forever, () => {
    Roster.closing_count(member) <= max_closing or entry.is_replaced()
  })

  entry
}

pub fn Entry.is_replaced(self) -> Bool { not Roster.is_signed_in(@member, @id) }

pub fn Entry.wake_when_replaced(self, key: tasks.Notify) { Roster.set_wake_key(@id, key) }

// Runs a write to the device, and cancels it if it's still stuck after the device is replaced.
pub fn Entry.limit_write<E>(self, write: fn() fails E) fails E {
  tasks.cancel_when(write, () => {
    if roster_changed.wait_until(forever, () => @is_replaced()) { _ = tasks.sleep(closing_timeout) }
  })
}

// Waits for a replaced device to close, but not for long, nor while its member needs the room.
pub fn Entry.linger(self, wait_for_close: fn()) {
  tasks.cancel_when(wait_for_close, () => {
    _ = roster_changed.wait_until(
      closing_timeout,
      () => Roster.closing_count(@member) > max_closing,
    )
  })
}

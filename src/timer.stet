// Releases a child's held messages at their pace. Each of their devices has a timer of its own,
// but only once it has sent a `seen`, since a tablet in a bag can connect too.
import server/rules
import server/saved_state
import server/store
import ./attention { Attention }
import ./screens { Screens }
import ./state { database }
import ./terms { Name }

pub type Timer {
  pub readonly child: Name,
  pub readonly seen: Size,    // The position in the device's latest `seen`.
  started_at: MonotonicTime,  // When that came, or when a release last failed.
}

pub fn Timer.start(child: Name, seen: Size) -> Timer {
  now = Clock.monotonic()
  Attention.record(child, now)
  Timer { child, seen, started_at: now }
}

// How long it is until the next message is due, or forever if none is coming.
pub fn Timer.time_left(self) -> Duration {
  delay = store.read_state(database.state(), state => state.screens.release_delay(@child, @seen))
    else return forever
  delay - @time_waited()
}

// A later `seen` on another of the child's devices starts this timer again too.
fn Timer.time_waited(self) -> Duration {
  since = match Attention.last_seen_at(@child) {
    some(seen_at) if seen_at > @started_at => seen_at
    else => @started_at
  }

  Clock.monotonic() - since
}

pub fn Timer.release_next(edit self) {
  claim before Screens.release_if_due(_, child, position, _) {
    child == old @child and position == old @seen and saved_state.Tx.allow_when_full called
  }

  claim @child == old @child and @seen == old @seen

  waited = @time_waited()
  database.change(rules.no_caller(), (state, tx) => {
    tx.allow_when_full()
    state.screens.release_if_due(@child, @seen, waited)
  }) catch failure {
    Log.line("can't save a release: {failure}")

    // The message is still held, so try again after another pace.
    @started_at = Clock.monotonic()
  }
}

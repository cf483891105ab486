// Handles one device's connection. A command gets its reply once it's safely on disk, and a device
// is only ever pushed what's on disk.
import error
import net
import server/listener
import server/rules
import server/store
import ./commands
import ./damage { Damage }
import ./family { Family, Member }
import ./feed { Feed, Update }
import ./listing { Listing }
import ./lookup
import ./protocol { Command }
import ./error_code { ErrorCode }
import ./roster
import ./screens { Screens }
import ./state { State, database }
import ./timer { Timer }

const max_line_size = 16 << 10

pub const options: listener.Options = listener.Options {
  idle_timeout: 30s,  // This only applies until a device has signed in.
  read_timeout: 60s,
  shutdown_timeout: 4s,
  memory_per_connection: 1 << 20,  // A batch of the longest messages takes about this much.
}

// A device that has signed in.
type Device {
  feed: Feed,
  entry: roster.Entry,
  timer: Timer? = none,      // A child's device has one from its first `seen` on.
  listing: Listing? = none,  // The rest of the reply to its `vocabulary`.
}

pub fn handle_connection(edit connection: listener.Connection, family: Family) {
  serve_device(edit connection, family) catch e {
    match e {
      listener.EndReason(reason) => fail reason
      ErrorCode(code) => connection.send("{code.line()}\n")
      error.Error(failure) => {
        Log.line("can't read the chat: {failure}")
        connection.send("{ErrorCode.down.line()}\n")
      }
    }
  }
}

fn serve_device(edit connection: listener.Connection, family: Family) {
  // A connection only ever speaks as the member whose token it gave, and to all of the children.
  claim before commands.run(_, context, _) {
    is_signed_in_as(context.sender) and context.children == family.children
  }

  // It's only sent what's for that member, and its timer only releases that member's messages.
  claim before Feed.next_update(reader, _, _, _) { is_signed_in_as(reader.member) }
  claim before Screens.release_if_due(_, child, _, _) {
    any Family.identify(_, _, _) returned some(member) { member.name == child }
  }

  // It only asks for a child's words as that member.
  claim before listing.start(asker, children, _) {
    is_signed_in_as(asker) and children == family.children
  }

  // The timer only goes by a position that this device has named in a `seen`.
  claim before Screens.release_if_due(_, _, position, _) { has_said_seen(position) }

  claim Family.identify.calls.size <= 1

  feed = read_hello(edit connection, family)
  Member { name, is_child } = feed.member
  var device = Device { feed, entry: roster.enter(name) }
  device.send(edit connection, "ok {name} {if is_child { "child" } else { "relative" }}")

  // A child may take any time. TCP keepalive drops a dead device.
  connection.idle_timeout = forever
  loop {
    invariant if device.timer is some(timer) { is_own_timer(timer, feed.member) }

    if device.entry.is_replaced() { return device.dismiss(edit connection) }
    device.push_news(edit connection, family)
    time_left = device.timer?.time_left() else forever
    if time_left <= 0s and edit device.timer is some(timer) {
      timer.release_next()
      continue
    }

    // Pushes and releases go on between a list's batches, but the next command waits for its `ok`.
    if device.listing is some(unsent) {
      device.listing = device.send_words(edit connection, unsent)
      continue
    }

    news = database.watch(state => device.feed.has_news(state, family.children))
    device.entry.wake_when_replaced(news.key)
    connection.mark_idle()
    woken_by = connection.wait_for_more_input_or(
      news.key,
      time_left,
      () => news.is_due() or device.entry.is_replaced(),
    ) catch :closed {
      // A device that has finished sending may still be reading.
      device.push_remaining_news(edit connection, family)
      fail listener.EndReason.closed
    }

    if woken_by is not :input
        or device.entry.is_replaced()
        or is_line_unfinished(connection.buffered()) {
      continue
    }

    line = connection.read_line(max_line_size)
    if device.respond(line, family) is some(reply) { device.send(edit connection, reply) }
  }
}

// Reading such a line would wait for the rest, and so hold up the timer. One that's already too
// long, even allowing for a CR, is read so that it's refused.
fn is_line_unfinished(input: [u8]) -> Bool {
  input.size <= max_line_size + 1 and not input.has('\n')
}

spec fn is_signed_in_as(member: Member) -> Bool {
  any Family.identify(_, _, _) returned some(found) { found == member }
}

spec fn has_said_seen(position: Int) -> Bool {
  any protocol.parse(_, _) returned :seen(named) { named == position }
}

spec fn is_own_timer(timer: Timer, member: Member) -> Bool {
  timer.child == member.name and has_said_seen(timer.seen)
}

fn read_hello(edit connection: listener.Connection, family: Family) -> Feed {
  connection.mark_idle()
  hello = protocol.parse_hello(connection.read_line(max_line_size))
  member = family.identify(connection.socket, hello.token) else fail ErrorCode.bad_token
  feed = Feed { member, view: hello.view, position: hello.position }
  last = store.read_state(database.state(), state => feed.last_position(state))
  if feed.position > last { fail ErrorCode.unknown_position }
  feed
}

fn Device.send(self, edit connection: listener.Connection, lines: Str) {
  @entry.limit_write(() => connection.send("{lines}\n"))
}

fn Device.dismiss(self, edit connection: listener.Connection) {
  @entry.limit_write(() => {
    connection.send("{ErrorCode.replaced.line()}\n")
    connection.flush()
  })

  // Left to the listener, a device that goes on sending would keep its slot for seconds.
  Net.shutdown(connection.socket)
  @entry.linger(() => discard_input(connection.socket))
  Net.close(connection.socket)
}

// Closing a socket that has unread input resets it, which can lose its last line.
fn discard_input(socket: net.Conn) {
  var input = List<u8>()
  while Net.read(socket, edit input, max_line_size) is :ok(_) { input.clear() }
}

fn Device.push_news(edit self, edit connection: listener.Connection, family: Family) {
  claim @feed.member == old @feed.member

  chat = database.state()
  update = damage.read_around(
    known => store.read_state(chat, state => @feed.next_update(state, family.children, known)),
    () => damage_ahead(chat, @feed),
  )

  @entry.limit_write(() => send_update(edit connection, update))
  @feed.position = update.position
  @feed.status = update.status
}

// What can't be read, of all that the feed's next batch may need.
fn damage_ahead(chat: Frozen<State>, feed: Feed) -> Damage {
  var found = Damage {}
  for position in feed.position + 1..=store.read_state(chat, state => feed.batch_limit(state)) {
    answers = damage.try_read(chat, state => {
      state.messages.get(feed.message_at(state.screens, position))?.answers
    }) else {
      found.positions.add(position)
      continue
    }

    if answers is some(id)
        and not found.messages.has(id)
        and damage.try_read(chat, state => state.messages.get(id) is not none) is none {
      found.messages.add(id)
    }
  }

  found
}

fn send_update(edit connection: listener.Connection, update: Update) {
  for delivery in update.deliveries {
    if delivery.quote is some(quote) { connection.send("{quote}\n") }
    connection.send("{delivery.line}\n")
  }

  for line in update.status_changes { connection.send("{line}\n") }

  // Otherwise an urgent message could sit in the buffer while a run of commands is saved.
  connection.flush()
}

fn Device.push_remaining_news(edit self, edit connection: listener.Connection, family: Family) {
  claim @feed.member == old @feed.member

  while store.read_state(database.state(), state => @feed.has_news(state, family.children)) {
    if @entry.is_replaced() { return @dismiss(edit connection) }
    @push_news(edit connection, family)
  }

  connection.mark_idle()  // Otherwise the connection is reset, which can lose those lines.
}

// Sends the next batch of a list, and returns what's left of it.
fn Device.send_words(self, edit connection: listener.Connection, unsent: Listing) -> Listing? {
  batch = store.read_state(database.state(), state => unsent.next_batch(state.vocabulary))
  @send(edit connection, batch.lines.join("\n"))
  batch.rest
}

fn Device.mark_seen(edit self, position: Size) {
  if position > @feed.position { fail ErrorCode.unknown_position }
  if @feed.member.is_child { @timer = Timer.start(@feed.member.name, position) }
}

// Returns the reply, or none if that's a list of words, which is yet to be sent.
//
// Fails if the line isn't a command, which closes the connection. It may be the rest of a message
// that had a line break in it, and then the lines after it mustn't be run.
fn Device.respond(edit self, line: [u8], family: Family) -> Text? {
  // The command that's run is the one on this line.
  claim before commands.run(_, context, command) {
    context.sender == old @feed.member
      and context.children == family.children
      and any protocol.parse(text, _) returned :command(parsed) {
        text == line and parsed == command
      }
  }

  claim @feed == old @feed
  claim identical(@timer, old @timer)
    or (@timer is some(timer) and is_own_timer(timer, @feed.member))

  {
    match protocol.parse(line, @feed.member.is_child) {
      :ping => {}
      :seen(position) => @mark_seen(position)
      :vocabulary(child) => {
        @listing = listing.start(@feed.member, family.children, child)
        return none
      }
      :command(command) => save(family, @feed.member, command)
    }

    "ok"
  } catch e {
    match e {
      ErrorCode(:unknown_command) => fail ErrorCode.unknown_command
      ErrorCode(code) => code.line()
      error.Error(failure) => {
        Log.line("can't save a change: {failure}")
        code: ErrorCode = if failure.had_no_effect() { :not_saved } else { :maybe_saved }
        code.line()
      }
    }
  }
}

fn save(family: Family, member: Member, command: Command) {
  known = lookup.damage_to_answered(member.name, command)
  claimed_position = lookup.claimed_position(member.name, command)
  database.change(rules.no_caller(), (state, tx) => {
    if command.is_essential() { tx.allow_when_full() }
    context = commands.Context {
      sender: member,
      now: tx.now,
      children: family.children,
      damage: known,
      claimed_position,
    }

    commands.run(edit state, context, command)
  })
}

pub fn send_goodbye(socket: net.Conn, reason: listener.EndReason) {
  code: ErrorCode = match reason {
    :full => :full
    :too_long => :too_long
    :draining | :idle | :stopped(_) | :closed | :aborted => return
  }

  _ = Net.write(socket, "{code.line()}\n")
}

// Serves one device's connection, by deciding what it needs next: a push, a release, more of a list
// or the reply to a line.
import error
import server/listener
import server/store
import ./closing
import ./commands
import ./error_code { ErrorCode }
import ./family { Family, Member }
import ./feed { Feed }
import ./listing { Listing }
import ./protocol { max_line_size }
import ./push
import ./roster
import ./saving
import ./screens { Screens }
import ./sign_in
import ./state { database }
import ./timer { Timer }

pub const options: listener.Options = listener.Options {
  idle_timeout: 30s,  // This only applies until a device has signed in.
  read_timeout: 60s,
  shutdown_timeout: 4s,
  memory_per_connection: 1 << 20,  // A batch of the longest messages takes about this much.
}

// A device that has signed in.
type Device {
  feed: Feed,
  entry: roster.Entry,
  timer: Timer? = none,      // A child's device has one from its first `seen` on.
  listing: Listing? = none,  // The rest of the reply to its `vocabulary`.
}

pub fn handle_connection(edit connection: listener.Connection, family: Family) {
  serve_device(edit connection, family) catch e {
    match e {
      listener.EndReason(reason) => fail reason
      ErrorCode(code) => closing.send_error(edit connection, code)
      error.Error(failure) => {
        Log.line("can't read the chat: {failure}")
        closing.send_error(edit connection, :down)
      }
    }
  }
}

fn serve_device(edit connection: listener.Connection, family: Family) {
  // A connection only ever speaks as the member whose token it gave, and to all of the children.
  claim before commands.run(_, context, _) {
    is_signed_in_as(context.sender) and context.children == family.children
  }

  // It's only sent what's for that member, and its timer only releases that member's messages.
  claim before Feed.next_update(reader, _, _, _) { is_signed_in_as(reader.member) }
  claim before Screens.release_if_due(_, child, _, _) {
    any Family.identify(_, _, _) returned some(member) { member.name == child }
  }

  // It only asks for a child's words as that member.
  claim before listing.start(asker, children, _) {
    is_signed_in_as(asker) and children == family.children
  }

  // The timer only goes by a position that this device has named in a `seen`.
  claim before Screens.release_if_due(_, _, position, _) { has_said_seen(position) }

  claim Family.identify.calls.size <= 1

  feed = sign_in.read_hello(edit connection, family)
  Member { name, is_child } = feed.member
  var device = Device { feed, entry: roster.enter(name) }
  push.reply(
    edit connection,
    device.entry,
    "ok {name} {if is_child { "child" } else { "relative" }}",
  )

  // A child may take any time. TCP keepalive drops a dead device.
  connection.idle_timeout = forever
  loop {
    invariant if device.timer is some(timer) { is_own_timer(timer, feed.member) }

    if device.entry.is_replaced() { return closing.dismiss(edit connection, device.entry) }
    push.news(edit connection, device.entry, edit device.feed, family.children)
    time_left = device.timer?.time_left() else forever
    if time_left <= 0s and edit device.timer is some(timer) {
      timer.release_next()
      continue
    }

    // Pushes and releases go on between a list's batches, but the next command waits for its `ok`.
    if device.listing is some(unsent) {
      device.listing = push.words(edit connection, device.entry, unsent)
      continue
    }

    news = database.watch(state => device.feed.has_news(state, family.children))
    device.entry.wake_when_replaced(news.key)
    connection.mark_idle()
    woken_by = connection.wait_for_more_input_or(
      news.key,
      time_left,
      () => news.is_due() or device.entry.is_replaced(),
    ) catch :closed {
      // A device that has finished sending may still be reading.
      device.push_remaining_news(edit connection, family)
      fail listener.EndReason.closed
    }

    if woken_by is not :input
        or device.entry.is_replaced()
        or is_line_unfinished(connection.buffered()) {
      continue
    }

    line = connection.read_line(max_line_size)
    if device.respond(line, family) is some(reply) {
      push.reply(edit connection, device.entry, reply)
    }
  }
}

// Reading such a line would wait for the rest, and so hold up the timer. One that's already too
// long, even allowing for a CR, is read so that it's refused.
fn is_line_unfinished(input: [u8]) -> Bool {
  input.size <= max_line_size + 1 and not input.has('\n')
}

fn Device.push_remaining_news(edit self, edit connection: listener.Connection, family: Family) {
  claim @feed.member == old @feed.member

  while store.read_state(database.state(), state => @feed.has_news(state, family.children)) {
    if @entry.is_replaced() { return closing.dismiss(edit connection, @entry) }
    push.news(edit connection, @entry, edit @feed, family.children)
  }

  connection.mark_idle()  // Otherwise the connection is reset, which can lose those lines.
}

fn Device.mark_seen(edit self, position: Size) {
  if position > @feed.position { fail ErrorCode.unknown_position }
  if @feed.member.is_child { @timer = Timer.start(@feed.member.name, position) }
}

// Returns the reply, or none if that's a list of words, which is yet to be sent.
//
// Fails if the line isn't a command, which closes the connection. It may be the rest of a message
// that had a line break in it, and then the lines after it mustn't be run.
fn Device.respond(edit self, line: [u8], family: Family) -> Text? {
  // The command that's run is the one on this line.
  claim before commands.run(_, context, command) {
    context.sender == old @feed.member
      and context.children == family.children
      and any protocol.parse(text, _) returned :command(parsed) {
        text == line and parsed == command
      }
  }

  claim @feed == old @feed
  claim identical(@timer, old @timer)
    or (@timer is some(timer) and is_own_timer(timer, @feed.member))

  {
    match protocol.parse(line, @feed.member.is_child) {
      :ping => {}
      :seen(position) => @mark_seen(position)
      :vocabulary(child) => {
        @listing = listing.start(@feed.member, family.children, child)
        return none
      }
      :command(command) => saving.save(@feed.member, family.children, command)
    }

    "ok"
  } catch e {
    match e {
      ErrorCode(:unknown_command) => fail ErrorCode.unknown_command
      ErrorCode(code) => code.line()
      error.Error(failure) => {
        Log.line("can't save a change: {failure}")
        code: ErrorCode = if failure.had_no_effect() { :not_saved } else { :maybe_saved }
        code.line()
      }
    }
  }
}

// ## Terms for claims

spec fn is_signed_in_as(member: Member) -> Bool {
  any Family.identify(_, _, _) returned some(found) { found == member }
}

spec fn has_said_seen(position: Int) -> Bool {
  any protocol.parse(_, _) returned :seen(named) { named == position }
}

spec fn is_own_timer(timer: Timer, member: Member) -> Bool {
  timer.child == member.name and has_said_seen(timer.seen)
}

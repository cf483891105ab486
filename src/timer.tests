// Draws what the family's devices do while a child's timer runs, and checks when each message
// arrives. Something happens every 10 seconds and the pace is 25, so there are no ties.
import server/scenarios { checkpoint, close, wait, write_bytes }
import ./devices { chat, hello, join, receive, run, send, with_broker }

with scenarios

const step_seconds = 10
const pace_seconds = 25

type HeldCount = Int where 0 <= it <= 6  // how many messages are held at first

table MiasDevice | connection: Str {
  tablet         | "mia/tablet"
  phone          | "mia/phone"
}

const slow_line = "draft café"

type SentBytes = Int where 1 <= it <= slow_line.size

type Step =
  | rest
  | see_newest(MiasDevice)
  | look_back(MiasDevice)
  | reconnect(MiasDevice)
  | save_draft(MiasDevice)
  | pause_in_lines(sent: SentBytes)  // Both devices send part of a line, and the rest a step later.
  | others_read_and_chat

type Steps = List<Step> where it.size <= 12

// What Mia has to read, and what her devices have told the broker. Times are in seconds.
data Reading {
  waiting: List<Int>,  // the ids of the messages that she hasn't been given
  last_id: Int,
  newest: Int = 1,  // the last position on her screen
  last_seen_at: Int = 0,

  // For each device, since when it has had the newest message in view.
  in_view_since: List<Int?> = [some(0), some(0)],
}

// She has had her pace with the newest message, and a full pace since she last looked at anything.
fn Reading.is_done(self, now: Int) -> Bool {
  now - @last_seen_at >= pace_seconds
    and @in_view_since.any(since => since is some(time) and now - time >= pace_seconds)
}

fn Reading.see(edit self, device: MiasDevice, position: Int, now: Int) {
  run(device.connection, "seen {position}")
  @last_seen_at = now
  @in_view_since[Int(device)] = if position == @newest { some(now) } else { none }
}

fn Reading.act(edit self, step: Step, now: Int) {
  match step {
    :rest => {}
    :see_newest(device) => @see(device, @newest, now)
    :look_back(device) => @see(device, @newest - 1, now)
    :reconnect(device) => {
      close(device.connection)
      expect hello(device.connection, @newest).has("ready")
      @in_view_since[Int(device)] = none
    }
    :save_draft(device) => run(device.connection, "draft me {now}")
    :pause_in_lines(sent) => {
      for device in MiasDevice.all {
        _ = write_bytes(device.connection, slow_line.bytes[..sent], 200ms)
      }
    }
    :others_read_and_chat => {
      for other in ["leo", "mum"] { run(other, "seen 1") }
      @last_id += 1
      @waiting.push(@last_id)
      run("mum", "say {@last_id}")
    }
  }
}

// Both devices have been sent the oldest waiting message if it's due by now, and otherwise none.
fn Reading.expect_message_if_due(edit self, now: Int) {
  var expected = List<Text>()
  if @is_done(now) and not @waiting.is_empty() {
    id = @waiting.remove(0)
    @newest += 1
    @in_view_since = [none, none]
    expected.push("message {@newest} {id} mum - text {id}")
  }

  for device in MiasDevice.all { expect chat(receive(device.connection)) == expected }
}

test "chatter comes as soon as the child has had their pace, and no sooner" (
  held_count: HeldCount,
  steps: Steps,
) {
  set_time_limit(120s)
  with_broker(() => {
    join(["mia/tablet", "mia/phone", "leo", "mum"])
    for line in ["pace {pace_seconds}", "claim"] { run("mia/tablet", line) }
    for number in 1..=held_count { run("mum", "say {number}") }
    run("mia/tablet", "send hi")
    for device in MiasDevice.all { run(device.connection, "seen 1") }

    var reading = Reading {
      waiting: List.filled_by(held_count, i => i + 1),
      last_id: held_count + 1,
    }

    start_ms = checkpoint().at
    for index, step in steps + [:rest, :rest, :rest] {
      reading.act(step, index * step_seconds)
      reading.expect_message_if_due(index * step_seconds)
      end = (index + 1) * step_seconds
      wait(Duration.from_ms(start_ms + end * 1000 - checkpoint().at))
      reading.expect_message_if_due(end)

      if step is :pause_in_lines(sent) {
        for device in MiasDevice.all {
          reply = write_bytes(device.connection, concat([slow_line.bytes[sent..], "\n"]), 200ms)
          expect reply.bytes().utf8_lossy().lines().has("ok")
        }
      }
    }
  })
}

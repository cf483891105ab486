// A bit that has gone bad in the saved data. The store stops each read of it with a panic, which a
// test has to allow. test/run.py has the same at full size.
import random
import sim
import server/scenarios {
  close, day, main_host, read_file_bytes, send_sigterm, set_disk_fault, start, wait, write_file,
}
import ./devices {
  chat, family_without, hello, join, only, receive, receive_after, restart_with, run, send,
  with_broker,
}

with scenarios

// A simulated read takes a while, and each damaged row is read several times.
const slow_reads = 10s

// Random letters are saved as they are, and this many have a block of the file to themselves.
fn text(id: Int) -> Text {
  var rng = random.new(u64(id)), letters = ""
  for _ in 0..1_500 { letters.push(u8(97 + rng.below(26))) }
  letters
}

fn said(id: Int) -> Text { "message {id} {id} mum - text {text(id)}" }

fn table_file() -> Text {
  names = main_host().edit_disk(disk => disk.files.keys())
  names.first_where(name => name.ends_with(".table")) else panic("there's no table file yet")
}

// Within a day, the store has moved the messages from its journal to a table file.
fn stop_after_a_day() {
  wait(day, jumps: 10)
  send_sigterm()
}

fn flip_bit_in(id: Int) {
  name = table_file()
  main_host().edit_disk(disk => {
    edit bytes = disk.files.get(name) else panic("the file was just listed")
    at = bytes.find_bytes(text(id)[100..116]) else panic("the message isn't in the file")
    bytes[at] ^= 1
  })
}

// Mia has the turn, and Leo has one for message 3. Mum has said five things and answered that one,
// and it's now damaged. The scene is given the file as it was before.
fn with_damage(scene: fn([u8])) {
  sim.allow_panics(1_000)
  with_broker(() => {
    join(["mia", "mum"])
    run("mia", "claim")
    for id in 1..=5 { run("mum", "say {text(id)}") }
    run("mum", "reply 3 Yes")
    join(["leo"])
    run("leo", "claim 3")
    stop_after_a_day()
    for device in ["mia", "leo", "mum"] { close(device) }

    intact = read_file_bytes(table_file()) else panic("the file was just listed")
    flip_bit_in(3)
    start([])
    scene(intact)
  })
}

test "a damaged message is released in its place as `lost`, and everything after it arrives" {
  with_damage(_ => {
    join(["mia", "mum"])
    released: List<Text> = [said(1), said(2), "lost 3", said(4)]
    for line in released { expect send("mia", "next") == ["ok", line] }
    run("mum", "urgent Taxi")
    expect receive("mia") == ["urgent 5 7 mum - text Taxi"]

    dads = hello("dad")
    expect chat(dads)
      == released + [said(5), "message 6 6 mum 3 text Yes", "urgent 7 7 mum - text Taxi"]
    expect dads.last() == "ready"

    start([])
    expect chat(hello("mia/again", 2)) == ["lost 3", said(4), "urgent 5 7 mum - text Taxi"]
    expect chat(hello("mia/later", 3))[0] == said(4)
  })
}

test "a command that names a damaged message is refused, and the connection stays open" {
  with_damage(_ => {
    join(["dad", "leo"])
    commands: List<(Text, Text)> = [
      ("dad", "reply 3 No"),
      ("dad", "alert mia 3 p5"),
      ("dad", "show mia 3 p5"),
      ("leo", "claim 3"),
    ]
    for (device, line) in commands {
      expect send(device, "{line}\nping") == ["error unknown_message", "ok"]
    }

    expect send("dad", "claim 3\nalert zoe 3 p5") == ["error wrong_role", "error unknown_child"]
  })
}

test "a child can finish her answer to a message that was damaged during her turn" {
  with_damage(_ => {
    join(["dad", "leo"])
    for line in ["share p1", "send p1 p2"] { run("leo", line) }
    expect chat(receive("dad"))
      == ["unfinished 7 7 leo 3 words [p1]", "message 8 8 leo 3 words [p1] [p2]"]
  })
}

test "`lost` takes its turn in the pace, and has to be seen like a message" {
  with_damage(_ => {
    join(["mia"])
    for line in ["next", "next", "pace 30", "pass", "seen 2"] { run("mia", line) }
    wait(29s)
    expect receive("mia") == []
    wait(5m)
    expect receive("mia") == ["lost 3", "held mia 3"]

    run("mia", "seen 3")
    wait(29s)
    expect receive("mia") == []
    wait(2s)
    expect chat(receive("mia")) == [said(4)]
  })
}

test "a message and its quote are back once the file is mended" {
  with_damage(intact => {
    answer = "message 6 6 mum 3 text Yes"
    expect chat(hello("dad", 2)) == ["lost 3", said(4), said(5), answer]
    send_sigterm()
    write_file(table_file(), intact)
    start([])
    expect chat(hello("dad/again", 2))
      == [said(3), said(4), said(5), "quote message 3 mum text {text(3)}", answer]
  })
}

// An urgent message overtakes what's held, so that Mia's positions aren't the ids.
type Sent = say | urgent | reply(back: Distance)
type Distance = Int where 1 <= it <= 3

data Saved { sent: Sent, is_damaged: Bool }

type History = List<Saved> where it.size <= 8

// What a device has to get, if these are the ids at its positions.
fn expected_chat(history: [Saved], ids: [Int]) -> List<Text> {
  var lines = List<Text>()
  for i, id in ids {
    saved = history[id - 1]
    if saved.is_damaged {
      lines.push("lost {i + 1}")
    } else if saved.sent is :reply(back) {
      (question, answered) = (id - back, history[id - back - 1])
      if not answered.is_damaged {
        lines.push("quote {answered.kind()} {question} mum text {text(question)}")
      }

      lines.push("message {i + 1} {id} mum {question} text {text(id)}")
    } else {
      lines.push("{saved.kind()} {i + 1} {id} mum - text {text(id)}")
    }
  }

  lines
}

fn Saved.kind(self) -> Text {
  if @sent is :urgent { "urgent" } else { "message" }
}

test "whichever messages are damaged, everyone gets the rest and is told where those were" (
  drawn: History,
) {
  set_time_limit(120s)
  sim.allow_panics(1_000)

  // The store reads the first and last messages' blocks as it starts, so those have to be intact.
  intact = Saved { sent: :say, is_damaged: false }
  history = List.filled(3, intact) + drawn + [intact]
  ids = List.filled_by(history.size, i => i + 1)
  with_broker(() => {
    join(["mia/before", "mum"])
    run("mia/before", "claim")
    for id in ids {
      verb = match history[id - 1].sent {
        :say => "say"
        :urgent => "urgent"
        :reply(back) => "reply {id - back}"
      }

      run("mum", "{verb} {text(id)}")
    }

    stop_after_a_day()
    for id in ids.filter(it => history[it - 1].is_damaged) { flip_bit_in(id) }
    start([])

    for device in ["dad", "leo"] {
      lines = hello(device) + receive_after(device, slow_reads)
      expect chat(lines) == expected_chat(history, ids) and lines.last() == "ready"
    }

    var mias = hello("mia") + receive_after("mia", slow_reads)
    for _ in ids { mias += send("mia", "next") }
    expect chat(mias)
      == expected_chat(history, ids.sorted_by(id => history[id - 1].sent is not :urgent))

    for id in ids {
      reply = if history[id - 1].is_damaged { "error unknown_message" } else { "ok" }
      expect send("mia", "claim {id}").has(reply) and send("dad", "alert mia {id} p5").has(reply)
    }
  })
}

// Mum has said 600 things, and a block of the record of Mia's screen is now damaged.
fn with_damaged_screen(scene: fn()) {
  with_broker(() => {
    restart_with(family_without("leo"))
    join(["mum"])
    for _ in 0..600 { run("mum", "say Hi") }
    stop_after_a_day()
    var bytes = read_file_bytes(table_file()) else panic("the file was just listed")
    bytes[bytes.size * 2 / 3] ^= 1
    write_file(table_file(), bytes)
    start([])
    scene()
  })
}

test "damage to the record of a child's screen only costs her those positions" {
  set_time_limit(120s)
  sim.allow_panics(1_000)
  with_damaged_screen(() => {
    messages = chat(hello("dad") + receive_after("dad", slow_reads))
    screen = chat(hello("mia") + receive_after("mia", slow_reads))
    expect messages == List.filled_by(600, i => "message {i + 1} {i + 1} mum - text Hi")
    expect screen.size == 600 and 0 < only("lost", screen).size < 150
    for i, line in screen { expect line == messages[i] or line == "lost {i + 1}" }
    for id in [1, 600] {
      expect send("mia", "claim {id}") + receive_after("mia", slow_reads) == ["ok", "turn mia {id}"]
    }
  })
}

test "a child can't claim a message whose place on her screen is damaged" {
  set_time_limit(120s)
  sim.allow_panics(1_000)
  with_damaged_screen(() => {
    // The search takes nearly all of the 1,000 panics that a test can allow, so nobody catches up.
    for device in ["mia", "dad"] { expect hello(device, 600).has("ready") }
    expect send("mia", "claim 100\nping") + receive_after("mia", slow_reads)
      == ["error unknown_message", "ok"]
    run("dad", "reply 100 Yes")  // The message itself is intact.
  })
}

test "a disk that's slow or failing for a while never makes a message lost or unknown" {
  sim.allow_panics(1_000)
  with_broker(() => {
    join(["mum"])
    for id in 1..=5 { run("mum", "say {text(id)}") }
    stop_after_a_day()
    start([])
    expect hello("gran", 5).has("ready")

    if each(true, false) {
      set_disk_fault(:stalled(table_file()))
    } else {
      main_host().edit_disk(disk => { disk.failing_calls = List.filled(1_000, 0) })
    }

    (dads, grans) = (hello("dad"), send("gran", "reply 3 No"))
    wait(2m)
    set_disk_fault(:ok)
    main_host().edit_disk(disk => { disk.failing_calls = [] })
    expect dads + receive_after("dad", slow_reads) == ["ok dad relative", "error down"]
    expect grans + receive_after("gran", slow_reads) == ["error not_saved"]

    expect chat(hello("dad/again")) == List.filled_by(5, i => said(i + 1))
    run("gran", "reply 3 No")
  })
}

test "however briefly the disk fails, only the damaged message is lost" {
  set_time_limit(120s)
  with_damage(_ => {
    expect hello("gran", 6).has("ready")

    // Some calls work, and then one or more in a row fail.
    outage = [each(0..8)] + List.filled(each(0, 1, 4), 0)
    main_host().edit_disk(disk => { disk.failing_calls = outage })
    var lines = hello("dad") + receive_after("dad", slow_reads)
    main_host().edit_disk(disk => { disk.failing_calls = [] })
    if lines == ["ok dad relative", "error down"] { lines = hello("dad/again") }
    expect chat(lines)
      == [said(1), said(2), "lost 3", said(4), said(5), "message 6 6 mum 3 text Yes"]
  })
}
